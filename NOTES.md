# Notes

## Open questions about the spec
None.

## What must always hold
1. A destructive step never starts until the relay has accepted a mail to everyone who's on call for
   its systems, and its whole notice period has run since the last of those.
2. A mail whose fate is unknown never starts the clock.
3. If I'm put on call before the step starts, I'm sent notice, and the period starts again.
4. If my objection was taken, the step doesn't start until I withdraw it or the execution's owner
   answers it. Nobody else can close it.
5. No step is run twice, or before the one ahead of it has succeeded, even after a crash.
6. Steps, notices and objections are kept for good. The database refuses to delete one, even by hand.
7. Until a request may have left for the runner, an objection or a cancel that's taken stops the step.
   Only a resume brings a canceled step back.
8. An outage never counts as notice. That's a stretch of over 30 seconds in which no copy is running
   with its database.
9. No step that a backup holds is ever sent to the runner, once that's marked as a copy.
10. No invitation can be used once its last sender has been disabled, unless it's from before senders
    were recorded.
11. Once my objection is answered, the step doesn't start until I've had my whole reply time, unless I
    approve. An outage doesn't count towards it.
12. Whatever is owed a mail gets one, even across a crash, and no mail tells of something that didn't
    happen.
13. No mail to an owner or an objector counts as notice, and a mail to an owner never holds a step.
14. A resumed destructive step has its whole notice period again, from mails that were sent after the
    resume.
15. A resume that's refused changes nothing.
16. Losing the database for up to 2 minutes never cuts a running step short.
17. Once I've canceled my execution, no new try begins unless it's resumed.

## Other rules
- Notice is sent when a destructive step's turn comes, and not when its execution is scheduled. So
  two destructive steps' periods run one after the other.
- A destructive step waits until each of its systems has someone on call.
- An approval is recorded and shown. It isn't required, and even everyone's doesn't shorten the period.
  It only ends its giver's own reply time, which stays ended if they object again or a resume drops it.
- When someone leaves an on-call list, the step no longer waits for their mail. A period that they
  restarted stays restarted, and their objection stands.
- Closing an objection doesn't restart the period. If that has run, the step starts at once after a
  withdrawal, and after the objector's reply time after an answer.
- A reply time is 15 minutes, or the step's notice period if that's shorter. It runs from when the relay
  accepts the mail with the answer, alongside the period and even before the step's turn. Each answered
  objection has its own, and objecting again doesn't end it. There's no reply time and no mail for an
  answer to one's own objection, or from before there were reply times. An answer to a canceled step's
  only has them if the step is resumed.
- While an objector is on call for none of the step's systems, the step doesn't wait for the relay. Their
  time runs from the answer, and starts again if the mail is accepted. If they're put back on call first,
  the step waits for that mail again.
- `held_by` is `reply_time` only if nothing else but `runner` holds a waiting step. A pending step has
  `reply_ends_at` too. That's the latest end, even if it's past, and is absent while any isn't known. A
  reply time that an approval cut short ended at that approval.
- An owner gets one mail for each objection, each withdrawal and each step that becomes `failed` or
  `unknown`, and one the first time that a step is stuck, unless they did it themselves.
- An owner who makes their own step stuck doesn't use up its one mail. That's kept for the next change or
  rejection that leaves it stuck. A resume doesn't give a step a second one.
- A change that cancels a step doesn't also make it stuck, so it neither sends that mail nor uses it up.
  One that an older build used up that way isn't given back.
- A waiting step is stuck while one of its systems has nobody on call, or it waits for a notice or an
  answer whose latest try was `rejected`, even if an objection holds it too. One that's stuck at the
  upgrade to these mails counts as stuck for the first time.
- Mails to owners and objectors are tried again at the same times as notices. An owner's is given up a
  day after its cause, though it always gets one try. An objector's is tried until the step starts or
  is canceled, and again if it's resumed.
- A disabled member gets no mail. An owner's is dropped, and an objector's is sent within 30 seconds if
  they're enabled before the step starts.
- The first start on a marked backup drops its unsent mails, and sends the owner one for each execution
  that it stops. That names the first step that hadn't succeeded.
- The inbox is in order of rising step id. It has nothing for a step that's running or canceled.
- The service runs no command itself. It posts each step to the team's one runner, and takes its
  answer as the step's outcome.
- A period that's running when an outage begins ends later by its length, or by up to 15 seconds more,
  and nobody is mailed again. One that had ended stays ended, give or take those 15 seconds. Ordinary
  steps and `start_at` aren't delayed. A stretch of up to about 28 seconds counts as notice.
- Builds from before outages were recorded kept no record of when they ran. So at the upgrade from one,
  the time since the last notice, start or end of a step counts as an outage, and a period that's
  running may end up to its whole length later.
- After the database has been silent, and not just down, a step that's due may start up to about 45
  seconds after it's back.
- Losses of the database that are only a few seconds apart may count as one towards a try's 2 minutes.
- If the database is lost just as it commits a step's start, so that the copy never hears of that, no
  request is made. The step becomes `unknown` within 8 minutes, as after a kill.
- A server that's still running when its database is marked as a copy starts no step until one has been
  restarted. That start also cancels whatever was scheduled or resumed in between.
- A runbook can't be edited or deleted, and nor can a system. Add a new one.
- A `start_at` in the past means now.
- Someone who's on call for several of a step's systems gets one mail. Putting them on another of
  its lists, or back on one, sends a new mail and restarts the period. Putting them on a list that
  they're already on changes nothing.
- A mail that the relay defers, rejects or doesn't confirm is tried again after 5 seconds, then every
  30 seconds four times, and then every 5 minutes, for as long as the step waits and its reader is
  on call. So one may arrive twice. To get past an address that's always rejected, take its owner
  off call.
- A 5xx that's about the service, such as for a wrong `SMTP_LOGIN`, makes a step stuck too. Its owner's
  mail is then refused as well, so only the inbox shows it until that's mended.
- In a mail, a runbook's or a step's name is in quotes at the end of its line, and each line of a command,
  a reason or an answer begins with `>`. Any other control character is shown as a space. The subject
  ends with the step's name.
- Anyone who's on call for a step's systems, has a notice of it, or was given a reply time for it, may
  approve or object, from when it's scheduled until it starts. After that they get 409.
- Objecting takes back one's approval, and nobody can approve while their own objection is open.
- An admin can cancel someone else's execution, but can't answer its objections.
- A step has started only while a try is under way, or once one may have reached the runner. Between
  tries it's `waiting`, with no `started_at`, and is held by `runner` unless something else holds it.
  Each try has to pass all that the first did.
- Someone who's put on call during a try that never leaves is mailed when it ends.
- If a cancel and a resume both come during a try that never leaves, its step gives notice afresh,
  though it keeps its approvals, since it was never `canceled`.
- Behind a step that's `running` or `unknown`, resumed steps stay pending until that has succeeded.
- A resume leaves objections open, and doesn't start a reply time again. The new period is at least as
  long, and the objector can object throughout it.
- A notice from before a resume isn't tried again, and doesn't start the clock, lengthen the period or
  make the step stuck. Its reader may still approve or object.
- A resumed step's minute of tries is counted afresh.
- No execution that a marked backup holds can be resumed, even if it was canceled before the backup was
  taken, since it may have been resumed and run after that. The exception is a restore by a build that
  had no resumes, if that stopped nothing and so left no trace.
- An execution that was canceled before the upgrade that added mails to owners is refused as `restored`
  too. Builds from before that kept no record of a restore, so their cancels can't be told from one.
- If the runner can't be reached, a step is tried again after 1, 2, 4, 8, 15 and up to 30 seconds. It
  fails when a try ends a minute or more after the first began, counted afresh after an outage or
  if anything else has held it. To try again, schedule a new execution, which gives new notice.
- Only a member who has chosen a password, and isn't disabled, can be put on call.
- Disabling a member takes them off call, cancels their executions, and ends each unused invitation
  that they were the last to send. Enabling them restores none of those, though their executions can
  then be resumed.
- Someone whose invitation has ended is no longer in `GET /members`. Any admin can invite them again,
  and they get a new id.
- A member keeps the role that they were invited with.
- If you go back to a build from before admins could be replaced, one whom it adds counts as the earliest.
- A runbook has up to 100 steps and 2 MB of JSON, and a step up to 20 systems, a command of 10,000
  bytes and a period of 1 second to 366 days. A system has up to 100 people on call.
- Each copy runs up to 512 steps at once, and sends up to 16 notices, 16 answers and 16 mails to owners.
  The rest wait. So mails that the relay is slow to answer can delay others of their kind, and with
  notices or answers, those steps.
