# Notes

## Open questions about the spec
None.

## What must always hold
1. A destructive step never starts until the relay has accepted a notice to everyone who's on call for
   its systems, and its whole notice period has run since the last of those. A mail whose fate is
   unknown, a mail to an owner or an objector, and a notice from before a resume never count.
2. If I'm put on call before the step starts, I'm sent notice, and the period starts again.
3. If my objection was taken, the step doesn't start until I withdraw it or the execution's owner
   answers it. Nobody else can close it.
4. Once my objection is answered, the step doesn't start until I've had my whole reply time, unless I
   approve.
5. An outage never counts as notice or reply time. That's a stretch of over 30 seconds in which no copy
   is running with its database.
6. Until a request may have left for the runner, an objection or a cancel that's taken stops the step.
   After a cancel, no new try begins and no canceled step comes back, unless the execution is resumed.
7. A resume that's refused changes nothing.
8. No step is run twice, or before the one ahead of it has succeeded, even after a crash.
9. No step that a backup holds is ever sent to the runner, once that's marked as a copy.
10. Losing the database for up to 2 minutes never cuts a running step short.
11. Whatever is owed a mail gets one, even across a crash, and no mail tells of something that didn't
    happen. A mail to an owner never holds a step.
12. Steps, notices and objections are kept for good. The database refuses to delete one, even by hand.
13. No invitation can be used once its last sender has been disabled, unless it's from before senders
    were recorded.

## Other rules
These are the ones that neither SPEC.md nor README.md gives.

### Runbooks and scheduling
- A runbook can't be edited or deleted, and nor can a system. Add a new one.
- A `start_at` in the past means now.

### Members and on-call lists
- A member keeps the role that they were invited with.
- Only a member who has chosen a password, and isn't disabled, can be put on call.
- Enabling a member doesn't bring back their shifts, their executions or their invitations.
- Someone whose invitation has ended is no longer in `GET /members`. Any admin can invite them again,
  and they get a new id.

### Notice
- Someone who's on call for several of a step's systems gets one mail. Putting them on another of
  its lists, or back on one, sends a new mail and restarts the period. Putting them on a list that
  they're already on changes nothing.
- Someone who's put on call during a try that never leaves is mailed when it ends.
- When someone leaves an on-call list, the step no longer waits for their mail. That's the way past an
  address that's always rejected. A period that they restarted stays restarted, and their objection stands.

### Approvals and objections
- Anyone who's on call for a step's systems, has had a notice of it, even before a resume, or was given a
  reply time for it, may approve or object, from when it's scheduled until it starts. After that they get 409.
- An approval isn't required, and even everyone's doesn't shorten the period.
- Objecting takes back one's approval, and nobody can approve while their own objection is open.
- Closing an objection doesn't restart the period.
- The inbox has nothing for a step that's running or canceled.

### Reply times
- Each answered objection has its own, which runs alongside the period and even before the step's turn.
  Objecting again doesn't end it, and a resume doesn't start it again.
- One that an approval cut short ended at that approval. It stays ended if its giver objects again, or a
  resume drops the approval.
- An answer to one's own objection isn't mailed. An answer to a canceled step's only has a mail and a
  reply time if the step is resumed.
- If an objector is off call, their time starts again when their mail is accepted. If they're put back on
  call first, the step waits for that mail again.
- `reply_ends_at` is the latest end, even if it's past, and is absent while any isn't known. A pending step
  has it too.

### Mails
- A mail that the relay defers, rejects or doesn't confirm is tried again after 5 seconds, then every
  30 seconds four times, and then every 5 minutes. So one may arrive twice.
- An owner's mail is given up a day after its cause, though it always gets one try.
- A disabled member gets no mail. An owner's is dropped, and an objector's is sent within 30 seconds if
  they're enabled before the step starts.
- In a mail, a runbook's or a step's name is in quotes at the end of its line, and each line of a command,
  a reason or an answer begins with `>`. Any other control character is shown as a space. The subject
  ends with the step's name.

### Stuck steps
- Only a mail's latest try counts towards being stuck, and a step can be stuck while an objection holds it.
- An owner who makes their own step stuck doesn't use up its one mail. That's kept for the next change or
  rejection that leaves it stuck. A resume doesn't give a step a second one.
- A change that cancels a step doesn't also make it stuck, so it neither sends that mail nor uses it up.
- A 5xx that's about the service, such as for a wrong `SMTP_LOGIN`, makes a step stuck too. Its owner's
  mail is then refused as well, so only the inbox shows it until that's mended.

### Tries
- A step has started only while a try is under way, or once one may have reached the runner. Between
  tries it's `waiting`, with no `started_at`, and is held by `runner` unless something else holds it.
- If the runner can't be reached, a step is tried again after 1, 2, 4, 8, 15 and up to 30 seconds. It
  fails when a try ends a minute or more after the first began. That's counted afresh after an outage or
  a resume, or if anything else has held it. To try again, schedule a new execution.

### Resuming
- Behind a step that's `running` or `unknown`, resumed steps stay pending until that has succeeded.
- If a cancel and a resume both come during a try that never leaves, its step gives notice afresh,
  though it keeps its approvals, since it was never `canceled`.
- A notice from before a resume isn't tried again, and doesn't lengthen the period or make the step stuck.

### Outages and restores
- An outage may lengthen a period by up to 15 seconds more than it lasted, and nobody is mailed again. A
  period that had ended stays ended, give or take those 15 seconds. Ordinary steps and `start_at` aren't
  delayed. A stretch of up to about 28 seconds counts as notice.
- After the database has been silent, and not just down, a step that's due may start up to about 45
  seconds after it's back.
- Losses of the database that are only a few seconds apart may count as one towards a try's 2 minutes.
- If the database is lost just as it commits a step's start, so that the copy never hears of that, no
  request is made. The step becomes `unknown` within 8 minutes, as after a kill.
- A server that's still running when its database is marked as a copy starts no step until one has been
  restarted. That start also cancels whatever was scheduled or resumed in between.

### Sizes
- A runbook has up to 100 steps and 2 MB of JSON, and a step up to 20 systems, a command of 10,000
  bytes and a period of 1 second to 366 days. A system has up to 100 people on call.
- Each copy runs up to 512 steps at once, and sends up to 16 notices, 16 answers and 16 mails to owners.
  The rest wait. So mails that the relay is slow to answer can delay others of their kind, and with
  notices or answers, those steps.
