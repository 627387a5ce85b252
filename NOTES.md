# Notes

## Open questions about the spec
- **What about the time before the first start of a build that records outages?** Earlier builds kept
  no record of when they ran. So the time since the last notice, start or end of a step is taken for an
  outage, and a period that's running at that upgrade may end up to its whole length later. The
  alternative is to trust that time, which would count a real outage as notice.

## What must always hold
1. A destructive step never starts until the relay has accepted a mail to everyone who's on call for
   its systems, and its whole notice period has run since the last of those.
2. A mail whose fate is unknown never starts the clock.
3. If I'm put on call before the step starts, I'm sent notice, and the period starts again.
4. If my objection was taken, the step doesn't start until I withdraw it or the execution's owner
   answers it. Nobody else can close it.
5. No step is run twice, or before the one ahead of it has succeeded, even after a crash.
6. Steps, notices and objections are kept for good. The database refuses to delete one, even by hand.
7. Until a request may have left for the runner, an objection or a cancel that's taken stops the step.
8. An outage never counts as notice. That's a stretch of over 30 seconds in which no copy is running
   with its database.
9. No step that a backup holds is ever sent to the runner, once that's marked as a copy.
10. No invitation can be used once its last sender has been disabled, unless it's from before senders
    were recorded.

## Other rules
- Notice is sent when a destructive step's turn comes, and not when its execution is scheduled. So
  two destructive steps' periods run one after the other.
- A destructive step waits until each of its systems has someone on call.
- An approval is recorded and shown. It isn't required, and even everyone's doesn't shorten the period.
- When someone leaves an on-call list, the step no longer waits for their mail. A period that they
  restarted stays restarted, and their objection stands.
- Closing an objection doesn't restart the period, so if that has run, the step starts at once. Nobody
  is mailed about an objection or its answer, so an owner has to look.
- The service runs no command itself. It posts each step to the team's one runner, and takes its
  answer as the step's outcome.
- A period that's running when an outage begins ends later by its length, or by up to 15 seconds more,
  and nobody is mailed again. One that had ended stays ended, give or take those 15 seconds. Ordinary
  steps and `start_at` aren't delayed. A stretch of up to about 28 seconds counts as notice.
- After the database has been silent, and not just down, a step that's due may start up to about 45
  seconds after it's back.
- A server that's still running when its database is marked as a copy starts no step until one has been
  restarted. That start also cancels whatever was scheduled in between.
- A runbook can't be edited or deleted, and nor can a system. Add a new one.
- A `start_at` in the past means now.
- Someone who's on call for several of a step's systems gets one mail. Putting them on another of
  its lists, or back on one, sends a new mail and restarts the period. Putting them on a list that
  they're already on changes nothing.
- A mail that the relay defers, rejects or doesn't confirm is tried again after 5 seconds, then every
  30 seconds four times, and then every 5 minutes, for as long as the step waits and its reader is
  on call. So one may arrive twice. To get past an address that's always rejected, take its owner
  off call.
- In a notice, a step's name is shown on one line, with a space for each control character.
- Anyone who's on call for a step's systems, or has a notice of it, may approve or object, from when
  it's scheduled until it starts. After that they get 409.
- Objecting takes back one's approval, and nobody can approve while their own objection is open.
- An admin can cancel someone else's execution, but can't answer its objections.
- A step has started only while a try is under way, or once one may have reached the runner. Between
  tries it's `waiting`, with no `started_at`, and is held by `runner` unless something else holds it.
  Each try has to pass all that the first did.
- Canceling doesn't interrupt a try. If a cancel is taken during one that then never leaves, the step
  is canceled. Someone who's put on call during such a try is mailed when it ends.
- If the runner can't be reached, a step is tried again after 1, 2, 4, 8, 15 and up to 30 seconds. It
  fails when a try ends a minute or more after the first began, counted afresh after an outage or
  if anything else has held it. To try again, schedule a new execution, which gives new notice.
- Only a member who has chosen a password, and isn't disabled, can be put on call.
- Disabling a member takes them off call, cancels their executions, and ends each unused invitation
  that they were the last to send. Enabling them restores none of those.
- Someone whose invitation has ended is no longer in `GET /members`. Any admin can invite them again,
  and they get a new id.
- A member keeps the role that they were invited with. Only the first admin can disable other admins.
- A runbook has up to 100 steps and 2 MB of JSON, and a step up to 20 systems, a command of 10,000
  bytes and a period of 1 second to 366 days. A system has up to 100 people on call.
- Each copy runs up to 512 steps and sends up to 16 notices at once, and the rest wait. So mails that
  the relay is slow to answer can delay other steps' notices, and with them those steps.
