# Notes

## Open questions about the spec
- **What runs a step?** The spec doesn't say. The service posts each step to one runner, which the
  team provides, and takes its answer as the step's outcome. It runs no command itself.
- **When is notice sent?** When the destructive step's turn comes, and not when the execution is
  scheduled. So two destructive steps' periods run one after the other.
- **What if nobody is on call?** The step waits until every affected system has someone, since
  otherwise it would start with nobody told.
- **Does an approval do anything?** It's recorded and shown. It isn't required, and even everyone's
  approval doesn't shorten the period.
- **What if someone leaves an on-call list?** The step no longer waits for their mail. A period that
  they restarted stays restarted, and their objection stands.

## What must always hold
1. A destructive step never starts until the relay has accepted a mail to everyone who's on call for
   its systems, and its whole notice period has run since the last of those.
2. A mail whose fate is unknown never starts the clock.
3. If I'm put on call before the step starts, I'm sent notice, and the period starts again.
4. If my objection was taken, the step doesn't start until I withdraw it or the execution's owner
   answers it. Nobody else can close it.
5. No step is run twice, or before the one ahead of it has succeeded, even after a crash.
