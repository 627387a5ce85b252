# Reviews

## 2027-01-07, at 0730cd4 (a second look at the same code)
The bug and the nine gaps in the review below are still open, and aren't repeated here.

### Bug 1: many mails that the relay rejects are shown as `deferred`, so their step stalls untold
**Input.** Ann and Bo are on call for db. The relay answers Bo's `RCPT TO` with
`550 5.4.1 Recipient address rejected: Access denied`, every time. Olga schedules a step on db with 20
seconds' notice.

**Right answer.** A 5xx is a rejection. So Bo's notice is `rejected`, Olga is mailed "A step is stuck"
with his address, and her inbox has `stuck`. README.md says that a step is stuck while "it's held for a
mail that the relay rejected", and rule 12 owes her that mail. All three happen if the relay's words are
`550 5.1.1 User unknown`.

**What it did.** After 140 seconds and six such answers, the notice was `deferred`, Olga's inbox was empty,
and she had no mail about it, sent or queued. The step was held by `mail_not_accepted`. So it waits until
someone thinks to look, and then seems to be only delayed. An answer's mail does the same, and leaves its
step held by `reply_time`. These were `deferred` too:
- At `RCPT TO`: `554 5.7.1 Recipient address rejected`, `550 5.7.1 Unable to relay` and
  `550 5.5.0 Requested action not taken: mailbox unavailable`.
- After the mail's text: 15 of the 16 rejections that were tried, including `550 5.1.1 User unknown` and
  `550 5.7.1 Message rejected as spam`. Only `554 5.6.0` was `rejected`.

### Bug 2: half a minute without the database hangs up on a step that's running
**Input.** There's one copy, and `RUNNER_TIMEOUT` is its usual hour. The runner needs 100 seconds for a
step. About 14 seconds into that, the database is cut off for 33 seconds, as in a failover. The service
and the runner both keep running.

**Right answer.** The service waits for the runner's 204, which is due long after the database is back.
The step succeeds, and the next one runs. README.md says that the runner "has its whole time limit", and
that a step is `unknown` after another answer, none in time, or a restart. None of those happened.

**What it did.** It closed its connection to the runner 45 seconds into the step. The step became
`unknown`, Olga was mailed, and the next step stayed `pending`. A runner that stops when its caller hangs
up would leave the step half done. Cuts of 40, 45, 50 and 75 seconds did the same. Cuts of 25 and 28
seconds didn't, nor did one of 35 that began 5 seconds later. A comment in src/scheduler.stet allows for a
cut of over a minute, but README.md and NOTES.md give no limit.

### For the owner to decide
Each was seen, and could hurt someone.
1. **A marked restore lets a disabled member back in.** Eve, an admin, was disabled after the backup. Once
   it was restored and marked, she signed in with her old password, took Ann and Bo off call, and ran a
   destructive step with notice only to herself. README.md calls the mark "the one thing to do by hand".
   Only the log says to repeat later changes.
2. **Nobody can disable the first admin,** as when they leave. They get 403 for themselves, and so does an
   admin who's added by starting with a new `ADMIN_EMAIL`. The old one can still sign in.
3. **A database clock that's briefly ahead holds every destructive step.** It was an hour fast for 6
   seconds. Each period then ended an hour later, even a 5-second one that was scheduled afterwards, and no
   owner was told. Deleting that outage by hand freed new steps, but didn't wake those that were waiting.
   And an execution that was to start in 30 minutes ran during those 6 seconds.
4. **Nobody is told of an `unknown` step whose owner is disabled.** Olga was disabled during a destructive
   step's try, and the runner answered 500. No mail went, and neither admin's inbox had it.

### What else was tried, with no bug found
All of it was with the built program on Postgres. No step ran twice or within its notice period.
- TLS to the runner and the relay, with a wrong login, no STARTTLS, an untrusted certificate, a runner
  that wants a client's, and one that speaks plain HTTP.
- Upgrades from 85d48d5, 1b192ee, 2266e37 and ed95ff4, each killed with ten executions in different
  states, and marked backups from each. Two copies started at once on every one.
- Invitations and reset mails across a marked restore, whether they had been sent or not.
- The database's clock an hour slow for 6 seconds. Both clock trials replaced `now()` and its kin in SQL.
- A copy that's frozen during a try, and woken once another has put the step in doubt. A step that takes
  400 seconds, and a runner that redirects or sends 102s.
- 400 executions due in the same second on two copies, with 20 people on call, objections and changes to
  the list. All 2,000 steps succeeded, and no call failed or took a second.
- A history of 400,000 steps (the slowest call took 0.33 s), and a step with 2,000 different people on
  call (mailed in 6 s). Those rows were added by SQL.
- Names that look like mail encodings, JSON fields given twice, and README.md's example on a release build.

Not tried: a pooler, a real failover to a standby, and any Postgres but 15.

## 2027-01-07, at dda3b99 (after resuming was added)

### Bug: disabling an owner who's on call uses up the step's "stuck" mail, so it later stalls untold
**Input.** This is the resume ticket's case 7, with the owner on call.
1. Olga, an operator, is the only one on call for db. She schedules an ordinary step, a step on db with
   20 seconds' notice, and another ordinary step. The second waits, held by `notice_period`.
2. An admin disables her, which cancels it. Three seconds later, the admin enables her.
3. The admin resumes the execution, and gets 204. Nobody is on call for db now.

**Right answer.** Olga gets "A step is stuck". NOTES.md owes her a mail the first time that a step is
stuck (and rule 12), and only a waiting step can be stuck. Disabling her canceled this one, so nobody
could have seen it stuck before the resume. She does get that mail if Ann is the one on call, and is
taken off while Olga is disabled.

**What it did.** The step is held by `nobody_on_call`, and her inbox has `stuck`. But 40 seconds later
she has had no mail about it, and none is due. So the execution waits until someone thinks to look.
Two variants:
- Bo is put on call before Olga resumes, and the relay rejects his notice. She gets no mail either.
- She's enabled straight after being disabled, and nobody resumes. She's mailed "A step is stuck",
  and that it "waits until that's mended", of a step that went from `notice_period` to `canceled`.

### For the owner to decide
README.md or NOTES.md names each of these gaps. Each was seen, and could hurt someone.
1. **A destructive step can be sent after someone has tried to stop it.** While a try was still
   connecting, Ann's objection got 409 `too_late` and wasn't kept, and a cancel got 204. The runner came
   up and got the step 5 seconds later. For a runbook's last step, the cancel gets 409
   `nothing_to_cancel`, and the step still ran once the runner was back.
2. **A restore that isn't marked runs steps again.** A destructive step reached the runner twice.
3. **So can a marked one, if the build from before resuming starts on it first.** A step was canceled,
   backed up, and then resumed and run after the upgrade. After the restore, that start and a second
   upgrade, a resume got 204 and it ran again. With today's build alone, it gets `restored`.
4. **Time in which nobody can object may count as notice.** With the service killed for 25 seconds, a
   step with 20 seconds' notice started as it came back. With the only copy on the wrong port, one with
   45 seconds' notice ran on time.
5. **A runner that sends 200 and then streams** is sent the next step half a second later.
6. **A runner's 429 or 408 ends an execution for good,** like any 4xx. A resume gets `step_failed`, so
   one refusal by a rate limiter means typing the rest in again.
7. **Slow mail to one team holds up the others.** With 18 notices that each took the relay 40 seconds,
   a step on another system with 1 second's notice waited 40 seconds.
8. **A server that's left running on a marked database** takes a resume and mails its notices. The step
   then waits past its period with no `held_by`, and the next start cancels it.
9. **An invited admin can't take back an invitation to be an admin,** as when they mistype the address.
   Disabling the invitee gets 403, and so does inviting them again. Only the first admin can.

### What else was tried, with no bug found
All of it was with the built program on Postgres, beside a relay and a runner that could misbehave.
- Resuming as a stranger, twice, under one `Idempotency-Key`, with a new notice deferred, with an old
  one still at the relay, during a try, and 20 times over with 100 people on call.
- Two minutes of random cancels, resumes, objections, answers and on-call changes through two copies,
  with kills, failing mail and a runner that came and went. All 540 steps ended, and none ran twice or
  within its period of a resume.
- The service and the database each away for 40 seconds, a stop during a try, a marked restore, an
  upgrade from the last build, and edits, deletes and truncates by hand.
- Odd text, numbers, dates, ids and addresses, the lists paged by 1, 2 and 3, and odd runner answers.
- 600 executions at once (24 s, with a 10 s step in each), and 40 steps on 20 full lists (4,000 notices
  in 14 s).

Not tried: TLS, a change of the database's clock, and data from builds before the last one.
