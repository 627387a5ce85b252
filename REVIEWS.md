# Reviews

## 2027-01-07, at dda3b99 (after resuming was added)

### Bug: disabling an owner who's on call uses up the step's "stuck" mail, so it later stalls untold
**Input.** This is the resume ticket's case 7, with the owner on call.
1. Olga, an operator, is the only one on call for db. She schedules an ordinary step, a step on db with
   20 seconds' notice, and another ordinary step. The second waits, held by `notice_period`.
2. An admin disables her, which cancels it. Three seconds later, the admin enables her.
3. The admin resumes the execution, and gets 204. Nobody is on call for db now.

**Right answer.** Olga gets "A step is stuck". NOTES.md owes her a mail the first time that a step is
stuck (and rule 12), and only a waiting step can be stuck. Disabling her canceled this one, so nobody
could have seen it stuck before the resume. She does get that mail if Ann is the one on call, and is
taken off while Olga is disabled.

**What it did.** The step is held by `nobody_on_call`, and her inbox has `stuck`. But 40 seconds later
she has had no mail about it, and none is due. So the execution waits until someone thinks to look.
Two variants:
- Bo is put on call before Olga resumes, and the relay rejects his notice. She gets no mail either.
- She's enabled straight after being disabled, and nobody resumes. She's mailed "A step is stuck",
  and that it "waits until that's mended", of a step that went from `notice_period` to `canceled`.

### For the owner to decide
README.md or NOTES.md names each of these gaps. Each was seen, and could hurt someone.
1. **A destructive step can be sent after someone has tried to stop it.** While a try was still
   connecting, Ann's objection got 409 `too_late` and wasn't kept, and a cancel got 204. The runner came
   up and got the step 5 seconds later. For a runbook's last step, the cancel gets 409
   `nothing_to_cancel`, and the step still ran once the runner was back.
2. **A restore that isn't marked runs steps again.** A destructive step reached the runner twice.
3. **So can a marked one, if the build from before resuming starts on it first.** A step was canceled,
   backed up, and then resumed and run after the upgrade. After the restore, that start and a second
   upgrade, a resume got 204 and it ran again. With today's build alone, it gets `restored`.
4. **Time in which nobody can object may count as notice.** With the service killed for 25 seconds, a
   step with 20 seconds' notice started as it came back. With the only copy on the wrong port, one with
   45 seconds' notice ran on time.
5. **A runner that sends 200 and then streams** is sent the next step half a second later.
6. **A runner's 429 or 408 ends an execution for good,** like any 4xx. A resume gets `step_failed`, so
   one refusal by a rate limiter means typing the rest in again.
7. **Slow mail to one team holds up the others.** With 18 notices that each took the relay 40 seconds,
   a step on another system with 1 second's notice waited 40 seconds.
8. **A server that's left running on a marked database** takes a resume and mails its notices. The step
   then waits past its period with no `held_by`, and the next start cancels it.
9. **An invited admin can't take back an invitation to be an admin,** as when they mistype the address.
   Disabling the invitee gets 403, and so does inviting them again. Only the first admin can.

### What else was tried, with no bug found
All of it was with the built program on Postgres, beside a relay and a runner that could misbehave.
- Resuming as a stranger, twice, under one `Idempotency-Key`, with a new notice deferred, with an old
  one still at the relay, during a try, and 20 times over with 100 people on call.
- Two minutes of random cancels, resumes, objections, answers and on-call changes through two copies,
  with kills, failing mail and a runner that came and went. All 540 steps ended, and none ran twice or
  within its period of a resume.
- The service and the database each away for 40 seconds, a stop during a try, a marked restore, an
  upgrade from the last build, and edits, deletes and truncates by hand.
- Odd text, numbers, dates, ids and addresses, the lists paged by 1, 2 and 3, and odd runner answers.
- 600 executions at once (24 s, with a 10 s step in each), and 40 steps on 20 full lists (4,000 notices
  in 14 s).

Not tried: TLS, a change of the database's clock, and data from builds before the last one.
