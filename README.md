# Notice Before Destructive Steps

An HTTP service on Postgres that runs runbooks. An ordinary step runs as soon as the one before it
has succeeded. Before a destructive step, the service mails everyone who's on call for its systems,
and starts it only when its notice period has run, no objection is open, and each objector who was
answered has had time to reply. Several copies can share a database. NOTES.md has the rules, and
the questions that the spec leaves open.

## Running it
Build it with `stet release`, and run `out/main` with these settings:

| Setting | |
|-|-|
| `DATABASE_URL` | Postgres 14 or later. The server creates its own tables |
| `ADMIN_EMAIL`, `ADMIN_PASSWORD` | The first admin, or one to replace them |
| `SMTP`, `MAIL_FROM` | The relay's HOST:PORT, and the sender. To try it on your own machine, `SMTP=log` prints each mail |
| `SMTP_LOGIN` | `user:password@HOST`, if the relay needs a login |
| `PUBLIC_URL` | This service's address, for the links in mails |
| `RUNNER_URL`, `RUNNER_TOKEN` | Your runner, and the bearer token that it's sent. Use https, unless it's on the same machine |
| `RUNNER_TIMEOUT` | How long the runner may take over one step, such as `90m`. It's an hour if it isn't set |
| `HOST`, `PORT`, `HOSTS` | Where to listen (127.0.0.1:8080), and the names that it answers to |

**To replace the first admin,** start the service with a new `ADMIN_EMAIL` and `ADMIN_PASSWORD`. The address
mustn't be a member's already, even an invited one's. Sign in as the new admin, find the old one in
`GET /members`, and disable them, which also takes them off call and cancels their executions. An admin whom
`ADMIN_EMAIL` added can disable and enable those whom it added earlier, and invited ones. They get 403 for
themselves or a later one, and an invited admin does for any admin. Starting with an earlier address again
enables nobody, and doesn't change that order.

**The runner** is your own service, which does the work. Each step is posted to it once, as
`{step_id, execution_id, name, command, systems}`, and it answers when the step has ended. 200 or
204 means that the step succeeded, and a 4xx that it failed, which cancels the rest. After any other
answer, or none in time, or a restart of this service during the try, the step is `unknown`. The
execution then waits until its owner or an admin says how the step ended. Only the status is read,
so a runner mustn't send 200 early and then stream its output: the next step would start at once.

While the runner can't be reached, the step is tried for about a minute, and can be objected to
between tries. A try that never connects can make an objector get 409 for up to 10 seconds, or
20 with https, since the handshake gets 10 more. It's longer only if the database is away just then,
or the copy that's trying stops, which leaves the step `unknown`.

A try survives any loss of the database of up to 2 minutes, whether that's down or silent, and an
answer that comes meanwhile is saved afterwards. After a longer loss, the service may hang up on the
runner, which leaves the step `unknown`. A step whose copy was killed stays `running` for up to 8 minutes
before it's `unknown`.

**Mails.** An execution's owner is mailed each objection and withdrawal, each step that fails or is
`unknown`, and the first time that a step is stuck, unless they did it themselves. A waiting step is
stuck while one of its systems has nobody on call, or it's held for a mail that the relay rejected.
A mail is `rejected` if the relay refuses it with any 5xx, at any point, and `deferred` after a 4xx. Both are
tried again.

**Reply time.** An objector is mailed the answer. Once the relay has accepted that, the step waits 15
minutes, or its notice period if that's shorter, so that they can object again. They can end that by
approving. If their mail can't be delivered, take them off call, and it runs from the answer. Builds
from before this rule can't be started again, and one that's still running can't take an answer.

**Canceling** stops any new try, but doesn't interrupt one that's under way. So a 204 doesn't stop what the
runner already has, or a try that goes on to connect: that step ends as usual. If the try never leaves, its
step is canceled. A cancel gets `nothing_to_cancel` if the execution is already canceled, or has no step
that's pending, waiting or running.

**Resuming** takes back a cancel, any number of times. The canceled steps are `pending` again, without
their approvals, and the execution carries on from the first, though not before its `start_at`. Each
destructive one gives notice afresh at its turn, and its earlier notices no longer count. Objections
stay as they were. An execution can be resumed unless one of these applies, and the 409 gives the first
that does:

| `code` | |
|-|-|
| `nothing_to_resume` | It has no canceled step, and wasn't canceled during a try that's still under way |
| `owner_disabled` | Its owner is disabled |
| `restored` | A marked backup held it, so its steps may have been run since. That includes any that was canceled before the upgrade that added mails to owners (NOTES.md) |
| `step_failed` | One of its steps failed, so no later one may run |

Builds from before resuming can't be started again. Stop any that's still running, since it can't give
a resumed step's notice.

**An outage** is a stretch of over 30 seconds in which no copy is running with its database. It doesn't
count as notice or reply time, so each that was running ends that much later, as the step shows.
Each copy saves a heartbeat every 2 seconds, and a gap in those is an outage. So a copy that's running
but that nobody can reach, as behind a broken proxy, doesn't make one. Builds from before this rule
can't be started again, and upgrading from one may lengthen the periods that are running (NOTES.md).

**After restoring a backup,** mark it as a copy before you start the service. That's the one thing
to do by hand, since the service can't tell an unmarked restore from an outage, and would run steps
that have been run or objected to since.

```sql
update st_origin set is_copy = true;
```

The first start then cancels every step that hadn't started, before any is run or any notice is
mailed. One that was running becomes `unknown`, and the backup's sessions and codes end. Its unsent
mails are dropped, and each execution that's stopped has one mail sent to its owner. None of the
backup's executions can be resumed. Later starts cancel nothing. New steps get the lost ones' `step_id`s.

This puts the admin on call, schedules a step, and objects to it:

```sh
api=http://127.0.0.1:8080
login=$(curl -s $api/login --json "{\"email\": \"$ADMIN_EMAIL\", \"password\": \"$ADMIN_PASSWORD\"}")
field() { echo "$login" | sed "s/.*\"$1\":\"\([^\"]*\)\".*/\1/"; }
call() { curl -s -H "Authorization: Bearer $(field token)" "$@"; }

call -X PUT $api/systems/db
call -X PUT $api/systems/db/on-call/$(field id)
call $api/runbooks --json '{"name": "Retire a replica", "steps": [
  {"kind": "destructive", "name": "Drop it", "command": "drop-replica db-2",
   "notice_seconds": 3600, "systems": ["db"]},
  {"kind": "ordinary", "name": "Check the rest", "command": "check-replicas"}]}'
call $api/executions --json '{"runbook_id": 1}'
call $api/steps/1/objections --json '{"reason": "Reports still read from db-2."}'
sleep 2; call $api/steps/1
```

## Routes
A member is a `responder`, an `operator` or an `admin`, and each role includes those before it.
Everyone who's signed in can read everything. Long lists take `after` and `limit`. A write to
anything but an account can be sent again safely under an `Idempotency-Key` header.

| Route | Who | |
|-|-|-|
| `POST /login` `{email, password}` | anyone | Returns a bearer token, which `POST /logout` ends |
| `POST /password/forgot` `{email}` | anyone | Mails a code |
| `POST /password` `{code, password}` | anyone | Takes that code, or an invitation's |
| `POST /members` `{email, role}` | admin | Mails an invitation |
| `POST /members/:id/disable`, `/enable` | admin | Disabling also ends the unused invitations that they sent last |
| `PUT /systems/:name` | admin | A name has lower-case letters, digits, `-` and `_` |
| `PUT`, `DELETE /systems/:name/on-call/:member_id` | admin | |
| `POST /runbooks` `{name, steps}` | operator | |
| `POST /executions` `{runbook_id, start_at?}` | operator | The caller is its owner |
| `POST /executions/:id/cancel` | owner or admin | |
| `POST /executions/:id/resume` | owner or admin | Takes back a cancel |
| `POST /steps/:id/outcome` `{succeeded}` | owner or admin | For a step that's `unknown` |
| `PUT /steps/:id/approval` | on-call staff | It's recorded, and ends only the caller's own reply time |
| `POST /steps/:id/objections` `{reason}` | on-call staff | |
| `POST /objections/:id/withdraw` | its author | |
| `POST /objections/:id/answer` `{answer}` | owner | |
| `GET /steps/:id` | member | `held_by`, `period_ends_at`, `reply_ends_at`, `approvals`, and the fates of its `notices` and `answer_mails` |
| `GET /inbox` | member | What waits on the caller, as below |
| `GET /steps/:id/objections`, `/members`, `/systems`, `/systems/:name/on-call`, `/runbooks`, `/runbooks/:id`, `/executions`, `/executions/:id` | member | |
| `GET /healthz` | anyone | It doesn't check the database |

An inbox's items are `{kind, step_id, execution_id}`, by step id, and a step's come in this order:

| `kind` | |
|-|-|
| `answer` | An open objection to your pending or waiting step, oldest first. It has an `objection_id` |
| `outcome` | Your step is `unknown` |
| `stuck` | Your step is stuck |
| `respond` | You're on call for a waiting destructive step, or your reply time for a step hasn't ended, and you haven't approved it and have no objection open |

Invitations from before this service recorded their senders don't end when the sender is disabled.
Look for them in `GET /members`, and disable the invitee.

## How sure it is
The service's decisions are proved, given what it reads from the database. That it reads the right rows,
and saves what it decided, is only tested, though the database checks much of that too. The proofs also
trust the mail and HTTP libraries to report what happened. And they trust the job library to look at each
step and mail when it's due, to make at most one call for each start, and to save each answer with the
right step or mail.

**Proved**
- *Scheduling.* Each step keeps the kind, notice period and systems that its runbook gives it.
- *The gate,* which decides whether a destructive step may start. It says yes exactly when all of these
  hold, and time in an outage counts towards none of them:
  - No objection is open.
  - Each of the step's systems has someone on call.
  - The relay has accepted a notice to everyone on those lists, since they were last put on one.
  - A whole period has passed since the last notice was queued or accepted.
  - Every reply time is over.
- *Reply time.* An answer gives the objector one, unless they answered it themselves. It's over exactly
  when they approve, or when it has run in full since the relay accepted their mail. If they're off call
  and that mail hasn't been accepted, it runs from the answer. An approval ends nobody else's.
- *The times that the gate works out.* A period's end, and the end of the reply times, is the first moment
  at which they're over. It names `reply_time` as its reason only if it has no other.
- *Starting.* When a step is due, it starts exactly if it's ordinary or the gate says yes. That goes for
  every try. A step that has started is never sent again.
- *Waiting.* A held step is looked at again no later than it could be free to start. It's also looked at
  when an objection is closed, an approval ends a reply time, or one of its on-call lists changes.
- *Notice.* A destructive step's notices are queued when its turn comes. Someone who's put on call has
  one queued for each step that's waiting on that system.
- *Mail.* Each mail about a step goes to one reader alone. A notice or an answer counts as accepted
  exactly when the relay took it, and is otherwise tried again. If its reader's address is valid:
  - A notice is sent as long as they're on call, and the step is waiting and hasn't been resumed since.
  - An answer is sent as long as they're enabled, and the step is pending or waiting. It's only dropped
    once the step has ended or been canceled.
- *Owners.* Each objection, each withdrawal, and each step that ends as `failed` or `unknown` is passed on
  to be mailed to the owner. The rest is only tested, as are the mails about a stuck step or a restore.
- *The runner.* A try makes one request. A 200 or a 204 means that the step succeeded, and a 4xx that it
  failed. If the request may have left, and its answer is anything else, never comes or is never saved,
  the step is `unknown`. A step that ends lets the next one go ahead only if it succeeded, by the runner's
  word or a person's.
- *A runner that can't be reached.* A step goes back to waiting exactly when its request never left. If it
  was canceled during that try, the cancel then applies. Otherwise it fails only once its minute of tries
  is up, with no outage in it and nothing else holding the step.
- *Objections.* One is taken only before its step starts. Only its author can withdraw it, and only the
  execution's owner can answer it.
- *Resuming.* If the caller may resume an execution, it's resumed exactly when it has a canceled step or
  a canceled try that's under way, no failed step and an enabled owner, and wasn't restored. A resume also
  drops the canceled steps' approvals, and queues again any answer's mail that the cancel dropped. That it
  carries on from the right step, and that only the new notices count, are tested, and the database checks
  both at each start.

**Checked by the database at each commit,** whichever program made the change
- A step is added as pending, and its state never goes back, except from running to waiting with one
  more try counted as never having left, or by a resume. Each try starts only after the steps before it
  have succeeded, and only if all that the gate asks is true of the tables, by the database's own clock.
  `started_at` has to be that time. No try follows one that's marked as canceled while under way, unless
  it's resumed.
- A canceled step comes back only as pending, with no approvals, and with all of its execution's other
  canceled steps. It can't if the owner is disabled, a step has failed, or the execution is recorded as
  restored, which can't be undone. No notice from before a resume counts after it, or can be made to.
- Everyone who's on call for a waiting step has a notice of it. (A program whose transactions aren't
  serializable could get a new shift, which is a place on an on-call list, past this by a race. The step
  still couldn't start.)
- A notice is added as not accepted. Its acceptance can't be dated before the transaction that saves
  it, moved earlier or taken back.
- An answer to someone else's objection comes with a reply time for its author. That's never deleted
  or moved, its mail's acceptance is dated as a notice's is, and it's only marked as approved if that
  member's approval is on record.
- A step has at most one mail to say that it's stuck.
- The heartbeat can't pass over a gap of more than 30 seconds unless that's saved as an outage. An
  outage can't be changed, or deleted once its end is in the past.
- No step starts while the database is marked as a copy.
- No invitation is on record from a member who's disabled.
- An objection is added as open, and is closed only in the name of its author, or of the owner with
  an answer.
- No step, notice or objection is deleted. Nothing changes a step's command, period, systems or
  place, a notice's reader or shifts, an objection's step or author, an execution's owner, or a
  shift.

The database can't know what the relay said, whether a request left, whether a heartbeat came from a
copy, or who really closed an objection or resumed an execution.

**Only tested**
- What each SQL statement does. That includes finding the gate's rows, which are compared with a
  separate account of them, and finding the steps to look at again.
- That steps keep their runbook's commands and order.
- That each outage is found, with at most 15 seconds added, whether the copies are stopped, killed or
  cut off.
- That the time saved for a mail is after the relay's answer. It's read by the statement that saves
  that answer.
- That a step starts within a poll of its time, unless the database has just been silent, and reaches
  the runner at most once across crashes and copies.
- How long a try may take to connect, when the minute of tries is counted afresh, and that the runner
  has its whole time limit.
- That a try survives 2 minutes without the database, and that a killed copy's is `unknown` within 8.
- The waits between tries, what a mail or the runner's request says, and canceling.
- That a refused resume changes nothing, and that a resumed execution waits for its `start_at`.
- What the first start on a marked backup does to its steps and mails, and which executions are
  recorded as restored.
- That an owner's mail is sent across crashes, for a day, and not to someone who's disabled or who did
  it themselves, and that it holds no step.
- Which of the relay's refusals count as `rejected`.
- When a step is stuck, and what an inbox lists.
- That what people typed stays within its quotes in a mail.
- That no two notices share a Message-ID, even across a restore.
- That an invitation's code ends with its sender.
- Sign-in, roles, and who may object, approve, cancel, resume, disable an admin or say how a step ended.

The tests include crashes, lost replies, races, and two built copies on one database. Generated
histories cover two destructive steps on two systems, members who are disabled or on both lists,
answers and approvals, cancels and resumes, and mail that's deferred, rejected or unconfirmed.
