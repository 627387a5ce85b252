# Notice Before Destructive Steps

This is an HTTP service for an operations team whose maintenance is scripted as runbooks. Some steps,
such as dropping a replica, can't be undone, so the service gives the on-call staff a chance to stop
them.

An operator schedules an execution of a runbook, and becomes its owner. An ordinary step runs as soon
as the one before it has succeeded. Before a destructive step, the service mails everyone who's on call
for its systems. It starts that step only when its notice period has run, no objection is open, and each
objector who was answered has had time to reply. The service runs no command itself. It posts each step
to a runner, which is a service of your own.

You can [try it](#trying-it), and then read [how it behaves](#how-it-behaves),
[what its limits are](#limits) and [what's proved or only tested](#how-sure-it-is). NOTES.md has the rules
that must always hold, and the finer points.

## Trying it
You need Stet, Postgres 14 or later, Python 3 and curl 7.82 or later. Paste each block into the same
shell, in this folder.

First start a runner that only prints what it's sent, and then the service. `stet run` starts a database
for it, and `SMTP=log` writes each mail to its log. The first start can take a minute or two.

```sh
python3 -c '
from http.server import BaseHTTPRequestHandler, HTTPServer
class Runner(BaseHTTPRequestHandler):
    def do_POST(self):
        print("The runner got", self.rfile.read(int(self.headers["content-length"])).decode(), flush=True)
        self.send_response(204)
        self.end_headers()
HTTPServer(("127.0.0.1", 9090), Runner).serve_forever()' &
runner=$!

api=http://127.0.0.1:8080
ADMIN_EMAIL=ann@example.com ADMIN_PASSWORD='a password for this trial' \
  SMTP=log MAIL_FROM=notice@example.com PUBLIC_URL=$api \
  RUNNER_URL=http://127.0.0.1:9090 RUNNER_TOKEN=trial-token \
  stet run < /dev/null > service.log 2>&1 &
service=$!
curl -s --retry 300 --retry-delay 1 --retry-connrefused $api/healthz
```

Sign in as the admin, who plays every part here, and go on call for a system named db.

```sh
login=$(curl -s $api/login --json '{"email": "ann@example.com", "password": "a password for this trial"}')
field() { python3 -c "import json, sys; print(json.load(sys.stdin)$1)"; }
token=$(echo "$login" | field '["token"]')
call() { curl -s -w '\n' -H "Authorization: Bearer $token" "$@"; }

call -X PUT $api/systems/db
call -X PUT $api/systems/db/on-call/$(echo "$login" | field '["id"]')
```

Schedule a destructive step with 10 seconds' notice, read the notice, and object to it. Once the period
has run, the step is still `waiting`, and its `held_by` is `objection`.

```sh
runbook=$(call $api/runbooks --json '{"name": "Retire a replica", "steps": [
  {"kind": "destructive", "name": "Drop it", "command": "drop-replica db-2",
   "notice_seconds": 10, "systems": ["db"]}]}' | field '["id"]')
execution=$(call $api/executions --json "{\"runbook_id\": $runbook}" | field '["id"]')
step=$(call $api/executions/$execution | field '["steps"][0]["id"]')
sleep 3; grep mail: service.log

objection=$(call $api/steps/$step/objections --json '{"reason": "Reports still read it."}' | field '["id"]')
sleep 10; call $api/steps/$step
```

Withdraw the objection. The runner gets the step, which is then `succeeded`. The last line stops both
programs.

```sh
call -X POST $api/objections/$objection/withdraw
sleep 2; call $api/steps/$step
kill $service $runner
```

## Running it
Build it with `stet release`, and run `out/main` with these settings. Several copies can share a database.

| Setting | |
|-|-|
| `DATABASE_URL` | This names a database on Postgres 14 or later. The service creates its own tables. |
| `ADMIN_EMAIL`, `ADMIN_PASSWORD` | These add the first admin, or one to replace them. |
| `SMTP`, `MAIL_FROM` | These are the mail relay's HOST:PORT, and the sender's address. |
| `SMTP_LOGIN` | Set this to `user:password@HOST` if the relay needs a login. |
| `PUBLIC_URL` | This is the service's own address, for the links in mails. |
| `RUNNER_URL`, `RUNNER_TOKEN` | These are your runner's address, and the bearer token that it's sent. Use https, unless it's on the same machine. |
| `RUNNER_TIMEOUT` | The runner may take this long over one step, such as `90m`. It's an hour if it isn't set. |
| `HOST`, `PORT`, `HOSTS` | These say where it listens (127.0.0.1:8080), and which names it answers to. |

The admin then invites the staff and the operators, adds the systems, and puts people on call for them.
Operators add runbooks and schedule them, as in the example.

## Routes
A member is a `responder`, an `operator` or an `admin`, and each role includes those before it.
Everyone who's signed in can read everything. Long lists take `after` and `limit`. A write to
anything but an account can be sent again safely under an `Idempotency-Key` header.

| Route | Who | |
|-|-|-|
| `POST /login` `{email, password}` | anyone | Returns a bearer token, which `POST /logout` ends |
| `POST /password/forgot` `{email}` | anyone | Mails a code |
| `POST /password` `{code, password}` | anyone | Takes that code, or an invitation's |
| `POST /members` `{email, role}` | admin | Mails an invitation |
| `POST /members/:id/disable`, `/enable` | admin | Disabling someone takes them off call, cancels their executions, and ends the unused invitations that they sent last |
| `PUT /systems/:name` | admin | A name has lower-case letters, digits, `-` and `_` |
| `PUT`, `DELETE /systems/:name/on-call/:member_id` | admin | |
| `POST /runbooks` `{name, steps}` | operator | |
| `POST /executions` `{runbook_id, start_at?}` | operator | The caller is its owner |
| `POST /executions/:id/cancel` | owner or admin | |
| `POST /executions/:id/resume` | owner or admin | Takes back a cancel |
| `POST /steps/:id/outcome` `{succeeded}` | owner or admin | For a step that's `unknown` |
| `PUT /steps/:id/approval` | on-call staff | It's recorded, and ends only the caller's own reply time |
| `POST /steps/:id/objections` `{reason}` | on-call staff | |
| `POST /objections/:id/withdraw` | its author | |
| `POST /objections/:id/answer` `{answer}` | owner | |
| `GET /steps/:id` | member | `held_by`, `period_ends_at`, `reply_ends_at`, `approvals`, and the fates of its `notices` and `answer_mails` |
| `GET /inbox` | member | What waits on the caller, as below |
| `GET /steps/:id/objections`, `/members`, `/systems`, `/systems/:name/on-call`, `/runbooks`, `/runbooks/:id`, `/executions`, `/executions/:id` | member | |
| `GET /healthz` | anyone | It doesn't check the database |

An inbox's items are `{kind, step_id, execution_id}`, by step id, and a step's come in this order:

| `kind` | |
|-|-|
| `answer` | An open objection to your pending or waiting step, oldest first. It has an `objection_id` |
| `outcome` | Your step is `unknown` |
| `stuck` | Your step is stuck |
| `respond` | You're on call for a waiting destructive step, or your reply time for a step hasn't ended, and you haven't approved it and have no objection open |

## How it behaves
**The runner** is your own service, which does the work. Each step is posted to it once, as
`{step_id, execution_id, name, command, systems}`, and it answers when the step has ended. 200 or
204 means that the step succeeded, and a 4xx that it failed, which cancels the rest. After any other
answer, or none in time, or a restart of this service during the try, the step is `unknown`. The
execution then waits until its owner or an admin says how the step ended. Only the status is read,
so a runner mustn't send 200 early and then stream its output: the next step would start at once.

While the runner can't be reached, the step is tried for about a minute, and can be objected to
between tries. A try that never connects can make an objector get 409 for up to 10 seconds, or
20 with https, since the handshake gets 10 more. It's longer only if the database is away just then,
or the copy that's trying stops, which leaves the step `unknown`.

A try survives any loss of the database of up to 2 minutes, whether that's down or silent, and an
answer that comes meanwhile is saved afterwards. After a longer loss, the service may hang up on the
runner, which leaves the step `unknown`. A step whose copy was killed stays `running` for up to 8 minutes
before it's `unknown`.

**Mails.** An execution's owner is mailed each objection and withdrawal, each step that fails or is
`unknown`, and the first time that a step is stuck, unless they did it themselves. A waiting step is
stuck while one of its systems has nobody on call, or it's held for a mail that the relay rejected.
A mail is `rejected` if the relay refuses it with any 5xx, at any point, and `deferred` after a 4xx. Both are
tried again.

**Reply time.** An objector is mailed the answer. Once the relay has accepted that, the step waits 15
minutes, or its notice period if that's shorter, so that they can object again. They can end that by
approving. If their mail can't be delivered, take them off call, and it runs from the answer.

**Canceling** stops any new try, but doesn't interrupt one that's under way. So a 204 doesn't stop what the
runner already has, or a try that goes on to connect: that step ends as usual. If the try never leaves, its
step is canceled. A cancel gets `nothing_to_cancel` if the execution is already canceled, or has no step
that's pending, waiting or running.

**Resuming** takes back a cancel, any number of times. The canceled steps are `pending` again, without
their approvals, and the execution carries on from the first, though not before its `start_at`. Each
destructive one gives notice afresh at its turn, and its earlier notices no longer count. Objections
stay as they were. An execution can be resumed unless one of these applies, and the 409 gives the first
that does:

| `code` | |
|-|-|
| `nothing_to_resume` | It has no canceled step, and wasn't canceled during a try that's still under way |
| `owner_disabled` | Its owner is disabled |
| `restored` | A marked backup held it, so its steps may have been run since |
| `step_failed` | One of its steps failed, so no later one may run |

**An outage** is a stretch of over 30 seconds in which no copy is running with its database. It doesn't
count as notice or reply time, so each that was running ends that much later, as the step shows.
Each copy saves a heartbeat every 2 seconds, and a gap in those is an outage. So a copy that's running
but that nobody can reach, as behind a broken proxy, doesn't make one.

## Looking after it
**To replace the first admin,** start the service with a new `ADMIN_EMAIL` and `ADMIN_PASSWORD`. The address
mustn't be a member's already, even an invited one's. Sign in as the new admin, find the old one in
`GET /members`, and disable them, which also takes them off call and cancels their executions. An admin whom
`ADMIN_EMAIL` added can disable and enable those whom it added earlier, and invited ones. They get 403 for
themselves or a later one, and an invited admin does for any admin. Starting with an earlier address again
enables nobody, and doesn't change that order.

**After restoring a backup,** do these three things:

1. Mark the database as a copy before you start the service. It can't tell an unmarked restore from an
   outage, and would run steps that have been run or objected to since.

   ```sql
   update st_origin set is_copy = true;
   ```
2. Start only today's build on it. After a start by a build from before resuming, a step can be resumed
   and run again.
3. Make any later changes to members and on-call lists again. The restore has undone them, so someone who
   was disabled can sign in again.

That first start cancels every step that hadn't started, before any is run or any notice is
mailed. One that was running becomes `unknown`, and the backup's sessions and codes end. Its unsent
mails are dropped, and each execution that's stopped has one mail sent to its owner. None of the
backup's executions can be resumed. Later starts cancel nothing. New steps get the lost ones' `step_id`s.

## Limits
- The database's clock is trusted. If it's briefly an hour fast, destructive steps are held for that hour,
  and ordinary ones that were due in it run early.
- Nobody is told of an `unknown` step whose owner is disabled. So the admin who disables them should look
  in `GET /executions` for any of theirs that's `running` or `unknown`, and give the outcome if it's needed.
- A restore is only safe with all three of [the steps above](#looking-after-it).

## Older builds
You can skip this if your database has only ever had today's build.

**Going back.** Once today's build has started on a database, a build from before outages, reply times or
resuming can't be started on it. Stop any that's still running. One from before reply times can't take an
answer, and one from before resuming can't give a resumed step's notice. You can go back to a build from
before admins could be replaced, but an admin whom it adds counts as the earliest.

**Upgrading.** Each of these applies if the database has had a build from before the thing that it names.
- *Outages.* The time since the last notice, start or end of a step counts as an outage, since those builds
  kept no record of when they ran. So a period that's running may end up to its whole length later.
- *Invitations' senders.* An invitation from before those were recorded doesn't end when its sender is
  disabled. Look for them in `GET /members`, and disable the invitee.
- *Reply times.* An earlier answer has no reply time, and its objector isn't mailed.
- *Mails to owners.* A step that's stuck at the upgrade counts as stuck for the first time. An execution
  that was canceled before it is refused as `restored`, since those builds kept no record of a restore.
- *Resuming.* If one of those builds started on a marked backup and stopped nothing, that left no trace. So
  that backup's canceled executions can still be resumed.
- *Replacing admins.* Those builds could use up a step's one mail that it's stuck, when its owner was
  disabled. That mail isn't given back.

## How sure it is
The service's decisions are proved, given what it reads from the database. That it reads the right rows,
and saves what it decided, is only tested, though the database checks much of that too. The proofs also
trust the mail and HTTP libraries to report what happened. And they trust the job library to look at each
step and mail when it's due, to make at most one call for each start, and to save each answer with the
right step or mail.

**Proved**
- *Scheduling.* Each step keeps the kind, notice period and systems that its runbook gives it.
- *The gate.* This decides whether a destructive step may start. It says yes exactly when all of these
  hold, and time in an outage counts towards none of them:
  - No objection is open.
  - Each of the step's systems has someone on call.
  - The relay has accepted a notice to everyone on those lists, since they were last put on one.
  - A whole period has passed since the last notice was queued or accepted.
  - Every reply time is over.
- *Reply time.* An answer gives the objector one, unless they answered it themselves. It's over exactly
  when they approve, or when it has run in full since the relay accepted their mail. If they're off call
  and that mail hasn't been accepted, it runs from the answer. An approval ends nobody else's.
- *The times that the gate works out.* A period's end, and the end of the reply times, is the first moment
  at which they're over. It names `reply_time` as its reason only if it has no other.
- *Starting.* When a step is due, it starts exactly if it's ordinary or the gate says yes. That goes for
  every try. A step that has started is never sent again.
- *Waiting.* A held step is looked at again no later than it could be free to start. It's also looked at
  when an objection is closed, an approval ends a reply time, or one of its on-call lists changes.
- *Notice.* A destructive step's notices are queued when its turn comes. Someone who's put on call has
  one queued for each step that's waiting on that system.
- *Mail.* Each mail about a step goes to one reader alone. A notice or an answer counts as accepted
  exactly when the relay took it, and is otherwise tried again. If its reader's address is valid:
  - A notice is sent as long as they're on call, and the step is waiting and hasn't been resumed since.
  - An answer is sent as long as they're enabled, and the step is pending or waiting. It's only dropped
    once the step has ended or been canceled.
- *Owners.* Each objection, each withdrawal, and each step that ends as `failed` or `unknown` is passed on
  to be mailed to the owner. The rest is only tested, as are the mails about a stuck step or a restore.
- *The runner.* A try makes one request. A 200 or a 204 means that the step succeeded, and a 4xx that it
  failed. If the request may have left, and its answer is anything else, never comes or is never saved,
  the step is `unknown`. A step that ends lets the next one go ahead only if it succeeded, by the runner's
  word or a person's.
- *A runner that can't be reached.* A step goes back to waiting exactly when its request never left. If it
  was canceled during that try, the cancel then applies. Otherwise it fails only once its minute of tries
  is up, with no outage in it and nothing else holding the step.
- *Objections.* One is taken only before its step starts. Only its author can withdraw it, and only the
  execution's owner can answer it.
- *Resuming.* If the caller may resume an execution, it's resumed exactly when it has a canceled step or
  a canceled try that's under way, no failed step and an enabled owner, and wasn't restored. A resume also
  drops the canceled steps' approvals, and queues again any answer's mail that the cancel dropped. That it
  carries on from the right step, and that only the new notices count, are tested, and the database checks
  both at each start.

**Checked by the database at each commit,** whichever program made the change
- A step is added as pending, and its state never goes back, except from running to waiting with one
  more try counted as never having left, or by a resume. Each try starts only after the steps before it
  have succeeded, and only if all that the gate asks is true of the tables, by the database's own clock.
  `started_at` has to be that time. No try follows one that's marked as canceled while under way, unless
  it's resumed.
- A canceled step comes back only as pending, with no approvals, and with all of its execution's other
  canceled steps. It can't if the owner is disabled, a step has failed, or the execution is recorded as
  restored, which can't be undone. No notice from before a resume counts after it, or can be made to.
- Everyone who's on call for a waiting step has a notice of it. (A program whose transactions aren't
  serializable could get a new shift, which is a place on an on-call list, past this by a race. The step
  still couldn't start.)
- A notice is added as not accepted. Its acceptance can't be dated before the transaction that saves
  it, moved earlier or taken back.
- An answer to someone else's objection comes with a reply time for its author. That's never deleted
  or moved, its mail's acceptance is dated as a notice's is, and it's only marked as approved if that
  member's approval is on record.
- A step has at most one mail to say that it's stuck.
- The heartbeat can't pass over a gap of more than 30 seconds unless that's saved as an outage. An
  outage can't be changed, or deleted once its end is in the past.
- No step starts while the database is marked as a copy.
- No invitation is on record from a member who's disabled.
- An objection is added as open, and is closed only in the name of its author, or of the owner with
  an answer.
- No step, notice or objection is deleted. Nothing changes a step's command, period, systems or
  place, a notice's reader or shifts, an objection's step or author, an execution's owner, or a
  shift.

The database can't know what the relay said, whether a request left, whether a heartbeat came from a
copy, or who really closed an objection or resumed an execution.

**Only tested**
- What each SQL statement does is only tested. That includes finding the gate's rows, which are compared
  with a separate account of them, and finding the steps to look at again.
- Steps keep their runbook's commands and order.
- Each outage is found, with at most 15 seconds added, whether the copies are stopped, killed or cut off.
- The time that's saved for a mail is after the relay's answer. It's read by the statement that saves
  that answer.
- A step starts within about half a second of its time, unless the database has just been silent. It
  reaches the runner at most once across crashes and copies.
- A try gives up connecting in time, the minute of tries is counted afresh when it should be, and the runner
  has its whole time limit.
- A try survives 2 minutes without the database, and a killed copy's is `unknown` within 8.
- Canceling, the waits between tries, and what a mail or the runner's request says are all as described.
- A refused resume changes nothing, and a resumed execution waits for its `start_at`.
- The first start on a marked backup stops its steps, drops its mails, and records its executions as
  restored.
- An owner's mail is sent across crashes, and is tried for a day. It holds no step, and doesn't go to
  someone who's disabled or who did it themselves.
- A mail is `rejected` after any 5xx from the relay, and `deferred` after any 4xx.
- A step is stuck, and an inbox lists an item, just when this page says.
- What people typed stays within its quotes in a mail.
- No two notices share a Message-ID, even across a restore.
- An invitation's code ends when its sender is disabled.
- Sign-in and roles decide who may object, approve, cancel, resume, disable an admin or say how a step ended.

The tests include crashes, lost replies, races, and two built copies on one database. Generated
histories cover two destructive steps on two systems, members who are disabled or on both lists,
answers and approvals, cancels and resumes, and mail that's deferred, rejected or unconfirmed.
