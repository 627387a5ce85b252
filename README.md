# Notice Before Destructive Steps

An HTTP service on Postgres that runs runbooks. An ordinary step runs as soon as the one before it
has succeeded. Before a destructive step, the service mails everyone who's on call for its systems,
and starts it only when its notice period has run and no objection is open. Several copies can share
a database. NOTES.md has the rules, and the questions that the spec leaves open.

## Running it
Build it with `stet release`, and run `out/main` with these settings:

| Setting | |
|-|-|
| `DATABASE_URL` | Postgres 14 or later. The server creates its own tables |
| `ADMIN_EMAIL`, `ADMIN_PASSWORD` | The first admin |
| `SMTP`, `MAIL_FROM` | The relay's HOST:PORT, and the sender. To try it on your own machine, `SMTP=log` prints each mail |
| `SMTP_LOGIN` | `user:password@HOST`, if the relay needs a login |
| `PUBLIC_URL` | This service's address, for the links in mails |
| `RUNNER_URL`, `RUNNER_TOKEN` | Your runner, and the bearer token that it's sent. Use https, unless it's on the same machine |
| `RUNNER_TIMEOUT` | How long the runner may take over one step, such as `90m`. It's an hour if it isn't set |
| `HOST`, `PORT`, `HOSTS` | Where to listen (127.0.0.1:8080), and the names that it answers to |

**The runner** is your own service, which does the work. Each step is posted to it once, as
`{step_id, execution_id, name, command, systems}`, and it answers when the step has ended. 200 or
204 means that the step succeeded, and a 4xx that it failed, which cancels the rest. After any other
answer, or none in time, or a restart of this service in the meantime, the step is `unknown`. The
execution then waits until its owner or an admin says how the step ended.

This puts the admin on call, schedules a step, and objects to it:

```sh
api=http://127.0.0.1:8080
login=$(curl -s $api/login --json "{\"email\": \"$ADMIN_EMAIL\", \"password\": \"$ADMIN_PASSWORD\"}")
field() { echo "$login" | sed "s/.*\"$1\":\"\([^\"]*\)\".*/\1/"; }
call() { curl -s -H "Authorization: Bearer $(field token)" "$@"; }

call -X PUT $api/systems/db
call -X PUT $api/systems/db/on-call/$(field id)
call $api/runbooks --json '{"name": "Retire a replica", "steps": [
  {"kind": "destructive", "name": "Drop it", "command": "drop-replica db-2",
   "notice_seconds": 3600, "systems": ["db"]},
  {"kind": "ordinary", "name": "Check the rest", "command": "check-replicas"}]}'
call $api/executions --json '{"runbook_id": 1}'
call $api/steps/1/objections --json '{"reason": "Reports still read from db-2."}'
sleep 2; call $api/steps/1
```

## Routes
A member is a `responder`, an `operator` or an `admin`, and each role includes those before it.
Everyone who's signed in can read everything. Long lists take `after` and `limit`. A write to
anything but an account can be sent again safely under an `Idempotency-Key` header.

| Route | Who | |
|-|-|-|
| `POST /login` `{email, password}` | anyone | Returns a bearer token, which `POST /logout` ends |
| `POST /password/forgot` `{email}` | anyone | Mails a code |
| `POST /password` `{code, password}` | anyone | Takes that code, or an invitation's |
| `POST /members` `{email, role}` | admin | Mails an invitation |
| `POST /members/:id/disable`, `/enable` | admin | |
| `PUT /systems/:name` | admin | A name has lower-case letters, digits, `-` and `_` |
| `PUT`, `DELETE /systems/:name/on-call/:member_id` | admin | |
| `POST /runbooks` `{name, steps}` | operator | |
| `POST /executions` `{runbook_id, start_at?}` | operator | The caller is its owner |
| `POST /executions/:id/cancel` | owner or admin | |
| `POST /steps/:id/outcome` `{succeeded}` | owner or admin | For a step that's `unknown` |
| `PUT /steps/:id/approval` | on-call staff | It's recorded, and shortens nothing |
| `POST /steps/:id/objections` `{reason}` | on-call staff | |
| `POST /objections/:id/withdraw` | its author | |
| `POST /objections/:id/answer` `{answer}` | owner | |
| `GET /steps/:id` | member | What holds it, when its period ends, each mail's fate, and approvals |
| `GET /steps/:id/objections`, `/members`, `/systems`, `/systems/:name/on-call`, `/runbooks`, `/runbooks/:id`, `/executions`, `/executions/:id` | member | |
| `GET /healthz` | anyone | |

## How sure it is
**Proved**
- Given a step's shifts, mails and count of open objections, the gate lets it start exactly when no
  objection is open, each system has someone on call, each shift has a mail that was accepted at
  least a period ago, and no mail was queued or accepted less than a period ago.
- The scheduler picks a destructive step to run only when the gate allows it, and never picks a step
  that it reads as already started.
- A try at a mail is reported as accepted only if the mail library said that the relay took it.

**Checked by the database at each commit**
- A step starts only after those before it have succeeded, with no open objection, and a full period
  after an accepted mail to everyone on call. Its state never goes back.
- An objection is closed only in the name of its author, or of the owner with an answer.

**Only tested**
- All of the SQL, which includes finding the rows that the gate is given, saving a mail's fate, and
  queuing notice for someone who's put on call.
- That a step is sent to the runner at most once, and that it does start when it's due.
- Sign-in and roles.

The tests include crashes, lost replies, races and generated histories, and two built copies on one
database.
