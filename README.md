# Notice Before Destructive Steps

An HTTP service on Postgres that runs runbooks. An ordinary step runs as soon as the one before it
has succeeded. Before a destructive step, the service mails everyone who's on call for its systems,
and starts it only when its notice period has run and no objection is open. Several copies can share
a database. NOTES.md has the rules, and the questions that the spec leaves open.

## Running it
Build it with `stet release`, and run `out/main` with these settings:

| Setting | |
|-|-|
| `DATABASE_URL` | Postgres 14 or later. The server creates its own tables |
| `ADMIN_EMAIL`, `ADMIN_PASSWORD` | The first admin |
| `SMTP`, `MAIL_FROM` | The relay's HOST:PORT, and the sender. To try it on your own machine, `SMTP=log` prints each mail |
| `SMTP_LOGIN` | `user:password@HOST`, if the relay needs a login |
| `PUBLIC_URL` | This service's address, for the links in mails |
| `RUNNER_URL`, `RUNNER_TOKEN` | Your runner, and the bearer token that it's sent. Use https, unless it's on the same machine |
| `RUNNER_TIMEOUT` | How long the runner may take over one step, such as `90m`. It's an hour if it isn't set |
| `HOST`, `PORT`, `HOSTS` | Where to listen (127.0.0.1:8080), and the names that it answers to |

**The runner** is your own service, which does the work. Each step is posted to it once, as
`{step_id, execution_id, name, command, systems}`, and it answers when the step has ended. 200 or
204 means that the step succeeded, and a 4xx that it failed, which cancels the rest. After any other
answer, or none in time, or a restart of this service during the try, the step is `unknown`. The
execution then waits until its owner or an admin says how the step ended. Only the status is read,
so a runner mustn't send 200 early and then stream its output: the next step would start at once.

While the runner can't be reached, the step is tried for about a minute, and can be objected to or
canceled between tries. A try that never connects can make someone get 409 for up to 10 seconds, or
20 with https, since the handshake gets 10 more. It's longer only if the database is away just then,
or the copy that's trying stops, which leaves the step `unknown`.

**An outage** is a stretch of over 30 seconds in which no copy is running with its database. It doesn't
count as notice, so each period that was running ends that much later, as its `period_ends_at` shows.
Each copy saves a heartbeat every 2 seconds, and a gap in those is an outage. So a copy that's running
but that nobody can reach, as behind a broken proxy, doesn't make one. Builds from before this rule
can't be started again, and upgrading from one may lengthen the periods that are running (NOTES.md).

**After restoring a backup,** mark it as a copy before you start the service. That's the one thing
to do by hand, since the service can't tell an unmarked restore from an outage, and would run steps
that have been run or objected to since.

```sql
update st_origin set is_copy = true;
```

The first start then cancels every step that hadn't started, before any is run or any notice is
mailed. One that was running becomes `unknown`, and the backup's sessions and codes end. Later starts
cancel nothing. New steps get the lost ones' `step_id`s.

This puts the admin on call, schedules a step, and objects to it:

```sh
api=http://127.0.0.1:8080
login=$(curl -s $api/login --json "{\"email\": \"$ADMIN_EMAIL\", \"password\": \"$ADMIN_PASSWORD\"}")
field() { echo "$login" | sed "s/.*\"$1\":\"\([^\"]*\)\".*/\1/"; }
call() { curl -s -H "Authorization: Bearer $(field token)" "$@"; }

call -X PUT $api/systems/db
call -X PUT $api/systems/db/on-call/$(field id)
call $api/runbooks --json '{"name": "Retire a replica", "steps": [
  {"kind": "destructive", "name": "Drop it", "command": "drop-replica db-2",
   "notice_seconds": 3600, "systems": ["db"]},
  {"kind": "ordinary", "name": "Check the rest", "command": "check-replicas"}]}'
call $api/executions --json '{"runbook_id": 1}'
call $api/steps/1/objections --json '{"reason": "Reports still read from db-2."}'
sleep 2; call $api/steps/1
```

## Routes
A member is a `responder`, an `operator` or an `admin`, and each role includes those before it.
Everyone who's signed in can read everything. Long lists take `after` and `limit`. A write to
anything but an account can be sent again safely under an `Idempotency-Key` header.

| Route | Who | |
|-|-|-|
| `POST /login` `{email, password}` | anyone | Returns a bearer token, which `POST /logout` ends |
| `POST /password/forgot` `{email}` | anyone | Mails a code |
| `POST /password` `{code, password}` | anyone | Takes that code, or an invitation's |
| `POST /members` `{email, role}` | admin | Mails an invitation |
| `POST /members/:id/disable`, `/enable` | admin | Disabling also ends the unused invitations that they sent last |
| `PUT /systems/:name` | admin | A name has lower-case letters, digits, `-` and `_` |
| `PUT`, `DELETE /systems/:name/on-call/:member_id` | admin | |
| `POST /runbooks` `{name, steps}` | operator | |
| `POST /executions` `{runbook_id, start_at?}` | operator | The caller is its owner |
| `POST /executions/:id/cancel` | owner or admin | |
| `POST /steps/:id/outcome` `{succeeded}` | owner or admin | For a step that's `unknown` |
| `PUT /steps/:id/approval` | on-call staff | It's recorded, and shortens nothing |
| `POST /steps/:id/objections` `{reason}` | on-call staff | |
| `POST /objections/:id/withdraw` | its author | |
| `POST /objections/:id/answer` `{answer}` | owner | |
| `GET /steps/:id` | member | What holds it, when its period ends, each mail's fate, and approvals |
| `GET /steps/:id/objections`, `/members`, `/systems`, `/systems/:name/on-call`, `/runbooks`, `/runbooks/:id`, `/executions`, `/executions/:id` | member | |
| `GET /healthz` | anyone | It doesn't check the database |

Invitations from before this service recorded their senders don't end when the sender is disabled.
Look for them in `GET /members`, and disable the invitee.

## How sure it is
A proof sees which statements are sent, but not which rows they find or change. So the decisions are
proved, and the database checks the rows.

**Proved**
- *Scheduling.* Each step is passed on to be saved with the kind, period and systems that its runbook
  gives it.
- *The gate.* Given the shifts, mails, outages and count of open objections, it lets a step start
  exactly when no objection is open, each system has someone on call, each shift has a mail that was
  accepted at least a period ago, and no mail was queued or accepted less than a period ago. Time in
  an outage counts towards neither. When it gives a period's end, that's the first moment at which
  a whole period has passed since the last mail was queued or accepted. It's given every row that its
  queries found.
- *Starting.* When the scheduler looks at a step that hasn't started, it starts it exactly when it's
  ordinary or the gate allows it, unless the database fails. It never sends a step that it reads as
  already started. That goes for every try.
- *Waiting.* A held step's next look is set no later than it could be free to start, whenever the
  relay goes on to accept its mails. The routes that close an objection or change an on-call list
  wake the steps that they affect.
- *Notice.* A destructive step's notices are queued when its turn comes. Someone who's put on call
  has one queued for each step that's found waiting on that system.
- *Mail.* Each is addressed to its reader alone, and is sent if the step is waiting and they're
  found to be on call with a valid address. A try is reported as accepted exactly when the mail
  library says that the relay took it. Only that report is saved as an acceptance, and any other is
  saved for another try.
- *The runner.* A try makes one request. The step succeeds exactly on a 200 or a 204, and a 4xx
  fails it. It goes back to waiting exactly when the request never left. It's then canceled if it's
  read as canceled during the try. Otherwise it waits if the gate holds it, an outage is found since
  its first try or its minute isn't up, and fails if not. Only a success, or a person's finding of
  one, makes the next step due. A step whose answer was never saved is put in doubt.
- *Objections.* One is taken only for a step that's read as not yet started. The caller who
  withdraws it is its author, and the one who answers it is the execution's owner.

The proofs stop at each SQL statement, at the mail and HTTP libraries' reports of what happened, and
at the job library. That's trusted to look at a step or a mail when it's due, to make at most one
call once a start has committed, and to pass each answer on to be saved for the right row.

**Checked by the database at each commit,** whichever program made the change
- A step is added as pending, and its state never goes back, except from running to waiting with one
  more try counted as never having left. Each try starts only after the steps before it have
  succeeded, and only if all that the gate asks is true of the tables, by the database's own clock.
  `started_at` has to be that time. No try follows one that's marked as canceled while under way.
- Everyone who's on call for a waiting step has a notice of it. (A program whose transactions aren't
  serializable could get a new shift past this by a race. The step still couldn't start.)
- A notice is added as not accepted. Its acceptance can't be dated before the transaction that saves
  it, moved earlier or taken back.
- The heartbeat can't pass over a gap of more than 30 seconds unless that's saved as an outage. An
  outage can't be changed, or deleted once its end is in the past.
- No step starts while the database is marked as a copy.
- No invitation is on record from a member who's disabled.
- An objection is added as open, and is closed only in the name of its author, or of the owner with
  an answer.
- No step, notice or objection is deleted. Nothing changes a step's command, period, systems or
  place, a notice's reader or shifts, an objection's step or author, an execution's owner, or a
  shift.

The database can't know what the relay said, whether a request left, whether a heartbeat came from a
copy, or who really closed an objection.

**Only tested**
- What each statement does. That includes finding the gate's rows, which are compared with a
  separate account of them, and finding the steps to wake.
- That each outage is found, with at most 15 seconds added, whether the copies are stopped, killed or
  cut off.
- That the time saved for a mail is after the relay's answer. It's read by the statement that saves
  that answer.
- That a step starts within a poll of its time, unless the database has just been silent, and reaches
  the runner at most once across crashes and copies.
- How long a try may take to connect, when the minute of tries is counted afresh, and that the runner
  has its whole time limit.
- The waits between tries, what a mail or the runner's request says, and canceling.
- What the first start on a marked backup does to its steps.
- That no two notices share a Message-ID, even across a restore.
- That an invitation's code ends with its sender.
- Sign-in, roles, and who may object, approve, cancel or say how a step ended.

The tests include crashes, lost replies, races, and two built copies on one database. Generated
histories cover two destructive steps on two systems, members who are disabled or on both lists, and
mail that's deferred, rejected or unconfirmed.
