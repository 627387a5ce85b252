// Helpers for tests that run the real server beside an empty database, on a simulated network and
// clock.
import json
import net
import sql
import time
import server/db
import server/scenarios {
  Behavior, Checkpoint, PeerResponse, Reply, TestClient, anonymous, as_user, becomes_true,
  checkpoint, kill, mail_relay_address, main_host, move_clock, peer_address, set_peer_behavior,
  start,
}
import server/test_db
import ./database
import ./main
import ./polls { poll_interval }

pub fn with_server(scene: fn()) { with_server_after(database.Migrations.steps, [], scene) }

// The server starts on a database that has had these migrations, and then these statements an hour
// ago.
pub fn with_server_after(migrations: [db.Step], inserts: [Sql], scene: fn()) {
  settings: [Str] = [
    "ADMIN_EMAIL=root@example.com",
    "ADMIN_PASSWORD=the password of root",
    "SMTP={mail_relay_address("smtp")}",
    "MAIL_FROM=notice@example.com",
    "PUBLIC_URL=https://notice.example.com",
    "RUNNER_URL={peer_address("runner")}",
    "RUNNER_TOKEN=runner-token",
    "RUNNER_TIMEOUT=3m",
  ]
  test_db.run(main.main, migrations, settings: settings, inserts: inserts, scene)
}

// Sends a statement straight to the scene's database, and returns how many rows it changed.
pub fn run_sql(statement: Sql) -> Int {
  with db.Pool = db.new_pool(), db.Db = test_db.of_scene() { db.execute(db.unchecked(statement)) }
}

// Has the time since the server was killed count as notice, as if another copy had been running.
pub fn count_as_up() {
  _ = run_sql("alter table heartbeat disable trigger user")
  _ = run_sql("update heartbeat set seen_at = now()")
  _ = run_sql("alter table heartbeat enable trigger user")
}

// Lets time pass with no outage, and without the polls.
pub fn skip(length: Duration) {
  kill()
  move_clock(length)
  count_as_up()
  start([])
}

pub fn email_of(name: Str) -> Text { "{name}@example.com" }

pub fn password_of(name: Str) -> Text { "the password of {name}" }

pub fn try_login(name: Str, password: Str) -> Reply {
  body = json.object().put("email", email_of(name)).put("password", password).finish()
  anonymous().post("/login", body)
}

pub data Person { name: Text, id: Text, client: TestClient }

pub fn sign_in(name: Str) -> Person {
  reply = try_login(name, password_of(name))
  Person { name, id: reply.text_at("id"), client: as_user(name).with_login(reply) }
}

pub fn Person.invite(self, name: Str, role: Str) -> Reply {
  @client.post("/members", json.object().put("email", email_of(name)).put("role", role).finish())
}

pub fn Person.disable(self, member_id: Str) -> Int {
  @client.post("/members/{member_id}/disable", "").status()
}

pub fn Person.enable(self, member_id: Str) -> Int {
  @client.post("/members/{member_id}/enable", "").status()
}

// Waits for a mail with a code, and returns the code.
pub fn mailed_code(since: Checkpoint, name: Str) -> Text {
  mails = "MAIL {email_of(name)}"
  expect becomes_true(20s, () => not since.outgoing_calls(mails).is_empty())
  body = copy since.outgoing_calls(mails)[0].body
  copy (body.cut_text(`"code": "`).1 else panic("the mail has no code")).cut('"').0
}

pub fn choose_password(code: Str, password: Str) -> Reply {
  anonymous().post("/password", json.object().put("code", code).put("password", password).finish())
}

// Invites someone, who then chooses a password and signs in.
pub fn join(admin: Person, name: Str, role: Str = "responder") -> Person {
  since = checkpoint()
  expect admin.invite(name, role).status() == 201
  expect choose_password(mailed_code(since, name), password_of(name)).status() == 204
  sign_in(name)
}

// Adds the system too, if it's new.
pub fn Person.put_on_call(self, system: Str, member: Person) {
  expect @client.put("/systems/{system}", "").status() == 204
  expect @client.put("/systems/{system}/on-call/{member.id}", "").status() == 204
}

pub fn Person.take_off_call(self, system: Str, member: Person) {
  expect @client.delete("/systems/{system}/on-call/{member.id}").status() == 204
}

// These two return a step's JSON. Its command is its name.
pub fn ordinary(name: Str) -> Text {
  json.object().put("kind", "ordinary").put("name", name).put("command", name).finish()
}

pub fn destructive(name: Str, notice: Duration, systems: List<Text> = ["db"]) -> Text {
  json.object()
    .put("kind", "destructive")
    .put("name", name)
    .put("command", name)
    .put("notice_seconds", notice.seconds())
    .put("systems", systems)
    .finish()
}

pub fn Person.add_runbook(self, steps: [Text]) -> Reply {
  @client.post("/runbooks", "\{\"name\":\"Upkeep\",\"steps\":[{steps.join(",")}]\}")
}

// An execution, as its owner sees it.
pub data Run { id: Int, owner: Person }

pub fn Person.schedule(self, steps: [Text], start_at: Moment? = none) -> Run {
  var body = json.object().put("runbook_id", @add_runbook(steps).int_at("id"))
  if start_at is some(at) { body = body.put("start_at", at) }
  Run { id: @client.post("/executions", body.finish()).int_at("id"), owner: self }
}

pub fn Run.show(self) -> Reply { @owner.client.get("/executions/{@id}") }

// Returns its steps' states, with spaces between them.
pub fn Run.states(self) -> Text {
  shown = @show()
  List.filled_by(shown.int_at("steps.size"), i => shown.text_at("steps.{i}.state")).join(" ")
}

pub fn Run.cancel(self, by: Person) -> Int {
  by.client.post("/executions/{@id}/cancel", "").status()
}

// Returns "resumed", the code of a 409, or any other status.
pub fn Run.resume(self, by: Person) -> Text {
  reply = by.client.post("/executions/{@id}/resume", "")
  match reply.status() {
    204 => "resumed"
    409 => reply.text_at("code")
    else => "{reply.status()}"
  }
}

pub fn settle(by: Person, run: Run, index: Int, succeeded: Bool) -> Int {
  by.client.post("{run.step(index)}/outcome", "\{\"succeeded\":{succeeded}\}").status()
}

pub fn Run.reaches(self, states: Str, within: Duration = 10s) -> Bool {
  becomes_true(within, () => @states() == states)
}

// Returns the address of the step at this index.
pub fn Run.step(self, index: Int) -> Text { "/steps/{@show().int_at("steps.{index}.id")}" }

// Returns what holds the step at this index, or "" if nothing does.
pub fn Run.held_by(self, index: Int) -> Text {
  json.parse(@owner.client.get(@step(index)).body).at("held_by").opt_text() else ""
}

pub fn time_in(reply: Reply, path: Str) -> Moment {
  time.parse(reply.text_at(path)) else panic("that isn't a time")
}

// Returns the commands that the runner has been sent, with spaces between them.
pub fn commands_run(since: Checkpoint) -> Text {
  since.outgoing_calls("POST").map(call => json.parse(call.body).at("command").text()).join(" ")
}

// How the runner is away.
pub type Absence = refusing | silent

// Drops the packets to the runner until `heal_network`, as when its machine is off.
pub fn cut_off_runner() {
  number = peer_address("runner").cut_last(':').1?.to_int() else panic("it has a port")
  main_host().block_port(main_host(), net.Port.of(number) else panic("that's a port"))
}

// A try gives up connecting after 10 seconds, and that's saved before the next poll.
pub const longest_miss = 10s + poll_interval

// Ann and Bo are on call for db, Cy isn't on call, and Olga is an operator.
pub data Team { root: Person, olga: Person, ann: Person, bo: Person, cy: Person }

pub fn team() -> Team {
  root = sign_in("root")
  (ann, bo, cy) = (join(root, "ann"), join(root, "bo"), join(root, "cy"))
  root.put_on_call("db", ann)
  root.put_on_call("db", bo)
  Team { root, olga: join(root, "olga", "operator"), ann, bo, cy }
}

// The same, with Ann alone on call.
pub fn team_with_only_ann() -> Team {
  t = team()
  t.root.take_off_call("db", t.bo)
  t
}

// Returns when the relay got each mail to this person, in milliseconds.
pub fn mailed_at(since: Checkpoint, to: Person) -> List<Int> {
  since.outgoing_calls("MAIL {email_of(to.name)}").map(call => call.at)
}

// The same, for those whose subject begins with this.
pub fn told_at(since: Checkpoint, to: Person, heading: Str) -> List<Int> {
  mails = since.outgoing_calls("MAIL {email_of(to.name)}")
  mails.filter(call => call.header("subject").starts_with(heading)).map(call => call.at)
}

pub fn seconds_between_mails(since: Checkpoint, to: Person) -> List<Int> {
  times = mailed_at(since, to)
  List.filled_by(times.size - 1, i => (times[i + 1] - times[i]) / 1_000)
}

// Returns the text of each.
pub fn mails_to(since: Checkpoint, to: Person) -> List<Text> {
  since.outgoing_calls("MAIL {email_of(to.name)}").map(call => copy call.body)
}

pub fn subjects(since: Checkpoint, to: Person) -> List<Text> {
  since.outgoing_calls("MAIL {email_of(to.name)}").map(call => call.header("subject"))
}

pub fn message_ids(since: Checkpoint) -> List<Text> {
  since.outgoing_calls("MAIL").map(call => call.header("message-id"))
}

// Sets what the relay does with mail to this person.
pub fn set_mailbox(of: Person, response: PeerResponse, optional: Bool = false) {
  set_peer_behavior("smtp", Behavior { response, path: email_of(of.name) }, optional)
}

// Returns when the runner got its latest call, in milliseconds.
pub fn last_run_at(since: Checkpoint) -> Int {
  (since.outgoing_calls("POST").last() else panic("no step has run")).at
}

// Whether the relay got a notice for this member at least `period` before the last step ran.
pub fn had_notice(since: Checkpoint, member: Person, period: Duration) -> Bool {
  told_at(since, member, "Notice").last() is some(at) and at + period.ms() <= last_run_at(since)
}

// `step` is a step's address.
pub fn Person.object(self, step: Str) -> Reply {
  @client.post("{step}/objections", `{"reason":"The restore isn't tested."}`)
}

pub fn Person.withdraw(self, objection: Int) -> Int {
  @client.post("/objections/{objection}/withdraw", "").status()
}

pub fn Person.answer(self, objection: Int) -> Int {
  @client.post("/objections/{objection}/answer", `{"answer":"It is now."}`).status()
}

pub fn Person.approve(self, step: Str) -> Int { @client.put("{step}/approval", "").status() }

// Reads every page, and returns each item's kind and step, with commas between the items.
pub fn Person.inbox(self, limit: Int = 100) -> Text {
  var items = List<Text>(), path = "/inbox?limit={limit}"
  loop {
    page = json.parse(@client.get(path).body)
    for item in page.at("items").items() {
      items.push("{item.at("kind").text()} {item.at("step_id").int()}")
    }

    next = page.at("next").opt_text() else return items.join(", ")
    path = "/inbox?limit={limit}&after={next}"
  }
}
