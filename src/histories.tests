// Plays histories against a runbook of two destructive steps. The test keeps its own account from
// what it did and what the relay and the runner saw, and judges each mail and each start by that.
import json
import server/scenarios {
  Behavior, Checkpoint, OutgoingCall, checkpoint, kill, set_peer, set_peer_behavior, start,
}
import ./polls { poll_interval, wait_for_next_lull }
import ./scene { Person, Run, Team, destructive, email_of, sign_in, team, with_server }

with scenarios

type Who = ann | bo | cy
type System = db | cache

table Task | period: Duration {
  drop     | 6s
  wipe     | 4s
}

fn Task.affects(self, system: System) -> Bool { self == :drop or system == :cache }

// With `unconfirmed`, the relay takes the whole mail and hangs up.
type Relay = up | down | unconfirmed

table Mailbox | status: Int {
  open        | 250
  deferring   | 451
  rejecting   | 550
}

type Pause = Int where 1 <= it <= 8

// How many more events come before the resume.
type Lapse = Int where 0 <= it <= 3

type Event =
  | add(Who, System)
  | remove(Who, System)
  | disable(Who)
  | enable(Who)
  | object(Who, Task)
  | approve(Who, Task)
  | withdraw
  | answer
  | relay(Relay)
  | mailbox(Who, Mailbox)
  | cancel(Lapse)
  | restart
  | pause(Pause)

data Shift { who: Who, system: System, since: Moment }
data Mail { who: Who, task: Task, at: Moment }
data Objection { id: Int, who: Who, task: Task }

data Answer {
  objection: Objection,
  at: Moment,
  accepted_at: Moment? = none,
  is_approved: Bool = false,
}

type Story {
  began: Moment,  // A call's time is counted from here.
  team: Team,
  members: List<Person>,
  run: Run,
  steps: List<Text>,
  unread: Checkpoint,
  started: Size = 0,            // how many steps
  resumes_after: Size? = none,  // how many more events, while it's canceled
  relay: Relay = :up,
  disabled: Set<Who> = Set(),
  on_call: List<Shift>,
  every_shift: List<Shift>,  // including those that have ended
  accepted: List<Mail> = [],
  open: List<Objection> = [],
  answers: List<Answer> = [],
  approved: Set<(Who, Task)> = Set(),
  owed: List<Text> = [],  // how each mail about an objection that Olga hasn't had yet begins
  maybe_stuck: Set<Task> = Set(),  // those that have had a system with nobody, or a refused mail
  told_stuck: Set<Task> = Set(),
  released_at: Moment,  // the latest event that could have ended a hold
}

// ## Judging

// The longest that a poll takes to bring a step to the runner.
const time_to_start = 300ms

// Calls that are this close together were made by the same poll.
const same_poll = 200ms

fn Story.is_on_call(self, who: Who, task: Task) -> Bool {
  @on_call.any(shift => shift.who == who and task.affects(shift.system))
}

fn Story.is_too_late(self, task: Task) -> Bool {
  Int(task) < @started or @resumes_after is not none
}

fn Story.is_staffed(self, system: System) -> Bool { @on_call.any(shift => shift.system == system) }

fn Story.judge_mail(edit self, call: OutgoingCall, at: Moment) {
  if call.text.words().get(1) == some("olga@example.com") { return @judge_alert(call) }
  who = Who.all.first_where(who => call.text.words().get(1) == some(email_of(who.name)))
    else panic("a mail went to a stranger")
  expect not @disabled.has(who) and @resumes_after is none
  is_refused = call.text.starts_with("RCPT")  // The relay refused their address.
  if is_refused { @maybe_stuck.extend(Task.all) }
  if is_refused and @answers.any(each => each.objection.who == who and each.accepted_at is none) {
    return
  }

  if not is_refused and call.header("subject").starts_with("Your objection") {
    edit answer = @answers.first_where(each => call.contains("objection {each.objection.id},"))
      else panic("that wasn't answered")
    expect answer.objection.who == who and answer.accepted_at is none
    if @relay == :up { answer.accepted_at = at }
    return
  }

  task = @next_task()
  expect @is_on_call(who, task)
  if is_refused { return }
  expect call.header("subject") == "Notice of a destructive step: {task.name}"
  if @relay == :up { @accepted.push(Mail { who, task, at }) }
}

fn Story.judge_alert(edit self, call: OutgoingCall) {
  if call.header("subject").strip_prefix("A step is stuck: ") is some(name) {
    task = Task.from_name(name) else panic("that isn't a step")
    expect @maybe_stuck.has(task) and not @told_stuck.has(task)
    if @relay == :up { @told_stuck.add(task) }
    return
  }

  at = @owed.find_where(start => call.body.starts_with(start)) else panic("that didn't happen")
  if @relay == :up { _ = @owed.remove(at) }
}

// Whose move it is, apart from the steps that are stuck.
fn Story.judge_inboxes(self, states: [Str]) {
  to_answer = @open.filter(objection => not @is_too_late(objection.task))
  step_ids = to_answer.map(objection => Int(objection.task) + 1).sorted()
  expect @team.olga.inbox().split_text(", ").filter(item => item.starts_with("answer")).join(", ")
    == step_ids.map(id => "answer {id}").join(", ")

  for who in Who.all.filter(who => not @disabled.has(who)) {
    (now, shown) = (Clock.now(), @members[Int(who)].inbox())
    for task in Task.all {
      state = states[Int(task)]
      is_on_call = @is_on_call(who, task)
      ends = @answers
        .filter(
          each => each.objection.who == who and each.objection.task == task and not each.is_approved
        )
        .map(each => (each.accepted_at else if is_on_call { now } else { each.at }) + task.period)
      if ends.any(end => now - 100ms < end < now + 100ms) { continue }  // It ends as it's read.
      is_asked = (state == "waiting" and is_on_call)
        or (state is "pending" | "waiting" and ends.any(end => now < end))
      has_responded =
        @approved.has((who, task)) or @open.any(each => each.who == who and each.task == task)
      expect shown.contains("respond {Int(task) + 1}") == (is_asked and not has_responded)
    }
  }
}

fn Story.next_task(self) -> Task {
  Task.all.get(@started) else panic("there was a call after the last step")
}

// Returns when each reply time began, for a step that starts at this time.
fn Story.reply_starts(self, task: Task, at: Moment) -> List<Moment> {
  @answers
    .filter(answer => answer.objection.task == task and not answer.is_approved)
    .map(answer => {
      if @is_on_call(answer.objection.who, task) {
        return answer.accepted_at else panic("an objector wasn't told")
      }

      // The step doesn't wait for this mail, so it may start at the poll that sends it.
      if answer.accepted_at is some(told) and told < at - same_poll { told } else { answer.at }
    })
}

fn Story.judge_start(edit self, call: OutgoingCall, at: Moment) {
  task = @next_task()
  expect json.parse(call.body).at("command").text() == task.name and @resumes_after is none
  expect not @open.any(objection => objection.task == task)
  expect System.all.all(system => not task.affects(system) or @is_staffed(system))

  mails = @accepted.filter(mail => mail.task == task)
  for shift in @on_call.filter(shift => task.affects(shift.system)) {
    expect mails.any(mail => mail.who == shift.who and mail.at >= shift.since)
  }

  // It's no earlier than a period after the last mail, newcomer or answer, and no later than the
  // next poll after nothing held it.
  newcomers = @every_shift.filter(shift => task.affects(shift.system)).map(shift => shift.since)
  last_news = (mails.map(mail => mail.at) + newcomers + @reply_starts(task, at)).max()
    else panic("nobody was told")
  free_at = max(last_news + task.period, @released_at)
  expect last_news + task.period <= at <= free_at + poll_interval + time_to_start
  @started += 1
}

fn Story.pass_a_second(edit self) {
  wait_for_next_lull()
  for call in replace(edit @unread, checkpoint()).outgoing_calls("") {
    at = @began + Duration.from_ms(call.at)
    if call.peer == "smtp" { @judge_mail(call, at) } else { @judge_start(call, at) }
  }
}

// ## Playing

fn Story.add(edit self, who: Who, system: System) {
  shift = Shift { who, system, since: Clock.now() }
  reply = @team.root.client.put("/systems/{system}/on-call/{@members[Int(who)].id}", "")
  expect reply.status() == if @disabled.has(who) { 409 } else { 204 }
  if @disabled.has(who) or @on_call.any(had => had.who == who and had.system == system) { return }
  @on_call.push(shift)
  @every_shift.push(shift)
}

fn Story.end_shifts(edit self, has_ended: fn(Shift) -> Bool) {
  if @on_call.any(shift => has_ended(shift)) { @released_at = Clock.now() }
  @on_call.retain(shift => not has_ended(shift))
  for system in System.all.filter(system => not @is_staffed(system)) {
    @maybe_stuck.extend(Task.all.filter(task => task.affects(system)))
  }
}

fn Story.object(edit self, who: Who, task: Task) {
  if not @is_on_call(who, task) { return }
  reply = @members[Int(who)].object(@steps[Int(task)])
  expect reply.status() == if @is_too_late(task) { 409 } else { 201 }
  if reply.status() != 201 { return }
  id = reply.int_at("id")
  @open.push(Objection { id, who, task })
  @owed.push("Objection {id} was raised")
  _ = @approved.swap_remove((who, task))
}

fn Story.approve(edit self, who: Who, task: Task) {
  was_answered = @answers.any(each => each.objection.who == who and each.objection.task == task)
  if @disabled.has(who) or not (was_answered or @is_on_call(who, task)) { return }
  is_refused = @is_too_late(task) or @open.any(each => each.who == who and each.task == task)
  expect @members[Int(who)].approve(@steps[Int(task)]) == if is_refused { 409 } else { 204 }
  if is_refused { return }
  @approved.add((who, task))
  if not was_answered { return }
  @released_at = Clock.now()
  for edit answer in @answers {
    if answer.objection.who == who and answer.objection.task == task { answer.is_approved = true }
  }
}

fn Story.close_oldest(edit self, is_answer: Bool) {
  Objection { id, who, .. } = @open.first() else return
  at = Clock.now()
  status = if is_answer { @team.olga.answer(id) } else { @members[Int(who)].withdraw(id) }
  expect status == if not is_answer and @disabled.has(who) { 401 } else { 204 }
  if status == 204 {
    objection = @open.remove(0)
    if is_answer {
      @answers.push(Answer { objection, at })
    } else {
      @owed.push("Objection {id} to a step of yours was withdrawn")
    }

    @released_at = Clock.now()
  }
}

fn Story.cancel(edit self, lapse: Lapse) {
  is_refused = @is_too_late(:wipe)
  expect @run.cancel(@team.olga) == if is_refused { 409 } else { 204 }
  if not is_refused { @resumes_after = lapse }
}

// No notice or approval from before it counts.
fn Story.resume(edit self) {
  expect @run.resume(@team.olga) == "resumed"
  @resumes_after = none
  @accepted.clear()
  @approved = Set()
  @pass_a_second()
}

fn Story.play(edit self, event: Event) {
  match event {
    :add(who, system) => @add(who, system)
    :remove(who, system) => {
      _ = @team.root.client.delete("/systems/{system}/on-call/{@members[Int(who)].id}")
      @end_shifts(shift => shift.who == who and shift.system == system)
    }
    :disable(who) => if @disabled.add(who) {
      expect @team.root.disable(@members[Int(who)].id) == 204
      @end_shifts(shift => shift.who == who)
    }
    :enable(who) => if @disabled.swap_remove(who) {
      expect @team.root.enable(@members[Int(who)].id) == 204
      @members[Int(who)] = sign_in(who.name)
    }
    :object(who, task) => @object(who, task)
    :approve(who, task) => @approve(who, task)
    :withdraw => @close_oldest(is_answer: false)
    :answer => @close_oldest(is_answer: true)
    :relay(relay) => {
      @relay = relay
      set_peer(
        "smtp",
        match relay {
          :up => :ok
          :down => :down
          :unconfirmed => :drop
        },
        optional: true,
      )
    }
    :mailbox(who, mailbox) => {
      behavior = Behavior { response: :status(mailbox.status), path: email_of(who.name) }
      set_peer_behavior("smtp", behavior, optional: true)
    }
    :cancel(lapse) => @cancel(lapse)
    :restart => {
      kill()
      start([])
      @released_at = Clock.now()
    }
    :pause(seconds) => for _ in 1..seconds { @pass_a_second() }
  }

  @pass_a_second()
  left = @resumes_after else return
  if left == 0 { @resume() } else { @resumes_after = left - 1 }
}

// Ends every hold, one at a time. Both steps then have to run, and Olga has to get her mails.
fn Story.finish(edit self) {
  if @resumes_after is not none { @resume() }
  for who in Who.all { @play(:mailbox(who, :open)) }
  @play(:relay(:up))
  @play(:pause(8))
  for system in System.all {
    if @is_staffed(system) { continue }
    @play(:enable(:cy))
    @play(:add(:cy, system))
  }

  while not @open.is_empty() { @play(:answer) }
  deadline = Clock.now() + 6m  // A mail may be 5 minutes from its next try.
  while (@started < 2 or not @owed.is_empty()) and Clock.now() < deadline { @pass_a_second() }
  expect @started == 2 and @owed.is_empty()
}

// Ann is on call for db, and Bo for both systems. The first step's turn comes just after the
// history's first event, so that event can stop its first mails.
fn play_all(history: [Event]) {
  began = Clock.now()
  with_server(() => {
    t = team()
    t.root.put_on_call("cache", t.bo)
    runbook = [
      destructive("drop", Task.drop.period, ["db", "cache"]),
      destructive("wipe", Task.wipe.period, ["cache"]),
    ]
    wait_for_next_lull()
    run = t.olga.schedule(runbook, Clock.now() + 1500ms)
    shifts: List<Shift> = [
      Shift { who: :ann, system: :db, since: began },
      Shift { who: :bo, system: :db, since: began },
      Shift { who: :bo, system: :cache, since: began },
    ]
    var story = Story {
      began,
      team: t,
      members: [t.ann, t.bo, t.cy],
      run,
      steps: [run.step(0), run.step(1)],
      unread: checkpoint(),
      on_call: shifts,
      every_shift: shifts,
      released_at: began,
    }

    story.pass_a_second()
    for event in history { story.play(event) }
    story.judge_inboxes(run.states().words().list())
    story.finish()
    expect run.states() == "succeeded succeeded"
  })
}

type History = List<Event> where 10 <= it.size <= 24

test "in any history, each of two steps starts when nothing holds it, and not before" (
  history: History,
) {
  set_time_limit(5m)
  play_all(history)
}

test "one member's mail is deferred or rejected, while the others' are accepted" {
  trouble = each(Mailbox.deferring, :rejecting)
  play_all([:mailbox(:ann, trouble), :pause(8), :pause(8)])
}

test "the second step's mail is unconfirmed, though the first step's was accepted" {
  play_all([:pause(5), :relay(:unconfirmed), :pause(8), :restart, :pause(8)])
}

test "someone on two of a step's lists leaves one, and is still owed their mail" {
  left = each(System.all)
  play_all([:mailbox(:bo, :deferring), :add(:cy, :cache), :remove(:bo, left), :pause(8), :pause(8)])
}

test "someone who was told joins another of the step's lists, and their new mail is deferred" {
  play_all([:pause(4), :mailbox(:ann, :deferring), :add(:ann, :cache), :pause(8), :pause(8)])
}

test "disabling the member whose mail holds a step lets it start" {
  play_all([:mailbox(:ann, :rejecting), :pause(8), :pause(2), :disable(:ann), :pause(8)])
}

test "a disabled member's objection holds the second step, and not the first" {
  play_all([:add(:cy, :cache), :object(:cy, :wipe), :disable(:cy), :withdraw, :pause(8), :pause(8)])
}

test "a newcomer who's disabled before their mail goes out has still restarted the period" {
  play_all([:pause(4), :relay(:down), :add(:cy, :db), :disable(:cy), :relay(:up), :pause(8)])
}

test "an objector who's disabled for their answer, and then comes back on call, is still mailed it" {
  play_all([
    :object(:bo, :wipe),
    :add(:cy, :cache),
    :disable(:bo),
    :answer,
    :enable(:bo),
    :add(:bo, :cache),
    :pause(8),
  ])
}

test "an objector whose mail is deferred goes off call and comes back, and the step waits again" {
  play_all([
    :pause(2),
    :object(:ann, :drop),
    :mailbox(:ann, :deferring),
    :answer,
    :remove(:ann, :db),
    :add(:ann, :cache),
    :pause(8),
    :pause(8),
  ])
}

test "a step is canceled late in its period, and an answer and a newcomer come before the resume" {
  play_all([
    :pause(4),
    :object(:ann, :drop),
    :cancel(3),
    :answer,
    :add(:cy, :db),
    :pause(8),
    :pause(8),
  ])
}
