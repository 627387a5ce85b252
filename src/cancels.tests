// Canceling an execution, before, between and during its steps' tries. resumes.tests has what a
// resume brings back, and races.tests has the cancels that race a start.
import server/scenarios { checkpoint, consistently, heal_network, set_peer, wait, wait_for }
import ./scene {
  Absence, Run, Team, commands_run, cut_off_runner, destructive, join, last_run_at, longest_miss,
  mailed_at, ordinary, sign_in, team, team_with_only_ann, time_in, told_at, with_server,
}

with scenarios

test "only its owner or an admin cancels an execution" {
  with_server(() => {
    root = sign_in("root")
    (olga, otto) = (join(root, "olga", "operator"), join(root, "otto", "operator"))
    for by in [olga, root] {
      run = olga.schedule([ordinary("a"), ordinary("b")], Clock.now() + 1h)
      expect run.cancel(otto) == 403 and run.states() == "pending pending"
      expect run.cancel(by) == 204 and run.states() == "canceled canceled"
      expect run.cancel(by) == 409 and run.show().text_at("state") == "canceled"
    }
  })
}

test "a cancel that's sent again with its key doesn't undo a resume" {
  with_server(() => {
    t = team()
    run = t.olga.schedule([destructive("drop", 1h)])
    cancel = "/executions/{run.id}/cancel"
    first = t.olga.client.with_header("idempotency-key", "a")
    wait(2s)
    expect first.post(cancel, "").status() == 204 and run.resume(t.olga) == "resumed"
    expect first.post(cancel, "").status() == 204
    wait(2s)
    expect run.states() == "waiting" and run.held_by(0) == "notice_period"

    second = t.olga.client.with_header("idempotency-key", "b")
    expect second.post(cancel, "").status() == 204 and run.states() == "canceled"
  })
}

test "a canceled step sends no more mail, and never starts" {
  with_server(() => {
    (t, since) = (team(), checkpoint())
    set_peer("smtp", :down)
    run = t.olga.schedule([destructive("drop", 5s)])
    wait(2s)
    expect run.states() == "waiting" and run.cancel(t.olga) == 204
    set_peer("smtp", :ok)
    expect consistently(1m, () => since.outgoing_calls("").is_empty())
  })
}

test "canceling lets the running step end, and starts no other" {
  with_server(() => {
    (root, since) = (sign_in("root"), checkpoint())
    set_peer("runner", :slow(5s))
    run = root.schedule([ordinary("a"), ordinary("b")])
    expect run.reaches("running pending") and run.cancel(root) == 204
    expect run.reaches("succeeded canceled")
    expect consistently(10s, () => commands_run(since) == "a")
  })
}

// ## While the runner is away

test "a step of either kind that's waiting for the runner can be canceled, and otherwise fails" {
  (step, period) = each((destructive("drop", 2s), 2s), (ordinary("check"), 0s))
  with_server(() => {
    (t, since) = (team_with_only_ann(), checkpoint())
    set_peer("runner", :down)
    left = t.olga.schedule([step])
    wait(period + 59s)
    expect left.held_by(0) == "runner"
    expect left.reaches("failed", within: 4s) and not left.show().contains("started_at")

    run = t.olga.schedule([step])
    wait(period + 7s)
    expect run.cancel(t.olga) == 204 and run.states() == "canceled"
    set_peer("runner", :ok)
    expect consistently(70s, () => commands_run(since) == "")
  })
}

test "a step that's canceled during a miss gives notice afresh, whenever it's resumed" {
  is_during_try = each(true, false)
  with_server(() => {
    t = team_with_only_ann()
    cut_off_runner()
    run = t.olga.schedule([destructive("drop", 5s), ordinary("check")])
    expect run.reaches("running pending") and run.cancel(t.olga) == 204
    if not is_during_try { expect run.reaches("canceled canceled", within: 11s) }
    since = checkpoint()
    expect run.resume(t.olga) == "resumed"
    expect run.reaches("waiting pending", within: 11s)
    heal_network()
    expect run.reaches("succeeded succeeded") and commands_run(since) == "drop check"
    expect mailed_at(since, t.ann) is [at] and since.outgoing_calls("POST")[0].at - at >= 5_000
  })
}

test "a step that's canceled during a miss keeps its approvals only if it's resumed during that" {
  is_during_try = each(true, false)
  with_server(() => {
    (t, since) = (team(), checkpoint())
    cut_off_runner()
    run = t.olga.schedule([destructive("drop", 2s)])
    step = run.step(0)
    expect t.bo.approve(step) == 204 and run.reaches("running") and run.cancel(t.olga) == 204
    if not is_during_try { expect run.reaches("canceled", within: longest_miss) }
    expect run.resume(t.olga) == "resumed"
    wait_for(longest_miss + 1s, () => run.held_by(0) == "notice_period")

    expect (t.cy.client.get(step).int_at("approvals.size"), t.bo.inbox())
      == if is_during_try { (1, "") } else { (0, "respond 1") }
    expect run.states() == "waiting"
    expect [t.ann, t.bo].all(member => told_at(since, member, "Notice").size == 2)
  })
}

// ## During a last step's try

fn cancel_while_connecting(t: Team) -> Run {
  cut_off_runner()
  run = t.olga.schedule([destructive("drop", 2s)])
  expect run.reaches("running") and run.cancel(t.olga) == 204
  again = t.olga.client.post("/executions/{run.id}/cancel", "")
  expect again.status() == 409 and again.text_at("code") == "nothing_to_cancel"
  expect run.states() == "running"
  run
}

test "a last step that's canceled during a try that never leaves isn't tried again" {
  with_server(() => {
    (t, since) = (team(), checkpoint())
    run = cancel_while_connecting(t)
    wait(20s)
    heal_network()
    wait(1m)
    expect run.states() == "canceled" and commands_run(since) == ""
  })
}

test "a last step that's canceled during a try that connects ends as usual, with nothing to resume" {
  (status, state) = each((204, "succeeded"), (422, "failed"), (500, "unknown"))
  with_server(() => {
    (t, since) = (team(), checkpoint())
    set_peer("runner", :status(status))
    run = cancel_while_connecting(t)
    heal_network()
    expect run.reaches(state) and commands_run(since) == "drop"
    expect run.resume(t.olga) == "nothing_to_resume" and run.cancel(t.olga) == 409
  })
}

test "a last step that's canceled and resumed during one try gives notice afresh, and runs once" {
  with_server(() => {
    (t, since) = (team(), checkpoint())
    run = cancel_while_connecting(t)
    expect run.resume(t.olga) == "resumed" and run.resume(t.olga) == "nothing_to_resume"
    expect run.reaches("waiting", within: 11s)
    heal_network()
    expect run.reaches("succeeded") and commands_run(since) == "drop"
    for member in [t.ann, t.bo] {
      expect mailed_at(since, member) is [_, at] and last_run_at(since) - at >= 2_000
    }
  })
}

test "a last step's cancel can't be taken back during its try while its owner is disabled" {
  with_server(() => {
    t = team()
    run = Run { ..cancel_while_connecting(t), owner: t.root }
    expect t.root.disable(t.olga.id) == 204
    expect run.resume(t.root) == "owner_disabled" and run.reaches("canceled", within: 11s)
  })
}

// ## Any cancels and resumes

type Wish = cancel | resume
type Pause = Int where 0 <= it <= 9
type Wishes = List<(Pause, Wish)> where 1 <= it.size <= 5  // They end within the minute of tries.

// The test keeps its own account of whether the execution is canceled.
fn play(wishes: Wishes, absence: Absence, is_destructive: Bool, has_next_step: Bool) {
  with_server(() => {
    (root, since) = (sign_in("root"), checkpoint())
    root.put_on_call("db", root)
    if absence == :silent { cut_off_runner() } else { set_peer("runner", :down, optional: true) }
    first = if is_destructive { destructive("a", 1s) } else { ordinary("a") }
    next: List<Text> = if has_next_step { [ordinary("b")] } else { [] }
    run = root.schedule([first] + next)
    var canceled_at: Moment? = none
    for (seconds, wish) in wishes {
      wait(1s * seconds)
      expect not has_new_try(run, canceled_at)
      if wish == :cancel {
        expect run.cancel(root) == if canceled_at is none { 204 } else { 409 }
        canceled_at = canceled_at else Clock.now()
      } else {
        expect run.resume(root) == if canceled_at is none { "nothing_to_resume" } else { "resumed" }
        canceled_at = none
      }
    }

    wait_for(longest_miss, () => not run.states().starts_with("running"))
    heal_network()
    set_peer("runner", :ok, optional: true)
    wait(35s)
    expect (run.show().text_at("state"), commands_run(since))
      == if canceled_at is none {
        ("succeeded", if has_next_step { "a b" } else { "a" })
      } else {
        ("canceled", "")
      }
  })
}

fn has_new_try(run: Run, canceled_at: Moment?) -> Bool {
  shown = run.show()
  canceled_at is some(at)
    and shown.contains("started_at")
    and time_in(shown, "steps.0.started_at") > at
}

test "until a request has left, the owner's latest word is taken at once, and decides what's tried" (
  wishes: Wishes,
  is_destructive: Bool,
) {
  set_time_limit(5m)
  for absence in Absence.all {
    for has_next_step in [false, true] { play(wishes, absence, is_destructive, has_next_step) }
  }
}
