// How long a step waits for a runner that's away, and how it can be stopped meanwhile. The tests
// that are only about canceling are in cancels.tests.
import server/scenarios {
  becomes_true, checkpoint, consistently, heal_network, kill, now, set_peer, start, wait, wait_for,
}
import server/test_db
import ./polls { wait_until }
import ./scene {
  Absence, Run, Team, commands_run, cut_off_runner, destructive, last_run_at, longest_miss,
  mailed_at, ordinary, sign_in, team, team_with_only_ann, time_in, told_at, with_server,
}

with scenarios

test "a step fails after about a minute if the runner's machine is silent, and isn't sent later" {
  with_server(() => {
    (root, since) = (sign_in("root"), checkpoint())
    cut_off_runner()
    run = root.schedule([ordinary("a"), ordinary("b")])
    wait(59s)
    expect run.states() == "running pending"
    expect run.reaches("failed canceled", within: 12s)
    heal_network()
    expect consistently(30s, () => commands_run(since) == "")
  })
}

type Seconds = Int where 10 <= it <= 45
type Outage = List<(Absence, Seconds)> where 2 <= it.size <= 5

// Returns how long that took.
fn keep_runner_away(outage: Outage) -> Duration {
  for (absence, seconds) in outage {
    match absence {
      :refusing => {
        set_peer("runner", :down, optional: true)
        heal_network()
      }
      :silent => {
        cut_off_runner()
        set_peer("runner", :ok, optional: true)
      }
    }

    wait(1s * seconds)
  }

  set_peer("runner", :ok, optional: true)
  heal_network()
  1s * outage.sum(((_, seconds)) => seconds)
}

test "however the runner is away, a step reaches it in about a minute or never" (outage: Outage) {
  set_time_limit(2m)
  with_server(() => {
    (root, since) = (sign_in("root"), checkpoint())
    set_peer("runner", :down, optional: true)
    run = root.schedule([ordinary("a")])
    expect becomes_true(10s, () => run.held_by(0) == "runner")
    started_at = now()
    away_for = keep_runner_away(outage)
    wait(max(75s - away_for, 1s))

    outcome = (run.states(), commands_run(since))
    expect outcome is ("succeeded", "a") | ("failed", "")
    if away_for < 59s { expect outcome.0 == "succeeded" }
    if outcome.0 == "succeeded" { expect last_run_at(since) - started_at <= 70_000 }
  })
}

test "a step that had to wait for the runner still gets its whole time limit" {
  with_server(() => {
    root = sign_in("root")
    set_peer("runner", :down)
    run = root.schedule([ordinary("a")])
    wait(40s)
    set_peer("runner", :slow(150s))
    expect run.reaches("succeeded", within: 3m)
  })
}

type Limit = Int where 1 <= it <= 90
type Restart = Int where 1 <= it <= 59

test "a step is in doubt exactly when the runner itself takes longer than the limit" (
  limit: Limit,
  restart: Restart,
  is_in_time: Bool,
) {
  set_time_limit(2m)
  with_server(() => {
    kill()
    start(["RUNNER_TIMEOUT={limit}s"])
    set_peer("runner", :down)
    (since, run) = (checkpoint(), sign_in("root").schedule([ordinary("a")]))
    wait(1s * restart)
    set_peer("runner", :slow(1s * limit + if is_in_time { -500ms } else { 500ms }))
    wait_for(31s, () => commands_run(since) == "a")
    wait(1s * limit + 1s)
    expect run.states() == if is_in_time { "succeeded" } else { "unknown" }
  })
}

test "an objection stops a step that's waiting for the runner" {
  with_server(() => {
    (t, since) = (team_with_only_ann(), checkpoint())
    set_peer("runner", :down)
    run = t.olga.schedule([destructive("drop", 2s)])
    wait(9s)
    expect run.held_by(0) == "runner" and not run.show().contains("started_at")
    id = t.ann.object(run.step(0)).int_at("id")

    set_peer("runner", :ok)
    wait(90s)
    expect commands_run(since) == "" and run.states() == "waiting" and run.held_by(0) == "objection"
    expect t.ann.withdraw(id) == 204
    expect run.reaches("succeeded") and commands_run(since) == "drop"
  })
}

test "someone who's put on call while a step waits for the runner gets full notice" {
  with_server(() => {
    (t, since) = (team_with_only_ann(), checkpoint())
    set_peer("runner", :down)
    run = t.olga.schedule([destructive("drop", 20s)])
    wait(27s)
    t.root.put_on_call("db", t.bo)
    set_peer("runner", :ok)

    expect run.reaches("succeeded", within: 25s) and commands_run(since) == "drop"
    expect mailed_at(since, t.bo) is [at] and last_run_at(since) - at >= 20_000
    expect mailed_at(since, t.ann).size == 1
  })
}

type Stop = object | cancel | disable_owner | add_newcomer
type Delay = Int where 0 <= it <= 45

// Returns whether it was taken.
fn try_to_stop(t: Team, run: Run, stop: Stop) -> Bool {
  status = match stop {
    :object => t.ann.object(run.step(0)).status()
    :cancel => run.cancel(t.olga)
    :disable_owner => t.root.disable(t.olga.id)
    :add_newcomer => t.root.client.put("/systems/db/on-call/{t.bo.id}", "").status()
  }

  expect status is 201 | 204 | 409
  status != 409
}

// A silent runner keeps each try under way for 10 seconds, so many of these come during one.
fn stop_while_runner_is_away(absence: Absence, seconds: Int, stop: Stop, has_next_step: Bool) {
  with_server(() => {
    (t, since) = (team_with_only_ann(), checkpoint())
    if absence == :silent { cut_off_runner() } else { set_peer("runner", :down) }
    next: List<Text> = if has_next_step { [ordinary("check")] } else { [] }
    run = Run { ..t.olga.schedule([destructive("drop", 5s)] + next), owner: t.root }
    wait(7s + 1s * seconds)
    expect becomes_true(longest_miss, () => try_to_stop(t, run, stop))

    // A try that's under way is left to fail, so that no request has left.
    wait_for(longest_miss, () => not run.states().starts_with("running"))
    heal_network()
    set_peer("runner", :ok, optional: true)
    wait(70s)

    state = run.show().text_at("steps.0.state")
    match stop {
      :object => expect commands_run(since) == "" and run.held_by(0) == "objection"
      :cancel | :disable_owner => expect commands_run(since) == "" and state == "canceled"
      :add_newcomer => {
        expect commands_run(since) == if has_next_step { "drop check" } else { "drop" }
        expect mailed_at(since, t.bo) is [at] and since.outgoing_calls("POST")[0].at - at >= 5_000
      }
    }
  })
}

test "until a request has left, whatever should stop a step is soon taken, and does" (
  absence: Absence,
  seconds: Delay,
  stop: Stop,
  has_next_step: Bool,
) {
  set_time_limit(3m)
  stop_while_runner_is_away(absence, seconds, stop, has_next_step)
}

test "what's taken during a try that never connects applies to the next try" {
  set_time_limit(2m)
  stop_while_runner_is_away(:silent, 3, each(Stop.all), each(true, false))
}

test "the minute of tries is counted afresh once anything else has held the step" {
  hold = each("objection", "brief objection", "newcomer")
  with_server(() => {
    t = team_with_only_ann()
    set_peer("runner", :down)
    run = t.olga.schedule([destructive("drop", 2s)])
    wait(50s)
    if hold == "newcomer" {
      t.root.put_on_call("db", t.bo)
      wait(2s)
    } else {
      id = t.ann.object(run.step(0)).int_at("id")
      if hold == "objection" { wait(90s) }
      expect t.ann.withdraw(id) == 204
    }

    wait(59s)
    expect run.held_by(0) == "runner" and run.reaches("failed", within: 4s)
  })
}

// Waits for a step's first miss, and returns when that try began.
fn first_try_at(run: Run) -> Moment {
  wait_for(10s, () => run.held_by(0) == "runner")
  rows = test_db.rows("select floor(extract(epoch from first_missed_at) * 1000)::text from step")
  Moment.from_ms(rows[0][0]?.to_int() else panic("it has missed"))
}

test "the minute of tries goes on when someone leaves the list, or approves after their reply time" {
  is_approval = each(false, true)
  with_server(() => {
    (t, since) = (team(), checkpoint())
    set_peer("runner", :down)
    run = t.olga.schedule([destructive("drop", 2s)])
    step = run.step(0)
    if is_approval { expect t.olga.answer(t.ann.object(step).int_at("id")) == 204 }
    began = first_try_at(run)
    wait_until(began + 40s)
    if is_approval { expect t.ann.approve(step) == 204 } else { t.root.take_off_call("db", t.bo) }

    wait(25s)
    expect run.states() == "failed"
      and 60s <= time_in(run.show(), "steps.0.ended_at") - began <= 62s
    expect told_at(since, t.olga, "A step failed").size == 1
  })
}

test "a restart between tries leaves the step to be sent, and one during a try leaves it in doubt" {
  absence = each(Absence.all)
  with_server(() => {
    (root, since) = (sign_in("root"), checkpoint())
    if absence == :silent { cut_off_runner() } else { set_peer("runner", :down) }
    run = root.schedule([ordinary("a")])
    wait(7s)
    kill()
    heal_network()
    set_peer("runner", :ok, optional: true)
    start([])
    wait(if absence == :silent { 8m } else { 70s })
    expect (run.states(), commands_run(since))
      == if absence == :silent { ("unknown", "") } else { ("succeeded", "a") }
  })
}
