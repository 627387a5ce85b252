// The rules in NOTES.md, under races, faults and generated histories.
import tasks
import server/access_test { Customer }
import server/scenarios { Checkpoint, checkpoint, kill, set_peer, start, wait }
import server/test_db
import ./polls { next_poll, poll_from, poll_interval, wait_for_next_lull, wait_until }
import ./scene {
  Person, Run, commands_run, destructive, join, last_run_at, mailed_at, message_ids, ordinary,
  sign_in, team, time_in, told_at, with_server,
}

with scenarios

// Whether the relay got a notice for this member at least `period` before the last step ran.
fn had_notice(since: Checkpoint, member: Person, period: Duration) -> Bool {
  told_at(since, member, "Notice").last() is some(at) and at + period.ms() <= last_run_at(since)
}

test "whatever fails, no step runs twice, out of turn or without its notice" {
  set_time_limit(10m)
  with_server(() => {
    root = sign_in("root")
    root.put_on_call("db", root)
    since = checkpoint()
    run = root.schedule([ordinary("a"), destructive("b", 2s)], Clock.now() + 1s)
    simulate(() => wait(6s))

    // A step is left in doubt, or has failed, if the fault struck its call to the runner.
    ends = [
      "succeeded succeeded",
      "succeeded unknown",
      "succeeded failed",
      "unknown pending",
      "failed canceled",
    ]
    expect scenarios.becomes_true(20m, () => ends.has(run.states()))
    (states, commands) = (run.states(), commands_run(since))
    expect match states {
      "succeeded succeeded" => commands == "a b"
      "succeeded unknown" | "succeeded failed" => commands is "a" | "a b"
      else => commands is "" | "a"
    }

    if commands == "a b" { expect had_notice(since, root, 2s) }

    // Its owner is told of whichever of those happened, and of nothing else.
    wait(1s)
    expect scenarios.becomes_true(6m, () => {
      [("failed", "A step failed"), ("unknown", "A step's outcome")].all(((state, heading)) => {
        states.contains(state) != told_at(since, root, heading).is_empty()
      })
    })
  })
}

// When a call is sent, counted from a poll that would start a step. On a scene's network, that
// start takes some tens of milliseconds to commit.
table Timing  | offset: Duration {
  just_before | -20ms
  during      | 20ms
  just_after  | 80ms
}

// Waits for the step's period to begin, and returns the poll that would start it.
fn starting_poll(client: scenarios.TestClient, step: Str) -> Moment {
  expect scenarios.becomes_true(5s, () => client.get(step).contains("period_ends_at"))
  poll_from(time_in(client.get(step), "period_ends_at"))
}

test "an objection at the last moment either blocks the step or is refused" {
  set_time_limit(5m)
  offset = each(Timing.all).offset
  with_server(() => {
    (t, since) = (team(), checkpoint())
    step = t.olga.schedule([destructive("drop", 2s)]).step(0)
    wait_until(starting_poll(t.olga.client, step) + offset)
    members = [t.ann, t.bo]
    statuses = simulate(only: [], () => tasks.map_index(2, i => members[i].object(step).status()))

    wait(5s)
    expect (statuses, commands_run(since)) is ([201, 201], "") | ([409, 409], "drop")
  })
}

test "someone who's put on call at the last moment gets full notice, or came after the start" {
  set_time_limit(5m)
  offset = each(Timing.all).offset
  with_server(() => {
    (t, since) = (team(), checkpoint())
    run = t.olga.schedule([destructive("drop", 2s)])
    wait_until(starting_poll(t.olga.client, run.step(0)) + offset)
    simulate(only: [], () => t.root.put_on_call("db", t.cy))

    has_started = run.states() != "waiting"
    expect run.reaches("succeeded") and commands_run(since) == "drop"
    expect if has_started { mailed_at(since, t.cy).is_empty() } else { had_notice(since, t.cy, 2s) }
  })
}

test "someone who's put on call just as a step's turn comes gets one mail, and full notice" {
  set_time_limit(5m)
  offset = each(0ms, 30ms, 60ms)  // through the time that a poll takes to queue the notices
  with_server(() => {
    (t, since) = (team(), checkpoint())
    poll = next_poll() + 2 * poll_interval  // That leaves time to schedule the step.
    run = t.olga.schedule([destructive("drop", 2s)], poll - poll_interval / 2)
    wait_until(poll + offset)
    simulate(only: [], () => t.root.put_on_call("db", t.cy))

    expect run.reaches("succeeded") and commands_run(since) == "drop"
    expect mailed_at(since, t.cy).size == 1 and had_notice(since, t.cy, 2s)
  })
}

fn was_canceled_during_try(run: Run, answered_at: Moment) -> Bool {
  time_in(run.show(), "steps.0.started_at") < answered_at
    and test_db.rows("select 1 from step where is_called_off").size == 1
}

test "a cancel at the last moment stops the step, unless its try had begun" {
  set_time_limit(5m)
  offset = each(Timing.all).offset
  with_server(() => {
    (t, since) = (team(), checkpoint())
    run = t.olga.schedule([destructive("drop", 2s)])
    wait_until(starting_poll(t.olga.client, run.step(0)) + offset)
    (status, answered_at) = simulate(only: [], () => (run.cancel(t.olga), Clock.now()))

    wait(5s)
    expect match (status, run.states(), commands_run(since)) {
      (204, "canceled", "") | (409, "succeeded", "drop") => true
      (204, "succeeded", "drop") => was_canceled_during_try(run, answered_at)
      else => false
    }
  })
}

test "an objection and a cancel that race a later try stop the step, unless that had begun" {
  set_time_limit(5m)
  offset = each(Timing.all).offset
  with_server(() => {
    (t, since) = (team(), checkpoint())
    set_peer("runner", :down)
    run = t.olga.schedule([destructive("drop", 2s)])
    step = run.step(0)

    // It's due a second after the first try ends, which is just too late for one poll.
    second_try = starting_poll(t.olga.client, step) + 1s + poll_interval
    wait_until(second_try - 300ms)  // Asking what holds the step takes most of that.
    expect run.held_by(0) == "runner"
    set_peer("runner", :ok)
    expect Clock.now() < second_try + offset
    wait_until(second_try + offset)
    statuses = simulate(only: [], () => tasks.map_index(2, i => {
      if i == 0 { t.ann.object(step).status() } else { run.cancel(t.olga) }
    }))

    answered_at = Clock.now()
    wait(5s)
    expect match (statuses, commands_run(since)) {
      ([201 | 409, 204], "") | ([409, 409], "drop") => true
      ([409, 204], "drop") => was_canceled_during_try(run, answered_at)
      else => false
    }
  })
}

test "whatever fails as a try is taken back, the step reaches the runner at most once" {
  set_time_limit(10m)
  with_server(() => {
    (root, since) = (sign_in("root"), checkpoint())
    set_peer("runner", :down, optional: true)
    run = root.schedule([ordinary("a")], Clock.now() + 400ms)
    simulate(() => {
      wait(1500ms)
      set_peer("runner", :ok, optional: true)
      wait(1500ms)
    })

    expect scenarios.becomes_true(20m, () => run.states() is not "pending" | "waiting" | "running")

    // It fails if the fault is a 429 from the runner.
    expect (run.states(), commands_run(since)) is ("succeeded" | "failed", "a")
      | ("unknown", "" | "a")
  })
}

test "whatever fails, an answer is mailed, and the objector has their time" {
  set_time_limit(10m)
  with_server(() => {
    root = sign_in("root")
    (ann, since) = (join(root, "ann"), checkpoint())
    root.put_on_call("db", ann)
    run = root.schedule([destructive("drop", 1s)], Clock.now() + 500ms)
    step = run.step(0)
    id = ann.object(step).int_at("id")
    wait(3s)
    simulate(() => {
      _ = root.client.post("/objections/{id}/answer", `{"answer":"It is now."}`)
      wait(2500ms)
    })

    // A fault may have lost the answer, which is then given again.
    expect scenarios.becomes_true(1m, () => root.answer(id) is 204 | 409)
    expect scenarios.becomes_true(20m, () => run.states() is not "waiting" | "running")
    expect told_at(since, ann, "Your objection").last() is some(at)
      and (commands_run(since) == "" or at + 1_000 <= last_run_at(since))
  })
}

test "whatever fails, an owner is mailed an objection exactly if it was saved" {
  set_time_limit(10m)
  with_server(() => {
    root = sign_in("root")
    ann = join(root, "ann")
    root.put_on_call("db", ann)
    step = root.schedule([destructive("drop", 1h)], Clock.now() + 24h).step(0)
    since = checkpoint()
    simulate(() => {
      _ = ann.object(step)
      wait(1s)
    })

    wait(1s)
    saved = root.client.get("{step}/objections").int_at("items.size")
    expect scenarios.becomes_true(20m, () => { Set.of(message_ids(since)).size == saved })
  })
}

test "two answers and an approval at the same time leave the other objector their whole time" {
  set_time_limit(5m)
  with_server(() => {
    (t, since) = (team(), checkpoint())
    run = t.olga.schedule([destructive("drop", 2s)])
    step = run.step(0)
    ids = [t.ann, t.bo].map(member => member.object(step).int_at("id"))
    wait(4s)
    statuses = simulate(only: [], () => tasks.map_index(3, i => {
      if i < 2 { t.olga.answer(ids[i]) } else { t.ann.approve(step) }
    }))

    expect statuses is [204, 204, 204 | 409] and run.reaches("succeeded")
    owed: List<Person> = if statuses[2] == 204 { [t.bo] } else { [t.ann, t.bo] }
    for member in owed {
      expect told_at(since, member, "Your objection") is [at] and at + 2_000 <= last_run_at(since)
    }
  })
}

test "of two resumes at the same time, one is taken, and everyone gets one more notice" {
  set_time_limit(5m)
  with_server(() => {
    (t, since) = (team(), checkpoint())
    run = t.olga.schedule([destructive("drop", 2s)])
    wait(1500ms)
    expect run.cancel(t.olga) == 204
    callers = [t.olga, t.root]
    answers = simulate(only: [], () => tasks.map_index(2, i => run.resume(callers[i])))

    expect answers.sorted() == ["nothing_to_resume", "resumed"]
    expect run.reaches("succeeded") and commands_run(since) == "drop"
    expect [t.ann, t.bo].all(member => {
      mailed_at(since, member).size == 2 and had_notice(since, member, 2s)
    })
  })
}

test "a resume that races the disabling of its owner leaves the steps canceled" {
  set_time_limit(5m)
  with_server(() => {
    root = sign_in("root")
    olga = join(root, "olga", "operator")
    run = Run { ..olga.schedule([ordinary("a")], Clock.now() + 1h), owner: root }
    expect run.cancel(root) == 204
    answers = simulate(only: [], () => tasks.map_index(2, i => {
      if i == 0 { run.resume(root) } else { "{root.disable(olga.id)}" }
    }))

    expect answers is ["resumed" | "owner_disabled", "204"] and run.states() == "canceled"
  })
}

test "a resume that races the success of the step ahead still carries on" {
  set_time_limit(5m)
  with_server(() => {
    (root, since) = (sign_in("root"), checkpoint())
    set_peer("runner", :status(503))
    run = root.schedule([ordinary("a"), ordinary("b")])
    expect run.reaches("unknown pending") and run.cancel(root) == 204
    set_peer("runner", :ok)
    outcome = "{run.step(0)}/outcome"
    answers = simulate(only: [], () => tasks.map_index(2, i => {
      if i == 0 {
        run.resume(root)
      } else {
        "{root.client.post(outcome, `{"succeeded":true}`).status()}"
      }
    }))

    expect answers == ["resumed", "204"]
    expect run.reaches("succeeded succeeded") and commands_run(since) == "a b"
  })
}

test "whatever fails, a resume is whole or undone, and its step has a whole period after it" {
  set_time_limit(10m)
  with_server(() => {
    root = sign_in("root")
    root.put_on_call("db", root)
    run = root.schedule([destructive("drop", 2s)])
    step = run.step(0)
    wait(1500ms)
    expect root.approve(step) == 204 and run.cancel(root) == 204
    since = checkpoint()

    // A short jump of the database's clock can't be told from time passing.
    simulate(except: [:clock_jump], () => {
      _ = root.client.post("/executions/{run.id}/resume", "")
      wait(1s)
    })

    expect scenarios.becomes_true(1m, () => root.client.get(step).end is :status(200))
    is_lost = run.states() == "canceled"
    expect root.client.get(step).int_at("approvals.size") == if is_lost { 1 } else { 0 }
    if is_lost {
      expect mailed_at(since, root).is_empty() and run.resume(root) == "resumed"
    }

    expect run.reaches("succeeded", within: 20m)
    expect commands_run(since) == "drop" and had_notice(since, root, 2s)
  })
}

type Who = Int where 0 <= it < 3
type Pause = Int where 1 <= it <= 8

type Event =
  | add(Who)
  | remove(Who)
  | object(Who)
  | withdraw
  | answer
  | relay(is_up: Bool)
  | restart
  | pause(Pause)

type History = List<Event> where it.size <= 12

// The test keeps its own account of who's on call and what's open, from the spec's words.
fn play(history: History, is_relay_down: Bool) {
  with_server(() => {
    (t, since) = (team(), checkpoint())
    if is_relay_down { set_peer("smtp", :down) }
    (members, run) = ([t.ann, t.bo, t.cy], t.olga.schedule([destructive("drop", 10s)]))
    step = run.step(0)
    var on_call_since = Map.of_pairs([(0, since), (1, since)]), open = List<(Int, Int)>()

    for event in history {
      if run.states() is not "pending" | "waiting" { break }
      match event {
        :add(who) => if not on_call_since.has(who) {
          on_call_since[who] = checkpoint()
          t.root.put_on_call("db", members[who])
        }
        :remove(who) => if on_call_since.swap_remove(who) is not none {
          t.root.take_off_call("db", members[who])
        }
        :object(who) => if on_call_since.has(who) {
          open.push((who, members[who].object(step).int_at("id")))
        }
        :withdraw => if open.pop() is some((who, id)) { expect members[who].withdraw(id) == 204 }
        :answer => if open.pop() is some((_, id)) { expect t.olga.answer(id) == 204 }
        :relay(is_up) => set_peer("smtp", if is_up { :ok } else { :down })
        :restart => {
          kill()
          start([])
        }
        :pause(seconds) => wait(1s * seconds)
      }

      // This lets the scheduler act on the event, and keeps the next one from racing a start.
      wait_for_next_lull()
    }

    set_peer("smtp", :ok)
    if not open.is_empty() or on_call_since.is_empty() {
      wait(1m)
      expect commands_run(since) == ""
      return
    }

    expect run.reaches("succeeded", within: 7m) and commands_run(since) == "drop"
    for who, added in on_call_since { expect had_notice(added, members[who], 10s) }
  })
}

test "in any history, a step starts only once everyone has had notice and nobody objects" (
  history: History,
  is_relay_down: Bool,
) {
  set_time_limit(5m)
  play(history, is_relay_down)
}

test "an objection comes just after a restart, in the second that the period ends" {
  play(
    [
      :withdraw,
      :withdraw,
      :withdraw,
      :pause(1),
      :withdraw,
      :pause(2),
      :withdraw,
      :restart,
      :object(0),
    ],
    false,
  )
}

fn set_up_team(name: Str) -> Customer {
  root = sign_in("root")
  (operator, responder) =
    (join(root, "{name}-operator", "operator"), join(root, "{name}-responder"))
  root.put_on_call(name, responder)
  step = operator.schedule([destructive(name, 1h, [name])]).step(0)
  _ = responder.approve(step)
  _ = responder.withdraw(responder.object(step).int_at("id"))
  _ = operator.answer(responder.object(step).int_at("id"))
  _ = responder.object(step)
  _ = operator.client.get("/inbox")
  Customer {
    people: [root.client, operator.client, responder.client],
    refused: [
      (operator.client, "POST PUT DELETE /members/* /systems/*"),
      (responder.client, "POST PUT DELETE /members/* /systems/* /runbooks/* /executions/*"),
    ],
  }
}

test "each route refuses strangers, and the roles that may not use it" {
  set_time_limit(5m)
  access_test.run(with_server, set_up_team, [:shared("/*")])
}
