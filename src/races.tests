// The rules in NOTES.md, when calls come at the same time as each other, or as a poll.
import tasks
import server/scenarios { checkpoint, set_peer, wait }
import server/test_db
import ./polls { next_poll, poll_from, poll_interval, wait_until }
import ./scene {
  Person, Run, commands_run, destructive, had_notice, join, last_run_at, mailed_at, ordinary,
  sign_in, team, time_in, told_at, with_server,
}

with scenarios

// When a call is sent, counted from a poll that would start a step. On a scene's network, that
// start takes some tens of milliseconds to commit.
table Timing  | offset: Duration {
  just_before | -20ms
  during      | 20ms
  just_after  | 80ms
}

// Waits for the step's period to begin, and returns the poll that would start it.
fn starting_poll(client: scenarios.TestClient, step: Str) -> Moment {
  expect scenarios.becomes_true(5s, () => client.get(step).contains("period_ends_at"))
  poll_from(time_in(client.get(step), "period_ends_at"))
}

test "an objection at the last moment either blocks the step or is refused" {
  set_time_limit(5m)
  offset = each(Timing.all).offset
  with_server(() => {
    (t, since) = (team(), checkpoint())
    step = t.olga.schedule([destructive("drop", 2s)]).step(0)
    wait_until(starting_poll(t.olga.client, step) + offset)
    members = [t.ann, t.bo]
    statuses = simulate(only: [], () => tasks.map_index(2, i => members[i].object(step).status()))

    wait(5s)
    expect (statuses, commands_run(since)) is ([201, 201], "") | ([409, 409], "drop")
  })
}

test "someone who's put on call at the last moment gets full notice, or came after the start" {
  set_time_limit(5m)
  offset = each(Timing.all).offset
  with_server(() => {
    (t, since) = (team(), checkpoint())
    run = t.olga.schedule([destructive("drop", 2s)])
    wait_until(starting_poll(t.olga.client, run.step(0)) + offset)
    simulate(only: [], () => t.root.put_on_call("db", t.cy))

    has_started = run.states() != "waiting"
    expect run.reaches("succeeded") and commands_run(since) == "drop"
    expect if has_started { mailed_at(since, t.cy).is_empty() } else { had_notice(since, t.cy, 2s) }
  })
}

test "someone who's put on call just as a step's turn comes gets one mail, and full notice" {
  set_time_limit(5m)
  offset = each(0ms, 30ms, 60ms)  // through the time that a poll takes to queue the notices
  with_server(() => {
    (t, since) = (team(), checkpoint())
    poll = next_poll() + 2 * poll_interval  // That leaves time to schedule the step.
    run = t.olga.schedule([destructive("drop", 2s)], poll - poll_interval / 2)
    wait_until(poll + offset)
    simulate(only: [], () => t.root.put_on_call("db", t.cy))

    expect run.reaches("succeeded") and commands_run(since) == "drop"
    expect mailed_at(since, t.cy).size == 1 and had_notice(since, t.cy, 2s)
  })
}

fn was_canceled_during_try(run: Run, answered_at: Moment) -> Bool {
  time_in(run.show(), "steps.0.started_at") < answered_at
    and test_db.rows("select 1 from step where is_called_off").size == 1
}

test "a cancel at the last moment stops the step, unless its try had begun" {
  set_time_limit(5m)
  offset = each(Timing.all).offset
  with_server(() => {
    (t, since) = (team(), checkpoint())
    run = t.olga.schedule([destructive("drop", 2s)])
    wait_until(starting_poll(t.olga.client, run.step(0)) + offset)
    (status, answered_at) = simulate(only: [], () => (run.cancel(t.olga), Clock.now()))

    wait(5s)
    expect match (status, run.states(), commands_run(since)) {
      (204, "canceled", "") | (409, "succeeded", "drop") => true
      (204, "succeeded", "drop") => was_canceled_during_try(run, answered_at)
      else => false
    }
  })
}

test "an objection and a cancel that race a later try stop the step, unless that had begun" {
  set_time_limit(5m)
  offset = each(Timing.all).offset
  with_server(() => {
    (t, since) = (team(), checkpoint())
    set_peer("runner", :down)
    run = t.olga.schedule([destructive("drop", 2s)])
    step = run.step(0)

    // It's due a second after the first try ends, which is just too late for one poll.
    second_try = starting_poll(t.olga.client, step) + 1s + poll_interval
    wait_until(second_try - 300ms)  // Asking what holds the step takes most of that.
    expect run.held_by(0) == "runner"
    set_peer("runner", :ok)
    expect Clock.now() < second_try + offset
    wait_until(second_try + offset)
    statuses = simulate(only: [], () => tasks.map_index(2, i => {
      if i == 0 { t.ann.object(step).status() } else { run.cancel(t.olga) }
    }))

    answered_at = Clock.now()
    wait(5s)
    expect match (statuses, commands_run(since)) {
      ([201 | 409, 204], "") | ([409, 409], "drop") => true
      ([409, 204], "drop") => was_canceled_during_try(run, answered_at)
      else => false
    }
  })
}

test "two answers and an approval at the same time leave the other objector their whole time" {
  set_time_limit(5m)
  with_server(() => {
    (t, since) = (team(), checkpoint())
    run = t.olga.schedule([destructive("drop", 2s)])
    step = run.step(0)
    ids = [t.ann, t.bo].map(member => member.object(step).int_at("id"))
    wait(4s)
    statuses = simulate(only: [], () => tasks.map_index(3, i => {
      if i < 2 { t.olga.answer(ids[i]) } else { t.ann.approve(step) }
    }))

    expect statuses is [204, 204, 204 | 409] and run.reaches("succeeded")
    owed: List<Person> = if statuses[2] == 204 { [t.bo] } else { [t.ann, t.bo] }
    for member in owed {
      expect told_at(since, member, "Your objection") is [at] and at + 2_000 <= last_run_at(since)
    }
  })
}

test "of two resumes at the same time, one is taken, and everyone gets one more notice" {
  set_time_limit(5m)
  with_server(() => {
    (t, since) = (team(), checkpoint())
    run = t.olga.schedule([destructive("drop", 2s)])
    wait(1500ms)
    expect run.cancel(t.olga) == 204
    callers = [t.olga, t.root]
    answers = simulate(only: [], () => tasks.map_index(2, i => run.resume(callers[i])))

    expect answers.sorted() == ["nothing_to_resume", "resumed"]
    expect run.reaches("succeeded") and commands_run(since) == "drop"
    expect [t.ann, t.bo].all(member => {
      mailed_at(since, member).size == 2 and had_notice(since, member, 2s)
    })
  })
}

test "a resume that races the disabling of its owner leaves the steps canceled" {
  set_time_limit(5m)
  with_server(() => {
    root = sign_in("root")
    olga = join(root, "olga", "operator")
    run = Run { ..olga.schedule([ordinary("a")], Clock.now() + 1h), owner: root }
    expect run.cancel(root) == 204
    answers = simulate(only: [], () => tasks.map_index(2, i => {
      if i == 0 { run.resume(root) } else { "{root.disable(olga.id)}" }
    }))

    expect answers is ["resumed" | "owner_disabled", "204"] and run.states() == "canceled"
  })
}

test "a resume that races the success of the step ahead still carries on" {
  set_time_limit(5m)
  with_server(() => {
    (root, since) = (sign_in("root"), checkpoint())
    set_peer("runner", :status(503))
    run = root.schedule([ordinary("a"), ordinary("b")])
    expect run.reaches("unknown pending") and run.cancel(root) == 204
    set_peer("runner", :ok)
    outcome = "{run.step(0)}/outcome"
    answers = simulate(only: [], () => tasks.map_index(2, i => {
      if i == 0 {
        run.resume(root)
      } else {
        "{root.client.post(outcome, `{"succeeded":true}`).status()}"
      }
    }))

    expect answers == ["resumed", "204"]
    expect run.reaches("succeeded succeeded") and commands_run(since) == "a b"
  })
}
