// The rules in NOTES.md, under simulated crashes, lost replies and other faults.
import tasks
import server/scenarios { checkpoint, set_peer, wait }
import ./scene {
  commands_run, destructive, had_notice, join, last_run_at, mailed_at, message_ids, ordinary,
  sign_in, told_at, with_server,
}

with scenarios

test "whatever fails, no step runs twice, out of turn or without its notice" {
  set_time_limit(10m)
  with_server(() => {
    root = sign_in("root")
    root.put_on_call("db", root)
    since = checkpoint()
    run = root.schedule([ordinary("a"), destructive("b", 2s)], Clock.now() + 1s)
    simulate(() => wait(6s))

    // A step is left in doubt, or has failed, if the fault struck its call to the runner.
    ends = [
      "succeeded succeeded",
      "succeeded unknown",
      "succeeded failed",
      "unknown pending",
      "failed canceled",
    ]
    expect scenarios.becomes_true(20m, () => ends.has(run.states()))
    (states, commands) = (run.states(), commands_run(since))
    expect match states {
      "succeeded succeeded" => commands == "a b"
      "succeeded unknown" | "succeeded failed" => commands is "a" | "a b"
      else => commands is "" | "a"
    }

    if commands == "a b" { expect had_notice(since, root, 2s) }

    // Its owner is told of whichever of those happened, and of nothing else.
    wait(1s)
    expect scenarios.becomes_true(6m, () => {
      [("failed", "A step failed"), ("unknown", "A step's outcome")].all(((state, heading)) => {
        states.contains(state) != told_at(since, root, heading).is_empty()
      })
    })
  })
}

test "whatever fails as a try is taken back, the step reaches the runner at most once" {
  set_time_limit(10m)
  with_server(() => {
    (root, since) = (sign_in("root"), checkpoint())
    set_peer("runner", :down, optional: true)
    run = root.schedule([ordinary("a")], Clock.now() + 400ms)
    simulate(() => {
      wait(1500ms)
      set_peer("runner", :ok, optional: true)
      wait(1500ms)
    })

    expect scenarios.becomes_true(20m, () => run.states() is not "pending" | "waiting" | "running")

    // It fails if the fault is a 429 from the runner.
    expect (run.states(), commands_run(since)) is ("succeeded" | "failed", "a")
      | ("unknown", "" | "a")
  })
}

test "whatever fails, an answer is mailed, and the objector has their time" {
  set_time_limit(10m)
  with_server(() => {
    root = sign_in("root")
    (ann, since) = (join(root, "ann"), checkpoint())
    root.put_on_call("db", ann)
    run = root.schedule([destructive("drop", 1s)], Clock.now() + 500ms)
    step = run.step(0)
    id = ann.object(step).int_at("id")
    wait(3s)
    simulate(() => {
      _ = root.client.post("/objections/{id}/answer", `{"answer":"It is now."}`)
      wait(2500ms)
    })

    // A fault may have lost the answer, which is then given again.
    expect scenarios.becomes_true(1m, () => root.answer(id) is 204 | 409)
    expect scenarios.becomes_true(20m, () => run.states() is not "waiting" | "running")
    expect told_at(since, ann, "Your objection").last() is some(at)
      and (commands_run(since) == "" or at + 1_000 <= last_run_at(since))
  })
}

test "whatever fails, an owner is mailed an objection exactly if it was saved" {
  set_time_limit(10m)
  with_server(() => {
    root = sign_in("root")
    ann = join(root, "ann")
    root.put_on_call("db", ann)
    step = root.schedule([destructive("drop", 1h)], Clock.now() + 24h).step(0)
    since = checkpoint()
    simulate(() => {
      _ = ann.object(step)
      wait(1s)
    })

    wait(1s)
    saved = root.client.get("{step}/objections").int_at("items.size")
    expect scenarios.becomes_true(20m, () => { Set.of(message_ids(since)).size == saved })
  })
}

test "whatever fails, a resume is whole or undone, and its step has a whole period after it" {
  set_time_limit(10m)
  with_server(() => {
    root = sign_in("root")
    root.put_on_call("db", root)
    run = root.schedule([destructive("drop", 2s)])
    step = run.step(0)
    wait(1500ms)
    expect root.approve(step) == 204 and run.cancel(root) == 204
    since = checkpoint()

    // A short jump of the database's clock can't be told from time passing.
    simulate(except: [:clock_jump], () => {
      _ = root.client.post("/executions/{run.id}/resume", "")
      wait(1s)
    })

    expect scenarios.becomes_true(1m, () => root.client.get(step).end is :status(200))
    is_lost = run.states() == "canceled"
    expect root.client.get(step).int_at("approvals.size") == if is_lost { 1 } else { 0 }
    if is_lost {
      expect mailed_at(since, root).is_empty() and run.resume(root) == "resumed"
    }

    expect run.reaches("succeeded", within: 20m)
    expect commands_run(since) == "drop" and had_notice(since, root, 2s)
  })
}
