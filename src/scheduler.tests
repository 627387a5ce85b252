import server/scenarios {
  Behavior, checkpoint, consistently, kill, move_clock, set_peer, set_peer_behavior, start, wait,
}
import ./scene { commands_run, join, ordinary, settle, sign_in, with_server }

with scenarios

test "an ordinary step runs as soon as the one before it has finished" {
  with_server(() => {
    (root, since) = (sign_in("root"), checkpoint())
    set_peer("runner", :slow(90s))
    run = root.schedule([ordinary("a"), ordinary("b")])
    expect run.reaches("running pending")
    expect run.reaches("succeeded succeeded", within: 184s)
    expect run.show().text_at("state") == "succeeded" and commands_run(since) == "a b"

    calls = since.outgoing_calls("POST")
    expect 90_000 <= calls[1].at - calls[0].at <= 91_500
    expect calls[0].header("authorization") == "Bearer runner-token"
  })
}

test "an execution waits for its time, and one whose time has passed starts at once" {
  with_server(() => {
    (root, since) = (sign_in("root"), checkpoint())
    later = root.schedule([ordinary("later")], Clock.now() + 1h)
    expect root.schedule([ordinary("past")], Moment.epoch()).reaches("succeeded")
    move_clock(59m)
    expect consistently(50s, () => commands_run(since) == "past")
    expect later.reaches("succeeded", within: 15s)
  })
}

test "a step that fails ends its execution" {
  with_server(() => {
    (root, since) = (sign_in("root"), checkpoint())
    set_peer("runner", :status(422))
    run = root.schedule([ordinary("a"), ordinary("b")])
    expect run.reaches("failed canceled")
    expect run.show().text_at("state") == "failed" and commands_run(since) == "a"
    expect settle(root, run, 0, true) == 409
  })
}

test "a step waits a minute for a runner that's down, and then fails" {
  with_server(() => {
    (root, since) = (sign_in("root"), checkpoint())
    set_peer("runner", :down)
    expect root.schedule([ordinary("a")]).reaches("failed", within: 2m)

    run = root.schedule([ordinary("b")])
    wait(20s)
    set_peer("runner", :ok)
    expect run.reaches("succeeded", within: 30s) and commands_run(since) == "b"
  })
}

test "a step that may have run isn't sent again, and its owner says how it ended" {
  with_server(() => {
    root = sign_in("root")
    (olga, otto) = (join(root, "olga", "operator"), join(root, "otto", "operator"))
    for response in [scenarios.PeerResponse.drop, :status(202), :status(503)] {
      since = checkpoint()
      set_peer("runner", response)
      run = olga.schedule([ordinary("a"), ordinary("b")])
      expect run.reaches("unknown pending")
      set_peer("runner", :ok)
      expect consistently(20s, () => commands_run(since) == "a")

      expect settle(otto, run, 0, true) == 403 and settle(olga, run, 0, true) == 204
      expect run.reaches("succeeded succeeded") and commands_run(since) == "a b"
    }
  })
}

test "only a 200 or a 204 lets the next step go on, and no answer has a step sent again" {
  answers: List<(Int, Text)> = [
    (200, "succeeded succeeded"),
    (204, "succeeded succeeded"),
    (201, "unknown pending"),
    (303, "unknown pending"),
    (307, "unknown pending"),
    (400, "failed canceled"),
    (401, "failed canceled"),
    (429, "failed canceled"),
    (499, "failed canceled"),
    (500, "unknown pending"),
    (504, "unknown pending"),
  ]
  with_server(() => {
    root = sign_in("root")
    for (status, states) in answers {
      since = checkpoint()
      headers: List<(Text, Text)> = [("location", "/elsewhere"), ("retry-after", "1")]
      set_peer_behavior("runner", Behavior { response: :status(status), headers })
      run = root.schedule([ordinary("a"), ordinary("b")])
      wait(5s)
      expect run.states() == states
      expect since.outgoing_calls("").count(call => call.peer == "runner")
        == if status is 200 | 204 { 2 } else { 1 }
    }
  })
}

test "a step whose runner goes silent is in doubt once its time is up" {
  with_server(() => {
    (root, since) = (sign_in("root"), checkpoint())
    set_peer("runner", :stall)
    run = root.schedule([ordinary("a"), ordinary("b")])
    wait(170s)
    expect run.states() == "running pending"
    expect run.reaches("unknown pending", within: 20s) and commands_run(since) == "a"
  })
}

test "a step that a crash cut short isn't sent again" {
  with_server(() => {
    (root, since) = (sign_in("root"), checkpoint())
    set_peer("runner", :slow(30s))
    run = root.schedule([ordinary("a"), ordinary("b")])
    expect run.reaches("running pending")
    wait(1s)
    kill()
    start([])
    wait(8m)
    expect run.states() == "unknown pending"
    expect settle(root, run, 0, false) == 204
    expect run.states() == "failed canceled" and commands_run(since) == "a"
  })
}
