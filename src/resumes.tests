// Taking back a cancel.
import server/scenarios { Checkpoint, checkpoint, set_peer, wait }
import ./polls { wait_until }
import ./scene {
  Run, Team, commands_run, destructive, join, last_run_at, mailed_at, ordinary, set_mailbox, settle,
  sign_in, skip, team, told_at, with_server,
}

with scenarios

fn schedule(t: Team, start_at: Moment? = none) -> Run {
  t.olga.schedule([ordinary("back up"), destructive("drop", 20s), ordinary("check")], start_at)
}

// Returns 5 seconds after the second step's notices were accepted.
fn run_until_waiting(t: Team) -> Run {
  run = schedule(t)
  expect run.reaches("succeeded waiting pending")
  wait(6s)
  run
}

fn cancel_and_resume(t: Team, run: Run) {
  expect run.cancel(t.olga) == 204 and run.states() == "succeeded canceled canceled"
  wait(1m)
  expect run.resume(t.olga) == "resumed"
}

// Each step is sent once, and the second a period after the last of Ann's and Bo's notices.
fn expect_full_run(t: Team, run: Run, since: Checkpoint, notices_each: Int) {
  expect run.reaches("succeeded succeeded succeeded", within: 25s)
  expect commands_run(since) == "back up drop check" and run.show().text_at("state") == "succeeded"
  (anns, bos) = (told_at(since, t.ann, "Notice"), told_at(since, t.bo, "Notice"))
  expect anns.size == notices_each and bos.size == notices_each
  sent = copy since.outgoing_calls("POST")[1]
  expect (anns + bos).max() is some(told) and 20_000 <= sent.at - told <= 21_000
  expect sent.contains("\"step_id\":{run.step(1).trim_prefix("/steps/")},")
}

test "a resumed step gives notice afresh, and then the execution carries on" {
  with_server(() => {
    (t, since) = (team(), checkpoint())
    run = run_until_waiting(t)
    step = run.step(1)
    cancel_and_resume(t, run)
    expect run.step(1) == step and not t.cy.client.get(step).contains("ended_at")
    expect_full_run(t, run, since, 2)
    expect t.cy.client.get(step).int_at("notices.size") == 4
    expect since.outgoing_calls("MAIL").size == 4
  })
}

test "a resume drops the approvals of its steps, and no others" {
  with_server(() => {
    t = team()
    other = t.olga.schedule([destructive("other", 1h)])
    run = t.olga.schedule([
      destructive("done", 2s),
      destructive("drop", 20s),
      destructive("wipe", 1h),
    ])
    for step in [other.step(0), run.step(0), run.step(1), run.step(2)] {
      expect t.bo.approve(step) == 204
    }

    expect run.reaches("succeeded waiting pending") and t.bo.inbox() == ""
    cancel_and_resume(t, run)
    wait(1s)
    expect [other.step(0), run.step(0), run.step(1), run.step(2)].map(
      step => t.cy.client.get(step).int_at("approvals.size")
    ) == [1, 1, 0, 0]
    expect t.bo.inbox() == "respond {run.step(1).trim_prefix("/steps/")}"
  })
}

test "a resumed step waits for a new notice that's deferred, though the old one was accepted" {
  with_server(() => {
    t = team()
    run = run_until_waiting(t)
    set_mailbox(t.bo, :status(451))
    cancel_and_resume(t, run)
    wait(1m)
    expect run.held_by(1) == "mail_not_accepted"
    expect not t.cy.client.get(run.step(1)).contains("period_ends_at")

    set_mailbox(t.bo, :ok)
    mended = checkpoint()
    expect run.reaches("succeeded succeeded succeeded", within: 1m)
    expect mailed_at(mended, t.bo) is [at]
      and 20_000 <= mended.outgoing_calls("POST")[0].at - at <= 21_000
  })
}

test "an execution is canceled and resumed again, by an admin, and keeps its owner" {
  with_server(() => {
    (t, since) = (team(), checkpoint())
    run = run_until_waiting(t)
    cancel_and_resume(t, run)
    wait(10s)
    expect run.cancel(t.olga) == 204
    wait(1m)
    expect commands_run(since) == "back up" and run.resume(t.root) == "resumed"
    expect_full_run(t, run, since, 3)
    expect run.show().text_at("owner_id") == t.olga.id
  })
}

test "a resumed execution waits for its start_at, unless that has passed" {
  resumed_after = each(10m, 2h)
  with_server(() => {
    (t, since) = (team(), checkpoint())
    start_at = Clock.now() + 1h
    run = schedule(t, start_at)
    shown = run.show().text_at("start_at")
    expect run.cancel(t.olga) == 204
    skip(resumed_after)
    expect run.resume(t.olga) == "resumed"
    if resumed_after < 1h {
      wait(5s)
      skip(start_at - 5s - Clock.now())
      wait_until(start_at - 100ms)
      expect run.states() == "pending pending pending" and since.outgoing_calls("").is_empty()
    }

    wait(1s)
    expect commands_run(since) == "back up" and run.show().text_at("start_at") == shown
  })
}

test "a resumed step has a whole minute of tries" {
  with_server(() => {
    root = sign_in("root")
    set_peer("runner", :down)
    run = root.schedule([ordinary("a")])
    wait(50s)
    expect run.cancel(root) == 204 and run.resume(root) == "resumed"
    wait(59s)
    expect run.held_by(0) == "runner" and run.reaches("failed", within: 4s)
  })
}

test "only its owner or an admin resumes an execution, and only if it has a canceled step" {
  with_server(() => {
    t = team()
    (otto, since) = (join(t.root, "otto", "operator"), checkpoint())
    run = run_until_waiting(t)
    expect run.cancel(t.root) == 204
    expect run.resume(t.ann) == "403" and run.resume(otto) == "403"
    expect Run { ..run, id: 9 }.resume(t.olga) == "404"
    expect run.states() == "succeeded canceled canceled"
    expect run.resume(t.olga) == "resumed"
    wait(2s)
    expect run.resume(t.olga) == "nothing_to_resume"
    expect_full_run(t, run, since, 2)
    expect run.resume(t.olga) == "nothing_to_resume"
  })
}

test "a disabled owner's execution can't be resumed, and enabling them doesn't resume it" {
  with_server(() => {
    (t, since) = (team(), checkpoint())
    run = Run { ..run_until_waiting(t), owner: t.root }
    expect t.bo.approve(run.step(1)) == 204
    expect t.root.disable(t.olga.id) == 204
    before = (run.show().body, t.cy.client.get(run.step(1)).body)
    expect run.resume(t.root) == "owner_disabled"
    expect t.root.enable(t.olga.id) == 204
    wait(1m)
    expect run.states() == "succeeded canceled canceled"
    expect (run.show().body, t.cy.client.get(run.step(1)).body) == before
    expect run.resume(sign_in("olga")) == "resumed"
    expect_full_run(t, run, since, 2)
  })
}

test "the steps after one that failed can't be resumed" {
  with_server(() => {
    (t, since) = (team(), checkpoint())
    set_peer("runner", :status(422))
    run = schedule(t)
    expect run.reaches("failed canceled canceled") and run.resume(t.olga) == "step_failed"
    wait(5s)
    expect run.states() == "failed canceled canceled" and commands_run(since) == "back up"
  })
}

test "a resume that's refused for several reasons gives the first" {
  with_server(() => {
    t = team()
    set_peer("runner", :status(422))
    short = t.olga.schedule([ordinary("a")])
    long = t.olga.schedule([ordinary("a"), ordinary("b")])
    expect short.reaches("failed") and long.reaches("failed canceled")
    expect t.root.disable(t.olga.id) == 204
    expect short.resume(t.root) == "nothing_to_resume" and long.resume(t.root) == "owner_disabled"
    expect t.root.enable(t.olga.id) == 204 and long.resume(t.root) == "step_failed"
  })
}

// ## What's left from before the cancel

test "an objection still holds a step that's been resumed" {
  with_server(() => {
    t = team()
    run = run_until_waiting(t)
    id = t.ann.object(run.step(1)).int_at("id")
    cancel_and_resume(t, run)
    wait(30s)
    expect run.held_by(1) == "objection" and t.ann.withdraw(id) == 204
    expect run.reaches("succeeded succeeded succeeded", within: 2s)
  })
}

test "an answer that wasn't mailed is sent at a resume, and its reply time runs from that" {
  answered = each("while canceled", "with the relay down", "and mailed")
  with_server(() => {
    (t, since) = (team(), checkpoint())
    run = t.olga.schedule([destructive("drop", 5s)], Clock.now() + 20s)
    id = t.ann.object(run.step(0)).int_at("id")
    if answered == "with the relay down" { set_peer("smtp", :down) }
    if answered != "while canceled" { expect t.olga.answer(id) == 204 }
    wait(2s)
    expect run.cancel(t.olga) == 204
    if answered == "while canceled" { expect t.olga.answer(id) == 204 }
    wait(10s)
    set_peer("smtp", :ok, optional: true)
    resumed = checkpoint()
    expect run.resume(t.olga) == "resumed" and run.reaches("succeeded", within: 16s)
    expect told_at(since, t.ann, "Your objection") is [at] and last_run_at(since) - at >= 5_000
    expect told_at(resumed, t.ann, "Your objection").is_empty() == (answered == "and mailed")
  })
}

test "a notice that was waiting for another try isn't sent after a resume, or taken for stuck" {
  with_server(() => {
    t = team()
    set_mailbox(t.bo, :status(550))
    run = t.olga.schedule([destructive("drop", 20s)])
    wait(2s)
    expect t.olga.inbox() == "stuck 1" and run.cancel(t.olga) == 204
    set_mailbox(t.bo, :ok)
    since = checkpoint()
    expect run.resume(t.olga) == "resumed"
    wait(2s)
    expect run.held_by(0) == "notice_period" and t.olga.inbox() == ""
    expect run.reaches("succeeded", within: 20s) and mailed_at(since, t.bo).size == 1
  })
}

test "a notice that the relay only confirms after a resume neither starts nor lengthens the period" {
  is_new_one_accepted = each(true, false)
  with_server(() => {
    t = team()
    set_peer("smtp", :slow(8s))
    run = t.olga.schedule([destructive("drop", 10s)])
    wait(2s)
    set_peer("smtp", if is_new_one_accepted { :ok } else { :status(451) })
    since = checkpoint()
    expect run.cancel(t.olga) == 204 and run.resume(t.olga) == "resumed"
    wait(25s)
    expect t.cy.client.get(run.step(0)).text_at("notices.0.fate") == "accepted"
    if is_new_one_accepted {
      expect mailed_at(since, t.ann) is [at] and 10_000 <= last_run_at(since) - at <= 11_000
    } else {
      expect run.held_by(0) == "mail_not_accepted"
    }
  })
}

test "notice after a resume goes to whoever is on call then, and to a newcomer" {
  with_server(() => {
    t = team()
    run = run_until_waiting(t)
    expect run.cancel(t.olga) == 204
    t.root.take_off_call("db", t.bo)
    since = checkpoint()
    expect run.resume(t.olga) == "resumed"
    wait(10s)
    t.root.put_on_call("db", t.cy)
    expect t.bo.approve(run.step(1)) == 204
    expect run.reaches("succeeded succeeded succeeded", within: 23s)
    expect [t.ann, t.bo, t.cy].map(member => mailed_at(since, member).size) == [1, 0, 1]
    expect since.outgoing_calls("POST")[0].at - mailed_at(since, t.cy)[0] >= 20_000
  })
}

test "resumed steps wait for a step that's running, which keeps its approvals" {
  with_server(() => {
    (t, since) = (team(), checkpoint())
    set_peer("runner", :slow(5s))
    run = t.olga.schedule([destructive("drop", 2s), ordinary("check")])
    expect t.bo.approve(run.step(0)) == 204
    expect run.reaches("running pending") and run.cancel(t.olga) == 204
    expect run.resume(t.olga) == "resumed"
    wait(3s)
    expect run.states() == "running pending"
    expect run.reaches("succeeded succeeded") and commands_run(since) == "drop check"
    expect t.cy.client.get(run.step(0)).int_at("approvals.size") == 1
    expect since.outgoing_calls("MAIL").size == 2
  })
}

test "resumed steps go on behind one that's in doubt only if it's found to have succeeded" {
  (has_succeeded, is_settled_first) = (each(true, false), each(true, false))
  with_server(() => {
    (root, since) = (sign_in("root"), checkpoint())
    set_peer("runner", :status(503))
    run = root.schedule([ordinary("a"), ordinary("b")])
    expect run.reaches("unknown pending") and run.cancel(root) == 204
    set_peer("runner", :ok, optional: true)
    if is_settled_first { expect settle(root, run, 0, has_succeeded) == 204 }
    expect run.resume(root)
      == if is_settled_first and not has_succeeded { "step_failed" } else { "resumed" }
    if not is_settled_first {
      wait(5s)
      expect run.states() == "unknown pending" and settle(root, run, 0, has_succeeded) == 204
    }

    wait(2s)
    expect (run.states(), commands_run(since))
      == if has_succeeded { ("succeeded succeeded", "a b") } else { ("failed canceled", "a") }
  })
}
