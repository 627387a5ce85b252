import server/scenarios {
  Behavior, checkpoint, kill, move_clock, set_peer, set_peer_behavior, start, wait,
}
import ./polls { next_poll, poll_interval, wait_until }
import ./scene {
  Run, commands_run, destructive, last_run_at, mailed_at, mails_to, message_ids, ordinary,
  seconds_between_mails, set_mailbox, settle, sign_in, subjects, team, with_server,
}

with scenarios

test "an owner is mailed an objection, and its withdrawal" {
  with_server(() => {
    (t, since) = (team(), checkpoint())
    id = t.ann.object(t.olga.schedule([destructive("drop", 1h)]).step(0)).int_at("id")
    wait(2s)
    expect mails_to(since, t.olga) is [told]
      and [
        "By:       ann@example.com",
        "> The restore isn't tested.",
        "POST https://notice.example.com/objections/{id}/answer",
      ].all(part => told.contains(part))

    expect t.ann.withdraw(id) == 204
    wait(1m)
    expect subjects(since, t.olga) == ["Objection to a step: drop", "Objection withdrawn: drop"]
    expect mails_to(since, t.olga)[1].contains("By:       ann@example.com")
    expect subjects(since, t.bo) == ["Notice of a destructive step: drop"]
  })
}

test "nobody is mailed about their own objection, or about one that was refused" {
  with_server(() => {
    (t, since) = (team(), checkpoint())
    t.root.put_on_call("db", t.olga)
    step = t.olga.schedule([destructive("drop", 1h)]).step(0)
    id = t.olga.object(step).int_at("id")
    expect t.ann.withdraw(id) == 403 and t.olga.withdraw(id) == 204
    expect t.cy.object(step).status() == 403
    wait(10s)
    expect subjects(since, t.olga) == ["Notice of a destructive step: drop"]
  })
}

test "an owner's deferred mails hold no step, and outlast a kill" {
  with_server(() => {
    (t, since) = (team(), checkpoint())
    set_mailbox(t.olga, :status(451))
    run = t.olga.schedule([destructive("drop", 20s)])
    wait(2s)
    id = t.ann.object(run.step(0)).int_at("id")
    wait(3s)
    expect t.ann.withdraw(id) == 204 and run.reaches("succeeded", within: 20s)
    expect 20_000 <= last_run_at(since) - mailed_at(since, t.bo)[0] <= 21_000

    kill()
    expect mails_to(since, t.olga).is_empty()
    set_mailbox(t.olga, :ok)
    start([])
    wait(1m)
    expect subjects(since, t.olga) == ["Objection to a step: drop", "Objection withdrawn: drop"]
  })
}

test "owners' mails that the relay sits on don't keep a notice waiting" {
  with_server(() => {
    t = team()
    step = t.olga.schedule([destructive("drop", 1h)]).step(0)
    wait(2s)
    set_peer("smtp", :stall)
    since = checkpoint()
    for _ in 0..20 { _ = t.ann.object(step) }
    wait(2s)
    set_peer("smtp", :ok)
    expect t.olga.schedule([destructive("wipe", 2s)]).reaches("succeeded", within: 4s)
    expect mails_to(since, t.olga).size == 16
  })
}

test "an owner's mail is tried again as a notice is, under one id, for a day" {
  with_server(() => {
    t = team()
    step = t.olga.schedule([destructive("drop", 1h)], Clock.now() + 72h).step(0)
    set_peer("smtp", :drop)
    since = checkpoint()
    _ = t.ann.object(step)
    wait(8m)
    expect seconds_between_mails(since, t.olga) == [5, 30, 30, 30, 30, 300]
    expect Set.of(message_ids(since)).size == 1

    for (later, tries) in [(23h + 50m, 8), (10m, 8), (1h, 8)] {
      move_clock(later)
      wait(5s)
      expect mailed_at(since, t.olga).size == tries
    }
  })
}

test "a mail that had no try before a long outage still gets one" {
  with_server(() => {
    t = team()
    step = t.olga.schedule([destructive("drop", 1h)], Clock.now() + 72h).step(0)
    wait_until(next_poll() + poll_interval / 2)  // so that no poll comes before the kill
    since = checkpoint()
    _ = t.ann.object(step)
    kill()
    expect mails_to(since, t.olga).is_empty()
    move_clock(48h)
    start([])
    wait(5s)
    expect subjects(since, t.olga) == ["Objection to a step: drop"]
  })
}

test "an owner who's disabled gets no mail, even once they're enabled" {
  with_server(() => {
    t = team()
    step = t.olga.schedule([destructive("drop", 1h)]).step(0)
    set_mailbox(t.olga, :status(451))
    (since, id) = (checkpoint(), t.ann.object(step).int_at("id"))
    wait(2s)
    expect t.root.disable(t.olga.id) == 204
    set_mailbox(t.olga, :ok, optional: true)
    expect t.ann.withdraw(id) == 204
    wait(10s)
    expect t.root.enable(t.olga.id) == 204
    wait(1m)
    expect mails_to(since, t.olga).is_empty()
  })
}

const unknown = "A step's outcome is unknown: a"
const failed = "A step failed: a"

test "an owner is mailed a step that's unknown, and its failure unless they said so themselves" {
  (is_owner, succeeded) = (each(true, false), each(false, true))
  with_server(() => {
    (t, since) = (team(), checkpoint())
    set_peer("runner", :status(500))
    run = t.olga.schedule([ordinary("a")])
    wait(3s)
    expect mails_to(since, t.olga) is [told]
      and told.contains("POST https://notice.example.com{run.step(0)}/outcome")

    expect settle(if is_owner { t.olga } else { t.root }, run, 0, succeeded) == 204
    wait(10s)
    expect subjects(since, t.olga).join(", ")
      == if is_owner or succeeded { unknown } else { "{unknown}, {failed}" }
    expect mails_to(since, t.root).is_empty()
  })
}

test "an owner gets one mail however a step fails or is left in doubt, and none if it succeeds" {
  set_time_limit(2m)
  (response, told) = each<(scenarios.PeerResponse, Str)>(
    (:status(409), failed),
    (:down, failed),
    (:drop, unknown),
    (:stall, unknown),
    (:ok, ""),
  )
  with_server(() => {
    (root, since) = (sign_in("root"), checkpoint())
    set_peer("runner", response)
    _ = root.schedule([ordinary("a"), ordinary("b")])
    wait(190s)
    expect subjects(since, root).join(", ") == told
  })
}

test "an owner is mailed a step that a crash cut short" {
  with_server(() => {
    (root, since) = (sign_in("root"), checkpoint())
    set_peer("runner", :slow(30s))
    _ = root.schedule([ordinary("a")])
    wait(2s)
    kill()
    start([])
    wait(8m)
    expect subjects(since, root) == [unknown]
  })
}

test "nobody is told of an unknown step whose owner is disabled, but an admin can settle it" {
  with_server(() => {
    (t, since) = (team(), checkpoint())
    set_peer_behavior("runner", Behavior { response: :status(500), delay: 5s })
    run = Run { ..t.olga.schedule([ordinary("a"), ordinary("b")]), owner: t.root }
    expect run.reaches("running pending") and t.root.disable(t.olga.id) == 204
    expect run.reaches("unknown canceled") and t.root.inbox() == ""
    expect settle(t.root, run, 0, true) == 204
    wait(10s)
    expect run.states() == "succeeded canceled" and commands_run(since) == "a"
    expect since.outgoing_calls("MAIL").is_empty()
  })
}
