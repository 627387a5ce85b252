import server/scenarios { anonymous, kill, set_peer, start, wait }
import ./scene { destructive, ordinary, set_mailbox, settle, team, with_server }

with scenarios

test "the move passes from the staff to the owner and back, and then to nobody" {
  with_server(() => {
    t = team()
    run = t.olga.schedule([destructive("drop", 20s)])
    wait(3s)
    id = t.ann.object(run.step(0)).int_at("id")
    expect t.olga.client.get("/inbox").json_at("items")
      == `[{"kind":"answer","step_id":1,"execution_id":1,"objection_id":1}]`
    expect t.bo.client.get("/inbox").json_at("items")
      == `[{"kind":"respond","step_id":1,"execution_id":1}]`
    expect [t.ann, t.cy, t.root].all(member => member.inbox() == "")

    wait(28s)
    expect t.olga.answer(id) == 204 and t.ann.inbox() == "respond 1" and t.olga.inbox() == ""
    expect run.reaches("succeeded", within: 22s)
    expect [t.olga, t.ann, t.bo].all(member => member.inbox() == "")
    expect anonymous().get("/inbox").status() == 401
  })
}

test "a step that's unknown is in its owner's inbox until its outcome is given" {
  with_server(() => {
    t = team()
    set_peer("runner", :status(500))
    run = t.olga.schedule([ordinary("a")])
    expect run.reaches("unknown") and t.olga.inbox() == "outcome 1" and t.root.inbox() == ""
    expect settle(t.olga, run, 0, false) == 204 and t.olga.inbox() == ""

    set_peer("runner", :status(409))
    expect t.olga.schedule([ordinary("b")]).reaches("failed") and t.olga.inbox() == ""
  })
}

test "a step is in its owner's inbox whenever it's stuck, and in a newcomer's until they approve" {
  with_server(() => {
    t = team()
    expect t.root.client.put("/systems/dns", "").status() == 204
    run = t.olga.schedule([destructive("drop", 1h, ["db", "dns"])])
    expect run.reaches("waiting") and t.olga.inbox() == "stuck 1"
    t.root.put_on_call("dns", t.cy)
    expect t.olga.inbox() == "" and t.cy.inbox() == "respond 1"
    expect t.cy.approve(run.step(0)) == 204 and t.cy.inbox() == ""
    t.root.take_off_call("dns", t.cy)
    expect t.olga.inbox() == "stuck 1"
    expect run.cancel(t.olga) == 204 and t.olga.inbox() == "" and t.ann.inbox() == ""
  })
}

test "a step is stuck for a rejected mail only until a later try goes better" {
  later = each(250, 451)
  with_server(() => {
    t = team()
    set_mailbox(t.ann, :status(550))
    _ = t.olga.schedule([destructive("drop", 1h)])
    wait(2s)
    expect t.olga.inbox() == "stuck 1"
    set_mailbox(t.ann, :status(later))
    wait(5s)
    expect t.olga.inbox() == ""
  })
}

test "before its turn or off call, a step is in an objector's inbox just for their reply time" {
  (is_on_call, outage) = each((true, 0s), (false, 0s), (false, 60s))
  with_server(() => {
    t = team()
    run = t.olga.schedule([destructive("drop", 10s)], Clock.now() + 1h)
    id = t.ann.object(run.step(0)).int_at("id")
    if not is_on_call { t.root.take_off_call("db", t.ann) }
    expect t.olga.inbox() == "answer 1" and t.olga.answer(id) == 204
    wait(3s)
    if outage > 0s {
      kill()
      wait(outage)
      start([])
    }

    wait(5s)
    expect t.ann.inbox() == "respond 1" and t.bo.inbox() == ""
    wait(6s)
    expect t.ann.inbox() == ""
  })
}

test "a canceled step, or an ordinary one between tries, waits on nobody" {
  with_server(() => {
    t = team()
    run = t.olga.schedule([destructive("drop", 1h)])
    expect t.olga.answer(t.ann.object(run.step(0)).int_at("id")) == 204
    _ = t.bo.object(run.step(0))
    expect run.cancel(t.olga) == 204
    set_peer("runner", :down)
    expect t.olga.schedule([ordinary("a")]).reaches("waiting")
    expect [t.olga, t.ann, t.bo].all(member => member.inbox() == "")
  })
}

test "items come by step and then by kind, in pages of any size" {
  with_server(() => {
    t = team()
    t.root.put_on_call("db", t.olga)
    expect t.root.client.put("/systems/dns", "").status() == 204
    set_peer("runner", :status(500))
    for step in [destructive("a", 1h, ["db", "dns"]), ordinary("b"), destructive("c", 1h)] {
      _ = t.olga.schedule([step])
    }

    wait(2s)
    for (member, step) in [(t.ann, 3), (t.bo, 1), (t.ann, 1)] { _ = member.object("/steps/{step}") }
    for limit in 1..=8 {
      expect t.olga.inbox(limit)
        == "answer 1, answer 1, stuck 1, respond 1, outcome 2, answer 3, respond 3"
    }

    listed = t.olga.client.get("/inbox")
    expect [0, 1, 5].map(i => listed.int_at("items.{i}.objection_id")) == [2, 3, 1]
    expect t.olga.client.get("/inbox?after=nonsense").status() == 400
  })
}
