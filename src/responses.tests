import server/scenarios { checkpoint, consistently, wait }
import ./scene { commands_run, destructive, ordinary, team, with_server }

with scenarios

test "a step is blocked until every objection is withdrawn or answered" {
  with_server(() => {
    (t, since) = (team(), checkpoint())
    run = t.olga.schedule([destructive("drop", 10s)])
    wait(9s)
    (anns, bos) = (t.ann.object(run.step(0)).int_at("id"), t.bo.object(run.step(0)).int_at("id"))
    expect consistently(30s, () => commands_run(since) == "")
    expect t.ann.withdraw(anns) == 204
    expect consistently(30s, () => commands_run(since) == "")
    expect t.olga.answer(bos) == 204
    expect consistently(9s, () => commands_run(since) == "")
    expect run.reaches("succeeded", within: 3s)

    listed = t.cy.client.get("{run.step(0)}/objections")
    expect listed.text_at("items.0.answer") == "It is now."
    expect listed.text_at("items.1.reason") == "The restore isn't tested."
    expect t.bo.withdraw(bos) == 409 and t.olga.answer(anns) == 409
  })
}

test "nobody but its author or the owner closes an objection, even once its author is off call" {
  with_server(() => {
    (t, since) = (team(), checkpoint())
    run = t.olga.schedule([destructive("drop", 10s)])
    id = t.ann.object(run.step(0)).int_at("id")
    for other in [t.root, t.olga, t.bo, t.cy] { expect other.withdraw(id) == 403 }
    for other in [t.root, t.ann, t.bo, t.cy] { expect other.answer(id) == 403 }
    expect t.olga.client.post("/objections/{id}/answer", `{"answer":" "}`).status() == 400
    t.root.take_off_call("db", t.ann)
    expect consistently(30s, () => commands_run(since) == "")
    expect t.ann.withdraw(id) == 204 and run.reaches("succeeded", within: 2s)
  })
}

test "neither approvals nor a closed objection shorten the period" {
  with_server(() => {
    (t, since) = (team(), checkpoint())
    run = t.olga.schedule([destructive("drop", 30s)])
    wait(2s)
    id = t.ann.object(run.step(0)).int_at("id")
    expect t.ann.approve(run.step(0)) == 409 and t.olga.answer(id) == 204
    for member in [t.ann, t.bo, t.bo] { expect member.approve(run.step(0)) == 204 }
    expect consistently(27s, () => commands_run(since) == "")
    expect run.reaches("succeeded")
  })
}

test "an objection that comes before a step's turn holds only that step" {
  with_server(() => {
    t = team()
    run = t.olga.schedule([ordinary("back up"), destructive("drop", 5s)], Clock.now() + 10s)
    expect t.ann.object(run.step(0)).status() == 409 and t.ann.object(run.step(1)).status() == 201
    expect consistently(5s, () => run.states() == "pending pending")
    wait(30s)
    expect run.states() == "succeeded waiting"
  })
}

test "those who are on call or were sent notice may respond, until the step starts" {
  with_server(() => {
    t = team()
    run = t.olga.schedule([destructive("drop", 10s)])
    step = run.step(0)
    wait(2s)
    for other in [t.root, t.olga, t.cy] {
      expect other.object(step).status() == 403 and other.approve(step) == 403
    }

    expect t.ann.client.post("{step}/objections", `{"reason":""}`).status() == 400
    t.root.take_off_call("db", t.ann)
    expect t.ann.withdraw(t.ann.object(step).int_at("id")) == 204
    expect run.reaches("succeeded", within: 15s)
    expect t.bo.object(step).status() == 409 and t.bo.approve(step) == 409
  })
}
