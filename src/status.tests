import time
import server/scenarios { set_peer, wait }
import ./scene { destructive, team, with_server }

with scenarios

test "a step says what holds it, and when its period ends" {
  with_server(() => {
    t = team()
    t.root.take_off_call("db", t.bo)
    set_peer("smtp", :drop)
    step = t.olga.schedule([destructive("drop", 1h)]).step(0)
    wait(2s)
    unsure = t.cy.client.get(step)
    expect unsure.text_at("held_by") == "mail_not_accepted"
      and not unsure.contains("period_ends_at")
    expect unsure.text_at("notices.0.email") == "ann@example.com"
    expect unsure.text_at("notices.0.fate") == "unknown"

    set_peer("smtp", :ok)
    wait(10s)
    expect t.ann.approve(step) == 204
    told = t.cy.client.get(step)
    expect told.text_at("held_by") == "notice_period" and told.int_at("notices.0.tries") == 2
    expect time.parse(told.text_at("period_ends_at"))
      == time.parse(told.text_at("notices.0.accepted_at")).map(at => at + 1h)
    expect told.text_at("approvals.0.member_id") == t.ann.id

    t.root.take_off_call("db", t.ann)
    expect t.cy.client.get(step).text_at("held_by") == "nobody_on_call"

    expect t.ann.object(step).status() == 201
    blocked = t.cy.client.get(step)
    expect blocked.text_at("held_by") == "objection" and blocked.int_at("approvals.size") == 0
  })
}
