import server/scenarios
import ./scene { destructive, join, ordinary, sign_in, with_server }

with scenarios

test "an operator schedules a runbook, and owns the execution" {
  with_server(() => {
    root = sign_in("root")
    (ann, olga) = (join(root, "ann"), join(root, "olga", "operator"))
    root.put_on_call("db", ann)
    run = olga.schedule([ordinary("back up"), destructive("drop", 1h)], Clock.now() + 24h)

    shown = ann.client.get("/executions/{run.id}")
    expect shown.text_at("owner_id") == olga.id and shown.text_at("state") == "pending"
    expect shown.text_at("steps.0.name") == "back up"
    expect shown.int_at("steps.1.notice_seconds") == 3_600
    expect shown.json_at("steps.1.systems") == `["db"]`
    expect ann.client.get("/executions").int_at("items.0.id") == run.id

    expect ann.client.post("/executions", `{"runbook_id":1}`).status() == 403
    expect olga.client.post("/executions", `{"runbook_id":2}`).status() == 400
    expect ann.client.get("/executions/2").status() == 404
  })
}

test "a request that's sent again with its key schedules only one execution" {
  with_server(() => {
    root = sign_in("root")
    _ = root.add_runbook([ordinary("back up")])
    client = root.client.with_header("idempotency-key", "k")
    for _ in 0..2 {
      expect client.post("/executions", `{"runbook_id":1}`).int_at("id") == 1
    }

    expect client.get("/executions").int_at("items.size") == 1
  })
}
