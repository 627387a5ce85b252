import server/scenarios
import ./scene { destructive, join, ordinary, sign_in, with_server }

with scenarios

test "an operator adds a runbook, which everyone can read" {
  with_server(() => {
    root = sign_in("root")
    (ann, olga) = (join(root, "ann"), join(root, "olga", "operator"))
    root.put_on_call("db", ann)
    steps = [ordinary("back up"), destructive("drop", 1h)]
    expect ann.add_runbook(steps).status() == 403

    id = olga.add_runbook(steps).int_at("id")
    shown = ann.client.get("/runbooks/{id}")
    expect shown.json_at("steps.0") == steps[0] and shown.json_at("steps.1") == steps[1]
    expect ann.client.get("/runbooks").text_at("items.0.author_id") == olga.id
    expect ann.client.get("/runbooks/{id + 1}").status() == 404
  })
}

test "a runbook is refused if a step could start without real notice" {
  with_server(() => {
    root = sign_in("root")
    root.put_on_call("db", root)
    for step in [
      destructive("drop", 0s),
      destructive("drop", -1h),
      destructive("drop", 24h * 367),
      destructive("drop", 1h, []),
      destructive("drop", 1h, ["db", "bd"]),
      `{"name":"drop","command":"drop"}`,
      `{"kind":"destructive","name":"drop","command":"drop","systems":["db"]}`,
      `{"kind":"ordinary","name":"drop","command":"drop","notice_seconds":60}`,
    ] {
      expect root.add_runbook([step]).status() == 400
    }

    expect root.add_runbook([]).status() == 400
    expect root.client.get("/runbooks").int_at("items.size") == 0
  })
}
