import server/scenarios
import ./scene { join, sign_in, with_server }

with scenarios

test "an admin keeps the on-call lists, and everyone can read them" {
  with_server(() => {
    root = sign_in("root")
    (ann, olga) = (join(root, "ann"), join(root, "olga", "operator"))
    root.put_on_call("db", ann)
    root.put_on_call("db", ann)
    expect ann.client.get("/systems").text_at("items.0.name") == "db"
    listed = ann.client.get("/systems/db/on-call")
    expect listed.int_at("items.size") == 1 and listed.text_at("items.0.email") == "ann@example.com"

    expect olga.client.put("/systems/cache", "").status() == 403
    expect olga.client.put("/systems/db/on-call/{olga.id}", "").status() == 403
    expect olga.client.delete("/systems/db/on-call/{ann.id}").status() == 403

    root.take_off_call("db", ann)
    expect ann.client.get("/systems/db/on-call").int_at("items.size") == 0
    expect root.client.delete("/systems/db/on-call/{ann.id}").status() == 404
  })
}

test "a list is for a known system, and has only people who can sign in" {
  with_server(() => {
    root = sign_in("root")
    expect root.client.put("/systems/db/on-call/{root.id}", "").status() == 404
    expect root.client.get("/systems/db/on-call").status() == 404
    expect root.client.put("/systems/DB", "").status() == 404

    root.put_on_call("db", root)
    invited = root.invite("bo", "responder").text_at("id")
    expect root.client.put("/systems/db/on-call/{invited}", "").status() == 409
    expect root.client.put("/systems/db/on-call/nobody", "").status() == 409
  })
}
