// Calls every route as every kind of caller.
import tasks
import server/access_test { Customer }
import server/scenarios
import ./scene { destructive, join, sign_in, with_server }

with scenarios

fn set_up_team(name: Str) -> Customer {
  root = sign_in("root")
  (operator, responder) =
    (join(root, "{name}-operator", "operator"), join(root, "{name}-responder"))
  root.put_on_call(name, responder)
  step = operator.schedule([destructive(name, 1h, [name])]).step(0)
  _ = responder.approve(step)
  _ = responder.withdraw(responder.object(step).int_at("id"))
  _ = operator.answer(responder.object(step).int_at("id"))
  _ = responder.object(step)
  _ = operator.client.get("/inbox")
  Customer {
    people: [root.client, operator.client, responder.client],
    refused: [
      (operator.client, "POST PUT DELETE /members/* /systems/*"),
      (responder.client, "POST PUT DELETE /members/* /systems/* /runbooks/* /executions/*"),
    ],
  }
}

test "each route refuses strangers, and the roles that may not use it" {
  set_time_limit(5m)
  access_test.run(with_server, set_up_team, [:shared("/*")])
}
