// Helpers for tests that run the real server beside an empty database, on a simulated network and
// clock.
import json
import server/db { Schema }
import server/scenarios { Reply, TestClient, anonymous, as_user }
import server/test_db
import ./database
import ./main

pub fn with_server(scene: fn()) {
  settings: [Str] = ["ADMIN_EMAIL=root@example.com", "ADMIN_PASSWORD=the password of root"]
  test_db.run(main.main, database.Migrations.steps, settings: settings, scene)
}

pub fn email_of(name: Str) -> Text { "{name}@example.com" }

pub fn password_of(name: Str) -> Text { "the password of {name}" }

pub fn try_login(name: Str, password: Str) -> Reply {
  body = json.object().put("email", email_of(name)).put("password", password).finish()
  anonymous().post("/login", body)
}
