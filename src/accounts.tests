import server/scenarios
import ./scene { password_of, try_login, with_server }

with scenarios

test "the first admin signs in with the password from the settings" {
  with_server(() => {
    expect try_login("root", password_of("root")).text_at("token") != ""
    expect try_login("root", "a wrong guess").status() == 401
    expect try_login("nobody", password_of("root")).status() == 401
  })
}
