// Who has an account, and how they sign in.
import json { Json }
import server/account { Password }
import server/db { Tx }
import server/http { Anyone, NoLimit, Request, Response }
import server/members
import server/verbs { Verbs }
import ./access { Role }
import ./database { logins }

pub fn add_routes(edit router: http.Router<Text>) {
  router.with(members.slow, group => { group.write("POST /login", log_in) })
}

// This admin outranks those who are invited, and so can disable them.
pub fn add_first_admin() {
  rank = Int(Role.admin) + 1
  members.add_admin_from_env_with("ADMIN_EMAIL", "ADMIN_PASSWORD", logins, rank, (tx, admin) => {
    add_person(edit tx, admin.id, admin.name)
  })
}

fn add_person(edit tx: Tx, id: Str, email: Str) {
  tx.execute(
    "insert into {access.people()} (id, email) values ({id}, {email}) on conflict (id) do nothing"
  )
}

data Credentials is Json { email: Text, password: Password }

// The library limits guessing, and adds the token to the reply.
fn log_in(_: Anyone<NoLimit>, request: Request, given: Credentials) -> Response {
  members.log_in(request, members.Login(given.email, given.password), logins, (_, member) => {
    http.json(200, json.object().put("id", member.id).finish())
  })
}
