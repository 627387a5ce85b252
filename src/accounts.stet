// Who has an account, and how they sign in. An admin invites each member, who chooses a password
// with a mailed code. So nobody else can approve, object or withdraw in their name.
import backoff
import json { Json }
import server/account { Password }
import server/db { Page, Tx }
import server/http { Anyone, Created, NoLimit, Request, Response, SignedIn, Staff }
import server/mail
import server/members
import server/members_sql
import server/owned
import server/password_reset
import server/row
import server/verbs { Verbs }
import ./access { Role }
import ./database { logins }
import ./executions
import ./mailer { Mailer }
import ./on_call

pub fn add_routes(edit router: http.Router<Text>) {
  router.with(members.slow, group => {
    group.write("POST /login", log_in)
    group.write("POST /password", set_password)
  })

  router.write("POST /logout", log_out)
  router.write("POST /password/forgot", send_code)
  router.read("GET /members", list_members)

  // Inviting someone again sends them a new code.
  router.change("POST /members", invite, key: :ignored)
  router.change("POST /members/:id/disable", disable)
  router.change("POST /members/:id/enable", enable)
}

// This admin outranks those who are invited or were added earlier, and so can disable them.
//
// The database may drop a connection as the server starts. A rank may go unused, and each address
// is only ever added once, so it's safe to try again. The two are retried apart, since a failure
// that follows a commit in the same attempt is no longer a 503.
pub fn add_admin_from_settings() {
  rank = backoff.retry(next_admin_rank, should_retry: e => e.status == 503, max_attempts: 10)
  backoff.retry(() => try_to_add_admin(rank), should_retry: e => e.status == 503, max_attempts: 10)
}

fn next_admin_rank() -> Int {
  db.transaction(tx => row.required(tx.execute_one<Int>("select nextval('admin_rank')")))
}

fn try_to_add_admin(rank: Int) {
  members.add_admin_from_env_with("ADMIN_EMAIL", "ADMIN_PASSWORD", logins, rank, (tx, admin) => {
    add_person(edit tx, admin.id, admin.name)
  })
}

fn add_person(edit tx: Tx, id: Str, email: Str) {
  tx.execute(
    "insert into {access.people()} (id, email) values ({id}, {email}) on conflict (id) do nothing"
  )
}

// ## Signing in

data Credentials is Json { email: Text, password: Password }

// The library limits guessing, and adds the token to the reply.
fn log_in(_: Anyone<NoLimit>, request: Request, given: Credentials) -> Response {
  members.log_in(request, members.Login(given.email, given.password), logins, (_, member) => {
    http.json(200, json.object().put("id", member.id).finish())
  })
}

fn log_out(caller: SignedIn<Text>, request: Request) -> Response {
  members.log_out(request, caller, logins)
}

// ## Choosing a password

data Forgotten is Json { email: Text }

// The reply is the same whether or not the address has an account.
fn send_code(_: Anyone<NoLimit>, request: Request, forgotten: Forgotten) -> Response {
  password_reset.request_code(request, forgotten.email, logins)
  http.empty(202)
}

data NewPassword is Json { code: Text, password: Password }

fn set_password(_: Anyone<NoLimit>, request: Request, new: NewPassword) -> Response {
  password_reset.finish(request, new.code, new.password, logins, (tx, member) => {
    add_person(edit tx, member.id, member.name)
    http.empty(204)
  })
}

// Mails the codes until the server stops.
pub fn mail_codes(outbox: Mailer) {
  link = outbox.link("/password")
  with mail.Transport = outbox.relay {
    password_reset.mail_codes(
      outbox.sender.as_str(),
      logins,
      code => code_text(link, code, "an hour"),
      invitation_text: code => code_text(link, code, "a week"),
      invitation_subject: "You're invited to get notice of destructive steps",
    )
  }
}

fn code_text(link: Str, code: Str, lifetime: Str) -> Text {
  """
    To choose your password, send this within {lifetime}:

      POST {link}
      \{"code": "{code}", "password": "..."\}

    If you didn't expect this mail, ignore it.
    """
}

// ## Members

data Invitation is Json { email: Text, role: Role }

fn invite(admin: Staff<Text>, edit tx: Tx, new: Invitation) -> Response {
  permission = members.as_staff(admin)
  member = password_reset.invite(edit tx, new.email, permission, logins)
  members.set_role(edit tx, member.id, Int(new.role), permission, logins)
  tx.execute("""
    insert into {access.invitations_for_admin(admin)} (member_id, sender_id) values ({member.id}, {admin.id})
    on conflict (member_id) do update set sender_id = excluded.sender_id
    """)
  http.json(201, json.object().put("id", member.id).finish())
}

data Member is Json { id: Text, email: Text, role: Role, is_invited: Bool, is_disabled: Bool }

fn list_members(_: SignedIn<Text>, paging: owned.Wanted<100>) -> Page<Member> {
  wanted = paging.page()
  found = members_sql.list(wanted.after else "", wanted.limit)
  items = found.items.map(member => Member {
    id: member.id,
    email: member.name,
    role: access.role_at(member.role),
    is_invited: member.invited,
    is_disabled: member.disabled,
  })

  Page { items, next: found.next }
}

// For someone who has left. They could no longer object or answer an objection, so their shifts and
// their executions end too, as do their invitations. Their own objections stand.
fn disable(admin: Staff<Text>, edit tx: Tx, id: Str) {
  members.disable(edit tx, id, members.as_staff(admin), logins)
  tx.execute("update {access.people()} set is_disabled = true where id = {id}")

  // This comes first, or the end of their shifts could make their own steps stuck.
  executions.cancel_all_of(edit tx, id)
  on_call.end_shifts_of(admin, edit tx, id)
  end_invitations_from(admin, edit tx, id)
}

// Whoever hasn't used theirs is removed. That ends their code, leaves them no way to ask for
// another, and frees their address for any admin to invite.
fn end_invitations_from(admin: Staff<Text>, edit tx: Tx, sender_id: Str) {
  invitations = access.invitations_for_admin(admin)
  unused = tx.all<Text>("""
    select member_id from {invitations} where sender_id = {sender_id}
    and not exists (select 1 from {access.people()} where person.id = invitation.member_id)
    """)
  for id in unused {
    members.remove_account(edit tx, id, members.as_staff(admin), logins)
  }

  tx.execute("delete from {invitations} where sender_id = {sender_id}")
}

fn enable(admin: Staff<Text>, edit tx: Tx, id: Str) {
  members.enable(edit tx, id, members.as_staff(admin), logins)
  tx.execute("update {access.people()} set is_disabled = false where id = {id}")
}
