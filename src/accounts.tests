import json
import sql
import tasks
import server/scenarios {
  anonymous, becomes_true, checkpoint, consistently, move_clock, send_sigterm, set_peer, start,
  start_command, wait,
}
import ./old_builds { with_upgrade_from }
import ./scene {
  Person, email_of, destructive, join, team, sign_in, mailed_code, password_of, choose_password,
  try_login, with_server,
}

with scenarios

test "the first admin signs in with the password from the settings" {
  with_server(() => {
    expect try_login("root", password_of("root")).text_at("token") != ""
    expect try_login("root", "a wrong guess").status() == 401
    expect try_login("nobody", password_of("root")).status() == 401
  })
}

test "someone who's invited chooses a password with a code that works once" {
  with_server(() => {
    (root, since) = (sign_in("root"), checkpoint())
    expect root.invite("ann", "operator").status() == 201
    code = mailed_code(since, "ann")
    expect since.outgoing_calls("MAIL")[0].contains("POST https://notice.example.com/password")
    expect try_login("ann", password_of("ann")).status() == 401
    expect choose_password(code, password_of("ann")).status() == 204
    expect choose_password(code, "a thief's password").status() != 204

    listed = sign_in("ann").client.get("/members")
    expect listed.text_at("items.0.role") == "admin"
    expect listed.text_at("items.1.email") == "ann@example.com"
    expect listed.text_at("items.1.role") == "operator"
    expect root.invite("ann", "admin").status() == 409
  })
}

test "only an admin invites, and a stranger sees nothing" {
  with_server(() => {
    root = sign_in("root")
    expect join(root, "olga", "operator").invite("eve", "admin").status() == 403
    expect join(root, "ada", "admin").invite("bo", "responder").status() == 201
    expect anonymous().get("/members").status() == 401
  })
}

test "signing out or replacing a forgotten password ends a session" {
  with_server(() => {
    root = sign_in("root")
    (ann, since) = (join(root, "ann"), checkpoint())
    expect anonymous().post("/password/forgot", `{"email":"ann@example.com"}`).status() == 202
    expect choose_password(mailed_code(since, "ann"), "a better password").status() == 204
    expect ann.client.get("/members").status() == 401
    expect try_login("ann", "a better password").status() == 200

    expect root.client.post("/logout", "").status() == 204
    expect root.client.get("/members").status() == 401
  })
}

test "someone who's disabled goes off call, and their objection stands" {
  with_server(() => {
    t = team()
    run = t.olga.schedule([destructive("drop", 5s)])
    expect run.reaches("waiting")
    id = t.ann.object(run.step(0)).int_at("id")
    expect t.olga.disable(t.ann.id) == 403
    expect t.root.disable(t.ann.id) == 204

    expect t.ann.withdraw(id) == 401
    expect t.bo.client.get("/systems/db/on-call").int_at("items.size") == 1
    expect t.root.client.put("/systems/db/on-call/{t.ann.id}", "").status() == 409
    expect consistently(15s, () => run.states() == "waiting")
    expect t.olga.answer(id) == 204 and run.reaches("succeeded")

    expect t.root.enable(t.ann.id) == 204
    t.root.put_on_call("db", sign_in("ann"))
  })
}

test "disabling an operator cancels their executions, and nobody else's" {
  with_server(() => {
    t = team()
    (hers, his) = (t.olga.schedule([destructive("a", 5s)]), t.root.schedule([destructive("b", 5s)]))
    expect t.root.disable(t.olga.id) == 204
    expect his.reaches("succeeded")
    expect t.root.client.get("/executions/{hers.id}").text_at("state") == "canceled"
    expect t.root.disable(t.root.id) == 403
  })
}

// Returns the code.
fn invite_and_read(by: Person, name: Str, role: Str) -> Text {
  since = checkpoint()
  expect by.invite(name, role).status() == 201
  mailed_code(since, name)
}

fn is_bad_code(code: Str) -> Bool {
  reply = choose_password(code, "a password for a guest")
  reply.status() == 403 and reply.contains("bad_code")
}

fn forget_password(name: Str) {
  expect anonymous()
      .post("/password/forgot", json.object().put("email", email_of(name)).finish())
      .status()
    == 202
}

test "disabling an admin ends the unused invitations that they were the last to send" {
  with_server(() => {
    root = sign_in("root")
    eve = join(root, "eve", "admin")
    guss = invite_and_read(eve, "gus", "admin")
    _ = join(eve, "hal")
    _ = invite_and_read(eve, "ida", "operator")
    idas = invite_and_read(root, "ida", "operator")

    expect root.disable(eve.id) == 204 and is_bad_code(guss)
    expect root.enable(eve.id) == 204 and is_bad_code(guss)
    move_clock(1h)  // A code that's newer than this would stop another mail anyway.
    since = checkpoint()
    forget_password("gus")
    expect consistently(10s, () => since.outgoing_calls("MAIL").is_empty())

    expect try_login("hal", password_of("hal")).status() == 200
    expect choose_password(idas, password_of("ida")).status() == 204
    _ = join(root, "gus", "admin")
  })
}

type Sender = root | eve | fay
type Guest = gus | hal

type Event =
  | invite(Sender, Guest, as_admin: Bool)
  | disable(Sender)
  | enable(Sender)
  | forget(Guest)
  | accept(Guest)

type History = List<Event> where 6 <= it.size <= 14
data Unused { sender: Sender, as_admin: Bool, code: Text }

// The test keeps its own account of which invitations are unused, and who last sent each.
test "in any history, a code works only if its sender hasn't been disabled since" (
  history: History,
) {
  set_time_limit(3m)
  with_server(() => {
    root = sign_in("root")
    var admins: List<Person> = [root, join(root, "eve", "admin"), join(root, "fay", "admin")]
    var disabled = Set<Sender>(), joined = Set<Guest>()
    var unused = Map<Guest, Unused>(), ended = List<Text>()

    for event in history + [:accept(:gus), :accept(:hal)] {
      match event {
        :invite(sender, guest, as_admin) => {
          if disabled.has(sender) or joined.has(guest) { continue }
          (by, role) = (admins[Int(sender)], if as_admin { "admin" } else { "responder" })
          if sender != :root and unused.get(guest)?.as_admin == some(true) {
            expect by.invite(guest.name, role).status() == 403
            continue
          }

          unused[guest] = Unused { sender, as_admin, code: invite_and_read(by, guest.name, role) }
        }
        :disable(sender) => if sender != :root and disabled.add(sender) {
          expect root.disable(admins[Int(sender)].id) == 204
          for _, each in unused {
            if each.sender == sender { ended.push(each.code) }
          }

          unused.retain((_, each) => each.sender != sender)
        }
        :enable(sender) => if disabled.swap_remove(sender) {
          expect root.enable(admins[Int(sender)].id) == 204
          admins[Int(sender)] = sign_in(sender.name)
        }
        :forget(guest) => if not joined.has(guest) {
          move_clock(11m)
          since = checkpoint()
          forget_password(guest.name)
          if edit unused.get(guest) is some(each) {
            each.code = mailed_code(since, guest.name)
          } else {
            expect consistently(2s, () => since.outgoing_calls("MAIL").is_empty())
          }
        }
        :accept(guest) => if unused.swap_remove(guest) is some(each) {
          expect choose_password(each.code, password_of(guest.name)).status() == 204
          _ = joined.add(guest)
        }
      }

      for code in ended { expect is_bad_code(code) }
    }

    for guest in joined {
      expect try_login(guest.name, password_of(guest.name)).status() == 200
    }
  })
}

test "an invitation that's sent or used as its sender is disabled comes wholly before or after" {
  set_time_limit(3m)
  with_server(() => {
    root = sign_in("root")
    eve = join(root, "eve", "admin")
    (code, since) = (invite_and_read(eve, "gus", "admin"), checkpoint())
    statuses = simulate(only: [], () => tasks.map_index(3, i => match i {
      0 => root.disable(eve.id)
      1 => eve.invite("hal", "admin").status()
      else => choose_password(code, password_of("gus")).status()
    }))

    expect statuses is [204, 201 | 401, 204 | 403]
    expect try_login("gus", password_of("gus")).status()
      == if statuses[2] == 204 { 200 } else { 401 }
    wait(2s)
    expect since.outgoing_calls("MAIL").is_empty() or is_bad_code(mailed_code(since, "hal"))
  })
}

test "an invitation to someone who's disabled ends with its sender too, and any admin can send another" {
  with_server(() => {
    root = sign_in("root")
    (eve, fay) = (join(root, "eve", "admin"), join(root, "fay", "admin"))
    gus = eve.invite("gus", "admin").text_at("id")
    expect root.disable(gus) == 204 and root.disable(eve.id) == 204
    expect root.enable(gus) == 404 and not root.client.get("/members").contains("gus@")
    _ = join(fay, "gus")
  })
}

// ## Replacing the first admin

fn start_with_admin(name: Str) {
  start(["ADMIN_EMAIL={email_of(name)}", "ADMIN_PASSWORD={password_of(name)}"])
}

// ADMIN_EMAIL has added Ray, and later Sue.
fn expect_sue_to_replace_ray() {
  (ray, sue) = (sign_in("ray"), sign_in("sue"))
  eve = join(ray, "eve", "admin")
  code = invite_and_read(ray, "gus", "admin")
  ray.put_on_call("db", ray)
  run = ray.schedule([destructive("drop", 1h)])
  for (by, whom) in [(ray, sue), (ray, ray), (sue, sue), (eve, ray), (eve, sue)] {
    expect by.disable(whom.id) == 403
  }

  expect sue.disable(ray.id) == 204
  expect ray.client.get("/members").status() == 401 and is_bad_code(code)
  expect sue.client.get("/systems/db/on-call").int_at("items.size") == 0
  expect sue.client.get("/executions/{run.id}").text_at("state") == "canceled"
  expect try_login("ray", password_of("ray")).status() == 403
  start_with_admin("ray")
  expect try_login("ray", password_of("ray")).status() == 403

  expect eve.enable(ray.id) == 403 and sue.enable(ray.id) == 204
  expect sign_in("ray").disable(sue.id) == 403
}

test "an admin from a new ADMIN_EMAIL can disable and enable the one before" {
  with_server(() => {
    for name in ["ray", "sue"] { start_with_admin(name) }
    expect_sue_to_replace_ray()
  })
}

test "the admins whom ADMIN_EMAIL added before an upgrade keep their order" {
  // An id begins with when it was made. Sue's row is first, as if Ray's had been changed since.
  inserts: [Sql] = [
    """
      insert into st_member (id, name, login_name, confirmed_name, role, stamp)
      select 'm' || rpad(made, 32, '0'), email, email, email, 3, ''
      from (values ('0602', 'sue@example.com'), ('0601', 'ray@example.com')) added (made, email)
      """,
    "insert into person (id, email) select id, name from st_member",
  ]
  with_upgrade_from(:without_admin_ranks, inserts, () => {
    for name in ["ray", "sue"] {
      since = checkpoint()
      forget_password(name)
      expect choose_password(mailed_code(since, name), password_of(name)).status() == 204
    }

    expect_sue_to_replace_ray()
    (sue, root) = (sign_in("sue"), sign_in("root"))  // The upgrade's own start added him.
    expect sue.disable(root.id) == 403 and root.disable(sue.id) == 204
  })
}

type Admin = root | ray | sue | tom
type Starts = List<Admin> where 2 <= it.size <= 5

// The test keeps its own account of the order in which the admins were added.
test "after any starts, an admin can disable and enable just the invited and those added earlier" (
  starts: Starts,
) {
  set_time_limit(3m)
  with_server(() => {
    root = sign_in("root")
    var in_order: List<Person> = [join(root, "eve", "admin"), root]
    for admin in starts {
      start_with_admin(admin.name)
      if not in_order.any(each => each.name == admin.name) { in_order.push(sign_in(admin.name)) }
    }

    // Being disabled ends a session, but each has had their turn by then.
    for place, by in in_order {
      for other_place, whom in in_order {
        status = if other_place < place { 204 } else { 403 }
        expect by.disable(whom.id) == status and by.enable(whom.id) == status
      }
    }
  })
}

test "of two admins who are added at the same time, one outranks the other" {
  with_server(() => {
    send_sigterm()
    for (name, port) in [("ray", 8090), ("sue", 9000)] {
      _ = start_command(
        "ADMIN_EMAIL={email_of(name)} 'ADMIN_PASSWORD={password_of(name)}' PORT={port}"
      )
    }

    wait(3s)
    (ray, sue) = (sign_in("ray"), sign_in("sue"))
    expect [ray.enable(sue.id), sue.enable(ray.id)].sorted() == [204, 403]
  })
}

test "a start outlasts a connection that's dropped at any point" {
  set_time_limit(2m)
  with_server(() => {
    send_sigterm()
    for ms in 0..250 by 4 {
      server = start_command("")
      wait(1ms * ms)
      set_peer("sql", :down, optional: true)
      wait(10ms)
      set_peer("sql", :ok)
      expect becomes_true(10s, () => anonymous().get("/healthz").end is :status(200))
      server.signal(:term)
      expect server.wait_for_exit(30s) == some(0)
    }
  })
}
