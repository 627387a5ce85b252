// A backup doesn't have what happened after it, so none of its steps can be trusted to run. In
// most of these tests, the backup is the database as it was when the server was killed.
import sql
import server/scenarios { checkpoint, consistently, kill, set_peer, start, wait }
import server/test_db
import ./old_builds { team_rows, with_upgrade_from }
import ./polls { lull_offset, next_poll, wait_until }
import ./scene {
  Run, commands_run, destructive, mails_to, ordinary, password_of, run_sql, set_mailbox, settle,
  sign_in, subjects, team, try_login, with_server,
}

with scenarios

const stopped_at = "A restore stopped an execution at this step: "

fn mark_as_copy() { expect run_sql("update st_origin set is_copy = true") == 1 }

test "the first start on a marked backup stops all of its steps, and later starts stop none" {
  with_server(() => {
    root = sign_in("root")
    root.put_on_call("db", root)
    set_peer("runner", :slow(1m))
    runs = [
      root.schedule([ordinary("running")]),
      root.schedule([destructive("waiting", 5s)]),
      root.schedule([ordinary("scheduled")], Clock.now() + 1m),
    ]
    wait(4s)
    kill()
    mark_as_copy()
    set_peer("runner", :ok)
    since = checkpoint()
    start([])

    owner = sign_in("root")  // The mark ends the backup's sessions.
    expect runs.map(run => Run { ..run, owner }.states()) == ["unknown", "canceled", "canceled"]
    wait(90s)
    expect since.outgoing_calls("").map(call => call.header("subject")).sorted()
      == ["running", "scheduled", "waiting"].map(name => "{stopped_at}{name}")

    later = owner.schedule([ordinary("later")], Clock.now() + 10s)
    start([])
    expect later.reaches("succeeded", within: 15s) and commands_run(since) == "later"
    expect since.outgoing_calls("MAIL").size == 3
  })
}

test "a marked backup's unsent mails are dropped, and each stopped execution's owner gets one" {
  with_server(() => {
    t = team()
    expect t.olga.schedule([ordinary("done")]).reaches("succeeded")
    set_mailbox(t.olga, :status(451))
    set_peer("runner", :slow(1m))
    opposed = t.olga.schedule([destructive("a", 1h), ordinary("b"), ordinary("c")])
    _ = t.ann.object(opposed.step(0))
    running = t.olga.schedule([ordinary("d")]).step(0)
    wait(2s)
    kill()
    mark_as_copy()
    set_mailbox(t.olga, :ok)
    since = checkpoint()
    start([])
    wait(1m)

    expect subjects(since, t.olga).sorted() == ["{stopped_at}a", "{stopped_at}d"]
    expect sign_in("olga").inbox() == "outcome {running.trim_prefix("/steps/")}"
    for mail in mails_to(since, t.olga) {
      expect mail.contains("{running}/outcome") == mail.contains(`"d"`)
    }
  })
}

// Copies each table into another schema.
fn take_backup() {
  _ = run_sql("""
    do $$ declare name text; begin
      create schema backup;
      for name in select tablename from pg_tables where schemaname = current_schema() loop
        execute format('create table backup.%1$I as table %1$I', name);
      end loop;
    end $$
    """)
}

// One statement puts all the rows back, so that the foreign keys don't need them in order.
fn restore_backup() {
  _ = run_sql("""
    do $$ declare
      names text[] := array(select tablename from pg_tables where schemaname = 'backup');
    begin
      execute (select string_agg(format('alter table %I disable trigger user', name), '; ') from unnest(names) name);
      execute 'truncate ' || array_to_string(names, ', ');
      execute (
        select 'with ' || string_agg(format('into_%1$s as (insert into %1$I table backup.%1$I)', name), ', ')
        from unnest(names) name) || ' select 1';
      execute (select string_agg(format('alter table %I enable trigger user', name), '; ') from unnest(names) name);
    end $$
    """)
}

test "someone who was disabled after a backup can sign in again, though their session has ended" {
  with_server(() => {
    t = team()
    take_backup()
    expect t.root.disable(t.bo.id) == 204 and try_login("bo", password_of("bo")).status() == 403
    kill()
    restore_backup()
    mark_as_copy()
    start([])
    expect t.bo.client.get("/members").status() == 401
    expect sign_in("bo").client.get("/systems/db/on-call").contains("bo@example.com")
  })
}

// Returns their ids, with spaces between them.
fn restored_executions() -> Text {
  rows = test_db.rows("select id::text from execution where is_restored order by id")
  rows.map(row => row[0] else panic("an id isn't null")).join(" ")
}

test "a marked backup's executions can't be resumed, even those that were canceled in it" {
  with_server(() => {
    root = sign_in("root")
    runs = List.filled_by(2, _ => root.schedule([ordinary("a")], Clock.now() + 1h))
    expect runs[0].cancel(root) == 204
    kill()
    mark_as_copy()
    start([])

    owner = sign_in("root")
    later = owner.schedule([ordinary("later")], Clock.now() + 1h)
    expect later.cancel(owner) == 204
    start([])
    expect restored_executions() == "1 2"
    expect (runs + [later]).map(run => run.resume(owner)) == ["restored", "restored", "resumed"]
  })
}

test "what's resumed on a server that was left running isn't run, and the next start cancels it" {
  with_server(() => {
    (root, since) = (sign_in("root"), checkpoint())
    run = root.schedule([ordinary("a")], Clock.now() + 2s)
    expect run.cancel(root) == 204
    mark_as_copy()
    expect run.resume(root) == "resumed"
    wait(10s)
    kill()
    start([])
    expect run.resume(sign_in("root")) == "restored"
    expect consistently(10s, () => commands_run(since) == "")
  })
}

// The three executions are canceled 30, 20 and 10 minutes before the inserts. What the older build
// knew of a restore comes with the second.
test "an upgrade records the executions that an earlier restore held, or may have" {
  (known, expected) = each(
    ("nothing", ""),
    ("restored_as_canceled", "1 2"),
    ("restored_as_unknown", "1 2"),
    ("no alerts yet", "1 2"),
  )
  inserts: [Sql] = [
    """
      insert into step (execution_id, number, name, command, systems)
      select id, 1, 'a', 'a', array[]::text[] from execution order by id
      """,
    "update step set state = 'canceled', ended_at = now() - (4 - id) * interval '10 minutes'",
    """
      update st_step set ran = now() - case when {known} = 'no alerts yet'
        then interval '15 minutes' else interval '1 day' end
      """,
    """
      insert into alert (step_id, kind, queued_at, due_at)
      select id, {known}, ended_at, null from step where id = 2 and {known} like 'restored%'
      """,
  ]
  with_upgrade_from(:without_resumes, team_rows(executions: 3) + inserts, () => {
    expect restored_executions() == expected
  })
}

type Peer = up | slow | down
type Seconds = Int where 0 <= it <= 8

data Backup {
  are_destructive: List<Bool>,
  starts_after: Seconds,
  taken_after: Seconds,
  runner: Peer,
  is_relay_down: Bool,
} where 1 <= are_destructive.size <= 4

// A copy that was left running comes upon the marked database before any start does.
test "no step of a marked backup is sent, whatever it was doing" (
  backup: Backup,
  is_left_running: Bool,
) {
  set_time_limit(3m)
  with_server(() => {
    root = sign_in("root")
    root.put_on_call("db", root)
    if backup.is_relay_down { set_peer("smtp", :down, optional: true) }
    if backup.runner != :up {
      set_peer("runner", if backup.runner == :slow { :slow(3s) } else { :down }, optional: true)
    }

    steps = backup.are_destructive.map(is_so => if is_so {
      destructive("drop", 2s)
    } else {
      ordinary("check")
    })

    scheduled = root.schedule(steps, Clock.now() + 500ms * backup.starts_after)

    // This is between two polls, so that no request is on its way.
    wait_until(next_poll() + lull_offset + 1s * backup.taken_after)
    if not is_left_running { kill() }
    mark_as_copy()
    marked = checkpoint()
    for peer in ["runner", "smtp"] { set_peer(peer, :ok, optional: true) }
    wait(10s)
    if is_left_running { kill() }
    is_stopped = not test_db.rows(
      "select 1 from step where state in ('pending', 'waiting', 'running')"
    ).is_empty()
    started = checkpoint()
    start([])

    // Saying that a step in doubt succeeded would otherwise make the next one due.
    run = Run { ..scheduled, owner: sign_in("root") }
    if run.states().words().list().find("unknown") is some(index) {
      expect settle(run.owner, run, index, true) == 204
    }

    expect run.resume(run.owner) is "restored" | "nothing_to_resume"
    wait(70s)
    expect commands_run(marked) == ""
    expect started.outgoing_calls("").size == if is_stopped { 1 } else { 0 }
    expect started.outgoing_calls("").all(call => call.header("subject").starts_with(stopped_at))
    expect run.states().words().all(state => state is "succeeded" | "canceled")
  })
}
