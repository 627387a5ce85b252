// These send the database writes that no route should be able to make.
import sql
import server/scenarios { kill, set_peer, wait }
import server/test_db
import ./scene { destructive, ordinary, team, with_server }

with scenarios

// Returns "saved", or the name of the rule that refused the statement.
fn verdict(statement: Sql) -> Text {
  with db.Pool = db.new_pool(), db.Db = test_db.of_scene() {
    _ = db.execute(db.unchecked(statement)) catch e {
      return copy "{e}".trim_prefix("it broke the rule ")
    }

    "saved"
  }
}

const start_first: Sql = "update step set state = 'running', started_at = now() where id = 1"

test "the database refuses to start a step early, over an objection, or twice" {
  with_server(() => {
    t = team()
    run = t.olga.schedule([destructive("drop", 30s)])
    wait(5s)
    _ = t.ann.object(run.step(0))
    kill()

    wait(30s)
    expect verdict(start_first) == "step_starts_unopposed"
    expect verdict("update objection set closed_at = now(), closed_by = author_id") == "saved"
    expect verdict(
      "update step set state = 'running', started_at = now() - interval '10 seconds' where id = 1"
    ) == "step_starts_after_notice"
    expect verdict("insert into shift (system, member_id) values ('db', {t.cy.id})") == "saved"
    expect verdict(start_first) == "step_starts_after_notice"
    expect verdict("delete from shift where member_id = {t.cy.id}") == "saved"
    expect verdict(start_first) == "saved"
    expect verdict("update step set state = 'waiting'") == "step_only_moves_forward"
  })
}

test "the database refuses to start a step out of turn, or with nobody on call" {
  with_server(() => {
    t = team()
    _ = t.olga.schedule([destructive("drop", 1s), ordinary("check")], Clock.now() + 1h)
    expect verdict("delete from shift") == "saved"
    expect verdict(start_first) == "step_starts_after_notice"
    expect verdict("update step set state = 'running', started_at = now() where id = 2")
      == "step_starts_in_turn"
  })
}

test "the database refuses to start a step while any one of its systems has nobody on call" {
  with_server(() => {
    t = team()
    t.root.put_on_call("cache", t.cy)
    _ = t.olga.schedule([destructive("drop", 5s, ["db", "cache"])])
    wait(2s)
    t.root.take_off_call("cache", t.cy)
    wait(10s)
    expect verdict(start_first) == "step_starts_staffed"
  })
}

test "the database sees a period that was restarted by someone who has since gone off call" {
  is_mailed = each(true, false)
  with_server(() => {
    t = team()
    _ = t.olga.schedule([destructive("drop", 10s)])
    wait(8s)
    if not is_mailed { set_peer("smtp", :down) }
    t.root.put_on_call("db", t.cy)
    wait(1s)
    t.root.take_off_call("db", t.cy)
    kill()

    wait(8s)
    expect verdict(start_first) == "step_starts_after_last_notice"
    wait(2s)
    expect verdict(start_first) == "saved"
  })
}

test "the database goes by its own clock, and not by the time that a start claims" {
  with_server(() => {
    _ = team().olga.schedule([destructive("drop", 10s)])
    wait(2s)
    kill()
    expect verdict("update step set state = 'running', started_at = now() + interval '1 hour'")
      == "step_start_is_dated_now"

    wait(10s)
    expect verdict("update step set state = 'running', started_at = now() - interval '1 second'")
      == "step_start_is_dated_now"
    expect verdict(start_first) == "saved"
    expect verdict("update step set started_at = started_at + interval '1 hour'")
      == "step_start_is_dated_now"
  })
}

test "the database refuses to have anyone else close an objection" {
  with_server(() => {
    t = team()
    _ = t.ann.object(t.olga.schedule([destructive("drop", 1h)]).step(0))
    expect verdict("update objection set closed_at = now(), closed_by = {t.olga.id}")
      == "objection_closed_by_author_or_owner"
    expect verdict("update objection set closed_at = now(), closed_by = {t.ann.id}, answer = 'ok'")
      == "objection_closed_by_author_or_owner"
    expect verdict("update objection set closed_at = now(), closed_by = {t.olga.id}, answer = 'ok'")
      == "saved"
  })
}
