// These send the database writes that no route should be able to make.
import sql
import server/scenarios { kill, wait }
import server/test_db
import ./scene { destructive, ordinary, team, with_server }

with scenarios

fn is_refused(statement: Sql) -> Bool {
  with db.Pool = db.new_pool(), db.Db = test_db.of_scene() {
    _ = db.execute(db.unchecked(statement)) catch _ { return true }
    false
  }
}

const start_first: Sql = "update step set state = 'running', started_at = now() where id = 1"

test "the database refuses to start a step early, over an objection, or twice" {
  with_server(() => {
    t = team()
    run = t.olga.schedule([destructive("drop", 30s)])
    wait(5s)
    _ = t.ann.object(run.step(0))
    kill()

    wait(30s)
    expect is_refused(start_first)
    expect not is_refused("update objection set closed_at = now(), closed_by = author_id")
    expect is_refused(
      "update step set state = 'running', started_at = now() - interval '10 seconds' where id = 1"
    )
    expect not is_refused("insert into shift (system, member_id) values ('db', {t.cy.id})")
    expect is_refused(start_first)
    expect not is_refused("delete from shift where member_id = {t.cy.id}")
    expect not is_refused(start_first)
    expect is_refused("update step set state = 'waiting'")
  })
}

test "the database refuses to start a step out of turn, or with nobody on call" {
  with_server(() => {
    t = team()
    _ = t.olga.schedule([destructive("drop", 1s), ordinary("check")], Clock.now() + 1h)
    expect not is_refused("delete from shift")
    expect is_refused(start_first)
    expect is_refused("update step set state = 'running', started_at = now() where id = 2")
  })
}

test "the database refuses to have anyone else close an objection" {
  with_server(() => {
    t = team()
    _ = t.ann.object(t.olga.schedule([destructive("drop", 1h)]).step(0))
    expect is_refused("update objection set closed_at = now(), closed_by = {t.olga.id}")
    expect is_refused(
      "update objection set closed_at = now(), closed_by = {t.ann.id}, answer = 'ok'"
    )
    expect not is_refused(
      "update objection set closed_at = now(), closed_by = {t.olga.id}, answer = 'ok'"
    )
  })
}
