// All that a restore does. A backup's steps may have been run, canceled or objected to since it was
// taken, so none of them may start.
//
// These run at the first start on a backup that's marked as a copy, after the migrations and before
// any other work. They run in one transaction, in the order of database.stet's list, which has to
// be the order here. The server library also ends the backup's sessions and codes then. Until that
// start, `rules.step_never_starts_in_a_copy` stops a server that was left running.
import server/db

// This comes first, or it would drop the next one's alerts. Unsent notices and answers need no
// statement, since their senders drop those of a step that has ended.
pub const drop_unsent_alerts: db.Step =
  db.clear_in_copies("update alert set due_at = null where due_at is not null")

// Each execution that's about to be stopped gets one alert, about its first step that hasn't
// succeeded. This goes by the backup's states, so it comes before the next two.
pub const alert_owners: db.Step = db.clear_in_copies("""
  insert into alert (step_id, kind)
  select distinct on (execution_id) id,
    case when state in ('running', 'unknown') then 'restored_as_unknown' else 'restored_as_canceled' end
  from step
  where state <> 'succeeded' and execution_id in (
    select execution_id from step where state in ('pending', 'waiting', 'running'))
  order by execution_id, number
  """)

pub const cancel_unstarted_steps: db.Step = db.clear_in_copies("""
  update step set state = 'canceled', due_at = null, ended_at = now()
  where state in ('pending', 'waiting')
  """)

pub const put_running_steps_in_doubt: db.Step = db.clear_in_copies(
  "update step set state = 'unknown', due_at = null, ended_at = now() where state = 'running'"
)

// This keeps them from being resumed. It finds them by their canceled steps, so it has to come
// after `cancel_unstarted_steps`.
pub const mark_executions_restored: db.Step = db.clear_in_copies("""
  update execution set is_restored = true
  where not is_restored and id in (select execution_id from step where state = 'canceled')
  """)
