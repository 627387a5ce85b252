// An outage is a stretch in which no copy is running with its database, so that nobody can object.
// The copies share one heartbeat, and each long gap in it is kept as an outage.
import sql
import tasks
import server/db { Tx }
import ./access
import ./gate { Outage }

const longest_ignored_gap = 30s

// A gap outlasts its outage by up to a pause before it, and a failed beat and a pause after it.
// That has to be under 15 seconds.
const pause = 2s
const pause_after_failure = 500ms
const beat_timeout = 5s

// Runs until the server stops. It handles its own failures, since the library would wait up to a
// minute to start it again.
pub fn keep_beating() {
  var is_failing = false
  loop {
    is_failing = {
      tasks.limit_waits(beat_timeout, () => db.transaction(beat))
      false
    } catch e {
      if not is_failing and not tasks.is_canceled() { Log.line("couldn't save a heartbeat: {e}") }
      true
    }

    if tasks.sleep(if is_failing { pause_after_failure } else { pause }) is not :woke { return }
  }
}

fn beat(edit tx: Tx) {
  tx.execute("""
    insert into {access.outages_to_record()} (began_at, ended_at)
    select began_at, ended_at from {unrecorded()} gap
    """)
  tx.must_change("update {access.heartbeat_to_record()} set seen_at = now()")
}

// The outage that has just ended, if no beat has recorded it yet.
fn unrecorded() -> sql.Rows<Outage> {
  """
    select seen_at as began_at, now() as ended_at from {access.heartbeat()}
    where now() - seen_at > {longest_ignored_gap}
    """
}

// Returns the outages that ended after this time, in order. Any that overlap, as they may if the
// database's clock was set back, are joined.
pub fn since(edit tx: Tx, time: Moment) -> List<Outage> {
  tx.all<Outage>("""
    select lower(span) as began_at, upper(span) as ended_at from unnest((
      select range_agg(tstzrange(began_at, ended_at)) from (
        select began_at, ended_at from {access.outages()}
        union all select began_at, ended_at from {unrecorded()} gap) known
      where ended_at > {time})) span
    order by span
    """)
}
