// A step of an execution, and the states that it goes through. It never goes back to an earlier
// one.
import json { Json }
import sql { Row }
import server/db { Tx }
import ./access

pub type State =
  | pending  // Its turn hasn't come.
  | waiting  // It's destructive, and notice is being given.
  | running
  | unknown  // It may or may not have run, and a person has to say how it ended.
  | succeeded
  | failed
  | canceled

pub State is Json
pub State is Row

// A destructive step is one that has `notice_seconds`.
pub data Step is Json, Row {
  id: Int,
  execution_id: Int,
  number: Int,
  name: Text,
  command: Text,
  notice_seconds: Int?,
  systems: List<Text>,
  state: State,
  started_at: Moment?,
  ended_at: Moment?,
}

// Returns how many were canceled. A step that has started is left to end.
pub fn cancel_unstarted(edit tx: Tx, execution_id: Int) -> Int {
  tx.execute_and_count("""
    update {access.steps_to_advance()} set state = 'canceled', due_at = null, ended_at = now()
    where execution_id = {execution_id} and state in ('pending', 'waiting')
    """)
}
