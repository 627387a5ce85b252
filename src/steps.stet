// A step of an execution, and the states that it goes through. It never goes back to an earlier
// one.
import error
import json { Json }
import sql { Row }
import server/db { Tx }
import server/row
import ./access

pub type State =
  | pending  // Its turn hasn't come.
  | waiting  // It's destructive, and notice is being given.
  | running
  | unknown  // It may or may not have run, and a person has to say how it ended.
  | succeeded
  | failed
  | canceled

pub State is Json
pub State is Row

// A destructive step is one that has `notice_seconds`.
pub data Step is Json, Row {
  id: Int,
  execution_id: Int,
  number: Int,
  name: Text,
  command: Text,
  notice_seconds: Int?,
  systems: List<Text>,
  state: State,
  started_at: Moment?,
  ended_at: Moment?,
}

pub fn find(edit tx: Tx, id: Int) -> Step { error.found(tx.find<Step>(access.steps(), id)) }

// Every time that the gate compares is from the database's clock, so the servers' needn't agree.
pub fn now(edit tx: Tx) -> Moment { row.required(tx.one<Moment>("select now()")) }

pub type Outcome = succeeded | failed | unknown

// Has the step wait for its notice. If there's no time to look at it again, only a change wakes it.
pub fn wait(edit tx: Tx, step: Step, look_again_at: Moment?) {
  tx.must_change("""
    update {access.steps_to_advance()} set state = 'waiting', due_at = {look_again_at}
    where id = {step.id}
    """)
}

// Has the scheduler look at a step again, if it's waiting. Every change to what holds a step calls
// this or `wake_for_system`. They also lock it, so the change comes either before it starts or
// after.
pub fn wake(edit tx: Tx, id: Int) {
  tx.execute(
    "update {access.steps_to_advance()} set due_at = now() where id = {id} and state = 'waiting'"
  )
}

// Wakes the steps that are waiting on a system's staff, and returns their ids.
pub fn wake_for_system(edit tx: Tx, system: Str) -> List<Int> {
  tx.execute_all<Int>("""
    update {access.steps_to_advance()} set due_at = now()
    where state = 'waiting' and {system} = any(systems) returning id
    """)
}

// The step stays due, so that it's found again if the server dies while it runs.
pub fn start(edit tx: Tx, step: Step) {
  tx.must_change("""
    update {access.steps_to_advance()} set state = 'running', started_at = now()
    where id = {step.id}
    """)
  tx.log_after_commit("step {step.id} of execution {step.execution_id} started")
}

pub fn end(edit tx: Tx, step: Step, outcome: Outcome) {
  // Only a success lets the execution go on, and only a failure ends it.
  claim if outcome == :succeeded {
    make_next_due(_, step) called
  } else {
    make_next_due never called
  }

  claim if outcome != :failed { cancel_unstarted never called }
  claim if succeeds and outcome == :failed {
    any cancel_unstarted(_, ids) returned _ { ids == [step.execution_id] }
  }

  claim before set_ended(_, ended, state) { ended == step and state.name == outcome.name }
  claim set_ended called

  set_ended(edit tx, step, match outcome {
    :succeeded => :succeeded
    :failed => :failed
    :unknown => :unknown
  })

  match outcome {
    :succeeded => make_next_due(edit tx, step)
    :failed => _ = cancel_unstarted(edit tx, [step.execution_id])
    :unknown => {}
  }
}

fn set_ended(edit tx: Tx, step: Step, state: State) {
  tx.must_change("""
    update {access.steps_to_advance()} set state = {state}, due_at = null, ended_at = now()
    where id = {step.id}
    """)
  tx.log_after_commit("step {step.id} of execution {step.execution_id} ended: {state}")
}

fn make_next_due(edit tx: Tx, step: Step) {
  tx.execute("""
    update {access.steps_to_advance()} set due_at = now()
    where execution_id = {step.execution_id} and number = {step.number + 1} and state = 'pending'
    """)
}

// Returns how many were canceled. A step that has started is left to end.
pub fn cancel_unstarted(edit tx: Tx, execution_ids: [Int]) -> Int {
  tx.execute_and_count("""
    update {access.steps_to_advance()} set state = 'canceled', due_at = null, ended_at = now()
    where execution_id = any({execution_ids}) and state in ('pending', 'waiting')
    """)
}
