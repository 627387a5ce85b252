// A step of an execution, and the states that it goes through. It only goes back to an earlier
// one when it's resumed, or after a miss, which is a try whose request never left for the runner.
import error
import json { Json }
import sql { Row }
import server/db { Tx }
import server/row
import ./access
import ./alerts

pub type State =
  | pending  // Its turn hasn't come.
  | waiting  // Notice is being given, or it's between tries.
  | running  // A try is under way.
  | unknown  // It may or may not have run, and a person has to say how it ended.
  | succeeded
  | failed
  | canceled

pub State is Json
pub State is Row

// A destructive step is one that has `notice_seconds`. Each resume begins a new `round`, and only
// that round's notices count.
pub data Step is Row {
  id: Int,
  execution_id: Int,
  number: Int,
  name: Text,
  command: Text,
  notice_seconds: Int?,
  systems: List<Text>,
  state: State,
  started_at: Moment?,
  ended_at: Moment?,
  round: Int = 0,
}

pub Step is Json { skip round }

pub fn Step.period(self) -> Duration {
  Duration.from_seconds(@notice_seconds else panic("only a destructive step has a period"))
}

pub fn find(edit tx: Tx, id: Int) -> Step { error.found(tx.find<Step>(access.steps(), id)) }

// Every time that the gate compares is from the database's clock, so the servers' needn't agree.
pub fn now(edit tx: Tx) -> Moment { row.required(tx.one<Moment>("select now()")) }

pub type Outcome = succeeded | failed | unknown

// Has the step wait for something other than the runner, so its misses are counted afresh. If
// there's no time to look at it again, only a change wakes it.
pub fn wait(edit tx: Tx, step: Step, look_again_at: Moment?) {
  tx.must_change("""
    update {access.steps_to_advance()}
    set state = 'waiting', due_at = {look_again_at}, misses = 0, first_missed_at = null
    where id = {step.id}
    """)
}

pub fn wait_for_runner(edit tx: Tx, step: Step, try_again_at: Moment) {
  tx.must_change(
    "update {access.steps_to_advance()} set due_at = {try_again_at} where id = {step.id}"
  )
}

pub fn has_missed(edit tx: Tx, step: Step) -> Bool {
  row.required(tx.one<Bool>("select misses > 0 from {access.steps()} where id = {step.id}"))
}

// Has the scheduler look at a step again, if it's waiting. Every change to what holds a step calls
// this or one of the next two. They also lock it, so the change comes either before it starts or
// after.
pub fn wake(edit tx: Tx, id: Int) {
  tx.execute(
    "update {access.steps_to_advance()} set due_at = now() where id = {id} and state = 'waiting'"
  )
}

// The scheduler counts a step's misses afresh when it finds it held. This is for an objection,
// which may be closed before the scheduler has seen it.
pub fn wake_and_reset_misses(edit tx: Tx, id: Int) {
  tx.execute("""
    update {access.steps_to_advance()} set due_at = now(), misses = 0, first_missed_at = null
    where id = {id} and state = 'waiting'
    """)
}

// Wakes the steps that are waiting on a system's staff, and returns their ids.
pub fn wake_for_system(edit tx: Tx, system: Str) -> List<Int> {
  tx.execute_all<Int>("""
    update {access.steps_to_advance()} set due_at = now()
    where state = 'waiting' and {system} = any(systems) returning id
    """)
}

// The step stays due, so that it's found again if the server dies while it runs.
pub fn start(edit tx: Tx, step: Step) {
  tx.must_change("""
    update {access.steps_to_advance()} set state = 'running', started_at = now()
    where id = {step.id}
    """)
  tx.log_after_commit("step {step.id} of execution {step.execution_id} started")
}

// A step's misses since anything else held it. `first_missed_at` is when the first one's try began.
pub data Missed is Row { misses: Int, first_missed_at: Moment, is_called_off: Bool }

// Undoes `start`, after a miss.
pub fn take_back(edit tx: Tx, step: Step) -> Missed {
  tx.log_after_commit("step {step.id} of execution {step.execution_id} didn't reach the runner")
  row.required(tx.execute_one<Missed>("""
    update {access.steps_to_advance()}
    set state = 'waiting', started_at = null, misses = misses + 1,
      first_missed_at = coalesce(first_missed_at, started_at, now())
    where id = {step.id} and state = 'running'
    returning misses, first_missed_at, is_called_off
    """))
}

// `by` is the member who found out how it ended, if it took one.
pub fn end(edit tx: Tx, step: Step, outcome: Outcome, by: Str? = none) {
  // Only a success lets the execution go on, and only a failure ends it.
  claim if outcome == :succeeded {
    make_next_due(_, step) called
  } else {
    make_next_due never called
  }

  claim if outcome != :failed { cancel_or_call_off never called }
  claim if succeeds and outcome == :failed {
    any cancel_or_call_off(_, ids) returned _ { ids == [step.execution_id] }
  }

  claim before set_ended(_, ended, state) { ended == step and state.name == outcome.name }
  claim set_ended called

  // Its owner is told of any other outcome, and never of one that it didn't have.
  claim if succeeds and outcome != :succeeded { alerts.queue called }
  claim before alerts.queue(_, kind, step_id, cause, _) {
    kind.name == outcome.name and step_id == step.id and cause == by
  }

  set_ended(edit tx, step, match outcome {
    :succeeded => :succeeded
    :failed => :failed
    :unknown => :unknown
  })

  match outcome {
    :succeeded => make_next_due(edit tx, step)
    :failed => {
      _ = cancel_or_call_off(edit tx, [step.execution_id])
      alerts.queue(edit tx, :failed, step.id, by)
    }
    :unknown => alerts.queue(edit tx, :unknown, step.id, by)
  }
}

fn set_ended(edit tx: Tx, step: Step, state: State) {
  tx.must_change("""
    update {access.steps_to_advance()} set state = {state}, due_at = null, ended_at = now()
    where id = {step.id}
    """)
  tx.log_after_commit("step {step.id} of execution {step.execution_id} ended: {state}")
}

fn make_next_due(edit tx: Tx, step: Step) {
  tx.execute("""
    update {access.steps_to_advance()} set due_at = now()
    where execution_id = {step.execution_id} and number = {step.number + 1} and state = 'pending'
    """)
}

// Returns how many steps it changed. One whose try is under way is called off, which leaves that
// try to end, and makes it the last.
pub fn cancel_or_call_off(edit tx: Tx, execution_ids: [Int]) -> Int {
  called_off = tx.execute_and_count("""
    update {access.steps_to_advance()} set is_called_off = true
    where execution_id = any({execution_ids}) and state = 'running' and not is_called_off
    """)
  canceled = tx.execute_and_count("""
    update {access.steps_to_advance()} set state = 'canceled', due_at = null, ended_at = now()
    where execution_id = any({execution_ids}) and state in ('pending', 'waiting')
    """)
  called_off + canceled
}

// Undoes `cancel_or_call_off`, and returns the ids of the steps that were canceled. A try that was
// called off gets a new round too, so that its step gives notice afresh if it's a miss.
pub fn resume(edit tx: Tx, execution_id: Int) -> List<Int> {
  tx.execute("""
    update {access.steps_to_advance()}
    set round = round + 1, misses = 0, first_missed_at = null, is_called_off = false
    where execution_id = {execution_id} and state = 'running' and is_called_off
    """)
  tx.execute_all<Int>("""
    update {access.steps_to_advance()}
    set state = 'pending', ended_at = null, round = round + 1,
      misses = 0, first_missed_at = null, is_called_off = false
    where execution_id = {execution_id} and state = 'canceled' returning id
    """)
}
