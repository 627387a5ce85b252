// An execution is one run of a runbook. It belongs to the operator who scheduled it.
import error
import format
import json { Json }
import sql { Row }
import server/db { Page, Tx }
import server/http { Created, MaybeStaff, SignedIn }
import server/owned
import server/row
import server/verbs { Verbs }
import ./access { Operator }
import ./added { Added }
import ./replies
import ./runbooks { Definition }
import ./steps { State, Step }

pub fn add_routes(edit router: http.Router<Text>) {
  router.read("GET /executions", list_executions)
  router.change("POST /executions", schedule)
  router.query("GET /executions/:id", show_execution)
  router.change("POST /executions/:id/cancel", cancel)
  router.change("POST /executions/:id/resume", resume)
  router.change("POST /steps/:id/outcome", settle)
}

// ## Scheduling

data NewExecution is Json { runbook_id: Int, start_at: Moment? }

data NewStep is Row {
  execution_id: Int,
  number: Int,
  name: Text,
  command: Text,
  notice_seconds: Int? = none,
  systems: List<Text> = [],
}

fn new_step(execution_id: Int, number: Int, definition: Definition) -> NewStep {
  claim (result.notice_seconds is none) == (definition is :ordinary(_))
  claim if definition is :destructive(step) {
    result.notice_seconds == some(step.notice_seconds) and result.systems == step.systems
  }

  match definition {
    :ordinary(step) => NewStep { execution_id, number, name: step.name, command: step.command }
    :destructive(step) => NewStep {
      execution_id,
      number,
      name: step.name,
      command: step.command,
      notice_seconds: step.notice_seconds,
      systems: step.systems,
    }
  }
}

fn schedule(operator: Operator, edit tx: Tx, new: NewExecution) -> Created<Added> {
  // The gate only holds a step that's saved as destructive, so each is saved as its runbook has it.
  claim before Tx.insert_all<access.Steps, sql.Everyone, NewStep>(_, _, saved) {
    any runbooks.find(_, asked) returned some(found) {
      asked == new.runbook_id
        and saved.size == found.steps.size
        and every i, each in saved { each == new_step(each.execution_id, i + 1, found.steps[i]) }
    }
  }

  runbook = runbooks.find(edit tx, new.runbook_id)
    else fail error.bad_request("No runbook has that id.", code: "unknown_runbook")

  added = row.required(tx.execute_one<Added>("""
    insert into {access.executions_for_operator(operator)} (runbook_id, owner_id, start_at)
    values ({runbook.id}, {operator.caller.id}, greatest({new.start_at}::timestamptz, now()))
    returning id
    """))

  var new_steps = List<NewStep>()
  for index, definition in runbook.steps {
    invariant new_steps.size == index

    new_steps.push(new_step(added.id, index + 1, definition))
  }

  _ = tx.insert_all(access.steps_to_advance(), new_steps)
  tx.must_change("""
    update {access.steps_to_advance()}
    set due_at = greatest({new.start_at}::timestamptz, now())
    where execution_id = {added.id} and number = 1
    """)

  Created(added)
}

// ## Canceling and resuming

fn cancel(user: MaybeStaff<Text>, edit tx: Tx, id: Int) {
  check_in_charge(edit tx, user, id)
  if steps.cancel_or_call_off(edit tx, [id]) == 0 {
    fail error.conflict("No step is left to start.", code: "nothing_to_cancel")
  }
}

pub fn cancel_all_of(edit tx: Tx, owner_id: Str) {
  ids = tx.all<Int>("select id from {access.executions()} where owner_id = {owner_id}")
  _ = steps.cancel_or_call_off(edit tx, ids)
}

fn resume(user: MaybeStaff<Text>, edit tx: Tx, id: Int) {
  // Nothing is brought back for a caller who isn't in charge, or where that isn't allowed.
  claim before steps.resume(_, resumed) {
    resumed == id
      and check_in_charge(_, user, id) returned _
      and any resume_facts_of(_, asked) returned found { asked == id and can_resume(found) }
  }

  // Otherwise it is, and a resume that's taken is whole.
  claim after resume_facts_of(_, _) returned found {
    if can_resume(found) { steps.resume(_, id) called }
  }

  claim if succeeds {
    carry_on(_, id) returned _ and any steps.resume(_, _) returned step_ids {
      drop_approvals(_, step_ids) returned _ and replies.queue_again(_, step_ids) returned _
    }
  }

  check_in_charge(edit tx, user, id)
  resume_facts_of(edit tx, id).check_can_resume()
  step_ids = steps.resume(edit tx, id)
  drop_approvals(edit tx, step_ids)
  replies.queue_again(edit tx, step_ids)
  carry_on(edit tx, id)
}

fn drop_approvals(edit tx: Tx, step_ids: [Int]) {
  tx.execute("delete from {access.approvals_to_drop()} where step_id = any({step_ids})")
}

// Makes the first step that hasn't succeeded due, if it's pending. If it's running or in doubt,
// its success makes the next one due.
fn carry_on(edit tx: Tx, id: Int) {
  tx.execute("""
    update {access.steps_to_advance()}
    set due_at = greatest((select start_at from {access.executions()} where execution.id = {id}), now())
    where execution_id = {id} and state = 'pending' and number = (
      select min(step.number) from {access.steps()}
      where step.execution_id = {id} and step.state <> 'succeeded')
    """)
}

// `states` are its steps'. It's called off if it was canceled during a try that's still under way.
data ResumeFacts is Row {
  states: List<State>,
  is_called_off: Bool,
  is_owner_disabled: Bool,
  is_restored: Bool,
}

fn resume_facts_of(edit tx: Tx, id: Int) -> ResumeFacts {
  row.required(tx.one<ResumeFacts>("""
    select array(select state from {access.steps()} where step.execution_id = {id}) as states,
      exists (
        select 1 from {access.steps()}
        where step.execution_id = {id} and step.state = 'running' and step.is_called_off) as is_called_off,
      person.is_disabled as is_owner_disabled, execution.is_restored
    from {access.executions()} join {access.people()} on person.id = execution.owner_id
    where execution.id = {id}
    """))
}

spec fn can_resume(facts: ResumeFacts) -> Bool {
  (facts.is_called_off or any state in facts.states { state == :canceled })
    and (every state in facts.states { state != :failed })
    and not facts.is_owner_disabled
    and not facts.is_restored
}

fn ResumeFacts.check_can_resume(self) {
  claim succeeds == can_resume(self)

  // The harms: a backup's step may be run twice, or nobody could answer an objection.
  claim if @is_restored or @is_owner_disabled { fails }

  if not @is_called_off and not @states.has(:canceled) {
    fail error.conflict("No step of that execution is canceled.", code: "nothing_to_resume")
  }

  if @is_owner_disabled {
    fail error.conflict("That execution's owner is disabled.", code: "owner_disabled")
  }

  if @is_restored {
    fail error.conflict(
      "That execution may be from a restored backup, so its steps may have been run since.",
      code: "restored",
    )
  }

  if @states.has(:failed) {
    fail error.conflict(
      "A step of that execution failed, so no later one can run.",
      code: "step_failed",
    )
  }
}

// ## Settling

data Finding is Json { succeeded: Bool }

// Records how a step ended, once a person has found that out.
fn settle(user: MaybeStaff<Text>, edit tx: Tx, id: Int, finding: Finding) {
  claim before steps.end(_, ended, outcome, _) {
    ended.state == :unknown and outcome == if finding.succeeded { :succeeded } else { :failed }
  }

  step = steps.find(edit tx, id)
  check_in_charge(edit tx, user, step.execution_id)
  if step.state != :unknown {
    fail error.conflict("That step's outcome isn't in doubt.", code: "not_unknown")
  }

  steps.end(edit tx, step, if finding.succeeded { :succeeded } else { :failed }, user.caller.id)
}

fn check_in_charge(edit tx: Tx, user: MaybeStaff<Text>, execution_id: Int) {
  owner_id = owner_of(edit tx, execution_id)
  if user.staff is none and owner_id != user.caller.id {
    fail error.forbidden("Only the execution's owner or an admin can do that.")
  }
}

pub fn owner_of(edit tx: Tx, execution_id: Int) -> Text {
  error.found(tx.one<Text>("select owner_id from {access.executions()} where id = {execution_id}"))
}

// ## Showing

data Summary is Json, Row {
  id: Int,
  runbook_id: Int,
  owner_id: Text,
  start_at: Moment,
  state: State,
}

// An execution's state is that of its first step that hasn't succeeded, if it has one.
fn summaries() -> sql.Rows<Summary> {
  """
    select id, runbook_id, owner_id, start_at, coalesce(
      (select step.state from {access.steps()}
       where step.execution_id = execution.id and step.state <> 'succeeded'
       order by step.number limit 1),
      'succeeded') as state
    from {access.executions()}
    """
}

fn list_executions(_: SignedIn<Text>, paging: owned.Wanted<100>) -> Page<Summary> {
  db.page<Summary>(summaries(), "id desc", paging.page())
}

data Execution is Json { summary: format.Flat<Summary>, steps: List<Step> }

fn show_execution(_: SignedIn<Text>, edit tx: Tx, id: Int) -> Execution {
  summary = error.found(tx.find<Summary>(summaries(), id))
  found = tx.all<Step>("select * from {access.steps()} where execution_id = {id} order by number")
  Execution { summary: format.Flat(summary), steps: found }
}
