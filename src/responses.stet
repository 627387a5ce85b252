// How on-call staff respond to a destructive step, and how an objection is closed.
import error
import json { Json }
import sql { Row }
import unicode
import server/db { Page, Tx }
import server/http { Created, SignedIn }
import server/owned
import server/row
import server/verbs { Verbs }
import ./access
import ./added { Added }
import ./alerts
import ./executions
import ./replies
import ./steps { Step }

pub fn add_routes(edit router: http.Router<Text>) {
  router.change("PUT /steps/:id/approval", approve)
  router.query("GET /steps/:id/objections", list_objections)
  router.change("POST /steps/:id/objections", object)
  router.change("POST /objections/:id/withdraw", withdraw)
  router.change("POST /objections/:id/answer", answer)
}

type Remark = Text
  where it.char_count() <= 4_000 and not unicode.trim(it).is_empty(),
    "must be 1 to 4000 characters, and not blank"

// Someone who was sent notice or an answer may respond even once they're off call, since the mail
// said so.
fn check_may_respond(edit tx: Tx, member: SignedIn<Text>, step: Step) {
  if step.notice_seconds is none {
    fail error.conflict("That step isn't destructive.", code: "not_destructive")
  }

  is_concerned = row.required(tx.one<Bool>("""
    select exists (
      select 1 from {access.shifts()}
      where member_id = {member.id} and system = any({step.systems}::text[]))
    or exists (select 1 from {access.notices()} where member_id = {member.id} and step_id = {step.id})
    or exists (select 1 from {access.replies()} where member_id = {member.id} and step_id = {step.id})
    """))
  if not is_concerned {
    fail error.forbidden("You aren't on call for that step's systems.")
  }

  if step.state is not :pending | :waiting {
    fail error.conflict("That step has started, or was canceled.", code: "too_late")
  }
}

// An approval ends its giver's own reply time, and is otherwise only recorded.
fn approve(member: SignedIn<Text>, edit tx: Tx, id: Int) {
  claim before replies.end_by_approval(_, step_id, giver) { step_id == id and giver == member.id }
  claim if succeeds {
    replies.end_by_approval returned false or steps.wake(_, id) called
  }

  check_may_respond(edit tx, member, steps.find(edit tx, id))
  own_objection = tx.one<Int>("""
    select id from {access.own_objections(member)} where step_id = {id} and closed_at is null limit 1
    """)
  if own_objection is not none {
    fail error.conflict("Withdraw your objection first.", code: "objection_open")
  }

  tx.execute("""
    insert into {access.own_approvals(member)} (step_id, member_id) values ({id}, {member.id})
    on conflict (step_id, member_id) do nothing
    """)
  if replies.end_by_approval(edit tx, id, member.id) { steps.wake(edit tx, id) }
}

data NewObjection is Json { reason: Remark }

fn object(member: SignedIn<Text>, edit tx: Tx, id: Int, new: NewObjection) -> Created<Added> {
  // An objection is only taken while it can still stop its step.
  claim if succeeds {
    any steps.find(_, asked) returned step { asked == id and step.state is :pending | :waiting }
  }

  claim if succeeds {
    alerts.queue(_, :objection, id, some(member.id), some(result.value.id)) called
  }

  check_may_respond(edit tx, member, steps.find(edit tx, id))
  steps.wake_and_reset_misses(edit tx, id)
  tx.execute("delete from {access.own_approvals(member)} where step_id = {id}")
  added = row.required(tx.execute_one<Added>("""
    insert into {access.own_objections(member)} (step_id, author_id, reason)
    values ({id}, {member.id}, {new.reason}) returning id
    """))
  alerts.queue(edit tx, :objection, id, member.id, added.id)
  Created(added)
}

// One that's closed was answered if it has an answer, and otherwise withdrawn.
data Objection is Json, Row {
  id: Int,
  step_id: Int,
  author_id: Text,
  reason: Text,
  raised_at: Moment,
  closed_at: Moment?,
  answer: Text?,
}

fn list_objections(
  _: SignedIn<Text>,
  edit tx: Tx,
  id: Int,
  paging: owned.Wanted<100>,
) -> Page<Objection> {
  step = steps.find(edit tx, id)
  tx.page<Objection>(access.objections().where("step_id = {step.id}"), "id desc", paging.page())
}

fn withdraw(member: SignedIn<Text>, edit tx: Tx, id: Int) {
  claim before close(_, _, objection, closer, text) {
    closer == member.id and closer == objection.author_id and text is none
  }

  claim if succeeds { close returned _ }
  claim after close(_, _, objection, _, _) returned _ {
    alerts.queue(_, :withdrawal, objection.step_id, some(member.id), some(id)) called
  }

  objection = error.found(tx.find<Objection>(access.objections(), id))
  if objection.author_id != member.id { fail error.forbidden("Only its author can withdraw it.") }
  close(edit tx, access.own_objections(member), objection, member.id, none)
  alerts.queue(edit tx, :withdrawal, objection.step_id, member.id, id)
}

data Answer is Json { answer: Remark }

fn answer(member: SignedIn<Text>, edit tx: Tx, id: Int, given: Answer) {
  claim before close(_, _, objection, closer, text) {
    closer == member.id and text is not none and any steps.find(_, step_id) returned step {
      step_id == objection.step_id and executions.owner_of(_, step.execution_id) returned member.id
    }
  }

  claim if succeeds { close returned _ }

  // Its author is given a reply time, unless they answered it themselves.
  claim after close(_, _, objection, _, _) returned _ {
    (replies.offer(_, id) called) == (objection.author_id != member.id)
  }

  objection = error.found(tx.find<Objection>(access.objections(), id))
  step = steps.find(edit tx, objection.step_id)
  if executions.owner_of(edit tx, step.execution_id) != member.id {
    fail error.forbidden("Only the execution's owner can answer it.")
  }

  close(edit tx, access.objections_to_answer(member), objection, member.id, given.answer)
  if objection.author_id != member.id { replies.offer(edit tx, id) }
}

fn close(
  edit tx: Tx,
  rows: sql.Writable<access.Objections, sql.Everyone>,
  objection: Objection,
  member_id: Str,
  answer_text: Str?,
) {
  claim if succeeds { steps.wake_and_reset_misses(_, objection.step_id) called }

  if objection.closed_at is not none {
    fail error.conflict("That objection is already closed.", code: "already_closed")
  }

  steps.wake_and_reset_misses(edit tx, objection.step_id)
  tx.must_change("""
    update {rows} set closed_at = now(), closed_by = {member_id}, answer = {answer_text}
    where id = {objection.id}
    """)
}
