// Shows where a step stands: what holds it, who has been told, and who has approved.
import format
import json { Json }
import sql { Row }
import server/db { Tx }
import server/http { SignedIn }
import server/verbs { Verbs }
import ./access
import ./gate_facts
import ./letters { Fate }
import ./steps { Step }

pub fn add_routes(edit router: http.Router<Text>) { router.query("GET /steps/:id", show_step) }

data Notice is Json, Row {
  member_id: Text,
  email: Text,
  fate: Fate,
  tries: Int,
  accepted_at: Moment?,
}

// The mail that tells an objector of the answer.
data AnswerMail is Json, Row {
  objection_id: Int,
  member_id: Text,
  email: Text,
  fate: Fate,
  tries: Int,
  accepted_at: Moment?,
}

data Approval is Json, Row { member_id: Text, approved_at: Moment }

// Only a step that's waiting has the optional fields, though a pending one may have a reply time.
data Status is Json {
  step: format.Flat<Step>,
  held_by: Text?,
  period_ends_at: Moment?,
  reply_ends_at: Moment?,
  notices: List<Notice>,
  answer_mails: List<AnswerMail>,
  approvals: List<Approval>,
}

fn show_step(_: SignedIn<Text>, edit tx: Tx, id: Int) -> Status {
  step = steps.find(edit tx, id)
  facts = if step.state is :pending | :waiting { gate_facts.gather(edit tx, step) } else { none }

  hold = if step.state == :waiting { facts?.hold(steps.now(edit tx)) } else { none }
  is_between_tries = step.state == :waiting and steps.has_missed(edit tx, step)
  Status {
    step: format.Flat(step),
    held_by: if hold is some(held) {
      held.name
    } else if is_between_tries {
      "runner"
    } else {
      none
    },
    period_ends_at: facts?.period_ends_at(),
    reply_ends_at: facts?.reply_ends_at(),
    notices: tx.all<Notice>("""
      select member_id, email, fate, tries, accepted_at
      from {access.notices()} join {access.people()} on person.id = notice.member_id
      where step_id = {id} order by notice.id
      """),
    answer_mails: tx.all<AnswerMail>("""
      select objection_id, member_id, email, fate, tries, accepted_at
      from {access.replies()} join {access.people()} on person.id = reply.member_id
      where step_id = {id} order by objection_id
      """),
    approvals: tx.all<Approval>(
      "select * from {access.approvals()} where step_id = {id} order by approved_at, member_id"
    ),
  }
}
