// Reads all that the gate goes by: a step's shifts, notices, open objections and replies, and the
// outages since. agreement.tests checks that it finds the right rows.
import server/db { Tx }
import server/row
import ./access
import ./gate { Facts }
import ./outages
import ./replies
import ./steps { Step }

// Returns none for an ordinary step.
pub fn gather(edit tx: Tx, step: Step) -> Facts? {
  claim if succeeds { (result is none) == (step.notice_seconds is none) }
  claim if succeeds and result is some(facts) and step.notice_seconds is some(seconds) {
    facts.period == Duration.from_seconds(seconds) and facts.systems == step.systems
  }

  // The gate is given every row that was found, unchanged.
  claim if succeeds and result is some(facts) {
    Tx.all<gate.Shift>(_, _) returned facts.shifts
      and Tx.all<gate.Notice>(_, _) returned facts.notices
      and Tx.all<gate.Reply>(_, _) returned facts.replies
      and Tx.one<Size>(_, _) returned some(facts.open_objections)
  }

  // It's also given the outages since the first notice or answer.
  claim if succeeds and result is some(facts) and facts.notices.size + facts.replies.size > 0 {
    any outages.since(_, time) returned found {
      found == facts.outages
        and (every notice in facts.notices { time <= notice.queued_at })
        and every reply in facts.replies { time <= reply.answered_at }
    }
  }

  period = Duration.from_seconds(try step.notice_seconds)
  shifts =
    tx.all<gate.Shift>("select * from {access.shifts()} where system = any({step.systems}::text[])")
  notices = tx.all<gate.Notice>(
    "select * from {access.notices()} where step_id = {step.id} and round = {step.round}"
  )
  open_objections = row.required(
    tx.one<Size>(
      "select count(*) from {access.objections()} where step_id = {step.id} and closed_at is null"
    )
  )
  answered =
    tx.all<gate.Reply>("select * from {replies.with_steps()} reply where step_id = {step.id}")
  first = (notices.map(notice => notice.queued_at) + answered.map(reply => reply.answered_at)).min()
  away = if first is some(time) { outages.since(edit tx, time) } else { [] }
  Facts {
    period,
    systems: step.systems,
    shifts,
    notices,
    open_objections,
    replies: answered,
    outages: away,
  }
}
