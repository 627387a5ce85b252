// An alert is a mail to an execution's owner. Each is queued by the change that it tells of, so
// neither is saved without the other. No step ever waits for one.
import sql { Row }
import server/db { Tx }
import server/row
import ./access
import ./gate { Facts }
import ./letters { Letter }
import ./mail_queue
import ./mailer { Mailer }
import ./steps
import ./stuck
import ./wording { News }

pub type Kind =
  | objection
  | withdrawal
  | failed
  | unknown
  | stuck
  | restored_as_canceled
  | restored_as_unknown

pub Kind is Row

// `by` is the member who caused it, if anyone did. An owner isn't told what they did themselves.
pub fn queue(edit tx: Tx, kind: Kind, step_id: Int, by: Str?, objection_id: Int? = none) {
  tx.execute("""
    insert into {access.alerts_to_send()} (step_id, kind, objection_id)
    select step.id, {kind}, {objection_id}::bigint
    from {access.steps()} join {access.executions()} on execution.id = step.execution_id
    where step.id = {step_id} and execution.owner_id is distinct from {by}
    """)
}

// Every change that can make a step stuck calls this.
pub fn queue_if_stuck(edit tx: Tx, step_ids: [Int], by: Str? = none) {
  // This is asked first, so that many rejections of one step's mails needn't read each other's
  // rows.
  untold = tx.all<Int>("""
    select step.id from {access.steps()} join {access.executions()} on execution.id = step.execution_id
    where step.id = any({step_ids}) and execution.owner_id is distinct from {by}
      and not exists (select 1 from {access.alerts()} where step_id = step.id and kind = 'stuck')
    """)
  if untold.is_empty() { return }
  tx.execute("""
    insert into {access.alerts_to_send()} (step_id, kind, unstaffed, rejected)
    select step_id, 'stuck',
      array_remove(array_agg(distinct system), null), array_remove(array_agg(distinct email), null)
    from {stuck.causes()} cause where step_id = any({untold}) group by step_id
    on conflict do nothing
    """)
}

// For a step that has just begun to wait, at its turn or after a miss.
pub fn queue_if_stuck_at_once(edit tx: Tx, step_id: Int, facts: Facts) {
  if stuck.is_possible_at_once(facts) { queue_if_stuck(edit tx, [step_id]) }
}

// ## Sending

const tried_for = 24h

data Queued is Row {
  id: Int,
  step_id: Int,
  kind: Kind,
  objection_id: Int?,
  unstaffed: List<Text>,
  rejected: List<Text>,
  queued_at: Moment,
  tries: Int,
}

Queued is mail_queue.Mail {
  Table = access.Alerts
  queue_name = "alerts"
  once_per = "id"
  key = "id"
  fn rows() -> sql.Writable<access.Alerts, sql.Everyone> { access.alerts_to_send() }

  fn row(self) -> sql.Writable<access.Alerts, sql.Everyone> {
    access.alerts_to_send().where("id = {@id}")
  }

  fn earlier_tries(self) -> Int { @tries }
}

// Runs until the server stops.
pub fn send_queued(outbox: Mailer) { mail_queue.send_unawaited(outbox, begin) }

// Each gets one try, however long the service was away.
fn begin(edit tx: Tx, alert: Queued) -> Letter? {
  step = steps.find(edit tx, alert.step_id)
  is_given_up = alert.tries > 0 and steps.now(edit tx) >= alert.queued_at + tried_for
  if not is_given_up {
    topic = letters.topic_of(edit tx, step)
    if letters.address_unless_disabled(edit tx, topic.owner_id) is some(to) {
      return Letter { to, topic, news: news_in(edit tx, alert), queued_at: alert.queued_at }
    }
  }

  mail_queue.put_off(edit tx, alert, none)
  none
}

fn news_in(edit tx: Tx, alert: Queued) -> News {
  match alert.kind {
    :objection => :objection(objection_in(edit tx, alert))
    :withdrawal => :withdrawal(objection_in(edit tx, alert))
    :failed => :failed
    :unknown => :unknown
    :stuck => :stuck(unstaffed: alert.unstaffed, rejected: alert.rejected)
    :restored_as_canceled => :restored(is_unknown: false)
    :restored_as_unknown => :restored(is_unknown: true)
  }
}

fn objection_in(edit tx: Tx, alert: Queued) -> wording.Objection {
  row.required(tx.one<wording.Objection>("""
    select objection.id, person.email as author, objection.reason
    from {access.objections()} join {access.people()} on person.id = objection.author_id
    where objection.id = {alert.objection_id}
    """))
}
