// The mails that give notice of a destructive step.
import sql { Row }
import server/db { Tx }
import ./access
import ./letters { Letter }
import ./mail_queue
import ./mailer { Mailer }
import ./steps { Step }

// Queues a mail to each member who's on call for the step's systems, for the shifts that have none
// in this round.
pub fn announce(edit tx: Tx, step: Step) {
  tx.execute("""
    insert into {access.notices_to_send()} (step_id, round, member_id, shift_ids)
    select {step.id}, {step.round}, member_id, array_agg(id) from {access.shifts()}
    where system = any({step.systems}::text[]) and id not in (
      select unnest(notice.shift_ids) from {access.notices()}
      where notice.step_id = {step.id} and notice.round = {step.round})
    group by member_id
    """)
}

// Queues a mail about each of these steps to a member who has just been put on call.
pub fn announce_to_newcomer(edit tx: Tx, step_ids: [Int], member_id: Str, shift_id: Int) {
  tx.execute("""
    insert into {access.notices_to_send()} (step_id, round, member_id, shift_ids)
    select id, round, {member_id}, array[{shift_id}::bigint] from {access.steps()}
    where id = any({step_ids})
    """)
}

// ## Sending

data Queued is Row {
  id: Int,
  step_id: Int,
  round: Int,
  member_id: Text,
  shift_ids: List<Int>,
  queued_at: Moment,
  tries: Int,
}

Queued is mail_queue.Mail, mail_queue.Awaited {
  Table = access.Notices
  queue_name = "notices"
  once_per = "id"
  key = "id"
  fn rows() -> sql.Writable<access.Notices, sql.Everyone> { access.notices_to_send() }

  fn row(self) -> sql.Writable<access.Notices, sql.Everyone> {
    access.notices_to_send().where("id = {@id}")
  }

  fn earlier_tries(self) -> Int { @tries }
  fn waiting_step_id(self) -> Int { @step_id }
}

// Runs until the server stops.
pub fn send_queued(outbox: Mailer) { mail_queue.send_awaited(outbox, begin) }

fn begin(edit tx: Tx, notice: Queued) -> Letter? {
  // A mail is sent while its step waits in the same round and its reader is on call, and is only
  // dropped otherwise.
  claim if succeeds {
    any steps.find(_, step_id) returned step {
      any address_if_on_call(_, asked) returned address {
        step_id == notice.step_id and asked == notice and match result {
          some(letter) => step.state == :waiting
            and step.round == notice.round
            and letter.topic.step == step
            and address == some(letter.to)
          none => step.state != :waiting or step.round != notice.round or address is none
        }
      }
    }
  }

  step = steps.find(edit tx, notice.step_id)
  address = address_if_on_call(edit tx, notice)
  if step.state == :waiting and step.round == notice.round and address is some(to) {
    return Letter {
      to,
      topic: letters.topic_of(edit tx, step),
      news: :notice,
      queued_at: notice.queued_at,
    }
  }

  mail_queue.put_off(edit tx, notice, none)
  none
}

// Returns none if all of the notice's shifts have ended.
fn address_if_on_call(edit tx: Tx, notice: Queued) -> Text? {
  tx.one<Text>("""
    select email from {access.people()} where id = {notice.member_id}
    and exists (select 1 from {access.shifts()} where shift.id = any({notice.shift_ids}))
    """)
}
