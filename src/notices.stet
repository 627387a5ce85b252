// The mails that give notice of a destructive step.
import sql { Row }
import server/db { Tx }
import server/jobs
import server/jobs_sql
import server/mail
import ./access
import ./alerts
import ./letters { Fate, Letter }
import ./mailer { Mailer }
import ./steps { Step }

// Queues a mail to each member who's on call for the step's systems, for the shifts that have none
// in this round.
pub fn announce(edit tx: Tx, step: Step) {
  tx.execute("""
    insert into {access.notices_to_send()} (step_id, round, member_id, shift_ids)
    select {step.id}, {step.round}, member_id, array_agg(id) from {access.shifts()}
    where system = any({step.systems}::text[]) and id not in (
      select unnest(notice.shift_ids) from {access.notices()}
      where notice.step_id = {step.id} and notice.round = {step.round})
    group by member_id
    """)
}

// Queues a mail about each of these steps to a member who has just been put on call.
pub fn announce_to_newcomer(edit tx: Tx, step_ids: [Int], member_id: Str, shift_id: Int) {
  tx.execute("""
    insert into {access.notices_to_send()} (step_id, round, member_id, shift_ids)
    select id, round, {member_id}, array[{shift_id}::bigint] from {access.steps()}
    where id = any({step_ids})
    """)
}

// ## Sending

data Queued is Row {
  id: Int,
  step_id: Int,
  round: Int,
  member_id: Text,
  shift_ids: List<Int>,
  queued_at: Moment,
  tries: Int,
}

// Runs until the server stops.
pub fn send_queued(outbox: Mailer) {
  jobs_sql.run_due(
    "notices",
    () => access.notices_to_send(),
    "due_at",
    once_per: "id",
    begin,
    job => {
      claim letters.send.calls.size <= 1
      claim if succeeds {
        any letters.send(_, sent) returned fate { sent.value == job.value and fate == result }
      }

      letters.send(outbox, job)
    },
    save,
    jobs.Options { try_timeout: mail.try_timeout, max_concurrent: 16 },
  )
}

// A try that a crash cut short is made again, since a second copy does no harm.
fn begin(edit tx: Tx, notice: Queued, _was_cut_short: Bool) -> Letter? {
  // A mail is sent while its step waits in the same round and its reader is on call, and is only
  // dropped otherwise.
  claim if succeeds {
    any steps.find(_, step_id) returned step {
      any address_if_on_call(_, asked) returned address {
        step_id == notice.step_id and asked == notice and match result {
          some(letter) => step.state == :waiting
            and step.round == notice.round
            and letter.topic.step == step
            and address == some(letter.to)
          none => step.state != :waiting or step.round != notice.round or address is none
        }
      }
    }
  }

  step = steps.find(edit tx, notice.step_id)
  address = address_if_on_call(edit tx, notice)
  if step.state == :waiting and step.round == notice.round and address is some(to) {
    return Letter {
      to,
      topic: letters.topic_of(edit tx, step),
      news: :notice,
      queued_at: notice.queued_at,
    }
  }

  tx.must_change("update {access.notices_to_send()} set due_at = null where id = {notice.id}")
  none
}

// Returns none if all of the notice's shifts have ended.
fn address_if_on_call(edit tx: Tx, notice: Queued) -> Text? {
  tx.one<Text>("""
    select email from {access.people()} where id = {notice.member_id}
    and exists (select 1 from {access.shifts()} where shift.id = any({notice.shift_ids}))
    """)
}

fn save(edit tx: Tx, found: Queued?, fate: Fate) {
  // Only the relay's yes starts the clock. After any other fate, the mail is tried again.
  claim before mark_accepted(_, marked) { fate == :accepted and found == some(marked) }
  claim if found is some(saved) {
    if fate == :accepted { mark_accepted called } else { try_again_later(_, saved, fate) called }
  }

  notice = found else panic("notices are never deleted")
  if fate == :accepted {
    mark_accepted(edit tx, notice)
  } else {
    try_again_later(edit tx, notice, fate)
  }

  if fate == :rejected { alerts.queue_if_stuck(edit tx, [notice.step_id]) }
}

// The time is from the database, whose clock the gate goes by. It's read as this statement runs, so
// it's after the relay's answer whenever the transaction began.
fn mark_accepted(edit tx: Tx, notice: Queued) {
  tx.must_change("""
    update {access.notices_to_send()}
    set fate = 'accepted', tries = tries + 1, accepted_at = clock_timestamp(), due_at = null
    where id = {notice.id}
    """)
}

fn try_again_later(edit tx: Tx, notice: Queued, fate: Fate) {
  tx.must_change("""
    update {access.notices_to_send()}
    set fate = {fate}, tries = tries + 1, due_at = now() + {letters.wait_after(notice.tries)}
    where id = {notice.id}
    """)
}
