// A reply is an objector's chance to respond to an answer. Its step waits for the mail that tells
// them of it, and then for their reply time, as the gate decides.
import sql { Row }
import server/db { Tx }
import server/jobs
import server/jobs_sql
import server/mail
import server/row
import ./access
import ./alerts
import ./gate
import ./letters { Fate, Letter }
import ./mailer { Mailer }
import ./outages
import ./steps { State }
import ./wording

// For an objection that has just been answered.
pub fn offer(edit tx: Tx, objection_id: Int) {
  tx.must_change("""
    insert into {access.replies_to_record()} (objection_id, step_id, member_id)
    select id, step_id, author_id from {access.objections()} where id = {objection_id}
    """)
}

// Returns whether the member had any that an approval hadn't ended already.
pub fn end_by_approval(edit tx: Tx, step_id: Int, member_id: Str) -> Bool {
  tx.execute_and_count("""
    update {access.replies_to_record()} set approved_at = now()
    where step_id = {step_id} and member_id = {member_id} and approved_at is null
    """)
    > 0
}

// For steps that have just been resumed. They would otherwise wait for good for any mail that was
// dropped while they were canceled.
pub fn queue_again(edit tx: Tx, step_ids: [Int]) {
  tx.execute("""
    update {access.replies_to_record()} set due_at = now()
    where step_id = any({step_ids}) and due_at is null and accepted_at is null
    """)
}

// `state` and `notice_seconds` are the step's.
pub data ReplyWithStep is Row {
  step_id: Int,
  state: State,
  notice_seconds: Int?,
  member_id: Text,
  reply: gate.Reply,
}

// Each reply, with whether its objector is on call for its step.
pub fn with_steps() -> sql.Rows<ReplyWithStep> {
  """
    select reply.*, step.state, step.notice_seconds, exists (
      select 1 from {access.shifts()}
      where shift.member_id = reply.member_id and shift.system = any(step.systems)) as is_on_call
    from {access.replies()} join {access.steps()} on step.id = reply.step_id
    """
}

// Returns the steps that haven't started, and whose reply time for this member hasn't ended.
pub fn steps_open_to(edit tx: Tx, member_id: Str) -> List<Int> {
  found = tx.all<ReplyWithStep>("""
    select * from {with_steps()} reply where member_id = {member_id} and state in ('pending', 'waiting')
    """)
  first = found.map(each => each.reply.answered_at).min() else return []
  (away, now) = (outages.since(edit tx, first), steps.now(edit tx))
  found.filter_map(each => {
    seconds = each.notice_seconds else panic("only a destructive step is objected to")
    if each.reply.has_ended(Duration.from_seconds(seconds), away, now) {
      none
    } else {
      some(each.step_id)
    }
  })
}

// ## Sending

data Queued is Row {
  objection_id: Int,
  step_id: Int,
  member_id: Text,
  answered_at: Moment,
  tries: Int,
}

// Runs until the server stops.
pub fn send_queued(outbox: Mailer) {
  jobs_sql.run_due(
    "replies",
    () => access.replies_to_record(),
    "due_at",
    once_per: "objection_id",
    begin,
    job => {
      claim if succeeds {
        any letters.send(_, sent) returned fate { sent.value == job.value and fate == result }
      }

      claim letters.send.calls.size <= 1

      letters.send(outbox, job)
    },
    save,
    jobs.Options { try_timeout: mail.try_timeout, max_concurrent: 16 },
    key: "objection_id",
  )
}

fn begin(edit tx: Tx, reply: Queued, _was_cut_short: Bool) -> Letter? {
  // It's sent if its step hasn't started and its reader isn't disabled, and only dropped once the
  // step has ended.
  claim if succeeds {
    any steps.find(_, step_id) returned step {
      step_id == reply.step_id and match result {
        some(letter) => step.state is :pending | :waiting
          and letter.topic.step == step
          and address_unless_disabled(_, reply) returned some(letter.to)
        none => (step.state is not :pending | :waiting
            or address_unless_disabled(_, reply) returned none)
          and any put_off(_, _, wait) returned _ {
            (wait is none) == (step.state is :unknown | :succeeded | :failed | :canceled)
          }
      }
    }
  }

  step = steps.find(edit tx, reply.step_id)
  if step.state is :pending | :waiting and address_unless_disabled(edit tx, reply) is some(to) {
    topic = letters.topic_of(edit tx, step)
    return Letter {
      to,
      topic,
      news: :answer(answer_in(edit tx, reply)),
      queued_at: reply.answered_at,
    }
  }

  // A try may turn out to be a miss, and a member may be enabled and put back on call. The step
  // would then wait for this mail, so it's only dropped once the step has ended.
  put_off(edit tx, reply, if step.state is :pending | :waiting | :running { 20s } else { none })
  none
}

fn address_unless_disabled(edit tx: Tx, reply: Queued) -> Text? {
  tx.one<Text>(
    "select email from {access.people()} where id = {reply.member_id} and not is_disabled"
  )
}

fn answer_in(edit tx: Tx, reply: Queued) -> wording.Answer {
  row.required(tx.one<wording.Answer>("""
    select id as objection_id, answer as text from {access.objections()}
    where id = {reply.objection_id} and answer is not null
    """))
}

// With no wait, it's never tried again.
fn put_off(edit tx: Tx, reply: Queued, wait: Duration?) {
  tx.must_change("""
    update {access.replies_to_record()} set due_at = now() + {wait}
    where objection_id = {reply.objection_id}
    """)
}

fn save(edit tx: Tx, found: Queued?, fate: Fate) {
  // Only the relay's yes starts the reply time. After any other fate, the mail is tried again.
  claim before mark_accepted(_, marked) { fate == :accepted and found == some(marked) }
  claim if found is some(saved) {
    if fate == :accepted { mark_accepted called } else { try_again_later(_, saved, fate) called }
  }

  reply = found else panic("replies are never deleted")
  if fate == :accepted {
    mark_accepted(edit tx, reply)
  } else {
    try_again_later(edit tx, reply, fate)
  }

  if fate == :rejected { alerts.queue_if_stuck(edit tx, [reply.step_id]) }
}

// As for a notice, the time is read as this statement runs, so it's after the relay's answer.
fn mark_accepted(edit tx: Tx, reply: Queued) {
  tx.must_change("""
    update {access.replies_to_record()}
    set fate = 'accepted', tries = tries + 1, accepted_at = clock_timestamp(), due_at = null
    where objection_id = {reply.objection_id}
    """)
}

fn try_again_later(edit tx: Tx, reply: Queued, fate: Fate) {
  tx.must_change("""
    update {access.replies_to_record()}
    set fate = {fate}, tries = tries + 1, due_at = now() + {letters.wait_after(reply.tries)}
    where objection_id = {reply.objection_id}
    """)
}
