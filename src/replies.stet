// A reply is an objector's chance to respond to an answer. Its step waits for the mail that tells
// them of it, and then for their reply time, as the gate decides.
import sql { Row }
import server/db { Tx }
import server/row
import ./access
import ./gate
import ./letters { Letter }
import ./mail_queue
import ./mailer { Mailer }
import ./outages
import ./steps { State }
import ./wording

// For an objection that has just been answered.
pub fn offer(edit tx: Tx, objection_id: Int) {
  tx.must_change("""
    insert into {access.replies_to_record()} (objection_id, step_id, member_id)
    select id, step_id, author_id from {access.objections()} where id = {objection_id}
    """)
}

// Returns whether the member had any that an approval hadn't ended already.
pub fn end_by_approval(edit tx: Tx, step_id: Int, member_id: Str) -> Bool {
  tx.execute_and_count("""
    update {access.replies_to_record()} set approved_at = now()
    where step_id = {step_id} and member_id = {member_id} and approved_at is null
    """)
    > 0
}

// For steps that have just been resumed. They would otherwise wait for good for any mail that was
// dropped while they were canceled.
pub fn queue_again(edit tx: Tx, step_ids: [Int]) {
  tx.execute("""
    update {access.replies_to_record()} set due_at = now()
    where step_id = any({step_ids}) and due_at is null and accepted_at is null
    """)
}

// `state` and `notice_seconds` are the step's.
pub data ReplyWithStep is Row {
  step_id: Int,
  state: State,
  notice_seconds: Int?,
  member_id: Text,
  reply: gate.Reply,
}

// Each reply, with whether its objector is on call for its step.
pub fn with_steps() -> sql.Rows<ReplyWithStep> {
  """
    select reply.*, step.state, step.notice_seconds, exists (
      select 1 from {access.shifts()}
      where shift.member_id = reply.member_id and shift.system = any(step.systems)) as is_on_call
    from {access.replies()} join {access.steps()} on step.id = reply.step_id
    """
}

// Returns the steps that haven't started, and whose reply time for this member hasn't ended.
pub fn steps_open_to(edit tx: Tx, member_id: Str) -> List<Int> {
  found = tx.all<ReplyWithStep>("""
    select * from {with_steps()} reply where member_id = {member_id} and state in ('pending', 'waiting')
    """)
  first = found.map(each => each.reply.answered_at).min() else return []
  (away, now) = (outages.since(edit tx, first), steps.now(edit tx))
  found.filter_map(each => {
    seconds = each.notice_seconds else panic("only a destructive step is objected to")
    if each.reply.has_ended(Duration.from_seconds(seconds), away, now) {
      none
    } else {
      some(each.step_id)
    }
  })
}

// ## Sending

data Queued is Row {
  objection_id: Int,
  step_id: Int,
  member_id: Text,
  answered_at: Moment,
  tries: Int,
}

Queued is mail_queue.Mail, mail_queue.Awaited {
  Table = access.Replies
  queue_name = "replies"
  once_per = "objection_id"
  key = "objection_id"
  fn rows() -> sql.Writable<access.Replies, sql.Everyone> { access.replies_to_record() }

  fn row(self) -> sql.Writable<access.Replies, sql.Everyone> {
    access.replies_to_record().where("objection_id = {@objection_id}")
  }

  fn earlier_tries(self) -> Int { @tries }
  fn waiting_step_id(self) -> Int { @step_id }
}

// Runs until the server stops.
pub fn send_queued(outbox: Mailer) { mail_queue.send_awaited(outbox, begin) }

fn begin(edit tx: Tx, reply: Queued) -> Letter? {
  // It's sent if its step hasn't started and its reader isn't disabled, and only dropped once the
  // step has ended.
  claim if succeeds {
    any steps.find(_, step_id) returned step {
      step_id == reply.step_id and match result {
        some(letter) => step.state is :pending | :waiting
          and letter.topic.step == step
          and letters.address_unless_disabled(_, reply.member_id) returned some(letter.to)
        none => (step.state is not :pending | :waiting
            or letters.address_unless_disabled(_, reply.member_id) returned none)
          and any mail_queue.put_off<Queued>(_, _, wait) returned _ {
            (wait is none) == (step.state is :unknown | :succeeded | :failed | :canceled)
          }
      }
    }
  }

  step = steps.find(edit tx, reply.step_id)
  if step.state is :pending | :waiting
      and letters.address_unless_disabled(edit tx, reply.member_id) is some(to) {
    topic = letters.topic_of(edit tx, step)
    return Letter {
      to,
      topic,
      news: :answer(answer_in(edit tx, reply)),
      queued_at: reply.answered_at,
    }
  }

  // A try may turn out to be a miss, and a member may be enabled and put back on call. The step
  // would then wait for this mail, so it's only dropped once the step has ended.
  wait: Duration? = if step.state is :pending | :waiting | :running { 20s } else { none }
  mail_queue.put_off(edit tx, reply, wait)
  none
}

fn answer_in(edit tx: Tx, reply: Queued) -> wording.Answer {
  row.required(tx.one<wording.Answer>("""
    select id as objection_id, answer as text from {access.objections()}
    where id = {reply.objection_id} and answer is not null
    """))
}
