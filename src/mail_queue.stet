// Sends the mails about steps, and tries each again until the relay accepts it or its `begin` drops
// it. Notices, answers and alerts each have their own table and their own senders, so that a relay
// that's slow to take one kind holds up no other.
import error
import sql { Row }
import server/db { Tx }
import server/jobs
import server/jobs_sql
import server/mail
import server/marks
import ./alerts
import ./letters { Fate, Letter }
import ./mailer { Mailer }

const senders = 16  // for each kind of mail

table wait_after(earlier_tries: Int) -> Duration {
  0     => 5s
  1..=4 => 30s
  else  => 5m
}

// One kind of mail. Its table has the columns `due_at`, `tries` and `fate`. Keep each line private,
// since it can write to that table.
pub trait Mail: Row + Owned {
  type Table: sql.Named

  // These are for the job library, which takes the key's column twice. A mail's Message-ID is made
  // from them, so they mustn't change.
  const queue_name: Literal
  const once_per: sql.ColumnOf<Self.Table>
  const key: sql.LastingIdOf<Self.Table, sql.Everyone>

  rows() -> sql.Writable<Self.Table, sql.Everyone>
  row(self) -> sql.Writable<Self.Table, sql.Everyone>
  earlier_tries(self) -> Int
}

// A mail that a step waits for. Its acceptance starts a clock, so its table has `accepted_at` too.
pub trait Awaited: Mail { waiting_step_id(self) -> Int }

// Runs until the server stops. `begin` returns what to send, or else calls `put_off`.
pub fn send_awaited<M: Awaited>(
  outbox: Mailer,
  begin: pure fn(edit Tx, M) -> Letter? fails error.Error allowing marks.InTx,
) {
  run<M>(outbox, begin, save_awaited<M>)
}

// The same, for mails that no step waits for.
pub fn send_unawaited<M: Mail>(
  outbox: Mailer,
  begin: pure fn(edit Tx, M) -> Letter? fails error.Error allowing marks.InTx,
) {
  run<M>(outbox, begin, save_unawaited<M>)
}

fn run<M: Mail>(
  outbox: Mailer,
  begin: pure fn(edit Tx, M) -> Letter? fails error.Error allowing marks.InTx,
  save: pure fn(edit Tx, M?, Fate) fails error.Error allowing marks.InTx,
) {
  jobs_sql.run_due(
    M.queue_name,
    () => M.rows(),
    "due_at",
    once_per: M.once_per,
    // A try that a crash cut short is made again, since a second copy does no harm.
    (tx, queued, _was_cut_short) => begin(edit tx, queued),
    job => {
      claim letters.send.calls.size <= 1
      claim if succeeds {
        any letters.send(_, sent) returned fate { sent.value == job.value and fate == result }
      }

      letters.send(outbox, job)
    },
    save,
    jobs.Options { try_timeout: mail.try_timeout, max_concurrent: senders },
    key: M.key,
  )
}

// This doesn't count as a try. With no wait, the mail is dropped.
pub fn put_off<M: Mail>(edit tx: Tx, queued: M, wait: Duration?) {
  tx.must_change("update {queued.row()} set due_at = now() + {wait}")
}

fn save_awaited<M: Awaited>(edit tx: Tx, found: M?, fate: Fate) {
  // Only the relay's yes starts the clock. After any other fate, the mail is tried again.
  claim before start_clock<M>(_, marked) { fate == :accepted and found == some(marked) }
  claim if found is some(saved) {
    if fate == :accepted { start_clock called } else { try_again_later<M>(_, saved, fate) called }
  }

  queued = found else panic("mails are never deleted")
  if fate == :accepted {
    start_clock(edit tx, queued)
  } else {
    try_again_later(edit tx, queued, fate)
  }

  if fate == :rejected { alerts.queue_if_stuck(edit tx, [queued.waiting_step_id()]) }
}

fn save_unawaited<M: Mail>(edit tx: Tx, found: M?, fate: Fate) {
  queued = found else panic("mails are never deleted")
  if fate != :accepted { return try_again_later(edit tx, queued, fate) }
  tx.must_change("update {queued.row()} set fate = 'accepted', tries = tries + 1, due_at = null")
}

// The time is from the database, whose clock the gate goes by. It's read as this statement runs, so
// it's after the relay's answer whenever the transaction began.
fn start_clock<M: Awaited>(edit tx: Tx, queued: M) {
  tx.must_change("""
    update {queued.row()}
    set fate = 'accepted', tries = tries + 1, accepted_at = clock_timestamp(), due_at = null
    """)
}

fn try_again_later<M: Mail>(edit tx: Tx, queued: M, fate: Fate) {
  tx.must_change("""
    update {queued.row()}
    set fate = {fate}, tries = tries + 1, due_at = now() + {wait_after(queued.earlier_tries())}
    """)
}
