// Starts each step when it's due, and saves how it ended.
import server/db { Tx }
import server/jobs
import server/jobs_sql
import ./access
import ./gate { Facts, Hold }
import ./notices
import ./runner { Runner }
import ./steps { Outcome, Step }

// Runs until the server stops.
pub fn run_steps(executor: Runner) {
  jobs_sql.run_due(
    "steps",
    () => access.steps_to_advance(),
    "due_at",
    once_per: "id",
    begin,
    job => {
      claim Runner.run.calls.size <= 1
      claim if succeeds { Runner.run(_, job.value) returned result }

      executor.run(job.value)
    },
    save,
    // `Runner.run` limits its own waits. A step is also cut short if the database is away for
    // longer than the lease.
    jobs.Options { try_timeout: forever, lease: 1m },
  )
}

// Returns the step if it's to be sent to the runner, which happens once this has committed.
fn begin(edit tx: Tx, step: Step, _was_cut_short: Bool) -> Step? {
  // A step that has started is never sent again.
  claim if succeeds and result is some(sent) { sent == step and step.state is :pending | :waiting }
  claim if succeeds and result is not none { try_to_start(_, step) returned true }

  // One that hasn't started is always considered, and is sent if it starts.
  claim if succeeds and step.state is :pending | :waiting {
    any try_to_start(_, asked) returned started {
      asked == step and started == (result is not none)
    }
  }

  // One whose answer was never saved is put in doubt, and no other outcome is made up here.
  claim before steps.end(_, ended, outcome) {
    ended == step and step.state == :running and outcome == :unknown
  }

  claim if succeeds and step.state == :running { steps.end called }

  match step.state {
    :pending | :waiting => if try_to_start(edit tx, step) { return copy step }
    :running => steps.end(edit tx, step, :unknown)  // The runner's answer was never saved.
    :unknown | :succeeded | :failed | :canceled => panic("a step that has ended is due")
  }

  none
}

fn try_to_start(edit tx: Tx, step: Step) -> Bool {
  // A destructive step starts only if the gate allows it, going by this transaction's rows and
  // time.
  claim if succeeds and result and step.notice_seconds is not none {
    any notices.facts_about(_, asked) returned some(facts) {
      any steps.now(_) returned now { asked == step and gate.may_start(facts, now) }
    }
  }

  // It does start if it's ordinary, or if the gate allows it. Otherwise it's looked at again in
  // time.
  claim if succeeds and not result {
    any notices.facts_about(_, asked) returned some(facts) {
      any steps.now(_) returned now {
        any steps.wait(_, held, look) returned _ {
          asked == step
            and held == step
            and step.notice_seconds is not none
            and not gate.may_start(facts, now)
            and gate.is_soon_enough(look, facts, now)
        }
      }
    }
  }

  claim notices.facts_about.calls.size <= 1
    and steps.now.calls.size <= 1
    and steps.wait.calls.size <= 1
  claim if succeeds { result == (steps.start(_, step) returned _) }

  // Notice is queued when a destructive step's turn comes, and counts in that first decision.
  claim before notices.facts_about(_, _) {
    (notices.announce(_, step) called)
      == (step.state == :pending and step.notice_seconds is not none)
  }

  if step.state == :pending and step.notice_seconds is not none { notices.announce(edit tx, step) }
  if notices.facts_about(edit tx, step) is some(facts) {
    now = steps.now(edit tx)
    if facts.hold(now) is some(hold) {
      steps.wait(edit tx, step, next_look(facts, hold, now))
      return false
    }
  }

  steps.start(edit tx, step)
  true
}

// Whatever ends one of the first two holds wakes the step. A mail that's accepted doesn't have to,
// since a whole period is still to run after it.
fn next_look(facts: Facts, hold: Hold, now: Moment) -> Moment? {
  claim if facts.hold(now) == some(hold) { gate.is_soon_enough(result, facts, now) }

  match hold {
    :objection | :nobody_on_call => none
    :mail_not_accepted => now + facts.period
    :notice_period => facts.period_ends_at()
  }
}

fn save(edit tx: Tx, found: Step?, outcome: Outcome) {
  claim before steps.end(_, step, saved) { found == some(step) and saved == outcome }
  claim steps.end called

  steps.end(edit tx, found else panic("steps are never deleted"), outcome)
}
