// Starts each step when it's due, and saves how it ended.
import server/db { Tx }
import server/jobs
import server/jobs_sql
import ./access
import ./alerts
import ./gate { Facts, Hold }
import ./gate_facts
import ./notices
import ./outages
import ./runner { Runner, Try }
import ./steps { Step }

// The job library renews a try's lease after each quarter of this, and hangs up on the runner once
// three quarters have passed without a renewal. So half of it has to outlast two minutes without
// the database, and the time to reconnect. A killed copy's step is put in doubt after all of it,
// which has to be within eight minutes.
const lease = 7m

// Runs until the server stops.
pub fn run_steps(executor: Runner) {
  jobs_sql.run_due(
    "steps",
    () => access.steps_to_advance(),
    "due_at",
    once_per: "id",
    begin,
    job => {
      claim Runner.try_once.calls.size <= 1
      claim if succeeds { Runner.try_once(_, job.value) returned result }

      executor.try_once(job.value)
    },
    save,
    jobs.Options { try_timeout: forever, lease },  // `Runner.try_once` limits its own waits.
  )
}

// Returns the step if it's to be sent to the runner, which happens once this has committed.
fn begin(edit tx: Tx, step: Step, _was_cut_short: Bool) -> Step? {
  // A step that has started is never sent again.
  claim if succeeds and result is some(sent) { sent == step and step.state is :pending | :waiting }
  claim if succeeds and result is not none { try_to_start(_, step) returned true }

  // One that hasn't started is always considered, and is sent if it starts.
  claim if succeeds and step.state is :pending | :waiting {
    any try_to_start(_, asked) returned started {
      asked == step and started == (result is not none)
    }
  }

  // One whose answer was never saved is put in doubt, and no other outcome is made up here.
  claim before steps.end(_, ended, outcome, _) {
    ended == step and step.state == :running and outcome == :unknown
  }

  claim if succeeds and step.state == :running { steps.end called }

  match step.state {
    :pending | :waiting => if try_to_start(edit tx, step) { return copy step }
    :running => steps.end(edit tx, step, :unknown)  // The runner's answer was never saved.
    :unknown | :succeeded | :failed | :canceled => panic("a step that has ended is due")
  }

  none
}

fn try_to_start(edit tx: Tx, step: Step) -> Bool {
  // A destructive step starts only if the gate allows it, going by this transaction's rows and
  // time.
  claim if succeeds and result and step.notice_seconds is not none {
    any gate_facts.gather(_, asked) returned some(facts) {
      any steps.now(_) returned now { asked == step and gate.may_start(facts, now) }
    }
  }

  // It does start if it's ordinary, or if the gate allows it. Otherwise it's looked at again in
  // time.
  claim if succeeds and not result {
    any gate_facts.gather(_, asked) returned some(facts) {
      any steps.now(_) returned now {
        any steps.wait(_, held, look) returned _ {
          asked == step
            and held == step
            and step.notice_seconds is not none
            and not gate.may_start(facts, now)
            and gate.is_soon_enough(look, facts, now)
        }
      }
    }
  }

  claim gate_facts.gather.calls.size <= 1
    and steps.now.calls.size <= 1
    and steps.wait.calls.size <= 1
  claim if succeeds { result == (steps.start(_, step) returned _) }

  // Notice is queued when a destructive step's turn comes, and counts in that first decision.
  claim before gate_facts.gather(_, _) {
    (notices.announce(_, step) called)
      == (step.state == :pending and step.notice_seconds is not none)
  }

  if step.state == :pending and step.notice_seconds is not none { notices.announce(edit tx, step) }
  if wait_if_held(edit tx, step) is some(facts) {
    // If it was already waiting, whatever made it stuck has said so.
    if step.state == :pending { alerts.queue_if_stuck_at_once(edit tx, step.id, facts) }
    return false
  }

  steps.start(edit tx, step)
  true
}

// Returns the facts that hold the step, or none if the gate doesn't hold it.
fn wait_if_held(edit tx: Tx, step: Step) -> Facts? {
  facts = try gate_facts.gather(edit tx, step)
  now = steps.now(edit tx)
  hold = try facts.hold(now)
  steps.wait(edit tx, step, next_look(facts, hold, now))
  facts
}

// Whatever ends one of the first two holds wakes the step. A mail that's accepted doesn't have to,
// since a whole period or reply time is still to run after it.
fn next_look(facts: Facts, hold: Hold, now: Moment) -> Moment? {
  claim if facts.hold(now) == some(hold) { gate.is_soon_enough(result, facts, now) }

  match hold {
    :objection | :nobody_on_call => none
    :mail_not_accepted => now + facts.period
    :notice_period => facts.period_ends_at()
    :reply_time => {
      if_accepted_now = now + gate.reply_time(facts.period)
      min(facts.reply_ends_at() else if_accepted_now, if_accepted_now)
    }
  }
}

fn save(edit tx: Tx, found: Step?, tried: Try) {
  // Only a miss lets a step be sent again. Any other try ends it, as the runner's answer says.
  claim before steps.take_back(_, step) { found == some(step) and tried is :missed }
  claim before steps.end(_, step, saved, _) {
    found == some(step) and saved == if tried is :ended(outcome) { outcome } else { :failed }
  }

  claim if tried is :missed { save_miss called } else { steps.end called }

  step = found else panic("steps are never deleted")
  match tried {
    :ended(outcome) => steps.end(edit tx, step, outcome)
    :missed => save_miss(edit tx, step)
  }
}

// The step hasn't started after all, so what happened during the try now applies to it.
fn save_miss(edit tx: Tx, step: Step) {
  claim if succeeds {
    steps.take_back(_, step) returned _
      and (step.notice_seconds is none or notices.announce(_, step) called)
  }

  // It's canceled if it was called off, and otherwise it waits or has had its minute of tries.
  claim after steps.take_back(_, _) returned missed {
    if succeeds {
      if missed.is_called_off {
        any steps.cancel_or_call_off(_, ids) returned _ { ids == [step.execution_id] }
      } else {
        wait_if_held(_, step) returned some(_) or any steps.now(_) returned now {
          any outages.since(_, time) returned away {
            time == missed.first_missed_at and match runner.next_try_at(missed, now) {
              _ if not away.is_empty() => steps.wait(_, step, some(now)) called
              some(at) => steps.wait_for_runner(_, step, at) called
              none => steps.end(_, step, :failed, _) called
            }
          }
        }
      }
    }
  }

  // The harm: it fails while something else holds it, or before it has had that minute.
  claim before steps.end(_, _, _, _) {
    wait_if_held(_, step) returned none
      and (any outages.since(_, _) returned away { away.is_empty() })
      and any steps.take_back(_, _) returned missed {
        any steps.now(_) returned now {
          not missed.is_called_off and now >= missed.first_missed_at + 1m
        }
      }
  }

  missed = steps.take_back(edit tx, step)
  if step.notice_seconds is not none { notices.announce(edit tx, step) }
  if missed.is_called_off {
    _ = steps.cancel_or_call_off(edit tx, [step.execution_id])
    return
  }

  if wait_if_held(edit tx, step) is some(facts) {
    return alerts.queue_if_stuck_at_once(edit tx, step.id, facts)
  }

  // An outage isn't time spent on tries, so it has them counted afresh.
  now = steps.now(edit tx)
  if not outages.since(edit tx, missed.first_missed_at).is_empty() {
    return steps.wait(edit tx, step, now)
  }

  match runner.next_try_at(missed, now) {
    some(at) => steps.wait_for_runner(edit tx, step, at)
    none => steps.end(edit tx, step, :failed)
  }
}
