const noon = Moment.from_seconds(1_800_000_000)

fn accepted(shift_id: Int, after: Duration) -> Notice {
  Notice { shift_ids: [shift_id], queued_at: noon, accepted_at: noon + after }
}

fn unconfirmed(shift_id: Int, queued_after: Duration = 0s) -> Notice {
  Notice { shift_ids: [shift_id], queued_at: noon + queued_after, accepted_at: none }
}

// A step with an hour's notice, on one system that has these shifts.
fn step_with(shift_ids: [Int], notices: List<Notice>) -> Facts {
  shifts = shift_ids.map(id => Shift { id, system: "db" })
  Facts {
    period: 1h,
    systems: ["db"],
    shifts,
    notices,
    open_objections: 0,
    replies: [],
    outages: [],
  }
}

test "the period runs from the last mail, in whatever order they're listed" {
  (early, late) = (accepted(1, 0s), accepted(2, 10m))
  for facts in [step_with([1, 2], [early, late]), step_with([2, 1], [late, early])] {
    expect facts.period_ends_at() == noon + 70m
    expect facts.hold(noon + 70m - 1ms) == :notice_period
    expect facts.hold(noon + 70m) is none
  }
}

test "mails that were accepted together share one period" {
  expect step_with([1, 2], [accepted(1, 5m), accepted(2, 5m)]).period_ends_at() == noon + 65m
}

test "an unconfirmed mail holds the step for good, unless its reader goes off call" {
  notices: List<Notice> = [accepted(1, 0s), unconfirmed(2)]
  expect step_with([1, 2], notices).hold(noon + 24h * 9_999) == :mail_not_accepted
  expect step_with([1], notices).hold(noon + 1h) is none
}

test "a mail for an earlier shift doesn't count for a new one" {
  expect step_with([2], [accepted(1, 0s)]).hold(noon + 9h) == :mail_not_accepted
}

test "someone who was added and removed has still restarted the period" {
  expect step_with([1], [accepted(1, 0s), unconfirmed(2, 50m)]).period_ends_at() == noon + 110m
}

test "a mail that's dated in the future holds the step" {
  expect step_with([1], [accepted(1, 24h * 9_999)]).hold(noon + 9h) == :notice_period
}

test "each system needs someone on call" {
  told = step_with([1], [accepted(1, 0s)])
  expect step_with([], []).hold(noon + 9h) == :nobody_on_call
  expect Facts { ..told, systems: ["db", "cache"] }.hold(noon + 9h) == :nobody_on_call
}

test "an objection outlasts the period" {
  expect Facts { ..step_with([1], [accepted(1, 0s)]), open_objections: 1 }.hold(noon + 9h)
    == :objection
}

// Returns how long after noon a period ends, if it began at 10 past and has these outages, in
// minutes after noon.
fn ends_after(outages: [(Int, Int)]) -> Duration? {
  facts = Facts {
    ..step_with([1], [accepted(1, 10m)]),
    outages: outages.map(((from, to)) => Outage {
      began_at: noon + 1m * from,
      ended_at: noon + 1m * to,
    }),
  }

  facts.period_ends_at().map(at => at - noon)
}

test "an outage puts off a period's end by the part of it that the period was running for" {
  expect ends_after([(20, 25)]) == 75m and ends_after([(69, 1_069)]) == 1_070m
  expect ends_after([(0, 5)]) == 70m
    and ends_after([(0, 10)]) == 70m
    and ends_after([(0, 15)]) == 75m
  expect ends_after([(70, 90)]) == 70m
}

test "one outage can put a period's end off into another" {
  expect ends_after([(20, 30), (75, 95)]) == 100m
  expect ends_after([(20, 30), (30, 40), (90, 95)]) == 90m
}

// An answer at this many minutes past noon, whose mail was accepted at the second number.
fn answered(at: Int, accepted_at: Int?, is_on_call: Bool = true) -> Reply {
  Reply {
    answered_at: noon + 1m * at,
    accepted_at: accepted_at.map(n => noon + 1m * n),
    approved_at: none,
    is_on_call,
  }
}

// Its period ends an hour after noon.
fn step_after(replies: List<Reply>) -> Facts {
  Facts { ..step_with([1], [accepted(1, 0s)]), replies }
}

test "a step waits for the latest reply time and for its period, and neither moves the other" {
  (early, late) = (answered(9, 10), answered(40, 55))
  expect step_after([early]).hold(noon + 20m) == :notice_period
  expect step_after([early]).hold(noon + 1h) is none
  for facts in [step_after([early, late]), step_after([late, early])] {
    expect facts.period_ends_at() == noon + 1h and facts.reply_ends_at() == noon + 70m
    expect facts.hold(noon + 70m - 1ms) == :reply_time and facts.hold(noon + 70m) is none
  }

  expect step_after([]).reply_ends_at() is none
}

test "a reply time is no longer than the period" {
  expect Facts { ..step_after([answered(9, 10)]), period: 20s }.reply_ends_at() == noon + 10m + 20s
}

test "an unconfirmed answer holds the step for good, unless its reader is off call" {
  unsure = step_after([answered(9, 10), answered(50, none)])
  expect unsure.hold(noon + 24h * 9_999) == :reply_time and unsure.reply_ends_at() is none
  expect step_after([answered(50, none, is_on_call: false)]).reply_ends_at() == noon + 65m
  expect step_after([answered(50, 58, is_on_call: false)]).reply_ends_at() == noon + 73m
}

test "a mail that's dated before its answer doesn't shorten the reply time" {
  expect step_after([answered(50, 10)]).reply_ends_at() == noon + 65m
}

test "an outage puts off a reply time's end" {
  outage = Outage { began_at: noon + 65m, ended_at: noon + 66m }
  facts = Facts { ..step_after([answered(55, 55)]), outages: [outage] }
  expect facts.period_ends_at() == noon + 1h and facts.reply_ends_at() == noon + 71m
}

test "an approval ends its own reply time, whether or not the mail has come, and no other" {
  for reply in [answered(55, 55), answered(55, none)] {
    approved = Reply { ..reply, approved_at: noon + 62m }
    expect step_after([approved]).reply_ends_at() == noon + 62m
    expect step_after([approved]).hold(noon + 62m) is none
    expect step_after([approved, answered(50, 50)]).hold(noon + 62m) == :reply_time
  }

  late = Reply { ..answered(9, 10), approved_at: noon + 50m }
  expect step_after([late]).reply_ends_at() == noon + 25m
}
