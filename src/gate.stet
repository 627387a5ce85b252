// Decides whether a destructive step may start.
import sql { Row }

// One member's place on one system's on-call list.
pub data Shift is Row { id: Int, system: Text }

// A mail to one member, for the shifts that they had when it was queued. It has no `accepted_at`
// until the relay has confirmed it.
pub data Notice is Row { shift_ids: List<Int>, queued_at: Moment, accepted_at: Moment? }

// An objector's chance to respond to an answer. It has no `accepted_at` until the relay has
// confirmed their mail. `is_on_call` is for any of the step's systems.
pub data Reply is Row {
  answered_at: Moment,
  accepted_at: Moment?,
  approved_at: Moment?,
  is_on_call: Bool,
}

// A stretch in which nobody could object.
pub data Outage is Row { began_at: Moment, ended_at: Moment }

fn are_in_order(outages: [Outage]) -> Bool {
  outages.all(outage => outage.began_at <= outage.ended_at)
    and every i in 1..outages.size { outages[i - 1].ended_at <= outages[i].began_at }
}

// `shifts` are the current ones of the step's systems. `notices` are all that the step has had
// since it was last resumed, including those to people who have since gone off call.
pub data Facts {
  period: Duration,
  systems: List<Text>,
  shifts: List<Shift>,
  notices: List<Notice>,
  open_objections: Size,
  replies: List<Reply>,
  outages: List<Outage>,
} where period > 0s and are_in_order(outages)

pub type Hold = objection | nobody_on_call | mail_not_accepted | notice_period | reply_time

// How many microseconds between two times were in an outage.
spec fn time_away(outages: [Outage], from: Moment, to: Moment) -> Int {
  outages.sum(
    outage => max(min(outage.ended_at, to).micros() - max(outage.began_at, from).micros(), 0)
  )
}

// A whole period has passed since `from`, not counting outages.
spec fn has_run(period: Duration, outages: [Outage], from: Moment, now: Moment) -> Bool {
  now.micros() - from.micros() - time_away(outages, from, now) >= period.micros()
}

// Going further back adds no more time away than it adds time. So an earlier period never ends
// later.
proof fn earlier_loses_no_more(outages: [Outage], earlier: Moment, later: Moment, now: Moment) {
  require earlier <= later
  require every outage in outages { outage.began_at <= outage.ended_at }
  require every i in 1..outages.size { outages[i - 1].ended_at <= outages[i].began_at }
  claim time_away(outages, earlier, now) - time_away(outages, later, now)
    <= max(min(outages.last()?.ended_at else earlier, later).micros() - earlier.micros(), 0)

  if not outages.is_empty() {
    earlier_loses_no_more(outages[..outages.size - 1], earlier, later, now)
  }
}

// The relay accepted a mail for this shift at least a whole period ago.
spec fn has_had_full_notice(facts: Facts, shift: Shift, now: Moment) -> Bool {
  any notice in facts.notices {
    notice.shift_ids.has(shift.id)
      and notice.accepted_at is some(at)
      and has_run(facts.period, facts.outages, at, now)
  }
}

// In the last period, nobody was added and no mail was accepted.
spec fn has_been_quiet(facts: Facts, now: Moment) -> Bool {
  every notice in facts.notices {
    has_run(facts.period, facts.outages, notice.queued_at, now)
      and if notice.accepted_at is some(at) {
        has_run(facts.period, facts.outages, at, now)
      } else {
        true
      }
  }
}

// The relay has accepted the objector's mail, unless they're off call, and their whole reply time
// has passed since that and since the answer.
spec fn has_had_reply_time(reply: Reply, period: Duration, outages: [Outage], now: Moment) -> Bool {
  has_run(min(period, 15m), outages, reply.answered_at, now)
    and if reply.accepted_at is some(at) {
      has_run(min(period, 15m), outages, at, now)
    } else {
      not reply.is_on_call
    }
}

spec fn is_over(reply: Reply, period: Duration, outages: [Outage], now: Moment) -> Bool {
  has_had_reply_time(reply, period, outages, now) or reply.approved_at is some(at) and at <= now
}

// Everyone who's on call has had a whole period, and nobody objects.
spec fn has_had_notice(facts: Facts, now: Moment) -> Bool {
  facts.open_objections == 0
    and not facts.shifts.is_empty()
    and (every system in facts.systems {
      any shift in facts.shifts { shift.system == system }
    })
    and (every shift in facts.shifts { has_had_full_notice(facts, shift, now) })
    and has_been_quiet(facts, now)
}

pub spec fn may_start(facts: Facts, now: Moment) -> Bool {
  has_had_notice(facts, now)
    and every reply in facts.replies { is_over(reply, facts.period, facts.outages, now) }
}

// `later` is how things stand after `now` if nobody does anything but the relay, which may accept
// some of the mails.
spec fn is_left_alone(facts: Facts, later: Facts, now: Moment) -> Bool {
  later.period == facts.period
    and later.systems == facts.systems
    and later.shifts == facts.shifts
    and later.open_objections == facts.open_objections
    and later.outages == facts.outages
    and later.notices.size == facts.notices.size
    and later.replies.size == facts.replies.size
    and (every i, was in facts.replies {
      later.replies[i] == was
        or was.accepted_at is none
          and later.replies[i].accepted_at is some(at)
          and now <= at
          and later.replies[i] == Reply { ..was, accepted_at: at }
    })
    and every i, was in facts.notices {
      later.notices[i].shift_ids == was.shift_ids
        and later.notices[i].queued_at == was.queued_at
        and (later.notices[i].accepted_at == was.accepted_at
          or was.accepted_at is none and later.notices[i].accepted_at is some(at) and now <= at)
    }
}

// A step that's left alone can't become free to start before `look`, or ever if that's none.
pub spec fn is_soon_enough(look: Moment?, facts: Facts, now: Moment) -> Bool {
  every later: Facts, then: Moment {
    if is_left_alone(facts, later, now) and may_start(later, then) {
      look is some(at) and at <= then
    }
  }
}

// Returns what keeps the step from starting, or none if it may start.
pub fn Facts.hold(self, now: Moment) -> Hold? {
  claim (result is none) == may_start(self, now)

  // The harms: a step starts over an objection, with nobody told, or within a period of any mail.
  claim if @open_objections > 0 { result is not none }
  claim if every notice in @notices { notice.accepted_at is none } { result is not none }
  claim every notice in @notices {
    if notice.accepted_at is some(at) and now < at + @period { result is not none }
  }

  // Or someone is put on call, and it starts before they're told or within a period of that change.
  claim every shift in @shifts {
    if every notice in @notices {
      notice.accepted_at is none or not notice.shift_ids.has(shift.id)
    } {
      result is not none
    }
  }

  claim every notice in @notices {
    if now < notice.queued_at + @period { result is not none }
  }

  // Or an outage begins during someone's period, and they don't get that time back.
  claim every notice in @notices {
    every outage in @outages {
      if notice.accepted_at is some(at)
          and at <= outage.began_at < at + @period
          and now < at + @period + (outage.ended_at - outage.began_at) {
        result is not none
      }
    }
  }

  // Or an objector who hasn't approved is overruled, and it starts before they could have replied.
  claim every reply in @replies {
    if reply.approved_at is none
        and (reply.accepted_at is none and reply.is_on_call
          or now < (reply.accepted_at else reply.answered_at) + min(@period, 15m)) {
      result is not none
    }
  }

  // A reply time is only given as the reason if nothing else holds the step.
  claim if result == some(:reply_time) { has_had_notice(self, now) }

  if @open_objections > 0 { return :objection }
  if not @is_staffed() { return :nobody_on_call }
  ends = @period_ends_at() else return :mail_not_accepted
  if now < ends { return :notice_period }
  if @replies.any(reply => not reply.has_ended(@period, @outages, now)) {
    :reply_time
  } else {
    none
  }
}

pub fn Facts.is_staffed(self) -> Bool {
  not @shifts.is_empty() and @systems.all(system => @shifts.any(shift => shift.system == system))
}

// Returns none while the clock hasn't started.
pub fn Facts.period_ends_at(self) -> Moment? {
  claim if result is some(ends) {
    every now: Moment { (ends <= now) == has_been_quiet(self, now) }
  }

  if not @is_staffed() or not @shifts.all(shift => @was_told(shift)) { return none }
  latest = try @notices.max_by(notice => notice.last_event_at())
  prove every earlier: Moment, now: Moment {
    if earlier <= latest.last_event_at()
        and has_run(@period, @outages, latest.last_event_at(), now) {
      has_run(@period, @outages, earlier, now)
    }
  } by {
    earlier_loses_no_more(@outages, earlier, latest.last_event_at(), now)
  }

  end_of_period(@period, @outages, latest.last_event_at())
}

// Each outage that comes while the period is running puts off its end.
fn end_of_period(period: Duration, outages: [Outage], from: Moment) -> Moment {
  require period > 0s and are_in_order(outages)
  claim every now: Moment { (result <= now) == has_run(period, outages, from, now) }

  var end = from.micros() + period.micros()
  spec var away = 0
  for at, outage in outages {
    invariant every now: Moment {
      (end <= now.micros()) == has_run(period, outages[..at], from, now)
    }

    invariant every now: Moment {
      if at == 0 or outages[at - 1].ended_at <= now { time_away(outages[..at], from, now) == away }
    }

    invariant end == from.micros() + period.micros() + away
      or at > 0 and end <= outages[at - 1].ended_at.micros()

    prove (end <= outage.began_at.micros()) == has_run(period, outages[..at], from, outage.began_at)
    spec away += max(outage.ended_at.micros() - max(outage.began_at, from).micros(), 0)
    if outage.began_at.micros() < end and from < outage.ended_at {
      end += (outage.ended_at - max(outage.began_at, from)).micros()
    }
  }

  Moment.checked_from_micros(end) else panic("a period ends within thousands of years")
}

fn Facts.was_told(self, shift: Shift) -> Bool {
  @notices.any(notice => notice.accepted_at is not none and notice.shift_ids.has(shift.id))
}

// A notice that was only queued counts too. So adding someone restarts the period even if they're
// taken off again before their mail goes out.
fn Notice.last_event_at(self) -> Moment {
  if @accepted_at is some(at) and at > @queued_at { at } else { @queued_at }
}

// ## Reply time

// Returns an objector's reply time, for a step with this notice period.
pub fn reply_time(period: Duration) -> Duration { min(period, 15m) }

// Returns none while the step waits for the relay to accept their mail.
fn Reply.runs_out_at(self, period: Duration, outages: [Outage]) -> Moment? {
  if @accepted_at is none and @is_on_call { return none }
  after_answer = end_of_period(reply_time(period), outages, @answered_at)
  accepted_at = @accepted_at else return after_answer
  max(after_answer, end_of_period(reply_time(period), outages, accepted_at))
}

fn Reply.ends_at(self, period: Duration, outages: [Outage]) -> Moment? {
  claim every now: Moment {
    (result is some(end) and end <= now) == is_over(self, period, outages, now)
  }

  runs_out_at = @runs_out_at(period, outages)
  approved_at = @approved_at else return runs_out_at
  min(runs_out_at else approved_at, approved_at)
}

pub fn Reply.has_ended(self, period: Duration, outages: [Outage], now: Moment) -> Bool {
  claim result == is_over(self, period, outages, now)

  @ends_at(period, outages) is some(end) and end <= now
}

// Returns the latest end, or none if any isn't known or there are no replies.
pub fn Facts.reply_ends_at(self) -> Moment? {
  claim every now: Moment {
    (result is some(end) and end <= now)
      == (not @replies.is_empty()
        and every reply in @replies { is_over(reply, @period, @outages, now) })
  }

  var latest: Moment? = none
  for at, reply in @replies {
    invariant (latest is none) == (at == 0)

    end = try reply.ends_at(@period, @outages)
    latest = max(latest else end, end)
  }

  latest
}
