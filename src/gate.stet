// Decides whether a destructive step may start.
import sql { Row }

// One member's place on one system's on-call list.
pub data Shift is Row { id: Int, system: Text }

// A mail to one member, for the shifts that they had when it was queued. It has no `accepted_at`
// until the relay has confirmed it.
pub data Notice is Row { shift_ids: List<Int>, queued_at: Moment, accepted_at: Moment? }

// `shifts` are the current ones of the step's systems. `notices` are all that the step has had,
// including those to people who have since gone off call.
pub data Facts {
  period: Duration,
  systems: List<Text>,
  shifts: List<Shift>,
  notices: List<Notice>,
  open_objections: Size,
}

pub type Hold = objection | nobody_on_call | mail_not_accepted | notice_period

// The relay accepted a mail for this shift at least a whole period ago.
spec fn has_had_full_notice(facts: Facts, shift: Shift, now: Moment) -> Bool {
  any notice in facts.notices {
    notice.shift_ids.has(shift.id) and notice.accepted_at is some(at) and at + facts.period <= now
  }
}

// In the last period, nobody was added and no mail was accepted.
spec fn has_been_quiet(facts: Facts, now: Moment) -> Bool {
  every notice in facts.notices {
    notice.queued_at + facts.period <= now
      and if notice.accepted_at is some(at) { at + facts.period <= now } else { true }
  }
}

pub spec fn may_start(facts: Facts, now: Moment) -> Bool {
  facts.open_objections == 0
    and not facts.shifts.is_empty()
    and (every system in facts.systems {
      any shift in facts.shifts { shift.system == system }
    })
    and (every shift in facts.shifts { has_had_full_notice(facts, shift, now) })
    and has_been_quiet(facts, now)
}

// `later` is how things stand after `now` if nobody does anything but the relay, which may accept
// some of the mails.
spec fn is_left_alone(facts: Facts, later: Facts, now: Moment) -> Bool {
  later.period == facts.period
    and later.systems == facts.systems
    and later.shifts == facts.shifts
    and later.open_objections == facts.open_objections
    and later.notices.size == facts.notices.size
    and every i, was in facts.notices {
      later.notices[i].shift_ids == was.shift_ids
        and later.notices[i].queued_at == was.queued_at
        and (later.notices[i].accepted_at == was.accepted_at
          or was.accepted_at is none and later.notices[i].accepted_at is some(at) and now <= at)
    }
}

// A step that's left alone can't become free to start before `look`, or ever if that's none.
pub spec fn is_soon_enough(look: Moment?, facts: Facts, now: Moment) -> Bool {
  every later: Facts, then: Moment {
    if is_left_alone(facts, later, now) and may_start(later, then) {
      look is some(at) and at <= then
    }
  }
}

// Returns what keeps the step from starting, or none if it may start.
pub fn Facts.hold(self, now: Moment) -> Hold? {
  claim (result is none) == may_start(self, now)

  // The harms: a step starts over an objection, with nobody told, or within a period of any mail.
  claim if @open_objections > 0 { result is not none }
  claim if every notice in @notices { notice.accepted_at is none } { result is not none }
  claim every notice in @notices {
    if notice.accepted_at is some(at) and now < at + @period { result is not none }
  }

  // Or someone is put on call, and it starts before they're told or within a period of that change.
  claim every shift in @shifts {
    if every notice in @notices {
      notice.accepted_at is none or not notice.shift_ids.has(shift.id)
    } {
      result is not none
    }
  }

  claim every notice in @notices {
    if now < notice.queued_at + @period { result is not none }
  }

  if @open_objections > 0 { return :objection }
  if not @is_staffed() { return :nobody_on_call }
  ends = @period_ends_at() else return :mail_not_accepted
  if now < ends { :notice_period } else { none }
}

fn Facts.is_staffed(self) -> Bool {
  not @shifts.is_empty() and @systems.all(system => @shifts.any(shift => shift.system == system))
}

// Returns none while the clock hasn't started.
pub fn Facts.period_ends_at(self) -> Moment? {
  if not @is_staffed() or not @shifts.all(shift => @was_told(shift)) { return none }
  latest = try @notices.max_by(notice => notice.last_event_at())
  latest.last_event_at() + @period
}

fn Facts.was_told(self, shift: Shift) -> Bool {
  @notices.any(notice => notice.accepted_at is not none and notice.shift_ids.has(shift.id))
}

// A notice that was only queued counts too. So adding someone restarts the period even if they're
// taken off again before their mail goes out.
fn Notice.last_event_at(self) -> Moment {
  if @accepted_at is some(at) and at > @queued_at { at } else { @queued_at }
}
