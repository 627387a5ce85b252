// A waiting step is stuck while one of its systems has nobody on call, or it's held for a mail
// whose latest try was rejected.
import sql { Row }
import ./access
import ./gate { Facts }

// It has either the system that has nobody, or the address whose mail was rejected.
pub data Cause is Row { step_id: Int, system: Text?, email: Text? }

// A step is stuck exactly when it has one of these.
pub fn causes() -> sql.Rows<Cause> {
  """
    select step.id as step_id, cause.system, cause.email
    from {access.steps()}, lateral (
      select affected.name as system, null as email from unnest(step.systems) as affected (name)
      where not exists (select 1 from {access.shifts()} where shift.system = affected.name)
      union all
      select null, person.email
      from {access.notices()} join {access.people()} on person.id = notice.member_id
      where notice.step_id = step.id and notice.round = step.round and notice.fate = 'rejected'
        and exists (select 1 from {access.shifts()} where shift.id = any(notice.shift_ids))
      union all
      select null, person.email
      from {access.replies()} join {access.people()} on person.id = reply.member_id
      where reply.step_id = step.id and reply.fate = 'rejected' and reply.approved_at is null
        and exists (
          select 1 from {access.shifts()}
          where shift.member_id = reply.member_id and shift.system = any(step.systems))) cause
    where step.state = 'waiting'
    """
}

// Most steps aren't stuck when they begin to wait, and this saves asking `causes` about those. So
// it has to be true of any that could have one. None is held by a rejected notice, since no notice
// that it waits for has been tried yet.
pub fn is_possible_at_once(facts: Facts) -> Bool {
  not facts.is_staffed() or not facts.replies.is_empty()
}
