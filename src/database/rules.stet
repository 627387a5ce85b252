// The rules that are in force. The database checks them at each commit, whatever made the change.
// They say again what the gate and the routes decide, in case one of those is given the wrong rows.
//
// Each is a migration that has run, so don't edit it. To change one, add its successor under a new
// name, and move it to retired.stet with a step that drops it.
import server/db
import server/db_rules

// ## Starting a step
// Between them, these ask all that the gate does.

pub const step_starts_in_turn: db.Step = db_rules.on_update(
  "step_starts_in_turn",
  "step",
  """
    new.state <> 'running' or old.state = 'running' or not exists (
      select 1 from step earlier
      where earlier.execution_id = new.execution_id and earlier.number < new.number
        and earlier.state <> 'succeeded')
    """,
)

pub const step_starts_unopposed: db.Step = db_rules.on_update(
  "step_starts_unopposed",
  "step",
  """
    new.state <> 'running' or old.state = 'running' or not exists (
      select 1 from objection where objection.step_id = new.id and objection.closed_at is null)
    """,
)

// A step waits only with a notice for every shift. It starts only if each of its systems has
// someone on call, those notices were accepted, and a period has passed since the last. Only this
// round's notices count. It's one rule because each that reads the shifts makes every change to a
// step wait its turn.
pub const step_gives_full_notice_this_round: db.Step = db_rules.on_update(
  "step_gives_full_notice_this_round",
  "step",
  """
    case when new.notice_seconds is null or new.state = old.state then true
    when new.state = 'waiting' then not exists (
      select 1 from shift where shift.system = any(new.systems) and not exists (
        select 1 from notice
        where notice.step_id = new.id and notice.round = new.round
          and notice.member_id = shift.member_id and shift.id = any(notice.shift_ids)))
    when new.state = 'running' then
      not exists (
        select 1 from unnest(new.systems) as affected (name)
        where not exists (select 1 from shift where shift.system = affected.name))
      and not exists (
        select 1 from shift where shift.system = any(new.systems) and not exists (
          select 1 from notice
          where notice.step_id = new.id and notice.round = new.round
            and notice.member_id = shift.member_id and shift.id = any(notice.shift_ids)
            and notice.accepted_at is not null))
      and not exists (
        select 1 from notice
        where notice.step_id = new.id and notice.round = new.round and now() <
          greatest(notice.queued_at, notice.accepted_at) + new.notice_seconds * interval '1 second')
    else true end
    """,
)

// The period has run even without its outages. The trigger that `retired.step_leaves_out_outages`
// made calls this at the commit of each destructive step's start, and a refusal still has that
// name.
//
// As one of db_rules, this would have every heartbeat wait its turn among the changes to steps. It
// needs no turn, since it sees an outage whether or not a beat has recorded that yet.
pub const step_leaves_out_outages_this_round: db.Step = db.step(
  "step_leaves_out_outages_this_round",
  """
    create or replace function check_step_leaves_out_outages() returns trigger language plpgsql as $$
    declare
      told_at timestamptz := (
        select max(greatest(queued_at, accepted_at)) from notice
        where step_id = new.id and round = new.round);
      away interval := (
        select sum(least(ended_at, now()) - greatest(began_at, told_at)) from (
          select began_at, ended_at from outage
          union all
          select seen_at, now() from heartbeat where now() - seen_at > interval '30 seconds') known
        where ended_at > told_at and began_at < now());
    begin
      if now() - told_at - away < new.notice_seconds * interval '1 second' then
        raise 'an outage was counted as notice'
          using errcode = '23R01', constraint = 'step_leaves_out_outages';
      end if;
      return null;
    end $$
    """,
)

// Like the rule about outages, this needs no turn. A start that races an answer sees either the
// open objection or its reply.
pub const step_gives_reply_time: db.Step = db.step(
  "step_gives_reply_time",
  """
    create function check_step_gives_reply_time() returns trigger language plpgsql as $$
    begin
      if exists (
        select 1 from reply, greatest(answered_at, accepted_at) as told_at
        where step_id = new.id and approved_at is null and (
          (accepted_at is null and exists (
            select 1 from shift
            where shift.member_id = reply.member_id and shift.system = any(new.systems)))
          or now() - told_at - (
            select coalesce(sum(least(ended_at, now()) - greatest(began_at, told_at)), '0') from (
              select began_at, ended_at from outage
              union all
              select seen_at, now() from heartbeat where now() - seen_at > interval '30 seconds') known
            where ended_at > told_at and began_at < now()
          ) < least(new.notice_seconds, 900) * interval '1 second'))
      then
        raise 'an objector has not had their reply time'
          using errcode = '23R01', constraint = 'step_gives_reply_time';
      end if;
      return null;
    end $$;
    create constraint trigger step_gives_reply_time after update on step
      deferrable initially deferred for each row
      when (new.state = 'running' and old.state <> 'running' and new.notice_seconds is not null)
      execute function check_step_gives_reply_time()
    """,
)

// A server that was left running could find the backup before that start.
pub const step_never_starts_in_a_copy: db.Step = db.step(
  "step_never_starts_in_a_copy",
  """
    create function check_database_is_no_copy() returns trigger language plpgsql as $$
    begin
      if exists (select 1 from st_origin where is_copy) then
        raise 'the database has been restored, so the server has to be restarted'
          using errcode = '23R01', constraint = 'step_never_starts_in_a_copy';
      end if;
      return null;
    end $$;
    create constraint trigger step_never_starts_in_a_copy after update on step
      deferrable initially deferred for each row
      when (new.state = 'running' and old.state <> 'running')
      execute function check_database_is_no_copy()
    """,
)

pub const step_is_dated_by_its_try: db.Step = db_rules.on_update(
  "step_is_dated_by_its_try",
  "step",
  """
    case when new.state = 'running' and old.state <> 'running' then new.started_at = now()
    when new.state = 'waiting' then new.started_at is null
    else new.started_at is not distinct from old.started_at end
    """,
)

// ## Steps and executions
// A start is judged by other rows. From here on, most rules keep those from being forged, changed
// or deleted.

pub const step_begins_pending: db.Step = db_rules.on_insert(
  "step_begins_pending",
  "step",
  "new.state = 'pending' and new.started_at is null",
)

pub const step_goes_back_by_miss_or_resume: db.Step = db_rules.on_update(
  "step_goes_back_by_miss_or_resume",
  "step",
  """
    new.state = old.state
    or (old.state = 'pending' and new.state in ('waiting', 'running', 'canceled'))
    or (old.state = 'waiting' and new.state = 'canceled')
    or (old.state = 'waiting' and new.state = 'running' and not old.is_called_off)
    or (old.state = 'waiting' and new.state = 'failed' and old.misses > 0)
    or (old.state = 'running' and new.state = 'waiting' and new.misses = old.misses + 1)
    or (old.state = 'running' and new.state in ('unknown', 'succeeded', 'failed'))
    or (old.state = 'unknown' and new.state in ('succeeded', 'failed'))
    or (old.state = 'canceled' and new.state = 'pending')
    """,
)

pub const step_keeps_its_definition: db.Step = db_rules.on_update(
  "step_keeps_its_definition",
  "step",
  """
    (new.id, new.execution_id, new.number, new.name, new.command, new.notice_seconds, new.systems)
    is not distinct from
    (old.id, old.execution_id, old.number, old.name, old.command, old.notice_seconds, old.systems)
    """,
)

pub const step_is_never_deleted: db.Step =
  db_rules.on_delete("step_is_never_deleted", "step", "false")

pub const execution_keeps_its_owner: db.Step =
  db_rules.on_update("execution_keeps_its_owner", "execution", "new.owner_id = old.owner_id")

// ## Resuming

// A resume makes a canceled step pending, or takes back the cancel of a try that's under way.
// Either begins a new round, and nothing else does.
pub const step_has_new_round_when_resumed: db.Step = db_rules.on_update(
  "step_has_new_round_when_resumed",
  "step",
  """
    case when old.state = 'canceled' and new.state <> 'canceled' then
      new.round = old.round + 1 and new.ended_at is null
    when old.is_called_off and not new.is_called_off then
      new.round = old.round + 1 and old.state = 'running' and new.state = 'running'
    else new.round = old.round end
    """,
)

// As one of db_rules, this would have changes to members and approvals wait their turn.
pub const step_is_resumed_with_its_execution: db.Step = db.step(
  "step_is_resumed_with_its_execution",
  """
    create function check_step_is_resumed_with_its_execution() returns trigger language plpgsql as $$
    begin
      if exists (
        select 1 from execution join person on person.id = execution.owner_id
        where execution.id = new.execution_id and (execution.is_restored or person.is_disabled))
      or exists (
        select 1 from step where execution_id = new.execution_id and state in ('failed', 'canceled'))
      or (old.state = 'canceled' and exists (select 1 from approval where step_id = new.id))
      then
        raise 'a step was brought back by something other than a resume'
          using errcode = '23R01', constraint = 'step_is_resumed_with_its_execution';
      end if;
      return null;
    end $$;
    create constraint trigger step_is_resumed_with_its_execution after update on step
      deferrable initially deferred for each row when (new.round <> old.round)
      execute function check_step_is_resumed_with_its_execution()
    """,
)

pub const execution_stays_restored: db.Step = db_rules.on_update(
  "execution_stays_restored",
  "execution",
  "new.is_restored or not old.is_restored",
)

// ## Notices and shifts

pub const notice_begins_unaccepted: db.Step = db_rules.on_insert(
  "notice_begins_unaccepted",
  "notice",
  "new.accepted_at is null and new.queued_at = now()",
)

// This needs no turn. A round only goes up, so a notice that races a resume just doesn't count.
pub const notice_begins_in_this_round: db.Step = db.step(
  "notice_begins_in_this_round",
  """
    create function check_notice_is_of_this_round() returns trigger language plpgsql as $$
    begin
      if new.round <> (select round from step where id = new.step_id) then
        raise 'a notice is not of the round that its step is in'
          using errcode = '23R01', constraint = 'notice_begins_in_this_round';
      end if;
      return null;
    end $$;
    create constraint trigger notice_begins_in_this_round after insert on notice
      for each row execute function check_notice_is_of_this_round()
    """,
)

pub const notice_keeps_its_reader: db.Step = db_rules.on_update(
  "notice_keeps_its_reader",
  "notice",
  """
    (new.step_id, new.member_id, new.shift_ids, new.queued_at)
      = (old.step_id, old.member_id, old.shift_ids, old.queued_at)
    """,
)

pub const notice_keeps_its_round: db.Step =
  db_rules.on_update("notice_keeps_its_round", "notice", "new.round = old.round")

pub const notice_is_never_backdated: db.Step = db_rules.on_update(
  "notice_is_never_backdated",
  "notice",
  """
    new.accepted_at is not distinct from old.accepted_at
    or new.accepted_at >= greatest(old.accepted_at, now())
    """,
)

pub const notice_is_never_deleted: db.Step =
  db_rules.on_delete("notice_is_never_deleted", "notice", "false")

// A new shift comes with a notice of each step that's waiting on its system. As one of db_rules,
// this would have every change to a step or a notice wait its turn. If another program's insert
// gets past it by a race, the step still can't start. It has their error code, so it's reported as
// they are.
pub const shift_begins_with_notices: db.Step = db.step(
  "shift_begins_with_notices",
  """
    create function check_shift_has_notices() returns trigger language plpgsql as $$
    begin
      if exists (
        select 1 from step where step.state = 'waiting' and new.system = any(step.systems)
        and not exists (
          select 1 from notice
          where notice.step_id = step.id and notice.member_id = new.member_id
            and new.id = any(notice.shift_ids)))
      then
        raise 'a new shift has no notice'
          using errcode = '23R01', constraint = 'shift_begins_with_notices';
      end if;
      return null;
    end $$;
    create constraint trigger shift_begins_with_notices after insert on shift
      deferrable initially deferred for each row execute function check_shift_has_notices()
    """,
)

pub const shift_is_never_edited: db.Step =
  db_rules.on_update("shift_is_never_edited", "shift", "false")

// ## Objections

pub const objection_begins_open: db.Step =
  db_rules.on_insert("objection_begins_open", "objection", "new.closed_at is null")

pub const objection_closed_by_author_or_owner: db.Step = db_rules.on_update(
  "objection_closed_by_author_or_owner",
  "objection",
  """
    old.closed_at is null and (
      (new.answer is null and new.closed_by = new.author_id)
      or (new.answer is not null and exists (
        select 1 from step join execution on execution.id = step.execution_id
        where step.id = new.step_id and execution.owner_id = new.closed_by)))
    """,
)

pub const objection_keeps_its_step_and_author: db.Step = db_rules.on_update(
  "objection_keeps_its_step_and_author",
  "objection",
  "new.step_id = old.step_id and new.author_id = old.author_id",
)

pub const objection_is_never_deleted: db.Step =
  db_rules.on_delete("objection_is_never_deleted", "objection", "false")

// ## Reply times

// An older build would answer with no reply time, so it mustn't start again.
pub const answer_comes_with_reply_time: db.Step = db_rules.on_update(
  "answer_comes_with_reply_time",
  "objection",
  """
    new.answer is null or new.closed_by = new.author_id
    or exists (select 1 from reply where reply.objection_id = new.id)
    """,
).block_rollback()

pub const reply_begins_with_its_answer: db.Step = db_rules.on_insert(
  "reply_begins_with_its_answer",
  "reply",
  """
    new.accepted_at is null and new.approved_at is null and new.answered_at = now() and exists (
      select 1 from objection
      where objection.id = new.objection_id and objection.answer is not null
        and objection.step_id = new.step_id and objection.author_id = new.member_id)
    """,
)

pub const reply_keeps_its_answer: db.Step = db_rules.on_update(
  "reply_keeps_its_answer",
  "reply",
  """
    (new.objection_id, new.step_id, new.member_id, new.answered_at)
      = (old.objection_id, old.step_id, old.member_id, old.answered_at)
    """,
)

pub const reply_is_never_backdated: db.Step = db_rules.on_update(
  "reply_is_never_backdated",
  "reply",
  """
    new.accepted_at is not distinct from old.accepted_at
    or new.accepted_at >= greatest(old.accepted_at, now())
    """,
)

pub const reply_is_approved_by_its_objector: db.Step = db_rules.on_update(
  "reply_is_approved_by_its_objector",
  "reply",
  """
    new.approved_at is not distinct from old.approved_at or (new.approved_at = now() and exists (
      select 1 from approval
      where approval.step_id = new.step_id and approval.member_id = new.member_id))
    """,
)

pub const reply_is_never_deleted: db.Step =
  db_rules.on_delete("reply_is_never_deleted", "reply", "false")

// ## Outages

pub const heartbeat_skips_no_outage: db.Step = db_rules.on_update(
  "heartbeat_skips_no_outage",
  "heartbeat",
  """
    new.seen_at = now() and (new.seen_at - old.seen_at <= interval '30 seconds' or exists (
      select 1 from outage where outage.began_at = old.seen_at and outage.ended_at = new.seen_at))
    """,
)

pub const heartbeat_is_never_deleted: db.Step =
  db_rules.on_delete("heartbeat_is_never_deleted", "heartbeat", "false")

pub const outage_is_never_edited: db.Step =
  db_rules.on_update("outage_is_never_edited", "outage", "false")

// One that ends in the future is from a clock that was wrong, and would hold every period until
// then.
pub const past_outage_is_never_deleted: db.Step =
  db_rules.on_delete("past_outage_is_never_deleted", "outage", "old.ended_at > now()")

// ## Invitations

pub const invitation_ends_with_its_sender: db.Step = db_rules.always(
  "invitation_ends_with_its_sender",
  "invitation",
  "not exists (select 1 from person where person.id = invitation.sender_id and person.is_disabled)",
)
