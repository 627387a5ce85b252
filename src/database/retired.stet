// Rules that are no longer in force, and the steps that dropped them. rules.stet has today's. These
// are kept as they were, since they're migrations that have run.
import server/db
import server/db_rules

// This and the next rule were replaced by `rules.step_goes_back_by_miss_or_resume`.
pub const step_only_moves_forward: db.Step = db_rules.on_update(
  "step_only_moves_forward",
  "step",
  """
    new.state = old.state
    or (old.state = 'pending' and new.state in ('waiting', 'running', 'canceled'))
    or (old.state = 'waiting' and new.state in ('running', 'canceled'))
    or (old.state = 'running' and new.state in ('unknown', 'succeeded', 'failed'))
    or (old.state = 'unknown' and new.state in ('succeeded', 'failed'))
    """,
)

pub const drop_step_only_moves_forward: db.Step = db_rules.drop("step_only_moves_forward")

pub const step_goes_back_only_after_a_miss: db.Step = db_rules.on_update(
  "step_goes_back_only_after_a_miss",
  "step",
  """
    new.state = old.state
    or (old.state = 'pending' and new.state in ('waiting', 'running', 'canceled'))
    or (old.state = 'waiting' and new.state = 'canceled')
    or (old.state = 'waiting' and new.state = 'running' and not old.is_called_off)
    or (old.state = 'waiting' and new.state = 'failed' and old.misses > 0)
    or (old.state = 'running' and new.state = 'waiting' and new.misses = old.misses + 1)
    or (old.state = 'running' and new.state in ('unknown', 'succeeded', 'failed'))
    or (old.state = 'unknown' and new.state in ('succeeded', 'failed'))
    """,
)

pub const drop_step_goes_back_only_after_a_miss: db.Step =
  db_rules.drop("step_goes_back_only_after_a_miss")

// This and the next rule were replaced by `rules.step_gives_full_notice_this_round`.
pub const step_starts_after_notice: db.Step = db_rules.on_update(
  "step_starts_after_notice",
  "step",
  """
    new.state <> 'running' or old.state = 'running' or new.notice_seconds is null or (
      exists (select 1 from shift where shift.system = any(new.systems))
      and not exists (
        select 1 from shift where shift.system = any(new.systems) and not exists (
          select 1 from notice
          where notice.step_id = new.id and notice.member_id = shift.member_id
            and shift.id = any(notice.shift_ids)
            and notice.accepted_at + new.notice_seconds * interval '1 second' <= new.started_at)))
    """,
)

pub const drop_step_starts_after_notice: db.Step = db_rules.drop("step_starts_after_notice")

pub const step_gives_full_notice: db.Step = db_rules.on_update(
  "step_gives_full_notice",
  "step",
  """
    case when new.notice_seconds is null or new.state = old.state then true
    when new.state = 'waiting' then not exists (
      select 1 from shift where shift.system = any(new.systems) and not exists (
        select 1 from notice
        where notice.step_id = new.id and notice.member_id = shift.member_id
          and shift.id = any(notice.shift_ids)))
    when new.state = 'running' then
      not exists (
        select 1 from unnest(new.systems) as affected (name)
        where not exists (select 1 from shift where shift.system = affected.name))
      and not exists (
        select 1 from shift where shift.system = any(new.systems) and not exists (
          select 1 from notice
          where notice.step_id = new.id and notice.member_id = shift.member_id
            and shift.id = any(notice.shift_ids) and notice.accepted_at is not null))
      and not exists (
        select 1 from notice
        where notice.step_id = new.id and now() <
          greatest(notice.queued_at, notice.accepted_at) + new.notice_seconds * interval '1 second')
    else true end
    """,
)

pub const drop_step_gives_full_notice: db.Step = db_rules.drop("step_gives_full_notice")

// This was replaced by `rules.step_is_dated_by_its_try`.
pub const step_start_is_dated_now: db.Step = db_rules.on_update(
  "step_start_is_dated_now",
  "step",
  """
    case when new.state = 'running' and old.state <> 'running' then new.started_at = now()
    else new.started_at is not distinct from old.started_at end
    """,
)

pub const drop_step_start_is_dated_now: db.Step = db_rules.drop("step_start_is_dated_now")

// The function here was replaced by `rules.step_leaves_out_outages_this_round`. The trigger is
// still in place, and calls that one.
pub const step_leaves_out_outages: db.Step = db.step(
  "step_leaves_out_outages",
  """
    create function check_step_leaves_out_outages() returns trigger language plpgsql as $$
    declare
      told_at timestamptz :=
        (select max(greatest(queued_at, accepted_at)) from notice where step_id = new.id);
      away interval := (
        select sum(least(ended_at, now()) - greatest(began_at, told_at)) from (
          select began_at, ended_at from outage
          union all
          select seen_at, now() from heartbeat where now() - seen_at > interval '30 seconds') known
        where ended_at > told_at and began_at < now());
    begin
      if now() - told_at - away < new.notice_seconds * interval '1 second' then
        raise 'an outage was counted as notice'
          using errcode = '23R01', constraint = 'step_leaves_out_outages';
      end if;
      return null;
    end $$;
    create constraint trigger step_leaves_out_outages after update on step
      deferrable initially deferred for each row
      when (new.state = 'running' and old.state <> 'running' and new.notice_seconds is not null)
      execute function check_step_leaves_out_outages()
    """,
)
