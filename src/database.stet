// The order of the migrations, and how accounts are kept. The files in database/ say what they do:
// - restores.stet has all that the first start on a restored backup does.
// - retired.stet has the rules that have been replaced.
import server/db
import server/db_rules
import server/idempotency_sql
import server/jobs_sql
import server/members
import server/members_sql
import server/session_sql
import ./database/restores
import ./database/retired

// A member's name is the address that their notices go to.
pub const logins: members_sql.Accounts = members_sql.Accounts {
  options: members.Options { names: :confirmed_emails },
}

pub type Migrations {}

// At startup the server runs any of these that it hasn't run before. To change a table, add a step
// at the end, and never edit one that has run.
pub Migrations is db.Schema {
  steps = [
    db.app_id("3568b633e0cc7276"),
    members_sql.create_table,
    members_sql.create_reset_table,
    session_sql.create_table,
    idempotency_sql.create_table,
    jobs_sql.create_calls_table,

    // The members who have chosen a password. A transaction can't read the library's own table.
    db.step(
      "create_person",
      """
        create table person (
          id text primary key references st_member,
          email text not null,
          is_disabled boolean not null default false)
        """,
    ),

    // A shift is one member's place on one system's on-call list. Someone who's taken off and put
    // back has a new shift, with a new id.
    db.step(
      "create_system_and_shift",
      """
        create table system (name text primary key);
        create table shift (
          id bigserial primary key,
          system text not null references system,
          member_id text not null references person,
          since timestamptz not null default now(),
          unique (system, member_id));
        create index shift_by_member on shift (member_id)
        """,
    ),
    db.step(
      "create_runbook",
      """
        create table runbook (
          id bigserial primary key,
          name text not null,
          author_id text not null references person,
          steps jsonb not null)
        """,
    ),

    // A step's due_at is when the server next looks at it.
    db.step(
      "create_execution_and_step",
      """
        create table execution (
          id bigserial primary key,
          runbook_id bigint not null references runbook,
          owner_id text not null references person,
          start_at timestamptz not null);
        create index execution_by_owner on execution (owner_id);
        create table step (
          id bigserial primary key,
          execution_id bigint not null references execution,
          number bigint not null,
          name text not null,
          command text not null,
          notice_seconds bigint check (notice_seconds > 0),
          systems text[] not null,
          state text not null default 'pending',
          due_at timestamptz,
          started_at timestamptz,
          ended_at timestamptz,
          unique (execution_id, number),
          check ((notice_seconds is null) = (cardinality(systems) = 0)));
        create index step_by_due on step (due_at, id) where due_at is not null;
        create index step_waiting on step (id) where state = 'waiting'
        """,
    ),

    // A notice outlives its shifts, since it still counts toward the period.
    db.step(
      "create_notice",
      """
        create table notice (
          id bigserial primary key,
          step_id bigint not null references step,
          member_id text not null references person,
          shift_ids bigint[] not null,
          queued_at timestamptz not null default now(),
          due_at timestamptz default now(),
          tries bigint not null default 0,
          fate text not null default 'queued',
          accepted_at timestamptz,
          check ((fate = 'accepted') = (accepted_at is not null)));
        create index notice_by_step on notice (step_id, id);
        create index notice_by_due on notice (due_at, id) where due_at is not null
        """,
    ),
    db.step(
      "create_approval_and_objection",
      """
        create table approval (
          step_id bigint not null references step,
          member_id text not null references person,
          approved_at timestamptz not null default now(),
          primary key (step_id, member_id));
        create table objection (
          id bigserial primary key,
          step_id bigint not null references step,
          author_id text not null references person,
          reason text not null,
          raised_at timestamptz not null default now(),
          closed_at timestamptz,
          closed_by text references person,
          answer text,
          check ((closed_at is null) = (closed_by is null)));
        create index objection_by_step on objection (step_id, id)
        """,
    ),
    retired.step_only_moves_forward,
    db_rules.on_update(
      "step_starts_in_turn",
      "step",
      """
        new.state <> 'running' or old.state = 'running' or not exists (
          select 1 from step earlier
          where earlier.execution_id = new.execution_id and earlier.number < new.number
            and earlier.state <> 'succeeded')
        """,
    ),
    db_rules.on_update(
      "step_starts_unopposed",
      "step",
      """
        new.state <> 'running' or old.state = 'running' or not exists (
          select 1 from objection where objection.step_id = new.id and objection.closed_at is null)
        """,
    ),
    retired.step_starts_after_notice,
    db_rules.on_update(
      "objection_closed_by_author_or_owner",
      "objection",
      """
        old.closed_at is null and (
          (new.answer is null and new.closed_by = new.author_id)
          or (new.answer is not null and exists (
            select 1 from step join execution on execution.id = step.execution_id
            where step.id = new.step_id and execution.owner_id = new.closed_by)))
        """,
    ),
    retired.step_gives_full_notice,
    retired.drop_step_starts_after_notice,
    retired.step_start_is_dated_now,

    // A start is judged by other rows, so these keep those from being forged, changed or deleted.
    db_rules.on_insert(
      "step_begins_pending",
      "step",
      "new.state = 'pending' and new.started_at is null",
    ),
    db_rules.on_update(
      "step_keeps_its_definition",
      "step",
      """
        (new.id, new.execution_id, new.number, new.name, new.command, new.notice_seconds, new.systems)
        is not distinct from
        (old.id, old.execution_id, old.number, old.name, old.command, old.notice_seconds, old.systems)
        """,
    ),
    db_rules.on_delete("step_is_never_deleted", "step", "false"),
    db_rules.on_insert(
      "notice_begins_unaccepted",
      "notice",
      "new.accepted_at is null and new.queued_at = now()",
    ),
    db_rules.on_update(
      "notice_keeps_its_reader",
      "notice",
      """
        (new.step_id, new.member_id, new.shift_ids, new.queued_at)
          = (old.step_id, old.member_id, old.shift_ids, old.queued_at)
        """,
    ),
    db_rules.on_update(
      "notice_is_never_backdated",
      "notice",
      """
        new.accepted_at is not distinct from old.accepted_at
        or new.accepted_at >= greatest(old.accepted_at, now())
        """,
    ),
    db_rules.on_delete("notice_is_never_deleted", "notice", "false"),
    db_rules.on_insert("objection_begins_open", "objection", "new.closed_at is null"),
    db_rules.on_update(
      "objection_keeps_its_step_and_author",
      "objection",
      "new.step_id = old.step_id and new.author_id = old.author_id",
    ),
    db_rules.on_delete("objection_is_never_deleted", "objection", "false"),
    db_rules.on_update("execution_keeps_its_owner", "execution", "new.owner_id = old.owner_id"),
    db_rules.on_update("shift_is_never_edited", "shift", "false"),

    // A new shift comes with a notice of each step that's waiting on its system. As one of
    // db_rules, this would have every change to a step or a notice wait its turn. If another
    // program's insert gets past it by a race, the step still can't start. It has their error code,
    // so it's reported as they are.
    db.step(
      "shift_begins_with_notices",
      """
        create function check_shift_has_notices() returns trigger language plpgsql as $$
        begin
          if exists (
            select 1 from step where step.state = 'waiting' and new.system = any(step.systems)
            and not exists (
              select 1 from notice
              where notice.step_id = step.id and notice.member_id = new.member_id
                and new.id = any(notice.shift_ids)))
          then
            raise 'a new shift has no notice'
              using errcode = '23R01', constraint = 'shift_begins_with_notices';
          end if;
          return null;
        end $$;
        create constraint trigger shift_begins_with_notices after insert on shift
          deferrable initially deferred for each row execute function check_shift_has_notices()
        """,
    ),

    // A miss is a try whose request never left for the runner, after which its step waits again.
    // The misses are those since anything else held it. `is_called_off` says that its execution was
    // canceled during a try.
    db.step(
      "add_step_misses",
      """
        alter table step
          add column misses bigint not null default 0,
          add column first_missed_at timestamptz,
          add column is_called_off boolean not null default false
        """,
    ),
    retired.step_goes_back_only_after_a_miss,
    retired.drop_step_only_moves_forward,
    db_rules.on_update(
      "step_is_dated_by_its_try",
      "step",
      """
        case when new.state = 'running' and old.state <> 'running' then new.started_at = now()
        when new.state = 'waiting' then new.started_at is null
        else new.started_at is not distinct from old.started_at end
        """,
    ),
    retired.drop_step_start_is_dated_now,

    // The heartbeat is one row, with the last time that a copy was seen running. Builds from before
    // it left only the times of their work to go by. They mustn't start again, since all of their
    // time would be taken for an outage.
    db.step(
      "create_heartbeat_and_outage",
      """
        create table heartbeat (
          id boolean primary key default true check (id),
          seen_at timestamptz not null);
        insert into heartbeat (seen_at) select coalesce(greatest(
          (select max(greatest(queued_at, accepted_at)) from notice),
          (select max(greatest(started_at, ended_at)) from step)), now());
        create table outage (
          id bigserial primary key,
          began_at timestamptz not null,
          ended_at timestamptz not null,
          check (began_at < ended_at))
        """,
    ).block_rollback(),
    db_rules.on_update(
      "heartbeat_skips_no_outage",
      "heartbeat",
      """
        new.seen_at = now() and (new.seen_at - old.seen_at <= interval '30 seconds' or exists (
          select 1 from outage where outage.began_at = old.seen_at and outage.ended_at = new.seen_at))
        """,
    ),
    db_rules.on_delete("heartbeat_is_never_deleted", "heartbeat", "false"),
    db_rules.on_update("outage_is_never_edited", "outage", "false"),

    // One that ends in the future is from a clock that was wrong, and would hold every period until
    // then.
    db_rules.on_delete("past_outage_is_never_deleted", "outage", "old.ended_at > now()"),
    retired.step_leaves_out_outages,
    restores.drop_unsent_alerts,
    restores.alert_owners,
    restores.cancel_unstarted_steps,
    restores.put_running_steps_in_doubt,

    // A server that was left running could find the backup before that start.
    db.step(
      "step_never_starts_in_a_copy",
      """
        create function check_database_is_no_copy() returns trigger language plpgsql as $$
        begin
          if exists (select 1 from st_origin where is_copy) then
            raise 'the database has been restored, so the server has to be restarted'
              using errcode = '23R01', constraint = 'step_never_starts_in_a_copy';
          end if;
          return null;
        end $$;
        create constraint trigger step_never_starts_in_a_copy after update on step
          deferrable initially deferred for each row
          when (new.state = 'running' and old.state <> 'running')
          execute function check_database_is_no_copy()
        """,
    ),

    // Who was the last to invite each member. An invitation is unused until its member is in
    // `person`.
    db.step(
      "create_invitation",
      """
        create table invitation (
          member_id text primary key references st_member on delete cascade,
          sender_id text not null references person);
        create index invitation_by_sender on invitation (sender_id)
        """,
    ),
    db_rules.always(
      "invitation_ends_with_its_sender",
      "invitation",
      "not exists (select 1 from person where person.id = invitation.sender_id and person.is_disabled)",
    ),

    // An alert is a mail to the owner of its step's execution.
    db.step(
      "create_alert",
      """
        create table alert (
          id bigserial primary key,
          step_id bigint not null references step,
          kind text not null,
          objection_id bigint references objection,
          queued_at timestamptz not null default now(),
          due_at timestamptz default now(),
          tries bigint not null default 0,
          fate text not null default 'queued',
          check ((objection_id is not null) = (kind in ('objection', 'withdrawal'))));
        create index alert_by_due on alert (due_at, id) where due_at is not null
        """,
    ),

    // A reply is an objector's chance to respond to an answer, and has the fate of their mail.
    db.step(
      "create_reply",
      """
        create table reply (
          objection_id bigint primary key references objection,
          step_id bigint not null references step,
          member_id text not null references person,
          answered_at timestamptz not null default now(),
          due_at timestamptz default now(),
          tries bigint not null default 0,
          fate text not null default 'queued',
          accepted_at timestamptz,
          check ((fate = 'accepted') = (accepted_at is not null)));
        create index reply_by_step on reply (step_id, objection_id);
        create index reply_by_due on reply (due_at, objection_id) where due_at is not null
        """,
    ),

    // An approval is deleted if its giver objects again, but the reply time that it ended stays
    // ended.
    db.step("add_reply_approved_at", "alter table reply add column approved_at timestamptz"),

    // An older build would answer with no reply time, so it mustn't start again.
    db_rules.on_update(
      "answer_comes_with_reply_time",
      "objection",
      """
        new.answer is null or new.closed_by = new.author_id
        or exists (select 1 from reply where reply.objection_id = new.id)
        """,
    ).block_rollback(),
    db_rules.on_insert(
      "reply_begins_with_its_answer",
      "reply",
      """
        new.accepted_at is null and new.approved_at is null and new.answered_at = now() and exists (
          select 1 from objection
          where objection.id = new.objection_id and objection.answer is not null
            and objection.step_id = new.step_id and objection.author_id = new.member_id)
        """,
    ),
    db_rules.on_update(
      "reply_keeps_its_answer",
      "reply",
      """
        (new.objection_id, new.step_id, new.member_id, new.answered_at)
          = (old.objection_id, old.step_id, old.member_id, old.answered_at)
        """,
    ),
    db_rules.on_update(
      "reply_is_never_backdated",
      "reply",
      """
        new.accepted_at is not distinct from old.accepted_at
        or new.accepted_at >= greatest(old.accepted_at, now())
        """,
    ),
    db_rules.on_update(
      "reply_is_approved_by_its_objector",
      "reply",
      """
        new.approved_at is not distinct from old.approved_at or (new.approved_at = now() and exists (
          select 1 from approval
          where approval.step_id = new.step_id and approval.member_id = new.member_id))
        """,
    ),
    db_rules.on_delete("reply_is_never_deleted", "reply", "false"),

    // Like the rule about outages, this needs no turn. A start that races an answer sees either the
    // open objection or its reply.
    db.step(
      "step_gives_reply_time",
      """
        create function check_step_gives_reply_time() returns trigger language plpgsql as $$
        begin
          if exists (
            select 1 from reply, greatest(answered_at, accepted_at) as told_at
            where step_id = new.id and approved_at is null and (
              (accepted_at is null and exists (
                select 1 from shift
                where shift.member_id = reply.member_id and shift.system = any(new.systems)))
              or now() - told_at - (
                select coalesce(sum(least(ended_at, now()) - greatest(began_at, told_at)), '0') from (
                  select began_at, ended_at from outage
                  union all
                  select seen_at, now() from heartbeat where now() - seen_at > interval '30 seconds') known
                where ended_at > told_at and began_at < now()
              ) < least(new.notice_seconds, 900) * interval '1 second'))
          then
            raise 'an objector has not had their reply time'
              using errcode = '23R01', constraint = 'step_gives_reply_time';
          end if;
          return null;
        end $$;
        create constraint trigger step_gives_reply_time after update on step
          deferrable initially deferred for each row
          when (new.state = 'running' and old.state <> 'running' and new.notice_seconds is not null)
          execute function check_step_gives_reply_time()
        """,
    ),

    // A step has at most one alert that it's stuck, which keeps why: the systems that had nobody on
    // call, and the addresses whose mail was rejected. A step that's already held for a rejected
    // mail gets its alert at that mail's next try.
    db.step(
      "add_stuck_alerts",
      """
        alter table alert
          add column unstaffed text[] not null default array[]::text[],
          add column rejected text[] not null default array[]::text[];
        create unique index alert_once_stuck on alert (step_id) where kind = 'stuck';
        insert into alert (step_id, kind, unstaffed)
        select step.id, 'stuck', array_agg(distinct affected.name)
        from step, unnest(step.systems) as affected (name)
        where step.state = 'waiting' and not exists (select 1 from shift where system = affected.name)
        group by step.id
        """,
    ),

    // With these, an inbox is read without going through all that has ended.
    db.step(
      "index_unknown_steps",
      "create index concurrently if not exists step_unknown on step (id) where state = 'unknown'",
    ),
    db.step(
      "index_open_objections",
      "create index concurrently if not exists objection_open on objection (step_id, id) where closed_at is null",
    ),
    db.step(
      "index_replies_by_member",
      "create index concurrently if not exists reply_by_member on reply (member_id)",
    ),

    // An execution is restored if a marked backup held it, and it has canceled steps. Those may
    // have been run since, even if they were canceled in the backup. Earlier restores are known by
    // their alerts, and there's no telling before there were alerts. An older build would use up a
    // backup's mark without setting this, so it mustn't start again.
    db.step(
      "add_execution_is_restored",
      """
        alter table execution add column is_restored boolean not null default false;
        update execution set is_restored = true where id in (
          select execution_id from step where state = 'canceled' and ended_at <= greatest(
            (select max(queued_at) from alert where kind in ('restored_as_canceled', 'restored_as_unknown')),
            (select ran from st_step where name = 'create_alert')))
        """,
    ).block_rollback(),
    restores.mark_executions_restored,  // This has to come after the other restores.
    db_rules.on_update(
      "execution_stays_restored",
      "execution",
      "new.is_restored or not old.is_restored",
    ),

    // A step has a new round each time that it's resumed, and only that round's notices count.
    db.step("add_step_round", "alter table step add column round bigint not null default 0"),
    db.step("add_notice_round", "alter table notice add column round bigint not null default 0"),
    db_rules.on_update("notice_keeps_its_round", "notice", "new.round = old.round"),

    // This needs no turn. A round only goes up, so a notice that races a resume just doesn't count.
    db.step(
      "notice_begins_in_this_round",
      """
        create function check_notice_is_of_this_round() returns trigger language plpgsql as $$
        begin
          if new.round <> (select round from step where id = new.step_id) then
            raise 'a notice is not of the round that its step is in'
              using errcode = '23R01', constraint = 'notice_begins_in_this_round';
          end if;
          return null;
        end $$;
        create constraint trigger notice_begins_in_this_round after insert on notice
          for each row execute function check_notice_is_of_this_round()
        """,
    ),
    db_rules.on_update(
      "step_gives_full_notice_this_round",
      "step",
      """
        case when new.notice_seconds is null or new.state = old.state then true
        when new.state = 'waiting' then not exists (
          select 1 from shift where shift.system = any(new.systems) and not exists (
            select 1 from notice
            where notice.step_id = new.id and notice.round = new.round
              and notice.member_id = shift.member_id and shift.id = any(notice.shift_ids)))
        when new.state = 'running' then
          not exists (
            select 1 from unnest(new.systems) as affected (name)
            where not exists (select 1 from shift where shift.system = affected.name))
          and not exists (
            select 1 from shift where shift.system = any(new.systems) and not exists (
              select 1 from notice
              where notice.step_id = new.id and notice.round = new.round
                and notice.member_id = shift.member_id and shift.id = any(notice.shift_ids)
                and notice.accepted_at is not null))
          and not exists (
            select 1 from notice
            where notice.step_id = new.id and notice.round = new.round and now() <
              greatest(notice.queued_at, notice.accepted_at) + new.notice_seconds * interval '1 second')
        else true end
        """,
    ),
    retired.drop_step_gives_full_notice,
    db.step(
      "step_leaves_out_outages_this_round",
      """
        create or replace function check_step_leaves_out_outages() returns trigger language plpgsql as $$
        declare
          told_at timestamptz := (
            select max(greatest(queued_at, accepted_at)) from notice
            where step_id = new.id and round = new.round);
          away interval := (
            select sum(least(ended_at, now()) - greatest(began_at, told_at)) from (
              select began_at, ended_at from outage
              union all
              select seen_at, now() from heartbeat where now() - seen_at > interval '30 seconds') known
            where ended_at > told_at and began_at < now());
        begin
          if now() - told_at - away < new.notice_seconds * interval '1 second' then
            raise 'an outage was counted as notice'
              using errcode = '23R01', constraint = 'step_leaves_out_outages';
          end if;
          return null;
        end $$
        """,
    ),

    // A resume makes a canceled step pending, or takes back the cancel of a try that's under way.
    // Either begins a new round, and nothing else does.
    db_rules.on_update(
      "step_has_new_round_when_resumed",
      "step",
      """
        case when old.state = 'canceled' and new.state <> 'canceled' then
          new.round = old.round + 1 and new.ended_at is null
        when old.is_called_off and not new.is_called_off then
          new.round = old.round + 1 and old.state = 'running' and new.state = 'running'
        else new.round = old.round end
        """,
    ),

    // As one of db_rules, this would have changes to members and approvals wait their turn.
    db.step(
      "step_is_resumed_with_its_execution",
      """
        create function check_step_is_resumed_with_its_execution() returns trigger language plpgsql as $$
        begin
          if exists (
            select 1 from execution join person on person.id = execution.owner_id
            where execution.id = new.execution_id and (execution.is_restored or person.is_disabled))
          or exists (
            select 1 from step where execution_id = new.execution_id and state in ('failed', 'canceled'))
          or (old.state = 'canceled' and exists (select 1 from approval where step_id = new.id))
          then
            raise 'a step was brought back by something other than a resume'
              using errcode = '23R01', constraint = 'step_is_resumed_with_its_execution';
          end if;
          return null;
        end $$;
        create constraint trigger step_is_resumed_with_its_execution after update on step
          deferrable initially deferred for each row when (new.round <> old.round)
          execute function check_step_is_resumed_with_its_execution()
        """,
    ),
    db_rules.on_update(
      "step_goes_back_by_miss_or_resume",
      "step",
      """
        new.state = old.state
        or (old.state = 'pending' and new.state in ('waiting', 'running', 'canceled'))
        or (old.state = 'waiting' and new.state = 'canceled')
        or (old.state = 'waiting' and new.state = 'running' and not old.is_called_off)
        or (old.state = 'waiting' and new.state = 'failed' and old.misses > 0)
        or (old.state = 'running' and new.state = 'waiting' and new.misses = old.misses + 1)
        or (old.state = 'running' and new.state in ('unknown', 'succeeded', 'failed'))
        or (old.state = 'unknown' and new.state in ('succeeded', 'failed'))
        or (old.state = 'canceled' and new.state = 'pending')
        """,
    ),
    retired.drop_step_goes_back_only_after_a_miss,

    // Each admin whom ADMIN_EMAIL adds has a higher rank than the last, and an invited one has 2.
    // Earlier builds gave them all 3, but members' ids are in the order that they joined.
    db.step(
      "rank_added_admins",
      """
        update st_member set role = 2 + added.place from (
          select id, row_number() over (order by id collate "C") as place from st_member where role = 3) added
        where added.id = st_member.id;
        create sequence admin_rank;
        select setval('admin_rank', greatest(max(role), 2)) from st_member
        """,
    ),
  ]
}
