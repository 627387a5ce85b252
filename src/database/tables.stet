// The migrations that make the tables and add to them, oldest first. They've run, so don't edit
// them.
import server/db

// The members who have chosen a password. A transaction can't read the library's own table.
pub const create_person: db.Step = db.step(
  "create_person",
  """
    create table person (
      id text primary key references st_member,
      email text not null,
      is_disabled boolean not null default false)
    """,
)

// A shift is one member's place on one system's on-call list. Someone who's taken off and put back
// has a new shift, with a new id.
pub const create_system_and_shift: db.Step = db.step(
  "create_system_and_shift",
  """
    create table system (name text primary key);
    create table shift (
      id bigserial primary key,
      system text not null references system,
      member_id text not null references person,
      since timestamptz not null default now(),
      unique (system, member_id));
    create index shift_by_member on shift (member_id)
    """,
)

pub const create_runbook: db.Step = db.step(
  "create_runbook",
  """
    create table runbook (
      id bigserial primary key,
      name text not null,
      author_id text not null references person,
      steps jsonb not null)
    """,
)

// A step's due_at is when the server next looks at it.
pub const create_execution_and_step: db.Step = db.step(
  "create_execution_and_step",
  """
    create table execution (
      id bigserial primary key,
      runbook_id bigint not null references runbook,
      owner_id text not null references person,
      start_at timestamptz not null);
    create index execution_by_owner on execution (owner_id);
    create table step (
      id bigserial primary key,
      execution_id bigint not null references execution,
      number bigint not null,
      name text not null,
      command text not null,
      notice_seconds bigint check (notice_seconds > 0),
      systems text[] not null,
      state text not null default 'pending',
      due_at timestamptz,
      started_at timestamptz,
      ended_at timestamptz,
      unique (execution_id, number),
      check ((notice_seconds is null) = (cardinality(systems) = 0)));
    create index step_by_due on step (due_at, id) where due_at is not null;
    create index step_waiting on step (id) where state = 'waiting'
    """,
)

// A notice outlives its shifts, since it still counts toward the period.
pub const create_notice: db.Step = db.step(
  "create_notice",
  """
    create table notice (
      id bigserial primary key,
      step_id bigint not null references step,
      member_id text not null references person,
      shift_ids bigint[] not null,
      queued_at timestamptz not null default now(),
      due_at timestamptz default now(),
      tries bigint not null default 0,
      fate text not null default 'queued',
      accepted_at timestamptz,
      check ((fate = 'accepted') = (accepted_at is not null)));
    create index notice_by_step on notice (step_id, id);
    create index notice_by_due on notice (due_at, id) where due_at is not null
    """,
)

pub const create_approval_and_objection: db.Step = db.step(
  "create_approval_and_objection",
  """
    create table approval (
      step_id bigint not null references step,
      member_id text not null references person,
      approved_at timestamptz not null default now(),
      primary key (step_id, member_id));
    create table objection (
      id bigserial primary key,
      step_id bigint not null references step,
      author_id text not null references person,
      reason text not null,
      raised_at timestamptz not null default now(),
      closed_at timestamptz,
      closed_by text references person,
      answer text,
      check ((closed_at is null) = (closed_by is null)));
    create index objection_by_step on objection (step_id, id)
    """,
)

// A miss is a try whose request never left for the runner, after which its step waits again. The
// misses are those since anything else held it. `is_called_off` says that its execution was
// canceled during a try.
pub const add_step_misses: db.Step = db.step(
  "add_step_misses",
  """
    alter table step
      add column misses bigint not null default 0,
      add column first_missed_at timestamptz,
      add column is_called_off boolean not null default false
    """,
)

// The heartbeat is one row, with the last time that a copy was seen running. Builds from before it
// left only the times of their work to go by. They mustn't start again, since all of their time
// would be taken for an outage.
pub const create_heartbeat_and_outage: db.Step = db.step(
  "create_heartbeat_and_outage",
  """
    create table heartbeat (
      id boolean primary key default true check (id),
      seen_at timestamptz not null);
    insert into heartbeat (seen_at) select coalesce(greatest(
      (select max(greatest(queued_at, accepted_at)) from notice),
      (select max(greatest(started_at, ended_at)) from step)), now());
    create table outage (
      id bigserial primary key,
      began_at timestamptz not null,
      ended_at timestamptz not null,
      check (began_at < ended_at))
    """,
).block_rollback()

// Who was the last to invite each member. An invitation is unused until its member is in `person`.
pub const create_invitation: db.Step = db.step(
  "create_invitation",
  """
    create table invitation (
      member_id text primary key references st_member on delete cascade,
      sender_id text not null references person);
    create index invitation_by_sender on invitation (sender_id)
    """,
)

// An alert is a mail to the owner of its step's execution.
pub const create_alert: db.Step = db.step(
  "create_alert",
  """
    create table alert (
      id bigserial primary key,
      step_id bigint not null references step,
      kind text not null,
      objection_id bigint references objection,
      queued_at timestamptz not null default now(),
      due_at timestamptz default now(),
      tries bigint not null default 0,
      fate text not null default 'queued',
      check ((objection_id is not null) = (kind in ('objection', 'withdrawal'))));
    create index alert_by_due on alert (due_at, id) where due_at is not null
    """,
)

// A reply is an objector's chance to respond to an answer, and has the fate of their mail.
pub const create_reply: db.Step = db.step(
  "create_reply",
  """
    create table reply (
      objection_id bigint primary key references objection,
      step_id bigint not null references step,
      member_id text not null references person,
      answered_at timestamptz not null default now(),
      due_at timestamptz default now(),
      tries bigint not null default 0,
      fate text not null default 'queued',
      accepted_at timestamptz,
      check ((fate = 'accepted') = (accepted_at is not null)));
    create index reply_by_step on reply (step_id, objection_id);
    create index reply_by_due on reply (due_at, objection_id) where due_at is not null
    """,
)

// An approval is deleted if its giver objects again, but the reply time that it ended stays ended.
pub const add_reply_approved_at: db.Step =
  db.step("add_reply_approved_at", "alter table reply add column approved_at timestamptz")

// A step has at most one alert that it's stuck, which keeps why: the systems that had nobody on
// call, and the addresses whose mail was rejected. A step that's already held for a rejected mail
// gets its alert at that mail's next try.
pub const add_stuck_alerts: db.Step = db.step(
  "add_stuck_alerts",
  """
    alter table alert
      add column unstaffed text[] not null default array[]::text[],
      add column rejected text[] not null default array[]::text[];
    create unique index alert_once_stuck on alert (step_id) where kind = 'stuck';
    insert into alert (step_id, kind, unstaffed)
    select step.id, 'stuck', array_agg(distinct affected.name)
    from step, unnest(step.systems) as affected (name)
    where step.state = 'waiting' and not exists (select 1 from shift where system = affected.name)
    group by step.id
    """,
)

// With these, an inbox is read without going through all that has ended.
pub const index_unknown_steps: db.Step = db.step(
  "index_unknown_steps",
  "create index concurrently if not exists step_unknown on step (id) where state = 'unknown'",
)

pub const index_open_objections: db.Step = db.step(
  "index_open_objections",
  "create index concurrently if not exists objection_open on objection (step_id, id) where closed_at is null",
)

pub const index_replies_by_member: db.Step = db.step(
  "index_replies_by_member",
  "create index concurrently if not exists reply_by_member on reply (member_id)",
)

// An execution is restored if a marked backup held it, and it has canceled steps. Those may have
// been run since, even if they were canceled in the backup. Earlier restores are known by their
// alerts, and there's no telling before there were alerts. An older build would use up a backup's
// mark without setting this, so it mustn't start again.
pub const add_execution_is_restored: db.Step = db.step(
  "add_execution_is_restored",
  """
    alter table execution add column is_restored boolean not null default false;
    update execution set is_restored = true where id in (
      select execution_id from step where state = 'canceled' and ended_at <= greatest(
        (select max(queued_at) from alert where kind in ('restored_as_canceled', 'restored_as_unknown')),
        (select ran from st_step where name = 'create_alert')))
    """,
).block_rollback()

// A step has a new round each time that it's resumed, and only that round's notices count.
pub const add_step_round: db.Step =
  db.step("add_step_round", "alter table step add column round bigint not null default 0")

pub const add_notice_round: db.Step =
  db.step("add_notice_round", "alter table notice add column round bigint not null default 0")

// Each admin whom ADMIN_EMAIL adds has a higher rank than the last, and an invited one has 2.
// Earlier builds gave them all 3, but members' ids are in the order that they joined.
pub const rank_added_admins: db.Step = db.step(
  "rank_added_admins",
  """
    update st_member set role = 2 + added.place from (
      select id, row_number() over (order by id collate "C") as place from st_member where role = 3) added
    where added.id = st_member.id;
    create sequence admin_rank;
    select setval('admin_rank', greatest(max(role), 2)) from st_member
    """,
)
