// Who is calling, and which rows they may reach. The service is for one team, so everyone who's
// signed in may read everything. What they may change is narrowed here.
import json { Json }
import sql
import server/http { SignedIn, Staff }
import server/tables
import server/verbs

// In order of rank, since the library knows a role by its number. Each includes those before it.
pub type Role = responder | operator | admin
pub Role is Json

// Each admin whom ADMIN_EMAIL added has a rank of their own, above all of these.
pub table role_at(rank: Int) -> Role {
  0    => :responder
  1    => :operator
  else => :admin
}

pub type Operator = verbs.HasRole<Text, 1>

pub type People {}

People is tables.Shared {
  name = "person"
  fixed = ["id", "email"]
}

pub fn people() -> sql.Writable<People, sql.Everyone> { People.rows() }

pub type Invitations {}

Invitations is tables.Shared {
  name = "invitation"
  fixed = ["member_id"]
}

pub fn invitations_for_admin(_: Staff<Text>) -> sql.Writable<Invitations, sql.Everyone> {
  Invitations.rows()
}

pub type Systems {}
Systems is tables.Shared { name = "system" }

pub fn systems() -> sql.Rows<Systems> { Systems.rows().read_only() }

pub fn systems_for_admin(_: Staff<Text>) -> sql.Writable<Systems, sql.Everyone> { Systems.rows() }

pub type Shifts {}

Shifts is tables.Shared {
  name = "shift"
  fixed = ["system", "member_id"]
}

pub fn shifts() -> sql.Rows<Shifts> { Shifts.rows().read_only() }

pub fn shifts_for_admin(_: Staff<Text>) -> sql.Writable<Shifts, sql.Everyone> { Shifts.rows() }

pub type Runbooks {}

Runbooks is tables.Shared {
  name = "runbook"
  fixed = ["name", "author_id", "steps"]
}

pub fn runbooks() -> sql.Rows<Runbooks> { Runbooks.rows().read_only() }

pub fn runbooks_for_operator(_: Operator) -> sql.Writable<Runbooks, sql.Everyone> {
  Runbooks.rows()
}

pub type Executions {}

Executions is tables.Shared {
  name = "execution"
  fixed = ["runbook_id", "owner_id", "start_at", "is_restored"]
}

pub fn executions() -> sql.Rows<Executions> { Executions.rows().read_only() }

pub fn executions_for_operator(_: Operator) -> sql.Writable<Executions, sql.Everyone> {
  Executions.rows()
}

pub type Steps {}

Steps is tables.Shared {
  name = "step"
  fixed = ["execution_id", "number", "name", "command", "notice_seconds", "systems"]
}

pub fn steps() -> sql.Rows<Steps> { Steps.rows().read_only() }

pub fn steps_to_advance() -> sql.Writable<Steps, sql.Everyone> { Steps.rows() }

pub type Notices {}

Notices is tables.Shared {
  name = "notice"
  fixed = ["step_id", "round", "member_id", "shift_ids", "queued_at"]
}

pub fn notices() -> sql.Rows<Notices> { Notices.rows().read_only() }

pub fn notices_to_send() -> sql.Writable<Notices, sql.Everyone> { Notices.rows() }

pub type Approvals {}
Approvals is tables.Shared { name = "approval" }

pub fn approvals() -> sql.Rows<Approvals> { Approvals.rows().read_only() }

pub fn approvals_to_drop() -> sql.Writable<Approvals, sql.Everyone> { Approvals.rows() }

pub fn own_approvals(member: SignedIn<Text>) -> sql.Writable<Approvals, sql.Everyone> {
  Approvals.rows().restrict_to("member_id = {member.id}")
}

pub type Objections {}

Objections is tables.Shared {
  name = "objection"
  fixed = ["step_id", "author_id", "reason"]
}

pub fn objections() -> sql.Rows<Objections> { Objections.rows().read_only() }

pub fn own_objections(member: SignedIn<Text>) -> sql.Writable<Objections, sql.Everyone> {
  Objections.rows().restrict_to("author_id = {member.id}")
}

// The objections to the executions that this member owns.
pub fn objections_to_answer(member: SignedIn<Text>) -> sql.Writable<Objections, sql.Everyone> {
  Objections.rows().where("""
    exists (
      select 1 from {steps()} join {executions()} on execution.id = step.execution_id
      where step.id = objection.step_id and execution.owner_id = {member.id})
    """)
}

pub type Replies {}

Replies is tables.Shared {
  name = "reply"
  fixed = ["objection_id", "step_id", "member_id", "answered_at"]
}

pub fn replies() -> sql.Rows<Replies> { Replies.rows().read_only() }

pub fn replies_to_record() -> sql.Writable<Replies, sql.Everyone> { Replies.rows() }

pub type Alerts {}

Alerts is tables.Shared {
  name = "alert"
  fixed = ["step_id", "kind", "objection_id", "unstaffed", "rejected", "queued_at"]
}

pub fn alerts() -> sql.Rows<Alerts> { Alerts.rows().read_only() }

pub fn alerts_to_send() -> sql.Writable<Alerts, sql.Everyone> { Alerts.rows() }

pub type Heartbeat {}
Heartbeat is tables.Shared { name = "heartbeat" }

pub fn heartbeat() -> sql.Rows<Heartbeat> { Heartbeat.rows().read_only() }

pub fn heartbeat_to_record() -> sql.Writable<Heartbeat, sql.Everyone> { Heartbeat.rows() }

pub type Outages {}

Outages is tables.Shared {
  name = "outage"
  fixed = ["began_at", "ended_at"]
}

pub fn outages() -> sql.Rows<Outages> { Outages.rows().read_only() }

pub fn outages_to_record() -> sql.Writable<Outages, sql.Everyone> { Outages.rows() }
