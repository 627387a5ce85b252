// The order of the migrations, and how accounts are kept. The files in database/ say what they do:
// - tables.stet has the tables and their indexes.
// - rules.stet has the rules that the database checks today.
// - restores.stet has all that the first start on a restored backup does.
// - retired.stet has the rules that have been replaced.
import server/db
import server/idempotency_sql
import server/jobs_sql
import server/members
import server/members_sql
import server/session_sql
import ./database/restores
import ./database/retired
import ./database/rules
import ./database/tables

// A member's name is the address that their notices go to.
pub const logins: members_sql.Accounts = members_sql.Accounts {
  options: members.Options { names: :confirmed_emails },
}

pub type Migrations {}

// At startup the server runs any of these that it hasn't run before. To change a table, add a step
// at the end, and never edit one that has run.
pub Migrations is db.Schema {
  steps = [
    db.app_id("3568b633e0cc7276"),
    members_sql.create_table,
    members_sql.create_reset_table,
    session_sql.create_table,
    idempotency_sql.create_table,
    jobs_sql.create_calls_table,
    tables.create_person,
    tables.create_system_and_shift,
    tables.create_runbook,
    tables.create_execution_and_step,
    tables.create_notice,
    tables.create_approval_and_objection,
    retired.step_only_moves_forward,
    rules.step_starts_in_turn,
    rules.step_starts_unopposed,
    retired.step_starts_after_notice,
    rules.objection_closed_by_author_or_owner,
    retired.step_gives_full_notice,
    retired.drop_step_starts_after_notice,
    retired.step_start_is_dated_now,
    rules.step_begins_pending,
    rules.step_keeps_its_definition,
    rules.step_is_never_deleted,
    rules.notice_begins_unaccepted,
    rules.notice_keeps_its_reader,
    rules.notice_is_never_backdated,
    rules.notice_is_never_deleted,
    rules.objection_begins_open,
    rules.objection_keeps_its_step_and_author,
    rules.objection_is_never_deleted,
    rules.execution_keeps_its_owner,
    rules.shift_is_never_edited,
    rules.shift_begins_with_notices,
    tables.add_step_misses,
    retired.step_goes_back_only_after_a_miss,
    retired.drop_step_only_moves_forward,
    rules.step_is_dated_by_its_try,
    retired.drop_step_start_is_dated_now,
    tables.create_heartbeat_and_outage,
    rules.heartbeat_skips_no_outage,
    rules.heartbeat_is_never_deleted,
    rules.outage_is_never_edited,
    rules.past_outage_is_never_deleted,
    retired.step_leaves_out_outages,
    restores.drop_unsent_alerts,
    restores.alert_owners,
    restores.cancel_unstarted_steps,
    restores.put_running_steps_in_doubt,
    rules.step_never_starts_in_a_copy,
    tables.create_invitation,
    rules.invitation_ends_with_its_sender,
    tables.create_alert,
    tables.create_reply,
    tables.add_reply_approved_at,
    rules.answer_comes_with_reply_time,
    rules.reply_begins_with_its_answer,
    rules.reply_keeps_its_answer,
    rules.reply_is_never_backdated,
    rules.reply_is_approved_by_its_objector,
    rules.reply_is_never_deleted,
    rules.step_gives_reply_time,
    tables.add_stuck_alerts,
    tables.index_unknown_steps,
    tables.index_open_objections,
    tables.index_replies_by_member,
    tables.add_execution_is_restored,
    restores.mark_executions_restored,  // This has to come after the other restores.
    rules.execution_stays_restored,
    tables.add_step_round,
    tables.add_notice_round,
    rules.notice_keeps_its_round,
    rules.notice_begins_in_this_round,
    rules.step_gives_full_notice_this_round,
    retired.drop_step_gives_full_notice,
    rules.step_leaves_out_outages_this_round,
    rules.step_has_new_round_when_resumed,
    rules.step_is_resumed_with_its_execution,
    rules.step_goes_back_by_miss_or_resume,
    retired.drop_step_goes_back_only_after_a_miss,
    tables.rank_added_admins,
  ]
}
