// Helpers for tests that upgrade from an older build.
import sql
import server/db
import ./database
import ./database/tables
import ./scene { with_server_after }

// Each is the last build without something.
pub type Build =
  | without_outages
  | without_owner_mails_or_reply_times
  | without_resumes
  | without_admin_ranks

fn Build.first_missing_migration(self) -> db.Step {
  match self {
    :without_outages => tables.add_step_misses
    :without_owner_mails_or_reply_times => tables.create_alert
    :without_resumes => tables.add_execution_is_restored
    :without_admin_ranks => tables.rank_added_admins
  }
}

fn Build.migration_count(self) -> Size {
  missing = @first_missing_migration()
  database.Migrations.steps.find_where(step => step.statement() == missing.statement())
    else panic("that migration isn't listed")
}

// Today's server starts on a database that this build left an hour ago, with these rows.
pub fn with_upgrade_from(build: Build, inserts: [Sql], scene: fn()) {
  with_server_after(database.Migrations.steps[..build.migration_count()], inserts, scene)
}

// Ann is on call for db, and Olga owns this many executions, which have no steps yet. A member's id
// is their name.
pub fn team_rows(executions: Int = 1) -> List<Sql> {
  [
    "insert into st_member (id, name, login_name, stamp) values ('ann', 'ann', 'ann', ''), ('olga', 'olga', 'olga', '')",
    "insert into person (id, email) values ('ann', 'ann@example.com'), ('olga', 'olga@example.com')",
    "insert into system values ('db')",
    "insert into shift (system, member_id) values ('db', 'ann')",
    "insert into runbook (name, author_id, steps) values ('Upkeep', 'olga', '[]')",
    """
      insert into execution (runbook_id, owner_id, start_at)
      select 1, 'olga', now() from generate_series(1, {executions}::int)
      """,
  ]
}
