// Helpers for tests that upgrade from an older build.
import sql
import ./database
import ./scene { with_server_after }

// Each is the last build without something, and had this many of today's migrations.
pub table Build                      | migrations: Size {
  without_outages                    | 33
  without_owner_mails_or_reply_times | 51
  without_resumes                    | 65
  without_admin_ranks                | 79
}

// Today's server starts on a database that this build left an hour ago, with these rows.
pub fn with_upgrade_from(build: Build, inserts: [Sql], scene: fn()) {
  with_server_after(database.Migrations.steps[..build.migrations], inserts, scene)
}

// Ann is on call for db, and Olga owns this many executions, which have no steps yet. A member's id
// is their name.
pub fn team_rows(executions: Int = 1) -> List<Sql> {
  [
    "insert into st_member (id, name, login_name, stamp) values ('ann', 'ann', 'ann', ''), ('olga', 'olga', 'olga', '')",
    "insert into person (id, email) values ('ann', 'ann@example.com'), ('olga', 'olga@example.com')",
    "insert into system values ('db')",
    "insert into shift (system, member_id) values ('db', 'ann')",
    "insert into runbook (name, author_id, steps) values ('Upkeep', 'olga', '[]')",
    """
      insert into execution (runbook_id, owner_id, start_at)
      select 1, 'olga', now() from generate_series(1, {executions}::int)
      """,
  ]
}
