// Runs runbooks, and gives on-call staff notice before each destructive step. Any number of copies
// can share the database. NOTES.md lists what must always hold.
import client
import cores
import settings
import system
import server/config
import server/db { Db }
import server/http
import server/members_sql
import server/session
import server/session_sql
import ./access { Role }
import ./accounts
import ./alerts
import ./database
import ./executions
import ./inbox
import ./mailer { Mailer }
import ./notices
import ./on_call
import ./outages
import ./replies
import ./responses
import ./runbooks
import ./runner { Runner }
import ./scheduler
import ./status
import ./steps
import ./mail_queue

// Only the scheduler reaches the runner.
claim never uses Http except [scheduler.run_steps]

// Only these reach an objection to change it. Closing one has a claim that its step is woken.
claim never uses access.own_objections except [
  responses.approve,
  responses.object,
  responses.withdraw,
]

claim never uses access.objections_to_answer except [responses.answer]

// Only the saving of a mail's fate starts a notice period or a reply time, and only an approval
// cuts a reply time short.
claim never uses mail_queue.start_clock except [mail_queue.save_awaited]
claim never uses replies.end_by_approval except [responses.approve]

// A step goes back to waiting only when a try is saved, which has a claim that it was a miss.
claim never uses steps.take_back except [scheduler.save]

// Only a resume brings a canceled step back, or drops someone else's approval.
claim never uses steps.resume except [executions.resume]
claim never uses access.approvals_to_drop except [executions.resume]

// A step ends only by what came of a try, by the loss of that, or by a person's finding.
claim never uses steps.end except [scheduler.begin, scheduler.save, executions.settle]

// Only these change an on-call list. Each has a claim that the steps which wait on it hear of that.
claim never uses access.shifts_for_admin except [
  on_call.put_on_call,
  on_call.take_off_call,
  on_call.end_shifts_of,
]

fn add_routes(edit router: http.Router<Text>, outbox: Mailer, executor: Runner) {
  from outbox, executor

  accounts.add_routes(edit router)
  on_call.add_routes(edit router)
  runbooks.add_routes(edit router)
  executions.add_routes(edit router)
  responses.add_routes(edit router)
  status.add_routes(edit router)
  inbox.add_routes(edit router)
  router.background(() => accounts.mail_codes(outbox))
  router.background(() => outages.keep_beating())
  router.background(() => scheduler.run_steps(executor))
  router.background(() => notices.send_queued(outbox))
  router.background(() => replies.send_queued(outbox))
  router.background(() => alerts.send_queued(outbox))
  router.health("/healthz", () => true)
}

fn main() {
  system.private_file_modes()
  host = settings.host("HOST") else "127.0.0.1"
  port = settings.port("PORT") else 8080
  http_config = http.Config { max_body: 65_536, staff_role: Int(Role.admin) }

  // Check the settings first, since a migration can't be undone.
  http_config.validate(host)
  _ = mailer.from_settings()
  executor = runner.from_settings()

  // Transactions behave as if they ran one at a time, across all copies of the server. So what one
  // has checked is still true when it commits.
  var opened = db.open_from_settings(db.all_serializable())
  opened.migrate<database.Migrations>()
  with Db = opened { accounts.add_admin_from_settings() }

  cores.each(config.core_count(port), _ => {
    outbox = mailer.from_settings()  // Cores can't share a relay.
    with Db = opened, session.Sessions = session_sql.in_db(), Http = client.new_pool() {
      http.serve(
        host,
        port,
        http_config,
        request => members_sql.identify_caller(request, database.logins),
        http.json_errors,
        router => add_routes(edit router, outbox, executor),
      )
    }
  })
}
