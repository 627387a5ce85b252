stet 55 sha384:26ddffcae810c9e652173bd82c143449b901fbec22662ef3d37be99e9c436ea6b13803723d2f2c6d0cbd96cded67af8a

// All that this program may access. If its code needs more, stet check says what to add.
limits src/main.stet
  may listen on ($HOST or 127.0.0.1):($PORT or 8080)
  may connect to $DATABASE_URL, $SMTP, $RUNNER_URL with RUNNER_TOKEN

  // One file says which rows a statement can reach. Plain SQL can reach any (stet doc POSTGRES).
  only src/access may use server/tables
  nobody may use db.unchecked

  // Only the module that asks the gate can start a step, and only a mail's own module can write
  // to its table, or have the queue start a clock.
  only src/scheduler may use src/steps.start
  only src/notices may use src/access.notices_to_send
  only src/replies may use src/access.replies_to_record
  only src/alerts may use src/access.alerts_to_send
  only src/notices, src/replies may use src/mail_queue.send_awaited

  // A member's approval is theirs alone, until a resume drops it.
  only src/executions may use src/access.approvals_to_drop, src/steps.resume

  // Only one module says when the service was running.
  only src/outages may use src/access.heartbeat_to_record, src/access.outages_to_record
