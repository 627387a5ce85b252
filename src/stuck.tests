import server/scenarios { Checkpoint, checkpoint, wait }
import ./old_builds { team_rows, with_upgrade_from }
import ./scene {
  Person, Run, Team, cut_off_runner, destructive, longest_miss, mails_to, set_mailbox, team,
  with_server,
}

with scenarios

fn stuck_mails(since: Checkpoint, owner: Person) -> List<Text> {
  mails_to(since, owner).filter(mail => mail.starts_with("A step of yours became stuck"))
}

test "an owner is mailed the first time that a step is stuck, with the system that has nobody" {
  with_server(() => {
    (t, since) = (team(), checkpoint())
    expect t.root.client.put("/systems/dns", "").status() == 204
    _ = t.olga.schedule([destructive("drop", 1h, ["db", "dns"])], Clock.now() + 5s)
    wait(4s)
    expect mails_to(since, t.olga).is_empty()
    wait(3s)
    expect stuck_mails(since, t.olga) is [told] and told.contains("Nobody was on call for dns.")

    t.root.put_on_call("dns", t.cy)
    wait(2s)
    t.root.take_off_call("dns", t.cy)
    wait(10s)
    expect mails_to(since, t.olga).size == 1
  })
}

test "a step is stuck once its last member on call leaves, however briefly" {
  is_disabled = each(false, true)
  with_server(() => {
    (t, since) = (team(), checkpoint())
    _ = t.olga.schedule([destructive("drop", 1h)])
    wait(2s)
    t.root.take_off_call("db", t.bo)
    wait(2s)
    expect mails_to(since, t.olga).is_empty()
    if is_disabled {
      expect t.root.disable(t.ann.id) == 204
    } else {
      t.root.take_off_call("db", t.ann)
    }

    t.root.put_on_call("db", t.cy)
    wait(2s)
    expect stuck_mails(since, t.olga) is [told] and told.contains("Nobody was on call for db.")
  })
}

test "a step whose staff leave during a try is stuck once that's a miss" {
  with_server(() => {
    (t, since) = (team(), checkpoint())
    cut_off_runner()
    run = t.olga.schedule([destructive("drop", 2s)])
    expect run.reaches("running")
    for member in [t.ann, t.bo] { t.root.take_off_call("db", member) }
    wait(2s)
    expect mails_to(since, t.olga).is_empty()
    wait(longest_miss)
    expect stuck_mails(since, t.olga) is [told] and told.contains("Nobody was on call for db.")
  })
}

test "an owner who makes their own step stuck is only mailed when something else does" {
  with_server(() => {
    (t, since) = (team(), checkpoint())
    _ = t.root.schedule([destructive("drop", 1h)])
    wait(2s)
    for member in [t.ann, t.bo] { t.root.take_off_call("db", member) }
    wait(10s)
    expect mails_to(since, t.root).is_empty()
    set_mailbox(t.cy, :status(550))
    t.root.put_on_call("db", t.cy)
    wait(2s)
    expect stuck_mails(since, t.root) is [told] and told.contains("cy@example.com")
  })
}

test "a notice or an answer makes a step stuck if it's rejected, and not if it's deferred" {
  (is_answer, status) = (each(false, true), each(550, 451))
  with_server(() => {
    (t, since) = (team(), checkpoint())
    if not is_answer { set_mailbox(t.ann, :status(status)) }
    id = t.ann.object(t.olga.schedule([destructive("drop", 20s)]).step(0)).int_at("id")
    wait(2s)
    if is_answer {
      set_mailbox(t.ann, :status(status))
      expect t.olga.answer(id) == 204
    }

    wait(1m)
    told = stuck_mails(since, t.olga)
    expect told.size == if status == 550 { 1 } else { 0 }
    expect told.all(mail => mail.contains("The relay rejected a mail to ann@example.com"))
  })
}

test "a rejected answer makes its step stuck only once the step waits for it" {
  excuse = each("not its turn", "off call", "approved")
  with_server(() => {
    (t, since) = (team(), checkpoint())
    start_at = Clock.now() + if excuse == "not its turn" { 10s } else { 0s }
    step = t.olga.schedule([destructive("drop", 1h)], start_at).step(0)
    id = t.ann.object(step).int_at("id")
    wait(2s)
    set_mailbox(t.ann, :status(550))
    if excuse == "off call" { t.root.take_off_call("db", t.ann) }
    expect t.olga.answer(id) == 204
    if excuse == "approved" { expect t.ann.approve(step) == 204 }
    wait(7s)
    expect stuck_mails(since, t.olga).is_empty()

    // The answer's next try is some way off, and her notice gets through.
    set_mailbox(t.ann, :ok, optional: true)
    t.root.put_on_call("db", t.ann)
    wait(3s)
    expect stuck_mails(since, t.olga).size == if excuse == "approved" { 0 } else { 1 }
  })
}

test "notices that are rejected together make one mail, in any order" {
  set_time_limit(3m)
  with_server(() => {
    (t, since) = (team(), checkpoint())
    for member in [t.ann, t.bo] { set_mailbox(member, :status(550)) }
    _ = t.olga.schedule([destructive("drop", 1h)], Clock.now() + 500ms)
    simulate(only: [], () => wait(2s))
    wait(7s)
    expect stuck_mails(since, t.olga).size == 1
  })
}

test "the owner of a step that was stuck before the upgrade is mailed" {
  inserts: [Sql] = [
    """
      insert into step (execution_id, number, name, command, notice_seconds, systems)
      values (1, 1, 'drop', 'drop', 20, array['dns']), (1, 2, 'wipe', 'wipe', 20, array['dns'])
      """,
    "update step set state = 'waiting' where number = 1",
  ]
  since = checkpoint()
  with_upgrade_from(:without_owner_mails_or_reply_times, team_rows() + inserts, () => {
    wait(5s)
    expect since.outgoing_calls("MAIL") is [told]
      and told.header("subject") == "A step is stuck: drop"
      and told.contains("Nobody was on call for dns.")
  })
}

// ## A change that cancels the step

// Returns the execution as an admin sees it.
fn wait_with_owner_alone_on_call(t: Team, period: Duration) -> Run {
  t.root.put_on_call("db", t.olga)
  for member in [t.ann, t.bo] { t.root.take_off_call("db", member) }
  run = Run { ..t.olga.schedule([destructive("drop", period)]), owner: t.root }
  wait(2s)
  run
}

fn disable_for(length: Duration, t: Team, member: Person) {
  expect t.root.disable(member.id) == 204
  wait(length)
  expect t.root.enable(member.id) == 204
}

test "disabling an owner who's alone on call neither sends their stuck mail nor uses it up" {
  length = each(0s, 10s)
  with_server(() => {
    (t, since) = (team(), checkpoint())
    run = wait_with_owner_alone_on_call(t, 20s)
    disable_for(length, t, t.olga)
    wait(10s)
    expect run.states() == "canceled" and stuck_mails(since, t.olga).is_empty()

    expect run.resume(t.root) == "resumed"
    wait(40s)
    expect run.held_by(0) == "nobody_on_call"
    expect stuck_mails(since, t.olga) is [told] and told.contains("Nobody was on call for db.")
  })
}

type Who = olga | ann
type Change = add(Who) | remove(Who) | disable(Who, is_brief: Bool) | cancel | resume
type Changes = List<Change> where 1 <= it.size <= 6

// The test keeps its own account of whether the step has been stuck. Every history ends with
// changes that leave it so.
test "after any changes, an owner has had one stuck mail if their step has been stuck, or else none" (
  changes: Changes,
) {
  set_time_limit(3m)
  with_server(() => {
    (t, since) = (team(), checkpoint())
    (run, members) = (wait_with_owner_alone_on_call(t, 1h), [t.olga, t.ann])
    var on_call = Set.of([Who.olga]), is_canceled = false, has_been_stuck = false
    for change in changes + [:disable(:olga, is_brief: false), :remove(:ann), :resume] {
      match change {
        :add(who) => if on_call.add(who) { t.root.put_on_call("db", members[Int(who)]) }
        :remove(who) => if on_call.swap_remove(who) {
          t.root.take_off_call("db", members[Int(who)])
        }
        :disable(who, is_brief) => {
          disable_for(if is_brief { 0s } else { 2s }, t, members[Int(who)])
          _ = on_call.swap_remove(who)
          if who == :olga { is_canceled = true }
        }
        :cancel => if not replace(edit is_canceled, true) { expect run.cancel(t.root) == 204 }
        :resume => if replace(edit is_canceled, false) { expect run.resume(t.root) == "resumed" }
      }

      wait(2s)
      if on_call.is_empty() and not is_canceled { has_been_stuck = true }
      expect stuck_mails(since, t.olga).size == if has_been_stuck { 1 } else { 0 }
    }
  })
}
