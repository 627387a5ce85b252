// Time in which no copy is running with its database doesn't count as notice.
import server/scenarios {
  Behavior, checkpoint, consistently, kill, now, send_sigterm, set_peer, set_peer_behavior,
  silence_connections, start, start_command, wait,
}
import ./old_builds { team_rows, with_upgrade_from }
import ./scene {
  time_in, Run, commands_run, destructive, last_run_at, mailed_at, ordinary, mails_to, sign_in,
  team, team_with_only_ann, with_server,
}

with scenarios

type Cause = stopped | killed | database_down | database_silent

fn be_away(cause: Cause, length: Duration) {
  match cause {
    :stopped => send_sigterm()
    :killed => kill()
    :database_down => set_peer("sql", :down)
    :database_silent => set_peer("sql", :stall)
  }

  wait(length)
  if cause is :stopped | :killed { start([]) } else { set_peer("sql", :ok) }
}

fn period_ends_at(run: Run) -> Moment {
  time_in(run.owner.client.get(run.step(0)), "period_ends_at")
}

test "a period goes on where it was after an outage, and nobody is mailed again" {
  cause = each(Cause.all)
  with_server(() => {
    (t, since) = (team_with_only_ann(), checkpoint())
    run = t.olga.schedule([destructive("drop", 60s)])
    wait(3s)
    was_to_end = period_ends_at(run)
    be_away(cause, 90s)
    back_at = now()
    wait(1s)
    expect commands_run(since) == ""
    expect 90s <= period_ends_at(run) - was_to_end <= 105s

    expect run.reaches("succeeded", within: 75s) and mailed_at(since, t.ann).size == 1
    expect 57_500 <= last_run_at(since) - back_at <= 73_000
  })
}

test "there's no outage while a second copy is running" {
  with_server(() => {
    (t, since) = (team_with_only_ann(), checkpoint())
    send_sigterm()
    (first, _) = (start_command(""), start_command("PORT=9000"))
    wait(2s)
    _ = t.olga.schedule([destructive("drop", 60s)])
    wait(3s)
    first.signal(:term)
    wait(90s)
    expect first.exit_code() == some(0) and commands_run(since) == "drop"
    expect 60_000 <= last_run_at(since) - mailed_at(since, t.ann)[0] <= 61_000
  })
}

test "outages add up, and a period that starts again after them has its usual length" {
  set_time_limit(2m)
  has_newcomer = each(false, true)
  with_server(() => {
    (t, since) = (team_with_only_ann(), checkpoint())
    run = t.olga.schedule([destructive("drop", 300s)])
    wait(10s)
    be_away(:killed, 40s)
    wait(10s)
    be_away(:stopped, 50s)
    if has_newcomer { t.root.put_on_call("db", t.bo) }

    expect run.reaches("succeeded", within: 6m)
    if has_newcomer {
      expect 300_000 <= last_run_at(since) - mailed_at(since, t.bo)[0] <= 301_000
    } else {
      expect 390_000 <= last_run_at(since) - mailed_at(since, t.ann)[0] <= 420_000
    }
  })
}

test "an outage delays neither a period that had ended, an ordinary step nor a start_at" {
  with_server(() => {
    t = team_with_only_ann()
    opposed = t.olga.schedule([destructive("drop", 5s)])
    id = t.ann.object(opposed.step(0)).int_at("id")
    later = t.olga.schedule([ordinary("a"), ordinary("b")], Clock.now() + 1m)
    wait(25s)
    ended_at = period_ends_at(opposed)
    be_away(:killed, 90s)

    expect later.reaches("succeeded succeeded", within: 2s) and period_ends_at(opposed) == ended_at
    expect t.ann.withdraw(id) == 204 and opposed.reaches("succeeded", within: 2s)
  })
}

type Seconds = Int where 1 <= it <= 50
data Spell { up_for: Seconds, cause: Cause, away_for: Seconds }
type Spells = List<Spell> where 2 <= it.size <= 4

// The test keeps its own account of when the service was away, in milliseconds.
test "however the service comes and goes, staff have a whole period in which they could object" (
  spells: Spells,
  period: Seconds,
) {
  set_time_limit(5m)
  with_server(() => {
    root = sign_in("root")
    root.put_on_call("db", root)
    since = checkpoint()
    run = root.schedule([destructive("drop", 1s * period + 10s)])
    wait(2s)
    var absences = List<(Int, Int)>(), polling_by = 0
    for spell in spells {
      wait(500ms * spell.up_for)
      left_at = now()
      be_away(spell.cause, 1s * spell.away_for + 15s)
      absences.push((left_at, now()))

      // The job library's poll can hang on a silent connection for some time after the database is
      // back.
      if spell.cause == :database_silent { polling_by = now() + 45_000 }
      if commands_run(since) != "" { break }
    }

    wait(1s)
    shown = root.client.get(run.step(0))
    expect run.reaches("succeeded", within: 2m) and mailed_at(since, root).size == 1
    (told_at, run_at) = (mailed_at(since, root)[0], last_run_at(since))

    // A step can start as the service is stopping or starting, so this goes by each absence's
    // middle.
    lengths =
      absences.filter(((from, to)) => (from + to) / 2 < run_at).map(((from, to)) => to - from)
    least = (period + 10) * 1_000 + lengths.filter(length => length > 30_000).sum()
    most = (period + 10) * 1_000 + lengths.sum(length => length + 15_000)
    if shown.contains("period_ends_at") {
      expect (time_in(shown, "period_ends_at") - time_in(shown, "notices.0.accepted_at")).ms()
        <= most
    }

    expect told_at + least <= run_at <= max(told_at + most, polling_by) + 1_000
  })
}

test "an outage doesn't use up a step's minute of tries" {
  with_server(() => {
    set_peer("runner", :down)
    run = sign_in("root").schedule([ordinary("a")])
    wait(10s)
    be_away(:killed, 90s)
    wait(58s)
    expect run.held_by(0) == "runner" and run.reaches("failed", within: 6s)
  })
}

test "a restart of under half a minute delays nothing" {
  with_server(() => {
    run = team_with_only_ann().olga.schedule([destructive("drop", 60s)])
    wait(3s)
    was_to_end = period_ends_at(run)
    be_away(:stopped, 27s)
    wait(3s)
    expect period_ends_at(run) == was_to_end
  })
}

test "the time since an older build's last work is an outage" {
  inserts: [Sql] = [
    """
      insert into step (execution_id, number, name, command, notice_seconds, systems)
      values (1, 1, 'drop', 'drop', 20, array['db'])
      """,
    "insert into notice (step_id, member_id, shift_ids) values (1, 'ann', array[1])",
    "update notice set fate = 'accepted', accepted_at = now(), due_at = null",
    "update step set state = 'waiting', due_at = now()",
  ]
  with_upgrade_from(:without_outages, team_rows() + inserts, () => {
    since = checkpoint()
    expect consistently(18s, () => commands_run(since) == "")
    wait(4s)
    expect commands_run(since) == "drop"
  })
}

// ## A try that's under way

test "a step outlasts two minutes without the database, whether it ends during those or after" {
  set_time_limit(2m)
  (cause, needs) = (each(Cause.database_down, :database_silent), each(200s, 60s))
  with_server(() => {
    start(["RUNNER_TIMEOUT=1h"])
    (t, since) = (team(), checkpoint())
    set_peer("runner", :slow(needs))
    run = t.olga.schedule([destructive("drop", 2s), ordinary("check")])
    expect run.reaches("running pending")
    wait(14s)
    set_peer("runner", :ok)
    be_away(cause, 2m)
    wait(max(needs - 134s, 45s) + 2s)

    expect run.states() == "succeeded succeeded" and commands_run(since) == "drop check"
    expect mails_to(since, t.olga).is_empty()
  })
}

// After a failover, the old connections stay silent for good.
type Loss = down | silent | failover
type Quarters = Int where 1 <= it <= 8  // of a minute
type Onset = Int where 1 <= it <= 240

table Answer | status: Int | state: Str {
  done       | 204         | "succeeded"
  refused    | 422         | "failed"
}

fn lose_database(loss: Loss, length: Duration) {
  set_peer("sql", if loss == :down { :down } else { :stall })
  wait(length)
  if loss == :failover { silence_connections("sql") }
  set_peer("sql", :ok)
}

test "however and whenever the database is lost for up to two minutes, a step ends as the runner says" (
  loss: Loss,
  onset: Onset,
  lost_for: Quarters,
  answer: Answer,
  seconds_to_go: Onset,
) {
  set_time_limit(10m)
  with_server(() => {
    start(["RUNNER_TIMEOUT=1h"])
    (root, since) = (sign_in("root"), checkpoint())
    delay = 1s * (onset + seconds_to_go)
    set_peer_behavior("runner", Behavior { response: :status(answer.status), delay })
    run = root.schedule([ordinary("a")])
    expect run.reaches("running")
    wait(1s * onset)
    lose_database(loss, 15s * lost_for)
    wait(max(1s * seconds_to_go - 15s * lost_for, 45s) + 1s)
    expect run.states() == answer.state and commands_run(since) == "a"
  })
}
