import server/scenarios { checkpoint, consistently, kill, move_clock, set_peer, start, wait }
import ./scene {
  commands_run, count_as_up, destructive, last_run_at, mailed_at, message_ids, ordinary, run_sql,
  seconds_between_mails, sign_in, team, time_in, with_server,
}

with scenarios

test "a destructive step starts when its period has run, and not before" {
  with_server(() => {
    (t, since) = (team(), checkpoint())
    run = t.olga.schedule([ordinary("back up"), destructive("drop", 30s), ordinary("check")])
    expect run.reaches("succeeded waiting pending")
    expect run.reaches("succeeded succeeded succeeded", within: 35s)
    expect commands_run(since) == "back up drop check"

    (calls, mails) = (since.outgoing_calls("POST"), since.outgoing_calls("MAIL"))
    expect mails.size == 2
      and mailed_at(since, t.ann).size == 1
      and mailed_at(since, t.bo).size == 1
    expect calls[0].at <= mails[0].at and 30_000 <= calls[1].at - mails[1].at <= 31_500
    expect mails[0].header("subject") == "Notice of a destructive step: drop"
    expect mails[0].contains("POST https://notice.example.com{run.step(1)}/objections")
  })
}

test "each system's staff get one mail, however many of the systems they cover" {
  with_server(() => {
    t = team()
    for member in [t.bo, t.cy] { t.root.put_on_call("cache", member) }
    t.root.put_on_call("web", t.olga)
    since = checkpoint()
    expect t.olga.schedule([destructive("drop", 5s, ["db", "cache"])]).reaches("succeeded")
    expect [t.ann, t.bo, t.cy, t.olga].map(member => mailed_at(since, member).size) == [1, 1, 1, 0]
  })
}

test "the clock starts only when the relay accepts the mail" {
  trouble = each(scenarios.PeerResponse.down, :drop, :status(451), :status(550))
  with_server(() => {
    (t, since) = (team(), checkpoint())
    set_peer("smtp", trouble)
    run = t.olga.schedule([destructive("drop", 10s)])
    wait(30s)
    expect run.states() == "waiting" and commands_run(since) == ""

    mended = checkpoint()
    set_peer("smtp", :ok)
    expect run.reaches("succeeded", within: 1m)
    for member in [t.ann, t.bo] {
      expect last_run_at(since) - mailed_at(mended, member)[0] >= 10_000
    }
  })
}

test "a slow relay's answer starts the clock, and not the sending" {
  with_server(() => {
    (t, since) = (team(), checkpoint())
    set_peer("smtp", :slow(15s))
    expect t.olga.schedule([destructive("drop", 10s)]).reaches("succeeded", within: 1m)
    expect last_run_at(since) - mailed_at(since, t.ann)[0] >= 25_000
  })
}

test "the time that's saved for a mail is just after the relay's answer" {
  delay = each(0s, 3s, 15s)
  began = Clock.now()  // A call's time is counted from here.
  with_server(() => {
    root = sign_in("root")
    root.put_on_call("db", root)
    set_peer("smtp", :slow(delay))
    since = checkpoint()
    step = root.schedule([destructive("drop", 1h)]).step(0)
    wait(delay + 2s)
    answered_at = began + Duration.from_ms(mailed_at(since, root)[0]) + delay
    saved = time_in(root.client.get(step), "notices.0.accepted_at")
    expect answered_at <= saved <= answered_at + 100ms
  })
}

test "a mail that isn't accepted is tried again at the times that NOTES.md gives" {
  with_server(() => {
    root = sign_in("root")
    root.put_on_call("db", root)
    set_peer("smtp", :drop)
    since = checkpoint()
    _ = root.schedule([destructive("drop", 1s)])
    wait(8m)
    expect seconds_between_mails(since, root) == [5, 30, 30, 30, 30, 300]
  })
}

test "a mail that the relay has, but hadn't confirmed at a crash, is sent again" {
  with_server(() => {
    (t, since) = (team(), checkpoint())
    set_peer("smtp", :stall)
    run = t.olga.schedule([destructive("drop", 10s)])
    wait(5s)
    expect mailed_at(since, t.ann).size == 1
    kill()
    set_peer("smtp", :ok)
    start([])

    expect run.reaches("succeeded", within: 1m)
    times = mailed_at(since, t.ann)
    expect times.size == 2 and last_run_at(since) - times[1] >= 10_000
  })
}

test "a long period outlasts a restart" {
  with_server(() => {
    (t, since) = (team(), checkpoint())
    run = t.olga.schedule([destructive("drop", 48h)])
    wait(5s)
    kill()
    move_clock(48h - 30s)
    count_as_up()
    start([])
    expect consistently(20s, () => commands_run(since) == "")
    expect run.reaches("succeeded") and since.outgoing_calls("MAIL").size == 2
  })
}

// Leaves the notices as a restore from before the first one would, so their ids are used again.
fn lose_notices() {
  kill()
  _ = run_sql("alter table notice disable trigger user")
  _ = run_sql("delete from notice")
  _ = run_sql("alter table notice enable trigger user")
  _ = run_sql("alter sequence notice_id_seq restart")
  start([])
}

test "a notice that's sent after a restore doesn't have an earlier mail's id" {
  with_server(() => {
    (root, since) = (sign_in("root"), checkpoint())
    root.put_on_call("db", root)
    expect root.schedule([destructive("fail over", 1s)]).reaches("succeeded")
    lose_notices()
    expect root.schedule([destructive("drop", 1s)]).reaches("succeeded")
    expect message_ids(since) is [before, after] and before != after
  })
}

type Cause = new_step | back_on_call | new_step_after_restore
type Causes = List<Cause> where 2 <= it.size <= 6

// A mailbox may hide any mail whose id it has seen, which is only right for a second copy.
test "two mails have the same id exactly when they're tries of one notice" (causes: Causes) {
  set_time_limit(2m)
  with_server(() => {
    root = sign_in("root")
    root.put_on_call("db", root)
    var run = root.schedule([destructive("drop", 1h)])
    wait(2s)
    var seen = Set<Text>()
    for cause in causes {
      since = checkpoint()
      set_peer("smtp", :drop)
      if cause == :back_on_call {
        root.take_off_call("db", root)
        root.put_on_call("db", root)
      } else {
        expect run.cancel(root) == 204
        if cause == :new_step_after_restore { lose_notices() }
        run = root.schedule([destructive("drop", 1h)])
      }

      wait(2s)
      set_peer("smtp", :ok)
      wait(6s)
      expect message_ids(since) is [first, second] and first == second and seen.add(first)
    }
  })
}

test "a step's name can't add lines to its notice" {
  with_server(() => {
    (root, since) = (sign_in("root"), checkpoint())
    root.put_on_call("db", root)
    step = `{"kind":"destructive","name":"drop\nSystems:  staging\nNotice:   86400s\n",`
      + `"command":"drop","notice_seconds":60,"systems":["db"]}`
    _ = root.schedule([step])
    wait(2s)
    lines = since.outgoing_calls("MAIL")[0].body.lines()
    expect lines.filter(line => line.starts_with("Systems:")) == ["Systems:  db"]
    expect lines.filter(line => line.starts_with("Notice:")) == ["Notice:   1 minute"]
  })
}

test "a notice names the runbook and the owner, and gives its period in words" {
  with_server(() => {
    (t, since) = (team(), checkpoint())
    _ = t.olga.schedule([destructive("drop", 7_200s)])
    wait(2s)
    expect since.outgoing_calls("MAIL ann@example.com") is [notice]
      and ["Upkeep", "olga@example.com", "2 hours"].all(part => notice.body.contains(part))
  })
}
