// A backup doesn't have what happened after it, so none of its steps can be trusted to run. In
// these tests, the backup is the database as it was when the server was killed.
import server/db
import server/scenarios { checkpoint, consistently, kill, set_peer, start, wait }
import server/test_db
import ./scene { Run, commands_run, destructive, ordinary, sign_in, with_server }

with scenarios

fn mark_as_copy() {
  with db.Pool = db.new_pool(), db.Db = test_db.of_scene() {
    expect db.execute(db.unchecked("update st_origin set is_copy = true")) == 1
  }
}

test "the first start on a marked backup stops all of its steps, and later starts stop none" {
  with_server(() => {
    root = sign_in("root")
    root.put_on_call("db", root)
    set_peer("runner", :slow(1m))
    runs = [
      root.schedule([ordinary("running")]),
      root.schedule([destructive("waiting", 5s)]),
      root.schedule([ordinary("scheduled")], Clock.now() + 1m),
    ]
    wait(4s)
    kill()
    mark_as_copy()
    set_peer("runner", :ok)
    since = checkpoint()
    start([])

    owner = sign_in("root")  // The mark ends the backup's sessions.
    expect runs.map(run => Run { ..run, owner }.states()) == ["unknown", "canceled", "canceled"]
    expect consistently(90s, () => since.outgoing_calls("").is_empty())

    later = owner.schedule([ordinary("later")], Clock.now() + 10s)
    start([])
    expect later.reaches("succeeded", within: 15s) and commands_run(since) == "later"
  })
}
