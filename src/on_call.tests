import server/scenarios { checkpoint, consistently, set_peer, wait }
import ./scene {
  commands_run, destructive, join, last_run_at, mailed_at, sign_in, team, with_server,
}

with scenarios

test "an admin keeps the on-call lists, and everyone can read them" {
  with_server(() => {
    root = sign_in("root")
    (ann, olga) = (join(root, "ann"), join(root, "olga", "operator"))
    root.put_on_call("db", ann)
    root.put_on_call("db", ann)
    expect ann.client.get("/systems").text_at("items.0.name") == "db"
    listed = ann.client.get("/systems/db/on-call")
    expect listed.int_at("items.size") == 1 and listed.text_at("items.0.email") == "ann@example.com"

    expect olga.client.put("/systems/cache", "").status() == 403
    expect olga.client.put("/systems/db/on-call/{olga.id}", "").status() == 403
    expect olga.client.delete("/systems/db/on-call/{ann.id}").status() == 403

    root.take_off_call("db", ann)
    expect ann.client.get("/systems/db/on-call").int_at("items.size") == 0
    expect root.client.delete("/systems/db/on-call/{ann.id}").status() == 404
  })
}

test "a list is for a known system, and has only people who can sign in" {
  with_server(() => {
    root = sign_in("root")
    expect root.client.put("/systems/db/on-call/{root.id}", "").status() == 404
    expect root.client.get("/systems/db/on-call").status() == 404
    expect root.client.put("/systems/DB", "").status() == 404

    root.put_on_call("db", root)
    invited = root.invite("bo", "responder").text_at("id")
    expect root.client.put("/systems/db/on-call/{invited}", "").status() == 409
    expect root.client.put("/systems/db/on-call/nobody", "").status() == 409
  })
}

test "someone who's put on call is sent notice, and the period starts again" {
  with_server(() => {
    (t, since) = (team(), checkpoint())
    run = t.olga.schedule([destructive("drop", 30s)])
    wait(25s)
    t.root.put_on_call("db", t.cy)
    expect run.reaches("succeeded", within: 40s)
    expect [t.ann, t.bo, t.cy].map(member => mailed_at(since, member).size) == [1, 1, 1]
    expect 30_000 <= last_run_at(since) - mailed_at(since, t.cy)[0] <= 31_500
  })
}

test "someone who comes back on call, or takes on another of its systems, gets new notice" {
  comes_back = each(true, false)
  with_server(() => {
    t = team()
    t.root.put_on_call("cache", t.bo)
    since = checkpoint()
    run = t.olga.schedule([destructive("drop", 30s, ["db", "cache"])])
    wait(25s)
    if comes_back { t.root.take_off_call("db", t.ann) }
    t.root.put_on_call(if comes_back { "db" } else { "cache" }, t.ann)
    expect run.reaches("succeeded", within: 40s)
    expect last_run_at(since) - mailed_at(since, t.ann)[1] >= 30_000
  })
}

test "a change to another system's list, or one that changes nothing, leaves the period alone" {
  with_server(() => {
    (t, since) = (team(), checkpoint())
    run = t.olga.schedule([destructive("drop", 30s)])
    wait(25s)
    t.root.put_on_call("cache", t.cy)
    t.root.put_on_call("db", t.ann)
    expect run.reaches("succeeded") and since.outgoing_calls("MAIL").size == 2
  })
}

test "a step waits for a newcomer's mail, but not once they're off call again" {
  with_server(() => {
    (t, since) = (team(), checkpoint())
    run = t.olga.schedule([destructive("drop", 10s)])
    wait(5s)
    set_peer("smtp", :down)
    t.root.put_on_call("db", t.cy)
    expect consistently(30s, () => commands_run(since) == "")
    t.root.take_off_call("db", t.cy)
    expect run.reaches("succeeded", within: 2s)

    set_peer("smtp", :ok)
    expect consistently(1m, () => mailed_at(since, t.cy).is_empty())
  })
}

test "a step waits while one of its systems has nobody on call" {
  with_server(() => {
    (t, since) = (team(), checkpoint())
    run = t.olga.schedule([destructive("drop", 10s)])
    wait(5s)
    for member in [t.ann, t.bo] { t.root.take_off_call("db", member) }
    expect consistently(30s, () => commands_run(since) == "")

    t.root.put_on_call("db", t.cy)
    expect run.reaches("succeeded", within: 15s)
    expect last_run_at(since) - mailed_at(since, t.cy)[0] >= 10_000
  })
}
