// Plays histories against a runbook of one destructive step. Those in histories.tests have more
// kinds of event, but they end by lifting every hold. These leave the last ones in place for a
// minute, and may be very short.
import tasks
import server/scenarios { checkpoint, kill, set_peer, start, wait }
import ./polls { wait_for_next_lull }
import ./scene { commands_run, destructive, had_notice, team, with_server }

with scenarios

type Who = Int where 0 <= it < 3
type Pause = Int where 1 <= it <= 8

type Event =
  | add(Who)
  | remove(Who)
  | object(Who)
  | withdraw
  | answer
  | relay(is_up: Bool)
  | restart
  | pause(Pause)

type History = List<Event> where it.size <= 12

// The test keeps its own account of who's on call and what's open, from the spec's words.
fn play(history: History, is_relay_down: Bool) {
  with_server(() => {
    (t, since) = (team(), checkpoint())
    if is_relay_down { set_peer("smtp", :down) }
    (members, run) = ([t.ann, t.bo, t.cy], t.olga.schedule([destructive("drop", 10s)]))
    step = run.step(0)
    var on_call_since = Map.of_pairs([(0, since), (1, since)]), open = List<(Int, Int)>()

    for event in history {
      if run.states() is not "pending" | "waiting" { break }
      match event {
        :add(who) => if not on_call_since.has(who) {
          on_call_since[who] = checkpoint()
          t.root.put_on_call("db", members[who])
        }
        :remove(who) => if on_call_since.swap_remove(who) is not none {
          t.root.take_off_call("db", members[who])
        }
        :object(who) => if on_call_since.has(who) {
          open.push((who, members[who].object(step).int_at("id")))
        }
        :withdraw => if open.pop() is some((who, id)) { expect members[who].withdraw(id) == 204 }
        :answer => if open.pop() is some((_, id)) { expect t.olga.answer(id) == 204 }
        :relay(is_up) => set_peer("smtp", if is_up { :ok } else { :down })
        :restart => {
          kill()
          start([])
        }
        :pause(seconds) => wait(1s * seconds)
      }

      // This lets the scheduler act on the event, and keeps the next one from racing a start.
      wait_for_next_lull()
    }

    set_peer("smtp", :ok)
    if not open.is_empty() or on_call_since.is_empty() {
      wait(1m)
      expect commands_run(since) == ""
      return
    }

    expect run.reaches("succeeded", within: 7m) and commands_run(since) == "drop"
    for who, added in on_call_since { expect had_notice(added, members[who], 10s) }
  })
}

test "in any history, a step starts only once everyone has had notice and nobody objects" (
  history: History,
  is_relay_down: Bool,
) {
  set_time_limit(5m)
  play(history, is_relay_down)
}

test "an objection comes just after a restart, in the second that the period ends" {
  play(
    [
      :withdraw,
      :withdraw,
      :withdraw,
      :pause(1),
      :withdraw,
      :pause(2),
      :withdraw,
      :restart,
      :object(0),
    ],
    false,
  )
}
