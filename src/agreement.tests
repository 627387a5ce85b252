// A proof can't see which rows a statement finds. So this changes the rows at random, keeps its own
// account of them, and checks that the gate is given the same, and that the database's rules decide
// as the gate does.
import random
import sql
import server/db
import server/row
import server/scenarios { kill, move_clock }
import server/test_db
import ./gate
import ./gate_facts
import ./scene { count_as_up, destructive, join, sign_in, with_server }
import ./steps

const systems: List<Text> = ["db", "cache", "web"]

// The steps share systems, so each has other steps' rows around it. Their ids count from 1.
const affected: List<List<Text>> = [["db"], ["db", "cache"], ["cache", "web"], ["web", "web"]]

data Shift { id: Int, system: Text, member: Text }
data Notice { id: Int, step: Int, round: Int, row: gate.Notice }
data Objection { id: Int, step: Int }
data Reply { id: Int, step: Int, row: gate.Reply }

type Ledger {
  shifts: List<Shift> = [],
  notices: List<Notice> = [],
  open_objections: List<Objection> = [],
  replies: List<Reply> = [],
  outages: List<gate.Outage> = [],
  rounds: List<Int> = List.filled(affected.size, 0),  // each step's
}

fn returning<T: sql.Row + Owned>(statement: Sql) -> T {
  row.required(db.execute_one<T>(db.unchecked(statement)))
}

fn Ledger.toggle_shift(edit self, system: Str, member: Str) {
  if @shifts.find_where(shift => shift.system == system and shift.member == member) is some(at) {
    _ = returning<Int>("delete from shift where id = {@shifts.remove(at).id} returning id")
    return
  }

  id = returning<Int>(
    "insert into shift (system, member_id) values ({system}, {member}) returning id"
  )
  @shifts.push(Shift { id, system, member })
}

fn Ledger.shifts_of(self, step: Int) -> List<Shift> {
  @shifts.filter(shift => affected[step - 1].has(shift.system))
}

// Those since the step was last resumed.
fn Ledger.notices_of(self, step: Int) -> List<gate.Notice> {
  @notices
    .filter(notice => notice.step == step and notice.round == @rounds[step - 1])
    .map(notice => notice.row)
}

// Queues a notice for each of the step's shifts that has none.
fn Ledger.announce(edit self, step: Int) {
  round = @rounds[step - 1]
  for shift in @shifts_of(step) {
    if @notices_of(step).any(notice => notice.shift_ids.has(shift.id)) { continue }
    id = returning<Int>("""
      insert into notice (step_id, round, member_id, shift_ids)
      values ({step}, {round}, {shift.member}, array[{shift.id}::bigint]) returning id
      """)
    queued_at = returning<Moment>("select queued_at from notice where id = {id}")
    @notices.push(Notice {
      id,
      step,
      round,
      row: gate.Notice { shift_ids: [shift.id], queued_at, accepted_at: none },
    })
  }
}

fn Ledger.accept_most(edit self, edit rng: random.Rng) {
  for edit notice in @notices {
    if notice.row.accepted_at is not none or rng.chance(0.3) { continue }
    notice.row.accepted_at = returning<Moment>(
      "update notice set fate = 'accepted', accepted_at = now() where id = {notice.id} returning accepted_at"
    )
  }

  for edit reply in @replies {
    if reply.row.accepted_at is not none or rng.chance(0.3) { continue }
    reply.row.accepted_at = returning<Moment>("""
      update reply set fate = 'accepted', accepted_at = now() where objection_id = {reply.id}
      returning accepted_at
      """)
  }
}

fn Ledger.toggle_objection(edit self, step: Int, member: Str) {
  if @open_objections.find_where(objection => objection.step == step) is some(at) {
    id = @open_objections.remove(at).id
    _ = returning<Int>(
      "update objection set closed_at = now(), closed_by = author_id where id = {id} returning id"
    )
    return
  }

  id = returning<Int>(
    "insert into objection (step_id, author_id, reason) values ({step}, {member}, 'No') returning id"
  )
  @open_objections.push(Objection { id, step })
}

fn Ledger.object_and_answer(edit self, step: Int, objector: Str, owner: Str) {
  id = returning<Int>(
    "insert into objection (step_id, author_id, reason) values ({step}, {objector}, 'No') returning id"
  )
  answered_at = returning<Moment>("""
    with closed as (
      update objection set closed_at = now(), closed_by = {owner}, answer = 'Yes' where id = {id})
    insert into reply (objection_id, step_id, member_id) values ({id}, {step}, {objector})
    returning answered_at
    """)
  row = gate.Reply { answered_at, accepted_at: none, approved_at: none, is_on_call: false }
  @replies.push(Reply { id, step, row })
}

fn Ledger.approve(edit self, step: Int, objector: Str) {
  for edit reply in @replies {
    if reply.step != step or reply.row.approved_at is not none { continue }
    reply.row.approved_at = returning<Moment>("""
      with given as (
        insert into approval (step_id, member_id) values ({step}, {objector}) on conflict do nothing)
      update reply set approved_at = now() where objection_id = {reply.id} returning approved_at
      """)
  }
}

fn Ledger.cancel_and_resume(edit self, step: Int) {
  _ = returning<Int>("update step set state = 'canceled' where id = {step} returning id")
  _ = returning<Int>("""
    with dropped as (delete from approval where step_id = {step})
    update step set state = 'pending', round = round + 1 where id = {step} returning id
    """)
  @rounds[step - 1] += 1
}

fn Ledger.have_outage(edit self) {
  move_clock(25m)
  @outages.push(returning<gate.Outage>("""
    with beat as (update heartbeat set seen_at = now())
    insert into outage (began_at, ended_at) select seen_at, now() from heartbeat returning *
    """))
}

// An outage that begins as another ends is given as part of that one.
fn joined(outages: [gate.Outage]) -> List<gate.Outage> {
  var all = List<gate.Outage>()
  for outage in outages {
    if all.last()?.ended_at == some(outage.began_at) {
      all[all.size - 1].ended_at = outage.ended_at
    } else {
      all.push(outage)
    }
  }

  all
}

// Returns whether the step started.
fn Ledger.check_and_try_to_start(self, step: Int, objector: Str) -> Bool {
  (facts, now) = db.snapshot(tx => {
    found = gate_facts.gather(edit tx, steps.find(edit tx, step)) else panic("it's destructive")
    (found, steps.now(edit tx))
  })

  expect facts.shifts.sorted_by(shift => shift.id)
    == @shifts_of(step).map(shift => gate.Shift { id: shift.id, system: shift.system })
  expect facts.notices.sorted_by(notice => notice.queued_at) == @notices_of(step)
  expect facts.open_objections == @open_objections.count(objection => objection.step == step)
  is_on_call = @shifts_of(step).any(shift => shift.member == objector)
  expect facts.replies.sorted_by(reply => reply.answered_at)
    == @replies
      .filter(reply => reply.step == step)
      .map(reply => gate.Reply { ..reply.row, is_on_call })
  expect facts.outages == joined(@outages.filter(outage => {
    facts.notices.any(notice => notice.queued_at < outage.ended_at)
      or facts.replies.any(reply => reply.answered_at < outage.ended_at)
  }))

  start: Sql = "update step set state = 'running', started_at = now() where id = {step}"
  changed = db.execute(db.unchecked(start)) catch e {
    expect "{e}".trim_prefix("it broke the rule ") is "step_gives_full_notice_this_round"
      | "step_starts_unopposed" | "step_leaves_out_outages" | "step_gives_reply_time"
    0
  }

  expect (changed == 1) == (facts.hold(now) is none)
  changed == 1
}

test "the gate is given all of a step's rows and no others, and the database agrees with it" (
  seed: u64,
) with scenarios {
  set_time_limit(2m)
  with_server(() => {
    root = sign_in("root")
    members = [root.id, join(root, "ann").id]
    for system in systems {
      expect root.client.put("/systems/{system}", "").status() == 204
    }

    for names in affected {
      _ = root.schedule([destructive("drop", 1h, names)], Clock.now() + 24h)
    }

    kill()

    with db.Pool = db.new_pool(), db.Db = test_db.of_scene() {
      var rng = random.new(seed)
      var ledger = Ledger {}
      var unstarted = List.filled_by(affected.size, i => i + 1)
      for _ in 0..80 {
        (step, member) = (rng.choice(unstarted) else break, members[rng.below(2)])
        match rng.below(14) {
          0..=1 => ledger.toggle_shift(systems[rng.below(3)], member)
          2..=3 => ledger.announce(step)
          4..=5 => ledger.accept_most(edit rng)
          6 => ledger.toggle_objection(step, member)
          7 => ledger.have_outage()
          8 => ledger.object_and_answer(step, members[1], root.id)
          9 => ledger.approve(step, members[1])
          10 => ledger.cancel_and_resume(step)
          // No number of these comes near the period or a reply time, so neither can end between
          // two statements.
          else => {
            move_clock(40m)
            count_as_up()
          }
        }

        for id in copy unstarted {
          if ledger.check_and_try_to_start(id, members[1]) {
            unstarted.retain(other => other != id)
          }
        }
      }
    }
  })
}
