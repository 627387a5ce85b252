// The systems that a step can affect, and who's on call for each. Only an admin changes the lists,
// so an operator can't choose who hears about their step.
import error
import json { Json }
import sql { Row }
import server/db { Page, Tx }
import server/http { SignedIn, Staff }
import server/owned
import server/row
import server/verbs { Verbs }
import ./access
import ./alerts
import ./notices
import ./steps

pub fn add_routes(edit router: http.Router<Text>) {
  router.read("GET /systems", list_systems)
  router.change("PUT /systems/:system", add_system)
  router.query("GET /systems/:system/on-call", list_on_call)
  router.change("PUT /systems/:system/on-call/:member_id", put_on_call)
  router.change("DELETE /systems/:system/on-call/:member_id", take_off_call)
}

const max_on_call = 100  // for one system

// With only one way to spell a name, two lists can't be mistaken for each other.
pub type SystemName = Text
  where is_system_name(it), "must be 1 to 64 lower-case letters, digits, hyphens and underscores"

fn is_system_name(name: Str) -> Bool {
  1 <= name.size <= 64 and name.bytes.all(c => c is 'a'..='z' | '0'..='9' | '-' | '_')
}

data System is Json, Row { name: Text }

fn list_systems(_: SignedIn<Text>, paging: owned.Wanted<100>) -> Page<System> {
  db.page<System>(access.systems(), "name", paging.page())
}

fn add_system(admin: Staff<Text>, edit tx: Tx, system: SystemName) {
  systems = access.systems_for_admin(admin)
  tx.execute("insert into {systems} (name) values ({system}) on conflict (name) do nothing")
}

fn has_system(edit tx: Tx, name: Str) -> Bool { has_systems(edit tx, [name]) }

pub fn has_systems(edit tx: Tx, names: [Text]) -> Bool {
  found = Set.of(tx.all<Text>("select name from {access.systems()} where name = any({names})"))
  names.all(name => found.has(name))
}

data OnCall is Json, Row { member_id: Text, email: Text, since: Moment }
data OnCallList is Json { items: List<OnCall> }

fn list_on_call(_: SignedIn<Text>, edit tx: Tx, system: SystemName) -> OnCallList {
  if not has_system(edit tx, system) { fail error.not_found() }
  OnCallList { items: on_call_for(edit tx, system) }
}

fn on_call_for(edit tx: Tx, system: Str) -> List<OnCall> {
  tx.all<OnCall>("""
    select shift.member_id, person.email, shift.since
    from {access.shifts()} join {access.people()} on person.id = shift.member_id
    where shift.system = {system} order by shift.id
    """)
}

// Someone who's already on the list stays as they are.
fn put_on_call(admin: Staff<Text>, edit tx: Tx, system: SystemName, member_id: Str) {
  claim if succeeds {
    add_shift(_, _, system, member_id) called or any on_call_for(_, asked) returned found {
      asked == system and found.any(each => each.member_id == member_id)
    }
  }

  // A new shift is announced to its member, for each step that's waiting on its system.
  claim after add_shift(_, _, listed_for, newcomer) returned shift_id {
    if succeeds {
      any steps.wake_for_system(_, woken) returned step_ids {
        woken == listed_for and notices.announce_to_newcomer(_, step_ids, newcomer, shift_id) called
      }
    }
  }

  if not has_system(edit tx, system) { fail error.not_found() }
  listed = on_call_for(edit tx, system)
  if listed.any(each => each.member_id == member_id) { return }
  if listed.size >= max_on_call { fail error.conflict("That list is full.", code: "list_full") }

  // Notice is no use to someone who can't sign in to object.
  is_disabled = tx.one<Bool>("select is_disabled from {access.people()} where id = {member_id}")
  if is_disabled != some(false) {
    fail error.conflict("No member who can sign in has that id.", code: "cannot_sign_in")
  }

  shift_id = add_shift(admin, edit tx, system, member_id)
  step_ids = steps.wake_for_system(edit tx, system)
  notices.announce_to_newcomer(edit tx, step_ids, member_id, shift_id)

  // A step may now wait for an answer's mail to them, which the relay has rejected.
  alerts.queue_if_stuck(edit tx, step_ids, admin.id)
}

// Returns the shift's id.
fn add_shift(admin: Staff<Text>, edit tx: Tx, system: Str, member_id: Str) -> Int {
  shifts = access.shifts_for_admin(admin)
  row.required(
    tx.execute_one<Int>(
      "insert into {shifts} (system, member_id) values ({system}, {member_id}) returning id"
    )
  )
}

fn take_off_call(admin: Staff<Text>, edit tx: Tx, system: SystemName, member_id: Str) {
  claim if succeeds { steps.wake_for_system(_, system) returned _ }

  shifts = access.shifts_for_admin(admin)
  tx.must_change("delete from {shifts} where system = {system} and member_id = {member_id}")
  step_ids = steps.wake_for_system(edit tx, system)
  alerts.queue_if_stuck(edit tx, step_ids, admin.id)
}

pub fn end_shifts_of(admin: Staff<Text>, edit tx: Tx, member_id: Str) {
  claim if succeeds {
    any delete_shifts_of(_, _, leaver) returned systems {
      leaver == member_id
        and every system in systems { steps.wake_for_system(_, system) returned _ }
    }
  }

  systems = delete_shifts_of(admin, edit tx, member_id)
  for at, system in systems {
    invariant every done in systems[..at] { steps.wake_for_system(_, done) returned _ }

    step_ids = steps.wake_for_system(edit tx, system)
    alerts.queue_if_stuck(edit tx, step_ids, admin.id)
  }
}

// Returns the systems that they were on call for.
fn delete_shifts_of(admin: Staff<Text>, edit tx: Tx, member_id: Str) -> List<Text> {
  shifts = access.shifts_for_admin(admin)
  tx.execute_all<Text>("delete from {shifts} where member_id = {member_id} returning system")
}
