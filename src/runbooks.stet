// A runbook is a list of steps. It's never edited, so a step that's announced is the one that runs.
import error
import json { Json }
import sql { Row }
import server/db { Page, Tx }
import server/http { Created, SignedIn }
import server/owned
import server/row
import server/verbs { Verbs }
import ./access { Operator }
import ./added { Added }
import ./on_call { SystemName }

pub fn add_routes(edit router: http.Router<Text>) {
  router.read("GET /runbooks", list_runbooks)
  router.query("GET /runbooks/:id", show_runbook)
  router.with(http.Options { max_body: 2_000_000 }, group => {
    group.change("POST /runbooks", add_runbook)
  })
}

type Name = Text where 1 <= it.char_count() <= 200
type Command = Text where 1 <= it.size <= 10_000
pub type NoticeSeconds = Int where 1 <= it <= 366 * 86_400
type Affected = List<SystemName> where 1 <= it.size <= 20, "must name 1 to 20 systems"

// Each step has to say which kind it is, so that a field that's forgotten can't make it ordinary.
pub type Definition = ordinary(Ordinary) | destructive(Destructive)

pub Definition is Json {
  tag = :member("kind")
  is_saved = true
}

pub data Ordinary { name: Name, command: Command }

pub data Destructive {
  name: Name,
  command: Command,
  notice_seconds: NoticeSeconds,
  systems: Affected,
}

type Definitions = List<Definition> where 1 <= it.size <= 100, "must have 1 to 100 steps"
data NewRunbook is Json { name: Name, steps: Definitions }

fn add_runbook(operator: Operator, edit tx: Tx, new: NewRunbook) -> Created<Added> {
  var systems = Set<Text>()
  for step in new.steps {
    if step is :destructive(destructive) {
      for system in destructive.systems { systems.add(system) }
    }
  }

  if not on_call.has_systems(edit tx, systems.keys()) {
    fail error.bad_request("A step names a system that hasn't been added.", code: "unknown_system")
  }

  Created(row.required(tx.execute_one<Added>("""
    insert into {access.runbooks_for_operator(operator)} (name, author_id, steps)
    values ({new.name}, {operator.caller.id}, {json.AsText(new.steps)}) returning id
    """)))
}

data Summary is Json, Row { id: Int, name: Text, author_id: Text }

fn list_runbooks(_: SignedIn<Text>, paging: owned.Wanted<100>) -> Page<Summary> {
  db.page<Summary>(access.runbooks(), "id desc", paging.page())
}

data Stored is Row { id: Int, name: Text, author_id: Text, steps: json.AsText<List<Definition>> }
pub data Runbook is Json { id: Int, name: Text, author_id: Text, steps: List<Definition> }

pub fn find(edit tx: Tx, id: Int) -> Runbook? {
  stored = try tx.find<Stored>(access.runbooks(), id)
  Runbook { id, name: stored.name, author_id: stored.author_id, steps: stored.steps.value }
}

fn show_runbook(_: SignedIn<Text>, edit tx: Tx, id: Int) -> Runbook {
  error.found(find(edit tx, id))
}
