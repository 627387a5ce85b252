// Lists what waits on the caller now. Nothing is saved for it, so an item goes when its cause does.
import json { Json }
import sql { Row }
import server/db { Page, Tx }
import server/http { SignedIn }
import server/owned
import server/verbs { Verbs }
import ./access
import ./replies
import ./stuck

pub fn add_routes(edit router: http.Router<Text>) { router.query("GET /inbox", list_items) }

type Kind = answer | outcome | stuck | respond
Kind is Json
Kind is Row

// Only an `answer` has an `objection_id`.
data Item is Json, Row { kind: Kind, step_id: Int, execution_id: Int, objection_id: Int? }

// `place` puts a step's kinds in order.
data Placed is Row { item: Item, place: Int }

fn list_items(member: SignedIn<Text>, edit tx: Tx, paging: owned.Wanted<100>) -> Page<Item> {
  in_reply_time = replies.steps_open_to(edit tx, member.id)
  items = items_for(member.id, in_reply_time)
  page = tx.page<Placed>(items, "step_id, place, objection_id", paging.page())
  Page { items: page.items.map(placed => placed.item), next: page.next }
}

fn items_for(member_id: Str, in_reply_time: [Int]) -> sql.Rows<Placed> {
  """
    select 'answer' as kind, 1 as place, step.id as step_id, step.execution_id, objection.id as objection_id
    from {access.objections()} join {access.steps()} on step.id = objection.step_id
    join {access.executions()} on execution.id = step.execution_id
    where execution.owner_id = {member_id} and objection.closed_at is null
      and step.state in ('pending', 'waiting')

    union all
    select 'outcome', 2, step.id, step.execution_id, null
    from {access.steps()} join {access.executions()} on execution.id = step.execution_id
    where execution.owner_id = {member_id} and step.state = 'unknown'

    union all
    select 'stuck', 3, step.id, step.execution_id, null
    from {access.steps()} join {access.executions()} on execution.id = step.execution_id
    where execution.owner_id = {member_id} and step.state = 'waiting'
      and exists (select 1 from {stuck.causes()} cause where cause.step_id = step.id)

    union all
    select 'respond', 4, step.id, step.execution_id, null from {access.steps()}
    where (step.id = any({in_reply_time}::bigint[]) or (step.state = 'waiting'
        and step.systems && array(select system from {access.shifts()} where member_id = {member_id})))
      and not exists (
        select 1 from {access.approvals()} where step_id = step.id and member_id = {member_id})
      and not exists (
        select 1 from {access.objections()}
        where step_id = step.id and author_id = {member_id} and closed_at is null)
    """
}
