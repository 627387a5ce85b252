// These send the database writes that no route should be able to make.
import sql
import server/scenarios { kill, set_peer, start, wait }
import ./scene { Person, count_as_up, destructive, ordinary, run_sql, team, with_server }

with scenarios

// Returns "saved", or the name of the rule that refused the statement.
fn verdict(statement: Sql) -> Text {
  _ = run_sql(statement) catch e { return copy "{e}".trim_prefix("it broke the rule ") }
  "saved"
}

const start_first: Sql = "update step set state = 'running', started_at = now() where id = 1"

fn add_to_db_with_notice(member: Person) -> Sql {
  """
    with added as (insert into shift (system, member_id) values ('db', {member.id}) returning id)
    insert into notice (step_id, member_id, shift_ids) select 1, {member.id}, array[id] from added
    """
}

test "the database refuses to start a step early, over an objection, or twice" {
  with_server(() => {
    t = team()
    run = t.olga.schedule([destructive("drop", 30s)])
    wait(5s)
    _ = t.ann.object(run.step(0))
    kill()

    wait(30s)
    count_as_up()
    expect verdict(start_first) == "step_starts_unopposed"
    expect verdict("update objection set closed_at = now(), closed_by = author_id") == "saved"
    expect verdict(
      "update step set state = 'running', started_at = now() - interval '10 seconds' where id = 1"
    ) == "step_is_dated_by_its_try"
    expect verdict(add_to_db_with_notice(t.cy)) == "saved"
    wait(30s)
    count_as_up()
    expect verdict(start_first) == "step_gives_full_notice_this_round"
    expect verdict("delete from shift where member_id = {t.cy.id}") == "saved"
    expect verdict(start_first) == "saved"
    expect verdict("update step set state = 'waiting', started_at = null")
      == "step_goes_back_by_miss_or_resume"
  })
}

test "the database takes a step back only with a miss, and judges its next try like the first" {
  with_server(() => {
    t = team()
    _ = t.olga.schedule([destructive("drop", 2s)])
    wait(1500ms)
    kill()
    wait(2s)
    miss: Sql = "update step set state = 'waiting', started_at = null, misses = misses + 1"
    expect verdict("update step set state = 'failed'") == "step_goes_back_by_miss_or_resume"
    expect verdict(start_first) == "saved"
    expect verdict("update step set state = 'waiting', misses = 1") == "step_is_dated_by_its_try"

    // Cy is put on call during the try.
    expect verdict("insert into shift (system, member_id) values ('db', {t.cy.id})") == "saved"
    expect verdict(miss) == "step_gives_full_notice_this_round"
    expect verdict("delete from shift where member_id = {t.cy.id}") == "saved"
    expect verdict(miss) == "saved"

    expect verdict("insert into objection (step_id, author_id, reason) values (1, {t.bo.id}, 'No')")
      == "saved"
    expect verdict(start_first) == "step_starts_unopposed"
    expect verdict("update objection set closed_at = now(), closed_by = author_id") == "saved"
    expect verdict(start_first) == "saved"

    expect verdict("update step set is_called_off = true") == "saved" and verdict(miss) == "saved"
    expect verdict(start_first) == "step_goes_back_by_miss_or_resume"
  })
}

test "the database refuses to start a step out of turn, or with nobody on call" {
  with_server(() => {
    t = team()
    _ = t.olga.schedule([destructive("drop", 1s), ordinary("check")], Clock.now() + 1h)
    expect verdict("delete from shift") == "saved"
    expect verdict(start_first) == "step_gives_full_notice_this_round"
    expect verdict("update step set state = 'running', started_at = now() where id = 2")
      == "step_starts_in_turn"
  })
}

test "the database refuses to start a step while any one of its systems has nobody on call" {
  with_server(() => {
    t = team()
    t.root.put_on_call("cache", t.cy)
    _ = t.olga.schedule([destructive("drop", 5s, ["db", "cache"])])
    wait(2s)
    t.root.take_off_call("cache", t.cy)
    wait(10s)
    expect verdict(start_first) == "step_gives_full_notice_this_round"
  })
}

test "the database sees a period that was restarted by someone who has since gone off call" {
  is_mailed = each(true, false)
  with_server(() => {
    t = team()
    _ = t.olga.schedule([destructive("drop", 10s)])
    wait(8s)
    if not is_mailed { set_peer("smtp", :down) }
    t.root.put_on_call("db", t.cy)
    wait(1s)
    t.root.take_off_call("db", t.cy)
    kill()

    wait(8s)
    expect verdict(start_first) == "step_gives_full_notice_this_round"
    wait(2s)
    expect verdict(start_first) == "saved"
  })
}

test "the database goes by its own clock, and not by the time that a start claims" {
  with_server(() => {
    _ = team().olga.schedule([destructive("drop", 10s)])
    wait(2s)
    kill()
    expect verdict("update step set state = 'running', started_at = now() + interval '1 hour'")
      == "step_is_dated_by_its_try"
    expect verdict(start_first) == "step_gives_full_notice_this_round"

    wait(10s)
    expect verdict("update step set state = 'running'") == "step_is_dated_by_its_try"
    expect verdict("update step set state = 'running', started_at = now() - interval '1 second'")
      == "step_is_dated_by_its_try"
    expect verdict(start_first) == "saved"
    expect verdict("update step set started_at = started_at + interval '1 hour'")
      == "step_is_dated_by_its_try"
  })
}

test "the database doesn't count an outage as notice, or let one be hidden" {
  with_server(() => {
    _ = team().olga.schedule([destructive("drop", 20s)])
    wait(2s)
    kill()
    wait(40s)
    expect verdict(start_first) == "step_leaves_out_outages"
    expect verdict("update heartbeat set seen_at = now()") == "heartbeat_skips_no_outage"
    expect verdict("update heartbeat set seen_at = seen_at + interval '20 seconds'")
      == "heartbeat_skips_no_outage"
    expect verdict("delete from heartbeat") == "heartbeat_is_never_deleted"

    start([])
    wait(1s)
    kill()
    expect verdict("update outage set began_at = began_at + interval '39 seconds'")
      == "outage_is_never_edited"
    expect verdict("delete from outage") == "past_outage_is_never_deleted"
    wait(16s)
    expect verdict(start_first) == "step_leaves_out_outages"
    wait(4s)
    expect verdict(start_first) == "saved"
  })
}

test "the database refuses to have anyone else close an objection" {
  with_server(() => {
    t = team()
    _ = t.ann.object(t.olga.schedule([destructive("drop", 1h)]).step(0))
    expect verdict("update objection set closed_at = now(), closed_by = {t.olga.id}")
      == "objection_closed_by_author_or_owner"
    expect verdict("update objection set closed_at = now(), closed_by = {t.ann.id}, answer = 'ok'")
      == "objection_closed_by_author_or_owner"
    expect verdict("update objection set closed_at = now(), closed_by = {t.olga.id}, answer = 'ok'")
      == "answer_comes_with_reply_time"
    expect verdict("""
      with closed as (
        update objection set closed_at = now(), closed_by = {t.olga.id}, answer = 'ok' returning *)
      insert into reply (objection_id, step_id, member_id) select id, step_id, author_id from closed
      """)
      == "saved"
  })
}

test "the database refuses to start a step in a reply time, or to have that cut short" {
  with_server(() => {
    t = team()
    id = t.ann.object(t.olga.schedule([destructive("drop", 10s)]).step(0)).int_at("id")
    wait(12s)
    set_peer("smtp", :down)
    expect t.olga.answer(id) == 204
    wait(12s)
    expect t.bo.approve("/steps/1") == 204
    kill()
    expect verdict(start_first) == "step_gives_reply_time"

    expect verdict("delete from reply") == "reply_is_never_deleted"
    expect verdict("update reply set member_id = {t.cy.id}") == "reply_keeps_its_answer"
    expect verdict("update reply set answered_at = answered_at - interval '1 hour'")
      == "reply_keeps_its_answer"
    expect verdict("update reply set approved_at = now()") == "reply_is_approved_by_its_objector"
    expect verdict("update reply set fate = 'accepted', accepted_at = answered_at")
      == "reply_is_never_backdated"
    expect verdict("update reply set fate = 'accepted', accepted_at = now()") == "saved"
    wait(9s)
    expect verdict(start_first) == "step_gives_reply_time"
    wait(1s)
    expect verdict(start_first) == "saved"
  })
}

test "a reply can't be added as accepted, as approved, for someone else or for an open objection" {
  with_server(() => {
    t = team()
    _ = t.ann.object(t.olga.schedule([destructive("drop", 1h)]).step(0))
    expect verdict("insert into reply (objection_id, step_id, member_id) values (1, 1, {t.ann.id})")
      == "reply_begins_with_its_answer"
    for (member, fate, is_approved) in [
      (t.bo, "queued", false),
      (t.ann, "accepted", false),
      (t.ann, "queued", true),
    ] {
      expect verdict("""
        with closed as (update objection set closed_at = now(), closed_by = {t.olga.id}, answer = 'ok')
        insert into reply (objection_id, step_id, member_id, fate, accepted_at, approved_at)
        values (1, 1, {member.id}, {fate},
          case when {fate} = 'accepted' then now() end, case when {is_approved} then now() end)
        """)
        == "reply_begins_with_its_answer"
    }
  })
}

test "a step can't be added as started, made ordinary, or moved ahead of its turn" {
  with_server(() => {
    _ = team().olga.schedule([ordinary("back up"), destructive("drop", 1h)], Clock.now() + 1h)
    for state in ["pending", "waiting", "running", "unknown", "succeeded"] {
      expect verdict("""
        insert into step (execution_id, number, name, command, systems, state)
        select 1, max(number) + 1, 'extra', 'extra', array[]::text[], {state} from step
        """)
        == if state == "pending" { "saved" } else { "step_begins_pending" }
    }

    edits: [Sql] = [
      "update step set notice_seconds = null, systems = array[]::text[] where id = 2",
      "update step set notice_seconds = 1 where id = 2",
      "update step set systems = array['cache'] where id = 2",
      "update step set command = 'drop all' where id = 2",
      "update step set number = 0 where id = 2",
    ]
    for statement in edits { expect verdict(statement) == "step_keeps_its_definition" }
    expect verdict("delete from step where id = 1") == "step_is_never_deleted"
  })
}

test "a notice can't be forged, backdated, handed to someone else or deleted" {
  with_server(() => {
    t = team()
    set_peer("smtp", :down)
    _ = t.olga.schedule([destructive("drop", 1h)])
    wait(2s)
    kill()

    expect verdict("""
      insert into notice (step_id, member_id, shift_ids, fate, accepted_at)
      values (1, {t.ann.id}, array[1], 'accepted', now())
      """)
      == "notice_begins_unaccepted"
    expect verdict("""
      insert into notice (step_id, member_id, shift_ids, queued_at)
      values (1, {t.ann.id}, array[1], now() - interval '1 hour')
      """)
      == "notice_begins_unaccepted"

    expect verdict("update notice set fate = 'accepted', accepted_at = queued_at")
      == "notice_is_never_backdated"
    expect verdict("update notice set fate = 'accepted', accepted_at = now()") == "saved"
    expect verdict("update notice set accepted_at = accepted_at - interval '1 microsecond'")
      == "notice_is_never_backdated"
    expect verdict("update notice set fate = 'unknown', accepted_at = null")
      == "notice_is_never_backdated"

    edits: [Sql] = [
      "update notice set queued_at = queued_at - interval '1 hour'",
      "update notice set shift_ids = array[1, 2, 3]",
      "update notice set member_id = {t.cy.id}",
    ]
    for statement in edits { expect verdict(statement) == "notice_keeps_its_reader" }
    expect verdict("update shift set member_id = {t.cy.id} where id = 1") == "shift_is_never_edited"
    expect verdict("delete from notice") == "notice_is_never_deleted"
  })
}

test "an objection can't be deleted, moved, taken over, or added as closed" {
  with_server(() => {
    t = team()
    (held, done) =
      (t.olga.schedule([destructive("a", 1h)]), t.olga.schedule([destructive("b", 1s)]))
    _ = t.ann.object(held.step(0))
    expect done.reaches("succeeded")

    expect verdict("delete from objection") == "a link to another record doesn't allow this change"
    expect verdict("delete from alert") == "saved"
    expect verdict("delete from objection") == "objection_is_never_deleted"
    expect verdict("update objection set step_id = 2, closed_at = now(), closed_by = author_id")
      == "objection_keeps_its_step_and_author"
    expect verdict(
      "update objection set author_id = {t.bo.id}, closed_at = now(), closed_by = {t.bo.id}"
    ) == "objection_keeps_its_step_and_author"
    expect verdict("update execution set owner_id = {t.bo.id}") == "execution_keeps_its_owner"

    expect verdict("""
      insert into objection (step_id, author_id, reason, closed_at, closed_by)
      values (1, {t.bo.id}, 'No', now(), {t.cy.id})
      """)
      == "objection_begins_open"
  })
}

test "the database refuses to leave anyone on call without notice of a waiting step" {
  with_server(() => {
    t = team()
    _ = t.olga.schedule([destructive("a", 1h), destructive("b", 1h)])
    wait(2s)
    expect verdict("update step set state = 'waiting' where id = 2")
      == "step_gives_full_notice_this_round"
    expect verdict("insert into shift (system, member_id) values ('db', {t.cy.id})")
      == "shift_begins_with_notices"
    expect verdict(add_to_db_with_notice(t.cy)) == "saved"

    // A notice of one waiting step won't do for another.
    expect t.olga.schedule([destructive("c", 1h)]).reaches("waiting")
    expect verdict(add_to_db_with_notice(t.olga)) == "shift_begins_with_notices"
  })
}

test "the database refuses to keep an invitation from someone who's disabled" {
  with_server(() => {
    t = team()
    expect verdict("update person set is_disabled = true where id = {t.root.id}")
      == "invitation_ends_with_its_sender"
    expect verdict("update person set is_disabled = true where id = {t.ann.id}") == "saved"
    expect verdict("update invitation set sender_id = {t.ann.id}")
      == "invitation_ends_with_its_sender"
  })
}

test "the database refuses to forget that an execution was restored" {
  with_server(() => {
    _ = team().olga.schedule([ordinary("a")], Clock.now() + 1h)
    expect verdict("update execution set is_restored = true") == "saved"
    expect verdict("update execution set is_restored = false") == "execution_stays_restored"
  })
}

const bring_back: Sql =
  "update step set state = 'pending', ended_at = null, round = round + 1 where state = 'canceled'"

test "the database lets canceled steps come back only as a resume brings them" {
  with_server(() => {
    t = team()
    run = t.olga.schedule([destructive("drop", 1h), ordinary("check")], Clock.now() + 1h)
    expect verdict("update step set round = 1") == "step_has_new_round_when_resumed"
    expect t.bo.approve(run.step(0)) == 204 and run.cancel(t.olga) == 204
    expect verdict(bring_back) == "step_is_resumed_with_its_execution"
    expect verdict("delete from approval") == "saved"

    halves: [Sql] = [
      "update step set state = 'pending', ended_at = null",
      "update step set state = 'pending', round = 1",
    ]
    for statement in halves {
      expect verdict(statement) == "step_has_new_round_when_resumed"
    }

    expect verdict("update step set state = 'succeeded', ended_at = null, round = 1")
      == "step_goes_back_by_miss_or_resume"
    expect verdict("update step set state = 'pending', ended_at = null, round = 1 where id = 1")
      == "step_is_resumed_with_its_execution"
    expect verdict(bring_back) == "saved"
  })
}

test "the database brings no step back after a failure or a restore, or for a disabled owner" {
  obstacle = each("failure", "restore", "disabled owner")
  with_server(() => {
    t = team()
    start_at = Clock.now() + if obstacle == "failure" { 0s } else { 1h }
    run = t.olga.schedule([ordinary("a"), ordinary("b")], start_at)
    match obstacle {
      "failure" => {
        set_peer("runner", :status(422))
        expect run.reaches("failed canceled")
      }
      "restore" => {
        expect run.cancel(t.olga) == 204
        expect verdict("update execution set is_restored = true") == "saved"
      }
      else => expect t.root.disable(t.olga.id) == 204
    }

    expect verdict(bring_back) == "step_is_resumed_with_its_execution"
  })
}

test "the database counts no notice from before a resume, and lets none pass for a new one" {
  with_server(() => {
    t = team()
    run = t.olga.schedule([destructive("drop", 5s)])
    wait(2s)
    expect run.cancel(t.olga) == 204
    kill()
    announce: Sql = """
      insert into notice (step_id, round, member_id, shift_ids) select 1, 1, member_id, array[id] from shift
      """
    expect verdict(announce) == "notice_begins_in_this_round"
    wait(5s)
    expect verdict(bring_back) == "saved"
    expect verdict(start_first) == "step_gives_full_notice_this_round"
    expect verdict("update step set state = 'waiting'") == "step_gives_full_notice_this_round"
    expect verdict("update notice set round = 1") == "notice_keeps_its_round"
    expect verdict(add_to_db_with_notice(t.cy)) == "notice_begins_in_this_round"

    expect verdict(announce) == "saved"
    expect verdict("update notice set fate = 'accepted', accepted_at = now() where round = 1")
      == "saved"
    wait(4s)
    expect verdict(start_first) == "step_gives_full_notice_this_round"
    wait(1s)
    expect verdict(start_first) == "saved"

    // The cancel of a try can only be taken back with a new round too.
    expect verdict("update step set is_called_off = true") == "saved"
    expect verdict("update step set is_called_off = false") == "step_has_new_round_when_resumed"
    expect verdict("update step set is_called_off = false, round = 2") == "saved"
  })
}
