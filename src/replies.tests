import server/scenarios { Checkpoint, checkpoint, kill, set_peer, start, wait }
import ./old_builds { team_rows, with_upgrade_from }
import ./scene {
  Person, Run, Team, commands_run, destructive, last_run_at, mails_to, message_ids,
  seconds_between_mails, set_mailbox, skip, subjects, team, time_in, told_at, with_server,
}

with scenarios

const answered = "Your objection was answered"

// Olga answers a new objection of this member's.
fn overrule(t: Team, objector: Person, step: Str) {
  expect t.olga.answer(objector.object(step).int_at("id")) == 204
}

test "an objector is mailed the answer, and the step shows that apart from its notices" {
  with_server(() => {
    t = team()
    step = t.olga.schedule([destructive("drop", 1h)]).step(0)
    wait(2s)
    since = checkpoint()
    overrule(t, t.ann, step)
    wait(1m)
    expect subjects(since, t.ann) == ["{answered}: drop"] and mails_to(since, t.bo).is_empty()
    expect subjects(since, t.olga) == ["Objection to a step: drop"]
    expect [
      "> It is now.",
      "PUT https://notice.example.com{step}/approval",
      "POST https://notice.example.com{step}/objections",
    ].all(part => mails_to(since, t.ann)[0].contains(part))

    shown = t.cy.client.get(step)
    expect shown.int_at("notices.size") == 2 and shown.int_at("answer_mails.size") == 1
    expect shown.text_at("answer_mails.0.email") == "ann@example.com"
    expect shown.text_at("answer_mails.0.fate") == "accepted"
  })
}

test "there's no mail for an answer to one's own objection, or once the step is canceled" {
  with_server(() => {
    (t, since) = (team(), checkpoint())
    t.root.put_on_call("db", t.olga)
    run = t.olga.schedule([destructive("drop", 1h)])
    overrule(t, t.olga, run.step(0))
    id = t.ann.object(run.step(0)).int_at("id")
    wait(2s)
    expect run.cancel(t.olga) == 204 and t.olga.answer(id) == 204
    wait(1m)
    expect [t.olga, t.ann].all(member => told_at(since, member, answered).is_empty())
  })
}

test "an answer's mail is tried again as a notice is, across a kill, until its step is canceled" {
  with_server(() => {
    t = team()
    run = t.olga.schedule([destructive("drop", 1h)], Clock.now() + 1h)
    set_peer("smtp", :drop)
    since = checkpoint()
    overrule(t, t.ann, run.step(0))
    wait(20s)
    kill()
    start([])
    wait(7m)
    expect t.cy.client.get(run.step(0)).text_at("answer_mails.0.fate") == "unknown"
    expect run.cancel(t.olga) == 204
    wait(6m)
    expect seconds_between_mails(since, t.ann) == [5, 30, 30, 30, 30, 300]
  })
}

test "an unconfirmed answer starts no reply time, and is tried again under an id of its own" {
  with_server(() => {
    (t, since) = (team(), checkpoint())
    step = t.olga.schedule([destructive("drop", 1h)]).step(0)
    wait(2s)
    id = t.ann.object(step).int_at("id")
    wait(2s)
    set_peer("smtp", :drop)
    expect t.olga.answer(id) == 204
    wait(2s)
    unsure = t.cy.client.get(step)
    expect unsure.json_at("answer_mails.0").contains(`"fate":"unknown","tries":1`)
    expect not unsure.contains("reply_ends_at")

    set_peer("smtp", :ok)
    wait(5s)
    told = t.cy.client.get(step)
    expect told.json_at("answer_mails.0").contains(`"fate":"accepted","tries":2`)
    expect told.contains("reply_ends_at")
    expect told_at(since, t.ann, answered) is [first, second] and 5_000 <= second - first <= 6_000

    // The first notice, Olga's mail and the answer are each row 1 of their tables.
    ids = message_ids(since)
    expect ids.size == 5 and ids[3] == ids[4] and Set.of(ids).size == 4
  })
}

test "an objector gets no mail while they're disabled" {
  with_server(() => {
    t = team()
    id = t.ann.object(t.olga.schedule([destructive("drop", 1h)]).step(0)).int_at("id")
    wait(2s)
    expect t.root.disable(t.ann.id) == 204
    since = checkpoint()
    expect t.olga.answer(id) == 204
    wait(1m)
    expect mails_to(since, t.ann).is_empty()
    expect t.root.enable(t.ann.id) == 204
    wait(30s)
    expect subjects(since, t.ann) == ["{answered}: drop"]
  })
}

// ## Reply time

// A step has 20 seconds' notice. Ann objects at 2 seconds, and Olga answers at 30. `relay` is
// what's then done with Ann's mail.
fn answer_late(t: Team, relay: scenarios.PeerResponse = :ok) -> Run {
  run = t.olga.schedule([destructive("drop", 20s)])
  wait(3s)
  id = t.ann.object(run.step(0)).int_at("id")
  wait(28s)
  match relay {
    :ok => {}
    :status(_) => set_mailbox(t.ann, relay)
    else => set_peer("smtp", relay)
  }

  expect t.olga.answer(id) == 204
  run
}

// Whether the step ran within a poll of this long after the member's last mail with an answer.
fn ran_after(since: Checkpoint, objector: Person, length: Duration) -> Bool {
  told_at(since, objector, answered).last() is some(at)
    and length.ms() <= last_run_at(since) - at <= length.ms() + 1_000
}

test "after an answer, a step waits for the objector's reply time" {
  with_server(() => {
    (t, since) = (team(), checkpoint())
    run = answer_late(t)
    wait(1s)
    shown = t.cy.client.get(run.step(0))
    expect shown.text_at("held_by") == "reply_time"
    expect time_in(shown, "reply_ends_at") == time_in(shown, "answer_mails.0.accepted_at") + 20s
    expect mails_to(since, t.ann) is [_, told] and told.contains("Your reply time is 20 seconds")

    expect run.reaches("succeeded", within: 22s) and ran_after(since, t.ann, 20s)
    expect mails_to(since, t.bo).size == 1 and mails_to(since, t.olga).size == 1
  })
}

test "objecting again and withdrawing that leaves the reply time as it was" {
  with_server(() => {
    (t, since) = (team(), checkpoint())
    run = answer_late(t)
    wait(5s)
    id = t.ann.object(run.step(0)).int_at("id")
    wait(2s)
    expect run.held_by(0) == "objection" and t.ann.withdraw(id) == 204
    expect run.reaches("succeeded", within: 15s) and ran_after(since, t.ann, 20s)
    expect mails_to(since, t.olga).size == 3
  })
}

test "a reply time is 15 minutes at most, runs alongside the period, and leaves out an outage" {
  set_time_limit(2m)
  (answer_at, outage, start_at) = each((10m, 0s, 120m), (115m, 0s, 130m), (115m, 60s, 131m))
  with_server(() => {
    (t, since) = (team(), checkpoint())
    run = t.olga.schedule([destructive("drop", 2h)])
    wait(1500ms)
    period_ends_at = time_in(t.cy.client.get(run.step(0)), "period_ends_at")
    began = period_ends_at - 2h
    skip(began + answer_at - Clock.now())
    overrule(t, t.ann, run.step(0))
    wait(1500ms)
    expect mails_to(since, t.ann)[1].contains("Your reply time is 15 minutes")
    if outage > 0s {
      skip(began + 125m - Clock.now())
      kill()
      wait(outage)
      start([])
    }

    skip(began + start_at - 5s - Clock.now())
    expect time_in(t.cy.client.get(run.step(0)), "period_ends_at") == period_ends_at
    expect run.reaches("succeeded")
    expect start_at <= time_in(run.show(), "steps.0.started_at") - began <= start_at + 4s
  })
}

test "a reply time runs before its step's turn, and its mail isn't notice" {
  with_server(() => {
    (t, since) = (team(), checkpoint())
    run = t.olga.schedule([destructive("drop", 10s)], Clock.now() + 20s)
    overrule(t, t.ann, run.step(0))
    wait(1s)
    shown = t.cy.client.get(run.step(0))
    expect time_in(shown, "reply_ends_at") == time_in(shown, "answer_mails.0.accepted_at") + 10s
    expect not shown.contains("held_by") and not shown.contains("period_ends_at")
    expect run.reaches("succeeded", within: 32s)
    expect told_at(since, t.ann, "Notice") is [at] and 10_000 <= last_run_at(since) - at <= 11_000
  })
}

test "a step waits for an answer that the relay never confirms, until its reader is off call" {
  set_time_limit(2m)
  trouble = each(scenarios.PeerResponse.drop, :status(550))
  with_server(() => {
    t = team()
    run = answer_late(t, trouble)
    wait(10m)
    expect run.held_by(0) == "reply_time"
      and not t.cy.client.get(run.step(0)).contains("reply_ends_at")
    t.root.take_off_call("db", t.ann)
    expect run.reaches("succeeded", within: 1s)
  })
}

test "an objector who's off call has their time from the answer, or from their mail if that comes" {
  is_accepted = each(false, true)
  with_server(() => {
    (t, since) = (team(), checkpoint())
    run = answer_late(t, :status(451))
    answered_at = Clock.now()
    t.root.take_off_call("db", t.ann)
    wait(2s)
    if is_accepted { set_mailbox(t.ann, :ok) }
    expect run.reaches("succeeded", within: 26s)
    expect if is_accepted {
      ran_after(since, t.ann, 20s)
    } else {
      19900ms <= time_in(run.show(), "steps.0.started_at") - answered_at <= 21s
    }
  })
}

test "an answer to one's own objection has no reply time" {
  with_server(() => {
    t = team()
    t.root.put_on_call("db", t.olga)
    run = t.olga.schedule([destructive("drop", 5s)])
    id = t.olga.object(run.step(0)).int_at("id")
    wait(10s)
    expect t.olga.answer(id) == 204 and run.reaches("succeeded", within: 1s)
  })
}

test "the objector's approval ends their reply time, and nobody else's does" {
  is_objector = each(true, false)
  with_server(() => {
    (t, since) = (team(), checkpoint())
    run = answer_late(t)
    wait(5s)
    expect (if is_objector { t.ann } else { t.bo }).approve(run.step(0)) == 204
    expect run.reaches("succeeded", within: if is_objector { 1s } else { 17s })
    expect is_objector or ran_after(since, t.ann, 20s)
  })
}

test "a reply time that an approval ended stays ended, and a later answer has its own" {
  is_answered = each(false, true)
  with_server(() => {
    (t, since) = (team(), checkpoint())
    run = answer_late(t)
    step = run.step(0)
    bos = t.bo.object(step).int_at("id")
    expect t.ann.approve(step) == 204
    anns = t.ann.object(step).int_at("id")
    expect t.bo.withdraw(bos) == 204
    wait(3s)
    expect (if is_answered { t.olga.answer(anns) } else { t.ann.withdraw(anns) }) == 204
    expect run.reaches("succeeded", within: if is_answered { 22s } else { 1s })
    expect not is_answered or ran_after(since, t.ann, 20s)
  })
}

test "an objector who went off call before they had notice can still object again or approve" {
  with_server(() => {
    t = team()
    step = t.olga.schedule([destructive("drop", 1h)], Clock.now() + 1h).step(0)
    id = t.ann.object(step).int_at("id")
    t.root.take_off_call("db", t.ann)
    expect t.olga.answer(id) == 204
    expect t.ann.withdraw(t.ann.object(step).int_at("id")) == 204 and t.ann.approve(step) == 204
    expect time_in(t.cy.client.get(step), "reply_ends_at") <= Clock.now()
  })
}

test "an answer from before there were reply times has none, and no mail" {
  inserts: [Sql] = [
    """
      insert into step (execution_id, number, name, command, notice_seconds, systems, due_at)
      values (1, 1, 'drop', 'drop', 5, array['db'], now() + interval '1 hour 2 seconds')
      """,
    "insert into objection (step_id, author_id, reason) values (1, 'ann', 'No')",
    "update objection set closed_at = now(), closed_by = 'olga', answer = 'Yes'",
  ]
  with_upgrade_from(:without_owner_mails_or_reply_times, team_rows() + inserts, () => {
    since = checkpoint()
    wait(9s)
    expect commands_run(since) == "drop"
    expect since.outgoing_calls("MAIL").map(call => call.header("subject"))
      == ["Notice of a destructive step: drop"]
  })
}
