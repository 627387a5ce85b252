import server/scenarios { checkpoint, kill, set_peer, start, wait }
import ./scene {
  Person, Team, destructive, mailed_at, mails_to, set_mailbox, subjects, team, told_at, with_server,
}

with scenarios

const answered = "Your objection was answered"

// Olga answers a new objection of this member's.
fn overrule(t: Team, objector: Person, step: Str) {
  expect t.olga.answer(objector.object(step).int_at("id")) == 204
}

test "an objector is mailed the answer, and the step shows that apart from its notices" {
  with_server(() => {
    t = team()
    step = t.olga.schedule([destructive("drop", 1h)]).step(0)
    wait(2s)
    since = checkpoint()
    overrule(t, t.ann, step)
    wait(1m)
    expect subjects(since, t.ann) == ["{answered}: drop"] and mails_to(since, t.bo).is_empty()
    expect subjects(since, t.olga) == ["Objection to a step: drop"]
    expect [
      "> It is now.",
      "PUT https://notice.example.com{step}/approval",
      "POST https://notice.example.com{step}/objections",
    ].all(part => mails_to(since, t.ann)[0].contains(part))

    shown = t.cy.client.get(step)
    expect shown.int_at("notices.size") == 2 and shown.int_at("answer_mails.size") == 1
    expect shown.text_at("answer_mails.0.email") == "ann@example.com"
    expect shown.text_at("answer_mails.0.fate") == "accepted"
  })
}

test "there's no mail for an answer to one's own objection, or once the step is canceled" {
  with_server(() => {
    (t, since) = (team(), checkpoint())
    t.root.put_on_call("db", t.olga)
    run = t.olga.schedule([destructive("drop", 1h)])
    overrule(t, t.olga, run.step(0))
    id = t.ann.object(run.step(0)).int_at("id")
    wait(2s)
    expect run.cancel(t.olga) == 204 and t.olga.answer(id) == 204
    wait(1m)
    expect [t.olga, t.ann].all(member => told_at(since, member, answered).is_empty())
  })
}

test "an answer's mail is tried again as a notice is, across a kill, until its step is canceled" {
  with_server(() => {
    t = team()
    run = t.olga.schedule([destructive("drop", 1h)], Clock.now() + 1h)
    set_peer("smtp", :drop)
    since = checkpoint()
    overrule(t, t.ann, run.step(0))
    wait(20s)
    kill()
    start([])
    wait(7m)
    expect t.cy.client.get(run.step(0)).text_at("answer_mails.0.fate") == "unknown"
    expect run.cancel(t.olga) == 204
    wait(6m)
    times = mailed_at(since, t.ann)
    expect List.filled_by(times.size - 1, i => (times[i + 1] - times[i]) / 1_000)
      == [5, 30, 30, 30, 30, 300]
  })
}

test "an objector gets no mail while they're disabled" {
  with_server(() => {
    t = team()
    id = t.ann.object(t.olga.schedule([destructive("drop", 1h)]).step(0)).int_at("id")
    wait(2s)
    expect t.root.client.post("/members/{t.ann.id}/disable", "").status() == 204
    since = checkpoint()
    expect t.olga.answer(id) == 204
    wait(1m)
    expect mails_to(since, t.ann).is_empty()
    expect t.root.client.post("/members/{t.ann.id}/enable", "").status() == 204
    wait(30s)
    expect subjects(since, t.ann) == ["{answered}: drop"]
  })
}
