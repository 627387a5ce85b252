// What comes of a mail that the relay refuses. These play the relay themselves, so that they choose
// its words, and when it says them.
import net
import server/scenarios { checkpoint, listen_at, now, start, wait, write }
import ./scene { Person, destructive, email_of, last_run_at, sign_in, team, with_server }

with scenarios

const relay_port: net.Port = 2525

// What the relay answers, in order, and what it usually says.
table Point    | usual_reply: Str {
  greeting     | "220 relay"
  hello        | "250 relay"
  sender       | "250 ok"
  recipient    | "250 ok"
  data_command | "354 go on"
  text         | "250 ok"
}

// One that comes before the recipient is named applies to everyone.
data Refusal { to: Person, point: Point, reply: Text }
data Mail { at: Int, text: Text }

fn use_own_relay() { start(["SMTP=127.0.0.1:{relay_port}"]) }

// Hangs up on the last connection, serves the next, and returns its mail if that was accepted.
fn take_mail(refusal: Refusal?) -> Mail? {
  listen_at("relay", relay_port)
  var heard = ""
  for point in Point.all {
    if refusal is some(wanted)
        and wanted.point == point
        and (point is :greeting | :hello | :sender
          or heard.contains("RCPT TO:<{email_of(wanted.to.name)}>")) {
      _ = write("relay", "{wanted.reply}\r\n", 200ms)
      return none
    }

    at = now()
    replies = write("relay", "{point.usual_reply}\r\n", 200ms)
    if point == :text { return Mail { at, text: heard } }
    if replies[0].body.is_empty() { return none }
    heard.add(replies[0].body)
  }

  none
}

// Returns the mails that it accepted.
fn be_relay(length: Duration, refusal: Refusal? = none) -> List<Mail> {
  var mails = List<Mail>()
  end = Clock.now() + length
  while Clock.now() < end {
    if take_mail(refusal) is some(mail) { mails.push(mail) }
  }

  mails
}

fn Mail.is_to(self, reader: Person) -> Bool { @text.contains("RCPT TO:<{email_of(reader.name)}>") }

fn Mail.says_stuck_on(self, member: Person) -> Bool {
  @text.contains("Subject: A step is stuck")
    and @text.contains("rejected a mail to {email_of(member.name)}")
}

test "a notice that gets a 5xx makes its step stuck until a later try is accepted, and a 4xx doesn't" {
  (point, reply, fate) = each(
    (Point.recipient, "550 5.4.1 Recipient address rejected: Access denied", "rejected"),
    (Point.text, "550 5.7.1 Message rejected as spam", "rejected"),
    (Point.recipient, "450 4.2.0 Greylisted", "deferred"),
  )
  with_server(() => {
    (t, since) = (team(), checkpoint())
    use_own_relay()
    run = t.olga.schedule([destructive("drop", 5s)])
    told = be_relay(10s, Refusal { to: t.bo, point, reply }).filter(mail => mail.is_to(t.olga))
    shown = t.cy.client.get(run.step(0))
    expect shown.contains("\"bo@example.com\",\"fate\":\"{fate}\",\"tries\":2")
    expect run.held_by(0) == "mail_not_accepted"
    if fate == "rejected" {
      expect t.olga.inbox() == "stuck 1" and told is [mail] and mail.says_stuck_on(t.bo)
    } else {
      expect t.olga.inbox() == "" and told.is_empty()
    }

    expect be_relay(40s) is [notice]
      and notice.is_to(t.bo)
      and 5_000 <= last_run_at(since) - notice.at <= 6_000
  })
}

test "an answer that gets a 5xx makes its step stuck" {
  with_server(() => {
    t = team()
    use_own_relay()
    run = t.olga.schedule([destructive("drop", 5s)])
    id = t.bo.object(run.step(0)).int_at("id")
    expect be_relay(4s).size == 3 and t.olga.answer(id) == 204
    refusal = Refusal { to: t.bo, point: :recipient, reply: "554 5.7.1 Recipient address rejected" }
    expect be_relay(10s, refusal) is [told] and told.is_to(t.olga) and told.says_stuck_on(t.bo)
    expect t.cy.client.get(run.step(0)).text_at("answer_mails.0.fate") == "rejected"
    expect run.held_by(0) == "reply_time" and t.olga.inbox() == "stuck 1"
  })
}

// Takes the next connection, and answers as usual before this point.
fn answer_until(point: Point) {
  listen_at("relay", relay_port)
  if point == :greeting { _ = write("relay", "", 2s) }
  for earlier in Point.all[..Int(point)] { _ = write("relay", "{earlier.usual_reply}\r\n", 2s) }
}

type LastDigits = Int where 0 <= it <= 59
type Digit = Int where 0 <= it <= 9

// A detailed code's class needn't agree with the reply's.
type Words = nothing | plain | two_lines | detailed(is_final: Bool, Digit, Digit)

fn Words.after(self, code: Int) -> Text {
  match self {
    :nothing => "{code}"
    :plain => "{code} Over quota, try again later"
    :two_lines => "{code}-No\r\n{code} thanks"
    :detailed(is_final, subject, detail) =>
      "{code} {if is_final { 5 } else { 4 }}.{subject}.{detail} No"
  }
}

test "whatever the relay's words and whenever it says them, a 5xx is rejected and a 4xx deferred" (
  last_digits: LastDigits,
  words: Words,
) {
  set_time_limit(3m)
  with_server(() => {
    use_own_relay()
    root = sign_in("root")
    root.put_on_call("db", root)
    for point in Point.all {
      for (code, fate) in [(500 + last_digits, "rejected"), (400 + last_digits, "deferred")] {
        run = root.schedule([destructive("drop", 1h)])
        answer_until(point)
        _ = write("relay", "{words.after(code)}\r\n", 200ms)
        told = be_relay(2s)
        expect root.client.get(run.step(0)).text_at("notices.0.fate") == fate
        expect told.any(mail => mail.says_stuck_on(root)) == (fate == "rejected")
        expect run.cancel(root) == 204
      }
    }
  })
}

test "a silent relay is given 20 seconds for a command, and 10 minutes once it has the text" {
  set_time_limit(2m)
  (point, limit, fate) = each((Point.recipient, 20s, "deferred"), (Point.text, 10m, "unknown"))
  with_server(() => {
    use_own_relay()
    root = sign_in("root")
    root.put_on_call("db", root)
    step = root.schedule([destructive("drop", 1h)]).step(0)
    answer_until(point)
    wait(limit - 1s)
    expect root.client.get(step).text_at("notices.0.fate") == "queued"
    wait(2s)
    expect root.client.get(step).text_at("notices.0.fate") == fate
  })
}
