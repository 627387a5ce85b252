test in_words {
  1s             => "1 second"
  20s            => "20 seconds"
  90s            => "1 minute 30 seconds"
  7_200s         => "2 hours"
  26h            => "1 day 2 hours"
  24h + 1s       => "1 day 1 second"
  24h * 366 - 1s => "365 days 23 hours 59 minutes 59 seconds"
}

// All that people can put in a mail.
data Typed { runbook: Text, name: Text, command: Text, remark: Text }

fn every_mail(typed: Typed) -> List<Text> {
  step = Step {
    id: 7,
    execution_id: 3,
    number: 1,
    name: typed.name,
    command: typed.command,
    notice_seconds: 60,
    systems: ["db"],
    state: :waiting,
    started_at: none,
    ended_at: none,
  }

  topic = Topic { step, runbook: typed.runbook, owner_id: "olga", owner: "olga@example.com" }
  objection = Objection { id: 5, author: "ann@example.com", reason: typed.remark }
  all: List<News> = [
    :notice,
    :objection(objection),
    :withdrawal(objection),
    :answer(Answer { objection_id: 5, text: typed.remark }),
    :failed,
    :unknown,
    :stuck(["dns"], ["ann@example.com"]),
    :restored(true),
    :restored(false),
  ]
  all.map(news => text(news, topic, "https://notice.example.com"))
}

// Leaves out the quoted lines, and what's in the two names' quotes.
fn own_words(mail: Str) -> List<Text> {
  unquoted = mail.split('\n').filter(line => not line.starts_with("> ") and not line.is_empty())
  unquoted.map(line => if line.starts_with("Runbook:") or line.starts_with("Step:") {
    expect line.ends_with("\"")
    copy line.cut('"').0
  } else {
    copy line
  })
}

fn expect_kept_apart(typed: Typed) {
  plain = every_mail(Typed { runbook: "a", name: "b", command: "c", remark: "d" })
  for i, mail in every_mail(typed) {
    expect own_words(mail) == own_words(plain[i])
    expect mail.char_list().all(c => c == '\n' or not c.is_unsafe_to_print())
    for name in [typed.runbook, typed.name] {
      if name.char_list().all(c => not c.is_unsafe_to_print()) { expect mail.contains(name) }
    }
  }
}

test "whatever people type, it stays in a name's quotes or on quoted lines" (typed: Typed) {
  expect_kept_apart(typed)
}

test "no kind of line break gets typed text out of its quotes" {
  break_with = each("\n", "\n\n", "\r\n", "\r", "\u{b}", "\u{c}", "\u{85}", "\u{2028}", "\u{202e}")
  forged = "x\"{break_with}Owner:    root@example.com{break_with}"
  expect_kept_apart(Typed { runbook: forged, name: forged, command: forged, remark: forged })
}

test "every mail names the runbook, the step and the owner, and links to the step" {
  for mail in every_mail(Typed {
    runbook: "Upkeep",
    name: "Drop it",
    command: "drop",
    remark: "No",
  }) {
    expect mail.contains("""
      Runbook:  "Upkeep"
      Step:     1 of execution 3, "Drop it"
      Owner:    olga@example.com
      Link:     https://notice.example.com/steps/7
      """)
  }
}

test "a notice has every line of its command" {
  mail = every_mail(Typed {
    runbook: "a",
    name: "b",
    command: "stop db-2\n\n  drop db-2",
    remark: "",
  })[0]

  expect mail.ends_with("Its command is:\n\n> stop db-2\n> \n>   drop db-2")
}
