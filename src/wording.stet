// What the mails about a step say. Whatever someone typed is either in quotes at the end of a line,
// or on lines that begin with ">", so that it can't pass for the mail's own words.
import sql { Row }
import ./gate
import ./steps { Step }

// What a mail has to tell its reader.
pub type News =
  | notice
  | objection(Objection)
  | withdrawal(Objection)
  | answer(Answer)
  | failed
  | unknown
  | stuck(unstaffed: List<Text>, rejected: List<Text>)  // systems and addresses
  | restored(is_unknown: Bool)

// `author` is an address.
pub data Objection is Row { id: Int, author: Text, reason: Text }
pub data Answer is Row { objection_id: Int, text: Text }

// A step, with its runbook's name and its owner's id and address.
pub data Topic { step: Step, runbook: Text, owner_id: Text, owner: Text }

pub fn subject(news: News, step: Step) -> Text {
  heading = match news {
    :notice => "Notice of a destructive step"
    :objection(_) => "Objection to a step"
    :withdrawal(_) => "Objection withdrawn"
    :answer(_) => "Your objection was answered"
    :failed => "A step failed"
    :unknown => "A step's outcome is unknown"
    :stuck(_, _) => "A step is stuck"
    :restored(_) => "A restore stopped an execution at this step"
  }

  "{heading}: {on_one_line(step.name)}"
}

// The text is the same at every try, so that a mailbox may hide a second copy. `site` is this
// service's address.
pub fn text(news: News, topic: Topic, site: Str) -> Text {
  step = topic.step
  link = "{site}/steps/{step.id}"
  about = """
    Runbook:  "{on_one_line(topic.runbook)}"
    Step:     {step.number} of execution {step.execution_id}, "{on_one_line(step.name)}"
    Owner:    {on_one_line(topic.owner)}
    Link:     {link}
    """

  match news {
    :notice => """
      You're on call for a system that this step affects. It can't be undone.

      {about}
      Systems:  {step.systems.join(", ")}
      Notice:   {in_words(step.period())}

      It starts by itself once that long has passed since the last of these mails was sent, unless
      an objection is open. Sign in, and then:

        To see when it starts:  GET {link}
        To approve it:          PUT {link}/approval
        To object:              POST {link}/objections with \{"reason": "..."\}

      Its command is:

      {quoted(step.command)}
      """
    :objection(objection) => """
      Objection {objection.id} was raised to a step of yours, which can't start while that's open.

      {about}
      By:       {on_one_line(objection.author)}

      Sign in, and then:

        To answer it:  POST {site}/objections/{objection.id}/answer with \{"answer": "..."\}

      Their reason is:

      {quoted(objection.reason)}
      """
    :withdrawal(objection) => """
      Objection {objection.id} to a step of yours was withdrawn, and no longer holds it.

      {about}
      By:       {on_one_line(objection.author)}
      """
    :answer(answer) => """
      This step's owner answered your objection {answer.objection_id}, which closes it.

      {about}

      Your reply time is {in_words(gate.reply_time(step.period()))}, from when this mail was sent.
      The step may start by itself once that has run, or you've approved it. Sign in, and then:

        To see when it starts:  GET {link}
        To approve it:          PUT {link}/approval
        To object again:        POST {link}/objections with \{"reason": "..."\}

      Their answer is:

      {quoted(answer.text)}
      """
    :failed => """
      A step of yours failed. That ends its execution, so no later step will run.

      {about}
      """
    :unknown => """
      A step of yours may or may not have run, so its outcome is unknown. It won't be sent again.

      {about}

      {how_to_give_outcome(link)}
      """
    :stuck(unstaffed, rejected) => """
      A step of yours became stuck.

      {about}

      {why_stuck(unstaffed, rejected)}

      It waits until that's mended, which an admin can do by changing who's on call. You won't be
      mailed if it's stuck again, but GET {site}/inbox lists it whenever it is.
      """
    :restored(is_unknown) => """
      This service was restored from a backup, which stopped an execution of yours. Any step that
      hadn't started in the backup is canceled, though it may have been run since that was taken.

      {about}

      {after_restore(is_unknown, link)}
      """
  }
}

fn why_stuck(unstaffed: [Text], rejected: [Text]) -> Text {
  lines = unstaffed.map(system => "Nobody was on call for {system}.")
    + rejected.map(address => "The relay rejected a mail to {on_one_line(address)}")
  lines.join("\n")
}

fn after_restore(is_unknown: Bool, link: Str) -> Text {
  if not is_unknown { return "This step is the first that was canceled." }
  "This step's outcome is unknown. {how_to_give_outcome(link)}"
}

fn how_to_give_outcome(link: Str) -> Text {
  """
    Find out how it ended, sign in, and then:

      To give the outcome:  POST {link}/outcome with \{"succeeded": true\} or \{"succeeded": false\}
    """
}

// Line breaks and changes of direction become spaces, like any other control character.
fn on_one_line(typed: Str) -> Text {
  var line = ""
  for c in typed.chars {
    line.push_char(if c.is_unsafe_to_print() { ' ' } else { c })
  }

  line
}

fn quoted(typed: Str) -> Text {
  typed.lines().map(line => "> {on_one_line(line)}").join("\n")
}

// For a whole number of seconds, from one up.
fn in_words(length: Duration) -> Text {
  seconds = length.seconds()
  parts = [
    (seconds / 86_400, "day"),
    (seconds / 3_600 % 24, "hour"),
    (seconds / 60 % 60, "minute"),
    (seconds % 60, "second"),
  ]
  parts.filter(((count, _)) => count > 0).map(((count, unit)) => count.with_noun(unit)).join(" ")
}
