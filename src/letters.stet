// One try at a mail about a step, and how long to wait before the next.
import error
import json { Json }
import smtp
import sql { Row }
import server/db { Tx }
import server/jobs
import server/mail
import server/row
import ./access
import ./mailer { Mailer }
import ./steps { Step }
import ./wording { News, Topic }

// How the latest try went. Every fate but `accepted` is tried again, since a relay that's over its
// limit may say that it rejects a mail.
pub type Fate = queued | accepted | deferred | rejected | unknown
pub Fate is Json
pub Fate is Row

pub data Letter { to: Text, topic: Topic, news: News, queued_at: Moment }

data Names is Row { runbook: Text, owner: Text }

pub fn topic_of(edit tx: Tx, step: Step) -> Topic {
  names = row.required(tx.one<Names>("""
    select runbook.name as runbook, person.email as owner
    from {access.executions()}
    join {access.runbooks()} on runbook.id = execution.runbook_id
    join {access.people()} on person.id = execution.owner_id
    where execution.id = {step.execution_id}
    """))
  Topic { step, runbook: names.runbook, owner: names.owner }
}

pub fn send(outbox: Mailer, job: jobs.Job<Letter>) -> Fate {
  claim (result is :accepted) == (mail.try_send_smtp returned :done(_))
  claim (mail.try_send_smtp called) == (smtp.Address.parse_international(job.value.to) is not none)

  // A relay's yes is about everyone that a mail is addressed to, so that has to be its reader
  // alone.
  claim before mail.try_send_smtp(_, _, sent, _, _) {
    sent.to is [reader]
      and smtp.Address.parse_international(job.value.to) == some(reader.address)
      and sent.cc.is_empty()
      and sent.bcc.is_empty()
  }

  letter = job.value
  step = letter.topic.step
  address = smtp.Address.parse_international(letter.to) else return :rejected

  // A mailbox may hide a mail whose key it has seen. The job's is made from the row's id, which a
  // restored database gives out again.
  key = "{job.idempotency_key}-{letter.queued_at.micros()}"
  match mail.try_send_smtp(outbox.relay, key, smtp.Mail {
    sender: smtp.Mailbox { name: "", address: outbox.sender },
    to: [smtp.Mailbox { name: "", address }],
    subject: wording.subject(letter.news, step),
    text: wording.text(letter.news, letter.topic, outbox.link("")),
  }) {
    :done(_) => :accepted
    :retry(e) | :busy(e) => logged(:deferred, step, e)
    :give_up(e, _) => logged(:rejected, step, e)
    :outcome_unknown(e) => logged(:unknown, step, e)
  }
}

fn logged(fate: Fate, step: Step, reason: error.Error) -> Fate {
  Log.line("the relay didn't confirm a mail about step {step.id}: {reason}")
  fate
}

pub table wait_after(earlier_tries: Int) -> Duration {
  0     => 5s
  1..=4 => 30s
  else  => 5m
}
