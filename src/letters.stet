// A mail about a step, and one try at sending it.
import json { Json }
import smtp
import sql { Row }
import server/db { Tx }
import server/jobs
import server/mail
import server/row
import ./access
import ./mailer { Mailer }
import ./steps { Step }
import ./wording { News, Topic }

// How the latest try went. Any 5xx is `rejected`. Every fate but `accepted` is tried again, since a
// relay that's over its limit may say that it rejects a mail.
pub type Fate = queued | accepted | deferred | rejected | unknown
pub Fate is Json
pub Fate is Row

pub data Letter { to: Text, topic: Topic, news: News, queued_at: Moment }

data Names is Row { runbook: Text, owner_id: Text, owner: Text }

pub fn topic_of(edit tx: Tx, step: Step) -> Topic {
  names = row.required(tx.one<Names>("""
    select runbook.name as runbook, execution.owner_id, person.email as owner
    from {access.executions()}
    join {access.runbooks()} on runbook.id = execution.runbook_id
    join {access.people()} on person.id = execution.owner_id
    where execution.id = {step.execution_id}
    """))
  Topic { step, runbook: names.runbook, owner_id: names.owner_id, owner: names.owner }
}

pub fn address_unless_disabled(edit tx: Tx, member_id: Str) -> Text? {
  tx.one<Text>("select email from {access.people()} where id = {member_id} and not is_disabled")
}

const relay_options = mail.Options { command_timeout: 20s, every_5xx_is_permanent: true }

pub fn send(outbox: Mailer, job: jobs.Job<Letter>) -> Fate {
  claim (result is :accepted) == (mail.send returned :accepted(_))
  claim (mail.send called) == (smtp.Address.parse_international(job.value.to) is not none)

  // A relay's yes is about everyone that a mail is addressed to, so that has to be its reader
  // alone.
  claim before mail.send(_, sent, _) {
    sent.to is [reader]
      and smtp.Address.parse_international(job.value.to) == some(reader.address)
      and sent.cc.is_empty()
      and sent.bcc.is_empty()
  }

  letter = job.value
  step = letter.topic.step
  address = smtp.Address.parse_international(letter.to) else return :rejected
  message = smtp.Mail {
    sender: smtp.Mailbox { name: "", address: outbox.sender },
    to: [smtp.Mailbox { name: "", address }],
    subject: wording.subject(letter.news, step),
    text: wording.text(letter.news, letter.topic, outbox.link("")),
    message_id: message_id(outbox, job),
  }

  relay_answer = mail.send(outbox.relay, message, relay_options)
  fate = fate_of(relay_answer)
  if fate != :accepted { log_unconfirmed(step, relay_answer) }
  fate
}

// The verdict decides nothing here. It's how the library puts the relay's answer in words.
fn log_unconfirmed(step: Step, take relay_answer: mail.SendResult) {
  if mail.verdict(relay_answer) is :retry(e) | :busy(e) | :give_up(e, _) | :outcome_unknown(e) {
    Log.line("the relay didn't confirm a mail about step {step.id}: {e}")
  }
}

// A mailbox may hide a mail whose id it has seen. The job's key is made from the row's id, which a
// restored database gives out again.
fn message_id(outbox: Mailer, job: jobs.Job<Letter>) -> Text {
  domain = outbox.sender.as_str().cut_last('@').1 else panic("an address has a domain")
  "{job.idempotency_key}-{job.value.queued_at.micros()}@{domain}"
}

fn fate_of(relay_answer: mail.SendResult) -> Fate {
  match relay_answer {
    :accepted(_) => :accepted
    :rejected(_) | :partly_accepted(_) => :rejected
    :outcome_unknown(_) => :unknown

    // Despite the options, this has a 5xx if the relay answered EHLO with one and hung up.
    :retry(receipt) => if receipt.code is 500..=599 { :rejected } else { :deferred }
  }
}
