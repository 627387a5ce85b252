// The runner is the team's own service, which carries out a step's command and answers when that
// has ended.
import json { Json }
import settings
import web
import server/config
import ./steps { Missed, Outcome, Step }

// How long a step waits for the runner to be reachable. That's enough for it to restart.
const patience = 1m

// This is kept short because nobody can object during a try.
const connect_timeout = 10s

// A dead connection looks like a long step, so only `time_limit` ends the wait on one.
pub type Runner { api: web.Client, time_limit: Duration }

pub fn from_settings() -> Runner {
  time_limit = settings.duration("RUNNER_TIMEOUT") else 1h
  if time_limit < 1s { fail config.invalid("RUNNER_TIMEOUT", "it's under a second") }
  api = web.from_env(url: "RUNNER_URL", bearer: "RUNNER_TOKEN")
  Runner { api: web.Client { ..api, network: web.Network { connect_timeout } }, time_limit }
}

data Order is Json {
  step_id: Int,
  execution_id: Int,
  name: Text,
  command: Text,
  systems: List<Text>,
}

spec fn never_left(sent: web.SendResult) -> Bool { sent is :not_sent(_) | :invalid(_) }

// The runner got the step, and answered with a status in this range.
spec fn answered(least: Int, most: Int) -> Bool {
  any web.Client.send(_, _, _) returned sent {
    sent.status() is some(code) and least <= code <= most
  }
}

pub type Try = ended(Outcome) | missed

pub fn Runner.try_once(self, step: Step) -> Try {
  // It makes one request, and the client doesn't repeat that.
  claim web.Client.send.calls.size == 1
  claim before web.Client.send(_, _, call) { call.effect == :once }
  claim never uses Http except [web.Client.send]

  // The execution goes on exactly when the runner says that the step is done.
  claim (result is :ended(:succeeded)) == (answered(200, 200) or answered(204, 204))

  // A step that may have run is never called a failure, unless the runner says so.
  claim (result is :ended(:failed)) == answered(400, 499)

  // Nor is it called a miss, which would have it sent again.
  claim (result is :missed) == every web.Client.send(_, _, _) returned sent { never_left(sent) }

  order = Order {
    step_id: step.id,
    execution_id: step.execution_id,
    name: step.name,
    command: step.command,
    systems: step.systems,
  }

  body = json.encode(order)
  request = web.Request {
    method: "POST",
    body: :json(body),
    effect: :once,
    timeout: @time_limit,
    status_only: true,
  }

  sent = @api.send("/", request)
  if sent is :not_sent(_) | :invalid(_) { return :missed }
  :ended(outcome_of(sent.status() else return :ended(:unknown)))
}

// A 202 doesn't say that the step has ended, and a 5xx may be from a proxy that gave up waiting.
table outcome_of(status: u16) -> Outcome {
  200 or 204 => :succeeded
  400..=499  => :failed
  else       => :unknown
}

// Returns none if the step is to be given up.
pub fn next_try_at(missed: Missed, now: Moment) -> Moment? {
  claim (result is none) == (now >= missed.first_missed_at + 1m)
  claim if result is some(at) { now < at <= missed.first_missed_at + 1m }

  deadline = missed.first_missed_at + patience
  if now < deadline { min(now + pause_after(missed.misses), deadline) } else { none }
}

table pause_after(misses: Int) -> Duration {
  1    => 1s
  2    => 2s
  3    => 4s
  4    => 8s
  5    => 15s
  else => 30s
}
