// The runner is the team's own service, which carries out a step's command and answers when that
// has ended.
import json { Json }
import settings
import tasks
import web
import server/config
import ./steps { Outcome, Step }

// How long a step waits for the runner to be reachable. That's enough for it to restart, and is
// kept short because nobody can object to a step that has started.
const patience = 1m
const connect_timeout = 10s

// Before each try. They add up to `patience`.
const pauses: [Duration] = [0s, 1s, 2s, 4s, 8s, 15s, 30s]

// A dead connection looks like a long step, so only `time_limit` ends the wait on one.
pub type Runner { api: web.Client, time_limit: Duration }

pub fn from_settings() -> Runner {
  time_limit = settings.duration("RUNNER_TIMEOUT") else 1h
  if time_limit < 1s { fail config.invalid("RUNNER_TIMEOUT", "it's under a second") }
  api = web.from_env(url: "RUNNER_URL", bearer: "RUNNER_TOKEN")
  Runner { api: web.Client { ..api, network: web.Network { connect_timeout } }, time_limit }
}

data Order is Json {
  step_id: Int,
  execution_id: Int,
  name: Text,
  command: Text,
  systems: List<Text>,
}

spec fn never_left(sent: web.SendResult) -> Bool { sent is :not_sent(_) | :invalid(_) }

// The runner got the step, and answered with a status in this range.
spec fn answered(least: Int, most: Int) -> Bool {
  any web.Client.send(_, _, _) returned sent {
    sent.status() is some(code) and least <= code <= most
  }
}

pub fn Runner.run(self, step: Step) -> Outcome {
  // Once a request may have reached the runner, no other follows, and the client repeats none.
  claim before web.Client.send(_, _, call) {
    call.effect == :once and every web.Client.send(_, _, _) returned earlier { never_left(earlier) }
  }

  claim never uses Http except [web.Client.send]

  // The execution goes on exactly when the runner says that the step is done.
  claim (result == :succeeded) == (answered(200, 200) or answered(204, 204))

  // A step that may have run is never called a failure, unless the runner says so.
  claim (result == :failed)
    == (answered(400, 499) or every web.Client.send(_, _, _) returned sent { never_left(sent) })

  // It gives up only when every try has failed to leave, or the server is stopping or out of time.
  claim if result == :failed and not answered(400, 499) {
    web.Client.send.calls.size == pauses.size or wait_out returned false
  }

  order = Order {
    step_id: step.id,
    execution_id: step.execution_id,
    name: step.name,
    command: step.command,
    systems: step.systems,
  }

  body = json.encode(order)
  request = web.Request {
    method: "POST",
    body: :json(body),
    effect: :once,
    timeout: @time_limit,
    status_only: true,
  }

  // Only a request that never left is tried again.
  deadline = Clock.monotonic() + patience
  for pause in pauses {
    if not wait_out(pause, deadline) { break }
    sent = @api.send("/", request)
    if sent is :not_sent(_) | :invalid(_) { continue }
    return outcome_of(sent.status() else return :unknown)
  }

  :failed
}

// The pause ends early at the deadline. Returns false if that has passed, or the server is
// stopping.
fn wait_out(pause: Duration, deadline: MonotonicTime) -> Bool {
  left = deadline - Clock.monotonic()
  left >= 0s and tasks.sleep(min(pause, left)) is :woke
}

// A 202 doesn't say that the step has ended, and a 5xx may be from a proxy that gave up waiting.
table outcome_of(status: u16) -> Outcome {
  200 or 204 => :succeeded
  400..=499  => :failed
  else       => :unknown
}
