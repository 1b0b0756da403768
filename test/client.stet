// Helpers for the scripts that run the built server.
import exec
import json { Json }
import settings
import web

data Session is Json { token: Text }
pub data Step { from: Moment, until: Moment, bytes_per_second: Int }

pub data Plan {
  id: Text,
  route: List<Text>,
  steps: List<Step>,
  times_moved: Int,
  moved: List<Text> = [],
}

pub Plan is Json
data Refusal is Json { error: Text, earliest_completion: Moment? }

pub fn Plan.bytes_sent(self) -> Int {
  @steps.sum(step => step.bytes_per_second * (step.until - step.from).seconds())
}

pub const year_2100 = Moment.from_seconds(4_102_444_800)
const password = "a long password"

// Starts the server, and waits until it says that it's ready.
pub fn start(folder: Str = "data") -> exec.Child {
  program = settings.program("PROGRAM") else panic("PROGRAM isn't set")
  options = exec.Start {
    output: :pipe,
    env: [
      exec.Variable { name: "ADMIN_NAME", value: "ada" },
      exec.Variable { name: "ADMIN_PASSWORD", value: password },
      exec.Variable { name: "DATA", value: folder },
    ],
    overrides: exec.any_environment(),
  }

  :started(server) = exec.start(program, options) else panic("the server didn't start")
  if Exec.stream(server, :output)?.next() is none { panic("the server didn't start") }
  server
}

pub fn add_link(api: web.Client, from: Str, to: Str, speed: Int, spare: Int = 0) {
  form = json.object().put("from", from).put("to", to).put("bytes_per_second", speed)
  _ = api.request("/links/{from}-{to}-{spare}", web.Request {
    method: "PUT",
    body: :json(form.finish()),
  })
}

pub fn add_disk(api: web.Client, site: Str, capacity: Int, backup_speed: Int) {
  form = json.object().put("capacity_bytes", capacity).put("backup_bytes_per_second", backup_speed)
  _ = api.request("/disks/{site}", web.Request { method: "PUT", body: :json(form.finish()) })
}

pub fn log_in() -> web.Client {
  url = settings.url("URL") else panic("URL isn't set")
  var api = web.Client { site: web.site(url) }
  login = json.object().put("name", "ada").put("password", password).finish()
  api.auth = web.bearer_from_secret(copy api.post_json<Session>("/login", login).token, url)
  api
}

pub fn form_for(
  size: Int,
  source: Str,
  destination: Str,
  ready: Moment,
  deadline: Moment,
  flexible: Bool = false,
) -> Text {
  form = json.object().put("size_bytes", size).put("source", source).put("destination", destination)
  form.put("ready", ready).put("deadline", deadline).put("flexible", flexible).finish()
}

pub fn book(api: web.Client, form: Str) -> Plan { api.post_json<Plan>("/transfers", form) }

// Panics unless the request is too late, and is offered this completion.
pub fn check_offer(api: web.Client, form: Str, earliest: Moment) {
  request = web.Request { method: "POST", body: :json(form) }
  :response(reply) = api.send("/transfers", request) else panic("there was no reply")
  refusal = json.decode<Refusal>(reply.body)
  if refusal != (Refusal { error: "too_late", earliest_completion: earliest }) {
    panic("the earliest completion wasn't offered: {refusal}")
  }
}
