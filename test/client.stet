// Helpers for the scripts that run the built server.
import exec
import json { Json }
import settings
import web

data Session is Json { token: Text }
pub data Step { from: Moment, until: Moment, bytes_per_second: Int }

pub const year_2100 = Moment.from_seconds(4_102_444_800)
const password = "a long password"

// Starts the server, and waits until it says that it's ready.
pub fn start(folder: Str = "data") -> exec.Child {
  program = settings.program("PROGRAM") else panic("PROGRAM isn't set")
  options = exec.Start {
    output: :pipe,
    env: [
      exec.Variable { name: "ADMIN_NAME", value: "ada" },
      exec.Variable { name: "ADMIN_PASSWORD", value: password },
      exec.Variable { name: "DATA", value: folder },
    ],
    overrides: exec.any_environment(),
  }

  :started(server) = exec.start(program, options) else panic("the server didn't start")
  if Exec.stream(server, :output)?.next() is none { panic("the server didn't start") }
  server
}

pub fn add_link(api: web.Client, from: Str, to: Str, speed: Int, spare: Int = 0) {
  form = json.object().put("from", from).put("to", to).put("bytes_per_second", speed)
  _ = api.request("/links/{from}-{to}-{spare}", web.Request {
    method: "PUT",
    body: :json(form.finish()),
  })
}

pub fn add_disk(api: web.Client, site: Str, capacity: Int, backup_speed: Int) {
  form = json.object().put("capacity_bytes", capacity).put("backup_bytes_per_second", backup_speed)
  _ = api.request("/disks/{site}", web.Request { method: "PUT", body: :json(form.finish()) })
}

pub fn log_in() -> web.Client {
  url = settings.url("URL") else panic("URL isn't set")
  var api = web.Client { site: web.site(url) }
  login = json.object().put("name", "ada").put("password", password).finish()
  api.auth = web.bearer_from_secret(copy api.post_json<Session>("/login", login).token, url)
  api
}
