// Runs the built server at its quotas: 200 links in a mesh, and 2,000 open bookings. The last is of
// nearly a petabyte, and has to fit between all of the others. It's only within the quota because
// another has been marked missed, whose backups were first postponed past all of theirs.
import exec
import json
import unix
import web
import ./client { Plan, add_disk, add_link, book, form_for, log_in, start, year_2100 }

const gigabyte = 1_000_000_000
const petabyte = 1_000_000 * gigabyte

// The slowest link comes last, so the search has to go through the whole mesh before it.
fn describe_lab(api: web.Client) {
  for truck in 0..17 { add_link(api, "truck{truck}", "hub0", 10 * gigabyte) }
  for a in 0..14 {
    for b in 0..14 {
      if a != b { add_link(api, "hub{a}", "hub{b}", 10 * gigabyte) }
    }
  }

  add_link(api, "hub13", "lab", gigabyte)

  for site in ["hub0", "lab"] { add_disk(api, site, petabyte, gigabyte) }
}

fn book_from_truck(api: web.Client, size: Int, destination: Str, ready: Moment) -> Plan {
  book(api, form_for(size, "truck0", destination, ready, ready + 1000h))
}

fn postpone(api: web.Client, plan: Plan) {
  form = `{"backups_due":"9999-12-31T23:59:59Z"}`
  began = Clock.monotonic()
  postponed = api.post_json<Plan>("/transfers/{plan.id}/postpone", form)
  Console.print("postponed in {Clock.monotonic() - began}")
  if postponed != plan { panic("a postponed booking lost its plan") }
}

fn confirm_and_withdraw(api: web.Client, plan: Plan) {
  for method in ["PUT", "DELETE"] {
    _ = api.request("/transfers/{plan.id}/copies/first", web.Request { method })
  }
}

fn mark_missed(api: web.Client, plan: Plan) {
  form = json.object().put("reason", "🎬".repeat(200)).finish()
  marked = api.post_json<Plan>("/transfers/{plan.id}/missed", form)
  if marked != plan { panic("a missed booking lost its plan") }
}

fn main() {
  var server = start()
  api = log_in()
  describe_lab(api)

  held_off = book_from_truck(api, 1, "hub0", Clock.now())
  for i in 0..1_999 {
    _ = book_from_truck(api, 10 * gigabyte, "hub0", year_2100 + 2s * i)
  }

  while Clock.now() < held_off.steps[0].until { _ = Timer.sleep(100ms) }
  postpone(api, held_off)
  confirm_and_withdraw(api, held_off)
  mark_missed(api, held_off)
  size = petabyte - 1000 * gigabyte
  plan = book_from_truck(api, size, "lab", year_2100)
  if plan.steps.size != 1_999 { panic("the plan doesn't use every gap") }
  if plan.bytes_sent() != size { panic("the plan doesn't match the footage's size") }

  _ = exec.stop(server, :kill, 0s)
  server = start()
  if api.get_json<Plan>("/transfers/{plan.id}") != plan { panic("a restart changed the plan") }

  // On Windows, :term is a kill.
  stopped = exec.stop(server, :term, 10s)
  if stopped is not :exited(0) and Process.system() is not :windows {
    panic("the server didn't stop cleanly")
  }
}
