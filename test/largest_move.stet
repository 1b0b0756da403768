// Has the built server move 20 bookings on a route of 100 links, with the quota of steps nearly
// full. The last to move has almost all of those steps. The store gives up on a change after about
// a second.
import exec
import json { Json }
import web
import ./client { Step, add_disk, add_link, log_in, start, year_2100 }

data Plan is Json { id: Text, steps: List<Step>, times_moved: Int, moved: List<Text> = [] }
data Refusal is Json { error: Text, earliest_completion: Moment }

// Times are in seconds from the start of 2100.
fn form_for(
  size: Int,
  destination: Str,
  ready: Int,
  deadline: Int,
  flexible: Bool = false,
) -> Text {
  form = json.object().put("size_bytes", size).put("source", "0").put("destination", destination)
  form
    .put("ready", year_2100 + 1s * ready)
    .put("deadline", year_2100 + 1s * deadline)
    .put("flexible", flexible)
    .finish()
}

fn book(api: web.Client, form: Str) -> Plan { api.post_json<Plan>("/transfers", form) }

fn main() {
  var server = start()
  api = log_in()
  for hop in 0..100 { add_link(api, "{hop}", "{hop + 1}", 10) }
  for site in ["1", "100"] { add_disk(api, site, 1_000_000, 1_000_000) }

  for i in 0..1_955 { _ = book(api, form_for(10, "1", 100 + 2 * i, 9_000)) }
  var ids = List.filled_by(19, _ => book(api, form_for(10, "100", 0, 100, flexible: true)).id)
  size = 10 * (81 + 1_950)
  ids.push(book(api, form_for(size, "100", 0, 9_000, flexible: true)).id)

  began = Clock.monotonic()
  too_soon = web.Request { method: "POST", body: :json(form_for(20, "100", 0, 1)) }
  :response(reply) = api.send("/transfers", too_soon) else panic("there was no reply")
  refusal = json.decode<Refusal>(reply.body)
  if refusal != (Refusal { error: "too_late", earliest_completion: year_2100 + 2s }) {
    panic("the wrong completion was offered")
  }

  refused = Clock.monotonic()
  if book(api, form_for(20, "100", 0, 2)).moved != ids { panic("the wrong bookings were moved") }
  Console.print("refused in {refused - began}, and booked in {Clock.monotonic() - refused}")

  _ = exec.stop(server, :kill, 0s)
  server = start()
  plan = api.get_json<Plan>("/transfers/{ids[19]}")
  sent = plan.steps.sum(step => step.bytes_per_second * (step.until - step.from).seconds())
  if plan.times_moved != 1 or plan.steps.size != 1_953 or sent != size {
    panic("the move wasn't kept")
  }

  _ = exec.stop(server, :term, 10s)
}
