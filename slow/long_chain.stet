// Has the built server plan large footage over a long chain of hubs, beside 1,999 open bookings
// that leave only short gaps on its disk. The store gives up on a change after about a second.
// Making the bookings takes minutes, so AGENTS.md says how to run this by hand.
import exec
import json { Json }
import web
import /test/client { add_disk, add_link, log_in, start, year_2100 }

data Plan is Json { id: Text, moved: List<Text> }
data Refusal is Json { error: Text, earliest_completion: Moment? }

const megabyte = 1_000_000
const gigabyte = 1_000 * megabyte
const busy_until = year_2100 + 1_998h

table Chain | hops: Int | links_per_hop: Int {
  narrowing | 98        | 2
  wide      | 24        | 8
}

fn describe_lab(api: web.Client, chain: Chain) {
  add_link(api, "set", "h0", gigabyte)
  for hop in 1..=chain.hops {
    speed = if chain is :narrowing { (1_000 - hop) * megabyte } else { 10 * gigabyte }
    for spare in 0..chain.links_per_hop { add_link(api, "h{hop - 1}", "h{hop}", speed, spare) }
  }

  add_link(api, "h{chain.hops}", "lab", 500 * megabyte)
  for site in ["h0", "lab"] { add_disk(api, site, 8_000 * gigabyte, 10 * gigabyte) }
}

fn form_for(
  gigabytes: Int,
  destination: Str,
  ready: Moment,
  deadline: Moment,
  flexible: Bool = false,
) -> Text {
  form = json.object().put("size_bytes", gigabytes * gigabyte).put("source", "set")
  form
    .put("destination", destination)
    .put("ready", ready)
    .put("deadline", deadline)
    .put("flexible", flexible)
    .finish()
}

fn book(api: web.Client, form: Str) -> Plan { api.post_json<Plan>("/transfers", form) }

fn check(api: web.Client, chain: Chain) {
  describe_lab(api, chain)
  for hour in 0..1_998 {
    _ = book(api, form_for(200, "lab", year_2100 + 1h * hour, year_2100 + 1h * (hour + 1)))
  }

  flexible = book(api, form_for(2_000, "h0", busy_until, busy_until + 10_000_000s, flexible: true))
  earliest = busy_until + 3h + 30m + 40s  // 2100-03-25T09:30:40Z
  too_soon = web.Request {
    method: "POST",
    body: :json(form_for(7_900, "lab", year_2100, busy_until)),
  }

  for _ in 0..8 {
    began = Clock.monotonic()
    :response(reply) = api.send("/transfers", too_soon) else panic("there was no reply")
    refusal = json.decode<Refusal>(reply.body)
    Console.print("{chain}: {refusal.error} in {Clock.monotonic() - began}")
    if refusal != (Refusal { error: "too_late", earliest_completion: earliest }) {
      panic("the earliest completion wasn't offered")
    }
  }

  if book(api, form_for(7_900, "lab", year_2100, earliest)).moved != [flexible.id] {
    panic("the wrong bookings were moved")
  }
}

fn main() {
  for chain in Chain.all {
    var server = start(folder: chain.name)
    check(log_in(), chain)
    _ = exec.stop(server, :term, 10s)
  }
}
