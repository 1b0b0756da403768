// Has the built server plan large footage over a long chain of hubs, beside 1,999 open bookings
// that leave only short gaps on its disk. The store gives up on a change after about a second.
// Making the bookings takes minutes, so AGENTS.md says how to run this by hand.
import exec
import web
import /test/client { add_disk, add_link, book, check_offer, form_for, log_in, start, year_2100 }

const megabyte = 1_000_000
const gigabyte = 1_000 * megabyte
const busy_until = year_2100 + 1_998h

table Chain | hops: Int | links_per_hop: Int {
  narrowing | 98        | 2
  wide      | 24        | 8
}

fn describe_lab(api: web.Client, chain: Chain) {
  add_link(api, "set", "h0", gigabyte)
  for hop in 1..=chain.hops {
    speed = if chain is :narrowing { (1_000 - hop) * megabyte } else { 10 * gigabyte }
    for spare in 0..chain.links_per_hop { add_link(api, "h{hop - 1}", "h{hop}", speed, spare) }
  }

  add_link(api, "h{chain.hops}", "lab", 500 * megabyte)
  for site in ["h0", "lab"] { add_disk(api, site, 8_000 * gigabyte, 10 * gigabyte) }
}

fn check(api: web.Client, chain: Chain) {
  describe_lab(api, chain)
  for hour in 0..1_998 {
    ready = year_2100 + 1h * hour
    _ = book(api, form_for(200 * gigabyte, "set", "lab", ready, ready + 1h))
  }

  much_later = busy_until + 10_000_000s
  flexible =
    book(api, form_for(2_000 * gigabyte, "set", "h0", busy_until, much_later, flexible: true))
  size = 7_900 * gigabyte
  earliest = busy_until + 3h + 30m + 40s  // 2100-03-25T09:30:40Z
  for _ in 0..8 {
    began = Clock.monotonic()
    check_offer(api, form_for(size, "set", "lab", year_2100, busy_until), earliest)
    Console.print("{chain}: refused in {Clock.monotonic() - began}")
  }

  if book(api, form_for(size, "set", "lab", year_2100, earliest)).moved != [flexible.id] {
    panic("the wrong bookings were moved")
  }
}

fn main() {
  for chain in Chain.all {
    var server = start(folder: chain.name)
    check(log_in(), chain)
    _ = exec.stop(server, :term, 10s)
  }
}
