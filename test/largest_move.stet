// Has the built server move 20 bookings on a route of 100 links, with the quota of steps nearly
// full. The last to move has almost all of those steps. The store gives up on a change after about
// a second.
import exec
import ./client { Plan, add_disk, add_link, book, check_offer, form_for, log_in, start, year_2100 }

fn at(second: Int) -> Moment { year_2100 + 1s * second }

fn main() {
  var server = start()
  api = log_in()
  for hop in 0..100 { add_link(api, "{hop}", "{hop + 1}", 10) }
  for site in ["1", "100"] { add_disk(api, site, 1_000_000, 1_000_000) }

  for i in 0..1_955 {
    _ = book(api, form_for(10, "0", "1", at(100 + 2 * i), at(9_000)))
  }

  var ids =
    List.filled_by(19, _ => book(api, form_for(10, "0", "100", at(0), at(100), flexible: true)).id)
  size = 10 * (81 + 1_950)
  ids.push(book(api, form_for(size, "0", "100", at(0), at(9_000), flexible: true)).id)

  began = Clock.monotonic()
  check_offer(api, form_for(20, "0", "100", at(0), at(1)), earliest: at(2))
  refused = Clock.monotonic()
  if book(api, form_for(20, "0", "100", at(0), at(2))).moved != ids {
    panic("the wrong bookings were moved")
  }

  Console.print("refused in {refused - began}, and booked in {Clock.monotonic() - refused}")

  _ = exec.stop(server, :kill, 0s)
  server = start()
  plan = api.get_json<Plan>("/transfers/{ids[19]}")
  if plan.times_moved != 1 or plan.steps.size != 1_953 or plan.bytes_sent() != size {
    panic("the move wasn't kept")
  }

  _ = exec.stop(server, :term, 10s)
}
