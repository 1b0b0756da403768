// Plans a request around the stored bookings, or says why it can't be.
import json { Json }
import time { Timestamp }
import ./booking { Reservation, Transfer }
import ./capacity
import ./planner
import ./promises
import ./schedule { Job }
import ./state { State }
import ./transfer_replies { timestamp }
import ./units { Second }
import ./usage

// The server's usual error, with the earliest completion if one was found.
pub data Refusal { error: Text, message: Text, earliest_completion: Timestamp? = none }
pub Refusal is Json { writes_null = true }

const no_disk = Refusal { error: "no_disk", message: "the destination has no staging disk" }
const too_large = Refusal { error: "too_large", message: "the footage is larger than the disk" }

const no_route = Refusal {
  error: "no_route",
  message: "no links lead from the source to the destination",
}

const too_late = Refusal { error: "too_late", message: "no plan was found that meets the deadline" }

const no_room = Refusal {
  error: "no_room",
  message: "overdue backups hold the disk space, or the work would outlast the year 9999",
}

// Any completion that's offered is after the deadline.
pub spec fn is_after(offer: Timestamp?, deadline: Moment) -> Bool {
  if offer is some(time) { time.moment() > deadline } else { true }
}

// Only the bookings in `counted` take up speed, though all of those in `state` take up space.
pub fn reserve(
  state: State,
  counted: State,
  transfer: Transfer,
  owner: Str,
  now: Moment,
) -> Reservation {
  proved require identical(counted.links, state.links)
  claim if succeeds { result.owner == owner and result.transfer == transfer }
  claim if succeeds { promises.is_covered(result) }
  claim if succeeds {
    promises.is_in_time(result) and promises.is_to_come(result, now)
  }

  claim if succeeds { promises.holds_footage(state, result) }
  claim if succeeds { promises.joins_sites(state, result) }
  claim if succeeds { capacity.links_have_room(counted, result) }
  claim if succeeds { capacity.disk_has_room(state, result, now.seconds()) }
  claim if fails Refusal(refusal) { is_after(refusal.earliest_completion, transfer.deadline) }

  Transfer { size, source, destination, .. } = transfer
  disk = state.disks.get(destination) else fail no_disk
  if size > disk.capacity { fail too_large }

  // Plans are in whole seconds, so the ready time is rounded up and the deadline down.
  ready = Second.of(max(transfer.ready, now).round_up(1s).seconds()) else fail no_room
  job = Job { size, ready, backup_seconds: disk.backup_seconds(size) }
  wanted = planner.Wanted { source, destination, job, deadline: transfer.deadline.seconds() }

  links = usage.booked_links(counted).values()
  prove every link in links { usage.is_stored(state, link) }
  prove every j in 0..links.size {
    every i in 0..j { links[i].name != links[j].name }
  }

  match planner.plan_transfer(links, usage.disk_ledger(state, destination, now), wanted) {
    :planned(plan) => {
      route = plan.route.map(i => links[i].name)
      reserved = Reservation { owner, transfer, route, steps: plan.steps, hold: plan.hold }
      proof capacity.room_on_each_link(counted, reserved)
      reserved
    }
    :too_late(finish) => fail Refusal { ..too_late, earliest_completion: timestamp(finish) }
    :no_route => fail no_route
    :no_room => fail no_room
  }
}
