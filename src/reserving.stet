// Plans a request around the stored bookings as they stand, and adds a plan to them.
import json { Json }
import time { Timestamp }
import ./affected { flags_nobody }
import ./booking { Booking, Reservation, Transfer }
import ./capacity { keeps_disks_fitting, link_fits }
import ./changes { books, uses_no_missing_link }
import ./planner
import ./promises
import ./schedule { Job }
import ./state { State }
import ./totals { space_held }
import ./transfer_replies { timestamp }
import ./units { Second }
import ./usage

// The server's usual error, with the earliest completion if one was found.
pub data Refusal { error: Text, message: Text, earliest_completion: Timestamp? = none }
pub Refusal is Json { writes_null = true }

const no_disk = Refusal { error: "no_disk", message: "the destination has no staging disk" }
const too_large = Refusal { error: "too_large", message: "the footage is larger than the disk" }

const no_route = Refusal {
  error: "no_route",
  message: "no links lead from the source to the destination",
}

const no_room = Refusal {
  error: "no_room",
  message: "overdue backups hold the disk space, or the work would outlast the year 9999",
}

pub fn too_late(earliest_completion: Timestamp) -> Refusal {
  Refusal {
    error: "too_late",
    message: "no plan was found that meets the deadline",
    earliest_completion,
  }
}

// Any completion that's offered is after the deadline.
pub spec fn is_after(offer: Timestamp?, deadline: Moment) -> Bool {
  if offer is some(time) { time.moment() > deadline } else { true }
}

// `too_late` has the earliest completion that was found. `impossible` means that no deadline would
// do.
pub type Outcome = planned(Reservation) | too_late(Timestamp) | impossible(Refusal)

// Only the bookings in `counted` take up speed, though all of those in `state` take up space.
pub fn reserve(
  state: State,
  counted: State,
  transfer: Transfer,
  owner: Str,
  now: Moment,
) -> Outcome {
  proved require identical(counted.links, state.links)
  claim if result is :planned(plan) { plan.owner == owner and plan.transfer == transfer }
  claim if result is :planned(plan) { promises.is_covered(plan) }
  claim if result is :planned(plan) { promises.is_in_time(plan) and promises.is_to_come(plan, now) }
  claim if result is :planned(plan) { promises.holds_footage(state, plan) }
  claim if result is :planned(plan) { promises.joins_sites(state, plan) }
  claim if result is :planned(plan) { capacity.links_have_room(counted, plan) }
  claim if result is :planned(plan) { capacity.disk_has_room(state, plan, now.seconds()) }
  claim if result is :too_late(earliest) { is_after(earliest, transfer.deadline) }
  claim if result is :impossible(refusal) { refusal.earliest_completion is none }

  Transfer { size, source, destination, .. } = transfer
  disk = state.disks.get(destination) else return :impossible(no_disk)
  if size > disk.capacity { return :impossible(too_large) }

  // Plans are in whole seconds, so the ready time is rounded up and the deadline down.
  ready =
    Second.of(max(transfer.ready, now).round_up(1s).seconds()) else return :impossible(no_room)
  job = Job { size, ready, backup_seconds: disk.backup_seconds(size) }
  wanted = planner.Wanted { source, destination, job, deadline: transfer.deadline.seconds() }

  links = usage.booked_links(counted).values()
  prove every link in links { usage.is_stored(state, link) }
  prove every j in 0..links.size {
    every i in 0..j { links[i].name != links[j].name }
  }

  match planner.plan_transfer(links, usage.disk_ledger(state, destination, now), wanted) {
    :planned(plan) => {
      route = plan.route.map(i => links[i].name)
      reserved = Reservation { owner, transfer, route, steps: plan.steps, hold: plan.hold }
      proof capacity.room_on_each_link(counted, reserved)
      :planned(reserved)
    }
    :too_late(finish) => :too_late(timestamp(finish))
    :no_route => :impossible(no_route)
    :no_room => :impossible(no_room)
  }
}

pub fn add(edit state: State, id: Str, reserved: Reservation, now: Moment) {
  proved require promises.is_covered(reserved) and promises.is_in_time(reserved)
  proved require promises.holds_footage(state, reserved) and promises.joins_sites(state, reserved)
  proved require promises.is_to_come(reserved, now)
  proved require capacity.disk_has_room(state, reserved, now.seconds())
  claim books(old state, state, id, reserved.transfer, reserved.owner, [], now)
  claim flags_nobody(old state, state, now)
  claim keeps_disks_fitting(old state, state)
  claim uses_no_missing_link(old state, state)
  claim if capacity.links_have_room(old state, reserved) {
    every name: Text {
      not link_fits(old state, name, now) or link_fits(state, name, now)
    }
  }

  proof capacity.uses_stored_links(state, reserved)
  proof capacity.overdue_holds_only_add(state, now.seconds())
  state.bookings.insert(id, Booking { reserved })

  spec site = reserved.transfer.destination
  prove every second in reserved.hold.from..reserved.hold.until {
    space_held(state, site, now.seconds(), second) <= totals.disk_capacity(state, site)
  }

  prove every other: Text, second: Int, at: Int {
    if at == 0 or at == now.seconds() {
      (other == site and reserved.hold.from <= second < reserved.hold.until)
        or space_held(state, other, at, second) == space_held(old state, other, at, second)
    }
  }
}
