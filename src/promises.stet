// What a reservation owes the member who asked for it. These are written in terms of what's saved,
// and use none of the planner's code.
import ./booking { Reservation }
import ./state { State }

// Each step really moves something, and together they move all of the footage.
pub fn covers_size(reserved: Reservation) -> Bool {
  reserved.steps.all(step => step.amount > 0)
    and reserved.steps.sum(step => step.amount * (step.until - step.from)) >= reserved.transfer.size
}

// The start and the completion are the times that a member is shown, and no step is outside them.
pub fn is_in_time(reserved: Reservation, now: Moment) -> Bool {
  Moment.from_seconds(reserved.start()) >= max(reserved.transfer.ready, now)
    and Moment.from_seconds(reserved.completion()) <= reserved.transfer.deadline
    and reserved.steps.all(
      step => reserved.start() <= step.from and step.until <= reserved.completion()
    )
}

// The whole size is held from the start, until there's been time to make two copies of it. A
// longer hold would hide an overdue backup.
pub fn holds_footage(state: State, reserved: Reservation) -> Bool {
  Reservation { transfer, hold, .. } = reserved
  disk = state.disks.get(transfer.destination) else return false
  hold.amount == transfer.size
    and hold.from == reserved.start()
    and hold.until - reserved.completion() == (2 * transfer.size).ceil_div(disk.backup_speed)
}

// The route names stored links, which join up from the source to the destination.
pub fn joins_sites(state: State, reserved: Reservation) -> Bool {
  Reservation { transfer, route, .. } = reserved
  route.size > 0
    and state.links.get(route[0])?.from == transfer.source
    and state.links.get(route[route.size - 1])?.to == transfer.destination
    and every hop in 1..route.size {
      state.links.get(route[hop - 1]) is some(link) and state.links.get(route[hop])?.from == link.to
    }
}
