// The stored data. Rows are kept in memory, and each change is synced to a log on disk before its
// response is sent.
import server/saved_state { Tx }
import server/store
import ./booking { Booking }
import ./rules
import ./units { ByteCount, Name, Speed }

// A link carries footage one way. A cable that works both ways is two links.
pub data Link { from: Name, to: Name, capacity: Speed }

// `backup_speed` is how fast one copy is made from the disk.
pub data StagingDisk { capacity: ByteCount, backup_speed: Speed }

// How long it should take to make both copies, one after the other.
pub fn StagingDisk.backup_seconds(self, size: ByteCount) -> Size {
  claim (result - 1) * @backup_speed < 2 * size <= result * @backup_speed

  (2 * size).ceil_div(@backup_speed)
}

pub data BookingIndexes { open_by_start: store.Index<Int>, open_by_disk: store.Index<Text> }

pub BookingIndexes is store.Indexes<Text, Booking> {
  fn add_keys(edit self, _id: Text, booking: Booking) {
    if not booking.is_open() { return }
    @open_by_start.add(booking.reserved.start())
    @open_by_disk.add(booking.reserved.transfer.destination)
  }
}

// A member who has yet to join. `invited_by` is the id of the member who was given their code.
pub data Invitee { invited_by: Text }

pub type State {
  pub links: store.Table<Text, Link> = store.Table(),         // by name
  pub disks: store.Table<Text, StagingDisk> = store.Table(),  // by site
  pub bookings: store.Table<Text, Booking, store.InMemory, BookingIndexes> = store.Table(),
  pub invitees: store.Table<Text, Invitee> = store.Table(),  // by member's id
}

pub State is store.Tables

pub const database = saved_state.Database<State>.new()

pub State is saved_state.Stored {
  keeps_members = true

  // This needs a `proved require` of its own, or those in rules.stet wouldn't reach the routes.
  fn rules(before: State, after: State, edit tx: Tx) {
    // A new table won't compile until it's listed here.
    State { links: _, disks: _, bookings, invitees: _ } = after
    rules.guard_links(before, after, edit tx)
    rules.guard_disks(before, after, edit tx)
    rules.guard_plans(before, after, edit tx)
    rules.guard_new_bookings(before, after, edit tx)
    rules.guard_moves(before, after, edit tx)
    rules.guard_postponements(before, after, edit tx)
    rules.guard_room(before, after, edit tx)
    rules.guard_confirmations(before, after, edit tx)
    rules.guard_misses(before, after, edit tx)
    rules.guard_closing(before, after, edit tx)
    rules.guard_quotas(before, after, edit tx)
    rules.guard_invitees(before, after, edit tx)

    is_kept = bookings.all_changes(before.bookings, (_, _, now) => now is not none)
    kept_bookings = tx.keeps_rule("a booking is never removed", is_kept)
    proved require kept_bookings
  }
}
