// Which bookings are affected by overdue backups. A booking that was made earlier may count on
// space that such a backup still holds. It keeps its plan, and is flagged for as long as that's so.
import ./timeline { Ledger, Span }
import ./units { Second, end_of_time }

// A disk's shortages, worked out once for all of its bookings.
pub type Outlook { pub readonly disk: Ledger, shortages: List<Span> }
  claim every second in 0..end_of_time {
    (@disk.free_at(second) < 0) == any span in @shortages { span.from <= second < span.until }
  }

pub fn Outlook.new(take disk: Ledger) -> Outlook {
  claim result.disk == old disk

  shortages = disk.shortages()
  Outlook { disk, shortages }
}

// A shortage that begins after a transfer's completion doesn't affect it, since its footage is on
// the disk by then.
pub fn Outlook.flags(self, start: Second, completion: Second) -> Bool {
  // A transfer is flagged exactly if the disk is over capacity at some second of it.
  claim result == any second in start..completion { @disk.free_at(second) < 0 }

  prove every span in @shortages {
    if max(span.from, start) < min(span.until, completion) {
      @disk.free_at(max(span.from, start)) < 0
    }
  }

  @shortages.any(span => max(span.from, start) < min(span.until, completion))
}

// What's held at one second by the bookings that have room as they start. Those include every
// booking that isn't flagged.
spec fn held_with_room(disk: Ledger, second: Int) -> Int {
  disk.booked.sum(hold => if hold.from <= second < hold.until and disk.free_at(hold.from) >= 0 {
    hold.amount
  } else {
    0
  })
}

// If only the bookings without a flag go ahead, the disk never overflows.
pub proof fn unflagged_bookings_fit(disk: Ledger, second: Int) {
  require disk.capacity >= 0 and every hold in disk.booked { hold.amount >= 0 }
  decreases max(second + 1, 0)
  claim held_with_room(disk, second) <= disk.capacity

  if second >= 0 {
    unflagged_bookings_fit(disk, second - 1)

    // These are only some of the bookings, so they fit whenever all of them do.
    prove held_with_room(disk, second) <= timeline.total_at(disk.booked, second)

    // None of them starts during a shortage, so they then hold no more than a second earlier.
    prove if disk.free_at(second) < 0 {
      held_with_room(disk, second) <= held_with_room(disk, second - 1)
    }
  }
}
