// Helpers for the tests that write spans out, or draw them.
import random
import ./timeline { Ledger, Span }
import ./units { Second }

pub fn span_of(from: Second, until: Second, amount: Int) -> Span { Span { from, until, amount } }

// It has this many bookings, all over by the second 300.
pub fn random_ledger(edit rng: random.Rng, bookings: Int) -> Ledger {
  var ledger = Ledger { capacity: 1 + rng.below(20) }
  for _ in 0..bookings {
    from = rng.below(290)
    ledger.booked.push(Span { from, until: from + 1 + rng.below(9), amount: 1 + rng.below(5) })
  }

  ledger
}

pub fn random_free(edit rng: random.Rng, bookings: Int) -> List<Span> {
  random_ledger(edit rng, bookings).free()
}
