// A helper for the tests that write spans out.
import ./timeline { Span }
import ./units { Second }

pub fn span_of(from: Second, until: Second, amount: Int) -> Span { Span { from, until, amount } }
