// The quantities that the service works in. Their limits are far above any lab's needs, and keep
// the arithmetic within an Int.

// The name of a site or a link. It has one spelling, so that "Lab" can't become a second "lab".
pub type Name = Text where is_name(it), "must be 1 to 64 lower-case letters, digits, - or _"

fn is_name(text: Str) -> Bool {
  1 <= text.size <= 64 and text.bytes.all(c => c is 'a'..='z' | '0'..='9' | '-' | '_')
}

// Up to a petabyte.
pub type ByteCount = Int where 1 <= it <= 1_000_000_000_000_000

// In bytes per second, up to a terabyte.
pub type Speed = Int where 1 <= it <= 1_000_000_000_000

// The last second of the year 9999, after which RFC 3339 can't name a time.
pub const end_of_time = 253_402_300_799

// A time, in whole seconds since the start of 1970.
pub type Second = Int where 0 <= it <= end_of_time
