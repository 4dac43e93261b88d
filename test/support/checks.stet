// What all the scripts share.

// The most types that README.md gives a time for.
pub const most_types = 200_000

pub fn check(holds: Bool, what: Str) {
  if not holds { panic("wrong {what}") }
}
