// How large a staff list may be.

pub const max_people = 2_000

// The four columns take under a quarter of this for `max_people`, even if every cell is full.
pub const max_bytes = 10_000_000

pub const too_large =
  "That file is over 10 MB. Remove the columns that aren't needed, and save it as CSV again."
