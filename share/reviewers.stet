// How many reviewers a person has.

// A skill that fewer colleagues than this have rated gets no average, and can't be a blind spot.
pub const min_raters = 3

// Declined nominations don't count toward this.
pub const max_reviewers = 10

pub type Status = pending | approved | declined
