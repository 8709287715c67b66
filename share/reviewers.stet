// How many reviewers a person has.

// A skill that fewer colleagues than this have rated gets no average, and can't be a blind spot.
pub const min_raters = 3

// A skill has mixed views if its colleagues' highest and lowest ratings are at least this far
// apart.
pub const mixed_spread = 3

// Whether someone is sure to get no comparison, whatever is in the forms that were filled in.
pub fn lacks_forms(has_own_form: Bool, colleagues_forms: Int) -> Bool {
  not has_own_form or colleagues_forms < min_raters
}

// Declined nominations don't count toward this.
pub const max_reviewers = 10

pub type Status = pending | approved | declined
