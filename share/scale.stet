// The answers that a form offers for each skill.

pub type Score = Int where 1 <= it <= 5

pub const lowest_score = 1
pub const highest_score = 5

claim every score: Int {
  (Score.of(score) is not none) == (lowest_score <= score <= highest_score)
}

pub table Rating | score: Score? | label: Str {
  rarely         | 1             | "Rarely"
  sometimes      | 2             | "Sometimes"
  often          | 3             | "Often"
  usually        | 4             | "Usually"
  always         | 5             | "Always"
  skipped        | none          | "Not observed"
}
