// Turns one skill's scores into all that a report may say about them.
import ../share/plan { Threshold }
import ../share/reviewers { max_reviewers, min_raters }
import ../share/scale { Score }

// An average of 1.0 or 5.0 would show what every reviewer gave, so a report only says that it's
// below 1.5 or above 4.5.
pub type Average = near_bottom | about(tenths: Int) | near_top

pub data Pooled { raters: Int, average: Average }

pub type Finding =
  | blind_spot
  | hidden_strength
  | in_line
  | too_few_raters
  | not_self_rated
  | withheld

pub data Comparison { own: Score?, others: Pooled?, finding: Finding }

// `scores` has one for each colleague who rated the skill.
pub fn compare(own: Score?, scores: [Score], threshold: Threshold) -> Comparison {
  claim result.own == own
  claim (result.others is none) == (scores.size < 3)

  // Each side is multiplied by the number of raters, so that nothing is rounded.
  claim (result.finding == :blind_spot)
    == (scores.size >= 3
      and own is some(mine)
      and 10 * scores.sum() < (10 * mine - threshold.tenths) * scores.size)
  claim (result.finding == :hidden_strength)
    == (scores.size >= 3
      and own is some(mine)
      and 10 * scores.sum() > (10 * mine + threshold.tenths) * scores.size)

  raters: Int = scores.size
  if raters < min_raters {
    return Comparison { own, others: none, finding: :too_few_raters }
  }

  total: Int = scores.sum()
  others = Pooled { raters, average: average(total, raters) }
  Comparison { own, others, finding: finding(own, total, raters, threshold) }
}

// The comparison for a reader who gave one of these scores, and so can take it out of the total.
// The mark is withheld along with the average, since it too can show that the rest all gave 1.
pub fn compare_for_rater(own: Score?, scores: [Score], threshold: Threshold) -> Comparison {
  if scores.size >= min_raters and may_expose_the_rest(scores.sum(), scores.size) {
    return Comparison { own, others: none, finding: :withheld }
  }

  compare(own, scores, threshold)
}

// Whether taking some score out of this total would leave only 1s, or only 5s. It doesn't go by the
// reader's real score, or the subject could tell that from what was withheld.
fn may_expose_the_rest(total: Int, raters: Int) -> Bool {
  rest = raters - 1
  total - 5 <= rest or total - 1 >= 5 * rest
}

fn average(total: Int, raters: Int) -> Average {
  require raters > 0
  claim (result == :near_bottom) == (10 * total < 15 * raters)
  claim (result == :near_top) == (10 * total > 45 * raters)

  // A figure is within half a tenth of the true average.
  claim if result is :about(tenths) { -raters <= 2 * (tenths * raters - 10 * total) <= raters }

  if 2 * total < 3 * raters { return :near_bottom }
  if 2 * total > 9 * raters { return :near_top }
  :about((20 * total + raters) / (2 * raters))
}

fn finding(own: Score?, total: Int, raters: Int, threshold: Threshold) -> Finding {
  mine = own else return :not_self_rated
  gap = 10 * (mine * raters - total)
  allowed = threshold.tenths * raters
  if gap > allowed { :blind_spot } else if gap < -allowed { :hidden_strength } else { :in_line }
}

// ## What must never happen
// Nothing calls these. Each is proved for all of its arguments.

// Nobody is told of a blind spot when every colleague rated them as highly as they did themselves.
pub proof fn agreement_is_no_blind_spot(own: Score, scores: [Score], threshold: Threshold) {
  require every score in scores { score >= own }
  claim compare(own, scores, threshold).finding != :blind_spot
}

// Rounding never makes the figures on a report disagree with its mark.
pub proof fn figures_match_the_mark(own: Score, scores: [Score], threshold: Threshold) {
  require scores.size <= max_reviewers

  spec shown = compare(own, scores, threshold)
  claim if shown.others?.average is some(:about(tenths)) {
    (shown.finding == :blind_spot) == (10 * own - tenths > threshold.tenths)
  }
}

// No reviewer's score can be worked out from a comparison, since there are always other scores, in
// which theirs is different, that give the very same one.
pub fn hides_each_score(
  own: Score?,
  scores: [Score],
  threshold: Threshold,
  reviewer: Size,
) -> Bool {
  claim result

  if reviewer >= scores.size { return true }
  other = alternative(scores, reviewer)
  other.size == scores.size
    and other[reviewer] != scores[reviewer]
    and compare(own, other, threshold) == compare(own, scores, threshold)
}

// Moves a point between this reviewer and another. That's only impossible if everyone gave 1, or
// everyone gave 5, and then theirs moves alone.
fn alternative(scores: [Score], reviewer: Size) -> List<Score> {
  require reviewer < scores.size
  claim result.size == scores.size and result[reviewer] != scores[reviewer]
  claim scores.size < 2
    or result.sum() == scores.sum()
    or (scores.sum() == scores.size and result.sum() == scores.size + 1)
    or (scores.sum() == 5 * scores.size and result.sum() == 5 * scores.size - 1)

  var other: List<Score> = scores
  theirs = scores[reviewer]
  for i, score in scores {
    if i == reviewer { continue }
    step = if theirs < 5 and score > 1 {
      1
    } else if theirs > 1 and score < 5 {
      -1
    } else {
      continue
    }

    other[reviewer] = theirs + step
    other[i] = score - step
    return other
  }

  other[reviewer] = if theirs < 5 { theirs + 1 } else { 4 }
  other
}
