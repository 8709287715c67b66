// Turns one skill's scores into all that a report may say about them.
import ../share/plan { Threshold }
import ../share/reviewers { max_reviewers, min_raters, mixed_spread }
import ../share/scale { Score }

// An average of 1.0 or 5.0 would show what every reviewer gave, so a report only says that it's
// below 1.5 or above 4.5.
pub type Average = near_bottom | about(tenths: Int) | near_top

// Whether colleagues were divided. Only a rater's copy may leave that untold.
pub type Views = close | mixed | untold

pub data Pooled { raters: Int, average: Average, views: Views }

pub type Finding =
  | blind_spot
  | hidden_strength
  | in_line
  | too_few_raters
  | not_self_rated
  | withheld

pub data Comparison { own: Score?, others: Pooled?, finding: Finding }

// `scores` has one for each colleague who rated the skill.
pub fn compare(own: Score?, scores: [Score], threshold: Threshold) -> Comparison {
  claim result.own == own
  claim (result.others is none) == (scores.size < 3)
  claim (result.finding == :too_few_raters) == (scores.size < 3) and result.finding != :withheld
  claim (result.finding == :not_self_rated) == (scores.size >= 3 and own is none)
  claim if result.others is some(others) {
    others.raters == scores.size and is_average(others.average, scores.sum(), scores.size)
  }

  claim if result.others is some(others) {
    others.views == if has_three_points_apart(scores) { Views.mixed } else { Views.close }
  }

  // Each side is multiplied by the number of raters, so that nothing is rounded.
  claim (result.finding == :blind_spot)
    == (scores.size >= 3
      and own is some(mine)
      and 10 * scores.sum() < (10 * mine - threshold.tenths) * scores.size)
  claim (result.finding == :hidden_strength)
    == (scores.size >= 3
      and own is some(mine)
      and 10 * scores.sum() > (10 * mine + threshold.tenths) * scores.size)

  raters: Int = scores.size
  if raters < min_raters {
    return Comparison { own, others: none, finding: :too_few_raters }
  }

  total: Int = scores.sum()
  others = Pooled { raters, average: average(total, raters), views: views(scores) }
  Comparison { own, others, finding: finding(own, total, raters, threshold) }
}

// The comparison for a reader who gave one of these scores, and so can take it out of the total.
// The mark is withheld along with the average, since it too can show that the rest all gave 1.
pub fn compare_for_rater(own: Score?, scores: [Score], threshold: Threshold) -> Comparison {
  spec is_withheld = scores.size >= 3 and not (scores.size + 4 < scores.sum() < 5 * scores.size - 4)
  spec full = compare(own, scores, threshold)
  claim if is_withheld {
    result == Comparison { own, others: none, finding: :withheld }
  } else if scores.size >= 3 and is_untold(scores.sum(), scores.size) {
    full.others is some(others)
      and result == Comparison { ..full, others: Pooled { ..others, views: :untold } }
  } else {
    result == full
  }

  if scores.size >= min_raters and may_expose_the_rest(scores.sum(), scores.size) {
    return Comparison { own, others: none, finding: :withheld }
  }

  var shown = compare(own, scores, threshold)
  if edit shown.others is some(others) and views_may_expose_the_rest(scores.sum(), scores.size) {
    others.views = :untold
  }

  shown
}

// Whether taking some score out of this total would leave only 1s, or only 5s. It doesn't go by the
// reader's real score, or the subject could tell that from what was withheld.
fn may_expose_the_rest(total: Int, raters: Int) -> Bool {
  rest = raters - 1
  total - 5 <= rest or total - 1 >= 5 * rest
}

// Whether this total could be one score, with all the rest as far from it as close views allow. A
// reader who gave 4 and sees 2.7 from three can't tell 2 and 2 from 1 and 3, until they hear that
// views were close. Mixed views go untold at these totals too, or silence would say the same.
fn views_may_expose_the_rest(total: Int, raters: Int) -> Bool {
  widest = mixed_spread - 1
  for each_other in 2..=4 {
    given = total - each_other * (raters - 1)
    if 1 <= given <= 5 and (given - each_other).abs() == widest { return true }
  }

  false
}

// One 4 among 2s, one 1 or one 5 among 3s, or one 2 among 4s.
spec fn is_untold(total: Int, raters: Int) -> Bool {
  total == 2 * raters + 2
    or total == 3 * raters - 2
    or total == 3 * raters + 2
    or total == 4 * raters - 2
}

spec fn has_three_points_apart(scores: [Score]) -> Bool {
  any high in scores {
    any low in scores { high - low >= 3 }
  }
}

fn views(scores: [Score]) -> Views {
  (some(lowest), some(highest)) = (scores.min(), scores.max()) else return :close
  if highest - lowest >= mixed_spread { :mixed } else { :close }
}

// A figure is within half a tenth of the true average.
spec fn is_average(shown: Average, total: Int, raters: Int) -> Bool {
  match shown {
    :near_bottom => 10 * total < 15 * raters
    :near_top => 10 * total > 45 * raters
    :about(tenths) => 15 * raters <= 10 * total <= 45 * raters
      and -raters <= 2 * (tenths * raters - 10 * total) <= raters
  }
}

fn average(total: Int, raters: Int) -> Average {
  require raters > 0
  claim is_average(result, total, raters)

  if 2 * total < 3 * raters { return :near_bottom }
  if 2 * total > 9 * raters { return :near_top }
  :about((20 * total + raters) / (2 * raters))
}

fn finding(own: Score?, total: Int, raters: Int, threshold: Threshold) -> Finding {
  mine = own else return :not_self_rated
  gap = 10 * (mine * raters - total)
  allowed = threshold.tenths * raters
  if gap > allowed { :blind_spot } else if gap < -allowed { :hidden_strength } else { :in_line }
}

// ## What must never happen
// Nothing calls these. Each is proved for all of its arguments.

// Nobody is told of a blind spot when every colleague rated them as highly as they did themselves.
pub proof fn agreement_is_no_blind_spot(own: Score, scores: [Score], threshold: Threshold) {
  require every score in scores { score >= own }
  claim compare(own, scores, threshold).finding != :blind_spot
}

// Neither copy says that views were mixed when every score is within 2 points of the rest.
pub proof fn close_scores_are_never_mixed(own: Score?, scores: [Score], threshold: Threshold) {
  require every one in scores {
    every other in scores { one <= other + 2 }
  }

  claim compare(own, scores, threshold).others?.views != :mixed
  claim compare_for_rater(own, scores, threshold).others?.views != :mixed
}

// Rounding never makes the figures on a report disagree with its mark.
pub proof fn figures_match_the_mark(own: Score, scores: [Score], threshold: Threshold) {
  require scores.size <= max_reviewers

  spec shown = compare(own, scores, threshold)
  claim if shown.others?.average is some(:about(tenths)) {
    (shown.finding == :blind_spot) == (10 * own - tenths > threshold.tenths)
      and (shown.finding == :hidden_strength) == (tenths - 10 * own > threshold.tenths)
  }
}

// No reviewer's score can be worked out from a comparison, since there are always other scores, in
// which theirs is different, that give the very same one.
pub fn hides_each_score(
  own: Score?,
  scores: [Score],
  threshold: Threshold,
  reviewer: Size,
) -> Bool {
  claim result

  if reviewer >= scores.size { return true }
  other = alternative(scores, reviewer)
  other.size == scores.size
    and other[reviewer] != scores[reviewer]
    and compare(own, other, threshold) == compare(own, scores, threshold)
}

// The same holds for a reader who knows one of the scores, because they gave it.
pub fn hides_each_score_from_a_rater(
  own: Score?,
  scores: [Score],
  threshold: Threshold,
  reader: Size,
  reviewer: Size,
) -> Bool {
  claim result

  if reader >= scores.size or reviewer >= scores.size or reader == reviewer { return true }
  other = alternative_keeping(scores, reviewer, reader)
  other.size == scores.size
    and other[reader] == scores[reader]
    and other[reviewer] != scores[reviewer]
    and compare_for_rater(own, other, threshold) == compare_for_rater(own, scores, threshold)
}

// The subject learns nothing about the scores by looking at a rater's copy as well as their own.
pub proof fn raters_copy_tells_no_more(
  own: Score?,
  scores: [Score],
  other: [Score],
  threshold: Threshold,
) {
  require scores.size <= max_reviewers
  require compare(own, scores, threshold) == compare(own, other, threshold)
  claim compare_for_rater(own, scores, threshold) == compare_for_rater(own, other, threshold)
}

// Leaves the score at `kept` alone. If the rest are all 1s they become all 5s, and the reverse.
fn alternative_keeping(scores: [Score], reviewer: Size, kept: Size) -> List<Score> {
  require reviewer < scores.size and kept < scores.size and kept != reviewer
  claim result.size == scores.size
  claim result[kept] == scores[kept] and result[reviewer] != scores[reviewer]
  claim scores.size < 3
    or result.sum() == scores.sum()
    or (is_extreme(scores.sum() - scores[kept], scores.size - 1)
      and is_extreme(result.sum() - scores[kept], scores.size - 1))
  claim scores.size < 3
    or has_three_points_apart(result) == has_three_points_apart(scores)
    or is_extreme(scores.sum() - scores[kept], scores.size - 1)
    or is_untold(scores.sum(), scores.size)

  var rest: List<Score> = scores
  rest.remove(kept)
  total: Int = rest.sum()
  var other: List<Score> = if total == rest.size {
    List.filled(rest.size, 5)
  } else if total == 5 * rest.size {
    List.filled(rest.size, 1)
  } else {
    alternative(rest, if reviewer < kept { reviewer } else { reviewer - 1 })
  }

  spec changed = other
  other.insert(kept, scores[kept])
  proof apart_with(scores, kept, rest)
  proof apart_with(other, kept, changed)
  proof if total != rest.size and total != 5 * rest.size and rest.size >= 2 {
    same_views_with(scores[kept], rest, changed, scores[reviewer])
  }

  other
}

// Whether two scores would be 3 points apart, if `given` were added to `rest`.
spec fn are_apart_with(given: Score, rest: [Score]) -> Bool {
  has_three_points_apart(rest) or any score in rest { score - given >= 3 or given - score >= 3 }
}

proof fn apart_with(scores: [Score], kept: Size, rest: [Score]) {
  require kept < scores.size and rest == scores[..kept] + scores[kept + 1..]
  claim has_three_points_apart(scores) == are_apart_with(scores[kept], rest)
}

// Changing the rest as `alternative` does can only alter the views if they all gave `usual`, and
// `given` is 2 points from that.
proof fn same_views_with(given: Score, rest: [Score], changed: [Score], usual: Score) {
  require rest.size >= 2 and changed.size == rest.size and changed.sum() == rest.sum()
  require not is_extreme(rest.sum(), rest.size)
  require if rest.all(score => score == usual) {
    every score in changed { -1 <= score - usual <= 1 }
  } else {
    is_permutation(changed, rest)
  }

  claim are_apart_with(given, changed) == are_apart_with(given, rest)
    or is_untold(rest.sum() + given, rest.size + 1)

  if rest.all(score => score == usual) { prove rest.sum() == usual * rest.size }
}

spec fn is_extreme(total: Int, raters: Int) -> Bool { total == raters or total == 5 * raters }

// Swaps this reviewer's score with a different one. If all are the same, it moves a point to them
// from another. That's only impossible if everyone gave 1, or everyone gave 5, and then theirs
// moves alone.
fn alternative(scores: [Score], reviewer: Size) -> List<Score> {
  require reviewer < scores.size
  claim result.size == scores.size and result[reviewer] != scores[reviewer]
  claim scores.size < 2
    or result.sum() == scores.sum()
    or (scores.sum() == scores.size and result.sum() == scores.size + 1)
    or (scores.sum() == 5 * scores.size and result.sum() == 5 * scores.size - 1)
  claim if scores.all(score => score == scores[reviewer]) {
    every score in result { -1 <= score - scores[reviewer] <= 1 }
  } else {
    is_permutation(result, scores)
  }

  var other: List<Score> = scores
  theirs = scores[reviewer]
  if scores.find_where(score => score != theirs) is some(differing) {
    other.swap(reviewer, differing)
    return other
  }

  other[reviewer] = if theirs < 5 { theirs + 1 } else { 4 }
  if 1 < theirs < 5 and scores.size > 1 {
    other[if reviewer == 0 { 1 } else { 0 }] = theirs - 1
  }

  other
}
