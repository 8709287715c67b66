// What must never happen to a skill's scores, and why a report can't give one away. Nothing here
// runs. Each `pub proof fn` is proved for all of its arguments.
import ../share/plan { Threshold }
import ../share/reviewers { max_reviewers }
import ../share/scale { Score }
import ./pooling { compare, compare_for_rater }
import ./score_facts { has_three_points_apart, is_untold }

// ## Marks and notes

// Nobody is told of a blind spot when every colleague rated them as highly as they did themselves.
pub proof fn agreement_is_no_blind_spot(own: Score, scores: [Score], threshold: Threshold) {
  require every score in scores { score >= own }
  claim compare(own, scores, threshold).finding != :blind_spot
}

// Neither copy says that views were mixed when every score is within 2 points of the rest.
pub proof fn close_scores_are_never_mixed(own: Score?, scores: [Score], threshold: Threshold) {
  require every one in scores {
    every other in scores { one <= other + 2 }
  }

  claim compare(own, scores, threshold).others?.views != :mixed
  claim compare_for_rater(own, scores, threshold).others?.views != :mixed
}

// Rounding never makes the figures on a report disagree with its mark.
pub proof fn figures_match_the_mark(own: Score, scores: [Score], threshold: Threshold) {
  require scores.size <= max_reviewers

  spec shown = compare(own, scores, threshold)
  claim if shown.others?.average is some(:about(tenths)) {
    (shown.finding == :blind_spot) == (10 * own - tenths > threshold.tenths)
      and (shown.finding == :hidden_strength) == (tenths - 10 * own > threshold.tenths)
  }
}

// ## Privacy

// No reviewer's score can be worked out from a comparison, since there are always other scores, in
// which theirs is different, that give the very same one.
pub proof fn hides_each_score(own: Score?, scores: [Score], threshold: Threshold, reviewer: Size) {
  require reviewer < scores.size

  spec other = alternative(scores, reviewer)
  claim other.size == scores.size
    and other[reviewer] != scores[reviewer]
    and compare(own, other, threshold) == compare(own, scores, threshold)
}

// The same holds for a reader who knows one of the scores, because they gave it.
pub proof fn hides_each_score_from_a_rater(
  own: Score?,
  scores: [Score],
  threshold: Threshold,
  reader: Size,
  reviewer: Size,
) {
  require reader < scores.size and reviewer < scores.size and reader != reviewer

  spec other = alternative_keeping(scores, reviewer, reader)
  claim other.size == scores.size
    and other[reader] == scores[reader]
    and other[reviewer] != scores[reviewer]
    and compare_for_rater(own, other, threshold) == compare_for_rater(own, scores, threshold)
}

// The subject learns nothing about the scores by looking at a rater's copy as well as their own.
pub proof fn raters_copy_tells_no_more(
  own: Score?,
  scores: [Score],
  other: [Score],
  threshold: Threshold,
) {
  require scores.size <= max_reviewers
  require compare(own, scores, threshold) == compare(own, other, threshold)
  claim compare_for_rater(own, scores, threshold) == compare_for_rater(own, other, threshold)
}

// ## The other scores that give the same comparison

// Swaps this reviewer's score with a different one. If all are the same, it moves a point to them
// from another. That's only impossible if everyone gave 1, or everyone gave 5, and then theirs
// moves alone.
spec fn alternative(scores: [Score], reviewer: Size) -> List<Score> {
  require reviewer < scores.size
  claim result.size == scores.size and result[reviewer] != scores[reviewer]
  claim scores.size < 2
    or result.sum() == scores.sum()
    or (scores.sum() == scores.size and result.sum() == scores.size + 1)
    or (scores.sum() == 5 * scores.size and result.sum() == 5 * scores.size - 1)
  claim if scores.all(score => score == scores[reviewer]) {
    every score in result { -1 <= score - scores[reviewer] <= 1 }
  } else {
    is_permutation(result, scores)
  }

  var other: List<Score> = scores
  theirs = scores[reviewer]
  if scores.find_where(score => score != theirs) is some(differing) {
    other.swap(reviewer, differing)
    return other
  }

  other[reviewer] = if theirs < 5 { theirs + 1 } else { 4 }
  if 1 < theirs < 5 and scores.size > 1 {
    other[if reviewer == 0 { 1 } else { 0 }] = theirs - 1
  }

  other
}

// Leaves the score at `kept` alone. If the rest are all 1s they become all 5s, and the reverse.
spec fn alternative_keeping(scores: [Score], reviewer: Size, kept: Size) -> List<Score> {
  require reviewer < scores.size and kept < scores.size and kept != reviewer
  claim result.size == scores.size
  claim result[kept] == scores[kept] and result[reviewer] != scores[reviewer]
  claim scores.size < 3
    or result.sum() == scores.sum()
    or (is_extreme(scores.sum() - scores[kept], scores.size - 1)
      and is_extreme(result.sum() - scores[kept], scores.size - 1))
  claim scores.size < 3
    or has_three_points_apart(result) == has_three_points_apart(scores)
    or is_extreme(scores.sum() - scores[kept], scores.size - 1)
    or is_untold(scores.sum(), scores.size)

  var rest: List<Score> = scores
  _ = rest.remove(kept)
  total: Int = rest.sum()
  var other: List<Score> = if total == rest.size {
    List.filled(rest.size, 5)
  } else if total == 5 * rest.size {
    List.filled(rest.size, 1)
  } else {
    alternative(rest, if reviewer < kept { reviewer } else { reviewer - 1 })
  }

  spec changed = other
  other.insert(kept, scores[kept])
  proof apart_with(scores, kept, rest)
  proof apart_with(other, kept, changed)
  proof if total != rest.size and total != 5 * rest.size and rest.size >= 2 {
    same_views_with(scores[kept], rest, changed, scores[reviewer])
  }

  other
}

// Whether two scores would be 3 points apart, if `given` were added to `rest`.
spec fn are_apart_with(given: Score, rest: [Score]) -> Bool {
  has_three_points_apart(rest) or any score in rest { score - given >= 3 or given - score >= 3 }
}

proof fn apart_with(scores: [Score], kept: Size, rest: [Score]) {
  require kept < scores.size and rest == scores[..kept] + scores[kept + 1..]
  claim has_three_points_apart(scores) == are_apart_with(scores[kept], rest)
}

// Changing the rest as `alternative` does can only alter the views if they all gave `usual`, and
// `given` is 2 points from that.
proof fn same_views_with(given: Score, rest: [Score], changed: [Score], usual: Score) {
  require rest.size >= 2 and changed.size == rest.size and changed.sum() == rest.sum()
  require not is_extreme(rest.sum(), rest.size)
  require if rest.all(score => score == usual) {
    every score in changed { -1 <= score - usual <= 1 }
  } else {
    is_permutation(changed, rest)
  }

  claim are_apart_with(given, changed) == are_apart_with(given, rest)
    or is_untold(rest.sum() + given, rest.size + 1)

  if rest.all(score => score == usual) { prove rest.sum() == usual * rest.size }
}

spec fn is_extreme(total: Int, raters: Int) -> Bool { total == raters or total == 5 * raters }
