// Turns one skill's scores into all that a report may say about them. pooling_proofs.stet shows
// that this gives no score away.
import ../share/plan { Threshold }
import ../share/reviewers { min_raters, mixed_spread }
import ../share/scale { highest_score, lowest_score, Score }
import ./score_facts { has_three_points_apart, is_average, is_untold }

// An average of 1.0 or 5.0 would show what every reviewer gave, so a report only says that it's
// below 1.5 or above 4.5.
pub type Average = near_bottom | about(tenths: Int) | near_top

// Whether colleagues were divided. Only a rater's copy may leave that untold.
pub type Views = close | mixed | untold

pub data Pooled { raters: Int, average: Average, views: Views }

pub type Finding =
  | blind_spot
  | hidden_strength
  | in_line
  | too_few_raters
  | not_self_rated
  | withheld

pub data Comparison { own: Score?, others: Pooled?, finding: Finding }

// `scores` has one for each colleague who rated the skill.
pub fn compare(own: Score?, scores: [Score], threshold: Threshold) -> Comparison {
  claim result.own == own
  claim (result.others is none) == (scores.size < 3)
  claim (result.finding == :too_few_raters) == (scores.size < 3) and result.finding != :withheld
  claim (result.finding == :not_self_rated) == (scores.size >= 3 and own is none)
  claim if result.others is some(others) {
    others.raters == scores.size and is_average(others.average, scores.sum(), scores.size)
  }

  claim if result.others is some(others) {
    others.views == if has_three_points_apart(scores) { Views.mixed } else { Views.close }
  }

  // Each side is multiplied by the number of raters, so that nothing is rounded.
  claim (result.finding == :blind_spot)
    == (scores.size >= 3
      and own is some(mine)
      and 10 * scores.sum() < (10 * mine - threshold.tenths) * scores.size)
  claim (result.finding == :hidden_strength)
    == (scores.size >= 3
      and own is some(mine)
      and 10 * scores.sum() > (10 * mine + threshold.tenths) * scores.size)

  raters: Int = scores.size
  if raters < min_raters {
    return Comparison { own, others: none, finding: :too_few_raters }
  }

  total: Int = scores.sum()
  others = Pooled { raters, average: average(total, raters), views: views(scores) }
  Comparison { own, others, finding: finding(own, total, raters, threshold) }
}

// The comparison for a reader who gave one of these scores, and so can take it out of the total.
// The mark is withheld along with the average, since it too can show that the rest all gave 1.
pub fn compare_for_rater(own: Score?, scores: [Score], threshold: Threshold) -> Comparison {
  spec is_withheld = scores.size >= 3 and not (scores.size + 4 < scores.sum() < 5 * scores.size - 4)
  spec full = compare(own, scores, threshold)
  claim if is_withheld {
    result == Comparison { own, others: none, finding: :withheld }
  } else if scores.size >= 3 and is_untold(scores.sum(), scores.size) {
    full.others is some(others)
      and result == Comparison { ..full, others: Pooled { ..others, views: :untold } }
  } else {
    result == full
  }

  if scores.size >= min_raters and may_expose_the_rest(scores.sum(), scores.size) {
    return Comparison { own, others: none, finding: :withheld }
  }

  var shown = compare(own, scores, threshold)
  if edit shown.others is some(others) and views_may_expose_the_rest(scores.sum(), scores.size) {
    others.views = :untold
  }

  shown
}

// Whether taking some score out of this total would leave only 1s, or only 5s. It doesn't go by the
// reader's real score, or the subject could tell that from what was withheld.
fn may_expose_the_rest(total: Int, raters: Int) -> Bool {
  rest = raters - 1
  total - highest_score <= lowest_score * rest or total - lowest_score >= highest_score * rest
}

// Whether this total could be one score, with all the rest as far from it as close views allow. A
// reader who gave 4 and sees 2.7 from three can't tell 2 and 2 from 1 and 3, until they hear that
// views were close. Mixed views go untold at these totals too, or silence would say the same.
fn views_may_expose_the_rest(total: Int, raters: Int) -> Bool {
  widest = mixed_spread - 1

  // If the rest are all at an end of the scale, the skill is already withheld.
  for each_other in lowest_score + 1..highest_score {
    given = total - each_other * (raters - 1)
    if lowest_score <= given <= highest_score and (given - each_other).abs() == widest {
      return true
    }
  }

  false
}

fn views(scores: [Score]) -> Views {
  (some(lowest), some(highest)) = (scores.min(), scores.max()) else return :close
  if highest - lowest >= mixed_spread { :mixed } else { :close }
}

fn average(total: Int, raters: Int) -> Average {
  require raters > 0
  claim is_average(result, total, raters)

  if 2 * total < 3 * raters { return :near_bottom }
  if 2 * total > 9 * raters { return :near_top }
  :about((20 * total + raters) / (2 * raters))
}

fn finding(own: Score?, total: Int, raters: Int, threshold: Threshold) -> Finding {
  mine = own else return :not_self_rated
  gap = 10 * (mine * raters - total)
  allowed = threshold.tenths * raters
  if gap > allowed { :blind_spot } else if gap < -allowed { :hidden_strength } else { :in_line }
}
