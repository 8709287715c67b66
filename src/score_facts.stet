// What a skill's scores mean, for the claims about pooling to be written in. These have their own
// numbers, and not the code's constants, so that a slip in one of those can't change a claim.
import ../share/scale { Score }
import ./pooling { Average }

// A figure is within half a tenth of the true average.
pub spec fn is_average(shown: Average, total: Int, raters: Int) -> Bool {
  match shown {
    :near_bottom => 10 * total < 15 * raters
    :near_top => 10 * total > 45 * raters
    :about(tenths) => 15 * raters <= 10 * total <= 45 * raters
      and -raters <= 2 * (tenths * raters - 10 * total) <= raters
  }
}

// One 4 among 2s, one 1 or one 5 among 3s, or one 2 among 4s.
pub spec fn is_untold(total: Int, raters: Int) -> Bool {
  total == 2 * raters + 2
    or total == 3 * raters - 2
    or total == 3 * raters + 2
    or total == 4 * raters - 2
}

pub spec fn has_three_points_apart(scores: [Score]) -> Bool {
  any high in scores {
    any low in scores { high - low >= 3 }
  }
}
