import ../share/reviewers { max_reviewers }
import ../share/scale { Rating }

test "a blind spot takes three raters, however wide the gap" {
  expect compare(5, [], :half).finding == :too_few_raters
  expect compare(5, [1, 1], :half) == Comparison { own: 5, others: none, finding: :too_few_raters }
  expect compare(5, [1, 1, 1], :half).finding == :blind_spot
}

test "a gap has to exceed the threshold, and not just reach it" {
  for (threshold, at_it) in [
    (Threshold.half, [5, 5, 4, 4]),
    (:one, [4, 4, 4, 4]),
    (:one_and_a_half, [4, 4, 3, 3]),
    (:two, [3, 3, 3, 3]),
  ] {
    var scores = at_it.filter_map(score => Score.of(score))
    expect compare(5, scores, threshold).finding == :in_line
    scores[0] -= 1
    expect compare(5, scores, threshold).finding == :blind_spot
  }
}

test "rating yourself well below the others is a hidden strength" {
  expect compare(2, [3, 3, 3], :one).finding == :in_line
  expect compare(2, [3, 3, 4], :one).finding == :hidden_strength
}

test "someone who skipped a skill still gets its average" {
  others = Pooled { raters: 3, average: :about(27), views: :close }
  expect compare(none, [2, 2, 4], :one)
    == Comparison { own: none, others, finding: :not_self_rated }
}

test "three lowest or highest scores look the same as if one had differed" {
  expect compare(3, [1, 1, 1], :one) == compare(3, [1, 2, 1], :one)
  expect compare(3, [5, 5, 5], :one) == compare(3, [5, 4, 5], :one)
  expect compare(3, [1, 1, 2, 2], :one).others?.average == some(:about(15))
}

test "a rater isn't shown an average or a mark that could give the rest away" {
  withheld = Comparison { own: 3, others: none, finding: :withheld }
  expect compare_for_rater(3, [3, 1, 1], :one) == withheld
  expect compare_for_rater(3, [2, 1, 1], :one) == withheld
  expect compare_for_rater(3, [4, 5, 5], :one) == withheld
  expect compare_for_rater(3, [5, 1, 1, 1], :one) == withheld
  expect compare_for_rater(3, [1, 5, 5, 5], :one) == withheld
}

test "views are mixed when the highest and lowest scores are 3 or more apart" {
  for (own, threshold) in [(some(Score(1)), Threshold.half), (5, :two), (none, :one)] {
    expect compare(own, [3, 5, 1], threshold).others?.views == :mixed
    expect compare(own, [4, 1, 4], threshold).others?.views == :mixed
    expect compare(own, [2, 2, 5], threshold).others?.views == :mixed
    expect compare(own, [3, 3, 5], threshold).others?.views == :close
    expect compare(own, [1, 3, 2], threshold).others?.views == :close
    expect compare(own, [1, 5], threshold).others is none
  }

  expect compare(3, [1, 1, 1, 4, 1, 1, 1], :one).others
    == Pooled { raters: 7, average: :near_bottom, views: :mixed }
}

test "a rater isn't told whether views were mixed, if that could give the rest away" {
  low = Pooled { raters: 3, average: :about(27), views: :untold }
  expect compare_for_rater(5, [4, 2, 2], :one)
    == Comparison { own: 5, others: low, finding: :blind_spot }
  expect compare_for_rater(5, [5, 2, 1], :one) == compare_for_rater(5, [4, 2, 2], :one)

  high = Pooled { raters: 3, average: :about(33), views: :untold }
  expect compare_for_rater(1, [2, 4, 4], :one)
    == Comparison { own: 1, others: high, finding: :hidden_strength }
  expect compare_for_rater(1, [1, 4, 5], :one) == compare_for_rater(1, [2, 4, 4], :one)
}

test "a rater is shown any other comparison as its subject is" {
  expect compare_for_rater(5, [5, 3, 1], :one) == compare(5, [5, 3, 1], :one)
  expect compare_for_rater(1, [2, 3, 4], :one) == compare(1, [2, 3, 4], :one)
  expect compare_for_rater(5, [1, 1], :one).finding == :too_few_raters
}

// Each choice of this many scores, in ascending order.
fn every_choice(size: Int) -> List<List<Score>> {
  if size == 0 { return [[]] }
  var choices = List<List<Score>>()
  for shorter in every_choice(size - 1) {
    for score in Rating.all.filter_map(it => it.score) {
      if shorter.all(it => it <= score) { choices.push(shorter + [score]) }
    }
  }

  choices
}

// The totals at which a rater can tell what another gave, from their own score and what they read.
fn totals_that_expose(raters: Int, read: fn([Score]) -> Comparison) -> List<Int> {
  // All that the others may have given, by the reader's score and what they read.
  var possible = Map<(Score, Comparison), Set<Score>>()
  choices = every_choice(raters)
  for scores in choices {
    shown = read(scores)
    for reader, given in scores {
      edit others = possible.get_or_insert((given, shown), Set())
      for i, score in scores {
        if i != reader { others.add(score) }
      }
    }
  }

  choices
    .filter(scores => scores.any(given => possible.get((given, read(scores)))?.size == 1))
    .map(scores => Int(scores.sum()))
    .sorted()
}

test "a rater goes untold at just the totals where the subject's copy would expose someone" {
  raters = each(3..=max_reviewers)
  expect totals_that_expose(raters, scores => compare_for_rater(3, scores, :one)) == []

  exposing = totals_that_expose(raters, scores => compare(3, scores, :one))
  for scores in every_choice(raters) {
    others = compare_for_rater(3, scores, :one).others else continue
    expect (others.views == :untold) == exposing.has(scores.sum())
  }
}

// The proofs read these two tables just as the code does, so only a test can check them.
test "a threshold is what its label says" {
  expect Threshold.all.map(it => "{it.tenths}: {it.label}")
    == ["5: 0.5 points", "10: 1 point", "15: 1.5 points", "20: 2 points"]
}

test "each answer has its own score, and a skip has none" {
  expect Rating.all.map(it => "{it.score else 0}: {it.label}")
    == ["1: Rarely", "2: Sometimes", "3: Often", "4: Usually", "5: Always", "0: Not observed"]
}
