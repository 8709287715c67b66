import ../share/scale { Rating }

test "a blind spot takes three raters, however wide the gap" {
  expect compare(5, [], :half).finding == :too_few_raters
  expect compare(5, [1, 1], :half) == Comparison { own: 5, others: none, finding: :too_few_raters }
  expect compare(5, [1, 1, 1], :half).finding == :blind_spot
}

test "a gap has to exceed the threshold, and not just reach it" {
  for (threshold, at_it) in [
    (Threshold.half, [5, 5, 4, 4]),
    (:one, [4, 4, 4, 4]),
    (:one_and_a_half, [4, 4, 3, 3]),
    (:two, [3, 3, 3, 3]),
  ] {
    var scores = at_it.filter_map(score => Score.of(score))
    expect compare(5, scores, threshold).finding == :in_line
    scores[0] -= 1
    expect compare(5, scores, threshold).finding == :blind_spot
  }
}

test "rating yourself well below the others is a hidden strength" {
  expect compare(2, [3, 3, 3], :one).finding == :in_line
  expect compare(2, [3, 3, 4], :one).finding == :hidden_strength
}

test "someone who skipped a skill still gets its average" {
  others = Pooled { raters: 3, average: :about(27) }
  expect compare(none, [2, 2, 4], :one)
    == Comparison { own: none, others, finding: :not_self_rated }
}

test "three lowest or highest scores look the same as if one had differed" {
  expect compare(3, [1, 1, 1], :one) == compare(3, [1, 2, 1], :one)
  expect compare(3, [5, 5, 5], :one) == compare(3, [5, 4, 5], :one)
  expect compare(3, [1, 1, 2, 2], :one).others?.average == some(:about(15))
}

test "a rater isn't shown an average or a mark that could give the rest away" {
  withheld = Comparison { own: 3, others: none, finding: :withheld }
  expect compare_for_rater(3, [3, 1, 1], :one) == withheld
  expect compare_for_rater(3, [2, 1, 1], :one) == withheld
  expect compare_for_rater(3, [4, 5, 5], :one) == withheld
  expect compare_for_rater(3, [5, 1, 1, 1], :one) == withheld
  expect compare_for_rater(3, [1, 5, 5, 5], :one) == withheld
}

test "a rater is shown any other comparison as its subject is" {
  expect compare_for_rater(5, [5, 2, 1], :one) == compare(5, [5, 2, 1], :one)
  expect compare_for_rater(1, [1, 4, 5], :one) == compare(1, [1, 4, 5], :one)
  expect compare_for_rater(5, [1, 1], :one).finding == :too_few_raters
}

// The proofs read these two tables just as the code does, so only a test can check them.
test "a threshold is what its label says" {
  expect Threshold.all.map(it => "{it.tenths}: {it.label}")
    == ["5: 0.5 points", "10: 1 point", "15: 1.5 points", "20: 2 points"]
}

test "each answer has its own score, and a skip has none" {
  expect Rating.all.map(it => "{it.score else 0}: {it.label}")
    == ["1: Rarely", "2: Sometimes", "3: Often", "4: Usually", "5: Always", "0: Not observed"]
}
