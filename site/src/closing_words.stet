// How the warning before a close is written.
import ../../share/reviewers { lacks_forms, min_raters }
import ../../src/progress { Progress }

// What's in a form is private, so this can't count those who are only left out by skipped skills.
pub fn closing_warning(people: [Progress]) -> Text {
  unfilled = people.sum(it => it.due - it.done).with_noun("form hasn't", "forms haven't")
  left_out = people.count(it => lacks_forms(it.has_own_form, it.answered))
  outlook: Text = if left_out == 0 {
    "{unfilled} been filled in. Skipped skills can still leave someone without a comparison."
  } else {
    "{unfilled} been filled in, and at least {left_out.with_noun("person", "people")} would get no comparison: {why_left_out(people)}. Skipped skills can leave others without a comparison."
  }

  "{outlook} Closing gives out the reports, and can't be undone."
}

// Someone may have both reasons.
fn why_left_out(people: [Progress]) -> Text {
  too_few = people.count(it => it.answered < min_raters)
  without_own = people.count(it => not it.has_own_form)

  var reasons = List<Text>()
  if too_few > 0 {
    reasons.push("{too_few.with_noun("has", "have")} too few colleagues' forms")
  }

  if without_own > 0 {
    reasons.push("{without_own.with_noun("hasn't", "haven't")} filled in their own form")
  }

  reasons.join(", and ")
}
