// These tests break each rule in `State.rules` on purpose. The mutations never do, so nothing else
// would notice if a rule were weakened or removed.
import ./reviews { march, sample_plan }

fn sample_state(stage: Stage) -> State {
  var db = State {}
  db.reviews.put(2027, Review { plan: sample_plan(), stage })
  db
}

// Returns whether the rules let `user_id` make this edit to the sample. Only "hr" is an organizer.
fn is_allowed(user_id: Str, stage: Stage, make_edit: fn(edit State)) -> Bool {
  before = sample_state(stage)
  role = if user_id == "hr" { Role.staff } else { Role.member }
  var after = copy before, tx = saved_state.fake_tx(user_id, Moment.epoch(), role.rank())
  make_edit(edit after)
  saved_state.run_rules(before, after, edit tx)
  tx.broken_rule is none
}

fn may_edit_review(user_id: Str, stage: Stage, make_edit: fn(edit Review)) -> Bool {
  is_allowed(user_id, stage, db => {
    _ = db.reviews.update(2027, review => make_edit(edit review))
  })
}

test "only staff can set someone else's name" {
  expect is_allowed("ann", :rating, db => db.names.put("ann", "Ann"))
  expect not is_allowed("bo", :rating, db => db.names.put("ann", "Ann"))
  expect is_allowed("hr", :rating, db => db.names.put("ann", "Ann"))
}

test "only an organizer says who reports to whom" {
  moved = Profile { manager_id: "bo" }
  expect is_allowed("hr", :rating, db => db.profiles.put("ann", moved))
  expect not is_allowed(each("ann", "bo"), :rating, db => db.profiles.put("ann", moved))
}

test "only an organizer runs a review" {
  expect may_edit_review("hr", :rating, review => { review.stage = :closed })
  expect not may_edit_review("ann", :rating, review => { review.stage = :closed })
}

test "a review only moves forward" {
  expect not may_edit_review("hr", :closed, review => { review.stage = :rating })
  expect not may_edit_review("hr", :rating, review => { review.stage = :nominating })
  expect not may_edit_review("hr", :nominating, review => { review.stage = :closed })
  expect not is_allowed("hr", :closed, db => db.reviews.remove(2027))
}

test "the skills and the threshold are fixed once rating opens, but the dates aren't" {
  expect may_edit_review("hr", :nominating, review => { review.plan.threshold = :two })
  expect not may_edit_review("hr", :rating, review => { review.plan.threshold = :two })
  expect not may_edit_review("hr", :rating, review => {
    review.plan.skills = review.plan.skills.reversed()
  })

  expect may_edit_review("hr", :rating, review => { review.plan.ratings_due = march(29) })
}
