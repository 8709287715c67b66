// These tests break each rule in `State.rules` on purpose. The mutations never do, so nothing else
// would notice if a rule were weakened or removed.
import ./reviews { march, sample_plan }

// Mia manages Ann, who has nominated Bo, Cy and Zed. Bo has rated her, and Zed can take no forms.
fn sample_state(stage: Stage) -> State {
  var db = State {}
  db.reviews.put(2027, Review { plan: sample_plan(), stage })
  db.profiles.put("ann", Profile { manager_id: "mia" })
  put_nomination(edit db, "ann", "bo", :approved)
  put_nomination(edit db, "ann", "cy", :pending)
  put_nomination(edit db, "ann", "zed", :declined)
  db.limits.put((2027, "zed"), 0)
  put_sheet(edit db, "ann", "bo", :often)
  db
}

fn put_sheet(edit db: State, subject_id: Str, reviewer_id: Str, rating: Rating) {
  sheet = Sheet { ratings: List.filled(3, rating) }
  db.sheets.put((2027, subject_id, reviewer_id), Private(reviewer_id, sheet))
}

fn put_nomination(edit db: State, subject_id: Str, reviewer_id: Str, status: Status) {
  db.nominations.put((2027, subject_id, reviewer_id), Nomination { status })
}

// Returns whether the rules let `user_id` make this edit to the sample. Only "hr" is an organizer.
fn is_allowed(user_id: Str, stage: Stage, make_edit: fn(edit State)) -> Bool {
  is_allowed_from(sample_state(stage), user_id, make_edit)
}

fn is_allowed_from(before: State, user_id: Str, make_edit: fn(edit State)) -> Bool {
  role = if user_id == "hr" { Role.staff } else { Role.member }
  var after = copy before, tx = saved_state.fake_tx(user_id, Moment.epoch(), role.rank())
  make_edit(edit after)
  saved_state.run_rules(before, after, edit tx)
  tx.broken_rule is none
}

fn may_edit_review(user_id: Str, stage: Stage, make_edit: fn(edit Review)) -> Bool {
  is_allowed(user_id, stage, db => {
    _ = db.reviews.update(2027, review => make_edit(edit review))
  })
}

test "only an organizer can set someone else's name" {
  expect is_allowed("ann", :rating, db => db.names.put("ann", "Ann"))
  expect not is_allowed("bo", :rating, db => db.names.put("ann", "Ann"))
  expect is_allowed("hr", :rating, db => db.names.put("ann", "Ann"))
}

test "only an organizer says who reports to whom" {
  moved = Profile { manager_id: "bo" }
  expect is_allowed("hr", :rating, db => db.profiles.put("ann", moved))
  expect not is_allowed(each("ann", "bo"), :rating, db => db.profiles.put("ann", moved))
}

test "only an organizer runs a review" {
  expect may_edit_review("hr", :rating, review => { review.stage = :closed })
  expect not may_edit_review("ann", :rating, review => { review.stage = :closed })
}

test "a review only moves forward" {
  expect not may_edit_review("hr", :closed, review => { review.stage = :rating })
  expect not may_edit_review("hr", :rating, review => { review.stage = :nominating })
  expect not may_edit_review("hr", :nominating, review => { review.stage = :closed })
  expect not is_allowed("hr", :closed, db => db.reviews.remove(2027))
}

test "a review begins with nominations" {
  for stage in Stage.all {
    next = Review { plan: sample_plan(), stage }
    expect is_allowed("hr", :closed, db => db.reviews.put(2028, next)) == (stage == :nominating)
  }
}

test "a closed review's plan never changes" {
  expect not may_edit_review("hr", :closed, review => { review.plan.threshold = :two })
  expect not may_edit_review("hr", :closed, review => { review.plan.ratings_due = march(29) })
}

test "the skills and the threshold are fixed once rating opens, but the dates aren't" {
  expect may_edit_review("hr", :nominating, review => { review.plan.threshold = :two })
  expect not may_edit_review("hr", :rating, review => { review.plan.threshold = :two })
  expect not may_edit_review("hr", :rating, review => {
    review.plan.skills = review.plan.skills.reversed()
  })

  expect may_edit_review("hr", :rating, review => { review.plan.ratings_due = march(29) })
}

test "only you can nominate your reviewers" {
  expect is_allowed("ann", :rating, db => put_nomination(edit db, "ann", "di", :pending))
  expect not is_allowed("ann", :rating, db => put_nomination(edit db, "ann", "ann", :pending))
  expect not is_allowed("ann", :rating, db => put_nomination(edit db, "ann", "di", :approved))
  expect not is_allowed(
    each("mia", "hr"),
    :rating,
    db => put_nomination(edit db, "ann", "di", :pending),
  )
  expect is_allowed("ann", :rating, db => db.nominations.remove((2027, "ann", "cy")))
  expect not is_allowed("cy", :rating, db => db.nominations.remove((2027, "ann", "cy")))
  expect not is_allowed("ann", :rating, db => db.nominations.remove((2027, "ann", "bo")))
}

test "nominations only change in an open review" {
  expect not is_allowed("ann", :closed, db => put_nomination(edit db, "ann", "di", :pending))
}

test "nobody has more than ten reviewers" {
  more = each(8, 9)
  expect (more == 8) == is_allowed("ann", :rating, db => {
    for number in 0..more { put_nomination(edit db, "ann", "extra{number}", :pending) }
  })
}

test "only your manager decides on your reviewers" {
  status: Status = each(:approved, :declined)
  expect is_allowed("mia", :rating, db => put_nomination(edit db, "ann", "cy", status))
  expect not is_allowed(
    each("ann", "cy", "hr"),
    :rating,
    db => put_nomination(edit db, "ann", "cy", status),
  )
}

test "an organizer decides for someone whose manager has left, but never for themselves" {
  var before = sample_state(:rating)
  before.profiles.put("mia", Profile { has_left: true })
  put_nomination(edit before, "hr", "cy", :pending)
  for (user_id, subject_id, may) in [
    ("hr", "ann", true), ("mia", "ann", false), ("bo", "ann", false), ("hr", "hr", false),
  ] {
    expect may == is_allowed_from(
      before,
      user_id,
      db => put_nomination(edit db, subject_id, "cy", :approved),
    )
  }
}

test "an organizer may decline a leaver's nomination, but not approve it" {
  var before = sample_state(:rating)
  before.profiles.put(each("ann", "cy"), Profile { manager_id: "mia", has_left: true })
  expect is_allowed_from(before, "hr", db => put_nomination(edit db, "ann", "cy", :declined))
  expect not is_allowed_from(before, "hr", db => put_nomination(edit db, "ann", "cy", :approved))
  expect not is_allowed_from(before, "bo", db => put_nomination(edit db, "ann", "cy", :declined))
}

test "an organizer may decline a name in the change that makes it the manager's, and no other" {
  for (reviewer_id, status, may) in [
    ("cy", Status.declined, true),
    ("cy", Status.approved, false),
    ("di", Status.declined, false),
  ] {
    var before = sample_state(:rating)
    put_nomination(edit before, "ann", "di", :pending)
    expect may == is_allowed_from(before, "hr", db => {
      db.profiles.put("ann", Profile { manager_id: "cy" })
      put_nomination(edit db, "ann", reviewer_id, status)
    })
  }

  var before = sample_state(:rating)
  put_nomination(edit before, "ann", "mia", :pending)
  expect not is_allowed_from(before, "hr", db => put_nomination(edit db, "ann", "mia", :declined))
}

test "your manager's name is never added, approved or put back to waiting" {
  expect not is_allowed("ann", :rating, db => put_nomination(edit db, "ann", "mia", :pending))
  expect is_allowed("mia", :rating, db => put_nomination(edit db, "mia", "ann", :pending))

  var before = sample_state(:rating)
  was = each(Status.all)
  put_nomination(edit before, "ann", "mia", was)
  for now in Status.all.filter(it => it != was) {
    expect is_allowed_from(before, "mia", db => put_nomination(edit db, "ann", "mia", now))
      == (now == :declined)
  }
}

test "only a manager or an organizer sets a limit" {
  expect is_allowed(each("mia", "hr"), :rating, db => db.limits.put((2027, "ann"), 9))
  expect not is_allowed(each("ann", "bo"), :rating, db => db.limits.put((2027, "ann"), 9))
}

test "nobody has more forms than their limit" {
  expect is_allowed("hr", :rating, db => db.limits.put((2027, "bo"), 1))
  expect not is_allowed("hr", :rating, db => db.limits.put((2027, "bo"), 0))
  expect not may_edit_review("hr", :rating, review => { review.plan.usual_limit = 0 })
  expect not is_allowed("mia", :rating, db => put_nomination(edit db, "ann", "zed", :approved))
}

test "a limit of one's own can't be removed if the usual one is too low" {
  var before = sample_state(:rating)
  before.limits.put((2027, "bo"), 3)
  put_nomination(edit before, "cy", "bo", :approved)
  expect is_allowed_from(before, "hr", db => db.limits.remove((2027, "bo")))
  put_nomination(edit before, "di", "bo", :approved)
  expect not is_allowed_from(before, "hr", db => db.limits.remove((2027, "bo")))
}

test "you can't give your form to another owner, or put one in another's place" {
  sheet = Sheet { ratings: List.filled(3, Rating.always) }
  expect not is_allowed(
    "bo",
    :rating,
    db => db.sheets.put((2027, "ann", "bo"), Private("ann", sheet)),
  )
  expect not is_allowed(
    "ann",
    :rating,
    db => db.sheets.put((2027, "ann", "bo"), Private("ann", sheet)),
  )
}

test "only you fill in your forms, and only while rating is open" {
  expect is_allowed("bo", :rating, db => put_sheet(edit db, each("ann", "bo"), "bo", :always))
  expect not is_allowed("cy", :rating, db => put_sheet(edit db, "ann", "cy", :always))
  expect not is_allowed("bo", :rating, db => db.sheets.remove((2027, "ann", "bo")))
  for (user_id, stage) in [
    ("hr", Stage.rating),
    ("ann", :rating),
    ("bo", :nominating),
    ("bo", :closed),
  ] {
    expect not is_allowed(user_id, stage, db => put_sheet(edit db, "ann", "bo", :always))
  }
}

test "a form that's filled in isn't taken away" {
  expect not is_allowed("mia", :rating, db => put_nomination(edit db, "ann", "bo", :declined))
}

test "only you can share your report" {
  expect is_allowed("ann", :closed, db => db.shares.put((2027, "ann"), "mia"))
  expect not is_allowed(each("mia", "hr"), :closed, db => db.shares.put((2027, "ann"), "mia"))
}

test "a report is only shared with your manager, and only once its review has closed" {
  for reader_id in ["ann", "bo", "hr"] {
    expect not is_allowed("ann", :closed, db => db.shares.put((2027, "ann"), reader_id))
  }

  for stage in [Stage.nominating, :rating] {
    expect not is_allowed("ann", stage, db => db.shares.put((2027, "ann"), "mia"))
  }

  expect not is_allowed("ann", :closed, db => db.shares.put((2028, "ann"), "mia"))
  expect not is_allowed("bo", :closed, db => db.shares.put((2027, "bo"), "mia"))
}

test "someone else can only remove a share of yours that has ended" {
  var before = sample_state(:closed)
  before.shares.put((2027, "ann"), "mia")
  expect not is_allowed_from(before, "hr", db => db.shares.remove((2027, "ann")))
  before.profiles.put("ann", Profile { manager_id: "hr" })
  expect is_allowed_from(before, "hr", db => db.shares.remove((2027, "ann")))
  expect not is_allowed_from(before, "hr", db => db.shares.put((2027, "ann"), "hr"))
}
