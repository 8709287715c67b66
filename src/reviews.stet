// A year's review, which an organizer plans and takes through its stages.
import calls { Edit, Seen }
import time
import unicode
import server/backend { Now, Staff, Tx, User }
import ../share/plan { Plan, Stage }
import ./access
import ./limits
import ./reminders
import ./state { State }

pub data Review { year: Int, stage: Stage, plan: Plan }

fn shown(year: Int, saved: state.Review) -> Review {
  Review { year, stage: saved.stage, plan: saved.plan }
}

// The review that's open, or else the last one to close.
export query latest(_: User, db: State) -> Review? {
  year = try access.latest_year(db)
  shown(year, access.review(db, year))
}

// A review that's held in January may be named for the year that has just ended.
fn startable_years(db: State, now: Moment) -> List<Int> {
  this_year: Int = time.date(now).year
  newest = access.latest_year(db) else 0
  [this_year, this_year - 1].filter(year => year > newest)
}

export query years_to_start(_: Staff, now: Now, db: State) -> List<Int> {
  if access.open_year(db) is none { startable_years(db, now) } else { [] }
}

export mutation start(_: Staff, now: Now, edit db: State, edit tx: Tx, year: Int, plan: Plan) {
  if access.open_year(db) is some(open_year) {
    fail calls.invalid("The {open_year} review is still open. Close it before you start another.")
  }

  if not startable_years(db, now).has(year) {
    fail calls.invalid("A new review has to be for this year or last, and follow the latest one.")
  }

  check_plan(plan)
  check_not_past(plan.nominations_due, now, "nominations_due")
  db.reviews.insert(year, state.Review { plan })
  reminders.queue_all(db, edit tx)
}

export query to_edit(_: Staff, db: State, year: Int) -> Review {
  shown(year, access.open_review(db, year))
}

export mutation change_plan(
  _: Staff,
  now: Now,
  edit db: State,
  year: Int,
  change: Edit<Plan>,
) -> Plan {
  saved = access.open_review(db, year)
  plan = change.over(saved.plan)
  asks_the_same = plan.skills == saved.plan.skills and plan.threshold == saved.plan.threshold
  if saved.stage == :rating and not asks_the_same {
    fail calls.invalid("Rating has opened, so the skills and the threshold can't change.")
  }

  check_plan(plan)
  if plan.nominations_due != saved.plan.nominations_due {
    check_not_past(plan.nominations_due, now, "nominations_due")
  }

  if plan.ratings_due != saved.plan.ratings_due {
    check_not_past(plan.ratings_due, now, "ratings_due")
  }

  db.reviews.put(year, state.Review { ..saved, plan })
  limits.check_all_within_limits(db, year)
  plan
}

// This fixes the skills and the threshold, so they have to be the ones that the organizer saw.
export mutation open_rating(_: Staff, edit db: State, edit tx: Tx, seen: Seen<Review>) {
  year = seen.value.year
  saved = access.open_review(db, year)
  if saved.stage == :rating { fail calls.invalid("Rating is already open.") }
  seen.check_unchanged(shown(year, saved))
  db.reviews.put(year, state.Review { ..saved, stage: :rating })
  reminders.queue_all(db, edit tx)
}

export mutation close(_: Staff, edit db: State, edit tx: Tx, seen: Seen<Review>) {
  year = seen.value.year
  saved = access.review_being_rated(db, year)
  seen.check_unchanged(shown(year, saved))
  db.reviews.put(year, state.Review { ..saved, stage: :closed })
  reminders.queue_all(db, edit tx)
}

fn check_plan(plan: Plan) {
  if plan.ratings_due < plan.nominations_due {
    fail calls.invalid("Forms can't be due before nominations are.", field: "ratings_due")
  }

  names = Set.of(plan.skills.map(skill => unicode.name_key(skill.name)))
  ids = Set.of(plan.skills.map(skill => skill.id))
  if min(names.size, ids.size) < plan.skills.size { fail calls.invalid("A skill is listed twice.") }
}

// A day is only past once it has ended in every time zone.
fn check_not_past(day: time.Date, now: Moment, field: Str) {
  if day < time.date(now - 12h) {
    fail calls.invalid("That day has already passed.", field: field)
  }
}
