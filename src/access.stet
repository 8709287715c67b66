// Who may see and do what. Queries and mutations get their rows from these functions, and don't
// test the user themselves.
import calls
import ./account
import ./state { Profile, Review, State }

// ## People

pub fn profile(db: State, id: Str) -> Profile {
  if not db.names.has(id) { fail calls.not_found("There's no such person here.") }
  db.profile(id)
}

pub fn check_works_here(db: State, id: Str) {
  if profile(db, id).has_left { fail calls.invalid("{account.name_of(db, id)} has left.") }
}

// ## Reviews
// Everyone who is signed in may read a review's plan.

pub fn review(db: State, year: Int) -> Review {
  db.reviews.get(year) else fail calls.not_found("There's no review for that year.")
}

pub fn latest_year(db: State) -> Int? { db.reviews.all().keys().last() }

pub fn open_year(db: State) -> Int? { db.reviews.find(it => it.open, 0)?.0 }

pub fn open_review(db: State, year: Int) -> Review {
  found = review(db, year)
  if found.stage == :closed { fail calls.forbidden("That review has closed.") }
  found
}

pub fn review_being_rated(db: State, year: Int) -> Review {
  found = open_review(db, year)
  if found.stage == :nominating { fail calls.forbidden("Rating hasn't opened yet.") }
  found
}
