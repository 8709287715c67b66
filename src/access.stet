// Who may see and do what. Queries and mutations get their rows from these functions, and don't
// test the user themselves.
import calls
import ./state { Review, State }

// ## Reviews
// Everyone who is signed in may read a review's plan.

pub fn review(db: State, year: Int) -> Review {
  db.reviews.get(year) else fail calls.not_found("There's no review for that year.")
}

pub fn latest_year(db: State) -> Int? { db.reviews.all().keys().last() }
