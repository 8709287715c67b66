// How many forms each reviewer has, and may have.
import calls { Edit }
import server/backend { User }
import ../share/plan { Limit }
import ./access
import ./account
import ./facts
import ./state { State }

// `waiting` counts the nominations of them that nobody has decided on yet.
pub data Load { forms: Int, limit: Limit, waiting: Int }

pub fn load_of(db: State, year: Int, id: Str) -> Load {
  claim result.limit == facts.limit(db, year, id)
  claim if facts.is_everyone_within_limit(db) { result.forms == facts.form_count(db, year, id) }

  Load {
    forms: db.form_count(year, id),
    limit: db.limit_of(year, id),
    waiting: db.nominations.count_by(it => it.waiting, (year, id)),
  }
}

pub fn check_has_room(db: State, year: Int, id: Str) {
  claim succeeds == (facts.form_count(db, year, id) + 1 <= facts.limit(db, year, id))

  limit = db.limit_of(year, id)
  if db.form_count(year, id) >= limit {
    name = account.name_of(db, id)
    fail calls.invalid("{name} has reached their limit of {limit.with_noun("form", "forms")}.")
  }
}

fn check_within_limit(db: State, year: Int, id: Str) {
  forms = db.form_count(year, id)
  if forms > db.limit_of(year, id) {
    name = account.name_of(db, id)
    fail calls.invalid(
      "{name} already has {forms.with_noun("form", "forms")}, so that limit is too low."
    )
  }
}

// For after the usual limit has changed.
pub fn check_all_within_limits(db: State, year: Int) {
  for (_, _, reviewer_id) in db.nominations.all().under(year).keys() {
    check_within_limit(db, year, reviewer_id)
  }
}

export mutation set(user: User, edit db: State, year: Int, id: Text, change: Edit<Limit>) -> Limit {
  access.check_may_set_limit(db, user, id)
  _ = access.open_review(db, year)
  limit = change.over(db.limit_of(year, id))

  // Saving the form as it was mustn't stop them from following the usual limit.
  if limit == db.limit_of(year, id) { return limit }

  db.limits.put((year, id), limit)
  check_within_limit(db, year, id)
  limit
}
