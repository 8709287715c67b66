// Why it's enough for a rule to count only the people whom a change touches.
import ./facts
import ./state { Pairing, State }

spec fn is_approved(db: State, pairing: Pairing) -> Bool {
  db.nominations.row(pairing)?.status == :approved
}

spec fn is_chosen(db: State, pairing: Pairing) -> Bool {
  db.nominations.row(pairing)?.status is some(:pending | :approved)
}

spec fn fits(db: State, year: Int, id: Text) -> Bool {
  facts.form_count(db, year, id) <= facts.limit(db, year, id)
}

// Whoever has gained a form fits, and so does whoever has a form and a lower limit than before.
spec fn those_touched_fit(before: State, after: State) -> Bool {
  every it: Pairing {
    is_lower = facts.limit(after, it.0, it.2) < facts.limit(before, it.0, it.2)
    if is_approved(after, it) and (is_lower or not is_approved(before, it)) {
      fits(after, it.0, it.2)
    }
  }
}

pub proof fn everyone_stays_within_limit(before: State, after: State) {
  claim if facts.is_everyone_within_limit(before) and those_touched_fit(before, after) {
    facts.is_everyone_within_limit(after)
  }

  if facts.is_everyone_within_limit(before) and those_touched_fit(before, after) {
    prove every year: Int {
      every id: Text { fits(after, year, id) }
    } by {
      stays_within_limit(before, after, year, id)
    }
  }
}

proof fn stays_within_limit(before: State, after: State, year: Int, id: Text) {
  require fits(before, year, id) and those_touched_fit(before, after)
  claim fits(after, year, id)

  spec had = facts.forms_of(before, year, id).keys()
  spec has = facts.forms_of(after, year, id).keys()

  // If they didn't fit they weren't touched, so every form that they have is one that they had.
  if not fits(after, year, id) { pigeonhole(has, it => it, had) }
}

spec fn those_touched_have_ten_at_most(before: State, after: State) -> Bool {
  every it: Pairing {
    if is_chosen(after, it) and not is_chosen(before, it) {
      facts.reviewer_count(after, it.0, it.1) <= 10
    }
  }
}

pub proof fn everyone_stays_within_ten(before: State, after: State) {
  claim if facts.has_nobody_over_ten_reviewers(before)
      and those_touched_have_ten_at_most(before, after) {
    facts.has_nobody_over_ten_reviewers(after)
  }

  if facts.has_nobody_over_ten_reviewers(before) and those_touched_have_ten_at_most(before, after) {
    prove every year: Int {
      every id: Text { facts.reviewer_count(after, year, id) <= 10 }
    } by {
      stays_within_ten(before, after, year, id)
    }
  }
}

proof fn stays_within_ten(before: State, after: State, year: Int, id: Text) {
  require facts.reviewer_count(before, year, id) <= 10
    and those_touched_have_ten_at_most(before, after)
  claim facts.reviewer_count(after, year, id) <= 10

  spec had = facts.reviewers_of(before, year, id).keys()
  spec has = facts.reviewers_of(after, year, id).keys()
  if has.size > 10 { pigeonhole(has, it => it, had) }
}

pub proof fn one_row_adds_one_at_most(before: State, after: State, edited: Pairing) {
  require every it: Pairing {
    it == edited or after.nominations.row(it) == before.nominations.row(it)
  }

  claim facts.form_count(after, edited.0, edited.2)
    <= facts.form_count(before, edited.0, edited.2) + 1
  claim facts.reviewer_count(after, edited.0, edited.1)
    <= facts.reviewer_count(before, edited.0, edited.1) + 1

  spec forms = facts.forms_of(before, edited.0, edited.2).keys() + [edited]
  pigeonhole(facts.forms_of(after, edited.0, edited.2).keys(), it => it, forms)
  spec reviewers = facts.reviewers_of(before, edited.0, edited.1).keys() + [edited]
  pigeonhole(facts.reviewers_of(after, edited.0, edited.1).keys(), it => it, reviewers)
}
