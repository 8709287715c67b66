// What the saved rows mean, for claims to be written in. These read the rows alone, and use none of
// the indexes or helpers that the server does, so that a slip in one of those can't change a claim.
import server/backend { User }
import server/private_rows
import ../share/scale { Score }
import ./pooling { Comparison }
import ./roles { Role }
import ./state { Nomination, Pairing, Sheet, State }

// ## People

// A manager who has left manages nobody.
pub spec fn manages(db: State, manager_id: Text, id: Text) -> Bool {
  db.profiles.row(id)?.manager_id == manager_id and db.profiles.row(manager_id)?.has_left != true
}

pub spec fn works_here(db: State, id: Text) -> Bool {
  db.names.row(id) is not none and db.profiles.row(id)?.has_left != true
}

// An organizer stands in for anyone else whom nobody manages.
pub spec fn approves_for(db: State, user: User, id: Text) -> Bool {
  if id == user.id { return false }
  if db.profiles.row(id)?.manager_id is some(manager_id) and manages(db, manager_id, id) {
    return manager_id == user.id
  }

  user.role >= Role.staff.rank()
}

// ## Reviews

pub spec fn is_open(db: State, year: Int) -> Bool {
  db.reviews.row(year)?.stage is some(:nominating | :rating)
}

pub spec fn has_one_open_review_at_most(db: State) -> Bool {
  every year: Int {
    every other: Int {
      if is_open(db, year) and is_open(db, other) { year == other }
    }
  }
}

// ## Nominations

// A form is an approved nomination.
pub spec fn forms_of(db: State, year: Int, reviewer_id: Text) -> SpecMap<Pairing, Nomination> {
  db.nominations.contents()
    .filter((it, row) => it.0 == year and it.2 == reviewer_id and row.status == :approved)
}

pub spec fn form_count(db: State, year: Int, id: Text) -> Int { forms_of(db, year, id).size() }

pub spec fn reviewers_of(db: State, year: Int, subject_id: Text) -> SpecMap<Pairing, Nomination> {
  db.nominations.contents()
    .filter((it, row) => it.0 == year and it.1 == subject_id and row.status != :declined)
}

pub spec fn reviewer_count(db: State, year: Int, id: Text) -> Int {
  reviewers_of(db, year, id).size()
}

pub spec fn limit(db: State, year: Int, reviewer_id: Text) -> Int {
  if db.limits.row((year, reviewer_id)) is some(own) { return own }
  if db.reviews.row(year) is some(review) { review.plan.usual_limit } else { 0 }
}

pub spec fn is_everyone_within_limit(db: State) -> Bool {
  every year: Int {
    every id: Text { form_count(db, year, id) <= limit(db, year, id) }
  }
}

pub spec fn has_nobody_over_ten_reviewers(db: State) -> Bool {
  every year: Int {
    every id: Text { reviewer_count(db, year, id) <= 10 }
  }
}

// A name that's waiting, or a form that's still blank, whose reviewer is its subject's manager.
// That includes a manager who has left, since they may come back.
spec fn asks_own_manager(db: State, pairing: Pairing) -> Bool {
  db.profiles.row(pairing.1)?.manager_id == pairing.2
    and db.nominations.row(pairing)?.status is some(:pending | :approved)
    and db.sheets.row(pairing) is none
}

// If a change to an open review leaves a manager asked to review their own team, then it found them
// just so. An earlier release may have saved such a name.
pub spec fn asks_no_manager_anew(before: State, after: State) -> Bool {
  every pairing: Pairing {
    if is_open(before, pairing.0) and asks_own_manager(after, pairing) {
      asks_own_manager(before, pairing)
        and after.nominations.row(pairing) == before.nominations.row(pairing)
    }
  }
}

spec fn leaves(before: State, after: State, id: Text) -> Bool {
  before.profiles.row(id)?.has_left != true and after.profiles.row(id)?.has_left == true
}

// A name in an open review that has no filled form, if one of its two people leaves in this change,
// or its reviewer is made its subject's manager.
pub spec fn loses_place(before: State, after: State, pairing: Pairing) -> Bool {
  (year, subject_id, reviewer_id) = pairing
  is_new_manager = before.profiles.row(subject_id)?.manager_id != reviewer_id
    and after.profiles.row(subject_id)?.manager_id == reviewer_id
  is_open(before, year)
    and before.nominations.row(pairing)?.status is some(:pending | :approved)
    and before.sheets.row(pairing) is none
    and (is_new_manager or leaves(before, after, subject_id) or leaves(before, after, reviewer_id))
}

// ## Ratings

// This is none if the form hasn't been filled in.
pub spec fn sheet(db: State, pairing: Pairing) -> Sheet? {
  stored = try db.sheets.row(pairing)
  stored.read(private_rows.read_as(stored.owner))
}

// This is also none if the skill was skipped.
pub spec fn score(form: Sheet?, skill: Int) -> Score? { form?.ratings.get(skill)?.score }

// The forms that were filled in about someone in one year. `entries` lists each row once.
pub spec fn forms_about(db: State, year: Int, subject_id: Text) -> [Pairing] {
  db.sheets.entries().map(entry => entry.0).filter(it => it.0 == year and it.1 == subject_id)
}

pub spec fn colleagues_sheets(db: State, year: Int, subject_id: Text) -> [Sheet?] {
  forms_about(db, year, subject_id).filter(it => it.2 != subject_id).map(it => sheet(db, it))
}

pub spec fn scores_in(forms: [Sheet?], skill: Int) -> [Score] {
  forms.filter_map(form => score(form, skill))
}

// Every saved form is its reviewer's, is about themselves or someone they're approved for, and has
// one rating for each skill of a review whose skills are fixed.
pub spec fn forms_are_valid(db: State) -> Bool {
  every pairing: Pairing {
    if db.sheets.row(pairing) is some(stored) {
      stored.owner == pairing.2
        and (pairing.1 == pairing.2 or db.nominations.row(pairing)?.status == :approved)
        and db.reviews.row(pairing.0) is some(review)
        and review.stage != :nominating
        and sheet(db, pairing)?.ratings.size == review.plan.skills.size
    }
  }
}

// ## Reports

pub spec fn is_shared_with(db: State, reader_id: Text, year: Int, subject_id: Text) -> Bool {
  db.shares.row((year, subject_id)) == reader_id and manages(db, reader_id, subject_id)
}

pub spec fn may_read_report(db: State, reader_id: Text, year: Int, subject_id: Text) -> Bool {
  db.reviews.row(year)?.stage == :closed
    and (reader_id == subject_id or is_shared_with(db, reader_id, year, subject_id))
}

// If a change lets someone into a report, then it was made by that report's subject.
pub spec fn only_subject_adds_readers(before: State, after: State, user_id: Text) -> Bool {
  every report: (Int, Text) {
    every reader_id: Text {
      (year, subject_id) = report
      if is_shared_with(after, reader_id, year, subject_id) {
        subject_id == user_id or is_shared_with(before, reader_id, year, subject_id)
      }
    }
  }
}

// What a report has to say about one skill. pooling.stet has its own claims about these two calls.
pub spec fn comparison(
  db: State,
  reader_id: Text,
  year: Int,
  subject_id: Text,
  skill: Int,
) -> Comparison? {
  threshold = try db.reviews.row(year)?.plan.threshold
  own = score(sheet(db, (year, subject_id, subject_id)), skill)
  scores = scores_in(colleagues_sheets(db, year, subject_id), skill)
  if reader_id != subject_id
      and score(sheet(db, (year, subject_id, reader_id)), skill) is not none {
    pooling.compare_for_rater(own, scores, threshold)
  } else {
    pooling.compare(own, scores, threshold)
  }
}
