// The forms on which people rate themselves and the colleagues that they were approved for.
//
// A form is one reviewer's, about one person, in one year. It has a type for each use:
// - `Assignment` is its row in the reviewer's list: whom it's about, and whether it's filled in.
// - `Answers` is what the page edits and sends back, which may have blanks.
// - `Form` is all that its screen needs: the assignment, the answers and the review's questions.
// - `Sheet`, in state.stet, is what's saved. It has no blanks, and is private to its reviewer.
//
// Until it's filled in, all that's saved of a form about a colleague is the approved `Nomination`.
import calls { Edit }
import server/backend { User }
import server/private_rows { Private }
import ../share/plan { Skill, Stage }
import ../share/scale { Rating }
import ./access
import ./facts
import ./profiles { Colleague }
import ./state { Sheet, State }

pub data Assignment { subject: Colleague, is_own: Bool, is_done: Bool }

// One for each skill, which is none until the form has been filled in.
pub data Answers { ratings: List<Rating?> }

pub data Form { assignment: Assignment, stage: Stage, skills: List<Skill>, answers: Answers }

fn assignment(db: State, user: User, year: Int, subject_id: Str) -> Assignment {
  Assignment {
    subject: profiles.colleague(db, subject_id),
    is_own: subject_id == user.id,
    is_done: db.sheets.has((year, subject_id, user.id)),
  }
}

fn saved_answers(db: State, user: User, year: Int, subject_id: Str) -> Answers {
  match access.own_sheet(db, user, year, subject_id) {
    some(sheet) => Answers { ratings: sheet.ratings.map(rating => some(rating)) }
    none => Answers { ratings: access.review(db, year).plan.skills.map(_ => none) }
  }
}

// The user's forms in the latest review, beginning with their own.
export query mine(user: User, db: State) -> List<Assignment> {
  year = access.latest_year(db) else return []
  db.subjects_of(year, user.id).map(subject_id => assignment(db, user, year, subject_id))
}

export query one(user: User, db: State, year: Int, subject_id: Text) -> Form {
  // Any rating that it shows is the user's own.
  spec pairing = (year, subject_id, user.id)
  claim if succeeds {
    if db.sheets.row(pairing)?.owner == user.id and facts.sheet(db, pairing) is some(sheet) {
      result.answers.ratings == sheet.ratings.map(rating => some(rating))
    } else {
      every rating in result.answers.ratings { rating is none }
    }
  }

  // Ratings are saved by position, so any other order would file them under the wrong skills.
  claim if succeeds {
    result.assignment.subject.id == subject_id
      and db.reviews.row(year)?.plan.skills == result.skills
  }

  access.check_has_form(db, user, year, subject_id)
  review = access.review(db, year)
  Form {
    assignment: assignment(db, user, year, subject_id),
    stage: review.stage,
    skills: review.plan.skills,
    answers: saved_answers(db, user, year, subject_id),
  }
}

export mutation save(
  user: User,
  edit db: State,
  year: Int,
  subject_id: Text,
  change: Edit<Answers>,
) -> Answers {
  // What's saved is what was typed, skill by skill.
  claim if succeeds {
    facts.sheet(db, (year, subject_id, user.id)) is some(saved)
      and saved.ratings.map(rating => some(rating)) == result.ratings
  }

  claim if succeeds {
    result == change.over(saved_answers(old db, user, year, subject_id))
  }

  // The ratings go in no other row.
  claim identical(db, State { ..old db, sheets: db.sheets })
  claim db.sheets.differs_only_at((old db).sheets, (year, subject_id, user.id))

  access.check_has_form(db, user, year, subject_id)
  skills = access.review_being_rated(db, year).plan.skills
  answers = change.over(saved_answers(db, user, year, subject_id))
  if answers.ratings.size != skills.size or answers.ratings.has(none) {
    fail calls.invalid("Rate each skill, or skip it if you haven't observed it.")
  }

  sheet = Sheet { ratings: answers.ratings.filter_map(rating => rating) }
  db.sheets.put((year, subject_id, user.id), Private(user.id, sheet))
  answers
}
