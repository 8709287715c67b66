// The report that each employee gets once a review has closed.
import server/backend { User }
import ../share/plan { Skill, Threshold }
import ./access
import ./facts
import ./pooling { Comparison }
import ./profiles { Colleague }
import ./state { State }

pub data Line { skill: Skill, comparison: Comparison }

pub data Report {
  year: Int,
  subject: Colleague,
  is_own: Bool,
  threshold: Threshold,
  lines: List<Line>,
}

// The reader may read it, its figures are those of the person and the year that it names, and the
// threshold that it states is the one that they were judged by.
spec fn is_right(db: State, reader_id: Text, shown: Report) -> Bool {
  (year, subject_id) = (shown.year, shown.subject.id)
  asked = db.reviews.row(year)?.plan else return false
  facts.may_read_report(db, reader_id, year, subject_id)
    and shown.threshold == asked.threshold
    and shown.lines.map(line => line.skill) == asked.skills
    and every i in 0..shown.lines.size {
      facts.comparison(db, reader_id, year, subject_id, i) == shown.lines[i].comparison
    }
}

fn report(db: State, user: User, year: Int, subject_id: Str) -> Report {
  claim succeeds == facts.may_read_report(db, user.id, year, subject_id)
  claim if succeeds {
    result.year == year and result.subject.id == subject_id and is_right(db, user.id, result)
  }

  comparisons = access.comparisons(db, user, year, subject_id)
  Report {
    year,
    subject: profiles.colleague(db, subject_id),
    is_own: subject_id == user.id,
    threshold: access.review(db, year).plan.threshold,
    lines: comparisons.map(((skill, comparison)) => Line { skill, comparison }),
  }
}

export query one(user: User, db: State, year: Int, subject_id: Text) -> Report {
  claim succeeds == facts.may_read_report(db, user.id, year, subject_id)
  claim if succeeds {
    result.year == year and result.subject.id == subject_id and is_right(db, user.id, result)
  }

  report(db, user, year, subject_id)
}

fn took_part(db: State, year: Int, id: Str) -> Bool {
  db.reviewer_count(year, id) > 0 or db.sheets.has((year, id, id))
}

// The newest comes first. A newcomer isn't shown an empty one for each year before they joined.
export query mine(user: User, db: State) -> List<Report> {
  claim if succeeds {
    every shown in result { shown.subject.id == user.id and is_right(db, user.id, shown) }
  }

  access.closed_years(db)
    .reversed()
    .filter(year => year == access.latest_year(db) or took_part(db, year, user.id))
    .map(year => report(db, user, year, user.id))
}

export query shared_with_me(user: User, db: State) -> List<Report> {
  claim if succeeds {
    every shown in result { is_right(db, user.id, shown) }
  }

  db.shares.all()
    .reversed()
    .keys()
    .filter(((year, subject_id)) => access.is_shared_with(db, user, year, subject_id))
    .map(((year, subject_id)) => report(db, user, year, subject_id))
}
