// How far people have got with the open review. This counts forms, and never looks inside one.
import server/backend { Staff, User }
import server/private_rows
import ../share/reviewers { lacks_forms }
import ./access
import ./account
import ./facts
import ./limits { Load }
import ./profiles { Colleague }
import ./state { State }

pub data Progress {
  person: Colleague,
  manager_name: Text?,

  // Their reviewers, of whom `answered` have filled in a form about them.
  approved: Int,
  pending: Int,
  answered: Int,

  // Their own work. `done` and `due` include the form about themselves.
  load: Load,
  done: Int,
  due: Int,
  has_own_form: Bool,  // Whether they've filled that one in.
}

// The row is right about the forms that were filled in about its person.
spec fn is_right(db: State, year: Int, shown: Progress) -> Bool {
  id = shown.person.id
  shown.has_own_form == (db.sheets.row((year, id, id)) is not none)
    and shown.answered == facts.colleagues_sheets(db, year, id).size
}

pub fn progress_of(db: State, year: Int, id: Str) -> Progress {
  claim result.person.id == id and is_right(db, year, result)

  nominated = db.nominations.all().under((year, id)).to_list()
  subjects = db.subjects_of(year, id)
  Progress {
    person: profiles.colleague(db, id),
    manager_name: db.manager_of(id).map(manager_id => account.name_of(db, manager_id)),
    approved: nominated.count(((_, nomination)) => nomination.status == :approved),
    pending: nominated.count(((_, nomination)) => nomination.status == :pending),
    answered: access.forms_about(db, year, id).count(pairing => pairing.2 != id),
    load: limits.load_of(db, year, id),
    done: subjects.count(subject_id => db.sheets.has((year, subject_id, id))),
    due: subjects.size,
    has_own_form: db.sheets.has((year, id, id)),
  }
}

spec fn are_right(db: State, rows: [Progress]) -> Bool {
  every shown in rows {
    any year: Int { facts.is_open(db, year) and is_right(db, year, shown) }
  }
}

export query team(user: User, db: State) -> List<Progress> {
  claim never uses private_rows.read_as
  claim if succeeds { are_right(db, result) }

  year = access.open_year(db) else return []
  access.team(db, user).map(id => progress_of(db, year, id))
}

export query everyone(_: Staff, db: State) -> List<Progress> {
  claim never uses private_rows.read_as
  claim if succeeds { are_right(db, result) }

  // Everyone who works here is listed once, and nobody else is.
  claim if succeeds and any open_year: Int { facts.is_open(db, open_year) } {
    result.all_distinct(it => it.person.id) and every id: Text {
      result.any(it => it.person.id == id) == facts.works_here(db, id)
    }
  }

  year = access.open_year(db) else return []
  access.employees(db).map(id => progress_of(db, year, id))
}

// ## The warning before a close
// It counts the rows that `lacks_forms` picks. Nothing calls these, and each is proved for all of
// its arguments.

pub proof fn warning_goes_by_missing_forms(db: State, year: Int, id: Text) {
  spec shown = progress_of(db, year, id)
  claim lacks_forms(shown.has_own_form, shown.answered)
    == (db.sheets.row((year, id, id)) is none or facts.colleagues_sheets(db, year, id).size < 3)
}

// If the review closes with the same forms, nobody who was counted has a compared skill.
pub proof fn warning_is_no_false_alarm(db: State, closed: State, year: Int, user: User) {
  require identical(closed.sheets, db.sheets)

  claim if progress_of(db, year, user.id) returns shown
      and lacks_forms(shown.has_own_form, shown.answered)
      and access.comparisons(closed, user, year, user.id) returns lines {
    every line in lines { line.1.finding is :too_few_raters | :not_self_rated }
  }
}
