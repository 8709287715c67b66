// How far people have got with the open review. This counts forms, and never looks inside one.
import server/backend { Staff, User }
import ./access
import ./account
import ./limits { Load }
import ./profiles { Colleague }
import ./state { State }

pub data Progress {
  person: Colleague,
  manager_name: Text?,

  // Their reviewers, of whom `answered` have filled in a form about them.
  approved: Int,
  pending: Int,
  answered: Int,

  // Their own work. `done` and `due` include the form about themselves.
  load: Load,
  done: Int,
  due: Int,
  has_own_form: Bool,  // Whether they've filled that one in.
}

pub fn progress_of(db: State, year: Int, id: Str) -> Progress {
  nominated = db.nominations.all().under((year, id)).to_list()
  subjects = db.subjects_of(year, id)
  Progress {
    person: profiles.colleague(db, id),
    manager_name: db.manager_of(id).map(manager_id => account.name_of(db, manager_id)),
    approved: nominated.count(((_, nomination)) => nomination.status == :approved),
    pending: nominated.count(((_, nomination)) => nomination.status == :pending),
    answered: nominated.count(((pairing, _)) => db.sheets.has(pairing)),
    load: limits.load_of(db, year, id),
    done: subjects.count(subject_id => db.sheets.has((year, subject_id, id))),
    due: subjects.size,
    has_own_form: db.sheets.has((year, id, id)),
  }
}

export query team(user: User, db: State) -> List<Progress> {
  year = access.open_year(db) else return []
  access.team(db, user).map(id => progress_of(db, year, id))
}

export query everyone(_: Staff, db: State) -> List<Progress> {
  year = access.open_year(db) else return []
  access.employees(db).map(id => progress_of(db, year, id))
}
