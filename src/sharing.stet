// An employee's choice to show a report to their manager.
import calls
import server/backend { User }
import ./access
import ./facts
import ./profiles { Colleague }
import ./state { State }

// `was_reviewer` goes by the approval alone, so it says nothing of what the manager rated.
pub data Sharing { manager: Colleague, is_shared: Bool, was_reviewer: Bool }

// This is none if the user has no manager.
export query status(user: User, db: State, year: Int) -> Sharing? {
  // So "Only you can see this" is true whenever the page says it.
  claim succeeds and every id: Text {
    facts.is_shared_with(db, id, year, user.id)
      == (result is some(shown) and shown.is_shared and shown.manager.id == id)
  }

  claim succeeds and every id: Text {
    (facts.manages(db, id, user.id)
        and db.nominations.row((year, user.id, id))?.status == :approved)
      == (result is some(shown) and shown.was_reviewer and shown.manager.id == id)
  }

  manager_id = try db.manager_of(user.id)
  Sharing {
    manager: profiles.colleague(db, manager_id),
    is_shared: db.shares.get((year, user.id)) == manager_id,
    was_reviewer: db.nominations.get((year, user.id, manager_id))?.status == :approved,
  }
}

// The manager is named, so an organizer can't get at a report by changing who its owner reports to.
export mutation start(user: User, edit db: State, year: Int, manager_id: Text) {
  claim succeeds
    == ((old db).reviews.row(year)?.stage == :closed and facts.manages(old db, manager_id, user.id))
  claim if succeeds { facts.may_read_report(db, manager_id, year, user.id) }

  _ = access.closed_review(db, year)
  if db.manager_of(user.id) != manager_id {
    fail calls.invalid("You can only share a report with your current manager.")
  }

  db.shares.put((year, user.id), manager_id)
}

export mutation stop(user: User, edit db: State, year: Int) {
  claim every id: Text {
    id == user.id or not facts.may_read_report(db, id, year, user.id)
  }

  db.shares.remove((year, user.id))
}

// A share ends when the person that it names stops being its owner's manager.
spec fn current_reader(db: State, key: (Int, Text)) -> Text? {
  reader_id = try db.shares.row(key)
  if facts.manages(db, reader_id, key.1) { reader_id } else { none }
}

pub fn remove_ended(edit db: State) {
  claim identical(db, State { ..old db, shares: db.shares })
  claim every key: (Int, Text) { db.shares.row(key) == current_reader(old db, key) }

  keys = db.shares.keys_in(:all)
  for done, key in keys {
    invariant every other: (Int, Text) {
      db.shares.row(other)
        == if keys[..done].has(other) {
          current_reader(old db, other)
        } else {
          (old db).shares.row(other)
        }
    }

    if db.shares.get(key) != db.manager_of(key.1) { db.shares.remove(key) }
  }
}
