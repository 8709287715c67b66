// Who people are at work, and whom they report to.
import calls { Edit }
import server/backend { Staff }
import ./access
import ./account
import ./facts
import ./sharing
import ./state { JobTitle, Nomination, Pairing, Profile, State, UserName }

// What everyone may know about a colleague.
pub data Colleague { key id: Text, name: Text, job_title: Text }

pub fn colleague(db: State, id: Str) -> Colleague {
  Colleague { id, name: account.name_of(db, id), job_title: db.profile(id).job_title }
}

pub data Details { name: UserName, job_title: JobTitle, manager_id: Text? }

pub fn details_of(db: State, id: Str) -> Details {
  Profile { job_title, manager_id, .. } = db.profile(id)
  Details { name: db.names.get(id) else panic("every account has a name"), job_title, manager_id }
}

export mutation set_details(_: Staff, edit db: State, id: Text, change: Edit<Details>) -> Details {
  // No form is taken away, and nobody's own report changes.
  claim identical(db.sheets, (old db).sheets) and identical(db.reviews, (old db).reviews)

  // The only name that can change is a new manager's, for this person.
  claim if succeeds {
    every pairing: Pairing {
      db.nominations.row(pairing) == (old db).nominations.row(pairing)
        or (pairing.1 == id
          and facts.manages(db, pairing.2, id)
          and not facts.manages(old db, pairing.2, id))
    }
  }

  profile = access.profile(db, id)
  Details { name, job_title, manager_id } = change.over(details_of(db, id))
  if manager_id is some(manager) and manager_id != profile.manager_id {
    if manager == id { fail calls.invalid("Nobody can be their own manager.") }
    access.check_works_here(db, manager)
    if access.open_year(db) is some(year) { decline_if_unanswered(edit db, (year, id, manager)) }
  }

  db.names.put(id, name)
  put_profile(edit db, id, Profile { ..profile, job_title, manager_id })
  details_of(db, id)
}

pub fn set_has_left(edit db: State, id: Str, has_left: Bool) {
  put_profile(edit db, id, Profile { ..db.profile(id), has_left })
  if has_left and access.open_year(db) is some(year) { decline_unanswered(edit db, year, id) }
}

// The new profile may give someone a former manager back, so the shares that have ended go first.
fn put_profile(edit db: State, id: Str, profile: Profile) {
  sharing.remove_ended(edit db)
  db.profiles.put(id, profile)
}

// This frees the places that a leaver held, and shows those who nominated them that they need
// someone else.
fn decline_unanswered(edit db: State, year: Int, leaver_id: Str) {
  for pairing in db.nominations.keys_in(:under(year)) {
    invariant every other: Pairing {
      db.nominations.row(other) == (old db).nominations.row(other)
        or db.nominations.row(other)?.status == :declined
    }

    (_, subject_id, reviewer_id) = pairing
    if subject_id == leaver_id or reviewer_id == leaver_id {
      decline_if_unanswered(edit db, pairing)
    }
  }
}

// A form that has been filled in still counts.
fn decline_if_unanswered(edit db: State, pairing: Pairing) {
  if db.nominations.has(pairing) and not db.sheets.has(pairing) {
    db.nominations.put(pairing, Nomination { status: :declined })
  }
}

// ## Many people at once

// The waiting or approved names that go if these people, by id, are given these profiles.
pub fn names_to_decline(db: State, edited: Map<Text, Profile>) -> List<Pairing> {
  claim result.all_distinct(pairing => pairing)
  claim every pairing: Pairing {
    result.has(pairing)
      == (access.open_year(db) == pairing.0 and would_be_declined(db, edited, pairing))
  }

  year = access.open_year(db) else return []
  names = db.nominations.keys_in(:under(year))
  prove every pairing in names { pairing.0 == year }
  names.filter(pairing => would_be_declined(db, edited, pairing))
}

fn would_be_declined(db: State, edited: Map<Text, Profile>, pairing: Pairing) -> Bool {
  (_, subject_id, reviewer_id) = pairing
  is_new_manager = edited.get(subject_id)?.manager_id == reviewer_id
    and db.profile(subject_id).manager_id != reviewer_id
  (is_new_manager or leaves(db, edited, subject_id) or leaves(db, edited, reviewer_id))
    and db.nominations.get(pairing)?.status is some(:pending | :approved)
    and not db.sheets.has(pairing)
}

fn leaves(db: State, edited: Map<Text, Profile>, id: Str) -> Bool {
  edited.get(id)?.has_left == true and not db.profile(id).has_left
}

// Has the effect of `set_details` and `set_has_left` on each of these people, in one pass over the
// shares and the nominations. Returns how many names it declined.
pub fn put_all(edit db: State, edited: Map<Text, Profile>) -> Int {
  claim identical(db, State {
    ..old db,
    profiles: db.profiles,
    nominations: db.nominations,
    shares: db.shares,
  })

  claim every id: Text {
    db.profiles.row(id) == if edited.has(id) { edited.get(id) } else { (old db).profiles.row(id) }
  }

  // It declines every name that loses its place, and changes no other.
  claim every pairing: Pairing {
    db.nominations.row(pairing) == (old db).nominations.row(pairing)
      or (facts.loses_place(old db, db, pairing)
        and db.nominations.row(pairing)?.status == :declined)
  }

  claim if facts.has_one_open_review_at_most(old db) {
    every pairing: Pairing {
      if facts.loses_place(old db, db, pairing) { db.nominations.row(pairing)?.status == :declined }
    }
  }

  // A share lasts just if its manager does, and none comes back.
  claim every report: (Int, Text) {
    every id: Text {
      facts.is_shared_with(db, id, report.0, report.1)
        == (facts.is_shared_with(old db, id, report.0, report.1)
          and facts.manages(db, id, report.1))
    }
  }

  declined = names_to_decline(db, edited)
  sharing.remove_ended(edit db)
  for done, pairing in declined {
    invariant every other: Pairing {
      db.nominations.row(other)
        == if declined[..done].has(other) {
          some(Nomination { status: :declined })
        } else {
          (old db).nominations.row(other)
        }
    }

    db.nominations.put(pairing, Nomination { status: :declined })
  }

  for id, profile in edited {
    invariant every other: Text {
      db.profiles.row(other)
        == if edited.has(other) and not _rest.has(other) {
          edited.get(other)
        } else {
          (old db).profiles.row(other)
        }
    }

    db.profiles.put(id, profile)
  }

  declined.size
}
