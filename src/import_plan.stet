// What a staff list would do to people's accounts and details. Nothing here reads or saves any.
import json { Json }
import ./import_problems { Problems }
import ./matching { is_same_name, key_of }
import ./people { Person }
import ./people_csv { Row }
import ./roster { Effect, Entry, is_listed, Roster }
import ./state { JobTitle, UserName }

pub data Newcomer { email: Text, details: Entry }
pub Newcomer is Json

pub data Change<T> { was: T, now: T }
pub Change<T: Json> is Json

// What a list does to someone who has an account. Whatever stays as it is, is none.
pub data Update {
  id: Text,
  account: Effect? = none,  // It's enabled, disabled or kept.
  name: Change<UserName>? = none,
  job_title: Change<JobTitle>? = none,
  manager: Change<Text?>? = none,
}

fn Update.is_empty(self) -> Bool { @account is none and not @changes_details() }

// Whether their account ends up disabled. It's none if that doesn't change.
pub fn Update.sets_disabled(self) -> Bool? {
  match @account {
    some(:disabled) => true
    some(:enabled) => false
    else => none
  }
}

pub fn Update.changes_details(self) -> Bool {
  @name is not none or @job_title is not none or @manager is not none
}

// `unchanged` counts the listed people who have an account and no update.
pub data ImportPlan { newcomers: List<Newcomer>, updates: List<Update>, unchanged: Int }

// The updates that save something. Keeping an account saves nothing.
pub fn ImportPlan.edits(self) -> List<Update> {
  @updates.filter(update => update.changes_details() or update.sets_disabled() is not none)
}

// An account is only disabled or enabled if this organizer may change it. It's only enabled if it's
// listed, and only disabled if a list of the whole company leaves it out.
spec fn is_fair(update: Update, person: Person, rows: [Row], is_whole_company: Bool) -> Bool {
  update.id == person.id and match update.account {
    some(:disabled) =>
      person.may_change and is_whole_company and not is_listed(rows, key_of(person.email))
    some(:enabled) => person.may_change and is_listed(rows, key_of(person.email))
    else => true
  }
}

spec fn spares_leaver(update: Update, person: Person) -> Bool {
  update.id == person.id
    and if person.is_disabled and update.name is some(name) {
      is_same_name(name.now, person.details.name)
    }
}

// Fails with every problem, if the rows have any.
pub fn plan(rows: [Row], is_whole_company: Bool, everyone: [Person]) -> ImportPlan fails Problems {
  claim if succeeds {
    every update in result.updates {
      any person in everyone { is_fair(update, person, rows, is_whole_company) }
    }
  }

  // A disabled account never gets another name, even as it's enabled.
  spec is_one_each = everyone.all_distinct(person => key_of(person.email))
  claim if succeeds and is_one_each {
    every update in result.updates {
      any person in everyone { spares_leaver(update, person) }
    }
  }

  roster = Roster(rows, is_whole_company, everyone)
  import_problems.check(roster, rows)
  entries = roster.entries_of(rows)
  updates = everyone.map(person => update_for(roster, person, entries.get(key_of(person.email))))
  ImportPlan {
    newcomers: rows.filter_map(row => newcomer_in(roster, row, entries)),
    updates: updates.filter(update => not update.is_empty()),
    unchanged: updates.count(update => update.is_empty() and roster.has_row(update.id)),
  }
}

fn newcomer_in(roster: Roster, row: Row, entries: Map<Text, Entry>) -> Newcomer? {
  key = key_of(row.email)
  if roster.by_key.has(key) { none } else { Newcomer { email: row.email, details: entries[key] } }
}

fn change<T: Equal + Copy + Owned>(was: T, now: T) -> Change<T>? {
  if was == now { none } else { Change { was, now } }
}

fn update_for(roster: Roster, person: Person, entry: Entry?) -> Update {
  account = roster.effect_on_account(person)
  listed = entry else return Update { id: person.id, account }
  Update {
    id: person.id,
    account,
    name: change(person.details.name, listed.name),
    job_title: change(person.details.job_title, listed.job_title),
    manager: change(roster.saved_manager_key(person), listed.manager),
  }
}
