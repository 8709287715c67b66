// A staff list set beside the accounts: who is on which, and what each row says of its person.
import json { Json }
import unicode
import server/account { is_email }
import ./matching { key_of }
import ./people { Person }
import ./people_csv { Row }
import ./state { JobTitle, UserName }

// ## Accounts

// What a list does to someone. An account is kept if the list would enable or disable it, but this
// organizer may not. A preview sorts people in this order.
pub type Effect = disabled | invited | changed | enabled | kept

table account_effect(
  has_row: Bool,
  is_whole_company: Bool,
  is_disabled: Bool,
  may_change: Bool,
) -> Effect? {
  true  | _    | true  | true  => :enabled
  true  | _    | true  | false => :kept
  false | true | false | true  => :disabled
  false | true | false | false => :kept
  _     | _    | _     | _     => none
}

pub spec fn is_listed(rows: [Row], key: Text) -> Bool {
  any row in rows { is_email(row.email) and key_of(row.email) == key }
}

// Here a key is always `key_of` an address.
pub type Roster {
  pub readonly by_key: Map<Text, Person>,
  keys: Map<Text, Text>,                    // by id
  pub readonly first_rows: Map<Text, Int>,  // by key
  is_whole_company: Bool,
}

pub fn Roster.new(rows: [Row], is_whole_company: Bool, everyone: [Person]) -> Roster {
  claim result.is_whole_company == is_whole_company
  claim every key: Text { result.first_rows.has(key) == is_listed(rows, key) }
  claim if everyone.all_distinct(person => key_of(person.email)) {
    every person in everyone { result.by_key.get(key_of(person.email)) == person }
  }

  var first_rows = Map<Text, Int>()
  for done, row in rows {
    invariant every key: Text { first_rows.has(key) == is_listed(rows[..done], key) }

    if is_email(row.email) { _ = first_rows.get_or_insert(key_of(row.email), row.number) }
  }

  Roster {
    by_key: Map.of(everyone, person => (key_of(person.email), person)),
    keys: Map.of(everyone, person => (person.id, key_of(person.email))),
    first_rows,
    is_whole_company,
  }
}

pub fn Roster.has_row(self, id: Str) -> Bool { @first_rows.has(@keys[id]) }

pub fn Roster.effect_on_account(self, person: Person) -> Effect? {
  has_row = @first_rows.has(key_of(person.email))
  account_effect(has_row, @is_whole_company, person.is_disabled, person.may_change)
}

// ## Details

// A manager goes by the key of their address, since they may not have an account yet.
pub data Entry { name: UserName, job_title: JobTitle, manager: Text? }
pub Entry is Json

// The manager that they have before the import. One who has left counts only if this list brings
// them back, so that a download, which leaves them out, changes nothing.
pub fn Roster.saved_manager_key(self, person: Person) -> Text? {
  key = try @keys.get(try person.details.manager_id)
  manager = try @by_key.get(key)
  if manager.is_disabled and @effect_on_account(manager) != :enabled { none } else { key }
}

// Spaces round a saved text aren't a difference, since no cell could have them.
fn cell_over(cell: Str, saved: Str) -> Text {
  if cell == unicode.trim(saved) { saved } else { cell }
}

pub fn Roster.name_in(self, row: Row) -> UserName? {
  UserName.of(cell_over(row.name, @by_key.get(key_of(row.email))?.details.name else ""))
}

pub fn Roster.job_title_in(self, row: Row) -> JobTitle? {
  saved = @by_key.get(key_of(row.email))?.details.job_title else ""
  JobTitle.of(if row.job_title is some(cell) { cell_over(cell, saved) } else { saved })
}

fn Roster.manager_in(self, row: Row) -> Text? {
  cell = row.manager else return @saved_manager_key(try @by_key.get(key_of(row.email)))
  if cell.is_empty() { none } else { key_of(cell) }
}

// The details that a row leaves its person with. It's none only if the row has a problem.
fn Roster.entry_of(self, row: Row) -> Entry? {
  Entry { name: try @name_in(row), job_title: try @job_title_in(row), manager: @manager_in(row) }
}

spec fn Roster.is_named_by(self, rows: [Row], key: Text, entry: Entry) -> Bool {
  any row in rows { key_of(row.email) == key and @name_in(row) == entry.name }
}

// By key.
pub fn Roster.entries_of(self, rows: [Row]) -> Map<Text, Entry> {
  claim every key, entry in result { @is_named_by(rows, key, entry) }

  var entries = Map<Text, Entry>()
  for row in rows {
    invariant every key, entry in entries { @is_named_by(rows, key, entry) }

    if @entry_of(row) is some(entry) { entries[key_of(row.email)] = entry }
  }

  entries
}
