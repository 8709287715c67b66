// What a staff list would do to people's accounts and details. Nothing here reads or saves any.
import json { Json }
import smtp
import unicode
import server/account { is_email }
import ./people { Person }
import ./people_csv { Row }
import ./state { JobTitle, UserName }

// Two addresses are one account's if they have the same key. Accounts tell a long s and a Kelvin
// sign from the letters that they look like, so those are swapped for what no address can hold.
pub fn key_of(email: Str) -> Text {
  marked = email.replace("\u{17f}", "<s>").replace("\u{212a}", "<k>")
  unicode.nfc(unicode.fold_simple(unicode.nfc(marked)))
}

// Whether two names differ by no more than capitals. "WEISS" is "Weiß", though "Weiss" isn't.
fn is_same_name(one: Str, other: Str) -> Bool {
  (a, b) = (unicode.nfc(unicode.trim(one)), unicode.nfc(unicode.trim(other)))
  unicode.equals_no_case(a, b) or unicode.upper(a) == b or a == unicode.upper(b)
}

// A manager goes by the key of their address, since they may not have an account yet.
pub data Entry { name: UserName, job_title: JobTitle, manager: Text? }
pub Entry is Json

pub data Newcomer { email: Text, details: Entry }
pub Newcomer is Json

pub data Change<T> { was: T, now: T }
pub Change<T: Json> is Json

// What changes for someone who has an account. Whatever stays as it is, is none.
pub data Update {
  id: Text,
  is_disabled: Bool? = none,
  name: Change<UserName>? = none,
  job_title: Change<JobTitle>? = none,
  manager: Change<Text?>? = none,
}

pub Update is Json

pub fn Update.changes_details(self) -> Bool {
  @name is not none or @job_title is not none or @manager is not none
}

// `kept` has the ids of those whom the list would enable or disable, if this organizer could.
pub data ImportPlan {
  newcomers: List<Newcomer>,
  updates: List<Update>,
  kept: List<Text>,
  unchanged: Int,
}

pub data Problem { row: Int, message: Text }
pub data Problems { all: List<Problem> }

spec fn is_listed(rows: [Row], key: Text) -> Bool {
  any row in rows { is_email(row.email) and key_of(row.email) == key }
}

// An account is only disabled or enabled if this organizer may change it. It's only enabled if it's
// listed, and only disabled if a list of the whole company leaves it out.
spec fn is_fair(update: Update, person: Person, rows: [Row], is_whole_company: Bool) -> Bool {
  update.id == person.id and match update.is_disabled {
    some(true) =>
      person.may_change and is_whole_company and not is_listed(rows, key_of(person.email))
    some(false) => person.may_change and is_listed(rows, key_of(person.email))
    none => true
  }
}

spec fn spares_leaver(update: Update, person: Person) -> Bool {
  update.id == person.id
    and if person.is_disabled and update.name is some(name) {
      is_same_name(name.now, person.details.name)
    }
}

// Fails with every problem, if the rows have any.
pub fn plan(rows: [Row], is_whole_company: Bool, everyone: [Person]) -> ImportPlan fails Problems {
  claim if succeeds {
    every update in result.updates {
      any person in everyone { is_fair(update, person, rows, is_whole_company) }
    }
  }

  // A disabled account never gets another name, even as it's enabled.
  spec is_one_each = everyone.all_distinct(person => key_of(person.email))
  claim if succeeds and is_one_each {
    every update in result.updates {
      any person in everyone { spares_leaver(update, person) }
    }
  }

  roster = Roster(rows, is_whole_company, everyone)
  var problems = List<Problem>(), entries = Map<Text, Entry>(), newcomers = List<Newcomer>()
  for row in rows {
    invariant if problems.is_empty() {
      every listed, entry in entries { roster.allows_name(listed, entry.name) }
    }

    problems.append(roster.problems_of(row).map(message => Problem { row: row.number, message }))
    details = roster.entry_of(row) else continue
    key = key_of(row.email)
    if not roster.by_key.has(key) { newcomers.push(Newcomer { email: row.email, details }) }
    entries[key] = details
  }

  if not problems.is_empty() { fail Problems { all: problems } }

  var updates = List<Update>(), kept = List<Text>(), unchanged = 0
  for person in everyone {
    invariant every earlier in updates {
      any other in everyone { is_fair(earlier, other, rows, is_whole_company) }
    }

    invariant if is_one_each {
      every earlier in updates {
        any other in everyone { spares_leaver(earlier, other) }
      }
    }

    entry = entries.get(key_of(person.email))
    update = roster.update_for(person, entry)
    fate = roster.fate_of(person)
    if fate == :kept { kept.push(person.id) }
    if update.changes_details() or update.is_disabled is not none {
      updates.push(update)
    } else if entry is not none and fate != :kept {
      unchanged += 1
    }
  }

  ImportPlan { newcomers, updates, kept, unchanged }
}

// ## Accounts

type Fate = stays | enabled | disabled | kept

table fate(has_row: Bool, is_whole_company: Bool, is_disabled: Bool, may_change: Bool) -> Fate {
  true  | _    | true  | true  => :enabled
  true  | _    | true  | false => :kept
  false | true | false | true  => :disabled
  false | true | false | false => :kept
  _     | _    | _     | _     => :stays
}

// Who has an account, and who is listed.
type Roster {
  by_key: Map<Text, Person>,
  keys: Map<Text, Text>,       // by id
  first_rows: Map<Text, Int>,  // by key
  is_whole_company: Bool,
}

fn Roster.new(rows: [Row], is_whole_company: Bool, everyone: [Person]) -> Roster {
  claim result.is_whole_company == is_whole_company
  claim every key: Text { result.first_rows.has(key) == is_listed(rows, key) }
  claim if everyone.all_distinct(person => key_of(person.email)) {
    every person in everyone { result.by_key.get(key_of(person.email)) == person }
  }

  var first_rows = Map<Text, Int>()
  for done, row in rows {
    invariant every key: Text { first_rows.has(key) == is_listed(rows[..done], key) }

    if is_email(row.email) { _ = first_rows.get_or_insert(key_of(row.email), row.number) }
  }

  Roster {
    by_key: Map.of(everyone, person => (key_of(person.email), person)),
    keys: Map.of(everyone, person => (person.id, key_of(person.email))),
    first_rows,
    is_whole_company,
  }
}

fn Roster.fate_of(self, person: Person) -> Fate {
  has_row = @first_rows.has(key_of(person.email))
  fate(has_row, @is_whole_company, person.is_disabled, person.may_change)
}

// ## Details

// A manager who has left and isn't coming back counts as none, as they do in the download.
fn Roster.manager_of(self, person: Person) -> Text? {
  key = try @keys.get(try person.details.manager_id)
  manager = try @by_key.get(key)
  if manager.is_disabled and @fate_of(manager) != :enabled { none } else { key }
}

// Spaces round a saved text aren't a difference, since no cell could have them.
fn cell_over(cell: Str, saved: Str) -> Text {
  if cell == unicode.trim(saved) { saved } else { cell }
}

fn Roster.name_in(self, row: Row) -> UserName? {
  UserName.of(cell_over(row.name, @by_key.get(key_of(row.email))?.details.name else ""))
}

fn Roster.job_title_in(self, row: Row) -> JobTitle? {
  saved = @by_key.get(key_of(row.email))?.details.job_title else ""
  JobTitle.of(if row.job_title is some(cell) { cell_over(cell, saved) } else { saved })
}

fn Roster.manager_in(self, row: Row) -> Text? {
  cell = row.manager else return @manager_of(try @by_key.get(key_of(row.email)))
  if cell.is_empty() { none } else { key_of(cell) }
}

// The details that a row leaves its person with. It's none only if the row has a problem.
fn Roster.entry_of(self, row: Row) -> Entry? {
  Entry { name: try @name_in(row), job_title: try @job_title_in(row), manager: @manager_in(row) }
}

fn change<T: Equal + Copy + Owned>(was: T, now: T) -> Change<T>? {
  if was == now { none } else { Change { was, now } }
}

fn Roster.update_for(self, person: Person, entry: Entry?) -> Update {
  is_disabled: Bool? = match @fate_of(person) {
    :enabled => false
    :disabled => true
    :stays | :kept => none
  }

  listed = entry else return Update { id: person.id, is_disabled }
  Update {
    id: person.id,
    is_disabled,
    name: change(person.details.name, listed.name),
    job_title: change(person.details.job_title, listed.job_title),
    manager: change(@manager_of(person), listed.manager),
  }
}

// ## Problems

spec fn Roster.allows_name(self, key: Text, name: Text) -> Bool {
  if @by_key.get(key) is some(known) and known.is_disabled {
    is_same_name(name, known.details.name)
  }
}

fn Roster.problems_of(self, row: Row) -> List<Text> {
  claim if result.is_empty() and @name_in(row) is some(name) {
    @allows_name(key_of(row.email), name)
  }

  var found = List<Text>()
  if @name_in(row) is none {
    found.push(
      if row.name.is_blank() { "The name is missing." } else { "The name is over 100 characters." }
    )
  }

  if @address_problem(row) is some(message) { found.push(message) }
  if @leaver_problem(row) is some(message) { found.push(message) }
  if @job_title_in(row) is none { found.push("The job title is over 60 characters.") }
  if @manager_problem(row) is some(message) { found.push(message) }
  found
}

fn Roster.address_problem(self, row: Row) -> Text? {
  if row.email.is_empty() { return "The email address is missing." }
  if not is_email(row.email) { return "“{row.email}” isn't an email address." }
  key = key_of(row.email)
  if not @by_key.has(key) and new_address_problem(row.email) is some(message) { return message }
  first = @first_rows[key]
  if first == row.number { none } else { "{row.email} is already on row {first}." }
}

// A newcomer has to get their link, and then get their address through a browser's email field.
// `is_email` allows more than either does, and `Address.parse` refuses just the difference.
fn new_address_problem(email: Str) -> Text? {
  if smtp.Address.parse(email) is not none { return none }
  for (at, c) in unicode.char_indices(email) {
    if c <= '\u{7f}' { continue }
    advice = if email[..at].has('@') {
      " Write the domain in its xn-- form."
    } else if c is '‘' | '’' {
      " That's a curly apostrophe, so type a straight one."
    } else {
      ""
    }

    return "Sign in won't take “{email}”, since it has “{c}”, which is outside ASCII.{advice}"
  }

  if email.cut('@').1 is some(domain) and smtp.Address.parse("a@{domain}") is none {
    "Sign in won't take “{email}”, since a part of its domain begins or ends with a hyphen, or is over 63 characters."
  } else {
    "No invitation can be mailed to “{email}”, since it has a %, a !, =? or a misplaced dot before the @."
  }
}

// A list can't tell who is who, so another name is taken for another person.
fn Roster.leaver_problem(self, row: Row) -> Text? {
  known = try @by_key.get(key_of(row.email))
  if not known.is_disabled or is_same_name(row.name, known.details.name) { return none }
  "{row.email} belongs to {known.name}, whose account is disabled. A newcomer needs another address. Someone who has come back can be enabled by hand first."
}

fn Roster.manager_problem(self, row: Row) -> Text? {
  email = try row.manager
  if email.is_empty() { return none }
  if not is_email(email) {
    return "The manager has to be an email address, and “{email}” isn't one."
  }

  key = key_of(email)
  if key == key_of(row.email) { return "Nobody can be their own manager." }
  manager = @by_key.get(key) else {
    if @first_rows.has(key) { return none }
    return "The manager, {email}, isn't on the list and has no account."
  }

  match (@fate_of(manager), manager.is_disabled) {
    (:disabled, _) => "The manager, {email}, isn't on the list, so would be disabled."
    (:stays, true) => "The manager, {email}, is disabled, and isn't on the list."
    (:kept, true) => "The manager, {email}, is disabled, and you may not enable their account."
    else => none
  }
}
