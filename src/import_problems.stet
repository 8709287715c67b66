// What's wrong with a staff list's rows, in words for the organizer.
import smtp
import unicode
import server/account { is_email }
import ./matching { is_same_name, key_of }
import ./people_csv { Row }
import ./roster { Roster }

pub data Problem { row: Int, message: Text }
pub data Problems { all: List<Problem> }

spec fn keeps_leavers_name(roster: Roster, row: Row) -> Bool {
  known = roster.by_key.get(key_of(row.email)) else return true
  if known.is_disabled and roster.name_in(row) is some(name) {
    is_same_name(name, known.details.name)
  }
}

// Fails with every problem, if the rows have any.
pub fn check(roster: Roster, rows: [Row]) fails Problems {
  claim if succeeds {
    every row in rows { keeps_leavers_name(roster, row) }
  }

  all = rows.flat_map(row => {
    problems_of(roster, row).map(message => Problem { row: row.number, message })
  })

  if not all.is_empty() { fail Problems { all } }
}

fn problems_of(roster: Roster, row: Row) -> List<Text> {
  claim if result.is_empty() { keeps_leavers_name(roster, row) }

  var found = List<Text>()
  if roster.name_in(row) is none {
    found.push(
      if row.name.is_blank() { "The name is missing." } else { "The name is over 100 characters." }
    )
  }

  if address_problem(roster, row) is some(message) { found.push(message) }
  if leaver_problem(roster, row) is some(message) { found.push(message) }
  if roster.job_title_in(row) is none { found.push("The job title is over 60 characters.") }
  if manager_problem(roster, row) is some(message) { found.push(message) }
  found
}

fn address_problem(roster: Roster, row: Row) -> Text? {
  if row.email.is_empty() { return "The email address is missing." }
  if not is_email(row.email) { return "“{row.email}” isn't an email address." }
  key = key_of(row.email)
  if not roster.by_key.has(key) and new_address_problem(row.email) is some(message) {
    return message
  }

  first = roster.first_rows[key]
  if first == row.number { none } else { "{row.email} is already on row {first}." }
}

// A newcomer has to get their address through Sign in, and their link through the mail. `is_email`
// allows more than either does.
fn new_address_problem(email: Str) -> Text? {
  if character_problem(email) is some(message) { return message }
  if not (email.cut('@').1 else "").split('.').list().all(is_valid_label) {
    return "Sign in won't take “{email}”, since a part of its domain begins or ends with a hyphen, or is over 63 characters."
  }

  if smtp.Address.parse(email) is not none { return none }
  "No invitation can be mailed to “{email}”, since it has a %, a !, =? or a misplaced dot before the @."
}

// A browser's email field takes only ASCII.
fn character_problem(email: Str) -> Text? {
  (at, c) = try unicode.char_indices(email).first_where(((_, it)) => it > '\u{7f}')
  advice = if email[..at].has('@') {
    " Write the domain in its xn-- form."
  } else if c is '‘' | '’' {
    " That's a curly apostrophe, so type a straight one."
  } else {
    ""
  }

  "Sign in won't take “{email}”, since it has “{c}”, which is outside ASCII.{advice}"
}

// What a browser's email field asks of each part of a domain, beyond what `is_email` does.
fn is_valid_label(label: Str) -> Bool {
  label.size <= 63 and not label.starts_with("-") and not label.ends_with("-")
}

// A list can't tell who is who, so another name is taken for another person.
fn leaver_problem(roster: Roster, row: Row) -> Text? {
  known = try roster.by_key.get(key_of(row.email))
  if not known.is_disabled or is_same_name(row.name, known.details.name) { return none }
  "{row.email} belongs to {known.name}, whose account is disabled. A newcomer needs another address. Someone who has come back can be enabled by hand first."
}

fn manager_problem(roster: Roster, row: Row) -> Text? {
  email = try row.manager
  if email.is_empty() { return none }
  if not is_email(email) {
    return "The manager has to be an email address, and “{email}” isn't one."
  }

  key = key_of(email)
  if key == key_of(row.email) { return "Nobody can be their own manager." }
  manager = roster.by_key.get(key) else {
    if roster.first_rows.has(key) { return none }
    return "The manager, {email}, isn't on the list and has no account."
  }

  match (roster.effect_on_account(manager), manager.is_disabled) {
    (some(:disabled), _) => "The manager, {email}, isn't on the list, so would be disabled."
    (none, true) => "The manager, {email}, is disabled, and isn't on the list."
    (some(:kept), true) =>
      "The manager, {email}, is disabled, and you may not enable their account."
    else => none
  }
}
