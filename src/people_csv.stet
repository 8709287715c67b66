// The staff list as a CSV file. README.md gives the format.
import calls
import csv
import unicode
import server/backend { Staff }
import server/http
import server/sheets
import ../share/list_limits { max_bytes, max_people, too_large }
import ./people { Person }

// One person's cells. `number` is the row's, as a spreadsheet shows it. A job title or a manager is
// none if the list has no such column, and "" if the cell is empty.
pub data Row { number: Int, name: Text, email: Text, job_title: Text?, manager: Text? }

table Column | heading: Str {
  person     | "Name"
  email      | "Email"
  job_title  | "Job title"
  manager    | "Manager"
}

// ## Writing

pub fn download(organizer: Staff) -> http.Response {
  sheets.download("people.csv", write(people.current(organizer)))
}

// Those who are disabled are left out, even as someone's manager.
pub fn write(everyone: [Person]) -> csv.Writer {
  enabled = everyone.filter(person => not person.is_disabled)
  emails = Map.of(enabled, person => (person.id, person.email))

  // This puts a ' before a cell that a spreadsheet would run or convert, which `read` takes off.
  var sheet = csv.Writer.for_people(',', [:words, :words, :words, :words])
  sheet.write_row(Column.all.map(column => Text(column.heading)))
  for person in enabled {
    manager = if person.details.manager_id is some(id) { emails.get(id) else "" } else { "" }
    cells = [person.name, person.email, person.details.job_title, manager]
    sheet.write_row(cells.map(cell => Text(unicode.trim(cell))))
  }

  sheet
}

// ## Reading

// Fails, with what to do about it, unless the file is a list. Its rows may still have problems.
pub fn read(file: [u8]) -> List<Row> {
  if file.size > max_bytes { fail calls.invalid(too_large) }
  text = file.utf8() else fail calls.invalid(
    "That file isn't CSV in UTF-8. In your spreadsheet, save it as “CSV UTF-8”, and choose it again."
  )

  separator: csv.Separator = if known_headings(text, ';') > known_headings(text, ',') {
    ';'
  } else {
    ','
  }

  strict = repaired(text, separator)
  var reader = reader_of(strict, separator)
  header = next_row(edit reader) else fail calls.invalid(
    "That file is empty. Give it a header with Name and Email, and then a row for each person."
  )

  (name, email) = (required(header, :person), required(header, :email))
  (job_title, manager) = (position(header, :job_title), position(header, :manager))
  var rows = List<Row>()
  while next_row(edit reader) is some(cells) {
    if rows.size == max_people {
      fail calls.invalid(
        "That list has over {max_people.with_commas()} people. Split it up, and import each part with “This is the whole company” unticked."
      )
    }

    // That's the only sign of a cell that was split in two, which moves all those after it.
    if cells.size > header.size and cells[header.size..].any(cell => not cell.is_empty()) {
      fail calls.invalid(
        "Row {reader.row_number} has more cells than the header. Give each column a heading, and put quotes round any cell that has a comma or a semicolon in it."
      )
    }

    rows.push(Row {
      number: reader.row_number,
      name: cell_at(cells, name),
      email: cell_at(cells, email),
      job_title: job_title.map(at => cell_at(cells, at)),
      manager: manager.map(at => cell_at(cells, at)),
    })
  }

  if rows.is_empty() {
    fail calls.invalid("That list has nobody in it. Add a row for each person, below the header.")
  }

  rows
}

// A spreadsheet may leave off a row's last cells if they're empty.
fn cell_at(cells: [Text], at: Int) -> Text { cells.get(at) else "" }

fn repaired(text: Str, separator: csv.Separator) -> Text {
  leniency = csv.Leniency { quotes: :allow_bare, trim_around_quotes: true }
  csv.repair(text.strip_prefix("\u{feff}") else text, separator, leniency)
}

// No spreadsheet has more columns, and a longer row could fill the server's memory.
const max_columns = 18_278

fn reader_of(text: Str, separator: csv.Separator) -> csv.Reader {
  var reader = csv.reader(text, separator)
  reader.max_cells = max_columns
  reader
}

// The cells of the next row that isn't empty, without the spaces round them.
fn next_row(edit reader: csv.Reader) -> List<Text>? {
  loop {
    has_row = reader.next() catch e {
      fail calls.invalid(
        "That file can't be read as CSV, since {e.kind.message()} on line {e.line}. Mend that line, or save it from your spreadsheet as “CSV UTF-8”."
      )
    }

    if not has_row { return none }
    cells = reader.row.map(cell => Text(unicode.trim(csv.unescape_formula(unicode.trim(cell)))))
    if cells.any(cell => not cell.is_empty()) { return cells }
  }
}

// How many of the columns the header has, if this is what separates its cells.
fn known_headings(text: Str, separator: csv.Separator) -> Int {
  strict = repaired(text, separator)
  var reader = reader_of(strict, separator)
  header = (next_row(edit reader) catch _ { return 0 }) else return 0
  Column.all.count(column => header.any(cell => column.is_headed(cell)))
}

fn Column.is_headed(self, cell: Str) -> Bool { cell.equals_no_case_ascii(@heading) }

fn position(header: [Text], column: Column) -> Int? {
  if header.count(cell => column.is_headed(cell)) > 1 {
    fail calls.invalid("That list has more than one {column.heading} column. Keep just one.")
  }

  header.find_where(cell => column.is_headed(cell))
}

fn required(header: [Text], column: Column) -> Int {
  position(header, column) else fail calls.invalid(
    "That list has no {column.heading} column. Its first row has to have the headings Name and Email, with commas or semicolons between the columns."
  )
}
