import test_tabs
import server/scenarios { anonymous }
import ./company { Company }
import ./main { play }
import ./people
import ./profiles { Details }
import ./state { JobTitle, UserName }

// Eve and Fay are new, Ann gets a job title and a new manager, and Bo is unchanged.
pub const joiners = """
  Email,name,Office,Manager,Job title
  eve@example.com,"Ng, Eve",Leeds,fay@example.com,Analyst
   ANN@Example.com ,Ann,Leeds,cy@example.com,Designer
  fay@example.com,Fay Müller,York,,Director
  bo@example.com,Bo,York,mia@example.com,
  """

// Each person is managed by the one on the next row, and the last by nobody.
pub fn chain(size: Int) -> Text {
  var list = "Name,Email,Manager\n"
  for i in 1..=size {
    list.add("Person {i},p{i}@example.com,")
    list.add(if i < size { "p{i + 1}@example.com\n" } else { "\n" })
  }

  list
}

fn refusal(file: [u8]) -> Text {
  _ = read(file) catch e { return e.message }
  "It was accepted."
}

test "columns are found in any order or case, and the others are ignored" {
  expect read(joiners).map(it => (it.number, it.name, it.email, it.job_title, it.manager)) == [
    (2, "Ng, Eve", "eve@example.com", "Analyst", "fay@example.com"),
    (3, "Ann", "ANN@Example.com", "Designer", "cy@example.com"),
    (4, "Fay Müller", "fay@example.com", "Director", ""),
    (5, "Bo", "bo@example.com", "", "mia@example.com"),
  ]
}

test "it's the same list with semicolons, a byte order mark, or other line endings" {
  (separator, mark, ending) = (each(",", ";"), each("", "\u{feff}"), each("\n", "\r\n", "\r"))
  email = each("Email", `"Email"`)
  saved = joiners.replace(",", separator).replace("Ng; Eve", "Ng, Eve").replace("Email", email)
  expect read("{mark}{saved.replace("\n", ending)}{ending}") == read(joiners)
}

test "the header decides on the separator, whatever is in the cells" {
  expect read("Name;Email;Town, county, country\nNg, Eve;e@x.io;Leeds, Yorks, UK")[0].name
    == "Ng, Eve"
  expect read("Name,Email,a;b;c;d\nNg; Eve,e@x.io,a;b;c;d")[0].name == "Ng; Eve"
}

test "a missing column isn't the same as an empty cell" {
  expect read("Name,Email\nAnn,a@x.io")
    == [Row { number: 2, name: "Ann", email: "a@x.io", job_title: none, manager: none }]
  expect read("Name,Email,Job title,Manager\nAnn,a@x.io{each("", ",", ", , ", ",,,,")}")
    == [Row { number: 2, name: "Ann", email: "a@x.io", job_title: "", manager: "" }]
}

test "rows have a spreadsheet's numbers, past empty rows and cells of several lines" {
  list =
    "\n,,\n Name , Email ,Notes\nAnn,a@x.io,\"one\ntwo\"\n\n , ,\n \"Ng, Eve\" ,\u{a0}e@x.io\t,"
  expect read(list).map(it => (it.number, it.name, it.email))
    == [(4, "Ann", "a@x.io"), (7, "Ng, Eve", "e@x.io")]
}

test "a list has up to 2,000 people" {
  expect read(chain(2000) + ",,\n").size == 2000
  expect refusal(chain(2001)).starts_with("That list has over 2,000 people. Split it up")
}

test "any other file is refused, with what to do about it" {
  (start, rest) = joiners.cut_text("ü")
  windows_1252 = concat([start, [0xfc], rest else ""])
  expect refusal(windows_1252).contains("isn't CSV in UTF-8. In your spreadsheet, save it as")
  expect refusal("Name,Manager\nAnn,").starts_with("That list has no Email column. Its first row")
  expect refusal("Email\na@x.io").starts_with("That list has no Name column.")
  expect refusal("Name\tEmail\nAnn\ta@x.io").contains("with commas or semicolons")
  expect refusal("Name,Email\n,\n").starts_with("That list has nobody in it. Add a row")
  expect refusal("").starts_with("That file is empty. Give it a header")
  expect refusal("Name,Email,EMAIL\nAnn,a@x.io,b@x.io").contains("more than one Email column")
  expect refusal("Email,Name\ne@x.io,Ng, Eve").starts_with("Row 2 has more cells than the header.")
  expect refusal("Name,Email\n\"Ann,a@x.io\nBo,b@x.io").contains("a quote isn't closed on line 2")
  expect refusal(List.filled(max_bytes + 1, u8(' '))).starts_with("That file is over 10 MB.")
}

// ## The download

fn reads_back(name: UserName, job_title: JobTitle) {
  person = Person {
    id: "1",
    name,
    email: "+a@x.io",
    role: :member,
    details: Details { name, job_title, manager_id: "1" },
    manager_name: none,
    is_invited: false,
    is_disabled: false,
    may_change: true,
  }

  var sheet = write([person])
  file = sheet.take_text()
  for cell in csv.rows(file, ',')[1] {
    expect unicode.trim(cell).bytes.first() is not some('=' | '@')
  }

  expect read(file).map(it => (it.name, it.email, it.job_title, it.manager))
    == [(unicode.trim(name), "+a@x.io", unicode.trim(job_title), "+a@x.io")]
}

test "any name and job title are read back as they were written" (name: UserName, title: JobTitle) {
  reads_back(name, title)
}

test "so are those that a spreadsheet would run or convert, or that look as if they'd been marked" {
  pieces = ["", "'", "=", "+", "-", "@", ",", ";", "\"", " ", "\t", "\r", "\n", "007", "true", "a"]
  for first in pieces {
    for second in pieces {
      for third in pieces {
        text: Text = "{first}{second}{third}"
        reads_back(UserName.of("{text}x") else panic("it fits"), JobTitle.of(text) else "")
      }
    }
  }
}

test "only organizers download the list, which leaves out those who are disabled"
    with scenarios, test_tabs {
  play(() => {
    Company { admin, mia, ann, bo, cy, di, .. } = Company()
    profiles.set_manager(admin, di.id, cy.id)
    profiles.edit_details(admin, bo.id, it => Details {
      ..it,
      name: `=Bo "B", Jr`,
      job_title: "+A1",
    })

    admin.send(Server.people.set_disabled(mia.id, true))

    link = admin.open_tab("/people").attribute("Download the list", "href") else panic("no link")
    expect csv.rows(admin.get(link).body, ',').map(row => row.join("|")) == [
      "Name|Email|Job title|Manager",
      "Admin|admin@example.com||",
      "Olga|olga@example.com||",
      "Omar|omar@example.com||",
      "Ann|ann@example.com||",
      `'=Bo "B", Jr|bo@example.com|'+A1|`,
      "Cy|cy@example.com||",
      "Di|di@example.com||cy@example.com",
    ]

    expect ann.client.get(link).status() == 403 and anonymous().get(link).status() == 401
  })
}
