import ./profiles { Details }
import ./people_csv { joiners }

// Their id is their name.
fn employee(name: UserName, manager_id: Text? = none) -> Person {
  Person {
    id: name,
    name,
    email: "{name.lower_ascii()}@example.com",
    role: :member,
    details: Details { name, job_title: "", manager_id },
    manager_name: none,
    is_invited: false,
    is_disabled: false,
    may_change: true,
  }
}

// The people in company.tests, as Olga sees them.
fn company(disabled: [Text] = []) -> List<Person> {
  organizers: List<UserName> = ["Admin", "Olga", "Omar"]
  everyone = organizers.map(name => Person { ..employee(name), may_change: false }) + [
    employee("Mia"), employee("Ann", "Mia"), employee("Bo", "Mia"), employee("Cy"), employee("Di"),
  ]
  everyone.map(person => Person { ..person, is_disabled: disabled.has(person.id) })
}

fn planned(list: Str, is_ticked: Bool = false, disabled: [Text] = []) -> ImportPlan {
  plan(people_csv.read(list), is_ticked, company(disabled))
}

fn problems(list: Str, is_ticked: Bool = false, disabled: [Text] = []) -> List<Text> {
  _ = planned(list, is_ticked, disabled) catch Problems(found) {
    return found.all.map(it => "{it.row}: {it.message}")
  }

  []
}

fn kept(id: Str) -> Update { Update { id, account: :kept } }

const mia: Text = "mia@example.com"

test "a list invites new addresses, and changes only what differs for those that are known" {
  eve = Entry { name: "Ng, Eve", job_title: "Analyst", manager: "fay@example.com" }
  fay = Entry { name: "Fay Müller", job_title: "Director", manager: none }
  expect planned(joiners) == ImportPlan {
    newcomers: [
      Newcomer { email: "eve@example.com", details: eve },
      Newcomer { email: "fay@example.com", details: fay },
    ],
    updates: [
      Update {
        id: "Ann",
        job_title: Change { was: "", now: "Designer" },
        manager: Change { was: mia, now: "cy@example.com" },
      },
    ],
    unchanged: 1,
  }
}

test "a missing column leaves a detail alone, and an empty cell clears it" {
  renamed = Update { id: "Ann", name: Change { was: "Ann", now: "Ann Lee" } }
  expect planned("Name,Email\nAnn Lee,ann@example.com").updates == [renamed]
  expect planned("Name,Email,Manager\nAnn Lee,ann@example.com,").updates
    == [Update { ..renamed, manager: Change { was: mia, now: none } }]
}

// Rows 4 to 8 have a problem each.
pub const five_problems = """
  Name,Email,Manager
  Eve,eve@example.com,
  ,,
  Gus,nope,
  ,hal@example.com,
  Ann,ann@example.com,ann@example.com
  Bo,bo@example.com,zed@example.com
  Eve Two,EVE@example.com,
  """

test "each problem is listed with its row" {
  expect problems(five_problems) == [
    "4: “nope” isn't an email address.",
    "5: The name is missing.",
    "6: Nobody can be their own manager.",
    "7: The manager, zed@example.com, isn't on the list and has no account.",
    "8: EVE@example.com is already on row 2.",
  ]
}

test "a row can have several problems, and its team doesn't get one for that" {
  (name, title) = ("é".repeat(100), "é".repeat(60))
  list = """
    Name,Email,Job title,Manager
    {name},a@x.io,{title},b@x.io
    {name}x,b@x.io,{title}x,Mia
    C,,,
    D,,,
    """
  expect problems(list) == [
    "3: The name is over 100 characters.",
    "3: The job title is over 60 characters.",
    "3: The manager has to be an email address, and “Mia” isn't one.",
    "4: The email address is missing.",
    "5: The email address is missing.",
  ]
}

test "a new address may have whatever Sign in takes, unless it can't be mailed" {
  taken: List<Text> = [
    "A#$&'*+-/=^_`\{|}~?9@x.io",
    ".a..b.@x.io",
    "a@1-2.3",
    "a@{"d".repeat(63)}.io",
  ]
  for email in taken { expect problems("Name,Email\nAl,{email}") == [] }

  for email in ["a@x-.io", "a@x.-io", "a@{"d".repeat(64)}.io"] {
    expect problems("Name,Email\nAl,{email}") is [only] and only.contains("a part of its domain")
  }

  for email in ["a%b@x.io", "a!b@x.io", "a=?b@x.io", "..@x.io", "a/../b@x.io"] {
    expect problems("Name,Email\nAl,{email}") is [only] and only.contains("can be mailed")
  }
}

// This changes nobody's details, and leaves out Di, the admin and the organizers.
pub const four_people =
  "Name,Email\nMia,mia@example.com\nAnn,ann@example.com\nBo,bo@example.com\nCy,cy@example.com"

test "only a list of the whole company disables anyone, and it keeps those it may not" {
  expect planned(four_people) == ImportPlan { newcomers: [], updates: [], unchanged: 4 }
  expect planned(four_people, is_ticked: true) == ImportPlan {
    newcomers: [],
    updates: [kept("Admin"), kept("Olga"), kept("Omar"), Update { id: "Di", account: :disabled }],
    unchanged: 4,
  }

  again = planned(four_people, is_ticked: true, disabled: ["Di", "Omar"])
  expect again.updates == [kept("Admin"), kept("Olga")] and again.edits() == []
}

test "a listed account is enabled or kept disabled, and gets its row's details either way" {
  list = "Name,Email\nDi,di@example.com\nOMAR,omar@example.com\nAdmin,admin@example.com"
  expect planned(list, disabled: ["Di", "Omar", "Admin"]) == ImportPlan {
    newcomers: [],
    updates: [
      kept("Admin"),
      Update { ..kept("Omar"), name: Change { was: "Omar", now: "OMAR" } },
      Update { id: "Di", account: :enabled },
    ],
    unchanged: 0,
  }
}

fn leaver_may_be_listed_as(saved: UserName, listed: Str) -> Bool {
  details = Details { name: saved, job_title: "", manager_id: none }
  leaver = Person { ..employee("Bo"), name: saved, details, is_disabled: true }
  _ = plan(people_csv.read("Name,Email\n{listed},BO@example.com"), false, [
    leaver,
  ]) catch Problems(_) {
    return false
  }

  true
}

test "a leaver's name may differ in its capitals, in any script, and in nothing else" {
  same: List<(UserName, Text)> = [
    ("Bo Lee", "bo LEE"),
    (" Bo ", "Bo"),
    ("Zoë", "ZOE\u{308}"),
    ("Νίκος", "ΝΊΚΟΣ"),
    ("Weiß", "WEISS"),
    ("IŞIK", "Işık"),
  ]
  for (saved, listed) in same { expect leaver_may_be_listed_as(saved, listed) }

  different: List<(UserName, Text)> = [
    ("Bo Lee", "Bo"), ("Bo Lee", "BoLee"), ("Bo Lee", "Lee Bo"), ("Zoë", "Zoe"), ("Weiß", "Weiss"),
  ]
  for (saved, listed) in different { expect not leaver_may_be_listed_as(saved, listed) }
}

test "a manager has to have an enabled account after the import" {
  list = """
    Name,Email,Manager
    Mia,mia@example.com,omar@example.com
    Ann,ann@example.com,mia@example.com
    Bo,bo@example.com,mia@example.com
    Cy,cy@example.com,di@example.com
    """
  expect problems(list, disabled: ["Mia"]) == []
  expect problems(list, is_ticked: true)
    == ["5: The manager, di@example.com, isn't on the list, so would be disabled."]
  expect problems("{list}\nOmar,omar@example.com,", disabled: ["Di", "Omar"]) == [
    "2: The manager, omar@example.com, is disabled, and you may not enable their account.",
    "5: The manager, di@example.com, is disabled, and isn't on the list.",
  ]
}

test "an empty cell leaves a disabled manager in place, unless the list enables them" {
  list = "Name,Email,Manager\nAnn,ann@example.com,"
  expect planned(list, disabled: ["Mia"]).updates == []
  expect planned("{list}\nMia,mia@example.com,", disabled: ["Mia"]).updates == [
    Update { id: "Mia", account: :enabled },
    Update { id: "Ann", manager: Change { was: mia, now: none } },
  ]
}

fn comes_back_unchanged(everyone: [Person]) {
  var sheet = people_csv.write(everyone)
  listed = everyone.count(person => not person.is_disabled)
  expect plan(people_csv.read(sheet.take_text()), true, everyone)
    == ImportPlan { newcomers: [], updates: [], unchanged: listed }
}

test "any company's download changes nothing when it's brought back" (
  drawn: List<(UserName, JobTitle, u8?, Bool)>,
) {
  var everyone: List<Person> = [employee("Olga")]
  for i, (name, job_title, manager, is_disabled) in drawn {
    // A manager may also be someone whose invitation was withdrawn, and so has no account.
    manager_id: Text? = if manager is some(n) and Int(n % 8) != i { "p{n % 8}" } else { none }
    details = Details { name, job_title, manager_id }
    known = employee(UserName.of("p{i}") else panic("it fits"))
    everyone.push(Person { ..known, name, details, is_disabled })
  }

  comes_back_unchanged(everyone)
}

test "spaces that were typed round a name or a job title aren't a change" {
  name: UserName = each(" Ann ", "\u{feff}Ann\u{a0}")
  details = Details { name, job_title: "  ", manager_id: none }
  comes_back_unchanged([Person { ..employee("Ann"), name, details }])
}
