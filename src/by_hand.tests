// A slow model of an import, which makes each change through the dialogs' own mutations.
import calls { CallError }
import random
import server/scenarios { TestClient }
import ../share/plan
import ./account { signed_in }
import ./company { Company }
import ./imports
import ./main { play }
import ./nominations
import ./people { id_of, Person }
import ./profiles { Details, edit_details, set_manager }
import ./reports
import ./reviews { advance, sample_plan }
import ./sharing
import ./state { JobTitle, UserName }

// People go by the start of their address. A manager of "" is none.
data Listed { login: Text, name: UserName, job_title: JobTitle, manager: Text }
data Drawn { rows: List<Listed>, has_titles: Bool, has_managers: Bool, is_ticked: Bool }

fn Drawn.text(self) -> Text {
  var list = "Name,Email"
  if @has_titles { list.add(",Job title") }
  if @has_managers { list.add(",Manager") }
  for row in @rows {
    list.add("\n{row.name},{row.login}@example.com")
    if @has_titles { list.add(",{row.job_title}") }
    if @has_managers {
      list.add(if row.manager == "" { "," } else { ",{row.manager}@example.com" })
    }
  }

  list
}

fn draw_list(edit rng: random.Rng) -> Drawn {
  var others: List<Text> = ["admin", "olga", "omar", "mia", "ann", "bo", "di", "eve", "fay"]
  rng.shuffle(edit others)
  logins = others[rng.below(5)..] + [Text("cy")]
  var rows = List<Listed>()
  for login in logins {
    // Omar may be kept disabled, which would be a problem.
    manager = logins[rng.below(logins.size)]
    rows.push(Listed {
      login,
      name: UserName.of("{login} {rng.below(2)}") else panic("it fits"),
      job_title: if rng.below(2) == 0 { "" } else { "Chef" },
      manager: if manager == login or manager == "omar" or rng.below(4) == 0 {
        ""
      } else {
        manager
      },
    })
  }

  Drawn {
    rows,
    has_titles: rng.below(2) == 0,
    has_managers: rng.below(4) > 0,
    is_ticked: rng.below(2) == 0,
  }
}

// Last year's reports are shared, this year's names are at every stage, and some people have left.
fn draw_company(edit rng: random.Rng) -> Company {
  firm = Company.before_any_review()
  Company { admin, omar, mia, ann, bo, cy, di, .. } = firm
  admin.send(Server.reviews.start(2026, sample_plan()))
  for _ in 0..2 { advance(admin) }
  for report in [ann, bo] { report.client.send(Server.sharing.start(2026, mia.id)) }
  admin.send(Server.reviews.start(2027, plan.Plan { ..sample_plan(), usual_limit: 5 }))
  advance(admin)
  for subject in [ann, bo, cy, di] {
    for reviewer in [ann, bo, cy, di].filter(it => it.id != subject.id) {
      stage = rng.below(4)
      if stage == 1 { subject.nominate(reviewer) }
      if stage >= 2 { firm.assign(subject, reviewer) }
      if stage == 3 { reviewer.rate(subject, [3, 3, 3]) }
    }
  }

  if rng.below(4) == 0 { set_manager(admin, bo.id, di.id) }
  for leaver in [omar, di, mia] {
    if rng.below(4) == 0 { admin.send(Server.people.set_disabled(leaver.id, true)) }
  }

  firm
}

fn everyone(organizer: TestClient) -> List<Person> {
  organizer.send(Server.people.list()).sorted_by(it => it.email[..])
}

fn set_disabled_if_allowed(organizer: TestClient, id: Str, is_disabled: Bool) {
  organizer.send(Server.people.set_disabled(id, is_disabled)) catch e {
    expect e.kind is :forbidden
  }
}

// A row with a disabled account's address and another name is a problem. This gives those rows'
// numbers, and the list with the leaver's own name on each, in capitals.
fn mended(organizer: TestClient, take list: Drawn) -> (List<Int>, Drawn) {
  leavers = everyone(organizer).filter(it => it.is_disabled)
  var numbers = List<Int>()
  for i, edit row in list.rows {
    leaver = leavers.first_where(it => it.email == "{row.login}@example.com") else continue
    if row.name.lower_ascii() == leaver.name.lower_ascii() { continue }
    numbers.push(i + 2)
    row.name = UserName.of(leaver.name.upper_ascii()) else panic("it fits")
  }

  (numbers, list)
}

fn do_by_hand(organizer: TestClient, drawn: Drawn) {
  (_, list) = mended(organizer, drawn)
  before = everyone(organizer)
  for row in list.rows {
    email: Text = "{row.login}@example.com"
    match before.first_where(it => it.email == email) {
      some(known) => set_disabled_if_allowed(organizer, known.id, false)
      none => organizer.send(Server.people.invite(row.name, email, :member))
    }
  }

  for row in list.rows {
    id = id_of(organizer, row.login)
    shows_manager = everyone(organizer).any(it => it.id == id and it.manager_name is not none)
    manager_id: Text? = if row.manager == "" { none } else { id_of(organizer, row.manager) }
    sets_manager = list.has_managers and (shows_manager or manager_id is not none)
    edit_details(organizer, id, it => Details {
      name: row.name,
      job_title: if list.has_titles { row.job_title } else { it.job_title },
      manager_id: if sets_manager { manager_id } else { it.manager_id },
    })
  }

  for person in before {
    if list.is_ticked and not list.rows.any(it => "{it.login}@example.com" == person.email) {
      set_disabled_if_allowed(organizer, person.id, true)
    }
  }
}

// Everyone is enabled partway through, so that they can be asked what they see.
fn outcome(admin: TestClient) -> List<Text> {
  var seen = everyone(admin).map(it => "{it.email} {it.role.name} {it.is_disabled} {it.is_invited}")
  for person in everyone(admin) { set_disabled_if_allowed(admin, person.id, false) }
  for it in everyone(admin) {
    seen.push("{it.name}, {it.details.job_title}, {it.manager_name else ""}")
  }

  for login in ["mia", "ann", "bo", "cy", "di"] {
    client = signed_in(login)
    names = client.send(Server.nominations.mine()).nominees
    seen.append(names.map(it => "{login} asked {it.colleague.name}: {it.status.name}"))
    seen.append(
      client.send(Server.reports.shared_with_me()).map(it => "{login} reads {it.subject.name}")
    )
  }

  seen
}

fn play_drawn(seed: u64, act: fn(TestClient, Drawn) fails CallError) -> List<Text> {
  var seen = List<Text>()
  play(() => {
    var rng = random.new(seed)
    Company { admin, olga, .. } = draw_company(edit rng)
    organizer = if rng.below(2) == 0 { olga.client } else { admin }
    for _ in 0..=rng.below(2) { act(organizer, draw_list(edit rng)) }
    seen = outcome(admin)
  })

  seen
}

test "an import leaves all as the same changes by hand would, and doing it again changes nothing" (
  seed: u64,
) with scenarios {
  set_time_limit(5m)
  by_import = play_drawn(seed, (organizer, drawn) => {
    (problem_rows, list) = mended(organizer, drawn)
    problems = imports.problems_in(organizer, drawn.text(), drawn.is_ticked)
    expect problems.map(it => it.row) == problem_rows
    _ = imports.imported(organizer, list.text(), list.is_ticked)
    again = imports.previewed(organizer, list.text(), list.is_ticked)
    expect again.lines.all(line => line.effect == :kept) and again.counts.declined == 0
  })

  expect by_import == play_drawn(seed, do_by_hand)
}
