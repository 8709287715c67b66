import random
import tasks
import test_tabs { BrowserTab, css, open_tab }
import server/scenarios { Checkpoint, TestClient, checkpoint, consistently }
import ./approvals
import ./forms
import ./nominations
import ./reports
import ./sharing
import ./account { accepts, signed_in }
import ./company { Company, Employee, hire }
import ./import_plan { five_problems, four_people }
import ./main { play }
import ./profiles { Details, edit_details, set_manager }
import ./reviews { advance }
import ./people_csv { joiners }
import ./progress
import ./limits

with scenarios

pub fn previewed(organizer: TestClient, list: Str, is_ticked: Bool = false) -> Proposal {
  :ready(proposal) = organizer.send(Server.imports.preview(list.bytes, is_ticked))
    else panic("the list has problems")
  proposal
}

fn named(proposal: Proposal, effect: Effect) -> List<Text> {
  proposal.lines.filter(line => line.effect == effect).map(line => line.name)
}

fn everyone(organizer: TestClient) -> List<Person> { organizer.send(Server.people.list()) }

test "a preview shows the old and the new, and changes nothing" {
  play(() => {
    olga = Company.before_any_review().olga.client
    (before, since) = (everyone(olga), checkpoint())
    shown = previewed(olga, joiners)
    expect shown.counts == Counts { invited: 2, changed: 1, unchanged: 1 }
    expect named(shown, :invited) == ["Ng, Eve", "Fay Müller"]
    expect shown.lines[2] == PreviewLine {
      effect: :changed,
      name: "Ann",
      email: "ann@example.com",
      differences: [
        Difference { label: "Job title", was: "", now: "Designer" },
        Difference { label: "Manager", was: "Mia (mia@example.com)", now: "Cy (cy@example.com)" },
      ],
    }

    expect everyone(olga) == before
    expect consistently(20s, () => since.outgoing_calls("MAIL").is_empty())
  })
}

test "who is disabled, and who is kept, depends on who imports" {
  play(() => {
    Company { admin, olga, .. } = Company.before_any_review()
    expect previewed(olga.client, four_people).counts == Counts { unchanged: 4 }

    hers = previewed(olga.client, four_people, is_ticked: true)
    expect hers.counts == Counts { disabled: 1, kept: 3, unchanged: 4 }
    expect named(hers, :disabled) == ["Di"] and named(hers, :kept) == ["Admin", "Olga", "Omar"]

    admins = previewed(admin, four_people, is_ticked: true)
    expect named(admins, :disabled) == ["Olga", "Omar", "Di"] and named(admins, :kept) == ["Admin"]

    managed = """
      Name,Email,Manager
      Mia,mia@example.com,
      Ann,ann@example.com,mia@example.com
      Bo,bo@example.com,mia@example.com
      Cy,cy@example.com,di@example.com
      """
    expect previewed(olga.client, managed).counts == Counts { changed: 1, unchanged: 3 }
    expect olga.client.send(Server.imports.preview(managed.bytes, true)) is :problems(found)
      and found.map(it => it.row) == [5]
  })
}

// Only Di's form about Ann and Cy's about Bo are filled in.
fn company_being_rated() -> Company {
  firm = Company(usual_limit: 5)
  Company { admin, ann, bo, cy, di, .. } = firm
  for (subject, reviewer) in [(ann, bo), (ann, cy), (ann, di), (bo, cy), (bo, di)] {
    firm.assign(subject, reviewer)
  }

  advance(admin)
  di.rate(ann, [3, 3, 3])
  cy.rate(bo, [3, 3, 3])
  firm
}

fn all_but_di(manager: Str) -> Text {
  """
    Name,Email,Manager
    Admin,admin@example.com,
    Olga,olga@example.com,
    Omar,omar@example.com,
    Mia,mia@example.com,
    Ann,ann@example.com,{manager}@example.com
    Bo,bo@example.com,{manager}@example.com
    Cy,cy@example.com,
    """
}

test "a preview counts the names that would be declined, while a review is open" {
  play(() => {
    Company { admin, olga, mia, bo, cy, di, .. } = company_being_rated()
    expected = Counts { changed: 2, disabled: 1, unchanged: 5, declined: 2 }
    expect previewed(olga.client, all_but_di("cy"), is_ticked: true).counts == expected

    // A waiting name counts, and one that's already declined doesn't.
    di.nominate(mia)
    mia.client.send(Server.approvals.decide(approvals.seen(bo, di, :approved), :declined))
    cy.nominate(di)
    expect previewed(olga.client, all_but_di("cy"), is_ticked: true).counts.declined == 3

    advance(admin)
    expect previewed(olga.client, all_but_di("cy"), is_ticked: true).counts.declined is none
  })
}

// ## Applying it

pub fn imported(organizer: TestClient, list: Str, is_ticked: Bool = false) -> Counts {
  shown = previewed(organizer, list, is_ticked)
  done = organizer.send(Server.imports.apply(list.bytes, is_ticked, shown.fingerprint))
  expect done == shown.counts
  done
}

// Each person's name, job title and manager.
fn described(organizer: TestClient, logins: [Text]) -> List<Text> {
  all = everyone(organizer)
  logins
    .flat_map(login => all.filter(it => it.email == "{login}@example.com"))
    .map(it => "{it.name}|{it.details.job_title}|{it.manager_name else ""}")
}

// Who has been mailed, once all the mail has had time to go.
fn mailed(since: Checkpoint) -> List<Text> {
  scenarios.wait(20s)
  names: List<Text> = ["eve", "fay", "admin", "olga", "omar", "mia", "ann", "bo", "cy", "di"]
  names.flat_map(name => since.outgoing_calls("MAIL {name}@example.com").map(_ => name))
}

test "an import invites each new address once, and the same list again changes nothing" {
  play(() => {
    olga = Company.before_any_review().olga.client
    since = checkpoint()
    expect imported(olga, joiners) == Counts { invited: 2, changed: 1, unchanged: 1 }
    after = everyone(olga)
    expect after.size == 10 and after[8..].all(it => it.is_invited and it.role == :member)
    expect described(olga, ["ann", "bo", "eve", "fay"])
      == ["Ann|Designer|Cy", "Bo||Mia", "Ng, Eve|Analyst|Fay Müller", "Fay Müller|Director|"]

    first_link = account.mailed_code("eve", since)
    expect imported(olga, joiners) == Counts { unchanged: 4 }
    expect everyone(olga) == after

    // She hasn't accepted yet, and still gets no second mail.
    expect imported(olga, "Name,Email\nEve Ng,EVE@example.com") == Counts { changed: 1 }
    expect mailed(since) == ["eve", "fay"]
    expect accepts(first_link)
    expect signed_in("eve").send(Server.account.my_name()) == "Eve Ng"
  })
}

test "a missing column is left alone, an empty cell is cleared, and no role changes" {
  play(() => {
    olga = Company.before_any_review().olga.client
    roles_before = everyone(olga).map(it => it.role)
    _ = imported(olga, "Name,Email,Role\nAnn Lee,ann@example.com,Admin\nAl,admin@example.com,")
    expect described(olga, ["admin", "ann"]) == ["Al||", "Ann Lee||Mia"]
    _ = imported(olga, "Name,Email,Manager\nAnn Lee,ann@example.com,")
    expect described(olga, ["ann"]) == ["Ann Lee||"]
    expect everyone(olga).map(it => it.role) == roles_before
  })
}

test "a list with a problem can't be applied, even without the page" {
  play(() => {
    olga = Company.before_any_review().olga.client
    since = checkpoint()
    just_eve = previewed(olga, "Name,Email,Manager\nEve,eve@example.com,").fingerprint
    for fingerprint in ["", just_eve] {
      expect olga.send(Server.imports.apply(five_problems.bytes, false, fingerprint)) fails e
        and e.kind is :invalid
        and e.message.contains("has problems")
    }

    expect everyone(olga).size == 8 and mailed(since) == []
  })
}

test "someone whom an import disables is signed out, and those it keeps aren't" {
  play(() => {
    Company { admin, olga, omar, di, .. } = Company.before_any_review()
    _ = imported(olga.client, four_people, is_ticked: true)
    expect di.client.send(Server.account.my_name()) fails e and e.kind is :signed_out
    expect everyone(omar.client).filter(it => it.is_disabled).map(it => it.name) == ["Di"]

    _ = imported(admin, four_people, is_ticked: true)
    expect everyone(admin).filter(it => it.is_disabled).map(it => it.name) == ["Olga", "Omar", "Di"]
  })
}

fn nominees(subject: Employee) -> List<Text> {
  subject.client.send(Server.nominations.mine()).nominees
    .map(it => "{it.colleague.name} {it.status.name}")
}

test "a new manager's and a leaver's blank forms are declined for good, and filled ones count" {
  play(() => {
    Company { olga, ann, bo, .. } = company_being_rated()
    expect imported(olga.client, all_but_di("cy"), is_ticked: true).declined == 2
    expected: List<Text> = [
      "Bo approved", "Cy declined", "Di approved", "Cy approved", "Di declined",
    ]
    expect nominees(ann) + nominees(bo) == expected

    rows = olga.client.send(Server.progress.everyone())
    expect rows.filter(it => it.answered == 1).map(it => it.person.name) == ["Ann", "Bo"]
    expect rows.first_where(it => it.person.name == "Cy")?.load
      == limits.Load { forms: 1, limit: 5, waiting: 0 }

    since = checkpoint()
    expect imported(olga.client, "{all_but_di("mia")}\nDi,di@example.com,", is_ticked: true)
      == Counts { changed: 2, enabled: 1, unchanged: 5, declined: 0 }
    expect nominees(ann) + nominees(bo) == expected
    expect signed_in("di").send(Server.forms.mine()).size == 2 and mailed(since) == []
  })
}

test "a share lasts through an import, until one changes the manager or disables them" {
  leaves = each(false, true)
  play(() => {
    Company { admin, olga, mia, ann, .. } = Company().with_sample_forms().closed()
    ann.client.send(Server.sharing.start(2027, mia.id))
    reading = Server.reports.one(2027, ann.id)
    figures = ann.client.send(reading).lines

    _ = imported(olga.client, "Name,Email,Job title\nAnn,ann@example.com,Designer")
    expect mia.client.send(reading).subject.job_title == "Designer"

    lists: List<Text> = if leaves {
      ["Name,Email\nAnn,ann@example.com\nCy,cy@example.com", four_people]
    } else {
      ["cy", "mia"].map(it => "Name,Email,Manager\nAnn,ann@example.com,{it}@example.com")
    }

    for list in lists {
      _ = imported(olga.client, list, is_ticked: leaves)
      is_away = everyone(admin).any(it => it.id == mia.id and it.is_disabled)
      readers: List<Text> = if is_away { ["cy"] } else { ["cy", "mia"] }
      for reader in readers {
        expect signed_in(reader).send(reading) fails e and e.kind is :not_found
      }

      expect ann.client.send(reading).lines == figures
    }

    expect described(admin, ["ann"]) == ["Ann|Designer|Mia"]
  })
}

test "an import is refused if it would do something other than its preview showed" {
  meanwhile = each("moved", "retitled", "invited", "disabled")
  play(() => {
    Company { olga, omar, ann, bo, cy, di, .. } = Company.before_any_review()
    shown = previewed(olga.client, joiners)
    match meanwhile {
      "moved" => set_manager(omar.client, ann.id, di.id)
      "retitled" => edit_details(omar.client, bo.id, it => Details { ..it, job_title: "Chef" })
      "invited" => omar.client.send(Server.people.invite("Fay", "fay@example.com", :member))
      else => omar.client.send(Server.people.set_disabled(cy.id, true))
    }

    before = everyone(olga.client)
    expect olga.client.send(Server.imports.apply(joiners.bytes, false, shown.fingerprint)) fails e
      and e.code == "outdated"
    expect everyone(olga.client) == before
  })
}

test "a preview of part of the company doesn't let a list be applied as the whole of it" {
  play(() => {
    olga = Company.before_any_review().olga.client
    shown = previewed(olga, four_people)
    expect olga.send(Server.imports.apply(four_people.bytes, true, shown.fingerprint)) fails e
      and e.code == "outdated"
  })
}

test "other activity doesn't stop an import" {
  play(() => {
    Company { olga, omar, mia, ann, cy, di, .. } = company_being_rated()
    list = "Name,Email,Manager\nAnn,ann@example.com,cy@example.com\nCy,cy@example.com,"
    shown = previewed(olga.client, list, is_ticked: true)
    expect shown.counts == Counts { changed: 1, disabled: 3, kept: 3, unchanged: 1, declined: 3 }

    edit_details(omar.client, mia.id, it => Details { ..it, name: "Mia Lee" })
    for person in [ann, di] {
      edit_details(omar.client, person.id, it => Details { ..it, job_title: "Chef" })
    }

    _ = hire("Otto", :staff)
    cy.rate(ann, [3, 3, 3])
    expect olga.client.send(Server.imports.apply(list.bytes, true, shown.fingerprint))
      == Counts { ..shown.counts, kept: 4, declined: 2 }
    expect described(olga.client, ["ann"]) == ["Ann|Chef|Cy"]
  })
}

test "an employee is refused the preview, the apply and the download" {
  play(() => {
    Company { olga, mia, .. } = Company.before_any_review()
    shown = previewed(olga.client, joiners)
    expect mia.client.send(Server.imports.preview(joiners.bytes, false)) fails e
      and e.kind is :forbidden
    expect mia.client.send(Server.imports.apply(joiners.bytes, false, shown.fingerprint)) fails e
      and e.kind is :forbidden
    expect mia.client.get("/people.csv").status() == 403
  })
}

test "the download changes nothing when it's brought straight back" {
  play(() => {
    Company { olga, mia, bo, .. } = Company.before_any_review()
    edit_details(olga.client, bo.id, it => Details { ..it, name: `=Bo "B", Jr` })
    olga.client.send(Server.people.set_disabled(mia.id, true))
    before = everyone(olga.client)
    expect imported(olga.client, olga.client.get("/people.csv").body, is_ticked: true)
      == Counts { unchanged: 7 }
    expect everyone(olga.client) == before
  })
}

test "if mail isn't set up, only a list that invites nobody is applied" {
  play(() => {
    olga = Company.before_any_review().olga.client
    scenarios.start(["SMTP="])
    expect imported(olga, joiners) fails e and e.message == "This site can't send email yet."
    expect imported(olga, "Name,Email\nAnn Lee,ann@example.com") == Counts { changed: 1 }
    expect everyone(olga).size == 8
  })
}

// ## A leaver's address

pub fn problems_in(organizer: TestClient, list: Str, is_ticked: Bool = false) -> List<Problem> {
  match organizer.send(Server.imports.preview(list.bytes, is_ticked)) {
    :problems(found) => found
    :ready(_) => []
  }
}

fn disabled_names(organizer: TestClient) -> List<Text> {
  everyone(organizer).filter(it => it.is_disabled).map(it => it.name)
}

const bo_newman = "Name,Email\nBo Newman,bo@example.com\nFay,fay@example.com"

const bos_address = Problem {
  row: 2,
  message: "bo@example.com belongs to Bo, whose account is disabled. A newcomer needs another address. Someone who has come back can be enabled by hand first.",
}

test "a list can't give a leaver's account to another name, but can change its capitals" {
  play(() => {
    Company { olga, bo, .. } = Company.before_any_review()
    shown_before = previewed(olga.client, bo_newman)
    olga.client.send(Server.people.set_disabled(bo.id, true))
    (before, since) = (everyone(olga.client), checkpoint())
    expect problems_in(olga.client, bo_newman) == [bos_address]
    applying = Server.imports.apply(bo_newman.bytes, false, shown_before.fingerprint)
    expect olga.client.send(applying) fails e and e.message.contains("has problems")
    expect everyone(olga.client) == before and mailed(since) == []

    expect imported(olga.client, "Name,Email\nBO,Bo@example.com\nFay,fay@example.com")
      == Counts { invited: 1, changed: 1, enabled: 1 }
    expect signed_in("bo").send(Server.account.my_name()) == "BO"
  })
}

test "that's so even for an account that this organizer couldn't enable" {
  play(() => {
    Company { admin, olga, bo, .. } = Company.before_any_review()
    admin.send(Server.people.set_role(bo.id, :staff))
    admin.send(Server.people.set_disabled(bo.id, true))
    for organizer in [olga.client, admin] {
      expect problems_in(organizer, bo_newman) == [bos_address]
    }

    expect imported(olga.client, "Name,Email\nBo,bo@example.com") == Counts { kept: 1 }
    expect disabled_names(olga.client) == ["Bo"]
  })
}

test "someone who comes back under a new name is enabled by hand, and keeps their reports" {
  play(() => {
    Company { admin, olga, di, .. } = Company()
    edit_details(olga.client, di.id, it => Details { ..it, name: "Di Shaw" })
    advance(admin)
    di.rate(di, [1, 2, 3])
    advance(admin)
    lines = di.client.send(Server.reports.one(2027, di.id)).lines
    olga.client.send(Server.people.set_disabled(di.id, true))

    list = "Name,Email\nDi Okoye,di@example.com"
    expect problems_in(olga.client, list) is [problem] and problem.message.contains("Di Shaw")
    olga.client.send(Server.people.set_disabled(di.id, false))
    expect imported(olga.client, list) == Counts { changed: 1 }
    expect signed_in("di").send(Server.reports.mine()).map(it => (it.subject.name, it.lines))
      == [(Text("Di Okoye"), lines)]
  })
}

// ## A new address

test "a list only invites addresses that Sign in takes, and says what's wrong with the rest"
    with test_tabs {
  play(() => {
    olga = Company.before_any_review().olga.client
    refused: List<Text> = ["o’neil@example.com", "jörg@example.com", "a@bücher.de", "a@-x.com"]
    taken: List<Text> = ["o'neil@example.com", "a@xn--bcher-kva.de"]
    (list, since) = (list_of(refused + taken), checkpoint())
    expect problems_in(olga, list).map(it => "{it.row}: {it.message}") == [
      "2: Sign in won't take “o’neil@example.com”, since it has “’”, which is outside ASCII. That's a curly apostrophe, so type a straight one.",
      "3: Sign in won't take “jörg@example.com”, since it has “ö”, which is outside ASCII.",
      "4: Sign in won't take “a@bücher.de”, since it has “ü”, which is outside ASCII. Write the domain in its xn-- form.",
      "5: Sign in won't take “a@-x.com”, since a part of its domain begins or ends with a hyphen, or is over 63 characters.",
    ]

    expect olga.send(Server.imports.apply(list.bytes, false, "")) fails e
      and e.message.contains("has problems")
    expect consistently(20s, () => since.outgoing_calls("MAIL").is_empty())

    expect imported(olga, list_of(taken)) == Counts { invited: 2 }
    for email in taken { join_through_page(email, since) }
  })
}

fn list_of(emails: [Text]) -> Text { "Name,Email\n{emails.map(it => "Al,{it}").join("\n")}" }

// Uses the link that was mailed to this address, and then signs in with it.
fn join_through_page(email: Str, since: Checkpoint) {
  tab = open_tab("/reset#{account.code_mailed_to(email, since)}", browser: email)
  tab.type("Password", "a-password")
  tab.click("Set password")
  tab.click("Sign in with it")
  tab.type("Email", email)
  tab.type("Password", "a-password")
  tab.click("Sign in")
  expect tab.is_visible("Sign out")
}

// An ordinary address, with one or two odd pieces put in anywhere.
fn draw_address(edit rng: random.Rng, number: Int) -> Text {
  pieces: List<Text> = [
    "ö",
    "’",
    "ß",
    "\u{212a}",
    "\u{301}",
    "。",
    "..",
    "/.",
    "=?",
    "xn--",
    "Z",
    "7",
  ]
    + ["d".repeat(62), "d".repeat(63)]
    + `!#$%&'*+-./:=?@[\]^_{|}~`.bytes.map(byte => "{Char(byte)}")
  var parts: List<Text> = ["a", "{number}", "@", "b", ".", "c", "d"]
  for _ in 0..=rng.below(2) {
    parts.insert(rng.below(parts.size + 1), pieces[rng.below(pieces.size)])
  }

  parts.join("")
}

test "whatever their address, anyone whom a list invites gets a link and can sign in" (seed: u64)
    with test_tabs {
  set_time_limit(5m)
  play(() => {
    admin = signed_in("admin")
    var rng = random.new(seed)
    for number in 0..12 {
      email = draw_address(edit rng, number)
      (list, since) = (list_of([email]), checkpoint())
      if problems_in(admin, list).is_empty() and imported(admin, list).invited == 1 {
        join_through_page(everyone(admin).last()?.email else panic("they're listed"), since)
      }
    }
  })
}

test "an address that an earlier release invited is still matched, and comes back unchanged" {
  play(() => {
    olga = Company.before_any_review().olga.client
    for email in ["jörg@example.com", "a@-x.com"] {
      olga.send(Server.people.invite("Al", email, :member))
    }

    expect imported(olga, olga.get("/people.csv").body, is_ticked: true) == Counts { unchanged: 10 }
    expect imported(olga, "Name,Email,Manager\nJörg,JÖRG@example.com,a@-x.com")
      == Counts { changed: 1 }
  })
}

// ## The page

fn choose(tab: BrowserTab, file: [u8]) {
  tab.add_file("staff.csv", "text/csv", file)
  tab.type(css("input[type=file]"), "staff.csv")
}

fn open_import(organizer: TestClient, file: [u8]) -> BrowserTab {
  tab = organizer.open_tab("/people")
  tab.click("Import a list")
  choose(tab, file)
  tab
}

// Invited, changed, enabled, disabled, kept and unchanged.
fn figures(tab: BrowserTab) -> Text { tab.texts(css("dialog dd")).join(" ") }

fn column(tab: BrowserTab, selector: Str) -> List<Text> {
  tab.texts(css("dialog tbody {selector}"))
}

test "an organizer previews a list and cancels, and then applies it" with test_tabs {
  play(() => {
    olga = Company.before_any_review().olga.client
    since = checkpoint()
    tab = open_import(olga, joiners)
    expect not tab.is_checked("This is the whole company")
    expect tab.texts(css("dialog dt"))
      == ["Invited", "Changed", "Enabled", "Disabled", "Kept", "Unchanged"]
    expect figures(tab) == "2 1 0 0 0 1"
    expect column(tab, "b") == ["Fay Müller", "Ng, Eve", "Ann"]
    expect column(tab, ".badge") == ["Invited", "Invited", "Changed"]
    expect column(tab, "td:last-child div div") == [
      "Job title: Director",
      "Job title: Analyst",
      "Manager: Fay Müller (fay@example.com)",
      "Job title: none → Designer",
      "Manager: Mia (mia@example.com) → Cy (cy@example.com)",
    ]

    expect not tab.screen().contains("declined")
    tab.click("This is the whole company")
    tab.click("Cancel")
    expect everyone(olga).size == 8 and mailed(since) == []

    tab.click("Import a list")
    expect not tab.is_checked("This is the whole company") and tab.is_disabled("Apply")
    choose(tab, joiners)
    tab.click("Apply")
    expect tab.is_visible("The list was applied: 2 invited, 1 changed, 1 unchanged.")
    expect tab.count(css("tbody tr")) == 10 and mailed(since) == ["eve", "fay"]

    tab.click("Import a list")
    choose(tab, joiners)
    expect figures(tab) == "0 0 0 0 0 4" and tab.is_visible("This list would change nothing.")
  })
}

test "ticking the box previews the list again, with those to be disabled first" with test_tabs {
  play(() => {
    tab = open_import(company_being_rated().olga.client, all_but_di("cy"))
    expect figures(tab) == "0 2 0 0 0 5" and tab.count(css("dialog .danger")) == 0
    expect tab.is_visible(
      "As of now, 1 waiting or approved name in the open review would be declined."
    )

    tab.click("This is the whole company")
    expect figures(tab) == "0 2 0 1 0 5" and column(tab, "b") == ["Di", "Ann", "Bo"]
    expect column(tab, ".danger") == ["Disabled"]
    expect tab.is_visible("1 person isn't on the list, and would be disabled and signed out.")
    expect tab.screen().contains("2 waiting or approved names")

    tab.click("Apply")
    expect tab.is_visible(
      "The list was applied: 2 changed, 1 disabled, 5 unchanged. 2 names were declined in the open review."
    )

    tab.click("Import a list")
    tab.click("This is the whole company")
    choose(tab, "{four_people}\nDI,di@example.com")
    expect figures(tab) == "0 1 1 0 3 4"
    expect column(tab, "b") == ["Di", "Di", "Admin", "Olga", "Omar"]
    expect column(tab, "td:last-child")[..3]
      == ["Name: Di → DI", "Back on the list.", "You may not disable or enable this account."]
  })
}

test "the page lists every problem, or says why a file is refused" with test_tabs {
  play(() => {
    tab = open_import(Company.before_any_review().olga.client, five_problems)
    expect tab.screen().contains("This list has 5 problems") and tab.is_disabled("Apply")
    expect column(tab, "tr > :first-child") == ["4", "5", "6", "7", "8"]
    expect column(tab, "tr > :last-child")[1] == "The name is missing."

    choose(tab, joiners)
    expect tab.is_enabled("Apply")
    choose(tab, concat(["Name,Email\nFay M", [0xfc], "ller,fay@example.com"]))
    expect tab.screen().contains("That file isn't CSV in UTF-8.")
    expect tab.is_disabled("Apply") and figures(tab) == ""
  })
}

test "a preview that's out of date gives way to a fresh one, with the reason" with test_tabs {
  is_ann_moved = each(true, false)
  play(() => {
    Company { olga, omar, ann, di, .. } = Company.before_any_review()
    tab = open_import(olga.client, joiners)
    if is_ann_moved {
      set_manager(omar.client, ann.id, di.id)
      tab.click("Apply")
      expect tab.screen().contains("Nothing was applied. Someone's account or details changed")
      expect tab.is_visible("Manager: Di (di@example.com) → Cy (cy@example.com)")
      expect everyone(olga.client).size == 8
    } else {
      edit_details(omar.client, di.id, it => Details { ..it, job_title: "Chef" })
    }

    tab.click("Apply")
    expect tab.is_visible("The list was applied: 2 invited, 1 changed, 1 unchanged.")
  })
}

test "if the reply is lost, the organizer is still told what was done" with test_tabs {
  play(() => {
    olga = Company.before_any_review().olga.client
    (tab, since) = (open_import(olga, joiners), checkpoint())
    tab.set_network(:lost_reply(1))
    tab.click("Apply")
    expect mailed(since) == ["eve", "fay"]
    expect tab.is_visible("The list was applied: 2 invited, 1 changed, 1 unchanged.")
  })
}

// ## Races, crashes and size

test "when two organizers apply one list together, each joiner gets one account and one mail" {
  set_time_limit(2m)
  play(() => {
    Company { olga, omar, .. } = Company.before_any_review()
    (both, since) = ([olga.client, omar.client], checkpoint())
    shown = both.map(organizer => previewed(organizer, joiners))
    simulate(only: [], () => {
      replies = tasks.map_index(2, i => {
        both[i].post_call(Server.imports.apply(joiners.bytes, false, shown[i].fingerprint))
      })

      expect replies.count(reply => reply.status() == 200) == 1
      expect replies.count(reply => reply.contains("Nothing was applied.")) == 1
    })

    expect everyone(olga.client).size == 10 and mailed(since) == ["eve", "fay"]
  })
}

test "an import that races an edit or an approval is whole, or else doesn't happen" {
  set_time_limit(2m)
  play(() => {
    Company { admin, olga, omar, mia, ann, cy, di, .. } = Company()
    ann.nominate(cy)
    applying =
      Server.imports.apply(joiners.bytes, false, previewed(olga.client, joiners).fingerprint)
    details = Details { name: "Ann", job_title: "", manager_id: mia.id }
    moving = calls.Edit.of(details, Details { ..details, manager_id: di.id })
    simulate(only: [], () => {
      replies = tasks.map_index(3, i => match i {
        0 => olga.client.post_call(applying)
        1 => omar.client.post_call(Server.profiles.set_details(ann.id, moving))
        else => mia.client.post_call(Server.approvals.decide(approvals.seen(ann, cy), :approved))
      })

      is_applied = replies[0].status() == 200
      expect is_applied != (replies[1].status() == 200)
      expect everyone(admin).size == if is_applied { 10 } else { 8 }
      expect described(admin, ["ann"])[0] == if is_applied { "Ann|Designer|Cy" } else { "Ann||Di" }
      expect (nominees(ann) == ["Cy declined"]) == is_applied
    })
  })
}

test "whatever fails, an import is saved wholly or not at all, and mails only if it's saved" {
  set_time_limit(5m)
  play(() => {
    Company { olga, ann, bo, di, .. } = company_being_rated()
    list: Text = "{all_but_di("cy")}\nEve,eve@example.com,cy@example.com"
    (shown, before) = (previewed(olga.client, list, is_ticked: true), everyone(olga.client))
    since = checkpoint()
    reply = simulate(() => {
      olga.client.post_call(Server.imports.apply(list.bytes, true, shown.fingerprint))
    })

    left = previewed(olga.client, list, is_ticked: true)
    if everyone(olga.client) == before {
      expect reply.end is not :status(200) and left == shown and mailed(since) == []
      expect di.client.send(Server.account.my_name()) == "Di"
    } else {
      expect left.counts == Counts { unchanged: 8, declined: 0 }
      expect nominees(ann)[1] == "Cy declined" and nominees(bo)[1] == "Di declined"
      expect scenarios.becomes_true(
        30m,
        () => not since.outgoing_calls("MAIL eve@example.com").is_empty(),
      )
    }
  })
}

test "2,000 joiners are previewed a page at a time, and each gets one invitation" with test_tabs {
  set_time_limit(10m)
  play(() => {
    olga = Company.before_any_review().olga.client
    (tab, since) = (open_import(olga, people_csv.chain(2001)), checkpoint())
    expect tab.screen().contains("That list has over 2,000 people.") and tab.is_disabled("Apply")

    choose(tab, people_csv.chain(2000))
    expect figures(tab) == "2,000 0 0 0 0 0" and column(tab, "b").size == 25
    tab.type(css("dialog input[type=search]"), "p2000@")
    expect column(tab, "b") == ["Person 1999", "Person 2000"]
    tab.click("Apply")
    expect tab.is_visible("The list was applied: 2,000 invited.")

    managers = Map.of(everyone(olga), it => (it.name, it.manager_name))
    for i in 1..=2000 {
      expect managers["Person {i}"] == if i < 2000 { some("Person {i + 1}") } else { none }
    }

    expect scenarios.becomes_true(10m, () => since.outgoing_calls("MAIL").size >= 2000)
    scenarios.wait(20s)
    mails = since.outgoing_calls("MAIL")
    expect mails.size == 2000 and Set.of(mails.map(mail => mail.header("to"))).size == 2000
  })
}

test "a list takes two addresses for one just when inviting by hand does, and is no laxer" {
  play(() => {
    admin = signed_in("admin")
    emails: List<Text> = [
      "Ünï@Müller.de",
      "ünï@müller.DE",
      "u\u{308}nï@müller.de",
      "ΣΑΣ@x.io",
      "σας@x.io",
      "ß@x.io",
      "ss@x.io",
      "\u{17f}@x.io",
      "S@x.io",
      "\u{212a}@x.io",
      "k@x.io",
      "İ@x.io",
      "i@x.io",
      "=a@x.io",
      "\u{1f0}@x.io",
      "J\u{30c}@x.io",
      "\u{1fb3}@x.io",
      "α\u{345}@x.io",
      "αι@x.io",
      "ﬁ@x.io",
      "fi@x.io",
      "a@x",
      "a b@x.io",
      "<s>@x.io",
      "a\u{200b}@x.io",
      "{"a".repeat(65)}@x.io",
    ]

    for email in emails {
      shown = admin.send(Server.imports.preview("Name,Email\nAl,{email}".bytes, false))
      size = everyone(admin).size
      is_taken = admin.post_call(Server.people.invite("Al", email, :member)).status() == 200
      added = everyone(admin).size - size
      is_refused = not is_taken or (added == 1 and email.bytes.any(byte => byte > 0x7f))
      match shown {
        :ready(it) => expect not is_refused and it.counts.invited == added
        :problems(_) => expect is_refused
      }
    }
  })
}
