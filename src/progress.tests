import random
import test_tabs { BrowserTab, css }
import server/scenarios { wait }
import ./company { Company, Employee }
import ./main { play }
import ./people
import ./pooling { Finding }
import ./profiles { set_manager }
import ./reports
import ./reviews
import ./approvals

with scenarios

// With these forms about Ann, her own 4, 3 and 3 would give one blind spot.
const three_alike: List<List<Int>> = [[2, 3, 3], [2, 3, 3], [2, 3, 3]]

// Each row's cells while rating is open, from its manager to its load.
fn figures(tab: BrowserTab) -> List<Text> {
  tab.texts(css("tbody td")).chunks(8).map(cells => cells[1..7].join(" | "))
}

test "an organizer sees everyone's progress, and is warned of it before closing" with test_tabs {
  play(() => {
    firm = Company().with_sample_forms()
    for reviewer in [firm.cy, firm.di] { firm.assign(firm.bo, reviewer) }
    firm.di.nominate(firm.cy)

    tab = firm.admin.open_tab("/manage")
    expect tab.texts(css(".stats dd:first-of-type")) == ["2 of 8", "1", "7 of 15", "1 of 8"]
    expect figures(tab) == [
      "No manager | 0 approved | 0 | Not filled in | 1 of 1 | 0 of 2 forms",
      "Mia | 4 approved | 4 | Filled in | Done | 1 of 2 forms",
      "Mia | 3 approved | 1 | Filled in | Done | 1 of 2 forms",
      "No manager | 0 approved | 0 | Not filled in | 2 of 3 | 2 of 2 forms, 1 waiting",
      "No manager | 0 approved, 1 waiting | 0 | Not filled in | 2 of 3 | 2 of 2 forms",
      "No manager | 0 approved | 0 | Not filled in | 1 of 2 | 1 of 2 forms",
      "No manager | 0 approved | 0 | Not filled in | 1 of 1 | 0 of 2 forms",
      "No manager | 0 approved | 0 | Not filled in | 1 of 1 | 0 of 2 forms",
    ]

    tab.click("Close the review")
    expect tab.screen()
      .contains("8 forms haven't been filled in, and at least 7 people would get no comparison:")
  })
}

test "a manager sees just their team's progress, and changes a limit" with test_tabs {
  play(() => {
    firm = Company()
    firm.assign(firm.cy, firm.bo)
    expect firm.mia.client.send(Server.progress.everyone()) fails e and e.kind is :forbidden
    expect firm.bo.client.send(Server.progress.team()).is_empty()

    tab = firm.mia.client.open_tab("/team")
    tab.click("Progress and limits")
    tab.click("Change Bo's limit")
    tab.type("Most forms in this review", "0")
    tab.click("Save")
    expect tab.screen().contains("Bo already has 1 form, so that limit is too low.")
    tab.type("Most forms in this review", "4")
    tab.click("Save")
    expect tab.texts(css("tbody .load small")) == ["0 of 2 forms", "1 of 4 forms"]
  })
}

test "three reviewers are enough, and a declined one takes no place" with test_tabs {
  play(() => {
    firm = Company()
    Company { admin, mia, ann, bo, cy, di, .. } = firm
    reviews.advance(admin)
    extra = company.hire("extra")
    ann.nominate(extra)
    mia.client.send(Server.approvals.decide(approvals.seen(ann, extra), :declined))
    for reviewer in [bo, cy, di] {
      firm.assign(ann, reviewer)
      reviewer.rate(ann, [3, 3, 3])
    }

    expect mia.client.open_tab("/team").texts(css(".slate .status"))
      == ["3 approved", "0 approved, needs 3 more"]
    totals = admin.open_tab("/manage").texts(css(".stats dd:first-of-type"))
    expect totals == ["1 of 9", "0", "3 of 12", "1 of 9"]
  })
}

test "a manager reads how many more reviewers someone needs" with test_tabs {
  play(() => {
    Company { mia, bo, di, .. } = Company().with_ann_rated(three_alike)
    bo.nominate(di)
    tab = mia.client.open_tab("/team")
    expect tab.texts(css(".slate .status")) == ["3 approved", "0 approved, needs 3 more"]
    tab.click("Approve Di for Bo")
    expect tab.texts(css(".slate .status")) == ["3 approved", "1 approved, needs 2 more"]
  })
}

// ## The warning before a close

// Reads the warning, and leaves the review open.
fn warning(firm: Company) -> Text {
  tab = firm.admin.open_tab("/manage")
  tab.click("Close the review")
  tab.texts(css("dialog p")).join("")
}

fn findings(subject: Employee) -> List<Finding> {
  subject.client.send(Server.reports.one(2027, subject.id)).lines.map(it => it.comparison.finding)
}

fn gets_comparison(subject: Employee) -> Bool {
  findings(subject).any(it => it is :blind_spot | :hidden_strength | :in_line)
}

fn close_and_list_compared(firm: Company) -> List<Text> {
  tab = firm.admin.open_tab("/manage")
  for button in ["Close the review", "Close it"] { tab.click(button) }
  firm.everyone().filter(it => gets_comparison(it)).map(it => it.name)
}

test "the warning counts someone whom three colleagues rated, but who hasn't rated herself"
    with test_tabs {
  play(() => {
    firm = Company().with_ann_rated(three_alike)
    expect warning(firm)
      == "8 forms haven't been filled in, and at least 8 people would get no comparison: 7 have too few colleagues' forms, and 8 haven't filled in their own form. Skipped skills can leave others without a comparison. Closing gives out the reports, and can't be undone."
    expect close_and_list_compared(firm) == []
  })
}

test "the warning stops counting her once she has rated herself" with test_tabs {
  play(() => {
    firm = Company().with_ann_rated(three_alike)
    firm.ann.rate(firm.ann, [4, 3, 3])
    expect warning(firm).starts_with(
      "7 forms haven't been filled in, and at least 7 people would get no comparison: 7 have too few colleagues' forms, and 7 haven't filled in their own form."
    )
    expect close_and_list_compared(firm) == ["Ann"]
    expect findings(firm.ann) == [:blind_spot, :in_line, :in_line]
  })
}

test "the warning counts each person once, whichever reasons they have" with test_tabs {
  play(() => {
    firm = Company().with_ann_rated(three_alike)
    firm.bo.rate(firm.bo, [3, 3, 3])
    expect warning(firm).starts_with(
      "7 forms haven't been filled in, and at least 8 people would get no comparison: 7 have too few colleagues' forms, and 7 haven't filled in their own form."
    )
  })
}

test "the warning leaves out a disabled account, but not the form that it filled in"
    with test_tabs {
  play(() => {
    firm = Company().with_ann_rated(three_alike)
    firm.admin.send(Server.people.set_disabled(firm.di.id, true))
    expect warning(firm).starts_with(
      "7 forms haven't been filled in, and at least 7 people would get no comparison: 6 have too few colleagues' forms, and 7 haven't filled in their own form."
    )
  })
}

test "the warning gives no reason that applies to nobody, and no number if it counts nobody"
    with test_tabs {
  play(() => {
    firm = Company(usual_limit: 7).with_ann_rated(three_alike)
    Company { admin, mia, ann, bo, cy, di, .. } = firm
    set_manager(admin, firm.admin_as_employee().id, mia.id)
    for subject in firm.everyone() {
      if subject.id != cy.id { subject.rate(subject, [3, 3, 3]) }
      if subject.id == ann.id { continue }
      reviewers = [ann, bo, cy, di].filter(it => it.id != subject.id)
      for reviewer in reviewers[..3] {
        firm.assign(subject, reviewer)
        reviewer.rate(subject, [3, 3, 3])
      }
    }

    expect warning(firm)
      == "1 form hasn't been filled in, and at least 1 person would get no comparison: 1 hasn't filled in their own form. Skipped skills can leave others without a comparison. Closing gives out the reports, and can't be undone."
    cy.rate(cy, [3, 3, 3])
    expect warning(firm)
      == "0 forms haven't been filled in. Skipped skills can still leave someone without a comparison. Closing gives out the reports, and can't be undone."
  })
}

test "last year's forms don't count toward this year's warning" with test_tabs {
  play(() => {
    firm = Company(year: 2026).with_sample_forms().closed()
    firm.admin.send(Server.reviews.start(2027, reviews.sample_plan()))
    reviews.advance(firm.admin)
    expect warning(firm).contains("8 have too few colleagues' forms, and 8 haven't filled in")
  })
}

// ## Finding those without their own form

fn listed(tab: BrowserTab) -> List<Text> { tab.texts(css("tbody .who b")) }

fn marked(tab: BrowserTab) -> List<Text> {
  rows = tab.texts(css("tbody tr"))
  var names = List<Text>()
  for i, name in listed(tab) {
    if rows[i].contains("Not filled in") { names.push(name) }
  }

  names
}

fn narrow(tab: BrowserTab) {
  tab.click("Filter by Own form")
  tab.click("Not filled in")
}

// The organizer's on Manage, and Mia's on Team.
fn open_tables(firm: Company) -> (BrowserTab, BrowserTab) {
  (firm.admin.open_tab("/manage"), firm.mia.client.open_tab("/team?section=progress"))
}

test "both tables mark those without their own form, and narrow to them" with test_tabs {
  play(() => {
    firm = Company().with_ann_rated(three_alike)
    firm.bo.rate(firm.bo, [3, 3, 3])
    (manage, team) = open_tables(firm)
    expect listed(team) == ["Ann", "Bo"] and marked(team) == ["Ann"]
    expect listed(manage).size == 8
      and marked(manage) == ["Admin", "Ann", "Cy", "Di", "Mia", "Olga", "Omar"]

    for tab in [manage, team] { narrow(tab) }
    expect listed(team) == ["Ann"]
    expect listed(manage) == ["Admin", "Ann", "Cy", "Di", "Mia", "Olga", "Omar"]

    firm.ann.rate(firm.ann, [4, 3, 3])
    wait(5s)
    expect listed(team) == []
    expect listed(manage) == ["Admin", "Cy", "Di", "Mia", "Olga", "Omar"]
  })
}

test "neither table marks anyone until rating opens" with test_tabs {
  play(() => {
    firm = Company()
    for reviewer in [firm.bo, firm.cy, firm.di] { firm.assign(firm.ann, reviewer) }
    (manage, team) = open_tables(firm)
    expect listed(manage).size == 8 and listed(team).size == 2
    for tab in [manage, team] {
      expect marked(tab) == [] and not tab.screen().contains("Own form")
    }

    reviews.advance(firm.admin)
    wait(5s)
    expect marked(manage).size == 8 and marked(team).size == 2
  })
}

test "skipping every skill changes the report, but not the warning or a table" with test_tabs {
  is_own_form = each(true, false)
  play(() => {
    firm = Company().with_ann_rated(three_alike)
    firm.ann.rate(firm.ann, [4, 3, 3])
    (manage, team) = open_tables(firm)
    expect marked(manage) == ["Admin", "Bo", "Cy", "Di", "Mia", "Olga", "Omar"]
    before = [warning(firm), manage.screen(), team.screen()]

    skipper = if is_own_form { firm.ann } else { firm.di }
    skipper.rate(firm.ann, [0, 0, 0])
    for tab in [manage, team] { tab.reload() }
    expect [warning(firm), manage.screen(), team.screen()] == before
    expect close_and_list_compared(firm) == []
  })
}

// ## Drawn companies

// How far a colleague has got with someone.
type Reached = unasked | waiting | approved | rated

// The forms that were filled in about one person.
data Tally { subject: Employee, has_own: Bool, rated: Int = 0 }

fn draw_scores(edit rng: random.Rng, may_skip: Bool) -> List<Int> {
  List.filled_by(3, _ => if may_skip and rng.below(2) == 0 { 0 } else { 1 + rng.below(5) })
}

fn draw_forms(firm: Company, subject: Employee, edit rng: random.Rng, may_skip: Bool) -> Tally {
  var tally = Tally { subject, has_own: rng.below(3) > 0 }
  if tally.has_own { subject.rate(subject, draw_scores(edit rng, may_skip)) }
  manager_id = firm.manager_of(subject)?.id
  for reviewer in [firm.admin_as_employee(), firm.ann, firm.bo, firm.cy, firm.di, firm.mia] {
    if reviewer.id == subject.id or reviewer.id == manager_id { continue }

    // About half of the people get three forms.
    match if rng.below(5) < 2 { Reached.rated } else { Reached.all[rng.below(4)] } {
      :unasked => {}
      :waiting => subject.nominate(reviewer)
      :approved => firm.assign(subject, reviewer)
      :rated => {
        firm.assign(subject, reviewer)
        reviewer.rate(subject, draw_scores(edit rng, may_skip))
        tally.rated += 1
      }
    }
  }

  tally
}

// A count of none has to be left out, along with its words.
fn states(said: Str, count: Int, one: Str, many: Str, words: Str) -> Bool {
  if count == 0 { return not said.contains(words) }
  said.contains(" {count.with_noun(one, many)} {words}")
}

test "the warning counts those who lack forms, and only a skip leaves anyone else uncompared" (
  seed: u64,
) with test_tabs {
  set_time_limit(5m)
  play(() => {
    var rng = random.new(seed)
    may_skip = rng.below(2) == 0
    firm = Company(usual_limit: 7)
    set_manager(firm.admin, firm.admin_as_employee().id, firm.mia.id)
    reviews.advance(firm.admin)
    var tallies = firm.everyone().map(it => draw_forms(firm, it, edit rng, may_skip))
    if rng.below(2) == 0 {
      leaver = tallies.remove(1 + rng.below(5))
      firm.admin.send(Server.people.set_disabled(leaver.subject.id, true))
    }

    expect marked(firm.admin.open_tab("/manage"))
      == tallies.filter(it => not it.has_own).map(it => it.subject.name)

    lacking = tallies.filter(it => it.rated < 3 or not it.has_own)
    said = warning(firm)
    expect states(said, lacking.size, "person", "people", "would get no comparison")
    expect states(said, tallies.count(it => it.rated < 3), "has", "have", "too few")
    expect states(said, tallies.count(it => not it.has_own), "hasn't", "haven't", "filled in their")

    reviews.advance(firm.admin)
    expect not lacking.any(it => gets_comparison(it.subject))
    expect may_skip or tallies.count(it => not gets_comparison(it.subject)) == lacking.size
  })
}
