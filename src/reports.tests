import test_tabs { BrowserTab, css }
import server/scenarios
import ./company { Company, divided_on_listening, Employee, low_high_middling }
import ./main { play }
import ./people
import ./pooling { Average, Finding, Pooled }
import ./reviews { advance }
import ./sharing

with scenarios

fn own_report(subject: Employee) -> Report {
  subject.client.send(Server.reports.one(2027, subject.id))
}

fn pooled(own: Int, raters: Int, tenths: Int, finding: Finding) -> Comparison {
  Comparison { own, others: Pooled { raters, average: :about(tenths), views: :close }, finding }
}

test "a report pools just its subject's colleagues, and leaves out what they skipped" {
  play(() => {
    ann = Company().with_sample_forms().closed().ann
    expect own_report(ann).lines.map(line => line.comparison) == [
      pooled(5, 4, 33, :blind_spot),
      pooled(2, 3, 37, :hidden_strength),
      Comparison { own: 5, others: none, finding: :too_few_raters },
    ]
  })
}

test "a report goes by its own review's threshold" {
  play(() => {
    firm = Company()
    reviews.replan(firm.admin, plan.Plan { ..reviews.sample_plan(), threshold: :two })
    report = own_report(firm.with_sample_forms().closed().ann)
    expect report.threshold == :two and report.lines[0].comparison.finding == :in_line
  })
}

test "there's no report before the close, and then only its subject can read it" {
  play(() => {
    Company { admin, mia, ann, bo, .. } = Company().with_sample_forms()
    expect own_report(ann) fails e and e.message == "Reports are ready once the review has closed."
    expect ann.client.send(Server.reports.mine()).is_empty()

    advance(admin)
    expect ann.client.send(Server.reports.mine()) == [own_report(ann)]
    for other in [admin, mia.client, bo.client] {
      expect other.send(Server.reports.one(2027, ann.id)) fails e and e.kind is :not_found
    }
  })
}

test "a report doesn't change when one of its reviewers leaves" {
  play(() => {
    Company { admin, ann, bo, .. } = Company().with_sample_forms().closed()
    before = own_report(ann)
    admin.send(Server.people.set_disabled(bo.id, true))
    expect own_report(ann) == before
  })
}

test "an earlier year is only listed for those who took part in it" {
  play(() => {
    Company { admin, ann, .. } = Company(year: 2026).with_sample_forms().closed()
    newcomer = company.hire("new")
    admin.send(Server.reviews.start(2027, reviews.sample_plan()))
    expect newcomer.client.send(Server.reports.mine()).is_empty()
    expect ann.client.send(Server.reports.mine()).map(it => it.year) == [2026]
  })
}

// ## Through the page

test "the chart and the table show both views, and mark the blind spot" with test_tabs {
  play(() => {
    tab = Company().with_sample_forms().closed().ann.client.open_tab("/")
    tab.click("Read your report")
    expect tab.texts(css(".summary dd")) == ["1", "Listening", "1", "Planning", "0", ""]
    expect tab.texts(css(".chart .blind_spot .skill b")) == ["Listening"]
    expect tab.texts(css(".skill small"))
      == ["4 colleagues", "3 colleagues", "Fewer than 3 colleagues"]
    expect tab.texts(css(".ring b")) == ["5", "2", "5"]
      and tab.texts(css(".dot b")) == ["3.3", "3.7"]
    expect tab.texts(css(".verdict small")) == ["Self-rated 1.7 higher", "Self-rated 1.7 lower"]
    expect tab.screen().contains("more than 1 point above their average")

    // On a track from 1 to 5, her 2 is a quarter of the way along, and their 3.7 is 67.5%.
    for (part, place) in [
      ("ring", "left: 25%"),
      ("dot", "left: 67.5%"),
      ("gap", "left: 25%; width: 42.5%"),
    ] {
      expect (tab.attribute(css(".hidden_strength .{part}"), "style") else "").contains(place)
    }

    tab.click("Table")
    expect tab.texts(css("tbody td")).chunks(6).map(cells => cells.join("|")) == [
      "Listening|5|3.3|4|Self-rated 1.7 higher|Blind spot",
      "Planning|2|3.7|3|Self-rated 1.7 lower|Hidden strength",
      "Teaching|5||||Too few ratings",
    ]
  })
}

test "a second year starts afresh, recalls the first, and gives extremes as ranges" with test_tabs {
  play(() => {
    firm = Company(year: 2026).with_sample_forms().closed()
    Company { admin, ann, bo, cy, di, .. } = firm
    admin.send(Server.reviews.start(2027, reviews.sample_plan()))
    advance(admin)
    ann.rate(ann, [4, 5, 0])
    for reviewer in [bo, cy, di] {
      firm.assign(ann, reviewer)
      reviewer.rate(ann, [1, 5, 3])
    }

    advance(admin)
    tab = ann.client.open_tab("/reports")
    expect tab.texts(css("main li small"))
      == ["1 blind spot, 0 hidden strengths", "1 blind spot, 1 hidden strength"]
    tab.click("Your 2027 report")
    expect tab.texts(css(".dot b")) == ["Below 1.5", "Above 4.5", "3.0"]
    expect tab.texts(css(".verdict .badge")) == ["Blind spot", "In line", "Not self-rated"]
    expect tab.texts(css(".verdict small")) == ["Self-rated over 2.5 higher", "Under 0.5 apart"]
    expect tab.texts(css(".skill small"))
      == ["3 colleagues · 3.3 in 2026", "3 colleagues · 3.7 in 2026", "3 colleagues"]
  })
}

test "the table words a gap of none, and gaps at each end of the scale" with test_tabs {
  play(() => {
    ann = Company().with_ann_rated([[3, 5, 1], [3, 5, 1], [3, 5, 2]], own: [3, 1, 1]).closed().ann
    tab = ann.client.open_tab("/reports/2027/{ann.id}")
    tab.click("Table")
    expect tab.texts(css("tbody td")).chunks(6).map(cells => cells.join("|")) == [
      "Listening|3|3.0|3|No gap|In line",
      "Planning|1|Above 4.5|3|Self-rated over 3.5 lower|Hidden strength",
      "Teaching|1|Below 1.5|3|Under 0.5 apart|In line",
    ]
  })
}

test "someone with one reviewer is told why there's nothing to compare" with test_tabs {
  play(() => {
    bo = Company().with_sample_forms().closed().bo
    tab = bo.client.open_tab("/reports/2027/{bo.id}")
    expect tab.screen().contains("there's nothing to compare")
      and tab.count(css(".track .dot")) == 0
  })
}

test "someone who gave no self-rating isn't told that they have no blind spots" with test_tabs {
  skips_every_skill = each(false, true)
  play(() => {
    Company { admin, mia, ann, .. } = Company().with_ann_rated(low_high_middling)
    if skips_every_skill { ann.rate(ann, [0, 0, 0]) }
    advance(admin)
    ann.client.send(Server.sharing.start(2027, mia.id))
    for reader in [ann, mia] {
      tab = reader.client.open_tab("/reports/2027/{ann.id}")
      expect tab.texts(css(".dot b")) == ["1.7", "4.3", "3.3"]
      expect tab.texts(css(".summary dt")) == []
      expect tab.is_visible("There's no self-rating, so there's nothing to compare.")
      tab.visit("/reports")
      expect tab.texts(anns_row(ann)) == ["Nothing to compare"]
    }
  })
}

// What a list of reports says about hers.
fn anns_row(ann: Employee) -> Text { css("a[href='/reports/2027/{ann.id}'] + small") }

test "one skipped self-rating doesn't stop the rest from being counted" with test_tabs {
  play(() => {
    Company { admin, ann, .. } = Company().with_ann_rated(low_high_middling)
    ann.rate(ann, [4, 0, 3])
    advance(admin)
    tab = ann.client.open_tab("/reports/2027/{ann.id}")
    expect tab.texts(css(".summary dd")) == ["1", "Listening", "0", "", "1", "Teaching"]
  })
}

test "someone with one reviewer isn't listed as having no blind spots" with test_tabs {
  play(() => {
    firm = Company()
    Company { admin, ann, bo, .. } = firm
    firm.assign(ann, bo)
    advance(admin)
    ann.rate(ann, [5, 5, 5])
    bo.rate(ann, [1, 5, 3])
    advance(admin)
    tab = ann.client.open_tab("/reports")
    expect tab.texts(anns_row(ann)) == ["Nothing to compare"]
    tab.click("Your 2027 report")
    expect tab.is_visible("No skill was rated by 3 colleagues, so there's nothing to compare.")
  })
}

test "a report with several reasons for comparing nothing names the skills for each"
    with test_tabs {
  play(() => {
    Company { admin, ann, bo, cy, .. } = Company().with_ann_rated(low_high_middling)
    ann.rate(ann, [4, 4, 0])
    bo.rate(ann, [1, 0, 3])
    profiles.set_manager(admin, ann.id, cy.id)
    advance(admin)
    ann.client.send(Server.sharing.start(2027, cy.id))
    tab = cy.client.open_tab("/reports")
    expect tab.texts(anns_row(ann)) == ["Nothing to compare, 1 skill withheld"]
    tab.click("Ann's 2027 report")
    expect tab.is_visible(
      "There's no self-rating for Teaching. Fewer than 3 colleagues rated Planning. The average is withheld for Listening. So there's nothing to compare."
    )

    tab.click("Table")
    expect tab.texts(css("tbody td:last-child"))
      == ["Withheld", "Too few ratings", "Not self-rated"]
  })
}

// What Bo and Di each give a skill, beside Cy's 3. A low average is withheld from Cy.
table Others | score: Int {
  skipped    | 0
  low        | 1
  middling   | 3
}

// An `own` of 0 is a skip.
data Rated { own: Int, others: Others }

fn check_counts(reader: Employee, ann: Employee, skills: [Rated]) {
  is_ann = reader.id == ann.id
  withheld = skills.count(it => it.others == :low and not is_ann)
  is_compared =
    skills.any(it => it.own > 0 and (it.others == :middling or (it.others == :low and is_ann)))

  tab = reader.client.open_tab("/reports")
  row = tab.texts(anns_row(ann)).join("")
  for count in ["blind spot", "hidden strength"] { expect row.contains(count) == is_compared }
  expect row.contains("Nothing to compare") != is_compared
  expect row.ends_with("{withheld.with_noun("skill", "skills")} withheld") == (withheld > 0)

  var addresses: List<Text> = ["/reports/2027/{ann.id}"]
  if is_ann { addresses.push("/") }
  for address in addresses {
    tab.visit(address)
    for count in ["Blind spots", "Hidden strengths", "In line"] {
      expect tab.screen().contains(count) == is_compared
    }

    why = tab.texts(css(".alert")).filter(it => it.contains("nothing to compare")).join("")
    expect why.is_empty() == is_compared
    if is_compared { continue }
    expect why.contains("no self-rating") == skills.any(it => it.own == 0)
    expect why.contains("3 colleagues") == skills.any(it => it.others == :skipped)
    expect why.contains("withheld") == (withheld > 0)
  }
}

test "every screen has counts just when its reader can see a compared skill, and else says why"
    with test_tabs {
  set_time_limit(5m)
  first = Rated { own: each(0, 1, 3, 5), others: each(Others.all) }
  rest = Rated { own: each(0, 3), others: each(Others.all) }
  skills = [first, rest, rest]
  play(() => {
    Company { admin, ann, bo, cy, di, .. } = Company().with_ann_rated(low_high_middling)
    for reviewer in [bo, di] { reviewer.rate(ann, skills.map(it => it.others.score)) }
    ann.rate(ann, skills.map(it => it.own))
    profiles.set_manager(admin, ann.id, cy.id)
    advance(admin)
    ann.client.send(Server.sharing.start(2027, cy.id))
    for reader in [ann, cy] { check_counts(reader, ann, skills) }
  })
}

fn company_with_a_described_skill() -> Company {
  firm = Company()
  var described = reviews.sample_plan()
  described.skills[0].description = "Hears people out."
  reviews.replan(firm.admin, described)
  firm.with_sample_forms()
}

test "a report says what each skill means, with no need for a mouse" with test_tabs {
  play(() => {
    Company { admin, ann, .. } = company_with_a_described_skill()
    advance(admin)
    expect ann.client.open_tab("/reports/2027/{ann.id}").is_visible("Hears people out.")
  })
}

fn check_tips_take_focus(tab: BrowserTab, addresses: [Text]) {
  for address in addresses {
    tab.visit(address)
    for tip in ["data-tip", "title"] {
      expect tab.texts(css("[{tip}]:not(a):not(button):not(input):not([tabindex='0'])")) == []
    }
  }
}

test "on every screen, a keyboard can reach each tooltip" with test_tabs {
  play(() => {
    Company { admin, mia, ann, bo, cy, .. } = company_with_a_described_skill()
    admin.send(Server.people.set_role(mia.id, :staff))
    bo.nominate(cy)
    tab = mia.client.open_tab("/")
    check_tips_take_focus(tab, ["/", "/forms/2027/{ann.id}", "/team", "/team?section=progress"])
    check_tips_take_focus(tab, ["/manage", "/manage/2027/plan", "/people", "/account"])
    advance(admin)
    report: Text = "/reports/2027/{mia.id}"
    check_tips_take_focus(tab, ["/", "/manage", "/reports", report, "{report}?display=figures"])
  })
}

// ## Mixed views

// Both the chart and the table have these averages and findings, and the note on just the `mixed`
// skills. They explain it only if there are any.
pub fn check_notes(tab: BrowserTab, averages: [Text], findings: [Text], mixed: [Text]) {
  expect tab.texts(css(".dot b")) == averages and tab.texts(css(".verdict .badge")) == findings
  expect tab.texts(css(".chart-row:has(.note) .skill b")) == mixed
  expect tab.texts(css(".dot .note")) == mixed.map(_ => Text("Mixed views"))
  check_explanation(tab, is_there: not mixed.is_empty())

  tab.click("Table")
  for i, cells in tab.texts(css("tbody td")).chunks(6).list() {
    note = if mixed.has(cells[0]) { " Mixed views" } else { "" }
    expect cells[2] == "{averages[i]}{note}" and cells[5] == findings[i]
  }

  check_explanation(tab, is_there: not mixed.is_empty())
  tab.click("Chart")
}

fn check_explanation(tab: BrowserTab, is_there: Bool) {
  for words in ["Mixed views", "3 or more points apart", "where, and with whom, that skill shows"] {
    expect tab.screen().contains(words) == is_there
  }
}

pub const three_middling: List<Text> = ["3.0", "3.0", "3.0"]
pub const three_in_line: List<Text> = ["In line", "In line", "In line"]

test "of three skills with the same average, only the divided one has the note" with test_tabs {
  play(() => {
    ann = Company().with_ann_rated(divided_on_listening, own: [3, 3, 3]).closed().ann
    tab = ann.client.open_tab("/reports")
    expect tab.texts(anns_row(ann)) == ["0 blind spots, 0 hidden strengths"]
    tab.click("Your 2027 report")
    check_notes(tab, three_middling, three_in_line, ["Listening"])
    expect tab.texts(css(".summary dt")) == ["Blind spots", "Hidden strengths", "In line"]

    // The simulated browser has no print styles, which hide this class.
    expect not tab.texts(css(".screen-only")).any(it => it.contains("Mixed views"))
  })
}

test "the note is in addition to a skill's mark, whatever the threshold" with test_tabs {
  threshold = each(Threshold.one, Threshold.two)
  play(() => {
    firm = Company()
    reviews.replan(firm.admin, plan.Plan { ..reviews.sample_plan(), threshold })
    _ = firm.with_ann_rated([[1, 2, 3], [4, 2, 3], [4, 5, 5]], own: [5, 1, 5]).closed()
    tab = firm.ann.client.open_tab("/reports/2027/{firm.ann.id}")
    marked: List<Text> = ["Blind spot", "Hidden strength", "Blind spot"]
    findings = if threshold == :one { marked } else { three_in_line }
    check_notes(tab, ["3.0", "3.0", "3.7"], findings, ["Listening", "Planning"])
    expect tab.texts(css(".summary dd:first-of-type")).join(" ")
      == if threshold == :one { "2 1 0" } else { "0 0 3" }
  })
}

test "skips and the self-rating play no part in the note" with test_tabs {
  play(() => {
    firm = Company()
      .with_ann_rated([[4, 1, 3], [4, 2, 3], [5, 5, 3], [0, 0, 0]], own: [1, 0, 3])
      .closed()
    tab = firm.ann.client.open_tab("/reports/2027/{firm.ann.id}")
    findings: List<Text> = ["Hidden strength", "Not self-rated", "In line"]
    check_notes(tab, ["4.3", "2.7", "3.0"], findings, ["Planning"])
    expect tab.texts(css(".skill small")) == ["3 colleagues", "3 colleagues", "3 colleagues"]
  })
}

test "with ten reviewers, the note goes by the highest and the lowest alone" with test_tabs {
  play(() => {
    var colleagues: List<List<Int>> = [[1, 2, 3], [4, 4, 3]]
    colleagues.grow_by(8, [3, 3, 3])
    firm = Company().with_ann_rated(colleagues, own: [3, 3, 3]).closed()
    tab = firm.ann.client.open_tab("/reports/2027/{firm.ann.id}")
    check_notes(tab, ["2.9", "3.0", "3.0"], three_in_line, ["Listening"])
  })
}

test "two colleagues who disagree get no note, since there's no average" with test_tabs {
  play(() => {
    firm = Company().with_ann_rated([[1, 3, 3], [5, 3, 3], [0, 3, 3]], own: [3, 3, 3]).closed()
    tab = firm.ann.client.open_tab("/reports/2027/{firm.ann.id}")
    expect tab.texts(css(".verdict .badge")) == ["Too few ratings", "In line", "In line"]
    check_explanation(tab, is_there: false)
  })
}

test "last year's report has its note, but the average that's recalled from it doesn't"
    with test_tabs {
  play(() => {
    firm = Company(year: 2026).with_ann_rated(divided_on_listening, own: [3, 3, 3]).closed()
    firm.admin.send(Server.reviews.start(2027, reviews.sample_plan()))
    _ = firm.with_ann_rated([[3, 3, 3], [3, 3, 3], [3, 3, 3]], own: [3, 3, 3]).closed()
    tab = firm.ann.client.open_tab("/reports/2026/{firm.ann.id}")
    check_notes(tab, three_middling, three_in_line, ["Listening"])

    tab.visit("/reports/2027/{firm.ann.id}")
    expect tab.texts(css(".skill small"))[0] == "3 colleagues · 3.0 in 2026"
    check_notes(tab, three_middling, three_in_line, [])
  })
}

test "the note is printed, and on a phone it's clear of the rest, even at the ends of the scale"
    with test_tabs {
  test_tabs.browser_only()
  play(() => {
    var colleagues: List<List<Int>> = [[1, 4, 2], [5, 1, 5]]
    colleagues.grow_by(5, [3, 1, 5])
    firm = Company().with_ann_rated(colleagues, own: [3, 1, 5]).closed()
    tab = firm.ann.client.open_tab("/reports/2027/{firm.ann.id}")
    for width in [320, 390, 1280] {
      tab.resize(width, 800)
      expect not tab.overflows_horizontally(css("html"))
      notes = tab.bounding_boxes(css(".note"))
      expect notes.size == 3
      rest = tab.bounding_boxes(css(".mark, .mark b, .skill, .verdict"))
      for note in notes {
        expect note.x >= 0.0 and note.x + note.width <= F64(width)
        expect not rest.any(it => it.overlaps(note))
      }
    }

    for display in ["chart", "figures"] {
      tab.visit("/reports/2027/{firm.ann.id}?display={display}")
      tab.set_printing(true)
      expect tab.count(css(".note, .mixed-note")) == 3
      check_explanation(tab, is_there: true)
    }
  })
}
