import test_tabs { BrowserTab, css }
import server/scenarios
import ../share/plan { Plan }
import ./company { Company }
import ./main { play }
import ./reports { rate_ann }
import ./reviews
import ./approvals

with scenarios

// Each row's cells, from its manager to its load.
fn figures(tab: BrowserTab) -> List<Text> {
  tab.texts(css("tbody td")).chunks(7).map(cells => cells[1..6].join(" | "))
}

test "an organizer sees everyone's progress, and is warned of it before closing" with test_tabs {
  play(() => {
    firm = Company()
    rate_ann(firm)
    for reviewer in [firm.cy, firm.di] { firm.assign(firm.bo, reviewer) }
    firm.di.nominate(firm.cy)

    tab = firm.admin.open_tab("/manage")
    expect tab.texts(css(".stats dd:first-of-type")) == ["2 of 6", "1", "7 of 13", "1 of 6"]
    expect figures(tab) == [
      "No manager | 0 approved | 0 | 1 of 1 | 0 of 2 forms",
      "mia | 4 approved | 4 | Done | 1 of 2 forms",
      "mia | 3 approved | 1 | Done | 1 of 2 forms",
      "No manager | 0 approved | 0 | 2 of 3 | 2 of 2 forms, 1 waiting",
      "No manager | 0 approved, 1 waiting | 0 | 2 of 3 | 2 of 2 forms",
      "No manager | 0 approved | 0 | 1 of 2 | 1 of 2 forms",
    ]

    tab.click("Close the review")
    expect tab.screen()
      .contains("6 forms haven't been filled in, and 5 people would get no comparison.")
  })
}

test "a manager sees just their team's progress, and changes a limit" with test_tabs {
  play(() => {
    firm = Company()
    firm.assign(firm.cy, firm.bo)
    expect firm.mia.client.send(Server.progress.everyone()) fails e and e.kind is :forbidden
    expect firm.bo.client.send(Server.progress.team()).is_empty()

    tab = firm.mia.client.open_tab("/team")
    tab.click("Progress and limits")
    tab.click("Change bo's limit")
    tab.type("Most forms in this review", "0")
    tab.click("Save")
    expect tab.screen().contains("bo already has 1 form, so that limit is too low.")
    tab.type("Most forms in this review", "4")
    tab.click("Save")
    expect tab.texts(css("tbody .load small")) == ["0 of 2 forms", "1 of 4 forms"]
  })
}

test "three reviewers are enough, and a declined one takes no place" with test_tabs {
  play(() => {
    firm = Company()
    Company { admin, mia, ann, bo, cy, di } = firm
    reviews.advance(admin)
    extra = company.hire("extra")
    ann.nominate(extra)
    mia.client.send(Server.approvals.decide(approvals.seen(ann, extra), :declined))
    for reviewer in [bo, cy, di] {
      firm.assign(ann, reviewer)
      reviewer.rate(ann, [3, 3, 3])
    }

    expect mia.client.open_tab("/team").texts(css(".slate .status"))
      == ["3 approved", "0 approved, needs 3"]
    totals = admin.open_tab("/manage").texts(css(".stats dd:first-of-type"))
    expect totals == ["1 of 7", "0", "3 of 10", "1 of 7"]
  })
}

// ## The warning before a close

// Anyone in it has room to review all five of their colleagues.
fn roomy_company() -> Company {
  firm = Company()
  reviews.replan(firm.admin, Plan { ..reviews.sample_plan(), usual_limit: 5 })
  firm
}

// Three colleagues have rated Ann, and no other form is filled in. Rating is still open.
fn company_with_no_own_forms() -> Company {
  firm = roomy_company()
  reviews.advance(firm.admin)
  for reviewer in [firm.bo, firm.cy, firm.di] {
    firm.assign(firm.ann, reviewer)
    reviewer.rate(firm.ann, [2, 3, 3])
  }

  firm
}

// Reads the warning, and leaves the review open.
fn warning(firm: Company) -> Text {
  tab = firm.admin.open_tab("/manage")
  tab.click("Close the review")
  tab.texts(css("dialog p")).join("")
}

test "the warning counts someone whom three colleagues rated, but who hasn't rated herself"
    with test_tabs {
  play(() => {
    expect warning(company_with_no_own_forms()).contains(" 6 people would get no comparison")
  })
}
