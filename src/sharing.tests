import test_tabs { BrowserTab, css }
import server/scenarios { becomes_true }
import ../share/reviewers { Status }
import ./account
import ./approvals
import ./company { Company, divided_on_listening, low_high_middling }
import ./main { play }
import ./reports { check_notes, three_in_line, three_middling }
import ./reviews
import ./people

with scenarios

test "a manager reads a report for just as long as its owner shares it" with test_tabs {
  play(() => {
    firm = Company().with_sample_forms().closed()
    own = firm.ann.client.open_tab("/reports/2027/{firm.ann.id}")
    own.click("Share with Mia")
    expect own.screen().contains("You and Mia can see this.")
    expect firm.admin.send(Server.reports.shared_with_me()).is_empty()

    tab = firm.mia.client.open_tab("/reports")
    expect tab.texts(css("main li a")) == ["Your 2027 report", "Ann's 2027 report"]
    tab.click("Ann's 2027 report")
    expect tab.texts(css(".dot b")) == ["3.3", "3.7"]

    own.click("Stop sharing")
    expect becomes_true(20s, () => tab.is_visible("That report is private."))
  })
}

test "sharing one year's report doesn't share another's" {
  play(() => {
    firm = Company(year: 2026).with_sample_forms().closed()
    firm.admin.send(Server.reviews.start(2027, reviews.sample_plan()))
    for _ in 0..2 { reviews.advance(firm.admin) }
    firm.ann.client.send(Server.sharing.start(2027, firm.mia.id))
    expect firm.mia.client.send(Server.reports.shared_with_me()).map(it => it.year) == [2027]
    expect firm.mia.client.send(Server.reports.one(2026, firm.ann.id)) fails e
      and e.kind is :not_found
  })
}

test "after a change of manager, neither the old one nor the new can read a shared report" {
  play(() => {
    firm = Company().with_sample_forms().closed()
    (ann, mia, cy) = (firm.ann, firm.mia, firm.cy)
    ann.client.send(Server.sharing.start(2027, mia.id))
    profiles.set_manager(firm.admin, ann.id, cy.id)
    for manager in [mia, cy] {
      expect manager.client.send(Server.reports.one(2027, ann.id)) fails e and e.kind is :not_found
    }

    expect ann.client.send(Server.sharing.start(2027, mia.id)) fails e
      and e.message.contains("current manager")
  })
}

test "an organizer can't reopen a report by becoming its subject's manager again" with test_tabs {
  play(() => {
    Company { admin, mia, ann, cy, .. } = Company().with_sample_forms().closed()
    admin.send(Server.people.set_role(mia.id, :staff))
    ann.client.send(Server.sharing.start(2027, mia.id))
    profiles.set_manager(admin, ann.id, cy.id)
    tab = ann.client.open_tab("/reports/2027/{ann.id}")
    expect tab.is_visible("Only you can see this.") and not tab.is_visible("Stop sharing")

    profiles.set_manager(mia.client, ann.id, mia.id)
    expect mia.client.send(Server.reports.one(2027, ann.id)) fails e and e.kind is :not_found
  })
}

test "a manager who leaves and comes back needs a report to be shared again" {
  play(() => {
    Company { admin, mia, ann, .. } = Company().with_sample_forms().closed()
    ann.client.send(Server.sharing.start(2027, mia.id))
    for is_disabled in [true, false] { admin.send(Server.people.set_disabled(mia.id, is_disabled)) }
    returned = account.signed_in("mia")
    expect returned.send(Server.reports.one(2027, ann.id)) fails e and e.kind is :not_found

    ann.client.send(Server.sharing.start(2027, mia.id))
    expect returned.send(Server.reports.one(2027, ann.id)).subject.id == ann.id
  })
}

test "a share lasts through edits that leave its manager in place" {
  play(() => {
    Company { admin, mia, ann, bo, cy, .. } = Company().with_sample_forms().closed()
    ann.client.send(Server.sharing.start(2027, mia.id))
    for (person, manager) in [(ann, mia), (bo, cy), (mia, cy)] {
      profiles.set_manager(admin, person.id, manager.id)
    }

    expect mia.client.send(Server.reports.one(2027, ann.id)).subject.id == ann.id
  })
}

test "a shared report shows no figures from an earlier year, even the manager's own"
    with test_tabs {
  play(() => {
    firm = Company(year: 2026).with_sample_forms()
    Company { admin, mia, ann, bo, cy, di, .. } = firm
    for reviewer in [bo, cy, di] {
      firm.assign(mia, reviewer)
      reviewer.rate(mia, [2, 2, 2])
    }

    reviews.advance(admin)
    admin.send(Server.reviews.start(2027, reviews.sample_plan()))
    for _ in 0..2 { reviews.advance(admin) }
    ann.client.send(Server.sharing.start(2027, mia.id))
    tab = mia.client.open_tab("/reports/2027/{ann.id}")
    expect tab.is_visible("Ann's 2027 report") and not tab.screen().contains("in 2026")
  })
}

test "a manager who rated a skill isn't shown an average that could give the others away"
    with test_tabs {
  play(() => {
    firm = Company()
    Company { admin, mia, ann, bo, cy, .. } = firm
    for reviewer in [bo, cy] { firm.assign(ann, reviewer) }
    reviews.advance(admin)
    ann.rate(ann, [3, 5, 3])
    firm.rate_ann_as_next_manager([3, 3, 4])
    for reviewer in [bo, cy] { reviewer.rate(ann, [1, 3, 5]) }
    reviews.advance(admin)
    ann.client.send(Server.sharing.start(2027, mia.id))

    tab = mia.client.open_tab("/reports")
    expect tab.is_visible("1 blind spot, 0 hidden strengths, 2 skills withheld")
    tab.click("Ann's 2027 report")
    expect tab.texts(css(".dot b")) == ["3.0"] and tab.texts(css(".ring b")) == ["3", "5", "3"]
    expect tab.texts(css(".verdict .badge")) == ["Withheld", "Blind spot", "Withheld"]
    expect tab.texts(css(".skill small"))
      == ["You rated this too", "3 colleagues", "You rated this too"]
    expect tab.screen().contains("Your copy leaves out Listening and Teaching.")

    own = ann.client.open_tab("/reports/2027/{ann.id}")
    expect own.texts(css(".dot b")) == ["1.7", "3.0", "Above 4.5"]
  })
}

test "a report can't be shared before its review has closed" {
  play(() => {
    Company { admin, mia, ann, .. } = Company()
    for _ in 0..2 {
      expect ann.client.send(Server.sharing.start(2027, mia.id)) fails e and e.kind is :forbidden
      reviews.advance(admin)
    }

    expect ann.client.send(Server.sharing.start(2028, mia.id)) fails e and e.kind is :not_found
  })
}

// ## Talking a report over

const keep_it_from_reviewers =
  "Don't show this report to your reviewers, since they might work out each other's ratings."

const read_cys_copy = "Cy was one of your reviewers, so their copy may leave skills out. Read theirs together, and not yours."

fn check_anns_three_lines(tab: BrowserTab) {
  expect tab.texts(css(".dot b")) == ["1.7", "4.3", "3.3"]
  expect tab.texts(css(".verdict .badge")) == ["Blind spot", "In line", "In line"]
}

test "a manager who wasn't a reviewer reads it all, and its owner is told to keep it from reviewers"
    with test_tabs {
  play(() => {
    Company { admin, mia, ann, .. } = Company().with_ann_rated(low_high_middling)
    ann.rate(ann, [4, 4, 3])
    reviews.advance(admin)
    own = ann.client.open_tab("/reports/2027/{ann.id}")
    own.click("Share with Mia")
    check_anns_three_lines(own)
    expect own.is_visible(keep_it_from_reviewers) and not own.screen().contains("leave skills out")

    // The simulated browser has no print styles, which hide this class.
    expect not own.texts(css(".screen-only")).any(it => it.contains(keep_it_from_reviewers))

    tab = mia.client.open_tab("/reports/2027/{ann.id}")
    check_anns_three_lines(tab)
    expect not tab.screen().contains(keep_it_from_reviewers)
  })
}

test "a printout has all the figures, and the warning" with test_tabs {
  test_tabs.browser_only()
  play(() => {
    Company { admin, ann, .. } = Company().with_ann_rated(low_high_middling)
    ann.rate(ann, [4, 4, 3])
    reviews.advance(admin)
    own = ann.client.open_tab("/reports/2027/{ann.id}")
    own.set_printing(true)
    check_anns_three_lines(own)
    expect own.is_visible(keep_it_from_reviewers) and not own.is_visible("Share with Mia")
  })
}

test "a reviewer who rated and then became the manager still counts, and gets a reduced copy"
    with test_tabs {
  play(() => {
    Company { admin, ann, cy, .. } = Company().with_ann_rated(low_high_middling)
    ann.rate(ann, [4, 4, 3])
    profiles.set_manager(admin, ann.id, cy.id)
    reviews.advance(admin)
    own = ann.client.open_tab("/reports/2027/{ann.id}")
    check_anns_three_lines(own)
    expect own.is_visible(read_cys_copy)
    own.click("Share with Cy")
    expect own.is_visible("Stop sharing") and own.is_visible(read_cys_copy)

    tab = cy.client.open_tab("/reports/2027/{ann.id}")
    expect tab.texts(css(".dot b")) == ["3.3"]
    expect tab.texts(css(".verdict .badge")) == ["Withheld", "Withheld", "In line"]
  })
}

test "the note on a manager's copy goes by their approval, even if they never rated"
    with test_tabs {
  decision = each(Status.all)
  play(() => {
    Company { admin, mia, ann, cy, .. } = Company()
    ann.nominate(cy)
    mia.client.send(Server.approvals.decide(approvals.seen(ann, cy), decision))
    for _ in 0..2 { reviews.advance(admin) }
    profiles.set_manager(admin, ann.id, cy.id)
    own = ann.client.open_tab("/reports/2027/{ann.id}")
    expect own.is_visible(read_cys_copy) == (decision == :approved)
  })
}

// ## Mixed views

test "a manager sees the note on a report that's shared with them" with test_tabs {
  play(() => {
    Company { mia, ann, .. } =
      Company().with_ann_rated(divided_on_listening, own: [3, 3, 3]).closed()
    ann.client.send(Server.sharing.start(2027, mia.id))
    tab = mia.client.open_tab("/reports/2027/{ann.id}")
    check_notes(tab, three_middling, three_in_line, ["Listening"])
    expect not tab.screen().contains("Your copy")
  })
}

test "a manager who rated gets the note, except where its absence could give the others away"
    with test_tabs {
  // Mia gives Planning 4, so hearing that views were close would show her two 2s.
  (from_bo, from_cy) = each((2, 2), (1, 3))
  play(() => {
    firm = Company()
    Company { admin, mia, ann, bo, cy, di, .. } = firm
    for reviewer in [bo, cy, di] { firm.assign(ann, reviewer) }
    reviews.advance(admin)
    ann.rate(ann, [3, 3, 3])
    firm.rate_ann_as_next_manager([1, 4, 0])
    bo.rate(ann, [3, from_bo, 1])
    cy.rate(ann, [5, from_cy, 2])
    di.rate(ann, [0, 0, 5])
    reviews.advance(admin)
    ann.client.send(Server.sharing.start(2027, mia.id))

    averages: List<Text> = ["3.0", "2.7", "2.7"]
    tab = mia.client.open_tab("/reports/2027/{ann.id}")
    check_notes(tab, averages, three_in_line, ["Listening", "Teaching"])
    expect tab.screen().contains("doesn't say whether colleagues were divided on Planning.")

    own = ann.client.open_tab("/reports/2027/{ann.id}")
    var mixed: List<Text> = ["Listening", "Teaching"]
    if from_bo == 1 { mixed.insert(1, "Planning") }
    check_notes(own, averages, three_in_line, mixed)
    expect not own.screen().contains("Your copy")
  })
}

test "a skill that's withheld from a manager has no note" with test_tabs {
  play(() => {
    firm = Company()
    Company { admin, mia, ann, bo, cy, .. } = firm
    for reviewer in [bo, cy] { firm.assign(ann, reviewer) }
    reviews.advance(admin)
    firm.rate_ann_as_next_manager([4, 3, 3])
    for reviewer in [bo, cy] { reviewer.rate(ann, [1, 3, 3]) }
    reviews.advance(admin)
    ann.client.send(Server.sharing.start(2027, mia.id))
    tab = mia.client.open_tab("/reports/2027/{ann.id}")
    expect tab.texts(css(".verdict .badge"))[0] == "Withheld"
    expect not tab.screen().contains("Mixed views")
    expect ann.client.open_tab("/reports/2027/{ann.id}").screen().contains("Mixed views")
  })
}
