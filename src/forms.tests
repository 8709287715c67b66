import test_tabs { BrowserTab, css }
import server/scenarios { kill, start, wait }
import ./account
import ./approvals { seen }
import ./company { Company }
import ./main { play }
import ./reviews { advance }

with scenarios

// A score of 0 stands for a skipped skill.
pub fn answers(scores: [Int]) -> Answers {
  Answers { ratings: scores.map(score => Rating.all.first_where(it => (it.score else 0) == score)) }
}

test "you can only rate yourself and those you were approved for, while rating is open" {
  play(() => {
    firm = Company()
    Company { admin, ann, bo, cy, di, .. } = firm
    firm.assign(ann, bo)
    ann.nominate(cy)
    expect bo.rate(ann, [1, 2, 3]) fails e and e.message == "Rating hasn't opened yet."

    advance(admin)
    for rater in [ann, bo] { rater.rate(ann, [1, 2, 3]) }
    blank = Answers { ratings: [none, none, none] }
    for (rater, subject) in [(cy, ann), (di, ann), (ann, bo)] {
      saving = Server.forms.save(2027, subject.id, Edit.of(blank, answers([1, 1, 1])))
      expect rater.client.send(saving) fails e and e.kind is :not_found
      expect rater.client.send(Server.forms.one(2027, subject.id)) fails e and e.kind is :not_found
    }

    advance(admin)
    expect bo.rate(ann, [5, 5, 5]) fails e and e.message == "That review has closed."
  })
}

test "a form needs one answer for each skill" {
  play(() => {
    Company { admin, ann, .. } = Company()
    advance(admin)
    mistakes: List<List<Int>> = [[], [1, 2], [1, 2, 3, 4], [1, 9, 3]]
    for scores in mistakes {
      expect ann.rate(ann, scores) fails e and e.message.contains("Rate each skill")
    }
  })
}

test "any complete form is accepted, even one that skips every skill" (drawn: [Rating; 3]) {
  play(() => {
    firm = Company()
    Company { admin, ann, bo, .. } = firm
    firm.assign(ann, bo)
    advance(admin)
    for scores in [drawn.map(it => Int(it.score else 0)), List.filled(3, 0)] {
      for rater in [ann, bo] {
        rater.rate(ann, scores)
        expect rater.client.send(Server.forms.one(2027, ann.id)).answers == answers(scores)
      }
    }
  })
}

test "a form that has been filled in can't be taken away" {
  play(() => {
    firm = Company()
    Company { admin, mia, ann, bo, .. } = firm
    firm.assign(ann, bo)
    advance(admin)
    bo.rate(ann, [1, 2, 3])
    expect mia.client.send(Server.approvals.decide(seen(ann, bo, :approved), :declined)) fails e
      and e.message.contains("already filled in")
  })
}

// ## Through the page

test "a reviewer fills in a form, skipping a skill, and finds it after a restart" with test_tabs {
  play(() => {
    firm = Company()
    Company { admin, ann, bo, cy, di, .. } = firm
    for subject in [cy, ann] { firm.assign(subject, bo) }
    di.nominate(bo)
    advance(admin)

    tab = bo.client.open_tab("/")
    expect tab.texts(css("#forms li b")) == ["Bo", "Ann", "Cy"]
    tab.click("Fill in the form about Ann")
    tab.click("Listening: Usually")
    tab.click("Teaching: Rarely")
    tab.click("Save ratings")
    expect tab.count(css(".field-error")) == 1
    tab.click("Planning: Not observed")
    tab.set_network(:lost_reply(1))
    tab.click("Save ratings")
    wait(20s)
    expect tab.is_visible("1 of 3 filled in")

    kill()
    start([])
    expect bo.client.send(Server.forms.one(2027, ann.id)).answers == answers([4, 0, 1])
    tab.click("Change the form about Ann")
    expect tab.is_checked("Listening: Usually") and tab.is_checked("Planning: Not observed")
  })
}

test "a form that arrives just after the close is refused, and says why" with test_tabs {
  play(() => {
    Company { admin, ann, .. } = Company()
    advance(admin)
    tab = ann.client.open_tab("/forms/2027/{ann.id}")
    for skill in ["Listening", "Planning", "Teaching"] { tab.click("{skill}: Often") }
    tab.set_network(:late_request(5s))
    tab.click("Save ratings")
    advance(admin)
    wait(30s)
    expect tab.screen().contains("That review has closed.")
    expect not ann.client.send(Server.forms.mine())[0].is_done
  })
}

test "a form that was opened early follows the skills as they're edited" with test_tabs {
  play(() => {
    Company { admin, ann, .. } = Company()
    tab = ann.client.open_tab("/forms/2027/{ann.id}")
    var longer = reviews.sample_plan()
    longer.skills = longer.skills + [Skill { id: 4, name: "Focus" }]
    reviews.replan(admin, longer)
    advance(admin)
    wait(20s)
    for skill in longer.skills { tab.click("{skill.name}: Often") }
    tab.click("Save ratings")
    expect tab.is_visible("1 of 1 filled in")
  })
}

test "a link doesn't throw away ratings that haven't been saved" with test_tabs {
  play(() => {
    Company { admin, ann, .. } = Company()
    advance(admin)
    tab = ann.client.open_tab("/forms/2027/{ann.id}")
    for skill in ["Listening", "Planning", "Teaching"] { tab.click("{skill}: Often") }
    tab.click("My review")  // A test's tab says no to whatever the browser asks.
    expect tab.address() == "/forms/2027/{ann.id}"

    tab.click("Save ratings")
    expect tab.is_visible("1 of 1 filled in")
    tab.click("Reports")
    expect tab.address() == "/reports"
  })
}

type WayOut = link | back_button | browser_back | reload | sign_out

test "every way out of a form asks first, just when it has ratings that can be saved"
    with test_tabs {
  way_out = each(WayOut.all)
  (was_saved, is_edited, is_closed) = (each(false, true), each(false, true), each(false, true))
  asks = is_edited and not is_closed
  play(() => {
    Company { admin, ann, .. } = Company()
    advance(admin)
    if was_saved { ann.rate(ann, [1, 1, 1]) }
    tab = ann.client.open_tab("/")
    tab.click(css("#forms a"))
    if is_edited { tab.click("Listening: Often") }
    if is_closed {
      advance(admin)
      wait(20s)
    }

    match way_out {
      :link => tab.click("Reports")
      :back_button => tab.click("Back")
      :browser_back => tab.back()
      :reload => tab.reload()
      :sign_out => tab.click("Sign out")
    }

    expect tab.browser_messages().any(message => message.contains("Leave")) == asks

    // A test's tab reloads whatever it's asked, and otherwise says no.
    if asks and way_out != :reload { expect tab.is_checked("Listening: Often") }
  })
}

test "picks that weren't saved outlast a session that ends, and are hidden meanwhile"
    with test_tabs {
  play(() => {
    Company { admin, ann, .. } = Company()
    advance(admin)
    tab = ann.client.open_tab("/forms/2027/{ann.id}")
    for pick in ["Listening: Often", "Planning: Rarely", "Teaching: Rarely"] { tab.click(pick) }

    phone = account.signed_in("ann")
    phone.send(Server.account.change_password("a-password", "another-password"))
    expect scenarios.becomes_true(1m, () => tab.is_visible("Your session has ended."))

    // The simulated browser has no styles, which hide this class.
    expect tab.count(css(".signed-out #ratings")) == 1
    account.sign_in_by_form(tab, "ann", "another-password")
    expect tab.count(css(".signed-out, .sign-in")) == 0 and marked(tab) == answers([3, 1, 1])

    tab.click("Save ratings")
    expect tab.is_visible("1 of 1 filled in")
    tab.click("Change the form about Ann")
    expect marked(tab) == answers([3, 1, 1])
  })
}

// ## Locking

const skill_names: List<Text> = ["Listening", "Planning", "Teaching"]

fn marked(tab: BrowserTab) -> Answers {
  Answers {
    ratings: skill_names.map(skill => {
      Rating.all.first_where(rating => tab.is_checked("{skill}: {rating.label}"))
    }),
  }
}

fn check_locked(tab: BrowserTab, saved: Answers, lost_changes: Bool = false) {
  expect tab.is_disabled("Listening: Often") and marked(tab) == saved
  expect tab.screen().contains("Your changes weren't saved.") == lost_changes
  tab.click("Reports")
  expect tab.address() == "/reports" and tab.browser_messages().is_empty()
}

test "a form that's open at the close locks on what's saved, and says if that lost changes"
    with test_tabs {
  play(() => {
    firm = Company()
    Company { admin, ann, bo, cy, di, .. } = firm
    for reviewer in [bo, cy, di] { firm.assign(ann, reviewer) }
    advance(admin)
    bo.rate(ann, [1, 4, 2])
    di.rate(ann, [3, 3, 3])
    tabs = [bo, cy, di].map(reviewer => reviewer.client.open_tab("/forms/2027/{ann.id}"))
    for skill in ["Listening", "Planning"] { tabs[0].click("{skill}: Always") }
    tabs[1].click("Listening: Often")

    advance(admin)
    wait(20s)
    check_locked(tabs[0], answers([1, 4, 2]), lost_changes: true)
    check_locked(tabs[1], Answers { ratings: [none, none, none] }, lost_changes: true)
    check_locked(tabs[2], answers([3, 3, 3]), lost_changes: false)
  })
}

test "changes that were undone, or saved just in time, aren't said to be lost" with test_tabs {
  how = each("undone", "saved elsewhere", "reply lost")
  play(() => {
    Company { admin, ann, .. } = Company()
    advance(admin)
    ann.rate(ann, [1, 4, 2])
    tab = ann.client.open_tab("/forms/2027/{ann.id}")
    tab.click("Listening: Always")
    match how {
      "undone" => tab.click("Listening: Rarely")
      "saved elsewhere" => {
        tab.set_network(:offline)
        ann.rate(ann, [5, 4, 2])
      }
      else => {
        tab.set_network(:lost_reply(1))
        tab.click("Save ratings")
      }
    }

    advance(admin)
    if how == "saved elsewhere" { tab.set_network(:ok) }
    expect not test_tabs.becomes_true(1m, () => tab.screen().contains("weren't saved"))
    if how == "reply lost" {
      expect tab.address() == "/"
    } else {
      check_locked(tab, answers([if how == "undone" { 1 } else { 5 }, 4, 2]))
    }
  })
}

type Timing = watching | offline | saving_too_late

test "whatever was picked here or saved elsewhere, a locked form shows what counted" (
  first: [Rating; 3]?,
  picks: [Rating?; 3],
  elsewhere: [Rating; 3]?,
  timing: Timing,
) with test_tabs {
  set_time_limit(2m)
  play(() => {
    Company { admin, ann, .. } = Company()
    advance(admin)
    if first is some(ratings) { ann.rate(ann, ratings.map(it => Int(it.score else 0))) }
    tab = ann.client.open_tab("/forms/2027/{ann.id}")
    began = marked(tab)
    for i, pick in picks {
      if pick is some(rating) { tab.click("{skill_names[i]}: {rating.label}") }
    }

    picked = marked(tab)
    if timing == :offline { tab.set_network(:offline) }
    if timing == :saving_too_late {
      tab.set_network(:late_request(5s))
      tab.click("Save ratings")
    }

    if elsewhere is some(ratings) { ann.rate(ann, ratings.map(it => Int(it.score else 0))) }
    advance(admin)
    tab.set_network(:ok)
    wait(2m)
    saved = ann.client.send(Server.forms.one(2027, ann.id)).answers
    check_locked(tab, saved, lost_changes: picked != began and picked != saved)
  })
}
