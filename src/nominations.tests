import test_tabs { css }
import server/scenarios { wait }
import ./company { Company, hire }
import ./main { play }
import ./reviews { advance }
import ./people
import ./forms

with scenarios

test "nobody nominates themselves, a stranger, a leaver, or the same colleague twice" {
  play(() => {
    Company { admin, ann, bo, cy, .. } = Company()
    ann.nominate(bo)
    admin.send(Server.people.set_disabled(cy.id, true))
    expect ann.nominate(ann) fails e and e.message.contains("nominate yourself")
    expect ann.nominate(bo) fails e and e.message == "You've already nominated them."
    expect ann.nominate(cy) fails e and e.message == "Cy has left."
    expect ann.client.send(Server.nominations.add(2027, "nobody")) fails e and e.kind is :not_found
    others = ann.client.send(Server.nominations.mine()).others
    expect others.map(it => it.colleague.name).sorted() == ["Admin", "Di", "Olga", "Omar"]
  })
}

test "nobody nominates their own manager" {
  play(() => {
    Company { mia, ann, .. } = Company()
    expect ann.nominate(mia) fails e and e.message.contains("can't nominate your manager")
    expect scenarios.stored_rows("nominations").is_empty()
  })
}

test "a manager may be reviewed by their team, and may review anyone else" {
  play(() => {
    firm = Company()
    Company { admin, mia, ann, cy, di, .. } = firm
    for (subject, reviewer) in [(mia, ann), (cy, mia), (cy, firm.admin_as_employee())] {
      firm.assign(subject, reviewer)
      expect reviewer.client.send(Server.forms.mine()).last()?.subject.id == subject.id
    }

    // Her manager's manager isn't Ann's.
    profiles.set_manager(admin, mia.id, di.id)
    firm.assign(ann, di)
    expect scenarios.stored_rows("nominations").size == 4
  })
}

test "an eleventh reviewer is refused until another is withdrawn" {
  play(() => {
    Company { ann, bo, cy, di, .. } = Company()
    for reviewer in [bo, cy, di] { ann.nominate(reviewer) }
    for number in 4..=10 { ann.nominate(hire("extra{number}")) }
    eleventh = hire("extra11")
    expect ann.nominate(eleventh) fails e and e.message == "You can have up to 10 reviewers."
    ann.client.send(Server.nominations.withdraw(2027, bo.id))
    ann.nominate(eleventh)
  })
}

test "names can be added while rating is open, but not once the review has closed" {
  play(() => {
    Company { admin, ann, bo, cy, .. } = Company()
    advance(admin)
    ann.nominate(bo)
    advance(admin)
    expect ann.nominate(cy) fails e and e.message == "That review has closed."
    expect ann.client.send(Server.nominations.withdraw(2027, bo.id)) fails e
      and e.kind is :forbidden
  })
}

test "an employee nominates two colleagues over a bad network, and withdraws one" with test_tabs {
  play(() => {
    tab = Company().ann.client.open_tab("/")
    for name in ["Cy", "Bo"] {
      tab.type("Nominate a colleague", name)
      tab.set_network(:lost_reply(1))
      tab.press("enter")
      wait(20s)
    }

    expect tab.texts(css("#reviewers li b")) == ["Bo", "Cy"]
    expect tab.is_visible("0 approved, 2 waiting") and not tab.screen().contains("already")
    expect tab.has_text(css("#reviewers"), "Nominate at least 1 more.")
    tab.click("Withdraw Bo")
    expect tab.texts(css("#reviewers li b")) == ["Cy"]
  })
}

test "an employee is told who approves their names, and who has no room" with test_tabs {
  play(() => {
    firm = Company()
    for subject in [firm.bo, firm.di] { firm.assign(subject, firm.cy) }
    firm.assign(firm.cy, firm.bo)
    tab = firm.ann.client.open_tab("/")
    expect tab.is_visible("Mia approves these names.")
    tab.type("Nominate a colleague", "Cy")
    expect tab.is_visible("At their limit")
    tab.type("Nominate a colleague", "Bo")
    expect not tab.is_visible("At their limit")
  })
}

test "an employee isn't offered their manager, and is told why" with test_tabs {
  play(() => {
    Company { ann, cy, .. } = Company()
    for (employee, is_offered) in [(ann, false), (cy, true)] {
      tab = employee.client.open_tab("/")
      expect tab.screen().contains("You can't nominate your manager, Mia.") != is_offered
      tab.type("Nominate a colleague", "mi")
      expect tab.texts(css("[role=option] b")).join(" ")
        == if is_offered { "Admin Mia" } else { "Admin" }
    }
  })
}
