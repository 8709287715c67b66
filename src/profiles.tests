import test_tabs { css }
import server/scenarios { TestClient }
import ./account { signed_in }
import ./company { Company, hire }
import ./main { play }
import ./people
import ./reviews
import ./nominations
import ./forms
import ./approvals

pub fn edit_details(organizer: TestClient, id: Str, edited: fn(Details) -> Details) {
  everyone = organizer.send(Server.people.list())
  seen = everyone.first_where(it => it.id == id)?.details else panic("not listed")
  _ = organizer.send(Server.profiles.set_details(id, Edit.of(seen, edited(seen))))
}

pub fn set_manager(organizer: TestClient, id: Str, manager_id: Str) {
  edit_details(organizer, id, seen => Details { ..seen, manager_id })
}

test "an organizer corrects someone's name, and gives them a job title and a manager"
    with scenarios, test_tabs {
  play(() => {
    _ = (hire("ann"), hire("mia"))
    tab = signed_in("admin").open_tab("/people")
    tab.click("Change ann")
    tab.click("Edit details")
    tab.type("Their name", "Ann Okafor")
    tab.type("Their job title", "Designer")
    tab.type("Reports to", "mi")
    tab.click("mia (mia@example.com)")
    tab.click("Save")
    expect tab.texts(css("tbody b")) == ["Admin", "Ann Okafor", "mia"]
    expect tab.texts(css("tbody tr:nth-child(2) td:not(:first-child)"))[..3]
      == ["Designer", "mia", "Employee"]
  })
}

test "a manager has to be someone else who works here, and only an organizer says who"
    with scenarios {
  play(() => {
    (admin, ann, mia) = (signed_in("admin"), hire("ann"), hire("mia"))
    own = Details { name: "ann", job_title: "", manager_id: none }
    moving =
      Server.profiles.set_details(ann.id, Edit.of(own, Details { ..own, manager_id: mia.id }))
    expect ann.client.send(moving) fails e and e.kind is :forbidden
    expect set_manager(admin, ann.id, ann.id) fails e and e.message.contains("their own manager")
    expect set_manager(admin, ann.id, "nobody") fails e and e.kind is :not_found
    admin.send(Server.people.set_disabled(mia.id, true))
    expect set_manager(admin, ann.id, mia.id) fails e and e.message == "mia has left."
  })
}

test "a leaver's unanswered nominations are declined, but their ratings still count"
    with scenarios {
  play(() => {
    firm = Company()
    Company { admin, mia, ann, bo, cy, di, .. } = firm
    for (subject, reviewer) in [(ann, cy), (bo, cy), (cy, di), (mia, di)] {
      firm.assign(subject, reviewer)
    }

    reviews.advance(admin)
    cy.rate(ann, [3, 3, 3])
    admin.send(Server.people.set_disabled(cy.id, true))

    expect ann.client.send(Server.nominations.mine()).nominees[0].status == :approved
    expect bo.client.send(Server.nominations.mine()).nominees[0].status == :declined
    expect di.client.send(Server.forms.mine()).map(it => it.subject.name) == ["Di", "Mia"]
    again = Server.approvals.decide(approvals.seen(bo, cy, :declined), :approved)
    expect mia.client.send(again) fails e and e.message == "Cy has left."
  })
}
