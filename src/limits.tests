import tasks
import test_tabs { css }
import server/scenarios
import ./approvals { seen }
import ./company { Company }
import ./main { play }
import ./reviews { replan, sample_plan }

with scenarios

test "a limit is set by the person's manager or an organizer, and never below their forms" {
  play(() => {
    firm = Company()
    Company { admin, mia, ann, bo, cy, di, .. } = firm
    raise = Server.limits.set(2027, ann.id, Edit.of(2, 3))
    for other in [ann, bo] {
      expect other.client.send(raise) fails e and e.kind is :forbidden
    }

    _ = mia.client.send(raise)
    for subject in [bo, cy, di] { firm.assign(subject, ann) }
    expect firm.assign(mia, ann) fails e and e.message == "Ann has reached their limit of 3 forms."
    expect admin.send(Server.limits.set(2027, ann.id, Edit.of(3, 2))) fails e
      and e.message == "Ann already has 3 forms, so that limit is too low."
  })
}

test "the usual limit can't drop below the forms of anyone who follows it" {
  play(() => {
    firm = Company()
    for subject in [firm.ann, firm.bo] { firm.assign(subject, firm.cy) }
    lower = plan.Plan { ..sample_plan(), usual_limit: 1 }
    expect replan(firm.admin, lower) fails e and e.message.contains("Cy already has 2 forms")
    _ = firm.admin.send(Server.limits.set(2027, firm.cy.id, Edit.of(2, 4)))
    replan(firm.admin, lower)
  })
}

test "a limit that's saved unchanged goes on following the usual one" with test_tabs {
  play(() => {
    Company { olga, mia, .. } = Company(usual_limit: 5)
    tab = mia.client.open_tab("/team?section=progress")
    for (name, limit) in [("Ann", "5"), ("Bo", "4")] {
      tab.click("Change {name}'s limit")
      tab.type("Most forms in this review", limit)
      tab.click("Save")
    }

    replan(olga.client, plan.Plan { ..sample_plan(), usual_limit: 9 })
    tab.reload()
    expect tab.texts(css("tbody .load small")) == ["0 of 9 forms", "0 of 4 forms"]
  })
}

test "of an approval and a limit of none that arrive together, just one goes through" {
  set_time_limit(2m)
  play(() => {
    (admin, mia, ann, cy) = company.one_waiting_name()
    racing = [
      mia.client.new_call(Server.approvals.decide(seen(ann, cy), :approved)),
      admin.new_call(Server.limits.set(2027, cy.id, Edit.of(2, 0))),
    ]
    simulate(only: [], () => {
      replies = tasks.map_index(2, i => racing[i].send())
      expect replies.count(reply => reply.status() == 200) == 1
    })
  })
}
