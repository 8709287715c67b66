import tasks
import test_tabs { css }
import server/saved_state
import server/scenarios { becomes_true }
import ../share/plan { Stage }
import ./company { Company, Employee, hire }
import ./forms
import ./main { play }
import ./nominations
import ./people
import ./profiles { set_manager }
import ./reviews { advance }
import ./state { Pairing }

with scenarios

// The nomination as a manager's screen would have it.
pub fn seen(
  subject: Employee,
  reviewer: Employee,
  status: Status = :pending,
  year: Int = 2027,
) -> Seen<Request> {
  Seen.of(Request { year, subject_id: subject.id, reviewer_id: reviewer.id, status })
}

fn statuses(subject: Employee) -> List<Status> {
  subject.client.send(Server.nominations.mine()).nominees.map(nominee => nominee.status)
}

test "only a person's manager decides, or an organizer once that manager has left" {
  play(() => {
    Company { admin, mia, ann, cy, .. } = Company()
    ann.nominate(cy)
    approval = Server.approvals.decide(seen(ann, cy), :approved)
    for other in [ann.client, cy.client, admin] {
      expect other.send(approval) fails e and e.kind is :forbidden
    }

    expect cy.client.send(Server.approvals.slates()).is_empty()
    admin.send(Server.people.set_disabled(mia.id, true))
    admin.send(approval)
    expect statuses(ann) == [:approved]
  })
}

test "an organizer who has no manager can't approve their own reviewers" {
  play(() => {
    Company { admin, cy, di, .. } = Company()
    admin.send(Server.people.set_role(cy.id, :staff))
    cy.nominate(di)
    expect cy.client.send(Server.approvals.decide(seen(cy, di), :approved)) fails e
      and e.kind is :forbidden
  })
}

test "four managers race for a reviewer who has room for two, and exactly two succeed" {
  set_time_limit(2m)
  play(() => {
    Company { admin, mia, ann, bo, cy, di, .. } = Company()
    popular = hire("pat")
    set_manager(admin, cy.id, bo.id)
    set_manager(admin, di.id, ann.id)
    pairs = [(mia.client, ann), (bo.client, cy), (ann.client, di), (admin, mia)]
    for (_, subject) in pairs { subject.nominate(popular) }
    simulate(only: [], () => {
      replies = tasks.map_index(pairs.size, i => {
        pairs[i].0.post_call(Server.approvals.decide(seen(pairs[i].1, popular), :approved))
      })

      expect replies.count(reply => reply.contains("pat has reached their limit of 2 forms.")) == 2
      expect pairs.count(((_, subject)) => statuses(subject) == [:approved]) == 2
    })
  })
}

test "undoing an approval frees its place" {
  play(() => {
    firm = Company()
    Company { mia, ann, bo, cy, di, .. } = firm
    for subject in [bo, di] { firm.assign(subject, cy) }
    expect firm.assign(ann, cy) fails e and e.message.contains("Cy has reached their limit")
    expect statuses(ann) == [:pending]

    mia.client.send(Server.approvals.decide(seen(bo, cy, :approved), :pending))
    mia.client.send(Server.approvals.decide(seen(ann, cy), :approved))
    expect statuses(ann) == [:approved] and statuses(bo) == [:pending]
  })
}

test "a screen that's behind can't overturn a decision, or act on a withdrawn name" {
  play(() => {
    firm = Company()
    Company { mia, ann, bo, cy, .. } = firm
    firm.assign(ann, bo)
    expect mia.client.send(Server.approvals.decide(seen(ann, bo), :declined)) fails e
      and e.code == "changed_elsewhere"
    expect ann.client.send(Server.nominations.withdraw(2027, bo.id)) fails e
      and e.message.contains("already been approved")

    ann.nominate(cy)
    ann.client.send(Server.nominations.withdraw(2027, cy.id))
    expect mia.client.send(Server.approvals.decide(seen(ann, cy), :approved)) fails e
      and e.message == "That name has been withdrawn."
  })
}

test "nothing is approved after the close" {
  play(() => {
    Company { admin, mia, ann, bo, .. } = Company()
    ann.nominate(bo)
    for _ in 0..2 { advance(admin) }
    expect mia.client.send(Server.approvals.decide(seen(ann, bo), :approved)) fails e
      and e.message == "That review has closed."
  })
}

test "an approval takes one place, even if the server crashes or its disk fails" {
  set_time_limit(2m)
  play(() => {
    firm = Company()
    Company { mia, ann, bo, cy, di, .. } = firm
    ann.nominate(cy)
    approval = Server.approvals.decide(seen(ann, cy), :approved)
    _ = simulate(() => mia.client.post_call(approval))
    mia.client.send(approval)
    firm.assign(bo, cy)
    expect firm.assign(di, cy) fails e and e.message.contains("reached their limit")
  })
}

// ## A reviewer who becomes the manager

test "a new manager's name is declined, and only a later manager can bring it back" {
  play(() => {
    firm = Company()
    Company { admin, mia, ann, cy, di, .. } = firm
    advance(admin)
    firm.assign(ann, cy)
    ann.nominate(di)
    opened = cy.client.send(Server.forms.one(2027, ann.id)).answers

    set_manager(admin, ann.id, cy.id)
    expect statuses(ann) == [:declined, :pending]
    expect cy.client.send(Server.approvals.slates())[0].requests[0].load.forms == 0
    saving = Server.forms.save(2027, ann.id, calls.Edit.of(opened, forms.answers([3, 3, 3])))
    expect cy.client.send(saving) fails e and e.kind is :not_found
    for status in [Status.approved, :pending] {
      expect cy.client.send(Server.approvals.decide(seen(ann, cy, :declined), status)) fails e
        and e.message == "A manager can't review their own team."
    }

    cy.client.send(Server.approvals.decide(seen(ann, di), :approved))
    set_manager(admin, ann.id, mia.id)
    expect statuses(ann) == [:declined, :approved]
    mia.client.send(Server.approvals.decide(seen(ann, cy, :declined), :approved))
    expect statuses(ann) == [:approved, :approved]
  })
}

test "a name that's approved just as its owner becomes the manager ends up declined" {
  set_time_limit(2m)
  play(() => {
    (admin, mia, ann, cy) = company.one_waiting_name()
    simulate(only: [], () => {
      (approval, _) = tasks.all(
        () => mia.client.post_call(Server.approvals.decide(seen(ann, cy), :approved)),
        () => set_manager(admin, ann.id, cy.id),
      )

      expect approval.status() == 200 or approval.contains("Only a person's manager can decide")
      expect statuses(ann) == [:declined]
      expect cy.client.send(Server.forms.mine()).map(it => it.subject.name) == ["Cy"]
    })
  })
}

type SoFar = waiting | approved | filled_in

test "a new manager's name is declined unless its form is filled in or its review has closed" {
  (so_far, stage) = (each(SoFar.all), each(Stage.all))
  if so_far == :filled_in and stage == :nominating { return }
  play(() => {
    firm = Company()
    Company { admin, ann, bo, cy, .. } = firm
    if so_far == :waiting { ann.nominate(cy) } else { firm.assign(ann, cy) }
    for (subject, reviewer) in [(bo, cy), (cy, ann)] { firm.assign(subject, reviewer) }
    if stage != :nominating { advance(admin) }
    if so_far == :filled_in { cy.rate(ann, [3, 3, 3]) }
    if stage == :closed { advance(admin) }

    before = statuses(ann)
    set_manager(admin, ann.id, cy.id)
    expect statuses(ann)
      == if so_far == :filled_in or stage == :closed { before } else { [:declined] }
    expect statuses(bo) == [:approved] and statuses(cy) == [:approved]
    if so_far == :filled_in and stage == :rating {
      cy.rate(ann, [1, 2, 0])
      expect cy.client.send(Server.forms.one(2027, ann.id)).answers == forms.answers([1, 2, 0])
    }
  })
}

// ## A manager's name that an earlier release saved

const mia_for_ann: Pairing = (2027, "ann", "mia")

fn saved_earlier(status: Status) -> State {
  var db = State {}
  for id in ["ann", "mia"] { db.names.put(id, id) }
  db.profiles.put("ann", state.Profile { manager_id: "mia" })
  db.reviews.put(2027, state.Review { plan: reviews.sample_plan(), stage: :rating })
  db.nominations.put(mia_for_ann, Nomination { status })
  db
}

fn decide_own_name(edit db: State, status: Status) {
  mia = backend.fake_user("mia")
  request = copy slates(mia, db)[0].requests[0].request
  decide(mia, edit db, Seen.of(request), status)
}

test "a manager's waiting name can only be declined or withdrawn" {
  var db = saved_earlier(:pending)
  expect decide_own_name(edit db, :approved) fails calls.CallError(e)
    and e.message.contains("their own team")
  decide_own_name(edit db, :declined)
  expect db.nominations.get(mia_for_ann)?.status == :declined

  db = saved_earlier(:pending)
  var tx = saved_state.fake_tx("ann", Moment.epoch())
  nominations.withdraw(edit db, edit tx, 2027, "mia")
  expect not db.nominations.has(mia_for_ann)
}

test "a manager's approved name can't be put back to waiting, and its form can be filled in" {
  var db = saved_earlier(:approved)
  expect decide_own_name(edit db, :pending) fails calls.CallError(e)
    and e.message.contains("their own team")
  change = calls.Edit.of(forms.Answers { ratings: [none, none, none] }, forms.answers([3, 3, 3]))
  _ = forms.save(backend.fake_user("mia"), edit db, 2027, "ann", change)
  expect db.sheets.has(mia_for_ann)
}

// ## Through the page

const anns_card = `[aria-label="Reviewers for Ann"]`

test "a manager sees each reviewer's load from every team, and approves those with room"
    with test_tabs {
  play(() => {
    firm = Company()
    Company { mia, ann, bo, cy, di, .. } = firm
    for subject in [di, mia] { firm.assign(subject, cy) }
    firm.assign(cy, di)
    cy.nominate(bo)
    for reviewer in [bo, cy, di] { ann.nominate(reviewer) }

    tab = mia.client.open_tab("/team")
    loads = css("{anns_card} .load small")
    expect tab.texts(css(".slate > .stack b")) == ["Ann", "Bo"]
    expect tab.texts(css("nav .badge")) == ["3"]
    expect tab.texts(loads)
      == ["0 of 2 forms, 2 waiting", "2 of 2 forms, 1 waiting", "1 of 2 forms, 1 waiting"]
    expect tab.count(css(".slots i")) == 6 and tab.count(css(".slots .taken")) == 3
    expect tab.is_disabled("Approve Cy for Ann")

    tab.click("Approve 2 with room for Ann")
    tab.click("Decline Cy for Ann")
    expect tab.texts(loads) == ["1 of 2 forms, 1 waiting", "2 of 2 forms", "2 of 2 forms"]
    expect tab.is_visible("2 approved, needs 1 more") and tab.count(css("nav .badge")) == 0

    tab.click("Undo Di for Ann")
    home = ann.client.open_tab("/")
    expect home.texts(css("#reviewers .badge")) == ["Approved", "Declined", "Waiting"]
    expect home.is_visible("1 approved, 1 waiting") and not home.is_visible("Team")
  })
}

test "the manager who loses a reviewer's last place is told why" with test_tabs {
  play(() => {
    firm = Company()
    Company { admin, mia, ann, bo, cy, di, .. } = firm
    firm.assign(bo, cy)
    for subject in [ann, di] { subject.nominate(cy) }
    (slow, quick) = (mia.client.open_tab("/team"), admin.open_tab("/team"))
    slow.set_network(:late_request(2s))
    slow.click("Approve Cy for Ann")
    quick.click("Approve Cy for Di")
    expect becomes_true(10s, () => slow.screen().contains("Cy has reached their limit of 2 forms."))
    expect statuses(ann) == [:pending] and statuses(di) == [:approved]
  })
}

test "a declined name can't come back while there are ten others" with test_tabs {
  play(() => {
    Company { mia, bo, cy, .. } = Company()
    bo.nominate(cy)
    team = mia.client.open_tab("/team")
    team.click("Decline Cy for Bo")
    for number in 1..=10 { bo.nominate(hire("Extra{number}")) }
    home = bo.client.open_tab("/")
    expect home.is_visible("That's as many as you can have.")

    team.click("Undo Cy for Bo")
    expect team.screen()
      .contains("They've since nominated 10 others, which is the most there can be.")
    expect statuses(bo)[0] == :declined

    home.click("Withdraw Extra1")
    team.click("Undo Cy for Bo")
    expect team.is_visible("Approve Cy for Bo") and statuses(bo) == List.filled(10, Status.pending)
  })
}

test "a new manager is told why their own name is declined, and isn't offered an undo"
    with test_tabs {
  play(() => {
    firm = Company()
    Company { admin, ann, cy, di, .. } = firm
    firm.assign(ann, cy)
    ann.nominate(di)
    set_manager(admin, ann.id, cy.id)
    tab = cy.client.open_tab("/team")
    expect tab.texts(css(".slate li .who small")) == ["You can't review your own team"]
    expect tab.texts(css(".load small")) == ["0 of 2 forms", "0 of 2 forms, 1 waiting"]
    expect tab.texts(css(".decision > *")) == ["Declined", "Decline", "Approve"]
  })
}
