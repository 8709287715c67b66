import test_tabs { BrowserTab, css }
import server/scenarios { TestClient, anonymous, wait }
import ../share/plan { Skill }
import ./account { signed_in }
import ./company { Company, hire }
import ./limits
import ./main { play }
import ./progress

// A day in the month that every scene starts in.
pub fn march(day: Int) -> time.Date { time.Date.of(2027, 3, day) else panic("no such day") }

pub fn sample_plan() -> Plan {
  Plan {
    skills: [
      Skill { id: 1, name: "Listening" },
      Skill { id: 2, name: "Planning" },
      Skill { id: 3, name: "Teaching" },
    ],
    threshold: :one,
    usual_limit: 2,
    nominations_due: march(8),
    ratings_due: march(22),
  }
}

pub fn current(client: TestClient) -> Review {
  client.send(Server.reviews.latest()) else panic("no review has started")
}

// Moves the latest review on by one stage.
pub fn advance(organizer: TestClient) {
  review = current(organizer)
  if review.stage == :nominating {
    organizer.send(Server.reviews.open_rating(Seen.of(review)))
  } else {
    organizer.send(Server.reviews.close(Seen.of(review)))
  }
}

pub fn replan(organizer: TestClient, plan: Plan) {
  review = current(organizer)
  _ = organizer.send(Server.reviews.change_plan(review.year, Edit.of(review.plan, plan)))
}

test "an organizer starts a review, which employees see and visitors don't" with scenarios {
  play(() => {
    (admin, ann) = (signed_in("admin"), hire("ann").client)
    expect ann.send(Server.reviews.start(2027, sample_plan())) fails e and e.kind is :forbidden
    expect ann.send(Server.reviews.latest()) is none
    admin.send(Server.reviews.start(2027, sample_plan()))
    expect current(ann) == Review { year: 2027, stage: :nominating, plan: sample_plan() }
    expect anonymous().send(Server.reviews.latest()) fails e and e.kind is :signed_out
  })
}

test "a review can't start beside an open one, or for a far-off year" with scenarios {
  play(() => {
    admin = signed_in("admin")
    for year in [2025, 2028] {
      expect admin.send(Server.reviews.start(year, sample_plan())) fails e
        and e.message.contains("this year or last")
    }

    admin.send(Server.reviews.start(2026, sample_plan()))
    expect admin.send(Server.reviews.start(2027, sample_plan())) fails e
      and e.message.contains("2026 review is still open")
  })
}

test "a plan with a past day, days out of order or a repeated skill is refused" with scenarios {
  play(() => {
    admin = signed_in("admin")
    twice: List<Skill> = [Skill { id: 1, name: "Focus" }, Skill { id: 2, name: "focus " }]
    mistakes = [
      (Plan { ..sample_plan(), nominations_due: march(1).plus_days(-2) else never }, "passed"),
      (Plan { ..sample_plan(), ratings_due: march(7) }, "before nominations"),
      (Plan { ..sample_plan(), skills: twice }, "listed twice"),
    ]

    for (mistake, reason) in mistakes {
      expect admin.send(Server.reviews.start(2027, mistake)) fails e and e.message.contains(reason)
    }
  })
}

test "once rating opens the questions are fixed, and once it closes everything is" with scenarios {
  play(() => {
    admin = signed_in("admin")
    admin.send(Server.reviews.start(2027, sample_plan()))
    expect admin.send(Server.reviews.close(Seen.of(current(admin)))) fails e
      and e.message == "Rating hasn't opened yet."
    advance(admin)
    expect replan(admin, Plan { ..sample_plan(), threshold: :two }) fails e
      and e.message.contains("can't change")
    replan(admin, Plan { ..sample_plan(), ratings_due: march(29) })
    advance(admin)
    expect replan(admin, sample_plan()) fails e and e.message == "That review has closed."
    expect admin.send(Server.reviews.start(2027, sample_plan())) fails e
      and e.message.contains("follow the latest")
  })
}

test "a review isn't closed by someone who hasn't seen that its date was put back" with scenarios {
  play(() => {
    admin = signed_in("admin")
    admin.send(Server.reviews.start(2027, sample_plan()))
    advance(admin)
    seen = Seen.of(current(admin))
    replan(admin, Plan { ..sample_plan(), ratings_due: march(29) })
    expect admin.send(Server.reviews.close(seen)) fails e and e.code == "changed_elsewhere"
  })
}

test "an employee can't move a review on, or change its plan" with scenarios {
  play(() => {
    (admin, ann) = (signed_in("admin"), hire("ann").client)
    admin.send(Server.reviews.start(2027, sample_plan()))
    for _ in 0..2 {
      expect advance(ann) fails e and e.kind is :forbidden
      expect replan(ann, sample_plan()) fails e and e.kind is :forbidden
      advance(admin)
    }
  })
}

// ## Through the page

test "an organizer plans a review, changes the plan, and takes it to its close"
    with scenarios, test_tabs {
  play(() => {
    admin = signed_in("admin")
    tab = admin.open_tab("/manage")
    tab.click("Remove skill 1")
    tab.click("Remove skill 5")
    tab.click("Add a skill")
    tab.click("Start the review")
    expect tab.is_visible("Name the skill in up to 40 characters.")
    tab.type("Skill 5", "Mentoring")
    tab.click("Start the review")
    expect current(admin).plan.skills.map(skill => skill.name)
      == ["Listening", "Teamwork", "Reliability", "Judgment", "Mentoring"]

    tab.click("Edit the plan")
    tab.type("Blind spot threshold", "1.5 points")
    tab.type("Usual limit on forms", "3")
    tab.click("Save")
    expect tab.is_visible("5 skills · usually up to 3 forms each · blind spots over 1.5 points")

    for button in ["Open rating", "Open it", "Close the review", "Close it"] { tab.click(button) }
    expect tab.texts(css(".stages [aria-current] b")) == ["Read reports"]
    expect not tab.is_visible("Start the review")
  })
}

test "the next review begins as the last one, with fresh dates and nobody's own limit"
    with scenarios, test_tabs {
  play(() => {
    Company { olga, bo, .. } = Company(year: 2026)
    last = Plan { ..sample_plan(), threshold: :one_and_a_half, usual_limit: 9 }
    replan(olga.client, last)
    _ = olga.client.send(Server.limits.set(2026, bo.id, Edit.of(9, 4)))
    for _ in 0..2 { advance(olga.client) }

    tab = olga.client.open_tab("/manage")
    expect tab.is_visible("Plan the next review") and tab.texts(css(".year option")) == ["2027"]
    expect [1, 2, 3].map(i => tab.value("Skill {i}")) == ["Listening", "Planning", "Teaching"]
    expect tab.value("Blind spot threshold") == "one_and_a_half"
    expect tab.value("Usual limit on forms") == "9"
    expect (tab.value("Nominations due"), tab.value("Forms due")) == ("2027-03-15", "2027-04-05")

    tab.click("Start the review")
    expect current(olga.client).plan.skills == last.skills
    rows = olga.client.send(Server.progress.everyone())
    expect rows.first_where(it => it.person.id == bo.id)?.load.limit == 9

    for button in ["Open rating", "Open it", "Close the review", "Close it"] { tab.click(button) }
    expect tab.screen().contains("You can start the next review in 2028.")
  })
}

test "a stage whose day has passed says so, and doesn't stop other edits"
    with scenarios, test_tabs {
  play(() => {
    plan = Plan { ..sample_plan(), nominations_due: march(1) }
    signed_in("admin").send(Server.reviews.start(2027, plan))
    wait(48h)
    admin = signed_in("admin")
    replan(admin, Plan { ..plan, ratings_due: march(3) })
    expect admin.open_tab("/manage").texts(css(".stages small"))
      == ["Was due Mar 1, 2027", "Due Mar 3, 2027", "Once the review closes"]
  })
}

fn check_locked_plan(tab: BrowserTab, saved: Plan) {
  expect tab.is_disabled("Blind spot threshold") and tab.is_disabled("Skill 1")
  expect tab.value("Blind spot threshold") == saved.threshold.name
  expect tab.count(css(".skill-fields")) == saved.skills.size
  for i, skill in saved.skills {
    expect tab.value("Skill {i + 1}") == skill.name
    expect tab.value("Description {i + 1}") == skill.description
  }
}

const lost_questions =
  "Rating has opened, so your changes to the skills or the threshold weren't saved."

test "a plan that's being edited as rating opens locks on what's saved, and its dates still save"
    with scenarios, test_tabs {
  play(() => {
    admin = signed_in("admin")
    admin.send(Server.reviews.start(2027, sample_plan()))
    tab = admin.open_tab("/manage/2027/plan")
    tab.type("Skill 1", "Late")
    advance(admin)
    wait(20s)
    check_locked_plan(tab, sample_plan())
    expect tab.is_visible(lost_questions)

    tab.type("Forms due", "2027-03-29")
    tab.click("Save")
    expect current(admin).plan == Plan { ..sample_plan(), ratings_due: march(29) }
  })
}

type PlanEdit = rename | describe | add | remove | threshold | limit
type Absence = stays | offline | reloads | comes_back

test "whatever was typed in a plan or saved elsewhere, its locked fields show what's saved" (
  edits: [PlanEdit?; 2],
  is_replanned: Bool,
  absence: Absence,
) with scenarios, test_tabs {
  set_time_limit(2m)
  play(() => {
    admin = signed_in("admin")
    admin.send(Server.reviews.start(2027, sample_plan()))
    tab = admin.open_tab("/manage/2027/plan")
    for typed in edits {
      match typed else continue {
        :rename => tab.type("Skill 1", "Late")
        :describe => tab.type("Description 1", "Too late")
        :add => tab.click("Add a skill")
        :remove => tab.click("Remove skill 2")
        :threshold => tab.type("Blind spot threshold", "2 points")
        :limit => tab.type("Usual limit on forms", "7")
      }
    }

    if absence is :offline | :reloads { tab.set_network(:offline) }
    if absence == :comes_back { tab.click("People") }
    if is_replanned {
      skills: List<Skill> = [Skill { id: 1, name: "Hearing" }, Skill { id: 4, name: "Focus" }]
      replan(admin, Plan { ..sample_plan(), skills, threshold: :half })
    }

    advance(admin)
    tab.set_network(:ok)
    if absence == :reloads { tab.reload() }
    if absence == :comes_back { tab.back() }
    wait(2m)
    saved = current(admin).plan
    check_locked_plan(tab, saved)
    if absence is :stays | :offline {
      expect tab.is_visible(lost_questions) == edits.any(it => it is not none and it != :limit)
      expect tab.value("Usual limit on forms") == if edits.has(:limit) { "7" } else { "2" }
    }

    // The first press may only point out what someone else has changed.
    tab.type("Forms due", "2027-03-29")
    tab.type("Usual limit on forms", "7")
    tab.click("Save")
    if is_replanned and tab.is_visible("Save") { tab.click("Save") }
    expect current(admin).plan == Plan { ..saved, usual_limit: 7, ratings_due: march(29) }
  })
}
