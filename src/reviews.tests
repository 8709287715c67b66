import server/scenarios { TestClient, anonymous }
import ../share/plan { Skill }
import ./account { joined, signed_in }
import ./main { play }

// A day in the month that every scene starts in.
pub fn march(day: Int) -> time.Date { time.Date.of(2027, 3, day) else panic("no such day") }

pub fn sample_plan() -> Plan {
  Plan {
    skills: [
      Skill { id: 1, name: "Listening" },
      Skill { id: 2, name: "Planning" },
      Skill { id: 3, name: "Teaching" },
    ],
    threshold: :one,
    usual_limit: 2,
    nominations_due: march(8),
    ratings_due: march(22),
  }
}

pub fn current(client: TestClient) -> Review {
  client.send(Server.reviews.latest()) else panic("no review has started")
}

test "an organizer starts a review, which employees see and visitors don't" with scenarios {
  play(() => {
    (admin, ann) = (signed_in("admin"), joined("ann"))
    expect ann.send(Server.reviews.start(2027, sample_plan())) fails e and e.kind is :forbidden
    expect ann.send(Server.reviews.latest()) is none
    admin.send(Server.reviews.start(2027, sample_plan()))
    expect current(ann) == Review { year: 2027, stage: :nominating, plan: sample_plan() }
    expect anonymous().send(Server.reviews.latest()) fails e and e.kind is :signed_out
  })
}

test "a review can't start beside an open one, or for a far-off year" with scenarios {
  play(() => {
    admin = signed_in("admin")
    for year in [2025, 2028] {
      expect admin.send(Server.reviews.start(year, sample_plan())) fails e
        and e.message.contains("this year or last")
    }

    admin.send(Server.reviews.start(2026, sample_plan()))
    expect admin.send(Server.reviews.start(2027, sample_plan())) fails e
      and e.message.contains("2026 review is still open")
  })
}

test "a plan with a past day, days out of order or a repeated skill is refused" with scenarios {
  play(() => {
    admin = signed_in("admin")
    twice: List<Skill> = [Skill { id: 1, name: "Focus" }, Skill { id: 2, name: "focus " }]
    mistakes = [
      (Plan { ..sample_plan(), nominations_due: march(1).plus_days(-2) else never }, "passed"),
      (Plan { ..sample_plan(), ratings_due: march(7) }, "before nominations"),
      (Plan { ..sample_plan(), skills: twice }, "listed twice"),
    ]

    for (mistake, reason) in mistakes {
      expect admin.send(Server.reviews.start(2027, mistake)) fails e and e.message.contains(reason)
    }
  })
}
