// The form on Manage that starts a review.
import editing { Draft }
import ../../share/plan { Plan, Skill }
import ../../src/reviews { Review }
import ./parts { today }
import ./plan_fields { PlanFields }

const suggested_skills: List<Skill> = [
  Skill {
    id: 1,
    name: "Communication",
    description: "Explains things clearly, and keeps people informed.",
  },
  Skill { id: 2, name: "Listening", description: "Hears people out, and takes feedback on board." },
  Skill { id: 3, name: "Teamwork", description: "Helps others succeed, and shares the credit." },
  Skill {
    id: 4,
    name: "Reliability",
    description: "Delivers what was promised, or says so early.",
  },
  Skill { id: 5, name: "Judgment", description: "Weighs the options, and makes sound decisions." },
  Skill { id: 6, name: "Initiative", description: "Sees what needs doing, and gets it started." },
]

// A new plan begins as the last one, with fresh dates.
fn suggested_plan(last: Review?) -> Plan {
  day = today()
  Plan {
    skills: last?.plan.skills else suggested_skills,
    threshold: last?.plan.threshold else :one,
    usual_limit: last?.plan.usual_limit else 5,
    nominations_due: day.plus_days(14) else day,
    ratings_due: day.plus_days(35) else day,
  }
}

pub view StartForm(years: [Int], last: Review?) {
  var suggested = suggested_plan(last)
  var draft = Draft<Plan>.blank().preset((edit plan) => plan.set(@suggested))

  <form class="wide-form" edits={edit @draft} key={1} on.submit={await Server.reviews.start(form)}>
    <label class="year">
      "Year"
      <select name="year">
        for year in years { <option value={year}>"{year}"</option> }
      </select>
    </label>
    <PlanFields draft={edit @draft} is_locked={false}/>
    <footer><button class="primary">"Start the review"</button></footer>
  </form>
}
