// The forms that start a review and change its plan.
import editing { Draft }
import icons { Icon }
import router
import widgets/toasts
import ../../share/plan { max_skills, Plan, Skill, Threshold }
import ../../src/reviews { Review }
import ./layout { Field, Shell }
import ./parts { today }

const suggested_skills: List<Skill> = [
  Skill {
    id: 1,
    name: "Communication",
    description: "Explains things clearly, and keeps people informed.",
  },
  Skill { id: 2, name: "Listening", description: "Hears people out, and takes feedback on board." },
  Skill { id: 3, name: "Teamwork", description: "Helps others succeed, and shares the credit." },
  Skill {
    id: 4,
    name: "Reliability",
    description: "Delivers what was promised, or says so early.",
  },
  Skill { id: 5, name: "Judgment", description: "Weighs the options, and makes sound decisions." },
  Skill { id: 6, name: "Initiative", description: "Sees what needs doing, and gets it started." },
]

// A new plan begins as the last one, with fresh dates.
fn suggested_plan(last: Review?) -> Plan {
  day = today()
  Plan {
    skills: last?.plan.skills else suggested_skills,
    threshold: last?.plan.threshold else :one,
    usual_limit: last?.plan.usual_limit else 5,
    nominations_due: day.plus_days(14) else day,
    ratings_due: day.plus_days(35) else day,
  }
}

pub view StartForm(years: [Int], last: Review?) {
  var suggested = suggested_plan(last)
  var draft = Draft<Plan>.blank().preset((edit plan) => plan.set(@suggested))

  <form class="wide-form" edits={edit @draft} key={1} on.submit={await Server.reviews.start(form)}>
    <label class="year">
      "Year"
      <select name="year">
        for year in years { <option value={year}>"{year}"</option> }
      </select>
    </label>
    <PlanFields draft={edit @draft} is_locked={false}/>
    <footer><button class="primary">"Start the review"</button></footer>
  </form>
}

view PlanScreen(year: Int) at "/manage/{year}/plan" in Shell {
  live review = await Server.reviews.to_edit(year)
  var draft = Draft.of(@review.plan)
  live is_locked = @review.stage != :nominating
  live asks_the_same = @draft.skills.value() == @review.plan.skills
    and @draft.threshold.value() == @review.plan.threshold
  var has_changed_questions = false

  // This stops at the lock, which may arrive with someone else's changes that the draft hasn't had.
  task watch_questions {
    run while not @is_locked
    restart on @asks_the_same

    @has_changed_questions = not @asks_the_same
  }

  // Typing that's left in a locked field would look saved, and keep the rest from being saved.
  task put_back_questions {
    run while @is_locked and not @asks_the_same

    @draft.skills.set(@review.plan.skills)
    @draft.threshold.set(@review.plan.threshold)
  }

  <title>"Edit the plan"</title>
  <h1>"The plan for {year}"</h1>
  if @is_locked and @has_changed_questions {
    <p class="alert warning" role="alert">
      "Rating has opened, so your changes to the skills or the threshold weren't saved."
    </p>
  }
  <form
    class="card wide-form"
    edits={edit @draft}
    key={year}
    on.submit={
      await Server.reviews.change_plan(year, form)
      toasts.show("The plan has been saved.", kind: :success)
      router.push("/manage")
    }
  >
    <PlanFields draft={edit @draft} is_locked={@is_locked}/>
    <footer>
      <button type="button" on.click={router.push("/manage")}>"Cancel"</button>
      <button class="primary">"Save"</button>
    </footer>
  </form>
}

view PlanFields(edit draft: Draft<Plan>, is_locked: Bool) {
  <div class="plan-settings">
    <Field label="Nominations due" type="date" value={edit @draft.nominations_due} required/>
    <Field label="Forms due" type="date" value={edit @draft.ratings_due} required/>
    <Field label="Usual limit on forms" type="number" value={edit @draft.usual_limit} required/>
    <label>
      "Blind spot threshold"
      <select value={edit @draft.threshold} disabled={is_locked}>
        for threshold in Threshold.all {
          <option value={threshold.name}>{threshold.label}</option>
        }
      </select>
    </label>
  </div>
  <fieldset class="stack" disabled={is_locked}>
    <legend>"Skills"</legend>
    <p class="muted">
      "People say how often they see each one, from 1 to 5. The skills and the threshold are fixed once rating opens."
    </p>
    for i, _ in @draft.skills {
      <div class="skill-fields">
        <div>
          <input aria-label="Skill {i + 1}" placeholder="Skill" value={edit @draft.skills[i].name}/>
        </div>
        <div>
          <input
            aria-label="Description {i + 1}"
            placeholder="What it looks like"
            value={edit @draft.skills[i].description}
          />
        </div>
        <button
          type="button"
          class="ghost icon"
          aria-label="Remove skill {i + 1}"
          disabled={@draft.skills.size == 1}
          on.click={_ = @draft.skills.remove(i)}
        >
          <Icon name={icons.x}/>
        </button>
      </div>
    }
    if not is_locked and @draft.skills.size < max_skills {
      <div>
        <button type="button" on.click={@draft.skills.add().id.set(Random.below(1 << 50))}>
          "Add a skill"
        </button>
      </div>
    }
  </fieldset>
}
