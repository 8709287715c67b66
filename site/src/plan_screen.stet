// Where an organizer changes an open review's plan.
import editing { Draft }
import router
import widgets/toasts
import ../../share/plan { Plan }
import ../../src/reviews
import ./layout { Shell }
import ./plan_fields { PlanFields }

view PlanScreen(year: Int) at "/manage/{year}/plan" in Shell {
  live review = await Server.reviews.to_edit(year)
  var draft = Draft.of(@review.plan)
  live is_locked = @review.stage != :nominating

  <title>"Edit the plan"</title>
  <h1>"The plan for {year}"</h1>
  <QuestionLock draft={edit @draft} saved={@review.plan} is_locked={@is_locked}/>
  <form
    class="card wide-form"
    edits={edit @draft}
    key={year}
    on.submit={
      await Server.reviews.change_plan(year, form)
      toasts.show("The plan has been saved.", kind: :success)
      router.push("/manage")
    }
  >
    <PlanFields draft={edit @draft} is_locked={@is_locked}/>
    <footer>
      <button type="button" on.click={router.push("/manage")}>"Cancel"</button>
      <button class="primary">"Save"</button>
    </footer>
  </form>
}

// Typing that's left in a locked field would look saved, and keep the rest from being saved. So at
// the lock, this puts the saved skills and threshold back, and says so if they were being edited.
view QuestionLock(edit draft: Draft<Plan>, saved: Plan, is_locked: Bool) {
  live differs =
    @draft.skills.value() != saved.skills or @draft.threshold.value() != saved.threshold

  // `differs` can't tell this after the lock, which may arrive with someone else's changes.
  var was_edited = false

  task follow_draft {
    restart on is_locked, @differs

    if not is_locked {
      @was_edited = @differs
    } else if @differs {
      @draft.skills.set(saved.skills)
      @draft.threshold.set(saved.threshold)
    }
  }

  if is_locked and @was_edited {
    <p class="alert warning" role="alert">
      "Rating has opened, so your changes to the skills or the threshold weren't saved."
    </p>
  }
}
