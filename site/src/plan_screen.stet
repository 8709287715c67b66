// Where an organizer changes an open review's plan.
import editing { Draft }
import router
import widgets/toasts
import ../../src/reviews
import ./layout { Shell }
import ./plan_fields { PlanFields }

view PlanScreen(year: Int) at "/manage/{year}/plan" in Shell {
  live review = await Server.reviews.to_edit(year)
  var draft = Draft.of(@review.plan)
  live is_locked = @review.stage != :nominating
  live asks_the_same = @draft.skills.value() == @review.plan.skills
    and @draft.threshold.value() == @review.plan.threshold
  var has_changed_questions = false

  // This stops at the lock, which may arrive with someone else's changes that the draft hasn't had.
  task watch_questions {
    run while not @is_locked
    restart on @asks_the_same

    @has_changed_questions = not @asks_the_same
  }

  // Typing that's left in a locked field would look saved, and keep the rest from being saved.
  task put_back_questions {
    run while @is_locked and not @asks_the_same

    @draft.skills.set(@review.plan.skills)
    @draft.threshold.set(@review.plan.threshold)
  }

  <title>"Edit the plan"</title>
  <h1>"The plan for {year}"</h1>
  if @is_locked and @has_changed_questions {
    <p class="alert warning" role="alert">
      "Rating has opened, so your changes to the skills or the threshold weren't saved."
    </p>
  }
  <form
    class="card wide-form"
    edits={edit @draft}
    key={year}
    on.submit={
      await Server.reviews.change_plan(year, form)
      toasts.show("The plan has been saved.", kind: :success)
      router.push("/manage")
    }
  >
    <PlanFields draft={edit @draft} is_locked={@is_locked}/>
    <footer>
      <button type="button" on.click={router.push("/manage")}>"Cancel"</button>
      <button class="primary">"Save"</button>
    </footer>
  </form>
}
