// Where an organizer starts a review and moves it on.
import calls
import widgets/dialog
import widgets/toasts
import ../../share/reviewers { min_raters }
import ../../src/progress { Progress }
import ../../src/reminders
import ../../src/reviews { Review }
import ./closing_words { closing_warning }
import ./layout { Shell }
import ./parts { Stages }
import ./progress_table { ProgressTable }
import ./start_form { StartForm }

view ManageScreen() at "/manage" in Shell {
  live years = await Server.reviews.years_to_start()
  live latest = await Server.reviews.latest()
  live people = await Server.progress.everyone()

  <title>"Manage the review"</title>
  if @latest is some(review) {
    <header>
      <hgroup>
        <h1>"The {review.year} review"</h1>
        <p>
          "{review.plan.skills.size.with_noun("skill", "skills")} · usually up to {review.plan.usual_limit.with_noun("form", "forms")} each · blind spots over {review.plan.threshold.label}"
        </p>
      </hgroup>
      if review.stage != :closed { <StageButtons review={review} people={@people}/> }
    </header>
    <Stages review={review}/>
    if review.stage != :closed {
      <Totals people={@people}/>
      <ProgressTable review={review} people={@people}/>
    } else if @years.is_empty() {
      <p class="empty">
        "Everyone has their report. You can start the next review in {review.year + 1}."
      </p>
    }
  } else {
    <h1>"Plan your first review"</h1>
  }
  if not @years.is_empty() {
    <section class="card stack">
      if @latest is not none { <h2>"Plan the next review"</h2> }
      <StartForm years={@years} last={@latest}/>
    </section>
  }
}

view Totals(people: [Progress]) {
  <dl class="stats">
    <div>
      <dt>"Enough reviewers"</dt>
      <dd>"{people.count(it => it.approved >= min_raters)} of {people.size}"</dd>
      <dd>"People with {min_raters} or more approved"</dd>
    </div>
    <div>
      <dt>"Names waiting"</dt>
      <dd>"{people.sum(it => it.pending)}"</dd>
      <dd>"For a manager to decide"</dd>
    </div>
    <div>
      <dt>"Forms filled in"</dt>
      <dd>"{people.sum(it => it.done)} of {people.sum(it => it.due)}"</dd>
      <dd>"Including people's own"</dd>
    </div>
    <div>
      <dt>"Enough feedback"</dt>
      <dd>"{people.count(it => it.answered >= min_raters)} of {people.size}"</dd>
      <dd>"People rated by {min_raters} or more"</dd>
    </div>
  </dl>
}

view StageButtons(review: Review, people: [Progress]) {
  live decision = calls.deciding_on(review)

  <div class="row">
    <button
      class="ghost"
      on.click={
        count = await Server.reminders.send()
        toasts.show("Reminding {count.with_noun("person", "people")}.", kind: :success)
      }
    >
      "Send reminders"
    </button>
    <a class="button ghost" href="/manage/{review.year}/plan">"Edit the plan"</a>
    if review.stage == :nominating {
      <button
        class="primary"
        on.click={
          detail = "The skills and the threshold can't change after this. People can still nominate, and managers can still approve."
          if await dialog.confirm("Open rating?", detail: detail, accept: "Open it") {
            await Server.reviews.open_rating(@decision.seen)
          }
        }
      >
        "Open rating"
      </button>
    } else {
      <button
        class="primary"
        on.click={
          detail = closing_warning(people)
          if await dialog.confirm(
            "Close the review?",
            detail: detail,
            accept: "Close it",
            is_destructive: true,
          ) {
            await Server.reviews.close(@decision.seen)
          }
        }
      >
        "Close the review"
      </button>
    }
  </div>
}
