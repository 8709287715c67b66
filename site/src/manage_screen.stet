// Where an organizer starts a review and moves it on.
import calls
import widgets/dialog
import ../../src/reviews { Review }
import ./layout { Shell }
import ./parts { Stages }
import ./plan_forms { StartForm }

view ManageScreen() at "/manage" in Shell {
  live years = await Server.reviews.years_to_start()
  live latest = await Server.reviews.latest()

  <title>"Manage the review"</title>
  if @latest is some(review) {
    <header>
      <hgroup>
        <h1>"The {review.year} review"</h1>
        <p>
          "{review.plan.skills.size.with_noun("skill", "skills")} · usually up to {review.plan.usual_limit.with_noun("form", "forms")} each · blind spots over {review.plan.threshold.label}"
        </p>
      </hgroup>
      if review.stage != :closed { <StageButtons review={review}/> }
    </header>
    <Stages review={review}/>
  } else {
    <h1>"Plan your first review"</h1>
  }
  if not @years.is_empty() {
    <section class="card stack">
      if @latest is not none { <h2>"Plan the next review"</h2> }
      <StartForm years={@years} last={@latest}/>
    </section>
  }
}

view StageButtons(review: Review) {
  live decision = calls.deciding_on(review)

  <div class="row">
    <a class="button" href="/manage/{review.year}/plan">"Edit the plan"</a>
    if review.stage == :nominating {
      <button
        class="primary"
        on.click={
          detail = "The skills and the threshold can't change after this. People can still nominate, and managers can still approve."
          if await dialog.confirm("Open rating?", detail: detail, accept: "Open it") {
            await Server.reviews.open_rating(@decision.seen)
          }
        }
      >
        "Open rating"
      </button>
    } else {
      <button
        class="primary"
        on.click={
          detail =
            "Everyone gets their report, and no more forms can be filled in. This can't be undone."
          if await dialog.confirm(
            "Close the review?",
            detail: detail,
            accept: "Close it",
            is_destructive: true,
          ) {
            await Server.reviews.close(@decision.seen)
          }
        }
      >
        "Close the review"
      </button>
    }
  </div>
}
