// One form, about a colleague or about the user.
import editing { Draft }
import form_state
import icons { Icon }
import router
import widgets/toasts
import ../../share/plan { Skill }
import ../../share/reviewers { min_raters }
import ../../share/scale { Rating }
import ../../src/forms
import ./layout { Shell }

view FormScreen(year: Int, subject_id: Text) at "/forms/{year}/{subject_id}" in Shell {
  live shown = await Server.forms.one(year, subject_id)
  live is_own = @shown.assignment.is_own
  live name = @shown.assignment.subject.name
  live heading: Text = if @is_own { "Rate yourself" } else { "Rate {@name}" }
  var draft = Draft.of(@shown.answers)
  live is_locked = @shown.stage != :rating
  live has_changes = form_state.is_dirty("ratings")

  task guard_unsaved_ratings {
    run while @has_changes and not @is_locked

    await router.ask_before_leaving("Leave without saving your ratings?")
  }

  <title>{@heading}</title>
  <hgroup>
    <h1>{@heading}</h1>
    <p>
      if @is_own {
        "How often do you do each of these? Your report sets this beside your colleagues' view."
      } else {
        "How often have you seen them do each of these? Skip any that you haven't observed."
      }
    </p>
  </hgroup>
  if @shown.stage == :nominating {
    <p class="alert warning">"Rating hasn't opened yet. This is what you'll be asked."</p>
  } else if @shown.stage == :closed {
    <p class="alert warning">"This review has closed, so the form can't be changed."</p>
    if @has_changes {
      <p class="alert danger" role="alert">
        "Your changes weren't saved. Only saved ratings count, so only those are shown."
      </p>
    }
  } else if not @is_own {
    <p class="alert">
      <Icon name={icons.lock}/>
      "Only you can see these ratings. {@name} gets an average, and only for skills that at least {min_raters} people rated."
    </p>
  }

  // Ratings are kept off the device, which may be a shared one.
  <form
    id="ratings"
    class="wide-form"
    edits={edit @draft}
    key={subject_id}
    data-never-store=""
    on.submit={
      await Server.forms.save(year, subject_id, form)
      toasts.show("Saved. You can change it until the review closes.", kind: :success)
      router.push("/")
    }
  >
    <div>
      for i, skill in @shown.skills if i < @draft.ratings.size key i {
        <Question
          number={i}
          skill={skill}
          answer={edit @draft.ratings[i]}
          saved={@shown.answers.ratings[i]}
          is_locked={@is_locked}
        />
      }
    </div>
    <footer>
      <a class="button" href="/">"Back"</a>
      if not @is_locked { <button class="primary">"Save ratings"</button> }
    </footer>
  </form>
}

// A locked question reads as the record of what was given, so it shows `saved` and not the draft.
view Question(
  number: Int,
  skill: Skill,
  edit answer: Draft<Rating?>,
  saved: Rating?,
  is_locked: Bool,
) {
  <fieldset class="question" name="skill-{number}" aria-label={skill.name} disabled={is_locked}>
    <div>
      <b>{skill.name}</b>
      <p class="muted">{skill.description}</p>
    </div>
    <div class="scale">
      for rating in Rating.all {
        label: Text = "{skill.name}: {rating.label}"
        <label>
          if is_locked {
            <input type="radio" aria-label={label} checked={saved == rating}/>
          } else {
            <input
              type="radio"
              name="skill-{number}"
              aria-label={label}
              value={rating.name}
              checked={edit @answer}
              required
            />
          }
          <b>
            if rating.score is some(score) { "{score}" } else { "Skip" }
          </b>
          <span>{rating.label}</span>
        </label>
      }
    </div>
  </fieldset>
}
