// A plan's fields, for starting a review and for changing one.
import editing { Draft }
import icons { Icon }
import ../../share/plan { max_skills, Plan, Threshold }
import ./layout { Field }

pub view PlanFields(edit draft: Draft<Plan>, is_locked: Bool) {
  <div class="plan-settings">
    <Field label="Nominations due" type="date" value={edit @draft.nominations_due} required/>
    <Field label="Forms due" type="date" value={edit @draft.ratings_due} required/>
    <Field label="Usual limit on forms" type="number" value={edit @draft.usual_limit} required/>
    <label>
      "Blind spot threshold"
      <select value={edit @draft.threshold} disabled={is_locked}>
        for threshold in Threshold.all {
          <option value={threshold.name}>{threshold.label}</option>
        }
      </select>
    </label>
  </div>
  <fieldset class="stack" disabled={is_locked}>
    <legend>"Skills"</legend>
    <p class="muted">
      "People say how often they see each one, from 1 to 5. The skills and the threshold are fixed once rating opens."
    </p>
    for i, _ in @draft.skills {
      <div class="skill-fields">
        <div>
          <input aria-label="Skill {i + 1}" placeholder="Skill" value={edit @draft.skills[i].name}/>
        </div>
        <div>
          <input
            aria-label="Description {i + 1}"
            placeholder="What it looks like"
            value={edit @draft.skills[i].description}
          />
        </div>
        <button
          type="button"
          class="ghost icon"
          aria-label="Remove skill {i + 1}"
          disabled={@draft.skills.size == 1}
          on.click={_ = @draft.skills.remove(i)}
        >
          <Icon name={icons.x}/>
        </button>
      </div>
    }
    if not is_locked and @draft.skills.size < max_skills {
      <div>
        <button type="button" on.click={@draft.skills.add().id.set(Random.below(1 << 50))}>
          "Add a skill"
        </button>
      </div>
    }
  </fieldset>
}
