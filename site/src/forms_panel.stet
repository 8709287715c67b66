// The list of forms that the user has to fill in.
import ../../src/forms { Assignment }
import ../../src/reviews { Review }
import ./parts { Who }

pub view FormsPanel(review: Review, assignments: [Assignment]) {
  live done = assignments.count(it => it.is_done)

  <section class="card stack" id="forms">
    <hgroup>
      <h2>"Your forms"</h2>
      if review.stage == :nominating {
        <p>"You can fill these in once rating opens. More may be added."</p>
      } else {
        <p>"{@done} of {assignments.size} filled in"</p>
      }
    </hgroup>
    if review.stage == :rating {
      <progress aria-label="Forms filled in" value={@done} max={assignments.size}></progress>
    }
    <ul class="list">
      for assignment in assignments.sorted_by(it => (not it.is_own, it.subject.name))
          key assignment.subject.id {
        <AssignmentRow review={review} assignment={assignment}/>
      }
    </ul>
  </section>
}

view AssignmentRow(review: Review, assignment: Assignment) {
  live subject = assignment.subject
  live verb = if review.stage != :rating {
    "View"
  } else if assignment.is_done {
    "Change"
  } else {
    "Fill in"
  }

  <li>
    <Who
      name={@subject.name}
      detail={if assignment.is_own { "Yourself" } else { @subject.job_title }}
    />
    if assignment.is_done { <span class="badge success">"Done"</span> }
    <a
      class="button small"
      class.ghost={review.stage != :rating or assignment.is_done}
      href="/forms/{review.year}/{@subject.id}"
      aria-label="{@verb} the form about {@subject.name}"
    >
      {@verb}
    </a>
  </li>
}
