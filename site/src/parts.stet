// Small views that several screens draw.
import avatar { Avatar }
import locale
import time
import ../../share/plan { Stage }
import ../../share/reviewers { Status }
import ../../src/limits { Load }
import ../../src/reviews { Review }

pub view Who(name: Str, detail: Str) {
  <div class="who">
    <Avatar name={name}/>
    <div>
      <b>{name}</b>
      if not detail.is_empty() { <small>{detail}</small> }
    </div>
  </div>
}

pub view StatusBadge(status: Status) {
  match status {
    :pending => <span class="badge warning">"Waiting"</span>
    :approved => <span class="badge success">"Approved"</span>
    :declined => <span class="badge">"Declined"</span>
  }
}

// A slot for each form that a reviewer may have, which is filled if they have it.
pub view LoadMeter(load: Load) {
  <span class="load" class.full={load.forms >= load.limit}>
    <span class="slots" aria-hidden="true">
      for slot in 0..load.limit { <i class.taken={slot < load.forms}></i> }
    </span>
    <small>
      "{load.forms} of {load.limit.with_noun("form", "forms")}"
      if load.waiting > 0 { ", {load.waiting} waiting" }
    </small>
  </span>
}

pub fn today() -> time.Date {
  now = Clock.now()
  locale.local_date(now) else time.date(now)
}

// Where a review has got to, and when each stage is due.
pub view Stages(review: Review) {
  <ol class="stages">
    <Step
      stage={:nominating}
      reached={review.stage}
      title="Choose reviewers"
      due={review.plan.nominations_due}
    />
    <Step
      stage={:rating}
      reached={review.stage}
      title="Fill in forms"
      due={review.plan.ratings_due}
    />
    <Step stage={:closed} reached={review.stage} title="Read reports" due={none}/>
  </ol>
}

view Step(stage: Stage, reached: Stage, title: Str, due: time.Date?) {
  var opened_on = today()

  <li class.passed={Int(stage) < Int(reached)} aria-current={if stage == reached { "step" }}>
    <b>{title}</b>
    if Int(stage) < Int(reached) {
      <small>
        if reached == :closed { "Finished" } else { "Still open for late names" }
      </small>
    } else if due is some(day) {
      if day < @opened_on {
        <small class="danger">"Was due {locale.date(day)}"</small>
      } else {
        <small>"Due {locale.date(day)}"</small>
      }
    } else {
      <small>
        if reached == :closed { "Ready" } else { "Once the review closes" }
      </small>
    }
  </li>
}
