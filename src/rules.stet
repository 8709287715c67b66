// What each rule in `State.rules` means. Each compares the data before a change with that after it.
import ./state { State }

// A review begins with nominations and is never removed. What people are asked, and the threshold
// that they were told of, are fixed once rating opens. A closed review doesn't change at all.
pub fn moves_forward(before: State, after: State) -> Bool {
  after.reviews.all_changes(before.reviews, (_, old_review, new_review) => {
    now = new_review else return false
    was = old_review else return now.stage == :nominating
    match was.stage {
      :nominating => now.stage != :closed
      :rating => now.stage != :nominating
        and now.plan.skills == was.plan.skills
        and now.plan.threshold == was.plan.threshold
      :closed => false
    }
  })
}
