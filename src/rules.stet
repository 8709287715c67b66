// What each rule in `State.rules` means. Each compares the data before a change with that after it.
import ./state { State }

// A review begins with nominations and is never removed. What people are asked, and the threshold
// that they were told of, are fixed once rating opens. A closed review doesn't change at all.
pub fn moves_forward(before: State, after: State) -> Bool {
  after.reviews.all_changes(before.reviews, (_, old_review, new_review) => {
    now = new_review else return false
    was = old_review else return now.stage == :nominating
    match was.stage {
      :nominating => now.stage != :closed
      :rating => now.stage != :nominating
        and now.plan.skills == was.plan.skills
        and now.plan.threshold == was.plan.threshold
      :closed => false
    }
  })
}

// Only its subject adds or removes a nomination, and only one that's pending. It's never of
// themselves.
pub fn nominates_own(before: State, after: State, user_id: Str) -> Bool {
  after.nominations.all_changes(before.nominations, (pairing, was, now) => {
    (_, subject_id, reviewer_id) = pairing
    match (was, now) {
      (none, some(added)) =>
        subject_id == user_id and reviewer_id != user_id and added.status == :pending
      (some(removed), none) => subject_id == user_id and removed.status == :pending
      else => true
    }
  })
}

pub fn nominates_in_time(before: State, after: State) -> Bool {
  after.nominations.all_changes(before.nominations, (pairing, _, _) => {
    before.stage(pairing.0) is some(:nominating | :rating)
  })
}
