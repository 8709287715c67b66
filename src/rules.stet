// What each rule in `State.rules` means. Each compares the data before a change with that after it.
import ./facts
import ./state { State }

// A review begins with nominations and is never removed. What people are asked, and the threshold
// that they were told of, are fixed once rating opens. A closed review doesn't change at all.
pub fn moves_forward(before: State, after: State) -> Bool {
  after.reviews.all_changes(before.reviews, (_, old_review, new_review) => {
    now = new_review else return false
    was = old_review else return now.stage == :nominating
    match was.stage {
      :nominating => now.stage != :closed
      :rating => now.stage != :nominating
        and now.plan.skills == was.plan.skills
        and now.plan.threshold == was.plan.threshold
      :closed => false
    }
  })
}

// Only its subject adds or removes a nomination, and only one that's pending. It's never of
// themselves.
pub fn nominates_own(before: State, after: State, user_id: Str) -> Bool {
  after.nominations.all_changes(before.nominations, (pairing, was, now) => {
    (_, subject_id, reviewer_id) = pairing
    match (was, now) {
      (none, some(added)) =>
        subject_id == user_id and reviewer_id != user_id and added.status == :pending
      (some(removed), none) => subject_id == user_id and removed.status == :pending
      else => true
    }
  })
}

pub fn nominates_in_time(before: State, after: State) -> Bool {
  after.nominations.all_changes(before.nominations, (pairing, _, _) => {
    before.stage(pairing.0) is some(:nominating | :rating)
  })
}

// An organizer stands in for someone who has no manager. Nobody decides for themselves. The
// exceptions are that a leaver's nominations are declined, and so is a new manager's name.
pub fn manager_decides(before: State, after: State, user_id: Str, is_organizer: Bool) -> Bool {
  after.nominations.all_changes(before.nominations, (pairing, was, now) => {
    if was is none or now is none { return true }
    is_leaver = after.profile(pairing.1).has_left or after.profile(pairing.2).has_left
    manager_id = before.manager_of(pairing.1)
    is_new_manager = after.manager_of(pairing.1) == pairing.2 and manager_id != pairing.2
    if is_organizer and (is_leaver or is_new_manager) and now?.status == :declined { return true }

    pairing.1 != user_id and (manager_id == user_id or (manager_id is none and is_organizer))
  })
}

// A manager who rated someone could work out the other ratings as they talk the report over. A name
// that's left as it was isn't tested, since its form may have been filled in.
pub fn keeps_managers_out(before: State, after: State) -> Bool {
  after.nominations.all_changes(before.nominations, (pairing, _, now) => {
    now?.status is none | some(:declined) or after.manager_of(pairing.1) != pairing.2
  })
}

// A sheet is written by its reviewer, about themselves or someone that they were approved for. It's
// never removed.
pub fn rates_own_forms(before: State, after: State, user_id: Str) -> Bool {
  after.sheets.all_changes(before.sheets, (pairing, _, sheet) => {
    (year, subject_id, reviewer_id) = pairing
    reviewer_id == user_id
      and sheet?.owner == user_id
      and before.stage(year) == :rating
      and (subject_id == user_id or after.nominations.get(pairing)?.status == :approved)
  })
}

// A share's row can outlast a change of manager, so `access.comparisons` asks again at each read.
pub fn shares_with_manager(before: State, after: State) -> Bool {
  after.shares.all_changes(before.shares, (key, _, reader_id) => {
    (year, subject_id) = key
    reader_id is none
      or (after.reviews.get(year)?.stage == :closed and after.manager_of(subject_id) == reader_id)
  })
}

// An approval could break this, and so could a lower limit, for one person or for everyone.
pub fn within_limits(before: State, after: State) -> Bool {
  approvals_fit = after.nominations.all_changes(before.nominations, (pairing, _, now) => {
    now?.status != :approved or is_within_limit(after, pairing.0, pairing.2)
  })

  own_limits_fit =
    after.limits.all_changes(before.limits, (key, _, _) => is_within_limit(after, key.0, key.1))

  usual_limits_fit = after.reviews.all_changes(before.reviews, (year, was, now) => {
    (now?.plan.usual_limit else 0) >= (was?.plan.usual_limit else 0)
      or after.nominations.all()
        .under(year)
        .keys()
        .all(pairing => is_within_limit(after, year, pairing.2))
  })

  approvals_fit and own_limits_fit and usual_limits_fit
}

fn is_within_limit(db: State, year: Int, id: Str) -> Bool {
  claim result == (facts.form_count(db, year, id) <= facts.limit(db, year, id))

  db.form_count(year, id) <= db.limit_of(year, id)
}
