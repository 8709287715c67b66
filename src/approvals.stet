// A manager's decisions on their team's nominations.
import calls { Seen }
import server/backend { User }
import ../share/reviewers { max_reviewers, Status }
import ./access
import ./facts
import ./limits { Load }
import ./profiles { Colleague }
import ./state { Nomination, State }
import ./counting

// What a manager decides on. The reviewer's load isn't part of it, so two managers can both approve
// someone who has room for both.
pub data Request { year: Int, subject_id: Text, reviewer_id: Text, status: Status }

// `is_manager` marks the subject's own manager, whose name can only be declined.
pub data ListedRequest { request: Request, reviewer: Colleague, is_manager: Bool, load: Load }

// One person's nominations.
pub data Slate { subject: Colleague, requests: List<ListedRequest> }

// Everyone whom the user approves for, while a review is open.
export query slates(user: User, db: State) -> List<Slate> {
  year = access.open_year(db) else return []
  access.team(db, user).map(subject_id => Slate {
    subject: profiles.colleague(db, subject_id),
    requests: access.nominations_to_decide(db, user, year, subject_id)
      .map((reviewer_id, status) => ListedRequest {
        request: Request { year, subject_id, reviewer_id, status },
        reviewer: profiles.colleague(db, reviewer_id),
        is_manager: db.manager_of(subject_id) == reviewer_id,
        load: limits.load_of(db, year, reviewer_id),
      }),
  })
}

// How many names await the user's decision. It's none if they have no team.
export query waiting(user: User, db: State) -> Int? {
  if access.team(db, user).is_empty() { return none }
  year = access.open_year(db) else return 0
  access.names_waiting_for(db, year, user.id, user.role)
}

// A name that's waiting on the user's own screen, of someone who has room for another form.
spec fn is_fair_to_approve(db: State, user: User, request: Request) -> Bool {
  Request { year, subject_id, reviewer_id, status } = request
  facts.is_open(db, year)
    and facts.approves_for(db, user, subject_id)
    and facts.works_here(db, subject_id)
    and facts.works_here(db, reviewer_id)
    and status == :pending
    and db.nominations.row((year, subject_id, reviewer_id))?.status == :pending
    and db.sheets.row((year, subject_id, reviewer_id)) is none
    and facts.form_count(db, year, reviewer_id) < facts.limit(db, year, reviewer_id)
}

// Going back to `:pending` undoes a decision.
export mutation decide(user: User, edit db: State, seen: Seen<Request>, status: Status) {
  spec asked = seen.value
  spec pairing = (asked.year, asked.subject_id, asked.reviewer_id)
  spec was = (old db).nominations.row(pairing)?.status
  spec approves_manager =
    status == :approved and facts.manages(old db, asked.reviewer_id, asked.subject_id)
  claim if is_fair_to_approve(old db, user, asked) { succeeds == (not approves_manager) }
  claim if succeeds { db.nominations.row(pairing)?.status == status }
  claim if succeeds and was != :approved and status == :approved {
    facts.form_count(db, asked.year, asked.reviewer_id)
      <= facts.limit(db, asked.year, asked.reviewer_id)
  }

  claim if succeeds and was == :declined and status != :declined {
    facts.reviewer_count(db, asked.year, asked.subject_id) <= 10
  }

  Request { year, subject_id, reviewer_id, .. } = seen.value
  saved = access.nomination_to_decide(db, user, (year, subject_id, reviewer_id))
  if saved.status == status { return }
  seen.check_unchanged(Request { ..seen.value, status: saved.status })

  if db.sheets.has((year, subject_id, reviewer_id)) {
    fail calls.invalid("They've already filled in that form, so it can't be taken back.")
  }

  if status != :declined { access.check_may_review(db, subject_id, reviewer_id) }
  if status == :approved { limits.check_has_room(db, year, reviewer_id) }
  if saved.status == :declined and db.reviewer_count(year, subject_id) >= max_reviewers {
    fail calls.invalid(
      "They've since nominated {max_reviewers} others, which is the most there can be."
    )
  }

  db.nominations.put((year, subject_id, reviewer_id), Nomination { status })
  proof counting.one_row_adds_one_at_most(old db, db, (year, subject_id, reviewer_id))
}
