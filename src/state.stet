// What the server saves, and the rules that it follows. Rows are held in memory, and each change is
// synced to a log on disk before the reply is sent.
import server/members
import server/private_rows { Private }
import server/saved_state
import server/store
import ../share/plan { Limit, Plan, Stage }
import ../share/reviewers { max_reviewers, Status }
import ../share/scale { Rating, Score }
import ./counting
import ./facts
import ./roles { Role }
import ./rules

// A form shows the message that follows each `where`.
pub type UserName = Text
  where not it.is_blank() and it.char_count() <= 100, "Enter a name of up to 100 characters."

pub type JobTitle = Text where it.char_count() <= 60, "Keep the job title to 60 characters."

// `has_left` is set while their account is disabled, or once their invitation is withdrawn.
pub data Profile { job_title: JobTitle = "", manager_id: Text? = none, has_left: Bool = false }

pub data ProfileIndexes { manager: store.Index<Text> }

pub ProfileIndexes is store.Indexes<Text, Profile> {
  fn add_keys(edit self, _id: Text, profile: Profile) {
    if profile.manager_id is some(manager_id) { @manager.add(manager_id) }
  }
}

pub data Review { plan: Plan, stage: Stage = :nominating }

pub data ReviewIndexes { open: store.Index<Int> }

pub ReviewIndexes is store.Indexes<Int, Review> {
  // Every open review has the same unique key, so the store refuses a second one.
  fn add_keys(edit self, _year: Int, review: Review) {
    if review.stage != :closed { @open.add_unique(0) }
  }
}

// A year, the person who is reviewed, and their reviewer.
pub type Pairing = (Int, Text, Text)

// An approved nomination is a form for its reviewer to fill in.
pub data Nomination { status: Status = :pending }

pub data NominationIndexes {
  forms: store.Index<(Int, Text)>,    // those that are approved, by year and reviewer
  waiting: store.Index<(Int, Text)>,  // those that are pending, likewise
  chosen: store.Index<(Int, Text)>,   // those that aren't declined, by year and subject
}

pub NominationIndexes is store.Indexes<Pairing, Nomination> {
  fn add_keys(edit self, pairing: Pairing, nomination: Nomination) {
    (year, subject_id, reviewer_id) = pairing
    if nomination.status == :approved { @forms.add((year, reviewer_id)) }
    if nomination.status == :pending { @waiting.add((year, reviewer_id)) }
    if nomination.status != :declined { @chosen.add((year, subject_id)) }
  }
}

// A form as it was filled in, with a rating for each of the review's skills, in order.
pub data Sheet { ratings: List<Rating> }

// This is none for a skill that was skipped.
pub fn Sheet.score(self, skill: Size) -> Score? { @ratings[skill].score }

pub type State {
  // By user id. Show these to others, and not email addresses.
  pub names: store.Table<Text, UserName> = store.Table(),
  pub profiles: store.Table<Text, Profile, store.InMemory, ProfileIndexes> = store.Table(),

  // By year.
  pub reviews: store.Table<Int, Review, store.InMemory, ReviewIndexes> = store.Table(),

  pub nominations: store.Table<Pairing, Nomination, store.InMemory, NominationIndexes> =
    store.Table(),

  // By year and reviewer, for those who don't follow that review's usual limit.
  pub limits: store.Table<(Int, Text), Limit> = store.Table(),

  // Each is owned by its reviewer. People are their own reviewer on the form about themselves.
  pub sheets: store.Table<Pairing, Private<Sheet>> = store.Table(),

  // The manager that a report is shared with, by its year and its subject.
  pub shares: store.Table<(Int, Text), Text> = store.Table(),
}

pub State is store.Tables

// Someone has no row until an organizer first edits them.
pub fn State.profile(self, id: Str) -> Profile { @profiles.get(id) else Profile {} }

// A manager who has left doesn't count.
pub fn State.manager_of(self, id: Str) -> Text? {
  claim every other: Text { (result == other) == facts.manages(self, other, id) }

  manager_id = try @profile(id).manager_id
  if @profile(manager_id).has_left { none } else { manager_id }
}

pub fn State.stage(self, year: Int) -> Stage? {
  claim result == @reviews.row(year)?.stage

  @reviews.get(year)?.stage
}

// The store counts no higher than this.
const max_count = 1 << 50

pub fn State.reviewer_count(self, year: Int, subject_id: Str) -> Int {
  claim result == min(facts.reviewer_count(self, year, subject_id), max_count)

  @nominations.count_by(it => it.chosen, (year, subject_id))
}

pub fn State.form_count(self, year: Int, reviewer_id: Str) -> Int {
  claim result == min(facts.form_count(self, year, reviewer_id), max_count)

  @nominations.count_by(it => it.forms, (year, reviewer_id))
}

// Everyone that a reviewer has a form about, beginning with themselves.
pub fn State.subjects_of(self, year: Int, reviewer_id: Str) -> List<Text> {
  claim every id: Text {
    result.has(id)
      == (id == reviewer_id or @nominations.row((year, id, reviewer_id))?.status == :approved)
  }

  approved = @nominations.all_with_key(it => it.forms, (year, reviewer_id)).keys()
  [Text(reviewer_id)] + approved.map(pairing => pairing.1)
}

pub fn State.limit_of(self, year: Int, reviewer_id: Str) -> Limit {
  claim result == facts.limit(self, year, reviewer_id)

  @limits.get((year, reviewer_id)) else (@reviews.get(year)?.plan.usual_limit else 0)
}

pub const database = saved_state.Database<State>.new()

// Users sign in with an email address that they've shown is theirs. Their session is in a cookie.
pub const store_options: saved_state.Options = saved_state.Options {
  members: members.Options {
    token_transport: :cookie,
    names: :confirmed_emails,
    // Admins can demote or disable each other, so that one who leaves can be removed.
    top_role: Role.admin.rank(),
  },
}

pub State is saved_state.Stored {
  keeps_members = true
  keeps_jobs = true
  staff_role = Role.staff.rank()  // The lowest rank for an export that takes `Staff`.

  // This runs after every change, and nothing is saved if a rule is broken. Each `proved require`
  // shows that no mutation ever breaks its rule.
  fn rules(before: State, after: State, edit tx: saved_state.Tx) {
    // A new table won't compile until it's listed here, as a reminder to give it a rule.
    State { names, profiles, reviews, nominations, limits, sheets, shares } = after
    is_organizer = tx.role >= Role.staff.rank()

    only_own_name = names.all_changes(before.names, (member_id, _, _) => member_id == tx.user_id)
    tx.guard_rule("only an organizer can set someone else's name", only_own_name or is_organizer)

    kept_profiles = tx.keeps_rule(
      "only an organizer says who reports to whom",
      is_organizer or profiles.all_changes(before.profiles, (_, _, _) => false),
    )
    proved require kept_profiles

    kept_organizer = tx.keeps_rule(
      "only an organizer runs a review",
      is_organizer or reviews.all_changes(before.reviews, (_, _, _) => false),
    )
    proved require kept_organizer

    kept_forward = tx.keeps_rule("a review only moves forward", rules.moves_forward(before, after))
    proved require kept_forward

    kept_own_names = tx.keeps_rule(
      "only you can nominate your reviewers",
      rules.nominates_own(before, after, tx.user_id),
    )
    proved require kept_own_names

    kept_open = tx.keeps_rule(
      "nominations only change in an open review",
      rules.nominates_in_time(before, after),
    )
    proved require kept_open

    has_few_enough = nominations.all_changes(before.nominations, (pairing, was, now) => {
      is_added = now?.status is some(:pending | :approved) and was?.status is none | some(:declined)
      not is_added or after.reviewer_count(pairing.0, pairing.1) <= max_reviewers
    })

    kept_few_enough = tx.keeps_rule("nobody has more than ten reviewers", has_few_enough)
    proved require kept_few_enough

    kept_manager = tx.keeps_rule(
      "only your manager decides on your reviewers",
      rules.manager_decides(before, after, tx.user_id, is_organizer),
    )
    proved require kept_manager

    kept_managers_out = tx.keeps_rule(
      "your manager's name is never added, approved or put back to waiting",
      rules.keeps_managers_out(before, after),
    )
    proved require kept_managers_out

    is_their_manager =
      limits.all_changes(before.limits, (key, _, _) => before.manager_of(key.1) == tx.user_id)
    kept_limits =
      tx.keeps_rule("only a manager or an organizer sets a limit", is_organizer or is_their_manager)
    proved require kept_limits

    kept_own_ratings = tx.keeps_rule(
      "only you fill in your forms, and only while rating is open",
      rules.rates_own_forms(before, after, tx.user_id),
    )
    proved require kept_own_ratings

    keeps_filled_forms = nominations.all_changes(before.nominations, (pairing, was, _) => {
      was?.status != :approved or not sheets.has(pairing)
    })

    kept_filled_forms =
      tx.keeps_rule("a form that's filled in isn't taken away", keeps_filled_forms)
    proved require kept_filled_forms

    // Someone else may only clear away a share that has already ended.
    shares_own = shares.all_changes(before.shares, (key, was, now) => {
      key.1 == tx.user_id or (now is none and was != before.manager_of(key.1))
    })

    kept_shares = tx.keeps_rule("only you can share your report", shares_own)
    proved require kept_shares

    kept_reader = tx.keeps_rule(
      "a report is only shared with your manager, and only once its review has closed",
      rules.shares_with_manager(before, after),
    )
    proved require kept_reader

    // These are about all the rows. They're proved and never run, so they cost nothing, and the
    // rules need no right to look inside a form.
    if not tx.skips_proof {
      proof counting.everyone_stays_within_limit(before, after)
      proof counting.everyone_stays_within_ten(before, after)
      proved require facts.only_subject_adds_readers(before, after, tx.user_id)
      proved require if facts.forms_are_valid(before) { facts.forms_are_valid(after) }
      proved require if facts.is_everyone_within_limit(before) {
        facts.is_everyone_within_limit(after)
      }

      proved require if facts.has_nobody_over_ten_reviewers(before) {
        facts.has_nobody_over_ten_reviewers(after)
      }

      proved require if facts.has_one_open_review_at_most(before) {
        facts.has_one_open_review_at_most(after)
      }

      proved require if facts.has_one_open_review_at_most(before) {
        facts.asks_no_manager_anew(before, after)
      }
    }
  }

  // A release also tests this on the rows that it starts with.
  fn invariants(before: State, after: State, edit checks: saved_state.Checks) {
    kept_within_limits = checks.keeps_rule(
      "nobody has more forms than their limit",
      rules.within_limits(before, after),
    )
    proved require kept_within_limits
  }
}

// What every change is proved to keep is true of a new server.
pub proof fn new_state_is_valid() {
  claim facts.forms_are_valid(State {})
  claim facts.is_everyone_within_limit(State {})
  claim facts.has_nobody_over_ten_reviewers(State {})
  claim facts.has_one_open_review_at_most(State {})
}
