// Who may see and do what. Queries and mutations get their rows from these functions, and don't
// test the user themselves.
import calls
import server/backend { Staff, User }
import server/members
import server/private_rows
import ../share/plan { Skill }
import ../share/reviewers { Status }
import ../share/scale { Score }
import ./account
import ./facts
import ./pooling { Comparison }
import ./roles { Role }
import ./state { Nomination, Pairing, Profile, Review, Sheet, State }

// ## Roles
// These take a rank, such as `user.role`.

pub fn is_organizer(role: Int) -> Bool { role >= Role.staff.rank() }
pub fn is_admin(role: Int) -> Bool { role >= Role.admin.rank() }

pub fn check_may_give_roles(organizer: Staff) {
  if not is_admin(organizer.role) { fail calls.forbidden("You aren't allowed to do that.") }
}

// Whether they may disable, enable or invite this account. That takes a higher rank, except that
// admins can change each other. Nobody can change their own, so an admin is always left. Stet's
// `members` applies the same rule to each change.
pub fn may_change_account(organizer: Staff, member: members.Member) -> Bool {
  member.role < organizer.role
    or (member.role == organizer.role and is_admin(organizer.role) and member.id != organizer.id)
}

// ## People

// The ids of everyone who hasn't left.
pub fn employees(db: State) -> List<Text> {
  db.names.all().keys().filter(id => not db.profile(id).has_left)
}

pub fn profile(db: State, id: Str) -> Profile {
  if not db.names.has(id) { fail calls.not_found("There's no such person here.") }
  db.profile(id)
}

pub fn check_works_here(db: State, id: Str) {
  if profile(db, id).has_left { fail calls.invalid("{account.name_of(db, id)} has left.") }
}

// ## Reviews
// Everyone who is signed in may read a review's plan.

pub fn review(db: State, year: Int) -> Review {
  db.reviews.get(year) else fail calls.not_found("There's no review for that year.")
}

pub fn latest_year(db: State) -> Int? { db.reviews.all().keys().last() }

pub fn open_year(db: State) -> Int? {
  claim if facts.has_one_open_review_at_most(db) {
    every year: Int { (result == year) == facts.is_open(db, year) }
  }

  db.reviews.find(it => it.open, 0)?.0
}

pub fn closed_years(db: State) -> List<Int> {
  db.reviews.all().keys().filter(year => db.stage(year) == :closed)
}

pub fn open_review(db: State, year: Int) -> Review {
  found = review(db, year)
  if found.stage == :closed { fail calls.forbidden("That review has closed.") }
  found
}

pub fn review_being_rated(db: State, year: Int) -> Review {
  found = open_review(db, year)
  if found.stage == :nominating { fail calls.forbidden("Rating hasn't opened yet.") }
  found
}

pub fn closed_review(db: State, year: Int) -> Review {
  found = review(db, year)
  if found.stage != :closed {
    fail calls.forbidden("Reports are ready once the review has closed.")
  }

  found
}

// ## Nominations

// By reviewer.
fn nominations_of(db: State, year: Int, subject_id: Str) -> Map<Text, Status> {
  var found = Map<Text, Status>()
  for row in db.nominations.all().under((year, subject_id)) {
    found[row.key().2] = row.value().status
  }

  found
}

pub fn own_nominations(db: State, user: User, year: Int) -> Map<Text, Status> {
  nominations_of(db, year, user.id)
}

pub fn check_may_nominate(db: State, user_id: Str, reviewer_id: Str) {
  if reviewer_id == user_id {
    fail calls.invalid("You can't nominate yourself. You get a form of your own anyway.")
  }

  if db.manager_of(user_id) == reviewer_id {
    fail calls.invalid("You can't nominate your manager. Managers don't review their own team.")
  }

  check_works_here(db, reviewer_id)
}

pub fn check_may_review(db: State, subject_id: Str, reviewer_id: Str) {
  if db.manager_of(subject_id) == reviewer_id {
    fail calls.invalid("A manager can't review their own team.")
  }

  check_works_here(db, reviewer_id)
}

// ## Managers

// An organizer stands in for anyone else who has no manager.
fn approves_for(db: State, user_id: Str, role: Int, subject_id: Str) -> Bool {
  if subject_id == user_id { return false }
  manager_id = db.manager_of(subject_id) else return is_organizer(role)
  manager_id == user_id
}

// The ids of those whom the user approves for.
pub fn team(db: State, user: User) -> List<Text> {
  claim every id in result { facts.approves_for(db, user, id) }

  team_of(db, user.id, user.role)
}

fn team_of(db: State, user_id: Str, role: Int) -> List<Text> {
  candidates = if is_organizer(role) {
    db.names.all().keys()
  } else {
    db.profiles.all_with_key(it => it.manager, user_id).keys()
  }

  candidates.filter(id => not db.profile(id).has_left and approves_for(db, user_id, role, id))
}

// This takes an id and a role, since a reminder is written when nobody is signed in.
pub fn names_waiting_for(db: State, year: Int, user_id: Str, role: Int) -> Int {
  team_of(db, user_id, role)
    .sum(id => nominations_of(db, year, id).count((_, status) => status == :pending))
}

fn check_approves_for(db: State, user: User, subject_id: Str) {
  claim succeeds == facts.approves_for(db, user, subject_id)

  if not approves_for(db, user.id, user.role, subject_id) {
    fail calls.forbidden("Only a person's manager can decide on their reviewers.")
  }
}

pub fn nominations_to_decide(
  db: State,
  user: User,
  year: Int,
  subject_id: Str,
) -> Map<Text, Status> {
  check_approves_for(db, user, subject_id)
  nominations_of(db, year, subject_id)
}

pub fn nomination_to_decide(db: State, user: User, pairing: Pairing) -> Nomination {
  (year, subject_id, _) = pairing
  check_approves_for(db, user, subject_id)
  check_works_here(db, subject_id)
  _ = open_review(db, year)
  db.nominations.get(pairing) else fail calls.not_found("That name has been withdrawn.")
}

pub fn check_may_set_limit(db: State, user: User, id: Str) {
  if not is_organizer(user.role) and db.manager_of(id) != user.id {
    fail calls.forbidden("Only their manager or an organizer can change someone's limit.")
  }

  check_works_here(db, id)
}

// ## Ratings

pub fn check_has_form(db: State, user: User, year: Int, subject_id: Str) {
  is_approved = db.nominations.get((year, subject_id, user.id))?.status == :approved
  if subject_id != user.id and not is_approved {
    fail calls.not_found("You don't have a form about that person.")
  }
}

pub fn own_sheet(db: State, user: User, year: Int, subject_id: Str) -> Sheet? {
  spec pairing = (year, subject_id, user.id)
  spec is_owner = db.sheets.row(pairing)?.owner == user.id
  claim if is_owner { result == facts.sheet(db, pairing) } else { result is none }

  stored = try db.sheets.get((year, subject_id, user.id))
  copy try stored.read(private_rows.read_as(user.id))
}

// ## Reports

pub fn is_shared_with(db: State, user: User, year: Int, subject_id: Str) -> Bool {
  claim result
    == (db.shares.row((year, subject_id)) == user.id and facts.manages(db, user.id, subject_id))

  db.shares.get((year, subject_id)) == user.id and db.manager_of(subject_id) == user.id
}

// This is the only code that reads other people's ratings, and they leave it only once pooled.
pub fn comparisons(db: State, user: User, year: Int, subject_id: Str) -> List<(Skill, Comparison)> {
  claim succeeds == facts.may_read_report(db, user.id, year, subject_id)

  // So a refusal can't depend on a rating.
  claim if fails { private_rows.read_as never called }

  claim if succeeds {
    db.reviews.row(year) is some(saved) and result.map(line => line.0) == saved.plan.skills
  }

  claim if succeeds {
    every i in 0..result.size {
      facts.comparison(db, user.id, year, subject_id, i) == result[i].1
    }
  }

  if subject_id != user.id and not is_shared_with(db, user, year, subject_id) {
    fail calls.not_found("That report is private.")
  }

  asked = closed_review(db, year).plan

  others = colleagues_sheets(db, year, subject_id)
  own = any_sheet(db, (year, subject_id, subject_id))
  given = if subject_id == user.id { none } else { any_sheet(db, (year, subject_id, user.id)) }
  List.filled_by(asked.skills.size, i => {
    scores = scores_in(others, i)
    comparison = if given?.score(i) is none {
      pooling.compare(own?.score(i), scores, asked.threshold)
    } else {
      pooling.compare_for_rater(own?.score(i), scores, asked.threshold)
    }

    (asked.skills[i], comparison)
  })
}

fn colleagues_sheets(db: State, year: Int, subject_id: Str) -> List<Sheet?> {
  claim result == facts.colleagues_sheets(db, year, subject_id)

  forms_about(db, year, subject_id).filter(it => it.2 != subject_id).map(it => any_sheet(db, it))
}

// That a form has been filled in isn't private.
pub fn forms_about(db: State, year: Int, subject_id: Str) -> List<Pairing> {
  spec wanted = facts.forms_about(db, year, subject_id)
  claim result == wanted

  found = db.sheets.keys_in(:under((year, subject_id)))
  spec keys = db.sheets.entries().map(entry => entry.0)
  prove keys.strictly_sorted((a, b) => a < b)
  prove every pairing in found { keys.has(pairing) }
  prove every pairing in found { wanted.has(pairing) }
  proof same_members_sorted(found, wanted, (a, b) => a < b)
  found
}

// This reads anyone's form, so main.stet lets no route reach it except through `comparisons`.
fn any_sheet(db: State, pairing: Pairing) -> Sheet? {
  claim result == facts.sheet(db, pairing)

  stored = try db.sheets.get(pairing)
  copy try stored.read(private_rows.read_as(stored.owner))
}

fn scores_in(sheets: [Sheet?], skill: Size) -> List<Score> {
  claim result == facts.scores_in(sheets, skill)

  sheets.filter_map(sheet => sheet?.score(skill))
}
