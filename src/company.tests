// The company that scenes start from.
import calls { Edit }
import server/scenarios { TestClient, checkpoint }
import ../share/plan { Limit, Plan }
import ./account { accepts, mailed_code, signed_in }
import ./approvals
import ./forms
import ./nominations
import ./people { id_of }
import ./profiles { set_manager }
import ./reviews { advance, sample_plan }
import ./roles { Role }

// `Server.FILE.NAME(…)` makes the call that the page would. A client's `send` sends it and returns
// the result, or fails as it would on the page. `post_call` returns the whole reply.
pub data Employee { name: Text, id: Text, client: TestClient }

// Olga and Omar are organizers, and Mia manages Ann and Bo. Nobody else has a manager.
pub data Company {
  admin: TestClient,
  olga: Employee,
  omar: Employee,
  mia: Employee,
  ann: Employee,
  bo: Employee,
  cy: Employee,
  di: Employee,
}

// The admin invites them, and they accept and sign in. Their address is their name in lower case,
// at example.com.
pub fn hire(name: Str, role: Role = :member) -> Employee {
  (admin, login, since) = (signed_in("admin"), name.lower_ascii(), checkpoint())
  admin.send(Server.people.invite(name, "{login}@example.com", role))
  expect accepts(mailed_code(login, since))
  Employee { name, id: id_of(admin, login), client: signed_in(login) }
}

pub fn Company.before_any_review() -> Company {
  (admin, olga, omar) = (signed_in("admin"), hire("Olga", role: :staff), hire("Omar", role: :staff))
  (mia, ann, bo, cy, di) = (hire("Mia"), hire("Ann"), hire("Bo"), hire("Cy"), hire("Di"))
  for report in [ann, bo] { set_manager(admin, report.id, mia.id) }
  Company { admin, olga, omar, mia, ann, bo, cy, di }
}

// Their review has just started, with `sample_plan`.
pub fn Company.new(year: Int = 2027, usual_limit: Limit = 2) -> Company {
  firm = Company.before_any_review()
  firm.admin.send(Server.reviews.start(year, Plan { ..sample_plan(), usual_limit }))
  firm
}

// Just the admin, Mia, Ann and Cy, whom Ann has nominated. A race is tried in more orders if its
// scene is short.
pub fn one_waiting_name() -> (TestClient, Employee, Employee, Employee) {
  (admin, mia, ann, cy) = (signed_in("admin"), hire("Mia"), hire("Ann"), hire("Cy"))
  set_manager(admin, ann.id, mia.id)
  admin.send(Server.reviews.start(2027, sample_plan()))
  ann.nominate(cy)
  (admin, mia, ann, cy)
}

pub fn Company.admin_as_employee(self) -> Employee {
  Employee { name: "Admin", id: id_of(@admin, "admin"), client: @admin }
}

// In the order of their names.
pub fn Company.everyone(self) -> List<Employee> {
  [@admin_as_employee(), @ann, @bo, @cy, @di, @mia, @olga, @omar]
}

pub fn Company.manager_of(self, employee: Employee) -> Employee? {
  manager = try employee.client.send(Server.nominations.mine()).manager
  copy (@everyone().first_where(it => it.id == manager.id)
    else panic("their manager was hired later"))
}

pub fn Employee.nominate(self, reviewer: Employee) {
  @client.send(Server.nominations.add(reviews.current(@client).year, reviewer.id))
}

// Has the subject nominate the reviewer, and their manager approve, or else the admin. So the admin
// needs a manager to be a subject.
pub fn Company.assign(self, subject: Employee, reviewer: Employee) {
  subject.nominate(reviewer)
  approver = @manager_of(subject)?.client else @admin
  request = approvals.seen(subject, reviewer, year: reviews.current(@admin).year)
  approver.send(Server.approvals.decide(request, :approved))
}

// A score of 0 skips that skill.
pub fn Employee.rate(self, subject: Employee, scores: [Int]) {
  year = reviews.current(@client).year
  saved = @client.send(Server.forms.one(year, subject.id)).answers
  _ = @client.send(Server.forms.save(year, subject.id, Edit.of(saved, forms.answers(scores))))
}

// Mia rates Ann while the admin is her manager, and then gets her back. Rating has to be open.
pub fn Company.rate_ann_as_next_manager(self, scores: [Int]) {
  set_manager(@admin, @ann.id, @admin_as_employee().id)
  @assign(@ann, @mia)
  @mia.rate(@ann, scores)
  set_manager(@admin, @ann.id, @mia.id)
}

// ## Reviews that are under way
// Each of these moves the company's review on, and returns the company.

// Opens rating, and gives Ann one form for each of `given`: from Bo, Cy and Di, and then from new
// hires. She fills in her own only if it's given.
pub fn Company.with_ann_rated(self, given: [List<Int>], own: List<Int>? = none) -> Company {
  advance(@admin)
  if own is some(scores) { @ann.rate(@ann, scores) }
  for i, scores in given {
    reviewer = if i < 3 { [@bo, @cy, @di][i] } else { hire("reviewer{i}") }
    @assign(@ann, reviewer)
    reviewer.rate(@ann, scores)
  }

  self
}

// Bo's, Cy's and Di's forms, with averages of 1.7, 4.3 and 3.3.
pub const low_high_middling: List<List<Int>> = [[1, 5, 3], [3, 3, 3], [1, 5, 4]]

// Listening gets 1, 3 and 5, Planning gets 3, 3 and 3, and Teaching gets 2, 3 and 4.
pub const divided_on_listening: List<List<Int>> = [[1, 3, 2], [3, 3, 3], [5, 3, 4]]

// Opens rating, and has four colleagues rate Ann, and Ann rate Bo. Her skills come out as:
// - Listening: she gave 5, and four others average 13 / 4, so it's a blind spot.
// - Planning: she gave 2, and three others average 11 / 3, so it's a hidden strength.
// - Teaching: she gave 5, and the only two who rated it gave 1, so nothing is said.
pub fn Company.with_sample_forms(self) -> Company {
  Company { admin, ann, bo, cy, di, .. } = self
  for reviewer in [bo, cy, di] { @assign(ann, reviewer) }
  @assign(bo, ann)
  advance(admin)
  ann.rate(ann, [5, 2, 5])
  ann.rate(bo, [1, 1, 1])
  bo.rate(bo, [1, 5, 1])
  bo.rate(ann, [1, 1, 1])
  bo.rate(ann, [2, 4, 1])  // He changes his mind.
  cy.rate(ann, [3, 4, 1])
  di.rate(ann, [4, 3, 0])
  @rate_ann_as_next_manager([4, 0, 0])
  self
}

// Rating has to be open.
pub fn Company.closed(self) -> Company {
  advance(@admin)
  self
}
