// A small company for scenes to start from.
import calls { Edit }
import server/scenarios { TestClient }
import ./account { signed_in }
import ./approvals
import ./forms
import ./nominations
import ./people { invited }
import ./profiles { set_manager }
import ./reviews { sample_plan }

pub data Employee { name: Text, id: Text, client: TestClient }

// Mia manages Ann and Bo. Cy, Di and Mia have no manager, so the admin approves for them.
pub data Company {
  admin: TestClient,
  mia: Employee,
  ann: Employee,
  bo: Employee,
  cy: Employee,
  di: Employee,
}

pub fn hire(name: Str) -> Employee {
  (client, id) = invited(name)
  Employee { name, id, client }
}

// Their review has just started, with `sample_plan`.
pub fn Company.new(year: Int = 2027) -> Company {
  admin = signed_in("admin")
  (ann, bo, cy, di, mia) = (hire("ann"), hire("bo"), hire("cy"), hire("di"), hire("mia"))
  for report in [ann, bo] { set_manager(admin, report.id, mia.id) }
  admin.send(Server.reviews.start(year, sample_plan()))
  Company { admin, mia, ann, bo, cy, di }
}

pub fn Employee.nominate(self, reviewer: Employee) {
  @client.send(Server.nominations.add(reviews.current(@client).year, reviewer.id))
}

// Has the subject nominate the reviewer, and whoever approves for them do so. For the admin,
// first make Mia their manager.
pub fn Company.assign(self, subject: Employee, reviewer: Employee) {
  subject.nominate(reviewer)
  approver = if subject.name is "ann" | "bo" | "Admin" { @mia.client } else { @admin }
  request = approvals.seen(subject, reviewer, year: reviews.current(@admin).year)
  approver.send(Server.approvals.decide(request, :approved))
}

// A score of 0 skips that skill.
pub fn Employee.rate(self, subject: Employee, scores: [Int]) {
  year = reviews.current(@client).year
  saved = @client.send(Server.forms.one(year, subject.id)).answers
  _ = @client.send(Server.forms.save(year, subject.id, Edit.of(saved, forms.answers(scores))))
}

// Mia rates Ann while the admin is her manager, and then gets her back. Rating has to be open.
pub fn Company.rate_ann_as_next_manager(self, scores: [Int]) {
  set_manager(@admin, @ann.id, people.id_of(@admin, "admin"))
  @ann.nominate(@mia)
  request = approvals.seen(@ann, @mia, year: reviews.current(@admin).year)
  @admin.send(Server.approvals.decide(request, :approved))
  @mia.rate(@ann, scores)
  set_manager(@admin, @ann.id, @mia.id)
}
