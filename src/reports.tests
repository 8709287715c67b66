import server/scenarios
import ./company { Company, Employee }
import ./main { play }
import ./people
import ./pooling { Average, Finding, Pooled }
import ./reviews { advance }

with scenarios

// Four colleagues are approved for Ann, and rating is still open. Her skills come out as:
// - Listening: she gave 5, and four others average 13 / 4, so it's a blind spot.
// - Planning: she gave 2, and three others average 11 / 3, so it's a hidden strength.
// - Teaching: she gave 5, and the only two who rated it gave 1, so nothing is said.
pub fn rate_ann(firm: Company) {
  Company { admin, mia, ann, bo, cy, di } = firm
  for reviewer in [bo, cy, di, mia] { firm.assign(ann, reviewer) }
  firm.assign(bo, ann)
  advance(admin)
  ann.rate(ann, [5, 2, 5])
  ann.rate(bo, [1, 1, 1])
  bo.rate(bo, [1, 5, 1])
  bo.rate(ann, [1, 1, 1])
  bo.rate(ann, [2, 4, 1])  // He changes his mind.
  cy.rate(ann, [3, 4, 1])
  di.rate(ann, [4, 3, 0])
  mia.rate(ann, [4, 0, 0])
}

pub fn closed_company(year: Int = 2027) -> Company {
  firm = Company(year: year)
  rate_ann(firm)
  advance(firm.admin)
  firm
}

fn own_report(subject: Employee) -> Report {
  subject.client.send(Server.reports.one(2027, subject.id))
}

fn pooled(own: Int, raters: Int, tenths: Int, finding: Finding) -> Comparison {
  Comparison { own, others: Pooled { raters, average: :about(tenths) }, finding }
}

test "a report pools just its subject's colleagues, and leaves out what they skipped" {
  play(() => {
    expect own_report(closed_company().ann).lines.map(line => line.comparison) == [
      pooled(5, 4, 33, :blind_spot),
      pooled(2, 3, 37, :hidden_strength),
      Comparison { own: 5, others: none, finding: :too_few_raters },
    ]
  })
}

test "a report goes by its own review's threshold" {
  play(() => {
    firm = Company()
    reviews.replan(firm.admin, plan.Plan { ..reviews.sample_plan(), threshold: :two })
    rate_ann(firm)
    advance(firm.admin)
    report = own_report(firm.ann)
    expect report.threshold == :two and report.lines[0].comparison.finding == :in_line
  })
}

test "there's no report before the close, and then only its subject can read it" {
  play(() => {
    firm = Company()
    Company { admin, mia, ann, bo, .. } = firm
    rate_ann(firm)
    expect own_report(ann) fails e and e.message == "Reports are ready once the review has closed."
    expect ann.client.send(Server.reports.mine()).is_empty()

    advance(admin)
    expect ann.client.send(Server.reports.mine()) == [own_report(ann)]
    for other in [admin, mia.client, bo.client] {
      expect other.send(Server.reports.one(2027, ann.id)) fails e and e.kind is :not_found
    }
  })
}

test "a report doesn't change when one of its reviewers leaves" {
  play(() => {
    Company { admin, ann, bo, .. } = closed_company()
    before = own_report(ann)
    admin.send(Server.people.set_disabled(bo.id, true))
    expect own_report(ann) == before
  })
}
