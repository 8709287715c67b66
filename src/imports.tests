import calls { Edit }
import server/scenarios { TestClient, checkpoint, consistently }
import ../share/plan
import ./approvals
import ./reset
import ./account { signed_in }
import ./company { Company, Employee }
import ./import_plan { five_problems, four_people }
import ./main { play }
import ./profiles { set_manager }
import ./reviews { advance, sample_plan }
import ./roles { Role }
import ./staff_list { joiners }

with scenarios

// The ticket's eight people. Mia manages Ann and Bo, and no review has started.
pub data Eight { firm: Company, olga: Employee, omar: Employee }

// Their name has a capital. An Employee's doesn't, since it's how they sign in.
fn join(name: state.UserName, role: Role = :member) -> Employee {
  (admin, login, since) = (signed_in("admin"), name.lower_ascii(), checkpoint())
  admin.send(Server.people.invite(name, "{login}@example.com", role))
  accept(account.mailed_code(login, since))
  Employee { name: login, id: people.id_of(admin, login), client: signed_in(login) }
}

fn accept(code: Str) {
  scenarios.anonymous().send(Server.reset.set_password(code, "a-password"))
}

pub fn Eight.new() -> Eight {
  (admin, olga, omar) = (signed_in("admin"), join("Olga", :staff), join("Omar", :staff))
  (mia, ann, bo, cy, di) = (join("Mia"), join("Ann"), join("Bo"), join("Cy"), join("Di"))
  for report in [ann, bo] { set_manager(admin, report.id, mia.id) }
  Eight { firm: Company { admin, mia, ann, bo, cy, di }, olga, omar }
}

pub fn previewed(organizer: TestClient, list: Str, is_ticked: Bool = false) -> Proposal {
  :ready(proposal) = organizer.send(Server.imports.preview(list.bytes, is_ticked))
    else panic("the list has problems")
  proposal
}

fn named(proposal: Proposal, effect: Effect) -> List<Text> {
  proposal.lines.filter(line => line.effect == effect).map(line => line.name)
}

fn everyone(organizer: TestClient) -> List<Person> { organizer.send(Server.people.list()) }

test "a preview shows the old and the new, and changes nothing" {
  play(() => {
    olga = Eight().olga.client
    (before, since) = (everyone(olga), checkpoint())
    shown = previewed(olga, joiners)
    expect shown.counts == Counts { invited: 2, changed: 1, unchanged: 1 }
    expect named(shown, :invited) == ["Ng, Eve", "Fay Müller"]
    expect shown.lines[2] == Line {
      effect: :changed,
      name: "Ann",
      email: "ann@example.com",
      differences: [
        Difference { label: "Job title", was: "", now: "Designer" },
        Difference { label: "Manager", was: "Mia (mia@example.com)", now: "Cy (cy@example.com)" },
      ],
    }

    expect everyone(olga) == before
    expect consistently(20s, () => since.outgoing_calls("MAIL").is_empty())
  })
}

test "who is disabled, and who is kept, depends on who imports" {
  play(() => {
    Eight { firm, olga, .. } = Eight()
    expect previewed(olga.client, four_people).counts == Counts { unchanged: 4 }

    hers = previewed(olga.client, four_people, is_ticked: true)
    expect hers.counts == Counts { disabled: 1, kept: 3, unchanged: 4 }
    expect named(hers, :disabled) == ["Di"] and named(hers, :kept) == ["Admin", "Olga", "Omar"]

    admins = previewed(firm.admin, four_people, is_ticked: true)
    expect named(admins, :disabled) == ["Olga", "Omar", "Di"] and named(admins, :kept) == ["Admin"]

    managed = """
      Name,Email,Manager
      Mia,mia@example.com,
      Ann,ann@example.com,mia@example.com
      Bo,bo@example.com,mia@example.com
      Cy,cy@example.com,di@example.com
      """
    expect previewed(olga.client, managed).counts == Counts { changed: 1, unchanged: 3 }
    expect olga.client.send(Server.imports.preview(managed.bytes, true)) is :problems(found)
      and found.map(it => it.row) == [5]
  })
}

// The ticket's fifth case. Only Di's form about Ann and Cy's about Bo are filled in.
pub fn eight_being_rated() -> Eight {
  eight = Eight()
  Company { admin, ann, bo, cy, di, .. } = eight.firm
  admin.send(Server.reviews.start(2027, plan.Plan { ..sample_plan(), usual_limit: 5 }))
  for (subject, reviewer) in [(ann, bo), (ann, cy), (ann, di), (bo, cy), (bo, di)] {
    eight.firm.assign(subject, reviewer)
  }

  advance(admin)
  di.rate(ann, [3, 3, 3])
  cy.rate(bo, [3, 3, 3])
  eight
}

pub fn all_but_di(manager: Str) -> Text {
  """
    Name,Email,Manager
    Admin,admin@example.com,
    Olga,olga@example.com,
    Omar,omar@example.com,
    Mia,mia@example.com,
    Ann,ann@example.com,{manager}@example.com
    Bo,bo@example.com,{manager}@example.com
    Cy,cy@example.com,
    """
}

test "a preview counts the names that would be declined, while a review is open" {
  play(() => {
    Eight { firm, olga, .. } = eight_being_rated()
    expected = Counts { changed: 2, disabled: 1, unchanged: 5, declined: 2 }
    expect previewed(olga.client, all_but_di("cy"), is_ticked: true).counts == expected

    // A waiting name counts, and one that's already declined doesn't.
    firm.di.nominate(firm.mia)
    firm.mia.client.send(
      Server.approvals.decide(approvals.seen(firm.bo, firm.di, :approved), :declined)
    )
    firm.cy.nominate(firm.di)
    expect previewed(olga.client, all_but_di("cy"), is_ticked: true).counts.declined == 3

    advance(firm.admin)
    expect previewed(olga.client, all_but_di("cy"), is_ticked: true).counts.declined is none
  })
}
