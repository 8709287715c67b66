import calls { Edit }
import server/access_test { Customer }
import server/scenarios { Reply, anonymous }
import server/two_worlds
import ./account { signed_in }
import ./approvals { seen }
import ./company { Company, Employee, hire }
import ./forms
import ./imports
import ./limits
import ./main { play }
import ./people
import ./profiles { set_manager }
import ./reports
import ./reviews { advance, sample_plan }
import ./sharing
import ./nominations

const meant_to_be_shared: List<access_test.Exception> = [
  :shared("/_calls/account/join"),
  :shared("/_calls/reset/*"),
  :shared("/_calls/reviews/*"),
  :shared_reply("/_calls/nominations/mine"),  // It lists the colleagues to choose from.
  :shared_input("/_calls/nominations/*", "reviewer_id"),
]

// This fails if a user can see or change what's another's, or use what's only for organizers. It
// finds each export by itself.
test "each route keeps users apart, from a review's start to its close" with scenarios {
  set_time_limit(5m)

  // Each user's review is the whole company's, so the other may use its year, and gets a report.
  var exceptions = copy meant_to_be_shared
  exceptions.push(:shared_input("/*", "year"))
  exceptions.push(:shared_reply("/_calls/reports/mine"))
  access_test.run(play, set_up_whole_review, exceptions)
}

// Here the review stays open, so the test can go on trying writes after the set-up. The two routes
// that would move it on are left to the test above.
test "each route keeps users apart, while one review is open for them all" with scenarios {
  set_time_limit(5m)
  var exceptions = copy meant_to_be_shared
  exceptions.push(:untested("/_calls/reviews/open_rating /_calls/reviews/close"))
  access_test.run(play_second_year, set_up_in_open_review, exceptions)
}

// The tests above let a `:shared` route send anything. This one plays a scene twice, changing only
// a secret, and fails if any route then sends an outsider something different.
test "only organizers can tell what a member's email address is" with scenarios {
  set_time_limit(5m)
  two_worlds.run(play, worlds => {
    (admin, bo) = (signed_in("admin"), hire("bo").client)
    _ = worlds.secretly_either(
      owner: admin,
      outsiders: [bo, anonymous()],
      () => admin.post_call(Server.people.invite("Ann", "ann@example.com", :member)),
      () => admin.post_call(Server.people.invite("Ann", "amy@example.com", :member)),
    )
  })
}

fn post_ratings(reviewer: Employee, subject: Employee, scores: [Int]) -> Reply {
  change = Edit.of(forms.Answers { ratings: [none, none, none] }, forms.answers(scores))
  reviewer.client.post_call(Server.forms.save(2027, subject.id, change))
}

// Each of Bo's ratings differs between the two worlds. Cy's makes up for the first, on which views
// are mixed in both. The second is at the bottom of the scale, and only two people rate the third.
test "nobody can tell how Bo rated Ann, before the close or after it" with scenarios {
  set_time_limit(10m)
  is_closed = each(false, true)
  two_worlds.run(play, worlds => {
    firm = Company()
    Company { admin, mia, ann, bo, cy, di, .. } = firm
    for reviewer in [bo, cy, di] { firm.assign(ann, reviewer) }
    advance(admin)
    ann.rate(ann, [5, 5, 5])
    di.rate(ann, [5, 1, 0])
    _ = worlds.secretly_either(
      owner: bo.client,
      outsiders: [ann.client, mia.client, admin],
      () => {
        cy.rate(ann, [3, 1, 2])
        post_ratings(bo, ann, [1, 1, 1])
      },
      () => {
        cy.rate(ann, [2, 1, 2])
        post_ratings(bo, ann, [2, 2, 5])
      },
    )

    _ = imports.previewed(admin, "Name,Email,Manager\nann,ann@example.com,bo@example.com")
    _ = imports.imported(
      admin,
      "Name,Email,Job title\nbo,bo@example.com,Chef\nEve,eve@example.com,",
    )
    admin.send(Server.people.invite_again(people.id_of(admin, "eve")))
    if is_closed {
      advance(admin)
      ann.client.send(Server.sharing.start(2027, mia.id))
    }
  })
}

// Mia rated Ann too, so she can take her own score out of an average. In the first world that would
// leave two 1s for each of the first two skills, and two 5s for the third.
test "a manager who rated Ann can't tell from her shared report what the others gave"
    with scenarios {
  set_time_limit(10m)
  two_worlds.run(play, worlds => {
    firm = Company()
    Company { admin, mia, ann, bo, cy, .. } = firm
    for reviewer in [bo, cy] { firm.assign(ann, reviewer) }
    advance(admin)
    ann.rate(ann, [3, 3, 3])
    firm.rate_ann_as_next_manager([3, 2, 4])
    cy.rate(ann, [1, 1, 5])
    _ = worlds.secretly_either(
      owner: bo.client,
      outsiders: [mia.client],
      () => post_ratings(bo, ann, [1, 1, 5]),
      () => post_ratings(bo, ann, [2, 2, 4]),
    )

    advance(admin)
    ann.client.send(Server.sharing.start(2027, mia.id))
  })
}

// In the first world views are close, and knowing so would show Mia two 2s, and then two 4s. In the
// second they're mixed, with the same averages.
test "nor can she tell from whether it says that views were mixed" with scenarios {
  set_time_limit(10m)
  two_worlds.run(play, worlds => {
    firm = Company()
    Company { admin, mia, ann, bo, cy, .. } = firm
    for reviewer in [bo, cy] { firm.assign(ann, reviewer) }
    advance(admin)
    ann.rate(ann, [3, 3, 3])
    firm.rate_ann_as_next_manager([4, 2, 3])
    _ = worlds.secretly_either(
      owner: bo.client,
      outsiders: [mia.client],
      () => {
        cy.rate(ann, [2, 4, 3])
        post_ratings(bo, ann, [2, 4, 3])
      },
      () => {
        cy.rate(ann, [3, 3, 3])
        post_ratings(bo, ann, [1, 5, 3])
      },
    )

    advance(admin)
    ann.client.send(Server.sharing.start(2027, mia.id))
  })
}

// One review has closed and the next is being rated, so every route has something to do.
fn play_second_year(scene: fn()) {
  play(() => {
    start_second_year() catch _ { panic("the set-up was refused") }
    scene()
  })
}

fn start_second_year() {
  admin = signed_in("admin")
  admin.send(Server.reviews.start(2026, sample_plan()))
  for _ in 0..2 { advance(admin) }
  admin.send(Server.reviews.start(2027, sample_plan()))
  advance(admin)
}

// A manager, one of their team, their own manager, and someone else in that manager's team.
data Team { user: Employee, junior: Employee, boss: Employee, peer: Employee }

fn Team.new(name: Str) -> Team {
  (user, junior, boss) = (hire(name), hire("junior-{name}"), hire("boss-{name}"))
  (peer, admin) = (hire("peer-{name}"), signed_in("admin"))
  set_manager(admin, junior.id, user.id)
  for report in [user, peer] { set_manager(admin, report.id, boss.id) }
  Team { user, junior, boss, peer }
}

fn Team.review_each_other(self, year: Int) {
  Team { user, junior, boss, peer } = self
  for reviewer in [peer, boss] { junior.nominate(reviewer) }
  for reviewer in [peer, junior] { user.nominate(reviewer) }
  peer.nominate(user)

  user.client.send(Server.nominations.withdraw(year, junior.id))
  user.client.send(Server.approvals.decide(seen(junior, peer, year: year), :declined))
  user.client.send(Server.approvals.decide(seen(junior, peer, :declined, year: year), :approved))
  _ = user.client.send(Server.limits.set(year, junior.id, Edit.of(2, 3)))
  boss.client.send(Server.approvals.decide(seen(peer, user, year: year), :approved))
  user.rate(peer, [1, 2, 3])
}

fn Team.share_reports(self, year: Int) {
  Team { user, junior, boss, .. } = self
  junior.client.send(Server.sharing.start(year, user.id))
  user.client.send(Server.sharing.start(year, boss.id))
  _ = user.client.send(Server.reports.one(year, junior.id))
}

const only_for_organizers: List<Text> = [
  "/people.csv",
  "/_calls/imports/*",
  "/_calls/people/*",
  "/_calls/profiles/*",
  "/_calls/progress/everyone",
  "/_calls/reminders/*",
  "/_calls/reviews/* except /_calls/reviews/latest",
]

// List what a lower role may use after `except`, so that a route that's added later is refused too.
const only_for_admins = """
  /_calls/people/* except /_calls/people/list /_calls/people/invite /_calls/people/withdraw
  /_calls/people/invite_again /_calls/people/set_disabled
  """

fn customer(name: Str, user: Employee) -> Customer {
  (signed_out, admin) = (hire("old-{name}").client, signed_in("admin"))
  expect signed_out.post("/_calls/sign_out", "").status() == 204
  (clerk, leaver) = (hire("clerk-{name}", role: :staff).client, hire("left-{name}", role: :staff))
  Customer {
    people: [user.client],
    staff: [copy admin, copy clerk],  // They may see every user's data.
    staff_only: only_for_organizers,
    refused: [(signed_out, "/_calls/account/my_name"), (clerk, only_for_admins)],
    leavers: [(leaver.client, admin.new_call(Server.people.set_disabled(leaver.id, true)))],
  }
}

// A set-up is called for each of two users, on one server. If the test can't make an export work,
// it prints a line to add here, and a release waits for that.
fn set_up_in_open_review(name: Str) -> Customer {
  team = Team(name)
  team.review_each_other(2027)
  team.share_reports(2026)
  customer(name, team.user)
}

// A review opens and closes once for the whole company, so each user gets a year of their own. The
// test has them try each step just before the organizer takes it.
fn set_up_whole_review(name: Str) -> Customer {
  (team, admin) = (Team(name), signed_in("admin"))
  users = customer(name, team.user)
  year = admin.send(Server.reviews.years_to_start()).min() else panic("each user has a year")
  admin.send(Server.reviews.start(year, sample_plan()))
  planned = admin.send(Server.reviews.to_edit(year)).plan
  reviews.replan(admin, plan.Plan { ..planned, threshold: :two })
  advance(admin)
  team.review_each_other(year)
  advance(admin)
  team.share_reports(year)
  users
}
