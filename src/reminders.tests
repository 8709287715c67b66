import test_tabs
import server/scenarios { Checkpoint, checkpoint, last_as_reply, set_peer, wait }
import ./company { Company }
import ./main { play }
import ./reviews { advance }
import ./people
import ./account

with scenarios

// What the newest mail to them lists.
fn mailed_tasks(name: Str, since: Checkpoint) -> List<Text> {
  wait(20s)
  mails = since.outgoing_calls("MAIL {name}@example.com")
  if mails.is_empty() { return [] }
  last_as_reply(mails).body.lines().filter_map(line => line.strip_prefix("- ").map(it => Text(it)))
}

test "people are mailed as a review reaches each stage" {
  play(() => {
    since = checkpoint()
    firm = Company()
    expect mailed_tasks("cy", since) == ["Nominate at least 3 reviewers (due 2027-03-08)."]
    advance(firm.admin)
    expect mailed_tasks("cy", since).has("Fill in 1 form (due 2027-03-22).")
    advance(firm.admin)
    expect mailed_tasks("cy", since) == ["Read your 2027 report."]
  })
}

test "a reminder lists what's left, and skips those who have finished or left" with test_tabs {
  play(() => {
    firm = Company().with_sample_forms()
    firm.bo.nominate(firm.cy)
    firm.admin.send(Server.people.set_disabled(firm.di.id, true))
    wait(20s)

    (since, tab) = (checkpoint(), firm.admin.open_tab("/manage"))
    tab.click("Send reminders")
    expect tab.screen().contains("Reminding 6 people.")
    expect mailed_tasks("ann", since).is_empty() and mailed_tasks("di", since).is_empty()
    expect mailed_tasks("mia", since) == [
      "Nominate at least 3 reviewers (due 2027-03-08).",
      "Decide on 1 name for your team.",
      "Fill in 1 form (due 2027-03-22).",
    ]
  })
}

fn times_told(name: Str, since: Checkpoint, words: Str) -> Int {
  since.outgoing_calls("MAIL {name}@example.com").count(sent => sent.body.contains(words))
}

test "people hear of their report, even if it's ready while a reminder is being sent" {
  play(() => {
    admin = Company().admin
    wait(1m)
    since = checkpoint()
    set_peer("smtp", :slow(5s))
    advance(admin)
    wait(1s)
    advance(admin)
    wait(10m)
    expect times_told("ann", since, "Read your 2027 report.") == 1
  })
}

test "people hear of their report, even if the next review starts before that mail has gone" {
  play(() => {
    admin = Company(year: 2026).admin
    advance(admin)
    wait(1m)
    set_peer("smtp", :down)
    advance(admin)
    admin.send(Server.reviews.start(2027, reviews.sample_plan()))
    wait(1m)
    since = checkpoint()
    set_peer("smtp", :ok)
    wait(30m)
    expect times_told("ann", since, "Nominate at least 3 reviewers") == 1
    expect times_told("ann", since, "Read your 2026 report.") == 1
  })
}

table Relay | response: scenarios.PeerResponse {
  quick     | :ok
  slow      | :slow(5s)
  down      | :down
}

table Pause | length: Duration {
  short     | 1s
  long      | 1m
}

// What goes on between two of the organizer's steps.
data Meanwhile { relay: Relay, sends_reminders: Bool, pause: Pause, restarts: Bool }

// Two reviews take six steps, since each is started, opened for rating and closed.
type StepCount = Int where 1 <= it <= 6

test "whatever the timing, people hear how each review ended up" (
  steps: StepCount,
  between: [Meanwhile; 6],
) {
  set_time_limit(2m)
  play(() => {
    admin = account.signed_in("admin")
    var latest_news = Map<Int, (Checkpoint, Text)>()
    for step, meanwhile in between[..steps] {
      set_peer("smtp", meanwhile.relay.response, optional: true)
      year = 2026 + step / 3
      news: List<Text> = ["Nominate at least 3", "Fill in 1 form", "Read your {year} report."]
      latest_news[year] = (checkpoint(), news[step % 3])
      if step % 3 == 0 {
        admin.send(Server.reviews.start(year, reviews.sample_plan()))
      } else {
        advance(admin)
      }

      if meanwhile.sends_reminders { _ = admin.send(Server.reminders.send()) }
      wait(meanwhile.pause.length)
      if meanwhile.restarts {
        scenarios.kill()
        scenarios.start([])
      }
    }

    set_peer("smtp", :ok)
    wait(30m)
    for _, (since, words) in latest_news { expect times_told("admin", since, words) >= 1 }
  })
}
