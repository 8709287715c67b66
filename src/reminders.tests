import test_tabs
import server/scenarios { Checkpoint, checkpoint, last_as_reply, wait }
import ./company { Company }
import ./main { play }
import ./reports { rate_ann }
import ./reviews { advance }
import ./people

with scenarios

// What the newest mail to them lists.
fn mailed_tasks(name: Str, since: Checkpoint) -> List<Text> {
  wait(20s)
  mails = since.outgoing_calls("MAIL {name}@example.com")
  if mails.is_empty() { return [] }
  last_as_reply(mails).body.lines().filter_map(line => line.strip_prefix("- ").map(it => Text(it)))
}

test "people are mailed as a review reaches each stage" {
  play(() => {
    since = checkpoint()
    firm = Company()
    expect mailed_tasks("cy", since) == ["Nominate at least 3 reviewers (due 2027-03-08)."]
    advance(firm.admin)
    expect mailed_tasks("cy", since).has("Fill in 1 form (due 2027-03-22).")
    advance(firm.admin)
    expect mailed_tasks("cy", since) == ["Read your 2027 report."]
  })
}

test "a reminder lists what's left, and skips those who have finished or left" with test_tabs {
  play(() => {
    firm = Company()
    rate_ann(firm)
    firm.bo.nominate(firm.cy)
    firm.admin.send(Server.people.set_disabled(firm.di.id, true))
    wait(20s)

    (since, tab) = (checkpoint(), firm.admin.open_tab("/manage"))
    tab.click("Send reminders")
    expect tab.screen().contains("Reminding 4 people.")
    expect mailed_tasks("ann", since).is_empty() and mailed_tasks("di", since).is_empty()
    expect mailed_tasks("mia", since) == [
      "Nominate at least 3 reviewers (due 2027-03-08).",
      "Decide on 1 name for your team.",
      "Fill in 1 form (due 2027-03-22).",
    ]
  })
}
