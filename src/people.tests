import tasks
import test_tabs { BrowserTab, css, open_tab }
import server/scenarios { TestClient, anonymous, checkpoint, wait }
import ./account { accepts, mailed_code, mails_to, signed_in }
import ./company { Company, Employee, hire }
import ./imports { imported }
import ./main { play }
import ./people
import ./profiles
import ./reset
import ./roles { Role }

pub fn id_of(organizer: TestClient, name: Str) -> Text {
  everyone = organizer.send(Server.people.list())
  copy (everyone.first_where(it => it.email == "{name}@example.com") else panic("not listed")).id
}

test "an admin invites an organizer, demotes them, and disables them" with scenarios, test_tabs {
  play(() => {
    (office, since) = (signed_in("admin").open_tab("/account"), checkpoint())
    office.click("People")
    office.click("Invite someone")
    office.type("Their name", "ann")
    office.type("Their email", "ann@example.com")
    office.type("Their role", "Organizer")
    office.click("Invite")
    expect accepts(mailed_code("ann", since))

    ann = signed_in("ann")
    expect ann.send(Server.people.list()).size == 2
    office.click("Change ann")
    office.click("Make employee")
    expect ann.send(Server.people.list()) fails e and e.kind is :forbidden
    office.click("Change ann")
    office.click("Disable account")
    office.click("Disable")
    expect ann.send(Server.people.list()) fails e and e.kind is :signed_out
  })
}

test "an organizer can't give a role, or change their equals or an admin" with scenarios {
  play(() => {
    (ann, _) = (hire("ann", role: :staff).client, hire("bo", role: :staff))
    inviting = Server.people.invite("cy", "cy@example.com", :staff)
    expect ann.send(inviting) fails e and e.kind is :forbidden
    for person in ann.send(Server.people.list()) {
      expect ann.send(Server.people.set_disabled(person.id, true)) fails e and e.kind is :forbidden
    }
  })
}

test "an admin can disable another, even the first, but not themselves" with scenarios {
  play(() => {
    (ann, first) = (hire("ann", role: :admin), signed_in("admin"))
    ann.client.send(Server.people.set_disabled(id_of(first, "admin"), true))
    expect first.send(Server.people.list()) fails e and e.kind is :signed_out
    expect ann.client.send(Server.people.set_disabled(ann.id, true)) fails e
      and e.kind is :forbidden
  })
}

test "on People, a role stands clear of the label beside it" with scenarios, test_tabs {
  test_tabs.browser_only()
  play(() => {
    admin = signed_in("admin")
    for name in ["bo", "cy"] {
      admin.send(Server.people.invite(name, "{name}@example.com", :member))
    }

    admin.send(Server.people.set_disabled(id_of(admin, "cy"), true))
    tab = admin.open_tab("/people")
    expect tab.texts(css("td .badge")) == ["Invited", "Disabled"]
    for width in [1280, 390] {
      tab.resize(width, 800)
      roles = tab.bounding_boxes(css("td span:has(+ .badge)"))
      for i, label in tab.bounding_boxes(css("td .badge")) {
        expect label.x - (roles[i].x + roles[i].width) >= 5.0
      }
    }
  })
}

test "a withdrawn invitee is gone, and the next one at that address starts afresh"
    with scenarios, test_tabs {
  play(() => {
    firm = Company()
    Company { olga, ann, di, .. } = firm
    (inviting, since) = (Server.people.invite("Wen", "wen@example.com", :member), checkpoint())
    olga.client.send(inviting)
    (link, id) = (mailed_code("wen", since), id_of(olga.client, "wen"))
    profiles.set_manager(olga.client, di.id, id)
    firm.assign(ann, Employee { name: "Wen", id, client: anonymous() })

    (tab, home) = (olga.client.open_tab("/people"), ann.client.open_tab("/"))
    expect manager_shown(tab, "Di") == "Wen"
    tab.click("Change Wen")
    tab.click("Withdraw invitation")
    expect not tab.screen().contains("Wen") and manager_shown(tab, "Di") == "No manager"
    expect not accepts(link)
    wait(5s)
    expect home.texts(css("#reviewers li :is(b, .badge)")) == ["Wen", "Declined"]

    olga.client.send(inviting)
    wait(5s)
    expect tab.is_visible("wen@example.com") and manager_shown(tab, "Di") == "No manager"
    home.type("Nominate a colleague", "Wen")
    home.press("enter")
    expect home.texts(css("#reviewers li :is(b, .badge)")) == ["Wen", "Declined", "Wen", "Waiting"]
  })
}

fn manager_shown(tab: BrowserTab, name: Str) -> Text {
  row = tab.texts(css("tbody b")).find(name) else panic("not listed")
  copy tab.texts(css("tbody td:nth-child(3)"))[row]
}

// ## Inviting someone again

fn offers_to_invite_again(tab: BrowserTab, name: Str) -> Bool {
  tab.reload()
  tab.click("Change {name}")
  expect tab.is_visible("Edit details")
  tab.is_visible("Invite again")
}

test "someone who was disabled before they accepted is invited again from People"
    with scenarios, test_tabs {
  play(() => {
    (olga, start) = (Company.before_any_review().olga.client, checkpoint())
    list = "Name,Email,Job title,Manager\nEve,eve@example.com,Analyst,mia@example.com"
    _ = imported(olga, list)
    (first_link, tab) = (mailed_code("eve", start), olga.open_tab("/people"))
    olga.send(Server.people.set_disabled(id_of(olga, "eve"), true))
    expect not offers_to_invite_again(tab, "Eve")

    since = checkpoint()
    expect imported(olga, list).enabled == 1
    anonymous().send(Server.reset.send_link("eve@example.com"))
    wait(20s)
    expect since.outgoing_calls("MAIL").is_empty()

    expect offers_to_invite_again(tab, "Eve")
    tab.click("Invite again")
    expect tab.is_visible("A new invitation is on its way to Eve.")
    wait(20s)
    expect since.outgoing_calls("MAIL").map(mail => mail.header("subject")) == ["You're invited"]
    expect not accepts(first_link) and accepts(mailed_code("eve", since))

    expect signed_in("eve").send(Server.account.my_name()) == "Eve"
    expect olga.send(Server.people.list()).last() is some(eve)
      and (eve.details.job_title, eve.manager_name) == ("Analyst", "Mia")
    expect not offers_to_invite_again(tab, "Eve")
  })
}

test "an admin whose week is up is invited again by an admin, for another week"
    with scenarios, test_tabs {
  play(() => {
    Company { admin, olga, mia, .. } = Company.before_any_review()
    admin.send(Server.people.invite("Wen", "wen@example.com", :admin))
    wait(8 * scenarios.day)
    (tab, since) = (admin.open_tab("/people"), checkpoint())
    hers = olga.client.open_tab("/people")
    expect not offers_to_invite_again(hers, "Wen")
    hers.close()
    for client in [olga.client, mia.client] {
      expect client.send(Server.people.invite_again(id_of(admin, "wen"))) fails e
        and e.kind is :forbidden
    }

    expect offers_to_invite_again(tab, "Wen")
    tab.click("Invite again")
    link = mailed_code("wen", since)
    tab.close()

    wait(6 * scenarios.day)
    expect accepts(link) and signed_in("wen").send(Server.account.is_admin())
  })
}

test "inviting again is refused if they've accepted, been disabled or withdrawn, or mail is off"
    with scenarios {
  (meanwhile, refusal) = each(
    ("accepted", "Eve has already accepted."),
    ("disabled", "Eve's account is disabled."),
    ("withdrawn", "That invitation has been withdrawn."),
    ("no mail", "This site can't send email yet."),
  )

  play(() => {
    (admin, start) = (signed_in("admin"), checkpoint())
    admin.send(Server.people.invite("Eve", "eve@example.com", :member))
    (link, id) = (mailed_code("eve", start), id_of(admin, "eve"))
    match meanwhile {
      "accepted" => expect accepts(link)
      "disabled" => admin.send(Server.people.set_disabled(id, true))
      "withdrawn" => admin.send(Server.people.withdraw(id))
      else => scenarios.start(["SMTP="])
    }

    expect admin.send(Server.people.invite_again(id)) fails e and e.message == refusal
    wait(20s)
    expect mails_to("eve@example.com", start).size == 1
    expect accepts(link) == (meanwhile == "no mail")
  })
}

test "if she accepts just as she's invited again, only one of the two happens" with scenarios {
  play(() => {
    (admin, start) = (signed_in("admin"), checkpoint())
    admin.send(Server.people.invite("Eve", "eve@example.com", :member))
    (link, id, since) = (mailed_code("eve", start), id_of(admin, "eve"), checkpoint())
    simulate(only: [], () => {
      worked = tasks.map_index(2, i => match i {
        0 => accepts(link)
        else => admin.post_call(Server.people.invite_again(id)).status() == 200
      })

      expect worked[0] != worked[1]
      wait(20s)
      expect mails_to("eve@example.com", since).size == if worked[1] { 1 } else { 0 }
    })
  })
}

test "an invitation that has ended gets no reset link, and the page says what to do"
    with scenarios, test_tabs {
  play(() => {
    signed_in("admin").send(Server.people.invite("Eve", "eve@example.com", :member))
    wait(8 * scenarios.day)
    (tab, since) = (open_tab("/forgot-password"), checkpoint())
    tab.type("Email", "eve@example.com")
    tab.click("Send a link")
    expect tab.screen().contains("none is sent for an invitation that has ended")
    wait(20s)
    expect since.outgoing_calls("MAIL").is_empty()
  })
}

type Mishap = disabled | enabled | listed | renamed | promoted | day_passes | week_passes | asks

fn befall(mishap: Mishap, admin: TestClient, id: Str) {
  match mishap {
    :disabled | :enabled => admin.send(Server.people.set_disabled(id, mishap == :disabled))
    :listed => _ = imported(admin, "Name,Email,Job title\nEve,eve@example.com,Chef")
    :renamed => profiles.edit_details(admin, id, it => Details { ..it, name: "EVE" })
    :promoted => admin.send(Server.people.set_role(id, :staff))
    :day_passes => wait(scenarios.day)
    :week_passes => wait(7 * scenarios.day)
    :asks => anonymous().send(Server.reset.send_link("eve@example.com"))
  }

  wait(20s)
}

test "whatever has befallen an invitee, People can let them in just as they are" (
  role: Role,
  mishaps: [Mishap; 4],
) with scenarios, test_tabs {
  set_time_limit(5m)
  play(() => {
    (admin, start) = (signed_in("admin"), checkpoint())
    admin.send(Server.people.invite("Eve", "eve@example.com", role))
    var old_links: List<Text> = [mailed_code("eve", start)]
    for mishap in mishaps {
      befall(mishap, admin, id_of(admin, "eve"))
      old_links.push(mailed_code("eve", start))
    }

    (before, tab) = (admin.send(Server.people.list()), admin.open_tab("/people"))
    is_marked = tab.is_visible(css("td .badge", text: "Invited"))
    expect offers_to_invite_again(tab, before[1].name) == is_marked
    if not is_marked { return }

    since = checkpoint()
    tab.click("Invite again")
    link = mailed_code("eve", since)
    tab.close()
    expect not old_links.any(accepts)
    wait(7 * scenarios.day - 1h)
    expect mails_to("eve@example.com", since).size == 1
    expect signed_in("admin").send(Server.people.list()) == before
    expect accepts(link) and signed_in("eve").send(Server.account.my_name()) == before[1].name
  })
}
