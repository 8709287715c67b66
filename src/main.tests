// Scenes run the real main on a simulated network, disk and clock.
import test_tabs { BrowserTab, css, open_tab }
import server/scenarios { checkpoint }
import ./account { mailed_code, sign_in_by_form }
import ./company { hire }  // so that stet eval has it

// Starts the server, with an admin and a mail relay, and runs a scene.
pub fn play(scene: fn()) {
  settings: [Str] = [
    "ADMIN_EMAIL=admin@example.com",
    "ADMIN_PASSWORD=a-password",
    "SMTP={scenarios.mail_relay_address("smtp")}",
    "MAIL_FROM=app@example.com",
    "SITE_URL=https://app.example",
  ]

  scenarios.run(main, settings: settings, scene)
}

// ## The example in README.md

fn switch_to(tab: BrowserTab, login: Str) {
  tab.click("Sign out")
  sign_in_by_form(tab, login, "a-password")
}

fn use_link(tab: BrowserTab, login: Str, codes: Map<Text, Text>) {
  tab.visit("/reset#{codes[login]}")
  tab.type("Password", "a-password")
  tab.click("Set password")
  tab.click("Sign in with it")
  sign_in_by_form(tab, login, "a-password")
}

fn rate_ann(tab: BrowserTab, answer: Str) {
  tab.click("My review")
  tab.click("Fill in the form about Ann")
  tab.click("Communication: {answer}")
  tab.click("Save ratings")
}

test "README.md's example goes from an empty server to a blind spot" with scenarios, test_tabs {
  set_time_limit(2m)
  play(() => {
    (tab, since) = (open_tab("/"), checkpoint())
    sign_in_by_form(tab, "admin", "a-password")
    for button in ["People", "Import a list"] { tab.click(button) }
    list = "Name,Email\nAnn,ann@example.com\nBo,bo@example.com\nCy,cy@example.com\n"
    tab.add_file("people.csv", "text/csv", list)
    tab.type(css("input[type=file]"), "people.csv")
    tab.click("Apply")
    codes = Map.of(["ann", "bo", "cy"], login => (Text(login), mailed_code(login, since)))

    tab.click("Manage")
    for _ in 0..5 { tab.click("Remove skill 2") }
    for button in ["Start the review", "Open rating", "Open it"] { tab.click(button) }

    use_link(tab, "ann", codes)
    for name in ["Admin", "Bo", "Cy"] {
      tab.type("Nominate a colleague", name)
      tab.press("enter")
    }

    rate_ann(tab, "Always")
    switch_to(tab, "admin")
    tab.click(css("nav a[href='/team']"))
    tab.click("Approve 3 with room for Ann")
    rate_ann(tab, "Sometimes")
    for login in ["bo", "cy"] {
      use_link(tab, login, codes)
      rate_ann(tab, "Often")
    }

    switch_to(tab, "admin")
    for button in ["Manage", "Close the review"] { tab.click(button) }
    expect tab.screen().contains("at least 3 people would get no comparison")
    tab.click("Close it")
    switch_to(tab, "ann")
    tab.click("Read your report")
    expect tab.texts(css(".mark b")) == ["2.7", "5"]
    expect tab.texts(css(".verdict > *")) == ["Blind spot", "Self-rated 2.3 higher"]
  })
}
