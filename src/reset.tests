import test_tabs { css, open_tab }
import server/scenarios { anonymous, checkpoint, wait }
import ./account { mailed_code, mails_to, sign_in_by_form }
import ./company { hire }
import ./main { play }

test "a mailed link replaces a forgotten password, and works once" with scenarios, test_tabs {
  play(() => {
    (old_session, tab, since) = (hire("ann").client, open_tab("/"), checkpoint())
    tab.click("Forgot your password?")
    tab.type("Email", "ann@example.com")
    tab.click("Send a link")
    code = mailed_code("ann", since)

    tab.visit("/reset#{code}")
    tab.type("Password", "another-password")
    tab.click("Set password")
    tab.click("Sign in with it")
    sign_in_by_form(tab, "ann", "another-password")
    expect tab.is_visible("Sign out")
    expect old_session.send(Server.account.my_name()) fails e and e.kind is :signed_out
    expect anonymous().send(Server.reset.set_password(code, "a-third-password")) fails _
  })
}

test "asking twice, or for a stranger, gets the same answer and no more mail"
    with scenarios, test_tabs {
  play(() => {
    (_, tab, since) = (hire("Cy"), open_tab("/forgot-password"), checkpoint())
    var said = List<Text>()
    for email in ["cy@example.com", "cy@example.com", "nobody@example.com"] {
      tab.type("Email", email)
      tab.click("Send a link")
      said.push(tab.texts(css("main [role=status], main [role=alert]")).join(""))
      wait(20s)
    }

    expect said[0].starts_with("If that address has an account, a link is on its way.")
    expect said[1] == said[0] and said[2] == said[0]
    wait(15m)
    expect since.outgoing_calls("MAIL").size == 1 and mails_to("cy@example.com", since).size == 1
  })
}
