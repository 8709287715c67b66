// Signing in, and reading the links that are mailed. `hire` in company.tests makes an account.
import test_tabs { BrowserTab, open_tab }
import server/scenarios {
  Checkpoint, OutgoingCall, TestClient, anonymous, as_user, becomes_true, checkpoint, last_as_reply,
}
import ./company { hire }
import ./main { play }
import ./reset

// The code at the end of the link in the newest mail to them.
pub fn mailed_code(name: Str, since: Checkpoint) -> Text {
  code_mailed_to("{name.lower_ascii()}@example.com", since)
}

pub fn code_mailed_to(email: Str, since: Checkpoint) -> Text {
  expect becomes_true(20s, () => not mails_to(email, since).is_empty())
  line = copy last_as_reply(mails_to(email, since)).body.lines()[0]
  Text(line.cut('#').1 else panic("that mail has no link"))
}

// An address such as a..b@example.com is sent with quotes round its first part.
pub fn mails_to(email: Str, since: Checkpoint) -> List<OutgoingCall> {
  since.outgoing_calls("MAIL").filter(it => it.text.replace("\"", "").starts_with("MAIL {email} "))
}

// Chooses a password with a mailed link's code, and returns whether the link worked.
pub fn accepts(code: Str) -> Bool {
  anonymous().post_call(Server.reset.set_password(code, "a-password")).status() == 200
}

// The settings in `play` add an admin, who is `signed_in("admin")`.
pub fn signed_in(name: Str) -> TestClient {
  signing_in = Server.account.sign_in("{name}@example.com", "a-password")
  as_user(name).with_login(anonymous().post_call(signing_in))
}

pub fn sign_in_by_form(tab: BrowserTab, name: Str, password: Str) {
  tab.type("Email", "{name}@example.com")
  tab.type("Password", password)
  tab.click("Sign in")
}

test "signing in takes the right password, which its owner can change" with scenarios, test_tabs {
  play(() => {
    (_, tab) = (hire("ann"), open_tab("/"))
    sign_in_by_form(tab, "ann", "a-wrong-one")
    expect tab.is_visible("Those details don't match an account.")
    sign_in_by_form(tab, "ann", "a-password")
    tab.visit("/account")
    tab.type("Current password", "a-password")
    tab.type("New password", "another-password")
    tab.click("Change password")
    expect tab.is_visible("Your password has been changed.")
  })
}

test "nobody joins without an invitation" with scenarios {
  play(() => {
    since = checkpoint()
    joining = Server.account.join("Bo", "bo@example.com", "a-password", each(none, some(Text(""))))
    expect anonymous().send(joining) fails e
      and e.kind is :forbidden
      and e.message == "You need an invitation to join."
    expect anonymous().send(Server.account.sign_in("bo@example.com", "a-password")) fails _
    expect scenarios.consistently(20s, () => since.outgoing_calls("MAIL").is_empty())
  })
}
