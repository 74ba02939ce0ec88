// Scenes get their users from `joined` and `signed_in`, and from people.tests.
import test_tabs { BrowserTab, css, open_tab }
import server/scenarios {
  Checkpoint, TestClient, anonymous, as_user, becomes_true, checkpoint, last_as_reply, wait,
}
import ./main { play }
import ./obstacles { coordinator_with_list }
import ./people { invited }
import ./reports { file_report, report_of }
import ./reset

// A worker who has accepted their invitation.
pub fn joined(name: Str) -> TestClient { invited(name).0 }

// Returns the code in the newest mail to them, which starts with that or with a link that ends in
// it.
pub fn mailed_code(name: Str, since: Checkpoint) -> Text {
  to_them: Text = "MAIL {name.lower_ascii()}@example.com"
  expect becomes_true(20s, () => not since.outgoing_calls(to_them).is_empty())
  line = copy last_as_reply(since.outgoing_calls(to_them)).body.lines()[0]
  Text(line.cut('#').1 else line)
}

// The settings in `play` add a coordinator, who is `signed_in("admin")`.
pub fn signed_in(name: Str) -> TestClient {
  signing_in = Server.account.sign_in("{name}@example.com", "a-password")
  as_user(name).with_login(anonymous().post_call(signing_in))
}

pub fn sign_in_by_form(tab: BrowserTab, name: Str, password: Str) {
  tab.type("Email", "{name}@example.com")
  tab.type("Password", password)
  tab.click("Sign in")
}

test "signing in takes the right password, which its owner can change" with scenarios, test_tabs {
  play(() => {
    (_, tab) = (joined("ann"), open_tab("/"))
    sign_in_by_form(tab, "ann", "a-wrong-one")
    expect tab.is_visible("Those details don't match an account.")
    sign_in_by_form(tab, "ann", "a-password")
    tab.visit("/account")
    tab.type("Current password", "a-password")
    tab.type("New password", "another-password")
    tab.click("Change password")
    expect tab.is_visible("Your password has been changed.")
  })
}

// These don't read `anyone_may_join`, so that they fail if it's ever turned on.
test "a stranger can't join, or get a code or a link by mail" with scenarios {
  play(() => {
    (stranger, since) = (anonymous(), checkpoint())
    codes: List<Text?> = [none, "123456"]
    for code in codes {
      expect stranger.send(
        Server.account.join("Eve", "eve@example.com", "a-password", code)
      ) fails e and e.message == "You need an invitation to join."
    }

    stranger.send(Server.reset.send_link("eve@example.com"))
    wait(1m)
    expect since.outgoing_calls("MAIL eve@example.com").is_empty()
    expect stranger.send(Server.account.sign_in("eve@example.com", "a-password")) fails _
    expect signed_in("admin").send(Server.people.list()).map(it => it.email)
      == ["admin@example.com"]
  })
}

test "an invitation lets nobody in without its link" with scenarios {
  play(() => {
    (stranger, since) = (anonymous(), checkpoint())
    signed_in("admin").send(Server.people.invite("Ann", "ann@example.com", :worker))
    code = mailed_code("ann", since)
    expect stranger.send(Server.reset.set_password(each("", "{code}0"), "a-password")) fails _
    expect stranger.send(Server.account.sign_in("ann@example.com", each("", "a-password"))) fails _

    stranger.send(Server.reset.set_password(code, "a-password"))
    expect signed_in("ann").send(Server.account.me()).name == "Ann"
  })
}

test "every screen asks a stranger to sign in, and offers no way to join"
    with scenarios, test_tabs {
  play(() => {
    id = file_report(coordinator_with_list(), report_of([1]))
    tab = open_tab("/")
    for screen in [
      "overview",
      "what-if",
      "report",
      "reports",
      "reports/{id}",
      "obstacles",
      "people",
      "account",
    ] {
      tab.visit("/{screen}")
      expect tab.texts(css("button")) == ["Sign in"]
      expect not tab.received_text().contains("Pets")
    }
  })
}

test "someone changes their own name" with scenarios, test_tabs {
  play(() => {
    admin = signed_in("admin")
    tab = admin.open_tab("/account")
    tab.type("Your name", "Cy Okafor")
    tab.click("Change name")
    expect admin.send(Server.account.me()).name == "Cy Okafor"
  })
}
