import test_tabs { css, open_tab }
import server/scenarios { anonymous, checkpoint, wait }
import ./main { play }
import ./people
import ./reset
import ./helpers/accounts { joined, mailed_code, sign_in_by_form, signed_in }
import ./helpers/filing { file_report, report_of }
import ./helpers/networks { coordinator_with_list }

test "signing in takes the right password, which its owner can change" with scenarios, test_tabs {
  play(() => {
    (_, tab) = (joined("ann"), open_tab("/"))
    sign_in_by_form(tab, "ann", "a-wrong-one")
    expect tab.is_visible("Those details don't match an account.")
    sign_in_by_form(tab, "ann", "a-password")
    tab.visit("/account")
    tab.type("Current password", "a-password")
    tab.type("New password", "another-password")
    tab.click("Change password")
    expect tab.is_visible("Your password has been changed.")
  })
}

test "a stranger can't join, or get a code or a link by mail" with scenarios {
  play(() => {
    (stranger, since) = (anonymous(), checkpoint())
    codes: List<Text?> = [none, "123456"]
    for code in codes {
      expect stranger.send(
        Server.account.join("Eve", "eve@example.com", "a-password", code)
      ) fails e and e.message == "You need an invitation to join."
    }

    fields = `{"name":"Eve","email":"eve@example.com","password":"a-password"}`
    by_hand = stranger.post("/_calls/account/join", fields)
    expect by_hand.status() == 403
      and by_hand.text_at("message") == "You need an invitation to join."

    stranger.send(Server.reset.send_link("eve@example.com"))
    wait(1m)
    expect since.outgoing_calls("MAIL eve@example.com").is_empty()
    expect stranger.send(Server.account.sign_in("eve@example.com", "a-password")) fails _
    expect signed_in("admin").send(Server.people.list()).map(it => it.email)
      == ["admin@example.com"]
  })
}

test "an invitation lets nobody in without its link" with scenarios {
  play(() => {
    (stranger, since) = (anonymous(), checkpoint())
    signed_in("admin").send(Server.people.invite("Ann", "ann@example.com", :worker))
    code = mailed_code("ann", since)
    expect stranger.send(Server.reset.set_password(each("", "{code}0"), "a-password")) fails _
    expect stranger.send(Server.account.sign_in("ann@example.com", each("", "a-password"))) fails _

    stranger.send(Server.reset.set_password(code, "a-password"))
    expect signed_in("ann").send(Server.account.me()).name == "Ann"
  })
}

test "every screen asks a stranger to sign in, and offers no way to join"
    with scenarios, test_tabs {
  play(() => {
    id = file_report(coordinator_with_list(), report_of([1]))
    tab = open_tab("/")
    for screen in [
      "overview",
      "what-if",
      "report",
      "reports",
      "reports/{id}",
      "obstacles",
      "people",
      "account",
    ] {
      tab.visit("/{screen}")
      expect tab.texts(css("button")) == ["Sign in"]
      expect not tab.received_text().contains("Pets")
    }
  })
}

test "someone changes their own name" with scenarios, test_tabs {
  play(() => {
    admin = signed_in("admin")
    tab = admin.open_tab("/account")
    tab.type("Your name", "Cy Okafor")
    tab.click("Change name")
    expect admin.send(Server.account.me()).name == "Cy Okafor"
  })
}
