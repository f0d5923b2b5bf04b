import test_tabs { open_tab }
import server/scenarios { anonymous, checkpoint }
import ./main { play }
import ./helpers/accounts { invited, sign_in_by_form, signed_in }
import ./helpers/outbox { mail_since }

test "signing in takes the right password, which its owner can change" with scenarios, test_tabs {
  play(() => {
    (_, tab) = (invited("ann"), open_tab("/"))
    sign_in_by_form(tab, "ann", "a-wrong-one")
    expect tab.is_visible("Those details don't match an account.")
    sign_in_by_form(tab, "ann", "a-password")
    tab.visit("/account")
    tab.type("Current password", "a-password")
    tab.type("New password", "another-password")
    tab.click("Change password")
    expect tab.is_visible("Your password has been changed.")
  })
}

test "a visitor who asks to join is refused, and gets no mail and no account" with scenarios {
  play(() => {
    signed_out = signed_in("director")
    expect signed_out.post("/_calls/sign_out", "").status() == 204
    (since, code) = (checkpoint(), each(none, some(Text("123456"))))
    for visitor in [anonymous(), signed_out] {
      reply = visitor.post_call(Server.account.join("zed", "zed@example.com", "a-password", code))
      expect reply.status() == 403 and reply.contains("You need an invitation to join.")
    }

    expect mail_since(since).is_empty()
    expect anonymous().send(Server.account.sign_in("zed@example.com", "a-password")) fails _
  })
}

test "the first director gives their own name" with scenarios, test_tabs {
  play(() => {
    tab = signed_in("director").open_tab("/account")
    tab.type("Your name", "Dee")
    tab.click("Change name")
    tab.visit("/")
    expect tab.is_visible("Welcome, Dee")
  })
}
