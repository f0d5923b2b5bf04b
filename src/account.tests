import test_tabs { BrowserTab, open_tab }
import server/scenarios {
  Checkpoint, Reply, TestClient, anonymous, as_user, becomes_true, checkpoint, last_as_reply,
}
import ./main { play }
import ./helpers/accounts { invited, sign_in_by_form, signed_in }
import ./helpers/outbox { mail_since, mailed_code }

pub fn joined(name: Str) -> TestClient {
  if not anyone_may_join { return invited(name).0 }
  since = checkpoint()
  _ = post_join(name, none)
  as_user(name).with_login(post_join(name, mailed_code(name, since)))
}

fn post_join(name: Str, code: Text?) -> Reply {
  anonymous().post_call(Server.account.join(name, "{name}@example.com", "a-password", code))
}

pub fn join_by_form(tab: BrowserTab, name: Str) {
  if not anyone_may_join {
    _ = invited(name)
    return sign_in_by_form(tab, name, "a-password")
  }

  tab.click("Create an account")
  tab.type("Email", "{name}@example.com")
  tab.type("Name", name)
  tab.type("Password", "a-password")
  since = checkpoint()
  tab.click("Join")
  tab.type("Code", mailed_code(name, since))
  tab.click("Join")
}

test "signing in takes the right password, which its owner can change" with scenarios, test_tabs {
  play(() => {
    (_, tab) = (joined("ann"), open_tab("/"))
    sign_in_by_form(tab, "ann", "a-wrong-one")
    expect tab.is_visible("Those details don't match an account.")
    sign_in_by_form(tab, "ann", "a-password")
    tab.visit("/account")
    tab.type("Current password", "a-password")
    tab.type("New password", "another-password")
    tab.click("Change password")
    expect tab.is_visible("Your password has been changed.")
  })
}

test "a visitor who asks to join is refused, and gets no mail and no account" with scenarios {
  play(() => {
    (since, code) = (checkpoint(), each(none, some(Text("123456"))))
    reply = anonymous().post_call(Server.account.join("zed", "zed@example.com", "a-password", code))
    expect reply.status() == 403 and reply.contains("You need an invitation to join.")
    expect mail_since(since).is_empty()
    expect anonymous().send(Server.account.sign_in("zed@example.com", "a-password")) fails _
  })
}

test "the first director gives their own name" with scenarios, test_tabs {
  play(() => {
    tab = signed_in("director").open_tab("/account")
    tab.type("Your name", "Dee")
    tab.click("Change name")
    tab.visit("/")
    expect tab.is_visible("Welcome, Dee")
  })
}
