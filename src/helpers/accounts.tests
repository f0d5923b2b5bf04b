// Where scenes get their people from.
//
// `Server.FILE.NAME(…)` makes the call that the page would. A client's `send` sends it and returns
// the result, or fails as it would on the page. `post_call` returns the whole reply.
import test_tabs { BrowserTab }
import server/scenarios { TestClient, anonymous, as_user, checkpoint }
import ../account
import ../people
import ../reset
import ../roles { Role }
import ./outbox { mailed_code }

// The settings in `play` add a director, who is `signed_in("director")`.
pub fn signed_in(name: Str) -> TestClient {
  signing_in = Server.account.sign_in("{name}@example.com", "a-password")
  as_user(name).with_login(anonymous().post_call(signing_in))
}

pub fn sign_in_by_form(tab: BrowserTab, name: Str, password: Str) {
  tab.type("Email", "{name}@example.com")
  tab.type("Password", password)
  tab.click("Sign in")
}

// An account that hasn't been opened yet, and the code in its link.
pub data Invited { id: Text, code: Text }

pub fn invite(director: TestClient, name: Str, role: Role = :member) -> Invited {
  since = checkpoint()
  director.send(Server.people.invite(name, "{name}@example.com", role))
  Invited { code: mailed_code(name, since), id: id_of(director, name) }
}

// Returns someone who has joined by the director's invitation, and their account's id.
pub fn invited(name: Str, role: Role = :member) -> (TestClient, Text) {
  Invited { id, code } = invite(signed_in("director"), name, role)
  anonymous().send(Server.reset.set_password(code, "a-password"))
  (signed_in(name), id)
}

pub fn id_of(director: TestClient, name: Str) -> Text {
  everyone = director.send(Server.people.list())
  copy (everyone.first_where(it => it.email == "{name}@example.com") else panic("not listed")).id
}

pub fn link_works(code: Str) -> Bool {
  reply = anonymous().post_call(Server.reset.set_password(code, "a-password"))
  expect reply.status() == 200 or reply.contains("This link has been used or has expired.")
  reply.status() == 200
}
