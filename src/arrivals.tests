// How scenes get their users: by joining, by an invitation or by signing in.
// `Server.FILE.NAME(…)` makes the call that the page would. A client's `send` sends it and returns
// the result, or fails as it would on the page. `post_call` returns the whole reply.
import smtp
import test_tabs { BrowserTab }
import server/scenarios {
  Call, Checkpoint, TestClient, anonymous, as_user, becomes_true, checkpoint, last_as_reply,
}
import ../share/joining { anyone_may_join }
import ./account
import ./people
import ./reset
import ./roles { Role }

pub fn address_of(name: Str) -> Text { "{name}@example.com" }

// Returns the code in the newest mail to this address. The mail starts with the code, or with a
// link that ends in it.
pub fn mailed_code(email: Str, since: Checkpoint) -> Text {
  typed = smtp.Address.parse_international(email.trim().lower_ascii()) else panic("an address")
  to_them: Text = "MAIL {typed.with_ascii_domain().as_str()}"
  expect becomes_true(20s, () => not since.outgoing_calls(to_them).is_empty())
  line = copy last_as_reply(since.outgoing_calls(to_them)).body.lines()[0]
  Text(line.cut('#').1 else line)
}

// Takes the first step of joining, and returns the call that's the second.
pub fn asks_to_join(name: Str, email: Str) -> Call {
  since = checkpoint()
  _ = anonymous().post_call(Server.account.join(name, email, "a-password", none))
  anonymous().new_call(Server.account.join(name, email, "a-password", mailed_code(email, since)))
}

// Someone whose address isn't made from their name.
pub fn joined_as(name: Str, email: Str) -> TestClient {
  as_user(email).with_login(asks_to_join(name, email).send())
}

// The client has the person's own name, without which access.tests gets to try fewer routes.
pub fn joined(name: Str) -> TestClient {
  if not anyone_may_join { return invited(name).0 }
  as_user(name).with_login(asks_to_join(name, address_of(name)).send())
}

// The settings in `play` add an admin, who is `signed_in("admin")`.
pub fn signed_in(name: Str) -> TestClient {
  signing_in = Server.account.sign_in(address_of(name), "a-password")
  as_user(name).with_login(anonymous().post_call(signing_in))
}

// Returns someone whom the admin has invited, and their account's id.
pub fn invited(name: Str, role: Role = :member) -> (TestClient, Text) {
  (admin, email, since) = (signed_in("admin"), address_of(name), checkpoint())
  admin.send(Server.people.invite(name, email, role))
  anonymous().send(Server.reset.set_password(mailed_code(email, since), "a-password"))
  (signed_in(name), account_id(admin, name))
}

pub fn account_id(staff: TestClient, name: Str) -> Text {
  everyone = staff.send(Server.people.list())
  copy (everyone.first_where(it => it.email == address_of(name)) else panic("not listed")).id
}

// ## By the page's forms

pub fn join_by_form(tab: BrowserTab, name: Str) {
  if not anyone_may_join {
    _ = invited(name)
    return sign_in_by_form(tab, name, "a-password")
  }

  tab.click("Create an account")
  tab.type("Email", address_of(name))
  tab.type("Name", name)
  tab.type("Password", "a-password")
  since = checkpoint()
  tab.click("Join")
  tab.type("Code", mailed_code(address_of(name), since))
  tab.click("Join")
}

pub fn sign_in_by_form(tab: BrowserTab, name: Str, password: Str) {
  tab.type("Email", address_of(name))
  tab.type("Password", password)
  tab.click("Sign in")
}
