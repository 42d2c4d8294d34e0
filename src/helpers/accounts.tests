// The people in a scene. Everyone's address is their name at example.com.
import test_tabs { BrowserTab }
import server/scenarios {
  Checkpoint, TestClient, anonymous, as_user, becomes_true, checkpoint, last_as_reply,
}
import ../../share/board { LanguageId }
import ../account { UserName }
import ../leads
import ../people
import ../reset
import ../roles { Role }

pub fn address_of(name: Str) -> Text { "{name.lower_ascii()}@example.com" }

// The settings in `play` add an admin, who is `signed_in("admin")`.
pub fn signed_in(name: Str) -> TestClient {
  signing_in = Server.account.sign_in("{name}@example.com", "a-password")
  as_user(name).with_login(anonymous().post_call(signing_in))
}

pub fn sign_in_by_form(tab: BrowserTab, name: Str, password: Str) {
  tab.type("Email", "{name}@example.com")
  tab.type("Password", password)
  tab.click("Sign in")
}

// Returns the code in the newest mail to them, which starts with that or with a link that ends in
// it.
pub fn mailed_code(name: Str, since: Checkpoint) -> Text {
  to_them: Text = "MAIL {name.lower_ascii()}@example.com"
  expect becomes_true(20s, () => not since.outgoing_calls(to_them).is_empty())
  line = copy last_as_reply(since.outgoing_calls(to_them)).body.lines()[0]
  Text(line.cut('#').1 else line)
}

pub fn id_of(staff: TestClient, name: Str) -> Text {
  everyone = staff.send(Server.people.list())
  copy (everyone.first_where(it => it.email == address_of(name)) else panic("not listed")).id
}

pub fn invite_as(staff: TestClient, name: UserName, mailbox: Str) {
  staff.send(Server.people.invite(name, address_of(mailbox), :member))
}

// Returns the code in the link.
pub fn send_invitation(staff: TestClient, name: UserName, mailbox: Str, role: Role) -> Text {
  since = checkpoint()
  staff.send(Server.people.invite(name, address_of(mailbox), role))
  mailed_code(mailbox, since)
}

pub fn link_works(code: Str) -> Bool {
  anonymous().post_call(Server.reset.set_password(code, "a-password")).status() == 200
}

// Returns someone whom the admin has invited, and their account's id.
pub fn invited(name: Str, role: Role = :member) -> (TestClient, Text) {
  (admin, since) = (signed_in("admin"), checkpoint())
  admin.send(Server.people.invite(name, address_of(name), role))
  anonymous().send(Server.reset.set_password(mailed_code(name, since), "a-password"))
  (signed_in(name), id_of(admin, name))
}

// Invites someone to lead a language.
pub fn new_lead(name: Str, language_id: LanguageId) -> TestClient {
  (lead, user_id) = invited(name)
  signed_in("admin").send(Server.leads.appoint(language_id, user_id))
  lead
}
