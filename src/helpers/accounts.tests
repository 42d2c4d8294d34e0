// The people in a scene. Everyone's address is their name at example.com.
import test_tabs { BrowserTab }
import server/scenarios {
  Checkpoint, TestClient, anonymous, as_user, becomes_true, checkpoint, last_as_reply,
}
import ../../share/board { LanguageId }
import ../account { UserName }
import ../leads
import ../people
import ../reset
import ../roles { Role }

pub fn address_of(name: Str) -> Text { "{name.lower_ascii()}@example.com" }

// The settings in `play` add an admin, who is `signed_in("admin")`.
pub fn signed_in(name: Str) -> TestClient {
  signing_in = Server.account.sign_in("{name}@example.com", "a-password")
  as_user(name).with_login(anonymous().post_call(signing_in))
}

pub fn sign_in_by_form(tab: BrowserTab, name: Str, password: Str) {
  tab.type("Email", "{name}@example.com")
  tab.type("Password", password)
  tab.click("Sign in")
}

// Returns the code at the end of the link that the newest mail to them starts with.
pub fn mailed_code(name: Str, since: Checkpoint) -> Text {
  to_them: Text = "MAIL {address_of(name)}"
  expect becomes_true(20s, () => not since.outgoing_calls(to_them).is_empty())
  line = copy last_as_reply(since.outgoing_calls(to_them)).body.lines()[0]
  Text(line.cut('#').1 else panic("the mail starts with a link"))
}

pub fn id_of(staff: TestClient, name: Str) -> Text {
  everyone = staff.send(Server.people.list())
  copy (everyone.first_where(it => it.email == address_of(name)) else panic("not listed")).id
}

// Returns the code in the link that they're mailed. `mailbox` is what comes before the @.
pub fn send_invitation(
  staff: TestClient,
  name: UserName,
  mailbox: Str,
  role: Role = :member,
) -> Text {
  since = checkpoint()
  staff.send(Server.people.invite(name, address_of(mailbox), role))
  mailed_code(mailbox, since)
}

// Accepts the invitation, if it still can be.
pub fn link_works(code: Str) -> Bool {
  anonymous().post_call(Server.reset.set_password(code, "a-password")).status() == 200
}

// Someone whom the admin has invited, and who has accepted and signed in.
pub fn new_member(name: UserName, role: Role = :member) -> TestClient {
  expect link_works(send_invitation(signed_in("admin"), name, name, role))
  signed_in(name)
}

pub fn new_lead(name: UserName, language_id: LanguageId) -> TestClient {
  lead = new_member(name)
  appoint(signed_in("admin"), language_id, name)
  lead
}

pub fn appoint(manager: TestClient, language_id: LanguageId, name: Str) {
  manager.send(Server.leads.appoint(language_id, id_of(manager, name)))
}
