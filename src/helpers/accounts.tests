// The people in a scene. Each one's address is their name at example.com.
//
// `Server.FILE.NAME(…)` makes the call that the page would. A client's `send` sends it and returns
// the result, or fails as it would on the page. `post_call` returns the whole reply.
import test_tabs { BrowserTab }
import server/scenarios {
  Checkpoint, Reply, TestClient, anonymous, as_user, becomes_true, checkpoint, last_as_reply, wait,
}
import ../account
import ../people
import ../reset
import ../roles { Role }

// The settings in `play` add her account.
pub fn photographer() -> TestClient { signed_in("mara") }

pub fn signed_in(name: Str) -> TestClient {
  signing_in = Server.account.sign_in("{name}@example.com", "a-password")
  as_user(name).with_login(anonymous().post_call(signing_in))
}

pub fn sign_in_by_form(tab: BrowserTab, name: Str, password: Str) {
  tab.type("Email", "{name}@example.com")
  tab.type("Password", password)
  tab.click("Sign in")
}

pub fn id_of(staff: TestClient, name: Str) -> Text {
  everyone = staff.send(Server.people.list())
  copy (everyone.first_where(it => it.email == "{name}@example.com") else panic("not listed")).id
}

// ## Joining

// Returns a client who has joined by themselves, and whom the photographer has approved.
pub fn joined(name: Str) -> TestClient {
  (client, since) = (stranger(name), checkpoint())
  approve_by_name(photographer(), name)

  // So that the scene doesn't take this mail for one of its own.
  expect becomes_true(20s, () => not since.outgoing_calls("MAIL {name}@example.com").is_empty())
  client
}

// Returns someone who has only just joined.
pub fn stranger(name: Str) -> TestClient {
  since = checkpoint()
  _ = post_join(name, none)
  as_user(name).with_login(post_join(name, mailed_code(name, since)))
}

pub fn join_with_address(name: Str, email: Str) {
  since = checkpoint()
  anonymous().send(Server.account.join(name, email, "a-password", none))
  anonymous().send(Server.account.join(name, email, "a-password", code_mailed_to(email, since)))
}

pub fn post_join(name: Str, code: Text?) -> Reply {
  anonymous().post_call(Server.account.join(name, "{name}@example.com", "a-password", code))
}

pub fn approve_by_name(staff: TestClient, name: Str) {
  staff.send(Server.people.approve(id_of(staff, name)))
}

// ## Invitations

// Returns someone who has accepted the photographer's invitation, and their account's id.
pub fn invited(name: Str, role: Role = :client) -> (TestClient, Text) {
  mara = photographer()
  (accepted(name, invite_by_name(mara, name, role)), id_of(mara, name))
}

// Returns the invitation's code, for `accepted`.
pub fn invite_by_name(staff: TestClient, name: Str, role: Role) -> Text {
  since = checkpoint()
  staff.send(Server.people.invite(name, "{name}@example.com", role))
  mailed_code(name, since)
}

pub fn accepted(name: Str, code: Str) -> TestClient {
  anonymous().send(Server.reset.set_password(code, "a-password"))
  signed_in(name)
}

// ## Mail

// The lines of each mail that they've been sent, without the blank ones.
pub fn mail_to(name: Str, since: Checkpoint) -> List<List<Text>> {
  wait(20s)
  since.outgoing_calls("MAIL {name}@example.com").map(call => {
    last_as_reply([call]).body.lines().filter(line => not line.is_blank()).map(line => Text(line))
  })
}

// Returns the code in the newest mail to them, which starts with that or with a link that ends in
// it.
pub fn mailed_code(name: Str, since: Checkpoint) -> Text {
  code_mailed_to("{name.lower_ascii()}@example.com", since)
}

fn code_mailed_to(email: Str, since: Checkpoint) -> Text {
  to_them: Text = "MAIL {email}"
  expect becomes_true(20s, () => not since.outgoing_calls(to_them).is_empty())
  line = copy last_as_reply(since.outgoing_calls(to_them)).body.lines()[0]
  Text(line.cut('#').1 else line)
}
