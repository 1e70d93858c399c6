// The people in a scene: how they get an account, and the mail that they're sent.
import calls { ExportCall, Seen }
import test_tabs { BrowserTab }
import server/scenarios {
  Checkpoint, Reply, TestClient, anonymous, as_user, becomes_true, checkpoint, last_as_reply, wait,
}
import ./account
import ./people { Position }
import ./reset
import ./roles { Role }

// The settings in `play` add a manager, who is `signed_in("manager")`.
pub fn signed_in(name: Str) -> TestClient {
  signing_in = Server.account.sign_in("{name}@example.com", "a-password")
  as_user(name).with_login(anonymous().post_call(signing_in))
}

pub fn sign_in_by_form(tab: BrowserTab, name: Str, password: Str) {
  tab.type("Email", "{name}@example.com")
  tab.type("Password", password)
  tab.click("Sign in")
}

// `Server.FILE.NAME(…)` makes the call that the page would. A client's `send` sends it and returns
// the result, or fails as it would on the page. `post_call` returns the whole reply.
pub fn joined(name: Str) -> TestClient {
  since = checkpoint()
  _ = post_join(name, none)
  as_user(name).with_login(post_join(name, mailed_code(name, since)))
}

pub fn post_join(name: Str, code: Text?) -> Reply {
  anonymous().post_call(Server.account.join(name, "{name}@example.com", "a-password", code))
}

// Returns the code in the invitation's link.
pub fn invite(sender: TestClient, name: Str, role: Role, carrier_id: Text? = none) -> Text {
  (email, since) = ("{name.lower_ascii()}@example.com", checkpoint())
  sender.send(Server.people.invite(name, email, Position { role, carrier_id }))
  mailed_code(name, since)
}

// Tries to accept an invitation.
pub fn link_works(code: Str) -> Bool {
  anonymous().post_call(Server.reset.set_password(code, "a-password")).status() == 200
}

// Returns someone who has accepted the manager's invitation, and their account's id.
pub fn invited(name: Str, role: Role = :newcomer, carrier_id: Text? = none) -> (TestClient, Text) {
  manager = signed_in("manager")
  anonymous().send(Server.reset.set_password(invite(manager, name, role, carrier_id), "a-password"))
  (signed_in(name), id_of(manager, name))
}

// The call that gives someone another role.
pub fn moving(id: Str, from: Role, to: Role) -> ExportCall<List<Text>> {
  Server.people.set_position(id, Seen.of(Position { role: from }), Position { role: to })
}

pub fn id_of(staff: TestClient, name: Str) -> Text {
  everyone = staff.send(Server.people.list())
  copy (everyone.first_where(it => it.email == "{name}@example.com") else panic("not listed")).id
}

// ## Mail

// Returns the code in the newest mail to them, which starts with that or with a link that ends in
// it.
pub fn mailed_code(name: Str, since: Checkpoint) -> Text {
  to_them: Text = "MAIL {name.lower_ascii()}@example.com"
  expect becomes_true(20s, () => not since.outgoing_calls(to_them).is_empty())
  line = copy last_as_reply(since.outgoing_calls(to_them)).body.lines()[0]
  Text(line.cut('#').1 else line)
}

pub data Letter { to: Text, subject: Text, lines: List<Text> }

// Returns the mail, by who it's to. A try can first wait ten minutes for a stalled relay, and the
// next can come ten minutes after that.
pub fn mail_since(since: Checkpoint) -> List<Letter> {
  wait(25m)
  letters = since.outgoing_calls("MAIL").map(call => Letter {
    to: call.header("to").replace("@example.com", ""),
    subject: call.header("subject"),
    lines: call.body.lines().map(line => Text(line)),
  })

  letters.sorted_by(letter => copy letter.to)
}
