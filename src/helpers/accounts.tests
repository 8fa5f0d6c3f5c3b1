// The people in a scene. Each has the address NAME@example.com.
//
// `Server.FILE.NAME(…)` makes the call that the page would. A client's `send` sends it and returns
// the result, or fails as it would on the page. `post_call` returns the whole reply.
import server/scenarios { TestClient, anonymous, as_user, checkpoint }
import ../account
import ../districts
import ../people { Job }
import ../reset
import ./mailboxes { mailed_code }

// The settings in `play` add a fleet manager, who is `signed_in("manager")`.
pub fn signed_in(name: Str) -> TestClient {
  signing_in = Server.account.sign_in("{name}@example.com", "a-password")
  as_user(name).with_login(anonymous().post_call(signing_in))
}

// Returns someone who has accepted the manager's invitation, and their account's id.
pub fn invited(name: Str, job: Job) -> (TestClient, Text) {
  manager = signed_in("manager")
  expect accepts(send_invitation(manager, name, job))
  (signed_in(name), id_of(manager, name))
}

// Returns the code in their link.
pub fn send_invitation(sender: TestClient, name: Str, job: Job) -> Text {
  since = checkpoint()
  sender.send(Server.people.invite(name, "{name}@example.com", job))
  mailed_code(name, since)
}

// Chooses a password with that code, and says whether it worked.
pub fn accepts(code: Str) -> Bool {
  anonymous().post_call(Server.reset.set_password(code, "a-password")).status() < 300
}

// Returns the job of an engineer in a district that this adds.
pub fn in_new_district(name: Str) -> Job {
  :engineer(signed_in("manager").send(Server.districts.add(name)))
}

// Returns an engineer, in a new district that has their name.
pub fn lone_engineer(name: Str) -> TestClient { invited(name, in_new_district(name)).0 }

pub fn id_of(manager: TestClient, name: Str) -> Text {
  everyone = manager.send(Server.people.list())
  copy (everyone.first_where(it => it.email == "{name}@example.com") else panic("not listed")).id
}
