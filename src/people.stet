// What fleet managers do to other people's accounts. They can demote or disable each other, but
// nobody can change their own, so a manager is always left.
//
// Nothing here sets a password or an address, since whoever can do that can sign in as anyone, and
// read what's private to them. People choose their own passwords, by a link that's mailed to them.
import calls { Edit }
import server/backend { After, Staff, Tx }
import server/members
import server/password_reset
import ./account { UserName }
import ./account_mail
import ./districts { District }
import ./roles
import ./roles { Role }
import ./state { database, State }

// The first manager has nobody to invite them, so they come from the settings. Each new ADMIN_EMAIL
// adds another, which is the way back in if no manager can sign in.
pub fn add_first_manager() {
  members.add_admin_from_env_with(
    "ADMIN_EMAIL",
    "ADMIN_PASSWORD",
    database,
    Role.manager.rank(),
    (draft, manager) => { draft.state.names.insert(manager.id, "Fleet manager") },
  )
}

pub type Job = engineer(Text) | manager  // An engineer's has the id of their district.

pub data Person {
  key id: Text,
  name: UserName,
  email: Text,
  role: Role,
  district: District?,
  is_invited: Bool,
  is_disabled: Bool,
  may_change: Bool,
}

export query list(staff: Staff) -> List<Person> {
  db = database.state()
  database.members().list().items.map(member => Person {
    id: member.id,
    name: db.names.get(member.id) else "Unnamed",
    email: member.name,
    role: roles.with_rank(member.role),
    district: districts.of_engineer(db, member.id),
    is_invited: member.invited,
    is_disabled: member.disabled,
    may_change: member.id != staff.id,
  })
}

// Adds a member, and mails them a link. Until they've used it, inviting them again sends a new one.
// Checking the mail settings needs a port, which a transaction can't use. So this returns `After`,
// and Invitation's `save` is the transaction.
export mutation invite(_: Staff, name: UserName, email: Text, job: Job) -> After<Invitation, ()> {
  account_mail.check_can_send()
  After(Invitation { name, email, job })
}

data Invitation { name: UserName, email: Text, job: Job }

Invitation is backend.Change {
  fn save(self, staff: Staff, edit db: State, edit tx: Tx) {
    member = password_reset.invite(edit tx, @email, members.as_staff(staff), database)
    give_job(staff, edit db, edit tx, member.id, @job)
    db.names.put(member.id, @name)
    db.inviters.put(member.id, staff.id)
  }
}

// Engineers can't rename themselves, since an outing's history goes by these names.
export mutation rename(_: Staff, edit db: State, id: Text, change: Edit<UserName>) -> UserName {
  name = change.over(db.names.get(id) else fail calls.not_found("There's no such person."))
  db.names.put(id, name)
  name
}

// Someone whose invitation has been withdrawn along with its sender's powers.
pub data Uninvited { name: Text, key email: Text }

export mutation set_job(
  staff: Staff,
  edit db: State,
  edit tx: Tx,
  id: Text,
  job: Job,
) -> List<Uninvited> {
  give_job(staff, edit db, edit tx, id, job)
  if job is :manager { [] } else { withdraw_sent_by(staff, edit db, edit tx, id) }
}

fn give_job(staff: Staff, edit db: State, edit tx: Tx, id: Str, job: Job) {
  role = if job is :manager { Role.manager } else { Role.engineer }
  members.set_role(edit tx, id, role.rank(), members.as_staff(staff), database)
  match job {
    :engineer(district_id) => db.engineers.put(id, districts.get(db, district_id).id)
    :manager => db.engineers.remove(id)
  }
}

// Removes someone who hasn't accepted, which ends their link and frees their address.
export mutation withdraw(staff: Staff, edit db: State, edit tx: Tx, id: Text) {
  withdraw_invitation(staff, edit db, edit tx, id)
}

fn withdraw_invitation(staff: Staff, edit db: State, edit tx: Tx, id: Str) {
  members.withdraw_invitation(edit tx, id, members.as_staff(staff), database)
  db.names.remove(id)
  db.engineers.remove(id)
  db.inviters.remove(id)
}

fn withdraw_sent_by(staff: Staff, edit db: State, edit tx: Tx, sender_id: Str) -> List<Uninvited> {
  var withdrawn = List<Uninvited>()
  for (id, inviter_id) in db.inviters.all().to_list() {
    if inviter_id != sender_id { continue }
    member = tx.members.get(id) else panic("its row goes when they do")
    withdrawn.push(Uninvited { name: account.name_of(db, id), email: member.name })
    withdraw_invitation(staff, edit db, edit tx, id)
  }

  withdrawn
}

// For someone who has left. They're signed out and can't sign in, and their rows stay.
export mutation set_disabled(
  staff: Staff,
  edit db: State,
  edit tx: Tx,
  id: Text,
  is_disabled: Bool,
) -> List<Uninvited> {
  if is_disabled {
    members.disable(edit tx, id, members.as_staff(staff), database)
    withdraw_sent_by(staff, edit db, edit tx, id)
  } else {
    members.enable(edit tx, id, members.as_staff(staff), database)
    []
  }
}
