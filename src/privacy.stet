// Proves that changing an allowance makes no difference to what three queries and the spreadsheet
// give an outsider, or to how they refuse. Nothing calls this code. access.tests covers `overruns`
// and the mutations.
import time { Year }
import server/backend { Now, User }
import server/private_rows { Private }
import ../share/ledger { Allowance }
import ./allowances
import ./bookings
import ./charges_sheet
import ./roles { Role }
import ./state { State }

// A new allowance for one district and year.
pub data Secret { district_id: Text, year: Int, allowance: Allowance }

type Outcome<T, E> = replied(T) | refused(E)

fn outcome<T, E>(ask: fn() -> T fails E) -> Outcome<T, E> {
  :replied(ask() catch refusal { return :refused(refusal) })
}

// This doesn't call access.stet, or a slip there would change the rule along with the code.
fn may_know(db: State, user: User, secret: Secret) -> Bool {
  user.role >= Role.manager.rank() or db.engineers.get(user.id) == secret.district_id
}

fn change(edit db: State, secret: Secret) {
  db.allowances.put(
    (secret.district_id, secret.year),
    Private(secret.district_id, secret.allowance),
  )
}

pub fn standing_keeps_secret(
  edit db: State,
  user: User,
  secret: Secret,
  now: Now,
  district_id: Text,
  year: Year?,
) -> ProofOnly<Bool> fails nothing {
  claim result

  if may_know(db, user, secret) { return proof_only(true) }
  before = outcome(() => allowances.standing(user, db, now, district_id, year))
  change(edit db, secret)
  after = outcome(() => allowances.standing(user, db, now, district_id, year))
  proof_only(identical(before, after))
}

pub fn standings_keep_secret(
  edit db: State,
  user: User,
  secret: Secret,
  now: Now,
  year: Year?,
) -> ProofOnly<Bool> fails nothing {
  claim result

  if may_know(db, user, secret) { return proof_only(true) }
  before = outcome(() => allowances.standings(user, db, now, year))
  change(edit db, secret)
  after = outcome(() => allowances.standings(user, db, now, year))
  proof_only(identical(before, after))
}

pub fn desk_keeps_secret(
  edit db: State,
  user: User,
  secret: Secret,
  now: Now,
  id: Text,
  district_id: Text,
) -> ProofOnly<Bool> fails nothing {
  claim result

  if may_know(db, user, secret) { return proof_only(true) }
  before = outcome(() => bookings.desk(user, db, now, id, district_id))
  change(edit db, secret)
  after = outcome(() => bookings.desk(user, db, now, id, district_id))
  proof_only(identical(before, after))
}

pub fn sheet_keeps_secret(edit db: State, user: User, secret: Secret, year: Year) -> ProofOnly<Bool>
    fails nothing {
  claim result

  if may_know(db, user, secret) { return proof_only(true) }
  before = charges_sheet.sheet_for(db, user, year)
  change(edit db, secret)
  after = charges_sheet.sheet_for(db, user, year)
  proof_only(before == after)
}
