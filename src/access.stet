// Who may see and do what. Queries and mutations ask these functions, and don't test the user
// themselves. The exports that are only for fleet managers take `Staff`, which tests that.
import calls
import server/backend { User }
import server/private_rows
import ../share/ledger { Allowance }
import ../share/outing { Outing }
import ./roles { Role }
import ./state { State }

pub fn is_manager(user: User) -> Bool { roles.with_rank(user.role) is :manager }

// ## Districts

pub fn acts_for(db: State, user: User, district_id: Str) -> Bool {
  is_manager(user) or db.engineers.get(user.id) == district_id
}

// Apart from the rules, this is the only code that can look inside a saved allowance.
pub fn allowance(db: State, user: User, district_id: Str, year: Int) -> Allowance {
  claim succeeds == (user.role >= Role.manager.rank() or db.engineers.row(user.id) == district_id)

  if not acts_for(db, user, district_id) {
    fail calls.forbidden("Only a district's own engineers can see its allowance.")
  }

  stored = db.allowances.get((district_id, year)) else return 0
  stored.read(private_rows.read_as(district_id)) else panic("it's saved under its owner's id")
}

// ## Outings

// Everyone who is signed in may see every outing.
pub fn outing(db: State, id: Str) -> Outing {
  db.outings.get(id) else fail calls.not_found("There's no such outing.")
}

// Returns the outing if it can still be changed.
pub fn open_outing(db: State, id: Str) -> Outing {
  saved = outing(db, id)
  match saved.status {
    :open => saved
    :closed(_) =>
      fail calls.forbidden("This outing has been closed, so its days and shares are fixed.")
    :canceled => fail calls.forbidden("This outing has been canceled.")
  }
}
