// Who may see and do what. Queries and mutations ask these functions, and don't test the user
// themselves. The exports that are only for fleet managers take `Staff`, which tests that.
import calls
import server/backend { User }
import ../share/outing { Outing }
import ./roles
import ./state { State }

pub fn is_manager(user: User) -> Bool { roles.with_rank(user.role) is :manager }

// ## Outings

// Everyone who is signed in may see every outing.
pub fn outing(db: State, id: Str) -> Outing {
  db.outings.get(id) else fail calls.not_found("There's no such outing.")
}

// Returns the outing if it can still be changed.
pub fn open_outing(db: State, id: Str) -> Outing {
  saved = outing(db, id)
  match saved.status {
    :open => saved
    :closed(_) =>
      fail calls.forbidden("This outing has been closed, so its days and shares are fixed.")
    :canceled => fail calls.forbidden("This outing has been canceled.")
  }
}
