// Who may see and do what. Queries and mutations ask these functions, and don't test the user
// themselves. The exports that are only for fleet managers take `Staff`, which tests that.
import calls
import time { Date }
import server/backend { User }
import server/private_rows
import ../share/amendment { Amendment }
import ../share/ledger { Allowance }
import ../share/outing { Outing, Status }
import ./exact
import ./roles { Role }
import ./state { State }

const max_daily_changes = 100
const not_own = "You can only change your own district's days."

pub fn is_manager(user: User) -> Bool { roles.with_rank(user.role) is :manager }

// ## Districts

pub fn works_for(db: State, user_id: Str, district_id: Str) -> Bool {
  db.engineers.get(user_id) == district_id
}

pub fn acts_for(db: State, user: User, district_id: Str) -> Bool {
  is_manager(user) or works_for(db, user.id, district_id)
}

// Apart from the rules, this is the only code that can look inside a saved allowance.
pub fn allowance(db: State, user: User, district_id: Str, year: Int) -> Allowance {
  claim succeeds == (user.role >= Role.manager.rank() or db.engineers.row(user.id) == district_id)
  claim if succeeds { 2 * result == exact.allowed(db, district_id, year) }

  if not acts_for(db, user, district_id) {
    fail calls.forbidden("Only a district's own engineers can see its allowance.")
  }

  stored = db.allowances.get((district_id, year)) else return 0
  stored.read(private_rows.read_as(district_id)) else panic("it's saved under its owner's id")
}

// ## Outings

// Everyone who is signed in may see every outing.
pub fn outing(db: State, id: Str) -> Outing {
  db.outings.get(id) else fail calls.not_found("There's no such outing.")
}

table status_refusal(status: Status) -> Str? {
  :open      => none
  :closed(_) => "This outing has been closed, so its plan and shares are fixed, and nobody can join or withdraw."
  :canceled  => "This outing has been canceled."
}

// Returns the outing if its plan can still be changed.
pub fn open_outing(db: State, id: Str) -> Outing {
  saved = outing(db, id)
  if status_refusal(saved.status) is some(reason) { fail calls.forbidden(reason) }
  saved
}

pub fn outing_to_cancel(db: State, id: Str) -> Outing {
  saved = outing(db, id)
  if saved.status is :closed(_) { saved } else { open_outing(db, id) }
}

// Returns why `user` may not change a district's days in this outing, or none if they may. The page
// is told this too, so it offers only what the server would allow.
pub fn booking_refusal(
  db: State,
  user: User,
  now: Moment,
  saved: Outing,
  district_id: Str,
) -> Text? {
  // The rules would all hold if everyone were refused, so this says exactly who isn't.
  claim (result is none)
    == (saved.status is :open
      and db.districts.row(district_id) is not none
      and (user.role >= Role.manager.rank()
        or (db.engineers.row(user.id) == district_id and db.today(now) < saved.plan.leaves)))

  if status_refusal(saved.status) is some(reason) { return reason }
  if not db.districts.has(district_id) { return "There's no such district." }
  if not acts_for(db, user, district_id) { return not_own }
  if not is_manager(user) and db.today(now) >= saved.plan.leaves {
    return "The truck has left, so only the fleet manager can change these days."
  }

  none
}

pub fn outing_to_book(db: State, user: User, now: Moment, id: Str, district_id: Str) -> Outing {
  saved = outing(db, id)
  if booking_refusal(db, user, now, saved, district_id) is some(reason) {
    fail calls.forbidden(reason)
  }

  saved
}

// Returns why `user` may not make this amendment for a district, or none if they may.
pub fn amendment_refusal(
  db: State,
  user: User,
  now: Moment,
  saved: Outing,
  district_id: Str,
  amendment: Amendment,
) -> Text? {
  claim (result is none)
    == (saved.status is :closed(_)
      and (user.role >= Role.manager.rank()
        or (db.engineers.row(user.id) == district_id
          and amendment is :made_up(day)
          and db.today(now) <= day)))

  if saved.status is not :closed(_) {
    return status_refusal(saved.status) else "This outing hasn't been closed."
  }

  if is_manager(user) { return none }
  if not works_for(db, user.id, district_id) { return not_own }
  :made_up(day) = amendment else return "Only the fleet manager can do that in a closed outing."
  if day < db.today(now) {
    return "That day has passed, so only the fleet manager can give it."
  }

  none
}

pub fn make_up_days(
  db: State,
  user: User,
  now: Moment,
  saved: Outing,
  district_id: Str,
) -> List<Date> {
  if saved.status is not :closed(_) { return [] }
  saved.free_days()
    .filter(day => amendment_refusal(db, user, now, saved, district_id, :made_up(day)) is none)
}

pub fn outing_to_amend(
  db: State,
  user: User,
  now: Moment,
  id: Str,
  district_id: Str,
  amendment: Amendment,
) -> Outing {
  saved = outing(db, id)
  if amendment_refusal(db, user, now, saved, district_id, amendment) is some(reason) {
    fail calls.forbidden(reason)
  }

  saved
}

// Call this once it's known that a save changes something, since one that doesn't is always free.
pub fn check_daily_limit(db: State, user: User, now: Moment) {
  claim succeeds == (user.role >= Role.manager.rank() or db.changes_today(user.id, now) < 100)

  if not is_manager(user) and db.changes_today(user.id, now) >= max_daily_changes {
    fail calls.forbidden(
      "You've made {max_daily_changes} changes today, which is the limit. Try again tomorrow, or ask the fleet manager."
    )
  }
}
