// Each district's yearly allowance, and what has been charged to it.
import calls { Edit }
import time { Year }
import server/backend { Now, Staff, Tx, User }
import server/private_rows { Private }
import ../share/half_days
import ../share/ledger { Allowance, Balance }
import ../share/outing { Outing }
import ./access
import ./districts { District }
import ./exact
import ./notices
import ./roles { Role }
import ./state { State }

pub data Standing { district: District, year: Year, allowance: Allowance, balance: Balance }

// This is refused unless the user may see the district's allowance.
pub fn standing_of(db: State, user: User, district_id: Str, year: Year) -> Standing {
  claim succeeds == may_ask(db, user, district_id)
  claim if succeeds {
    Int(result.balance.allowance) == exact.allowed(db, district_id, year)
  }

  claim if succeeds {
    Int(result.balance.fixed) == exact.fixed(db, district_id, year)
  }

  claim if succeeds {
    Int(result.balance.fixed) + Int(result.balance.reserved) == exact.charged(db, district_id, year)
  }

  claim if succeeds {
    Int(result.balance.saved) == exact.saved(db, district_id, year)
  }

  allowance = access.allowance(db, user, district_id, year)
  outings = db.outings_in(year).map(((_, outing)) => outing)
  proof exact.year_has_all_charges(db, district_id, year)
  prove outings.sum(it => it.exact_cost(district_id)) == exact.charged(db, district_id, year)
  prove outings.sum(it => if it.status is :closed(_) { it.exact_cost(district_id) } else { 0 })
    == exact.fixed(db, district_id, year)
  Standing {
    district: districts.get(db, district_id),
    year,
    allowance,
    balance: ledger.balance(district_id, allowance, outings),
  }
}

pub spec fn may_ask(db: State, user: User, district_id: Str) -> Bool {
  db.districts.row(district_id) is not none
    and (user.role >= Role.manager.rank() or db.engineers.row(user.id) == district_id)
}

// It has the district's allowance for the year, and all of its charges.
pub spec fn is_exact(balance: Balance, db: State, district_id: Str, year: Int) -> Bool {
  Int(balance.allowance) == exact.allowed(db, district_id, year)
    and Int(balance.fixed) + Int(balance.reserved) == exact.charged(db, district_id, year)
}

// With no year, it's for this one.
export query standing(user: User, db: State, now: Now, district_id: Text, year: Year?) -> Standing {
  standing_of(db, user, district_id, year else db.today(now).year)
}

// Gives every district to a manager, and only their own to an engineer.
pub fn standings_for(db: State, user: User, year: Year) -> List<Standing> {
  claim if succeeds {
    every standing in result {
      may_ask(db, user, standing.district.id)
        and 2 * standing.allowance == exact.allowed(db, standing.district.id, year)
        and is_exact(standing.balance, db, standing.district.id, year)
    }
  }

  claim if succeeds {
    every id: Text {
      if may_ask(db, user, id) { result.any(standing => standing.district.id == id) }
    }
  }

  if access.is_manager(user) {
    return db.districts.all().keys().map(id => standing_of(db, user, id, year))
  }

  own = db.engineers.get(user.id) else return []
  [standing_of(db, user, own, year)]
}

// With no year, it's for this one.
export query standings(user: User, db: State, now: Now, year: Year?) -> List<Standing> {
  standings_for(db, user, year else db.today(now).year)
}

// Only an open outing can take a district over its allowance, so no other year needs a look.
export query overruns(user: User, db: State) -> List<Standing> {
  years = Set.of(db.outings.all_by(it => it.open_from).map(row => row.value().plan.year()))
  var found = List<Standing>()
  for year in years {
    found.append(standings_for(db, user, year).filter(it => it.balance.left() < 0))
  }

  found
}

export mutation set(
  staff: Staff,
  edit db: State,
  edit tx: Tx,
  district_id: Text,
  year: Year,
  change: Edit<Allowance>,
) -> Allowance {
  claim if succeeds { exact.allowed(db, district_id, year) == 2 * result }
  claim if succeeds { exact.fixed(db, district_id, year) <= 2 * result }

  Standing { district, allowance: saved, balance, .. } =
    standing_of(db, User.of_staff(staff), district_id, year)
  allowance = change.over(saved)
  if half_days.of_days(allowance) < balance.fixed {
    fail calls.invalid(
      "Closed outings have already charged {district.name} {balance.fixed.with_unit()} in {year}."
    )
  }

  db.allowances.put((district_id, year), Private(district_id, allowance))
  new_balance = Balance { ..balance, allowance: half_days.of_days(allowance) }
  if allowance < saved and new_balance.left() < 0 {
    notices.queue_cut(db, edit tx, district, year, new_balance)
  }

  allowance
}

// Refuses a change to an outing that would raise the district's charges past its allowance.
pub fn check_allowance(db: State, user: User, district_id: Str, was: Outing, now: Outing) {
  spec year = was.plan.year()
  spec increase = now.exact_cost(district_id) - was.exact_cost(district_id)
  spec fits = increase <= 0
    or exact.charged(db, district_id, year) + increase <= exact.allowed(db, district_id, year)

  // The limit would hold if everything were refused, so this also says that what fits is accepted.
  claim succeeds == (may_ask(db, user, district_id) and fits)

  standing = standing_of(db, user, district_id, was.plan.year())
  rise = now.cost_to(district_id) - was.cost_to(district_id)
  if rise > 0 and rise > standing.balance.left() {
    excess = rise - standing.balance.left()
    that = if was.status is :open { "With its share of the travel, that" } else { "That" }
    fail calls.invalid(
      "{that} would put {standing.district.name} {excess.with_unit()} over its allowance for {was.plan.year()}."
    )
  }
}
