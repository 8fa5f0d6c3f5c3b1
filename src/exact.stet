// The terms in which the rules about all of the saved rows are proved. They use no index, and are
// never run.
import server/private_rows
import ../share/ledger
import ../share/outing { Outing }
import ../share/plan { Plan }
import ./state { State }

// ## The truck

// No outing but the one with this id has the truck on any of the plan's days.
pub spec fn is_truck_free(db: State, id: Str, plan: Plan) -> Bool {
  every other_id: Text {
    if db.outings.row(other_id) is some(other) {
      other_id == id
        or other.status is :canceled
        or other.plan.returns < plan.leaves
        or plan.returns < other.plan.leaves
    }
  }
}

pub spec fn has_no_clash(db: State) -> Bool {
  every id: Text {
    if db.outings.row(id) is some(outing) {
      outing.status is :canceled or is_truck_free(db, id, outing.plan)
    }
  }
}

// ## A district's year, in half days

// What open and closed outings cost it.
pub spec fn charged(db: State, district_id: Str, year: Int) -> Int {
  db.outings.entries().sum(row => charged_by(row.1, district_id, year))
}

spec fn charged_by(row: Outing?, district_id: Str, year: Int) -> Int {
  outing = row else return 0
  if outing.plan.year() == year { outing.exact_cost(district_id) } else { 0 }
}

// What closed outings have charged it.
pub spec fn fixed(db: State, district_id: Str, year: Int) -> Int {
  db.outings.entries().sum(row => fixed_by(row.1, district_id, year))
}

spec fn fixed_by(row: Outing?, district_id: Str, year: Int) -> Int {
  if row is some(outing) and outing.status is :closed(_) {
    charged_by(row, district_id, year)
  } else {
    0
  }
}

// How much more its days in open and closed outings would have cost it alone.
pub spec fn saved(db: State, district_id: Str, year: Int) -> Int {
  rows = db.outings.entries().filter(((_, outing)) => outing.plan.year() == year)
  rows.sum(row => ledger.cost_alone(row.1, district_id) - row.1.exact_cost(district_id))
}

pub spec fn allowed(db: State, district_id: Str, year: Int) -> Int {
  stored = db.allowances.row((district_id, year)) else return 0
  2 * (stored.read(private_rows.read_as(district_id)) else 0)
}

// In no year have closed outings charged any district more than its allowance.
pub spec fn all_fit(db: State) -> Bool {
  every district_id: Text {
    every year: Int {
      fixed(db, district_id, year) <= allowed(db, district_id, year)
    }
  }
}

// ## Lemmas

pub proof fn new_state_is_valid() { claim has_no_clash(State {}) and all_fit(State {}) }

// A district can only be over in a year in which it has days in a closed outing.
pub proof fn closed_outings_are_enough(db: State) {
  spec are_covered = every id: Text {
    if db.outings.row(id) is some(outing) { is_covered(db, outing) }
  }

  claim if are_covered { all_fit(db) }
}

// If it's closed, each district in it is within its allowance.
pub spec fn is_covered(db: State, outing: Outing) -> Bool {
  opaque

  year = outing.plan.year()
  outing.status is not :closed(_)
    or outing.bookings.all(
      it => fixed(db, it.district_id, year) <= allowed(db, it.district_id, year)
    )
}

// The code only reads the year's own outings, and that's enough.
pub proof fn year_has_all_charges(db: State, district_id: Str, year: Int) {
  spec rows = db.outings.entries().filter(((_, outing)) => outing.plan.year() == year)
  claim charged(db, district_id, year) == rows.sum(row => row.1.exact_cost(district_id))
  claim fixed(db, district_id, year)
    == rows.sum(row => if row.1.status is :closed(_) { row.1.exact_cost(district_id) } else { 0 })
}

// An open outing never pays a district, so a total that fits an allowance has a fixed part that
// does.
pub proof fn fixed_is_part_of_charged(db: State, district_id: Str, year: Int) {
  claim fixed(db, district_id, year) <= charged(db, district_id, year)

  prove every row in db.outings.entries() {
    fixed_by(row.1, district_id, year) <= charged_by(row.1, district_id, year)
  } by {
    outing.open_cost_is_not_negative(row.1, district_id)
  }
}

// Saving one outing moves each total by as much as that outing's own charge has moved.
pub proof fn totals_follow(before: State, after: State, id: Text) {
  spec (was, now) = (before.outings.row(id), after.outings.row(id))

  require after.outings.differs_only_at(before.outings, id) and now is not none

  claim every district_id: Text {
    every year: Int {
      charged(after, district_id, year) - charged(before, district_id, year)
        == charged_by(now, district_id, year) - charged_by(was, district_id, year)
    }
  } by {
    sum_follows(before, after, id, row => charged_by(row, district_id, year))
  }

  claim every district_id: Text {
    every year: Int {
      fixed(after, district_id, year) - fixed(before, district_id, year)
        == fixed_by(now, district_id, year) - fixed_by(was, district_id, year)
    }
  } by {
    sum_follows(before, after, id, row => fixed_by(row, district_id, year))
  }
}

proof fn sum_follows(before: State, after: State, id: Text, amount: fn(Outing?) -> Int) {
  spec (was, now) = (before.outings.row(id), after.outings.row(id))
  spec old_sum = before.outings.entries().sum(row => amount(row.1))
  spec new_sum = after.outings.entries().sum(row => amount(row.1))

  require after.outings.differs_only_at(before.outings, id) and now is not none
  require amount(none) == 0

  claim new_sum - old_sum == amount(now) - amount(was)

  stored = now else return
  if was is some(earlier) {
    prove new_sum == old_sum + amount(stored) - amount(earlier)
  } else {
    place = after.outings.entries().find_where(row => row.0 == id) else return
    prove identical(after.outings.entries().without(place), before.outings.entries())
    prove new_sum == old_sum + amount(stored)
  }
}
