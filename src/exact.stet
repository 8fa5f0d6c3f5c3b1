// A district's year in half days, worked out from every saved row. The proofs of the two limits on
// allowances are stated in these terms, which are never run.
import server/private_rows
import ../share/outing { Outing }
import ./state { State }

// What open and closed outings cost it.
pub spec fn charged(db: State, district_id: Str, year: Int) -> Int {
  db.outings.entries().sum(row => charged_by(row.1, district_id, year))
}

pub spec fn charged_by(outing: Outing, district_id: Str, year: Int) -> Int {
  if outing.plan.year() == year { outing.exact_cost(district_id) } else { 0 }
}

// What closed outings have charged it.
pub spec fn fixed(db: State, district_id: Str, year: Int) -> Int {
  db.outings.entries().sum(row => fixed_by(row.1, district_id, year))
}

pub spec fn fixed_by(outing: Outing, district_id: Str, year: Int) -> Int {
  if outing.status is :closed(_) { charged_by(outing, district_id, year) } else { 0 }
}

pub spec fn allowed(db: State, district_id: Str, year: Int) -> Int {
  stored = db.allowances.row((district_id, year)) else return 0
  2 * (stored.read(private_rows.read_as(district_id)) else 0)
}

// The code only reads the year's own outings, and that's enough.
pub proof fn year_has_all_charges(db: State, district_id: Str, year: Int) {
  spec rows = db.outings.entries().filter(((_, outing)) => outing.plan.year() == year)
  claim charged(db, district_id, year) == rows.sum(row => row.1.exact_cost(district_id))
  claim fixed(db, district_id, year)
    == rows.sum(row => if row.1.status is :closed(_) { row.1.exact_cost(district_id) } else { 0 })
}

// Saving one outing moves each total by as much as that outing's own charge.
pub proof fn totals_follow(before: State, after: State, id: Text, was: Outing, now: Outing) {
  require after.outings.differs_only_at(before.outings, id)
  require identical(before.outings.row(id), some(was))
    and identical(after.outings.row(id), some(now))
  claim every district_id: Text {
    every year: Int {
      charged(after, district_id, year) - charged(before, district_id, year)
        == charged_by(now, district_id, year) - charged_by(was, district_id, year)
    }
  }

  claim every district_id: Text {
    every year: Int {
      fixed(after, district_id, year) - fixed(before, district_id, year)
        == fixed_by(now, district_id, year) - fixed_by(was, district_id, year)
    }
  }
}
