// A district's year: what it's allowed, and what its outings have charged it.
import ./half_days { HalfDays }
import ./outing { Outing }

pub type Allowance = Int where 0 <= it <= 366, "Enter a whole number of days, from 0 to 366."

// `fixed` is what closed outings have charged, and `reserved` is what open ones would charge now.
pub data Balance { allowance: HalfDays, fixed: HalfDays, reserved: HalfDays, saved: HalfDays }

// It's negative if the district is over its allowance.
pub fn Balance.left(self) -> HalfDays { @allowance - @fixed - @reserved }

// `outings` are all of those in the allowance's year.
pub fn balance(district_id: Str, allowance: Allowance, outings: [Outing]) -> Balance {
  claim Int(result.allowance) == 2 * allowance
  claim Int(result.fixed)
    == outings.sum(it => if it.status is :closed(_) { it.exact_cost(district_id) } else { 0 })

  // What's left counts every outing, and none twice.
  claim Int(result.fixed) + Int(result.reserved) == outings.sum(it => it.exact_cost(district_id))
  claim Int(result.left()) == 2 * allowance - outings.sum(it => it.exact_cost(district_id))

  // What's saved is how much more the same days would have cost alone.
  claim Int(result.saved)
    == outings.sum(it => cost_alone(it, district_id) - it.exact_cost(district_id))

  var totals = Balance { allowance: half_days.of_days(allowance), fixed: 0, reserved: 0, saved: 0 }
  for outing in outings {
    charge = outing.charge_to(district_id) else continue
    if outing.status is :open {
      totals.reserved += charge.total()
    } else {
      totals.fixed += charge.total()
    }

    totals.saved += charge.saved
  }

  totals
}

pub spec fn cost_alone(outing: Outing, district_id: Str) -> Int {
  booking = outing.booking_of(district_id) else return 0
  if outing.status is :canceled { return 0 }
  2 * (booking.days.size + outing.plan.days_out + outing.plan.days_back)
}
