// A district's year: what it's allowed, and what its outings have charged it.
import ./half_days { HalfDays }
import ./outing { Outing }

pub type Allowance = Int where 0 <= it <= 366, "Enter a whole number of days, from 0 to 366."

// `fixed` is what closed outings have charged, and `reserved` is what open ones would charge now.
pub data Balance { allowance: HalfDays, fixed: HalfDays, reserved: HalfDays, saved: HalfDays }

// It's negative if the district is over its allowance.
pub fn Balance.left(self) -> HalfDays { @allowance - @fixed - @reserved }

// `outings` are all of those in the allowance's year.
pub fn balance(district_id: Str, allowance: Allowance, outings: [Outing]) -> Balance {
  Balance {
    allowance: half_days.of_days(allowance),
    fixed: outings.filter(it => it.status is :closed(_)).sum(it => it.cost_to(district_id)),
    reserved: outings.filter(it => it.status is :open).sum(it => it.cost_to(district_id)),
    saved: outings.sum(it => it.charge_to(district_id)?.saved else 0),
  }
}
