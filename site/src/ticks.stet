// The days that are ticked on the booking form, beside those that the district really holds.
import time { Date }
import ../../share/outing { Outing }

// Each list is in order. A ticked day is `chosen`, unless it's `lost` because another district has
// taken it or the manager has changed the dates.
pub data Ticks { held: List<Date>, chosen: List<Date>, lost: List<Date> }

pub fn Ticks.of(outing: Outing, district_id: Str, ticked: [Date]) -> Ticks {
  chosen = outing.plan.dates().filter(day => ticked.has(day) and outing.is_free_for(district_id, day))
  Ticks {
    held: outing.days_of(district_id),
    lost: ticked.filter(day => not chosen.has(day)).sorted(),
    chosen,
  }
}

pub type Mark = free | held | to_reserve | to_give_up

pub fn Ticks.mark(self, day: Date) -> Mark {
  match (@held.has(day), @chosen.has(day)) {
    (false, false) => :free
    (true, true) => :held
    (false, true) => :to_reserve
    (true, false) => :to_give_up
  }
}

pub fn Ticks.are_saved(self) -> Bool { @chosen == @held }

pub fn Ticks.to_reserve(self) -> List<Date> { @chosen.filter(day => not @held.has(day)) }

pub fn Ticks.to_give_up(self) -> List<Date> { @held.filter(day => not @chosen.has(day)) }
