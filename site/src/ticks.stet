// The days that are ticked on the booking form, beside those that the district really holds.
import time { Date }
import ../../share/outing { Outing }

// Each list is in order. A ticked day is `chosen`, unless it's `unavailable` because another
// district has taken it or the manager has changed the dates. `must_choose` says that the held days
// changed under ticks that weren't saved, and that the user hasn't yet said which they want.
pub data Ticks {
  held: List<Date>,
  chosen: List<Date>,
  unavailable: List<Date> = [],
  must_choose: Bool = false,
}

pub fn Ticks.matching(held: [Date]) -> Ticks { Ticks { held, chosen: held } }

// Goes from what the form last showed to what it shows of this outing, with these boxes ticked.
pub fn Ticks.next(self, outing: Outing, district_id: Str, ticked: [Date]) -> Ticks {
  spec was_saved = @chosen == @held
  claim result.held == outing.days_of(district_id)

  // Ticks that matched the held days follow them, and nothing is asked.
  claim if was_saved and result.held != @held and not @must_choose {
    not result.must_choose and every day: Date {
      if not @unavailable.has(day) { result.chosen.has(day) == result.held.has(day) }
    }
  }

  // Any others stay as they are.
  claim if not was_saved or result.held == @held {
    every day: Date { result.days().has(day) == ticked.has(day) }
  }

  // The harm: a day that has just been given to the district is never up for giving up unasked.
  claim every day in result.held {
    @held.has(day) or result.chosen.has(day) or result.must_choose
  }

  // Only the user, or a match, ends the question.
  claim if @must_choose { result.must_choose or result.chosen == result.held }
  claim if result.chosen == result.held { not result.must_choose }

  held = outing.days_of(district_id)
  has_changed = held != @held
  wanted: List<Date> = if has_changed and @are_saved() { held + @unavailable } else { copy ticked }
  chosen =
    outing.plan.dates().filter(day => wanted.has(day) and outing.is_free_for(district_id, day))
  Ticks {
    unavailable: wanted.filter(day => not chosen.has(day)).sorted(),
    must_choose: chosen != held and (@must_choose or (has_changed and not @are_saved())),
    held,
    chosen,
  }
}

pub fn Ticks.days(self) -> List<Date> { @chosen + @unavailable }

pub type Mark = free | held | to_reserve | to_give_up

pub fn Ticks.mark(self, day: Date) -> Mark {
  claim (result is :held | :to_give_up) == @held.has(day)

  // `days` is what a save asks for.
  claim if @held.has(day) and not @days().has(day) {
    result is :to_give_up and @to_give_up().has(day) and not @are_saved()
  }

  match (@held.has(day), @chosen.has(day)) {
    (false, false) => :free
    (true, true) => :held
    (false, true) => :to_reserve
    (true, false) => :to_give_up
  }
}

pub fn Ticks.are_saved(self) -> Bool { @chosen == @held }

pub fn Ticks.to_reserve(self) -> List<Date> { @chosen.filter(day => not @held.has(day)) }

pub fn Ticks.to_give_up(self) -> List<Date> { @held.filter(day => not @chosen.has(day)) }
