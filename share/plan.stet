// What the fleet manager posts: where the truck goes, when, and how long it's on the road.
import time { Date }
import ./half_days { HalfDays }

const max_length = 60

// A form shows the message that follows each `where`.
pub type Area = Text
  where not it.is_blank() and it.char_count() <= 60, "Name the area, in up to 60 characters."

pub type Note = Text where it.char_count() <= 500, "Keep this to 500 characters."
pub type TravelDays = Int where 0 <= it <= 14, "Enter a whole number of days, from 0 to 14."

// The first `days_out` and the last `days_back` are spent traveling, and those between are for
// work.
pub data Plan {
  area: Area,
  leaves: Date,
  returns: Date,
  days_out: TravelDays,
  days_back: TravelDays,
  note: Note = "",
}
  where leaves <= returns, "The truck can't return before it leaves.",
    leaves.year == returns.year, "An outing has to end in the year that it begins.",
    time.days_between(leaves, returns) < max_length, "An outing can last up to 60 days.",
    time.days_between(leaves, returns) >= days_out + days_back,
    "That leaves no working day after the travel."

// The year whose allowances it's charged to.
pub fn Plan.year(self) -> time.Year {
  claim every day: Date {
    if @leaves <= day <= @returns { day.year == result }
  }

  @leaves.year
}

pub fn Plan.travel(self) -> HalfDays {
  claim Int(result) == 2 * (@days_out + @days_back)

  half_days.of_days(@days_out + @days_back)
}

// Every day that it has the truck, in order.
pub fn Plan.dates(self) -> List<Date> {
  claim every day: Date { result.has(day) == (@leaves <= day <= @returns) }
  claim every i, day in result { time.days_between(@leaves, day) == i }

  // There's a day to work on, besides the travel.
  claim @days_out + @days_back < result.size <= 60

  @leaves.through(@returns)
}

pub fn Plan.is_working_day(self, day: Date) -> Bool {
  // An Outing's rule and the check of a request both call this, so only this claim would notice a
  // mistake in it. The working days are what's left once the travel is cut from both ends.
  spec dates = @dates()
  claim result == dates[@days_out..dates.size - @days_back].has(day)

  time.days_between(@leaves, day) >= @days_out and time.days_between(day, @returns) >= @days_back
}

pub fn Plan.working_days(self) -> List<Date> {
  claim every day: Date { result.has(day) == @is_working_day(day) }
  claim every i in 1..result.size { result[i - 1] < result[i] }

  @dates().filter(day => @is_working_day(day))
}

pub fn Plan.includes(self, day: Date) -> Bool { @leaves <= day <= @returns }

pub fn Plan.overlaps(self, other: Plan) -> Bool {
  claim result == any day: Date { @includes(day) and other.includes(day) }

  spec later = if @leaves < other.leaves { other.leaves } else { @leaves }
  prove if @leaves <= other.returns and other.leaves <= @returns {
    @includes(later) and other.includes(later)
  }

  @leaves <= other.returns and other.leaves <= @returns
}
