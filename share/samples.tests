// Plain values that any test may start from. src/helpers/ has the helpers for scenes.
import time { Date }
import ./amendment { Amendment }
import ./outing { Booking, Loss, Reason }
import ./plan { Plan, TravelDays }

pub fn date(text: Str) -> Date { Date.parse(text) else panic("that isn't a date") }

pub fn march(day: Int) -> Date { date("2027-03-{day.zero_pad(2)}") }

// The tests' outings are in April 2027. Scenes start a month before.
pub fn april(day: Int) -> Date { Date.of(2027, 4, day) else panic("that isn't in April") }

// It has 2 days out, 10 working days from the 7th to the 16th, and 2 days back.
pub fn canyon_plan() -> Plan {
  Plan { area: "Salt Canyon", leaves: april(5), returns: april(18), days_out: 2, days_back: 2 }
}

pub fn plan_for(
  leaves: Str,
  returns: Str,
  days_out: TravelDays = 1,
  days_back: TravelDays = 1,
) -> Plan {
  Plan { area: "Pine Gap", leaves: date(leaves), returns: date(returns), days_out, days_back }
}

pub fn booking(district_id: Str, days: [Int]) -> Booking {
  Booking { district_id, days: days.map(day => april(day)) }
}

// ## Amendments, by the days of April

pub fn moved(from: Int, to: Int) -> Amendment { :moved(april(from), april(to)) }

pub fn lost(day: Int, reason: Reason = "High wind") -> Amendment {
  :lost(Loss { day: april(day), reason })
}

pub fn made_up(day: Int) -> Amendment { :made_up(april(day)) }

pub fn put_back(day: Int) -> Amendment { :put_back(april(day)) }
