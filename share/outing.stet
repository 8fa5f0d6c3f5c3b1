// An outing, the days that districts have reserved in it, and what each is charged. Everyone who is
// signed in may see all of this, so the server sends it to the page as it's saved.
import json { Json }
import time { Date }
import ./half_days { HalfDays }
import ./plan { Note, Plan }
import ./sharing

pub type Reason = Text
  where not it.is_blank() and it.char_count() <= 200, "Give a reason, in up to 200 characters."

// A day that stands marked lost, whether or not it has been made up.
pub data Loss { day: Date, reason: Reason }

// The days that one district holds in an outing. `work` says which bridges they're for, and
// `shortfall` is how many fewer they are than at closing.
pub data Booking {
  district_id: Text,
  days: List<Date>,
  work: Note = "",
  losses: List<Loss> = [],
  shortfall: Int = 0,
}
  where not days.is_empty() or shortfall > 0,
    every i in 1..days.size { days[i - 1] < days[i] },
    0 <= shortfall <= losses.size,
    every i, one in losses {
      every j, other in losses { i == j or one.day != other.day }
    }

// The count that its share of the travel goes by. Until the outing is closed, it's the days held.
pub fn Booking.days_at_closing(self) -> Int { @days.size + @shortfall }

pub fn Booking.has_lost(self, day: Date) -> Bool { @losses.any(loss => loss.day == day) }

// Closing saves each booking's share of the travel, so that nothing is ever worked out again.
pub type Status = open | closed(shares: List<HalfDays>) | canceled

// The bookings are in the order that the districts joined.
pub data Outing { plan: Plan, bookings: List<Booking> = [], status: Status = :open }
  where bookings.all(booking => booking.days.all(day => plan.is_working_day(day))),
    are_apart(bookings),
    bookings.all(it => it.losses.all(loss => plan.is_working_day(loss.day))),
    lost_days_are_unused(bookings),
    status is not :open or bookings.all(booking => booking.losses.is_empty()),
    status is not :closed(shares)
      or (shares.size == bookings.size and shares.sum(share => Int(share)) == Int(plan.travel()))

pub Outing is Json

// What a manager goes by when they close or cancel an outing.
pub data Terms { plan: Plan, bookings: List<Booking>, is_closed: Bool = false }

pub fn Outing.terms(self) -> Terms {
  Terms { plan: @plan, bookings: @bookings, is_closed: @status is :closed(_) }
}

// No district is there twice, and no day is reserved twice.
fn are_apart(bookings: [Booking]) -> Bool {
  every i, one in bookings {
    every j, other in bookings {
      i == j
        or (one.district_id != other.district_id and not one.days.any(day => other.days.has(day)))
    }
  }
}

// Nobody holds a lost day, and no two districts have lost the same one.
fn lost_days_are_unused(bookings: [Booking]) -> Bool {
  every i, one in bookings {
    every j, other in bookings {
      not one.losses.any(loss => other.days.has(loss.day) or (i != j and other.has_lost(loss.day)))
    }
  }
}

// What an Outing's `where` comes to, said without its helpers.
pub proof fn each_day_has_one_use(outing: Outing, day: Date) {
  spec dates = outing.plan.dates()
  spec is_travel =
    dates[..outing.plan.days_out].has(day) or dates[dates.size - outing.plan.days_back..].has(day)

  // Nobody has a day when the truck is on the road, or isn't there at all.
  claim every booking in outing.bookings {
    if booking.days.has(day) { dates.has(day) and not is_travel }
  }

  // No two districts have the same day.
  claim every i, one in outing.bookings {
    every j, other in outing.bookings {
      if one.days.has(day) and other.days.has(day) { i == j }
    }
  }

  // Nobody has a day that's lost.
  claim every one in outing.bookings {
    every other in outing.bookings {
      if one.days.has(day) {
        every loss in other.losses { loss.day != day }
      }
    }
  }
}

// What people are told of an outing's status. Until it's closed, that depends on the date.
pub table Stage | label: Str {
  open          | "Open"
  under_way     | "Under way"
  due_to_close  | "Due to close"
  closed        | "Closed"
  canceled      | "Canceled"
}

pub fn Outing.stage(self, today: Date) -> Stage {
  match @status {
    :open if today < @plan.leaves => :open
    :open if today <= @plan.returns => :under_way
    :open => :due_to_close
    :closed(_) => :closed
    :canceled => :canceled
  }
}

// ## Days

pub fn Outing.booking_of(self, district_id: Str) -> read Booking? {
  @bookings.first_where(booking => booking.district_id == district_id)
}

pub fn Outing.days_of(self, district_id: Str) -> List<Date> {
  @booking_of(district_id)?.days else []
}

pub fn Outing.booking_on(self, day: Date) -> read Booking? {
  @bookings.first_where(booking => booking.days.has(day))
}

pub fn Outing.booking_that_lost(self, day: Date) -> read Booking? {
  @bookings.first_where(booking => booking.has_lost(day))
}

pub fn Outing.reserved_days(self) -> List<Date> {
  claim every day: Date {
    result.has(day) == @bookings.any(booking => booking.days.has(day))
  }

  @plan.working_days().filter(day => @booking_on(day) is not none)
}

pub fn Outing.reserved_day_count(self) -> Int { @bookings.sum(booking => Int(booking.days.size)) }

// Once the outing is closed, these are its spare days.
pub fn Outing.free_days(self) -> List<Date> {
  claim every day: Date {
    result.has(day)
      == (@plan.is_working_day(day)
        and not @bookings.any(it => it.days.has(day) or it.losses.any(loss => loss.day == day)))
  }

  @plan.working_days().filter(day => @booking_on(day) is none and @booking_that_lost(day) is none)
}

// Whether the day is one that this district has, or could have.
pub fn Outing.is_free_for(self, district_id: Str, day: Date) -> Bool {
  claim result == (@free_days().has(day) or @booking_of(district_id)?.days.has(day) == true)

  proof each_day_has_one_use(self, day)
  @plan.is_working_day(day)
    and @booking_that_lost(day) is none
    and @bookings.all(booking => booking.district_id == district_id or not booking.days.has(day))
}

pub fn Outing.bookings_except(self, district_id: Str) -> List<Booking> {
  // The rules and the code both call this, so only this claim would notice a mistake in it.
  claim every booking in @bookings { result.has(booking) == (booking.district_id != district_id) }

  @bookings.filter(booking => booking.district_id != district_id)
}

// Whether the districts that were in `earlier` are still in the same order, with any others last.
pub fn Outing.keeps_order_of(self, earlier: Outing) -> Bool {
  claim if @bookings == earlier.bookings { result }

  every i in 1..@bookings.size {
    earlier.place_of(@bookings[i - 1].district_id) <= earlier.place_of(@bookings[i].district_id)
  }
}

// A district that hasn't joined comes after all those that have.
fn Outing.place_of(self, district_id: Str) -> Int {
  claim every i, booking in @bookings { (result == i) == (booking.district_id == district_id) }
  claim 0 <= result <= @bookings.size

  @bookings.find_where(booking => booking.district_id == district_id) else @bookings.size
}

// Returns why an open or closed outing can't be canceled, or none if it can. Canceling would wipe
// the charges for days that have been worked, or for travel that has been driven.
pub fn Outing.cancel_refusal(self, today: Date) -> Text? {
  spec none_has_passed = every booking in @bookings {
    every day in booking.days { today <= day }
  }

  claim if @status is :open { (result is none) == none_has_passed }
  claim if @status is :closed(_) { (result is none) == (today <= @plan.leaves) }
  claim if result is none { none_has_passed }

  if @status is :closed(_) and today > @plan.leaves {
    return "This outing can't be canceled, since the truck has left. Mark days lost instead."
  }

  if not @bookings.any(booking => booking.days.any(day => day < today)) { return none }
  "This outing can't be canceled, since a reserved day has passed. Close it, or first take off the days that weren't worked."
}

// ## Changes

// A district that had days already keeps its place, and a new one goes last.
pub fn Outing.with_booking(self, booking: Booking) -> Outing {
  require @status is :open and booking.days.all(day => @is_free_for(booking.district_id, day))
  claim result.plan == @plan and result.status is :open and result.bookings.has(booking)
  claim result.bookings_except(booking.district_id) == @bookings_except(booking.district_id)
  claim every other in result.bookings { other == booking or @bookings.has(other) }
  claim result.keeps_order_of(self)

  var bookings = copy @bookings
  match bookings.find_where(it => it.district_id == booking.district_id) {
    some(place) => bookings[place] = booking
    none => bookings.push(booking)
  }

  Outing { plan: @plan, bookings }
}

pub fn Outing.without(self, district_id: Str) -> Outing {
  require @status is :open
  claim result.plan == @plan and result.status is :open and result.booking_of(district_id) is none
  claim result.bookings_except(district_id) == @bookings_except(district_id)
  claim result.keeps_order_of(self)

  Outing { plan: @plan, bookings: @bookings_except(district_id) }
}

// Closing fixes the shares just as they stood.
pub fn Outing.closed(self) -> Outing {
  require @status is :open and not @bookings.is_empty()
  claim result.plan == @plan and result.bookings == @bookings
  claim result.status is :closed(shares) and shares == @shares()
  claim every district_id: Text { result.exact_cost(district_id) == @exact_cost(district_id) }

  Outing { ..self, status: :closed(@shares()) }
}

pub fn Outing.canceled(self) -> Outing {
  // Closing never saves a share below zero, so canceling can't raise what a district has been
  // charged.
  require @status is not :closed(shares) or shares.all(share => share >= 0)
  claim result.plan == @plan and result.bookings == @bookings and result.status is :canceled
  claim if @status is :closed(_) {
    every district_id: Text { result.exact_cost(district_id) <= @exact_cost(district_id) }
  }

  Outing { ..self, status: :canceled }
}

// ## Charges

// What an outing costs one district. `saved` is the travel that it's spared by not going alone.
pub data Charge { work: HalfDays, travel: HalfDays, saved: HalfDays }

// The claims of `Outing.charge_to` and `Outing.cost_to` say what these two come to.
pub fn Charge.total(self) -> HalfDays { @work + @travel }

pub fn Charge.total_alone(self) -> HalfDays { @total() + @saved }

// Gives each booking's share of the travel. While the outing is open, they're only estimates.
pub fn Outing.shares(self) -> List<HalfDays> {
  claim result.size == @bookings.size
  claim if @status is :closed(fixed) { result == fixed }
  claim if @status is :open and not @bookings.is_empty() {
    result == sharing.split(@plan.travel(), @bookings.map(booking => Int(booking.days.size)))
  }

  claim if @status is not :canceled and not @bookings.is_empty() {
    result.sum(share => Int(share)) == Int(@plan.travel())
  }

  match @status {
    :closed(shares) => shares
    :open if not @bookings.is_empty() =>
      sharing.split(@plan.travel(), @bookings.map(booking => Int(booking.days.size)))
    else => List.filled(@bookings.size, HalfDays(0))
  }
}

// Returns none if the district isn't in the outing, or it has been canceled.
pub fn Outing.charge_to(self, district_id: Str) -> Charge? {
  claim (result is none) == (@status is :canceled or @booking_of(district_id) is none)
  claim if result is some(charge) {
    any i, booking in @bookings {
      booking.district_id == district_id
        and Int(charge.work) == 2 * booking.days.size
        and charge.travel == @shares()[i]
        and charge.saved == @plan.travel() - charge.travel
        and Int(charge.total()) == 2 * booking.days.size + Int(@shares()[i])
        and Int(charge.total_alone()) == 2 * (booking.days.size + @plan.days_out + @plan.days_back)
    }
  }

  // Joining never costs less than the work itself, or more than going alone.
  claim if @status is :open and result is some(charge) {
    charge.work <= charge.total() <= charge.total_alone()
  }

  if @status is :canceled { return none }
  place = try @bookings.find_where(booking => booking.district_id == district_id)
  travel = @shares()[place]
  Charge {
    work: half_days.of_days(@bookings[place].days.size),
    travel,
    saved: @plan.travel() - travel,
  }
}

// What the outing takes from a district's allowance. The rules and the mutations both go by this.
pub fn Outing.cost_to(self, district_id: Str) -> HalfDays {
  claim Int(result) == @exact_cost(district_id)

  @charge_to(district_id).map(charge => charge.total()) else 0
}

// The same in half days, as the brief has it: a district's working days and its share of travel.
pub spec fn Outing.exact_cost(self, district_id: Str) -> Int {
  opaque

  if @status is :canceled { return 0 }
  place = @bookings.find_where(it => it.district_id == district_id) else return 0
  2 * @bookings[place].days.size + @exact_share(place)
}

spec fn Outing.exact_share(self, place: Int) -> Int {
  if @status is :closed(shares) { return Int(shares.get(place) else 0) }
  sharing.share_of(@plan.travel(), @bookings.map(booking => Int(booking.days.size)), place)
}

pub proof fn open_cost_is_not_negative(outing: Outing, district_id: Str) {
  claim if outing.status is :open { outing.exact_cost(district_id) >= 0 }
}

// Between them, the districts pay for the days that they work, and for the travel just once.
pub proof fn travel_is_charged_once(outing: Outing) {
  require outing.status is not :canceled and not outing.bookings.is_empty()
  require outing.shares() returns _
  claim outing.bookings.sum(booking => outing.exact_cost(booking.district_id))
    == 2 * outing.bookings.sum(booking => Int(booking.days.size)) + Int(outing.plan.travel())

  prove outing.bookings.map(it => outing.exact_cost(it.district_id) - 2 * it.days.size)
    == outing.shares().map(share => Int(share))
}

// What a district that hasn't joined would be charged for this many days, if it joined now. Returns
// none if there aren't that many free.
pub fn Outing.quote(self, day_count: Int) -> Charge? {
  require @status is :open and day_count > 0
  claim (result is none) == (day_count > @free_days().size)

  if day_count > @free_days().size { return none }
  var day_counts = @bookings.map(booking => Int(booking.days.size))
  day_counts.push(day_count)
  travel = sharing.split(@plan.travel(), day_counts)[@bookings.size]
  Charge { work: half_days.of_days(day_count), travel, saved: @plan.travel() - travel }
}

// Whichever district joins, and whichever free days it picks, it's charged what it was quoted.
pub proof fn quote_is_honored(outing: Outing, booking: Booking) {
  require outing.status is :open and outing.booking_of(booking.district_id) is none
  require every day in booking.days { outing.free_days().has(day) }
  claim if outing.with_booking(booking) returns joined {
    if joined.charge_to(booking.district_id) returns charge {
      if outing.quote(booking.days.size) returns quoted { quoted is not none and quoted == charge }
    }
  }

  // Its days are all different, so at least that many were free.
  pigeonhole(booking.days, day => day, outing.free_days())
}
