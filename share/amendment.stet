// What can still be done to a district's days once an outing is closed.
import time { Date }
import ./outing { Booking, Loss, Outing }

pub type Amendment = moved(from: Date, to: Date) | lost(Loss) | made_up(Date) | put_back(Date)

// Returns none if it doesn't suit the booking.
pub fn Amendment.applied_to(self, booking: Booking) -> Booking? {
  // The rules and the mutation both call this, so only these claims would notice a mistake in it.
  claim if result is some(has) {
    has.district_id == booking.district_id
      and has.work == booking.work
      and has.days.size == booking.days.size + @change_in_days()
      and has.days_at_closing() == booking.days_at_closing()
  }

  claim if result is some(has) {
    every day: Date {
      has.days.has(day) == (@gives(day) or (booking.days.has(day) and not @takes(day)))
    }
  }

  claim if result is some(has) {
    every loss: Loss {
      has.losses.has(loss)
        == (self == :lost(loss) or (booking.losses.has(loss) and self != :put_back(loss.day)))
    }
  }

  claim if result is some(has) and self is :moved(_, _) | :made_up(_) {
    has.losses == booking.losses
  }

  // A day that's made up is all that's added, which is why an engineer may do that.
  claim if result is some(has) and self is :made_up(day) {
    has.shortfall == booking.shortfall - 1
      and booking.days.all(it => has.days.has(it))
      and has.days.all(it => booking.days.has(it) or it == day)
  }

  claim if result is some(has) { has.days != booking.days }

  match self {
    :moved(from, to) if booking.days.has(from) and not booking.days.has(to) => Booking {
      ..booking,
      days: with_day(without_day(booking.days, from), to),
    }
    :lost(loss) if booking.days.has(loss.day) and not booking.has_lost(loss.day) => Booking {
      ..booking,
      days: without_day(booking.days, loss.day),
      losses: booking.losses + [copy loss],
      shortfall: booking.shortfall + 1,
    }
    :made_up(day) if booking.shortfall > 0 and not booking.days.has(day) => Booking {
      ..booking,
      days: with_day(booking.days, day),
      shortfall: booking.shortfall - 1,
    }
    :put_back(day)
      if booking.shortfall > 0 and booking.has_lost(day) and not booking.days.has(day) => Booking {
        ..booking,
        days: with_day(booking.days, day),
        losses: booking.losses.filter(loss => loss.day != day),
        shortfall: booking.shortfall - 1,
      }
    else => none
  }
}

// Any day that the district gains has to be one that it could have.
pub fn Amendment.applied_in(self, outing: Outing, district_id: Str) -> Outing {
  require outing.status is :closed(_)
  claim result.plan == outing.plan and result.status == outing.status
  claim result.bookings_except(district_id) == outing.bookings_except(district_id)
  claim outing.booking_of(district_id) is some(had)
    and @applied_to(had) is some(has)
    and result.booking_of(district_id) == has
    and every booking in result.bookings { booking == has or outing.bookings.has(booking) }

  claim every booking in result.bookings {
    booking.district_id == district_id or outing.bookings.has(booking)
  }

  claim every booking in result.bookings {
    every loss in booking.losses {
      self == :lost(loss) or outing.booking_that_lost(loss.day) is not none
    }
  }

  // Each district keeps its place, and the count of days that its share goes by.
  claim result.keeps_order_of(outing) and result.bookings.size == outing.bookings.size
  claim every i, booking in result.bookings {
    booking.district_id == outing.bookings[i].district_id
      and booking.days_at_closing() == outing.bookings[i].days_at_closing()
  }

  // A day costs one day and no travel, and no other district's charge moves.
  claim every id: Text {
    result.exact_cost(id) - outing.exact_cost(id)
      == if id == district_id { 2 * @change_in_days() } else { 0 }
  }

  var bookings = copy outing.bookings
  place = bookings.find_where(it => it.district_id == district_id) else panic("it has a share")
  bookings[place] = @applied_to(bookings[place]) else panic("it was checked")
  Outing { ..outing, bookings }
}

fn with_day(days: [Date], day: Date) -> List<Date> {
  claim result.size == days.size + 1
  claim every other: Date { result.has(other) == (other == day or days.has(other)) }

  var more: List<Date> = copy days
  more.insert(days.count(it => it < day), day)
  more
}

fn without_day(days: [Date], day: Date) -> List<Date> {
  require days.has(day) and every i in 1..days.size { days[i - 1] < days[i] }
  claim result.size == days.size - 1
  claim every other: Date { result.has(other) == (other != day and days.has(other)) }

  var fewer: List<Date> = copy days
  _ = fewer.remove(days.find(day) else panic("it's there"))
  fewer
}

// ## The terms that the claims are stated in, which are never run

spec fn Amendment.gives(self, day: Date) -> Bool {
  self is :moved(_, given) | :made_up(given) | :put_back(given) and given == day
}

spec fn Amendment.takes(self, day: Date) -> Bool {
  (self is :moved(from, _) and from == day) or (self is :lost(loss) and loss.day == day)
}

spec fn Amendment.change_in_days(self) -> Int {
  match self {
    :moved(_, _) => 0
    :lost(_) => -1
    :made_up(_) | :put_back(_) => 1
  }
}
