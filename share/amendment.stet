// What can still be done to a district's days once an outing is closed.
import time { Date }
import ./outing { Booking, Loss, Outing }

pub type Amendment = moved(from: Date, to: Date) | lost(Loss) | made_up(Date) | put_back(Date)

// Returns none if it doesn't suit the booking.
pub fn Amendment.applied_to(self, booking: Booking) -> Booking? {
  match self {
    :moved(from, to) if booking.days.has(from) and not booking.days.has(to) => Booking {
      ..booking,
      days: with_day(without_day(booking.days, from), to),
    }
    :lost(loss) if booking.days.has(loss.day) and not booking.has_lost(loss.day) => Booking {
      ..booking,
      days: without_day(booking.days, loss.day),
      losses: booking.losses + [copy loss],
      shortfall: booking.shortfall + 1,
    }
    :made_up(day) if booking.shortfall > 0 and not booking.days.has(day) => Booking {
      ..booking,
      days: with_day(booking.days, day),
      shortfall: booking.shortfall - 1,
    }
    :put_back(day) if booking.shortfall > 0 and booking.has_lost(day) => Booking {
      ..booking,
      days: with_day(booking.days, day),
      losses: booking.losses.filter(loss => loss.day != day),
      shortfall: booking.shortfall - 1,
    }
    else => none
  }
}

// Any day that the district gains has to be one that it could have.
pub fn Amendment.applied_in(self, outing: Outing, district_id: Str) -> Outing {
  require outing.status is :closed(_)

  var bookings = copy outing.bookings
  place = bookings.find_where(it => it.district_id == district_id) else panic("it has a share")
  bookings[place] = @applied_to(bookings[place]) else panic("it was checked")
  Outing { ..outing, bookings }
}

fn with_day(days: [Date], day: Date) -> List<Date> {
  days.filter(it => it < day) + [day] + days.filter(it => it > day)
}

fn without_day(days: [Date], day: Date) -> List<Date> { days.filter(it => it != day) }
