// Changing a district's days in an outing that's closed.
import calls
import time { Date }
import server/backend { Tx, User }
import ../share/amendment { Amendment }
import ../share/outing { Booking, Outing }
import ./access
import ./districts
import ./exact
import ./outings
import ./saving
import ./state { State }
import ./wording

// An amendment names its district and its days, so one from a screen that's out of date either does
// what was meant or is refused.
export mutation make(
  user: User,
  edit db: State,
  edit tx: Tx,
  id: Text,
  district_id: Text,
  amendment: Amendment,
) {
  // No district gets a day back by going over its allowance.
  claim if succeeds and amendment is :made_up(_) | :put_back(_) {
    db.outings.row(id) is some(saved)
      and exact.charged(db, district_id, saved.plan.year())
        <= exact.allowed(db, district_id, saved.plan.year())
  }

  outing = access.outing_to_amend(db, user, tx.now, id, district_id, amendment)
  check_suits(db, db.today(tx.now), outing, district_id, amendment)
  changed = amendment.applied_in(outing, district_id)
  saving.save(edit db, edit tx, user, id, :amended(district_id, amendment), outing, changed)

  // For the rule that closed outings never charge a district more than its allowance.
  proof exact.fixed_is_part_of_charged(db, district_id, changed.plan.year())
}

fn check_suits(db: State, today: Date, outing: Outing, district_id: Str, amendment: Amendment) {
  // The rules would all hold if everything were refused, so this says exactly what isn't.
  claim succeeds
    == (db.districts.row(district_id) is not none
      and outing.booking_of(district_id) is some(had)
      and match amendment {
        :moved(from, to) => had.days.has(from) and outing.free_days().has(to)
        :lost(loss) => had.days.has(loss.day) and loss.day <= today
        :made_up(day) => had.days.size < had.days_at_closing() and outing.free_days().has(day)
        :put_back(day) =>
          had.days.size < had.days_at_closing() and had.losses.any(it => it.day == day)
      })

  name = districts.get(db, district_id).name
  booking = outing.booking_of(district_id)
    else fail calls.invalid("{name} wasn't in this outing when it was closed.")
  match amendment {
    :moved(from, to) => {
      check_held(name, booking, from)
      check_spare(db, outing, to)
    }
    :lost(loss) => {
      check_held(name, booking, loss.day)
      if loss.day > today {
        fail calls.invalid("{wording.day(loss.day)} hasn't come yet, so it can't be marked lost.")
      }
    }
    :made_up(day) => {
      check_short(name, booking)
      check_spare(db, outing, day)
    }
    :put_back(day) => {
      if not booking.has_lost(day) { fail calls.invalid("{name} hasn't lost {wording.day(day)}.") }
      check_short(name, booking)
    }
  }
}

fn check_held(name: Str, booking: Booking, day: Date) {
  if not booking.days.has(day) {
    fail calls.invalid("{name} doesn't have {wording.day(day)}.")
  }
}

fn check_short(name: Str, booking: Booking) {
  if booking.shortfall == 0 {
    fail calls.invalid("{name} has as many days as it had at closing, so it can't have another.")
  }
}

fn check_spare(db: State, outing: Outing, day: Date) {
  if not outing.free_days().has(day) { fail calls.invalid(outings.why_not_free(db, outing, day)) }
}
