// Reserving working days in an outing, and withdrawing from one.
import calls { Edit, Seen }
import time { Date }
import server/backend { Now, Tx, User }
import ../share/half_days { HalfDays }
import ../share/outing { Booking, Outing }
import ../share/plan { Note }
import ./access
import ./allowances { Standing }
import ./outings
import ./saving
import ./state { State }

// The days that a district wants, in any order. A district that hasn't joined has none.
pub data Request { days: List<Date>, work: Note }

pub fn request_in(outing: Outing, district_id: Str) -> Request {
  booking = outing.booking_of(district_id) else return Request { days: [], work: "" }
  Request { days: booking.days, work: booking.work }
}

// One district's side of an outing. `refusal` says why the user can't change its days now, and
// `make_up_days` are the spare days that they may pick from if it has a day to make up.
pub data Desk { standing: Standing, refusal: Text?, make_up_days: List<Date> }

// An engineer gets their own district's, and a manager gets the one that they've chosen, if any.
export query desk(user: User, db: State, now: Now, id: Text, chosen_district: Text) -> Desk? {
  outing = access.outing(db, id)
  district_id = db.engineers.get(user.id) else chosen_district
  if district_id.is_empty() { return none }
  Desk {
    standing: allowances.standing_of(db, user, district_id, outing.plan.year()),
    refusal: access.booking_refusal(db, user, now, outing, district_id),
    make_up_days: access.make_up_days(db, user, now, outing, district_id),
  }
}

// Replaces the district's days in the outing. `travel` is the outing's as the user saw it, since a
// manager can change that until someone has joined.
export mutation reserve(
  user: User,
  edit db: State,
  edit tx: Tx,
  id: Text,
  district_id: Text,
  travel: Seen<HalfDays>,
  change: Edit<Request>,
) -> Request {
  // A district never signs up for more travel than it was shown.
  claim if succeeds {
    db.outings.row(id) is some(saved) and saved.plan.travel() <= travel.value
  }

  outing = access.outing_to_book(db, user, tx.now, id, district_id)
  travel.check_unchanged(
    outing.plan.travel(),
    message: "The outing's travel has changed. Check what your days cost now, and try again.",
  )
  request = change.over(request_in(outing, district_id))
  booking = booking_for(db, outing, district_id, request)
  changed = outing.with_booking(booking)
  if changed != outing {
    saving.save(edit db, edit tx, user, id, :booked(booking), outing, changed)
  }

  request_in(changed, district_id)
}

// `seen` is the booking as the user saw it, so they can't give up days that a colleague has added.
export mutation withdraw(user: User, edit db: State, edit tx: Tx, id: Text, seen: Seen<Booking>) {
  district_id = seen.value.district_id
  outing = access.outing_to_book(db, user, tx.now, id, district_id)
  booking = outing.booking_of(district_id) else return
  seen.check_unchanged(booking)
  changed = outing.without(district_id)
  saving.save(edit db, edit tx, user, id, :withdrew(district_id), outing, changed)
}

fn booking_for(db: State, outing: Outing, district_id: Str, request: Request) -> Booking {
  claim succeeds
    == (not request.days.is_empty()
      and request.days.all(day => outing.is_free_for(district_id, day)))
  claim if succeeds {
    result.district_id == district_id and result.work == request.work
  }

  claim if succeeds {
    every day: Date { result.days.has(day) == request.days.has(day) }
  }

  for day in request.days {
    if not outing.is_free_for(district_id, day) {
      fail calls.invalid(outings.why_not_free(db, outing, day))
    }
  }

  days = outing.plan.dates().filter(day => request.days.has(day))
  if days.is_empty() { fail calls.invalid("Choose at least one day.") }
  Booking { district_id, days, work: request.work }
}
