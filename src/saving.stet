// Every change to an outing is saved through these, so that none can miss its entry in the history
// or its mail.
import server/backend { Tx, User }
import ../share/outing { Outing }
import ../share/plan { Plan }
import ./access
import ./allowances
import ./exact
import ./notices
import ./rules
import ./state { Event, State }

// Nobody has joined a new outing, so there's no allowance to check and nobody to tell.
pub fn add(edit db: State, edit tx: Tx, id: Text, plan: Plan) {
  db.outings.insert(id, Outing { plan })
  db.record(edit tx, id, :posted)
  proof exact.totals_follow(old db, db, id)  // for the rules about allowances
}

// Replaces `was` with `now`. Only call it if they differ, since a save that changes nothing is
// never refused, counted or recorded.
pub fn save(
  edit db: State,
  edit tx: Tx,
  user: User,
  id: Text,
  event: Event,
  was: Outing,
  now: Outing,
) {
  proved require rules.describes(event, was, now)

  access.check_daily_limit(db, user, tx.now)

  // Only these two can raise the charge of the district that they're for.
  match event {
    :booked(booking) => allowances.check_allowance(db, user, booking.district_id, was, now)
    :amended(district_id, _) => allowances.check_allowance(db, user, district_id, was, now)
    else => {}
  }

  db.outings.put(id, now)
  db.record(edit tx, id, event)
  proof exact.totals_follow(old db, db, id)  // for the rules about allowances
  notices.queue(db, edit tx, user, id, event, was, now)
}
