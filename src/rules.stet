// The tests behind `State.rules` and `State.invariants`, which say in words what each one is for.
// Each compares the State before a change with the State after it, and reads only what changed.
import server/private_rows
import server/saved_state { Tx }
import ../share/half_days { HalfDays }
import ../share/outing { Outing }
import ./exact
import ./roles { Role }
import ./state { Event, State, reading_of }

fn is_by_manager(tx: Tx) -> Bool { tx.role >= Role.manager.rank() }

// ## People and districts

// A new account's first name is saved in its own name, as the first manager's is.
pub fn manager_names_people(before: State, after: State, tx: Tx) -> Bool {
  after.names.all_changes(before.names, (id, was, _) => {
    is_by_manager(tx) or (id == tx.user_id and was is none)
  })
}

// This reads every row, since a change to a sender's account changes none of them.
pub fn inviters_are_managers(after: State, tx: Tx) -> Bool {
  after.inviters.all().values().all(id => {
    tx.members.get(id) is some(sender)
      and sender.role >= Role.manager.rank()
      and not sender.disabled
  })
}

pub fn manager_keeps_districts(before: State, after: State, tx: Tx) -> Bool {
  after.districts.all_changes(
    before.districts,
    (_, _, now) => is_by_manager(tx) and now is not none,
  )
}

pub fn new_names_read_differently(before: State, after: State) -> Bool {
  after.districts.all_changes(before.districts, (id, was, new_row) => {
    now = new_row else return true
    was?.name == now.name
      or after.districts
        .all_with_key(it => it.reading, reading_of(now.name))
        .keys()
        .all(it => it == id)
  })
}

pub fn manager_places_engineers(before: State, after: State, tx: Tx) -> Bool {
  after.engineers.all_changes(before.engineers, (_, _, _) => is_by_manager(tx))
}

// ## Outings

pub fn manager_runs_outings(before: State, after: State, tx: Tx) -> Bool {
  after.outings.all_changes(before.outings, (_, was, now) => {
    is_by_manager(tx) or (was?.plan == now?.plan and was?.status == now?.status)
  })
}

pub fn engineers_book_their_own(before: State, after: State, tx: Tx) -> Bool {
  after.outings.all_changes(before.outings, (_, old_row, new_row) => {
    if is_by_manager(tx) { return true }
    (some(was), some(now), some(own)) =
      (old_row, new_row, before.engineers.get(tx.user_id)) else return false
    if now.bookings_except(own) != was.bookings_except(own) { return false }
    today = before.today(tx.now)
    if was.status is :open { return today < was.plan.leaves }
    (some(had), some(has)) = (was.booking_of(own), now.booking_of(own)) else return false
    has.losses == had.losses
      and has.shortfall == had.shortfall - 1
      and had.days.all(day => has.days.has(day))
      and has.days.all(day => had.days.has(day) or day >= today)
  })
}

// The order decides who takes a half day in a tie, so this holds for managers too.
pub fn joining_order_is_kept(before: State, after: State) -> Bool {
  after.outings.all_changes(before.outings, (_, old_row, new_row) => {
    (some(was), some(now)) = (old_row, new_row) else return true
    now.keeps_order_of(was)
  })
}

pub fn travel_is_fixed(before: State, after: State) -> Bool {
  after.outings.all_changes(before.outings, (_, old_row, new_row) => {
    (some(was), some(now)) = (old_row, new_row) else return true
    was.bookings.is_empty() or now.plan.travel() == was.plan.travel()
  })
}

pub fn closing_changes_nothing_else(before: State, after: State) -> Bool {
  after.outings.all_changes(before.outings, (_, old_row, new_row) => {
    now = new_row else return true
    :closed(shares) = now.status else return true
    if old_row?.status is some(:closed(_)) { return true }
    old_row is some(was)
      and now.plan == was.plan
      and now.bookings == was.bookings
      and shares == was.shares()
  })
}

pub fn closed_terms_are_kept(before: State, after: State) -> Bool {
  after.outings.all_changes(before.outings, (_, old_row, new_row) => {
    (some(was), some(now)) = (old_row, new_row) else return true
    was.status is not :closed(_) or keeps_terms(was, now)
  })
}

fn keeps_terms(was: Outing, now: Outing) -> Bool {
  now.plan == was.plan
    and (now.status == was.status or now.status is :canceled)
    and now.bookings.size == was.bookings.size
    and every i, has in now.bookings {
      has.district_id == was.bookings[i].district_id
        and has.days_at_closing() == was.bookings[i].days_at_closing()
    }
}

// What that rule is for: however its days change, a closed outing never charges a district more
// than it did at closing.
pub proof fn closing_caps_each_charge(closed: Outing, later: Outing, district_id: Text) {
  require closed.status is :closed(_) and closed.bookings.all(booking => booking.shortfall == 0)
  require keeps_terms(closed, later) and later.status is :closed(_)
  claim later.exact_cost(district_id) <= closed.exact_cost(district_id)
}

pub fn lost_days_have_come(before: State, after: State, tx: Tx) -> Bool {
  after.outings.all_changes(before.outings, (_, was, new_row) => {
    now = new_row else return true
    if was?.bookings == now.bookings { return true }
    now.bookings.all(booking => booking.losses.all(loss => {
      was?.booking_that_lost(loss.day) is not none or loss.day <= before.today(tx.now)
    }))
  })
}

pub fn worked_trips_are_kept(before: State, after: State, tx: Tx) -> Bool {
  after.outings.all_changes(before.outings, (_, old_row, new_row) => {
    (some(was), some(now)) = (old_row, new_row) else return true
    if now.status is not :canceled { return true }
    today = before.today(tx.now)
    was.bookings.all(booking => booking.days.all(day => day >= today))
  })
}

pub fn closed_trips_are_kept(before: State, after: State, tx: Tx) -> Bool {
  after.outings.all_changes(before.outings, (_, old_row, new_row) => {
    (some(was), some(now)) = (old_row, new_row) else return true
    if was.status is not :closed(_) or now.status is not :canceled { return true }
    before.today(tx.now) <= was.plan.leaves
  })
}

pub fn decisions_are_final(before: State, after: State) -> Bool {
  after.outings.all_changes(before.outings, (_, was, now) => {
    now is not none
      and was?.status != :canceled
      and (now?.status != :open or was?.status is not some(:closed(_)))
  })
}

// ## History

pub fn history_is_kept(before: State, after: State, tx: Tx) -> Bool {
  is_recorded = after.outings.all_changes(before.outings, (id, _, _) => {
    after.history.count_under(id) > before.history.count_under(id)
  })

  is_recorded and after.history.all_changes(before.history, (_, was, now) => {
    was is none and now?.user_id == tx.user_id
  })
}

// Each new entry has to account for the whole change, and there can't be two for one.
pub fn history_is_true(before: State, after: State, tx: Tx) -> Bool {
  after.history.all_changes(before.history, ((id, _), _, new_row) => {
    entry = new_row else return true
    now = after.outings.get(id) else return false
    entry.at == tx.now
      and after.history.count_under(id) == before.history.count_under(id) + 1
      and describes(entry.event, before.outings.get(id), now)
  })
}

// The two rules above make the entries that this counts the same as the changes.
pub fn engineers_keep_to_daily_limit(before: State, after: State, tx: Tx) -> Bool {
  after.history.all_changes(before.history, (_, _, _) => {
    is_by_manager(tx)
      or (before.changes_today(tx.user_id, tx.now) < 100
        and after.history.size() == before.history.size() + 1)
  })
}

pub fn describes(event: Event, old_row: Outing?, now: Outing) -> Bool {
  was = old_row else return event is :posted and now.status is :open and now.bookings.is_empty()
  if now == was { return false }
  match event {
    :posted | :reserved(_, _) => false
    :edited(from, to) => (from, to) == (was.plan, now.plan)
      and now.bookings == was.bookings
      and now.status == was.status
    :booked(booking) => was.status is :open
      and differ_only_for(booking.district_id, was, now)
      and now.bookings.has(booking)
    :withdrew(district_id) =>
      differ_only_for(district_id, was, now) and now.booking_of(district_id) is none
    :closed => now.status is :closed(_) and now.plan == was.plan and now.bookings == was.bookings
    :canceled => was.status is :open and now == Outing { ..was, status: :canceled }
    :called_off(days) => was.status is :closed(_)
      and now == Outing { ..was, status: :canceled }
      and days == was.reserved_days()
    :amended(district_id, amendment) => was.status is :closed(_)
      and differ_only_for(district_id, was, now)
      and was.booking_of(district_id) is some(had)
      and amendment.applied_to(had) is some(has)
      and now.bookings.has(has)
  }
}

// An entry leaves nothing out: it can't describe two changes that end with a different plan or
// different bookings.
pub proof fn entry_tells_all(event: Event, was: Outing, one: Outing, other: Outing) {
  require describes(event, was, one) and describes(event, was, other)
  claim one.plan == other.plan
  claim every booking in one.bookings { other.bookings.has(booking) }
}

// What the mail relies on: an entry tells whose days have changed.
pub proof fn entry_tells_whose_days(event: Event, was: Outing, now: Outing, district_id: Str) {
  require describes(event, was, now)

  spec (had, has) = (was.booking_of(district_id), now.booking_of(district_id))
  claim match event {
    :booked(booking) if booking.district_id == district_id => has == booking
    :withdrew(id) if id == district_id => had is not none and has is none
    :amended(id, _) if id == district_id => has?.days != had?.days
    else => has == had
  }

  match event {
    :booked(booking) => others_keep_their_bookings(booking.district_id, was, now)
    :withdrew(id) | :amended(id, _) => others_keep_their_bookings(id, was, now)
    else => {}
  }
}

proof fn others_keep_their_bookings(district_id: Str, was: Outing, now: Outing) {
  require differ_only_for(district_id, was, now)
  claim every id: Text {
    id == district_id or now.booking_of(id) == was.booking_of(id)
  }
}

fn differ_only_for(district_id: Str, was: Outing, now: Outing) -> Bool {
  now.plan == was.plan
    and now.status == was.status
    and now.bookings_except(district_id) == was.bookings_except(district_id)
}

// ## Allowances

pub fn manager_sets_allowances(before: State, after: State, tx: Tx) -> Bool {
  after.allowances.all_changes(before.allowances, (_, _, _) => is_by_manager(tx))
}

// Only a district whose own booking has changed is held to this. One district's withdrawal can
// raise the others' charges, and it's still allowed.
pub fn bookings_fit_allowances(before: State, after: State) -> Bool {
  after.outings.all_changes(before.outings, (_, was, new_row) => {
    now = new_row else return true
    now.bookings.all(booking => {
      if was is some(earlier) and earlier.bookings.has(booking) { return true }
      (id, year) = (booking.district_id, now.plan.year())
      charged(after, id, year) <= max(charged(before, id, year), allowed(after, id, year))
    })
  })
}

// This can be broken by closing an outing, by giving a day back in one, or by lowering an
// allowance.
pub fn fixed_charges_fit_allowances(before: State, after: State) -> Bool {
  closings_fit = after.outings.all_changes(before.outings, (_, old_row, new_row) => {
    now = new_row else return true
    if old_row is some(was) and was.status is :closed(_) and now.status is :closed(_) {
      // A closed outing keeps its year, so only a charge that has risen needs a look.
      return now.bookings.all(it => {
        now.cost_to(it.district_id) <= was.cost_to(it.district_id)
          or covers_closed_outings(after, it.district_id, now.plan.year())
      })
    }

    is_covered(after, now)
  })

  closings_fit and after.allowances.all_changes(before.allowances, ((district_id, year), _, _) => {
    covers_closed_outings(after, district_id, year)
  })
}

pub fn all_fixed_charges_fit(db: State) -> Bool {
  claim if result { exact.all_fit(db) }

  proof exact.closed_outings_are_enough(db)
  db.outings.all().values().all(outing => is_covered(db, outing))
}

fn is_covered(db: State, outing: Outing) -> Bool {
  claim result == exact.is_covered(db, outing)

  outing.status is not :closed(_)
    or outing.bookings.all(it => covers_closed_outings(db, it.district_id, outing.plan.year()))
}

fn covers_closed_outings(db: State, district_id: Str, year: Int) -> Bool {
  claim result == (exact.fixed(db, district_id, year) <= exact.allowed(db, district_id, year))

  closed = db.outings_in(year).filter(((_, outing)) => outing.status is :closed(_))
  proof exact.year_has_all_charges(db, district_id, year)
  prove closed.sum(row => row.1.exact_cost(district_id)) == exact.fixed(db, district_id, year)
  closed.sum(((_, outing)) => outing.cost_to(district_id)) <= allowed(db, district_id, year)
}

// The mutations go by share/ledger.stet. These add things up by themselves, so that one slip can't
// get past both.
fn charged(db: State, district_id: Str, year: Int) -> HalfDays {
  claim Int(result) == exact.charged(db, district_id, year)

  db.outings_in(year).sum(((_, outing)) => outing.cost_to(district_id))
}

fn allowed(db: State, district_id: Str, year: Int) -> HalfDays {
  claim Int(result) == exact.allowed(db, district_id, year)

  stored = db.allowances.get((district_id, year)) else return 0
  half_days.of_days(stored.read(private_rows.read_as(district_id)) else 0)
}
