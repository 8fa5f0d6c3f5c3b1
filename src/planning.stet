// What a fleet manager does to an outing.
import calls { Edit, Seen }
import server/backend { Staff, Tx, User }
import ../share/outing { Outing, Terms }
import ../share/plan { Plan }
import ./access
import ./allowances
import ./districts
import ./exact
import ./saving
import ./state { Event, State }
import ./wording

export mutation post(_: Staff, edit db: State, edit tx: Tx, plan: Plan) -> Text {
  id = tx.new_id()
  check_not_past(db, tx.now, plan)
  check_truck_is_free(db, id, plan)
  saving.add(edit db, edit tx, id, plan)
  id
}

export mutation revise(
  staff: Staff,
  edit db: State,
  edit tx: Tx,
  id: Text,
  change: Edit<Plan>,
) -> Plan {
  outing = access.open_outing(db, id)
  plan = change.over(outing.plan)
  if plan == outing.plan { return plan }

  if plan.leaves != outing.plan.leaves { check_not_past(db, tx.now, plan) }
  check_truck_is_free(db, id, plan)
  check_suits_bookings(db, outing, plan)
  event = Event.edited(was: outing.plan, now: plan)
  saving.save(edit db, edit tx, User.of_staff(staff), id, event, outing, Outing { ..outing, plan })
  plan
}

// `seen` is the outing as the manager saw it, so the shares that are fixed are those on their
// screen.
export mutation close(staff: Staff, edit db: State, edit tx: Tx, id: Text, seen: Seen<Terms>) {
  outing = access.open_outing(db, id)
  seen.check_unchanged(outing.terms())
  if outing.bookings.is_empty() {
    fail calls.invalid("Nobody has joined, so there's nobody to charge. You can cancel it instead.")
  }

  for done, booking in outing.bookings {
    invariant every i in 0..done { can_pay(db, outing, outing.bookings[i].district_id) }

    check_can_pay(db, User.of_staff(staff), outing, booking.district_id)
  }

  closed = outing.closed()
  saving.save(edit db, edit tx, User.of_staff(staff), id, :closed, outing, closed)

  // For the rule that closed outings never charge a district more than its allowance.
  spec year = closed.plan.year()
  prove every district_id: Text {
    exact.fixed(db, district_id, year)
      == exact.fixed(old db, district_id, year) + outing.exact_cost(district_id)
  }

  prove every booking in closed.bookings {
    exact.fixed(db, booking.district_id, year) <= exact.allowed(db, booking.district_id, year)
  }
}

export mutation cancel(staff: Staff, edit db: State, edit tx: Tx, id: Text, seen: Seen<Terms>) {
  outing = access.outing_to_cancel(db, id)
  seen.check_unchanged(outing.terms())
  if outing.cancel_refusal(db.today(tx.now)) is some(reason) { fail calls.invalid(reason) }
  canceled = outing.canceled()
  event: Event = if outing.status is :open {
    :canceled
  } else {
    :called_off(outing.reserved_days())
  }

  saving.save(edit db, edit tx, User.of_staff(staff), id, event, outing, canceled)
}

fn check_not_past(db: State, now: Moment, plan: Plan) {
  if plan.leaves < db.today(now) {
    fail calls.invalid("That day has already passed.", field: "leaves")
  }
}

fn check_truck_is_free(db: State, id: Str, plan: Plan) {
  claim succeeds == exact.is_truck_free(db, id, plan)

  for (other_id, other) in db.outings_in(plan.year()) {
    if other_id == id or other.status is :canceled or not other.plan.overlaps(plan) { continue }
    (leaves, returns) = (wording.day(other.plan.leaves), wording.day(other.plan.returns))
    fail calls.invalid("The truck is away at {other.plan.area} from {leaves} to {returns}.")
  }
}

fn check_suits_bookings(db: State, outing: Outing, plan: Plan) {
  if not outing.bookings.is_empty() and plan.travel() != outing.plan.travel() {
    fail calls.invalid(
      "Districts have joined on the promise of {outing.plan.travel().with_unit()} of travel, so that can't change."
    )
  }

  for booking in outing.bookings {
    left_out = booking.days.first_where(day => not plan.is_working_day(day)) else continue
    name = districts.get(db, booking.district_id).name
    fail calls.invalid(
      "{name} has reserved {wording.day(left_out)}, so that has to stay a working day."
    )
  }
}

// A district's charge fitted when it reserved, but its share or its allowance may have changed
// since.
fn check_can_pay(db: State, manager: User, outing: Outing, district_id: Str) {
  claim succeeds
    == (allowances.may_ask(db, manager, district_id) and can_pay(db, outing, district_id))

  standing = allowances.standing_of(db, manager, district_id, outing.plan.year())
  excess = standing.balance.fixed + outing.cost_to(district_id) - standing.balance.allowance
  if excess > 0 {
    fail calls.invalid(
      "Closing would put {standing.district.name} {excess.with_unit()} over its allowance. Raise that, or take off some of its days."
    )
  }
}

spec fn can_pay(db: State, outing: Outing, district_id: Str) -> Bool {
  year = outing.plan.year()
  exact.fixed(db, district_id, year) + outing.exact_cost(district_id)
    <= exact.allowed(db, district_id, year)
}
