import calls { Edit, Seen }
import time
import server/access_test { Customer }
import server/scenarios { TestClient, anonymous, move_clock }
import server/two_worlds
import ../share/outing { Booking, Loss }
import ../share/plan { Plan }
import ../share/samples { april, canyon_plan }
import ./allowances
import ./amendments
import ./bookings { Request }
import ./districts
import ./helpers/accounts { invited, lone_engineer, signed_in }
import ./helpers/region { Region, add_district, canyon_travel, seen_by, set_up_region }
import ./main { play }
import ./outings
import ./people { Job }
import ./planning

// This fails if a user can see or change what's another's, or use what's only for managers. It
// finds each export by itself. Whatever the app means to share is listed here.
test "each route keeps users apart" with scenarios {
  set_time_limit(5m)
  access_test.run(play, set_up_users, [
    :shared("/_calls/account/join"),
    :shared("/_calls/reset/*"),
    :shared("/_calls/districts/list"),
    :shared("/_calls/outings/*"),
    :shared("/charges/*"),
    :shared_input("/_calls/amendments/*", "id"),
    :shared_input("/_calls/bookings/*", "id"),  // Any district may join any outing.
  ])
}

test "a visitor sees none of what's shared among those who are signed in" with scenarios {
  play(() => {
    (id, visitor) = (set_up_region().canyon, anonymous())
    replies = [
      visitor.post_call(Server.districts.list()),
      visitor.post_call(Server.outings.in_year(2027)),
      visitor.post_call(Server.outings.in_month(none)),
      visitor.post_call(Server.outings.open()),
      visitor.post_call(Server.outings.get(id)),
      visitor.post_call(Server.outings.history(id)),
    ]
    expect replies.all(reply => reply.status() == 401)
  })
}

// The first test lets a `:shared` route send anything. This one plays a scene twice, changing only
// a secret, and fails if any route then sends an outsider something different.
test "only a manager can tell what someone's email address is" with scenarios {
  set_time_limit(5m)
  two_worlds.run(play, worlds => {
    region = set_up_region()
    (manager, job) = (region.manager, Job.engineer(region.north))
    _ = worlds.secretly_either(
      owner: manager,
      outsiders: [region.carl, anonymous()],
      () => manager.post_call(Server.people.invite("Ann", "ann@example.com", job)),
      () => manager.post_call(Server.people.invite("Ann", "amy@example.com", job)),
    )
    try_to_decide(region, region.carl)
  })
}

test "no district can tell what another's allowance is" with scenarios {
  set_time_limit(5m)
  two_worlds.run(play, worlds => {
    // North is then over its allowance in one world, and well within it in the other.
    region = set_up_region()
    region.book(region.nina, region.north, [7, 8])
    _ = worlds.secretly_either(
      owner: region.manager,
      outsiders: [region.carl, anonymous()],
      () => region.manager.post_call(Server.allowances.set(region.north, 2027, Edit.of(20, 1))),
      () => region.manager.post_call(Server.allowances.set(region.north, 2027, Edit.of(20, 99))),
    )
    worlds.also_get(["/charges/2027"])
    try_to_raise_norths_charge(region)
    try_to_decide(region, region.carl)
  })
}

// A manager's spreadsheet has a row for Hills in just one of the worlds.
test "no district can tell whether another has an allowance at all" with scenarios {
  set_time_limit(5m)
  two_worlds.run(play, worlds => {
    region = set_up_region()
    _ = worlds.secretly_either(
      owner: region.manager,
      outsiders: [region.carl, anonymous()],
      () => region.manager.post_call(Server.allowances.set(region.hills, 2027, Edit.of(5, 0))),
      () => region.manager.post_call(Server.allowances.set(region.hills, 2027, Edit.of(5, 9))),
    )
    worlds.also_get(["/charges/2027"])
    try_to_decide(region, region.carl)
  })
}

// Coast's engineer asks for more days in North's name, and then joins and leaves it with the
// travel.
fn try_to_raise_norths_charge(region: Region) {
  (carl, id) = (region.carl, region.canyon)
  held = bookings.request_in(region.outing(), region.north)
  more = Edit.of(held, Request { ..held, days: held.days + [april(9)] })
  _ = carl.post_call(Server.bookings.reserve(id, region.north, canyon_travel(), more))
  region.book(carl, region.coast, [13, 14])
  region.give_up(carl, region.coast)
}

// two_worlds can't make up the arguments of these calls.
fn try_to_decide(region: Region, outsider: TestClient) {
  seen = Seen.of(region.outing().terms())
  for client in [copy outsider, anonymous()] {
    _ = client.post_call(Server.planning.close(region.canyon, seen))
    _ = client.post_call(Server.planning.cancel(region.canyon, seen))
  }
}

// This is called for each of two users, on one server. If the test can't make an export work, it
// prints a line to add here, and a release waits for that.
fn set_up_users(name: Str) -> Customer {
  manager = signed_in("manager")
  district_id = add_district(manager, name, 50)
  (user, signed_out) = (invited(name, :engineer(district_id)).0, lone_engineer("old-{name}"))
  expect signed_out.post("/_calls/sign_out", "").status() == 204
  (leaver, leaver_id) = invited("left-{name}", :engineer(district_id))
  reserve_and_withdraw(
    manager,
    user,
    district_id,
    if name == access_test.names[0] { 1 } else { 11 },
  )
  lose_and_make_up(manager, user, district_id)
  _ = manager.send(Server.allowances.set(district_id, 2027, Edit.of(50, 1)))  // It's now overrun.
  Customer {
    people: [user],
    staff: [copy manager],  // They may see every user's data.
    staff_only: [
      "/_calls/people/*", "/_calls/districts/add", "/_calls/districts/rename", "/_calls/planning/*",
      "/_calls/allowances/set",
    ],
    refused: [(signed_out, "/_calls/account/me")],
    leavers: [(leaver, manager.new_call(Server.people.set_disabled(leaver_id, true)))],
  }
}

fn reserve_and_withdraw(
  manager: TestClient,
  engineer: TestClient,
  district_id: Str,
  first_day: Int,
) {
  plan = Plan { ..canyon_plan(), leaves: april(first_day), returns: april(first_day + 9) }
  id = manager.send(Server.planning.post(plan))
  booking = Booking { district_id, days: [april(first_day + 3), april(first_day + 4)] }
  change = Edit.of(Request { days: [], work: "" }, Request { days: booking.days, work: "" })
  _ = engineer.send(Server.bookings.reserve(id, district_id, canyon_travel(), change))
  engineer.send(Server.bookings.withdraw(id, Seen.of(booking)))
  _ = engineer.send(Server.bookings.reserve(id, district_id, canyon_travel(), change))
}

// The outing begins today. This then waits for it to end, so that the next user's can too.
fn lose_and_make_up(manager: TestClient, engineer: TestClient, district_id: Str) {
  today = time.date(Clock.now())
  tomorrow = today.plus_days(1) else panic("it's near")
  plan = Plan { area: "Pine Gap", leaves: today, returns: tomorrow, days_out: 0, days_back: 0 }
  id = manager.send(Server.planning.post(plan))
  change = Edit.of(Request { days: [], work: "" }, Request { days: [today], work: "" })
  _ = manager.send(Server.bookings.reserve(id, district_id, Seen.of(plan.travel()), change))
  manager.send(Server.planning.close(id, seen_by(manager, id)))
  manager.send(Server.amendments.make(id, district_id, :lost(Loss { day: today, reason: "Wind" })))
  engineer.send(Server.amendments.make(id, district_id, :made_up(tomorrow)))
  move_clock(48h)
}
