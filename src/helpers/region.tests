// The region that most scenes start from.
import calls { Edit, Seen }
import test_tabs { BrowserTab }
import time { Date }
import server/scenarios { TestClient, kill, move_clock, start, wait }
import ../../share/amendment { Amendment }
import ../../share/half_days { HalfDays }
import ../../share/ledger { Allowance }
import ../../share/outing { Outing, Terms }
import ../../share/plan { Area, Plan, TravelDays }
import ../../share/samples { april, canyon_plan, date, lost, march }
import ../allowances
import ../amendments
import ../bookings { Request }
import ../districts
import ../outings
import ../planning
import ./accounts { invited, signed_in }

// Each engineer's name begins as their district's does. `canyon` is always the outing to Salt
// Canyon, which nobody has joined at first.
pub data Region {
  manager: TestClient,
  nina: TestClient,
  carl: TestClient,
  hana: TestClient,
  north: Text,
  coast: Text,
  hills: Text,
  canyon: Text,
}

pub fn set_up_region() -> Region {
  manager = signed_in("manager")
  north = add_district(manager, "North", 20)
  coast = add_district(manager, "Coast", 10)
  hills = add_district(manager, "Hills", 5)
  Region {
    nina: invited("nina", :engineer(north)).0,
    carl: invited("carl", :engineer(coast)).0,
    hana: invited("hana", :engineer(hills)).0,
    canyon: manager.send(Server.planning.post(canyon_plan())),
    manager,
    north,
    coast,
    hills,
  }
}

pub fn add_district(manager: TestClient, name: Str, allowance: Allowance) -> Text {
  id = manager.send(Server.districts.add(name))
  _ = manager.send(Server.allowances.set(id, 2027, Edit.of(0, allowance)))
  id
}

// North has April 7 to 9 at Salt Canyon, for a charge of 6 days, and Coast has April 13, for 2.
pub fn set_up_shared_outing() -> Region {
  region = set_up_region()
  region.book(region.nina, region.north, [7, 8, 9])
  region.book(region.carl, region.coast, [13])
  region
}

// The same, once the manager has closed it and the mail about that has gone.
pub fn set_up_closed_outing() -> Region {
  region = set_up_shared_outing()
  region.close(region.manager)
  wait(10s)
  region
}

// It's April 8, and the manager has marked that day lost.
pub fn set_up_lost_day() -> Region {
  region = set_up_closed_outing().on(april(8))
  region.amend(region.manager, region.north, lost(8))
  wait(10s)
  region
}

// Adds a spring's worth of outings. With the days in brackets for travel, they are:
// - Eel River, March 1 to 7 (2), closed. North has 3 days and Coast 1.
// - Fort Ross, March 9 to 12 (2), canceled. Coast had 1.
// - Pine Gap, March 15 to 26 (3). North has 2 days and Hills 1.
// - Salt Canyon, April 5 to 18 (4). North has 5 days and Coast 3.
// - Lava Beds, April 27 to May 7 (5), which nobody has joined.
pub fn set_up_season() -> Region {
  region = set_up_region()
  eel_river = region.post("Eel River", march(1), march(7), days_out: 1, days_back: 1)
  region.enter(eel_river, region.north, [march(2), march(3), march(4)])
  region.enter(eel_river, region.coast, [march(5)])
  region.close(region.manager, at: eel_river)

  fort_ross = region.post("Fort Ross", march(9), march(12), days_out: 1, days_back: 1)
  region.enter(fort_ross, region.coast, [march(10)])
  region.cancel(at: fort_ross)

  pine_gap = region.post("Pine Gap", march(15), march(26), days_out: 1, days_back: 2)
  region.enter(pine_gap, region.north, [march(16), march(17)])
  region.enter(pine_gap, region.hills, [march(22)])

  region.book(region.nina, region.north, [7, 8, 9, 10, 11])
  region.book(region.carl, region.coast, [13, 14, 15])
  _ = region.post("Lava Beds", april(27), date("2027-05-07"), days_out: 3, days_back: 2)
  region
}

// ## Other outings, and allowances

pub fn Region.post(
  self,
  area: Area,
  leaves: Date,
  returns: Date,
  days_out: TravelDays = 0,
  days_back: TravelDays = 0,
) -> Text {
  @manager.send(Server.planning.post(Plan { area, leaves, returns, days_out, days_back }))
}

// The manager enters a district's first days in an outing.
pub fn Region.enter(self, id: Str, district_id: Str, days: List<Date>) {
  change = Edit.of(Request { days: [], work: "" }, Request { days, work: "" })
  travel = Seen.of(@manager.send(Server.outings.get(id)).plan.travel())
  _ = @manager.send(Server.bookings.reserve(id, district_id, travel, change))
}

pub fn Region.allow(self, district_id: Str, days: Allowance, year: time.Year = 2027) {
  was = @manager.send(Server.allowances.standing(district_id, year)).allowance
  _ = @manager.send(Server.allowances.set(district_id, year, Edit.of(was, days)))
}

// Gives what's left of North's, Coast's and Hills' allowances.
pub fn Region.days_left(self) -> List<Text> {
  @manager.send(Server.allowances.standings(2027)).map(it => "{it.balance.left()}")
}

// ## Steps in an outing, each as from a fresh screen
// They're at Salt Canyon, unless `at` has another outing's id.

pub fn Region.outing(self) -> Outing { @manager.send(Server.outings.get(@canyon)) }

// Gives the days of April that a district holds.
pub fn Region.held_by(self, district_id: Str) -> List<Int> {
  @outing().days_of(district_id).map(day => Int(day.day))
}

pub fn Region.open_canyon(self, client: TestClient) -> BrowserTab {
  client.open_tab("/outings/{@canyon}")
}

// Replaces a district's days with these days of April.
pub fn Region.book(self, client: TestClient, district_id: Str, days: [Int], at: Text? = none) {
  id = at else @canyon
  outing = client.send(Server.outings.get(id))
  (was, travel) = (bookings.request_in(outing, district_id), Seen.of(outing.plan.travel()))
  now = Request { ..was, days: days.map(day => april(day)) }
  _ = client.send(Server.bookings.reserve(id, district_id, travel, Edit.of(was, now)))
}

pub fn Region.give_up(self, client: TestClient, district_id: Str, at: Text? = none) {
  id = at else @canyon
  outing = client.send(Server.outings.get(id))
  booking = outing.booking_of(district_id) else panic("it has no days there")
  client.send(Server.bookings.withdraw(id, Seen.of(booking)))
}

pub fn Region.revise(self, plan: Plan) {
  _ = @manager.send(Server.planning.revise(@canyon, Edit.of(@outing().plan, plan)))
}

pub fn Region.close(self, client: TestClient, at: Text? = none) {
  id = at else @canyon
  client.send(Server.planning.close(id, seen_by(@manager, id)))
}

pub fn Region.cancel(self, at: Text? = none) {
  id = at else @canyon
  @manager.send(Server.planning.cancel(id, seen_by(@manager, id)))
}

pub fn Region.amend(
  self,
  client: TestClient,
  district_id: Str,
  amendment: Amendment,
  at: Text? = none,
) {
  client.send(Server.amendments.make(at else @canyon, district_id, amendment))
}

// ## Arguments for calls that a test makes itself

pub fn seen_by(client: TestClient, id: Str) -> Seen<Terms> {
  Seen.of(client.send(Server.outings.get(id)).terms())
}

pub fn first_request(days: [Int]) -> Edit<Request> {
  Edit.of(Request { days: [], work: "" }, Request { days: days.map(day => april(day)), work: "" })
}

pub fn canyon_travel() -> Seen<HalfDays> { Seen.of(canyon_plan().travel()) }

// ## The clock

// Moves the clock on to this day. Sessions may end meanwhile.
pub fn skip_to(day: Date) {
  move_clock(24h * time.days_between(time.date(Clock.now()), day))
}

pub fn Region.signed_in_again(self) -> Region {
  Region {
    ..self,
    manager: signed_in("manager"),
    nina: signed_in("nina"),
    carl: signed_in("carl"),
    hana: signed_in("hana"),
  }
}

// Moves the clock on to this day, and signs everyone in again.
pub fn Region.on(self, day: Date) -> Region {
  skip_to(day)
  @signed_in_again()
}

// Moves the clock on to a minute before this day begins in Denver. Summer time starts there during
// March 14.
pub fn skip_to_minute_before(day: Date) {
  midnight = day.start_of_day() + if day > march(14) { 6h } else { 7h }
  move_clock(midnight - 1m - Clock.now())
}

// Restarts the server on Denver's time, a minute before this day, and signs everyone in again.
pub fn Region.in_denver_just_before(self, day: Date) -> Region {
  kill()
  start(["TIME_ZONE=America/Denver"])
  skip_to_minute_before(day)
  @signed_in_again()
}
