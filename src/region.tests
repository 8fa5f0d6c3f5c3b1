// The region that most scenes start from.
import calls { Edit, Seen }
import test_tabs { BrowserTab, css }
import time
import server/scenarios { TestClient, move_clock }
import ../share/ledger { Allowance }
import ../share/outing { Outing, april, canyon_plan }
import ./account { signed_in }
import ./allowances
import ./bookings { Request }
import ./districts
import ./outings
import ./people { invited }
import ./planning

// Each engineer's name begins as their district's does. `canyon` is an outing that nobody has
// joined.
pub data Region {
  manager: TestClient,
  nina: TestClient,
  carl: TestClient,
  hana: TestClient,
  north: Text,
  coast: Text,
  hills: Text,
  canyon: Text,
}

pub fn set_up_region() -> Region {
  manager = signed_in("manager")
  north = add_district(manager, "North", 20)
  coast = add_district(manager, "Coast", 10)
  hills = add_district(manager, "Hills", 5)
  Region {
    nina: invited("nina", :engineer(north)).0,
    carl: invited("carl", :engineer(coast)).0,
    hana: invited("hana", :engineer(hills)).0,
    canyon: manager.send(Server.planning.post(canyon_plan())),
    manager,
    north,
    coast,
    hills,
  }
}

pub fn add_district(manager: TestClient, name: Str, allowance: Allowance) -> Text {
  id = manager.send(Server.districts.add(name))
  _ = manager.send(Server.allowances.set(id, 2027, Edit.of(0, allowance)))
  id
}

// ## Steps in the outing to Salt Canyon, each as from a fresh screen

pub fn Region.outing(self) -> Outing { @manager.send(Server.outings.get(@canyon)) }

// Replaces a district's days with these days of April.
pub fn Region.book(self, client: TestClient, district_id: Str, days: [Int]) {
  was = client.send(Server.bookings.desk(@canyon, district_id)).request
  now = Request { ..was, days: days.map(day => april(day)) }
  _ = client.send(Server.bookings.reserve(@canyon, district_id, Edit.of(was, now)))
}

pub fn Region.give_up(self, client: TestClient, district_id: Str) {
  outing = client.send(Server.outings.get(@canyon))
  booking = outing.booking_of(district_id) else panic("it has no days there")
  client.send(Server.bookings.withdraw(@canyon, Seen.of(booking)))
}

pub fn Region.close(self, client: TestClient) {
  client.send(Server.planning.close(@canyon, Seen.of(@outing().terms())))
}

// Gives what's left of North's, Coast's and Hills' allowances.
pub fn Region.days_left(self) -> List<Text> {
  @manager.send(Server.allowances.standings(2027)).map(it => "{it.balance.left()}")
}

// Moves the clock on to this day. Sessions may end meanwhile.
pub fn skip_to(day: time.Date) {
  move_clock(24h * time.days_between(time.date(Clock.now()), day))
}

// Gives each row of the screen's table, leaving out its cells that have buttons or no text.
pub fn rows_of(tab: BrowserTab) -> List<Text> {
  List.filled_by(tab.count(css("tbody tr")), i => {
    tab.texts(css("tbody tr:nth-of-type({i + 1}) td:not(:has(button))"))
      .filter(cell => not cell.is_empty())
      .join(" | ")
  })
}
