// The region that most scenes start from.
import calls { Edit }
import server/scenarios { TestClient }
import ../share/ledger { Allowance }
import ../share/outing { canyon_plan }
import ./account { signed_in }
import ./allowances
import ./districts
import ./people { invited }
import ./planning

// Each engineer's name begins as their district's does. `canyon` is an outing that nobody has
// joined.
pub data Region {
  manager: TestClient,
  nina: TestClient,
  carl: TestClient,
  hana: TestClient,
  north: Text,
  coast: Text,
  hills: Text,
  canyon: Text,
}

pub fn set_up_region() -> Region {
  manager = signed_in("manager")
  north = add_district(manager, "North", 20)
  coast = add_district(manager, "Coast", 10)
  hills = add_district(manager, "Hills", 5)
  Region {
    nina: invited("nina", :engineer(north)).0,
    carl: invited("carl", :engineer(coast)).0,
    hana: invited("hana", :engineer(hills)).0,
    canyon: manager.send(Server.planning.post(canyon_plan())),
    manager,
    north,
    coast,
    hills,
  }
}

pub fn add_district(manager: TestClient, name: Str, allowance: Allowance) -> Text {
  id = manager.send(Server.districts.add(name))
  _ = manager.send(Server.allowances.set(id, 2027, Edit.of(0, allowance)))
  id
}
