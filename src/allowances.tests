import test_tabs { css }
import server/scenarios { TestClient, becomes_true }
import ./helpers/region { set_up_region, set_up_season }
import ./helpers/screens { rows_of }
import ./main { play }

fn allowances_shown_to(client: TestClient, year: Year) -> List<Text> {
  standings = client.send(Server.allowances.standings(year))
  standings.map(it => "{it.district.name} {it.balance.allowance}")
}

test "an allowance is for one district and one year" with scenarios {
  play(() => {
    region = set_up_region()
    _ = region.manager.send(Server.allowances.set(region.coast, 2028, Edit.of(0, 7)))
    expect allowances_shown_to(region.manager, 2027) == ["North 20", "Coast 10", "Hills 5"]
    expect allowances_shown_to(region.manager, 2028) == ["North 0", "Coast 7", "Hills 0"]
  })
}

test "an engineer sees only their own district's allowance, and can't set it" with scenarios {
  play(() => {
    region = set_up_region()
    expect allowances_shown_to(region.carl, 2027) == ["Coast 10"]
    expect region.carl.send(Server.allowances.standing(region.north, 2027)) fails e
      and e.message == "Only a district's own engineers can see its allowance."
    raising = Server.allowances.set(region.coast, 2027, Edit.of(10, 99))
    expect region.carl.send(raising) fails e and e.kind is :forbidden
  })
}

test "a manager whose screen is out of date doesn't undo a newer allowance" with scenarios {
  play(() => {
    region = set_up_region()
    _ = region.manager.send(Server.allowances.set(region.north, 2027, Edit.of(20, 30)))
    expect region.manager.send(Server.allowances.set(region.north, 2027, Edit.of(20, 21))) fails e
      and e.code == "changed_elsewhere"
    expect allowances_shown_to(region.nina, 2027) == ["North 30"]
  })
}

// ## Through the page

test "a manager sees each district's year, and sets next year's allowance"
    with scenarios, test_tabs {
  play(() => {
    region = set_up_region()
    region.book(region.nina, region.north, [7, 8, 9, 10, 11])
    region.book(region.carl, region.coast, [12, 13, 14])
    tab = region.manager.open_tab("/districts")
    expect rows_of(tab) == [
      "Coast | 10 | 0 | 4½ | 5½ | 2½",
      "Hills | 5 | 0 | 0 | 5 | 0",
      "North | 20 | 0 | 7½ | 12½ | 1½",
    ]
    expect tab.texts(css(".stats dd")) == ["35", "0", "12", "4"]

    region.close(region.manager)
    expect becomes_true(5s, () => rows_of(tab)[2] == "North | 20 | 7½ | 0 | 12½ | 1½")
    expect tab.attribute(css("tbody tr:last-child .meter"), "aria-label")
      == "7½ days fixed and 0 days reserved, of 20 days"

    tab.click("Next year")
    tab.click("Set the allowance of North")
    tab.type("Days in 2028", "25")
    tab.click("Save")
    expect rows_of(tab)[2] == "North | 25 | 0 | 0 | 25 | 0"
    expect allowances_shown_to(region.nina, 2027) == ["North 20"]
  })
}

test "a district's statement lists what it's charged for, and adds up" with scenarios, test_tabs {
  play(() => {
    region = set_up_season()
    tab = region.carl.open_tab("/")
    tab.click("Allowance")
    expect rows_of(tab) == [
      "Eel River | Mar 5 | Closed | 1 | ½ | 1½ | 1½",
      "Salt Canyon | Apr 13 – Apr 15 | Open | 3 | 1½ | 4½ | 2½",
    ]
    expect tab.texts(css(".stats dd")) == ["10", "1½", "4½", "4", "4"]
    expect tab.attribute(css(".meter .fixed"), "style") is some(fixed) and fixed.contains("15")
    expect tab.attribute(css(".meter .reserved"), "style") is some(open) and open.contains("45")

    tab.click("Previous year")
    expect tab.is_visible("It has no days in any outing of 2026.")
    tab.visit("/districts/{region.north}")
    expect tab.is_visible("Only a district's own engineers can see its allowance.")
  })
}

test "the meter of a district that's over its allowance is as long as its charges"
    with scenarios, test_tabs {
  play(() => {
    region = set_up_season()
    _ = region.manager.send(Server.allowances.set(region.coast, 2027, Edit.of(10, 5)))
    tab = region.carl.open_tab("/districts/{region.coast}")
    expect tab.texts(css(".stats dd")) == ["5", "1½", "4½", "-1", "4"]
    expect tab.attribute(css(".meter.over .reserved"), "style") is some(open)
      and open.contains("75")
  })
}
