import test_tabs { css }
import server/scenarios
import ./account { joined, signed_in }
import ./main { play }

test "a manager adds districts, but not two with the same name" with scenarios, test_tabs {
  play(() => {
    tab = signed_in("manager").open_tab("/districts")
    for name in ["North", "Coast", " north"] {
      tab.click("Add a district")
      tab.type("Name", name)
      tab.click("Add")
    }

    expect tab.is_visible("There's already a district called North.")
    expect tab.texts(css("tbody .district")) == ["Coast", "North"]
  })
}

test "a district can be renamed, but not to another's name or by an engineer" with scenarios {
  play(() => {
    (manager, ann) = (signed_in("manager"), joined("north"))
    north = copy manager.send(Server.districts.list())[0].id
    _ = manager.send(Server.districts.add("Coast"))
    _ = manager.send(Server.districts.rename(north, Edit.of("north", "North")))
    to_coast = Server.districts.rename(north, Edit.of("North", "COAST"))
    expect manager.send(to_coast) fails e and e.message.contains("already a district called Coast")
    expect ann.send(to_coast) fails e and e.kind is :forbidden
    expect ann.send(Server.districts.list()).map(it => Text(it.name)) == ["North", "Coast"]
  })
}

test "a name that reads the same as another district's is taken" with scenarios {
  play(() => {
    manager = signed_in("manager")
    fork = manager.send(Server.districts.add("North Fork"))
    coast = manager.send(Server.districts.add("Coast"))
    taken = "There's already a district called North Fork."
    for name in ["north  fork", "North\tFork", "North\u{a0}Fork", "North \u{200b}Fork"] {
      expect manager.send(Server.districts.add(name)) fails e and e.message == taken
      expect manager.send(Server.districts.rename(coast, Edit.of("Coast", name))) fails e
        and e.message == taken
    }

    _ = manager.send(Server.districts.add("NorthFork"))
    _ = manager.send(Server.districts.rename(fork, Edit.of("North Fork", "NORTH FORK")))
    expect manager.send(Server.districts.list()).map(it => Text(it.name))
      == ["NORTH FORK", "Coast", "NorthFork"]
  })
}
