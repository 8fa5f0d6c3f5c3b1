// What the booking form says is held, and what is only ticked. North has April 7 to 9 at Salt
// Canyon, and Coast has April 13.
import test_tabs { browser_only, css }
import server/scenarios { TestClient, wait }
import ../share/outing { Booking }
import ../share/plan { Plan }
import ../share/samples { april, booking, canyon_plan }
import ./helpers/accounts { invited }
import ./helpers/region { Region, set_up_shared_outing }
import ./helpers/screens { charge, rows_of, squares, ticked_days, unsaved }
import ./main { play }
import ./people

test "a ticked day isn't shown as held until it's reserved, even after a reload"
    with scenarios, test_tabs {
  play(() => {
    region = set_up_shared_outing()
    tab = region.open_canyon(region.hana)
    tab.resize(each(1280, 390), 800)
    tab.click("Apr 11")
    if each(false, true) { tab.reload() }
    expect squares(tab, [10, 11]) == ["Free", "Not yet reserved"]
    expect unsaved(tab) == ["Your ticks aren't saved.", "They would reserve Apr 11."]
    expect charge(tab) == "Would be charged 2 days"

    tab.click("Reserve")
    expect squares(tab, [10, 11]) == ["Free", "Hills"]
    expect unsaved(tab) == [] and charge(tab) == "Charged 2 days"
  })
}

test "an unticked day is shown as held until it's given up" with scenarios, test_tabs {
  play(() => {
    region = set_up_shared_outing()
    tab = region.open_canyon(region.nina)
    tab.click("Apr 9")
    expect squares(tab, [8, 9, 10]) == ["North", "North Giving up", "Free"]
    expect unsaved(tab) == ["Your ticks aren't saved.", "They would give up Apr 9."]
    expect charge(tab) == "Would be charged 4½ days"
    expect rows_of(tab)[0] == "North | 3 | 3.00 | 3 | 6 | 1"

    tab.click("Apr 9")
    expect squares(tab, [8, 9, 10]) == ["North", "North", "Free"]
    expect unsaved(tab) == [] and charge(tab) == "Charged 6 days"
  })
}

// Changes North's days, and waits for every screen to hear of it.
fn give_north(region: Region, client: TestClient, days: [Int]) {
  region.book(client, region.north, days)
  wait(5s)
}

test "if the held days change under unsaved ticks, nothing is saved until one or the other is chosen"
    with scenarios, test_tabs {
  play(() => {
    region = set_up_shared_outing()
    other = if each(true, false) {
      copy region.manager
    } else {
      invited("ned", :engineer(region.north)).0
    }

    tab = region.open_canyon(region.nina)
    tab.click("Apr 10")
    give_north(region, other, [7, 8, 9, 11])
    expect unsaved(tab) == [
      "North's days have changed. It now holds Apr 7 – Apr 9 and Apr 11.",
      "Your ticks aren't saved.",
      "They would reserve Apr 10.",
      "They would give up Apr 11.",
      "Nothing can be saved until you choose:",
    ]
    expect squares(tab, [10, 11, 16]) == ["Not yet reserved", "North Giving up", "Free"]
    expect tab.is_disabled("Save changes")
    tab.press_in("Apr 10", "enter")
    expect region.outing().bookings[0] == booking(region.north, [7, 8, 9, 11])

    if each(true, false) {
      tab.click("Take the held days")
      expect ticked_days(tab) == [7, 8, 9, 11] and unsaved(tab) == []
    } else {
      tab.click("Keep my ticks")
      expect unsaved(tab).has("They would give up Apr 11.")
      tab.click("Save changes")
      expect region.outing().bookings[0] == booking(region.north, [7, 8, 9, 10])
      expect unsaved(tab) == [] and charge(tab) == "Charged 7 days"
    }
  })
}

test "ticks that match the held days follow them, and the bridges stay as typed"
    with scenarios, test_tabs {
  play(() => {
    region = set_up_shared_outing()
    tab = region.open_canyon(region.nina)
    for _ in 0..2 { tab.click("Apr 7") }
    tab.type("Bridges to inspect", "Dry Fork")
    give_north(region, region.manager, [14, 15])
    expect squares(tab, [7, 8, 9, 14, 15]) == ["Free", "Free", "Free", "North", "North"]
    expect unsaved(tab) == [] and charge(tab) == "Charged 4½ days"
    tab.click("Save changes")
    expect region.outing().bookings[0]
      == Booking { ..booking(region.north, [14, 15]), work: "Dry Fork" }
  })
}

test "a tick that has come to match the held days doesn't come back after a reload or Back"
    with scenarios, test_tabs {
  play(() => {
    region = set_up_shared_outing()
    tab = region.open_canyon(region.nina)
    for day in ["Apr 9", "Apr 10"] { tab.click(day) }
    is_away = each(false, true)
    if is_away { tab.click("Calendar") }
    give_north(region, region.manager, [7, 8, 10])
    if is_away { tab.back() } else { tab.reload() }
    give_north(region, region.manager, [9, 14])
    expect ticked_days(tab) == [9, 14] and unsaved(tab) == []
  })
}

test "a save that's on its way doesn't give up a day that the form hadn't shown"
    with scenarios, test_tabs {
  play(() => {
    region = set_up_shared_outing()
    tab = region.open_canyon(region.nina)
    tab.click("Apr 10")
    tab.set_network(:late_request(5s))
    tab.click("Save changes")
    region.book(region.manager, region.north, [7, 8, 9, 11])
    tab.set_network(:ok)
    wait(20s)
    expect region.outing().bookings[0] == booking(region.north, [7, 8, 9, 11])
    expect unsaved(tab).has("They would give up Apr 11.")
    tab.click("Keep my ticks")
    tab.click("Save changes")
    expect region.outing().bookings[0] == booking(region.north, [7, 8, 9, 10])
  })
}

test "two people who change the bridges at once are still asked which to keep"
    with scenarios, test_tabs {
  play(() => {
    region = set_up_shared_outing()
    (tab, office) = (region.open_canyon(region.nina), region.open_canyon(region.manager))
    tab.click("Apr 10")
    tab.type("Bridges to inspect", "Dry Fork")
    office.click("Act for North")
    office.type("Bridges to inspect", "Mill Creek")
    office.click("Save changes")
    wait(5s)
    tab.click("Save changes")
    expect region.outing().bookings[0].work == "Mill Creek"
    tab.click("Keep mine")
    tab.click("Save changes")
    expect region.outing().bookings[0]
      == Booking { ..booking(region.north, [7, 8, 9, 10]), work: "Dry Fork" }
  })
}

test "an engineer who is moved to another district doesn't take their ticks along"
    with scenarios, test_tabs {
  play(() => {
    region = set_up_shared_outing()
    (ned, ned_id) = invited("ned", :engineer(region.north))
    tab = region.open_canyon(ned)
    tab.click("Apr 10")
    _ = region.manager.send(Server.people.set_job(ned_id, :engineer(region.coast)))
    wait(5s)
    expect squares(tab, [9, 10, 13]) == ["North", "Free", "Coast"]
    expect ticked_days(tab) == [13] and unsaved(tab) == []
  })
}

test "withdrawing leaves the form empty and ready to use" with scenarios, test_tabs {
  play(() => {
    region = set_up_shared_outing()
    is_manager = each(false, true)
    tab = region.open_canyon(if is_manager { region.manager } else { region.nina })
    if is_manager { tab.click("Act for North") }
    tab.type("Bridges to inspect", "Mill Creek")
    if each(false, true) { tab.click("Save changes") }
    tab.click("Apr 10")
    tab.type("Bridges to inspect", "Dry Fork")
    tab.click("Withdraw")
    tab.click("Withdraw it")
    if each(false, true) { tab.reload() }
    expect squares(tab, [7, 8, 9, 10]) == ["Free", "Free", "Free", "Free"]
    expect ticked_days(tab) == [] and unsaved(tab) == [] and charge(tab) == ""
    expect tab.value("Bridges to inspect") == "" and tab.texts(css("#notices")) == []
    expect rows_of(tab) == ["Coast | 1 | 4.00 | 4 | 5 | 0"]

    for day in ["Apr 7", "Apr 8", "Apr 9"] { tab.click(day) }
    tab.click("Reserve")
    expect charge(tab) == "Charged 6 days"
    expect region.outing().bookings[1] == booking(region.north, [7, 8, 9])
  })
}

test "a save or a withdrawal whose reply is lost leaves nothing unsaved, and asks nothing"
    with scenarios, test_tabs {
  play(() => {
    region = set_up_shared_outing()
    tab = region.open_canyon(region.nina)
    tab.click("Apr 10")
    tab.set_network(:lost_reply(1))
    tab.click("Save changes")
    give_north(region, region.manager, [14, 15])
    wait(20s)
    expect ticked_days(tab) == [14, 15] and unsaved(tab) == []

    tab.reload()
    tab.click("Apr 10")
    tab.set_network(:lost_reply(1))
    tab.click("Withdraw")
    tab.click("Withdraw it")
    wait(20s)
    expect ticked_days(tab) == [] and unsaved(tab) == [] and tab.is_enabled("Reserve")
  })
}

test "a tick on a day that has become a travel day has to be dropped" with scenarios, test_tabs {
  play(() => {
    region = set_up_shared_outing()
    tab = region.open_canyon(region.hana)
    for day in ["Apr 15", "Apr 16"] { tab.click(day) }
    region.revise(Plan { ..canyon_plan(), returns: april(17) })
    wait(5s)
    expect tab.is_visible("No longer free: Apr 16")
    expect unsaved(tab) == ["Your ticks aren't saved.", "They would reserve Apr 15."]
    expect charge(tab) == "Would be charged 2 days"
    tab.click("Reserve")
    expect tab.is_visible("April 16 isn't one of this outing's working days.")

    tab.click("Drop")
    tab.click("Reserve")
    expect region.outing().bookings[2] == booking(region.hills, [15])
    expect [region.north, region.coast, region.hills].map(id => "{region.outing().cost_to(id)}")
      == ["5½", "1½", "2"]
  })
}

test "the form comes back if the manager puts off leaving after that day has come"
    with scenarios, test_tabs {
  play(() => {
    region = set_up_shared_outing().on(april(5))
    tab = region.open_canyon(region.nina)
    expect tab.is_visible("The truck has left, so only the fleet manager can change these days.")
    expect tab.texts(css(".desk dt"))
      == ["Work", "Share of travel, for now", "Charged", "Going alone"]
    region.revise(Plan { ..canyon_plan(), leaves: april(6), days_out: 1, days_back: 3 })
    wait(5s)
    tab.click("Apr 9")
    tab.click("Save changes")
    expect region.outing().bookings[0] == booking(region.north, [7, 8])
    expect region.days_left() == ["15½", "7½", "5"]
  })
}

// `stet test --browser` runs this.
test "the marks and the question can be read whole at any width" with scenarios, test_tabs {
  browser_only()
  play(() => {
    region = set_up_shared_outing()
    tab = region.open_canyon(region.nina)
    tab.click("Apr 10")
    give_north(region, region.manager, [7, 8, 9, 11])
    for width in [360, 390, 640, 960, 1280] {
      tab.resize(width, 800)
      expect tab.texts(css(".choice em")) == ["Not yet reserved", "Giving up"]
      expect tab.texts(css(".unsaved button")) == ["Keep my ticks", "Take the held days"]
      expect not tab.overflows_horizontally(css(".choice, .choice em, .unsaved, .unsaved *, html"))
    }
  })
}
