// Salt Canyon has 4 days of travel. North is allowed 20 days, Coast 10 and Hills 5.
import tasks
import test_tabs { css }
import server/scenarios { anonymous, becomes_true, kill, move_clock, start, wait }
import ../share/plan { Plan }
import ../share/samples { april, canyon_plan }
import ./helpers/accounts { signed_in }
import ./helpers/region { canyon_travel, first_request, set_up_region, skip_to }
import ./helpers/screens { rows_of }
import ./main { play }
import ./outings
import ./planning

test "travel is shared again as districts join and withdraw" with scenarios {
  play(() => {
    region = set_up_region()
    region.book(region.nina, region.north, [7, 8, 9])
    expect region.days_left() == ["13", "10", "5"]
    region.book(region.carl, region.coast, [10])
    expect region.days_left() == ["14", "8", "5"]
    region.give_up(region.nina, region.north)
    expect region.days_left() == ["20", "5", "5"]
  })
}

test "only free working days can be reserved, and each counts once" with scenarios {
  play(() => {
    region = set_up_region()
    region.book(region.nina, region.north, [9, 7, 9])
    expect region.outing().bookings[0].days == [april(7), april(9)]
    refusals: List<(List<Int>, Text)> = [
      ([8, 9], "North already has April 9."),
      ([6], "April 6 isn't one of this outing's working days."),
      ([17], "April 17 isn't one of this outing's working days."),
      ([25], "April 25 isn't one of this outing's working days."),
      ([], "Choose at least one day."),
    ]
    for (days, reason) in refusals {
      expect region.book(region.carl, region.coast, days) fails e and e.message == reason
    }
  })
}

test "a district can spend all of its allowance, and more of it on work by sharing" with scenarios {
  play(() => {
    region = set_up_region()
    expect region.book(region.hana, region.hills, [7, 8, 9]) fails e
      and e.message
        == "With its share of the travel, that would put Hills 2 days over its allowance for 2027."
    region.book(region.nina, region.north, [14, 15, 16])
    region.book(region.hana, region.hills, [7, 8, 9])
    expect region.days_left() == ["15", "10", "0"]
  })
}

test "a district that a withdrawal puts over its allowance can cut back, but not add"
    with scenarios {
  play(() => {
    region = set_up_region()
    region.book(region.nina, region.north, [14, 15, 16])
    region.book(region.hana, region.hills, [7, 8, 9])
    region.give_up(region.nina, region.north)
    expect region.days_left()[2] == "-2"
    expect region.book(region.hana, region.hills, [7, 8, 9, 10]) fails e
      and e.message.contains("3 days over")
    region.book(region.hana, region.hills, [10, 11, 12])
    region.book(region.hana, region.hills, [10, 11])
    expect region.days_left()[2] == "-1"
  })
}

test "only a district's own engineers and the managers can change its days" with scenarios {
  play(() => {
    region = set_up_region()
    region.book(region.manager, region.north, [7])
    not_yours = "You can only change your own district's days."
    expect region.book(region.carl, region.north, [8]) fails e and e.message == not_yours
    expect region.give_up(region.carl, region.north) fails e and e.message == not_yours
    expect region.book(region.manager, "nowhere", [8]) fails e
      and e.message == "There's no such district."
    reserving =
      Server.bookings.reserve(region.canyon, region.coast, canyon_travel(), first_request([8]))
    expect anonymous().send(reserving) fails e and e.kind is :signed_out
  })
}

test "from the day that the truck leaves, only a manager can change days" with scenarios {
  play(() => {
    region = set_up_region()
    skip_to(april(4))
    region.book(signed_in("nina"), region.north, [7, 8])
    skip_to(april(5))
    (nina, manager) = (signed_in("nina"), signed_in("manager"))
    expect region.book(nina, region.north, [7]) fails e and e.message.contains("The truck has left")
    expect region.give_up(nina, region.north) fails e and e.message.contains("The truck has left")
    region.book(manager, region.north, [7])
  })
}

test "the day that the truck leaves begins at midnight in the region" with scenarios {
  play(() => {
    region = set_up_region().in_denver_just_before(april(5))
    region.book(region.nina, region.north, [7])
    move_clock(1m)
    expect region.give_up(region.nina, region.north) fails e
      and e.message.contains("The truck has left")
  })
}

test "an engineer whose screen is out of date doesn't undo a colleague's days" with scenarios {
  play(() => {
    region = set_up_region()
    region.book(region.nina, region.north, [7])
    seen = Seen.of(region.outing().bookings[0])
    region.book(region.manager, region.north, [7, 8])
    reserving =
      Server.bookings.reserve(region.canyon, region.north, canyon_travel(), first_request([12]))
    expect region.nina.send(reserving) fails e and e.code == "changed_elsewhere"
    expect region.nina.send(Server.bookings.withdraw(region.canyon, seen)) fails e
      and e.code == "changed_elsewhere"
    expect region.outing().bookings[0].days == [april(7), april(8)]
  })
}

test "of three districts that want the same day at once, one gets it" with scenarios {
  play(() => {
    region = set_up_region()
    rivals = [
      (copy region.nina, copy region.north),
      (copy region.carl, copy region.coast),
      (copy region.hana, copy region.hills),
    ]
    simulate(only: [], () => {
      replies = tasks.map(rivals, ((engineer, district_id)) => {
        engineer.post_call(
          Server.bookings.reserve(region.canyon, district_id, canyon_travel(), first_request([7]))
        )
      })

      expect replies.count(reply => reply.contains("already has April 7")) == 2
    })

    expect region.outing().bookings.size == 1
  })
}

test "a reservation that's sent again after a crash is saved once" with scenarios {
  play(() => {
    region = set_up_region()
    same_call = region.nina.with_header("idempotency-key", "k1")
    reserving =
      Server.bookings.reserve(region.canyon, region.north, canyon_travel(), first_request([7]))
    _ = same_call.send(reserving)
    kill()
    start([])
    _ = same_call.send(reserving)
    expect region.days_left()[0] == "15"
      and region.nina.send(Server.outings.history(region.canyon)).size == 2
  })
}

test "an edit can't change the travel that districts joined on, or take their days" with scenarios {
  play(() => {
    (region, plan) = (set_up_region(), canyon_plan())
    region.book(region.nina, region.north, [7])
    farther = Server.planning.revise(region.canyon, Edit.of(plan, Plan { ..plan, days_back: 3 }))
    expect region.manager.send(farther) fails e
      and e.message.contains("the promise of 4 days of travel")
    later = Server.planning.revise(region.canyon, Edit.of(plan, Plan { ..plan, leaves: april(6) }))
    expect region.manager.send(later) fails e
      and e.message == "North has reserved April 7, so that has to stay a working day."
    _ = region.manager.send(Server.planning.revise(region.canyon, Edit.of(plan, Plan {
      ..plan,
      returns: april(10),
    })))

    expect region.outing().free_days() == [april(8)]
  })
}

// ## Through the page

test "an engineer sees what joining saves, and is charged what they saw" with scenarios, test_tabs {
  play(() => {
    region = set_up_region()
    region.book(region.nina, region.north, [7, 8, 9, 10, 11])
    tab = region.open_canyon(region.carl)
    expect tab.count(css("input[type=checkbox]")) == 5
    for day in ["Apr 15", "Apr 13", "Apr 14"] { tab.click(day) }
    expect tab.texts(css(".quote dd")) == ["3 days", "1½ days", "4½ days", "7 days"]
    expect tab.texts(css(".quote p"))
      == ["Sharing saves 2½ days", "That leaves 5½ days of the allowance for 2027."]

    tab.type("Bridges to inspect", "Dry Fork")
    tab.click("Reserve")
    expect rows_of(tab)[1] == "Coast Dry Fork | 3 | 1.50 | 1½ | 4½ | 2½"
      and region.days_left()[1] == "5½"

    // The days that are saved aren't counted against the allowance twice.
    tab.click("Apr 13")
    expect tab.is_visible("That leaves 7 days of the allowance for 2027.")
    tab.click("Save changes")
    expect region.days_left()[1] == "7"

    tab.click("Withdraw")
    tab.click("Withdraw it")
    expect region.days_left()[1] == "10"
      and not tab.is_checked("Apr 14")
      and tab.is_visible("Reserve")
  })
}

test "an engineer is warned of going over the allowance, and then refused"
    with scenarios, test_tabs {
  play(() => {
    region = set_up_region()
    tab = region.open_canyon(region.hana)
    tab.click("Reserve")
    expect tab.is_visible("Choose at least one day.")
    for day in ["Apr 7", "Apr 8"] { tab.click(day) }
    expect tab.texts(css(".quote p")) == ["That's 1 day over the allowance for 2027."]
    tab.click("Reserve")
    expect tab.has_text(css("form"), "would put Hills 1 day over") and tab.is_checked("Apr 8")
  })
}

test "a chosen day that another district takes can be dropped" with scenarios, test_tabs {
  play(() => {
    region = set_up_region()
    tab = region.open_canyon(region.carl)
    for day in ["Apr 7", "Apr 8"] { tab.click(day) }
    region.book(region.nina, region.north, [7])
    expect becomes_true(5s, () => tab.is_visible("No longer free: Apr 7"))
    tab.click("Reserve")
    expect tab.is_visible("North already has April 7.")
    tab.click("Drop")
    tab.click("Reserve")
    expect region.outing().bookings[1].days == [april(8)]
  })
}

test "a reservation is stopped if the travel changes before it arrives" with scenarios, test_tabs {
  play(() => {
    (region, plan) = (set_up_region(), canyon_plan())
    tab = region.open_canyon(region.nina)
    tab.click("Apr 12")
    expect tab.texts(css(".quote dd")) == ["1 day", "4 days", "5 days", "5 days"]
    tab.set_network(:late_request(5s))
    tab.click("Reserve")
    farther = Edit.of(plan, Plan { ..plan, days_out: 6, days_back: 6 })
    _ = region.manager.send(Server.planning.revise(region.canyon, farther))
    tab.set_network(:ok)
    wait(20s)
    expect region.days_left()[0] == "20"
    expect tab.has_text(css("form"), "travel has changed")

    // The ticked day is kept, and is quoted afresh.
    expect tab.texts(css(".quote dd")) == ["1 day", "12 days", "13 days", "13 days"]
    tab.click("Reserve")
    expect region.days_left()[0] == "7"
  })
}

test "a reservation is stopped once if the travel changes while days are being picked"
    with scenarios, test_tabs {
  play(() => {
    (region, plan) = (set_up_region(), canyon_plan())
    tab = region.open_canyon(region.nina)
    tab.click("Apr 12")
    farther = Edit.of(plan, Plan { ..plan, days_back: 3 })
    _ = region.manager.send(Server.planning.revise(region.canyon, farther))
    expect becomes_true(5s, () => tab.texts(css(".quote dd"))[1] == "5 days")
    tab.click("Reserve")
    expect tab.has_text(css("form"), "has changed") and region.days_left()[0] == "20"
    tab.click("Reserve")
    expect region.days_left()[0] == "14"
  })
}

test "a reservation whose reply is lost is made once" with scenarios, test_tabs {
  play(() => {
    region = set_up_region()
    tab = region.open_canyon(region.carl)
    tab.click("Apr 7")
    tab.set_network(:lost_reply(1))
    tab.click("Reserve")
    wait(20s)
    expect tab.texts(css(".history p")) == ["Coast reserved Apr 7", "Posted"]
      and tab.count(css(".form-error")) == 0
  })
}

test "closing takes the form from an engineer's screen" with scenarios, test_tabs {
  play(() => {
    region = set_up_region()
    region.book(region.nina, region.north, [7, 8, 9])
    region.book(region.carl, region.coast, [10])
    tab = region.open_canyon(region.carl)
    region.close(region.manager)
    expect becomes_true(5s, () => not tab.is_visible("Withdraw"))
    expect tab.texts(css(".desk dt")) == ["Work", "Share of travel", "Charged", "Going alone"]
    expect tab.texts(css(".desk dd")) == ["1 day", "1 day", "2 days", "5 days"]
    expect tab.is_visible(
      "This outing has been closed, so its plan and shares are fixed, and nobody can join or withdraw."
    )
  })
}

test "a manager acts for one district and then another" with scenarios, test_tabs {
  play(() => {
    region = set_up_region()
    tab = region.open_canyon(region.manager)
    for (name, day) in [("North", "Apr 7"), ("Hills", "Apr 9")] {
      tab.click("Act for {name}")
      tab.click(day)
      tab.click("Reserve")
      tab.click("Done")
    }

    expect rows_of(tab) == ["North | 1 | 2.00 | 2 | 3 | 2", "Hills | 1 | 2.00 | 2 | 3 | 2"]
  })
}
