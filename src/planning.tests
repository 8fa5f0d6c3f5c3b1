import tasks
import test_tabs { BrowserTab, css }
import time
import server/scenarios { TestClient, checkpoint, kill, move_clock, start, wait }
import ../share/samples { april, canyon_plan, lost, moved, plan_for }
import ./allowances
import ./bookings
import ./helpers/accounts { invited, lone_engineer, signed_in }
import ./helpers/mailboxes { whole_mail_to }
import ./helpers/region {
  Region, canyon_travel, first_request, seen_by, set_up_closed_outing, set_up_region,
  set_up_shared_outing, skip_to,
}
import ./main { play }
import ./outings

fn areas_in(client: TestClient, year: time.Year) -> List<Text> {
  client.send(Server.outings.in_year(year)).map(it => Text(it.outing.plan.area))
}

test "a year's outings are listed in the order that they leave" with scenarios {
  play(() => {
    (manager, ann) = (signed_in("manager"), lone_engineer("ann"))
    _ = manager.send(Server.planning.post(canyon_plan()))
    _ = manager.send(Server.planning.post(plan_for("2027-03-10", "2027-03-14")))
    expect areas_in(ann, 2027) == ["Pine Gap", "Salt Canyon"] and areas_in(ann, 2028).is_empty()
  })
}

test "the truck can't be in two places, until one outing is canceled" with scenarios {
  play(() => {
    manager = signed_in("manager")
    canyon = manager.send(Server.planning.post(canyon_plan()))
    touching = plan_for("2027-04-18", "2027-04-22")
    expect manager.send(Server.planning.post(touching)) fails e
      and e.message == "The truck is away at Salt Canyon from April 5 to April 18."

    clear = plan_for("2027-04-19", "2027-04-22")
    moving =
      Server.planning.revise(manager.send(Server.planning.post(clear)), Edit.of(clear, touching))
    expect manager.send(moving) fails e and e.message.contains("away at Salt Canyon")
    manager.send(Server.planning.cancel(canyon, seen_by(manager, canyon)))
    expect manager.send(moving) == touching
  })
}

test "of two managers who post the same dates at once, one is refused" with scenarios {
  play(() => {
    managers = [signed_in("manager"), invited("max", :manager).0]
    simulate(only: [], () => {
      replies = tasks.map(managers, it => it.post_call(Server.planning.post(canyon_plan())))
      expect replies.count(reply => reply.contains("The truck is away")) == 1
    })

    expect areas_in(managers[0], 2027) == ["Salt Canyon"]
  })
}

test "an outing can't leave on a day that has passed in the region" with scenarios {
  play(() => {
    manager = signed_in("manager")
    last_of_february = plan_for("2027-02-28", "2027-03-03")
    expect manager.send(Server.planning.post(last_of_february)) fails e
      and e.message == "That day has already passed."
    moving = Edit.of(canyon_plan(), last_of_february)
    expect manager.send(
      Server.planning.revise(manager.send(Server.planning.post(canyon_plan())), moving)
    ) fails e and e.message == "That day has already passed."

    kill()
    start(["TIME_ZONE=Pacific/Honolulu"])  // It's still 23:00 on the 28th there.
    _ = manager.send(Server.planning.post(last_of_february))
  })
}

test "a canceled outing can't be edited, and its history says who did what" with scenarios {
  play(() => {
    manager = signed_in("manager")
    (was, now) = (canyon_plan(), Plan { ..canyon_plan(), returns: april(20) })
    id = manager.send(Server.planning.post(was))
    _ = manager.send(Server.planning.revise(id, Edit.of(was, now)))
    manager.send(Server.planning.cancel(id, seen_by(manager, id)))
    expect manager.send(Server.planning.revise(id, Edit.of(now, was))) fails e
      and e.message == "This outing has been canceled."

    history = lone_engineer("ann").send(Server.outings.history(id))
    expect history.map(it => copy it.event) == [:canceled, :edited(was, now), :posted]
    expect history.all(it => it.by == "Fleet manager")
  })
}

// ## Closing

test "once an outing is closed, nobody can reserve or withdraw, even after a restart"
    with scenarios {
  play(() => {
    region = set_up_region()
    region.book(region.nina, region.north, [7, 8, 9])
    region.book(region.carl, region.coast, [10])
    expect region.close(region.nina) fails e and e.kind is :forbidden
    region.close(region.manager)
    kill()
    start([])

    fixed = "This outing has been closed, so its plan and shares are fixed, and nobody can join or withdraw."
    for client in [copy region.nina, copy region.manager] {
      expect region.give_up(client, region.north) fails e and e.message == fixed
      expect region.book(client, region.north, [7]) fails e and e.message == fixed
    }

    expect region.book(region.hana, region.hills, [12]) fails e and e.message == fixed
    expect region.revise(Plan { ..canyon_plan(), returns: april(19) }) fails e
      and e.message == fixed
    expect region.close(region.manager) fails e and e.message == fixed
    expect region.outing().status == :closed([6, 2]) and region.days_left() == ["14", "8", "5"]
  })
}

test "an outing isn't closed or canceled if it has changed since the manager saw it"
    with scenarios {
  play(() => {
    region = set_up_region()
    expect region.close(region.manager) fails e and e.message.contains("Nobody has joined")
    region.book(region.nina, region.north, [7])
    seen = seen_by(region.manager, region.canyon)
    region.book(region.carl, region.coast, [8])
    expect region.manager.send(Server.planning.close(region.canyon, seen)) fails e
      and e.code == "changed_elsewhere"
    expect region.manager.send(Server.planning.cancel(region.canyon, seen)) fails e
      and e.code == "changed_elsewhere"
  })
}

test "of a withdrawal and a closing at the same time, only one goes through" with scenarios {
  play(() => {
    region = set_up_region()
    region.book(region.nina, region.north, [7, 8, 9])
    region.book(region.carl, region.coast, [10])
    closing = Server.planning.close(region.canyon, seen_by(region.manager, region.canyon))
    withdrawing = Server.bookings.withdraw(region.canyon, Seen.of(region.outing().bookings[0]))
    simulate(only: [], () => {
      _ = tasks.all(
        () => region.manager.post_call(closing),
        () => region.nina.post_call(withdrawing),
      )
    })

    outcome = (region.outing().status, region.days_left())
    expect outcome == (:closed([6, 2]), ["14", "8", "5"]) or outcome == (:open, ["20", "5", "5"])
  })
}

test "an outing isn't closed over a district's allowance, which can't then be cut" with scenarios {
  play(() => {
    region = set_up_region()
    region.book(region.nina, region.north, [14, 15, 16])
    region.book(region.hana, region.hills, [7, 8, 9])
    region.give_up(region.nina, region.north)
    expect region.close(region.manager) fails e
      and e.message.contains("would put Hills 2 days over its allowance")

    _ = region.manager.send(Server.allowances.set(region.hills, 2027, Edit.of(5, 7)))
    region.close(region.manager)
    expect region.manager.send(Server.allowances.set(region.hills, 2027, Edit.of(7, 6))) fails e
      and e.message == "Closed outings have already charged Hills 7 days in 2027."
  })
}

test "even a half day over an allowance stops a reservation, a closing or a cut" with scenarios {
  play(() => {
    region = set_up_region()
    region.book(region.nina, region.north, [7, 8, 9, 10, 11])
    region.book(region.carl, region.coast, [13, 14])
    _ = region.manager.send(Server.allowances.set(region.coast, 2027, Edit.of(10, 4)))
    expect region.book(region.carl, region.coast, [13, 14, 15]) fails e
      and e.message.contains("Coast ½ day over")

    _ = region.manager.send(Server.allowances.set(region.coast, 2027, Edit.of(4, 5)))
    region.book(region.carl, region.coast, [13, 14, 15])  // That's 4½ days with its travel.
    cutting = Server.allowances.set(region.coast, 2027, Edit.of(5, 4))
    _ = region.manager.send(cutting)
    expect region.close(region.manager) fails e and e.message.contains("Coast ½ day over")

    _ = region.manager.send(Server.allowances.set(region.coast, 2027, Edit.of(4, 5)))
    region.close(region.manager)
    expect region.manager.send(cutting) fails e and e.message.contains("charged Coast 4½ days")
  })
}

test "canceling an outing gives its days back" with scenarios {
  play(() => {
    region = set_up_region()
    region.book(region.nina, region.north, [7, 8, 9])
    region.cancel()
    expect region.days_left() == ["20", "10", "5"]
  })
}

// ## Canceling a trip that has begun

const has_been_worked = "This outing can't be canceled, since a reserved day has passed. Close it, or first take off the days that weren't worked."

test "an outing can be canceled until its first reserved day ends in the region" with scenarios {
  play(() => {
    region = set_up_shared_outing().in_denver_just_before(april(8))
    if each(false, true) {
      move_clock(1m)
      expect region.cancel() fails e and e.message == has_been_worked
    } else {
      region.cancel()
      expect region.outing().status is :canceled
    }
  })
}

test "an outing isn't canceled until the days that have passed are taken off" with scenarios {
  play(() => {
    region = set_up_shared_outing().on(april(8))
    reading_history = Server.outings.history(region.canyon)
    (outing, history) = (region.outing(), region.manager.send(reading_history))
    expect region.cancel() fails e and e.message == has_been_worked
    expect region.outing() == outing and region.manager.send(reading_history) == history
    expect region.days_left() == ["14", "8", "5"]

    region.give_up(region.manager, region.north)
    region.cancel()
    expect region.days_left() == ["20", "10", "5"]
  })
}

test "a day that has passed can't be entered just as the outing is canceled" with scenarios {
  play(() => {
    Region { canyon, north, .. } = set_up_region()
    skip_to(april(8))
    manager = signed_in("manager")
    canceling = Server.planning.cancel(canyon, seen_by(manager, canyon))
    entering = Server.bookings.reserve(canyon, north, canyon_travel(), first_request([7]))
    simulate(only: [], () => {
      _ = tasks.all(() => manager.post_call(canceling), () => manager.post_call(entering))
    })

    outing = manager.send(Server.outings.get(canyon))
    expect (outing.status is :canceled) == outing.bookings.is_empty()
  })
}

// ## Calling off a closed outing

const has_left = "This outing can't be canceled, since the truck has left. Mark days lost instead."

test "a closed outing that's canceled charges nobody, frees its dates and never changes"
    with scenarios {
  play(() => {
    region = set_up_closed_outing().on(april(5))
    since = checkpoint()
    expect region.nina.send(
      Server.planning.cancel(region.canyon, seen_by(region.nina, region.canyon))
    ) fails e and e.kind is :forbidden
    region.cancel()
    wait(10s)
    expect region.days_left() == ["20", "10", "5"] and since.outgoing_calls("MAIL").size == 2
    expect whole_mail_to("nina", since) == [
      [
        "The outing to Salt Canyon on April 5 is canceled",
        "The outing is canceled, so your district won't have the truck on April 7, 8 and 9.",
        "Salt Canyon, April 5 to 18, 2027",
        "North has no days there, and isn't charged.",
      ],
    ]
    expect whole_mail_to("carl", since).map(mail => copy mail[3])
      == ["Coast has no days there, and isn't charged."]

    _ = region.manager.send(Server.planning.post(canyon_plan()))
    expect region.cancel() fails e and e.message == "This outing has been canceled."
    expect region.amend(region.manager, region.north, moved(9, 14)) fails e
      and e.message == "This outing has been canceled."
  })
}

test "a closed outing can be canceled until the day of leaving ends in the region" with scenarios {
  play(() => {
    region = set_up_closed_outing().in_denver_just_before(april(6))
    if each(false, true) {
      move_clock(1m)
      expect region.cancel() fails e and e.message == has_left
      expect region.days_left() == ["14", "8", "5"]
    } else {
      region.cancel()
      expect region.outing().status is :canceled
    }
  })
}

test "a district with a share but no days is told of the canceling too" with scenarios, test_tabs {
  play(() => {
    var region = set_up_region()
    pine_gap = region.post("Pine Gap", april(20), april(22), days_back: 1)
    region.book(region.carl, region.coast, [20], at: pine_gap)
    region.close(region.manager, at: pine_gap)
    region = region.on(april(20))
    region.amend(region.manager, region.coast, lost(20), at: pine_gap)
    wait(10s)
    since = checkpoint()
    region.cancel(at: pine_gap)
    wait(10s)
    expect whole_mail_to("carl", since) == [
      [
        "The outing to Pine Gap on April 20 is canceled",
        "The outing is canceled, so your district won't pay its share of the travel.",
        "Pine Gap, April 20 to 22, 2027",
        "Coast has no days there, and isn't charged.",
      ],
    ]
    expect region.carl.open_tab("/outings/{pine_gap}").texts(css(".history p"))[..2]
      == ["Canceled after closing", "Coast lost Apr 20: High wind"]
  })
}

test "an outing isn't canceled by a manager who hasn't seen that it's closed" with scenarios {
  play(() => {
    region = set_up_shared_outing()
    canceling = Server.planning.cancel(region.canyon, seen_by(region.manager, region.canyon))
    region.close(region.manager)
    expect region.manager.send(canceling) fails e and e.code == "changed_elsewhere"
  })
}

// ## Through the page

fn post_by_form(tab: BrowserTab, leaves: Str, returns: Str) {
  tab.type("Area", "Pine Gap")
  tab.type("Leaves", leaves)
  tab.type("Returns", returns)
  tab.type("Days to get there", "1")
  tab.type("Days to get back", "2")
  tab.click("Post")
}

test "a manager is told what's wrong with an outing, and then posts and edits it"
    with scenarios, test_tabs {
  play(() => {
    tab = set_up_region().manager.open_tab("/")
    tab.click("Post an outing")
    for (leaves, returns, reason) in [
      ("2027-05-10", "2027-05-09", "The truck can't return before it leaves."),
      ("2027-05-10", "2027-05-12", "That leaves no working day after the travel."),
      ("2027-05-01", "2027-06-30", "An outing can last up to 60 days."),
      ("2027-12-28", "2028-01-05", "An outing has to end in the year that it begins."),
      ("2027-02-10", "2027-02-15", "That day has already passed."),
      ("2027-04-01", "2027-04-05", "The truck is away at Salt Canyon from April 5 to April 18."),
    ] {
      post_by_form(tab, leaves, returns)
      expect tab.has_text(css("form"), reason)
    }

    post_by_form(tab, "2027-05-10", "2027-05-13")
    expect tab.texts(css(".day-chip")) == ["Travel", "Free", "Travel", "Travel"]
    tab.click("Edit")
    tab.type("Returns", "2027-05-15")
    expect tab.is_visible("Districts can work May 11 – May 13, and will share 3 days of travel.")
    tab.click("Save")
    expect tab.is_visible("Changed the dates from May 10 – May 13 to May 10 – May 15")
    tab.click("Cancel outing")
    tab.click("Cancel it")
    expect tab.is_visible("This outing was canceled. Nobody is charged for it.")
  })
}

test "closing is stopped once if a district joins while the manager is deciding"
    with scenarios, test_tabs {
  play(() => {
    region = set_up_region()
    region.book(region.nina, region.north, [7, 8, 9])
    expect not region.open_canyon(region.nina).is_visible("Close outing")
    tab = region.open_canyon(region.manager)
    tab.click("Close outing")
    expect tab.has_text(css("dialog"), "This charges North 7 days.")
    region.book(region.carl, region.coast, [10])
    wait(2s)
    tab.click("Close it")
    expect tab.has_text(css("body"), "has changed since") and region.outing().status is :open

    tab.click("Close outing")
    expect tab.has_text(css("dialog"), "This charges North 6 days and Coast 2 days.")
    tab.click("Close it")
    expect tab.is_visible("Closed") and not tab.is_visible("Edit")
  })
}

test "the manager is told beforehand that a worked trip can't be canceled"
    with scenarios, test_tabs {
  play(() => {
    region = set_up_shared_outing().on(april(8))
    expect not region.open_canyon(region.nina).is_visible(has_been_worked)
    tab = region.open_canyon(region.manager)
    expect tab.is_visible(has_been_worked) and tab.is_disabled("Cancel outing")

    tab.click("Act for North")
    tab.click("Withdraw")
    tab.click("Withdraw it")
    expect not tab.is_visible(has_been_worked)
    tab.click("Cancel outing")
    tab.click("Cancel it")
    expect tab.is_visible("This outing was canceled. Nobody is charged for it.")
  })
}

test "a manager calls off a closed outing, or is told beforehand that it's too late"
    with scenarios, test_tabs {
  play(() => {
    day = each(5, 6)
    region = set_up_closed_outing().on(april(day))
    expect not region.open_canyon(region.nina).is_visible(each("Cancel outing", has_left))
    tab = region.open_canyon(region.manager)
    expect not tab.is_visible("Edit") and not tab.is_visible("Close outing")
    expect tab.is_visible(has_left) == (day == 6) and tab.is_disabled("Cancel outing") == (day == 6)
    if day == 6 { return }

    tab.click("Cancel outing")
    tab.click("Cancel it")
    expect tab.is_visible("This outing was canceled. Nobody is charged for it.")
    expect tab.texts(css(".history p"))[0]
      == "Canceled after closing, which gave up Apr 7 – Apr 9 and Apr 13"
  })
}

test "a closed outing's screen says why it can't be canceled only until the truck is back"
    with scenarios, test_tabs {
  play(() => {
    day = each(6, 18, 19)
    region = set_up_closed_outing().on(april(day))
    tab = region.open_canyon(region.manager)
    expect tab.is_visible(has_left) == (day <= 18)
      and tab.is_visible("Cancel outing") == (day <= 18)
    if day <= 18 { expect tab.is_disabled("Cancel outing") }
    expect region.cancel() fails e and e.message == has_left

    if day < 9 { return }
    tab.click("Act for North")
    tab.click("Mark a day lost")
    tab.type("Day", "Apr 9")
    tab.type("Reason", "High wind")
    tab.click("Mark it lost")
    expect region.days_left() == ["15", "8", "5"]
  })
}

test "an outing that's still open after the truck is back keeps its notice and its buttons"
    with scenarios, test_tabs {
  play(() => {
    region = set_up_shared_outing().on(april(19))
    tab = region.open_canyon(region.manager)
    expect tab.is_visible(has_been_worked) and tab.is_disabled("Cancel outing")
    expect tab.is_visible("Edit") and tab.is_visible("Close outing")
  })
}
