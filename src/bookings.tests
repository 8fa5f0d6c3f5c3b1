// Salt Canyon has 4 days of travel. North is allowed 20 days, Coast 10 and Hills 5.
import tasks
import server/scenarios { anonymous, kill, start }
import ../share/outing { april, canyon_plan }
import ../share/plan { Plan }
import ./account { signed_in }
import ./main { play }
import ./outings
import ./planning
import ./region { set_up_region, skip_to }

fn first_request(days: [Int]) -> Edit<Request> {
  Edit.of(Request { days: [], work: "" }, Request { days: days.map(day => april(day)), work: "" })
}

test "travel is shared again as districts join and withdraw" with scenarios {
  play(() => {
    region = set_up_region()
    region.book(region.nina, region.north, [7, 8, 9])
    expect region.days_left() == ["13", "10", "5"]
    region.book(region.carl, region.coast, [10])
    expect region.days_left() == ["14", "8", "5"]
    region.give_up(region.nina, region.north)
    expect region.days_left() == ["20", "5", "5"]
  })
}

test "only free working days can be reserved, and each counts once" with scenarios {
  play(() => {
    region = set_up_region()
    region.book(region.nina, region.north, [9, 7, 9])
    expect region.outing().bookings[0].days == [april(7), april(9)]
    refusals: List<(List<Int>, Text)> = [
      ([8, 9], "North already has April 9."),
      ([6], "April 6 isn't one of this outing's working days."),
      ([17], "April 17 isn't one of this outing's working days."),
      ([25], "April 25 isn't one of this outing's working days."),
      ([], "Choose at least one day."),
    ]
    for (days, reason) in refusals {
      expect region.book(region.carl, region.coast, days) fails e and e.message == reason
    }
  })
}

test "a district can spend all of its allowance, and more of it on work by sharing" with scenarios {
  play(() => {
    region = set_up_region()
    expect region.book(region.hana, region.hills, [7, 8, 9]) fails e
      and e.message
        == "With its share of the travel, that would put Hills 2 days over its allowance for 2027."
    region.book(region.nina, region.north, [14, 15, 16])
    region.book(region.hana, region.hills, [7, 8, 9])
    expect region.days_left() == ["15", "10", "0"]
  })
}

test "a district that a withdrawal puts over its allowance can cut back, but not add"
    with scenarios {
  play(() => {
    region = set_up_region()
    region.book(region.nina, region.north, [14, 15, 16])
    region.book(region.hana, region.hills, [7, 8, 9])
    region.give_up(region.nina, region.north)
    expect region.days_left()[2] == "-2"
    expect region.book(region.hana, region.hills, [7, 8, 9, 10]) fails e
      and e.message.contains("3 days over")
    region.book(region.hana, region.hills, [10, 11, 12])
    region.book(region.hana, region.hills, [10, 11])
    expect region.days_left()[2] == "-1"
  })
}

test "only a district's own engineers and the managers can change its days" with scenarios {
  play(() => {
    region = set_up_region()
    region.book(region.manager, region.north, [7])
    not_yours = "You can only change your own district's days."
    expect region.book(region.carl, region.north, [8]) fails e and e.message == not_yours
    expect region.give_up(region.carl, region.north) fails e and e.message == not_yours
    expect region.book(region.manager, "nowhere", [8]) fails e
      and e.message == "There's no such district."
    reserving = Server.bookings.reserve(region.canyon, region.coast, first_request([8]))
    expect anonymous().send(reserving) fails e and e.kind is :signed_out
  })
}

test "from the day that the truck leaves, only a manager can change days" with scenarios {
  play(() => {
    region = set_up_region()
    skip_to(april(4))
    region.book(signed_in("nina"), region.north, [7, 8])
    skip_to(april(5))
    (nina, manager) = (signed_in("nina"), signed_in("manager"))
    expect region.book(nina, region.north, [7]) fails e and e.message.contains("The truck has left")
    expect region.give_up(nina, region.north) fails e and e.message.contains("The truck has left")
    region.book(manager, region.north, [7])
  })
}

test "an engineer whose screen is out of date doesn't undo a colleague's days" with scenarios {
  play(() => {
    region = set_up_region()
    region.book(region.nina, region.north, [7])
    seen = Seen.of(region.outing().bookings[0])
    region.book(region.manager, region.north, [7, 8])
    reserving = Server.bookings.reserve(region.canyon, region.north, first_request([12]))
    expect region.nina.send(reserving) fails e and e.code == "changed_elsewhere"
    expect region.nina.send(Server.bookings.withdraw(region.canyon, seen)) fails e
      and e.code == "changed_elsewhere"
    expect region.outing().bookings[0].days == [april(7), april(8)]
  })
}

test "of three districts that want the same day at once, one gets it" with scenarios {
  play(() => {
    region = set_up_region()
    rivals = [
      (copy region.nina, copy region.north),
      (copy region.carl, copy region.coast),
      (copy region.hana, copy region.hills),
    ]
    simulate(only: [], () => {
      replies = tasks.map(rivals, ((engineer, district_id)) => {
        engineer.post_call(Server.bookings.reserve(region.canyon, district_id, first_request([7])))
      })

      expect replies.count(reply => reply.contains("already has April 7")) == 2
    })

    expect region.outing().bookings.size == 1
  })
}

test "a reservation that's sent again after a crash is saved once" with scenarios {
  play(() => {
    region = set_up_region()
    same_call = region.nina.with_header("idempotency-key", "k1")
    reserving = Server.bookings.reserve(region.canyon, region.north, first_request([7]))
    _ = same_call.send(reserving)
    kill()
    start([])
    _ = same_call.send(reserving)
    expect region.days_left()[0] == "15"
      and region.nina.send(Server.outings.history(region.canyon)).size == 2
  })
}

test "an edit can't change the travel that districts joined on, or take their days" with scenarios {
  play(() => {
    (region, plan) = (set_up_region(), canyon_plan())
    region.book(region.nina, region.north, [7])
    farther = Server.planning.revise(region.canyon, Edit.of(plan, Plan { ..plan, days_back: 3 }))
    expect region.manager.send(farther) fails e
      and e.message.contains("the promise of 4 days of travel")
    later = Server.planning.revise(region.canyon, Edit.of(plan, Plan { ..plan, leaves: april(6) }))
    expect region.manager.send(later) fails e
      and e.message == "North has reserved April 7, so that has to stay a working day."
    _ = region.manager.send(Server.planning.revise(region.canyon, Edit.of(plan, Plan {
      ..plan,
      returns: april(10),
    })))

    expect region.outing().free_days() == [april(8)]
  })
}
