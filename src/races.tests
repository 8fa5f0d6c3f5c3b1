// Pairs of changes that are each fine alone, but would break a rule together.
import calls { Edit }
import tasks
import server/scenarios { Reply, TestClient }
import ../share/plan { Plan }
import ../share/samples { april, canyon_plan, lost, made_up }
import ./allowances
import ./amendments
import ./bookings
import ./helpers/accounts { invited, signed_in }
import ./helpers/region {
  add_district, canyon_travel, first_request, seen_by, set_up_closed_outing, set_up_lost_day,
}
import ./main { play }
import ./outings
import ./people
import ./planning

// North is allowed 6 days, and a day at Salt Canyon costs 5 with its travel.
fn set_up() -> (TestClient, Text, Text) {
  manager = signed_in("manager")
  north = add_district(manager, "North", 6)
  canyon = manager.send(Server.planning.post(canyon_plan()))
  (manager, north, canyon)
}

// Expects just one to be saved, and the other to be refused with these words.
fn expect_one_winner(first: Reply, first_refusal: Str, second: Reply, second_refusal: Str) {
  expect (first.status() < 300) != (second.status() < 300)
  expect first.contains(first_refusal) or second.contains(second_refusal)
}

test "a district can't spend the same days in two outings at once" with scenarios {
  play(() => {
    (manager, north, canyon) = set_up()
    later_plan = Plan { ..canyon_plan(), leaves: april(19), returns: april(30) }
    later = manager.send(Server.planning.post(later_plan))
    simulate(only: [], () => {
      (first, second) = tasks.all(
        () => manager.post_call(
          Server.bookings.reserve(canyon, north, canyon_travel(), first_request([7]))
        ),
        () => manager.post_call(
          Server.bookings.reserve(later, north, canyon_travel(), first_request([21]))
        ),
      )
      expect_one_winner(first, "4 days over", second, "4 days over")
    })

    expect manager.send(Server.allowances.standing(north, 2027)).balance.left() == 2
  })
}

test "of a closing and a cut in the allowance at the same time, one is refused" with scenarios {
  play(() => {
    (manager, north, canyon) = set_up()
    _ = manager.send(Server.bookings.reserve(canyon, north, canyon_travel(), first_request([7])))
    seen = seen_by(manager, canyon)
    simulate(only: [], () => {
      (closing, cutting) = tasks.all(
        () => manager.post_call(Server.planning.close(canyon, seen)),
        () => manager.post_call(Server.allowances.set(north, 2027, Edit.of(6, 4))),
      )
      expect_one_winner(closing, "Closing would put North", cutting, "already charged North")
    })

    balance = manager.send(Server.allowances.standing(north, 2027)).balance
    expect [(10, 12), (0, 8)].has((Int(balance.fixed), Int(balance.allowance)))
  })
}

test "a day can't be reserved just as it becomes a travel day" with scenarios {
  play(() => {
    (manager, north, canyon) = set_up()
    moving = Edit.of(canyon_plan(), Plan { ..canyon_plan(), leaves: april(6) })
    simulate(only: [], () => {
      (reserving, editing) = tasks.all(
        () => manager.post_call(
          Server.bookings.reserve(canyon, north, canyon_travel(), first_request([7]))
        ),
        () => manager.post_call(Server.planning.revise(canyon, moving)),
      )
      expect_one_winner(reserving, "working days", editing, "has to stay a working day")
    })

    outing = manager.send(Server.outings.get(canyon))
    expect outing.bookings.is_empty() == (outing.plan.leaves == april(6))
  })
}

test "of two who ask at once for the same spare day, or for one day to make up, just one gets it"
    with scenarios {
  play(() => {
    region = set_up_closed_outing().on(april(13))
    region.amend(region.manager, region.north, lost(8))
    region.amend(region.manager, region.coast, lost(13))
    (rival, rivals_district, days, refusal) = if each(true, false) {
      (copy region.carl, copy region.coast, (14, 14), "already has April 14")
    } else {
      (invited("noor", :engineer(region.north)).0, copy region.north, (15, 16), "as many days as")
    }

    simulate(only: [], () => {
      (first, second) = tasks.all(
        () => region.nina.post_call(
          Server.amendments.make(region.canyon, region.north, made_up(days.0))
        ),
        () => rival.post_call(
          Server.amendments.make(region.canyon, rivals_district, made_up(days.1))
        ),
      )
      expect_one_winner(first, refusal, second, refusal)
    })

    expect region.outing().reserved_day_count() == 3
  })
}

test "of a make-up and a cut in the allowance at the same time, one is refused" with scenarios {
  play(() => {
    region = set_up_lost_day()
    simulate(only: [], () => {
      (making_up, cutting) = tasks.all(
        () => region.nina.post_call(
          Server.amendments.make(region.canyon, region.north, made_up(14))
        ),
        () => region.manager.post_call(Server.allowances.set(region.north, 2027, Edit.of(20, 5))),
      )
      expect_one_winner(making_up, "1 day over", cutting, "already charged North")
    })
  })
}

test "two managers can't remove each other at once, and leave nobody in charge" with scenarios {
  play(() => {
    first = signed_in("manager")
    north = add_district(first, "North", 6)
    first_id = copy first.send(Server.people.list())[0].id
    (second, second_id) = invited("max", :manager)
    simulate(only: [], () => {
      _ = tasks.all(
        () => first.post_call(Server.people.set_disabled(second_id, true)),
        () => second.post_call(Server.people.set_job(first_id, :engineer(north))),
      )
    })

    expect [first, second].count(it => it.post_call(Server.people.list()).status() == 200) == 1
  })
}
