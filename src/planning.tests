import tasks
import server/scenarios { TestClient, kill, move_clock, start }
import ../share/outing { april, canyon_plan, date }
import ./account { joined, signed_in }
import ./main { play }
import ./outings
import ./people

pub fn seen_by(client: TestClient, id: Str) -> Seen<Terms> {
  Seen.of(client.send(Server.outings.get(id)).terms())
}

fn plan_for(leaves: Str, returns: Str) -> Plan {
  Plan { area: "Pine Gap", leaves: date(leaves), returns: date(returns), days_out: 1, days_back: 1 }
}

fn areas_in(client: TestClient, year: Int) -> List<Text> {
  client.send(Server.outings.in_year(year)).map(it => Text(it.outing.plan.area))
}

test "a year's outings are listed in the order that they leave" with scenarios {
  play(() => {
    (manager, ann) = (signed_in("manager"), joined("ann"))
    _ = manager.send(Server.planning.post(canyon_plan()))
    _ = manager.send(Server.planning.post(plan_for("2027-03-10", "2027-03-14")))
    expect areas_in(ann, 2027) == ["Pine Gap", "Salt Canyon"] and areas_in(ann, 2028).is_empty()
  })
}

test "the truck can't be in two places, until one outing is canceled" with scenarios {
  play(() => {
    manager = signed_in("manager")
    canyon = manager.send(Server.planning.post(canyon_plan()))
    touching = plan_for("2027-04-18", "2027-04-22")
    expect manager.send(Server.planning.post(touching)) fails e
      and e.message == "The truck is away at Salt Canyon from April 5 to April 18."

    clear = plan_for("2027-04-19", "2027-04-22")
    moving =
      Server.planning.revise(manager.send(Server.planning.post(clear)), Edit.of(clear, touching))
    expect manager.send(moving) fails e and e.message.contains("away at Salt Canyon")
    manager.send(Server.planning.cancel(canyon, seen_by(manager, canyon)))
    expect manager.send(moving) == touching
  })
}

test "of two managers who post the same dates at once, one is refused" with scenarios {
  play(() => {
    managers = [signed_in("manager"), people.invited("max", :manager).0]
    simulate(only: [], () => {
      replies = tasks.map(managers, it => it.post_call(Server.planning.post(canyon_plan())))
      expect replies.count(reply => reply.contains("The truck is away")) == 1
    })

    expect areas_in(managers[0], 2027) == ["Salt Canyon"]
  })
}

test "an outing can't leave on a day that has passed in the region" with scenarios {
  play(() => {
    manager = signed_in("manager")
    last_of_february = plan_for("2027-02-28", "2027-03-03")
    expect manager.send(Server.planning.post(last_of_february)) fails e
      and e.message == "That day has already passed."
    moving = Edit.of(canyon_plan(), last_of_february)
    expect manager.send(
      Server.planning.revise(manager.send(Server.planning.post(canyon_plan())), moving)
    ) fails e and e.message == "That day has already passed."

    kill()
    start(["TIME_ZONE=Pacific/Honolulu"])  // It's still 23:00 on the 28th there.
    _ = manager.send(Server.planning.post(last_of_february))
  })
}

test "a canceled outing can't be edited, and its history says who did what" with scenarios {
  play(() => {
    manager = signed_in("manager")
    (was, now) = (canyon_plan(), Plan { ..canyon_plan(), returns: april(20) })
    id = manager.send(Server.planning.post(was))
    _ = manager.send(Server.planning.revise(id, Edit.of(was, now)))
    manager.send(Server.planning.cancel(id, seen_by(manager, id)))
    expect manager.send(Server.planning.revise(id, Edit.of(now, was))) fails e
      and e.message == "This outing has been canceled."

    history = joined("ann").send(Server.outings.history(id))
    expect history.map(it => copy it.event) == [:canceled, :edited(was, now), :posted]
    expect history.all(it => it.by == "Fleet manager")
  })
}
