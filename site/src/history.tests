import messages
import ../../share/samples { april, canyon_plan, date }

with Intl = messages.English {}

test "a reservation that an earlier release recorded is still described" {
  districts = [District { id: "north", name: "North", number: 0 }]
  expect describe(:reserved("north", [april(7), april(8)]), districts)
    == "North reserved Apr 7 – Apr 8"
}

test "moving an outing to the same days of another year says so" {
  next_year = Plan { ..canyon_plan(), leaves: date("2028-04-05"), returns: date("2028-04-18") }
  expect describe(:edited(canyon_plan(), next_year), [])
    == "Changed the dates from Apr 5 – Apr 18, 2027 to Apr 5 – Apr 18, 2028"
}

// Gives every mix of a few areas, years, dates and travel days.
fn some_plans() -> List<Plan> {
  var plans: List<Plan> = [canyon_plan(), Plan { ..canyon_plan(), area: "Pine Gap" }]
  plans += plans.map(it => Plan { ..it, leaves: april(6) })
  plans += plans.map(it => Plan { ..it, returns: date("2027-05-18") })
  plans += plans.map(it => Plan { ..it, days_out: 1 })
  plans += plans.map(it => Plan { ..it, days_back: 3 })
  plans.flat_map(plan => [0, 1, 2].map(years => years_later(plan, years)))
}

fn years_later(plan: Plan, years: Int) -> Plan {
  Plan {
    ..plan,
    leaves: plan.leaves.plus_months(12 * years) else panic("it's near"),
    returns: plan.returns.plus_months(12 * years) else panic("it's near"),
  }
}

test "two different edits of an outing never read the same" {
  plans = some_plans()
  for was in plans {
    var described = Map<Text, Plan>()
    for now in plans {
      if now == was { continue }
      words = describe(:edited(was, now), [])
      expect described.get(words) is none
      described[words] = now
    }
  }
}
