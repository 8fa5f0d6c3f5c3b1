import messages
import ../../share/outing { april, canyon_plan, date }

with Intl = messages.English {}

test "a reservation that an earlier release recorded is still described" {
  districts = [District { id: "north", name: "North", number: 0 }]
  expect describe(:reserved("north", [april(7), april(8)]), districts)
    == "North reserved Apr 7 – Apr 8"
}

test "moving an outing to the same days of another year says so" {
  next_year = Plan { ..canyon_plan(), leaves: date("2028-04-05"), returns: date("2028-04-18") }
  expect describe(:edited(canyon_plan(), next_year), [])
    == "Changed the dates from Apr 5 – Apr 18, 2027 to Apr 5 – Apr 18, 2028"
}
