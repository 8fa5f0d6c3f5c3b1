import messages
import ../../share/outing { april }

with Intl = messages.English {}

test "a reservation that an earlier release recorded is still described" {
  districts = [District { id: "north", name: "North", number: 0 }]
  expect describe(:reserved("north", [april(7), april(8)]), districts)
    == "North reserved Apr 7 – Apr 8"
}
