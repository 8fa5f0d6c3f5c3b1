import ./samples { booking, canyon_plan }

test "a balance keeps closed and open outings apart, and leaves out canceled ones" {
  shared = Outing {
    plan: canyon_plan(),
    bookings: [booking("north", [7, 8, 9]), booking("coast", [10])],
  }

  outings = [shared.closed(), shared.without("coast"), Outing { ..shared, status: :canceled }]

  // North has 3 days of work in each, with 3 days of travel in the first and all 4 in the second.
  north = balance("north", 12, outings)
  expect north == Balance { allowance: 24, fixed: 12, reserved: 14, saved: 2 }
  expect north.left() == -2
  expect balance("coast", 5, outings) == Balance { allowance: 10, fixed: 4, reserved: 0, saved: 6 }
  expect balance("hills", 0, outings).left() == 0
}
