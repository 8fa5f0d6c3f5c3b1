// Travel and shares are in half days here.
fn shares_of(travel: Int, days: [Int]) -> List<Int> {
  split(HalfDays(travel), days).map(it => Int(it))
}

test "a district that goes alone pays for all of the travel" {
  expect shares_of(6, [each(1, 7)]) == [6]
}

test "leftovers go to the largest remainders, and not to the largest districts" {
  expect shares_of(8, [5, 3, 2]) == [4, 2, 2]  // The exact parts are 4, 2.4 and 1.6.
  expect shares_of(4, [4, 2, 1]) == [2, 1, 1]  // They're 2.29, 1.14 and 0.57.
}

test "of equal remainders, the districts that joined later take the leftovers" {
  expect shares_of(4, [2, 2, 2]) == [1, 1, 2]
  expect shares_of(8, [1, 1, 1]) == [2, 3, 3]
  expect shares_of(2, [3, 1]) == [1, 1]
  expect shares_of(2, [1, 3]) == [0, 2]
}

test "there may be more districts than half days, or no travel at all" {
  expect shares_of(2, [1, 2, 1, 1]) == [0, 1, 0, 1]
  expect shares_of(0, [1, 2]) == [0, 0]
}

// This is a known quirk of the method, and is why an open outing's shares are only estimates.
test "a newcomer can raise another district's share by a half day" {
  expect shares_of(4, [1, 3, 3]) == [0, 2, 2]        // The exact parts are 0.57, 1.71 and 1.71.
  expect shares_of(4, [1, 3, 3, 2]) == [1, 1, 1, 1]  // They're 0.44, 1.33, 1.33 and 0.89.
}
