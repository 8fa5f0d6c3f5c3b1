import ./samples { april, booking, canyon_plan }

fn shared_by_two() -> Outing {
  Outing {
    plan: canyon_plan(),
    bookings: [booking("north", [7, 8, 9, 10, 11]), booking("coast", [13, 14, 15])],
  }
}

fn districts_of(outing: Outing) -> List<Text> { outing.bookings.map(it => copy it.district_id) }

test "only the days between the travel can be reserved, and by one district each" {
  outing = shared_by_two()
  expect outing.free_days() == [april(12), april(16)]
  expect not outing.is_free_for("north", april(each(4, 5, 6, 13, 17, 18, 19)))
  expect outing.is_free_for("north", april(each(7, 12, 16)))
}

test "a district is charged its working days and its share, and saves the rest of the travel" {
  outing = shared_by_two()
  expect outing.charge_to("north") == Charge { work: 10, travel: 5, saved: 3 }
  expect outing.charge_to("coast") == Charge { work: 6, travel: 3, saved: 5 }
  expect outing.charge_to("hills") is none
  expect outing.without("north").charge_to("coast") == Charge { work: 6, travel: 8, saved: 0 }
}

test "a canceled outing charges nobody" {
  expect Outing { ..shared_by_two(), status: :canceled }.charge_to("north") is none
}

test "a closed outing charges the shares that were saved" {
  expect shared_by_two().closed().status == :closed([5, 3])
  expect Outing { ..shared_by_two(), status: :closed([1, 7]) }.charge_to("north")?.travel
    == HalfDays(1)
}

test "a district keeps its place when it changes its days, and loses it when it withdraws" {
  fewer = booking("north", [7])
  expect districts_of(shared_by_two().with_booking(fewer)) == ["north", "coast"]
  expect districts_of(shared_by_two().without("north").with_booking(fewer)) == ["coast", "north"]
}

test "a quote is what a newcomer would be charged" {
  outing = shared_by_two()
  expect outing.quote(2) == Charge { work: 4, travel: 2, saved: 6 }
  expect outing.quote(2) == outing.with_booking(booking("hills", [12, 16])).charge_to("hills")
  expect outing.quote(3) is none
  expect Outing { plan: canyon_plan() }.quote(3) == Charge { work: 6, travel: 8, saved: 0 }
}

test "a quote breaks a tie against the newcomer, whatever the other districts' ids are" {
  outing = Outing {
    plan: canyon_plan(),
    bookings: [booking(each("north", "newcomer"), [7]), booking("coast", [8])],
  }

  expect outing.quote(1) == Charge { work: 2, travel: 3, saved: 5 }
}

type Holder = nobody | north | coast | hills

// The proof says nothing of a call that panics, and this would find one.
test "a quote is honored, whichever free days are picked" (holders: [Holder; 10]) {
  var outing = Outing { plan: canyon_plan() }
  for holder in [Holder.north, :coast, :hills] {
    days = List.filled_by(10, i => 7 + i).filter(day => holders[day - 7] == holder)
    if days.is_empty() { continue }
    quoted = outing.quote(days.size)
    outing = outing.with_booking(booking(holder.name, days))
    expect quoted is not none and quoted == outing.charge_to(holder.name)
  }

  expect outing.quote(holders.count(it => it is :nobody) + 1) is none
}

test "outings overlap if they have even one day in common" {
  later = Plan { ..canyon_plan(), leaves: april(18), returns: april(30) }
  expect canyon_plan().overlaps(later) and later.overlaps(canyon_plan())
  expect not canyon_plan().overlaps(Plan { ..later, leaves: april(19) })
}

test "an outing that isn't closed is under way from the day it leaves to the day it returns" {
  stages = [4, 5, 18, 19].map(day => shared_by_two().stage(april(day)))
  expect stages == [:open, :under_way, :under_way, :due_to_close]
}

test "an outing can't be read with a lost day that's held, lost twice, for travel, or while open" {
  var outing = shared_by_two().closed()
  outing.bookings[0] = Booking {
    ..booking("north", [7, 8, 9, 10]),
    losses: [Loss { day: april(11), reason: "Wind" }],
    shortfall: 1,
  }

  outing.bookings[1].losses.push(Loss { day: april(12), reason: "Wind" })
  saved = json.encode(outing)
  expect json.try_decode<Outing>(saved) == outing
  (right, wrong) = each(
    ("2027-04-11", "2027-04-10"),
    ("2027-04-11", "2027-04-13"),
    ("2027-04-11", "2027-04-12"),
    ("2027-04-11", "2027-04-17"),
    (`"shortfall":1`, `"shortfall":2`),
    (`{"closed":[5,3]}`, `"open"`),
  )
  expect saved.contains(right) and json.try_decode<Outing>(saved.replace(right, wrong)) is none
}
