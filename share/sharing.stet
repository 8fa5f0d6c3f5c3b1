// How an outing's travel is divided. The server charges by this, and the page quotes by it.
import ./half_days { HalfDays }

// Divides `travel` by the largest remainder method. `days` has each district's working days, in the
// order that they joined, and the result has their shares in the same order.
pub fn split(travel: HalfDays, days: [Int]) -> List<HalfDays> {
  require travel >= 0 and not days.is_empty() and days.all(count => count > 0)
  claim result.size == days.size

  // The shares add up exactly.
  claim result.sum(share => Int(share)) == Int(travel)

  // Each is the district's exact part rounded down, or that and one leftover half day.
  claim every i, share in result { 0 <= Int(share) - rounded_down(travel, days, i) <= 1 }

  // No leftover passes over a larger remainder, or an equal one of a district that joined later.
  claim every i, share in result {
    every j, other in result {
      if Int(share) > rounded_down(travel, days, i)
          and Int(other) == rounded_down(travel, days, j) {
        (remainder(travel, days, i), i) > (remainder(travel, days, j), j)
      }
    }
  }

  // Those three leave just one answer.
  claim every i, share in result { Int(share) == share_of(travel, days, i) }

  // Joining never costs more than going alone, and nobody is paid to come along.
  claim every share in result { 0 <= share <= travel }

  // A district that works fewer days never pays more than one that works more.
  claim every i, share in result {
    every j, other in result {
      if days[i] < days[j] { share <= other }
    }
  }

  all_days = days.sum()
  var shares = List<HalfDays>(), remainders = List<Int>(), leftovers = Int(travel)
  for done, count in days {
    invariant shares.size == done and remainders.size == done
    invariant every i in 0..done {
      Int(shares[i]) == rounded_down(travel, days, i)
        and remainders[i] == remainder(travel, days, i)
    }

    invariant shares.sum(share => Int(share)) + leftovers == Int(travel)
    invariant remainders.sum() + (Int(travel) - leftovers) * all_days
      == Int(travel) * days[..done].sum()

    share = Int(travel) * count / all_days
    shares.push(HalfDays(share))
    remainders.push(Int(travel) * count % all_days)
    leftovers -= share
  }

  give_leftovers(edit shares, leftovers, remainders, all_days)
  prove every i, share in shares { Int(share) == share_of(travel, days, i) } by {
    has_one_answer(travel, days, shares, i)
  }

  shares
}

// Each remainder is a fraction of a half day, out of `whole`, so together they make the leftovers.
fn give_leftovers(edit shares: List<HalfDays>, leftovers: Int, remainders: [Int], whole: Int) {
  proved require shares.size == remainders.size and whole > 0
  proved require remainders.all(it => 0 <= it < whole) and remainders.sum() == leftovers * whole
  claim shares.size == remainders.size
  claim shares.sum(share => Int(share)) == (old shares).sum(share => Int(share)) + leftovers
  claim every i, share in shares {
    share == (old shares)[i] or (share == (old shares)[i] + 1 and remainders[i] > 0)
  }

  claim every i, share in shares {
    every j, other in shares {
      if share > (old shares)[i] and other == (old shares)[j] {
        (remainders[i], i) > (remainders[j], j)
      }
    }
  }

  var unpaid: List<Int> = copy remainders
  for given in 0..leftovers {
    invariant unpaid.sum() == (leftovers - given) * whole
    invariant every i, share in shares {
      (share == (old shares)[i] and unpaid[i] == remainders[i])
        or (share == (old shares)[i] + 1 and unpaid[i] < 0 and remainders[i] > 0)
    }

    // Everyone who has had a leftover ranks above everyone who hasn't.
    invariant every i in 0..unpaid.size {
      every j in 0..unpaid.size {
        if unpaid[i] < 0 <= unpaid[j] { (remainders[i], i) > (remainders[j], j) }
      }
    }

    largest = last_of_largest(unpaid)
    shares[largest] += 1
    unpaid[largest] -= whole  // It's now negative, so it can't get a second.
  }
}

fn last_of_largest(numbers: [Int]) -> Size {
  require not numbers.is_empty()
  claim result < numbers.size
  claim every i, number in numbers { (number, i) <= (numbers[result], result) }

  var largest: Size = 0
  for i, number in numbers {
    if number >= numbers[largest] { largest = i }
  }

  largest
}

// ## The terms that the claims are stated in, which are never run

// A district takes a leftover half day if there are more of those than districts ahead of it.
pub spec fn share_of(travel: HalfDays, days: [Int], i: Int) -> Int {
  opaque

  claim if travel >= 0 and days.all(count => count >= 0) { result >= 0 }

  if not (0 <= i < days.size and days.sum() > 0) { return 0 }
  places = range_list(0, days.size)
  leftovers = Int(travel) - places.sum(j => rounded_down(travel, days, j))
  ahead = places.count(j => is_ahead(travel, days, j, i))
  rounded_down(travel, days, i) + if ahead < leftovers { 1 } else { 0 }
}

spec fn is_ahead(travel: HalfDays, days: [Int], i: Int, j: Int) -> Bool {
  (remainder(travel, days, i), i) > (remainder(travel, days, j), j)
}

spec fn rounded_down(travel: HalfDays, days: [Int], i: Int) -> Int {
  Int(travel) * days[i] / days.sum()
}

spec fn remainder(travel: HalfDays, days: [Int], i: Int) -> Int {
  Int(travel) * days[i] % days.sum()
}

proof fn has_one_answer(travel: HalfDays, days: [Int], shares: [HalfDays], place: Int) {
  require shares.size == days.size and 0 <= place < days.size and days.sum() > 0
  require shares.sum(share => Int(share)) == Int(travel)
  require every i, share in shares { 0 <= Int(share) - rounded_down(travel, days, i) <= 1 }
  require every i, share in shares {
    every j, other in shares {
      if Int(share) > rounded_down(travel, days, i)
          and Int(other) == rounded_down(travel, days, j) {
        is_ahead(travel, days, i, j)
      }
    }
  }

  claim Int(shares[place]) == share_of(travel, days, place)

  places = range_list(0, days.size)
  leftovers = Int(travel) - places.sum(j => rounded_down(travel, days, j))
  prove places.sum(j => Int(shares[j])) == Int(travel)
  prove places.sum(j => Int(shares[j]) - rounded_down(travel, days, j)) == leftovers
  prove places.count(j => Int(shares[j]) > rounded_down(travel, days, j)) == leftovers
  if Int(shares[place]) > rounded_down(travel, days, place) {
    prove places.count(j => is_ahead(travel, days, j, place)) < leftovers
  } else {
    prove places.count(j => is_ahead(travel, days, j, place)) >= leftovers
  }
}
