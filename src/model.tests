// Plays random steps against the real server and against a plain model of the brief, which shares
// no code with it. They have to agree on which steps are refused, and on every district's charges.
import calls { Edit, Seen }
import random
import server/scenarios
import ../share/ledger { Allowance }
import ../share/outing { april, booking, canyon_plan }
import ../share/plan { Plan }
import ./allowances
import ./bookings { Request }
import ./main { play }
import ./outings
import ./planning { seen_by }
import ./region { Region, set_up_region }

// Districts and outings are numbered from 0, days are those of April, and charges are in half days.
data Entry { district: Int, days: List<Int> }

data Trip {
  travel: Int,
  first_day: Int,
  last_day: Int,
  entries: List<Entry> = [],
  is_closed: Bool = false,
}

data Model { allowances: List<Int>, trips: List<Trip> }

type Step =
  | reserve(trip: Int, district: Int, days: List<Int>)
  | withdraw(trip: Int, district: Int)
  | allow(district: Int, days: Int)
  | close(trip: Int)

fn Trip.cost(self, district: Int) -> Int {
  place = @entries.find_where(it => it.district == district) else return 0
  counts = @entries.map(it => Int(it.days.size))
  total = counts.sum()
  leftovers = @travel - counts.sum(count => @travel * count / total)
  places = List.filled_by(counts.size, i => Int(i))
  by_remainder = places.sorted_by(i => (@travel * counts[i] % total, i)).reversed()
  extra = if by_remainder[..leftovers].has(place) { 1 } else { 0 }
  2 * counts[place] + @travel * counts[place] / total + extra
}

fn Model.fixed(self, district: Int) -> Int {
  @trips.filter(it => it.is_closed).sum(it => it.cost(district))
}

fn Model.charged(self, district: Int) -> Int { @trips.sum(it => it.cost(district)) }

// Returns none if the step should be refused.
fn Model.after(self, step: Step) -> Model? {
  var next = copy self
  match step {
    :reserve(trip, district, days) => {
      edit entries = next.trips[trip].entries
      if @trips[trip].is_closed { return none }
      if days.any(day => not (@trips[trip].first_day <= day <= @trips[trip].last_day)) {
        return none
      }

      if entries.any(it => it.district != district and it.days.any(day => days.has(day))) {
        return none
      }

      match entries.find_where(it => it.district == district) {
        some(place) => entries[place].days = days
        none => entries.push(Entry { district, days })
      }

      if next.charged(district) > max(@charged(district), 2 * @allowances[district]) { return none }
    }
    :withdraw(trip, district) => {
      if @trips[trip].is_closed { return none }
      next.trips[trip].entries.retain(it => it.district != district)
    }
    :allow(district, days) => next.allowances[district] = days
    :close(trip) => {
      if @trips[trip].is_closed or @trips[trip].entries.is_empty() { return none }
      next.trips[trip].is_closed = true
    }
  }

  if [0, 1, 2].any(it => next.fixed(it) > 2 * next.allowances[it]) { return none }
  next
}

fn random_step(edit rng: random.Rng, model: Model) -> Step {
  (trip, district) = (Int(rng.below(2)), Int(rng.below(3)))
  match rng.below(40) {
    0 | 1 => :close(trip)
    2..=7 => :allow(district, rng.below(14))
    8..=15 => :withdraw(trip, district)
    else => {
      first = model.trips[trip].first_day - 1 + rng.below(9)
      :reserve(trip, district, List.filled_by(1 + rng.below(3), i => first + i))
    }
  }
}

fn send(region: Region, outing_ids: [Text], model: Model, step: Step) {
  district_ids = [copy region.north, copy region.coast, copy region.hills]
  engineers = [copy region.nina, copy region.carl, copy region.hana]
  match step {
    :reserve(trip, district, days) => {
      outing = region.manager.send(Server.outings.get(outing_ids[trip]))
      change = Edit.of(bookings.request_in(outing, district_ids[district]), Request {
        days: days.map(april),
        work: "",
      })

      _ = engineers[district].send(
        Server.bookings.reserve(outing_ids[trip], district_ids[district], change)
      )
    }
    :withdraw(trip, district) => {
      days = model.trips[trip].entries.first_where(it => it.district == district)?.days else [7]
      seen = Seen.of(booking(district_ids[district], days))
      engineers[district].send(Server.bookings.withdraw(outing_ids[trip], seen))
    }
    :allow(district, days) => {
      change = Edit.of(Allowance(model.allowances[district]), Allowance(days))
      _ = region.manager.send(Server.allowances.set(district_ids[district], 2027, change))
    }
    :close(trip) => region.manager.send(
      Server.planning.close(outing_ids[trip], seen_by(region.manager, outing_ids[trip]))
    )
  }
}

test "the server charges and refuses just as a plain model does" with scenarios {
  set_time_limit(120s)
  var rng = random.new(each(1, 2, 3, 4, 5, 6, 7, 8))
  play(() => {
    region = set_up_region()
    later = Plan { ..canyon_plan(), leaves: april(19), returns: april(30), days_out: 1 }
    outing_ids = [copy region.canyon, region.manager.send(Server.planning.post(later))]
    var model = Model {
      allowances: [20, 10, 5],
      trips: [
        Trip { travel: 8, first_day: 7, last_day: 16 },
        Trip { travel: 6, first_day: 20, last_day: 28 },
      ],
    }

    for _ in 0..50 {
      step = random_step(edit rng, model)
      match model.after(step) {
        some(next) => {
          send(region, outing_ids, model, step)
          model = next
        }
        none =>
          expect send(region, outing_ids, model, step) fails e and e.kind is :invalid | :forbidden
      }

      for district, standing in region.manager.send(Server.allowances.standings(2027)) {
        expect Int(standing.balance.fixed) == model.fixed(district)
        expect Int(standing.balance.left())
          == 2 * model.allowances[district] - model.charged(district)
      }
    }
  })
}
