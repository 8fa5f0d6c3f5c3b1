// Plays random steps against the real server and against the model in model.tests. They have to
// agree on which steps are refused and why, and on every outing, history, quote, balance,
// spreadsheet and mail.
import calls { Edit, Seen }
import time { Date }
import server/scenarios { Checkpoint, TestClient, checkpoint, kill, move_clock, start, wait }
import ../share/amendment { Amendment }
import ../share/half_days { HalfDays }
import ../share/ledger { Allowance }
import ../share/outing { Booking, Loss, Outing }
import ../share/plan { Plan, TravelDays }
import ../share/samples { date }
import ./allowances
import ./amendments
import ./bookings { Request }
import ./helpers/region { Region, set_up_region }
import ./helpers/screens { download }
import ./main { play }
import ./model { Fix, Mail, Model, Person, Route, Step, Trip }
import ./outings { Event, HistoryEntry }
import ./planning
import ./wording

// The server's names for the model's people, districts and outings.
data World { region: Region, outing_ids: List<Text> = [] }

fn date_of(day: Int) -> Date { date("2027-12-18").plus_days(day) else panic("it's near") }

fn plan_of(route: Route) -> Plan {
  Plan {
    area: "Pine Gap",
    leaves: date_of(route.leaves),
    returns: date_of(route.returns),
    days_out: TravelDays(route.days_out),
    days_back: TravelDays(route.days_back),
  }
}

fn loss_of(day: Int) -> Loss { Loss { day: date_of(day), reason: "Wind on day {day}" } }

fn amendment_of(fix: Fix) -> Amendment {
  match fix {
    :move(from, to) => :moved(date_of(from), date_of(to))
    :lose(day) => :lost(loss_of(day))
    :make_up(day) => :made_up(date_of(day))
    :put_back(day) => :put_back(date_of(day))
  }
}

fn World.district_id(self, district: Int) -> Text {
  copy [copy @region.north, copy @region.coast, copy @region.hills][district]
}

fn World.client(self, person: Person) -> TestClient {
  :engineer(district) = person else return @region.manager
  copy [copy @region.nina, copy @region.carl, copy @region.hana][district]
}

fn name_of(person: Person) -> Str {
  :engineer(district) = person else return "Fleet manager"
  ["nina", "carl", "hana"][district]
}

fn World.outing(self, trip: Int) -> Outing {
  @region.nina.send(Server.outings.get(@outing_ids[trip]))
}

// Sends the step as from a fresh screen. `model` is how things stand before it.
fn World.send(edit self, model: Model, step: Step) {
  client = @client(step.by)
  match step.action {
    :post(route) => @outing_ids.push(client.send(Server.planning.post(plan_of(route))))
    :revise(trip, route) => {
      change = Edit.of(@outing(trip).plan, plan_of(route))
      _ = client.send(Server.planning.revise(@outing_ids[trip], change))
    }
    :close(trip) =>
      client.send(Server.planning.close(@outing_ids[trip], Seen.of(@outing(trip).terms())))
    :cancel(trip) =>
      client.send(Server.planning.cancel(@outing_ids[trip], Seen.of(@outing(trip).terms())))
    :reserve(trip, district, days) => {
      (outing, district_id) = (@outing(trip), @district_id(district))
      request = Request { days: days.reversed().map(date_of), work: "" }
      change = Edit.of(bookings.request_in(outing, district_id), request)
      travel = Seen.of(outing.plan.travel())
      _ = client.send(Server.bookings.reserve(@outing_ids[trip], district_id, travel, change))
      if outing.booking_of(district_id) is none {
        quoted = outing.quote(days.size).map(it => Int(it.total()))
        expect quoted == model.after(step).trips[trip].cost(district)
      }
    }
    :withdraw(trip, district) => {
      days = model.trips[trip].entries.first_where(it => it.district == district)?.days else []
      some_days = if days.is_empty() { [date_of(0)] } else { days.map(date_of) }
      seen = Seen.of(Booking { district_id: @district_id(district), days: some_days })
      client.send(Server.bookings.withdraw(@outing_ids[trip], seen))
    }
    :fix(trip, district, fix) => client.send(
      Server.amendments.make(@outing_ids[trip], @district_id(district), amendment_of(fix))
    )
    :allow(district, year, days) => {
      change = Edit.of(Allowance(model.allowances[year][district]), Allowance(days))
      _ = client.send(Server.allowances.set(@district_id(district), time.Year(2027 + year), change))
    }
    :sleep => {
      move_clock(24h)
      if model.today % 20 == 19 { @region = @region.signed_in_again() }  // before sessions end
    }
    :restart => {
      kill()
      start([])
    }
  }
}

// Gives who did what, oldest first.
fn World.history_of(self, trip: Trip) -> List<(Text, Event)> {
  var entries = List<(Text, Event)>(), plan = plan_of(trip.route)
  for step in trip.history {
    event: Event = match step.action {
      :post(route) => {
        plan = plan_of(route)
        :posted
      }
      :revise(_, route) => :edited(replace(edit plan, plan_of(route)), plan_of(route))
      :close(_) => :closed
      :cancel(_) if trip.history.any(it => it.action is :close(_)) =>
        :called_off(trip.entries.flat_map(it => it.days.map(date_of)).sorted())
      :cancel(_) => :canceled
      :reserve(_, district, days) =>
        :booked(Booking { district_id: @district_id(district), days: days.map(date_of) })
      :withdraw(_, district) => :withdrew(@district_id(district))
      :fix(_, district, fix) => :amended(@district_id(district), amendment_of(fix))
      :allow(_, _, _) | :sleep | :restart => panic("that changes no outing")
    }

    entries.push((Text(name_of(step.by)), event))
  }

  entries
}

fn World.saved_history(self, number: Int, before: Text? = none) -> List<HistoryEntry> {
  page = @region.carl.send(Server.outings.history(@outing_ids[number], before))
  oldest = page.last() else return []
  page + @saved_history(number, oldest.id)
}

fn World.expect_outing(self, model: Model, number: Int) {
  (outing, trip) = (@outing(number), model.trips[number])
  expect outing.plan == plan_of(trip.route)
  expect outing.bookings == trip.entries.map(it => Booking {
    district_id: @district_id(it.district),
    days: it.days.map(date_of),
    losses: trip.lost.filter(lost => lost.0 == it.district).map(lost => loss_of(lost.1)),
    shortfall: trip.owed(it.district),
  })

  expect (outing.status is :open, outing.status is :canceled)
    == (trip.status is :open, trip.status is :canceled)
  history = @saved_history(number).reversed()
  expect history.map(it => (copy it.by, copy it.event)) == @history_of(trip)
}

fn World.expect_balances(self, model: Model) {
  for year in 0..2 {
    standings = @region.manager.send(Server.allowances.standings(time.Year(2027 + year)))
    expect standings.map(
      it => (Int(it.balance.fixed), Int(it.balance.left()), Int(it.balance.saved))
    ) == [0, 1, 2].map(it => (model.fixed(it, year), model.left(it, year), model.saved(it, year)))
  }

  overruns = @region.manager.send(Server.allowances.overruns())
  expect overruns.size == [0, 1].sum(year => Int([0, 1, 2].count(it => model.left(it, year) < 0)))
}

fn figure_of(halves: Int) -> Text {
  "{if halves < 0 { "-" } else { "" }}{halves.abs() / 2}.{halves.abs() % 2 * 5}"
}

// Compares Leaves, District, Charged, Allowance and Left.
fn World.expect_sheets(self, model: Model, reader: Person) {
  for year in 0..2 {
    found = download(@client(reader), year: 2027 + year).map(row => {
      cells = row.split(',').list()
      [1, 4, 7, 10, 11].map(column => Text(cells[column])).join(",")
    })

    expect found == model.sheet(reader, year).map(line => {
      leaves = line.leaves.map(day => Text("{date_of(day)}")) else ""
      name = ["North", "Coast", "Hills"][line.district]
      standing = line.standing.map(it => Text("{figure_of(it.0)},{figure_of(it.1)}")) else ","
      Text("{leaves},{name},{figure_of(line.charged)},{standing}")
    })
  }
}

fn phrases_in(mail: Mail) -> List<Text> {
  match mail {
    :standing(route, days, charge) => [
      "\nPine Gap, {wording.span(date_of(route.leaves), date_of(route.returns))}",
      if days.is_empty() and charge == 0 {
        "has no days there, and isn't charged"
      } else if days.is_empty() {
        "has no days there, and pays {HalfDays(charge)} day"
      } else {
        "has {wording.days(days.map(date_of))}, for a charge of {HalfDays(charge)} day"
      },
    ]
    :overrun(year, allowance, charges) => [
      "for {2027 + year} to {allowance} day",
      "come to {HalfDays(charges)} day",
      "it's {HalfDays(charges - 2 * allowance)} day",
    ]
  }
}

// `due` has each district's mail, if it should get one.
fn expect_mail(since: Checkpoint, due: [Mail?]) {
  wait(1s)
  expect since.outgoing_calls("MAIL").size == due.count(it => it is not none)
  for district, wanted in due {
    mail = wanted else continue
    sent = since.outgoing_calls("MAIL {name_of(:engineer(district))}@example.com")
    expect sent is [only] and phrases_in(mail).all(phrase => only.body.contains(phrase))
  }
}

fn play_against_model(steps: [Step]) {
  play(() => {
    // The outing to Salt Canyon is long past by then, and nobody has joined it.
    var world = World { region: set_up_region().on(date_of(0)) }, expected = model.starting_model()
    for step in steps {
      (reasons, since) = (expected.refusals(step), checkpoint())
      if reasons.is_empty() {
        world.send(expected, step)
        expect_mail(since, [0, 1, 2].map(district => expected.mail(step, district)))
        expected = expected.after(step)
      } else {
        expect world.send(expected, step) fails e
          and e.kind is :invalid | :forbidden
          and reasons.any(reason => e.message.contains(reason.words))
        expect_mail(since, [])
      }

      if step.action.trip() is some(trip) { world.expect_outing(expected, trip) }
      world.expect_balances(expected)
      world.expect_sheets(expected, step.by)
    }

    for trip in 0..expected.trips.size { world.expect_outing(expected, trip) }
  })
}

test "the server charges and refuses just as a plain model does" with scenarios {
  set_time_limit(120s)
  runs = model.fixed_runs()
  play_against_model(runs[each(0..runs.size)])
}

// `stet test --for 5m` keeps trying new seeds here.
test "the server agrees with the model on other seeds" (seed: u32, has_fixes: Bool) with scenarios {
  set_time_limit(120s)
  play_against_model(model.random_steps(seed, has_fixes))
}
