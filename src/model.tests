// A plain model of the brief and of NOTES.md, which shares no code with the server. model_run.tests
// plays the same random steps against both.
import random

// Districts and outings are numbered from 0, and charges are in half days. Days are counted from
// December 18, 2027, so there are two years: 0 is 2027, and 1 is 2028.
const new_years_day = 14

pub data Route { leaves: Int, returns: Int, days_out: Int, days_back: Int }
pub data Entry { district: Int, days: List<Int> }
pub type Status = open | closed | canceled

// Each engineer works for the district with their number.
pub type Person = manager | engineer(Int)

// What can be done to a district's days after closing.
pub type Fix = move(from: Int, to: Int) | lose(Int) | make_up(Int) | put_back(Int)

pub type Action =
  | post(route: Route)
  | revise(trip: Int, route: Route)
  | close(trip: Int)
  | cancel(trip: Int)
  | reserve(trip: Int, district: Int, days: List<Int>)
  | withdraw(trip: Int, district: Int)
  | fix(trip: Int, district: Int, fix: Fix)
  | allow(district: Int, year: Int, days: Int)
  | sleep
  | restart

pub data Step { by: Person, action: Action }

// `history` has the steps that have changed it, and `lost` has pairs of a district and a day.
pub data Trip {
  route: Route,
  entries: List<Entry> = [],
  status: Status = :open,
  at_closing: List<Entry> = [],
  lost: List<(Int, Int)> = [],
  history: List<Step> = [],
}

// Allowances are by year and then by district. `authors` has who made each of today's changes.
pub data Model {
  allowances: List<List<Int>>,
  trips: List<Trip> = [],
  today: Int = 0,
  authors: List<Person> = [],
}

// `words` are in the server's message.
pub table Refusal   | words: Str {
  not_a_manager     | "don't have permission"
  not_own           | "your own district's days"
  has_left          | "The truck has left"
  too_many          | "Try again tomorrow"
  is_closed         | "has been closed"
  is_canceled       | "has been canceled"
  not_for_work      | "isn't one of this outing's working days"
  day_taken         | "already has"
  over_allowance    | "With its share of the travel"
  in_the_past       | "already passed"
  truck_away        | "The truck is away"
  travel_promised   | "on the promise of"
  day_left_out      | "has to stay a working day"
  nobody_joined     | "Nobody has joined"
  was_worked        | "a reserved day has passed"
  was_driven        | "Mark days lost instead"
  cannot_pay        | "Closing would put"
  already_charged   | "have already charged"
  is_open           | "hasn't been closed"
  not_for_engineers | "Only the fleet manager can do that"
  day_has_passed    | "That day has passed"
  no_share          | "wasn't in this outing"
  not_held          | "doesn't have"
  not_yet           | "hasn't come yet"
  not_lost          | "hasn't lost"
  unusable          | "nobody can use it"
  has_them_all      | "as many days as it had"
  no_day_left       | "That would put"
}

// ## Charges

fn year_of(day: Int) -> Int {
  if day < new_years_day { 0 } else { 1 }
}

fn Route.travel(self) -> Int { 2 * (@days_out + @days_back) }

fn Route.works_on(self, day: Int) -> Bool { @leaves + @days_out <= day <= @returns - @days_back }

pub fn Trip.cost(self, district: Int) -> Int {
  if @status is :canceled { return 0 }
  sharers = if @status is :closed { copy @at_closing } else { copy @entries }
  place = sharers.find_where(it => it.district == district) else return 0
  counts = sharers.map(it => Int(it.days.size))
  (travel, total) = (@route.travel(), counts.sum())
  leftovers = travel - counts.sum(count => travel * count / total)
  places = List.filled_by(counts.size, i => Int(i))
  by_remainder = places.sorted_by(i => (travel * counts[i] % total, i)).reversed()
  extra = if by_remainder[..leftovers].has(place) { 1 } else { 0 }
  2 * days_in(@entries, district).size + travel * counts[place] / total + extra
}

fn Trip.alone(self, district: Int) -> Trip {
  Trip {
    ..self,
    entries: @entries.filter(it => it.district == district),
    at_closing: @at_closing.filter(it => it.district == district),
  }
}

fn days_in(entries: [Entry], district: Int) -> List<Int> {
  entries.first_where(it => it.district == district)?.days else []
}

// How many days the district can still make up.
pub fn Trip.owed(self, district: Int) -> Int {
  if @at_closing.is_empty() { return 0 }
  days_in(@at_closing, district).size - days_in(@entries, district).size
}

fn Model.trips_in(self, year: Int) -> List<Trip> {
  @trips.filter(it => year_of(it.route.leaves) == year)
}

pub fn Model.fixed(self, district: Int, year: Int) -> Int {
  @trips_in(year).filter(it => it.status is :closed).sum(it => it.cost(district))
}

pub fn Model.left(self, district: Int, year: Int) -> Int {
  2 * @allowances[year][district] - @trips_in(year).sum(it => it.cost(district))
}

pub fn Model.saved(self, district: Int, year: Int) -> Int {
  @trips_in(year).sum(it => it.alone(district).cost(district) - it.cost(district))
}

// ## The spreadsheet

// `standing` is the allowance and what's left of it. The figures are all in half days.
pub data Line { leaves: Int?, district: Int, charged: Int, standing: (Int, Int)? }

pub fn Model.sheet(self, reader: Person, year: Int) -> List<Line> {
  var lines = List<Line>()
  for trip in @trips_in(year).sorted_by(it => it.route.leaves) {
    if trip.status is :canceled { continue }
    for entry in trip.entries { lines.push(@line(reader, year, trip, entry.district)) }
  }

  for district in 0..3 {
    line = @line(reader, year, none, district)
    has_line = lines.any(it => it.district == district)
    if not has_line and line.standing is some((allowance, _)) and allowance > 0 { lines.push(line) }
  }

  lines
}

fn Model.line(self, reader: Person, year: Int, trip: Trip?, district: Int) -> Line {
  may_see = reader == :manager or reader == :engineer(district)
  Line {
    leaves: trip?.route.leaves,
    district,
    charged: trip?.cost(district) else 0,
    standing: if may_see { (2 * @allowances[year][district], @left(district, year)) } else { none },
  }
}

// ## Steps

pub fn Action.trip(self) -> Int? {
  match self {
    :revise(trip, _)
      | :close(trip)
      | :cancel(trip)
      | :reserve(trip, _, _)
      | :withdraw(trip, _)
      | :fix(trip, _, _) => trip
    :post(_) | :allow(_, _, _) | :sleep | :restart => none
  }
}

// What the step would lead to, if it were allowed.
pub fn Model.after(self, step: Step) -> Model {
  var next = copy self
  match step.action {
    :post(route) => next.trips.push(Trip { route, history: [copy step] })
    :revise(trip, route) => next.trips[trip].route = route
    :close(trip) => {
      next.trips[trip].status = :closed
      if @trips[trip].status is :open { next.trips[trip].at_closing = @trips[trip].entries }
    }
    :fix(trip, district, fix) => next.trips[trip].apply(district, fix)
    :cancel(trip) => next.trips[trip].status = :canceled
    :reserve(trip, district, days) => {
      edit entries = next.trips[trip].entries
      match entries.find_where(it => it.district == district) {
        some(place) => entries[place].days = days
        none => entries.push(Entry { district, days })
      }
    }
    :withdraw(trip, district) => next.trips[trip].entries.retain(it => it.district != district)
    :allow(district, year, days) => next.allowances[year][district] = days
    :sleep => {
      next.today += 1
      next.authors.clear()
    }
    :restart => {}
  }

  if step.action.trip() is some(trip) and next.trips[trip] != @trips[trip] {
    next.trips[trip].history.push(step)
    next.authors.push(step.by)
  }

  next
}

fn Trip.apply(edit self, district: Int, fix: Fix) {
  for edit entry in @entries {
    if entry.district != district { continue }
    if fix is :move(day, _) | :lose(day) { entry.days.retain(it => it != day) }
    if fix is :move(_, day) | :make_up(day) | :put_back(day) { entry.days.push(day) }
    entry.days.sort()
  }

  if fix is :lose(day) { @lost.push((district, day)) }
  if fix is :put_back(day) { @lost.retain(it => it != (district, day)) }
}

// Gives every reason to refuse the step. The server may give any one of them.
pub fn Model.refusals(self, step: Step) -> List<Refusal> {
  next = @after(step)
  Refusal.all.filter(reason => @is_refused_for(reason, step, next))
}

fn Model.is_refused_for(self, reason: Refusal, step: Step, next: Model) -> Bool {
  match (reason, step.action) {
    (:not_a_manager, :post(_) | :revise(_, _) | :close(_) | :cancel(_) | :allow(_, _, _)) =>
      step.by != :manager
    (:not_own, :reserve(_, district, _) | :withdraw(_, district) | :fix(_, district, _)) =>
      step.by != :manager and step.by != :engineer(district)
    (:has_left, :reserve(trip, _, _) | :withdraw(trip, _)) =>
      step.by != :manager and @today >= @trips[trip].route.leaves
    (:too_many, :reserve(_, _, _) | :withdraw(_, _) | :fix(_, _, _)) =>
      step.by != :manager and next.authors.count(it => it == step.by) > 100
    (:is_closed, :cancel(_) | :fix(_, _, _)) => false
    (:is_closed, action) => action.trip() is some(trip) and @trips[trip].status is :closed
    (:is_canceled, action) => action.trip() is some(trip) and @trips[trip].status is :canceled
    (:not_for_work, :reserve(trip, _, days)) =>
      not days.all(day => @trips[trip].route.works_on(day))
    (:day_taken, :reserve(trip, district, days)) =>
      @trips[trip].entries.any(it => it.district != district and it.days.any(day => days.has(day)))
    (:over_allowance, :reserve(trip, district, _))
        | (:no_day_left, :fix(trip, district, :make_up(_) | :put_back(_))) => {
      year = year_of(@trips[trip].route.leaves)
      next.left(district, year) < min(@left(district, year), 0)
    }
    (:in_the_past, :post(route)) => route.leaves < @today
    (:in_the_past, :revise(trip, route)) =>
      route.leaves < @today and route.leaves != @trips[trip].route.leaves
    (:truck_away, :post(_) | :revise(_, _)) => next.has_clash()
    (:travel_promised, :revise(trip, route)) =>
      not @trips[trip].entries.is_empty() and route.travel() != @trips[trip].route.travel()
    (:day_left_out, :revise(trip, route)) =>
      @trips[trip].entries.any(it => not it.days.all(day => route.works_on(day)))
    (:nobody_joined, :close(trip)) => @trips[trip].entries.is_empty()
    (:was_worked, :cancel(trip)) => @trips[trip].entries.any(it => it.days.any(day => day < @today))
    (:was_driven, :cancel(trip)) =>
      @trips[trip].status is :closed and @today > @trips[trip].route.leaves
    (:cannot_pay, :close(_)) | (:already_charged, :allow(_, _, _)) => next.is_overdrawn()
    (_, :fix(trip, district, fix)) => @trips[trip].refuses(reason, step.by, district, fix, @today)
    else => false
  }
}

fn Trip.refuses(self, reason: Refusal, by: Person, district: Int, fix: Fix, today: Int) -> Bool {
  has_share = @entries.any(it => it.district == district)
  match (reason, fix) {
    (:is_open, _) => @status is :open
    (:no_share, _) => not has_share
    (:not_for_engineers, :move(_, _) | :lose(_) | :put_back(_)) => by != :manager
    (:day_has_passed, :make_up(day)) => by != :manager and day < today
    (:not_held, :move(day, _) | :lose(day)) => not days_in(@entries, district).has(day)
    (:not_yet, :lose(day)) => day > today
    (:not_lost, :put_back(day)) => not @lost.has((district, day))
    (:not_for_work, :move(_, day) | :make_up(day)) => not @route.works_on(day)
    (:day_taken, :move(_, day) | :make_up(day)) => @entries.any(it => it.days.has(day))
    (:unusable, :move(_, day) | :make_up(day)) => @lost.any(it => it.1 == day)
    (:has_them_all, :make_up(_) | :put_back(_)) => has_share and @owed(district) == 0
    else => false
  }
}

fn Model.has_clash(self) -> Bool {
  var taken = Set<Int>()
  for trip in @trips {
    if trip.status is :canceled { continue }
    for day in trip.route.leaves..=trip.route.returns {
      if taken.has(day) { return true }
      _ = taken.add(day)
    }
  }

  false
}

fn Model.is_overdrawn(self) -> Bool {
  [0, 1].any(year => [0, 1, 2].any(it => @fixed(it, year) > 2 * @allowances[year][it]))
}

// ## Mail

// What a district's engineer is told. Charges are in half days, and an allowance in days.
pub type Mail =
  | standing(route: Route, days: List<Int>, charge: Int)
  | overrun(year: Int, allowance: Int, charges: Int)

// Gives the mail that an allowed step sends to a district, if any.
pub fn Model.mail(self, step: Step, district: Int) -> Mail? {
  next = @after(step)
  if step.action is :allow(whose, year, days) {
    charges = @trips_in(year).sum(it => it.cost(district))
    is_told = whose == district and days < @allowances[year][district] and 2 * days < charges
    return if is_told { :overrun(year, days, charges) } else { none }
  }

  trip = try step.action.trip()
  (was, now) = (@trips[trip], next.trips[trip])
  days = now.entries.first_where(it => it.district == district)?.days else []
  is_told = match step.action {
    :reserve(_, whose, _) | :withdraw(_, whose) if whose == district =>
      step.by == :manager and now != was
    :revise(_, route) => not days.is_empty()
      and (route.leaves != was.route.leaves or route.returns != was.route.returns)
    :close(_) | :cancel(_) => now.entries.any(it => it.district == district)
    :fix(_, whose, _) => whose == district and step.by == :manager
    else => now.cost(district) > was.cost(district)
  }

  if not is_told { return none }
  :standing(now.route, if now.status is :canceled { [] } else { days }, now.cost(district))
}

// ## Random steps, most of which are nearly right

pub fn starting_model() -> Model { Model { allowances: [[20, 10, 5], [0, 0, 0]] } }

// With `has_fixes`, about half of the steps are for outings that are closed, once there are any.
pub fn random_steps(seed: Int, has_fixes: Bool) -> List<Step> {
  var rng = random.new(seed), model = starting_model(), steps = List<Step>()
  for _ in 0..(if has_fixes { 160 } else { 120 }) {
    is_fix = has_fixes and model.trips.any(it => it.status is :closed) and rng.below(5) < 3
    action = if is_fix { random_fix(edit rng, model) } else { random_action(edit rng, model) }
    step = Step { by: random_person(edit rng, action), action }
    if model.refusals(step).is_empty() { model = model.after(step) }
    steps.push(step)
  }

  steps
}

fn random_person(edit rng: random.Rng, action: Action) -> Person {
  match (action, rng.below(12)) {
    (_, 0) => :engineer(rng.below(3))
    (:reserve(_, district, _) | :withdraw(_, district), 4..=11) => :engineer(district)
    (:fix(_, district, :make_up(_)), 4..=11) => :engineer(district)
    else => :manager
  }
}

fn random_action(edit rng: random.Rng, model: Model) -> Action {
  open = List.filled_by(model.trips.size, i => Int(i)).filter(i => model.trips[i].status is :open)
  if open.is_empty() { return :post(random_route(edit rng, model.today)) }
  trip = if rng.below(5) == 0 {
    Int(rng.below(model.trips.size))
  } else {
    open[rng.below(open.size)]
  }

  (route, district) = (model.trips[trip].route, Int(rng.below(3)))
  match rng.below(60) {
    0..=4 => :post(random_route(edit rng, model.today))
    5..=8 => :revise(trip, nudged(edit rng, route))
    9 => :revise(trip, random_route(edit rng, model.today))
    10..=13 => :close(trip)
    14 => :cancel(trip)
    15..=17 => :allow(district, rng.below(2), rng.below(20))
    18..=21 => {
      // This is at the edge of what closed outings have charged. That can be just ½ day, and no
      // allowance below 0 can be sent.
      year = Int(rng.below(2))
      busiest = [0, 1, 2].max_by(it => model.fixed(it, year)) else panic("there are three")
      half_days = model.fixed(busiest, year)
      :allow(
        busiest,
        year,
        if half_days == 0 { 12 } else { max(0, half_days / 2 - 1 + rng.below(3)) },
      )
    }
    22..=29 => :sleep
    30 => :restart
    31 | 32 => :withdraw(trip, district)
    33..=37 => :withdraw(trip, model.trips[trip].entries.first()?.district else district)
    else => {
      working_days = route.returns - route.leaves + 1 - route.days_out - route.days_back
      first = route.leaves + route.days_out - 1 + rng.below(working_days + 1)
      :reserve(trip, district, List.filled_by(1 + rng.below(3), i => first + i))
    }
  }
}

fn random_fix(edit rng: random.Rng, model: Model) -> Action {
  closed =
    List.filled_by(model.trips.size, i => Int(i)).filter(i => model.trips[i].status is :closed)
  number = if rng.below(15) == 0 { Int(rng.below(model.trips.size)) } else { closed[0] }
  trip = model.trips[number]
  entry = trip.entries.get(rng.below(trip.entries.size + 1)) else trip.entries.first()
  district = if rng.below(15) == 0 { Int(rng.below(3)) } else { entry?.district else 0 }
  any_day = trip.route.leaves + rng.below(trip.route.returns - trip.route.leaves + 1)
  held = entry?.days.get(rng.below(2)) else any_day
  year = year_of(trip.route.leaves)
  match rng.below(20) {
    0..=3 => :sleep
    4 => :allow(district, year, (model.fixed(district, year) + 1) / 2 + rng.below(2) * 10)
    5..=7 => :fix(number, district, :move(held, any_day))
    8..=11 => :fix(number, district, :lose(held))
    12..=16 => :fix(number, district, :make_up(any_day))
    else => :fix(number, district, :put_back(trip.lost.get(rng.below(2))?.1 else any_day))
  }
}

// It lies within one year and has a working day, since no other can even be sent.
fn random_route(edit rng: random.Rng, today: Int) -> Route {
  loop {
    leaves = today - 2 + rng.below(20)
    route = Route {
      leaves,
      returns: leaves + 5 + rng.below(6),
      days_out: rng.below(3),
      days_back: rng.below(3),
    }

    if route.can_be_sent() { return route }
  }
}

fn nudged(edit rng: random.Rng, route: Route) -> Route {
  by = rng.below(5) - 2
  moved = match rng.below(4) {
    0 => Route { ..route, leaves: route.leaves + by }
    1 => Route { ..route, returns: route.returns + by }
    2 => Route { ..route, days_out: route.days_back, days_back: route.days_out }
    else => Route { ..route, days_back: rng.below(3) }
  }

  if moved.can_be_sent() { moved } else { route }
}

fn Route.can_be_sent(self) -> Bool {
  year_of(@leaves) == year_of(@returns) and @returns - @leaves >= max(1, @days_out + @days_back)
}

// Few seeds try to cancel a trip that has been worked, as the last one does.
const seeds = [1, 2, 3, 4, 5, 6, 7, 8, 9, 10, 11, 12, 124]

// Between them, these reach each refusal and each change that can follow a closing.
const seeds_with_fixes = [4, 37, 45, 48, 55, 59]

// No random run is long enough to reach an engineer's limit, so in this one North's hogs the day.
fn flood() -> List<Step> {
  var rng = random.new(0)
  var steps = [3, 8].map(leaves => Step {
    by: :manager,
    action: :post(Route { leaves, returns: leaves + 4, days_out: 1, days_back: 1 }),
  })

  for turn in 0..300 {
    (trip, district) = (Int(rng.below(2)), if rng.below(10) == 0 { 1 } else { 0 })
    action: Action = match (turn, rng.below(5)) {
      (100 | 270, _) => :restart
      (285, _) => :sleep
      (_, 0) => :withdraw(trip, district)
      else => :reserve(trip, district, [4 + 5 * trip + rng.below(3)])
    }

    steps.push(Step { by: if rng.below(10) == 0 { :manager } else { :engineer(district) }, action })
  }

  steps
}

pub fn fixed_runs() -> List<List<Step>> {
  seeds.map(seed => random_steps(seed, false))
    + seeds_with_fixes.map(seed => random_steps(seed, true))
    + [flood()]
}

// Names what's notable about a step that's allowed.
fn features_of(model: Model, step: Step) -> List<Text> {
  next = model.after(step)
  if next == model { return [] }
  match step.action {
    :post(route) => ["post in year {year_of(route.leaves)}"]
    :revise(trip, _) => [
      if model.trips[trip].entries.is_empty() { "edit" } else { "edit with days" },
    ]
    :close(trip) => ["close in year {year_of(model.trips[trip].route.leaves)}"]
    :fix(trip, district, :lose(_)) if days_in(next.trips[trip].entries, district).is_empty() => [
      "lose every day",
    ]
    :fix(_, _, :lose(_)) => ["lose a day"]
    :fix(_, _, :move(_, _)) => ["move a day"]
    :fix(_, _, :put_back(_)) => ["put back"]
    :fix(_, _, :make_up(_)) if step.by != :manager => ["engineer: make up"]
    :fix(_, _, :make_up(day)) if day < model.today => ["manager: make up in the past"]
    :cancel(trip) if model.trips[trip].status is :closed => ["cancel after closing"]
    :cancel(trip) if not model.trips[trip].entries.is_empty() => [
      if model.trips[trip].route.leaves < model.today {
        "cancel after leaving"
      } else {
        "cancel with days"
      },
    ]
    :reserve(trip, _, _) | :withdraw(trip, _) => {
      (days_to_go, verb) = (
        model.trips[trip].route.leaves - model.today,
        if step.action is :withdraw(_, _) { "withdraw" } else { "reserve" },
      )
      if step.by == :manager and days_to_go <= 0 { return ["manager: {verb} after leaving"] }
      if step.by != :manager and days_to_go == 1 { return ["engineer: {verb} on the eve"] }
      []
    }
    :sleep if next.today == new_years_day => ["new year"]
    else => []
  }
}

// Otherwise a change to the odds could leave part of the model unused, and nobody would know.
test "the fixed seeds reach every refusal by itself, and every kind of change" {
  var alone = Set<Refusal>(), features = Set<Text>()
  for steps in fixed_runs() {
    var model = starting_model()
    for step in steps {
      reasons = model.refusals(step)
      if reasons is [reason] { _ = alone.add(reason) }
      if reasons == [Refusal.has_left]
          and step.action.trip() is some(trip)
          and model.trips[trip].route.leaves == model.today {
        _ = features.add("refused on the day")
      }

      if not reasons.is_empty() { continue }
      for feature in features_of(model, step) { _ = features.add(feature) }
      if [0, 1, 2].any(it => model.mail(step, it) is some(:overrun(_, _, _))) {
        _ = features.add("cut below charges")
      }

      model = model.after(step)
    }
  }

  expect Refusal.all.filter(reason => not alone.has(reason)) == []
  wanted: List<Text> = [
    "post in year 0",
    "post in year 1",
    "close in year 0",
    "close in year 1",
    "edit",
    "edit with days",
    "cancel with days",
    "cancel after leaving",
    "manager: reserve after leaving",
    "manager: withdraw after leaving",
    "engineer: reserve on the eve",
    "engineer: withdraw on the eve",
    "refused on the day",
    "new year",
    "cut below charges",
    "move a day",
    "lose a day",
    "lose every day",
    "engineer: make up",
    "manager: make up in the past",
    "put back",
    "cancel after closing",
  ]
  expect wanted.filter(feature => not features.has(feature)) == []
}
