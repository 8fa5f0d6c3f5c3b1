// These tests break each rule on purpose. The mutations never do, so nothing else would notice if a
// rule were weakened or removed.
import server/private_rows { Private }
import server/saved_state
import ../share/amendment { Amendment }
import ../share/ledger { Allowance }
import ../share/outing { Booking }
import ../share/plan { Plan }
import ../share/samples { april, booking, canyon_plan, lost }
import ./state { District, HistoryEntry }

fn starting_state() -> State {
  var db = State {}
  db.districts.insert("north", District { name: "North", number: 0 })
  db.districts.insert("coast", District { name: "Coast", number: 1 })
  db.names.insert("bo", "Bo")
  db.engineers.insert("ann", "north")
  db.engineers.insert("bo", "coast")
  db.outings.insert("open", open_outing())
  db.outings.insert("closed", closed_outing())

  // It has been charged 7 days: 4 in one outing and 3 in the other.
  set_allowance(edit db, "north", 8)
  set_allowance(edit db, "coast", 7)
  db.history.insert(("open", "0"), entry_by("manager", :posted))
  db
}

fn open_outing() -> Outing {
  Outing { plan: canyon_plan(), bookings: [booking("north", [7, 8]), booking("coast", [9, 10])] }
}

fn closed_outing() -> Outing {
  later = Plan { ..canyon_plan(), leaves: april(20), returns: april(30) }
  Outing { plan: later, bookings: [booking("north", [22]), booking("coast", [23])] }.closed()
}

fn set_allowance(edit db: State, district_id: Str, days: Allowance) {
  db.allowances.put((district_id, 2027), Private(district_id, days))
}

fn entry_by(user_id: Str, event: Event, at: Moment = Moment.epoch()) -> HistoryEntry {
  HistoryEntry { at, user_id, event }
}

// Saves an outing with a record of the change. The rules about history come last, so a change that
// breaks another rule needs no `event`.
fn save(
  edit db: State,
  user_id: Str,
  id: Str,
  outing: Outing,
  event: Event = :posted,
  at: Moment = Moment.epoch(),
) {
  db.outings.put(id, outing)
  db.history.insert((id, "1"), entry_by(user_id, event, at))
}

// Gives the name of the rule that this edit breaks, or "nothing". Everyone but "manager" is an
// engineer.
fn broken_by(
  user_id: Str,
  now: Moment = Moment.epoch(),
  before: State = starting_state(),
  make_edit: fn(edit State),
) -> Text {
  role = if user_id == "manager" { Role.manager } else { Role.engineer }
  var after = copy before, tx = saved_state.fake_tx(user_id, now, role.rank())
  make_edit(edit after)
  saved_state.run_rules(before, after, edit tx)
  tx.broken_rule.map(error => Text(error.text())) else "nothing"
}

fn breaks(words: Str, user_id: Str, make_edit: fn(edit State)) -> Bool {
  broken_by(user_id, make_edit).contains(words)
}

fn is_allowed(user_id: Str, make_edit: fn(edit State)) -> Bool {
  broken_by(user_id, make_edit) == "nothing"
}

test "only a manager names someone else" {
  expect is_allowed(each("ann", "manager"), db => db.names.put("ann", "Ann"))
  expect breaks("names someone else", "bo", db => db.names.put("ann", "Ann"))
}

test "engineers can't rename themselves, since the history goes by their names" {
  expect is_allowed("manager", db => db.names.put("bo", "Robert"))
  expect breaks("renames anyone", "bo", db => db.names.put("bo", "Ann"))
  expect breaks("renames anyone", "bo", db => db.names.remove("bo"))
}

test "an invitation can't wait in the name of someone who isn't a manager" {
  expect breaks("its sender is disabled", "manager", db => db.inviters.put("cy", "ann"))
}

test "only a manager adds or renames a district, and nobody removes one" {
  (id, district) = (each("north", "new"), District { name: "Hills", number: 0 })
  expect is_allowed("manager", db => db.districts.put(id, district))
  expect breaks("renames a district", "ann", db => db.districts.put(id, district))
  expect breaks("none is removed", "manager", db => db.districts.remove("north"))
}

test "not even a manager can give a district a name that reads as another's does" {
  (id, district) = (each("north", "new"), District { name: " COAST\u{200b}", number: 0 })
  expect breaks("reads the same", "manager", db => db.districts.put(id, district))
}

test "only a manager says which district an engineer works for" {
  expect is_allowed("manager", db => db.engineers.put("ann", "coast"))
  expect breaks("which district", each("ann", "bo"), db => db.engineers.put("ann", "coast"))
  expect breaks("which district", "bo", db => db.engineers.remove("ann"))
}

fn early_plan() -> Plan {
  Plan { ..canyon_plan(), leaves: april(1), returns: april(4), days_out: 1 }
}

fn renamed_plan() -> Plan { Plan { ..canyon_plan(), area: "Elsewhere" } }

// One change of each kind that only a manager may make, with the event that describes it.
fn managers_changes() -> List<(Text, Outing, Event)> {
  [
    ("new", Outing { plan: early_plan() }, :posted),
    (
      "open",
      Outing { ..open_outing(), plan: renamed_plan() },
      :edited(canyon_plan(), renamed_plan()),
    ),
    ("open", open_outing().closed(), :closed),
    ("open", Outing { ..open_outing(), status: :canceled }, :canceled),
  ]
}

// The same for the changes that North's engineer may make.
fn engineers_changes() -> List<(Text, Outing, Event)> {
  [
    ("open", open_outing().without("north"), :withdrew("north")),
    ("open", open_outing().with_booking(booking("north", [12])), :booked(booking("north", [12]))),
  ]
}

test "only a manager posts, edits, closes or cancels an outing" {
  for (id, changed, event) in managers_changes() {
    expect is_allowed("manager", db => save(edit db, "manager", id, changed, event))
    expect breaks("only a manager posts", "ann", db => save(edit db, "ann", id, changed, event))
  }
}

test "not even a manager can reopen an outing, change a canceled one, or remove any" {
  reopened = Outing { ..closed_outing(), status: :open }
  expect breaks("is reopened", "manager", db => save(edit db, "manager", "closed", reopened))
  expect breaks("or removed", "manager", db => db.outings.remove("open"))

  var before = starting_state()
  before.outings.put("open", Outing { ..open_outing(), status: :canceled })
  var after = copy before
  after.outings.put("open", each(open_outing(), Outing { plan: canyon_plan(), status: :canceled }))
  expect not decisions_are_final(before, after)
}

test "not even a manager can change a closed outing's plan, districts, shares or count of days" {
  (closed, coast) = (closed_outing(), booking("coast", [23]))
  changed = each(
    Outing { ..closed, plan: Plan { ..closed.plan, area: "Elsewhere" } },
    Outing { ..closed, status: :closed([0, 8]) },
    Outing { ..closed, bookings: [booking("north", [22])], status: :closed([8]) },
    Outing { ..closed, bookings: [booking("north", [22, 24]), coast] },
    Outing { ..closed, bookings: [booking("north", [22]), booking("hills", [23])] },
  )
  expect breaks("keeps its plan", "manager", db => {
    set_allowance(edit db, "north", 99)
    set_allowance(edit db, "hills", 99)
    save(edit db, "manager", "closed", changed)
  })
}

// Makes the amendment for North in the closed outing.
fn amend(edit db: State, user_id: Str, amendment: Amendment) {
  changed = amendment.applied_in(closed_outing(), "north")
  save(edit db, user_id, "closed", changed, :amended("north", amendment))
}

test "only a manager moves a day of a closed outing, and the entry names the right days" {
  move = Amendment.moved(april(22), april(24))
  expect is_allowed("manager", db => amend(edit db, "manager", move))
  expect breaks("an engineer", "ann", db => amend(edit db, "ann", move))
  wrong = each(
    Event.amended("north", :moved(april(22), april(25))),
    :amended("north", :moved(april(25), april(24))),
    :amended("coast", move),
    :booked(booking("north", [24])),
  )
  changed = move.applied_in(closed_outing(), "north")
  expect breaks(
    "just what changed",
    "manager",
    db => save(edit db, "manager", "closed", changed, wrong),
  )
}

fn noon_on(day: Int) -> Moment { april(day).start_of_day() + 12h }

// Makes the amendment for North on this day of April, when the closed outing is as in `was`.
fn broken_by_amending(
  day: Int,
  user_id: Str,
  was: Outing,
  amendment: Amendment,
  allowance: Allowance = 8,
) -> Text {
  var before = starting_state()
  before.outings.put("closed", was)
  set_allowance(edit before, "north", allowance)
  (changed, now) = (amendment.applied_in(was, "north"), noon_on(day))
  broken_by(user_id, now, before, db => {
    save(edit db, user_id, "closed", changed, :amended("north", amendment), now)
  })
}

test "only a manager marks a day lost, and only once it has come" {
  expect broken_by_amending(22, "manager", closed_outing(), lost(22)) == "nothing"
  expect broken_by_amending(21, "manager", closed_outing(), lost(22)).contains("has come")
  expect broken_by_amending(22, "ann", closed_outing(), lost(22)).contains("an engineer")
}

test "in a closed outing, an engineer only makes up a day of their own, from today on" {
  short = lost(22).applied_in(closed_outing(), "north")
  expect broken_by_amending(24, "ann", short, :made_up(april(24))) == "nothing"
  expect broken_by_amending(25, "manager", short, :made_up(april(24))) == "nothing"
  expect broken_by_amending(22, "manager", short, :put_back(april(22))) == "nothing"
  expect broken_by_amending(25, "ann", short, :made_up(april(24))).contains("an engineer")
  expect broken_by_amending(24, "bo", short, :made_up(april(24))).contains("an engineer")
  expect broken_by_amending(22, "ann", short, :put_back(april(22))).contains("an engineer")
}

fn broken_by_calling_off(day: Int, event: Event) -> Text {
  (canceled, now) = (Outing { ..closed_outing(), status: :canceled }, noon_on(day))
  broken_by("manager", now, db => save(edit db, "manager", "closed", canceled, event, now))
}

test "a closed outing is only canceled until the truck has left, and its entry has the days" {
  event = Event.called_off([april(22), april(23)])
  expect broken_by_calling_off(20, event) == "nothing"
  expect broken_by_calling_off(21, event).contains("after the day that the truck")
  wrong = each(Event.canceled, :called_off([april(22)]))
  expect broken_by_calling_off(20, wrong).contains("just what changed")
}

test "no district gets a day back by going over its allowance" {
  short = lost(22).applied_in(closed_outing(), "north")
  amendment = each(Amendment.made_up(april(24)), :put_back(april(22)))
  expect broken_by_amending(24, "manager", short, amendment, allowance: 7) == "nothing"
  expect broken_by_amending(24, "manager", short, amendment, allowance: 6)
    .contains("past its allowance")
}

test "a change to an outing has to be recorded in its maker's name, for good" {
  canceled = Outing { ..open_outing(), status: :canceled }
  expect breaks("is recorded", "manager", db => db.outings.put("open", canceled))
  expect breaks("is recorded", "manager", db => save(edit db, "ann", "open", canceled))
  expect breaks("never altered", "manager", db => db.history.remove(("open", "0")))
}

test "no kind of change can be recorded as another" {
  changes = managers_changes() + engineers_changes()
  for i, (id, changed, _) in changes {
    for j, (_, _, event) in changes {
      expect breaks(
        "just what changed",
        "manager",
        db => save(edit db, "manager", id, changed, event),
      ) == (i != j)
    }
  }
}

test "an entry can't name the wrong district, days, bridges or plan, or leave out part of a change" {
  (one_day, renamed) = (open_outing().with_booking(booking("north", [12])), renamed_plan())
  wrong: List<(Outing, Event)> = [
    (open_outing().without("north"), :withdrew("coast")),
    (open_outing().without("north"), :withdrew("hills")),
    (open_outing().without("north").without("coast"), :withdrew("north")),
    (one_day, :booked(booking("north", [11]))),
    (one_day, :booked(Booking { ..booking("north", [12]), work: "Dry Fork" })),
    (one_day, :reserved("north", [april(12)])),
    (one_day, :booked(booking("coast", [9, 10]))),
    (Outing { ..one_day, plan: renamed }, :booked(booking("north", [12]))),
    (Outing { ..one_day, status: :canceled }, :booked(booking("north", [12]))),
    (Outing { ..one_day, status: :canceled }, :canceled),
    (Outing { ..one_day, plan: renamed }, :edited(canyon_plan(), renamed)),
    (Outing { ..open_outing(), plan: renamed }, :edited(early_plan(), renamed)),
    (Outing { ..open_outing(), plan: renamed }, :edited(canyon_plan(), early_plan())),
    (Outing { ..open_outing(), plan: renamed, status: :canceled }, :edited(canyon_plan(), renamed)),
    (Outing { ..open_outing(), plan: renamed, status: :canceled }, :canceled),
    (open_outing(), :withdrew("hills")),
  ]
  for (changed, event) in wrong {
    expect breaks(
      "just what changed",
      "manager",
      db => save(edit db, "manager", "open", changed, event),
    )
  }

  joined = Outing { plan: early_plan(), bookings: [booking("north", [2])] }
  expect breaks("just what changed", "manager", db => {
    set_allowance(edit db, "north", 99)
    save(edit db, "manager", "new", joined, :posted)
  })
}

test "an entry can't be backdated, doubled, or made for an outing that doesn't exist" {
  (canceled, entry) =
    (Outing { ..open_outing(), status: :canceled }, entry_by("manager", :canceled))
  backdated = broken_by(
    "manager",
    Moment.epoch() + 1s,
    db => save(edit db, "manager", "open", canceled, :canceled),
  )
  expect backdated.contains("and when")
  expect breaks("just what changed", "manager", db => {
    save(edit db, "manager", "open", canceled, :canceled)
    db.history.insert(("open", "2"), entry)
  })

  expect breaks("just what changed", "manager", db => db.history.insert(("none", "1"), entry))
}

test "no engineer makes a 101st change in a day, though a manager may" {
  user_id = each("ann", "manager")
  (earlier_changes, now) = (each(99, 100), Moment.epoch() + each(23h, 24h))
  var before = starting_state()
  for i in 0..earlier_changes {
    before.history.insert(("closed", "{i}"), entry_by(user_id, :posted))
  }

  broken = broken_by(user_id, now, before, db => {
    save(edit db, user_id, "open", open_outing().without("north"), :withdrew("north"), now)
  })

  if user_id == "ann" and earlier_changes == 100 and now < Moment.epoch() + 24h {
    expect broken.contains("more than 100 changes")
  } else {
    expect broken == "nothing"
  }
}

test "the store won't give one of the truck's days to a second outing" {
  from_the_18th = Plan {
    ..canyon_plan(),
    leaves: april(18),
    returns: april(19),
    days_out: 0,
    days_back: 0,
  }

  var db = starting_state()
  expect db.outings.has_conflict("new", Outing { plan: from_the_18th })
  db.outings.put("open", Outing { ..open_outing(), status: :canceled })
  expect not db.outings.has_conflict("new", Outing { plan: from_the_18th })
}

test "only a manager sets an allowance" {
  expect is_allowed("manager", db => set_allowance(edit db, "north", 99))
  expect breaks("sets an allowance", "ann", db => set_allowance(edit db, "north", 99))
}

test "an engineer changes only their own district's days, and only before the truck leaves" {
  (_, changed, event) = copy engineers_changes()[each(0, 1)]
  expect is_allowed("ann", db => save(edit db, "ann", "open", changed, event))
  stranger = each("bo", "nobody")
  expect breaks("their own district's", stranger, db => save(edit db, stranger, "open", changed))
  too_late = broken_by("ann", april(5).start_of_day(), db => save(edit db, "ann", "open", changed))
  expect too_late.contains("before the truck leaves")
}

test "nobody moves a district's place in the order of joining" {
  (north, coast) = (booking("north", [7, 8]), booking("coast", [9, 10]))
  swapped = Outing { ..open_outing(), bookings: [coast, north] }
  user_id = each("ann", "bo", "manager")
  expect breaks("order of joining", user_id, db => save(edit db, user_id, "open", swapped))
}

fn add_hills(edit db: State, place: Int) {
  var bookings = open_outing().bookings
  bookings.insert(place, booking("hills", [11]))
  set_allowance(edit db, "hills", 9)
  save(edit db, "manager", "open", Outing { ..open_outing(), bookings }, :booked(booking("hills", [
    11,
  ])))
}

test "a district that joins goes last" {
  expect is_allowed("manager", db => add_hills(edit db, 2))
  place = each(0, 1)
  expect breaks("newcomer goes last", "manager", db => add_hills(edit db, place))
}

test "an outing's travel doesn't change while anyone has days in it" {
  farther = Outing { ..open_outing(), plan: Plan { ..canyon_plan(), days_back: 3 } }
  expect breaks("travel doesn't change", "manager", db => save(edit db, "manager", "open", farther))
}

test "no district reserves its way past its allowance" {
  // A third day brings North's share to 2½ days, and its year to 8½.
  more = open_outing().with_booking(booking("north", [7, 8, 11]))
  user_id = each("ann", "manager")
  expect breaks("past its allowance", user_id, db => save(edit db, user_id, "open", more))
  expect is_allowed("manager", db => {
    set_allowance(edit db, "north", 9)
    save(edit db, "manager", "open", more, :booked(booking("north", [7, 8, 11])))
  })
}

test "closing an outing fixes its days and shares just as they stood" {
  changed = each(
    Outing { ..open_outing(), status: :closed([3, 5]) },
    open_outing().without("coast").closed(),
  )
  expect breaks("just as they stood", "manager", db => save(edit db, "manager", "open", changed))
}

test "an outing is never canceled once a reserved day has passed" {
  (canceled, midnight) = (Outing { ..open_outing(), status: :canceled }, april(8).start_of_day())
  expect broken_by("manager", midnight - 1s, db => {
    save(edit db, "manager", "open", canceled, :canceled, midnight - 1s)
  }) == "nothing"

  // Taking off the days in the same change is no way round it.
  changed = each(canceled, Outing { ..canceled, bookings: [] })
  too_late = broken_by("manager", midnight, db => save(edit db, "manager", "open", changed))
  expect too_late.contains("a reserved day in the past")
}

test "closed outings never charge a district more than its allowance" {
  expect is_allowed("manager", db => set_allowance(edit db, "north", 3))
  expect breaks("more than its allowance", "manager", db => set_allowance(edit db, "north", 2))
  expect breaks("more than its allowance", "manager", db => db.allowances.remove(("north", 2027)))

  var before = starting_state()
  set_allowance(edit before, "north", 6)
  var after = copy before
  after.outings.put("open", open_outing().closed())
  expect not fixed_charges_fit_allowances(before, after)
}

test "a day that's given back in a closed outing can't overdraw an allowance either" {
  short = lost(22).applied_in(closed_outing(), "north")
  allowance = each(Allowance(2), 3)
  var before = starting_state()
  before.outings.put("closed", short)
  set_allowance(edit before, "north", allowance)
  var after = copy before
  after.outings.put("closed", closed_outing())
  expect fixed_charges_fit_allowances(before, after) == (allowance == 3)
}

test "a start finds a closed outing that an allowance doesn't cover" {
  var db = starting_state()
  set_allowance(edit db, "coast", 3)
  expect all_fixed_charges_fit(db)
  set_allowance(edit db, "coast", 2)
  expect not all_fixed_charges_fit(db)
}
