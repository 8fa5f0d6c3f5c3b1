// These tests break each rule on purpose. The mutations never do, so nothing else would notice if a
// rule were weakened or removed.
import server/private_rows { Private }
import server/saved_state
import ../share/ledger { Allowance }
import ../share/outing { Outing, april, booking, canyon_plan }
import ../share/plan { Plan }
import ./state { District, HistoryEntry }

fn starting_state() -> State {
  var db = State {}
  db.districts.insert("north", District { name: "North", number: 0 })
  db.districts.insert("coast", District { name: "Coast", number: 1 })
  db.engineers.insert("ann", "north")
  db.engineers.insert("bo", "coast")
  db.outings.insert("open", open_outing())
  db.outings.insert("closed", closed_outing())

  // It has been charged 7 days: 4 in one outing and 3 in the other.
  set_allowance(edit db, "north", 8)
  set_allowance(edit db, "coast", 7)
  db.history.insert(("open", "0"), entry_by("manager"))
  db
}

fn open_outing() -> Outing {
  Outing { plan: canyon_plan(), bookings: [booking("north", [7, 8]), booking("coast", [9, 10])] }
}

fn closed_outing() -> Outing {
  later = Plan { ..canyon_plan(), leaves: april(20), returns: april(30) }
  Outing { plan: later, bookings: [booking("north", [22]), booking("coast", [23])] }.closed()
}

fn set_allowance(edit db: State, district_id: Str, days: Allowance) {
  db.allowances.put((district_id, 2027), Private(district_id, days))
}

fn entry_by(user_id: Str) -> HistoryEntry {
  HistoryEntry { at: Moment.epoch(), user_id, event: :posted }
}

// Saves an outing with a record of the change, so that the rule about history is met.
fn save(edit db: State, user_id: Str, id: Str, outing: Outing) {
  db.outings.put(id, outing)
  db.history.insert((id, "1"), entry_by(user_id))
}

// Says whether this edit breaks a rule with these words in its name. Everyone but "manager" is an
// engineer.
fn breaks(words: Str, user_id: Str, make_edit: fn(edit State)) -> Bool {
  broken_by(user_id, make_edit) is some(name) and name.contains(words)
}

fn is_allowed(user_id: Str, make_edit: fn(edit State)) -> Bool {
  broken_by(user_id, make_edit) is none
}

fn broken_by(user_id: Str, now: Moment = Moment.epoch(), make_edit: fn(edit State)) -> Text? {
  role = if user_id == "manager" { Role.manager } else { Role.engineer }
  before = starting_state()
  var after = copy before, tx = saved_state.fake_tx(user_id, now, role.rank())
  make_edit(edit after)
  saved_state.run_rules(before, after, edit tx)
  tx.broken_rule.map(error => Text(error.text()))
}

test "only a manager names someone else" {
  expect is_allowed(each("ann", "manager"), db => db.names.put("ann", "Ann"))
  expect breaks("names someone else", "bo", db => db.names.put("ann", "Ann"))
}

test "only a manager adds or renames a district, and nobody removes one" {
  (id, district) = (each("north", "new"), District { name: "Hills", number: 0 })
  expect is_allowed("manager", db => db.districts.put(id, district))
  expect breaks("renames a district", "ann", db => db.districts.put(id, district))
  expect breaks("none is removed", "manager", db => db.districts.remove("north"))
}

test "only a manager says which district an engineer works for" {
  expect is_allowed("manager", db => db.engineers.put("ann", "coast"))
  expect breaks("which district", each("ann", "bo"), db => db.engineers.put("ann", "coast"))
  expect breaks("which district", "bo", db => db.engineers.remove("ann"))
}

test "only a manager posts, edits, closes or cancels an outing" {
  (id, changed) = each(
    (
      "new",
      Outing { plan: Plan { ..canyon_plan(), leaves: april(1), returns: april(4), days_out: 1 } },
    ),
    ("open", Outing { ..open_outing(), plan: Plan { ..canyon_plan(), area: "Elsewhere" } }),
    ("open", open_outing().closed()),
    ("open", Outing { ..open_outing(), status: :canceled }),
  )
  expect is_allowed("manager", db => save(edit db, "manager", id, changed))
  expect breaks("only a manager posts", "ann", db => save(edit db, "ann", id, changed))
}

test "not even a manager can change a closed outing, or remove any" {
  changed = each(
    Outing { ..closed_outing(), status: :open },
    Outing { ..closed_outing(), status: :canceled },
    Outing { ..closed_outing(), status: :closed([0, 8]) },
    Outing { ..closed_outing(), bookings: [booking("north", [22])], status: :closed([8]) },
  )
  expect breaks("never changes", "manager", db => save(edit db, "manager", "closed", changed))
  expect breaks("no outing is removed", "manager", db => db.outings.remove("open"))
}

test "a change to an outing has to be recorded in its maker's name, for good" {
  canceled = Outing { ..open_outing(), status: :canceled }
  expect breaks("is recorded", "manager", db => db.outings.put("open", canceled))
  expect breaks("is recorded", "manager", db => save(edit db, "ann", "open", canceled))
  expect breaks("never altered", "manager", db => db.history.remove(("open", "0")))
}

test "the store won't give one of the truck's days to a second outing" {
  from_the_18th = Plan {
    ..canyon_plan(),
    leaves: april(18),
    returns: april(19),
    days_out: 0,
    days_back: 0,
  }

  var db = starting_state()
  expect db.outings.has_conflict("new", Outing { plan: from_the_18th })
  db.outings.put("open", Outing { ..open_outing(), status: :canceled })
  expect not db.outings.has_conflict("new", Outing { plan: from_the_18th })
}

test "only a manager sets an allowance" {
  expect is_allowed("manager", db => set_allowance(edit db, "north", 99))
  expect breaks("sets an allowance", "ann", db => set_allowance(edit db, "north", 99))
}

test "an engineer changes only their own district's days, and only before the truck leaves" {
  changed = each(open_outing().without("north"), open_outing().with_booking(booking("north", [12])))
  expect is_allowed("ann", db => save(edit db, "ann", "open", changed))
  stranger = each("bo", "nobody")
  expect breaks("their own district's", stranger, db => save(edit db, stranger, "open", changed))
  too_late = broken_by("ann", april(5).start_of_day(), db => save(edit db, "ann", "open", changed))
  expect too_late is some(name) and name.contains("before the truck leaves")
}

test "nobody moves a district's place in the order of joining" {
  (north, coast) = (booking("north", [7, 8]), booking("coast", [9, 10]))
  swapped = Outing { ..open_outing(), bookings: [coast, north] }
  user_id = each("ann", "bo", "manager")
  expect breaks("order of joining", user_id, db => save(edit db, user_id, "open", swapped))
}

fn add_hills(edit db: State, place: Int) {
  var bookings = open_outing().bookings
  bookings.insert(place, booking("hills", [11]))
  set_allowance(edit db, "hills", 9)
  save(edit db, "manager", "open", Outing { ..open_outing(), bookings })
}

test "a district that joins goes last" {
  expect is_allowed("manager", db => add_hills(edit db, 2))
  place = each(0, 1)
  expect breaks("newcomer goes last", "manager", db => add_hills(edit db, place))
}

test "an outing's travel doesn't change while anyone has days in it" {
  farther = Outing { ..open_outing(), plan: Plan { ..canyon_plan(), days_back: 3 } }
  expect breaks("travel doesn't change", "manager", db => save(edit db, "manager", "open", farther))
}

test "no district reserves its way past its allowance" {
  // A third day brings North's share to 2½ days, and its year to 8½.
  more = open_outing().with_booking(booking("north", [7, 8, 11]))
  user_id = each("ann", "manager")
  expect breaks("past its allowance", user_id, db => save(edit db, user_id, "open", more))
  expect is_allowed("manager", db => {
    set_allowance(edit db, "north", 9)
    save(edit db, "manager", "open", more)
  })
}

test "closing an outing fixes its days and shares just as they stood" {
  changed = each(
    Outing { ..open_outing(), status: :closed([3, 5]) },
    open_outing().without("coast").closed(),
  )
  expect breaks("just as they stood", "manager", db => save(edit db, "manager", "open", changed))
}

test "closed outings never charge a district more than its allowance" {
  expect is_allowed("manager", db => set_allowance(edit db, "north", 3))
  expect breaks("more than its allowance", "manager", db => set_allowance(edit db, "north", 2))
  expect breaks("more than its allowance", "manager", db => db.allowances.remove(("north", 2027)))

  var before = starting_state()
  set_allowance(edit before, "north", 6)
  var after = copy before
  after.outings.put("open", open_outing().closed())
  expect not fixed_charges_fit_allowances(before, after)
}
