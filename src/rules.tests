// These tests break each rule on purpose. The mutations never do, so nothing else would notice if a
// rule were weakened or removed.
import server/saved_state
import ./state { District }

fn starting_state() -> State {
  var db = State {}
  db.districts.insert("north", District { name: "North", number: 0 })
  db.districts.insert("coast", District { name: "Coast", number: 1 })
  db.engineers.insert("ann", "north")
  db.engineers.insert("bo", "coast")
  db
}

// Says whether this edit breaks a rule with these words in its name. Everyone but "manager" is an
// engineer.
fn breaks(words: Str, user_id: Str, make_edit: fn(edit State)) -> Bool {
  broken_by(user_id, make_edit) is some(name) and name.contains(words)
}

fn is_allowed(user_id: Str, make_edit: fn(edit State)) -> Bool {
  broken_by(user_id, make_edit) is none
}

fn broken_by(user_id: Str, make_edit: fn(edit State)) -> Text? {
  role = if user_id == "manager" { Role.manager } else { Role.engineer }
  before = starting_state()
  var after = copy before, tx = saved_state.fake_tx(user_id, Moment.epoch(), role.rank())
  make_edit(edit after)
  saved_state.run_rules(before, after, edit tx)
  tx.broken_rule.map(error => Text(error.text()))
}

test "only a manager names someone else" {
  expect is_allowed(each("ann", "manager"), db => db.names.put("ann", "Ann"))
  expect breaks("names someone else", "bo", db => db.names.put("ann", "Ann"))
}

test "only a manager adds or renames a district, and nobody removes one" {
  (id, district) = (each("north", "new"), District { name: "Hills", number: 0 })
  expect is_allowed("manager", db => db.districts.put(id, district))
  expect breaks("renames a district", "ann", db => db.districts.put(id, district))
  expect breaks("none is removed", "manager", db => db.districts.remove("north"))
}

test "only a manager says which district an engineer works for" {
  expect is_allowed("manager", db => db.engineers.put("ann", "coast"))
  expect breaks("which district", each("ann", "bo"), db => db.engineers.put("ann", "coast"))
  expect breaks("which district", "bo", db => db.engineers.remove("ann"))
}
