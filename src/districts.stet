// The districts that share the truck.
import calls { Edit }
import server/backend { Staff, Tx, User }
import ./state { State, reading_of }

pub type DistrictName = state.DistrictName

pub data District { key id: Text, name: DistrictName, number: Int }

pub fn get(db: State, id: Str) -> District {
  saved = db.districts.get(id) else fail calls.not_found("There's no such district.")
  District { id, name: saved.name, number: saved.number }
}

pub fn of_engineer(db: State, user_id: Str) -> District? { get(db, try db.engineers.get(user_id)) }

// Gives them in the order that they were added.
export query list(_: User, db: State) -> List<District> {
  db.districts.all().keys().map(id => get(db, id))
}

export mutation add(_: Staff, edit db: State, edit tx: Tx, name: DistrictName) -> Text {
  id = tx.new_id()
  check_name_is_free(db, id, name)
  db.districts.insert(id, state.District { name, number: db.districts.size() })
  id
}

export mutation rename(
  _: Staff,
  edit db: State,
  id: Text,
  change: Edit<DistrictName>,
) -> DistrictName {
  district = get(db, id)
  name = change.over(district.name)
  if name != district.name { check_name_is_free(db, id, name) }
  db.districts.put(id, state.District { name, number: district.number })
  name
}

fn check_name_is_free(db: State, id: Str, name: Str) {
  for (holder_id, holder) in db.districts
      .all_with_key(it => it.reading, reading_of(name))
      .to_list() {
    if holder_id != id {
      fail calls.invalid("There's already a district called {holder.name}.", field: "name")
    }
  }
}
