// The outings, as everyone who is signed in may read them.
import server/backend { User }
import ../share/outing { Outing }
import ./access
import ./account
import ./state { State }

pub data Listed { key id: Text, outing: Outing }

pub type Event = state.Event
pub data HistoryEntry { key id: Text, at: Moment, by: Text, event: Event }

// Gives them in the order that they leave, with those that were canceled.
export query in_year(_: User, db: State, year: Int) -> List<Listed> {
  listed = db.outings_in(year).map(((id, outing)) => Listed { id, outing })
  listed.sorted_by(it => it.outing.plan.leaves)
}

export query get(_: User, db: State, id: Text) -> Outing { access.outing(db, id) }

// Gives the newest first.
export query history(_: User, db: State, id: Text) -> List<HistoryEntry> {
  db.history.all().under(id).reversed().map(row => {
    entry = row.value()
    HistoryEntry {
      id: row.key().1,
      at: entry.at,
      by: account.name_of(db, entry.user_id),
      event: entry.event,
    }
  })
}
