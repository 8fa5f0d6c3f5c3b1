// The outings, as everyone who is signed in may read them.
import time { Date, Year, YearMonth }
import server/backend { Now, User }
import ../share/outing { Outing }
import ./access
import ./account
import ./districts
import ./state { State }
import ./wording

pub data Listed { key id: Text, outing: Outing }

pub type Event = state.Event
pub data HistoryEntry { key id: Text, at: Moment, by: Text, event: Event }

// Gives them in the order that they leave, with those that were canceled.
pub fn listed_in(db: State, year: Year) -> List<Listed> {
  listed = db.outings_in(year).map(((id, outing)) => Listed { id, outing })
  listed.sorted_by(it => it.outing.plan.leaves)
}

// With no year, it's for this one.
export query in_year(_: User, db: State, now: Now, year: Year?) -> List<Listed> {
  listed_in(db, year else db.today(now).year)
}

// Gives those that have the truck on any day of the month. With no month, it's for this one.
export query in_month(_: User, db: State, now: Now, month: YearMonth?) -> List<Listed> {
  wanted = month else db.today(now).year_month()
  listed_in(db, wanted.year).filter(it => {
    plan = it.outing.plan
    it.outing.status is not :canceled and plan.leaves.month <= wanted.month <= plan.returns.month
  })
}

// Gives those that are neither closed nor canceled, in the order that they leave.
export query open(_: User, db: State) -> List<Listed> {
  db.outings.all_by(it => it.open_from).map(row => Listed { id: row.key(), outing: row.value() })
}

export query get(_: User, db: State, id: Text) -> Outing { access.outing(db, id) }

// Gives a page of entries, newest first. For the next page, `before` is the id of the last of them.
export query history(_: User, db: State, id: Text, before: Text? = none) -> List<HistoryEntry> {
  // Each engineer can add to a history every day, and the outing's screen waits for this.
  claim if succeeds { result.size <= 50 }

  var rows = db.history.all().under(id)
  if before is some(entry_id) { rows = rows.before((id, entry_id)) }
  rows.reversed().limit(50).map(row => {
    entry = row.value()
    HistoryEntry {
      id: row.key().1,
      at: entry.at,
      by: account.name_of(db, entry.user_id),
      event: entry.event,
    }
  })
}

// Gives the refusal for a day that a district can't have.
pub fn why_not_free(db: State, outing: Outing, day: Date) -> Text {
  if outing.booking_that_lost(day) is not none {
    return "{wording.day(day)} was lost, so nobody can use it."
  }

  holder =
    outing.booking_on(day) else return "{wording.day(day)} isn't one of this outing's working days."
  "{districts.get(db, holder.district_id).name} already has {wording.day(day)}."
}
