// What the server saves, and the rules that it follows. Rows are held in memory, and each change is
// synced to a log on disk before the reply is sent.
import time { Date }
import tzdata
import unicode
import zone { Zone }
import server/members
import server/private_rows { Private }
import server/saved_state
import server/store
import ../share/amendment { Amendment }
import ../share/ledger { Allowance }
import ../share/outing { Booking, Outing }
import ../share/plan { Plan }
import ./exact
import ./roles { Role }
import ./rules

// A form shows the message that follows each `where`.
pub type UserName = Text
  where not it.is_blank() and it.char_count() <= 100, "Enter a name of up to 100 characters."

pub type DistrictName = Text
  where not it.is_blank() and it.char_count() <= 40, "Enter a name of up to 40 characters."

// `number` counts the districts in the order that they were added, and picks each one's color.
pub data District { name: DistrictName, number: Int }

const zero_width_spaces: List<Text> = ["\u{200b}", "\u{2060}", "\u{feff}"]

// Names that differ only in case, in zero-width spaces or in how their words are spaced read the
// same.
pub fn reading_of(name: Str) -> Text {
  var visible = Text(name)
  for space in zero_width_spaces { visible = visible.replace(space, "") }
  unicode.name_key(unicode.words(visible).join(" "))
}

// It isn't unique, since earlier releases could save two names that read the same.
pub data DistrictIndexes { reading: store.Index<Text> }

pub DistrictIndexes is store.Indexes<Text, District> {
  fn add_keys(edit self, _id: Text, district: District) { @reading.add(reading_of(district.name)) }
}

pub data OutingIndexes {
  year: store.Index<Int>,
  open_from: store.Index<Date>,
  truck_day: store.Index<Date>,
}

pub OutingIndexes is store.Indexes<Text, Outing> {
  fn add_keys(edit self, _id: Text, outing: Outing) {
    claim every year: Int {
      @year.has(year) == ((old @year).has(year) or year == outing.plan.year())
    }

    @year.add(outing.plan.year())
    if outing.status is :open { @open_from.add(outing.plan.leaves) }
    if outing.status is :canceled { return }

    // There's one truck, so the store refuses any change that gives a day to a second outing.
    for day in outing.plan.dates() { @truck_day.add_unique(day) }
  }
}

pub type Event =
  | posted
  | edited(was: Plan, now: Plan)
  | booked(Booking)
  | withdrew(district_id: Text)
  | closed
  | canceled
  | amended(district_id: Text, amendment: Amendment)
  | called_off(days: List<Date>)  // It was canceled after closing, with these days held.
  | reserved(district_id: Text, days: List<Date>)  // Only in rows that earlier releases saved.

pub data HistoryEntry { at: Moment, user_id: Text, event: Event }

pub data HistoryIndexes { author: store.Index<(Text, Moment)> }

pub HistoryIndexes is store.Indexes<(Text, Text), HistoryEntry> {
  fn add_keys(edit self, _key: (Text, Text), entry: HistoryEntry) {
    claim every key: (Text, Moment) {
      @author.has(key) == ((old @author).has(key) or key == (entry.user_id, entry.at))
    }

    @author.add((entry.user_id, entry.at))
  }
}

pub type State {
  // The region's, which decides when a day begins. It's saved from a setting at each start.
  pub time_zone: Text = "UTC",

  // By user id. Show these to others, and not email addresses.
  pub names: store.Table<Text, UserName> = store.Table(),

  // Who last sent each invitation that hasn't been accepted, by the invited person's id. Those from
  // before senders were saved have no row.
  pub inviters: store.Table<Text, Text> = store.Table(),
  pub districts: store.Table<Text, District, store.InMemory, DistrictIndexes> = store.Table(),
  pub engineers: store.Table<Text, Text> = store.Table(),  // each one's district, by user id
  pub outings: store.Table<Text, Outing, store.InMemory, OutingIndexes> = store.Table(),

  // By outing, oldest first.
  pub history: store.Table<(Text, Text), HistoryEntry, store.InMemory, HistoryIndexes> =
    store.Table(),

  // By district and year. Each is owned by its district, and read through `access.allowance`.
  pub allowances: store.Table<(Text, Int), Private<Allowance>> = store.Table(),
}

pub State is store.Tables

fn State.region(self) -> Zone {
  tzdata.load(@time_zone) else panic("main only saves a zone that exists")
}

pub fn State.today(self, now: Moment) -> Date { @region().to_local(now).date }

// The history has one entry for each change to an outing, so there's no other count to keep.
pub fn State.changes_today(self, user_id: Text, now: Moment) -> Int {
  (region, today) = (@region(), @today(now))
  tomorrow = today.plus_days(1) else panic("it isn't the last day of 9999")
  @changes_between(user_id, region.start_of_day(today), region.start_of_day(tomorrow)).size
}

// Gives the keys of the user's entries in the history, from `start` until just before `end`.
fn State.changes_between(self, user_id: Text, start: Moment, end: Moment) -> List<(Text, Text)> {
  claim every key: (Text, Text) {
    if @history.row(key) is some(entry) and entry.user_id == user_id and start <= entry.at < end {
      result.has(key)
    }
  }

  claim every key in result {
    @history.row(key) is some(entry) and entry.user_id == user_id and start <= entry.at < end
  }

  @history.all_by(it => it.author).from((user_id, start)).before((user_id, end)).keys()
}

pub fn State.outings_in(self, year: Int) -> List<(Text, Outing)> {
  claim identical(result, @outings.entries().filter(((_, outing)) => outing.plan.year() == year))

  found = @outings.all_with_key(it => it.year, year).to_list()
  spec wanted = @outings.entries().filter(((_, outing)) => outing.plan.year() == year)
  prove every row in found { wanted.has(row) }
  prove every row in wanted { found.has(row) } by {
    prove @outings.row(row.0) == row.1 and row.1.plan.year() == year
    prove found.map(it => it.0).has(row.0)
  }

  prove found.strictly_sorted((a, b) => a.0 < b.0)
  prove @outings.entries().strictly_sorted((a, b) => a.0 < b.0)
  prove wanted.strictly_sorted((a, b) => a.0 < b.0)
  proof same_members_sorted(found, wanted, (a, b) => a.0 < b.0)
  found
}

pub fn State.record(edit self, edit tx: saved_state.Tx, outing_id: Str, event: Event) {
  claim @history.count_under(outing_id) == (old @history).count_under(outing_id) + 1

  @history.insert((outing_id, tx.new_id()), HistoryEntry { at: tx.now, user_id: tx.user_id, event })
}

pub const database = saved_state.Database<State>.new()

// Users sign in with an email address that they've shown is theirs. Their session is in a cookie.
pub const store_options: saved_state.Options = saved_state.Options {
  members: members.Options {
    token_transport: :cookie,
    names: :confirmed_emails,
    top_role: Role.manager.rank(),  // So that a manager who leaves can be removed by another.
  },
}

pub State is saved_state.Stored {
  keeps_members = true
  keeps_jobs = true
  staff_role = Role.manager.rank()

  // This runs after every change, whichever mutation or job made it. If a rule is broken, nothing
  // is saved. Each `proved require` has `stet prove` show that no mutation breaks that rule.
  fn rules(before: State, after: State, edit tx: saved_state.Tx) {
    // A new table won't compile until it's listed here, as a reminder to give it a rule.
    State {
      time_zone: _,
      names: _,
      inviters: _,
      districts: _,
      engineers: _,
      outings: _,
      history: _,
      allowances: _,
    } = after

    kept_names = tx.keeps_rule(
      "only a manager renames anyone, or names someone else",
      rules.manager_names_people(before, after, tx),
    )
    proved require kept_names

    // A proof can't follow changes to the accounts, so this one is only checked.
    tx.guard_rule(
      "no invitation is left waiting once its sender is disabled or demoted",
      rules.inviters_are_managers(after, tx),
    )

    kept_districts = tx.keeps_rule(
      "only a manager adds or renames a district, and none is removed",
      rules.manager_keeps_districts(before, after, tx),
    )
    proved require kept_districts

    kept_readings = tx.keeps_rule(
      "no district is given a name that reads the same as another's",
      rules.new_names_read_differently(before, after),
    )
    proved require kept_readings

    kept_engineers = tx.keeps_rule(
      "only a manager says which district an engineer works for",
      rules.manager_places_engineers(before, after, tx),
    )
    proved require kept_engineers

    kept_allowances = tx.keeps_rule(
      "only a manager sets an allowance",
      rules.manager_sets_allowances(before, after, tx),
    )
    proved require kept_allowances

    kept_plans = tx.keeps_rule(
      "only a manager posts, edits, closes or cancels an outing",
      rules.manager_runs_outings(before, after, tx),
    )
    proved require kept_plans

    kept_bookings = tx.keeps_rule(
      "an engineer changes only their own district's days, before the truck leaves or to make one up",
      rules.engineers_book_their_own(before, after, tx),
    )
    proved require kept_bookings

    kept_order = tx.keeps_rule(
      "districts keep their order of joining, and a newcomer goes last",
      rules.joining_order_is_kept(before, after),
    )
    proved require kept_order

    kept_travel = tx.keeps_rule(
      "an outing's travel doesn't change while anyone has days in it",
      rules.travel_is_fixed(before, after),
    )
    proved require kept_travel

    kept_limit = tx.keeps_rule(
      "no district reserves its way past its allowance",
      rules.bookings_fit_allowances(before, after),
    )
    proved require kept_limit

    kept_final = tx.keeps_rule(
      "a canceled outing never changes, and no outing is reopened or removed",
      rules.decisions_are_final(before, after),
    )
    proved require kept_final

    kept_shares = tx.keeps_rule(
      "closing an outing fixes its days and shares just as they stood",
      rules.closing_changes_nothing_else(before, after),
    )
    proved require kept_shares

    kept_terms = tx.keeps_rule(
      "a closed outing keeps its plan, districts and days at closing, and its shares unless canceled",
      rules.closed_terms_are_kept(before, after),
    )
    proved require kept_terms

    kept_losses = tx.keeps_rule(
      "no day is marked lost before it has come",
      rules.lost_days_have_come(before, after, tx),
    )
    proved require kept_losses

    kept_worked = tx.keeps_rule(
      "an outing is never canceled while it has a reserved day in the past",
      rules.worked_trips_are_kept(before, after, tx),
    )
    proved require kept_worked

    kept_trips = tx.keeps_rule(
      "a closed outing is never canceled after the day that the truck leaves",
      rules.closed_trips_are_kept(before, after, tx),
    )
    proved require kept_trips

    kept_history = tx.keeps_rule(
      "each change to an outing is recorded, and the record is never altered",
      rules.history_is_kept(before, after, tx),
    )
    proved require kept_history

    kept_truth = tx.keeps_rule(
      "an entry in an outing's history says just what changed, and when",
      rules.history_is_true(before, after, tx),
    )
    proved require kept_truth

    kept_daily_limit = tx.keeps_rule(
      "no engineer makes more than 100 changes in a day",
      rules.engineers_keep_to_daily_limit(before, after, tx),
    )
    proved require kept_daily_limit

    // The index `truck_day` is this one's guard, both at each change and at a start.
    if not tx.skips_proof {
      proved require if exact.has_no_clash(before) { exact.has_no_clash(after) }
    }
  }

  // This runs after every change too, and on all of the rows when a new release first starts.
  fn invariants(before: State, after: State, edit checks: saved_state.Checks) {
    kept_fixed_limit = checks.keeps_rule(
      "closed outings never charge a district more than its allowance",
      rules.fixed_charges_fit_allowances(before, after),
    )
    proved require kept_fixed_limit

    // That rule only reads the rows that changed. So a start tests every row, and from then on the
    // limit is proved for every district and year at once.
    starts_well = before.outings.size() > 0 or rules.all_fixed_charges_fit(after)
    checks.guard_rule("no saved outing has overdrawn an allowance", starts_well)
    proved require if exact.all_fit(before) and starts_well and checks.have_passed() {
      exact.all_fit(after)
    }
  }
}
