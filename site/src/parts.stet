// Small things that several screens draw.
import icons { Icon }
import locale
import time { Date, Year }
import ../../share/half_days { HalfDays }
import ../../share/ledger { Balance }
import ../../share/outing { Outing, Stage }
import ../../share/plan { Plan }
import ../../src/districts { District }

const color_count = 8  // as in style.css

// Returns the class that gives an element the district's color.
pub fn color_of(district: District) -> HtmlName { "color-{district.number % color_count}" }

// A district that has just been added may reach the page in an outing before it does in the list.
pub fn district_in(districts: [District], id: Str) -> District {
  districts.first_where(it => it.id == id) else District { id, name: "A new district", number: 0 }
}

pub fn names_in(outing: Outing, districts: [District]) -> Text {
  if outing.bookings.is_empty() { return "Nobody has joined" }
  locale.list(
    outing.bookings.map(booking => Text(district_in(districts, booking.district_id).name))
  )
}

pub fn short_date(day: Date) -> Text { locale.date(day, :month_and_day) }

fn span_of(first: Date, last: Date) -> Text {
  if first == last { short_date(first) } else { "{short_date(first)} – {short_date(last)}" }
}

pub fn date_range(plan: Plan) -> Text { span_of(plan.leaves, plan.returns) }

// Writes days that are in order, joining those that follow one another, as in "Apr 7 – Apr 9 and
// Apr 12".
pub fn day_list(days: [Date]) -> Text {
  var runs = List<(Date, Date)>()
  for day in days {
    if runs.last() is some((_, last)) and time.days_between(last, day) == 1 {
      runs[runs.size - 1].1 = day
    } else {
      runs.push((day, day))
    }
  }

  locale.list(runs.map(((first, last)) => span_of(first, last)))
}

pub view DistrictName(district: District) {
  <span class="district {color_of(district)}">{district.name}</span>
}

pub view StageBadge(stage: Stage) {
  <span
    class="badge"
    class.success={stage is :open}
    class.primary={stage is :under_way}
    class.warning={stage is :due_to_close}
  >
    {stage.label}
  </span>
}

// A bar as long as the allowance, or as the charges if they're over it.
pub view Meter(balance: Balance) {
  live length = max(balance.allowance, balance.fixed + balance.reserved)

  <div
    class="meter"
    class.over={balance.left() < 0}
    role="img"
    aria-label="{balance.fixed.with_unit()} fixed and {balance.reserved.with_unit()} reserved, of {balance.allowance.with_unit()}"
  >
    <span class="fixed" style.width="{percent(balance.fixed, @length)}%"></span>
    <span class="reserved" style.width="{percent(balance.reserved, @length)}%"></span>
  </div>
}

fn percent(part: HalfDays, whole: HalfDays) -> F64 {
  if whole == 0 { 0.0 } else { 100.0 * part.in_days() / whole.in_days() }
}

pub view YearSwitch(year: Year, on.change: Year) {
  <div class="row stepper">
    <button
      class="ghost icon"
      aria-label="Previous year"
      on.click={on.change(Year.of(year - 1) else return)}
    >
      <Icon name={icons.chevron_left}/>
    </button>
    <strong>{year}</strong>
    <button
      class="ghost icon"
      aria-label="Next year"
      on.click={on.change(Year.of(year + 1) else return)}
    >
      <Icon name={icons.chevron_right}/>
    </button>
  </div>
}
