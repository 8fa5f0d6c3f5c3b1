// The truck's whole year at a glance, with a row for each month and a square for each day.
import locale
import time { Date, Year, YearMonth }
import ../../src/districts { District }
import ../../src/outings { Listed }
import ./days { Use, use_of }
import ./parts { DistrictName, color_of, short_date }

pub view YearChart(year: Year, listed: List<Listed>, all_districts: List<District>, today: Date) {
  live on_the_road = listed.filter(it => it.outing.status is not :canceled)

  <div class="year-chart">
    for number in 1..=12 {
      month = YearMonth { year, month: number }
      <a class="month-name" href="/?month={month}">{locale.month_name(number, short: true)}</a>
      for day in month.first_day().through(month.last_day()) key day {
        if @on_the_road.first_where(it => it.outing.plan.includes(day)) is some(found) {
          use = use_of(found.outing, day, all_districts, today)
          label = "{short_date(day)}, {found.outing.plan.area}: {use.label()}"

          // The Tab key skips these, since the table below has the same links.
          <a
            class="square {class_for(use)}"
            class.today={day == today}
            href="/outings/{found.id}"
            data-tip={label}
            tabindex="-1"
            aria-label={label}
          ></a>
        } else {
          <span class="square" class.weekend={day.weekday() > 5} class.today={day == today}></span>
        }
      }
    }
  </div>
  <div class="row legend">
    <span class="district road">"Travel"</span>
    <span class="district unreserved">"Not reserved"</span>
    if @on_the_road.any(it => it.outing.bookings.any(booking => not booking.losses.is_empty())) {
      <span class="district lost">"Lost"</span>
    }
    for district in all_districts { <DistrictName district={district}/> }
  </div>
}

fn class_for(use: Use) -> HtmlName {
  match use {
    :travel => "road"
    :work(district) => color_of(district)
    :lost(_) => "lost"
    :free | :spare => "unreserved"
  }
}
