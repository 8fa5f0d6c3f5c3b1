// How a day of an outing is drawn, on the calendar and on the outing's own screen.
import icons { Icon }
import locale
import time { Date }
import ../../share/outing { Outing }
import ../../share/plan { Plan }
import ../../src/districts { District }
import ./parts { color_of, district_in, short_date }

// What the truck is doing. A spare day is one that nobody holds, once it's too late to join.
pub type Use = travel | work(District) | lost(District) | free | spare

pub fn use_of(outing: Outing, day: Date, districts: [District], today: Date) -> Use {
  if not outing.plan.is_working_day(day) { return :travel }
  if outing.booking_on(day) is some(booking) {
    return :work(district_in(districts, booking.district_id))
  }

  if outing.booking_that_lost(day) is some(booking) {
    return :lost(district_in(districts, booking.district_id))
  }

  if outing.stage(today) is :open { :free } else { :spare }
}

pub fn Use.label(self) -> Text {
  match self {
    :travel => "Travel"
    :work(district) => district.name
    :lost(district) => "Lost by {district.name}"
    :free => "Free"
    :spare => "Spare"
  }
}

pub view DayChip(use: Use) {
  match use {
    :travel => <span class="day-chip travel">
      <Icon name={icons.truck}/><span>{use.label()}</span>
    </span>
    :work(district) => <span class="day-chip work {color_of(district)}" data-tip={district.name}>
      <span>{use.label()}</span>
    </span>
    :lost(district) => <span class="day-chip lost {color_of(district)}" data-tip={use.label()}>
      <span>"Lost "</span><span>{district.name}</span>
    </span>
    :free => <span class="day-chip free"><span>{use.label()}</span></span>
    :spare => <span class="day-chip spare"><span>{use.label()}</span></span>
  }
}

// Lays out the days from `first` to `last` in weeks that begin on Monday.
pub view Weeks(first: Date, last: Date, today: Date, cell: view(Date), ...div) {
  <div class="weeks" ...>
    for weekday in 1..=7 {
      <span class="weekday" aria-hidden="true">{locale.weekday_name(weekday, short: true)}</span>
    }
    for _ in 1..first.weekday() { <div class="day outside"></div> }
    for day in first.through(last) key day {
      <div class="day" class.weekend={day.weekday() > 5} aria-current={if day == today { "date" }}>
        cell(day)
      </div>
    }
    for _ in last.weekday()..7 { <div class="day outside"></div> }
  </div>
}

pub view OutingWeeks(plan: Plan, today: Date, content: view(Date)) {
  <Weeks first={plan.leaves} last={plan.returns} today={today}>
    view cell(day) {
      <span class="day-number">{short_date(day)}</span>
      content(day)
    }
  </Weeks>
}
