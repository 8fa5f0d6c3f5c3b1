// Dates as the server's messages write them. The page uses the reader's own locale.
import time { Date }

pub fn day(date: Date) -> Text { "{time.month_names[date.month - 1]} {date.day}" }

// Gives "April 5 to 18, 2027". Both days are in the same year.
pub fn span(first: Date, last: Date) -> Text {
  if first == last { return "{day(first)}, {first.year}" }
  "{day(first)} to {day_after(first, last)}, {last.year}"
}

// Gives "April 29, 30, May 3 and 4". The dates are in order, and in the same year.
pub fn days(dates: [Date]) -> Text {
  var text = ""
  for i, date in dates {
    if i == 0 {
      text.add(day(date))
    } else {
      text.add(if i + 1 == dates.size { " and " } else { ", " })
      text.add(day_after(dates[i - 1], date))
    }
  }

  text
}

fn day_after(earlier: Date, date: Date) -> Text {
  if date.month == earlier.month { "{date.day}" } else { day(date) }
}
