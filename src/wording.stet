// Dates as the server's messages write them. The page uses the reader's own locale.
import time { Date }

pub fn day(date: Date) -> Text { "{time.month_names[date.month - 1]} {date.day}" }
