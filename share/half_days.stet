// Everything that's charged is counted in half days. They have a type of their own, so that a count
// of whole days can't be added to one by mistake.
pub type HalfDays = distinct Int

pub fn of_days(days: Int) -> HalfDays {
  claim Int(result) == 2 * days

  HalfDays(2 * days)
}

// Prints a number of days, such as "3", "2½" or "½".
pub HalfDays is Shown {
  fn text(self) -> LogLine {
    match Int(self) {
      1 => "½"
      -1 => "-½"
      halves if halves % 2 == 0 => "{halves / 2}"
      halves => "{halves / 2}½"
    }
  }
}

pub fn HalfDays.in_days(self) -> F64 { F64(Int(self)) / 2.0 }

pub fn HalfDays.with_unit(self) -> Text {
  if 1 <= Int(self).abs() <= 2 { "{self} day" } else { "{self} days" }
}

expect [0, 1, 2, 5, -1, -3].map(n => HalfDays(n).with_unit())
  == ["0 days", "½ day", "1 day", "2½ days", "-½ day", "-1½ days"]
