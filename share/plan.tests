import json
import ./outing { Outing }
import ./samples { date, plan_for }

// Whether the server would accept it from a page, or read it back from the disk.
fn is_accepted(leaves: Str, returns: Str, days_out: Int, days_back: Int) -> Bool {
  fields = json.object().text("area", "Pine Gap").text("leaves", leaves).text("returns", returns)
  plan = fields.int("days_out", days_out).int("days_back", days_back).finish()
  json.try_decode<Outing>("\{\"plan\":{plan}}") is not none
}

test "travel out and back can differ, and a leap day counts as any other" {
  plan = plan_for("2028-02-27", "2028-03-03", days_out: 1, days_back: 3)
  expect plan.working_days() == [date("2028-02-28"), date("2028-02-29")]
  expect Plan { ..plan, days_out: 3, days_back: 1 }.working_days()
    == [date("2028-03-01"), date("2028-03-02")]
}

test "an outing with no travel can be a single day" {
  expect plan_for("2027-12-31", "2027-12-31", days_out: 0, days_back: 0).working_days()
    == [date("2027-12-31")]
}

test is_accepted {
  "2027-04-05", "2027-04-09", 2, 2  => true
  "2027-04-05", "2027-04-08", 2, 2  => false  // It has no working day.
  "2027-04-05", "2027-04-04", 0, 0  => false
  "2027-04-01", "2027-05-30", 0, 0  => true  // It lasts 60 days.
  "2027-04-01", "2027-05-31", 0, 0  => false
  "2027-12-30", "2027-12-31", 0, 0  => true
  "2027-12-31", "2028-01-01", 0, 0  => false
  "2027-04-05", "2027-04-09", -1, 2 => false
}
