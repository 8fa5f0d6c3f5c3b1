// Plays random steps at North's booking form. After each one, all that the form says about the days
// is compared with what the server has saved.
import random
import test_tabs { BrowserTab }
import server/scenarios
import ../share/outing { Outing, april, booking }
import ./booking_form { charge, open_canyon, squares, ticked_days, unsaved }
import ./main { play }
import ./region { Region, set_up_shared_outing }

const working_days: List<Int> = [7, 8, 9, 10, 11, 12, 13, 14, 15, 16]

type Step = tick(Int) | save | reload

// The days are few, so that steps often undo each other.
fn random_step(edit rng: random.Rng) -> Step {
  match rng.below(8) {
    0 => :save
    1 => :reload
    else => :tick(8 + rng.below(4))
  }
}

fn days_of(outing: Outing, district_id: Str) -> List<Int> {
  outing.days_of(district_id).map(date => Int(date.day))
}

table square(is_held: Bool, is_ticked: Bool) -> Str {
  true  | true  => "North"
  true  | false => "North Giving up"
  false | true  => "Not yet reserved"
  false | false => "Free"
}

fn expect_truth(tab: BrowserTab, region: Region) {
  outing = region.outing()
  (held, others) = (days_of(outing, region.north), days_of(outing, region.coast))
  ticked = ticked_days(tab)
  expect squares(tab, working_days) == working_days.map(day => {
    Text(if others.has(day) { "Coast" } else { square(held.has(day), ticked.has(day)) })
  })

  expect unsaved(tab).has("Your ticks aren't saved.") == (ticked != held)
  if ticked.is_empty() {
    expect charge(tab) == ""
  } else {
    cost = outing.with_booking(booking(region.north, ticked)).cost_to(region.north)
    words = if ticked == held { "Charged" } else { "Would be charged" }
    expect charge(tab) == "{words} {cost.with_unit()}"
  }
}

fn play_steps(seed: Int) {
  play(() => {
    region = set_up_shared_outing()
    tab = open_canyon(region, region.nina)
    var rng = random.new(seed)
    for _ in 0..40 {
      match random_step(edit rng) {
        :tick(day) => tab.click("Apr {day}")
        :save => tab.click("Save changes")
        :reload => tab.reload()
      }

      expect_truth(tab, region)
    }
  })
}

test "whatever is done at the booking form, it shows the days as they really are" (seed: u32)
    with scenarios, test_tabs {
  set_time_limit(120s)
  play_steps(seed)
}
