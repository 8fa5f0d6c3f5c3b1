// Plays random steps at North's booking form, while the manager changes North's and Coast's days.
// After each one, all that the form says is compared with the saved days and with a plain model.
import random
import test_tabs { BrowserTab }
import server/scenarios { wait }
import ../share/samples { booking, lost }
import ./helpers/region { Region, set_up_shared_outing }
import ./helpers/screens { charge, squares, ticked_days, unsaved }
import ./main { play }

const working_days: List<Int> = [7, 8, 9, 10, 11, 12, 13, 14, 15, 16]

// Steps keep to these, so that they often undo each other.
const few_days: List<Int> = [7, 8, 9, 10]

// ## The model

type Step =
  | tick(Int)
  | save
  | withdraw
  | reload
  | keep_mine
  | take_theirs
  | drop_taken
  | give_north(List<Int>)
  | give_coast(List<Int>)

// `ticked` includes any days that Coast has since taken.
data Model { north: List<Int>, coast: List<Int>, ticked: List<Int>, is_asked: Bool = false }

fn Model.shown(self) -> List<Int> {
  working_days.filter(day => @ticked.has(day) and not @coast.has(day))
}

fn Model.taken(self) -> List<Int> { @ticked.filter(day => @coast.has(day)) }

fn Model.apply(edit self, step: Step) {
  match step {
    :tick(day) if @ticked.has(day) => @ticked.retain(it => it != day)
    :tick(day) => @ticked.push(day)
    :save => if @taken().is_empty() and not @ticked.is_empty() { @north = @shown() }
    :withdraw => self = Model { north: [], coast: @coast, ticked: [] }
    :reload => {}
    :keep_mine => @is_asked = false
    :take_theirs => @ticked = @north
    :drop_taken => @ticked = @shown()
    :give_north(days) => {
      if @shown() == @north {
        @ticked = days + @taken()
      } else if days != @north {
        @is_asked = true
      }

      @north = days
    }
    :give_coast(days) => @coast = days
  }

  if @shown() == @north { @is_asked = false }
}

// A reload may keep or forget each unsaved tick, but makes none up.
fn Model.reload(edit self, ticked: List<Int>) {
  for day in working_days {
    expect ticked.has(day) == @ticked.has(day) or ticked.has(day) == @north.has(day)
  }

  self = Model { north: @north, coast: @coast, ticked }
}

fn random_step(edit rng: random.Rng, model: Model) -> Step {
  open_days = few_days.filter(day => not model.coast.has(day))
  match rng.below(13) {
    0 | 1 | 2 if model.is_asked => if rng.below(2) == 0 { :keep_mine } else { :take_theirs }
    0 if not model.taken().is_empty() => :drop_taken
    0 | 1 => :save
    3 => :reload
    4 | 5 | 6 => :give_north(open_days.filter(_ => rng.below(3) > 0))
    7 => :give_coast([9, 10].filter(day => not model.north.has(day) and rng.below(3) > 0) + [13])
    8 if not model.north.is_empty() => :withdraw
    else => :tick(open_days[rng.below(open_days.size)])
  }
}

table square(is_held: Bool, is_ticked: Bool) -> Str {
  true  | true  => "North"
  true  | false => "North Giving up"
  false | true  => "Not yet reserved"
  false | false => "Free"
}

// ## The real form

fn withdraw(tab: BrowserTab) {
  tab.click("Withdraw")
  tab.click("Withdraw it")
}

fn take_step(tab: BrowserTab, region: Region, step: Step) {
  had = region.held_by(region.north)
  match step {
    :tick(day) => tab.click("Apr {day}")
    :save => {
      marks = squares(tab, had)
      tab.click(if had.is_empty() { "Reserve" } else { "Save changes" })
      has = region.held_by(region.north)
      for i, day in had { expect has.has(day) or marks[i] == "North Giving up" }
    }
    :withdraw => {
      withdraw(tab)

      // The first press is stopped if the manager has changed the days since the form was opened.
      if tab.is_visible("Withdraw") { withdraw(tab) }
    }
    :reload => tab.reload()
    :keep_mine => tab.click("Keep my ticks")
    :take_theirs => tab.click("Take the held days")
    :drop_taken => tab.click("Drop")
    :give_north([]) => if not had.is_empty() { region.give_up(region.manager, region.north) }
    :give_north(days) => region.book(region.manager, region.north, days)
    :give_coast(days) => region.book(region.manager, region.coast, days)
  }

  if step is :give_north(_) | :give_coast(_) { wait(5s) }
}

fn expect_truth(tab: BrowserTab, region: Region, model: Model) {
  (held, ticked) = (region.held_by(region.north), ticked_days(tab))
  expect (held, ticked) == (model.north, model.shown())
  expect squares(tab, working_days) == working_days.map(day => {
    Text(if model.coast.has(day) { "Coast" } else { square(held.has(day), ticked.has(day)) })
  })

  expect unsaved(tab).has("Your ticks aren't saved.") == (ticked != held)
  expect tab.is_visible("Keep my ticks") == model.is_asked
  expect tab.is_disabled(if held.is_empty() { "Reserve" } else { "Save changes" }) == model.is_asked
  if ticked.is_empty() {
    expect charge(tab) == ""
  } else {
    cost = region.outing().with_booking(booking(region.north, ticked)).cost_to(region.north)
    words = if ticked == held { "Charged" } else { "Would be charged" }
    expect charge(tab) == "{words} {cost.with_unit()}"
  }
}

fn play_steps(seed: Int) {
  play(() => {
    region = set_up_shared_outing()
    tab = region.open_canyon(region.nina)
    var rng = random.new(seed), model = Model { north: [7, 8, 9], coast: [13], ticked: [7, 8, 9] }
    for _ in 0..40 {
      step = random_step(edit rng, model)
      take_step(tab, region, step)
      model.apply(step)
      if step is :reload { model.reload(ticked_days(tab)) }
      expect_truth(tab, region, model)
    }
  })
}

test "whatever is done at the booking form, it shows the days as they really are" (seed: u32)
    with scenarios, test_tabs {
  set_time_limit(120s)
  play_steps(seed)
}
