// An engineer may make 100 changes in one day of the region.
import calls { Edit, Seen }
import tasks
import test_tabs { css }
import server/scenarios { TestClient, checkpoint, kill, move_clock, start, wait }
import ../share/plan { Plan }
import ../share/samples { april, canyon_plan, lost, made_up, march }
import ./bookings { Request }
import ./helpers/accounts { invited, signed_in }
import ./helpers/region {
  Region, canyon_travel, first_request, set_up_lost_day, set_up_region, set_up_shared_outing,
  skip_to, skip_to_minute_before,
}
import ./main { play }
import ./outings
import ./people
import ./planning

const at_the_limit =
  "You've made 100 changes today, which is the limit. Try again tomorrow, or ask the fleet manager."

// Moves North's one day between April 10 and 11, this many times.
fn make_changes(region: Region, client: TestClient, count: Int) {
  for turn in 0..count { region.book(client, region.north, [10 + turn % 2]) }
}

test "an engineer's 101st change is refused until the next day, and nobody else's is"
    with scenarios {
  play(() => {
    region = set_up_shared_outing().on(march(2))
    colleague = invited("noor", :engineer(region.north)).0
    make_changes(region, region.nina, 98)
    expect region.book(region.nina, region.north, [13]) fails e
      and e.message == "Coast already has April 13."
    region.book(region.nina, region.north, [11])  // This changes nothing.
    region.book(region.nina, region.north, [7, 8])
    region.book(region.nina, region.north, [7, 8, 9])
    wait(10s)

    // Each of these would raise Coast's charge, and so send it mail.
    reading_history = Server.outings.history(region.canyon)
    (outing, history, since) = (region.outing(), region.carl.send(reading_history), checkpoint())
    for _ in 0..2 {
      nina = signed_in("nina")
      expect region.book(nina, region.north, [7]) fails e and e.message == at_the_limit
      expect region.give_up(nina, region.north) fails e and e.message == at_the_limit
      region.book(nina, region.north, [7, 8, 9])  // A save that changes nothing isn't refused.
      wait(10s)
      kill()
      start([])
    }

    expect region.outing() == outing and region.carl.send(reading_history) == history
    expect since.outgoing_calls("MAIL").is_empty()

    region.book(colleague, region.north, [14])
    region.book(region.manager, region.north, [15])
    skip_to(march(3))
    region.book(signed_in("nina"), region.north, [16])
  })
}

test "each day that an engineer makes up counts as one of their changes" with scenarios {
  play(() => {
    region = set_up_lost_day()
    region.amend(region.manager, region.north, lost(7))
    later = region.post("Pine Gap", april(20), april(22))
    for turn in 0..99 {
      region.book(region.nina, region.north, [20 + turn % 2], at: later)
    }

    region.amend(region.nina, region.north, made_up(14))
    expect region.amend(region.nina, region.north, made_up(15)) fails e
      and e.message == at_the_limit
    expect region.give_up(region.nina, region.north, at: later) fails e
      and e.message == at_the_limit
    region.amend(region.on(april(9)).nina, region.north, made_up(15))
  })
}

test "reserving, changing bridges and withdrawing each count, over all outings" with scenarios {
  play(() => {
    region = set_up_region()
    later_plan = Plan { ..canyon_plan(), leaves: april(19), returns: april(30) }
    later = region.manager.send(Server.planning.post(later_plan))
    make_changes(region, region.nina, 97)
    region.give_up(region.nina, region.north)
    joining = Server.bookings.reserve(later, region.north, canyon_travel(), first_request([21]))
    joined = region.nina.send(joining)
    naming = Edit.of(joined, Request { ..joined, work: "Dry Fork" })
    named = region.nina.send(Server.bookings.reserve(later, region.north, canyon_travel(), naming))

    renaming = Server.bookings.reserve(later, region.north, canyon_travel(), Edit.of(named, joined))
    expect region.nina.send(renaming) fails e and e.message == at_the_limit
    expect region.book(region.nina, region.north, [7]) fails e and e.message == at_the_limit
  })
}

test "a manager has no limit" with scenarios {
  play(() => {
    region = set_up_region()
    make_changes(region, region.manager, 101)
    region.give_up(region.manager, region.north)
  })
}

test "a manager who is made an engineer keeps the day's count" with scenarios {
  play(() => {
    region = set_up_shared_outing()
    (ann, ann_id) = invited("ann", :manager)
    make_changes(region, ann, 99)
    _ = region.manager.send(Server.people.set_job(ann_id, :engineer(region.north)))
    region.book(ann, region.north, [7])
    expect region.book(ann, region.north, [8]) fails e and e.message == at_the_limit
    region.book(region.nina, region.north, [8])
  })
}

test "a 101st change that's also over the allowance is refused for the limit" with scenarios {
  play(() => {
    region = set_up_region()
    make_changes(region, region.nina, 100)
    region.allow(region.north, 5)
    expect region.book(region.nina, region.north, [7, 8]) fails e and e.message == at_the_limit
  })
}

test "the count runs from midnight to midnight in the region, even when its clocks change"
    with scenarios {
  play(() => {
    // Summer time begins on March 14, so that day has 23 hours.
    region = set_up_region().in_denver_just_before(march(14))
    region.book(region.nina, region.north, [7])
    move_clock(1m)
    make_changes(region, region.nina, 100)
    skip_to_minute_before(march(15))
    nina = signed_in("nina")
    expect region.book(nina, region.north, [7]) fails e and e.message == at_the_limit
    move_clock(1m)
    region.book(nina, region.north, [7])
  })
}

test "of two changes at once that would each be the 100th, one is refused" with scenarios {
  play(() => {
    region = set_up_region()
    later_plan = Plan { ..canyon_plan(), leaves: april(19), returns: april(30) }
    later = region.manager.send(Server.planning.post(later_plan))
    make_changes(region, region.nina, 99)
    joining = Server.bookings.reserve(later, region.north, canyon_travel(), first_request([21]))
    withdrawing = Server.bookings.withdraw(region.canyon, Seen.of(region.outing().bookings[0]))
    simulate(only: [], () => {
      (one, other) =
        tasks.all(() => region.nina.post_call(joining), () => region.nina.post_call(withdrawing))
      expect (one.status() < 300) != (other.status() < 300)
      expect one.contains("Try again tomorrow") or other.contains("Try again tomorrow")
    })
  })
}

test "the screen says why a 101st change is refused, and a resent change counts once"
    with scenarios, test_tabs {
  play(() => {
    region = set_up_region()
    make_changes(region, region.nina, 98)
    tab = region.open_canyon(region.nina)
    tab.set_network(:lost_reply(1))
    for day in ["Apr 7", "Apr 8"] {
      tab.click(day)
      tab.click("Save changes")
      wait(20s)
    }

    expect tab.count(css(".form-error")) == 0
    tab.click("Withdraw")
    tab.click("Withdraw it")
    expect tab.has_text(css("body"), at_the_limit)
    tab.reload()
    tab.click("Apr 9")
    tab.click("Save changes")
    expect tab.has_text(css("form"), at_the_limit)
    expect region.outing().bookings[0].days == [april(7), april(8), april(11)]
  })
}
