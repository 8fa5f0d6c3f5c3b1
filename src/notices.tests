import calls { Edit }
import server/scenarios { checkpoint, kill, last_as_reply, set_peer, start, wait }
import ../share/ledger { Allowance }
import ../share/samples { april, canyon_plan, date }
import ./bookings { Request }
import ./helpers/accounts { invited }
import ./helpers/mailboxes { inbox_of, mail_to, whole_mail_to }
import ./helpers/region {
  Region, canyon_travel, set_up_region, set_up_season, set_up_shared_outing,
}
import ./main { play }
import ./people
import ./planning

test "the mail on a rise, a closing or a canceling says how the district stands" with scenarios {
  play(() => {
    region = set_up_shared_outing()
    since = checkpoint()
    region.give_up(region.nina, region.north)
    wait(10s)
    is_canceled = each(false, true)
    if is_canceled { region.cancel() } else { region.close(region.manager) }
    wait(10s)
    rise: List<Text> = [
      "The outing to Salt Canyon on April 5 now costs you more",
      "Another district's days have changed, so your charge has gone from 2 to 5 days.",
      "Salt Canyon, April 5 to 18, 2027",
      "Coast has April 13, for a charge of 5 days with travel.",
    ]
    closing: List<Text> = [
      "The outing to Salt Canyon on April 5 is closed",
      "Your district's share of travel is fixed, and its charge will be at most 5 days.",
      "Salt Canyon, April 5 to 18, 2027",
      "Coast has April 13, for a charge of 5 days with travel.",
    ]
    canceling: List<Text> = [
      "The outing to Salt Canyon on April 5 is canceled",
      "The outing is canceled, so your district won't have the truck on April 13.",
      "Salt Canyon, April 5 to 18, 2027",
      "Coast has no days there, and isn't charged.",
    ]
    expect whole_mail_to("carl", since) == [rise, if is_canceled { canceling } else { closing }]
  })
}

test "districts hear when a withdrawal raises their charge, and of the closing" with scenarios {
  play(() => {
    region = set_up_region()
    (_, leaver_id) = invited("cleo", :engineer(region.coast))
    _ = region.manager.send(Server.people.set_disabled(leaver_id, true))
    since = checkpoint()
    region.book(region.carl, region.coast, [10])
    region.book(region.nina, region.north, [7, 8])
    region.book(region.nina, region.north, [7, 8, 9])
    region.give_up(region.nina, region.north)
    wait(10s)
    region.close(region.manager)
    wait(10s)
    expect mail_to("carl", since) == [
      "Another district's days have changed, so your charge has gone from 2 to 5 days.",
      "Your district's share of travel is fixed, and its charge will be at most 5 days.",
    ]
    expect mail_to(each("nina", "hana", "cleo"), since).is_empty()
  })
}

test "a district hears when another's fewer days raise its charge, but not of its own change"
    with scenarios {
  play(() => {
    region = set_up_region()
    region.book(region.nina, region.north, [7, 8, 9])
    region.book(region.carl, region.coast, [10])
    since = checkpoint()
    region.book(region.nina, region.north, [7])
    region.book(region.nina, region.north, [7, 8])
    region.book(region.nina, region.north, [8, 9])
    wait(10s)
    expect mail_to("carl", since)
      == ["Another district's days have changed, so your charge has gone from 2 to 3 days."]
    expect mail_to("nina", since).is_empty()
  })
}

test "news of a cancellation outlasts a mail outage and a crash" with scenarios {
  play(() => {
    region = set_up_region()
    region.book(region.carl, region.coast, [10])
    set_peer("smtp", :down)
    region.cancel()
    wait(5s)
    kill()
    set_peer("smtp", :ok)
    since = checkpoint()
    start([])
    wait(2m)
    expect mail_to("carl", since)
      == ["The outing is canceled, so your district won't have the truck on April 10."]
    expect last_as_reply(since.outgoing_calls("MAIL carl"))
      .contains("https://app.example/outings/{region.canyon}")
  })
}

test "mail that was held up doesn't contradict the news that an outing is closed" with scenarios {
  play(() => {
    region = set_up_region()
    region.book(region.carl, region.coast, [10])
    region.book(region.nina, region.north, [7, 8, 9])
    set_peer("smtp", :down)
    region.give_up(region.nina, region.north)
    wait(1h)
    region.book(region.nina, region.north, [7, 8, 9])
    region.close(region.manager)
    wait(2s)
    since = checkpoint()
    set_peer("smtp", :ok)
    wait(1h)
    expect mail_to("carl", since)
      == ["Your district's share of travel is fixed, and its charge will be at most 2 days."]
  })
}

// ## A manager's changes

const north_was_moved: List<Text> = [
  "The outing to Salt Canyon on April 5 has other days for you",
  "The fleet manager has changed your district's days.",
  "Salt Canyon, April 5 to 18, 2027",
  "North has April 14, 15 and 16, for a charge of 6 days with travel.",
]

test "each of a district's engineers hears when a manager moves its days, but not when it does"
    with scenarios {
  play(() => {
    region = set_up_shared_outing()
    _ = invited("noor", :engineer(region.north))
    (since, is_by_manager) = (checkpoint(), each(true, false))
    region.book(if is_by_manager { region.manager } else { region.nina }, region.north, [
      14, 15, 16,
    ])
    wait(10s)
    if is_by_manager {
      for name in ["nina", "noor"] { expect whole_mail_to(name, since) == [north_was_moved] }
    }

    expect since.outgoing_calls("MAIL").size == if is_by_manager { 2 } else { 0 }
  })
}

test "a district hears when a manager takes off its days, or enters some" with scenarios {
  play(() => {
    region = set_up_shared_outing()
    since = checkpoint()
    region.give_up(region.manager, region.north)
    wait(10s)
    region.book(region.manager, region.hills, [16])
    wait(10s)
    expect whole_mail_to("nina", since) == [
      [
        "The outing to Salt Canyon on April 5 no longer has days for you",
        "The fleet manager has taken off your district's days.",
        "Salt Canyon, April 5 to 18, 2027",
        "North has no days there, and isn't charged.",
      ],
    ]
    expect whole_mail_to("carl", since).map(mail => copy mail[3])
      == ["Coast has April 13, for a charge of 5 days with travel."]
    expect whole_mail_to("hana", since) == [
      [
        "The outing to Salt Canyon on April 5 now has days for you",
        "The fleet manager has entered days for your district.",
        "Salt Canyon, April 5 to 18, 2027",
        "Hills has April 16, for a charge of 3 days with travel.",
      ],
    ]
  })
}

test "districts hear of a new area or dates, but not of a note or bridges" with scenarios {
  play(() => {
    region = set_up_shared_outing()
    since = checkpoint()
    noted = Plan { ..canyon_plan(), note: "Bring water." }
    region.revise(noted)
    held = bookings.request_in(region.outing(), region.north)
    naming = Edit.of(held, Request { ..held, work: "Dry Fork" })
    _ = region.manager.send(
      Server.bookings.reserve(region.canyon, region.north, canyon_travel(), naming)
    )
    wait(10s)
    expect since.outgoing_calls("MAIL").is_empty()

    region.revise(Plan { ..noted, area: "Lava Beds", returns: april(19) })
    wait(10s)
    news: List<Text> = [
      "The outing to Lava Beds on April 5 has changed",
      "The fleet manager has changed the outing. It used to be Salt Canyon, April 5 to 18, 2027.",
      "Lava Beds, April 5 to 19, 2027",
    ]
    expect whole_mail_to("nina", since)
      == [news + ["North has April 7, 8 and 9, for a charge of 6 days with travel."]]
    expect whole_mail_to("carl", since)
      == [news + ["Coast has April 13, for a charge of 2 days with travel."]]
    expect mail_to("hana", since).is_empty()
  })
}

test "a new area, day of leaving or day of returning is each news by itself" with scenarios {
  play(() => {
    (region, plan) = (set_up_shared_outing(), canyon_plan())
    (changed, heading) = each(
      (Plan { ..plan, area: "Lava Beds" }, "Lava Beds, April 5 to 18, 2027"),
      (Plan { ..plan, leaves: april(4) }, "Salt Canyon, April 4 to 18, 2027"),
      (Plan { ..plan, returns: april(17) }, "Salt Canyon, April 5 to 17, 2027"),
    )
    since = checkpoint()
    region.revise(changed)
    wait(10s)
    expect whole_mail_to("carl", since).map(mail => copy mail[2]) == [Text(heading)]
  })
}

test "news that replaces a manager's move still gives the new days, after a restart"
    with scenarios {
  play(() => {
    region = set_up_shared_outing()
    set_peer("smtp", :down)
    since = checkpoint()
    region.book(region.manager, region.north, [14, 15, 16])
    region.give_up(region.carl, region.coast)
    wait(5s)
    kill()
    start([])
    set_peer("smtp", :ok)
    wait(2m)
    expect whole_mail_to("nina", since).map(mail => copy mail[3])
      == ["North has April 14, 15 and 16, for a charge of 7 days with travel."]
  })
}

test "a change that isn't news to a district leaves its waiting mail alone" with scenarios {
  play(() => {
    region = set_up_shared_outing()
    set_peer("smtp", :down)
    since = checkpoint()
    region.book(region.manager, region.north, [14, 15, 16])
    region.give_up(region.nina, region.north)
    region.cancel()
    wait(5s)
    set_peer("smtp", :ok)
    wait(2m)
    expect whole_mail_to("nina", since) == [north_was_moved]
  })
}

test "a district hears of a manager's change after mail has failed for weeks" with scenarios {
  play(() => {
    region = set_up_shared_outing()
    set_peer("smtp", each(:down, :status(550)))
    region.book(region.manager, region.north, [14, 15, 16])
    wait(24h * 14)
    since = checkpoint()
    set_peer("smtp", :ok)
    wait(1h)
    expect whole_mail_to("nina", since) == [north_was_moved]
  })
}

test "whatever fails, a district is told of a manager's change if and only if it's saved"
    with scenarios {
  set_time_limit(120s)
  play(() => {
    region = set_up_shared_outing()
    since = checkpoint()
    moving = Edit.of(canyon_plan(), Plan { ..canyon_plan(), returns: april(19) })
    simulate(() => {
      _ = region.manager.post_call(Server.planning.revise(region.canyon, moving))
      wait(5s)
    })

    wait(1h)
    is_saved = region.outing().plan.returns == april(19)
    expect inbox_of("nina", since).size == if is_saved { 1 } else { 0 }
  })
}

test "a district hears of a new area whose name a mail's subject can't hold" with scenarios {
  play(() => {
    region = set_up_shared_outing()
    since = checkpoint()
    odd = each("\t", "\n", "\r", "\u{0}", "\u{7f}")
    region.revise(Plan { ..canyon_plan(), area: "Cañón{odd}Rojo" })
    wait(10s)
    expect whole_mail_to("nina", since).map(mail => copy mail[0])
      == ["The outing to Cañón Rojo on April 5 has changed"]
  })
}

// ## An allowance that's lowered

const north_is_a_day_over: List<Text> = [
  "North is over its allowance for 2027",
  "The fleet manager has lowered North's allowance for 2027 to 5 days. Its charges come to 6 days, in open and closed outings, so it's 1 day over.",
]

test "a district hears of a cut below its charges, whatever news of an outing follows"
    with scenarios {
  play(() => {
    region = set_up_shared_outing()
    since = checkpoint()
    region.allow(region.north, 6)
    wait(10s)
    expect since.outgoing_calls("MAIL").is_empty()

    set_peer("smtp", :down)
    region.allow(region.north, 5)
    region.book(region.manager, region.north, [14, 15, 16])
    wait(each(5s, 24h * 14))
    kill()
    start([])
    set_peer("smtp", :ok)
    wait(1h)
    expect whole_mail_to("nina", since).sorted() == [north_is_a_day_over, north_was_moved]
    expect since.outgoing_calls("MAIL").size == 2
    expect since.outgoing_calls("MAIL nina@example.com")
      .any(call => call.body.contains("https://app.example/districts/{region.north}?year=2027"))
  })
}

test "a cut counts open and closed outings together, and only a cut sends mail" with scenarios {
  play(() => {
    region = set_up_season()
    region.book(region.carl, region.coast, [13, 14, 15, 16])
    wait(10s)
    since = checkpoint()
    for days in [Allowance(3), 3, 4] {
      region.allow(region.coast, days)
      wait(10s)
    }

    expect mail_to("carl", since) == [
      "The fleet manager has lowered Coast's allowance for 2027 to 3 days. Its charges come to 7½ days, in open and closed outings, so it's 4½ days over.",
    ]
  })
}

test "a cut replaces only a waiting one for the same year" with scenarios {
  play(() => {
    region = set_up_shared_outing()
    region.allow(region.north, 9, year: 2028)
    next_year = region.post("Pine Gap", date("2028-01-10"), date("2028-01-11"))
    region.enter(next_year, region.north, [date("2028-01-10")])
    wait(10s)
    since = checkpoint()
    set_peer("smtp", :down)
    region.allow(region.north, 5)
    region.allow(region.north, 0, year: 2028)
    region.allow(region.north, 4)
    wait(5s)
    set_peer("smtp", :ok)
    wait(2m)
    expect mail_to("nina", since).sorted() == [
      "The fleet manager has lowered North's allowance for 2027 to 4 days. Its charges come to 6 days, in open and closed outings, so it's 2 days over.",
      "The fleet manager has lowered North's allowance for 2028 to 0 days. Its charges come to 1 day, in open and closed outings, so it's 1 day over.",
    ]
  })
}

test "an engineer who has left a district isn't sent its allowance" with scenarios {
  play(() => {
    region = set_up_shared_outing()
    (_, mover_id) = invited("noor", :engineer(region.north))
    since = checkpoint()
    set_peer("smtp", :down)
    region.allow(region.north, 5)
    _ = region.manager.send(Server.people.set_job(mover_id, :engineer(region.coast)))
    wait(5s)
    set_peer("smtp", :ok)
    wait(1h)
    expect whole_mail_to("nina", since) == [north_is_a_day_over]
    expect since.places_reached("North's allowance") == [:mail("nina@example.com")]
  })
}

// ## Mail that's held up at random

// Coast has one day, and each of North's changes moves its charge. With no days, North withdraws.
type DayCount = Int where 0 <= it <= 4
type Relay = working | slow | down
data Turn { north_days: DayCount, relay: Relay, takes_an_hour: Bool }
type Ending = left_open | closed | canceled

// Plays the turns, and gives the mail that Coast would get if each came at once.
fn play_turns(region: Region, turns: [Turn], ending: Ending) -> List<Text> {
  var news = List<Text>(), charge = region.outing().cost_to(region.coast)
  for turn in turns {
    set_peer("smtp", match turn.relay {
      :working => :ok
      :slow => :slow(5s)
      :down => :down
    })

    if turn.north_days > 0 {
      region.book(region.nina, region.north, List.filled_by(turn.north_days, i => 7 + i))
    } else if region.outing().booking_of(region.north) is not none {
      region.give_up(region.nina, region.north)
    }

    was = replace(edit charge, region.outing().cost_to(region.coast))
    if charge > was {
      news.push(
        "Another district's days have changed, so your charge has gone from {was} to {charge} days."
      )
    }

    if turn.takes_an_hour { wait(1h) }
  }

  set_peer("smtp", :ok)
  match ending {
    :left_open => {}
    :closed => {
      region.close(region.manager)
      news.push(
        "Your district's share of travel is fixed, and its charge will be at most {charge} days."
      )
    }
    :canceled => {
      region.cancel()
      news.push("The outing is canceled, so your district won't have the truck on April 16.")
    }
  }

  news
}

fn is_in_order(heard: [Text], news: [Text]) -> Bool {
  first = heard.first() else return true
  news.find(first) is some(place) and is_in_order(heard[1..], news[place + 1..])
}

test "however mail is held up, a district hears its news in order, and hears the latest" (
  turns: [Turn; 6],
  ending: Ending,
) with scenarios {
  set_time_limit(120s)
  play(() => {
    region = set_up_region()
    region.book(region.carl, region.coast, [16])
    since = checkpoint()
    news = play_turns(region, turns, ending)
    wait(1h)
    heard = inbox_of("carl", since)
    expect heard.last() == news.last() and is_in_order(heard, news)
  })
}
