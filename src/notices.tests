import server/scenarios { Checkpoint, checkpoint, kill, last_as_reply, set_peer, start, wait }
import ./main { play }
import ./people { invited }
import ./planning { seen_by }
import ./region { Region, set_up_region, set_up_shared_outing }

// Gives the first line of each mail to them.
fn mail_to(name: Str, since: Checkpoint) -> List<Text> {
  since.outgoing_calls("MAIL {name}@example.com").map(call => Text(call.body.lines()[0]))
}

// Gives each mail's subject and lines, apart from blank ones and the link.
fn whole_mail_to(name: Str, since: Checkpoint) -> List<List<Text>> {
  since.outgoing_calls("MAIL {name}@example.com").map(call => {
    lines = call.body.lines().filter(it => not it.is_blank() and not it.starts_with("https://"))
    [call.header("subject")] + lines.map(line => Text(line))
  })
}

test "the mail on a rise, a closing or a canceling says how the district stands" with scenarios {
  play(() => {
    region = set_up_shared_outing()
    since = checkpoint()
    region.give_up(region.nina, region.north)
    wait(10s)
    is_canceled = each(false, true)
    if is_canceled { region.cancel() } else { region.close(region.manager) }
    wait(10s)
    rise: List<Text> = [
      "The outing to Salt Canyon on April 5 now costs you more",
      "Another district's days have changed, so your charge has gone from 2 to 5 days.",
      "Salt Canyon, April 5 to 18, 2027",
      "Coast has April 13, for a charge of 5 days with travel.",
    ]
    closing: List<Text> = [
      "The outing to Salt Canyon on April 5 is closed",
      "Your district's charge is fixed at 5 days, with travel.",
      "Salt Canyon, April 5 to 18, 2027",
      "Coast has April 13, for a charge of 5 days with travel.",
    ]
    canceling: List<Text> = [
      "The outing to Salt Canyon on April 5 is canceled",
      "The outing is canceled, so your district won't have the truck on April 13.",
      "Salt Canyon, April 5 to 18, 2027",
      "Coast has no days there, and isn't charged.",
    ]
    expect whole_mail_to("carl", since) == [rise, if is_canceled { canceling } else { closing }]
  })
}

test "districts hear when a withdrawal raises their charge, and when it's fixed" with scenarios {
  play(() => {
    region = set_up_region()
    (_, leaver_id) = invited("cleo", :engineer(region.coast))
    region.manager.send(Server.people.set_disabled(leaver_id, true))
    since = checkpoint()
    region.book(region.carl, region.coast, [10])
    region.book(region.nina, region.north, [7, 8])
    region.book(region.nina, region.north, [7, 8, 9])
    region.give_up(region.nina, region.north)
    wait(10s)
    region.close(region.manager)
    wait(10s)
    expect mail_to("carl", since) == [
      "Another district's days have changed, so your charge has gone from 2 to 5 days.",
      "Your district's charge is fixed at 5 days, with travel.",
    ]
    expect mail_to(each("nina", "hana", "cleo"), since).is_empty()
  })
}

test "a district hears when another's fewer days raise its charge, but not of its own change"
    with scenarios {
  play(() => {
    region = set_up_region()
    region.book(region.nina, region.north, [7, 8, 9])
    region.book(region.carl, region.coast, [10])
    since = checkpoint()
    region.book(region.nina, region.north, [7])
    region.book(region.nina, region.north, [7, 8])
    region.book(region.nina, region.north, [8, 9])
    wait(10s)
    expect mail_to("carl", since)
      == ["Another district's days have changed, so your charge has gone from 2 to 3 days."]
    expect mail_to("nina", since).is_empty()
  })
}

test "news of a cancellation outlasts a mail outage and a crash" with scenarios {
  play(() => {
    region = set_up_region()
    region.book(region.carl, region.coast, [10])
    set_peer("smtp", :down)
    region.manager.send(
      Server.planning.cancel(region.canyon, seen_by(region.manager, region.canyon))
    )
    wait(5s)
    kill()
    set_peer("smtp", :ok)
    since = checkpoint()
    start([])
    wait(2m)
    expect mail_to("carl", since)
      == ["The outing is canceled, so your district won't have the truck on April 10."]
    expect last_as_reply(since.outgoing_calls("MAIL carl"))
      .contains("https://app.example/outings/{region.canyon}")
  })
}

test "mail that was held up doesn't contradict the news that an outing is closed" with scenarios {
  play(() => {
    region = set_up_region()
    region.book(region.carl, region.coast, [10])
    region.book(region.nina, region.north, [7, 8, 9])
    set_peer("smtp", :down)
    region.give_up(region.nina, region.north)
    wait(1h)
    region.book(region.nina, region.north, [7, 8, 9])
    region.close(region.manager)
    wait(2s)
    since = checkpoint()
    set_peer("smtp", :ok)
    wait(1h)
    expect mail_to("carl", since) == ["Your district's charge is fixed at 2 days, with travel."]
  })
}

// Coast has one day, and each of North's changes moves its charge. With no days, North withdraws.
type DayCount = Int where 0 <= it <= 4
type Relay = working | slow | down
data Turn { north_days: DayCount, relay: Relay, takes_an_hour: Bool }
type Ending = left_open | closed | canceled

// Plays the turns, and gives the mail that Coast would get if each came at once.
fn play_turns(region: Region, turns: [Turn], ending: Ending) -> List<Text> {
  var news = List<Text>(), charge = region.outing().cost_to(region.coast)
  for turn in turns {
    set_peer("smtp", match turn.relay {
      :working => :ok
      :slow => :slow(5s)
      :down => :down
    })

    if turn.north_days > 0 {
      region.book(region.nina, region.north, List.filled_by(turn.north_days, i => 7 + i))
    } else if region.outing().booking_of(region.north) is not none {
      region.give_up(region.nina, region.north)
    }

    was = replace(edit charge, region.outing().cost_to(region.coast))
    if charge > was {
      news.push(
        "Another district's days have changed, so your charge has gone from {was} to {charge} days."
      )
    }

    if turn.takes_an_hour { wait(1h) }
  }

  set_peer("smtp", :ok)
  match ending {
    :left_open => {}
    :closed => {
      region.close(region.manager)
      news.push("Your district's charge is fixed at {charge} days, with travel.")
    }
    :canceled => {
      seen = seen_by(region.manager, region.canyon)
      region.manager.send(Server.planning.cancel(region.canyon, seen))
      news.push("The outing is canceled, so your district won't have the truck on April 16.")
    }
  }

  news
}

// If the relay goes down before it confirms a mail, that's sent again. A mailbox shows it once.
fn inbox_of(name: Str, since: Checkpoint) -> List<Text> {
  calls = since.outgoing_calls("MAIL {name}@example.com")
  expect calls.all(call => not call.header("Message-ID").is_empty())
  Map.of(calls, call => (call.header("Message-ID"), Text(call.body.lines()[0]))).values()
}

fn is_in_order(heard: [Text], news: [Text]) -> Bool {
  first = heard.first() else return true
  news.find(first) is some(place) and is_in_order(heard[1..], news[place + 1..])
}

test "however mail is held up, a district hears its news in order, and hears the latest" (
  turns: [Turn; 6],
  ending: Ending,
) with scenarios {
  set_time_limit(120s)
  play(() => {
    region = set_up_region()
    region.book(region.carl, region.coast, [16])
    since = checkpoint()
    news = play_turns(region, turns, ending)
    wait(1h)
    heard = inbox_of("carl", since)
    expect heard.last() == news.last() and is_in_order(heard, news)
  })
}
