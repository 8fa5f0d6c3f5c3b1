// Salt Canyon is closed. North has April 7 to 9 for a charge of 6 days, and Coast April 13 for 2.
import json
import test_tabs { BrowserTab, css }
import server/scenarios { becomes_true, checkpoint, move_clock, wait }
import ../share/samples { april, date, lost, made_up, moved, put_back }
import ./allowances
import ./helpers/mailboxes { whole_mail_to }
import ./helpers/region { Region, set_up_closed_outing, set_up_lost_day, set_up_shared_outing }
import ./helpers/screens { download, idle_hills, rows_of, salt_canyon }
import ./main { play }
import ./outings { Event }

// Gives what has happened since the closing, oldest first.
fn events_since_closing(region: Region) -> List<Event> {
  events = region.carl.send(Server.outings.history(region.canyon)).map(it => copy it.event)
  events[..events.find(:closed) else panic("it was closed")].reversed()
}

const managers_only = "Only the fleet manager can do that in a closed outing."

// ## Moving a day

test "a manager moves a day for no charge, and only its district is told" with scenarios {
  play(() => {
    region = set_up_closed_outing()
    since = checkpoint()
    region.amend(region.manager, region.north, moved(9, 14))
    wait(10s)
    expect region.held_by(region.north) == [7, 8, 14] and region.days_left() == ["14", "8", "5"]
    expect region.outing().free_days().has(april(9))
    expect events_since_closing(region) == [:amended(region.north, moved(9, 14))]
    expect since.outgoing_calls("MAIL").size == 1
    expect whole_mail_to("nina", since) == [
      [
        "The outing to Salt Canyon on April 5 has other days for you",
        "The fleet manager has changed your district's days.",
        "Salt Canyon, April 5 to 18, 2027",
        "North has April 7, 8 and 14, for a charge of 6 days with travel.",
      ],
    ]
  })
}

test "only a manager moves a day, from one that's held to one that's spare" with scenarios {
  play(() => {
    region = set_up_closed_outing()
    outing = region.outing()
    for (district_id, move, reason) in [
      (copy region.north, moved(9, 13), "Coast already has April 13."),
      (copy region.north, moved(9, 8), "North already has April 8."),
      (copy region.north, moved(9, 9), "North already has April 9."),
      (copy region.north, moved(9, 17), "April 17 isn't one of this outing's working days."),
      (copy region.north, moved(13, 14), "North doesn't have April 13."),
      (copy region.hills, moved(9, 14), "Hills wasn't in this outing when it was closed."),
      (Text("nowhere"), moved(9, 14), "There's no such district."),
    ] {
      expect region.amend(region.manager, district_id, move) fails e and e.message == reason
    }

    expect region.amend(region.nina, region.north, moved(9, 14)) fails e
      and e.message == managers_only
    expect region.book(region.nina, region.north, [7, 8, 14]) fails e and e.kind is :forbidden
    expect region.give_up(region.nina, region.north) fails e and e.kind is :forbidden
    expect region.outing() == outing and events_since_closing(region).is_empty()
  })
}

test "a day that has passed can be moved, and a day can be moved into the past" with scenarios {
  play(() => {
    region = set_up_closed_outing().on(april(12))
    region.amend(region.manager, region.north, moved(7, 16))
    region.amend(region.manager, region.coast, moved(13, 7))
    expect region.held_by(region.north) == [8, 9, 16] and region.held_by(region.coast) == [7]
  })
}

test "an outing that's open or canceled can't be amended" with scenarios {
  play(() => {
    region = set_up_shared_outing()
    expect region.amend(region.manager, region.north, moved(9, 14)) fails e
      and e.message == "This outing hasn't been closed."
    region.cancel()
    expect region.amend(region.manager, region.north, moved(9, 14)) fails e
      and e.message == "This outing has been canceled."
  })
}

// ## Marking a day lost

test "a lost day comes off its district's charge, and no share or saving changes" with scenarios {
  play(() => {
    region = set_up_closed_outing().on(april(8))
    since = checkpoint()
    region.amend(region.manager, region.north, lost(8))
    wait(10s)
    expect region.held_by(region.north) == [7, 9] and region.days_left() == ["15", "8", "5"]
    expect region.nina.send(Server.allowances.standing(region.north, 2027)).balance.saved == 2
    expect download(region.manager) == [
      "{salt_canyon},Fixed,North,2.0,3.0,5.0,1.0,1.0,20.0,15.0",
      "{salt_canyon},Fixed,Coast,1.0,1.0,2.0,3.0,0.0,10.0,8.0",
      idle_hills,
    ]
    expect events_since_closing(region) == [:amended(region.north, lost(8))]
    expect since.outgoing_calls("MAIL").size == 1
    expect whole_mail_to("nina", since) == [
      [
        "The outing to Salt Canyon on April 5 has a lost day",
        "The fleet manager has marked April 8 as lost, so it isn't charged: High wind",
        "Salt Canyon, April 5 to 18, 2027",
        "North has April 7 and 9, for a charge of 5 days with travel.",
      ],
    ]
  })
}

test "only a manager marks a day lost, once it has come, and nobody can then use it"
    with scenarios {
  play(() => {
    region = set_up_lost_day()
    outing = region.outing()
    for (district_id, amendment, reason) in [
      (copy region.north, lost(9), "April 9 hasn't come yet, so it can't be marked lost."),
      (copy region.north, lost(8), "North doesn't have April 8."),
      (copy region.coast, lost(7), "Coast doesn't have April 7."),
      (copy region.coast, moved(13, 8), "April 8 was lost, so nobody can use it."),
      (copy region.north, moved(9, 8), "April 8 was lost, so nobody can use it."),
    ] {
      expect region.amend(region.manager, district_id, amendment) fails e and e.message == reason
    }

    expect region.amend(region.nina, region.north, lost(7)) fails e and e.message == managers_only
    expect region.outing() == outing
  })
}

test "a reason isn't blank, and has up to 200 characters" with scenarios {
  play(() => {
    region = set_up_lost_day()
    for (reason, status) in [
      ("", 400),
      (" \n", 400),
      ("é".repeat(201), 400),
      ("é".repeat(200), 200),
    ] {
      var call =
        region.manager.new_call(Server.amendments.make(region.canyon, region.north, lost(7)))
      call.body = call.body.replace(`"High wind"`, json.encode(Text(reason)))
      expect call.send().status() == status
    }

    expect region.held_by(region.north) == [9]
  })
}

test "a day can be marked lost from midnight in the region" with scenarios {
  play(() => {
    region = set_up_closed_outing().in_denver_just_before(april(8))
    expect region.amend(region.manager, region.north, lost(8)) fails e
      and e.message.contains("hasn't come yet")
    move_clock(1m)
    region.amend(region.manager, region.north, lost(8))
  })
}

test "a district that loses all its days is told what it still pays" with scenarios, test_tabs {
  play(() => {
    region = set_up_closed_outing().on(april(13))
    since = checkpoint()
    region.amend(region.manager, region.coast, lost(13, each("High wind", "Wind\r\n.\r\n\u{0}")))
    wait(10s)
    expect download(region.manager) == [
      "{salt_canyon},Fixed,North,3.0,3.0,6.0,1.0,0.0,20.0,14.0",
      "{salt_canyon},Fixed,Coast,0.0,1.0,1.0,3.0,1.0,10.0,9.0",
      idle_hills,
    ]
    expect whole_mail_to("carl", since).map(mail => copy mail[mail.size - 1])
      == ["Coast has no days there, and pays 1 day of travel."]
    expect rows_of(region.carl.open_tab("/districts/{region.coast}"))
      == ["Salt Canyon | None | Closed | 0 | 1 | 1 | 3"]
  })
}

// ## Making a day up, and putting one back

const north_is_whole = "North has as many days as it had at closing, so it can't have another."

// This goes on from April 8 being marked lost. upgrade.tests plays it on saved data too.
pub fn make_up_and_lose_again(earlier: Region) {
  var region = earlier.on(april(11))
  (north, since) = (copy region.north, checkpoint())
  expect region.amend(region.nina, north, made_up(10)) fails e
    and e.message == "That day has passed, so only the fleet manager can give it."
  region.amend(region.nina, north, made_up(12))
  wait(10s)
  expect download(region.manager) == [
    "{salt_canyon},Fixed,North,3.0,3.0,6.0,1.0,1.0,20.0,14.0",
    "{salt_canyon},Fixed,Coast,1.0,1.0,2.0,3.0,0.0,10.0,8.0",
    idle_hills,
  ]
  expect since.outgoing_calls("MAIL").is_empty()

  for (engineer, district_id, reason) in [
    (copy region.nina, copy north, Text(north_is_whole)),
    (copy region.carl, copy region.coast, north_is_whole.replace("North", "Coast")),
    (copy region.hana, copy region.hills, Text("Hills wasn't in this outing when it was closed.")),
  ] {
    for client in [copy engineer, copy region.manager] {
      expect region.amend(client, district_id, made_up(14)) fails e and e.message == reason
    }
  }

  expect region.amend(region.manager, north, put_back(8)) fails e and e.message == north_is_whole

  region = region.on(april(12))
  region.amend(region.manager, north, lost(12))
  expect download(region.manager) == [
    "{salt_canyon},Fixed,North,2.0,3.0,5.0,1.0,2.0,20.0,15.0",
    "{salt_canyon},Fixed,Coast,1.0,1.0,2.0,3.0,0.0,10.0,8.0",
    idle_hills,
  ]
  expect region.outing().booking_of(north)?.shortfall == 1
  expect events_since_closing(region)
    == [lost(8), made_up(12), lost(12)].map(it => Event.amended(north, it))
}

test "a district makes up days until it has as many as at closing, and can lose those too"
    with scenarios {
  play(() => make_up_and_lose_again(set_up_lost_day()))
}

test "an engineer takes only a spare day from today on, and only for their own district"
    with scenarios {
  play(() => {
    region = set_up_lost_day()
    for (amendment, reason) in [
      (made_up(8), "April 8 was lost, so nobody can use it."),
      (made_up(9), "North already has April 9."),
      (made_up(13), "Coast already has April 13."),
      (made_up(17), "April 17 isn't one of this outing's working days."),
      (put_back(8), managers_only),
    ] {
      expect region.amend(region.nina, region.north, amendment) fails e and e.message == reason
    }

    expect region.amend(region.carl, region.north, made_up(14)) fails e
      and e.message == "You can only change your own district's days."
    region.amend(region.on(april(14)).nina, region.north, made_up(14))
  })
}

test "a manager can give a district a day that has passed, and it's told" with scenarios {
  play(() => {
    region = set_up_lost_day().on(april(20))
    since = checkpoint()
    region.amend(region.manager, region.north, made_up(10))
    wait(10s)
    expect since.outgoing_calls("MAIL").size == 1
    expect whole_mail_to("nina", since) == [
      [
        "The outing to Salt Canyon on April 5 has another day for you",
        "The fleet manager has given your district April 10, to make up a lost day.",
        "Salt Canyon, April 5 to 18, 2027",
        "North has April 7, 9 and 10, for a charge of 6 days with travel.",
      ],
    ]
  })
}

test "a day that's put back is charged again, and the history keeps both entries" with scenarios {
  play(() => {
    region = set_up_closed_outing().on(april(13))
    region.amend(region.manager, region.coast, lost(13))
    wait(10s)
    since = checkpoint()
    expect region.amend(region.manager, region.north, put_back(13)) fails e
      and e.message == "North hasn't lost April 13."
    region.amend(region.manager, region.coast, put_back(13))
    wait(10s)
    expect download(region.manager) == [
      "{salt_canyon},Fixed,North,3.0,3.0,6.0,1.0,0.0,20.0,14.0",
      "{salt_canyon},Fixed,Coast,1.0,1.0,2.0,3.0,0.0,10.0,8.0",
      idle_hills,
    ]
    expect events_since_closing(region)
      == [:amended(region.coast, lost(13)), :amended(region.coast, put_back(13))]
    expect since.outgoing_calls("MAIL").size == 1
    expect whole_mail_to("carl", since).map(mail => copy mail[1])
      == ["The fleet manager has put back April 13, which had been marked lost."]
  })
}

test "a move, a day put back and a day made up are each told as what they are" with scenarios {
  play(() => {
    region = set_up_lost_day()
    region.amend(region.manager, region.north, lost(7))
    wait(10s)
    since = checkpoint()
    for amendment in [moved(9, 14), put_back(7), made_up(15)] {
      region.amend(region.manager, region.north, amendment)
      wait(10s)
    }

    expect since.outgoing_calls("MAIL").size == 3
    expect whole_mail_to("nina", since) == [
      [
        "The outing to Salt Canyon on April 5 has other days for you",
        "The fleet manager has changed your district's days.",
        "Salt Canyon, April 5 to 18, 2027",
        "North has April 14, for a charge of 4 days with travel.",
      ],
      [
        "The outing to Salt Canyon on April 5 has another day for you",
        "The fleet manager has put back April 7, which had been marked lost.",
        "Salt Canyon, April 5 to 18, 2027",
        "North has April 7 and 14, for a charge of 5 days with travel.",
      ],
      [
        "The outing to Salt Canyon on April 5 has another day for you",
        "The fleet manager has given your district April 15, to make up a lost day.",
        "Salt Canyon, April 5 to 18, 2027",
        "North has April 7, 14 and 15, for a charge of 6 days with travel.",
      ],
    ]
  })
}

test "a day only comes back if it fits the allowance, counting open outings" with scenarios {
  play(() => {
    region = set_up_lost_day()
    region.allow(region.north, 8)
    in_may =
      region.post("Pine Gap", date("2027-05-03"), date("2027-05-07"), days_out: 1, days_back: 1)
    region.enter(in_may, region.north, [date("2027-05-05")])
    for (client, amendment) in [
      (copy region.nina, made_up(14)),
      (copy region.manager, made_up(14)),
      (copy region.manager, put_back(8)),
    ] {
      expect region.amend(client, region.north, amendment) fails e
        and e.message == "That would put North 1 day over its allowance for 2027."
    }

    region.amend(region.manager, region.north, moved(9, 15))
    region.give_up(region.nina, region.north, at: in_may)
    region.amend(region.nina, region.north, made_up(14))
    expect region.held_by(region.north) == [7, 14, 15] and region.days_left()[0] == "2"
  })
}

test "a district that's over its allowance can still have a day moved or marked lost"
    with scenarios {
  play(() => {
    region = set_up_closed_outing().on(april(8))
    in_may = region.post("Pine Gap", date("2027-05-03"), date("2027-05-07"), days_out: 2)
    region.enter(in_may, region.north, [date("2027-05-05")])
    region.allow(region.north, 6)
    region.amend(region.manager, region.north, moved(9, 15))
    region.amend(region.manager, region.north, lost(8))
    expect region.days_left()[0] == "-2"
  })
}

// ## Through the page

fn days_offered(tab: BrowserTab, field: Str) -> Text {
  tab.texts(css("select[name={field}] option"))[1..].join(", ")
}

test "a manager moves a day, marks one lost, puts it back and makes one up"
    with scenarios, test_tabs {
  play(() => {
    region = set_up_closed_outing().on(april(8))
    tab = region.open_canyon(region.manager)
    expect not tab.is_visible("Act for Hills")
    tab.click("Act for Coast")
    expect tab.is_disabled("Mark a day lost") and not tab.is_visible("Make up a day")
    tab.click("Done")
    tab.click("Act for North")
    tab.click("Move a day")
    expect days_offered(tab, "to") == "Apr 10, Apr 11, Apr 12, Apr 14, Apr 15, Apr 16"
    tab.type("From", "Apr 7")
    tab.type("To", "Apr 14")
    tab.click("Move it")

    tab.click("Mark a day lost")
    expect days_offered(tab, "day") == "Apr 8"
    tab.type("Day", "Apr 8")
    tab.type("Reason", "a".repeat(201))
    tab.click("Mark it lost")
    expect tab.has_text(css("dialog"), "Give a reason, in up to 200 characters.")
    tab.type("Reason", "High wind")
    tab.click("Mark it lost")
    expect tab.texts(css(".desk dd")) == ["2 days", "3 days", "5 days", "6 days"]

    tab.click("Put a day back")
    tab.type("Lost day", "Apr 8")
    tab.click("Put it back")
    tab.click("Mark a day lost")
    expect tab.value("Reason") == ""
    tab.type("Day", "Apr 8")
    tab.type("Reason", "Ice")
    tab.click("Mark it lost")
    tab.click("Make up a day")
    tab.type("Spare day", "Apr 7")
    tab.click("Take it")
    expect tab.is_disabled("Put a day back") and tab.is_visible("It has no days to make up.")
    expect events_since_closing(region)
      == [moved(7, 14), lost(8), put_back(8), lost(8, "Ice"), made_up(7)].map(
        it => Event.amended(region.north, it)
      )
  })
}

test "an engineer sees how many days they can make up, and takes them" with scenarios, test_tabs {
  play(() => {
    region = set_up_lost_day().on(april(11))
    region.amend(region.manager, region.north, lost(9))
    expect region.open_canyon(region.carl).texts(css(".make-up p"))
      == ["It has no days to make up."]
    tab = region.open_canyon(region.nina)
    expect tab.texts(css(".desk button")) == ["Make up a day"]
    expect tab.texts(css(".make-up p")) == ["It can still make up 2 days."]
    tab.click("Make up a day")
    expect days_offered(tab, "day") == "Apr 11, Apr 12, Apr 14, Apr 15, Apr 16"
    tab.type("Spare day", "Apr 12")
    tab.set_network(each(:ok, :lost_reply(1)))
    tab.click("Take it")
    wait(20s)
    expect tab.texts(css(".make-up p")) == ["It can still make up 1 day."]
    expect region.held_by(region.north) == [7, 12] and tab.count(css("dialog")) == 0
  })
}

test "an engineer is told if the allowance or the spare days have run out"
    with scenarios, test_tabs {
  play(() => {
    region = set_up_lost_day()
    (engineer, reason) = if each(true, false) {
      region.allow(region.north, 5)
      (copy region.nina, "One more would put it 1 day over its allowance for 2027.")
    } else {
      (region.on(april(17)).nina, "No spare day is left to take.")
    }

    tab = region.open_canyon(engineer)
    expect tab.texts(css(".make-up p")) == ["It can still make up 1 day.", Text(reason)]
    expect tab.is_disabled("Make up a day")
  })
}

test "if the chosen day is taken meanwhile, no other is taken in its place"
    with scenarios, test_tabs {
  play(() => {
    region = set_up_lost_day()
    tab = region.open_canyon(region.nina)
    tab.click("Make up a day")
    tab.type("Spare day", "Apr 14")
    region.amend(region.manager, region.coast, moved(13, 14))
    expect becomes_true(5s, () => not days_offered(tab, "day").contains("Apr 14"))
    tab.click("Take it")
    expect region.held_by(region.north) == [7, 9] and tab.count(css("dialog")) == 1
  })
}
