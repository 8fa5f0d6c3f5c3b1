// Salt Canyon is closed. North has April 7 to 9 for a charge of 6 days, and Coast April 13 for 2.
import server/scenarios { checkpoint, wait }
import ../share/outing { april }
import ./main { play }
import ./notices { whole_mail_to }
import ./outings { Event }
import ./region { Region, set_up_closed_outing, set_up_shared_outing }

pub fn moved(from: Int, to: Int) -> Amendment { :moved(april(from), april(to)) }

// Gives the days of April that a district holds.
fn held_by(region: Region, district_id: Str) -> List<Int> {
  region.outing().days_of(district_id).map(day => Int(day.day))
}

// Gives what has happened since the closing, oldest first.
fn events_since_closing(region: Region) -> List<Event> {
  events = region.carl.send(Server.outings.history(region.canyon)).map(it => copy it.event)
  events[..events.find(:closed) else panic("it was closed")].reversed()
}

const managers_only = "Only the fleet manager can do that in a closed outing."

// ## Moving a day

test "a manager moves a day for no charge, and only its district is told" with scenarios {
  play(() => {
    region = set_up_closed_outing()
    since = checkpoint()
    region.amend(region.manager, region.north, moved(9, 14))
    wait(10s)
    expect held_by(region, region.north) == [7, 8, 14] and region.days_left() == ["14", "8", "5"]
    expect region.outing().free_days().has(april(9))
    expect events_since_closing(region) == [:amended(region.north, moved(9, 14))]
    expect since.outgoing_calls("MAIL").size == 1
    expect whole_mail_to("nina", since) == [
      [
        "The outing to Salt Canyon on April 5 has other days for you",
        "The fleet manager has changed your district's days.",
        "Salt Canyon, April 5 to 18, 2027",
        "North has April 7, 8 and 14, for a charge of 6 days with travel.",
      ],
    ]
  })
}

test "only a manager moves a day, from one that's held to one that's spare" with scenarios {
  play(() => {
    region = set_up_closed_outing()
    outing = region.outing()
    for (district_id, move, reason) in [
      (copy region.north, moved(9, 13), "Coast already has April 13."),
      (copy region.north, moved(9, 8), "North already has April 8."),
      (copy region.north, moved(9, 9), "North already has April 9."),
      (copy region.north, moved(9, 17), "April 17 isn't one of this outing's working days."),
      (copy region.north, moved(13, 14), "North doesn't have April 13."),
      (copy region.hills, moved(9, 14), "Hills wasn't in this outing when it was closed."),
      (Text("nowhere"), moved(9, 14), "There's no such district."),
    ] {
      expect region.amend(region.manager, district_id, move) fails e and e.message == reason
    }

    expect region.amend(region.nina, region.north, moved(9, 14)) fails e
      and e.message == managers_only
    expect region.book(region.nina, region.north, [7, 8, 14]) fails e and e.kind is :forbidden
    expect region.give_up(region.nina, region.north) fails e and e.kind is :forbidden
    expect region.outing() == outing and events_since_closing(region).is_empty()
  })
}

test "a day that has passed can be moved, and a day can be moved into the past" with scenarios {
  play(() => {
    region = set_up_closed_outing().on(april(12))
    region.amend(region.manager, region.north, moved(7, 16))
    region.amend(region.manager, region.coast, moved(13, 7))
    expect held_by(region, region.north) == [8, 9, 16] and held_by(region, region.coast) == [7]
  })
}

test "an outing that's open or canceled can't be amended" with scenarios {
  play(() => {
    region = set_up_shared_outing()
    expect region.amend(region.manager, region.north, moved(9, 14)) fails e
      and e.message == "This outing hasn't been closed."
    region.cancel()
    expect region.amend(region.manager, region.north, moved(9, 14)) fails e
      and e.message == "This outing has been canceled."
  })
}
