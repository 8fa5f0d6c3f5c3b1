// Earlier releases wrote these journals in scenes.
import calls { Edit }
import server/scenarios { checkpoint, kill, move_clock, start, wait }
import ../share/outing { Outing }
import ../share/samples { april, booking, canyon_plan, lost }
import ./amendments { make_up_and_lose_again }
import ./districts
import ./helpers/accounts { accepts, id_of, send_invitation, signed_in }
import ./helpers/mailboxes { whole_mail_to }
import ./helpers/region { Region }
import ./helpers/screens { download, idle_hills, salt_canyon }
import ./main { play_from }
import ./outings
import ./people

// It ran `set_up_shared_outing`, closed the outing while mail was down, and was killed.
const before_lost_days: [u8] = embed "../test/before_lost_days.journal"

// It has the same days in an open outing, with North named "North Fork" and Coast "North  Fork".
// Ann is a manager, and has invited Bo as another, with this code.
const before_inviters: [u8] = embed "../test/before_inviters.journal"
const bos_code = "db6e1ccd68608367530eaa20840db92n"

// It ran `set_up_shared_outing`. With mail down, the manager moved North to April 14 to 16 and
// lowered its allowance to 5, and the server was stopped.
const with_waiting_mail: [u8] = embed "../test/with_waiting_mail.journal"

fn saved_region() -> Region {
  manager = signed_in("manager")
  ids = manager.send(Server.districts.list()).map(it => copy it.id)
  Region {
    nina: signed_in("nina"),
    carl: signed_in("carl"),
    hana: signed_in("hana"),
    north: ids[0],
    coast: ids[1],
    hills: ids[2],
    canyon: manager.send(Server.outings.in_year(2027))[0].id,
    manager,
  }
}

test "an outing that the last release closed is the same, and can lose and make up days"
    with scenarios {
  play_from([("data/state.1", before_lost_days)], () => {
    (since, saved) = (checkpoint(), saved_region())
    (north, coast) = (booking(saved.north, [7, 8, 9]), booking(saved.coast, [13]))
    expect saved.outing()
      == Outing { plan: canyon_plan(), bookings: [copy north, copy coast], status: :closed([6, 2]) }
    expect saved.days_left() == ["14", "8", "5"]
    expect saved.hana.send(Server.outings.history(saved.canyon)).map(it => copy it.event)
      == [:closed, :booked(coast), :booked(north), :posted]

    // Mail that was waiting keeps the words that it was written in.
    wait(10m)
    expect whole_mail_to("carl", since).map(mail => copy mail[1])
      == ["Your district's charge is fixed at 2 days, with travel."]

    region = saved.on(april(8))
    region.amend(region.manager, region.north, lost(8))
    wait(10s)
    kill()
    start([])
    expect download(region.manager) == [
      "{salt_canyon},Fixed,North,2.0,3.0,5.0,1.0,1.0,20.0,15.0",
      "{salt_canyon},Fixed,Coast,1.0,1.0,2.0,3.0,0.0,10.0,8.0",
      idle_hills,
    ]
    make_up_and_lose_again(region)
  })
}

test "both kinds of mail that an earlier release left waiting are sent once, with their links"
    with scenarios {
  play_from([("data/state.1", with_waiting_mail)], () => {
    (since, region) = (checkpoint(), saved_region())
    wait(1h)
    expect since.outgoing_calls("MAIL").size == 2
    mails = since.outgoing_calls("MAIL nina@example.com").sorted_by(it => it.header("subject"))
    expect mails.map(it => it.header("subject")) == [
      "North is over its allowance for 2027",
      "The outing to Salt Canyon on April 5 has other days for you",
    ]
    expect mails[0].contains("so it's 1 day over.")
    expect mails[0].contains("https://app.example/districts/{region.north}?year=2027")
    expect mails[1].contains("https://app.example/outings/{region.canyon}")
  })
}

// Every scene numbers its calls alike, so this waits until the journal's have been forgotten.
fn play_from_before_inviters(scene: fn()) {
  play_from([("data/state.1", before_inviters)], () => {
    move_clock(48h)
    scene()
  })
}

test "an invitation from before senders were saved outlasts its sender, unless it's sent again"
    with scenarios {
  play_from_before_inviters(() => {
    (manager, is_sent_again) = (signed_in("manager"), each(false, true))
    code = if is_sent_again { send_invitation(signed_in("ann"), "bo", :manager) } else { bos_code }
    withdrawn = manager.send(Server.people.set_disabled(id_of(manager, "ann"), true))
    expect withdrawn.is_empty() != is_sent_again and accepts(code) != is_sent_again
  })
}

test "two saved districts whose names read the same go on working, and either can be renamed"
    with scenarios {
  play_from_before_inviters(() => {
    region = saved_region()
    region.book(region.nina, region.north, [7, 8])
    region.book(region.carl, region.coast, [13, 14])
    (id, name) = each((copy region.north, "North Fork"), (copy region.coast, "North  Fork"))
    _ = region.manager.send(Server.districts.rename(id, Edit.of(name, name)))
    _ = region.manager.send(Server.districts.rename(id, Edit.of(name, "South Fork")))
    expect region.days_left() == ["16", "6", "5"]
    expect region.outing().bookings
      == [booking(region.north, [7, 8]), booking(region.coast, [13, 14])]
    expect region.manager.send(Server.districts.rename(id, Edit.of("South Fork", name))) fails e
      and e.message.contains("already a district")
  })
}
