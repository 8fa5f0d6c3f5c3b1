// The release before lost days wrote this journal in a scene. It ran `set_up_shared_outing`, closed
// the outing while mail was down, and was killed.
import server/scenarios { checkpoint, kill, start, wait }
import ../share/outing { Outing, april, booking, canyon_plan }
import ./account { signed_in }
import ./amendments { lost, make_up_and_lose_again, sheet_of }
import ./districts
import ./main { play_from }
import ./notices { whole_mail_to }
import ./outings
import ./region { Region }

const journal: [u8] = embed "../test/before_lost_days.journal"

fn saved_region() -> Region {
  manager = signed_in("manager")
  ids = manager.send(Server.districts.list()).map(it => copy it.id)
  Region {
    nina: signed_in("nina"),
    carl: signed_in("carl"),
    hana: signed_in("hana"),
    north: ids[0],
    coast: ids[1],
    hills: ids[2],
    canyon: manager.send(Server.outings.in_year(2027))[0].id,
    manager,
  }
}

test "an outing that the last release closed is the same, and can lose and make up days"
    with scenarios {
  play_from([("data/state.1", journal)], () => {
    (since, saved) = (checkpoint(), saved_region())
    (north, coast) = (booking(saved.north, [7, 8, 9]), booking(saved.coast, [13]))
    expect saved.outing()
      == Outing { plan: canyon_plan(), bookings: [copy north, copy coast], status: :closed([6, 2]) }
    expect saved.days_left() == ["14", "8", "5"]
    expect saved.hana.send(Server.outings.history(saved.canyon)).map(it => copy it.event)
      == [:closed, :booked(coast), :booked(north), :posted]

    // Mail that was waiting keeps the words that it was written in.
    wait(10m)
    expect whole_mail_to("carl", since).map(mail => copy mail[1])
      == ["Your district's charge is fixed at 2 days, with travel."]

    region = saved.on(april(8))
    region.amend(region.manager, region.north, lost(8))
    wait(10s)
    kill()
    start([])
    expect sheet_of(region)
      == ["North,2.0,3.0,5.0,1.0,1.0,20.0,15.0", "Coast,1.0,1.0,2.0,3.0,0.0,10.0,8.0"]
    make_up_and_lose_again(region)
  })
}
