import random
import test_tabs { css }
import unicode
import server/scenarios
import ./helpers/accounts { lone_engineer, signed_in }
import ./main { play }

test "a manager adds districts, but not two with the same name" with scenarios, test_tabs {
  play(() => {
    tab = signed_in("manager").open_tab("/districts")
    for name in ["North", "Coast", " north"] {
      tab.click("Add a district")
      tab.type("Name", name)
      tab.click("Add")
    }

    expect tab.is_visible("There's already a district called North.")
    expect tab.texts(css("tbody .district")) == ["Coast", "North"]
  })
}

test "a district can be renamed, but not to another's name or by an engineer" with scenarios {
  play(() => {
    (manager, ann) = (signed_in("manager"), lone_engineer("north"))
    north = copy manager.send(Server.districts.list())[0].id
    _ = manager.send(Server.districts.add("Coast"))
    _ = manager.send(Server.districts.rename(north, Edit.of("north", "North")))
    to_coast = Server.districts.rename(north, Edit.of("North", "COAST"))
    expect manager.send(to_coast) fails e and e.message.contains("already a district called Coast")
    expect ann.send(to_coast) fails e and e.kind is :forbidden
    expect ann.send(Server.districts.list()).map(it => Text(it.name)) == ["North", "Coast"]
  })
}

test "a name that reads the same as another district's is taken" with scenarios {
  play(() => {
    manager = signed_in("manager")
    fork = manager.send(Server.districts.add("North Fork"))
    coast = manager.send(Server.districts.add("Coast"))
    taken = "There's already a district called North Fork."
    for name in ["north  fork", "North\tFork", "North\u{a0}Fork", "North \u{200b}Fork"] {
      expect manager.send(Server.districts.add(name)) fails e and e.message == taken
      expect manager.send(Server.districts.rename(coast, Edit.of("Coast", name))) fails e
        and e.message == taken
    }

    _ = manager.send(Server.districts.add("NorthFork"))
    _ = manager.send(Server.districts.rename(fork, Edit.of("North Fork", "NORTH FORK")))
    expect manager.send(Server.districts.list()).map(it => Text(it.name))
      == ["NORTH FORK", "Coast", "NorthFork"]
  })
}

// No two of these read the same.
const readings: List<Text> = [
  "north fork", "northfork", "north f ork", "north-fork", "río seco", "rio seco",
]

const spaces: List<Text> = [" ", "\t", "\u{a0}", "\u{2007}", "\u{202f}"]
const zero_widths: List<Text> = ["\u{200b}", "\u{2060}", "\u{feff}"]

// Gives one of the many ways to type a name that reads like this.
fn some_spelling(edit rng: random.Rng, reading: Str) -> DistrictName {
  var name = ""
  for char in " {reading} ".chars {
    if char == ' ' {
      for _ in 0..=rng.below(2) { name.add(spaces[rng.below(spaces.size)]) }
    } else {
      name.push_char(if rng.below(2) == 0 { char } else { unicode.upper_char(char) })
    }

    if rng.below(8) == 0 { name.add(zero_widths[rng.below(zero_widths.size)]) }
  }

  name
}

test "however a name is typed, it's refused just if another district's reads the same" (seed: u32)
    with scenarios {
  play(() => {
    manager = signed_in("manager")
    var rng = random.new(seed), taken = List<Text>()
    for _ in 0..20 {
      (reading, place) = (copy readings[rng.below(readings.size)], rng.below(taken.size + 1))
      name = some_spelling(edit rng, reading)
      reply = match manager.send(Server.districts.list()).get(place) {
        some(it) => manager.post_call(Server.districts.rename(it.id, Edit.of(it.name, name)))
        none => manager.post_call(Server.districts.add(name))
      }

      if taken.find(reading) is some(holder) and holder != place {
        expect reply.contains("There's already a district called")
      } else {
        expect reply.status() == 200
        if place < taken.size { taken[place] = reading } else { taken.push(reading) }
      }
    }
  })
}
