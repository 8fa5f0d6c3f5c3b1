// What the screens show of the outings. Most of these start from `set_up_season`.
import test_tabs { css }
import server/scenarios { becomes_true }
import ../share/samples { april, date, lost, made_up, moved, put_back }
import ./helpers/accounts { lone_engineer, signed_in }
import ./helpers/region {
  set_up_closed_outing, set_up_lost_day, set_up_region, set_up_season, set_up_shared_outing,
  skip_to,
}
import ./helpers/screens { rows_of }
import ./main { play }

// ## The calendar

test "the calendar shows what the truck does on each day" with scenarios, test_tabs {
  play(() => {
    tab = set_up_season().carl.open_tab("/")
    expect tab.texts(css("h1")) == ["March 2027"]
      and tab.texts(css("[aria-current=date] .day-number")) == ["1"]
    expect tab.texts(css(".band")) == ["Eel River", "Pine Gap", "Pine Gap"]
    expect tab.texts(css(".day-chip")).join(" ")
      == "Travel North North North Coast Spare Travel "
        + "Travel North North Free Free Free Free Hills Free Free Travel Travel"
    expect tab.is_visible("Mar 22, Pine Gap: Hills")
    expect tab.attribute(css(".band.closed"), "style") is some(width) and width.contains("7")
  })
}

test "an outing that runs into the next month shows in both" with scenarios, test_tabs {
  play(() => {
    tab = set_up_season().carl.open_tab("/?month=2027-04")
    expect tab.texts(css(".band")) == ["Salt Canyon", "Salt Canyon", "Lava Beds"]

    // Lava Beds' band covers April 27 to 30.
    expect tab.attribute(css(".band", text: "Lava Beds"), "style") is some(width)
      and width.contains("4")
    tab.click("Next month")
    expect tab.texts(css(".day-chip")).join(" ") == "Free Free Free Free Free Travel Travel"

    // May 1 is a Saturday, and May 31 a Monday.
    expect tab.count(css(".day.outside")) == 5 + 6
    expect tab.texts(css(".weekend .day-number"))[..3] == ["1", "2", "8"]
    tab.click("Today")
    expect tab.texts(css("h1")) == ["March 2027"]
  })
}

test "the calendar works with no outings, and at the ends of time" with scenarios, test_tabs {
  play(() => {
    tab = lone_engineer("ann").open_tab("/")
    for address in ["/", "/?month=0000-01", "/?month=9999-12"] {
      tab.visit(address)
      expect tab.count(css(".day-number")) == 31 and tab.count(css(".band")) == 0
    }
  })
}

test "an engineer compares what each open outing would save" with scenarios, test_tabs {
  play(() => {
    tab = set_up_season().hana.open_tab("/")
    expect tab.texts(css(".balance p")) == ["3 left of 5 days"]
    expect tab.texts(css(".reservations p")) == ["Mar 22, costing 2 days for now"]
    expect tab.texts(css(".offers h3")) == ["Salt Canyon", "Lava Beds"]
    expect tab.texts(css(".offers p"))
      == ["Saves 3 days. Costs 3, or 6 alone.", "Costs 7 days, the same as going alone."]
    tab.type("Working days that you need", "1")
    expect tab.texts(css(".offers p"))[0] == "Saves 3½ days. Costs 1½, or 5 alone."
    tab.type("Working days that you need", "3")
    expect tab.texts(css(".offers p"))[0] == "It doesn't have 3 free days."
  })
}

test "an offer says when the district can't afford it, by the outing's own year"
    with scenarios, test_tabs {
  play(() => {
    region = set_up_region()
    _ = region.post("Pine Gap", date("2028-01-10"), date("2028-01-20"))
    region.allow(region.hills, 1, year: 2028)
    tab = region.hana.open_tab("/")
    expect tab.texts(css(".offers .danger")) == [
      "Hills can't afford it. That's 1 day over its allowance for 2027.",
      "Hills can't afford it. That's 1 day over its allowance for 2028.",
    ]

    // Each then costs just what Hills has left: 5 days at Salt Canyon, and 1 at Pine Gap.
    tab.type("Working days that you need", "1")
    expect tab.count(css(".offers .danger")) == 0
    region.allow(region.hills, 0, year: 2028)
    expect becomes_true(5s, () => {
      tab.texts(css(".offers .danger"))
        == ["Hills can't afford it. That's 1 day over its allowance for 2028."]
    })
  })
}

test "an outing that has left isn't offered, and the manager is reminded to close it"
    with scenarios, test_tabs {
  play(() => {
    _ = set_up_season()
    skip_to(april(5))
    expect signed_in("hana").open_tab("/").texts(css(".offers h3")) == ["Lava Beds"]
    office = signed_in("manager").open_tab("/")
    expect office.texts(css("aside h3")) == ["Pine Gap", "Salt Canyon", "Lava Beds"]
    expect office.texts(css("aside .badge")) == ["Due to close", "Under way"]
    expect office.texts(css("aside p"))[..2]
      == ["3 of 9 working days reserved", "8 of 10 working days reserved"]
  })
}

test "an overrun is shown to the district and the manager, and nobody else"
    with scenarios, test_tabs {
  play(() => {
    region = set_up_region()
    region.book(region.nina, region.north, [14, 15, 16])
    region.book(region.hana, region.hills, [7, 8, 9])
    expect region.hana.open_tab("/").count(css(".alert")) == 0
    region.give_up(region.nina, region.north)
    for client in [copy region.hana, copy region.manager] {
      expect client.open_tab("/")
        .has_text(css(".alert"), "Hills is 2 days over its allowance for 2027.")
    }

    expect region.nina.open_tab("/").count(css(".alert")) == 0
  })
}

// ## The year

test "the year lists every outing, and charts those that weren't canceled"
    with scenarios, test_tabs {
  play(() => {
    tab = set_up_season().carl.open_tab("/outings")
    expect rows_of(tab) == [
      "Eel River | Mar 1 – Mar 7 | Closed | North and Coast | 4 | 2",
      "Fort Ross | Mar 9 – Mar 12 | Canceled | Coast | 1 | 2",
      "Pine Gap | Mar 15 – Mar 26 | Open | North and Hills | 3 | 3",
      "Salt Canyon | Apr 5 – Apr 18 | Open | North and Coast | 8 | 4",
      "Lava Beds | Apr 27 – May 7 | Open | Nobody has joined | 0 | 5",
    ]
    expect tab.count(css(".square")) == 365
    expect [0, 1, 2].map(n => tab.count(css(".square.color-{n}"))) == [10, 4, 1]
    expect (tab.count(css(".square.road")), tab.count(css(".square.unreserved"))) == (14, 15)

    tab.click("Next year")
    expect tab.count(css(".square")) == 366
      and tab.is_visible("No outings have been posted for 2028.")
  })
}

// ## An outing's screen

test "an outing shows each district's share, and how it was worked out" with scenarios, test_tabs {
  play(() => {
    region = set_up_season()
    region.book(region.hana, region.hills, [16])
    tab = region.open_canyon(region.manager)
    expect tab.is_visible("Apr 5 – Apr 18, 2027 · 4 days of travel")

    // Of 8 half days, the exact parts are 4.44, 2.67 and 0.89, so two are left over.
    expect rows_of(tab) == [
      "North | 5 | 2.22 | 2 | 7 | 2",
      "Coast | 3 | 1.33 | ↑ 1½ | 4½ | 2½",
      "Hills | 1 | 0.44 | ↑ ½ | 1½ | 3½",
    ]
    expect [0, 1, 2].map(n => tab.count(css(".travel-bar .color-{n}"))) == [4, 3, 1]
    expect tab.texts(css(".day-chip")).join(" ")
      == "Travel Travel North North North North North Free Coast Coast Coast Hills Travel Travel"
  })
}

test "the mark for a leftover half day is only explained if a share has one"
    with scenarios, test_tabs {
  play(() => {
    region = set_up_shared_outing()
    tab = region.open_canyon(region.manager)
    expect not tab.has_text(css("main"), "↑")
    region.book(region.hana, region.hills, [16])
    expect becomes_true(5s, () => tab.has_text(css(".small-print"), "left over (↑) go to"))
  })
}

test "an outing's screen follows what others do, and says who did it" with scenarios, test_tabs {
  play(() => {
    region = set_up_region()
    tab = region.open_canyon(region.manager)
    expect rows_of(tab).is_empty() and tab.has_text(css("main"), "Nobody has joined.")
    region.book(region.nina, region.north, [7, 8, 10])
    region.book(region.carl, region.coast, [9])
    region.give_up(region.nina, region.north)
    expect becomes_true(5s, () => rows_of(tab) == ["Coast | 1 | 4.00 | 4 | 5 | 0"])
    expect tab.texts(css(".history p")) == [
      "North withdrew",
      "Coast reserved Apr 9",
      "North reserved Apr 7 – Apr 8 and Apr 10",
      "Posted",
    ]
    expect tab.texts(css(".history small")).map(it => Text(it.cut(',').0))
      == ["nina", "carl", "nina", "Fleet manager"]
  })
}

test "the history shows a change to the bridges, and what they were" with scenarios, test_tabs {
  play(() => {
    region = set_up_region()
    tab = region.open_canyon(region.carl)
    tab.click("Apr 7")
    tab.type("Bridges to inspect", "Dry Fork")
    tab.click("Reserve")
    tab.type("Bridges to inspect", "Mill Creek")
    tab.click("Save changes")
    expect tab.texts(css(".history p"))
      == ["Coast reserved Apr 7 for Mill Creek", "Coast reserved Apr 7 for Dry Fork", "Posted"]
  })
}

test "a lost day shows as lost with its district, and the outing's screen says why"
    with scenarios, test_tabs {
  play(() => {
    region = set_up_lost_day()
    tab = region.hana.open_tab("/")
    days = ["North", "Lost North", "North", "Spare", "Spare", "Spare", "Coast"].map(it => Text(it))
    expect tab.texts(css(".day-chip"))[2..9] == days
    tab.click("Apr 8, Salt Canyon: Lost by North")
    expect tab.texts(css(".day-chip"))[2..9] == days
    expect tab.texts(css(".lost-days p, .lost-days small")) == ["North, Apr 8", "High wind"]
    tab.click("Outings")
    expect tab.count(css(".square.lost")) == 1 and tab.count(css(".square.color-0")) == 2
    expect rows_of(tab) == ["Salt Canyon | Apr 5 – Apr 18 | Closed | North and Coast | 3 | 4"]
  })
}

test "the table explains the shares by the days at closing, whatever has been lost"
    with scenarios, test_tabs {
  play(() => {
    region = set_up_closed_outing().on(april(13))
    region.amend(region.manager, region.coast, lost(13))
    tab = region.open_canyon(region.carl)
    expect tab.texts(css("th"))[1..4] == ["Work", "Days at closing", "Exact part"]
    expect rows_of(tab) == ["North | 3 | 3 | 3.00 | 3 | 6 | 1", "Coast | 0 | 1 | 1.00 | 1 | 1 | 3"]
    expect tab.has_text(css(".small-print"), "in proportion to its days at closing")
    expect not tab.has_text(css("main"), "↑")

    region.amend(region.manager, region.coast, put_back(13))
    expect becomes_true(5s, () => {
      rows_of(tab) == ["North | 3 | 3.00 | 3 | 6 | 1", "Coast | 1 | 1.00 | 1 | 2 | 3"]
    })

    expect not tab.is_visible("Lost days")
  })
}

test "the history gives the days and any reason of each amendment" with scenarios, test_tabs {
  play(() => {
    region = set_up_lost_day()
    region.amend(region.manager, region.north, put_back(8))
    region.amend(region.manager, region.north, lost(7, "Flooded road"))
    region.amend(region.nina, region.north, made_up(12))
    region.amend(region.manager, region.coast, moved(13, 14))
    expect region.open_canyon(region.hana).texts(css(".history p"))[..5] == [
      "Moved Coast from Apr 13 to Apr 14",
      "North took Apr 12 to make up a day",
      "North lost Apr 7: Flooded road",
      "Put back Apr 8 for North",
      "North lost Apr 8: High wind",
    ]
  })
}

test "a long history is shown a page at a time" with scenarios, test_tabs {
  play(() => {
    region = set_up_region()
    for turn in 0..100 { region.book(region.carl, region.coast, [7 + turn % 3]) }
    tab = region.open_canyon(region.manager)
    expect tab.count(css(".history p")) == 50
    expect tab.texts(css(".history p"))[0] == "Coast reserved Apr 7"
    tab.click("Earlier changes")
    expect tab.texts(css(".history p"))[0] == "Coast reserved Apr 8"
    tab.click("Earlier changes")
    expect tab.texts(css(".history p")) == ["Posted"] and not tab.is_visible("Earlier changes")
    tab.click("Latest changes")
    expect tab.texts(css(".history p"))[0] == "Coast reserved Apr 7"
      and not tab.is_visible("Latest changes")
  })
}

test "an address with no outing says so" with scenarios, test_tabs {
  play(() => {
    expect lone_engineer("ann").open_tab("/outings/nothing").is_visible("There's no such outing.")
  })
}
