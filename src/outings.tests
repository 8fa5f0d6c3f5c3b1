// What the screens show of the outings. region.tests describes the season that these start from.
import test_tabs { BrowserTab, css }
import server/scenarios
import ./account { joined }
import ./main { play }
import ./region { set_up_season }

// ## The calendar

test "the calendar shows what the truck does on each day" with scenarios, test_tabs {
  play(() => {
    tab = set_up_season().carl.open_tab("/")
    expect tab.texts(css("h1")) == ["March 2027"]
      and tab.texts(css("[aria-current=date] .day-number")) == ["1"]
    expect tab.texts(css(".band")) == ["Eel River", "Pine Gap", "Pine Gap"]
    expect tab.texts(css(".day-chip")).join(" ")
      == "Travel North North North Coast Spare Travel "
        + "Travel North North Free Free Free Free Hills Free Free Travel Travel"
    expect tab.is_visible("Mar 22, Pine Gap: Hills")
  })
}

test "an outing that runs into the next month shows in both" with scenarios, test_tabs {
  play(() => {
    tab = set_up_season().carl.open_tab("/?month=2027-04")
    expect tab.texts(css(".band")) == ["Salt Canyon", "Salt Canyon", "Lava Beds"]
    tab.click("Next month")
    expect tab.texts(css(".day-chip")).join(" ") == "Free Free Free Free Free Travel Travel"

    // May 1 is a Saturday, and May 31 a Monday.
    expect tab.count(css(".day.outside")) == 5 + 6
    expect tab.texts(css(".weekend .day-number"))[..3] == ["1", "2", "8"]
    tab.click("Today")
    expect tab.texts(css("h1")) == ["March 2027"]
  })
}

test "the calendar works with no outings, and at the ends of time" with scenarios, test_tabs {
  play(() => {
    tab = joined("ann").open_tab("/")
    for address in ["/", "/?month=0000-01", "/?month=9999-12"] {
      tab.visit(address)
      expect tab.count(css(".day-number")) == 31 and tab.count(css(".band")) == 0
    }
  })
}
