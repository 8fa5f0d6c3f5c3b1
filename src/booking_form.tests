// What the booking form says is held, and what is only ticked. North has April 7 to 9 at Salt
// Canyon, and Coast has April 13.
import test_tabs { BrowserTab, css }
import server/scenarios { TestClient }
import ./main { play }
import ./region { Region, rows_of, set_up_shared_outing }

pub fn open_canyon(region: Region, client: TestClient) -> BrowserTab {
  client.open_tab("/outings/{region.canyon}")
}

// Gives what these days of April read.
pub fn squares(tab: BrowserTab, days: [Int]) -> List<Text> {
  all = tab.texts(css(".day-chip"))
  days.map(day => copy all[day - 5])
}

pub fn ticked_days(tab: BrowserTab) -> List<Int> {
  tab.texts(css(".day:has(:checked) .day-number")).filter_map(it => it[4..].to_int())
}

// Gives what the card says of ticks that aren't saved.
pub fn unsaved(tab: BrowserTab) -> List<Text> { tab.texts(css(".desk .unsaved p")) }

pub fn charge(tab: BrowserTab) -> Text { tab.texts(css(".desk .total > *")).join(" ") }

test "a ticked day isn't shown as held until it's reserved, even after a reload"
    with scenarios, test_tabs {
  play(() => {
    region = set_up_shared_outing()
    tab = open_canyon(region, region.hana)
    tab.resize(each(1280, 390), 800)
    tab.click("Apr 11")
    if each(false, true) { tab.reload() }
    expect squares(tab, [10, 11]) == ["Free", "Not yet reserved"]
    expect unsaved(tab) == ["Your ticks aren't saved.", "They would reserve Apr 11."]
    expect charge(tab) == "Would be charged 2 days"

    tab.click("Reserve")
    expect squares(tab, [10, 11]) == ["Free", "Hills"]
    expect unsaved(tab) == [] and charge(tab) == "Charged 2 days"
  })
}

test "an unticked day is shown as held until it's given up" with scenarios, test_tabs {
  play(() => {
    region = set_up_shared_outing()
    tab = open_canyon(region, region.nina)
    tab.click("Apr 9")
    expect squares(tab, [8, 9, 10]) == ["North", "North Giving up", "Free"]
    expect unsaved(tab) == ["Your ticks aren't saved.", "They would give up Apr 9."]
    expect charge(tab) == "Would be charged 4½ days"
    expect rows_of(tab)[0] == "North | 3 | 3.00 | 3 | 6 | 1"

    tab.click("Apr 9")
    expect squares(tab, [8, 9, 10]) == ["North", "North", "Free"]
    expect unsaved(tab) == [] and charge(tab) == "Charged 6 days"
  })
}

test "the marks on the days can be read whole at any width" with scenarios, test_tabs {
  play(() => {
    region = set_up_shared_outing()
    tab = open_canyon(region, region.nina)
    for day in ["Apr 9", "Apr 10"] { tab.click(day) }
    for width in [390, 640, 960, 1280] {
      tab.resize(width, 800)
      expect tab.texts(css(".choice em")) == ["Giving up", "Not yet reserved"]
      expect not tab.overflows_horizontally(css(".choice, .choice em, html"))
    }
  })
}
