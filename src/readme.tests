// Follows "Try it" in README.md, step by step.
import test_tabs { css, open_tab }
import server/scenarios
import ../share/samples { date }
import ./helpers/region { skip_to }
import ./helpers/screens { rows_of, sign_in_by_form }
import ./main { play }

test "the README's example gives the figures that it shows, on any date" with scenarios, test_tabs {
  play(() => {
    today = date(each("2027-03-02", "2027-04-10", "2027-12-31", "2028-01-01"))
    skip_to(today)
    (tab, next_year) = (open_tab("/"), today.year + 1)
    sign_in_by_form(tab, "manager", "a-password")

    tab.click("Districts")
    for name in ["North", "Coast"] {
      tab.click("Add a district")
      tab.type("Name", name)
      tab.click("Add")
    }

    tab.click("Next year")
    for (name, days) in [("North", "20"), ("Coast", "10")] {
      tab.click("Set the allowance of {name}")
      tab.type("Days in {next_year}", days)
      tab.click("Save")
    }

    tab.click("Calendar")
    tab.click("Post an outing")
    tab.type("Area", "Salt Canyon")
    tab.type("Leaves", "{next_year}-04-05")
    tab.type("Returns", "{next_year}-04-18")
    tab.type("Days to get there", "2")
    tab.type("Days to get back", "2")
    tab.click("Post")

    tab.click("Act for North")
    for day in ["Apr 7", "Apr 8", "Apr 9"] { tab.click(day) }
    tab.click("Reserve")
    tab.click("Done")
    expect rows_of(tab) == ["North | 3 | 4.00 | 4 | 7 | 0"]

    tab.click("Act for Coast")
    tab.click("Apr 13")
    expect tab.is_visible("Sharing saves 3 days")
    tab.click("Reserve")

    tab.click("Close outing")
    tab.click("Close it")
    expect tab.is_visible("Closed")
    expect tab.texts(css("th"))
      == ["District", "Work", "Exact part", "Travel share", "Charged", "Saved"]
    expect rows_of(tab) == ["North | 3 | 3.00 | 3 | 6 | 1", "Coast | 1 | 1.00 | 1 | 2 | 3"]

    tab.click("Districts")
    tab.click("Next year")
    expect rows_of(tab) == ["Coast | 10 | 2 | 0 | 8 | 3", "North | 20 | 6 | 0 | 14 | 1"]
    expect tab.texts(css(".stats dd")) == ["30", "8", "0", "4"]
  })
}
