// Reading and filling in the screens, and downloading the spreadsheet.
import test_tabs { BrowserTab, css }
import server/scenarios { TestClient }

pub fn sign_in_by_form(tab: BrowserTab, name: Str, password: Str) {
  tab.type("Email", "{name}@example.com")
  tab.type("Password", password)
  tab.click("Sign in")
}

// Gives each row of the screen's table, leaving out its cells that have buttons or no text.
pub fn rows_of(tab: BrowserTab) -> List<Text> {
  List.filled_by(tab.count(css("tbody tr")), i => {
    tab.texts(css("tbody tr:nth-of-type({i + 1}) td:not(:has(button))"))
      .filter(cell => not cell.is_empty())
      .join(" | ")
  })
}

// The cells that begin a row for Salt Canyon, and the row that Hills has while it's in no outing.
pub const salt_canyon = "Salt Canyon,2027-04-05,2027-04-18"
pub const idle_hills = ",,,,Hills,0.0,0.0,0.0,0.0,0.0,5.0,5.0"

// Gives the spreadsheet's rows under the headings.
pub fn download(client: TestClient, year: Int = 2027) -> List<Text> {
  lines = client.get("/charges/{year}").body.lines()
  expect lines[0]
    == "Area,Leaves,Returns,Status,District,Work,Travel share,Charged,Saved,Lost,Allowance,Left"
  lines[1..].map(line => Text(line))
}

// ## The booking form at Salt Canyon

// Gives what these days of April read.
pub fn squares(tab: BrowserTab, days: [Int]) -> List<Text> {
  all = tab.texts(css(".day-chip"))
  days.map(day => copy all[day - 5])
}

pub fn ticked_days(tab: BrowserTab) -> List<Int> {
  tab.texts(css(".day:has(:checked) .day-number")).filter_map(it => it[4..].to_int())
}

// Gives what the card says of ticks that aren't saved.
pub fn unsaved(tab: BrowserTab) -> List<Text> { tab.texts(css(".desk .unsaved p")) }

pub fn charge(tab: BrowserTab) -> Text { tab.texts(css(".desk .total > *")).join(" ") }
