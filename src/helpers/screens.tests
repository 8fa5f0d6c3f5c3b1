// Reading and filling in the screens, and downloading the spreadsheet.
import test_tabs { BrowserTab, css }
import server/scenarios { TestClient }
import ./region { Region }

pub fn sign_in_by_form(tab: BrowserTab, name: Str, password: Str) {
  tab.type("Email", "{name}@example.com")
  tab.type("Password", password)
  tab.click("Sign in")
}

// Gives each row of the screen's table, leaving out its cells that have buttons or no text.
pub fn rows_of(tab: BrowserTab) -> List<Text> {
  List.filled_by(tab.count(css("tbody tr")), i => {
    tab.texts(css("tbody tr:nth-of-type({i + 1}) td:not(:has(button))"))
      .filter(cell => not cell.is_empty())
      .join(" | ")
  })
}

// Gives the rows under the headings.
pub fn download(client: TestClient, year: Int = 2027) -> List<Text> {
  lines = client.get("/charges/{year}").body.lines()
  expect lines[0]
    == "Area,Leaves,Returns,Status,District,Work,Travel share,Charged,Saved,Lost,Allowance,Left"
  lines[1..].map(line => Text(line))
}

// Gives the outing's rows of the spreadsheet: the district, Work, Travel share, Charged, Saved,
// Lost, Allowance and Left.
pub fn sheet_of(region: Region) -> List<Text> {
  rows = region.manager.get("/charges/2027").body.lines()
  rows.filter_map(row => Text(try row.strip_prefix("Salt Canyon,2027-04-05,2027-04-18,Fixed,")))
}

// ## The booking form at Salt Canyon

// Gives what these days of April read.
pub fn squares(tab: BrowserTab, days: [Int]) -> List<Text> {
  all = tab.texts(css(".day-chip"))
  days.map(day => copy all[day - 5])
}

pub fn ticked_days(tab: BrowserTab) -> List<Int> {
  tab.texts(css(".day:has(:checked) .day-number")).filter_map(it => it[4..].to_int())
}

// Gives what the card says of ticks that aren't saved.
pub fn unsaved(tab: BrowserTab) -> List<Text> { tab.texts(css(".desk .unsaved p")) }

pub fn charge(tab: BrowserTab) -> Text { tab.texts(css(".desk .total > *")).join(" ") }
