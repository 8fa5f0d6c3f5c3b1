// A year's charges as a spreadsheet. Everyone who is signed in can see these figures on each
// outing, but an engineer's sheet only gives their own district's allowance and what's left of it.
import csv
import time { Year }
import server/backend { Request, User }
import server/http
import server/sheets
import server/verbs { Verbs }
import ../share/half_days { HalfDays }
import ../share/ledger { Balance }
import ../share/outing { Charge, Outing }
import ./allowances { Standing }
import ./outings
import ./state { State, database }

pub fn add_route(edit router: backend.Router) {
  router.read("GET /charges/:year", (user: User, request: Request, year: Year) => {
    database.read(request, db => {
      sheet = sheet_for(db, user, year).into_bytes()
      http.user_file_download(sheets.content_type, "charges-{year}.csv", sheet)
    })
  })
}

// `outing` has the cells from Area to Status. `balance` is none if the reader may not see it.
data Row {
  district_id: Text,
  balance: Balance?,
  outing: List<Text> = ["", "", "", ""],
  charge: Charge = Charge { work: 0, travel: 0, saved: 0 },
  lost: HalfDays = 0,
}

fn rows_for(db: State, user: User, year: Year) -> List<Row> {
  standings = allowances.standings_for(db, user, year) catch _ {
    panic("it only asks for districts that exist, and that the user may see")
  }

  var rows = outings.listed_in(db, year).flat_map(it => rows_in(it.outing, standings))
  for standing in standings {
    if standing.allowance > 0 and not rows.any(row => row.district_id == standing.district.id) {
      rows.push(Row { district_id: standing.district.id, balance: standing.balance })
    }
  }

  rows
}

fn rows_in(outing: Outing, standings: [Standing]) -> List<Row> {
  plan = outing.plan
  status = if outing.status is :open { "Reserved" } else { "Fixed" }
  outing.bookings.filter_map(booking => Row {
    district_id: booking.district_id,
    balance: standings.first_where(it => it.district.id == booking.district_id)?.balance,
    outing: [plan.area, "{plan.leaves}", "{plan.returns}", status],
    charge: try outing.charge_to(booking.district_id),
    lost: half_days.of_days(booking.losses.size),
  })
}

const headings: List<Text> = [
  "Area", "Leaves", "Returns", "Status", "District", "Work", "Travel share", "Charged", "Saved",
  "Lost", "Allowance",
]

fn sheet_for(db: State, user: User, year: Year) -> Text {
  var sheet = "\u{feff}"  // Without this mark, Excel garbles letters that aren't ASCII.
  sheet.add(line_of(headings, "Left"))
  for row in rows_for(db, user, year) {
    district = db.districts.get(row.district_id) else panic("no district is removed")
    var cells = row.outing + [Text(district.name)]
    charge = row.charge
    for figure in [charge.work, charge.travel, charge.total(), charge.saved, row.lost] {
      cells.push(cell_of(figure))
    }

    cells.push(row.balance.map(it => cell_of(it.allowance)) else "")
    sheet.add(line_of(cells, row.balance.map(it => cell_of(it.left())) else ""))
  }

  sheet
}

fn cell_of(figure: HalfDays) -> Text { figure.in_days().to_fixed(1) }

// The writer keeps a name from running as a formula, but it also puts a negative number in quotes,
// and that can open as text. Nobody types what's under Left, so it's safe to add as it is.
fn line_of(cells: [Text], left: Str) -> Text {
  var writer = csv.Writer.for_people(',', [:words, :general, :general, :words, :words])
  writer.write_row(cells)
  written = writer.take_text()
  start = written.strip_suffix("\r\n") else panic("a row ends in CR LF")
  "{start},{left}\r\n"
}
