// A year's charges as a spreadsheet. Everyone who is signed in can see these figures on each
// outing, but an engineer's sheet only gives their own district's allowance and what's left of it.
import csv
import time { Year }
import server/backend { Request, User }
import server/http
import server/sheets
import server/verbs { Verbs }
import ../share/half_days { HalfDays }
import ../share/ledger { Balance }
import ../share/outing { Charge, Outing }
import ./allowances { Standing }
import ./exact
import ./outings { Listed }
import ./state { District, State, database }

pub fn add_route(edit router: backend.Router) {
  router.read("GET /charges/:year", (user: User, request: Request, year: Year) => {
    database.read(request, db => {
      sheet = sheet_for(db, user, year).into_bytes()
      http.user_file_download(sheets.content_type, "charges-{year}.csv", sheet)
    })
  })
}

pub fn sheet_for(db: State, user: User, year: Year) -> Text {
  text_of(rows_for(db, user, year), db.districts.all().to_list())
}

// ## The rows

// `outing` has the cells from Area to Status. `balance` is none if the reader may not see it.
data Row {
  district_id: Text,
  balance: Balance?,
  outing: List<Text> = ["", "", "", ""],
  charge: Charge = Charge { work: 0, travel: 0, saved: 0 },
  lost: HalfDays = 0,
}

fn rows_for(db: State, user: User, year: Year) -> List<Row> {
  // `standing_of` claims the same of the balance on a district's own screen.
  claim every row in result {
    if row.balance is some(balance) { allowances.is_exact(balance, db, row.district_id, year) }
  }

  claim every row in result {
    (row.balance is not none) == allowances.may_ask(db, user, row.district_id)
  }

  // No charge is left out or counted twice, whoever is reading.
  claim every id: Text { charged_in(result, id) == exact.charged(db, id, year) }

  // No district with an allowance is forgotten.
  claim every id: Text {
    if allowances.may_ask(db, user, id) and exact.allowed(db, id, year) > 0 {
      result.any(row => row.district_id == id)
    }
  }

  standings = allowances.standings_for(db, user, year) catch _ {
    panic("it only asks for districts that exist, and that the user may see")
  }

  listed = outings.listed_in(db, year)
  prove every id: Text {
    listed.sum(it => it.outing.exact_cost(id)) == exact.charged(db, id, year)
  } by {
    exact.year_has_all_charges(db, id, year)
  }

  rows_of(listed, standings)
}

// This isn't given the saved data, so it can't show an allowance that the reader wasn't sent.
fn rows_of(listed: [Listed], standings: [Standing]) -> List<Row> {
  claim every row in result { row.balance == balance_in(standings, row.district_id) }
  claim every id: Text {
    charged_in(result, id) == listed.sum(it => it.outing.exact_cost(id))
  }

  claim every standing in standings {
    standing.allowance == 0 or result.any(row => row.district_id == standing.district.id)
  }

  var rows = List<Row>()
  for i, one in listed {
    invariant every id: Text {
      charged_in(rows, id) == listed[..i].sum(it => it.outing.exact_cost(id))
    }

    rows.append(rows_in(one.outing, standings))
  }

  for standing in standings {
    district_id = standing.district.id
    if standing.allowance > 0 and not rows.any(row => row.district_id == district_id) {
      rows.push(Row { district_id, balance: balance_in(standings, district_id) })
    }
  }

  rows
}

spec fn charged_in(rows: [Row], district_id: Str) -> Int {
  rows.sum(row => if row.district_id == district_id {
    Int(row.charge.work) + Int(row.charge.travel)
  } else {
    0
  })
}

fn rows_in(outing: Outing, standings: [Standing]) -> List<Row> {
  claim every row in result { row.balance == balance_in(standings, row.district_id) }
  claim every id: Text { charged_in(result, id) == outing.exact_cost(id) }

  plan = outing.plan
  status = if outing.status is :open { "Reserved" } else { "Fixed" }
  var rows = List<Row>()
  for i, booking in outing.bookings {
    invariant every row in rows { row.balance == balance_in(standings, row.district_id) }
    invariant every id: Text {
      charged_in(rows, id)
        == if outing.bookings[..i].any(it => it.district_id == id) {
          outing.exact_cost(id)
        } else {
          0
        }
    }

    charge = outing.charge_to(booking.district_id) else continue
    rows.push(Row {
      district_id: booking.district_id,
      balance: balance_in(standings, booking.district_id),
      outing: [plan.area, "{plan.leaves}", "{plan.returns}", status],
      charge,
      lost: half_days.of_days(booking.losses.size),
    })
  }

  rows
}

fn balance_in(standings: [Standing], district_id: Str) -> Balance? {
  standings.first_where(it => it.district.id == district_id)?.balance
}

// ## The text

const headings: List<Text> = [
  "Area", "Leaves", "Returns", "Status", "District", "Work", "Travel share", "Charged", "Saved",
  "Lost", "Allowance",
]

fn text_of(rows: [Row], districts: [(Text, District)]) -> Text {
  var sheet = "\u{feff}"  // Without this mark, Excel garbles letters that aren't ASCII.
  sheet.add(line_of(headings, "Left"))
  for row in rows {
    (_, district) =
      districts.first_where(it => it.0 == row.district_id) else panic("no district is removed")
    var cells = row.outing + [Text(district.name)]
    charge = row.charge
    for figure in [charge.work, charge.travel, charge.total(), charge.saved, row.lost] {
      cells.push(cell_of(figure))
    }

    cells.push(row.balance.map(it => cell_of(it.allowance)) else "")
    sheet.add(line_of(cells, row.balance.map(it => cell_of(it.left())) else ""))
  }

  sheet
}

fn cell_of(figure: HalfDays) -> Text { figure.in_days().to_fixed(1) }

// The writer keeps a name from running as a formula, but it also puts a negative number in quotes,
// and that can open as text. Nobody types what's under Left, so it's safe to add as it is.
fn line_of(cells: [Text], left: Str) -> Text {
  var writer = csv.Writer.for_people(',', [:words, :general, :general, :words, :words])
  writer.write_row(cells)
  written = writer.take_text()
  start = written.strip_suffix("\r\n") else panic("a row ends in CR LF")
  "{start},{left}\r\n"
}
