// A year's charges as a spreadsheet. Everyone who is signed in can see these figures on each
// outing, but an engineer's sheet only gives their own district's allowance and what's left of it.
import csv
import time { Date, Year }
import server/backend { Request, User }
import server/http
import server/sheets
import server/verbs { Verbs }
import ../share/half_days { HalfDays }
import ../share/ledger { Balance }
import ../share/outing { Charge, Outing }
import ./allowances { Standing }
import ./exact
import ./outings { Listed }
import ./state { District, State, database }

pub fn add_route(edit router: backend.Router) {
  router.read("GET /charges/:year", (user: User, request: Request, year: Year) => {
    database.read(request, db => {
      sheet = sheet_for(db, user, year).into_bytes()
      http.user_file_download(sheets.content_type, "charges-{year}.csv", sheet)
    })
  })
}

pub fn sheet_for(db: State, user: User, year: Year) -> Text {
  text_of(rows_for(db, user, year), db.districts.all().to_list())
}

// ## The rows

data OutingCells { area: Text, leaves: Date, returns: Date, status: Text }

// `balance` is none if the reader may not see it, and `outing` if the district is in none.
data Row {
  district_id: Text,
  balance: Balance?,
  outing: OutingCells? = none,
  charge: Charge = Charge { work: 0, travel: 0, saved: 0 },
  lost: HalfDays = 0,
}

fn rows_for(db: State, user: User, year: Year) -> List<Row> {
  // `standing_of` claims the same of the balance on a district's own screen.
  claim every row in result {
    if row.balance is some(balance) { allowances.is_exact(balance, db, row.district_id, year) }
  }

  claim every row in result {
    (row.balance is not none) == allowances.may_ask(db, user, row.district_id)
  }

  // No charge is left out or counted twice, whoever is reading.
  claim every id: Text { charged_in(result, id) == exact.charged(db, id, year) }

  // No district with an allowance is forgotten.
  claim every id: Text {
    if allowances.may_ask(db, user, id) and exact.allowed(db, id, year) > 0 {
      result.any(row => row.district_id == id)
    }
  }

  standings = allowances.standings_for(db, user, year) catch _ {
    panic("it only asks for districts that exist, and that the user may see")
  }

  listed = outings.listed_in(db, year)
  prove every id: Text {
    listed.sum(it => it.outing.exact_cost(id)) == exact.charged(db, id, year)
  } by {
    exact.year_has_all_charges(db, id, year)
  }

  rows_of(listed, standings)
}

// This isn't given the saved data, so it can't show an allowance that the reader wasn't sent.
fn rows_of(listed: [Listed], standings: [Standing]) -> List<Row> {
  claim every row in result { row.balance == balance_in(standings, row.district_id) }
  claim every id: Text {
    charged_in(result, id) == listed.sum(it => it.outing.exact_cost(id))
  }

  claim every standing in standings {
    standing.allowance == 0 or result.any(row => row.district_id == standing.district.id)
  }

  var rows = List<Row>()
  for i, one in listed {
    invariant every id: Text {
      charged_in(rows, id) == listed[..i].sum(it => it.outing.exact_cost(id))
    }

    rows.append(rows_in(one.outing, standings))
  }

  for standing in standings {
    district_id = standing.district.id
    if standing.allowance > 0 and not rows.any(row => row.district_id == district_id) {
      rows.push(Row { district_id, balance: balance_in(standings, district_id) })
    }
  }

  rows
}

spec fn charged_in(rows: [Row], district_id: Str) -> Int {
  rows.sum(row => if row.district_id == district_id {
    Int(row.charge.work) + Int(row.charge.travel)
  } else {
    0
  })
}

fn rows_in(outing: Outing, standings: [Standing]) -> List<Row> {
  claim every row in result { row.balance == balance_in(standings, row.district_id) }
  claim every id: Text { charged_in(result, id) == outing.exact_cost(id) }

  plan = outing.plan
  status = if outing.status is :open { "Reserved" } else { "Fixed" }
  var rows = List<Row>()
  for i, booking in outing.bookings {
    invariant every row in rows { row.balance == balance_in(standings, row.district_id) }
    invariant every id: Text {
      charged_in(rows, id)
        == if outing.bookings[..i].any(it => it.district_id == id) {
          outing.exact_cost(id)
        } else {
          0
        }
    }

    charge = outing.charge_to(booking.district_id) else continue
    rows.push(Row {
      district_id: booking.district_id,
      balance: balance_in(standings, booking.district_id),
      outing: OutingCells { area: plan.area, leaves: plan.leaves, returns: plan.returns, status },
      charge,
      lost: half_days.of_days(booking.losses.size),
    })
  }

  rows
}

fn balance_in(standings: [Standing], district_id: Str) -> Balance? {
  standings.first_where(it => it.district.id == district_id)?.balance
}

// ## The text

// The columns, in the file's order. The CSV writer escapes a cell by its column's format, which
// keeps a name from running as a formula. But it would put a negative number in quotes, and that
// can open as text. So Left, which nobody types, has no format and is written as it is.
table Column | heading: Str   | format: csv.ColumnFormat? {
  area       | "Area"         | :words
  leaves     | "Leaves"       | :general
  returns    | "Returns"      | :general
  status     | "Status"       | :words
  district   | "District"     | :words
  work       | "Work"         | :general
  travel     | "Travel share" | :general
  charged    | "Charged"      | :general
  saved      | "Saved"        | :general
  lost       | "Lost"         | :general
  allowance  | "Allowance"    | :general
  left       | "Left"         | none
}

const formats: List<csv.ColumnFormat> = Column.all.filter_map(column => column.format)

// The writer decides on quotes for a whole row at once, so the columns that it writes come first.
expect Column.all[..formats.size].all(column => column.format is not none)

fn text_of(rows: [Row], districts: [(Text, District)]) -> Text {
  var sheet = "\u{feff}"  // Without this mark, Excel garbles letters that aren't ASCII.
  sheet.add(line_of(Column.all.map(column => Text(column.heading))))
  for row in rows {
    (_, district) =
      districts.first_where(it => it.0 == row.district_id) else panic("no district is removed")
    sheet.add(line_of(Column.all.map(column => cell_of(row, district, column) else "")))
  }

  sheet
}

// Returns none for a cell that's empty.
fn cell_of(row: Row, district: District, column: Column) -> Text? {
  match column {
    :area => row.outing?.area
    :leaves => "{try row.outing?.leaves}"
    :returns => "{try row.outing?.returns}"
    :status => row.outing?.status
    :district => district.name
    :work => figure(row.charge.work)
    :travel => figure(row.charge.travel)
    :charged => figure(row.charge.total())
    :saved => figure(row.charge.saved)
    :lost => figure(row.lost)
    :allowance => figure(try row.balance?.allowance)
    :left => figure(try row.balance?.left())
  }
}

fn figure(amount: HalfDays) -> Text { amount.in_days().to_fixed(1) }

// `cells` has one for each column.
fn line_of(cells: [Text]) -> Text {
  var writer = csv.Writer.for_people(',', formats)
  writer.write_row(cells[..formats.size])
  written = writer.take_text()
  escaped = written.strip_suffix("\r\n") else panic("a row ends in CR LF")
  "{escaped},{cells[formats.size..].join(",")}\r\n"
}
