// A year's charges as a spreadsheet. Everyone who is signed in can see these figures on each
// outing.
import csv
import time { Year }
import server/backend { Request }
import server/http { SignedIn }
import server/sheets
import server/verbs { Verbs }
import ../share/half_days
import ./outings
import ./state { State, database }

pub fn add_route(edit router: backend.Router) {
  router.read("GET /charges/:year", (_caller: SignedIn<Text>, request: Request, year: Year) => {
    database.read(request, db => sheets.download("charges-{year}.csv", sheet_for(db, year)))
  })
}

fn sheet_for(db: State, year: Year) -> csv.Writer {
  var sheet = csv.Writer.for_people(',', [:words, :general, :general, :words, :words])
  sheet.write_row([
    "Area", "Leaves", "Returns", "Status", "District", "Work", "Travel share", "Charged", "Saved",
    "Lost",
  ])
  for listed in outings.listed_in(db, year) {
    (outing, plan) = (listed.outing, listed.outing.plan)
    status = if outing.status is :open { "Reserved" } else { "Fixed" }
    for booking in outing.bookings {
      charge = outing.charge_to(booking.district_id) else continue
      district = db.districts.get(booking.district_id) else panic("no district is removed")
      var row: List<Text> = [plan.area, "{plan.leaves}", "{plan.returns}", status, district.name]
      lost = half_days.of_days(booking.losses.size)
      for figure in [charge.work, charge.travel, charge.total(), charge.saved, lost] {
        row.push(figure.in_days().to_fixed(1))
      }

      sheet.write_row(row)
    }
  }

  sheet
}
