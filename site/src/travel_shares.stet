// How an outing's travel is divided, with enough of the working for a district to check its share.
import fields
import locale
import extra/data_table
import ../../share/outing { Charge, Outing }
import ../../src/districts { District }
import ./parts { DistrictName, color_of, district_in }

// `exact_part` is in days. `has_leftover` says that the share is that rounded up to a half day.
data Row {
  district: District,
  work: Text,
  days_at_closing: Int,
  charge: Charge,
  exact_part: F64,
  has_leftover: Bool,
}

Row is fields.Fields

fn rows_for(outing: Outing, districts: [District]) -> List<Row> {
  (travel, all_days) = (outing.plan.travel(), outing.bookings.sum(it => it.days_at_closing()))
  outing.bookings.filter_map(booking => {
    charge = try outing.charge_to(booking.district_id)
    Row {
      district: district_in(districts, booking.district_id),
      work: booking.work,
      days_at_closing: booking.days_at_closing(),
      charge,
      exact_part: travel.in_days() * F64(booking.days_at_closing()) / F64(all_days),
      has_leftover: charge.travel * all_days > travel * booking.days_at_closing(),
    }
  })
}

// The rows stay in the order of joining, since that's what breaks a tie.
const columns = [
  data_table.column("district.name", "District", sortable: false, cell_class: "wrap"),
  data_table.column("charge.work", "Work", sortable: false, numeric: true),
  data_table.column("days_at_closing", "Days at closing", sortable: false),
  data_table.column("exact_part", "Exact part", sortable: false),
  data_table.column("charge.travel", "Travel share", sortable: false, numeric: true),
  data_table.column("total", "Charged", numeric: true, has_data: false),
  data_table.column("charge.saved", "Saved", sortable: false, numeric: true),
]

pub view TravelShares(outing: Outing, all_districts: List<District>) {
  live rows = rows_for(outing, all_districts)
  live is_short = outing.bookings.any(booking => booking.shortfall > 0)
  live shown_columns = columns.filter(it => @is_short or it.field != "days_at_closing")
  live table = data_table.table(@rows, row => row.district.id, @shown_columns)

  <section class="stack">
    <h2>"Who pays for the {outing.plan.travel().with_unit()} of travel"</h2>
    if @rows.is_empty() {
      <p class="empty">
        "Nobody has joined. The first district pays for all of it, until others join."
      </p>
    } else {
      <TravelBar rows={@rows}/>
      <data_table.Table table={@table} label="Shares">
        view cell(row, field) { <Cell row={row} field={field}/> }
      </data_table.Table>
      if @table.page_count > 1 { <data_table.Footer table={@table}/> }
      <p class="muted small-print">
        basis = if @is_short { "its days at closing" } else { "its working days" }
        "Each district's exact part, in proportion to {basis}, is rounded down to a half day. "
        if @rows.any(row => row.has_leftover) {
          "The half days left over (↑) go to the largest remainders, and in a tie to the district that joined later. "
        }
        if outing.status is :open {
          "Shares can change until the outing is closed."
        } else {
          "These shares are fixed."
        }
      </p>
    }
  </section>
}

// Each block is a half day.
view TravelBar(rows: List<Row>) {
  <div class="travel-bar" aria-hidden="true">
    for row in rows key row.district.id {
      for _ in 0..Int(row.charge.travel) { <span class={color_of(row.district)}></span> }
    }
  </div>
}

view Cell(row: Row, field: Text) {
  match field {
    "district.name" => {
      <DistrictName district={row.district}/>
      if not row.work.is_blank() { <small class="work-note">{row.work}</small> }
    }
    "charge.work" => "{row.charge.work}"
    "days_at_closing" => "{row.days_at_closing}"
    "exact_part" => <span class="muted">{locale.number(row.exact_part, decimals: 2)}</span>
    "charge.travel" => if row.has_leftover {
      "↑ {row.charge.travel}"
    } else {
      "{row.charge.travel}"
    }
    "total" => <strong>"{row.charge.total()}"</strong>
    else => <span class.success={row.charge.saved > 0}>"{row.charge.saved}"</span>
  }
}
