// One district's year, outing by outing. It's for the district's own engineers and the managers.
import fields
import time { Date, Year }
import extra/data_table
import ../../share/half_days { HalfDays }
import ../../share/outing { Charge, Stage }
import ../../src/account
import ../../src/allowances
import ../../src/outings { Listed }
import ./layout { Shell }
import ./parts { Meter, StageBadge, YearSwitch, day_list }

data Row {
  id: Text,
  area: Text,
  first_day: Date,
  days: Text,
  stage: Stage,
  charge: Charge,
  total: HalfDays,
}

Row is fields.Fields

fn row_for(listed: Listed, district_id: Str, today: Date) -> Row? {
  outing = listed.outing
  (booking, charge) = (try outing.booking_of(district_id), try outing.charge_to(district_id))
  Row {
    id: listed.id,
    area: outing.plan.area,
    first_day: booking.days.first() else outing.plan.leaves,
    days: if booking.days.is_empty() { "None" } else { day_list(booking.days) },
    stage: outing.stage(today),
    charge,
    total: charge.total(),
  }
}

const columns = [
  data_table.column("area", "Outing"),
  data_table.column("first_day", "Days", cell_class: "wrap"),
  data_table.column("stage", "Status"),
  data_table.column("charge.work", "Work", numeric: true),
  data_table.column("charge.travel", "Travel share", numeric: true),
  data_table.column("total", "Charged", numeric: true),
  data_table.column("charge.saved", "Saved", numeric: true),
]

view StatementScreen(id: Text, edit year: Year? = none) at "/districts/{id}" in Shell {
  live me = await Server.account.me()
  live standing = await Server.allowances.standing(id, @year)
  live listed = await Server.outings.in_year(@year)
  live balance = @standing.balance
  live rows = @listed.filter_map(it => row_for(it, id, @me.today))
  live table = data_table.table(@rows, row => row.id, columns, default_sort: "first_day")

  <title>"{@standing.district.name}, {@standing.year}"</title>
  <header>
    <hgroup>
      <h1>{@standing.district.name}</h1>
      <p>"All figures are in days. Shares of travel can change until an outing is closed."</p>
    </hgroup>
    <YearSwitch year={@standing.year} on.change={@year = value}/>
  </header>
  <dl class="stats">
    <div><dt>"Allowance"</dt><dd>"{@balance.allowance}"</dd></div>
    <div><dt>"Fixed"</dt><dd>"{@balance.fixed}"</dd></div>
    <div><dt>"Reserved"</dt><dd>"{@balance.reserved}"</dd></div>
    <div><dt>"Left"</dt><dd class.danger={@balance.left() < 0}>"{@balance.left()}"</dd></div>
    <div><dt>"Saved by sharing"</dt><dd>"{@balance.saved}"</dd></div>
  </dl>
  <Meter balance={@balance}/>
  <data_table.Table
    table={@table}
    label="Charges"
    empty="It has no days in any outing of {@standing.year}."
  >
    view cell(row, field) {
      match field {
        "area" => <a class="row-link" href="/outings/{row.id}">{row.area}</a>
        "first_day" => "{row.days}"
        "stage" => <StageBadge stage={row.stage}/>
        "charge.work" => "{row.charge.work}"
        "charge.travel" => "{row.charge.travel}"
        "total" => <strong>"{row.total}"</strong>
        else => "{row.charge.saved}"
      }
    }
  </data_table.Table>
  if @table.page_count > 1 { <data_table.Footer table={@table}/> }
}
