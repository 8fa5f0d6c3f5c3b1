// Every outing of a year.
import fields
import icons { Icon }
import time { Date, Year }
import extra/data_table { DataTable }
import ../../share/half_days { HalfDays }
import ../../share/outing { Stage }
import ../../src/account
import ../../src/districts { District }
import ../../src/outings { Listed }
import ./layout { Shell }
import ./parts { StageBadge, YearSwitch, date_range, names_in }
import ./planning { PostButton }
import ./year_chart { YearChart }

data Row {
  id: Text,
  area: Text,
  leaves: Date,
  dates: Text,
  stage: Stage,
  districts: Text,
  work: Int,
  travel: HalfDays,
}

Row is fields.Fields

fn row_for(listed: Listed, all_districts: [District], today: Date) -> Row {
  outing = listed.outing
  Row {
    id: listed.id,
    area: outing.plan.area,
    leaves: outing.plan.leaves,
    dates: date_range(outing.plan),
    stage: outing.stage(today),
    districts: names_in(outing, all_districts),
    work: outing.reserved_day_count(),
    travel: outing.plan.travel(),
  }
}

view YearScreen(edit year: Year? = none) at "/outings" in Shell {
  live me = await Server.account.me()
  live all_districts = await Server.districts.list()
  live listed = await Server.outings.in_year(@year)
  live shown_year = @year else @me.today.year
  live columns = [
    data_table.column("area", "Area"),
    data_table.column("leaves", "Dates"),
    data_table.column("stage", "Status", options: Stage.all.map(it => data_table.FilterOption {
      value: it.name,
      label: it.label,
    })),
    data_table.column("districts", "Districts", cell_class: "wrap"),
    data_table.column("work", "Days reserved"),
    data_table.column("travel", "Travel days", numeric: true, searchable: false),
  ]
  live rows = @listed.map(it => row_for(it, @all_districts, @me.today))
  live table = data_table.table(@rows, row => row.id, @columns, default_sort: "leaves")

  <title>"Outings in {@shown_year}"</title>
  <header>
    <h1>"Outings"</h1>
    <YearSwitch year={@shown_year} on.change={@year = value}/>
    if @me.is_manager { <PostButton/> }
  </header>
  <YearChart year={@shown_year} listed={@listed} all_districts={@all_districts} today={@me.today}/>
  <DataTable table={@table} label="Outings" empty="No outings have been posted for {@shown_year}.">
    view cell(row, field) {
      match field {
        "area" => <a class="row-link" href="/outings/{row.id}">{row.area}</a>
        "leaves" => "{row.dates}"
        "stage" => <StageBadge stage={row.stage}/>
        "travel" => "{row.travel}"
        else => "{@table.cell_text(row, field)}"
      }
    }
    view buttons() {
      <a class="button" href="/charges/{@shown_year}" rel="external" download>
        <Icon name={icons.download}/>"Download charges"
      </a>
    }
  </DataTable>
}
