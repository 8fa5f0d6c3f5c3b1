// Every district's allowance for a year. An engineer who comes here sees only their own.
import fields
import icons { Icon }
import time { Year }
import extra/data_table
import ../../share/half_days { HalfDays }
import ../../share/ledger { Balance }
import ../../src/account
import ../../src/allowances
import ../../src/districts { District }
import ./district_forms { AllowanceDialog, NewDistrictDialog, RenameDialog }
import ./layout { Shell }
import ./parts { DistrictName, Meter, YearSwitch }

data Row { district: District, balance: Balance, left: HalfDays }
Row is fields.Fields

// The dialog that's open, with the id of the district that it's for.
type Editor = new_district | allowance(Text) | name(Text)

const columns = [
  data_table.column("district.name", "District"),
  data_table.column("meter", "Use", cell_class: "meter-cell", has_data: false),
  data_table.column("balance.allowance", "Allowance", numeric: true),
  data_table.column("balance.fixed", "Fixed", numeric: true),
  data_table.column("balance.reserved", "Reserved", numeric: true),
  data_table.column("left", "Left", numeric: true),
  data_table.column("balance.saved", "Saved", numeric: true),
  data_table.actions_column("Actions", width: 170),
]

view DistrictsScreen(edit year: Year? = none) at "/districts" in Shell {
  live me = await Server.account.me()
  live standings = await Server.allowances.standings(@year)
  live shown_year = @year else @me.today.year
  live rows = @standings.map(it => Row {
    district: it.district,
    balance: it.balance,
    left: it.balance.left(),
  })

  live table =
    data_table.table(@rows, row => row.district.id, columns, default_sort: "district.name")
  var editor: Editor? = none

  <title>"Districts"</title>
  <header>
    <hgroup>
      <h1>"Districts"</h1>
      <p>"All figures are in days. Shares of travel can change until an outing is closed."</p>
    </hgroup>
    <YearSwitch year={@shown_year} on.change={@year = value}/>
    if @me.is_manager {
      <button class="primary" on.click={@editor = :new_district}>"Add a district"</button>
    }
  </header>
  <dl class="stats">
    <div><dt>"Allowed"</dt><dd>"{@standings.sum(it => it.balance.allowance)}"</dd></div>
    <div><dt>"Fixed"</dt><dd>"{@standings.sum(it => it.balance.fixed)}"</dd></div>
    <div><dt>"Reserved"</dt><dd>"{@standings.sum(it => it.balance.reserved)}"</dd></div>
    <div><dt>"Saved by sharing"</dt><dd>"{@standings.sum(it => it.balance.saved)}"</dd></div>
  </dl>
  <data_table.Table
    table={@table}
    label="Districts"
    empty="Add the districts that share the truck, and then set their allowances."
  >
    view cell(row, field) {
      match field {
        "district.name" => <a href="/districts/{row.district.id}?year={@shown_year}">
          <DistrictName district={row.district}/>
        </a>
        "meter" => <Meter balance={row.balance}/>
        "balance.allowance" => "{row.balance.allowance}"
        "balance.fixed" => "{row.balance.fixed}"
        "balance.reserved" => "{row.balance.reserved}"
        "left" => <strong class.danger={row.left < 0}>"{row.left}"</strong>
        "balance.saved" => "{row.balance.saved}"
        else => if @me.is_manager {
          <Buttons district={row.district} on.choose={@editor = value}/>
        }
      }
    }
  </data_table.Table>
  if @table.page_count > 1 { <data_table.Footer table={@table}/> }

  if @editor == :new_district { <NewDistrictDialog on.close={@editor = none}/> }
  for standing in @standings key standing.district.id {
    if @editor == :allowance(standing.district.id) {
      <AllowanceDialog standing={standing} on.close={@editor = none}/>
    } else if @editor == :name(standing.district.id) {
      <RenameDialog district={standing.district} on.close={@editor = none}/>
    }
  }
}

view Buttons(district: District, on.choose: Editor) {
  <div class="row cell-buttons">
    <button
      class="small"
      aria-label="Set the allowance of {district.name}"
      on.click={on.choose(:allowance(district.id))}
    >
      "Set allowance"
    </button>
    <button
      class="ghost icon small"
      aria-label="Rename {district.name}"
      on.click={on.choose(:name(district.id))}
    >
      <Icon name={icons.pencil}/>
    </button>
  </div>
}
