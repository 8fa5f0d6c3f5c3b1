// One outing: its days, who pays for its travel, and its history.
import ../../src/account
import ../../src/districts
import ../../src/outings
import ./days { DayChip, OutingWeeks, use_of }
import ./history { History }
import ./layout { Shell }
import ./parts { StageBadge, date_range }
import ./travel_shares { TravelShares }

view OutingScreen(id: Text) at "/outings/{id}" in Shell {
  live me = await Server.account.me()
  live all_districts = await Server.districts.list()
  live outing = await Server.outings.get(id)
  live entries = await Server.outings.history(id)
  live plan = @outing.plan

  <title>{@plan.area}</title>
  <header>
    <hgroup>
      <h1 class="row">{@plan.area} <StageBadge stage={@outing.stage(@me.today)}/></h1>
      <p>"{date_range(@plan)}, {@plan.year()} · {@plan.travel().with_unit()} of travel"</p>
    </hgroup>
  </header>
  if not @plan.note.is_blank() { <p class="outing-note">{@plan.note}</p> }
  if @outing.status is :canceled {
    <p class="alert warning">"This outing was canceled. Nobody is charged for it."</p>
  }

  <div class="with-aside">
    <div class="stack roomy">
      if @outing.status is not :canceled {
        <OutingWeeks plan={@plan} today={@me.today}>
          view content(day) {
            <DayChip use={use_of(@outing, day, @all_districts, @me.today)}/>
          }
        </OutingWeeks>
        <TravelShares outing={@outing} all_districts={@all_districts}/>
      }
    </div>
    <aside><History entries={@entries} all_districts={@all_districts}/></aside>
  </div>
}
