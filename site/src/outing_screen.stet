// One outing: its days, who pays for its travel, and its history.
import ../../share/outing { Outing }
import ../../src/account { Me }
import ../../src/bookings { Desk }
import ../../src/districts { District }
import ../../src/outings
import ./amending { Amending }
import ./booking_form { BookingForm }
import ./days { DayChip, OutingWeeks, use_of }
import ./history { History }
import ./layout { Shell }
import ./lost_days { LostDays }
import ./parts { DistrictName, StageBadge, date_range }
import ./planning { ManagerButtons }
import ./quote { ChargeLines }
import ./travel_shares { TravelShares }

// `district` is the one that a manager has chosen to act for, and `before` picks a page of history.
view OutingScreen(
  id: Text,
  edit district: Text = "",
  edit before: Text? = none,
) at "/outings/{id}" in Shell {
  live me = await Server.account.me()
  live all_districts = await Server.districts.list()
  live outing = await Server.outings.get(id)
  live entries = await Server.outings.history(id, @before)
  live desk = await Server.bookings.desk(id, @district)

  <OutingHeader id={id} outing={@outing} me={@me} all_districts={@all_districts}/>
  if @outing.status is :canceled {
    <p class="alert warning">"This outing was canceled. Nobody is charged for it."</p>
    <History entries={@entries} before={edit @before} all_districts={@all_districts}/>
    return
  }

  <div class="with-aside">
    <DaysAndCard
      id={id}
      outing={@outing}
      me={@me}
      desk={@desk}
      all_districts={@all_districts}
      district={edit @district}
    />
    <LostDays outing={@outing} all_districts={@all_districts}/>
    <TravelShares outing={@outing} all_districts={@all_districts}/>
    <History entries={@entries} before={edit @before} all_districts={@all_districts}/>
  </div>
}

view OutingHeader(id: Text, outing: Outing, me: Me, all_districts: List<District>) {
  live plan = outing.plan

  // Once the truck is back from a closed outing, canceling it isn't worth a mention.
  live is_over = outing.status is :closed(_) and me.today > @plan.returns
  live may_decide = me.is_manager and outing.status is not :canceled and not @is_over

  <title>{@plan.area}</title>
  <header>
    <hgroup>
      <h1 class="row">{@plan.area} <StageBadge stage={outing.stage(me.today)}/></h1>
      <p>"{date_range(@plan)}, {@plan.year()} · {@plan.travel().with_unit()} of travel"</p>
    </hgroup>
    if @may_decide {
      <div class="row">
        <ManagerButtons id={id} outing={outing} all_districts={all_districts} today={me.today}/>
      </div>
    }
  </header>
  if @may_decide and outing.cancel_refusal(me.today) is some(reason) {
    <p class="alert">{reason}</p>
  }
  if not @plan.note.is_blank() { <p class="outing-note">{@plan.note}</p> }
}

// Beside the days goes one card: the booking form, or else a district's charge, or else a manager's
// choice of district.
view DaysAndCard(
  id: Text,
  outing: Outing,
  me: Me,
  desk: Desk?,
  all_districts: List<District>,
  edit district: Text,
) {
  // The form draws the days itself, since they're its checkboxes.
  if desk is some(own) and own.refusal is none and outing.status is :open {
    <BookingForm
      key={own.standing.district.id}
      id={id}
      outing={outing}
      desk={own}
      all_districts={all_districts}
      today={me.today}
    >
      <DeskHeading desk={own} is_manager={me.is_manager} on.done={@district = ""}/>
    </BookingForm>
    return
  }

  <OutingWeeks plan={outing.plan} today={me.today}>
    view content(day) {
      <DayChip use={use_of(outing, day, all_districts, me.today)}/>
    }
  </OutingWeeks>
  if desk is some(own) {
    <ChargeCard id={id} outing={outing} me={me} desk={own} on.done={@district = ""}/>
  } else if me.is_manager {
    <DistrictChooser outing={outing} all_districts={all_districts} on.choose={@district = value}/>
  }
}

view DeskHeading(desk: Desk, is_manager: Bool, on.done) {
  <div class="row">
    <h2><DistrictName district={desk.standing.district}/></h2>
    if is_manager {
      <button type="button" class="ghost small end" on.click={on.done()}>"Done"</button>
    }
  </div>
}

view ChargeCard(id: Text, outing: Outing, me: Me, desk: Desk, on.done) {
  live district_id = desk.standing.district.id
  live is_closed = outing.status is :closed(_)

  <div class="card stack desk">
    <DeskHeading desk={desk} is_manager={me.is_manager} on.done={on.done()}/>
    if outing.charge_to(@district_id) is some(charge) {
      <ChargeLines charge={charge} state={if @is_closed { :fixed } else { :reserved }}/>
    } else {
      <p>"It has no days in this outing."</p>
    }
    if @is_closed and outing.booking_of(@district_id) is some(booking) {
      <Amending
        key={booking.district_id}
        id={id}
        outing={outing}
        booking={booking}
        desk={desk}
        is_manager={me.is_manager}
        today={me.today}
      />
    }
    <p class="muted">{desk.refusal else ""}</p>
  </div>
}

view DistrictChooser(outing: Outing, all_districts: List<District>, on.choose: Text) {
  <div class="card stack desk">
    <h2>"Act for a district"</h2>
    <p class="muted">
      if outing.status is :open {
        "You can reserve or correct any district's days until you close the outing."
      } else {
        "You can still move a district's days, mark them lost, make them up and put them back."
      }
    </p>
    <div class="row">
      for district in all_districts
          if outing.status is :open or outing.booking_of(district.id) is not none {
        <button
          class="small"
          aria-label="Act for {district.name}"
          on.click={on.choose(district.id)}
        >
          <DistrictName district={district}/>
        </button>
      }
    </div>
  </div>
}
