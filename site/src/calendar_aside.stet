// What's beside the calendar. An engineer compares the open outings there, and a manager sees which
// are still to be closed.
import time { Date }
import ../../share/outing { Outing }
import ../../src/allowances { Standing }
import ../../src/districts { District }
import ../../src/outings { Listed }
import ./parts { DistrictName, Meter, StageBadge, date_range, day_list, names_in }

type DayCount = Int where 1 <= it <= 60

pub view EngineerAside(
  standing: Standing,
  open: List<Listed>,
  all_districts: List<District>,
  today: Date,
) {
  live balance = standing.balance
  live own = open.filter(it => it.outing.booking_of(standing.district.id) is not none)
  live others = open.filter(
    it => it.outing.booking_of(standing.district.id) is none and it.outing.stage(today) is :open
  )
  var wanted: DayCount = 2

  <section class="card stack balance">
    <div class="row">
      <DistrictName district={standing.district}/><span class="muted end">{standing.year}</span>
    </div>
    <p>
      <strong class="figure" class.danger={@balance.left() < 0}>"{@balance.left()}"</strong>
      " left of {@balance.allowance.with_unit()}"
    </p>
    <Meter balance={@balance}/>
  </section>

  <section class="stack offers">
    <h2>"Outings to join"</h2>
    if @others.is_empty() {
      <p class="muted">"There are none just now. The fleet manager posts them."</p>
    } else {
      <label class="wanted">
        "Working days that you need" <input type="number" min="1" max="60" value={edit @wanted}/>
      </label>
    }
    for listed in @others {
      <OutingCard listed={listed} all_districts={all_districts} today={today}>
        <Offer outing={listed.outing} district_id={standing.district.id} wanted={@wanted}/>
      </OutingCard>
    }
  </section>

  if not @own.is_empty() {
    <section class="stack reservations">
      <h2>"Your open reservations"</h2>
      for listed in @own {
        booking = listed.outing.booking_of(standing.district.id) else continue
        <OutingCard listed={listed} all_districts={all_districts} today={today}>
          <p>
            "{day_list(booking.days)}, costing {listed.outing.cost_to(booking.district_id).with_unit()} for now"
          </p>
        </OutingCard>
      }
    </section>
  }
}

view Offer(outing: Outing, district_id: Text, wanted: DayCount) {
  live quoted = outing.quote(wanted)

  // The outing may be charged to another year than the one that the calendar shows a balance for.
  live standing = Server.allowances.standing(district_id, outing.plan.year())

  match @quoted {
    none => <p class="muted">"It doesn't have {Int(wanted).with_noun("free day", "free days")}."</p>
    some(charge) if charge.saved > 0 => <p>
      <strong class="success">"Saves {charge.saved.with_unit()}. "</strong>
      "Costs {charge.total()}, or {charge.total_alone()} alone."
    </p>
    some(charge) => <p>"Costs {charge.total().with_unit()}, the same as going alone."</p>
  }
  if (@quoted, @standing) is (some(charge), some(own)) and charge.total() > own.balance.left() {
    <small class="danger">
      "{own.district.name} can't afford it. That's {(charge.total() - own.balance.left()).with_unit()} over its allowance for {own.year}."
    </small>
  }
}

pub view ManagerAside(open: List<Listed>, all_districts: List<District>, today: Date) {
  if all_districts.is_empty() {
    <section class="card stack">
      <h2>"Getting started"</h2>
      <ol>
        <li><a href="/districts">"Add the districts"</a>", and set their allowances."</li>
        <li><a href="/people">"Invite their engineers."</a></li>
        <li>"Post an outing for them to share."</li>
      </ol>
    </section>
  }

  <section class="stack">
    <h2>"Not yet closed"</h2>
    if open.is_empty() { <p class="muted">"No outing is open."</p> }
    for listed in open {
      (reserved, all) = (listed.outing.reserved_day_count(), listed.outing.plan.working_days().size)
      <OutingCard listed={listed} all_districts={all_districts} today={today}>
        <p>"{reserved} of {all.with_noun("working day", "working days")} reserved"</p>
      </OutingCard>
    }
  </section>
}

view OutingCard(listed: Listed, all_districts: List<District>, today: Date, children: view()) {
  live outing = listed.outing

  <a class="card outing-card" href="/outings/{listed.id}">
    <div class="row">
      <h3>{@outing.plan.area}</h3>
      if @outing.stage(today) is not :open { <StageBadge stage={@outing.stage(today)}/> }
    </div>
    <small class="muted">
      {date_range(@outing.plan)}
      if @outing.plan.year() != today.year { ", {@outing.plan.year()}" }
      " · {names_in(@outing, all_districts)}"
    </small>
    children()
  </a>
}

pub view Overrun(standing: Standing) {
  <p class="alert danger">
    "{standing.district.name} is {(-standing.balance.left()).with_unit()} over its allowance for {standing.year}. "
    "It needs fewer days, more company on an outing, or a larger allowance."
  </p>
}
