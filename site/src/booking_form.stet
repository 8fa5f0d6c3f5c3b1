// Where a district picks its days, and sees what they'd cost before it commits to them.
import calls { Edit }
import editing { Draft }
import form_state
import time { Date }
import widgets/dialog
import widgets/toasts
import ../../share/outing { Booking, Outing }
import ../../share/plan { Note }
import ../../src/allowances { Standing }
import ../../src/bookings { Desk, Request }
import ../../src/districts { District }
import ./days { DayChip, OutingWeeks, use_of }
import ./parts { color_of, day_list, short_date }
import ./quote { ChargeLines }
import ./ticks { Mark, Ticks }

// Give it the district's id as its key, so that one district's ticks are never another's.
pub view BookingForm(
  id: Text,
  outing: Outing,
  desk: Desk,
  all_districts: List<District>,
  today: Date,
  children: view(),
) {
  live district = desk.standing.district
  live travel = calls.deciding_on(outing.plan.travel())
  live saved_work: Note = outing.booking_of(@district.id)?.work else ""
  var work = Draft.of(@saved_work)

  // `ticks` is the truth, and all that's drawn or sent comes from it. It's worked out from the
  // outing, from `boxes`, which is what the checkboxes are tied to, and from `last_ticks`, which
  // lets it notice that the held days have changed. Code changes it only through `set_ticks`.
  //
  // The form doesn't say that it `edits` the days. It would then take another order for a change,
  // and ask about a clash inside one day's square.
  var boxes = Draft.of(outing.days_of(@district.id))
  var last_ticks = Ticks.matching(outing.days_of(@district.id))
  live ticks = @last_ticks.next(outing, @district.id, @boxes.value() else [])

  fn set_ticks(next: Ticks) {
    @last_ticks = next
    @boxes.set(next.days())
  }

  task follow_ticks {
    restart on @ticks
    set_ticks(@ticks)
  }

  // The server refuses this unless the district still holds just the days that were shown.
  fn save(change: Edit<Note>) {
    was = Request { days: @ticks.held, work: @saved_work }
    now = Request { days: @ticks.days(), work: form_state.typed(change) }
    _ = await Server.bookings.reserve(id, @district.id, @travel.seen, Edit.of(was, now))
  }

  <OutingWeeks plan={outing.plan} today={today}>
    view content(day) {
      if outing.is_free_for(@district.id, day) {
        // With this key, a reload or Back never puts a tick back onto other days than it was made
        // for.
        <DayBox
          key={@ticks.held}
          day={day}
          mark={@ticks.mark(day)}
          district={@district}
          boxes={edit @boxes}
        />
      } else {
        <DayChip use={use_of(outing, day, all_districts, today)}/>
      }
    }
  </OutingWeeks>

  <form
    id="booking"
    class="card desk"
    edits={edit @work}
    key={(id, @district.id)}
    on.submit={
      if @ticks.must_choose { return }
      await save(form)
      form.reset()
      toasts.show("The days are reserved.", kind: :success)
    }
    on.reset={set_ticks(Ticks.matching(@ticks.held))}
  >
    children()
    if not @ticks.unavailable.is_empty() {
      <UnavailableTicks ticks={@ticks} on.choose={set_ticks(value)}/>
    }
    <div class="stack" aria-live="polite" tabindex="-1">
      if not @ticks.are_saved() {
        <UnsavedTicks ticks={@ticks} district={@district} on.choose={set_ticks(value)}/>
      }
      <Quote outing={outing} standing={desk.standing} ticks={@ticks}/>
    </div>
    <label>"Bridges to inspect" <textarea rows="1" value={edit @work}></textarea></label>
    <div class="row">
      if outing.booking_of(@district.id) is some(booking) {
        <button class="primary" disabled={@ticks.must_choose}>"Save changes"</button>
        <WithdrawButton id={id} booking={booking} district={@district}/>
      } else {
        <button class="primary" disabled={@ticks.must_choose}>"Reserve"</button>
      }
    </div>
  </form>
}

view DayBox(day: Date, mark: Mark, district: District, edit boxes: Draft<List<Date>>) {
  <label class="day-chip choice {mark.name} {color_of(district)}">
    <input
      type="checkbox"
      form="booking"
      aria-label={short_date(day)}
      aria-describedby="mark-{day}"
      value={day}
      checked={edit @boxes}
    />
    <span id="mark-{day}">
      match mark {
        :free => "Free"
        :held => <span>{district.name}</span>
        :to_reserve => <em>"Not yet reserved"</em>
        :to_give_up => {
          <span>"{district.name} "</span>
          <em>"Giving up"</em>
        }
      }
    </span>
  </label>
}

view UnavailableTicks(ticks: Ticks, on.choose: Ticks) {
  <div class="alert warning">
    <p>"No longer free: {day_list(ticks.unavailable)}"</p>
    <button type="button" class="small" on.click={on.choose(Ticks { ..ticks, unavailable: [] })}>
      "Drop"
    </button>
  </div>
}

view UnsavedTicks(ticks: Ticks, district: District, on.choose: Ticks) {
  <div class="alert warning unsaved">
    if ticks.must_choose {
      held = if ticks.held.is_empty() { "no days" } else { day_list(ticks.held) }
      <p><strong>"{district.name}'s days have changed. It now holds {held}."</strong></p>
    }
    <p><strong>"Your ticks aren't saved."</strong></p>
    if not ticks.to_reserve().is_empty() {
      <p>"They would reserve {day_list(ticks.to_reserve())}."</p>
    }
    if not ticks.to_give_up().is_empty() {
      <p>"They would give up {day_list(ticks.to_give_up())}."</p>
    }
    if ticks.must_choose {
      <p>"Nothing can be saved until you choose:"</p>
      <div class="row">
        <button
          type="button"
          class="small"
          on.click={on.choose(Ticks { ..ticks, must_choose: false })}
        >
          "Keep my ticks"
        </button>
        <button type="button" class="small" on.click={on.choose(Ticks.matching(ticks.held))}>
          "Take the held days"
        </button>
      </div>
    }
  </div>
}

view Quote(outing: Outing, standing: Standing, ticks: Ticks) {
  live district_id = standing.district.id
  live days = ticks.chosen

  <div class="stack quote">
    if @days.is_empty() {
      <p class="muted">"Tick the days that you need, to see what they cost."</p>
    } else {
      charge = outing.with_booking(Booking { district_id: @district_id, days: @days })
          .charge_to(@district_id)
        else return
      left = standing.balance.left() + outing.cost_to(@district_id) - charge.total()
      <ChargeLines charge={charge} state={if ticks.are_saved() { :reserved } else { :unsaved }}/>
      if left < 0 {
        <p class="danger">
          "That's {(-left).with_unit()} over the allowance for {outing.plan.year()}."
        </p>
      } else {
        <p class="muted">
          "That leaves {left.with_unit()} of the allowance for {outing.plan.year()}."
        </p>
      }
    }
  </div>
}

view WithdrawButton(id: Text, booking: Booking, district: District) {
  live decision = calls.deciding_on(booking)

  <button
    type="button"
    class="ghost"
    on.click={
      detail = "Its days become free, and any other districts take over its share of the travel."
      if await dialog.confirm(
        "Withdraw {district.name} from this outing?",
        detail,
        accept: "Withdraw it",
        is_destructive: true,
      ) {
        await Server.bookings.withdraw(id, @decision.seen)
        form.reset()
      }
    }
  >
    "Withdraw"
  </button>
}
