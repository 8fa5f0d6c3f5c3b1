// What can still be done for a district in a closed outing. Each button opens a dialog.
import time { Date }
import ../../share/amendment { Amendment }
import ../../share/half_days
import ../../share/outing { Booking, Loss, Outing, Reason }
import ../../src/amendments
import ../../src/bookings { Desk }
import ./layout { Field, FormButtons, FormDialog }
import ./parts { short_date }

table Task  | title: Str        | submit: Str {
  make_up   | "Make up a day"   | "Take it"
  put_back  | "Put a day back"  | "Put it back"
  move      | "Move a day"      | "Move it"
  mark_lost | "Mark a day lost" | "Mark it lost"
}

pub view Amending(
  id: Text,
  outing: Outing,
  booking: Booking,
  desk: Desk,
  is_manager: Bool,
  today: Date,
) {
  live standing = desk.standing
  live excess = half_days.of_days(1) - @standing.balance.left()
  live may_regain = booking.shortfall > 0 and @excess <= 0
  live days_so_far = booking.days.filter(day => day <= today)
  var task: Task? = none

  fn send(amendment: Amendment) {
    await Server.amendments.make(id, booking.district_id, amendment)
    @task = none
  }

  fn make_up(day: Date) { await send(:made_up(day)) }

  fn put_back(day: Date) { await send(:put_back(day)) }

  fn move(from: Date, to: Date) { await send(:moved(from, to)) }

  fn mark_lost(day: Date, reason: Reason) { await send(:lost(Loss { day, reason })) }

  <div class="stack make-up">
    if booking.shortfall == 0 {
      <p>"It has no days to make up."</p>
    } else {
      <p><strong>"It can still make up {booking.shortfall.with_noun("day", "days")}."</strong></p>
      if @excess > 0 {
        <p class="danger">
          "One more would put it {@excess.with_unit()} over its allowance for {@standing.year}."
        </p>
      }
      if desk.make_up_days.is_empty() { <p class="muted">"No spare day is left to take."</p> }
    }
  </div>
  if booking.shortfall > 0 or is_manager {
    <div class="row">
      if booking.shortfall > 0 {
        <button
          class="primary"
          disabled={not @may_regain or desk.make_up_days.is_empty()}
          on.click={@task = :make_up}
        >
          {Task.make_up.title}
        </button>
      }
      if is_manager {
        if not booking.losses.is_empty() {
          <button disabled={not @may_regain} on.click={@task = :put_back}>
            {Task.put_back.title}
          </button>
        }
        <button
          disabled={booking.days.is_empty() or outing.free_days().is_empty()}
          on.click={@task = :move}
        >
          {Task.move.title}
        </button>
        <button disabled={@days_so_far.is_empty()} on.click={@task = :mark_lost}>
          {Task.mark_lost.title}
        </button>
      }
    </div>
  }

  chosen = @task else return

  <FormDialog title="{chosen.title} for {@standing.district.name}" on.close={@task = none}>
    match chosen {
      :make_up => <form on.submit={await make_up(form)}>
        <DayField label="Spare day" name="day" days={desk.make_up_days}/>
        <p class="muted">
          "It costs 1 day, and no travel. Only the fleet manager can then move it."
        </p>
        <FormButtons submit={chosen.submit} on.cancel={@task = none}/>
      </form>
      :put_back => <form on.submit={await put_back(form)}>
        <DayField label="Lost day" name="day" days={booking.losses.map(loss => loss.day).sorted()}/>
        <p class="muted">"The district holds that day again, and is charged 1 day for it."</p>
        <FormButtons submit={chosen.submit} on.cancel={@task = none}/>
      </form>
      :move => <form on.submit={await move(form)}>
        <div class="field-pairs">
          <DayField label="From" name="from" days={booking.days}/>
          <DayField label="To" name="to" days={outing.free_days()}/>
        </div>
        <p class="muted">"No charge changes, and the old day becomes spare."</p>
        <FormButtons submit={chosen.submit} on.cancel={@task = none}/>
      </form>
      :mark_lost => <form on.submit={await mark_lost(form)}>
        <DayField label="Day" name="day" days={@days_so_far}/>
        <Field label="Reason" name="reason" required autocomplete="off"/>
        <p class="muted">
          "The district's charge falls by 1 day, and its share of the travel stays."
        </p>
        <FormButtons submit={chosen.submit} on.cancel={@task = none}/>
      </form>
    }
  </FormDialog>
}

// The first choice is blank, so that if someone else takes the chosen day, no other is sent for it.
view DayField(label: Str, days: List<Date>, ...select) {
  <div>
    <label>
      {label}
      <select required ...>
        <option value="">"Choose a day"</option>
        for day in days key day { <option value="{day}">{short_date(day)}</option> }
      </select>
    </label>
  </div>
}
