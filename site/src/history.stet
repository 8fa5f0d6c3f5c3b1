// Who has done what in an outing, which is how a district finds out why its share has changed.
import locale
import widgets/relative_time { RelativeTime }
import ../../share/amendment { Amendment }
import ../../share/outing { Booking }
import ../../share/plan { Plan }
import ../../src/districts { District }
import ../../src/outings { Event, HistoryEntry }
import ./parts { date_range, day_list, district_in, short_date }

pub view History(entries: List<HistoryEntry>, edit before: Text?, all_districts: List<District>) {
  <section class="stack">
    <h2>"History"</h2>
    <ol class="history">
      for entry in entries {
        <li>
          <p>{describe(entry.event, all_districts)}</p>
          <small class="muted">"{entry.by}, " <RelativeTime at={entry.at} is_past={true}/></small>
        </li>
      }
    </ol>
    <div class="row">
      // Every history begins with the outing being posted.
      if entries.last() is some(oldest) and oldest.event is not :posted {
        <button class="small" on.click={@before = oldest.id}>"Earlier changes"</button>
      }
      if @before is not none {
        <button class="small" on.click={@before = none}>"Latest changes"</button>
      }
    </div>
  </section>
}

fn describe(event: Event, districts: [District]) -> Text {
  match event {
    :posted => "Posted"
    :edited(was, now) => "Changed {locale.list(differences(was, now))}"
    :booked(booking) => describe_booking(booking, districts)
    :reserved(id, days) => describe_booking(Booking { district_id: id, days }, districts)
    :withdrew(id) => "{district_in(districts, id).name} withdrew"
    :closed => "Closed, which fixed the shares"
    :canceled => "Canceled"
    :called_off(days) if days.is_empty() => "Canceled after closing"
    :called_off(days) => "Canceled after closing, which gave up {day_list(days)}"
    :amended(id, amendment) => describe_amendment(district_in(districts, id).name, amendment)
  }
}

fn describe_amendment(name: Str, amendment: Amendment) -> Text {
  match amendment {
    :moved(from, to) => "Moved {name} from {short_date(from)} to {short_date(to)}"
    :lost(loss) => "{name} lost {short_date(loss.day)}: {loss.reason}"
    :made_up(day) => "{name} took {short_date(day)} to make up a day"
    :put_back(day) => "Put back {short_date(day)} for {name}"
  }
}

fn describe_booking(booking: Booking, districts: [District]) -> Text {
  purpose: Text = if booking.work.is_blank() { "" } else { " for {booking.work}" }
  "{district_in(districts, booking.district_id).name} reserved {day_list(booking.days)}{purpose}"
}

fn differences(was: Plan, now: Plan) -> List<Text> {
  var changes = List<Text>()
  if now.area != was.area { changes.push("the area from {was.area} to {now.area}") }
  if (now.leaves, now.returns) != (was.leaves, was.returns) {
    changes.push("the dates from {dates_beside(was, now)} to {dates_beside(now, was)}")
  }

  if (now.days_out, now.days_back) != (was.days_out, was.days_back) {
    changes.push("the travel to {now.days_out} out and {now.days_back} back")
  }

  if now.note != was.note { changes.push("the note") }
  changes
}

fn dates_beside(plan: Plan, other: Plan) -> Text {
  if plan.year() == other.year() { date_range(plan) } else { "{date_range(plan)}, {plan.year()}" }
}
