// The days of a closed outing that stand marked lost, and why.
import ../../share/outing { Outing }
import ../../src/districts { District }
import ./parts { DistrictName, district_in, short_date }

pub view LostDays(outing: Outing, all_districts: List<District>) {
  live days = outing.bookings.flat_map(it => it.losses.map(loss => loss.day)).sorted()

  if @days.is_empty() { return }
  <section class="stack">
    <h2>"Lost days"</h2>
    <ul class="list lost-days">
      for day in @days key day {
        booking = outing.booking_that_lost(day) else continue
        loss = booking.losses.first_where(it => it.day == day) else continue
        <li>
          <div>
            <p>
              <DistrictName district={district_in(all_districts, booking.district_id)}/>
              ", {short_date(day)}"
            </p>
            <small>{loss.reason}</small>
          </div>
        </li>
      }
    </ul>
  </section>
}
