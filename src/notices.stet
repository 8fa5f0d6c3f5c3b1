// Mail that tells a district's engineers when someone else has changed what an outing costs them.
import json { Json }
import smtp
import server/backend { Tx }
import server/jobs
import server/mail
import ../share/outing { Booking, Outing }
import ./districts { District }
import ./mail_settings { Mailer }
import ./state { State, database }
import ./wording

data Notice { user_id: Text, outing_id: Text, subject: Text, text: Text }
Notice is Json { is_saved = true }

data Notices {}

Notices is jobs.Queue {
  name = "notices"
  Value = Notice
}

// Call this in the change that turns `was` into `now`, so that a crash can't lose the mail.
pub fn queue(db: State, edit tx: Tx, outing_id: Str, was: Outing, now: Outing) {
  for engineer in db.engineers.all() {
    booking = was.booking_of(engineer.value()) else continue
    (subject, news) = news_for(booking, was, now) else continue

    // This may be the only mail about the outing that arrives, so it has to be enough by itself.
    text = "{news}\n\n{summary_for(districts.get(db, booking.district_id), now)}"

    // Jobs are retried in any order, so older news that's still waiting could have the last word.
    owner: Text = "{outing_id}/{engineer.key()}"
    Notices {}.remove_for(edit tx, owner)
    Notices {}.add(edit tx, owner, Notice { user_id: engineer.key(), outing_id, subject, text })
  }
}

// Returns a subject and a text, or none if there's nothing that the district needs to hear.
fn news_for(booking: Booking, was: Outing, now: Outing) -> (Text, Text)? {
  title = "The outing to {now.plan.area} on {wording.day(now.plan.leaves)}"
  (old_cost, cost) = (was.cost_to(booking.district_id), now.cost_to(booking.district_id))
  match now.status {
    :canceled => (
      "{title} is canceled",
      "The outing is canceled, so your district won't have the truck on {wording.days(booking.days)}.",
    )
    :closed(_) =>
      ("{title} is closed", "Your district's charge is fixed at {cost.with_unit()}, with travel.")
    :open if cost > old_cost and now.bookings.has(booking) => (
      "{title} now costs you more",
      "Another district's days have changed, so your charge has gone from {old_cost} to {cost.with_unit()}.",
    )
    :open => none
  }
}

fn summary_for(district: District, outing: Outing) -> Text {
  heading = "{outing.plan.area}, {wording.span(outing.plan.leaves, outing.plan.returns)}"
  if outing.booking_of(district.id) is some(booking) and outing.status is not :canceled {
    (days, cost) = (wording.days(booking.days), outing.cost_to(district.id).with_unit())
    return "{heading}\n{district.name} has {days}, for a charge of {cost} with travel."
  }

  "{heading}\n{district.name} has no days there, and isn't charged."
}

// Sends the notices until the server stops. account_mail.stet logs what's wrong with the settings.
pub fn send_all() {
  (mailer, site_url) = (mail_settings.mailer(), mail_settings.site_url()) catch _ { return }

  // News waits for any older mail that's on its way to the same person about the same outing.
  options = jobs.Options { max_concurrent_per_owner: 1 }
  Notices {}.run_calls(database, :one_peer, job => send(mailer, site_url, job), options)
}

// If this fails, it's called again later.
fn send(mailer: Mailer, site_url: Href, job: jobs.Job<Notice>) {
  notice = job.value
  member = database.members().get(notice.user_id) else return

  // An address isn't known to be someone's until they've accepted their invitation.
  if member.disabled or member.invited { return }
  address = smtp.Address.parse_international(member.name) else return
  link: Href = "{site_url}/outings/{notice.outing_id}"
  message = smtp.Mail {
    sender: smtp.Mailbox { name: "Bridge Truck", address: mailer.sender },
    to: [smtp.Mailbox { name: "", address }],
    subject: notice.subject,
    text: "{notice.text}\n\n{link}\n",
  }

  with mail.Transport = mailer.relay {
    jobs.require_sent(mail.try_send(job.idempotency_key, message))
  }
}
