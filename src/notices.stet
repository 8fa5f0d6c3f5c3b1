// Mail that tells a district's engineers when someone else has changed their plans, their
// charge or their allowance.
import json { Json }
import smtp
import time { Date }
import server/backend { Tx, User }
import server/jobs
import server/mail
import ../share/amendment { Amendment }
import ../share/ledger { Balance }
import ../share/outing { Outing }
import ../share/plan { Plan }
import ./access
import ./districts { District }
import ./mail_settings { Mailer }
import ./rules
import ./state { Event, State, database }
import ./wording

// ## An outing

data Notice { user_id: Text, outing_id: Text, subject: Text, text: Text }
Notice is Json { is_saved = true }

data Notices {}

Notices is jobs.Queue {
  name = "notices"
  Value = Notice
}

// Call this in the change by which `user` turns `was` into `now`, so that a crash can't lose the
// mail.
pub fn queue(
  db: State,
  edit tx: Tx,
  user: User,
  outing_id: Str,
  event: Event,
  was: Outing,
  now: Outing,
) {
  proved require rules.describes(event, was, now)

  for engineer in db.engineers.all() {
    news = news_for(engineer.value(), event, was, now, access.is_manager(user)) else continue
    district = districts.get(db, engineer.value())
    (outcome, what_happened) = words_for(news, district.id, was, now)
    subject = "The outing to {now.plan.area} on {wording.day(now.plan.leaves)} {outcome}"

    // This may be the only mail about the outing that arrives, so it has to be enough by itself.
    text = "{what_happened}\n\n{summary_for(district, now)}"

    // Jobs are retried in any order, so older news that's still waiting could have the last word.
    owner: Text = "{outing_id}/{engineer.key()}"
    Notices {}.remove_for(edit tx, owner)
    Notices {}.add(edit tx, owner, Notice { user_id: engineer.key(), outing_id, subject, text })
  }
}

type News =
  | days_entered
  | days_changed
  | days_taken_off
  | amended(Amendment)
  | new_area_or_dates
  | rise
  | closed
  | canceled

// Returns none if there's nothing that the district needs to hear.
fn news_for(
  district_id: Str,
  event: Event,
  was: Outing,
  now: Outing,
  is_by_manager: Bool,
) -> News? {
  proved require rules.describes(event, was, now)

  // The code goes by the event, and the claims by what really changed.
  spec had = was.booking_of(district_id)
  spec has = now.booking_of(district_id)
  spec is_replanned = now.plan.area != was.plan.area
    or now.plan.leaves != was.plan.leaves
    or now.plan.returns != was.plan.returns
  spec is_dearer = now.exact_cost(district_id) > was.exact_cost(district_id)

  // A district hears of each change to its days that it didn't make, and never of one that it did.
  claim if has?.days != had?.days { (result is not none) == is_by_manager }
  claim if has?.days == had?.days {
    (result is not none)
      == (has is not none and (is_replanned or is_dearer or now.status != was.status))
  }

  proof rules.entry_tells_whose_days(event, was, now, district_id)
  if change_to_days(district_id, event, was) is some(news) {
    return if is_by_manager { news } else { none }
  }

  if now.booking_of(district_id) is none { return none }
  match event {
    :closed => :closed
    :canceled | :called_off(_) => :canceled
    :edited(from, to) if area_and_dates(from) != area_and_dates(to) => :new_area_or_dates
    else => if now.cost_to(district_id) > was.cost_to(district_id) { :rise } else { none }
  }
}

// Returns none if the event leaves this district's days alone, as a change of its bridges does.
fn change_to_days(district_id: Str, event: Event, was: Outing) -> News? {
  match event {
    :booked(booking) if booking.district_id == district_id => {
      had = was.booking_of(district_id) else return :days_entered
      if booking.days != had.days { :days_changed } else { none }
    }
    :withdrew(id) if id == district_id => :days_taken_off
    :amended(id, amendment) if id == district_id => :amended(amendment)
    else => none
  }
}

fn area_and_dates(plan: Plan) -> (Text, Date, Date) { (plan.area, plan.leaves, plan.returns) }

// Returns the end of the subject, and the first line.
fn words_for(news: News, district_id: Str, was: Outing, now: Outing) -> (Text, Text) {
  (old_cost, cost) = (was.cost_to(district_id), now.cost_to(district_id))
  match news {
    :days_entered =>
      ("now has days for you", "The fleet manager has entered days for your district.")
    :days_changed | :amended(:moved(_, _)) =>
      ("has other days for you", "The fleet manager has changed your district's days.")
    :days_taken_off =>
      ("no longer has days for you", "The fleet manager has taken off your district's days.")
    :amended(:lost(loss)) => (
      "has a lost day",
      "The fleet manager has marked {wording.day(loss.day)} as lost, so it isn't charged: {loss.reason}",
    )
    :amended(:made_up(day)) => (
      "has another day for you",
      "The fleet manager has given your district {wording.day(day)}, to make up a lost day.",
    )
    :amended(:put_back(day)) => (
      "has another day for you",
      "The fleet manager has put back {wording.day(day)}, which had been marked lost.",
    )
    :new_area_or_dates => (
      "has changed",
      "The fleet manager has changed the outing. It used to be {heading_of(was.plan)}.",
    )
    :rise => (
      "now costs you more",
      "Another district's days have changed, so your charge has gone from {old_cost} to {cost.with_unit()}.",
    )
    :closed => (
      "is closed",
      "Your district's share of travel is fixed, and its charge will be at most {cost.with_unit()}.",
    )
    :canceled if was.days_of(district_id).is_empty() =>
      ("is canceled", "The outing is canceled, so your district won't pay its share of the travel.")
    :canceled => (
      "is canceled",
      "The outing is canceled, so your district won't have the truck on {wording.days(was.days_of(district_id))}.",
    )
  }
}

fn heading_of(plan: Plan) -> Text { "{plan.area}, {wording.span(plan.leaves, plan.returns)}" }

fn summary_for(district: District, outing: Outing) -> Text {
  (days, cost) = (outing.days_of(district.id), outing.cost_to(district.id))
  standing = if cost == 0 {
    "no days there, and isn't charged"
  } else if days.is_empty() {
    "no days there, and pays {cost.with_unit()} of travel"
  } else {
    "{wording.days(days)}, for a charge of {cost.with_unit()} with travel"
  }

  "{heading_of(outing.plan)}\n{district.name} has {standing}."
}

// ## An allowance

// These have a queue of their own, so that news of an outing never replaces one.
data Cut { user_id: Text, district_id: Text, year: Int, subject: Text, text: Text }
Cut is Json { is_saved = true }

data Cuts {}

Cuts is jobs.Queue {
  name = "allowance_cuts"
  Value = Cut
}

// Call this in the change that lowers an allowance below the year's charges. `balance` is the new
// one.
pub fn queue_cut(db: State, edit tx: Tx, district: District, year: Int, balance: Balance) {
  subject = "{district.name} is over its allowance for {year}"
  (charges, excess) = (balance.fixed + balance.reserved, -balance.left())
  text = "The fleet manager has lowered {district.name}'s allowance for {year} to {balance.allowance.with_unit()}. "
    + "Its charges come to {charges.with_unit()}, in open and closed outings, so it's {excess.with_unit()} over."
  for engineer in db.engineers.all() {
    if engineer.value() != district.id { continue }
    owner: Text = "{district.id}/{year}/{engineer.key()}"
    Cuts {}.remove_for(edit tx, owner)
    Cuts {}.add(edit tx, owner, Cut {
      user_id: engineer.key(),
      district_id: district.id,
      year,
      subject,
      text,
    })
  }
}

// ## Sending

// News waits for any older mail that's on its way to the same person about the same thing. It's
// never given up, since an outage can be long, and a relay may refuse mail only for a while.
const options = jobs.Options { max_concurrent_per_owner: 1, give_up: :not_ever }

data Letter { user_id: Text, subject: Text, text: Text, link: Href }

pub fn send_outing_news() {
  send_from(Notices {}, (notice, site_url) => {
    Notice { user_id, outing_id, subject, text } = notice
    Letter { user_id, subject, text, link: "{site_url}/outings/{outing_id}" }
  })
}

pub fn send_cuts() {
  send_from(Cuts {}, (cut, site_url) => {
    Cut { user_id, district_id, year, subject, text } = cut

    // An allowance is private, and they may have left the district while this was waiting.
    if not access.works_for(database.state(), user_id, district_id) { return none }
    Letter { user_id, subject, text, link: "{site_url}/districts/{district_id}?year={year}" }
  })
}

// Sends a queue's mail until the server stops, and drops a job that `letter_for` has no letter for.
fn send_from<Q: jobs.Queue>(waiting: Q, letter_for: concurrent fn(Q.Value, Href) -> Letter?) {
  mailer = mail_settings.mailer() catch _ { return }  // account_mail.stet logs what's wrong.
  waiting.run_calls(database, :one_peer, job => {
    letter = letter_for(job.value, mailer.site_url) else return
    send(mailer, job.idempotency_key, letter)
  }, options)
}

// If this fails, it's called again later.
fn send(mailer: Mailer, key: Str, letter: Letter) {
  member = database.members().get(letter.user_id) else return

  // An address isn't known to be someone's until they've accepted their invitation.
  if member.disabled or member.invited { return }
  address = smtp.Address.parse_international(member.name) else return
  message = smtp.Mail {
    sender: smtp.Mailbox { name: "Bridge Truck", address: mailer.sender },
    to: [smtp.Mailbox { name: "", address }],
    subject: letter.subject,
    text: "{letter.text}\n\n{letter.link}\n",
  }

  with mail.Transport = mailer.relay { jobs.require_sent(mail.try_send(key, message)) }
}
