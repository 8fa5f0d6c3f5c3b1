# Days with the Bridge Truck

A region's calendar for its one bridge inspection truck. The fleet manager gives each district a yearly allowance of days, and posts outings to distant areas. District engineers reserve working days in an outing, and see beforehand what joining saves over going alone. The travel is shared among them in half days, in proportion to their working days, and is fixed when the manager closes the outing. After that, days can still be moved, marked lost and made up, and the outing can be called off until the truck has left.

Districts get mail when a manager changes their plans. Each year's charges can be downloaded as a spreadsheet, with what each district was allowed and has left. An engineer's copy gives those two figures only for their own district. NOTES.md has the rules.

Disabling a manager, or making them an engineer, withdraws the invitations that they sent and that haven't been accepted. Invitations from before that feature stay as they are, since their senders weren't saved. To end one, withdraw it under People, or send it again to make it yours.

A district can't be given a name that differs from another's only in case or spacing. Letters that only look alike, such as a Latin and a Cyrillic "o", aren't caught.

## Starting it
This needs Node 22.15 or later.

    ADMIN_EMAIL=you@example.com ADMIN_PASSWORD=a-long-password TIME_ZONE=America/Denver stet run --watch

Open http://127.0.0.1:8081 and sign in as that first manager. Add districts, set their allowances, invite their engineers and post an outing. With no mail settings, invitations are printed in the terminal. The server also starts with no settings at all, but then nobody can sign in.

To check a change, run `stet prove --thorough` and `stet test --thorough --scripts`. If you change how the booking form looks, also run `stet test --browser src/booking_form.tests`, which needs Chromium.

## What's proved and what's tested
A proof covers the calls that finish without a panic, and takes Stet's store and sign-in on trust. Two things that many rules lean on are only tested: working out today's date in the region, and all that the screens show and send.

**Proved, for every outing:**
- Its shares of travel are whole half days that add up to it exactly. Each is in proportion to the district's working days, rounded down, and the leftovers go to the largest remainders, or in a tie to whoever joined later.
- It costs a district the days that it holds and its share of the travel, and nothing if it's canceled.
- When travel is divided, no share is more than going alone would cost, and a district that works fewer days never pays more travel than one that works more.
- A district that joins is charged just what was quoted for that many days, whichever free days it picks, if the outing hasn't changed meanwhile.
- Its working days are those between its travel out and its travel back.
- Once it's closed, a move changes no charge. A lost day takes one day off its district's charge, a day that's made up or put back adds one, and no other district's charge moves.

**Proved, for every change that the server saves.** Each is also checked before it's saved.
- No change to a district's own days, including a day that's made up or put back, raises its charges for the year past its allowance. Another district's change can, as NOTES.md explains.
- Closed outings never charge a district more than its allowance for the year.
- The truck is never on two outings on the same day.
- Closing fixes the shares just as they stood. Unless the outing is canceled, they never change, and nor do its plan or its districts. No district then holds more days, or is charged more, than at closing.
- No outing is reopened, and a canceled one never changes.
- No day is marked lost before it has come.
- An outing is never canceled while it has a reserved day that's earlier than today, or if it's closed and the day of leaving has passed.
- An outing's total of travel days doesn't change while anyone has days in it.
- No district is given a name that compares as equal to another's. Which names do is only tested.
- The districts in an outing keep their order of joining, and a newcomer goes last.
- Only a manager changes districts, allowances, an engineer's district, or an outing's plan or status, or renames anyone.
- An engineer changes only their own district's days. In an open outing that's only before the day that the truck leaves, and in a closed one it's only to make up a day, today or later.
- An engineer's change is never saved once 100 of theirs have been counted that day. That the count is right is only tested.
- Each change to an outing adds one entry to its history, which says who did it and when, and leaves out no change to the plan, the days, the lost days and their reasons, or the bridges. No entry is ever altered. That they're all listed, in order, and how they're worded, is only tested.

**Proved, of what the server works out:**
- A district's totals for the year count each of that year's saved outings once.
- These hold of the spreadsheet's rows. Writing them into the file, in the right columns and order and with no extra rows, is only tested.
  - A district's charges add up to just its charges for the year.
  - Its Allowance and Left are the ones that its own screen is sent, and only managers and its own engineers get them.
  - If its allowance is above 0, those people always get a row for it.
- A reservation is refused if the outing's total travel is more than the page showed. That doesn't hold a district to its quoted share, which can rise if another district changes its days, even just before Reserve is pressed.
- An outing's history comes at most 50 entries at a time.
- A district is due mail about an outing in just the cases that NOTES.md lists. That the mail is then queued, what it says, and that it arrives, are only tested.
- These checks refuse nothing that they should allow. That what was asked for is then saved is only tested.
  - Who may reserve, and whether the days and the truck are free.
  - Who may move a day, mark one lost, make one up or put one back, and which days.
  - Whether a reservation, a closing or a day given back fits the allowance.
  - Whether it's too late to cancel, and whether an engineer has reached 100 changes.
- An allowance is only looked up for a manager or for the district's own engineers. Changing it makes no difference to the balances, booking form or spreadsheet that anyone else is sent, or to how those are refused. That no other reply, and no mail, gives one away is only tested.

**Proved, of what the booking form works out from the outing that it last heard of.** That it's drawn, kept between changes and sent that way is only tested.
- A day is marked as held just when the district holds it, and any held day that a save would leave out is marked and listed as being given up.
- Ticks that match the held days follow a change to them, and any others stay as they are.
- A day that the district has just been given is either ticked, or the user is asked to choose. Until they do, the question stays unless the ticks come to match.

**Checked at every change, and tested:** no invitation is left waiting once the sender that's saved for it is disabled or demoted. That the right sender is saved, and that a withdrawn link fails, are only tested.

**Checked whenever an outing is made or read, and tested:** no day is held twice, nobody holds a lost day, and no travel day is reserved. It's proved that an outing which passes that check keeps all three rules.

**Only tested:** that an outing doesn't leave in the past, that only managers see email addresses or make someone a manager, the limits on a lost day's reason, the list of overruns, the spreadsheet's other columns, the mail about a lowered allowance, which saves count toward an engineer's limit, and invitations and signing in. The tests include people acting at once, screens that are out of date, lost replies, mail that's held up for weeks, restarts, and data that two earlier releases saved. They also play random steps against a plain model of the rules, the spreadsheet and the mail, over two years, past the day that the truck leaves, and after closing. Other random steps try the booking form, invitations and districts' names.

## The code
- share/ has the sums that the server and the page both use. Start with sharing.stet and outing.stet. amendment.stet has what can be done to a closed outing's days.
- src/ is the server. state.stet has the saved data and its rules, and access.stet says who may do what. exact.stet and privacy.stet are only for the proofs.
- site/ is the page, which starts in site/src/app.stet. ticks.stet has the booking form's rules, which take the place of a form's own `edits` for the days. The page's tables, dialogs, menus, toasts, tooltips and icons are Stet's own. The calendar and the year's chart are drawn by hand, since their cells are days and not records for extra/data_table to sort or filter.

## Putting it online
Stet's pages are experimental, and `stet doc KNOWN.pages` lists their known bugs.

For a hosting service, run `stet release --verify --target x86_64-linux-gnu` and then `stet deploy docker`, which adds a Dockerfile and out/backup. Ship everything in out/, and give it these settings. `stet doc DEPLOY BACKUPS` has the rest. Take a backup before upgrading, since an earlier release won't start on data that it can't hold, such as a lost day or an invitation's sender.
- HOST=0.0.0.0 serves other machines, and PORT is 8080 by default. HOSTS lists the names that people call it by, separated by commas, such as notes.example.com or a router's nas.lan or nas.fritz.box. The server refuses any other, apart from an address or a local name such as localhost.
- STET_BEHIND_PROXY=https says that a proxy in front of it handles TLS. With no proxy, as on a local network, set it to `none`. Passwords and cookies then travel unencrypted.
- DATA is the folder that it saves in, which has to be on a disk that lasts. After the first start, set DATA_THERE=1, so that it won't start empty if that disk is missing. Back it up with `out/backup --from FOLDER --to NEW_FOLDER`, and never with cp.
- ADMIN_EMAIL and ADMIN_PASSWORD add a fleet manager. Use an address that's yours, since its mail can reset the password. If no manager can sign in, a new address adds another. Any manager can demote or disable the others.
- SMTP is the mail relay's HOST:PORT, and SMTP_LOGIN is user:password@HOST if it needs a login. MAIL_FROM is the sender's address, and SITE_URL is where a mail's links lead.
- TIME_ZONE is the region's, such as America/Denver, and is UTC by default. It decides when a day begins, for the truck's leaving, for canceling, for lost and make-up days, and for an engineer's 100 changes.
