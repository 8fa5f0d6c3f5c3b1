# Days with the Bridge Truck

This is a web app for districts that share one bridge inspection truck. The fleet manager gives each district a yearly allowance of days, and posts outings to distant areas. District engineers reserve working days in an outing. Each district is charged its own days and a share of the outing's travel, and is shown what that saves over going alone and paying for all of the travel. The shares are fixed when the manager closes the outing.

After closing, days can still be moved, marked lost and made up. Districts get mail when a manager changes their plans, and each year's charges can be downloaded as a spreadsheet. SPEC.md is the owner's brief, and NOTES.md has the rules.

## Try it
You need Stet, and Node 22.15 or later. In a fresh copy of this folder, start the server:

    ADMIN_EMAIL=you@example.com ADMIN_PASSWORD=a-long-password TIME_ZONE=America/Denver stet run --watch

This example is set in next year, so it works on any date.

1. Open http://127.0.0.1:8081, and sign in with that address and password. You're the fleet manager.
2. Under **Districts**, use **Add a district** to add North and then Coast.
3. Press the arrow to the right of the year, to go to next year. Use **Set allowance** to give North 20 days and Coast 10.
4. Under **Calendar**, press **Post an outing**. Its area is Salt Canyon, and it leaves on April 5 of next year and returns on April 18. Enter 2 days to get there and 2 to get back, and press **Post**.
5. Under "Act for a district", press **North**. Tick April 7, 8 and 9, and press **Reserve** and then **Done**. For now, North pays for all 4 days of travel.
6. Press **Coast**, and tick April 13. The card says "Sharing saves 3 days". Press **Reserve**.
7. Press **Close outing**, and then **Close it**.

North has three of the four working days, so it pays three quarters of the travel. The outing's table now shows these figures, in days:

| District | Work | Exact part | Travel share | Charged | Saved |
|-|-|-|-|-|-|
| North | 3 | 3.00 | 3 | 6 | 1 |
| Coast | 1 | 1.00 | 1 | 2 | 3 |

Under **Districts**, next year shows that North has 14 days left and Coast has 8, and that sharing has saved 4 days in all.

In real use, engineers reserve their own district's days, and you invite them under **People**. Until mail is set up, each invitation is printed in the terminal.

## What could trip you up
- **A quote isn't a promise.** A reservation is stopped if the outing's total travel has changed, but it isn't held to its quoted share or to the area.
- **A share can rise until the outing is closed.** That can happen when another district cuts its days or withdraws, even the day before the truck leaves. Because of rounding, it can also happen when one joins. A district can end up over its allowance that way, so close outings early.
- **Canceling doesn't always match what was driven.** A closed outing that isn't canceled by the end of its day of leaving keeps its travel charges, even if the truck never went. An open one can be canceled after the truck has left, so long as no reserved day has passed, and then nobody pays.
- **Put back a mistaken loss before it's made up.** Once a district has as many days as at closing, a day that was marked lost can't be put back.
- **Mail that was held up can be out of date.** News of an outing can also reach an engineer who has changed district meanwhile.
- **On a slow line, a new year's heading can stand over the old year's figures.** Before you set an allowance, check the year in the field's label.
- **An expired invitation still reads "Invited".** Its link lasts a week, so invite the person again after that.
- **An invitation from before senders were saved outlasts its sender.** Disabling or demoting them doesn't withdraw it, so do that under People.
- **A new ADMIN_EMAIL always adds a manager.** The old account keeps its powers, and both are named "Fleet manager" until you rename one.
- **Two districts' names can look alike** if they use different letters, such as a Latin and a Cyrillic "o".

## What's proved and what's tested
A proof covers every call that doesn't panic, and takes Stet's store and sign-in on trust. Working out today's date, and all that the screens show and send, are only tested.

These are proved:
- An outing's travel is shared in proportion to the working days, in whole half days that add up exactly, and the leftovers go to the largest remainders. A district is charged its days and its share.
- Closing fixes the shares as they stood. Unless the outing is canceled they never change, and no district is charged more than at closing.
- No change to a district's own days raises its charges past its allowance, and closed outings never charge more than that. The checks of the allowance and of free days refuse nothing that they should allow.
- The truck is never on two outings on the same day, and an outing is never canceled while it has a reserved day in the past.
- Only a manager changes districts, allowances, or an outing's plan or status. An engineer changes only their own district's days.
- Each change to an outing adds one true entry to its history, and no entry is ever altered.
- A district's allowance makes no difference to the balances, booking form or spreadsheet that other districts are sent. That no other reply or mail gives it away is only tested.
- A district's totals and its rows of the spreadsheet add up to its charges for the year. Writing the file is only tested.
- A district is due mail about an outing in just the cases that NOTES.md lists. Queuing, wording and delivering it are only tested.

The server checks on every change that no day is held twice, that nobody holds a lost day or a travel day, and that no invitation is left waiting once its saved sender is disabled or demoted.

`stet prove --list-claims` lists the smaller claims too. Take any other rule as only tested, including those on signing in and on who sees email addresses. The tests cover the example above, people acting at once, lost replies, mail outages, restarts and earlier releases' data. They also play random steps against plain models of the rules.

## Changing it
Read AGENTS.md first. To check a change, run `stet prove --thorough` and `stet test --thorough --scripts`. If you change how the booking form looks, also run `stet test --browser src/booking_form.tests`, which needs Chromium.

- share/ has the sums that the server and the page both use. Start with sharing.stet and outing.stet.
- src/ is the server. state.stet has the saved data and its rules, access.stet says who may do what, and saving.stet saves each change to an outing. exact.stet and privacy.stet are only for the proofs, and helpers/ is only for the tests.
- site/ is the page, which starts in site/src/app.stet. Its tables, dialogs, menus, toasts, tooltips and icons are Stet's own. The calendar and the year's chart are drawn by hand, since their cells are days and not records for extra/data_table to sort or filter. ticks.stet has the booking form's rules, which take the place of a form's own `edits` for the days.

## Putting it online
Stet's pages are experimental, and `stet doc KNOWN.pages` lists their known bugs.

For a hosting service, run `stet release --verify --target x86_64-linux-gnu` and then `stet deploy docker`, which adds a Dockerfile and out/backup. Ship everything in out/, and give it these settings. `stet doc DEPLOY BACKUPS` has the rest. Take a backup before upgrading, since an earlier release won't start on data that it can't hold, such as a lost day or an invitation's sender.
- HOST=0.0.0.0 serves other machines, and PORT is 8080 by default. HOSTS lists the names that people call it by, separated by commas, such as notes.example.com or a router's nas.lan or nas.fritz.box. The server refuses any other, apart from an address or a local name such as localhost.
- STET_BEHIND_PROXY=https says that a proxy in front of it handles TLS. With no proxy, as on a local network, set it to `none`. Passwords and cookies then travel unencrypted.
- DATA is the folder that it saves in, which has to be on a disk that lasts. After the first start, set DATA_THERE=1, so that it won't start empty if that disk is missing. Back it up with `out/backup --from FOLDER --to NEW_FOLDER`, and never with cp.
- ADMIN_EMAIL and ADMIN_PASSWORD add a fleet manager. A new server starts without them, but then nobody can sign in. Use an address that's yours, since its mail can reset the password. Any manager can demote or disable the others.
- SMTP is the mail relay's HOST:PORT, and SMTP_LOGIN is user:password@HOST if it needs a login. MAIL_FROM is the sender's address, and SITE_URL is where a mail's links lead.
- TIME_ZONE is the region's, such as America/Denver, and is UTC by default. It decides when a day begins, for the truck's leaving, for canceling, for lost and make-up days, and for an engineer's 100 changes.
