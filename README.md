# Days with the Bridge Truck

A region's calendar for its one bridge inspection truck. The fleet manager gives each district a yearly allowance of days, and posts outings to distant areas. District engineers reserve working days in an outing, and see beforehand what joining saves over going alone. The travel is shared among them in half days, in proportion to their working days, and is fixed when the manager closes the outing.

NOTES.md has the rules, and the questions that the brief left open.

## Starting it
This needs Node 22.15 or later.

    ADMIN_EMAIL=you@example.com ADMIN_PASSWORD=a-long-password TIME_ZONE=America/Denver stet run --watch

Open http://127.0.0.1:8081 and sign in as that first manager. Add districts, set their allowances, invite their engineers and post an outing. With no mail settings, invitations are printed in the terminal. The server also starts with no settings at all, but then nobody can sign in.

To check a change, run `stet prove --thorough` and `stet test --thorough --scripts`.

## What's proved and what's tested
**Proved, for every input or every mutation:**
- An outing's shares of travel are whole half days that add up to it exactly. Each is the district's proportional part rounded down, and the leftovers go to the largest remainders, or in a tie to whoever is later in the outing's list. That the list is in the order of joining is only tested.
- When travel is divided, no share is more than going alone would cost, and a district that works fewer days never pays more travel than one that works more.
- Closing fixes the days and shares just as they stood, and a closed or canceled outing never changes.
- An outing's total of travel days doesn't change while anyone has days in it.
- Only a manager changes districts, allowances, an engineer's district, or an outing's plan or status.
- An engineer changes only their own district's days, and only before the day that the truck leaves. Working out today's date in the region is only tested.
- Each change to an outing adds to its history in its maker's name, and the history is never altered. That an entry describes the change correctly is only tested.
- A saved allowance is only read for a manager, for the district's own engineers, or by the rules that check each change. That no reply gives one away indirectly is only tested.

**Checked on every change before it's saved, and tested, but not proved:**
- No district reserves its way past its allowance, and closed outings never charge it more than that.
- The truck is never on two outings at once, no day is reserved twice, and no travel day is reserved.

**Only tested:** a district's totals for the year, the quotes, the spreadsheet, mail, signing in, and everything that the screens show. The tests include a plain model of the rules, people acting at once, screens that are out of date, lost replies and restarts.

## The code
- share/ has the sums that the server and the page both use. Start with sharing.stet and outing.stet.
- src/ is the server. state.stet has the saved data and its rules, and access.stet says who may do what.
- site/ is the page, which starts in site/src/app.stet. Its tables, dialogs, menus, toasts, tooltips and icons are Stet's own. The calendar and the year's chart are drawn by hand, since their cells are days and not records for extra/data_table to sort or filter.

## Putting it online
Stet's pages are experimental, and `stet doc KNOWN.pages` lists their known bugs.

For a hosting service, run `stet release --verify --target x86_64-linux-gnu` and then `stet deploy docker`, which adds a Dockerfile and out/backup. Ship everything in out/, and give it these settings. `stet doc DEPLOY BACKUPS` has the rest.
- HOST=0.0.0.0 serves other machines, and PORT is 8080 by default. HOSTS lists the names that people call it by, separated by commas, such as notes.example.com or a router's nas.lan or nas.fritz.box. The server refuses any other, apart from an address or a local name such as localhost.
- STET_BEHIND_PROXY=https says that a proxy in front of it handles TLS. With no proxy, as on a local network, set it to `none`. Passwords and cookies then travel unencrypted.
- DATA is the folder that it saves in, which has to be on a disk that lasts. After the first start, set DATA_THERE=1, so that it won't start empty if that disk is missing. Back it up with `out/backup --from FOLDER --to NEW_FOLDER`, and never with cp.
- ADMIN_EMAIL and ADMIN_PASSWORD add a fleet manager. Use an address that's yours, since its mail can reset the password. If no manager can sign in, a new address adds another. Any manager can demote or disable the others.
- SMTP is the mail relay's HOST:PORT, and SMTP_LOGIN is user:password@HOST if it needs a login. MAIL_FROM is the sender's address, and SITE_URL is where a mail's links lead.
- TIME_ZONE is the region's, such as America/Denver, and is UTC by default. It decides when the day that the truck leaves begins.
