# Reviews

## 2027-01-09, of commit 7bc7d4f
I found one bug, on the booking form. I found none in the shares, the allowances, the spreadsheet or who may do what.

The cases below use `set_up_region` in src/region.tests. North, Coast and Hills are allowed 20, 10 and 5 days, and Salt Canyon runs from April 5 to 18, with 2 days out and 2 back.

### What I tried
- **The built server,** with a mail relay that refused one address. Nine callers sent random reservations, withdrawals, closings and amendments at once, while it was killed three times. The history had one entry for each accepted change, and the shares, balances and spreadsheet matched sums that I worked out separately.
- **The built page in Chromium,** in another time zone than the region's, from an invitation through closing, a lost day and a make-up day to the download.
- **Scenes** of two people editing the same days or plan, an engineer who changes district mid-form, lost replies, screens left open over midnight and New Year, sorting and filtering, random clicks, and a 60-day outing with 32 districts.
- Strangers, disabled accounts, repeated invitations, and odd names, reasons, addresses and years. I didn't open the download in a spreadsheet program.

### Bug: when two people change a district's days, the form calls a held day free and flags the wrong day
- **Input:** North has April 7 to 9, and Coast has April 13. Nina, of North, opens the outing and ticks April 10. Ned, also of North, then saves April 7, 8, 9 and 11. Once her screen has followed that, Nina presses Save changes.
- **Right answer:** the form asks her to choose between her days and his, so it should show that North now holds April 11, and that this is the day at stake.
- **What it did:** April 11 is labeled "Free", with no mark. April 16, which nobody touched, turns red, and has "This changed while you were editing", Keep mine and Use theirs inside its square. Keep mine and Save changes then give up Ned's April 11. Only the history, further down, names that day. It's the same if a manager made the other change. At 390 pixels wide, the next square cuts the buttons to "Keep r" and "Use th".

### For the owner to decide
I saw each of these. The rules allow them or are silent, but they could hurt someone.
1. **A district can sign up for a larger share than it was shown.** North has April 7 to 9. Coast ticks April 13, is quoted 2 days, of which 1 is travel, and presses Reserve just as North withdraws. It's accepted at 5 days, of which 4 are travel, and isn't stopped to look again. NOTES.md's "never signs up for more travel than it was shown" holds only of the outing's total.
2. **A late withdrawal can strand a district.** North has April 7 to 12, and Hills has April 13 to 15. North withdraws on April 4, for nothing. From April 5, Hills is 2 days over its allowance and can't withdraw, and the outing can't be closed until the manager raises that allowance or takes off days.
3. **Travel that has been driven can be wiped.** In that case the manager can still cancel on April 12, a week after the truck left, since no reserved day has passed. Nobody is charged.
4. **Travel that wasn't driven can't be.** If a closed outing is rained off and isn't canceled by the end of April 5, it never can be. With all of its days marked lost, North still pays 3 days.
5. **A day that's marked lost by mistake can't be put back once it's made up.** On April 8 the manager marks North's April 7 lost, and Nina takes April 15 for it. Putting back April 7 is refused, and so is marking April 15 lost before it comes. North has the truck for four days and pays for three.
6. **A disabled manager's invitations still work.** One invites a new manager and is then disabled. The link still gives a manager's account, so whoever disables a manager should also check People for invitations.
7. **Mail that's held up can be untrue when it arrives.** With mail down, the manager moves North's days, cuts its allowance to 1 and restores it, and North withdraws. North is then told that it has those days, and that it's 3½ days over.
8. **An engineer's spreadsheet isn't the whole report,** and doesn't say so. Other districts' Allowance and Left are empty, and Hills, with no outing, has no row. This is NOTES.md's open question.

## 2027-01-09, a second review, of commit 2538d2e
I found two more bugs on the booking form, both close to the one above, which is still there. I found none in the server.

Unless a case says otherwise, it starts from `set_up_shared_outing`, where North has April 7 to 9 and Coast has April 13. I saw both bugs in scenes and in Chromium against the built server.

### What I tried
- **The page:** changing a tick back, withdrawing mid-edit, Back and reload with unsaved ticks, a slow or dead line, confirmations left open for half an hour, and a session that ends mid-form. I also tried five browser languages, and long names on a phone and a tablet.
- **People:** inviting an address that has an account, an expired invitation, a manager demoted and an engineer moved with screens open, and ADMIN_EMAIL set to an engineer's address, an invited one and a new one.
- **Mail:** up to 60 messages stuck behind five kinds of refusal, which held up good mail for 27 seconds at most. Mail that was queued under missing or wrong settings arrived once they were mended.
- **The data folder:** through a link, with a second server on it, and with its journal halved, emptied, altered or removed. The second server and the damaged journals were refused at the start.
- **Size:** 60 districts over ten years, with 366 outings in one year and 58 districts in one outing. No query that I timed took a tenth of a second. An outing on the last day of 9999 worked too.
- I couldn't try `out/backup`, which this copy of the toolchain can't write, or a spreadsheet program.

### Bug 1: once a day is unticked and ticked again, the form stops showing the district's real days
- **Input:** Nina opens the outing, unticks April 7 and ticks it again, so her form looks just as it did. The manager then moves North to April 14 and 15.
- **Right answer:** her screen shows North on April 14 and 15, charged 4½ days, since she has changed nothing. It does that if the day that she ticks again is April 9.
- **What it did:** April 7 to 9 stay "North", April 14 and 15 are "Free", and her card says "Charged 6 days", while the table of shares says 4½. There's no warning, and it's the same an hour later. If she then types a bridge and saves, she gets the misplaced question of the first review's bug, and Keep mine and Save changes undo the manager's move. April 8 does the same as April 7.

### Bug 2: after a withdrawal with an unsaved tick, the days still look held
- **Input:** Nina ticks April 10, thinks better of it, and presses Withdraw and then Withdraw it. Nobody else does anything.
- **Right answer:** April 7 to 9 show as free and no charge is shown, as they do after a reload. The confirmation has just said "Its days become free".
- **What it did:** North is withdrawn, but April 7 to 10 stay ticked and labeled "North", and the card says "Charged 7 days". If she presses Reserve to take them again, it's refused with "this has changed since you opened it", and April 16 asks her to choose between Keep mine and Use theirs, though the only change was her own.

### For the owner to decide
These go on from the eight above, and I saw each of them.

9. **A day that was never reserved can look reserved, even after a reload.** Hana ticks April 11, doesn't press Reserve, and reloads. The day still reads "Hills" and her card says "Charged 2 days". Nothing says that it's unsaved, though the table of shares leaves Hills out.
10. **On a slow line, an allowance can go to the wrong year.** With replies taking 5 seconds, the manager presses Next year on Districts, and at once sets North's allowance to 30. The screen says 2028, over 2027's figures and a loading bar, and it's 2027's allowance that becomes 30. Only the field's label, "Days in 2027", gives that away. Likewise, with the line down, Next month shows an April with no outing, beside a notice that the page isn't up to date.
11. **A district can be charged more because another one joins.** An outing has 1 day of travel. Coast has 2 working days and pays no travel, and North has 6 and pays it all. Hills joins for 1 day and pays none, and Coast's share rises to ½. With an allowance of 2, Coast is now over, and the outing can't be closed. Largest remainders do this, but the screens offer "more company on an outing" as a cure for being over.
12. **A reservation isn't stopped when the outing's area changes.** In an outing that nobody has joined, Nina ticks April 10, and the manager changes Salt Canyon to Pine Gap. Her Reserve goes through for Pine Gap, without the second look that a change of travel gets.
13. **An engineer who has changed district can get the old one's mail.** With mail down, the manager changes North's days and then moves Ned to Coast. He's later told that "your district's days" have changed, with North's days. Mail about an allowance is dropped in that case.
14. **A new ADMIN_EMAIL always adds a manager,** and not only when none can sign in, as README.md suggests. The old account keeps its powers. Both are named "Fleet manager", so the history can't tell them apart until one is renamed.
15. **An expired invitation looks like a live one.** Eight days on, People still says "Invited", and that engineer gets none of the district's mail. Inviting the same address again mends it.
