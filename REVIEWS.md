# Reviews

## 2027-01-09, of commit 7bc7d4f
I found one bug, on the booking form. I found none in the shares, the allowances, the spreadsheet or who may do what.

The cases below use `set_up_region` in src/region.tests. North, Coast and Hills are allowed 20, 10 and 5 days, and Salt Canyon runs from April 5 to 18, with 2 days out and 2 back.

### What I tried
- **The built server,** with a mail relay that refused one address. Nine callers sent random reservations, withdrawals, closings and amendments at once, while it was killed three times. The history had one entry for each accepted change, and the shares, balances and spreadsheet matched sums that I worked out separately.
- **The built page in Chromium,** in another time zone than the region's, from an invitation through closing, a lost day and a make-up day to the download.
- **Scenes** of two people editing the same days or plan, an engineer who changes district mid-form, lost replies, screens left open over midnight and New Year, sorting and filtering, random clicks, and a 60-day outing with 32 districts.
- Strangers, disabled accounts, repeated invitations, and odd names, reasons, addresses and years. I didn't open the download in a spreadsheet program.

### Bug: when two people change a district's days, the form calls a held day free and flags the wrong day
- **Input:** North has April 7 to 9, and Coast has April 13. Nina, of North, opens the outing and ticks April 10. Ned, also of North, then saves April 7, 8, 9 and 11. Once her screen has followed that, Nina presses Save changes.
- **Right answer:** the form asks her to choose between her days and his, so it should show that North now holds April 11, and that this is the day at stake.
- **What it did:** April 11 is labeled "Free", with no mark. April 16, which nobody touched, turns red, and has "This changed while you were editing", Keep mine and Use theirs inside its square. Keep mine and Save changes then give up Ned's April 11. Only the history, further down, names that day. It's the same if a manager made the other change. At 390 pixels wide, the next square cuts the buttons to "Keep r" and "Use th".

### For the owner to decide
I saw each of these. The rules allow them or are silent, but they could hurt someone.
1. **A district can sign up for a larger share than it was shown.** North has April 7 to 9. Coast ticks April 13, is quoted 2 days, of which 1 is travel, and presses Reserve just as North withdraws. It's accepted at 5 days, of which 4 are travel, and isn't stopped to look again. NOTES.md's "never signs up for more travel than it was shown" holds only of the outing's total.
2. **A late withdrawal can strand a district.** North has April 7 to 12, and Hills has April 13 to 15. North withdraws on April 4, for nothing. From April 5, Hills is 2 days over its allowance and can't withdraw, and the outing can't be closed until the manager raises that allowance or takes off days.
3. **Travel that has been driven can be wiped.** In that case the manager can still cancel on April 12, a week after the truck left, since no reserved day has passed. Nobody is charged.
4. **Travel that wasn't driven can't be.** If a closed outing is rained off and isn't canceled by the end of April 5, it never can be. With all of its days marked lost, North still pays 3 days.
5. **A day that's marked lost by mistake can't be put back once it's made up.** On April 8 the manager marks North's April 7 lost, and Nina takes April 15 for it. Putting back April 7 is refused, and so is marking April 15 lost before it comes. North has the truck for four days and pays for three.
6. **A disabled manager's invitations still work.** One invites a new manager and is then disabled. The link still gives a manager's account, so whoever disables a manager should also check People for invitations.
7. **Mail that's held up can be untrue when it arrives.** With mail down, the manager moves North's days, cuts its allowance to 1 and restores it, and North withdraws. North is then told that it has those days, and that it's 3½ days over.
8. **An engineer's spreadsheet isn't the whole report,** and doesn't say so. Other districts' Allowance and Left are empty, and Hills, with no outing, has no row. This is NOTES.md's open question.
