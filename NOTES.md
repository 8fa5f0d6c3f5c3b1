# Notes

## Open questions
The brief is silent on these. Each says what the app does today. The first five can hurt someone, so they need the owner's answer before a release.

- **Is an allowance a hard limit?** Yes. But one district's change can raise the others' travel, as a withdrawal does, and so leave one of them over its allowance through no act of its own. The change goes through, that district and the manager are both shown the overrun, and the days can't be fixed until they fit. A withdrawal late on the eve of leaving gives the others no time to answer, so a district can end up working days that it can't pay for. The alternatives are to refuse such a withdrawal, or to stop withdrawals some days earlier.
- **Should a district be told when a manager changes its plans?** It gets no mail. A manager can add or remove its days, cut its allowance below what it has reserved, or change the area and dates of an outing that it has joined, so long as its days stay working days. The alternative is to mail its engineers, or to fix the area once anyone has joined.
- **Can a manager undo a trip that has begun?** Yes, until it's closed. Canceling it then charges nobody for days that were worked, and putting off the day that it leaves lets engineers withdraw again. The app doesn't know whether the truck really left. The alternative is to refuse both from that day.
- **What if a closed outing is rained off?** Its charges stand, its dates stay taken, and it can't be reopened, even if it was closed before it left. The manager can raise the districts' allowances to make up for it. The alternative is to let a closed outing be canceled until it leaves.
- **Is there a limit on how often an engineer can change their days?** No. Each change is kept for good and can send the other districts mail, so a script with an engineer's password could fill the server's memory, at several MB a second, until a manager disables the account. The alternative is a limit on each account's calls.
- **Who takes a leftover half day when remainders are equal?** The district that joined the outing later.
- **Can a district withdraw once the truck has left, if the outing isn't closed yet?** No, since that would leave the others with its part. The manager can still correct its days.
- **Is the year a calendar year?** Yes, and unused days don't carry over.
- **May districts see each other's allowances?** No. They do see each other's days and shares in an outing.

## Rules that must always hold
Who may see and do what:
- Nobody gets in without an invitation from a fleet manager, and a visitor sees nothing.
- Everyone who is signed in sees the calendar, and each outing's days, shares and history.
- Only a manager adds districts, sets allowances, renames people and says which district an engineer works for.
- Only a manager posts, edits, closes or cancels an outing.
- An engineer reserves and withdraws days only for their own district, and only before the day that the truck leaves. A manager can do so for any district until the outing is closed.
- A district's allowance is seen only by its own engineers and the managers.
- Only managers see people's email addresses.

The truck:
- The truck is never on two outings on the same day.
- No day is reserved twice, and no travel day is reserved for work.
- An outing's total of travel days doesn't change while anyone has days in it.
- A district never signs up for more travel than it was shown. If the manager has changed that meanwhile, the reservation is stopped, and can be made again.

Travel:
- An outing's travel is shared in whole half days that add up to it exactly.
- Each share is in proportion to the district's working days, rounded down, and the half days left over go to the largest remainders.
- A district that joins goes last in the order of joining. It keeps its place when it changes its days, and loses it when it withdraws.
- A district that works fewer days never pays more travel than one that works more.
- Joining an outing never costs more than going alone.
- A district that joins is charged what it was quoted for that many days, if the outing hasn't changed meanwhile.
- Once an outing is closed, nothing in it changes. Its shares are fixed, and nobody can withdraw.

Allowances:
- No district can reserve its way past its allowance, counting its working days and its shares of travel as they then stand.
- What closed outings have charged a district in a year is never more than its allowance.

History:
- Every change to an outing is recorded once, with what changed, who made it and when. The record is never altered.

## Other rules
- An outing is some whole days of travel out, at least one working day, and some whole days of travel back. Any day of the week can be one of those.
- An outing lasts up to 60 days, and lies within one year, whose allowances it's charged to.
- An outing can't be posted or moved to leave in the past.
- Going alone means the same working days and all of the outing's travel.
- A district with no allowance for a year has none to spend.
- A district that's over its allowance can still make any change that doesn't raise its charge.
- An outing that nobody has joined can't be closed, only canceled. A canceled outing charges nobody, frees its dates, and stays on record.
- An outing's history is shown 50 entries at a time, newest first.
- Districts can be renamed but not removed, and no two have the same name, ignoring case and any spaces at its ends.
- A district's engineers get mail when an outing that it has days in is closed or canceled, or when another district's change raises its charge. If mail is held up, each engineer gets only the latest news of each outing.
