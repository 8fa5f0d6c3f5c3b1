# Notes
"Today" and "a day" are the region's, by TIME_ZONE.

## Rules that must always hold
Who may see and do what:
- Nobody gets in without an invitation from a fleet manager, and a visitor sees nothing.
- No invitation can be accepted once its sender is disabled or demoted, unless it was last sent before senders were saved.
- Everyone who is signed in sees the calendar, and each outing's days, shares and history. Only managers see email addresses.
- A district's allowance is seen only by its own engineers and the managers, in mail and the spreadsheet as well.
- An engineer changes nothing but their own district's days. In an open outing they reserve and withdraw until the day before the truck leaves. In a closed one they only make up a day, today or later.
- Only a manager changes districts, allowances, people's names and jobs, or an outing's plan or status. A manager can change any district's days, and is the only one who can move a day, mark one lost or put one back.
- No engineer makes more than 100 changes in a day, over all outings together. Managers have no limit.

The truck:
- The truck is never on two outings on the same day.
- No day is held twice, nobody holds a lost day, and no travel day is reserved for work.
- No day is marked lost before it has come.
- An outing is never canceled while it has a reserved day in the past, and a closed one is never canceled after the day that the truck leaves. A canceled outing charges nobody, frees its dates, stays on record and never changes.

Travel:
- An outing's travel is shared in whole half days that add up to it exactly. Each share is in proportion to the district's working days, rounded down, and the half days left over go to the largest remainders, or in a tie to the district that joined later.
- A district that joins goes last in the order of joining. It keeps its place when it changes its days, and loses it when it withdraws.
- A district that works fewer days never pays more travel than one that works more, and joining never costs more than going alone.
- An outing's total of travel days doesn't change while anyone has days in it.
- A district never signs up for an outing whose total travel is more than it was shown. If the manager has changed that total meanwhile, the reservation is stopped, and can be made again. The district's own share is only sure to be as quoted if the outing hasn't changed at all.
- Once an outing is closed, its plan is fixed, and nobody can join or withdraw. Unless it's canceled, its shares go by the days at closing and never change, and it charges each district just its share and the days that it holds, which is never more than at closing.

Allowances:
- No district goes past its allowance by a change to its own days, whether it reserves them or has one made up or put back. That counts its working days and its shares of travel as they then stand. A change isn't refused for leaving another district over.
- What closed outings have charged a district in a year is never more than its allowance.

What people are shown and told:
- The booking form never shows a day as a district's when it isn't, or as free when it's held. A save never gives up a day unless the form showed that it would.
- In the spreadsheet, Allowance and Left are always those on the district's own screen for that year, and its figures under Charged add up to just its charges for the year.
- Every change to an outing is recorded once, with what changed, who made it and when. The record is never altered.
- When a manager changes a district's days, or the area or dates of an outing that it has days in, its engineers are told, even if mail is down or the server restarts.

## Other rules
Outings:
- An outing is some whole days of travel out, at least one working day, and some whole days of travel back, on any days of the week. It lasts up to 60 days, and lies within one year, whose allowances it's charged to.
- An outing can't be posted or moved to leave in the past. Its leaving can be put off even after that day has come, so long as no reserved day has passed, and engineers can then change their days again.
- An outing that nobody has joined can't be closed, only canceled.
- When it's too late to cancel, the manager's screen says what to do instead. An open outing can be closed, or have its unworked days taken off first. A closed one can have days marked lost, and from the day after it returns, its screen has neither that notice nor the button for canceling.
- An outing's history is shown 50 entries at a time, newest first.

Allowances:
- The year is the calendar year, and unused days don't carry over. A district with no allowance for a year has none to spend.
- A district that's over its allowance is shown the overrun, and so are the managers. It can still make any change that doesn't raise its charge, but an outing can't be closed while that would overdraw the allowance.
- An offer on the calendar says when it costs more than the district has left in the outing's own year.

After closing:
- A spare day is a working day that nobody holds and that isn't lost. A manager can move any held day to any spare day, past or to come, and the old day becomes spare.
- Marking a day lost takes a reason, not blank and of up to 200 characters, which everyone can read. The district's charge falls by one day. It keeps its share of travel and its saving, even if it loses all its days.
- A district that holds fewer days than at closing can get them back, each for one day and no travel. It makes one up on a spare day, which leaves the old day marked lost, or a manager puts back a lost day. A manager can give it a spare day in the past too.
- A district is told how many fewer days it holds than at closing, and separately if its allowance or the spare days have run out. The table of shares then adds the days at closing.

The booking form:
- A held day has its district's name, a ticked day that isn't held reads "Not yet reserved", and a held day that's unticked has the name and "Giving up". While the ticks differ from the held days, the card says that they aren't saved, which days they'd reserve and give up, and what the charge would be.
- When the held days change, as by someone else's save or withdrawal, ticks that matched them follow, and what's typed under bridges stays. A tick on a day that's no longer free doesn't count against a match. If the ticks differed, the card names the days now held, and nothing can be saved until the user keeps their ticks or takes those days, or the two come to match. Keeping the ticks doesn't save them.
- Withdrawing empties the form that it was done from, including the bridges. After a reload or Back, the ticks start from the days then held. An unsaved tick or untick may be put back, marked as unsaved, but only while the district holds the same days as when it was made.

An engineer's 100 changes:
- Reserving, changing days or bridges, withdrawing and making up a day each count as one. A refused attempt doesn't, and nor does a save that changes nothing.
- The count is taken from the history. So signing in again or a restart doesn't reset it, and a manager who becomes an engineer keeps what they've already done that day.

The spreadsheet:
- Work counts the days held now, and Lost those that stand marked lost, made up or not. Allowance is the district's for the year, and Left is that less all of the year's charges, open and closed. Both are the same on each of its rows and have one decimal, and Left is a negative number if the district is over.
- A district with an allowance above 0 and no other row gets one at the end, with no outing, and 0.0 from Work to Lost. These rows are in the order that the districts were added.
- In an engineer's spreadsheet, other districts' Allowance and Left are empty. Those districts get no row at the end either, since it would show that they have an allowance.

Districts and invitations:
- Districts can be renamed but not removed, and none can be given a name that reads the same as another's. Names are compared without case, zero-width spaces or spaces at their ends, and with any run of white space, such as tabs and no-break spaces, as one space.
- An invitation belongs to the manager who sent it last, even if another has since changed its job. Disabling a manager or making them an engineer withdraws all of theirs that haven't been accepted, and the screen lists those people. Enabling or promoting the manager brings none back, but the people can be invited afresh.

Mail, which goes to each of a district's engineers who has accepted their invitation and isn't disabled:
- A district gets mail about an outing when a manager changes its days in any way. If it has days or a share there, it also gets mail when the area or the day of leaving or returning changes, when the outing is closed or canceled, and when a change to another district's days raises its charge. Nothing else about an outing sends mail, and a district's own change sends it none.
- That mail says what happened, and gives the area, the dates, and the district's days and charge just after it, or says that it has none and what it still pays. On closing, it says that the share of travel is fixed, and the most that the charge will be.
- A district also gets mail when a manager lowers its allowance to less than its charges for the year, open and closed together. That gives the year, the allowance, the charges and the excess, and isn't sent to someone who has left the district while it was waiting.
- Mail is tried until the relay takes it, however long that is. While it waits, nothing changes it or takes it back but a later mail to the same engineer about the same outing, or about the same year's allowance, which replaces it.
