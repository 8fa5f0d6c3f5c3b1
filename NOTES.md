# Notes

## Open questions
There are none.

## Rules that must always hold
Who may see and do what:
- Nobody gets in without an invitation from a fleet manager, and a visitor sees nothing.
- No invitation can be accepted once its sender is disabled or demoted, unless it was last sent before senders were saved.
- Everyone who is signed in sees the calendar, and each outing's days, shares and history.
- Only a manager adds districts, sets allowances, renames people and says which district an engineer works for.
- Only a manager posts, edits, closes or cancels an outing. In a closed one, only a manager moves a day, marks one lost or puts one back.
- An engineer reserves and withdraws days only for their own district, and only before the day that the truck leaves. A manager can do so for any district until the outing is closed.
- In a closed outing, all that an engineer can do is make up a day for their own district, today or later, even after the truck has left.
- No engineer makes more than 100 changes in one day of the region, over all outings together. Managers have no limit.
- A district's allowance is seen only by its own engineers and the managers, in mail and the spreadsheet as well.
- Only managers see people's email addresses.

The truck:
- The truck is never on two outings on the same day.
- No day is held twice, nobody holds a lost day, and no travel day is reserved for work.
- A day is only marked lost if it's today or earlier in the region.
- An outing is never canceled while it has a reserved day that's earlier than today in the region. A closed one is never canceled after the day that the truck leaves.
- An outing's total of travel days doesn't change while anyone has days in it.
- A district never signs up for more travel than it was shown. If the manager has changed that meanwhile, the reservation is stopped, and can be made again.

The booking form:
- It never shows a day as a district's when it isn't, or as free when it's held.
- A save never gives up a day unless the form showed that it would.

Travel:
- An outing's travel is shared in whole half days that add up to it exactly.
- Each share is in proportion to the district's working days, rounded down, and the half days left over go to the largest remainders. In a tie, the district that joined later takes the half day.
- A district that joins goes last in the order of joining. It keeps its place when it changes its days, and loses it when it withdraws.
- A district that works fewer days never pays more travel than one that works more.
- Joining an outing never costs more than going alone.
- A district that joins is charged what it was quoted for that many days, if the outing hasn't changed meanwhile.
- Once an outing is closed, the rules of proportion go by the days at closing. Its plan is fixed, and nobody can join or withdraw.
- Unless it's canceled, a closed outing's shares of travel never change, and it charges each district just its share and the days that it holds, which is never more than at closing.
- A canceled outing never changes.

Allowances:
- No district can reserve its way past its allowance, counting its working days and its shares of travel as they then stand.
- No district gets a day back by going over its allowance, whether the day is made up or put back.
- What closed outings have charged a district in a year is never more than its allowance.

The spreadsheet:
- A figure under Allowance or Left is always the one that the district's own screen gives for that year.
- A district's figures under Charged add up to just its charges for the year.

History:
- Every change to an outing is recorded once, with what changed, who made it and when. The record is never altered.

Mail:
- When a manager changes a district's days, or the area or dates of an outing that it has days in, its engineers are told, even if mail is down or the server restarts.

## Other rules
- An outing is some whole days of travel out, at least one working day, and some whole days of travel back. Any day of the week can be one of those.
- An outing lasts up to 60 days, and lies within one year, whose allowances it's charged to.
- An outing can't be posted or moved to leave in the past.
- Going alone means the same working days and all of the outing's travel.
- The year is the calendar year, and unused days don't carry over. A district with no allowance for a year has none to spend.
- An allowance is a hard limit, but a withdrawal or other change goes through even if it leaves another district over. That district and the manager are shown the overrun, and the outing can't be closed while that would overdraw the allowance. Closing earlier is the manager's protection.
- A district that's over its allowance can still make any change that doesn't raise its charge.
- An outing that nobody has joined can't be closed, only canceled. A canceled outing charges nobody, frees its dates, and stays on record.
- To be rid of an open outing that has a reserved day in the past, the manager closes it, or first takes off the days that weren't worked. Its screen says so.
- The day of leaving can be put off even after it has come, so long as no reserved day has passed. Engineers can then change their days again.
- A spare day is a working day of a closed outing that nobody holds and that isn't lost. A manager can move any held day to any spare day, past or to come, and the old day becomes spare.
- Marking a day lost takes a reason, not blank and of up to 200 characters, which everyone can read. The district's charge falls by one day. Its share of travel and its saving stay, even if it loses all its days.
- A district that holds fewer days than at closing can make them up, one spare day at a time, each for one day and no travel. A manager can give it any spare day, or put back one of its lost days, under the same limits. A day that has been made up stays marked lost.
- The number of days that a district is told it can make up is how many fewer it holds than at closing. It's told separately if its allowance or the spare days have run out.
- A closed outing that's rained off can be canceled up to and including the day that the truck leaves. After that it keeps its dates and its shares, and through the day of returning its screen tells the manager to mark days lost instead. From the next day, the screen has neither that notice nor the button for canceling.
- Charges, balances and the spreadsheet's Work count the days held now. The spreadsheet's Lost counts the days that stand marked lost, made up or not. The table of shares adds the days at closing when any district holds fewer.
- The spreadsheet's Allowance is the district's for the year, and Left is that less all of the year's charges, open and closed. Both are the same on each of its rows, and have one decimal. Left is a negative number if the district is over.
- A district with an allowance above 0 and no other row in the spreadsheet gets one at the end, with no outing, and 0.0 from Work to Lost. These rows are in the order that the districts were added.
- In an engineer's spreadsheet, other districts' Allowance and Left are empty. Those districts get no row at the end either, since it would show that they have an allowance.
- On the booking form, a held day has its district's name, a ticked day that isn't held reads "Not yet reserved", and a held day that's unticked has the name and "Giving up". While the ticks differ from the held days, the card says that they aren't saved, which days they'd reserve and give up, and what the charge would be.
- Ticks that match the held days follow any change to them, and what's typed under bridges stays. A tick on a day that's no longer free doesn't count against a match.
- If the held days change while the ticks differ from them, the card names the days now held, and nothing can be saved until the user keeps their ticks or takes those days, or the two come to match. Keeping the ticks doesn't save them.
- Withdrawing empties the form that it was done from, including the bridges. To any other open form it's a change of the held days.
- After a reload or Back, the ticks start from the days then held. An unsaved tick or untick may be put back, marked as unsaved, but only while the district holds the same days as when it was made.
- An offer on the calendar says when it costs more than the district has left in the outing's own year.
- Reserving, changing days or bridges, withdrawing and making up a day each count as one of an engineer's 100 changes. A refused attempt doesn't, and nor does a save that changes nothing. Signing in again or a restart doesn't reset the count. It's taken from the history, so a manager who becomes an engineer keeps what they've already done that day.
- An outing's history is shown 50 entries at a time, newest first.
- Districts can be renamed but not removed, and none can be given a name that reads the same as another's. Names are compared without case, zero-width spaces or spaces at their ends, and with any run of white space, such as tabs and no-break spaces, as one space. Two such names that an earlier release saved go on working, and either can be renamed to one that's free.
- An invitation belongs to the manager who sent it last, even if another has since changed its job. Disabling a manager or making them an engineer withdraws all of theirs that haven't been accepted, and the screen lists those people. Enabling or promoting the manager brings none back, but the people can be invited afresh.
- A district's engineers get mail about an outing when a manager enters, changes or takes off its days, which includes moving one, marking one lost, making one up and putting one back. If it has days or a share there, they also get mail when the area or the day of leaving or returning changes, when the outing is closed or canceled, and when a change to another district's days raises its charge. Nothing else about an outing sends mail, and a district's own change sends it none.
- Each mail about an outing says what happened, and gives the area, the dates, and the district's days and charge just after it, or says that it has none and what it still pays. If mail is held up, each engineer gets only the latest news of each outing.
- The mail on closing says that the district's share of travel is fixed, and the most that its charge will be.
- A district's engineers get mail when a manager lowers its allowance to less than its charges for the year, open and closed together. It gives the year, the allowance, the charges and the excess. News of an outing never replaces it, but a later such mail for the same year does. It isn't sent to someone who has left the district while it was waiting.
- Mail that's waiting isn't changed or taken back by anything that sends no mail, such as the district's own change or a raised allowance. It's tried until the relay takes it, however long that is.
- Someone whose account is disabled, or who hasn't accepted their invitation, gets none of this mail.
