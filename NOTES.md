# Notes

## Open questions
1. **Should a list that's confirmed in the last 48 hours make offers too?** Today it doesn't, since only a place from the waiting list is an offer. So someone who is granted a place at 23:59 on the eve has no time to give it back, and loses their refusals. They did ask, could see that they were first, and could withdraw until then. The alternatives are to make those places offers, or to stop confirming earlier.

## Rules that always hold
A *holiday* comes round again, as Christmas does. A *period* is one stretch of dates for it, such as Christmas 2027.

### Who may see and do what
- A visitor can only sign in or reset a password. People join by a supervisor's invitation.
- Staff see every period, how many have asked, and who is away once it's confirmed. They see their own position, the reason for it and their own record. Apart from who is away, they're never shown who else asked or was refused.
- Supervisors also see every list and record. Only they list, change, cancel and confirm periods, copy in earlier years, and manage people. They ask for leave and are ranked like anyone else.

### Asking
- Nobody can ask in someone else's name, ask twice for one period, or ask once it has closed.
- Only you can withdraw your request, unless a supervisor removes you from the team or cancels the period.
- Nobody comes off a list once its period has begun, unless it's canceled or moved to later dates.
- Requests stay in the order that they were made.

### Ranking
- Whoever has been refused that holiday most often since last getting it comes first. Then comes whoever has been granted the fewest holidays that year. A full tie goes to whoever asked first, and withdrawing and asking again counts as asking later.
- A period's year is the calendar year of its first day. So a New Year break that starts on December 31 belongs to the old year, and can't be listed if the one that started that January has been copied in.
- A refusal counts only for the same holiday.
- Someone who didn't ask earns no priority, and loses none.
- Everyone who asked can read the reason for their own position.

### Confirming
- A list is only confirmed after its requests have closed and before its period begins, and exactly as it's ranked.
- A supervisor can't confirm a list that changed after it was shown. Someone changing their name doesn't change a list.
- A confirmed list keeps its dates, its order and its reasons for good.

### Places
- Places and offers together never exceed the limit.
- Nobody waits while a place is free, or while someone ranked below them has a place or an offer. So returned leave goes to the next person ranked who is still waiting.
- Only you or a supervisor can give up your place or your offer, and only before the period's first day.
- A place that reaches someone from the waiting list 48 hours or less before the period begins is an *offer*, and is held for them. Only they can accept it, until the period's last day is over. It's then like any other place that came free.
- An offer never costs someone their refusals unless they accept it. Until then they aren't away, and count as refused and not as granted.
- A granted place that you give back yourself counts as neither granted nor refused, and your earlier refusals stand.
- Someone who has a place from the waiting list got the holiday, and isn't refused. If they give up that place, an offer or their turn, the refusal counts, even if they never meant to go.
- If someone else gives back your place, even by removing you from the team, that counts as a refusal.
- Whoever loses a place, an offer or a turn by someone else's action is told who did it, on their screen and in any mail about it.

### Earlier years
- No earlier year changes without a lasting record. Each adding, correcting and removing is logged, with who did it, when, the holiday and year, and who was granted and refused before and after.
- Every supervisor can read that log, newest first, even once the year is gone. Staff can't. Nobody can change or erase an entry.

## Other rules
- A holiday is known by its name, whatever its capitals and whichever kind of space, apostrophe or dash it's typed with. Renaming it keeps everyone's refusals.
- Two holidays can't be joined. If "Xmas" is confirmed in place of "Christmas", its refusals stay apart for good. The form only warns that the name is new.
- A period's dates and closing time are in the time zone of the device that listed it. A closing time that the clocks skip or repeat has the later of its two meanings. Requests have to close before its first day, even then.
- Two periods of one holiday can't share a day, and are confirmed in date order. Different holidays may overlap, and each has its own places.
- Until it's confirmed, a period can be changed or canceled. Its closing time can be moved to any time that hasn't passed, which may open it again.
- A request can be withdrawn until the list is confirmed or the period begins. Neither that nor a cancellation counts as a refusal.
- Only confirmed lists count toward a ranking, so confirming one holiday can reorder another that's still undecided.
- A list that wasn't confirmed in time counts for nothing, and holds up that holiday's later lists until it's canceled or moved to later dates.
- Once a list is confirmed, a supervisor can add a place while someone is waiting, but can't take one away. A place that nobody is waiting for stays empty, and so does one whose offer is never answered.
- Giving up a place, an offer or a turn can't be undone. Supervisors and the person concerned can see who did it. A place that a supervisor gave back under an earlier release still counts as neither granted nor refused.
- Removing someone from the team withdraws their requests and passes on their places and offers, for the periods that haven't begun. Bringing them back doesn't restore those.
- A holiday's year is either listed or copied in, and never both. A year can't be copied in if it hasn't come, or while an earlier period of that holiday is undecided. Correcting one doesn't alter a list that's already confirmed.
- The earlier years' log shows people and holidays by the names that they have now. It has nothing from before the release that added it.
- People choose their own names, even a colleague's, and that's what "Away", the logs and the mail then show. Where two read the same, a supervisor's tables add their email addresses.
- The team is mailed when a period is listed, canceled or given new dates, and each person when their result is decided or changes. Nobody is mailed before they've accepted their invitation, or about their own action unless it brings them a place or an offer from the waiting list. An offer's mail that's held up until the period is over says that it has lapsed.
