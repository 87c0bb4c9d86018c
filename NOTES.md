# Notes

A *holiday* comes round again, as Christmas does. A *period* is one stretch of dates for it, such as Christmas 2027, and has a number of *places*. A *season* is a group of periods that are confirmed as one, and its *limit* is the most that it grants one person.

## Rules that always hold

### Who may see and do what
- A visitor can only sign in or reset a password. People join by a supervisor's invitation.
- Staff see every period, how many have asked, and who is away once it's confirmed. They see their own position, the reason for it and their own record. Apart from who is away, they're never shown who else asked or was refused, or anyone else's choices.
- Supervisors also see every list, every record and everyone's choices. Only they list, change, cancel and confirm periods and seasons, copy in earlier years, and manage people. They ask for leave and are ranked like anyone else.
- An unaccepted invitation ends when whoever sent it last is removed or made staff. One whose sender was never saved ends when any supervisor is. Nobody can then join on it, even by a password reset or if the sender is restored.
- Every change to an earlier year is logged for good, with who made it, when, and who was granted and refused before and after. Only supervisors can read that log, and nobody can change or erase an entry.

### Asking
- Nobody can ask in someone else's name, ask twice for one period, or ask once it has closed. Requests stay in the order that they were made.
- Only you can withdraw your request, unless a supervisor removes you from the team or cancels the period. None of those counts as a refusal.
- Nobody's request is withdrawn once its list is confirmed. Nor is it once its period has begun, unless that's canceled or moved to later dates.

### Ranking
- Whoever has been refused that holiday most often since last getting it comes first. Then comes whoever has been granted the fewest holidays that year. A full tie goes to whoever asked first, and withdrawing and asking again counts as asking later.
- A refusal counts only for the same holiday. Getting a holiday, even by a spare place, clears only the refusals of its earlier dates.
- A period's year is the calendar year of its first day.
- Not asking earns no priority and loses none.

### Confirming
- A list is only confirmed after its requests have closed and before its period begins, exactly as it's ranked and as it was shown. Someone changing their name doesn't change a list.
- A season is confirmed whole and exactly as shown, or not at all. Whatever would stop one of its lists stops it, as does any change to its periods, lists, choices or limit.
- A confirmed list keeps its dates, its order and its reasons for good, and a confirmed season keeps its limit and its choices too.

### Seasons
- A season has two or more periods, of different holidays and in no other season, which were all open when it was made. They all close strictly before any of them begins. Its limit is at least 1.
- A person's *choices* are their requests in the season, in order. Only they can reorder them, and only while all of its periods are open. That never changes who asked first.
- Once someone is granted their limit, their lower choices are *set aside*. Those have no position and don't wait. They count as neither granted nor refused.
- Each period's other requests are ranked as above, and its places go to the top. But each higher choice that someone is granted counts there as one more holiday granted, whatever its year. A lower choice never does.
- If several results fit those two rules, the result is the one that everyone likes at least as well as any other. Every screen shows it as things stand, until it's confirmed.
- Confirming never grants anyone more than the limit. A returned, added or spare place may take them past it later.

### Places and offers
- No more people are away or have an offer than the period has places, even if two take the last spare place at once.
- Nobody waits while a place is free, or while someone ranked below them has a place or an offer. So a place that comes free goes to the next person ranked who is still waiting.
- If it reaches them 48 hours or less before the period begins, it's an *offer*. Only they can accept it, until the period's last day is over. Until then it's held for them, they aren't away, and they count as refused. A place that's granted by confirming is never an offer, however late that is.
- Someone who has a place from the waiting list, or has accepted an offer, got the holiday and isn't refused.

### Spare places
- A confirmed period's place is *spare* when nobody has it, is offered it or is waiting for it.
- Until the period begins, anyone with no position on its list can take one, even if they withdrew or were set aside. The first to take it has it, with no approval and no offer. They're then away, and it counts as a holiday granted.
- Only you can take one for yourself, and only once in a period. It isn't a request, and changes nobody's choices, position or reasons there.

### Giving up
- Only you or a supervisor can give up your place, your offer or your turn on the waiting list, and only before the period's first day. It can't be undone.
- Giving back a spare place counts as neither granted nor refused, whoever does it, and no screen or mail calls it a refusal. It's then spare again. A place that confirming granted you counts as neither too, if you give it back yourself.
- Giving up anything else counts as a refusal: a place from the waiting list, an offer, a turn, or a granted place that someone else gives back, even by removing you from the team. Earlier refusals stand in every case.
- Whoever loses something by someone else's action is told who did it, on their screen and in any mail about it.

### Mail
- An outage of the relay only delays the news of periods and seasons, however long it lasts and across restarts. The mail then says how things stand, so it never says that a closed period is open, or asks for an order or an answer that can no longer be given.
- Each person's mails go one at a time, with cancellations and dissolved seasons first. So they hear of every ending, and their last mail never says that something has ended when it has been listed or made again.
- A mailbox that the relay refuses holds up nobody else's mail.

## Other rules

### Holidays and periods
- A holiday is known by its name, and renaming it keeps everyone's refusals. Spacing and most capitals, apostrophes and dashes make no difference, but a few make a second holiday, such as a full-width dash. The form warns when a name is new.
- A period's dates and closing time are in the time zone of the device that listed it. A closing time that the clocks skip or repeat has the later of its two meanings. Requests have to close before its first day, even then.
- Two periods of one holiday can't share a day, and are confirmed in date order. Different holidays may overlap, and each has its own places.
- Until it's confirmed, a period can be changed or canceled. Its closing time can be moved to any time that hasn't passed, which may open it again.
- Apart from higher choices in a season, only confirmed lists and copied-in years count toward a ranking. So confirming one holiday can reorder another that isn't confirmed yet.
- A list that wasn't confirmed in time counts for nothing. It holds up that holiday's later lists until it's canceled or moved to later dates. It still counts in its season's result as things stand, and holds that up too, unless the season is dissolved.
- Once a list is confirmed, a supervisor can add a place while someone is waiting, until the period begins, but can't take one away. A place whose offer is never answered isn't spare.

### Seasons
- Requests that predate a season start in date order, then by the holiday's name, and a new request goes last. Moving a period or renaming a holiday reorders nobody's choices.
- Reordering opens again if the periods that have closed are all reopened or canceled.
- Until a season is confirmed, its limit can be changed and it can be dissolved. Dissolving it keeps the requests and forgets everyone's order, as the supervisor is warned. It also frees two seasons that each have to be confirmed before the other.
- A canceled period leaves its season, and a season with one left dissolves.

### Earlier years
- A holiday's year is either listed or copied in, and never both. So a New Year break that starts on December 31 can't be listed if the one that started that January has been copied in.
- A year can't be copied in if it hasn't come, or while an earlier period of that holiday isn't confirmed. Correcting one doesn't alter a confirmed list.
- A place that a supervisor gave back under a release that didn't count that as a refusal counts as neither granted nor refused.

### People
- Removing someone from the team withdraws their requests and gives up their places, offers and turns, for the periods that haven't begun. Bringing them back doesn't restore those.
- An invitation lasts a week. Someone whose invitation has ended keeps their record, and People shows that they need a new one, which any supervisor can send.
- Where two people's names read the same, a supervisor's tables add their email addresses.

### Screens
- An offer that awaits your answer is at the top of your first screen.
- Until a confirmed period begins, everyone's first screen and its own screen say how many places are spare. Someone who's too late for one is told that it has gone.
- A supervisor's list has the spare places after everyone who was ranked, in the order that they were taken. That list, the period's log and the person's own screen and record say that it was a spare place, even once it's given back. In their record it replaces a request that was set aside.
- Supervisors and the person concerned can see who gave something up.
- Your reasons say which choice a request was, and name the higher choices that counted against it or set it aside. Your record shows what was set aside. A period's count of who asked includes those requests, and says how many they are.
- The earlier years' log is newest first, and shows people and holidays by the names that they have now.

### Mail
- The team is mailed when a period is listed, canceled or given new dates, and when a season is made, dissolved or given a new limit. Each person is mailed when their result is confirmed or changes, with one mail for a whole season. Taking a spare place mails nobody.
- Nobody is mailed before they've accepted their invitation. Nor are they mailed about their own action, unless it brings them a place or an offer from the waiting list, or overtakes an ending that they've yet to be mailed.
- The same news of one period or season is only sent once if it's still waiting. A crash just as the relay takes a mail repeats that one.
- Mail to a refused mailbox is tried again every few minutes, until it's taken or that person is removed. A single message that's refused is dropped, and logged, once the relay takes a later one to that person.
- The mail with an invitation or a reset link is given up after three days.
