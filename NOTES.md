# Notes

## Open questions
1. **What about invitations whose sender left before this release?** Earlier releases saved neither who sent an invitation nor when a supervisor was removed. So if a book starts with any removed supervisor, its invitations with no saved sender end at once, even if they were sent later. Making a supervisor staff left no trace, so look over People after upgrading if you did that in the week before.

## Rules that always hold
A *holiday* comes round again, as Christmas does. A *period* is one stretch of dates for it, such as Christmas 2027. A *season* is a group of periods that are decided as one.

### Who may see and do what
- A visitor can only sign in or reset a password. People join by a supervisor's invitation.
- Staff see every period, how many have asked, and who is away once it's confirmed. They see their own position, the reason for it and their own record. Apart from who is away, they're never shown who else asked or was refused, or anyone else's choices.
- Supervisors also see every list, every record and everyone's choices. Only they list, change, cancel and confirm periods and seasons, copy in earlier years, and manage people. They ask for leave and are ranked like anyone else.

### Invitations
- Nobody joins on the invitation of someone who has since been removed or made staff. Its *sender* is whoever invited them last.
- When a supervisor is removed or made staff, each unaccepted invitation that they sent ends, whatever its role, and so does each whose sender was never saved. Neither a password reset nor restoring the sender revives it. Those who have joined are unaffected.
- Someone whose invitation has ended keeps their record. People shows that they need a new one, which any supervisor can send.

### Asking
- Nobody can ask in someone else's name, ask twice for one period, or ask once it has closed.
- Only you can withdraw your request, unless a supervisor removes you from the team or cancels the period.
- Nobody comes off a list once its period has begun, unless it's canceled or moved to later dates.
- Requests stay in the order that they were made.

### Ranking
- Whoever has been refused that holiday most often since last getting it comes first. Then comes whoever has been granted the fewest holidays that year. A full tie goes to whoever asked first, and withdrawing and asking again counts as asking later.
- A period's year is the calendar year of its first day. So a New Year break that starts on December 31 belongs to the old year, and can't be listed if the one that started that January has been copied in.
- A refusal counts only for the same holiday.
- Someone who didn't ask earns no priority, whatever happens to a spare place. They lose none either, unless they have a spare place, which clears their refusals.
- Everyone who asked can read the reason for their own position.

### Confirming
- A list is only confirmed after its requests have closed and before its period begins, and exactly as it's ranked.
- A supervisor can't confirm a list that changed after it was shown. Someone changing their name doesn't change a list.
- A confirmed list keeps its dates, its order and its reasons for good.
- A list that's confirmed in the last 48 hours grants its places outright, since those people could withdraw until then.

### Seasons
- A season has two or more periods, of different holidays and in no other season, which were all open when it was made. They all close before any of them begins. Its *limit* is at least 1.
- A person's *choices* are their requests in the season, in order. Only they can reorder them, and only until the season's first period closes. That never changes who asked first.
- Requests that predate the season start in date order, then by the holiday's name. A new request goes last.
- Once someone is granted their limit, their lower choices are *set aside*. Those have no position and don't wait. They count as neither granted nor refused, and earlier refusals stand.
- Each period's other requests are ranked as above, and its places go to the top. But each higher choice that someone is granted counts there as one more holiday granted, whatever its year. A lower choice never does.
- If several results fit those two rules, the result is the one that everyone likes at least as well as any other. Every screen shows it as things stand, until it's confirmed.
- So confirming never grants anyone more than the limit, and they only miss a holiday if its places all went to people ranked above them, or they got their limit of higher choices.
- A season is confirmed whole and exactly as shown, or not at all. Whatever would stop one of its lists stops it, as does any change to its periods, lists, choices or limit.
- A confirmed season keeps its limit, its choices and its reasons for good, and each list then works like any other. A place that comes free goes to the next person waiting, even beyond their limit.

### Places
- Places and offers together never exceed the limit, even if two people take the last spare place at once.
- Nobody waits while a place is free, or while someone ranked below them has a place or an offer. So returned leave goes to the next person ranked who is still waiting.
- Only you or a supervisor can give up your place or your offer, and only before the period's first day.
- A place that reaches someone from the waiting list 48 hours or less before the period begins is an *offer*, and is held for them. Only they can accept it, until the period's last day is over. It's then like any other place that came free.
- An offer never costs someone their refusals unless they accept it. Until then they aren't away, and count as refused and not as granted.
- A granted place that you give back yourself counts as neither granted nor refused, and your earlier refusals stand.
- Someone who has a place from the waiting list got the holiday, and isn't refused. If they give up that place, an offer or their turn, the refusal counts, even if they never meant to go.
- If someone else gives back your place, even by removing you from the team, that counts as a refusal, unless it was a spare one.
- Whoever loses a place, an offer or a turn by someone else's action is told who did it, on their screen and in any mail about it.

### Spare places
- A confirmed period's place is *spare* when nobody has it, is offered it or is waiting for it.
- Until the period begins, anyone with no position on its list can take one. That includes someone whose request was set aside, whatever their season's limit. The first to take it has it, with no approval and no offer, even in the last 48 hours.
- Only you can take one for yourself, and that changes nobody else's place, position or reasons on that list.
- Nobody can take a second, or take one after losing or giving up a place, an offer or a turn in that period.
- Whoever has one is away, got that holiday and has one more holiday granted. It's given back like any other place, and is then spare again.
- One that's given back counts as neither granted nor refused, and earlier refusals stand. That's so whoever does it, for someone whose request was set aside too, and under whichever release it was done. No screen or mail calls it a refusal.
- Taking one isn't a request, so it changes neither the count of who asked nor anyone's choices.

### Earlier years
- No earlier year changes without a lasting record. Each adding, correcting and removing is logged, with who did it, when, the holiday and year, and who was granted and refused before and after.
- Every supervisor can read that log, newest first, even once the year is gone. Staff can't. Nobody can change or erase an entry.

### Mail
- An outage of the relay only delays the news of periods and seasons. It waits for as long as that lasts, across restarts too, and then goes out with the latest result.
- A late mail never says that a closed period is open, or asks for an order that can no longer be given. It says that they've closed.
- A mailbox that the relay refuses holds up nobody else's mail.
- An outage of the relay never leaves someone's last mail saying that an open holiday is canceled, or that a season which has been made again is dissolved. They still hear of the ending.

## Other rules
- A holiday is known by its name, whatever its capitals and whichever kind of space, apostrophe or dash it's typed with. Renaming it keeps everyone's refusals.
- Two holidays can't be joined. If "Xmas" is confirmed in place of "Christmas", its refusals stay apart for good. The form only warns that the name is new.
- A period's dates and closing time are in the time zone of the device that listed it. A closing time that the clocks skip or repeat has the later of its two meanings. Requests have to close before its first day, even then.
- Two periods of one holiday can't share a day, and are confirmed in date order. Different holidays may overlap, and each has its own places.
- Until it's confirmed, a period can be changed or canceled. Its closing time can be moved to any time that hasn't passed, which may open it again.
- A request can be withdrawn until the list is confirmed or the period begins. Neither that nor a cancellation counts as a refusal.
- Apart from higher choices in a season, only confirmed lists count toward a ranking. So confirming one holiday can reorder another that's still undecided.
- A list that wasn't confirmed in time counts for nothing, and holds up that holiday's later lists until it's canceled or moved to later dates.
- Once a list is confirmed, a supervisor can add a place while someone is waiting, but can't take one away. A place whose offer is never answered stays empty, and isn't spare.
- Until a confirmed period begins, everyone's first screen and its own screen say how many places are spare. Someone who's too late for one is told that it has gone. Withdrawing a request before the list was confirmed doesn't stop you from taking one.
- A supervisor's list has those who took a spare place after everyone who was ranked, in the order that they took them. That list, the period's log and the person's own screen and record say that it was a spare place, even once it's given back. In their record it replaces a request that was set aside.
- Giving up a place, an offer or a turn can't be undone. Supervisors and the person concerned can see who did it. A place that a supervisor gave back under an earlier release still counts as neither granted nor refused.
- Removing someone from the team withdraws their requests and passes on their places and offers, for the periods that haven't begun. Bringing them back doesn't restore those.
- A holiday's year is either listed or copied in, and never both. A year can't be copied in if it hasn't come, or while an earlier period of that holiday is undecided. Correcting one doesn't alter a list that's already confirmed.
- The earlier years' log shows people and holidays by the names that they have now. It has nothing from before the release that added it.
- People choose their own names, even a colleague's, and that's what "Away", the logs and the mail then show. Where two read the same, a supervisor's tables add their email addresses.
- Until a season is confirmed, its limit can be changed and it can be dissolved. Dissolving it keeps the requests and forgets everyone's order, as the supervisor is warned and the team is told. A canceled period leaves its season, and a season with one left dissolves.
- A season is refused even if one period would begin at the very moment that another closes, since it could never be confirmed.
- A season's starting order is fixed when it's made, so moving a period or renaming a holiday reorders nobody's choices. Reordering opens again if the periods that have closed are all reopened or canceled.
- A period that has begun still counts in its season's result as things stand, and holds the season up until it's canceled or moved, or the season is dissolved. Two seasons that each have to be confirmed before the other are also freed by dissolving one.
- Your reasons say which choice a request was, and name the higher choices that counted against it or set it aside. Your record shows what was set aside. A period's count of who asked includes those requests, and says how many they are.
- An offer that awaits your answer is at the top of your first screen.
- The team is mailed when a period is listed, canceled or given new dates, and when a season is made, dissolved or given a new limit. Each person is mailed when their result is decided or changes, with one mail for a whole season. Taking a spare place mails nobody. Nobody is mailed before they've accepted their invitation, or about their own action unless it brings them a place or an offer from the waiting list, or overtakes an ending that they've yet to be mailed. An offer's mail that's held up until the period is over says that it has lapsed.
- Each person's mails go one at a time. Of those that are waiting, cancellations and dissolved seasons go first, and the same news of one period or season is only sent once. A crash just as the relay takes a mail repeats that one.
- Mail to a refused mailbox is tried again every few minutes, until it's taken or that person is removed. A single message that's refused is dropped, and logged, once the relay takes a later one to that person.
- Invitations and reset links don't wait in that way. Their mail is given up after three days, and an invitation lasts a week.
