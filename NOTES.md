# Notes

## Open questions
The brief leaves these open. Each has the answer that the app gives today.

1. **Who wins a full tie?** Whoever asked first. Withdrawing and asking again counts as asking later.
2. **Which year is "this year"?** The calendar year of the period's first day. So a New Year break that starts on December 31 belongs to the old year.
3. **Did someone who gave their place back "get" the holiday?** No. It counts as neither granted nor refused, and their earlier refusals stand, so nobody gains by keeping a place that they won't use.
4. **Is someone still refused if a returned place reaches them?** No, they got the holiday. But if they give that place back, or leave the waiting list, the refusal counts, since they may have made other plans because of it.
5. **What about the years before the app?** A supervisor can copy them in, and they count like any others. The app has to take the supervisor's word for them.

## Rules that always hold
A *holiday* comes round again, as Christmas does. A *period* is one stretch of dates for it, such as Christmas 2027.

### Who may see and do what
- A visitor can only sign in or reset a password. People join by a supervisor's invitation.
- Staff see every period, how many have asked, and who is away once it's confirmed. They see their own position, the reason for it and their own record. They're never shown who else asked or was refused.
- Supervisors also see every list and record. Only they list, change, cancel and confirm periods, copy in earlier years, and manage people. They ask for leave and are ranked like anyone else.

### Asking
- Nobody can ask in someone else's name, ask twice for one period, or ask once it has closed.
- Only you can withdraw your request, unless a supervisor removes you from the team.

### Ranking
- Whoever has been refused that holiday most often since last getting it comes first. Then comes whoever has been granted the fewest holidays that year.
- A refusal counts only for the same holiday.
- Someone who didn't ask earns no priority, and loses none.
- Everyone who asked can read the reason for their own position.

### Confirming
- A list is only confirmed after its requests have closed, and exactly as it's ranked.
- A supervisor can't confirm a list that changed after it was shown.
- A confirmed list keeps its dates, its order and its reasons for good.

### Places
- No more people are away than there are places.
- Nobody waits while a place is free, or while someone ranked below them has one. So returned leave goes to the next person ranked who is still waiting.
- Only you or a supervisor can give up your place, and only before the period's first day.

## Other rules
