# Whose Turn for the Holidays

A time-off book for the few dates that everyone wants. It remembers who missed each holiday, and puts them first next time.

A supervisor lists a holiday's dates and how many may be away. Staff ask before the closing time, and each can read where they stand and why. The supervisor confirms the list, everyone on it is mailed their result, and a place that's given back goes to the next in line. In the last 48 hours that's only an offer, which they have to accept. A place that nobody is waiting for is *spare*, and goes to the first person to take it who isn't on that list.

Several holidays can be grouped into a *season*, with a limit on how many it grants one person. Everyone puts their requests in order, and the supervisor confirms its lists as one. [NOTES.md](NOTES.md) has the rules in full.

## Starting it

    ADMIN_EMAIL=you@example.com ADMIN_PASSWORD=choose-a-long-one stet run --watch

Open http://127.0.0.1:8081 and sign in with those, as the first supervisor. This needs Node 22.15 or later.

1. Invite your team from **People**. `stet run` prints each mail, with its link, in place of sending it.
2. Copy in who missed out before, under **The book**, **Earlier years**. Every supervisor can read there who changed what.
3. **List a holiday.** To try a whole round, have it close in a few minutes.
4. Once two are open, you can **Make a season** of them.

Any supervisor can demote or remove another, which ends the invitations that they sent. One server is for one team.

**A list can't be confirmed once its period has begun.** Cancel it and copy in what really happened, or move it to later dates. A year can't be copied in if that holiday has another period listed in it, so the canceled one's result then goes unrecorded.

## What's proved, and what's only tested
Run `stet prove --thorough`, and then `stet test --thorough --scripts`.

What the page shows, and what it sends back, is only tested. The proofs are about the server. They take Stet's store and accounts on trust, and say nothing of a call that panics, never ends or is too large for the server to read. [REVIEWS.md](REVIEWS.md) has the bugs that reviews have found.

**Proved of the ranking**
- A person's history has just their own results, from the confirmed lists, the spare places that they took and the copied-in years.
- The refusals that count are those of the same holiday since they last got it, once each. "Since" goes by the periods' dates, so a place in July doesn't clear a refusal for August, even if they got the place afterward.
- Being refused another holiday earns no priority. Nor does not asking, whatever happens to a spare place.
- An offer that isn't accepted counts as a refusal. So does a place or a turn that someone else gave up for them, unless it was a spare place. Neither is a grant, or clears an earlier refusal.
- Each list outside a season, proposed or confirmed, ranks just the people who asked. The order is most refusals, then fewest holidays granted in the period's year, then who asked first. Its places go to the top.
- Everyone who is ranked is given their own result and position. Their reasons account for everyone ahead of them and behind them.

These prove the counts of refusals and grants. The years and holidays that are named beside them are only tested, and so is someone's number on the waiting list.

**Proved of a season**
- Each of its lists, proposed or confirmed, ranks just the people who asked and aren't granted their limit of higher choices. They're ranked as above, with each higher choice that they're granted counting as one more holiday, and its places go to the top.
- So confirming grants nobody more than the limit, though a returned or spare place may later take them past it. Someone only misses a holiday if its places all went to people ranked above them, or they got their limit of higher choices.
- A choice that's *set aside*, since they got their limit of higher ones, neither earns nor clears a refusal.
- Several results may fit those rules. The function that decides a season gives the one that everyone likes at least as well as any other. It's only tested that the screens and confirming use that very one, and that it's found quickly.
- Someone's choices are just their own requests in the season. A new request goes last, and losing a request leaves the rest in order. Starting in date order is only tested, and so are the choice number and the higher choices that the reasons name.

**Proved of the places**
- No list has more people away or with an offer than it has places, counting those who took a spare one. Nobody waits while a place is free, or while someone ranked below them has a place or an offer.
- A returned or added place goes to the highest ranked person who is waiting, and nobody else on that list is affected. It's an offer just when the period begins in 48 hours or less.
- A confirmed place is spare if nobody has it, is offered it or is waiting for it. It can be taken until the period begins, by anyone who wasn't ranked on that list and hasn't taken one there before, and by nobody else. It then counts in their history as a granted one would.
- The count of spare places that everyone is sent is right.
- A spare place that's given back is spare again. Whoever gives it back, your refusals and grants are as if you'd never taken it. A list that has been confirmed isn't ranked again.

**Proved for every change to the saved data,** even one that's added later
- People only ask for themselves, and only before the closing time. Requests stay in the order that they were made.
- Nobody else can remove a request, except a supervisor when its owner has left or its period is canceled.
- Once a period has begun, nobody comes off its list, unless it's canceled or moved to later dates.
- Staff can't give up another's place, add a place, or change what's listed.
- Only a supervisor confirms a list, and only once it has closed and before its period begins. It then keeps its dates, its order and the figures that it was ranked by.
- A confirmed list never has fewer places than it had, and only gains one for someone who is waiting. Giving up is never undone. Once a period has begun, its places only change by an offer being accepted before it ends.
- In the last 48 hours, nobody who was waiting is counted as away unless they accept an offer themselves.
- Only you can take a spare place for yourself, and only before the period begins. That changes nobody else's place, position or figures on that list.
- Those who took a spare place stay on the list in that order, even once it's given back. So nobody takes a second.
- If someone else gives up your place, your offer or your turn on a list where you were ranked, you count as refused. That you're told who did it is only tested.
- Two periods of one holiday share no day, and none is confirmed while an earlier one is undecided. A holiday's year is never both listed and copied in. A new release also checks these three on the data that it starts with.
- A year that hasn't come isn't copied in, and no change puts an undecided period before a copied-in year of its holiday.
- Only a supervisor makes or changes a season, and only makes one of open periods. It only loses periods that are canceled, and can't be changed or dissolved once it's confirmed.
- A season's lists are all confirmed in one change, or none is.
- While a season lasts, only you can reorder your choices, and only until its first period closes. After that you can still withdraw, or add a request at the end. So a choice that's still open can be moved to last, by doing both.
- No person or holiday loses its name.
- An invitation's saved sender is the supervisor who made that change. One that has ended stays so until a supervisor sends another.
- A list's log is never erased, and each entry is under the account that made the change. That every change gets an entry, and what the entry says, is only tested.
- Every change to an earlier year gets a log entry with its real author, its time and the results before and after. No entry is ever changed or erased. Showing that log, with its names and in order, is only tested.
- Nobody asks twice for one period, or is on a list or in a copied-in year twice. A new release checks that too on the data that it starts with.

That nobody joins on an invitation that has ended, and that none outlasts its sender's time as a supervisor, is checked on every change, and isn't proved. Ending those whose sender was never saved is only tested.

That a season has two or more periods, of different holidays and in no other season, which all close before any begins, is checked on every change, and isn't proved.

A period's closing time is proved to come before its start. That those and its end are the right moments in its time zone is only tested.

**Proved of each call**
- Confirming a list or a season saves just what the supervisor sent back as shown, with the same plans, people, order, figures and results. No other call can confirm a list.
- A list that's ready to confirm, and in no season, is only refused if one of those has changed.
- A season is checked in the same way, along with its limit and everyone's choices. That check is proved, but it's only tested that confirming goes by its answer. A season can be too large to confirm, as with 1,000 people who each ask for 12 periods.
- The list or the season that a supervisor is sent is the confirmed one, or else the current result. A list comes with each person's own name. For a season, the names are only tested.
- A call that follows the rules is accepted, and does what it says, if it's to ask, reorder, withdraw, give up a place, add one, take a spare one or accept an offer. For the remaining calls, that's only tested.
- Removing someone from the team withdraws their requests and gives up their places, for the periods that haven't begun. That they come off a begun period which is then moved to later dates is only tested.

**Only tested**
- Staff aren't told who else asked or was refused, or what anyone else chose. The tests play a scene with two different colleagues, and check that no count or message tells them apart.
  - Parts of it are proved. Anyone who is named as away really is. The results and log entries that are fetched for staff are their own, or about the whole list. Only the functions listed in src/main.stet look inside the private tables.
  - In a small team, people may still guess from the counts and from who is away. Anyone who joins those away later was plainly waiting, unless a place was spare.
- Putting a query's reply together, knowing a holiday by its name, the records, the mail and the accounts. That includes mail's order and its waiting out an outage, though each change is checked for dropping any.

src/routes.tests also compares the whole server with a plain model of the rules, on generated calls. src/matching.tests compares a season's result with trying every possible one, and test/large_season.py times 12 periods with 80 people on the built server, and has them all rush for 79 spare places. test/mail_relay.py has it mail a team through a relay that refuses most of their mailboxes. test/release.sh makes the release build. slow/online.py follows the steps under "Putting it online", and isn't in the gate, since it takes ten minutes.

## Reading the code
- src/history.stet, src/ranking.stet, src/allocation.stet and src/matching.stet are the rules, as plain functions. Start there.
- src/state.stet is what's saved, src/rules/ and src/state_invariants.stet are what every change has to keep, src/state_history.stet and src/state_season_result.stet tie the rankings to the saved data, and src/access.stet says who may see what. Most other files in src/ export what the page calls.
- Mail waits in src/state_outbox.stet, where src/notices.stet queues it. src/letters.stet words it, and src/deliveries.stet sends it.
- In the code, someone who took a spare place is a *latecomer*.
- site/ is the page, and share/ is what both sides use.

The page uses Stet's data table, dialogs, menus, toasts, comboboxes and sortable list. It leaves out tabs, since each screen has an address of its own. The first screen's periods are cards and not a data table, since each has a drawing and there's nothing to sort them by.

## Putting it online
Stet's pages are experimental, and `stet doc KNOWN.pages` lists their known bugs.

For a hosting service, run `stet release --verify --target x86_64-linux-gnu` and then `stet deploy docker`, which adds a Dockerfile and out/backup. Those two and `--verify` use tools that some copies of Stet leave out, and Stet says so if yours does. Ship everything in out/, and give it these settings. `stet doc DEPLOY BACKUPS` has the rest. Back up before an upgrade, since an earlier release may not open what a later one has saved.
- HOST=0.0.0.0 serves other machines, and PORT is 8080 by default. HOSTS lists the names that people call it by, separated by commas, such as notes.example.com or a router's nas.lan or nas.fritz.box. The server refuses any other, apart from an address or a local name such as localhost.
- STET_BEHIND_PROXY=https says that a proxy in front of it handles TLS. With no proxy, as on a local network, set it to `none`. Passwords and cookies then travel unencrypted.
- DATA is the folder that it saves in, which has to be on a disk that lasts. After the first start, set DATA_THERE=1, so that it won't start empty if that disk is missing. Back it up with `out/backup --from FOLDER --to NEW_FOLDER`, and never with cp.
- ADMIN_EMAIL and ADMIN_PASSWORD add the first supervisor. Use an address that's yours, since its mail can reset the password. If no supervisor can sign in, a new address adds another.
- SMTP is the mail relay's HOST:PORT, and SMTP_LOGIN is user:password@HOST if it needs a login. MAIL_FROM is the sender's address, and SITE_URL is where a mail's links lead. Nobody can be invited without these. SMTP=log prints the mail instead.
