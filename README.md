# Whose Turn for the Holidays

A time-off book for the few dates that everyone wants. It remembers who missed each holiday, and puts them first next time.

A supervisor lists a holiday's dates and how many may be away. Staff ask before the closing time, and each can read where they stand and why. The supervisor confirms the list, everyone on it is mailed their result, and a place that's given back goes to the next in line. In the last 48 hours that's only an offer, which they have to accept. A place that nobody is waiting for is *spare*, and goes to the first person to take it who isn't on that list.

Several holidays can be grouped into a *season*, with a limit on how many it grants one person. Everyone puts their requests in order, and the supervisor confirms its lists as one. [NOTES.md](NOTES.md) has the rules in full.

## Starting it

    ADMIN_EMAIL=you@example.com ADMIN_PASSWORD=choose-a-long-one stet run --watch

Open http://127.0.0.1:8081 and sign in with those, as the first supervisor. This needs Node 22.15 or later.

1. Invite your team from **People**. `stet run` prints each mail, with its link, in place of sending it.
2. Copy in who missed out before, under **The book**, **Earlier years**. Every supervisor can read there who changed what.
3. **List a holiday.** To try a whole round, have it close in a few minutes.
4. Once two are open, you can **Make a season** of them.

Any supervisor can demote or remove another. One server is for one team.

**A list can't be confirmed once its period has begun.** Cancel it and copy in what really happened, or move it to later dates. A year can't be copied in if that holiday has another period listed in it, so the canceled one's result then goes unrecorded.

## What's proved, and what's only tested
Run `stet prove --thorough`, and then `stet test --thorough --scripts`.

The proofs take Stet's store and accounts on trust, and say nothing of a call that panics or never ends.

**Proved of the ranking**
- A person's history has just their own results, from the confirmed lists, the spare places that they took and the copied-in years.
- The refusals that count are those of the same holiday since they last got it, once each. Being refused another holiday earns no priority. Nor does not asking, unless someone else gives back a spare place that they took.
- An offer that isn't accepted, and a place or a turn that someone else gave up, count as refusals. They clear no earlier one, and aren't grants.
- Each list outside a season, proposed or confirmed, ranks just the people who asked, in order of most refusals, then fewest holidays granted in the period's year, then who asked first. Its places go to the top.
- Everyone who is ranked is given their own result and position, and the people whom their reasons count as ahead and behind add up to it.

These are about how many refusals and grants someone has. Which years and holidays are named beside those counts is only tested.

**Proved of a season**
- Each of its lists, proposed or confirmed, ranks just the people who asked and aren't granted their limit of higher choices. They're ranked as above, with each higher choice that they're granted counting as one more holiday, and its places go to the top.
- So confirming grants nobody more than the limit. Someone only misses a holiday if its places all went to people ranked above them, or they got their limit of higher choices. A request that's set aside adds nothing to their history, so it neither earns nor clears a refusal.
- The function that decides a season gives the result that everyone likes at least as well as any other that fits. That screens and confirming use that one, and not another that fits, is only tested. So is that it always finishes, and how fast.
- Someone's choices are just their own requests in the season. A new request goes last, and losing a request leaves the rest in order. Starting in date order is only tested, and so are the choice number and the higher choices that the reasons name.

**Proved of the places**
- No list has more people away or with an offer than it has places, counting those who took a spare one. Nobody waits while a place is free, or while someone ranked below them has a place or an offer.
- A returned or added place goes to the highest ranked person who is waiting, and nobody else on that list is affected. It's an offer just when the period begins in 48 hours or less.
- A spare place can be taken just when the list is confirmed, its period hasn't begun, the person isn't on it, and a place is free that nobody is offered or waiting for. They then have it, and it counts in their history as a granted one would.
- The count of free places that everyone is sent is right. That the page only calls them spare from the confirmation until the first day is only tested.
- A spare place that's given back is spare again. Giving back your own leaves your refusals and grants as if you'd never taken it.

**Proved for every change to the saved data,** even one that's added later
- People only ask for themselves, and only before the closing time. Requests stay in the order that they were made.
- Nobody else can remove a request, except a supervisor when its owner has left or its period is canceled.
- Once a period has begun, nobody comes off its list, unless it's canceled or moved to later dates.
- Staff can't give up another's place, add a place, or change what's listed.
- Only a supervisor confirms a list, and only once it has closed and before its period begins. It then keeps its dates, its order and the figures that it was ranked by.
- A confirmed list never has fewer places than it had, and only gains one for someone who is waiting. Giving up is never undone. Once a period has begun, its places only change by an offer being accepted before it ends.
- In the last 48 hours, nobody who was waiting is counted as away unless they accept an offer themselves.
- Only you can take a spare place for yourself, and only before the period begins. That changes nobody else's place, position or figures on that list. Those who took one stay in the order that they did, even once it's given back, so nobody takes a second.
- If someone else gives up your place, your offer or your turn, you count as refused. That you're told who did it is only tested.
- Two periods of one holiday share no day, and none is confirmed while an earlier one is undecided. A holiday's year is never both listed and copied in. A new release also checks these three on the data that it starts with.
- A year that hasn't come isn't copied in, and no change puts an undecided period before a copied-in year of its holiday.
- Only a supervisor makes or changes a season, and only makes one of open periods. It only loses periods that are canceled, and can't be changed or dissolved once it's confirmed.
- A season's lists are all confirmed in one change, or none is.
- Only you can change your order of choices, and only until the season's first period closes, apart from adding a request at the end. Dissolving a season erases it.
- No person or holiday loses its name.
- A list's log is never erased, and each entry is under the account that made the change. That every change to a list gets an entry is only tested.
- Every change to an earlier year gets a log entry with its real author, its time and the results before and after. No entry is ever changed or erased. Showing that log, with its names and in order, is only tested.
- Nobody asks twice for one period, or is on a list or in a copied-in year twice. A new release checks that too on the data that it starts with.

That a season has two or more periods, of different holidays and in no other season, which all close before any begins, is checked on every change, and isn't proved.

A period's closing time is proved to come before its start. That those and its end are the right moments in its time zone is only tested.

**Proved of each call**
- The list that confirming saves is the one that the supervisor sent back as shown, with the same plan, people, order, figures and results. A list that's due, and in no season, is only refused if one of those has changed. The same goes for a season, with its limit and everyone's choices too. No other call can confirm a list. That the page sends back what it drew is only tested.
- The list or the season that a supervisor is sent is the confirmed one, or else the current result. A list comes with each person's own name. That a season does too, that the page puts each name on its line, and that it's right about who gets nothing and which places are empty, is only tested.
- A proper call to ask, reorder, withdraw, give up a place, add one, take a spare one or accept an offer is accepted, and does that. Apart from confirming, acceptance of the other calls is only tested.
- Removing someone from the team withdraws their requests and gives up their places, for the periods that haven't begun. That they come off a begun period which is then moved to later dates is only tested.

**Only tested**
- Staff aren't told who else asked or was refused, or what anyone else chose. Parts of that are proved: those whom a period's overview names as away really are, and the records and log entries that are fetched for staff are their own or about the whole list. The compiler also checks that only the functions listed in src/main.stet look inside the private tables. That no count or refusal gives a colleague away is tested, by playing scenes with two different colleagues. In a small team, people may still guess from the counts, such as how many are set aside, and from who is away, and anyone who joins those later was plainly waiting, unless a place was spare.
- Putting a query's reply together, the wording of the reasons, knowing a holiday by its name, the records, the mail, the accounts and the whole page.

src/routes.tests also compares the whole server with a plain model of the rules, on generated calls. src/matching.tests compares a season's result with trying every possible one, and test/large_season.py times 12 periods with 80 people on the built server, and has them all rush for 79 spare places.

## Reading the code
- src/history.stet, src/ranking.stet, src/allocation.stet and src/matching.stet are the rules, as plain functions. Start there.
- src/state.stet is what's saved, src/state_rules.stet, src/state_season_rules.stet and src/state_invariants.stet are what every change has to keep, src/state_history.stet and src/state_season_result.stet tie the rankings to the saved data, and src/access.stet says who may see what. Most other files in src/ export what the page calls.
- In the code, someone who took a spare place is a *latecomer*.
- site/ is the page, and share/ is what both sides use.

The page uses Stet's data table, dialogs, menus, toasts, comboboxes and sortable list. It leaves out tabs, since each screen has an address of its own. The first screen's periods are cards and not a data table, since each has a drawing and there's nothing to sort them by.

## Putting it online
Stet's pages are experimental, and `stet doc KNOWN.pages` lists their known bugs.

For a hosting service, run `stet release --verify --target x86_64-linux-gnu` and then `stet deploy docker`, which adds a Dockerfile and out/backup. Ship everything in out/, and give it these settings. `stet doc DEPLOY BACKUPS` has the rest. Back up before an upgrade, since an earlier release may not open what a later one has saved.
- HOST=0.0.0.0 serves other machines, and PORT is 8080 by default. HOSTS lists the names that people call it by, separated by commas, such as notes.example.com or a router's nas.lan or nas.fritz.box. The server refuses any other, apart from an address or a local name such as localhost.
- STET_BEHIND_PROXY=https says that a proxy in front of it handles TLS. With no proxy, as on a local network, set it to `none`. Passwords and cookies then travel unencrypted.
- DATA is the folder that it saves in, which has to be on a disk that lasts. After the first start, set DATA_THERE=1, so that it won't start empty if that disk is missing. Back it up with `out/backup --from FOLDER --to NEW_FOLDER`, and never with cp.
- ADMIN_EMAIL and ADMIN_PASSWORD add the first supervisor. Use an address that's yours, since its mail can reset the password. If no supervisor can sign in, a new address adds another.
- SMTP is the mail relay's HOST:PORT, and SMTP_LOGIN is user:password@HOST if it needs a login. MAIL_FROM is the sender's address, and SITE_URL is where a mail's links lead. Nobody can be invited without these. SMTP=log prints the mail instead.
