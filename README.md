# Whose Turn for the Holidays

This is a web app for a team that shares out the few dates that everyone wants off. It remembers who missed each holiday, and puts them first next time.

A supervisor lists a *period*, such as Christmas 2027, and says how many may be away. Staff ask before it closes. Whoever has been refused that holiday most often since last getting it comes first, then whoever has had the fewest holidays that year, and then whoever asked first. Each person can read why they stand where they do, and is mailed their result when the supervisor confirms the list.

A place that's given back goes to the next person waiting. In the last 48 hours it's only an *offer*, which they have to accept. A place that nobody is waiting for is *spare*, and the first person to take it who isn't on that list has it. Several periods can be confirmed together as a *season*, which has a *limit* on how many it grants one person, and in which everyone puts their requests in order. [NOTES.md](NOTES.md) has the rules in full.

## Trying a round
You need Stet, and Node 22.15 or later. Start the app from this folder:

    ADMIN_EMAIL=you@example.com ADMIN_PASSWORD=choose-a-long-one stet run --watch

Open http://127.0.0.1:8081 and sign in with those, as the first supervisor. If Christmas 2027 has passed, use later years below.

1. Under **People**, invite Ann at ann@example.com and Bo at bo@example.com. The terminal prints each mail in place of sending it. Open each link in a browser profile of its own, choose a password and sign in.
2. Under **The book**, **Earlier years**, copy in Christmas 2026. Say that Ann had it, and that Bo was refused.
3. Under **Holidays**, list Christmas for December 24 to 26, 2027. Let 1 person be away, and have it close in five minutes.
4. Have Ann press **Ask for it**, and then Bo. Although Ann asked first, she reads "You'd miss out as things stand". Bo reads "You'd get it as things stand", because of his refusal.
5. Once it has closed, go back to **Holidays** as the supervisor, press **Review**, and then **Confirm this list**. Bo now reads "It's yours", and Ann reads "You're 1st on the waiting list".
6. Have Bo press **Give back**. Ann reads "A place came free, and it's yours".

src/readme.tests plays this round. When two periods are open, you can also **Make a season** of them.

## What's proved, and what's only tested
To check it all, run `stet prove --thorough`, and then `stet test --thorough --scripts`.

The proofs are about the server. They take Stet's store and accounts on trust, and say nothing of a call that panics, never ends or is too large to read. These things are proved:

- **The ranking.** A list outside a season has just the people who asked, in the order given above, and its places go to the top. Each person's counts come from their own results alone. Not asking earns no priority, and neither does a refusal of another holiday or a spare place that's given back. Each ranked person's reasons account for all who are ahead of them and behind them.
- **Seasons.** A season's lists are ranked in the same way, but leave out anyone who is granted their limit of higher choices, and count each higher choice that's granted as one more holiday. Confirming grants nobody more than the limit. Someone only misses a holiday if its places all went to people ranked above them, or they got their limit of higher choices.
- **Confirming.** Only a supervisor confirms a list, after it closes and before its period begins. What's saved is what they sent back as shown, and it keeps its dates, its order and its figures. A season is confirmed whole or not at all.
- **Places.** No more people are away or have an offer than there are places. A place that comes free goes to the highest ranked person waiting, who has to accept it themselves in the last 48 hours. An offer that isn't accepted counts as a refusal. So does a place or a turn that someone else gives up for you, unless it was a spare place.
- **Who may change what.** People only ask, reorder and take spare places for themselves, and only in time. Staff can't withdraw another's request, give up another's place or change what's listed. These hold for every change to the saved data, even one that's added later.
- **Fair calls work.** A call that follows the rules is accepted if it's to ask, reorder, withdraw, confirm a single list, give up a place, add one, take a spare one or accept an offer.
- **The logs.** No entry is ever erased, and each is under the account that made the change. Every change to an earlier year gets one, with the results before and after.

Three rules are checked on every change, and aren't proved. Nobody joins on an invitation that has ended. A season has two or more periods, of different holidays and in no other season, which all close before any begins. Nobody's action drops mail that's waiting.

The claims in src/ give the exact terms, and prove some smaller rules too. These things are only tested:

- What the page shows and sends back, the records, the mail and the accounts.
- That staff aren't told who else asked, who was refused or what anyone chose.
- Knowing a holiday by its name, and turning a period's dates into moments in its time zone.
- The years and holidays that the reasons name, someone's number on the waiting list, and what a list's log says.
- That the screens and confirming use the season's result that everyone likes best, though the function that finds it is proved. That a season which is ready isn't refused is only tested too.

The tests include a comparison of the whole server with a plain model of the rules, in src/routes.tests. The scripts in test/ time the built server with 80 people and 12 periods, mail through a relay that refuses most mailboxes, and make the release build.

## Known bugs and limits
These four bugs are open.

- The page says that a spare place clears your refusals of that holiday, but it only clears those of earlier dates. A place in July leaves a refusal for August.
- A very large season can't be confirmed, since the request is too large. With 12 periods that everyone asks for, 900 people worked and 1,000 didn't.
- A few capitals, dashes and apostrophes make a second holiday, which has none of the first one's refusals. "Kurban Bayramı" and "KURBAN BAYRAMI" are two holidays.
- A season's screen counts an offer that has lapsed as a holiday that was had. So that person is missing from "Who gets nothing", and their place from "Empty places".

You could also meet these limits.

- A confirmed period can't be changed or canceled, so check its years first. Christmas confirmed for 2072 blocks every earlier Christmas. A wrong year in the last day blocks the dates between, and the screen where you confirm doesn't show that year.
- A list can't be confirmed once its period has begun. Cancel it and copy in what really happened, or move it to later dates. Its result can't be copied in if that holiday has another period in the same year.
- A list that's confirmed at the last minute grants its places outright. Those people lose their refusals, and may have no time to give the place back.
- Once a period has begun, an unanswered offer can't be given up, so its place stays empty.
- Two holidays can't be joined, so the refusals of "Xmas" stay apart from those of "Christmas".
- After a season's first period closes, someone can still move an open choice to last, by withdrawing it and asking again. That can cost a colleague their place.
- Losing a higher choice doesn't bring back the one that it set aside.
- Removing the wrong person can't be put right. Their places have been passed on, and they can't take a spare one in those periods.
- Inviting an address again before it's accepted gives its record to the new name, with no warning.
- People choose their own names, even a colleague's. "Away", the logs and the mail show the name that they have now, and so can seem to name the wrong person.
- Colleagues can sometimes tell who was refused. Anyone who joins those away when no place was spare was plainly waiting.
- A cancellation's mail gives no dates. If a holiday has two periods in one year, it doesn't say which was canceled.

## Putting it online
One server is for one team, and any supervisor can demote or remove another. Stet's pages are experimental, and `stet doc KNOWN.pages` lists their known bugs.

For a hosting service, run `stet release --verify --target x86_64-linux-gnu` and then `stet deploy docker`, which adds a Dockerfile and out/backup. **The Dockerfile and the backup haven't been tried.** They and `--verify` use tools that some copies of Stet leave out, and Stet says so if yours does. slow/online.py follows these steps and restores a backup, so run it on a full copy of Stet before you rely on them.

Ship everything in out/, and give it these settings. `stet doc DEPLOY BACKUPS` has the rest.

- HOST=0.0.0.0 serves other machines, and PORT is 8080 by default. HOSTS lists the names that people call it by, separated by commas, such as notes.example.com or a router's nas.lan or nas.fritz.box. The server refuses any other, apart from an address or a local name such as localhost.
- STET_BEHIND_PROXY=https says that a proxy in front of it handles TLS. With no proxy, as on a local network, set it to `none`. Passwords and cookies then travel unencrypted.
- DATA is the folder that it saves in, which has to be on a disk that lasts. After the first start, set DATA_THERE=1, so that it won't start empty if that disk is missing. Back it up with `out/backup --from FOLDER --to NEW_FOLDER`, and never with cp.
- ADMIN_EMAIL and ADMIN_PASSWORD add the first supervisor. Use an address that's yours, since its mail can reset the password. If no supervisor can sign in, a new address adds another.
- SMTP is the mail relay's HOST:PORT, and SMTP_LOGIN is user:password@HOST if it needs a login. MAIL_FROM is the sender's address, and SITE_URL is where a mail's links lead. Nobody can be invited without these. SMTP=log prints the mail instead.

### Upgrading
Back up first, since an earlier release may not open what a later one has saved.

Early releases didn't save who sent an invitation. If such a book has any removed supervisor, all of those invitations end when it starts, and People shows who needs a new one. Making a supervisor staff left no trace, so look over People if you did that in the week before upgrading. The earlier years' log has nothing from before the release that added it.

## Reading the code
- Start with src/history.stet, src/ranking.stet, src/allocation.stet and src/matching.stet, which are the rules as plain functions.
- src/state.stet and its parts are what's saved. Every change has to keep the rules in src/rules/ and src/state_invariants.stet.
- src/access.stet says who may see what, and most other files in src/ export what the page calls.
- src/notices.stet queues the mail, src/letters.stet words it, and src/deliveries.stet sends it.
- site/ is the page, and share/ is what both sides use.

The page uses Stet's data table, dialogs, menus, toasts, comboboxes and sortable list. It leaves out tabs, since each screen has an address of its own. The first screen's periods are cards and not a data table, since each has a drawing and there's nothing to sort them by.
