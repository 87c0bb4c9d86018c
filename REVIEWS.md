# Reviews

## 2027-01-08, at 951f6c1, after spare places
Four bugs, none of which loses saved data or shows someone what isn't theirs. Sue is a supervisor. Each period has one place, and people ask in the order named.

### What I tried
- **On the built server:** a visitor, staff making a supervisor's calls, and ids that don't exist. Several people taking the last spare places at once, twice over, while one is being removed. A kill and a restart, a changed ADMIN_EMAIL, a second server on the same data, and data files cut short. Odd holiday names, old time zone names and the year 9999. A mail relay that refuses some mailboxes. Seasons of 12 periods with 300, 900 and 1,000 people.
- **In scenes, with the real page:** a spare place that goes while the tab is offline, or whose period begins while the question is open. A set-aside request whose spare place is taken back. Rows that move under a dialog, forms left half done, odd names, and the gaps below.
- One invitation link in about 5,000 was refused as expired, a millisecond after it was printed. My script may have read half a line. It didn't happen again, so I don't count it.

### Bugs, worst first
1. **A spare place is said to clear your refusals, and doesn't if you were refused later dates of that holiday.**
   - Input: Summer is listed for July 5, 2027, August 2, 2027 and August 2, 2028. Nobody asks for July, and Ann and Fay ask for the other two. Sue confirms both 2027 lists, so Fay is refused August. Fay then takes July's spare place.
   - Right answer: Fay has no refusals of Summer, as NOTES.md says of a spare place ("having it clears their refusals"), and Ann is first for 2028. If the owner wants refusals to go by the periods' dates here too, then Fay mustn't be told otherwise.
   - What it did: the question says that taking it "clears your refusals of Summer", and her screen then says "Having Summer clears your refusals of it." Her record says "1 refusal to carry over", and she's ranked above Ann for 2028.
2. **A very large season can't be confirmed.**
   - Input: 1,000 people each ask for all 12 periods of a season, with 71 places each and a limit of 3. Each holiday has three copied-in years that name half the team. Once it has closed, Sue sends back the season just as she was sent it. I made the page's call over HTTP.
   - Right answer: it's confirmed, since it's due and unchanged. Nothing limits a team's size, and README.md called this proved.
   - What it did: 413, "the request is too large", for 2.1 MB. With 900 people it's confirmed in 2 seconds.
3. **Some capitals, apostrophes and dashes make a second holiday, which has none of the first's refusals.**
   - Input: copy in "Kurban Bayramı" 2026, with Ann granted and Bo refused. List "KURBAN BAYRAMI" for 2027, and have Ann and Bo ask.
   - Right answer: Bo is first. NOTES.md says that a holiday is known "whatever its capitals and whichever kind of space, apostrophe or dash it's typed with".
   - What it did: the form calls it a new holiday, and Ann is first. Each of these is two holidays too: "Mid-Autumn" and "Mid－Autumn" (U+FF0D), "New Year's" and "New Year＇s" (U+FF07), and "Hawai'i Day" and "Hawaiʻi Day" (U+02BB). Chinese and Japanese keyboards give the first two.
4. **A season's screen counts an offer that has lapsed as a holiday that was had.**
   - Input: Thanksgiving (November 25 to 27) and Christmas are a season, which is confirmed. Only Ann and Bo asked, both for Thanksgiving. Ann gives it back on November 24, and Bo never answers his offer. Sue opens the season on December 1.
   - Right answer: Ann and Bo get nothing, and Thanksgiving has an empty place. NOTES.md says that such a place "stays empty", and that Bo counts as refused.
   - What it did: "Who gets nothing" has only Ann, and "Empty places" only "1 for Christmas 2027".

### For the owner to decide
NOTES.md or README.md allows each of these. I tried each, and it could hurt someone.
1. **A mistyped year that gets confirmed ends that holiday.** With Christmas confirmed for 2072 in place of 2027, it can't be changed or canceled, and no earlier Christmas can be listed. A new name starts with nobody's refusals.
2. **Choices can be reordered after the deadline.** Ann chooses Christmas and then Thanksgiving, with a limit of 1, and Bo would get Thanksgiving. Once that has closed, she withdraws from Christmas, which is still open, and asks again. Thanksgiving is now her first choice, and Bo loses it.
3. **A list that's confirmed at the last minute costs people their refusals.** Sue confirms at 23:59 on the eve. Bo can't give it back two minutes later, and has lost his priority for a holiday that he had no notice of.
4. **An unanswered offer wastes its place.** Once the period has begun, neither Bo nor Sue can give up his offer, so Cy, who is waiting, can't have it.
5. **A supervisor can give someone priority without their asking.** Fay takes a spare place, Sue gives it back, and Fay is first next year. This is the open question in NOTES.md.
6. **Removing the wrong person can't be put right.** Ann is brought back, but her place has gone to Bo. When he gives it back, she's the one who can't take it as a spare place.
7. **The log can name the wrong person.** Gus renames himself Sue and takes a spare place, and it says "Sue took a spare place". Sue gives back Ann's place and renames herself Gus, and Ann reads "Gus gave back your place".
8. **Refusals can go uncounted.** If one of a holiday's two periods in a year isn't confirmed in time, its real result can't be copied in. And "Xmas" can't be joined to "Christmas".
9. **Colleagues can tell who was refused.** When Bo joins those who are away and no place was spare, he was plainly waiting.

## 2027-01-08, at 95a94a1, a second look
Two more bugs, and neither loses saved data or shows someone what isn't theirs. The code is as it was for the review above, so its four are still open.

Both bugs here have since been fixed. So have the first two things to decide here, and the fifth in the review above.

### What I tried
- **Putting it online,** by README.md's steps. They stop at bug 1, so I didn't try the Dockerfile or out/backup.
- **Upgrading** books that were saved by builds of 3decf37, f7b6fbb and ce99d9d. Each kept its lists, records, logs, sessions and an unused invitation, and its empty places could be taken.
- **Accounts:** two supervisors removing or demoting each other at once, old invitation and reset links, and odd email addresses.
- **Mail:** outages from seconds to three days, and holiday names with emoji or a line break.
- **In Chromium:** a shared computer, a demotion with a list open, a phone's width, the keyboard, and correcting an earlier year. With 300 people and ten years of 12 holidays, the first screen, the book and a season each took under 3 seconds, and the season was confirmed from the page.
- **In scenes:** going back with a dialog open, two supervisors editing one period, the 31st of a month, and other languages and time zones.

### Bugs, worst first
1. **The app can't be put online as README.md says, since its release doesn't build.**
   - Input: in a clean checkout, run `stet release --verify --target x86_64-linux-gnu` and then `stet deploy docker`, as under "Putting it online".
   - Right answer: out/ has a server to ship. The release passes at ce99d9d, just before spare places.
   - What it did: "FAILED: 3 errors. Nothing was built.", for unproved guards at src/allocation.stet:125, 180 and 257. A plain `stet release` fails in the same way, and `stet deploy docker` then says that out/ has no release. `stet prove --thorough` and `stet build` both pass, and the gate makes no release, so it stays green.
2. **After a short mail outage, the team is told that a holiday is canceled when it's open.**
   - Input: Ann has asked for Christmas 2027. While the relay is down, Sue cancels it, and a minute later lists it again. The relay then comes back.
   - Right answer: Ann's last mail says that Christmas 2027 is open for requests, since it is. The cancellation dropped her request, so she has to ask again, and she earns no priority if she doesn't.
   - What it did: she gets "Christmas 2027: open for requests", and then "Christmas 2027: canceled". The second has the later date, and nothing in it says that it's about an earlier listing. I saw this on the built server, and in scenes with outages of 10 seconds to 20 minutes. A season that's dissolved and made again does the same: "Winter: put your choices in order", and then "Winter: dissolved", which says that their order no longer counts.

### For the owner to decide
I tried each of these, and it could hurt someone.
1. **A removed supervisor's invitations still work.** Tom invites his home address as a supervisor named Ann, and Sue then removes him. He uses the link, signs in and removes Sue. People lists the invitation, but doesn't say who sent it.
2. **Mail that's held up for three days is never sent.** A place reaches Bo from the waiting list while the relay is down. After 70 hours he's still mailed, and after 75 he isn't. He's away and has lost his refusals without being told, and no screen tells Sue that the mail was dropped. NOTES.md gives no such limit.
3. **A wrong year in a period's last day is hard to see, and can't be put right once it's confirmed.** Christmas from December 24, 2027 to December 26, 2028 is shown as "Fri Dec 24 – Tue Dec 26" on the screen where Sue confirms it. Christmas 2028 then can't be listed, since it's "already listed for some of those days".
4. **Inviting an address again hands its record to the new name, with no warning.** Sue invites Cy Lee at lee@example.com, and copies in his refusal. Before he accepts, she invites Di Lee at that address by mistake. Cy is gone from the team, and the earlier year and its log both say that Di was refused.
5. **Losing a higher choice doesn't bring back the one that it set aside.** With a limit of 1, Ann is granted Easter and her Christmas is set aside. Sue gives back Ann's Easter. Ann now has nothing, isn't waiting for Christmas, and has no refusal of it for next year, though she asked before Bo, who got it.
