# Reviews
Each review describes the commit that it names. The bugs in the two below have since been fixed, and so have a disabled coordinator's invitations and a shelter's long name.

## 2027-01-09, of bcba500
This is a second look at the code that the review below covers, so that one's bugs still stand.

**What I tried.** In Chromium, with the built server: pages and drafts left open through an upgrade from each of the last two releases; two tabs on plain http; a closed browser and a changed password; double clicks; five locales, dark mode, print and narrow phones; and 50,000 reports with 60 obstacles. In scenes: earlier days' drafts, leaving a screen in mid-save, a shared device, What if while offline, deleting from a list that's moving, and disabled or repeated invitations. By calls: two coordinators demoting each other at once, a log cut short, two servers on one folder, and whether a manager learns anything from a reply's timing, from the live updates or by guessing at a coordinator's cached reply. I saw no saved report lost, no miscounted total and no new leak. I couldn't try `out/backup`, since the tool that writes it isn't installed here.

### Bugs
**1. A form that's been emptied can keep an old date, and the next report is saved with it.** This doesn't need "Yesterday", unlike bug 1 below.
- Input: on March 1 a worker opens /report, ticks Pets and leaves the page open. On March 2 they press "Today", and then untick Pets. On March 4 they tick Stairs and press "File report".
- Right answer: the report is dated March 4. "A blank form is dated today, however long it has been open. One that's begun keeps its date until it's filed or is blank again" (NOTES.md). If they untick Pets without pressing "Today", the date does move on.
- What it did: on March 4 the empty form still had March 2, with no notice, and the report was saved with that.
- Another way there: on March 2 they reload, press "Continue here" and untick Pets. The empty form then keeps March 1, through reloads and later days, and a report that's entered on March 5 is saved with that. It does say "You typed this earlier". The form's test counts a continued report's date as chosen, so this way may be deliberate, but NOTES.md doesn't say so.

I saw both in scenes and in Chromium. A wrong date also hides a match, and can put the attempt in the wrong month.

### For the owner to decide
- **Signing out with no signal erases a report that couldn't be sent, without asking.** A worker who is offline presses "File report", is told a minute later that the server can't be reached, and presses "Sign out" to hand over the phone. The report is gone, and their next sign-in says only "Your last change may not have been saved before you left". A session also runs out 30 days after its sign-in, even in daily use, and a reload then erases an unfinished report. NOTES.md names both erasures.
- **A disabled coordinator's invitations still work.** Cy invites a second address of their own as a coordinator, and is then disabled. The link still sets a password, and Cy is a coordinator again. People does list the invitation, but doesn't say who sent it.
- **A page that was open before the last release files duplicates with no question,** and doesn't ask to be reloaded. One from before shelters is refused until it's reloaded, and keeps its draft.

### Too small to count
- On a phone 320 pixels wide, the overview is 344 wide. On one of 390, the figures in the chart by month run together once they have four digits.
- On plain http, a new tab takes over the first tab's unfinished report, with a notice, and leaves that form blank.

## 2027-01-09, of ad6dd6c
**What I tried.** In scenes: the question and the form through outages, reloads, midnight, two tabs, an ended session and the farthest time zones; corrections that clash; invitations; odd addresses; and long names on a phone. With the built server: a stranger and each role, odd names in the spreadsheet, one report from 16 callers at once, a kill among 3,000 reports that were then all sent again, and upgrades of 1,203 reports from before shared totals and from before shelters. I saw no lost report, no miscounted total, and no reply with someone else's report in it.

### Bugs, worst first
All three are in the report form, and each begins on a scene's first day, March 1.

**1. "Yesterday" can date a report today.**
- Input: a worker opens /report, presses "Yesterday", and leaves the page open. On March 2 they press "Yesterday", pick North, tick Curfew and press "File report".
- Right answer: the report is dated March 1, since a report is filed as it was entered (rule 19).
- What it did: the second press set the date to March 2, with no notice, and the report was saved with that. Typing March 1 also gives March 2, with a notice that "This page has changed". It's the same if they left Pets ticked on March 1, and on March 2 press "Yesterday" and then untick it. I saw the first two in Chromium. A wrong date also hides a match, and on the 1st it puts the attempt in the wrong month.

**2. A report that was filed anyway is filed again a day later, with no question.**
- Input: a worker has Pets at North on file, enters it again, and presses "File report". The replies are then lost (`:lost_reply(1000), only: "/_calls/"`), and they press "File anyway". Two minutes later the phone sleeps for 24 hours, and it wakes with the network back. They press "File report", are told "Your earlier try may have been saved, so this one wasn't sent. Please check, and try again if you still need to", and press it again.
- Right answer: either it's filed once (rule 19), which leaves 2 on file, or it's a new report and they're asked, since "File report" asks first if there's a match (NOTES.md). If the lost reply was to a plain "File report", the same steps do bring the question.
- What it did: it filed a third report, and didn't ask.

**3. A report that was filed anyway can be a match for itself.**
- Input: as in 2, but with `:lost_reply(1000)` for two minutes and no sleep. With the network back, they tick Curfew, untick it, and press "File report" twice.
- Right answer: the report is filed once and the form is blank, as it is without that tick, and as it is with it after a plain "File report". "A report that's sent again after a lost reply isn't a match for itself" (NOTES.md).
- What it did: the first press said "Your earlier try was saved", and kept the form. The second asked about "2 attempts like this", one of them this very report, and offered to file it anyway.

### For the owner to decide
README.md or NOTES.md names most of each of these, so they may be deliberate. I saw each one.
- **A worker can read each new report at a shelter as it's filed.** Ann files nine of "Something else" for North, and keeps the overview open. Within 3 seconds of Bo's filing Pets and Stairs there, she sees that combination, and so knows its shelter and when it was filed. She deletes her nine, files nine more, and reads his next. Once she has deleted those too, the coordinator's overview shows just Bo's two. Until North's next update, nine made-up attempts stay in the shared totals.
- **Whoever files a shelter's tenth report learns that shelter's ten.** Bo files nine of Curfew for North, and Ann files one. Her totals for the network gain "Curfew 9" at once, so she knows where those were, though rule 15 is meant to hide that. This needs no made-up reports.
- **Deleting duplicates doesn't mend a manager's best change, and nobody is told that it's out of date.** North has 6 of Pets and 4 of Curfew shared, and 3 of the Pets are deleted. Its manager still sees Pets as the best, with 6, while the coordinator sees Curfew, with 4, and "No new attempts are waiting to be shared". That lasts for ten more reports, unless the coordinator thinks to update. Likewise, a shared report that's deleted and filed again for the right shelter counts twice in the network's shared totals, if that shelter is updated first.
- **Two workers who file the same placement aren't asked,** and it counts twice. The ticket asks about any match on file. This is the open question in NOTES.md.
- **A manager can pick out one report at another shelter.** With two shelters, North's manager gets South's totals by subtracting. Comparing 3 months with 12 then isolates a backdated report. A coordinator's update with one report waiting shows that report's obstacles too.

### Too unlikely to count
- "North" followed by U+2800, which is blank, is accepted as a shelter beside "North", and so is U+2800 alone.
- A shelter's name of 100 letters with no space pushes the figures in the coordinator's table out of view.
