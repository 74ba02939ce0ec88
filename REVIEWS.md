# Reviews

## 2027-01-09, of ad6dd6c
**What I tried.** In scenes: the question and the form through outages, reloads, midnight, two tabs, an ended session and the farthest time zones; corrections that clash; invitations; odd addresses; and long names on a phone. With the built server: a stranger and each role, odd names in the spreadsheet, one report from 16 callers at once, a kill among 3,000 reports that were then all sent again, and upgrades of 1,203 reports from before shared totals and from before shelters. I saw no lost report, no miscounted total, and no reply with someone else's report in it.

### Bugs, worst first
All three are in the report form, and each begins on a scene's first day, March 1.

**1. "Yesterday" can date a report today.**
- Input: a worker opens /report, presses "Yesterday", and leaves the page open. On March 2 they press "Yesterday", pick North, tick Curfew and press "File report".
- Right answer: the report is dated March 1, since a report is filed as it was entered (rule 19).
- What it did: the second press set the date to March 2, with no notice, and the report was saved with that. Typing March 1 also gives March 2, with a notice that "This page has changed". It's the same if they left Pets ticked on March 1, and on March 2 press "Yesterday" and then untick it. I saw the first two in Chromium. A wrong date also hides a match, and on the 1st it puts the attempt in the wrong month.

**2. A report that was filed anyway is filed again a day later, with no question.**
- Input: a worker has Pets at North on file, enters it again, and presses "File report". The replies are then lost (`:lost_reply(1000), only: "/_calls/"`), and they press "File anyway". Two minutes later the phone sleeps for 24 hours, and it wakes with the network back. They press "File report", are told "Your earlier try may have been saved, so this one wasn't sent. Please check, and try again if you still need to", and press it again.
- Right answer: either it's filed once (rule 19), which leaves 2 on file, or it's a new report and they're asked, since "File report" asks first if there's a match (NOTES.md). If the lost reply was to a plain "File report", the same steps do bring the question.
- What it did: it filed a third report, and didn't ask.

**3. A report that was filed anyway can be a match for itself.**
- Input: as in 2, but with `:lost_reply(1000)` for two minutes and no sleep. With the network back, they tick Curfew, untick it, and press "File report" twice.
- Right answer: the report is filed once and the form is blank, as it is without that tick, and as it is with it after a plain "File report". "A report that's sent again after a lost reply isn't a match for itself" (NOTES.md).
- What it did: the first press said "Your earlier try was saved", and kept the form. The second asked about "2 attempts like this", one of them this very report, and offered to file it anyway.

### For the owner to decide
README.md or NOTES.md names most of each of these, so they may be deliberate. I saw each one.
- **A worker can read each new report at a shelter as it's filed.** Ann files nine of "Something else" for North, and keeps the overview open. Within 3 seconds of Bo's filing Pets and Stairs there, she sees that combination, and so knows its shelter and when it was filed. She deletes her nine, files nine more, and reads his next. Once she has deleted those too, the coordinator's overview shows just Bo's two. Until North's next update, nine made-up attempts stay in the shared totals.
- **Whoever files a shelter's tenth report learns that shelter's ten.** Bo files nine of Curfew for North, and Ann files one. Her totals for the network gain "Curfew 9" at once, so she knows where those were, though rule 15 is meant to hide that. This needs no made-up reports.
- **Deleting duplicates doesn't mend a manager's best change, and nobody is told that it's out of date.** North has 6 of Pets and 4 of Curfew shared, and 3 of the Pets are deleted. Its manager still sees Pets as the best, with 6, while the coordinator sees Curfew, with 4, and "No new attempts are waiting to be shared". That lasts for ten more reports, unless the coordinator thinks to update. Likewise, a shared report that's deleted and filed again for the right shelter counts twice in the network's shared totals, if that shelter is updated first.
- **Two workers who file the same placement aren't asked,** and it counts twice. The ticket asks about any match on file. This is the open question in NOTES.md.
- **A manager can pick out one report at another shelter.** With two shelters, North's manager gets South's totals by subtracting. Comparing 3 months with 12 then isolates a backdated report. A coordinator's update with one report waiting shows that report's obstacles too.

### Too unlikely to count
- "North" followed by U+2800, which is blank, is accepted as a shelter beside "North", and so is U+2800 alone.
- A shelter's name of 100 letters with no space pushes the figures in the coordinator's table out of view.
