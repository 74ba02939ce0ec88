# Notes

## Rules that must always hold
| | Outreach worker | Shelter manager | Coordinator |
|-|-|-|-|
| See the network's totals, and try changes | shared totals | shared totals | current totals |
| Do that for one shelter | no | their own, shared | any, current |
| Update the shared totals at will | no | no | yes |
| See the chart of party sizes | no | no | yes |
| File a report | yes | no | yes |
| Open or delete a report | their own | only one that they filed in another role | all |
| Correct a report | their own | only one that they filed in another role | their own |
| Change the lists of obstacles and shelters | no | no | yes |
| Invite people, give roles and shelters, disable accounts | no | no | yes |

1. Nobody sees anything until the coordinator has invited them.
2. A report is open only to its author and the coordinator.
3. A report holds a date, a party's size, obstacles and a shelter. It has no place for a client's name or a note.
4. Nobody files a report in someone else's name, or changes what someone else reported.
5. A report has at least one obstacle, has none twice, and has only ones from the list.
6. No report is dated in the future.
7. Only the coordinator changes the list of obstacles, and no obstacle ever leaves the reports that have it.
8. A failed placement counts as resolved only when all of its obstacles are removed.
9. No single change resolves more than the best single change, and no pair more than the best pair.
10. Every total is labeled as attempts, and never as people. A report is one attempt, whatever the party's size.
11. No total depends on who filed a report, on its day of the month, or on which party's size went with which obstacles. A worker's or a manager's totals don't depend on any party's size.
12. Between two updates, nothing that a worker or a manager can see or ask for depends on what has happened to other people's reports in that time. README.md says what an update can give away.
13. A shelter's shared totals are exactly the totals of its reports as they stood at its last update.
14. Unless a coordinator asks for it, an update takes in ten new reports of one shelter, and nothing of any other's.
15. Only a coordinator and its own managers can get a shelter's totals. The network's shared totals never say which shelter an attempt was at.
16. A shelter's totals count exactly its reports, and the network's are their sum, whether current or shared.
17. Only the coordinator changes the list of shelters or who manages one, and no shelter is ever deleted.
18. A report's shelter is on the list, was open when it was filed, and never changes.
19. A valid report can always be filed, and is filed once, as it was entered, whichever reply is lost. One "File anyway" never files two.
20. Asking about a match, and going back, change no report, no total and no count to ten.
21. No invitation lets anyone in once its sender has stopped being an enabled coordinator, apart from those sent before senders were saved.
22. A report is saved with the date that the form showed, and an earlier date that the worker picked never changes by itself.

In these rules, "No particular shelter" counts as a shelter that's always open and has no managers.

## Other rules
- A party has 1 to 30 people, and a report is from the year 2000 or later. Those limits catch slips of the finger.
- An earlier date that the worker picks stays until they change it, or the report is filed or discarded. Continuing an earlier day's report counts as picking its date. Any other empty form is dated today, however long it has been open, though a date that's typed wrong stays for that day, to be mended. One that's begun keeps its date until it's filed or is empty again.
- An unfinished report or correction is kept on the device until it's saved, canceled or discarded, or its author signs out. It's erased if their session runs out, too. After a reload, a report from an earlier day waits for "Continue here".
- The form offers dates up to the device's today. The server doesn't know the worker's time zone, so it accepts a date once that has come anywhere.
- "File report" asks first if the report is valid and has a match among those that are open to whoever files it. A match has the same date, shelter and party size and exactly the same obstacles, as it now stands, whether it's shared or waiting. A correction never asks.
- A report that's sent again after a lost reply counts as filed and isn't a match for itself, even if the form was changed and changed back. But if it differs, or 23 hours have passed, that press only tells them to check. The next is then a new report, and is asked about if it has a match.
- The question says how many attempts match, and tells a worker that only their own were checked. "File anyway" files the report if it's still valid, however many match by then. "Go back" and Escape leave the form as it was.
- "Your report has been filed." goes as soon as the next report is begun.
- A shelter's shared totals are updated as soon as ten of its reports that were filed since its last update are on file, whoever filed them and whatever their dates. Corrections and deletions never cause an update, and are taken in by its next, so a closed shelter's wait for the coordinator. An update starts that shelter's count to ten again, and a restart changes nothing.
- A network whose reports were saved before there were shared totals has them all shared when it next starts, which counts as that day's update.
- Reports from before there were shelters belong to "No particular shelter", which keeps their shared totals, day of update and count to ten.
- Until a shelter is listed, nothing mentions a choice of shelter but the coordinator's Shelters screen.
- Both screens give workers and managers the day of the chosen shelter's last update, or for the network the latest of those, and say that totals move ten attempts at a time. Before the first such update they show no figures. They never say how many reports are waiting.
- A coordinator's overview says how many new attempts the others don't yet see. Its button updates the shared totals, even if none is new, after a warning that a small update can make a report recognizable. Both go by the chosen shelter. On the whole network the button updates and dates every shelter, even one that's closed or has no reports.
- The day of an update is by UTC, so it can be a day off the reader's own. Its time isn't kept, since that's when a report was filed.
- The spreadsheet has the same totals as its reader's screens, and its heading says which they cover. Before the first update, a worker's or a manager's has only its headings.
- The periods move with the calendar, and changes to the list of obstacles show at once, in shared totals too. Small totals are exact.
- The form always has "Something else", for an obstacle that isn't on the list. Nobody can tick that as removed, so such an attempt is never resolved.
- Totals cover the last 3 or 12 calendar months, including this one by UTC, or all time. There's no custom range, since two ranges a day apart would give away that day's reports.
- The chart by month always covers the past year, whichever period is chosen.
- An address that names no shelter shows a manager their own, and anyone else the whole network. So such a page follows a manager who is moved, and one whose address names their old shelter becomes a refusal. A choice is kept between the overview and What if, but not through other screens.
- While any shelter is open, a report needs a pick. While none is, the form doesn't ask, and a report is for "No particular shelter". If an unfinished report's shelter is closed, it stays picked and is refused until the worker picks again.
- Shelters are listed by name, which everyone who is signed in can read. A name has up to 100 characters, as a person's does, is unique as an obstacle's is, and can't be "Whole network" or "No particular shelter".
- An invitation's sender is whoever sent it last. When they're disabled or lose the role, it's withdrawn for good, even if it has expired or its invitee is disabled. Whoever did that is shown the addresses, until they dismiss the notice.
- Disabling someone who hasn't accepted ends their link. Once they're enabled, they need inviting again.
- A manager can be given a closed shelter. They lose their shelter with their role, and keep it while they're disabled. Inviting someone again replaces their shelter, as it does their role.
- A retired obstacle can't be added to a report, but a correction can keep it. It still blocks the attempts that met it, and can be ticked in any period that has one. It's marked "Retired" there, and wherever it's recommended, with the same figures.
- Renaming an obstacle renames it in earlier reports. No two have the same name, whatever their capitals, extra spaces or invisible characters.
- A change that resolves nothing is never called the best, and nor is a pair that does no better than the best single change. In a tie, the first three are shown, with how many tied. The coordinator's table has "or" between them.
- On a phone, What if's floating total names the shelter or the whole network, once a shelter is listed.
- A manager's ticks aren't saved, but are kept in the page's address, to bookmark or send.
- Deleting a report can't be undone. If it was shared, its month and obstacles stay in the shared totals until the next update. Disabling an account leaves its reports in the totals.
- People choose their own names, and two may have the same one. So a coordinator's list of reports also shows each author's email address, which can't be changed.
- The list of reports refuses a filter of more than about 480 authors.
- A manager who filed reports in an earlier role finds them at /reports, which isn't in their menu.
