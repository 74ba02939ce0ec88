# Notes

## Rules that must always hold
| | Outreach worker | Shelter manager | Coordinator |
|-|-|-|-|
| See the network's totals, and try changes | shared totals | shared totals | current totals |
| Do that for one shelter | no | their own, shared | any, current |
| Update the shared totals at will | no | no | yes |
| See the chart of party sizes | no | no | yes |
| File a report | yes | no | yes |
| Open or delete a report | their own | only one that they filed in another role | all |
| Correct a report | their own | only one that they filed in another role | their own |
| Change the lists of obstacles and shelters | no | no | yes |
| Invite people, give roles and shelters, disable accounts | no | no | yes |

1. Nobody sees anything until the coordinator has invited them. No invitation lets anyone in once its sender has stopped being an enabled coordinator, apart from those sent before senders were saved.
2. A report is open only to its author and the coordinator. Nobody files one in someone else's name, or changes what someone else reported.
3. A report holds a date, a party's size, obstacles and a shelter, and has no place for a client's name or a note. Its date isn't in the future. It has at least one obstacle, none twice, and only ones from the list. Its shelter is on the list, was open when it was filed, and never changes.
4. A valid report can always be filed, and is filed once, as it was entered, whichever reply is lost. One "File anyway" never files two. Asking about a match, and going back, change no report, no total and no count to ten.
5. A report is saved with the date that the form showed, and an earlier date that the worker picked never changes by itself.
6. No obstacle ever leaves the reports that have it, and no shelter is ever deleted.
7. A failed placement counts as resolved only when all of its obstacles are removed. No single change resolves more than the best single change, and no pair more than the best pair.
8. Every total is labeled as attempts, and never as people. A report is one attempt, whatever the party's size.
9. A shelter's totals count exactly its reports: as they stand if they're current, and as they stood at its last update if they're shared. The network's are their sum.
10. No total depends on who filed a report, on its day of the month, or on which party's size went with which obstacles. A worker's or a manager's totals don't depend on any party's size, and the network's shared totals never say which shelter an attempt was at.
11. Unless a coordinator asks for it, an update takes in ten new reports of one shelter, and nothing of any other's. Between two updates, nothing that a worker or a manager can see or ask for depends on what has happened to other people's reports in that time.

In these rules, "No particular shelter" counts as a shelter that's always open and has no managers.

## Other rules

### Reports
- **The date.** An earlier date that the worker picks, or takes up by continuing an earlier day's report, stays until they change it, or the report is filed or discarded. Any other empty form is dated today, though a date that's typed wrong stays for that day, to be mended. One that's begun keeps its date until it's filed or is empty again.
- **Time zones.** The form offers dates up to the device's today, and the server accepts a date once that has come anywhere.
- **The shelter.** While none is open, the form doesn't ask, and a report is for "No particular shelter". If an unfinished report's shelter is closed, it stays picked and is refused until the worker picks again.
- **Unfinished work.** A report or a correction is kept on the device until it's saved, canceled or discarded. After a reload, a report from an earlier day waits for "Continue here".
- **Matches.** A match has exactly the same obstacles, as it now stands, whether it's shared or waiting. The question says how many attempts match, and tells a worker that only their own were checked. "File anyway" files the report if it's still valid, however many match by then, and "Go back" and Escape leave the form as it was. A correction never asks.
- **Lost replies.** A report that's sent again counts as filed, even if the form was changed and changed back. If it differs, that press only tells the worker to check, and the next is a new report, which is asked about if it has a match.
- **The notice.** "Your report has been filed." goes as soon as the next report is begun.
- **Deleting** a report can't be undone.
- **The list of reports** refuses a filter of more than about 480 authors. A manager who filed reports in an earlier role finds them at /reports, which isn't in their menu.

### Totals
- **Updates.** A shelter's ten new reports may be by anyone and of any dates. Each update starts its count to ten again, and a closed shelter's corrections and deletions wait for the coordinator. Their button updates even if nothing is new, and on the whole network it updates and dates every shelter, even one that's closed or has no reports. The upgrade from before shared totals counts as that day's update.
- **What's said of updates.** Both screens give workers and managers the day of the last one, and say that totals move ten attempts at a time, but never how many reports are waiting. Before the first they show no figures. The day is by UTC, and no time is kept, since that's when a report was filed. Only a coordinator's overview says how many new attempts the others don't yet see, for the chosen shelter or the network.
- **Periods.** Totals cover the last 3 or 12 calendar months, including this one by UTC, or all time, and even shared ones move with the calendar. There's no custom range, since two ranges a day apart would give away that day's reports. The chart by month always covers the past year.
- **The choice of shelter.** Until a shelter is listed, nothing mentions one but the coordinator's Shelters screen. An address that names none shows a manager their own, and anyone else the whole network. One that names a manager's old shelter is refused. A choice is kept between the overview and What if, but not through other screens. On a phone, What if's floating total names it.
- **Best changes.** A change that resolves nothing is never called the best, and nor is a pair that does no better than the best single change. In a tie, the first three are shown, with how many tied, and the coordinator's table has "or" between them.
- **A manager's ticks** aren't saved, but are kept in the page's address, to bookmark or send.
- **The spreadsheet** has the same totals as its reader's screens, and its heading says which they cover. Before the first update, a worker's or a manager's has only its headings.

### Obstacles, shelters and people
- **"Something else"** is always on the form, for an obstacle that isn't on the list, and can't be ticked as removed.
- **A retired obstacle** can't be added to a report, but a correction can keep it. It still blocks the attempts that met it, and can be ticked in any period that has one. It's marked "Retired" there, and wherever it's recommended.
- **A change to the list of obstacles** shows at once, even in shared totals, and a new name shows in earlier reports too.
- **Names.** Capitals don't make an obstacle's or a shelter's name new. Shelters are listed by name, for everyone who is signed in, and none can be called "Whole network" or "No particular shelter". A shelter's or a person's name has up to 100 characters. People choose their own, and two may have the same one, but nobody can change their email address.
- **Invitations.** One whose sender leaves is withdrawn for good, even if it has expired or its invitee is disabled, and the notice of that stays until it's dismissed. Disabling someone who hasn't accepted ends their link, so once they're enabled they need inviting again. Inviting someone again replaces their role and their shelter.
- **A manager** can be given a closed shelter, and keeps theirs while they're disabled.
- **A disabled account's reports** stay in the totals.
