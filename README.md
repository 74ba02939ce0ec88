# What Would Have Opened a Bed

This is a web app for a network of shelters that wants to know which of its rules keep people out. Each time that an outreach worker can't get someone a bed, they report every obstacle that stood in the way, such as a pet or a curfew, without names or notes. The app charts the commonest combinations. A shelter's manager ticks the obstacles that they might remove, and sees how many attempts that would have resolved, at their own shelter or across the network. They also see the best single change, the best pair, and the changes that help only if they're made together. A coordinator keeps the lists of obstacles and shelters, and invites everyone else.

## Starting it
The app is written in Stet, and needs Node 22.15 or later to build and test. Run this in the project's folder:

    ADMIN_EMAIL=you@example.com ADMIN_PASSWORD=a-long-password stet run --watch

Then open http://127.0.0.1:8081 and sign in with that address and password, as the coordinator. The server also starts with no settings, but nobody can sign in until it has a coordinator.

## An example
This goes from an empty network to an answer. A coordinator can file reports too, so it needs no other account.

1. Open Obstacles, and press "Start with the usual ones".
2. Open Shelters, press "Add a shelter", type North, and press "Add".
3. Open "New report", and file these six. For each one, pick North, leave the date and the party size as they are, tick the obstacles, and press "File report". If it says that an attempt like this is already on file, press "File anyway".

   | How many reports | What to tick |
   |-|-|
   | 2 | Pets |
   | 1 | Curfew |
   | 3 | Curfew and Stairs |

4. Open "What if". **The best single change is Pets, which resolves 2 attempts. The best pair is Curfew and Stairs, which resolves 4 attempts.**
5. Tick Stairs, and the result is 0 of 6 attempts, since everyone who met the stairs also met the curfew. Tick Curfew too, and it's 4 of 6 attempts, of which 3 are resolved only by the changes together.

To bring in workers and managers, invite them under People. Until mail is set up, each invitation's link is printed in the terminal. They won't see these figures until North has ten new reports, or you press "Update shared totals" on the overview. The next section says why.

## Its limits

### Shared totals are behind
Totals that followed each report would give it away. So workers and managers see shared totals, which count each shelter's reports as they stood at its last update, and have nothing about a party's size. A shelter is updated when ten new reports of its own are on file, or when a coordinator asks on the overview. "No particular shelter" counts as one, and the network's totals are the sum of them all. A coordinator's own totals are current.
- **A quiet shelter waits longer for its update,** since only its own reports count toward its ten.
- **A deletion waits for the next update,** as a correction does. Until then a manager's best change can be out of date, though the coordinator is told that no new attempts are waiting, and a report that's filed again for another shelter can count twice.

### What an update can give away
Ten reports can't hide everything, since anyone can compare the totals before and after an update.
- **A rare combination can be recognized.** Small totals are exact, so a manager who knows of the only attempt that met Pets learns its other obstacles.
- **A backdated or corrected report can stand out.** It may be the only one of the ten in its month or period. A correction or a deletion can show as a count that falls.
- **An open page shows an update within seconds,** and so shows when the tenth report was filed. Whoever filed it also knows which shelter all ten were at.
- **A worker can subtract their own reports.** One who filed nine of the ten learns the other's month, obstacles and shelter. They could file nine just to do so, delete them, and do it again.
- **A coordinator's update may take in just one report.** They're warned of that first.
- **A manager can subtract their own shelter from the network,** which may leave just one other.

### A report can be counted twice, or lost
If a report with the same date, shelter, party size and obstacles is already on file, "File report" asks before it files another. A coordinator is asked about anyone's, but a worker only about their own, since they could otherwise read a colleague's reports by guessing.
- **Two workers who file the same placement aren't asked,** and it counts twice.
- **Signing out, or a session's end, erases a report that's unfinished or couldn't be sent,** and an unfinished correction too.

### When a coordinator leaves
A coordinator could invite a second address of their own. So disabling one, or giving them another role, withdraws every unaccepted invitation that they were the last to send, and tells whoever did it which addresses those were. Two kinds stay, so look through People for anyone whom you don't know.
- **An account that has been accepted stays,** whoever invited it, and keeps its role.
- **An invitation from before this app saved each one's sender stays,** unless it has been sent again since. Its link lasts a week, and it can be withdrawn by hand.

## What's proved and what's tested
Stet's prover shows that these hold for every input, and the sections below say just how far each goes.
- The server's totals count exactly the saved reports, as they stand or as they stood at the last update. An attempt is resolved only when all of its obstacles are removed.
- No single change resolves more than the best single change, and no pair more than the best pair.
- A new report is saved as it was sent, and nobody can change another person's, though a coordinator can delete it.
- A shelter's shared totals move only at its tenth new report, when a coordinator asks, or once in an upgrade.
- The server's replies tell a worker or a manager nothing about anyone else's report, apart from what an update shows.

**Everything on the screens and in the spreadsheet is only tested,** including that the form sends what was entered, and sends it once. So are most of the rules about invitations and roles, and what happens in a crash. The proofs cover the server's calls, and the functions that work out the suggestions. They rest on Stet's store and its sign-in, including that the server is told the real caller and their role.

### Proved about totals
**The totals agree with the saved reports** (src/totals.stet).
- They count exactly the chosen shelter's reports in the period, or every shelter's for the network. A coordinator's are current. Anyone else's count each report as it stood at its shelter's last update.
- Each report is one attempt, in the combination of exactly its obstacles, and the commonest combination is first.
- Whatever is ticked, an attempt is resolved just when all of its obstacles are removed. One that met "Something else" never is, and another tick never lowers the count.
- Each period has the right months. A coordinator's counts by party size are right, and so is each month's count in the chart. Which months are charted is only tested.

**A shelter's totals go only to that shelter's managers and to coordinators** (src/totals.stet), who are never refused. Everyone who is signed in can get the network's, and a manager who doesn't choose gets their own shelter's. People can still work some out from the network's, as "What an update can give away" says.

**The network's totals are the sum of the shelters'** (src/totals_exact.stet), whether they're current or shared. Its day of update is the latest of theirs.

**The suggestions are right for whichever totals they're given** (share/changes.stet).
- No single change resolves more than the best single change, and no pair more than the best pair. Each resolves just the number that's given. Every tie is found, and none twice.
- An obstacle that isn't offered to tick would have made no difference.
- The result puts each attempt in the right one of its four parts. "Only by changes together" has just the resolved attempts that no ticked change resolves alone.
- The number beside an obstacle is the attempts that met it, and met no other that's left unticked.
- The pairs that need each other are exactly those that resolve more together than apart, with the right figures and the greatest gain first.

In the coordinator's table of shelters, it's proved that a row counts just its shelter's reports, and that no single change beats one that it names. That it names one whenever one would help is only tested. So are the period, the obstacles that it tries, and the waiting count.

### Proved about updates
**A shelter's shared totals are exact, and move by tens** (src/totals_exact.stet, src/reports.stet, src/sharing.stet, src/state.stet).
- They're the totals that a coordinator would get from its reports as they stood at its last update, without the sizes of party, and they have that update's day.
- Filing its tenth new report updates it. Filing an earlier one doesn't, and nor does correcting or deleting one. A report is new if it's on file and wasn't at the last update.
- A coordinator's request updates just the shelter that they chose, or all of them for the network.
- Updating one shelter leaves every other's totals, day and count to ten alone.

**Upgrading a network from before shared totals leaves none of its reports out of them** (src/sharing.stet). Each is shared with its own month and obstacles, none is changed, and nothing else is shared. The sum and the rules above then hold, as they do for a new network.

The rest of upgrading is only tested: that the server does it on its first start and never again, that old reports become "No particular shelter"'s, and that a network which had shared totals but no shelters keeps its totals, day and count to ten.

### Proved about reports
**A report is saved as it was sent** (src/reports.stet), with its date, its party's size, its shelter and every obstacle. It has no other fields. "File anyway" accepts a worker's or a coordinator's report just when it's valid, and a valid one needs a choice of shelter while any is open. Filing, correcting or deleting one changes no other. That a correction saves what was sent, and that allowed corrections and deletions go through, are only tested.

**"File report" files a valid report if it has no match, and otherwise asks** (src/reports.stet).
- It counts exactly the matches among a worker's own reports, or among everyone's for a coordinator. The question's wording, including the number that it shows, is only tested.
- Asking changes no report, no total and no count to ten. Filing counts toward ten as usual.
- An invalid report never brings the question. That "File report" refuses one with a retired obstacle, or with no choice of shelter, is only tested.

**No change to the saved data can break these rules** (src/state.stet). That includes changes that are added later, but not what another release saved.
- Nobody files a report under someone else's account or as a manager, or changes another person's. Only its author or a coordinator deletes one.
- A report has only listed obstacles and a listed shelter, and a date that has begun somewhere by the server's clock. It's never filed for a closed shelter, or moved to another.
- Only a coordinator changes the lists, a manager's shelter or someone else's name. No obstacle or shelter is ever deleted.
- An update takes in every change to its shelter's reports. It needs ten new reports of that shelter's own, and updates no other, unless a coordinator asks for it or it's the upgrade above.

### Proved about privacy
**A worker or a manager learns nothing about anyone else's report, apart from what an update shows** (src/report_privacy.stet).
- Whatever other people's reports are, they get the same answer or refusal when they list, open, file, correct or delete reports, or ask for their account, the obstacles or the shelters. That includes the question about a match.
- Between two updates they get the same totals, however many reports are waiting.
- That proof names each call, so it doesn't cover one that's added later. But the compiler checks, of all code, that a report or its shared copy is read only by the six functions that src/main.stet lists. That check doesn't hide who filed a report, or its shelter.

**The totals leave out authors and days, and shared ones leave out parties** (src/totals_privacy.stet). Shared totals depend only on each month's combinations and the day of the last update. They don't depend on who filed the reports, in what order or on which days, or on any party's size, and the network's don't depend on which shelter an attempt was at. A coordinator's totals also depend on each month's sizes of party and on how many reports are waiting, but not on which party met which obstacles.

Neither proof covers when an update happens, how long a reply takes, or a panic. Nor do they cover a new report's id. The store makes that from the clock, so it shows if another id was made in the same millisecond, or before the clock was set back.

**Nobody joins by themselves** (src/account.stet). The call to join refuses everyone, and the compiler checks that no code signs someone up.

### Checked as it runs
- A report has at least one obstacle and none twice, a party of 1 to 30, and a year from 2000. Those are in its types.
- No two obstacles have the same name, and nor do two shelters, by a unique index. That extra spaces or invisible characters don't make a name new is only tested.
- Each new invitation has its sender on record until it's accepted or withdrawn, and no change may leave one waiting whose sender isn't an enabled coordinator (src/state.stet).
- The State's rules are also checked at every change. A new release checks that the saved reports' obstacles and shelters are listed.

### Only tested
- Every call refuses a stranger, apart from signing in or out and choosing a password by a mailed link, and only a coordinator manages people. The test finds each call by itself.
- The bytes that are sent give nothing more away, on every route, including the spreadsheet. Tests play a scene twice, changing a report's author, its day, its shelter or its party's size, or filing, correcting or deleting one between updates, and compare all that an outsider is sent. Another checks that an open page is sent nothing between updates.
- A restart or a crash changes neither the shared totals nor the count to ten. A test draws reports, corrections, deletions, updates and restarts, and compares each shelter's shared totals with a model.
- A withdrawn invitation's links are dead, no other is withdrawn, and the right addresses are shown. A test draws invitations and changes of staff, and compares who can get in with a model.
- Someone who stops being a manager loses their shelter for good, and an open page follows a move.
- The screens and the spreadsheet show the right figures, including the counts by obstacle. The list has all of someone's reports, and filters, sorts and pages them. A test reads the whole of both screens of totals, and fails if they're called people or a figure isn't labeled as attempts. Another plays the example above.
- The report form keeps what was entered, including a picked date, and is otherwise on today's date while it's empty, through reloads and a device's sleep. A test draws those steps and compares the form with a model.
- A report that's sent again, after a lost reply, a crash or a reload, is filed once and isn't a match for itself. A test tries each pair of things that a worker might do in between. After 23 hours the page can't tell whether it was filed, so it says to check, and then asks if there's a match.
- A coordinator is shown each author's address, whatever they call themselves.
- Other tests cover invitations and roles, screens that are out of date, people who act at once, lost replies and crashes. test/large_network.py runs the built server with 10,000 reports at 100 shelters, and times it on the largest requests. It also removes a coordinator who has sent 500 invitations.

## Working on it
These commands check a change.

    stet prove --thorough             # proves the claims
    stet test --thorough --scripts    # runs every test, and the built server
    stet accept                       # records the saved types, after they change

NOTES.md has the rules, and AGENTS.md says what to keep in mind and where the tests are. In the code, start with src/state.stet (what's saved), src/access.stet (who may open it), src/sharing.stet (when the shared totals move) and share/combinations.stet (the counting). The screens are in site/src/.

### Stet's parts
The page uses the starter's look, data_table, sortable, drafts, dialog, toasts, menus, avatar and icons. Obstacles are checkboxes and not a combobox's MultiSelect, so that a worker sees every one and misses none. A shelter is picked from a plain select and not a combobox, since there are few and a phone's own picker needs no typing. The period is a row of buttons and not tabs, since it filters one screen. The charts are lists of bars, since there's no part for charts.

## Putting it online
Stet's pages are experimental.

For a hosting service, run `stet release --verify --target x86_64-linux-gnu` and then `stet deploy docker`, which adds a Dockerfile and out/backup. Ship everything in out/, and give it these settings. `stet doc DEPLOY BACKUPS` has the rest.
- HOST=0.0.0.0 serves other machines, and PORT is 8080 by default. HOSTS lists the names that people call it by, separated by commas, such as beds.example.com. The server refuses any other, apart from an address or a local name such as localhost.
- STET_BEHIND_PROXY=https says that a proxy in front of it handles TLS. With no proxy, as on a local network, set it to `none`. Passwords and cookies then travel unencrypted.
- DATA is the folder that it saves in, which has to be on a disk that lasts. It holds every report unencrypted. After the first start, set DATA_THERE=1, so that it won't start empty if that disk is missing. Back it up with `out/backup --from FOLDER --to NEW_FOLDER`, and never with cp.
- ADMIN_EMAIL and ADMIN_PASSWORD add a coordinator. Use an address that's yours, since its mail can reset the password. If no coordinator can sign in, a new address adds another. Any coordinator can demote or disable the others.
- SMTP is the mail relay's HOST:PORT, and SMTP_LOGIN is user:password@HOST if it needs a login. MAIL_FROM is the sender's address, and SITE_URL is where a mail's links lead.

A release from before there were shelters refuses data that this one has opened, and one from before invitations' senders were saved refuses data that has any. So take a backup before you upgrade from one.
