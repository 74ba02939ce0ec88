# What Would Have Opened a Bed

Outreach workers tally the obstacles behind each failed shelter placement, without names or notes. The app charts the commonest combinations, and shelter managers tick the obstacles that they might remove to see how many attempts that would have resolved. It also shows the best single change, the best pair, and the changes that help only if they're made together. Each report names a shelter, so a manager gets those answers for their own, as well as for the whole network.

If a report with the same date, shelter, party size and obstacles is already on file, "File report" asks before it files another. A coordinator is asked about anyone's, but a worker only about their own, since they could otherwise read a colleague's reports by guessing.

## What the shared totals hide
Totals that followed each report would give it away. So workers and managers see shared totals, which count each shelter's reports as they stood at its last update, and have nothing about a party's size. A shelter is updated when ten new reports of its own are on file, or when a coordinator asks on the overview. "No particular shelter" counts as one, and the network's totals are the sum of them all. A coordinator's own totals are current.

Ten reports can't hide everything, since anyone can compare the totals before and after an update.
- **A rare combination can be recognized.** Small totals are exact, so a manager who knows of the only attempt that met Pets learns its other obstacles.
- **A backdated or corrected report can stand out.** It may be the only one of the ten in its month or period. A correction or a deletion can show as a count that falls.
- **A worker can subtract their own reports.** One who filed nine of the ten learns the other's month and obstacles, and they could file nine just to do so.
- **A coordinator's update may take in just one report.** They're warned of that first.
- **A quiet shelter waits longer for its update,** since only its own reports count toward its ten.
- **A manager can subtract their own shelter from the network,** which may leave just one other.

## Starting it
It's written in Stet, and needs Node 22.15 or later to build and test.

    ADMIN_EMAIL=you@example.com ADMIN_PASSWORD=a-long-password stet run --watch

Open http://127.0.0.1:8081 and sign in with those, as the coordinator. List the obstacles and the shelters, and invite workers and managers under People. Until mail is set up, each invitation's link is printed in the terminal. The server also starts with no settings, but nobody can sign in until it has a coordinator.

    stet prove --thorough             # proves the claims
    stet test --thorough --scripts    # runs every test, and the built server
    stet accept                       # records the saved types, after they change

NOTES.md has the rules. In the code, start with src/state.stet (what's saved), src/access.stet (who may open it), src/sharing.stet (when the shared totals move) and share/combinations.stet (the counting). The screens are in site/src/.

## What's proved
**The totals agree with the saved reports** (src/totals.stet). That's exactly the chosen shelter's reports, or all of them for the network. They're counted as they are for a coordinator, and as they stood at their shelter's last update for anyone else. Each report in the period is one attempt, in the combination of exactly its obstacles, and the commonest is first. For any ticks, the number resolved is the one that you'd get by going through those reports one by one, where resolved means that every obstacle is removed. One that met "Something else" is never resolved, and another tick never lowers the count. Which months a period has is proved too, and so are a coordinator's counts by party size and the count of each month that's charted. Which months are charted is only tested.

**Only a coordinator and its own managers get a shelter's totals** (src/totals.stet), and they're never refused. Everyone who is signed in can get the network's, and a manager who doesn't choose gets their own shelter's. That's proved of the call that the screens make. That the spreadsheet goes by the same check is only tested.

**The network's totals are the sum of the shelters'** (src/totals_exact.stet), whether current or shared, for any way of counting attempts. Its day of update is the latest of theirs.

**A shelter's shared totals are exact, and move by tens** (src/totals_exact.stet, src/reports.stet, src/sharing.stet, src/state.stet).
- They're the totals that a coordinator would get from its reports as they stood at its last update, apart from the sizes of party, and have that update's day.
- Filing its tenth new report updates it. Filing an earlier one doesn't, and nor does correcting or deleting one. A coordinator's request updates just the shelter that they chose, or all of them for the network. Neither kind of update touches another shelter's totals, day or count to ten. The reports that count as new are just those of its own that are on file and weren't at its last update.
- No mutation can make an update that leaves out one of that shelter's changes. Nor can one update a shelter with fewer than ten new reports of its own, or two shelters at once, unless it's a coordinator's and changes no report. The one exception is for sharing an earlier release's reports, once. These cover mutations that are added later.

These and the sum hold for a new network, and for an older one once it has been upgraded.

**Upgrading a network from before shared totals leaves none of its reports out of them** (src/sharing.stet). However many it has, each is shared with its own month and obstacles, none is changed, and nothing else is shared. That's proved of the change that the server makes as it starts. That it makes that change, and reads the old rows as "No particular shelter"'s, is only tested. So is that a network which had shared totals but no shelters keeps its totals, day and count to ten.

**The suggestions are right for the totals** (share/changes.stet), whether those are current or shared, and a shelter's or the network's.
- No single change or pair resolves more than the one that's named, and that one resolves just what's stated. Every option that ties is given, and none twice. An obstacle that isn't offered to tick would have made no difference.
- Each attempt is in the right one of an outcome's four parts. "Only by changes together" has just the resolved attempts that none of the ticked changes resolves alone.
- A change's difference is the attempts that met that obstacle, and no other that's left.
- The pairs that need each other are exactly those that resolve more together than apart, with the right figures and the greatest gain first.

These stop at the functions that the page calls. That the screens pass them the right values and show their answers is only tested. In the coordinator's table, a row's attempts and best change are proved for the reports and obstacles that it's given. Gathering those, and its waiting count, are only tested.

**A worker or a manager learns nothing about anyone else's report, apart from what an update shows** (src/report_privacy.stet). Add, change or remove any of other people's reports, and they get the same answer or refusal when they list, open, file, correct or delete reports, or ask for their account, the obstacles or the shelters. That includes whether they're asked about a match, and how many they're told of. Between two updates they get the same totals too, however many reports are waiting. An author's list has all of their reports, and a coordinator's has everyone's, before it's filtered and paged. The proof names each of those calls, so it doesn't cover one that's added later. The compiler checks, of all code, that a report can be looked inside only by the function that opens it for its author or a coordinator, the one that makes its shared copy, the two that count the totals, and the State's rules. That goes for the copy too. That check doesn't hide who filed a report, or its shelter.

**The totals leave out authors and days, and shared ones leave out parties** (src/totals_privacy.stet). Two networks that were updated on the same day get the same shared totals if each month then had the same combinations, whoever filed the reports, in whatever order, on whichever days, and whatever size each party was. For the whole network, that's also whichever shelter each attempt was at. A coordinator's totals also depend on each month's sizes of party and on how many reports are waiting, but not on which party met which obstacles.

Neither privacy proof covers how long a reply takes, or a panic. They also take a new report's id as given. The store makes that from the clock, and it shows that another id was made in the same millisecond, or before the clock was set back.

**A report is saved as it was entered** (src/reports.stet). A worker's or a coordinator's new report is accepted by "File anyway" if and only if it's valid, and is saved with its date, its party's size, its shelter and every obstacle that was ticked. It's valid without a pick only while no shelter is open. It has no other fields. Filing, correcting or deleting one changes no other. That a correction saves what was typed, and that allowed corrections and deletions go through, are only tested.

**The question comes just when there's a match, and changes nothing** (src/reports.stet). "File report" saves a valid report in the same way if it has no match, and it counts toward ten as usual. Otherwise it asks, with exactly the number of matches among a worker's own reports, or among everyone's for a coordinator. An invalid report is refused with no question. Asking leaves all of the reports, totals and counts to ten as they were. That's proved of the server's two calls. The question's words, that each button makes the right call, and that "Go back" makes none, are only tested.

**No mutation can** (src/state.stet) file a report under someone else's account or as a manager, change another person's report, or delete it unless they're a coordinator. Nor can one save an obstacle or a shelter that isn't listed, or a date that hasn't begun anywhere by the server's clock. None can file a report for a closed shelter, or move one to another. Only a coordinator changes the lists, a manager's shelter or someone else's name, and no obstacle or shelter is ever deleted. These cover mutations that are added later, and none may skip the proof. They don't cover rows that another release saved.

**Nobody joins by themselves** (src/account.stet). The call to join refuses everyone, and the compiler checks that nothing else uses server/backend's two ways to sign up.

All of this rests on Stet's store and its sign-in, including that an export is told the real caller and their role.

## What's checked as it runs
- A report has at least one obstacle and none twice, a party of 1 to 30, and a year from 2000. Those are in its types.
- No two obstacles have the same name, and nor do two shelters, by a unique index. That extra spaces or invisible characters don't make a name new is only tested.
- The State's rules are also checked at every change. A new release checks that the saved reports' obstacles and shelters are listed.

## What's only tested
- That every call refuses a stranger, apart from signing in or out and choosing a password by a mailed link, and that only a coordinator manages people. The test finds each call by itself.
- That the bytes which are sent give nothing more away, on every route, including the spreadsheet. Tests play a scene twice, changing a report's author, its day, its shelter or its party's size, or filing, correcting or deleting one between updates, and compare all that an outsider is sent. Another checks that an open page is sent nothing between updates.
- That a restart or a crash changes neither the shared totals nor the count to ten. A test draws reports, corrections, deletions, updates and restarts, and compares each shelter's shared totals with a model.
- That someone who stops being a manager loses their shelter for good, and that an open page follows a move.
- Everything on the screens and in the spreadsheet, including the counts by obstacle and the list's filters, order and pages. A test reads the whole of both screens of totals, and fails if they're called people or a figure isn't labeled as attempts.
- That the report form keeps what was entered, and starts on today's date, through reloads and a device's sleep. A test draws those steps and compares the form with a model.
- That a report which is sent again, after a lost reply, a crash or a reload, is filed once and isn't a match for itself.
- That a coordinator is shown each author's address, whatever they call themselves.
- Invitations and roles, screens that are out of date, people who act at once, lost replies and crashes. test/large_network.py runs the built server with 10,000 reports at 100 shelters, and times it on the largest requests.

## Stet's parts
The page uses the starter's look, data_table, sortable, drafts, dialog, toasts, menus, avatar and icons. Obstacles are checkboxes and not a combobox's MultiSelect, so that a worker sees every one and misses none. A shelter is picked from a plain select and not a combobox, since there are few and a phone's own picker needs no typing. The period is a row of buttons and not tabs, since it filters one screen. The charts are lists of bars, since there's no part for charts.

## Putting it online
Stet's pages are experimental.

For a hosting service, run `stet release --verify --target x86_64-linux-gnu` and then `stet deploy docker`, which adds a Dockerfile and out/backup. Ship everything in out/, and give it these settings. `stet doc DEPLOY BACKUPS` has the rest.
- HOST=0.0.0.0 serves other machines, and PORT is 8080 by default. HOSTS lists the names that people call it by, separated by commas, such as beds.example.com. The server refuses any other, apart from an address or a local name such as localhost.
- STET_BEHIND_PROXY=https says that a proxy in front of it handles TLS. With no proxy, as on a local network, set it to `none`. Passwords and cookies then travel unencrypted.
- DATA is the folder that it saves in, which has to be on a disk that lasts. It holds every report unencrypted. After the first start, set DATA_THERE=1, so that it won't start empty if that disk is missing. Back it up with `out/backup --from FOLDER --to NEW_FOLDER`, and never with cp.
- ADMIN_EMAIL and ADMIN_PASSWORD add a coordinator. Use an address that's yours, since its mail can reset the password. If no coordinator can sign in, a new address adds another. Any coordinator can demote or disable the others.
- SMTP is the mail relay's HOST:PORT, and SMTP_LOGIN is user:password@HOST if it needs a login. MAIL_FROM is the sender's address, and SITE_URL is where a mail's links lead.

A release from before there were shelters refuses data that this one has opened, so take a backup before you upgrade from one.
