# What Would Have Opened a Bed

Outreach workers tally the obstacles behind each failed shelter placement, without names or notes. The app charts the commonest combinations, and shelter managers tick the obstacles that they might remove to see how many attempts that would have resolved. It also shows the best single change, the best pair, and the changes that help only if they're made together.

## Starting it
It's written in Stet, and needs Node 22.15 or later to build and test.

    ADMIN_EMAIL=you@example.com ADMIN_PASSWORD=a-long-password stet run --watch

Open http://127.0.0.1:8081 and sign in with those, as the coordinator. List the obstacles, and invite workers and managers under People. Until mail is set up, each invitation's link is printed in the terminal. The server also starts with no settings, but nobody can sign in until it has a coordinator.

    stet prove --thorough             # proves the claims
    stet test --thorough --scripts    # runs every test, and the built server
    stet accept                       # records the saved types, after they change

NOTES.md has the rules and the open questions. In the code, start with src/state.stet (what's saved), src/access.stet (who may open it) and share/combinations.stet (the counting). The screens are in site/src/.

## What's proved
- **Resolved means that every obstacle is removed.** For any reports and any ticks, the count from the totals is the one that you'd get by going through the reports one by one. No attempt is lost or counted twice, one that met "Something else" is never resolved, and another tick never lowers the count.
- **The best are the best.** Of the obstacles that it's given, no single change or pair resolves more than the one that's named, and that one resolves just what's stated.
- **No mutation can** file a report in someone else's name or as a manager, change another person's report, or delete it unless they're a coordinator. Nor can one save an obstacle that isn't on the list, or a date after today. Working out today's date, and that the allowed changes go through, are only tested. Only a coordinator changes the list, and no obstacle is ever deleted.
- **The function that opens a report** does so for its author and for a coordinator, and for nobody else. The compiler checks that the only other code that can look inside one is the State's rules and the function that counts the totals.

These rest on Stet's store and its sign-in.

## What's only tested
- That the totals and the other replies give nothing more away. Tests play a scene twice, changing a report's author, its day, or which party met which obstacles, and compare all that an outsider is sent. Small totals aren't hidden (see NOTES.md).
- Which reports a period includes, which obstacles are offered to tick, the counts by month, obstacle and party size, ties, the pairs that need each other, and the spreadsheet.
- Everything on the screens, including that totals are labeled as attempts.
- Accounts and roles, screens that are out of date, lost replies and crashes. test/large_network.py runs the built server with 10,000 reports.

## Stet's parts
The page uses the starter's look, data_table, sortable, dialog, toasts, menus, avatar and icons. Obstacles are checkboxes and not a combobox's MultiSelect, so that a worker sees every one and misses none. The period is a row of buttons and not tabs, since it filters one screen. The charts are lists of bars, since there's no part for charts.

## Putting it online
Stet's pages are experimental.

For a hosting service, run `stet release --verify --target x86_64-linux-gnu` and then `stet deploy docker`, which adds a Dockerfile and out/backup. Ship everything in out/, and give it these settings. `stet doc DEPLOY BACKUPS` has the rest.
- HOST=0.0.0.0 serves other machines, and PORT is 8080 by default. HOSTS lists the names that people call it by, separated by commas, such as beds.example.com. The server refuses any other, apart from an address or a local name such as localhost.
- STET_BEHIND_PROXY=https says that a proxy in front of it handles TLS. With no proxy, as on a local network, set it to `none`. Passwords and cookies then travel unencrypted.
- DATA is the folder that it saves in, which has to be on a disk that lasts. It holds every report unencrypted. After the first start, set DATA_THERE=1, so that it won't start empty if that disk is missing. Back it up with `out/backup --from FOLDER --to NEW_FOLDER`, and never with cp.
- ADMIN_EMAIL and ADMIN_PASSWORD add a coordinator. Use an address that's yours, since its mail can reset the password. If no coordinator can sign in, a new address adds another. Any coordinator can demote or disable the others.
- SMTP is the mail relay's HOST:PORT, and SMTP_LOGIN is user:password@HOST if it needs a login. MAIL_FROM is the sender's address, and SITE_URL is where a mail's links lead.
