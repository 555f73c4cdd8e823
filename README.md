# Panel Votes by Issue

An appeals panel votes privately on each question in a case. At closing, the app counts the votes twice, question by question and judge by judge, flags any clash between the two, and works out the amount awarded. NOTES.md has the rules, and the questions that the brief left open.

    ADMIN_EMAIL=you@example.com ADMIN_PASSWORD=a-long-password stet run --watch

Then open http://127.0.0.1:8081 and sign in. It needs Node 22.15 or later, and prints the mail that it would send. The admin is the first clerk: invite judges on the People screen, set out a case or pick an example, and open its voting. The server starts with no settings too, but everyone who joins is a judge, so nobody can set out a case until there's an admin.

## What's proved
`stet prove` shows these for every input.
- **The count.** An answer is the majority's, and an outcome is the judges', exactly when more than half of the sitting judges gave it. The count by question follows the case's rule, and a clash is flagged exactly when the two counts differ.
- **The award** is the highest amount that more than half would meet or exceed. Nothing is awarded unless more than half would allow the appeal.
- **The seal.** Only one function can show what's in a saved ballot. It shows someone else's only once the case has closed, and only to its clerk and panel. How another judge voted on a case that hasn't closed makes no difference to what's sent for a case's screen or for the docket.
- **The votes.** A vote is only ever cast, changed or removed by its own judge, while they're sitting and before the closing time. The same goes for stepping aside. A saved vote answers every question, and names an amount only if it allows the appeal.
- **The case.** Only its own clerk changes it, apart from its closing on time. Once it's open its questions and panel are fixed, and once it has ended nothing about it changes.

## What's only tested
`stet test` covers the rest, mostly through the real page and server.
- That the count is given the saved vote of each sitting judge, and nobody else's.
- Every figure, name, sentence and bar on the screens, including the totals for and against.
- That people are allowed what they should be, that outsiders can't see a case, and that no other call gives a vote away.
- That a case closes by itself, and what happens with races, stale screens, lost replies and restarts.
- That nobody has two seats or sits on a case that they clerk. Those are also checked each time that a case is saved.

Votes are sealed from the app's users, and not from whoever can read the server's disk, where they aren't encrypted. A clerk can close early, and the result then names the judges who hadn't voted. Any admin can demote or disable another.

## The code
- share/ has the count, which the page runs too. Start at share/tally.stet.
- src/ is the server. state.stet has the data and its rules, and access.stet says who may see and do what. The .tests files there include the page's tests.
- site/ is the page, which starts in site/src/app.stet.

The page uses Stet's look, data table, sortable list, multi-select, dialogs, menus, tabs, toasts and icons. The award's bars are drawn by hand, since there's no part for charts. Tooltips were left out, since nothing that a judge needs should be hidden behind a hover. After changing a saved type, run `stet accept`.

## Putting it online
Stet's pages are experimental, and `stet doc KNOWN.pages` lists their known bugs.

For a hosting service, run `stet release --verify --target x86_64-linux-gnu` and then `stet deploy docker`, which adds a Dockerfile and out/backup. Ship everything in out/, and give it these settings. `stet doc DEPLOY BACKUPS` has the rest.
- HOST=0.0.0.0 serves other machines, and PORT is 8080 by default. HOSTS lists the names that people call it by, separated by commas, such as notes.example.com or a router's nas.lan or nas.fritz.box. The server refuses any other, apart from an address or a local name such as localhost.
- STET_BEHIND_PROXY=https says that a proxy in front of it handles TLS. With no proxy, as on a local network, set it to `none`. Passwords and cookies then travel unencrypted.
- DATA is the folder that it saves in, which has to be on a disk that lasts. After the first start, set DATA_THERE=1, so that it won't start empty if that disk is missing. Back it up with `out/backup --from FOLDER --to NEW_FOLDER`, and never with cp.
- ADMIN_EMAIL and ADMIN_PASSWORD add an admin. Use an address that's yours, since its mail can reset the password. If no admin can sign in, a new address adds another.
- SMTP is the mail relay's HOST:PORT, and SMTP_LOGIN is user:password@HOST if it needs a login. MAIL_FROM is the sender's address, and SITE_URL is where a mail's links lead.
