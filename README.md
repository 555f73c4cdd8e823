# Panel Votes by Issue

An appeals panel votes privately on each question in a case. At closing, the app counts the votes twice, question by question and judge by judge, and flags any clash between the two. If both counts allow the appeal, or both dismiss it, that's the judgment. If not, the clerk opens a second vote, which is decided by the count that they chose beforehand. The judgment gives the outcome, its reasons, the judges against it and any award. A clerk can't close early on a judge who has yet to vote, a vote needs a quorum of two, and it shows any judge who was locked out of it. A case that opened before there were judgments keeps its old rules. Anyone can correct their own name on "Your account", though a vote that has ended keeps the names that it had. If a judge's name changed after the case opened, it gives both, as in "Bo (seated as Di)". NOTES.md has the rules.

**The limit is a name that's taken before the case opens.** Names may be shared, so if Di is already called "Bo" then, she's seated as "Bo", and the result can't tell the two apart. The clerk should check the panel's names before opening the voting. A name gets no quotes either, so "Bo and Di (seated as Di)" can read as two judges in a sentence.

    ADMIN_EMAIL=you@example.com ADMIN_PASSWORD=a-long-password stet run --watch

Then open http://127.0.0.1:8081 and sign in. It needs Node 22.15 or later, and prints the mail that it would send. The admin is the first clerk, and is called "Admin" until you change that, so do it before you finish a case. Then invite judges on the People screen, set out a case or pick an example, and open its voting. The server starts with no settings too, but everyone who joins is a judge, so nobody can set out a case until there's an admin.

## What's proved
`stet prove` shows these for every input. A *vote* is a case's first or second round, and each rule holds of both. A *ballot* is one judge's answers, amount and note in a vote. A case has the *old rules* if it opened before there were judgments. A clerk who has been made a judge can read their cases, but has none of a clerk's powers below.
- **The count.** The totals for and against are how many of the sitting judges gave each answer, and reached each conclusion. An answer is the majority's, and an outcome is the judges', exactly when more than half of them gave it. The count by question follows the case's rule, and a clash is flagged exactly when the two counts differ.
- **The judgment.** A first vote gives one exactly when both counts allow the appeal or both dismiss it, and a second exactly when the governing count has a majority. Its outcome is that count's, its reasons are just the questions that more than half answered its way, and it names just the judges who concluded the opposite. A case "Needs a second vote" exactly when its first was counted and gave no judgment. It has "No judgment", with the true cause, exactly when its second ended without one. A case with the old rules has none of these.
- **The award** is the highest amount that more than half would meet or exceed in the vote that gave judgment, and a judgment that dismisses the appeal awards nothing. A judge who didn't vote counts as naming nothing. So does one who would dismiss, unless question by question governs.
- **The second vote.** Given a closing time in the coming year, the clerk can open one exactly when the first was counted and gave no judgment, and the case doesn't have the old rules. There's never a third. Once a vote has ended, its ballots, its sitting judges and its lockouts never change, so nor does its result or its judgment. Whatever is sent for one vote never lands in the other.
- **The result.** A case's screen is sent a vote's result exactly when that vote has closed, and never for one that was withdrawn or had no quorum. The result has each sitting judge's ballot once, under their own name, and nobody else's. It counts just those, under the case's own rule.
- **The docket** lists just the cases that a person has a part in, once each. It gives each one's true status, and how many have voted in its latest vote.
- **The seal.** Nobody is shown another judge's ballot unless its vote has closed with a result, and then only the case's clerk and panel are. While it's sealed, what's in it makes no difference to anyone else's docket or case screen, or to the reply or refusal when they change a case, a ballot or their name. No such change, even by its own judge, copies it anywhere else.
- **Outsiders.** A case is sent to its clerk, to its judges once it has opened, and to nobody else. Anyone else can't tell that it exists from a case's screen, the editor or the docket, or from the reply or refusal when they change a case, a ballot or their name.
- **The ballots.** A ballot is only ever cast, changed or removed by its own judge, while they're sitting and before the closing time. The same goes for stepping aside. A saved ballot answers every question, and names an amount only if it allows the appeal or question by question governs. If a sitting judge's screen is up to date and sends such a ballot in time, it's saved just as it was sent.
- **The case.** Only its own clerk changes it, apart from its closing on time. Once it's open its questions, governing count and panel are fixed, and so is whether it has the old rules. Once no vote can follow, nothing about it changes. No two of its questions are given the same id. While it takes votes, its clerk can withdraw it.
- **Closing.** No vote closes before its closing time unless every sitting judge has voted, and that time never moves earlier. Once they all have, its clerk can close it from a screen that's up to date.
- **The quorum.** A vote that closes is counted if two or more judges are sitting, and otherwise ends with no quorum. A judge who stepped aside from the first vote doesn't sit in the second. A sitting judge can step aside at any time during the voting, but the one who would break the quorum is refused unless their screen says that it has warned them.
- **Lockouts.** Disabling an account or withdrawing an invitation marks that person on just the votes that are open and in which they're sitting. Opening a second vote marks just the sitting judges who are still locked out in one of those two ways. A mark is never removed, or added to a vote that has ended. A case's screen is sent each vote with just its own marks. An admin who locks someone out learns nothing of their cases from the reply.
- **Names.** Only a clerk can give someone else their name, and from then on only its owner can change it, not even an admin. No name is saved unless it passes the check for a letter or a digit and for control characters. Which characters that check accepts is only tested. A new name that passes and is within the length, from a screen that's up to date, is saved just as it was given. That touches no case, seat or ballot, and nobody else's name, so it moves no ballot and unseals none. The judges' names on an ended vote never change, and nor does a clerk's on a case once no vote can follow. For a draft or an open vote, the screen is sent just the names that people have now.
- **Seated names.** Once a case has opened, no change alters the name that a judge counts as seated under, in either vote. A vote that has ended is sent that name with each seat, ballot and dissent, exactly when it differs from the name that the vote ended with. That a judge starts out seated under the name that they had as the case opened is only tested.
- **Roles.** Only an admin can change someone's role on the People screen, disable or enable an account, withdraw an invitation, or invite someone as a clerk or an admin. A judge ranks below a clerk, and a clerk below an admin.

### Where the proofs stop
- They cover what the server does with what it's sent. They don't cover the network, what the page draws, or whether a form sends what its user meant. They say nothing of a call that panics, or of how long one takes.
- They trust Stet's store and its accounts. Those say who is calling, start a newcomer as a judge, and stop a clerk from demoting someone by inviting them again.
- The rules about how votes, cases, lockouts and names may change cover every route and job, including any that's added later. They don't go back over rows that an earlier release saved, so a case that it closed with one judge sitting keeps its result.
- A judgment isn't saved, but worked out from the ballots each time. So a release that changed how they're counted would change past judgments too.
- The proof about seated names takes it that no ended vote's name has been saved for a vote that's yet to end. Another proved rule stops any change from saving one.
- Lockouts are proved of the two calls that lock someone out today. A new way to do that has to call `lockouts.note` too. A judge whose invitation has expired can't sign in either, and isn't marked. That a first vote can't open with a disabled judge is only tested.
- The proofs about what a reply gives away cover just the calls that are listed in src/secrecy.stet, src/outsiders.stet and src/every_call.stet. Those are all the calls that use cases or votes today, and not the rest of those for accounts. A new export could show a sealed vote with every proof still passing, and only the tests would notice.
- Who has voted isn't sealed. Nor is the fact that something on the server has changed, which tells open screens to refresh.

## What's checked as it runs
Nobody has two seats or sits on a case that they clerk, and the limits on names, sizes and amounts hold. The types check those each time that such a value is made or read, and the proofs rely on that.

## What's only tested
`stet test` covers the rest, mostly through the real page and server.
- Every figure, name, sentence and bar as the page draws it, and the docket's dates and reminders. That covers who is awaited, the warnings about a quorum, and a lockout beside a name. It also covers the judgment's sentences, who changed what between two votes, and that no other figure is called an award.
- That a second vote begins with no ballots, on a blank form.
- That a vote ends with the names that its people had at that moment. That a new name reaches the header, the list of people and screens that are already open, and leaves its owner signed in, with the same address and role.
- That each part of a result says "(seated as …)", and that the list of changes gives no earlier name twice.
- Which names are refused, and that each form says why beside its field. That no screen lets a saved name steer the text round it, whether it has control characters or runs from right to left. A name that's a tall stack of accents isn't refused, and some fonts may draw that over the next line.
- That what earlier releases saved still opens. A case from before there were judgments has the old rules, and its ballots are in the first vote. A vote that ended before there were seated names reads as it did, and a name that would now be refused still signs in.
- That a printout fits its sheet. That the table of every vote fits nine judges in a window 1280 wide, and says so whenever there's more than fits. It measures itself, so the tests that show it need Chromium.
- That a start marks the judges whom an earlier release left locked out of a case that's still open.
- That a judge's form seals just what it shows, and asks before an unsealed vote is left. That a clerk's unsaved case comes back.
- That a click or an arrow key keeps to its own question, on the ballot and in the clerk's form. That was checked only in Chromium.
- That the voting form leaves no answer, amount or reasons in the browser's files, sealed or not. test/leaves_no_vote.mjs votes with a profile on disk, quits, and searches every file. **That was checked only in Chromium 156, on Linux,** and not in Firefox, Safari or on a phone. The app can't erase what a browser saved under an earlier release, or stop an extension from keeping what's typed.
- That a clerk's fair draft is saved and can be opened, that a closing time can be moved later and can be at most a year ahead, and that a judge can take a ballot back.
- That the calls for accounts give away no case and no vote. Scenes are played with and without a secret, and every call's replies are compared.
- Joining, signing in, invitations and passwords. Generated calls try every route but the one that sets a password by a mailed link, which a model of one account covers.
- That a case closes by itself on time, and what happens with races, stale screens, lost replies and restarts.

Votes are sealed from the app's users, and not from whoever can read the server's disk, where they aren't encrypted. The Guide tells judges so. Any admin can demote or disable another.

## The code
- share/ has the count and the judgment, which the page runs too. Start at share/tally.stet, and then share/judgment.stet. share/names.stet says which names may be given, and how one is drawn.
- src/ is the server. state.stet has the data and its rules, and access.stet says who may see and do what. voting.stet opens a second vote and ends either, counting.stet unseals one, lockouts.stet marks one, and kept_names.stet keeps the names that one was seated and ended with. record.stet says what the saved rows mean, for claims to compare with. secrecy.stet, outsiders.stet, acceptance.stet and every_call.stet are only proofs. The .tests files there include the page's tests.
- site/ is the page, which starts in site/src/app.stet.

The page uses Stet's look, data table, sortable list, multi-select, dialogs, menus, tabs, toasts and icons. The award's bars are drawn by hand, since there's no part for charts. Tooltips were left out, since nothing that a judge needs should be hidden behind a hover. After changing a saved type, run `stet accept`.

## Putting it online
Stet's pages are experimental, and `stet doc KNOWN.pages` lists their known bugs.

For a hosting service, run `stet release --verify --target x86_64-linux-gnu` and then `stet deploy docker`, which adds a Dockerfile and out/backup. Ship everything in out/, and give it these settings. `stet doc DEPLOY BACKUPS` has the rest. If you're upgrading from a release that had no seated names, back up first, since that release may not start on the data afterward.
- HOST=0.0.0.0 serves other machines, and PORT is 8080 by default. HOSTS lists the names that people call it by, separated by commas, such as notes.example.com or a router's nas.lan or nas.fritz.box. The server refuses any other, apart from an address or a local name such as localhost.
- STET_BEHIND_PROXY=https says that a proxy in front of it handles TLS. With no proxy, as on a local network, set it to `none`. Passwords and cookies then travel unencrypted.
- DATA is the folder that it saves in, which has to be on a disk that lasts. After the first start, set DATA_THERE=1, so that it won't start empty if that disk is missing. Back it up with `out/backup --from FOLDER --to NEW_FOLDER`, and never with cp.
- ADMIN_EMAIL and ADMIN_PASSWORD add an admin. Use an address that's yours, since its mail can reset the password, and that hasn't already joined, since an existing account isn't promoted. If no admin can sign in, a new address adds another.
- SMTP is the mail relay's HOST:PORT, and SMTP_LOGIN is user:password@HOST if it needs a login. MAIL_FROM is the sender's address, and SITE_URL is where a mail's links lead.
