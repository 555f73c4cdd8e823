# Panel Votes by Issue

This is a web app for an appeals panel whose judges may agree on who wins while disagreeing on why. A clerk sets out a case as a few yes or no questions, and each judge answers them in private. At closing, the app counts the answers twice, question by question and judge by judge, and flags any clash between the two.

Say that an appeal needs a "yes" to both of these questions:

| | Bo | Cy | Di | Majority |
|-|-|-|-|-|
| Was there a contract? | Yes | Yes | No | Yes |
| Was there a breach? | Yes | No | Yes | Yes |
| The judge's own conclusion | Allow | Dismiss | Dismiss | Dismiss |

Question by question the appeal is allowed, since each question has a majority for "yes". Judge by judge it's dismissed, since only Bo would allow it.

If both counts allow the appeal, or both dismiss it, that's the judgment. If not, the clerk opens a second vote, which is decided by the *governing count* that they chose beforehand. The judgment gives the outcome, its reasons, the judges against it and any award.

Below, a *vote* is a case's first or second round, and a *ballot* is one judge's answers, amount and note in it. NOTES.md has the rules in full.

## Your first case

You need Stet, and Node 22.15 or later. Start the server in this folder:

    ADMIN_EMAIL=admin@example.com ADMIN_PASSWORD=a-long-password stet run

Those settings add an admin, who is the first clerk. Without one nobody can set out a case, since everyone who joins is a judge. The server saves what you do in the folder data.

1. Open http://127.0.0.1:8080, and sign in with that address and password.
2. Press "Admin" at the top right to open your account, and change your name to Ann. Do that first, since a finished case keeps its clerk's name.
3. On "People", invite Bo, Cy and Di as judges, at bo@example.com, cy@example.com and di@example.com.
4. Each judge is mailed a link, which lasts a week. This server has no mail relay, so it prints the mail in your terminal instead:

       mail: not sent, to "bo@example.com": "You're invited"
       mail:   "http://127.0.0.1:8080/reset#…"

   Open each link, without its quotes, and set that judge's password. Then press "Sign in with it". A browser is signed in as one person at a time, so use "Sign out" to take turns from here on.
5. As Ann, press "Set out a case", and start from the example "Marsh v. Tern Ferries". Under "The panel", find and choose all three judges. Press "Save draft", and then "Open voting".
6. As each judge, open the case on the docket, give their answers from the table above, and press "Seal my vote". Have Bo name 900 as the amount owed.
7. As Ann, open the case, and press "Close voting now" and "Close and unseal". It says "The two counts clash" and "Needs a second vote". Press "Open a second vote".
8. Vote again as each judge. Bo and Di do as before, but Cy now says yes to both questions, and names 500.
9. As Ann, close this vote too. It says "Judgment: the appeal is allowed", "Di would have dismissed the appeal." and "The award is $500." That's the highest amount that two of the three judges would meet or exceed.

## What's proved

`stet prove` shows that the server keeps these for every input, in both votes. A clerk who has been made a judge can still read their cases, but has none of a clerk's powers below.

- **The count.** Each total is how many of the sitting judges gave that answer or reached that conclusion, and a majority is more than half of them. The count by question follows the case's rule, and a clash is flagged exactly when the two counts differ.
- **The judgment.** A first vote gives one exactly when both counts allow the appeal or both dismiss it, and a second exactly when the governing count has a majority. Its reasons are the questions that more than half answered its way, and it names just the judges who concluded the opposite. It awards the highest amount that more than half would meet or exceed, or nothing if it dismisses the appeal. A case that opened before there were judgments has none, and no second vote.
- **The result and the docket.** A vote's result is sent exactly when it has closed and been counted, and has each sitting judge's ballot once, under their name. A docket lists just the cases that a person has a part in, each with its true status and turnout.
- **The seal.** Nobody is shown another judge's ballot until its vote has been counted, and then only the clerk and the panel are. Until then, what's in it makes no difference to anyone else's docket or case screen, or to their reply when they change a case, a ballot or their name. No such change copies it anywhere else.
- **Outsiders.** A case is sent only to its clerk, and to its judges once it has opened. Nobody else can tell that it exists from those screens and replies or from the editor, and nor can an admin from the reply when they lock out one of its judges.
- **The ballots.** Only a sitting judge casts, changes or removes their ballot, or steps aside, and only before the closing time. A saved ballot answers every question, and names an amount only if it may. One that does so, and is sent in time from a screen that's up to date, is saved just as it was sent.
- **The case.** Only its clerk changes it, apart from a vote's closing on time. Once it's open, its questions, governing count and panel are fixed. A second vote only follows a first that was counted and gave no judgment, and there's never a third. An ended vote's ballots, sitting judges, lockouts and judges' names never change.
- **Closing.** A vote closes early only if every sitting judge has voted, and its clerk can then close it from a screen that's up to date. Its closing time never moves earlier, and it's counted only if two or more judges are sitting.
- **Lockouts.** Disabling an account or withdrawing an invitation marks that judge, for good, on just the open votes in which they're sitting. A second vote opens with marks on just the sitting judges who are still locked out.
- **Names and roles.** Only its owner can change a name, and doing so touches no case, seat or ballot. A judge's seated name never changes once the case has opened, and an ended vote is sent it exactly when the name that it ended with is different. Only an admin can change someone's role on "People", invite a clerk or an admin, or lock anyone out.

The proofs have these bounds:
- They don't cover the network, what the page draws or sends, a call that panics, or how long a call takes. They trust Stet's store, and its accounts to say who is calling and in what role.
- The rules about how data may change cover every route and job, even one that's added later. They don't go back over rows that an earlier release saved. The proof about seated names takes it that no vote has a former name saved before it ends, which another proved rule keeps true of every change.
- The proofs about leaks and lockouts cover just the calls that they list. Those are all of today's calls that use cases or ballots, and not the rest of those for accounts. So a new call could show a sealed ballot with every proof still passing, and only the tests would notice.

The types check some rules each time that a value is made or read, and the proofs rely on that. Nobody has two seats or sits on a case that they clerk, and the limits on lengths and amounts hold.

## What's only tested

`stet test` covers the rest, mostly through the real page and server.

- Tests read back the figures, names and sentences that the page draws, and check that a result fits a window and a printed sheet. One of them follows the steps under "Your first case".
- They check that a form sends what it shows, that an arrow key keeps to its own question, that the page asks before an unsealed ballot is left, and that a clerk's unsaved case comes back. test/leaves_no_vote.mjs searches a browser's files for any trace of a ballot.
- They check that a vote ends with the names that its people had then, and that a judge is seated under the name that they had as the case opened. They also check which names are refused, and that no saved name disturbs the text round it.
- They check that a fair draft is saved and opens, though not with a disabled judge, that a second vote begins with no ballots, and that a vote closes by itself on time.
- They cover joining, signing in, invitations and passwords, and that those calls give away no case or ballot.
- They cover races, stale screens, lost replies, restarts, and data that earlier releases saved.

## Known limits

**Secrecy**
- Ballots and their notes aren't encrypted on the server's disk, so whoever runs the server could read them. The Guide tells judges so.
- Who has voted isn't sealed. Nor is the fact that something on the server has changed, which tells open screens to refresh.
- That a ballot leaves no trace in the browser was checked only in Chromium 156 on Linux, and the arrow keys only in Chromium. The app can't erase what a browser saved under an earlier release, or stop an extension from keeping what's typed.

**What a clerk or an admin can do**
- A clerk can give the panel almost no time, such as a minute, and a result doesn't say how long its vote was open.
- A clerk who has read the first vote can withdraw the second, so that the case ends as "No judgment".
- An admin can stall a case and leave no mark, by making its clerk a judge. Nobody can then open its second vote, though the case still says that the clerk can.
- An admin can keep an invited judge out and leave no mark. Disabling and enabling them before a vote opens ends their link, while "People" still says "Invited". It also says that if the mail relay refused the invitation, which only the log reports.
- A judge whose invitation has expired can be seated but can't sign in. That isn't marked as a lockout, so the result says only that they didn't vote.
- Any admin can demote or disable any other.

**Names**
- Two people may share a name. If Di is already called "Bo" when a case opens, she's seated as "Bo", and the result can't tell the two apart. Nor can the draft, since addresses are only in the list that judges are chosen from. So check the panel's names before you open the voting.
- A corrected name doesn't reach a vote that has ended, so a misspelling, or "Admin", stays there. So does an older name that shows as nothing.
- A name gets no quotes, so "Bo and Di (seated as Di)" can read as two judges in a sentence.
- A name with a tall stack of accents isn't refused, and some fonts may draw it over the next line.

**The forms**
- A clerk can open a draft while they have unsaved changes to it. The saved version is the one that's fixed, and nothing warns them.
- If a judge takes back a ballot that they were editing, the next one is stopped once as having changed, and they have to press "Keep mine".

**Upgrades**
- A judgment isn't saved, but worked out from the ballots each time. So a release that counted differently would change past judgments too.
- A case that an earlier release closed with one judge sitting keeps its result.
- A release from before there were seated names may not start on data that this one has saved, so back up before you upgrade from it.
- Stet's support for web pages is experimental.

## Putting it online

`stet release --scripts` proves and tests the program, and writes it to out/. Ship everything in that folder, and run out/main with these settings.

- HOST=0.0.0.0 serves other machines, and PORT is 8080 by default. HOSTS lists the names that people call the server by, separated by commas. It refuses any other, apart from an address or a local name such as localhost.
- STET_BEHIND_PROXY=https says that a proxy in front of it handles TLS. With no proxy, as on a local network, set it to `none`. Passwords and cookies then travel unencrypted.
- DATA is the folder that it saves in, which has to be on a disk that lasts. After the first start, set DATA_THERE=1, so that it won't start empty if that disk is missing.
- ADMIN_EMAIL and ADMIN_PASSWORD add an admin. Use an address that's yours, since its mail can reset the password, and that hasn't already joined, since an existing account isn't promoted. If no admin can sign in, a new address adds another.
- SMTP is the mail relay's HOST:PORT, and SMTP_LOGIN is user:password@HOST if it needs a login. MAIL_FROM is the sender's address, and SITE_URL is where a mail's links lead. Without these, nobody can join or be invited.

For a hosting service, run `stet release --verify --target x86_64-linux-gnu` and then `stet deploy docker`. Those two need Stet's extra tools, which are a separate download, and they add a Dockerfile and out/backup. Back up the data with `out/backup --from FOLDER --to NEW_FOLDER`, and never with cp.

## The code

AGENTS.md says what to keep in mind as you change it.

- share/ has the count and the judgment, which the page runs too. Start at tally.stet, and then read judgment.stet.
- src/ is the server. state.stet has the data, rules/ has the rules that every change must pass, and access.stet says who may see and do what. record.stet says what the saved rows mean, for claims to compare with. secrecy.stet, outsiders.stet, acceptance.stet and every_call.stet are only proofs.
- The tests of both the server and the page are in src/, and the helpers that they share are in src/helpers/.
- site/ is the page, which starts in site/src/app.stet. It uses Stet's look, data table, sortable list, multi-select, dialogs, menus, tabs, toasts and icons. The award's bars are drawn by hand, since there's no part for charts. Tooltips were left out, since nothing that a judge needs should be hidden behind a hover.
- test/ has the two scripts that try the built server in Chromium. play.sh starts it by scripts/start_chromium.sh, which says why.
