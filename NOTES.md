# Notes

## Open questions
The brief is silent on these, so each has the answer that the app gives today. The first five let
one person sway or expose a result, so settle them before a release.

- **May a clerk close before everyone has voted?** Yes. So they can read the first vote as soon as
  it's cast, and set the case out again. They can also lower an award: if three judges would name
  900, 500 and 100, closing before the second votes awards 100, and not 500. The alternative is to
  close early only once every vote is in, and never to bring the closing time forward.
- **May an admin disable a judge who has yet to vote?** Yes, even on a case that they clerk, and they
  can withdraw a seated judge's invitation. The result only says that the judge didn't vote. The
  alternative is to record that on the case, or to keep admins from clerking.
- **Is there a quorum?** No. Opening needs two judges, but if the rest step aside, one judge decides
  the appeal and the award. The alternative is "No majority" when fewer than two are sitting.
- **May two people have the same name?** Yes, and anyone can join under any name. Only clerks see
  addresses, so a panel can't tell if its clerk has seated a namesake, or a second account of their
  own. The alternatives are to show the panel each address, or to join by invitation only.
- **Are votes sealed from whoever runs the server?** No. They aren't encrypted on its disk, and that
  person is often the first admin, who is a clerk. The alternative is to have someone else host it.
- **Which count prevails in a clash?** Neither. Both are shown as equals, and the clash is flagged.
- **May a judge who would dismiss the appeal name an amount?** No. They find nothing owed, so money
  is only awarded when a majority of the judges would allow the appeal, whatever the other count says.
- **Is a judge who doesn't vote still sitting?** Yes. They endorse no reason, no outcome and no
  amount. Only a judge who steps aside stops sitting.
- **Does a tie dismiss the appeal?** No. It's reported as "No majority". If only one of the two counts
  reaches a majority, that's a clash too.
- **Is the fact that someone has voted sealed too?** No. The clerk and the panel see who has voted,
  so that they know when to close, and never how.
- **Can a name be corrected?** No, since it may be on a case that has ended. Inviting an address again
  under a name that looks different is refused. Until it's accepted, an admin can withdraw the
  invitation and send a new one, which makes a new account with none of the old one's seats. The admin
  whom the server's settings add is always called "Admin".

## Rules that always hold

### Who may see and do what
- A visitor can read how the count works, and can join. Everyone joins as a judge.
- A judge sees only the cases that they've been seated on, and only once voting has opened.
- A clerk sets out cases, and runs only their own. They can sit as a judge on another clerk's.
- A clerk can invite judges. An admin is a clerk who also gives out roles and disables accounts.
  That shows them no more cases, and no more votes.

### The case
- Only a clerk can set out a case, and only its own clerk can change it.
- Nobody sits on a case that they clerk, and nobody has two seats.
- No case is set out, or edited, so that two of its questions share an id.
- Once voting opens, the facts, the questions, what the appeal needs and the panel never change.
- A case goes from draft to open, and then to closed or withdrawn. It never goes back.
- Only its clerk can end the voting before the closing time.
- A case that has ended never changes, and only a draft can be deleted.
- A person's name never changes once it's given, so nor do the names on a case.

### The votes
- Until a case closes, nobody can read a vote but the judge who cast it, not even the clerk.
- The votes on a withdrawn case stay sealed for good.
- Only a sitting judge can vote. They have one vote, and nobody else can cast, change or remove it.
- No vote is cast, changed or removed once the case has ended or its closing time has come.
- A vote answers every question, and names an amount only if its answers allow the appeal.
- Only the judge can decide to step aside, and only while voting is open. It can't be undone.

### The count
- A reason is the majority's only if more than half of the sitting judges endorsed it.
- Question by question, the majority's answers are put through the case's rule: all of them, or any one.
- Judge by judge, each judge's own answers are put through that rule, and an outcome needs more than
  half of the sitting judges.
- Whenever the two counts differ, the clash is flagged.
- The amount awarded is the highest that more than half of the sitting judges would meet or exceed.

## Other rules that a user would notice
- A case has 1 to 8 questions, each worded so that "yes" favors the appeal, and 2 to 30 judges.
- Every open case has a closing time, up to a year ahead, at which it closes by itself. Until then
  the clerk can move it, or close early, even with votes missing.
- A judge can change or take back their vote until closing, and can add a note, which is sealed with it.
- A vote that hasn't been sealed is never stored on the judge's device, so the page asks before they
  leave it. A case that a clerk hasn't saved is kept on theirs, for their account, even through a
  sign-out, until they save, cancel or discard it.
- Closing shows each vote under its judge's name, to the clerk and the panel.
- A judge who steps aside loses their vote, and can still read the case and its result.
- A clerk who is made a judge can still read their cases, but can't run them.
- A judge whose account is disabled or whose invitation is withdrawn can't be given a new seat. They
  keep any seat in a case that has opened, and any vote that they've cast.
- A clerk can copy a case that has ended into a new draft. No votes come with it.
- An example keeps the panel and the currency that the clerk has chosen, and asks before it replaces
  any writing.
- Amounts go from 0 to 1,000,000,000,000, with two decimal places, in the currency that the clerk picks.
