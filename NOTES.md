# Notes

## Open questions
- **Should a case show a lockout from before lockouts were recorded?** It does if the judge is still
  locked out, and the case still takes votes, when the server starts. Any other left no trace.

## Rules that always hold

### Who may see and do what
- A visitor can read how the count works, and can join. Everyone joins as a judge.
- A judge sees only the cases that they've been seated on, and only once voting has opened.
- A clerk sets out cases, and runs only their own. They can sit as a judge on another clerk's.
- A clerk can invite judges. An admin is a clerk who also gives out roles and disables accounts.
  That shows them no more cases, and no more votes. Nor does locking a judge out tell them which
  cases that judge sits on.

### The case
- Only a clerk can set out a case, and only its own clerk can change it.
- Nobody sits on a case that they clerk, and nobody has two seats.
- No case is set out, or edited, so that two of its questions share an id.
- Once voting opens, the facts, the questions, what the appeal needs and the panel never change.
- A case goes from draft to open, and then to closed, "No quorum" or withdrawn. It never goes back.
- Only its clerk can end the voting before the closing time.
- No case closes before its closing time unless every sitting judge has voted, and that time never
  moves earlier.
- No case is decided, or its votes unsealed, with fewer than two judges sitting. It ends as
  "No quorum" instead. A case that closed before there was a quorum keeps its result.
- If a sitting judge's account is disabled, or their invitation withdrawn, while a case takes votes,
  that case says for good that they were locked out. No other case does.
- A case that has ended never changes, whatever happens to an account. Only a draft can be deleted.
- A person's name never changes once it's given, so nor do the names on a case.

### The votes
- Until a case closes, nobody can read a vote but the judge who cast it, not even the clerk.
- The votes on a case that's withdrawn, or that ends with no quorum, stay sealed for good.
- Only a sitting judge can vote. They have one vote, and nobody else can cast, change or remove it.
- No vote is cast, changed or removed once the case has ended or its closing time has come.
- A vote answers every question, and names an amount only if its answers allow the appeal.
- Only the judge can decide to step aside, and only while voting is open. It can't be undone.

### The count
- A reason is the majority's only if more than half of the sitting judges endorsed it.
- Question by question, the majority's answers are put through the case's rule: all of them, or any one.
- Judge by judge, each judge's own answers are put through that rule, and an outcome needs more than
  half of the sitting judges.
- Whenever the two counts differ, the clash is flagged.
- The amount awarded is the highest that more than half of the sitting judges would meet or exceed.

## Other rules that a user would notice
- A case has 1 to 8 questions, each worded so that "yes" favors the appeal, and 2 to 30 judges.
- Every open case has a closing time, up to a year ahead, at which it closes by itself, even with
  votes missing. Until then the clerk can move it later or withdraw the case, and is told who is awaited.
- The clerk and the panel see who has voted, and never how.
- A judge who doesn't vote is still sitting, and counts toward the quorum. They endorse no reason, no
  outcome and no amount. Only a judge who steps aside stops sitting.
- While fewer than two are sitting, an open case warns that it can't be decided. The judge who would
  cause that is told first. If another has just stepped aside, so that they weren't, they're refused
  with the reason, and can then still do it.
- Neither count prevails in a clash. Both are shown as equals.
- A tie doesn't dismiss the appeal. It's reported as "No majority". If only one of the two counts
  reaches a majority, that's a clash too.
- A judge who would dismiss the appeal finds nothing owed. So money is only awarded when a majority
  of the judges would allow it, whatever the other count says.
- A judge can change or take back their vote until closing, and can add a note, which is sealed with it.
- A vote that hasn't been sealed is never stored on the judge's device, so the page asks before they
  leave it. A case that a clerk hasn't saved is kept on theirs, for their account, even through a
  sign-out, until they save, cancel or discard it.
- Closing with a quorum shows each vote under its judge's name, to the clerk and the panel.
- A judge who steps aside loses their vote, and can still read the case and its result.
- A clerk who is made a judge can still read their cases, but can't run them.
- A judge whose account is disabled or whose invitation is withdrawn can't be given a new seat. They
  keep any seat in a case that has opened, and any vote that they've cast. If they haven't voted,
  they're still awaited.
- A lockout stays on the case if the judge is enabled again, or later steps aside. It isn't recorded
  for a judge who had already stepped aside.
- Two people may have the same name, and only clerks see addresses.
- A name can't be corrected. Inviting an address again under a name that looks different is refused.
  Until it's accepted, an admin can withdraw the invitation and send a new one, which makes a new
  account with none of the old one's seats. The admin whom the server's settings add is called "Admin".
- Votes aren't encrypted on the server's disk. The Guide says that whoever runs it could read them.
- A clerk can copy a case that has ended into a new draft. No votes come with it.
- An example keeps the panel and the currency that the clerk has chosen, and asks before it replaces
  any writing.
- Amounts go from 0 to 1,000,000,000,000, with two decimal places, in the currency that the clerk picks.
