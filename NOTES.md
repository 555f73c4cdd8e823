# Notes

## Open questions
- **Should a corrected name reach a vote that has already ended?** It doesn't, since such a vote never
  changes, whatever happens to an account. Otherwise two judges could swap names, and with them their
  places in a judgment. So a misspelling, or "Admin", stays on a case that finished with it.
- **Should a name be set apart from the words round it, as by quotes?** It isn't, since the owner gave
  the wording. So a judge who takes the name "Bo and Di" is given as "Bo and Di (seated as Di)", which
  can read as two judges in a sentence, though the panel and "Every vote" show that it's one.

## Rules that always hold

### Who may see and do what
- A visitor can read how the count works, and can join. Everyone joins as a judge.
- A judge sees only the cases that they've been seated on, and only once voting has opened.
- A clerk sets out cases, and runs only their own. They can sit as a judge on another clerk's.
- A clerk can invite judges. An admin is a clerk who also gives out roles and disables accounts.
  That shows them no more cases, and no more votes. Nor does locking a judge out tell them which
  cases that judge sits on.

### The case
- Only a clerk can set out a case, and only its own clerk can change it.
- Nobody sits on a case that they clerk, and nobody has two seats.
- No case is set out, or edited, so that two of its questions share an id.
- Once voting opens, the facts, the questions, what the appeal needs, the governing count and the
  panel never change.
- A case goes from a draft to a first vote, and perhaps a second. Each vote goes from open to closed,
  "No quorum" or withdrawn, and never goes back.
- A case has a second vote only if its first was counted and gave no judgment. It never has a third.
- Only its clerk can open a vote, or end one before its closing time.
- No vote closes before its closing time unless every sitting judge has voted, and that time never
  moves earlier.
- No vote is counted or unsealed with fewer than two judges sitting. It ends with no quorum instead.
  A case that closed before there was a quorum keeps its result.
- If a sitting judge's account is disabled, or their invitation withdrawn, while a vote is open or
  as a second one opens, that vote says for good that they were locked out. No other vote does.
- A vote that has ended never changes, whatever happens to an account or in a second vote. Nor does
  a case, once no vote can follow. Only a draft can be deleted.

### Names
- Once someone has a name, nobody else can change it, not even an admin.
- Changing a name never moves a seat or a vote from one person to another, and never unseals a vote.
- A vote that has ended keeps the names that its judges had as it ended. Once no vote can follow, a
  case keeps its clerk's too. Everywhere else, a person goes by the name that they have now.
- No change of name after a case opens can hide whose vote is whose. If a judge's name as a vote ends
  isn't the one that they had when the case's first vote opened, that vote gives both, wherever it
  names them: "Bo (seated as Di)". Any difference counts, and so does a vote that isn't counted.
- A vote that had ended before there were seated names gives none. In a case that was under way, a
  judge counts as seated under the name that they had at that upgrade.
- A new name, in joining, inviting or changing one, shows a letter or a digit. It has no line break,
  no other control character, and nothing that embeds, overrides or isolates the direction of text.
- No name alters the app's own words or figures. One that was saved before those limits is kept, and
  its owner can still sign in and change it.

### The ballots, in a first vote and a second alike
- Until a vote closes, nobody can read a ballot in it but the judge who cast it, not even the clerk.
- The ballots in a vote that's withdrawn, or that ends with no quorum, stay sealed for good.
- Only a sitting judge can vote. They have one ballot in each vote, and nobody else can cast, change
  or remove it. None carries over from the first vote to the second.
- No ballot is cast, changed or removed once its vote has ended or its closing time has come.
- A ballot answers every question. It names an amount only if its answers allow the appeal, or if
  question by question governs, where a judge who would dismiss may name one in the alternative.
- Only the judge can decide to step aside, and only while a vote is open. It can't be undone, so a
  judge who left the first vote doesn't sit in the second.
- The voting form leaves nothing of a vote on the judge's device, sealed or not.
- A key or a click on one question never changes the answer to another, here or in the clerk's form.

### The count
- A reason is the majority's only if more than half of the sitting judges endorsed it.
- Question by question, the majority's answers are put through the case's rule: all of them, or any one.
- Judge by judge, each judge's own answers are put through that rule, and an outcome needs more than
  half of the sitting judges.
- Whenever the two counts differ, the clash is flagged.

### The judgment
- A first vote gives judgment just if both counts allow the appeal, or both dismiss it.
- A second vote gives judgment by the governing count. If that has no majority, or the vote is
  withdrawn or has no quorum, the case ends as "No judgment".
- A judgment always follows the count that was chosen before anyone voted, and never changes once
  it's given.
- Its reasons are the questions that more than half of the sitting judges answered its way.
- Only a judgment that allows the appeal awards anything, and no screen calls any other figure an
  award. It's the highest amount that more than half of the sitting judges would meet or exceed, in
  the vote that gave judgment. An amount in the alternative counts like any other.
- A case that opened before there were judgments has none, no second vote and no amount in the
  alternative. Neither count prevails in it, and it awards what most of its judges would, if they'd
  allow the appeal.

## Other rules that a user would notice
- A case has 1 to 8 questions, each worded so that "yes" favors the appeal, and 2 to 30 judges.
- Judge by judge governs unless the clerk chooses otherwise. That goes for an older draft too.
- Every open vote has a closing time, up to a year ahead, at which it closes by itself, even with
  ballots missing. Until then the clerk can move it later or withdraw it, and is told who is awaited.
- A case that needs a second vote waits with no time limit, even if its clerk has been demoted or
  disabled, since nobody else may open one.
- Whatever is sent from a screen that still shows the first vote is refused once the second is open.
- The clerk and the panel see who has voted, and never how.
- A judge who doesn't vote is still sitting, and counts toward the quorum. They endorse no reason, no
  outcome and no amount, and the judgment doesn't name them as against it. Only a judge who steps
  aside stops sitting.
- While fewer than two are sitting, an open vote warns that it can't be decided. The judge who would
  cause that is told first. If another has just stepped aside, so that they weren't, they're refused
  with the reason, and can then still do it.
- A tie doesn't dismiss the appeal. It's reported as "No majority". If only one of the two counts
  reaches a majority, that's a clash too.
- A judge who would dismiss the appeal finds nothing owed, unless they name an amount in the
  alternative. So a judgment can allow the appeal and award nothing.
- The list of what changed between two counted votes also names a judge who voted in only one of
  them, or who stepped aside from the second. It doesn't compare their notes. It goes by the names
  in the second vote, and adds a judge's name in the first unless it has just given that one, as in
  "Di Roy (seated as Di) (Bo in the first vote)".
- A judge can change or take back their vote until closing, and can add a note, which is sealed with it.
- The page asks before a judge leaves a vote that they haven't sealed. A case that a clerk hasn't
  saved is kept on their device, for their account, even through a sign-out, until they save, cancel
  or discard it.
- Closing with a quorum shows each vote under its judge's name, to the clerk and the panel.
- A judge who steps aside loses their ballot in that vote, and can still read the case and its results.
- A clerk who is made a judge can still read their cases, but can't run them.
- A judge whose account is disabled or whose invitation is withdrawn can't be given a new seat. They
  keep any seat in a case that has opened, and any vote that they've cast. If they haven't voted,
  they're still awaited.
- A lockout stays on the case if the judge is enabled again, or later steps aside. It isn't recorded
  for a judge who had already stepped aside, or if it began and ended between the two votes.
- A lockout from before lockouts were recorded shows if the judge is still locked out, and the case
  still takes votes, when the server starts. Any other left no trace.
- Two people may have the same name, and only clerks see addresses.
- Anyone who's signed in can change their own name on "Your account", with no password and as often
  as they like. As in joining, it can't be blank or over 100 characters. The admin whom the server's
  settings add is called "Admin" until they change it.
- A name may have joiners, such as U+200C, and marks of direction, such as U+200F, beside its letters.
- An older name is drawn without any character that overrides direction, and with a space for any other
  control character. One that shows nothing still shows nothing, on the votes that ended with it too.
- A judge's change of name doesn't hold up a clerk who is closing the vote.
- Someone who has only been invited can change their name once they've accepted. Inviting their address
  again under a name that looks different is refused. Until it's accepted, an admin can withdraw the
  invitation and send a new one, which makes a new account with none of the old one's seats. If they
  have an older name with no letter or digit, any name sends a new link, and they keep theirs.
- Votes aren't encrypted on the server's disk. The Guide says that whoever runs it could read them.
- A clerk can copy a case into a new draft once its latest vote has ended, even if it needs a second.
  The governing count comes with it, and no votes do.
- An example keeps the panel, the currency and the governing count that the clerk has chosen, and
  asks before it replaces any writing.
- Amounts go from 0 to 1,000,000,000,000, with two decimal places, in the currency that the clerk picks.
