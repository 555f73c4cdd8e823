# Notes

A *vote* is a case's first or second round, and a *ballot* is what one judge casts in it.

## Rules that always hold

### Who may see and do what
- Everyone joins as a judge. A judge sees only the cases that they've been seated on, and only once
  voting has opened.
- Only a clerk can set out a case. Only its own clerk can change it, open a vote on it, or end one
  before its closing time.
- A clerk can invite judges, and only an admin gives out roles or locks anyone out. An admin is shown
  no more cases or ballots than a clerk, and locking a judge out doesn't tell them where that judge sits.

### The case
- Nobody sits on a case that they clerk, and nobody has two seats.
- No case is set out, or edited, so that two of its questions share an id.
- Once voting opens, the facts, the questions, what the appeal needs, the governing count and the
  panel never change. Only a draft can be deleted.
- A case goes from a draft to a first vote, and to a second only if the first was counted and gave no
  judgment. It never has a third. Each vote goes from open to closed, "No quorum" or withdrawn, and
  never goes back.
- No vote closes before its closing time unless every sitting judge has voted, and that time never
  moves earlier.
- No vote is counted or unsealed with fewer than two judges sitting. It ends with no quorum instead.
- If a sitting judge's account is disabled, or their invitation withdrawn, while a vote is open or as
  a second one opens, that vote says for good that they were locked out, even if they're enabled again
  or step aside. No other vote does.
- A vote that has ended never changes, whatever happens to an account, in a second vote or in a later
  release. Nor does a case, once no vote can follow.

### Names
- Once someone has a name, only they can change it, and not even an admin. A change never moves a seat
  or a ballot, unseals one, or holds up a closing.
- A vote that has ended keeps the names that its judges had as it ended, even if one is later corrected.
  Once no vote can follow, a case keeps its clerk's too. Everywhere else, a person goes by their name now.
- No change of name after a case opens can hide whose ballot is whose. If a judge's name as a vote ends
  differs at all from the one that they had when the case's first vote opened, that vote gives both
  wherever it names them, counted or not: "Bo (seated as Di)".
- A new name, in joining, inviting or changing one, has up to 100 characters and shows a letter or a
  digit. It has no line break, no other control character, and nothing that embeds, overrides or
  isolates the direction of text. Joiners such as U+200C, and marks such as U+200F, are allowed.
- No name alters the app's own words or figures, and none is put in quotes. A saved name that would now
  be refused still signs in and can be changed. It's drawn without what overrides direction, and with
  a space for any other control character.

### The ballots, in a first vote and a second alike
- Until a vote closes, nobody can read a ballot in it but the judge who cast it, not even the clerk.
  If it's withdrawn, or ends with no quorum, they stay sealed for good.
- Only a sitting judge can vote. They have one ballot in each vote, and nobody else can cast, change
  or remove it. None carries over from the first vote to the second.
- No ballot is cast, changed or removed once its vote has ended or its closing time has come.
- A ballot answers every question. It names an amount only if its answers allow the appeal, or if
  question by question governs, where a judge who would dismiss may name one in the alternative.
- Only the judge can decide to step aside, and only while a vote is open. It discards their ballot in
  that vote and can't be undone, so a judge who left the first vote doesn't sit in the second.
- The voting form leaves nothing of a ballot on the judge's device, sealed or not.
- A key or a click on one question never changes the answer to another, here or in the clerk's form.

### The count and the judgment
- A reason is the majority's only if more than half of the sitting judges endorsed it.
- Question by question, the majority's answers are put through the case's rule: all of them, or any one.
  Judge by judge, each judge's own answers are, and an outcome needs more than half of the sitting judges.
- Whenever the two counts differ, the clash is flagged, even if just one of them has a majority.
- A first vote gives judgment just if both counts allow the appeal, or both dismiss it.
- A second vote gives judgment by the governing count, which was chosen before anyone voted. If that
  has no majority, or the vote is withdrawn or has no quorum, the case ends as "No judgment".
- A judgment's reasons are the questions that more than half of the sitting judges answered its way.
- Only a judgment that allows the appeal awards anything, and no screen calls any other figure an
  award. It's the highest amount that more than half of the sitting judges would meet or exceed, in
  the vote that gave judgment. An amount in the alternative counts like any other.
- A case that opened before there were judgments has the *old rules*: no judgment, no second vote and
  no amount in the alternative. Neither count prevails in it, and it awards what most of its judges
  would, if they'd allow the appeal.

## Other rules that a user would notice

### Setting out a case
- A case has 1 to 8 questions, each worded so that "yes" favors the appeal, and 2 to 30 judges.
- Amounts go from 0 to 1,000,000,000,000, with two decimal places, in the currency that the clerk picks.
- Judge by judge governs unless the clerk chooses otherwise.
- An example keeps the panel, the currency and the governing count that the clerk has chosen, and
  asks before it replaces any writing.
- A case that a clerk hasn't saved is kept on their device, for their account, even through a sign-out,
  until they save, cancel or discard it.
- A clerk can copy a case into a new draft once its latest vote has ended, even if it needs a second.
  The governing count comes with it, and no ballots do.

### Voting
- Every open vote has a closing time, up to a year ahead, at which it closes by itself, even with
  ballots missing. Until then the clerk can move it later or withdraw it.
- The clerk and the panel see who has voted. Closing with a quorum shows them each ballot under its
  judge's name.
- A judge can change or take back their ballot until closing, and can add a note, which is sealed with
  it. The page asks before they leave one that they haven't sealed.
- A judge who doesn't vote is still sitting, and counts toward the quorum. They endorse no reason, no
  outcome and no amount, and the judgment doesn't name them as against it. Only a judge who steps
  aside stops sitting, and they can still read the case and its results.
- While fewer than two are sitting, an open vote warns that it can't be decided. The judge who would
  cause that is told first. If another has just stepped aside, so that they weren't, they're refused
  with the reason, and can then still do it.
- A tie doesn't dismiss the appeal. It's reported as "No majority".
- A judge who would dismiss the appeal finds nothing owed, unless they name an amount in the
  alternative. So a judgment can allow the appeal and award nothing. A blank amount is the same as 0.
- A case that needs a second vote waits with no time limit, even if its clerk has been demoted or
  disabled. Once the second is open, whatever is sent from a screen that still shows the first is refused.
- The list of what changed between two counted votes also names a judge who voted in only one of
  them, or who stepped aside from the second. It doesn't compare their notes. It goes by the names
  in the second vote, and adds a judge's name in the first unless it has just given that one, as in
  "Di Roy (seated as Di) (Bo in the first vote)".

### Accounts
- A visitor can read how the count works, and can join.
- A clerk can sit as a judge on another clerk's case. One who is made a judge can still read their own
  cases, but can't run them.
- Anyone who's signed in can change their own name on "Your account", with no password and as often
  as they like. Only clerks see addresses.
- Inviting an address again sends a new link, and is refused under a name that looks different, unless
  the saved one has no letter or digit. Either way they keep their name. Until it's accepted, an admin
  can withdraw the invitation and send another, which makes a new account with none of the old one's seats.
- A judge who is locked out can't be given a new seat. They keep any seat in a case that has opened,
  and any ballot that they've cast. If they haven't voted, they're still awaited.
- In a case that an earlier release left under way, a judge is seated under the name that they had at
  the upgrade, and is marked as locked out if they still are when the server starts.
