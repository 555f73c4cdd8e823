# Reviews

## 2027-01-09, at 89c9642
Three bugs, all in how the page takes or shows something. None was found in the count, the award, the seal or who may do what.

Below, Ann is the clerk, Bo, Cy and Di sit, and the appeal needs both of two questions.

### Bugs, worst first

**1. An arrow key on one question changes the answer to another.** This shows in Chromium (`stet test --browser`), and not in the simulated browser, where those keys do nothing.
- *Input.* Cy has sealed no, no, on an appeal that needs any one question. She clicks "No" on question 1 and presses the right arrow, to make it "Yes". Then she presses "Seal my changes".
- *Right answer.* Yes, no. Each question has its own pair of radio buttons, so an arrow moves between its "Yes" and its "No", and a judge's answer to another question stays as she gave it.
- *What it did.* Question 1 stayed "No", and question 2 became "Yes". No, yes was sealed, so she endorsed a ground that she had rejected. The form shows the moved mark, but her conclusion reads "allow" either way.
- *The clerk's form does it too.* In a draft that needs "Any one", with question by question governing, Ann clicks "Any one", presses the down arrow and saves. The draft was saved with judge by judge governing. In another, the up arrow on "Judge by judge" changed "All of them" to "Any one". Both choices are fixed once voting opens.

**2. A name that shows as nothing is accepted, and a judgment then names nobody.**
- *Input.* While a vote is open, Di pastes just U+200E, a left-to-right mark, into "Your name". Bo and Cy vote yes, yes, Di votes yes, no, and Ann closes. The form also takes U+00AD or U+3164 by itself.
- *Right answer.* It's refused, as spaces and U+00A0 are. NOTES.md says that a name can't be blank, and that each vote is shown under its judge's name.
- *What it did.* The judgment reads " would have dismissed the appeal." No name shows under "Would dismiss it", and her column in "Every vote" has no heading. That stayed after she changed back to "Di", so a judge can keep their name off a judgment for good.

**3. One judge's name can turn the text after it backward.**
- *Input.* Cy changes her name to "Cy" followed by U+202E, a right-to-left override. She votes yes, no in a first vote that clashes, and yes, yes and 1,250 in the second.
- *Right answer.* The name is refused, or the result reads "Cy changed question 2 from No to Yes and the amount from nothing to $1,250." A name shouldn't alter the app's sentences, or its figures.
- *What it did.* A screenshot shows "Cy.052,1$ ot gnihton morf tnuoma eht dna seY ot oN morf 2 noitseuq degnahc". In a list of judges, what follows her name is reversed too. The ended vote keeps that name. Ordinary Hebrew and Arabic names were fine.

### For the owner to decide
Each of these was seen, and none breaks a stated rule.
- **A clerk can give the panel almost no time.** Ann opened a vote that closed a minute later. Two judges named 900 and 100, the third hadn't voted, and 100 was awarded, where a 500 from the third would have made it 500. A second vote of one minute ended its case as "No judgment". Nothing on a result says how long its vote was open.
- **An expired invitation isn't a lockout.** A judge who was invited eight days earlier could be seated. Their link was refused, and "Forgot your password?" sent nothing. The result just said "Didn't vote, but still sitting".
- **A clerk can't tell namesakes apart once they're seated.** After Cy took the name "Di", the draft and its editor both showed "Di" twice, with no address. Addresses are only in the list to choose from.
- **An admin can stall a case and leave no mark,** by making its clerk a judge. Nobody could then open its second vote, though the case still said "The clerk can open a second vote".
- **Already put to the owner:** an ended vote keeps its names, which is what makes bugs 2 and 3 last. A clerk who has read the first vote can withdraw the second, for "No judgment". Judges' notes are in plain text in the data folder, though not in the log.

### What was tried
- **The built server.** 300 random cases, of 2 to 8 judges, under both rules and both counts, with absences, recusals, ties and amounts from 0.01 to the limit. One had the longest text, in emoji. Every ballot was sent twice, from 16 threads, and was taken once. The server was killed before each closing time and started after it. Every first and second decision matched a model that was written separately.
- **Strangers and accounts.** Visitors and an admin with no part in a case were refused, and no sealed note reached its clerk. No ended case changed when all its judges took one name and the server restarted. Also tried were inviting someone again across ranks, one admin acting on another, and ADMIN_EMAIL set to an address that's in use.
- **The page.** Amounts as they're written in India and Germany, closing times at a change of the clocks, double presses, the keyboard and random steps. An example or an unsaved case through a reload or a sign-out, a draft that's opened while it's being edited, and another judge signing in over an unsealed vote. The docket's search, and pictures of long names and the largest amounts.
- **Not tried:** other browsers, a real mail relay, or data from an earlier release.
