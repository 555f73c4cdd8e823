# Reviews

Bugs 1 to 4 below have since been fixed, and so has the dissent under a colleague's name. The other points for the owner stand.

## 2027-01-09, at 89c9642
Three bugs, all in how the page takes or shows something. None was found in the count, the award, the seal or who may do what.

Below, Ann is the clerk, Bo, Cy and Di sit, and the appeal needs both of two questions.

### Bugs, worst first

**1. An arrow key on one question changes the answer to another.** This shows in Chromium (`stet test --browser`), and not in the simulated browser, where those keys do nothing.
- *Input.* Cy has sealed no, no, on an appeal that needs any one question. She clicks "No" on question 1 and presses the right arrow, to make it "Yes". Then she presses "Seal my changes".
- *Right answer.* Yes, no. Each question has its own pair of radio buttons, so an arrow moves between its "Yes" and its "No", and a judge's answer to another question stays as she gave it.
- *What it did.* Question 1 stayed "No", and question 2 became "Yes". No, yes was sealed, so she endorsed a ground that she had rejected. The form shows the moved mark, but her conclusion reads "allow" either way.
- *The clerk's form does it too.* In a draft that needs "Any one", with question by question governing, Ann clicks "Any one", presses the down arrow and saves. The draft was saved with judge by judge governing. In another, the up arrow on "Judge by judge" changed "All of them" to "Any one". Both choices are fixed once voting opens.

**2. A name that shows as nothing is accepted, and a judgment then names nobody.**
- *Input.* While a vote is open, Di pastes just U+200E, a left-to-right mark, into "Your name". Bo and Cy vote yes, yes, Di votes yes, no, and Ann closes. The form also takes U+00AD or U+3164 by itself.
- *Right answer.* It's refused, as spaces and U+00A0 are. NOTES.md says that a name can't be blank, and that each vote is shown under its judge's name.
- *What it did.* The judgment reads " would have dismissed the appeal." No name shows under "Would dismiss it", and her column in "Every vote" has no heading. That stayed after she changed back to "Di", so a judge can keep their name off a judgment for good.

**3. One judge's name can turn the text after it backward.**
- *Input.* Cy changes her name to "Cy" followed by U+202E, a right-to-left override. She votes yes, no in a first vote that clashes, and yes, yes and 1,250 in the second.
- *Right answer.* The name is refused, or the result reads "Cy changed question 2 from No to Yes and the amount from nothing to $1,250." A name shouldn't alter the app's sentences, or its figures.
- *What it did.* A screenshot shows "Cy.052,1$ ot gnihton morf tnuoma eht dna seY ot oN morf 2 noitseuq degnahc". In a list of judges, what follows her name is reversed too. The ended vote keeps that name. Ordinary Hebrew and Arabic names were fine.

### For the owner to decide
Each of these was seen, and none breaks a stated rule.
- **A clerk can give the panel almost no time.** Ann opened a vote that closed a minute later. Two judges named 900 and 100, the third hadn't voted, and 100 was awarded, where a 500 from the third would have made it 500. A second vote of one minute ended its case as "No judgment". Nothing on a result says how long its vote was open.
- **An expired invitation isn't a lockout.** A judge who was invited eight days earlier could be seated. Their link was refused, and "Forgot your password?" sent nothing. The result just said "Didn't vote, but still sitting".
- **A clerk can't tell namesakes apart once they're seated.** After Cy took the name "Di", the draft and its editor both showed "Di" twice, with no address. Addresses are only in the list to choose from.
- **An admin can stall a case and leave no mark,** by making its clerk a judge. Nobody could then open its second vote, though the case still said "The clerk can open a second vote".
- **Already put to the owner:** an ended vote keeps its names, which is what makes bugs 2 and 3 last. A clerk who has read the first vote can withdraw the second, for "No judgment". Judges' notes are in plain text in the data folder, though not in the log.

### What was tried
- **The built server.** 300 random cases, of 2 to 8 judges, under both rules and both counts, with absences, recusals, ties and amounts from 0.01 to the limit. One had the longest text, in emoji. Every ballot was sent twice, from 16 threads, and was taken once. The server was killed before each closing time and started after it. Every first and second decision matched a model that was written separately.
- **Strangers and accounts.** Visitors and an admin with no part in a case were refused, and no sealed note reached its clerk. No ended case changed when all its judges took one name and the server restarted. Also tried were inviting someone again across ranks, one admin acting on another, and ADMIN_EMAIL set to an address that's in use.
- **The page.** Amounts as they're written in India and Germany, closing times at a change of the clocks, double presses, the keyboard and random steps. An example or an unsaved case through a reload or a sign-out, a draft that's opened while it's being edited, and another judge signing in over an unsealed vote. The docket's search, and pictures of long names and the largest amounts.
- **Not tried:** other browsers, a real mail relay, or data from an earlier release.

## 2027-01-09, a second review, at 3bd9d37
One more bug, in what a judge's browser keeps. The code hasn't changed since the review above, so its three bugs still stand. This one looked elsewhere, and uses the same people and case.

### Bug

**4. A vote that hasn't been sealed is written to the judge's disk, and stays there after they sign out.** This shows with the built server, and Chromium started with `--user-data-dir=PROFILE`. It isn't in the page's own storage, which is all that a test's tab can read.
- *Input.* Bo opens the case, clicks yes, no, and types "Zebra unsealed" in "Your reasons". He doesn't seal it. A few seconds later he presses "Sign out", agrees to leave without sealing, and quits the browser.
- *Right answer.* Nothing of that vote is on the machine. NOTES.md says "A vote that hasn't been sealed is never stored on the judge's device", and the Guide only warns of the server's disk.
- *What it did.* Within two seconds of his typing, PROFILE/Default/Sessions/Session_* held his answers and his reasons, unencrypted. With the zero bytes taken out, it reads `radio on, radio off, radio off, radio on, textarea Zebra unsealed`, after the case's address and title. That was still there after the sign-out, after quitting, and after the browser had been started and quit once more.
- *A sealed vote is left there too,* while its case is still open. So whoever shares that computer's login, such as the clerk, can read it before closing. It takes reading the file: when Cy signed in on that browser and pressed Back, her form was blank. The amount wasn't in the file.

### For the owner to decide
Each of these was seen, and none breaks a stated rule.
- **A judge can put their dissent under a colleague's name, for good.** Bo and Cy voted yes, yes, and Di voted yes, no. While Ann was being asked to confirm the closing, Di took the name "Bo", and changed back afterward. The judgment reads "Bo would have dismissed the appeal." The result doesn't mention Di, or say that a name changed, and Ann wasn't told.
- **An admin can keep an invited judge out, with no mark.** Disabling and enabling Ed before a vote opened ended his invitation's link, and "Forgot your password?" sent him nothing. He was seated as usual, People still said "Invited", and the vote had no lockout. An invitation that the mail relay refuses also just says "Invited", and only the log tells of it.
- **A draft can be opened while its clerk has unsaved changes to it.** Ann edited the facts, chose "Any one", pressed the browser's Back and then "Open voting". The case's screen showed the saved version, with no word of her changes, and that version was fixed. They could then only be read at the editor's address, which the case no longer links to.
- **Taking back a vote that's being edited gets the next one refused once.** Bo had sealed yes, yes and 900. He clicked "No" on question 2, took his vote back, clicked "Yes" again and pressed "Seal my vote". It said "this has changed since you opened it", and offered "Keep mine" or "Use theirs", though the change was his own. Nothing wrong was sealed.

### What was tried
- **Data from earlier releases.** The servers at 53b0566, 7a5ed1e, 3d7dc15 and d5d1197 were built, and each saved a draft, an open case, a withdrawn one, three closed ones, one with a lone judge and one that fell due while it was stopped. Today's server kept every result, seat and sealed vote, closed the due case, and marked the disabled judge. A new name then left the ended votes alone.
- **Mail, over SMTP to a relay on the same machine.** Invitations, a code to join for an address that's invited, odd and malformed addresses, and a refusal. A mail that the relay put off came five minutes later, and its link worked.
- **Two callers.** Two admins demoted each other at once, 300 times, and one was always left. Bo's request to seal was replayed with its idempotency key by the admin and by a visitor, and neither got his vote. A call from another site was refused.
- **Size.** With 3,000 closed cases of nine judges, eight questions and the longest notes, the docket took 0.08 s, a change of name 0.04 s and a restart 0.4 s.
- **The built page, in Chromium.** Presses before its script has come, Back after another judge has signed in, dragging questions, Enter in the list of judges, and a PDF of two votes from dark mode, with the largest amounts.
- **Scenes.** Twenty ways to type an amount, sealing while offline or with a late reply, a session that ends over an unsealed vote, a second vote that opens under the "Step aside" dialog, and one draft edited on two devices.
- **Not tried:** other browsers, a relay with TLS or a login, and restoring a backup.
