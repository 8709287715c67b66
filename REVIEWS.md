# Reviews

## 2027-01-08, at a8470b2
I found four bugs. None gives a rating away, breaks a limit, or changes a figure on a report.

### What I tried
All of it ran on the built server and in Chromium, apart from the waits of minutes or days, which were scenes.
- **Reports:** a whole review of 1,999 people and 12 skills, with random answers and a kill before the close. All 23,988 lines matched a separate model, and only the manager could read a shared one. I looked at the ends of the scale, on a desktop, on a phone and in print.
- **Callers:** strangers, other teams, a repeated save, and another user's repeat key. Twenty approvals raced for two places, 14 nominations for ten, and an approval against a change of manager.
- **The page:** double clicks, one form in two tabs, and a restart, an ended session or a close while filling one in.
- **Staff lists and mail:** odd addresses, quotes and formulas, and the download brought back. A relay refused or deferred some addresses, and was down through a restart. I also cut the data file short.

### Bugs, worst first
**1. An import makes accounts that can't sign in.**
- *Input:* import a list whose Email is `o’neil@example.com`, with the curly apostrophe that a word processor puts in, or `jörg@example.com`.
- *Right answer:* a problem on that row, or else an account that works. "Invite someone" refuses both addresses, and NOTES.md says that an import "does nothing that this organizer couldn't have done by hand". README.md only warns about the domain.
- *What it did:* the preview had no problem, and each was invited. The link set a password, but Sign in and "Forgot your password?" then refused the address: "A part followed by '@' should not contain the symbol 'ö'." People showed them as ordinary employees. Through a relay with no SMTPUTF8, the invitation never went, and only the log said so.

**2. Someone who is enabled again before accepting their invitation can't reset their password.**
- *Input:* import Eve, and disable her before she uses her link. Import a list that has her, which enables her. She asks for a link under "Forgot your password?".
- *Right answer:* she gets one. NOTES.md says of just this case, "They can reset their password, or be invited again by hand."
- *What it did:* the page said that a link was on its way if the address had an account, and none was sent. That was so straight away, and after 15 minutes, two days and eight days. Her first link no longer worked either. The log has "no code was mailed". Inviting her again by hand does work.

**3. A form that's open at the close shows answers that didn't count.**
- *Input:* Bo has saved 1 and 4 for Ann. He opens that form and picks 5 and 5. Before he saves, the organizer closes the review.
- *Right answer:* the closed form shows 1 and 4, which her report pools, or says that 5 and 5 weren't saved. A locked form reads as the record of what he gave.
- *What it did:* it locked with 5 and 5 selected, under "This review has closed, so the form can't be changed." The only sign was on leaving, when it asked "Leave without saving your ratings?", with no way to save.

**4. "Reports to" shows an internal id.**
- *Input:* invite W, make W the manager of Di, and withdraw W's invitation. Open "Edit details" for Di.
- *Right answer:* "No manager", as her row on People says.
- *What it did:* the field held `m06648ee5427b68cef0ac764e0fb4eb14`.

### For the owner to decide
README.md or NOTES.md names each of these gaps. I tried them, and each could hurt someone.
- **"Mixed views" can show every rating that was given.** Bo, Cy and Mia gave 1, 1 and 4. Ann read 2.0 with the note, which nothing else gives. She knows their names, so if she can guess who gave the 4, she has all three. The same report says "No reviewer's ratings are shown", and the form told them only that she "gets an average".
- **A reviewer who sees the employee's own copy can work out the rest.** Mia gave 4, and Ann's copy had 2.7 with no note, so the others each gave 2. The only protection is the warning on the report.
- **A manager who rated gets much less.** With five reviewers and random answers, such managers' copies withheld 18% of the skills that they'd rated, and didn't say whether views were mixed on another 30%. In one report it counted "Blind spots 0", under its warning, where the employee's had 2.
- **An organizer who controls two of their three reviewers can read the third.** With those two giving 3, averages of 2.3 and 3.7 gave away Cy's 1 and 5.
- **A domain outside ASCII is accepted with no warning.** Imported as `a@bücher.de`, the person sets a password and is then told "Those details don't match an account." Invited by hand, the address is saved in its `xn--` form, so a whole-company list that spells it `bücher.de` would disable them and invite a second account.

These aren't written down, though an owner might want them as they are.
- **An invitation expires after a week, and importing the list again doesn't renew it.** Nor does "Forgot your password?". Each of those people has to be invited again by hand, with their name and address typed in.
- **Team is slow for an organizer who approves for everyone,** as after a list with no Manager column. With 1,999 people and five names each, it took 18 s to open, and 5 s for each "Approve 5 with room". The server answered in 0.14 s.
- **A leaver's shared report stays open to their manager,** and they can no longer sign in to stop sharing it.
- **If a manager undoes an approval and approves it again,** the reviewer's open form loses its unsaved answers, without asking.
