# Reviews

## 2027-01-08, at a8470b2
I found four bugs. None gives a rating away, breaks a limit, or changes a figure on a report.

### What I tried
All of it ran on the built server and in Chromium, apart from the waits of minutes or days, which were scenes.
- **Reports:** a whole review of 1,999 people and 12 skills, with random answers and a kill before the close. All 23,988 lines matched a separate model, and only the manager could read a shared one. I looked at the ends of the scale, on a desktop, on a phone and in print.
- **Callers:** strangers, other teams, a repeated save, and another user's repeat key. Twenty approvals raced for two places, 14 nominations for ten, and an approval against a change of manager.
- **The page:** double clicks, one form in two tabs, and a restart, an ended session or a close while filling one in.
- **Staff lists and mail:** odd addresses, quotes and formulas, and the download brought back. A relay refused or deferred some addresses, and was down through a restart. I also cut the data file short.

### Bugs, worst first
**1. An import makes accounts that can't sign in.**
- *Input:* import a list whose Email is `o’neil@example.com`, with the curly apostrophe that a word processor puts in, or `jörg@example.com`.
- *Right answer:* a problem on that row, or else an account that works. "Invite someone" refuses both addresses, and NOTES.md says that an import "does nothing that this organizer couldn't have done by hand". README.md only warns about the domain.
- *What it did:* the preview had no problem, and each was invited. The link set a password, but Sign in and "Forgot your password?" then refused the address: "A part followed by '@' should not contain the symbol 'ö'." People showed them as ordinary employees. Through a relay with no SMTPUTF8, the invitation never went, and only the log said so.

**2. Someone who is enabled again before accepting their invitation can't reset their password.**
- *Input:* import Eve, and disable her before she uses her link. Import a list that has her, which enables her. She asks for a link under "Forgot your password?".
- *Right answer:* she gets one. NOTES.md says of just this case, "They can reset their password, or be invited again by hand."
- *What it did:* the page said that a link was on its way if the address had an account, and none was sent. That was so straight away, and after 15 minutes, two days and eight days. Her first link no longer worked either. The log has "no code was mailed". Inviting her again by hand does work.

**3. A form that's open at the close shows answers that didn't count.**
- *Input:* Bo has saved 1 and 4 for Ann. He opens that form and picks 5 and 5. Before he saves, the organizer closes the review.
- *Right answer:* the closed form shows 1 and 4, which her report pools, or says that 5 and 5 weren't saved. A locked form reads as the record of what he gave.
- *What it did:* it locked with 5 and 5 selected, under "This review has closed, so the form can't be changed." The only sign was on leaving, when it asked "Leave without saving your ratings?", with no way to save.

**4. "Reports to" shows an internal id.**
- *Input:* invite W, make W the manager of Di, and withdraw W's invitation. Open "Edit details" for Di.
- *Right answer:* "No manager", as her row on People says.
- *What it did:* the field held `m06648ee5427b68cef0ac764e0fb4eb14`.

### For the owner to decide
README.md or NOTES.md names each of these gaps. I tried them, and each could hurt someone.
- **"Mixed views" can show every rating that was given.** Bo, Cy and Mia gave 1, 1 and 4. Ann read 2.0 with the note, which nothing else gives. She knows their names, so if she can guess who gave the 4, she has all three. The same report says "No reviewer's ratings are shown", and the form told them only that she "gets an average".
- **A reviewer who sees the employee's own copy can work out the rest.** Mia gave 4, and Ann's copy had 2.7 with no note, so the others each gave 2. The only protection is the warning on the report.
- **A manager who rated gets much less.** With five reviewers and random answers, such managers' copies withheld 18% of the skills that they'd rated, and didn't say whether views were mixed on another 30%. In one report it counted "Blind spots 0", under its warning, where the employee's had 2.
- **An organizer who controls two of their three reviewers can read the third.** With those two giving 3, averages of 2.3 and 3.7 gave away Cy's 1 and 5.
- **A domain outside ASCII is accepted with no warning.** Imported as `a@bücher.de`, the person sets a password and is then told "Those details don't match an account." Invited by hand, the address is saved in its `xn--` form, so a whole-company list that spells it `bücher.de` would disable them and invite a second account.

These aren't written down, though an owner might want them as they are.
- **An invitation expires after a week, and importing the list again doesn't renew it.** Nor does "Forgot your password?". Each of those people has to be invited again by hand, with their name and address typed in.
- **Team is slow for an organizer who approves for everyone,** as after a list with no Manager column. With 1,999 people and five names each, it took 18 s to open, and 5 s for each "Approve 5 with room". The server answered in 0.14 s.
- **A leaver's shared report stays open to their manager,** and they can no longer sign in to stop sharing it.
- **If a manager undoes an approval and approves it again,** the reviewer's open form loses its unsaved answers, without asking.

## 2027-01-08, second review, at 0fba03b
I looked where the review above didn't, and found three bugs, all on the page. None changes a saved rating, a limit or a figure. The first point for the owner, on a reused address, matters more than any of them. The code hasn't changed, so the four bugs above are still open.

### What I tried
All of it ran on the built server and in Chromium.
- **An upgrade:** data saved by the build of 6c3cabe, with a share, a manager who had rated, and a form open through the restart. The figures were the same, the manager's copy was reduced, and the form saved.
- **Accounts:** a reused or changed address, inviting someone twice, withdrawing an accepted invitation, and a demotion with People open. A reset link ended at a change of password or a disabling. I restarted with ADMIN_EMAIL set to a disabled, an invited, an ordinary and a new address.
- **The plan:** two organizers adding and removing skills at once, odd dates and limits, a reload, and the two farthest time zones.
- **The page:** a save while offline, Back after signing out, a second person on the same browser, and high contrast. I printed twelve skills as a table, and as a chart from dark mode.
- **Load:** 2,000 people, with 500 simulated home screens following two nominations a second. That kept two cores busy, and no save took over 12 ms. Manage and People each opened in 0.2 s.
- **Staff lists:** tabs, a `sep=` line, an unclosed quote, a repeated header and invisible characters in an address were all refused. Names such as `'t Hart` were kept.

### Bugs, worst first
**1. In high contrast, a form doesn't show which rating is chosen.**
- *Input:* turn on forced colors, as Windows' contrast themes do. I used Chromium's emulation of `forced-colors: active`. Bo opens the form on which he gave Ann 1, 2 and 3.
- *Right answer:* his choices are marked. Otherwise he can't check a rating before he saves it, or afterwards.
- *What it did:* each skill's answers looked just as on a blank form. On a report's chart, the colleagues' dots, their key and the lines for the gaps vanished too, though the figures stayed.

**2. A plan that's being edited as rating opens shows a skill that isn't in the review, and can't be saved.**
- *Input:* an organizer opens "Edit the plan", and renames Listening to Late. Before they save, another opens rating. The first then changes "Forms due", and saves.
- *Right answer:* the locked skills are the review's own, and the date is saved, since dates can still change.
- *What it did:* the field locked with Late in it. Save was refused with "Rating has opened, so the skills and the threshold can't change", and the locked field couldn't be put back. A reload cleared it. This is like bug 3 above, on another form.

**3. A long word in a skill runs over a form's answers, or pushes them off a phone.**
- *Input:* give a skill the description `See https://intranet.example.com/people/competency_framework/2026/planning_and_organising for examples.` Name another `Verantwortungsbewusstsein`, and make it a hidden strength.
- *Right answer:* they wrap, as they do on the chart. Both are well within their limits, and neither can be changed once rating opens.
- *What it did:* at 1,200 px, the address ran through the answer "1 Rarely". At 360 px, the form was 626 px wide, and that skill showed only 1, 2 and 3 until it was scrolled sideways. The long name ran off the screen in the report's summary.

### For the owner to decide
These follow from rules in README.md or NOTES.md. I tried them, and each could hurt someone.
- **A new employee who is given a leaver's address gets the leaver's account.** Bo, an organizer, rated Ann and left. A list then had `Bo Newman,bo@example.com`. The preview showed a change of name and "Back on the list", with no warning and no role. After a password reset, the newcomer had Bo's report, Bo's role, and the 1, 2 and 5 that Bo gave Ann, at that form's URL. Until that reset, the leaver's own password worked again. "Invite someone" refuses the address, and nothing frees it, so there's no safe way to add this person under it.
- **A changed address lets one colleague count as two.** Eve rated Cy, got a new address, and was nominated and approved again. With only Di besides her, Cy's report had a blind spot from three raters, who were two people.
- **A manager's copy has no warning against showing it to reviewers.** Mia hadn't rated Ann, so her copy had all of Ann's figures, and a Print button. Only Ann's had the warning, though her reviewers were Mia's own team.
- **A leaver can stop the usual limit from being lowered.** Bo filled in three forms and was disabled. A usual limit of 2 was refused: "Bo already has 3 forms". He's in no table, and the server refuses him a limit of his own: "Bo has left."
- **A manager who never accepts their invitation holds up their team.** The admin was refused when approving one of its names, and would have to change each person's manager.
- **A review that's started for the wrong year can't be undone.** In January 2027 the form starts on 2027. Once that review had closed, no other could be started, for 2026 or for 2027.

These aren't written down, though an owner might want them as they are.
- **Saving someone's limit as the usual number doesn't hold it there.** Mia saved 5 for Cy while the usual limit was 5. When that went up to 9, so did Cy's.
- **Namesakes can't be told apart when nominating.** Two engineers called Wei Wang, in different teams, were two identical rows.
- **Inviting someone again resets their role,** without saying so. An invited admin became an employee, since the dialog starts on Employee.
- **Your own printed report doesn't have your name on it,** so two from a shared printer can be mixed up.
- **A plan that hasn't been started is lost, without asking,** on a visit to People and back.
