# Notes

## Rules that always hold
Who may see and do what:
- **A visitor** sees nothing but the sign-in. People join only by invitation.
- **An employee** sees their colleagues' names and job titles, and who has no room for another form. They nominate their own reviewers, fill in their own forms, and read their own reports.
- **A manager** is anyone whom someone reports to. They decide on their team's nominations, see how many forms each nominee has, set their team's limits, and see how many forms their team has finished.
- **An organizer** invites people, says who reports to whom, imports and downloads the staff list, runs the review, sets anyone's limit, and sees how many forms everyone has finished.
- **An admin** is an organizer who also gives out roles.

Forms:
- Nobody gets more forms than their limit, even when approvals happen together. Nor can a limit be lowered below the forms that someone has.
- Only you can nominate your reviewers, and never yourself. Only your manager approves them, or an organizer if you have none. Nobody approves their own.
- While someone is your manager, their name can't be nominated, approved or put back to waiting for you, even when an approval and a change of manager happen together.
- You can only rate yourself and the colleagues you were approved for, and only while rating is open. A saved form has one answer for each of its review's skills.
- Nobody else can read or change your ratings, whatever their role. That you've filled in a form isn't private.
- A form that has been filled in is never taken away. It still counts if its reviewer leaves or becomes your manager, so neither changes a figure on your own report.
- A locked field, on any screen, shows what's saved.

Reports:
- There's no report until the review has closed. Only you can read yours, or share it with your manager, who can read it only while they're still your manager.
- A report never shows an individual reviewer's ratings. A skill that fewer than three reviewers rated has no average at all, and one at either end of the scale is only "Below 1.5" or "Above 4.5".
- Nor can a manager who rated you work out another reviewer's rating from their own and their copy of your report. Apart from what's left out for that reason, their copy has the same figures and marks as yours. Nothing is left out of yours.
- A blind spot appears exactly when at least three reviewers rated the skill, and your own rating is more than the stated threshold above their average.
- On your own copy, a skill with an average has "Mixed views" exactly when its colleagues' highest and lowest ratings are 3 or more points apart. No copy has it on any other skill.
- A skipped skill counts for nothing, and your own rating is never pooled with your colleagues'.
- No screen counts a report's blind spots unless its reader can see a *compared* skill, which is one that's a blind spot, a hidden strength or in line.

Reviews:
- There's at most one review for each year, and one is open at a time.
- The skills and the threshold can't change once rating has opened.
- A review only moves forward, and a closed one's plan, nominations and ratings never change. Otherwise two versions of a report could be compared to find one person's ratings.
- The warning before a close counts everyone who lacks their own form or three colleagues' forms, and nobody whose own report would have a compared skill. Disabled accounts are left out, but the forms that they filled in count.
- Neither that warning nor a progress table depends on the answers in any form. One that's all "Not observed" is filled in.

Importing the staff list:
- A preview changes nothing. An import changes accounts and details just as its preview showed, wholly or not at all, even with a crash or another change at the same moment. A list with any problem can't be applied.
- It does nothing that this organizer couldn't have done by hand, and has the same effect on nominations, forms and shares. So it never changes a role, and never disables or enables an account that they couldn't, such as their own.
- Nobody is disabled unless "This is the whole company" is ticked and they aren't listed.
- A list never changes a disabled account's name, capitals aside, even as it enables it. Such a row is a problem, even if this organizer couldn't enable the account.
- Anyone whom a list invites can get their invitation and sign in. So it refuses a new address that Sign in won't take, or that can't be mailed.
- Only a new address is mailed. Importing the same list again changes nothing, and mails nobody.
- A preview gives the number of names that would be declined, even if that tells of one nomination. It doesn't say whose they are, and says nothing of shares.
- No cell of the download runs as a formula. Brought straight back, it changes nothing.

## Other rules
Planning and closing:
- A new review is for this year or last, and has to follow the latest one. Its plan begins as the last one's, with due dates 14 and 35 days from today.
- A threshold is 0.5, 1, 1.5 or 2 points. A gap is measured before rounding, and one that equals the threshold isn't marked.
- A due date can't be set to a day that has ended in every time zone. A review doesn't close by itself on its due date, and late forms count until an organizer closes it.
- A plan that's being edited as rating opens gets its saved skills and threshold back, and says so if they had been changed. What was typed for its dates and limit stays, and can be saved.
- While rating is open, the progress tables on Manage and Team mark, in words, each person who hasn't filled in their own form, and can be narrowed to just them.
- The warning before a close gives the number of unfilled forms, "at least" how many people would get no comparison, and how many each reason applies to. Someone with both is one person, and a number of people is left out if it's none. It always says that skipped skills can leave people without a comparison, and never stops the close. Its figures are those of the moment that it opened.
- Everyone who has something waiting is mailed when a review starts, when rating opens, when it closes, and when an organizer sends reminders. If mail is held up, they get one for each review, with its latest news.

Reviewers:
- A person has up to ten reviewers, not counting declined ones. Names can be nominated and approved until the review closes.
- You can withdraw a name until it's decided. Your manager can undo a decision until that form is filled in, so they can tell that it has been.
- Your list of reviewers doesn't mark who has filled in a form, though a name that stays approved can show it. Managers and organizers can often tell from the counts.
- On Team, someone with fewer than three approved reviewers is shown with how many more they need.
- A limit is for one review, and doesn't count a person's own form. Saving someone's limit unchanged leaves them following the usual one.
- Only your direct manager is kept from reviewing you. If one of your reviewers becomes your manager during an open review, their name is declined in that same change. If they've filled in their form, it stays and can be changed. A later change of manager doesn't bring a declined name back, but your approver then can.
- A manager's name that an earlier release saved can be declined until its form is filled in. If it's approved they can fill that in, and if it's waiting you can withdraw it.
- When someone's account is disabled, or their invitation is withdrawn, the open review's nominations by them and of them are declined, unless the form is filled in. Enabling the account doesn't bring those back, but a manager can.

Forms:
- A form needs an answer for every skill, from 1 to 5 or "Not observed", and has no written comments. It can be changed until the review closes.
- Unsaved answers aren't kept on the device, so the page asks before they're left. If the review closes first, the form says that they weren't saved, and leaving it asks nothing.

Reports:
- Your list of reports has the latest review once it closes, and the earlier ones that you took part in. Your chart recalls your previous report's average for each skill with exactly the same name.
- A hidden strength is a blind spot the other way round, with the same threshold and the same three raters.
- "Mixed views" is written with a skill's average, on the chart, in the table and in print, but not with a recalled average. A copy explains it only if that copy has it.
- If a reader's copy has no compared skill, the report and its row in a list say that there's nothing to compare, in place of their counts. The report gives each reason that applies: no self-rating, too few raters or withheld. A row always counts withheld skills.
- A report is shared with one named manager, so a new manager doesn't inherit it. The share ends for good when they stop being your manager, or their account is disabled.
- A manager's copy leaves something out of a skill that they rated at two kinds of total. If it could be one rating with the rest all 1s or all 5s, the skill is withheld. If it could be one rating with the rest all the same, 2 points from it, they get the average and the mark, and are told that their copy doesn't say whether colleagues were divided. Both go by the total alone, or the employee could work the manager's rating out.
- If your manager was one of your approved reviewers that year, your report says so beside the button that shares it, before and after you share. It says that their copy may leave skills out, and to read theirs together. The words are the same whatever they rated, and whether they did, and they aren't printed.
- Your own report says, on the screen and in print, not to show it to your reviewers.

Invitations:
- An invitation ends after a week, or when its account is disabled. Enabling the account mails nobody, and "Forgot your password?" sends nothing for an invitation that has ended. The way back in is "Invite again", which People offers for anyone who is marked Invited, and whose account this organizer may change. It mails a link that's good for a week, ends the old one, and changes nothing else about them. It's refused if they've since accepted, been disabled or been withdrawn.
- If mail isn't set up, every invitation is refused, and so is a list that invites someone.

The staff list:
- An import is refused, with a fresh preview, if it would by then invite, enable or disable other people, or if any detail that it changes has another old or new value. A different number of names to decline, or of kept accounts, doesn't stop it.
- The limit of 2,000 people applies even to a list that was downloaded. A larger company imports theirs in parts, with "This is the whole company" unticked.
- A preview shows someone twice if their details change and they're also enabled or kept. "Unchanged" counts the listed people who aren't shown.
- A listed person whose account is kept disabled still gets their row's job title, manager and capitals.
- When a row is set against a leaver's name, accents count, but not how they were typed, and nor do spaces round the name. "WEISS" is "Weiß" in capitals, and "Weiss" is another name.
- To an import, a manager who is disabled and stays so counts as none. So an empty Manager cell leaves them in place, and they get their team back if they're enabled later.

High contrast:
- With forced colors, light or dark, a form's chosen answers are filled in, even once it's locked. A chart has a solid dot for colleagues, a hollow ring for the self-rating and the line between them. The bars for the current stage, a reviewer's load and your filled-in forms show too.
