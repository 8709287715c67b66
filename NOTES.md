# Notes

## Open questions
- **Is it all right that a list also refuses a few addresses that Sign in takes?** An invitation can't be mailed to one such as `a%b@example.com` or `a!b@example.com`, so that person could never sign in. The ticket says that anyone whom a list invites can, so a new address like that is a problem too. "Invite someone" still accepts one, and its mail never goes.

## Rules that always hold
Who may see and do what:
- **A visitor** sees nothing but the sign-in. People join by invitation.
- **An employee** sees their colleagues' names and job titles, and who has no room for another form. They nominate their own reviewers, fill in their own forms, and read their own reports.
- **A manager** is anyone whom someone reports to. They approve or decline their team's nominations, see how many forms each nominee has, set their team's limits, and see how many forms their team has finished.
- **An organizer** invites people, says who reports to whom, imports and downloads the staff list, runs the review, sets anyone's limit, and sees how many forms everyone has finished. They approve for people who have no manager. They're trusted with invitations and managers, so nobody else confirms those.
- **An admin** is an organizer who also gives out roles.

Forms:
- Nobody gets more forms than their limit, even when approvals happen together. Nor can a limit be lowered below the forms that someone has.
- Only you can nominate your reviewers, and you can't nominate yourself or your manager.
- Nobody is given a form about someone whom they manage at the time, even when an approval and a change of manager happen together. While someone is your manager, their name can't be approved for you, or put back to waiting.
- A change of manager never takes away a form that's filled in, or changes a figure on your own report.
- Only your manager approves your reviewers, or an organizer if you have none. Nobody approves their own.
- You can only rate yourself and the colleagues you were approved for, and only while rating is open.
- Nobody else can read or change your ratings, whatever their role. That you've filled in a form isn't private.
- A form that has been filled in can't be taken away.
- A saved form has one answer for each of its review's skills.
- A locked field, on any screen, shows what's saved.

Reports:
- A report never shows an individual reviewer's ratings. A skill that fewer than three reviewers rated has no average at all, and one at either end of the scale is only "Below 1.5" or "Above 4.5".
- Nor can a manager who rated someone work out another reviewer's rating from their own and the shared report, including from whether it says "Mixed views".
- A blind spot appears exactly when at least three reviewers rated the skill, and your own rating is more than the stated threshold above their average. A manager's copy has the same marks, except on a skill that's withheld from them.
- "Mixed views" is never on a skill whose colleagues' ratings are all within 2 points of each other. On your own report, it's on every other skill that has an average. Skips, your own rating and the threshold play no part in it, and it changes no average or mark.
- Nothing is withheld from your own copy, on the screen or in print, whoever rated you.
- No screen counts a report's blind spots unless its reader can see a skill that was compared, which is one that's a blind spot, a hidden strength or in line.
- A skipped skill counts for nothing, and your own rating is never part of your colleagues' average.
- There's no report until the review has closed.
- Only you can read your report, or show it to your manager. They can read it only while they're still your manager.

Reviews:
- There's at most one review for each year, and one is open at a time.
- The skills and the threshold can't change once rating has opened.
- A review only moves forward, and a closed one's plan, nominations and ratings never change. Otherwise two versions of a report could be compared to find one person's ratings.
- The warning before a close counts everyone who lacks their own form or three colleagues' forms, and nobody whose own report would have a compared skill. Disabled accounts are left out, but the forms that they filled in count.
- Neither that warning nor a progress table depends on the answers in any form. One that's all "Not observed" is filled in.

Importing the staff list:
- A preview changes nothing. An import changes accounts and details just as its preview showed, wholly or not at all, even with a crash or another change at the same moment.
- It does nothing that this organizer couldn't have done by hand. So it never changes a role, and never disables or enables an account that they couldn't, such as their own.
- A new manager or a leaver has the same effect on nominations, forms and shares as when it's done by hand.
- Nobody is disabled unless "This is the whole company" is ticked and they aren't listed.
- A list with any problem can't be applied.
- A list never changes a disabled account's name, capitals aside, even as it enables it. Such a row is a problem, even if this organizer couldn't enable the account.
- Anyone whom a list invites can sign in with that address. An address that already has an account is matched, whatever characters it has.
- Only a new address is mailed. Importing the same list again changes nothing, and mails nobody.
- A preview always gives the number of names that would be declined, even if that tells of one nomination, since organizers are trusted. It doesn't say whose they are, and says nothing of shares.
- No cell of the download runs as a formula. Brought straight back, it changes nothing.

## Other rules
- A new review is for this year or last, and has to follow the latest one.
- A due date can't be set to a day that has ended in every time zone.
- A review doesn't close by itself on its due date. An organizer closes it, and late forms count until then.
- The warning before a close gives the number of unfilled forms, "at least" how many people would get no comparison, and how many each reason applies to. Someone with both is one person. A number of people is left out if it's none. The warning always says that skipped skills can leave people without a comparison, and never stops the close. Its figures are those of the moment that it opened.
- A person has up to ten reviewers, not counting declined ones. They can withdraw a name until it's decided.
- Only your direct manager is kept from reviewing you. A manager can nominate their team, and an organizer who stands in as your approver can review you.
- If someone becomes your manager during an open review, your waiting or approved nomination of them is declined in that same change, which frees their place. Another change of manager doesn't bring it back, but your approver then can. A form that they've already filled in stays, counts and can be changed.
- A manager's name that an earlier release approved stays approved, and they can fill in its form, or decline it until they have. One that it left waiting can only be declined or withdrawn.
- Names can still be nominated and approved while rating is open.
- Your list of reviewers doesn't mark who has filled in a form, though a name that stays approved can show it. Managers and organizers can often tell from the counts.
- While rating is open, the progress tables on Manage and Team mark, in words, each person who hasn't filled in their own form, and can be narrowed to just them. Before that, they mark nobody.
- On Team, someone with fewer than three approved reviewers is shown with how many more they need.
- A limit is for one review, and counts forms about colleagues. A person's own form doesn't count.
- A form needs an answer for every skill, from 1 to 5 or "Not observed", and has no written comments. It can be changed until the review closes. Unsaved answers aren't kept on the device, so the page asks before they're left.
- A form that's open at the close locks on what's saved. If it had unsaved changes, it says that they weren't saved, and leaving it asks nothing.
- A plan that's being edited as rating opens gets its saved skills and threshold back, and says so if they had been changed. What was typed for its dates and limit stays, and can be saved.
- A manager can undo a decision until that form is filled in, so they can tell that it has been.
- A threshold is 0.5, 1, 1.5 or 2 points. A gap is measured before rounding, and one that equals the threshold isn't marked.
- Your list of reports has the latest review once it closes, and the earlier ones that you took part in. Your chart recalls your previous report's average for each skill with exactly the same name.
- A hidden strength is a blind spot the other way round, with the same threshold and the same three raters.
- "Mixed views" is written with a skill's average, on the chart, in the table and in print, for any closed review. So a skill with too few raters, or one that's withheld, never has it, and nor does a recalled average. It isn't counted anywhere. A copy explains it below the chart or table only if that copy has it.
- If a reader's copy has no compared skill, the report and its row in a list say that there's nothing to compare, in place of their counts. The report gives each reason that applies: no self-rating, too few raters or withheld. It still has its chart and table, and the row still counts withheld skills.
- A report is shared with one named manager, so a new manager doesn't inherit it. The share ends for good when they stop being your manager, or their account is disabled.
- A skill is withheld from a manager who rated it if any rating, taken out of its total, would leave only 1s or only 5s. It doesn't go by the rating that they really gave, or the employee could work that out from what's withheld.
- "Mixed views" is shown even where it settles which ratings were given, as 2.0 from three colleagues does, since it never shows by whom.
- A manager sees "Mixed views" as the employee does, except on a skill that they rated whose total could be one rating with all the rest the same, 2 points from it. There they get the average and the mark, and are told that their copy doesn't say whether colleagues were divided. That goes by the total alone, and not by their real rating or by whether views were mixed.
- If your manager was one of your approved reviewers that year, your report says so beside the button that shares it, before and after you share. It says that their copy may leave skills out, and to read theirs together. The words are the same whatever they rated, and whether they did. Like the button, they aren't printed.
- Your own report says, on the screen and in print, not to show it to your reviewers.
- With forced colors, light or dark, a form's chosen answers are filled in, even once it's locked. A chart has a solid dot for colleagues, a hollow ring for the self-rating and the line between them. The bars for the current stage, a reviewer's load and your filled-in forms show too.
- When someone's account is disabled, the open review's nominations by them and of them are declined, unless the form is filled in. Enabling the account doesn't bring those back, but a manager can.
- Everyone who has something waiting is mailed when a review starts, when rating opens, when it closes, and when an organizer sends reminders. If mail is held up, they get one for each review, with its latest news.
- An import is refused, with a fresh preview, if it would by then invite, enable or disable other people, or if any detail that it changes has another old or new value. A different number of names to decline, or of kept accounts, doesn't stop it.
- A list has at most 2,000 people, even one that was downloaded. A larger company imports theirs in parts, with "This is the whole company" unticked.
- A preview shows someone twice if their details change and they're also enabled or kept. "Unchanged" counts the listed people who aren't shown.
- A listed person whose account is kept disabled still gets their row's job title, manager and capitals, and can't be anyone's manager.
- When a row is set against a leaver's name, accents count, but not how they were typed, and nor do spaces round the name. "WEISS" is "Weiß" in capitals, and "Weiss" is another name.
- To an import, a manager who is disabled and stays so counts as none. So an empty Manager cell leaves them in place, and they get their team back if they're enabled later.
- An invitation ends after a week, or when its account is disabled. Enabling the account, by hand or by a list, mails nobody, and "Forgot your password?" sends nothing for an invitation that has ended. They need "Invite again".
- People has "Invite again" for anyone who is marked Invited, and whose account this organizer may change. It mails a link that's good for a week, ends the old one, and changes nothing else about them. It's refused if they've since accepted, been disabled or been withdrawn, or if mail isn't set up.
- If mail isn't set up, a list that invites someone is refused, and any other is applied.
