# Notes

## Open questions
The first two let someone work out a reviewer's ratings, so please settle them before a release.
- **Can organizers be trusted not to make up colleagues?** One can invite two addresses of their own, make one their manager, and have it approve both beside one real reviewer. If the two give 3s, averages of 2.3, 2.7 and 3.7 show that the real one gave 1, 2 and 5. Nobody else has to agree to any step. An organizer can also make themselves anyone's manager, and then decide on that person's reviewers. For now we trust them. The alternative is for a second organizer to confirm each invitation and change of manager.
- **Should the employee's own copy be safe to show to a reviewer?** It isn't. A manager who gave 3, and is handed the printout with 1.7 from three raters, knows that the others both gave 1. We could print the copy that's described next, which hides much more, or keep managers from reviewing their own team.
- **What may a manager see of a skill that they rated themselves?** They can take their own rating out of the average: one who gave 3, and reads 1.7 from three raters, knows that the others both gave 1. A blind spot's mark can show the same. We put privacy first, so their copy of a shared report withholds both wherever that could happen. With three raters it only shows averages from 2.7 to 3.3, with four from 2.3 to 3.8, and with five from 2.0 to 4.0. Keeping managers from reviewing their own team would let them see it all.
- **Is it private whether a reviewer has filled in a form?** We only keep what's in it private. Managers and organizers can often tell from the counts, and so can an employee whose reviewer leaves, since that name stays approved only if its form was filled in. Hiding that would stop them from seeing that they need someone else.
- **Should reviewers write comments?** The brief says that colleagues "comment on" someone's work, but only describes ratings. A sentence can give its author away, so forms have ratings alone.
- **May a manager read a report?** The brief gives it to the employee. So it's theirs alone, and they can choose to show it to their manager.
- **Does an average of 1.0 or 5.0 show an individual's rating?** We think so, since every reviewer must have given just that. A report says "Below 1.5" or "Above 4.5" at the ends of the scale.
- **Should a review close by itself on its due date?** Closing can't be undone, so an organizer does it, and late forms count until then.

## Rules that always hold
Who may see and do what:
- **A visitor** sees nothing but the sign-in. People join by invitation.
- **An employee** sees their colleagues' names and job titles, and who has no room for another form. They nominate their own reviewers, fill in their own forms, and read their own reports.
- **A manager** is anyone whom someone reports to. They approve or decline their team's nominations, see how many forms each nominee has, set their team's limits, and see how many forms their team has finished.
- **An organizer** invites people, says who reports to whom, runs the review, sets anyone's limit, and sees how many forms everyone has finished. They approve for people who have no manager.
- **An admin** is an organizer who also gives out roles.

Forms:
- Nobody gets more forms than their limit, even when approvals happen together. Nor can a limit be lowered below the forms that someone has.
- Only you can nominate your reviewers, and you can't nominate yourself.
- Only your manager approves your reviewers, or an organizer if you have none. Nobody approves their own.
- You can only rate yourself and the colleagues you were approved for, and only while rating is open.
- Nobody else can read or change your ratings, whatever their role.
- A form that has been filled in can't be taken away.
- A saved form has one answer for each of its review's skills.

Reports:
- A report never shows an individual reviewer's ratings. A skill that fewer than three reviewers rated has no average at all.
- Nor can a manager who rated someone work out another reviewer's rating from their own and the shared report.
- A blind spot appears exactly when at least three reviewers rated the skill, and your own rating is more than the stated threshold above their average. A manager's copy has the same marks, except on a skill that's withheld from them.
- A skipped skill counts for nothing, and your own rating is never part of your colleagues' average.
- There's no report until the review has closed.
- Only you can read your report, or show it to your manager. They can read it only while they're still your manager.

Reviews:
- There's at most one review for each year, and one is open at a time.
- The skills and the threshold can't change once rating has opened.
- A review only moves forward, and a closed one's plan, nominations and ratings never change. Otherwise two versions of a report could be compared to find one person's ratings.

## Other rules
- A new review is for this year or last, and has to follow the latest one.
- A due date can't be set to a day that has ended in every time zone.
- A person has up to ten reviewers, not counting declined ones. They can withdraw a name until it's decided.
- Names can still be nominated and approved while rating is open.
- An employee's screens don't say which of their reviewers have filled in a form, apart from one who has left. A manager or an organizer may be able to tell from the counts, but never what was in it.
- A limit is for one review, and counts forms about colleagues. A person's own form doesn't count.
- A form needs an answer for every skill, from 1 to 5 or "Not observed". It can be changed until the review closes. Unsaved answers aren't kept on the device, so the page asks before they're left.
- A manager can undo a decision until that form is filled in, so they can tell that it has been.
- A threshold is 0.5, 1, 1.5 or 2 points. A gap is measured before rounding, and one that equals the threshold isn't marked.
- Your list of reports has the latest review once it closes, and the earlier ones that you took part in. Your chart recalls your previous report's average for each skill of the same name.
- A hidden strength is a blind spot the other way round, with the same threshold and the same three raters.
- A report is shared with one named manager, so a new manager doesn't inherit it. The share ends for good when they stop being your manager, or their account is disabled.
- A skill is withheld from a manager who rated it if any rating, taken out of its total, would leave only 1s or only 5s. It doesn't go by the rating that they really gave, or the employee could work that out from what's withheld.
- When someone's account is disabled, the open review's nominations by them and of them are declined, unless the form is filled in. Enabling the account doesn't bring those back, but a manager can.
- Everyone who has something waiting is mailed when a review starts, when rating opens, when it closes, and when an organizer sends reminders. If mail is held up, they get one for each review, with its latest news.
