# All Around

A yearly review that pools colleagues' private ratings, and shows each person where their view of their own skills differs from everyone else's.

1. An organizer plans the review: its skills, its due dates, a limit on forms, and the threshold for a blind spot.
2. Employees nominate reviewers, other than their own manager. Their managers approve the names, with each reviewer's load in view.
3. Everyone rates themselves and their assigned colleagues, and skips what they haven't observed.
4. The organizer closes the review. Each person gets a chart of the two views, with blind spots and hidden strengths marked, which they can print or share with their manager. A skill's average says "Mixed views" if the colleagues' highest and lowest ratings are 3 or more points apart.

Before a close, the organizer is warned of how many people would get no comparison, for lack of their own form or of three colleagues' forms. The real number may be higher. What's in a form is private, so the warning only goes by which forms are filled in, and skipped skills can leave others without a comparison.

NOTES.md has the rules.

## Starting it

    ADMIN_EMAIL=you@example.com ADMIN_PASSWORD=choose-a-password stet run --watch

Sign in at http://127.0.0.1:8081. Under People, import your staff list, or invite your colleagues one at a time and give them managers. Then start a review under Manage. Until mail is set up, each invitation's link is printed in the terminal. An invitation lasts a week, or until its account is disabled. If it ends unused, "Forgot your password?" sends nothing, so choose "Invite again" on People. The server also starts with no settings, but nobody can sign in until there's an admin. Admins can demote or disable each other.

Organizers and admins are trusted with invitations and managers, so choose them with care. Nobody confirms what they do, and one who invited made-up colleagues could work out a real reviewer's ratings.

`stet test` runs the tests, which need Node 22.15 or later, and `stet prove` checks the proofs. The tests of printouts and of layout only run with `stet test --browser`.

## The staff list

Organizers and admins can import a list on People at any time. They see a preview first, and nothing changes until they apply it. They can also download everyone who isn't disabled, to edit and bring back.

    Name,Email,Job title,Manager
    "Ng, Eve",eve@example.com,Analyst,fay@example.com
    Fay Müller,fay@example.com,Director,

- **The file** is CSV in UTF-8, with commas or semicolons, which Excel calls "CSV UTF-8". It has 1 to 2,000 people, and at most 10 MB and 18,278 columns.
- **The header** has Name and Email, and may have Job title and Manager, once each and in any order or case. Other columns are ignored. A row can't have anything beyond the header's last column, since that's the sign of a comma that wasn't in quotes.
- **A name** has up to 100 characters, and a job title up to 60. Manager holds the address of someone else, who is on any row or here already, and who will have an enabled account after the import.
- **Spaces round a cell, and empty rows,** are ignored. An empty job title or manager means none. If a column is missing, that detail stays as it is.
- **People are matched by address alone,** in any case. So a changed address is a new person, who has none of the old one's reports.
- **A new address** is a problem unless Sign in takes it just as it's written. So it can't have a character outside ASCII, such as a curly apostrophe, and a domain that has one is written in its `xn--` form. It's also a problem if its invitation couldn't be mailed, as with a `%` or a `!`. "Invite someone" still takes such an address, though its mail never goes. An address that already has an account is matched, whatever characters it has.
- **A newcomer** is invited as an employee. A known person gets the row's details and no mail, and is enabled if they were disabled. Roles never change.
- **A disabled account's address** is a problem on a row whose name differs from that account's by more than capitals. A newcomer needs another address, and someone who has come back under a new name can be enabled by hand first. A list can't tell who is who, so a namesake isn't noticed, and nor is an address that's handed on while its account is enabled. Either one gets that account, with its role, its reports and the ratings that it gave.
- **With "This is the whole company" ticked,** everyone who isn't listed is disabled. An account that you couldn't disable or enable by hand, such as your own, is kept as it is.
- **The download** puts a `'` before a cell that a spreadsheet would run as a formula or turn into a number, and an import takes it off again.

## What's proved, and what's only tested

The proofs are about what the server saves and sends. What the page then shows is only tested. Below, a reviewer's *name* means a nomination of them, and a *leaver* is someone whom the app has marked as having left. That disabling an account marks them so is only tested.

Proved of every change to the data, and checked again at each save (src/state.stet and src/rules.stet):
- No approval, and no change of a limit, leaves a reviewer with more forms than their limit.
- Only you nominate your reviewers, and you get no more than ten. Only your manager approves them, or an organizer if you have none, and never you.
- While someone is your manager, their name is never added, approved or put back to waiting for you.
- Only you fill in your forms, about yourself or someone you were approved for, and only while rating is open. A form that's filled in isn't taken away.
- Only an organizer runs a review. Its skills and threshold are fixed once rating opens, and its plan, nominations and ratings once it closes.
- Only an organizer says who reports to whom. Only they or your manager set your limit.
- Only you can share your report, only with your manager, and only once its review has closed.

Proved of every change, with no check at the save:
- Nothing that anyone else does, such as changing your manager back, shares your report with someone.
- During an open review, nothing leaves your manager waiting to be approved for you, or with a blank form about you. That includes a change of manager. The exception is a name that an earlier release saved that way.

Proved of all the saved data, since it's true of a new server and every change keeps it true (src/state.stet):
- Everyone is within their limit, nobody has over ten reviewers, and at most one review is open.
- Every saved form has one rating for each skill, belongs to its reviewer, and is about themselves or someone they're approved for.

Proved of what's accepted (src/nominations.stet, src/approvals.stet, src/profiles.stet, src/sharing.stet, src/people.stet and src/forms.stet):
- A share that follows the rules goes through. So does a nomination, unless you've already nominated that person in this review, even if they were declined.
- While the review is open, a manager can approve any of their team's waiting names except their own, if the reviewer has room and neither person has left.
- A change of manager leaves every saved form and every review as it was, so it changes no figure on your own report. The only name that it can change is the new manager's, among your reviewers.
- "Invite again" changes nothing in the app's tables, so no name, job title or manager, and the compiler checks that it never calls `set_role`. Who may use it, and what it mails, are only tested.
- A form that's saved holds just the ratings that were sent, and nothing else in the app's tables changes. That a complete form is accepted is only tested.

Proved of an import (src/import_plan.stet, src/imports.stet and src/profiles.stet), besides all that's proved of every change:
- It leaves every saved form and every review as it was. The compiler checks that it never calls `set_role`.
- It only plans to disable someone if "This is the whole company" is ticked and they aren't listed, and to enable someone if they are listed. It plans neither for an account that this organizer may not change.
- It never plans a new name for a disabled account, capitals aside, even one that it enables. This takes it that no two accounts share an address. Telling whether two names differ only in capitals is only tested.
- Given its leavers and new managers, it declines a name in the open review exactly when the name is by or about a leaver, or is that of the person's new manager. A name whose form is filled in stays, and no other name changes.
- A share lasts through it just if its manager does, and none comes back.

The rest of an import is only tested. That includes matching a row's address to an account, and so who counts as listed. It also includes which accounts this organizer may change, who is invited, what details people get, and that what's saved is what was planned and previewed.

Proved of the forms and reports that people are sent (src/access.stet, src/forms.stet, src/reports.stet and src/sharing.stet). The compiler checks that only `own_sheet` and `comparisons` can open a saved form, and that only `forms.save` can make one.
- The form that you open is about the person you asked for, and has its review's skills in order. It comes with the ratings that you saved on it, and nobody else's.
- You can read a report exactly when its review has closed, and it's yours, or its owner shared it with you and you're still their manager.
- The server tells you that your report is shared exactly when it is, and with whom. It says that your manager was a reviewer exactly when they were approved for you that year.
- Each line of your report pools your colleagues' scores for that year and skill, each once, with no skips and no self-rating. It's set against your own score, by the threshold that the report states.
- A manager who rated a skill gets a *rater's copy* of that line. It may withhold the average and the mark, or just whether views were mixed.
- No form is opened for a report that's refused, so a refusal can't give a rating away.

Proved of the figures behind the progress tables and the warning before a close (src/progress.stet). The compiler checks that neither of their queries can open a saved form.
- While a review is open, the organizer gets one row for each person who isn't a leaver, and no others.
- Each row is right about whether its person has filled in their own form for the open review, and how many colleagues have filled in one about them.
- The warning's rule picks someone exactly when they lack their own form or three colleagues' forms. If the review closes with the same forms, their own report has no compared skill. The page's counting by that rule is only tested.

Proved for any scores that a skill may get (src/pooling.stet):
- It's a blind spot exactly when there are three scores or more, and your own is above their average by more than the threshold. A hidden strength is the same the other way round. With fewer scores, there's no average.
- The number of raters is right. So is the average, which is given to the nearest tenth, or as "Below 1.5" or "Above 4.5". With up to ten scores, rounding never makes a figure disagree with its mark.
- A skill that you didn't rate yourself on is never called in line.
- On your own copy, a skill with an average has "Mixed views" exactly when two of its scores are 3 or more points apart. No copy has it when all the scores are within 2 points.
- A rater's copy is the same as yours, except at two kinds of total. It withholds the skill if the total could be one score with the rest all 1s, or all 5s. Otherwise, it doesn't say whether views were mixed if the total could be one score with the rest all the same, 2 points from it.
- From a skill's line alone, nobody can be certain what a particular reviewer gave. Nor can a rater, from their copy and their own score. But it may leave just two possibilities for each reviewer, and show which scores were given. See "What a report can't hide".
- With up to ten scores, a rater's copy says no more about them than yours does.

Where the proofs stop:
- They trust Stet's store, and that sign-in found the right user. They say nothing of a call that panics, or of how long one takes.
- They're about this build's changes. Data from another build or an `upgrade` is only checked for the limit on forms, as the server starts.
- They don't stop a programmer from adding code that copies your ratings elsewhere during a call of yours, or that tests with `==` whether two of one reviewer's forms are the same. Three tests change a reviewer's ratings, and compare what the routes then send to others.

Only checked at each save: that nobody but you or an organizer sets your name.

Only tested:
- What each answer scores, and that each threshold is what its label says.
- That the lists of reports, forms and team members leave nothing out.
- That employees are refused the organizers' queries, and can't see another team's nominations or progress. The access test runs twice: through a whole review, and with one left open. Only the first reaches the routes that open rating and close it.
- That a screen only counts blind spots when its reader can see a skill that was compared, and otherwise says so.
- That the chart, the table and a printout show "Mixed views" where the server found it, and explain it only then.
- That a rater is kept from knowing whether views were mixed at no more totals than they need be. The test tries every choice of three to ten scores.
- The warning's words and numbers, and whom a progress table marks or narrows to. One test draws companies, and sets the warning against everyone's report after the close. Another changes a form to all "Not observed", and finds the same warning and tables.
- Reading a staff list, its problems, its preview and the download. One test draws companies and lists, and sets each import against the same changes made by hand. Another draws odd addresses, and has everyone who is invited sign in through the page. Others have an import race another change, crash, or find its preview out of date. test/largest_list.mjs sends the largest file to the built server.
- That a locked form or plan shows what's saved. The tests draw what was typed, what was saved elsewhere, and whether the page was online.
- High contrast. test/high_contrast.mjs reads the pixels of the main screens in Chromium's emulation of forced colors, light and dark, and is skipped without Chromium. It hasn't been tried on Windows.
- Approvals that race, crashes, lost replies and screens that are out of date.
- Accounts, mail, due dates, which year a review may be for, freeing a leaver's places, the other progress figures, and all of the page.

What a report can't hide:
- An average narrows the ratings down, even though it never settles one. "Below 1.5" from three raters means that each gave 1 or 2.
- "Mixed views" narrows them further, and can settle which ratings were given, though never by whom. With 2.0 from three raters, they were 1, 1 and 4.
- Your own copy is only safe from a reader who knows none of the scores. One score can be enough: with three raters, a 3 and an average of 1.7 leave two 1s, and a 4 and 2.7 with no "Mixed views" leave two 2s. That applies to an employee who is told a rating, and to a reviewer who is shown the employee's screen or printout, which the report warns against. A manager can still be that reviewer, if they rated before they became the manager, or an earlier release approved them.
- A rater's copy is only safe from a reader who knows no score but their own. An employee who sees a skill withheld on it, or reads that it doesn't say whether colleagues were divided on one, learns that their manager rated that skill.
- Someone who knows all the other scores can work out the last. That includes an organizer who invites made-up colleagues to review them.
- Whoever can read the server's data folder can read every rating.

## The code

src/ is the server, site/ is the page, and share/ has the types that both use. Start at src/state.stet, which has the data, and src/access.stet, which says who may see and do what.

Claims about saved data are written in the terms of src/facts.stet, which reads the rows without the server's indexes or helpers. The functions that count someone's forms and reviewers, list whom their forms are about, and look up their load, their limit and their manager, are proved to agree with it.

The page uses Stet's look, data table, combobox, dialogs, menus, tabs, toasts, tooltips, file button, avatars and icons. The chart is drawn by hand, since Stet has no part for one. Reviewers are picked with a plain combobox and not a MultiSelect, since each name is saved at once and has a status of its own. The few skills stay in the order they were entered, so extra/sortable isn't used. A staff list is one file that's previewed and never stored, so it doesn't use the upload queue.

## Putting it online
Stet's pages are experimental.

For a hosting service, run `stet release --verify --target x86_64-linux-gnu` and then `stet deploy docker`, which adds a Dockerfile and out/backup. Ship everything in out/, and give it these settings. `stet doc DEPLOY BACKUPS` has the rest.
- HOST=0.0.0.0 serves other machines, and PORT is 8080 by default. HOSTS lists the names that people call it by, separated by commas, such as notes.example.com or a router's nas.lan or nas.fritz.box. The server refuses any other, apart from an address or a local name such as localhost.
- STET_BEHIND_PROXY=https says that a proxy in front of it handles TLS. It has to let through a request of 14 MB for the largest staff list. With no proxy, as on a local network, set it to `none`. Passwords and cookies then travel unencrypted.
- DATA is the folder that it saves in, which has to be on a disk that lasts. After the first start, set DATA_THERE=1, so that it won't start empty if that disk is missing. Back it up with `out/backup --from FOLDER --to NEW_FOLDER`, and never with cp.
- ADMIN_EMAIL and ADMIN_PASSWORD add an admin. Use an address that's yours, since its mail can reset the password. If no admin can sign in, a new address adds another.
- SMTP is the mail relay's HOST:PORT, and SMTP_LOGIN is user:password@HOST if it needs a login. MAIL_FROM is the sender's address, and SITE_URL is where a mail's links lead.
