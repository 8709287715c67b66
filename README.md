# All Around

All Around is a web app for a company's yearly review. It pools colleagues' private ratings, and shows each person where their view of their own skills differs from everyone else's. A skill that you rate well above your colleagues' average is a *blind spot*, and one that you rate well below it is a *hidden strength*.

A review has four steps.

1. An organizer plans it: its skills, its due dates, a limit on each reviewer's forms, and the threshold for a blind spot.
2. Employees nominate reviewers, other than their own manager. Their managers approve the names, and can see how many forms each reviewer already has.
3. Everyone rates themselves and their assigned colleagues from 1 to 5, and skips what they haven't observed.
4. The organizer closes the review. Each person gets a chart of the two views, which they can print or share with their manager. A skill only has an average if at least three colleagues rated it, and it says "Mixed views" if their highest and lowest ratings are 3 or more points apart.

NOTES.md has the exact rules.

## Trying it

This example goes from an empty server to a report with a blind spot. You play four people in one browser. Run these commands in the project's folder:

    printf 'Name,Email\nAnn,ann@example.com\nBo,bo@example.com\nCy,cy@example.com\n' > ~/people.csv
    ADMIN_EMAIL=you@example.com ADMIN_PASSWORD=choose-a-password stet run

1. **Invite three people.** Open http://127.0.0.1:8080, and sign in with that address and password. Under People, choose "Import a list", pick people.csv from your home folder, and choose "Apply". Mail isn't set up, so the terminal prints each person's invitation, with a link that has `/reset#` in it.
2. **Start a review.** Under Manage, remove every skill but Communication, and choose "Start the review". Then choose "Open rating" and "Open it".
3. **Be Ann.** Open her link, set a password, and sign in with it as ann@example.com. Nominate Admin, Bo and Cy. Fill in her own form with 5, "Always", and save it.
4. **Approve her reviewers.** Sign out, and sign in as yourself. Ann has no manager, so you decide for her: under Team, choose "Approve 3 with room". Under My review, fill in the form about Ann with 2, "Sometimes".
5. **Be Bo, and then Cy.** Use each one's link to set a password and sign in, and fill in the form about Ann with 3, "Often".
6. **Close the review.** Sign in as yourself. Under Manage, choose "Close the review". It warns that at least three people would get no comparison, since only Ann was rated. Choose "Close it".
7. **Read the report.** Sign in as Ann, and choose "Read your report". Communication has her 5, her colleagues' 2.7, and the words "Blind spot" and "Self-rated 2.3 higher".

The server saves in data/, so stop it and delete that folder to start again.

In a real company, give people managers, by a list or by "Edit details" on People. Choose organizers and admins with care, since nobody confirms their invitations or their changes of manager, and admins can demote or disable each other. If an invitation ends before it's used, choose "Invite again" on People.

## The staff list

Organizers and admins can import a list on People at any time. They see a preview first, and nothing changes until they apply it. They can also download everyone who isn't disabled, to edit and bring back.

    Name,Email,Job title,Manager
    "Ng, Eve",eve@example.com,Analyst,fay@example.com
    Fay Müller,fay@example.com,Director,

- **The file** is CSV in UTF-8, with commas or semicolons, which Excel calls "CSV UTF-8". It has 1 to 2,000 people, and at most 10 MB and 18,278 columns.
- **The header** has Name and Email, and may have Job title and Manager, once each and in any order or case. Other columns are ignored. A row can't have anything beyond the header's last column, since that's the sign of a comma that wasn't in quotes.
- **A name** has up to 100 characters, and a job title up to 60. Manager holds the address of someone else, who is on any row or here already, and who will have an enabled account after the import.
- **Spaces round a cell, and empty rows,** are ignored. An empty job title or manager means none. If a column is missing, that detail stays as it is.
- **People are matched by address alone,** in any case. So a changed address is a new person, who has none of the old one's reports.
- **A new address** is a problem unless Sign in takes it just as it's written. So it can't have a character outside ASCII, such as a curly apostrophe, and a domain that has one is written in its `xn--` form. It's also a problem if its invitation couldn't be mailed, as with a `%` or a `!`. "Invite someone" still takes such an address, though its mail never goes. An address that already has an account is matched, whatever characters it has.
- **A newcomer** is invited as an employee. A known person gets the row's details and no mail, and is enabled if they were disabled. Roles never change.
- **A disabled account's address** is a problem on a row whose name differs from that account's by more than capitals. A newcomer needs another address, and someone who has come back under a new name can be enabled by hand first. A list can't tell who is who, so a namesake isn't noticed, and nor is an address that's handed on while its account is enabled. Either one gets that account, with its role, its reports and the ratings that it gave.
- **With "This is the whole company" ticked,** everyone who isn't listed is disabled. An account that you couldn't disable or enable by hand, such as your own, is kept as it is.
- **The download** puts a `'` before a cell that a spreadsheet would run as a formula or turn into a number, and an import takes it off again.

## What's proved, and what's only tested

`stet prove` checks the proofs, and `stet test --scripts` runs the tests, which need Node 22.15 or later. The tests of printouts and of layout only run in Chromium, as with `stet test src/reports.tests --browser`.

These things are proved of what the server saves and sends.
- **Limits.** Nobody has more forms than their limit, or more than ten reviewers, and at most one review is open.
- **Reviewers.** Only you nominate yours. Only your manager approves them, or an organizer if you have none. Your manager's name is never added or approved for you. A new nomination that follows the rules is accepted, and so is its approval if the reviewer has room.
- **Forms.** Only you fill in yours, and only while rating is open. A form is saved as you sent it, is never taken away, and opens with nobody's ratings but yours.
- **Reviews.** Only an organizer runs one. Its skills and threshold are fixed once rating opens, and its plan, nominations and ratings once it closes.
- **Readers.** You can read a report exactly when its review has closed, and it's yours, or its owner shared it with you and you're still their manager. Nobody else can share it for them.
- **Figures.** Each average pools just your colleagues' scores for that year and skill. On your own copy, a skill is a blind spot exactly when it has three scores or more, and your own is above their average by more than the threshold. Hidden strengths and "Mixed views" follow their rules too.
- **Privacy.** From a skill's line on a report, nobody can be certain what a particular reviewer gave. Nor can a manager who rated it, from their own score and their copy, which may leave things out. "What a report can't hide" gives the limits of this.
- **The warning before a close.** Its rule picks exactly those who lack their own form or three colleagues' forms, and it never looks inside a form.
- **Imports.** An import changes no form, review or role. It only plans to disable people who are missing from a list of the whole company, and never plans a new name for a disabled account, capitals aside. That takes it that no two accounts share an address, and matching addresses and names is only tested.

These things are only tested.
- Everything that the page shows is only tested, including the chart, printouts, locked forms and the warning's numbers. High contrast is tested in Chromium's emulation, and hasn't been tried on Windows.
- So are accounts, mail, due dates, and what each answer and threshold is worth.
- So is most of an import: reading the file, its problems, which accounts an organizer may change, and that what's saved is what was previewed.
- Tests also check that employees can't use the organizers' queries or see another team's, that a complete form is accepted, and that lists leave nothing out. Others have calls race, crash the server and lose replies.

The proofs trust Stet's store, and that sign-in found the right user. They say nothing of a call that panics or is slow. Data that another build saved is only checked for the limit on forms. Nor do they stop a programmer from adding code that copies your ratings during a call of yours, so three tests change a reviewer's ratings and compare what others are sent.

## What a report can't hide

- An average narrows the ratings down, even though it never settles one. "Below 1.5" from three raters means that each gave 1 or 2.
- "Mixed views" narrows them further, and can settle which ratings were given, though never by whom. With 2.0 from three raters, they were 1, 1 and 4.
- Your own copy is only safe from a reader who knows none of the scores. One score can be enough: with three raters, a 3 and an average of 1.7 leave two 1s, and a 4 and 2.7 with no "Mixed views" leave two 2s. That applies to an employee who is told a rating, and to a reviewer who is shown the employee's screen or printout, which the report warns against. A manager can still be that reviewer, if they rated before they became the manager, or an earlier release approved them.
- The copy for a manager who rated is only safe from a reader who knows no score but their own. An employee who sees a skill withheld on it, or reads that it doesn't say whether colleagues were divided on one, learns that their manager rated that skill.
- Someone who knows all the other scores can work out the last. That includes an organizer who invites made-up colleagues to review them.
- Whoever can read the server's data folder can read every rating.

## Known limits

- **A changed address can count as a second rater.** It makes a new account, so a colleague who rated you under the old one can be approved again, and three raters may be two people.
- **A review for the wrong year can't be undone.** In January the form starts on the new year. Once that review has started, there can't be another for that year or the one before.
- **A leaver's shared report stays open to their manager,** and they can no longer sign in to stop sharing it.
- **A manager's copy has no warning against showing it to reviewers,** though they could work out each other's ratings from it too.
- **Team is slow when one organizer approves for everyone,** as after a list with no Manager column. With 2,000 people, it took 18 seconds to open and 5 for each approval of five names.
- **A manager who never accepts their invitation holds up their team,** since an organizer can't approve in their place. Give the team another manager, or withdraw the invitation.
- **A leaver's filled-in forms can stop the usual limit from being lowered.**
- **"Invite someone" resets the role of a person who is already invited.** "Invite again" doesn't.
- **Namesakes with the same job title look alike** when you nominate, and your own printout doesn't have your name on it.
- **The page has two small faults.** A very long word in a skill can run over a form's answers. After a manager's invitation is withdrawn, "Reports to" shows an id in place of "No manager".

## The code

src/ is the server, site/ is the page, and share/ has the types that both use. Start at src/state.stet, which has the data, and src/access.stet, which says who may see and do what.

- **Reports** are made in src/pooling.stet, and src/pooling_proofs.stet shows that they give no score away.
- **A form** has four types, which the top of src/forms.stet sets side by side.
- **An import** is read by src/people_csv.stet, set beside the accounts by src/roster.stet, checked by src/import_problems.stet, planned by src/import_plan.stet, and previewed and saved by src/imports.stet.
- **Claims** are written in the terms of src/facts.stet and src/score_facts.stet, which use none of the server's indexes or helpers.

The page uses Stet's look, data table, combobox, dialogs, menus, tabs, toasts, tooltips, file button, avatars and icons. The chart is drawn by hand, since Stet has no part for one. Reviewers are picked with a plain combobox and not a MultiSelect, since each name is saved at once and has a status of its own. The few skills stay in the order they were entered, so extra/sortable isn't used. A staff list is one file that's previewed and never stored, so it doesn't use the upload queue.

## Putting it online
Stet's pages are experimental.

For a hosting service, run `stet release --verify --target x86_64-linux-gnu` and then `stet deploy docker`, which adds a Dockerfile and out/backup. Ship everything in out/, and give it these settings. `stet doc DEPLOY BACKUPS` has the rest.
- HOST=0.0.0.0 serves other machines, and PORT is 8080 by default. HOSTS lists the names that people call it by, separated by commas, such as notes.example.com or a router's nas.lan or nas.fritz.box. The server refuses any other, apart from an address or a local name such as localhost.
- STET_BEHIND_PROXY=https says that a proxy in front of it handles TLS. It has to let through a request of 14 MB for the largest staff list. With no proxy, as on a local network, set it to `none`. Passwords and cookies then travel unencrypted.
- DATA is the folder that it saves in, which has to be on a disk that lasts. After the first start, set DATA_THERE=1, so that it won't start empty if that disk is missing. Back it up with `out/backup --from FOLDER --to NEW_FOLDER`, and never with cp.
- ADMIN_EMAIL and ADMIN_PASSWORD add an admin, and nobody can sign in until there is one. Use an address that's yours, since its mail can reset the password. If no admin can sign in, a new address adds another.
- SMTP is the mail relay's HOST:PORT, and SMTP_LOGIN is user:password@HOST if it needs a login. MAIL_FROM is the sender's address, and SITE_URL is where a mail's links lead.
