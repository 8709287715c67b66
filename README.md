# All Around

A yearly review that pools colleagues' private ratings, and shows each person where their view of their own skills differs from everyone else's.

1. An organizer plans the review: its skills, its due dates, a limit on forms, and the threshold for a blind spot.
2. Employees nominate reviewers. Their managers approve the names, with each reviewer's load in view.
3. Everyone rates themselves and their assigned colleagues, and skips what they haven't observed.
4. The organizer closes the review. Each person gets a chart of the two views, with blind spots and hidden strengths marked, which they can print or share with their manager.

NOTES.md has the rules, and the open questions about SPEC.md.

## Starting it

    ADMIN_EMAIL=you@example.com ADMIN_PASSWORD=choose-a-password stet run --watch

Sign in at http://127.0.0.1:8081. Invite your colleagues and give them managers under People, and then start a review under Manage. Until mail is set up, each invitation's link is printed in the terminal. The server also starts with no settings, but nobody can sign in until there's an admin. Admins can demote or disable each other.

`stet test` runs the tests, which need Node 22.15 or later, and `stet prove` checks the proofs.

## What's proved, and what's only tested

Proved for every mutation (src/state.stet and src/rules.stet):
- No approval, and no change of a limit, leaves a reviewer with more forms than their limit. The rule and the code share the functions that count someone's forms and look up their limit and their manager, and those are only tested.
- Only you nominate your reviewers, and you get no more than ten. Only your manager approves them, or an organizer if you have none, and never you.
- Only you fill in your forms, about yourself or someone you were approved for, and only while rating is open. A form that's filled in isn't taken away.
- Only an organizer runs a review. Its skills and threshold are fixed once rating opens, and its plan, nominations and ratings once it closes.
- Only you can share your report.

Proved for any scores that a skill may get (src/pooling.stet):
- It's a blind spot exactly when there are three scores or more, and your own is above their average by more than the threshold. With fewer, there's no average.
- No reviewer's score can be worked out from the result alone, since other scores, in which theirs is different, give the very same one.
- With up to ten scores, a rounded average never disagrees with whether it's marked as a blind spot.

Proved of the only two functions that can look inside a saved form (src/access.stet):
- One gives you none but your own. The other answers only for a closed review, to the report's subject or the person they shared it with.

Only tested:
- That a report pools the right forms, leaves out skipped skills, and sends nothing but the pooled results. One test changes a reviewer's ratings, and compares what the subject, their manager and an admin are sent.
- Approvals that race, crashes, lost replies and screens that are out of date.
- Accounts, mail, the progress figures, and all of the page.

Someone who knows what all their other reviewers gave can work the last one's rating out from the average. That includes an organizer who invites made-up colleagues to review them. Whoever can read the server's data folder can read every rating.

## The code

src/ is the server, site/ is the page, and share/ has the types that both use. Start at src/state.stet, which has the data, and src/access.stet, which says who may see and do what.

The page uses Stet's look, data table, combobox, dialogs, menus, tabs, toasts, tooltips, avatars and icons. The chart is drawn by hand, since Stet has no part for one. Reviewers are picked with a plain combobox and not a MultiSelect, since each name is saved at once and has a status of its own. The few skills stay in the order they were entered, so extra/sortable isn't used.

## Putting it online
Stet's pages are experimental.

For a hosting service, run `stet release --verify --target x86_64-linux-gnu` and then `stet deploy docker`, which adds a Dockerfile and out/backup. Ship everything in out/, and give it these settings. `stet doc DEPLOY BACKUPS` has the rest.
- HOST=0.0.0.0 serves other machines, and PORT is 8080 by default. HOSTS lists the names that people call it by, separated by commas, such as notes.example.com or a router's nas.lan or nas.fritz.box. The server refuses any other, apart from an address or a local name such as localhost.
- STET_BEHIND_PROXY=https says that a proxy in front of it handles TLS. With no proxy, as on a local network, set it to `none`. Passwords and cookies then travel unencrypted.
- DATA is the folder that it saves in, which has to be on a disk that lasts. After the first start, set DATA_THERE=1, so that it won't start empty if that disk is missing. Back it up with `out/backup --from FOLDER --to NEW_FOLDER`, and never with cp.
- ADMIN_EMAIL and ADMIN_PASSWORD add an admin. Use an address that's yours, since its mail can reset the password. If no admin can sign in, a new address adds another.
- SMTP is the mail relay's HOST:PORT, and SMTP_LOGIN is user:password@HOST if it needs a login. MAIL_FROM is the sender's address, and SITE_URL is where a mail's links lead.
