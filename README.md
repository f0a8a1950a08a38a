# Offers That Await an Exam

This is a placement book for Filipino nurses whose job offers in Japan depend on passing a language exam by a certain date. It counts the exam chances that are left for each offer, and lists the employers who should be asked for more time.

A **coordinator** enters the sittings, employers and offers, confirms what nurses report, and reminds them to register. A **nurse** sees only their own offers, with a plan of which exams to sit, and reports their registrations and results. An **admin** can do all that a coordinator can, and also gives people their roles. NOTES.md has the rules.

## A first example
The book is written in Stet, and needs Node 22.15 or later. Start it from this folder, open http://127.0.0.1:8080, and sign in with the address and password that you gave it.

    ADMIN_EMAIL=you@example.com ADMIN_PASSWORD=a-long-password stet run

The book starts empty, and is saved in the folder data/. The dates below are in 2099, so that they're still ahead whenever you read this.

1. Under **Sittings**, press "Add a sitting". Enter the exam `JLPT`, the level N3 and the place `Manila`. Make the last day to register March 10, 2099, the exam day July 5, 2099, and the results day August 25, 2099. Press "Add", and the sitting is listed as "Open".
2. Under **Employers**, press "Add an employer". Enter the name `Sakura Hospital` and the city `Osaka`, and press "Add".
3. Under **People**, press "Invite someone". Enter `Ana Reyes` and `ana@example.com`, and press "Invite". No mail is set up, so her link is printed in your terminal. You don't need it to go on.
4. Under **Offers**, press "Add an offer". Type `Ana` and `Sakura`, and choose each from its list. Enter the position `Ward nurse`, the level N3 and the date July 31, 2099, and press "Add". Ana's page opens, and her offer shows this:

   > **0** chances left
   >
   > No sitting is left in time. Moving the deadline to Aug 25, 2099 would bring in JLPT N3, so register for that by Mar 10, 2099.

5. Open **More time**. Sakura Hospital is under "Ask now", and Ana's row says "Ask for Aug 25, 2099". "Draft a letter" gives you a letter to send, in English or Japanese.
6. Press "Mark as asked", and press it again in the form. Then press "Enter their answer", leave it on "They agreed", and press "Save". The offer moves to "One chance left", and Ana's page now says "1 chance left".

Enter each sitting with the JLPT level that it certifies, and leave out exams that certify none. Every exam counts for an employer, unless you tick their box "Accepts only the JLPT". A sitting is the JLPT if its exam's name is "JLPT", whatever its case or the width of its letters, so "JLPT mock" and "JLPT N3" are other exams.

## What's proved
Stet's prover has checked these statements for every input. The proofs stop short of the screen, and don't rule out a panic. They trust Stet's store and sign-in, and take today's date in Manila, and which names are "JLPT", as given.

**Counting.** Until an offer is met or closed, its count is the number of days that have a usable sitting, by rules 1, 2 and 5 in NOTES.md. An open offer is met exactly when it has a confirmed pass that's high enough, in time and already out, in an accepted exam that isn't canceled. Otherwise its standing follows from its count, and with no chances it's "Waiting for news" exactly when awaited news could save it. A report that isn't confirmed never makes a sitting count or meets an offer.

**Asking for more time.** A new deadline is suggested whenever one would bring in a confirmed pass or another exam day, and it's the earliest that would. The sitting that's named with it would help, and a confirmed pass, a confirmed registration and then a waiting one are preferred. Given the plan's picks, the order of entry never changes that sitting. Each of the two warnings is found exactly when its rule says, and names the earliest results day. So no awaited news can bring the date forward, meet the offer or add a chance without one, though sending a report back or taking it back can. A request is due to be chased exactly when it's still waiting, and either 14 days have passed or it was made before a deadline day that has come.

**Plans.** A plan has at most one line for each exam day, and none for a past day or a canceled sitting. A line says "Booked" exactly when its registration is confirmed, and "To be confirmed" exactly when that's waiting. It says "Register" or "Switch" only while registration is open. Every chance that's still ahead has a line, which names its offer as served or as left out. No other exam serves an offer that needs the JLPT.

**The lists.** These hold for any book that passes the checks at a start, below. A nurse's record has the whole calendar with their reports, and all of their offers, counted as above. The overview has every offer. Every open offer that isn't met and has no chances is on "More time", and each offer there has the right part, employer, date and warnings, with the nearest deadline first. Every chance that's still ahead is on "Registrations", unless a confirmed booking covers it.

**Privacy.** The replies and refusals that a nurse gets reveal nothing in the book but the calendar, their own name, offers and reports, their employers' names, cities and boxes, and their reviewers' names. That covers the five exports that read the book for a nurse, and says nothing of timing or of what's written in a note. No query at all can look inside an offer or a report for anyone but its nurse, a coordinator or an admin.

**Every change to the book** keeps these rules, which are also checked as the server runs.
- No account confirms its own report, or changes it once it's confirmed. A nurse changes nobody else's report or name.
- Only a coordinator or an admin changes sittings, employers and offers. Nobody changes their own offer, or a sitting on which they have a report that hasn't been sent back.
- No pass or fail is reported or confirmed before its results day, or while the nurse has another for that exam day. No missed exam is reported or confirmed before its exam day, or left newly standing for a day after it was reported.
- A sitting with a pass or a fail that stands isn't canceled, and its results day isn't moved past today. One with any report isn't deleted or given another level, and an offer's nurse and employer stay in the book.
- When an offer's deadline moves, its requests for more time are marked as lapsed.
- Only a coordinator or an admin notes a reminder, and it's at least seven days after that nurse's last for that sitting.

It's also proved that no single change by an account meets one of its own offers. Nothing can tell that two accounts are one person. When the server starts, rows from a backup or another release get just two checks: that an offer's nurse and employer are in the book, and that a report is filed under its own nurse.

**Particular changes.** A nurse's report is accepted exactly when the rules allow it, and is saved as it was sent. What's confirmed is the report that the coordinator was looking at. Moving an exam day sends back each "Didn't sit it" that was reported before the new day, with the reason "The exam was put off.", and changes no other report. Editing an employer changes no report, deadline or request, nor another employer's counts. An invitation never changes a name that's in the book.

## What's only tested
- Everything that the page shows or sends is only tested, including its letters, where each warning shows, and what an open form keeps. The example above is one of those tests.
- Which sitting a plan picks, what else its line says, and the later tie-breaks for the sitting that a letter names are compared with slow models on generated records.
- The inbox, the counts beside the links, the overview's counts and standings, the nurses' names on the lists, the order of "Registrations", and the sitting that a row under "Check first" names are compared with answers that were worked out by hand.
- The other changes and refusals are only tested, such as who may invite, disable and give roles, which exports are for staff, and which spellings are one name. That no offer is a duplicate is checked on every change.
- Tests cover who is reminded and what the mail says, and that no route, even one for accounts, gives away a nurse's records or address.
- Simulations cover two people acting at once, screens that are out of date, lost replies, crashes and restarts.
- A script runs every query on the built server with 3,000 offers, 2,000 nurses and 500 sittings, and compares the counts, warnings and picks with a plain model. A coordinator's list then takes up to half a second, which grows with nurses times sittings. "Remind them" takes as long, and other changes wait for it.

No native speaker has read the Japanese letter.

## Limits, and what to do about them
- **A request that can no longer help isn't flagged,** as when the employer's box is ticked after they were asked to wait for another exam. The nurse's plan may then miss the next sitting, with no reminder. After ticking a box or changing a sitting, look through "Waiting for an answer". Choose "They weren't asked after all" to get a new date and letter, which takes the old request out of the history, and ask again.
- **An early "no" still applies once the last chance has gone.** The offer goes to "Said no", and the count beside "More time" doesn't rise. Look through that part regularly, and either ask again and mark the offer as asked, or close it.
- **A late registration decides the named sitting only once it's confirmed.** Until then, the row can tell the nurse to register in another city. Review the registration first, under Reports, and then write the letter.
- **A pass that's sent back isn't awaited news.** If the nurse has no registration for it, the letter has no warning and there's no result to chase. Before writing, look for "Sent back" on the nurse's page, and ask them to report it again, or record it once you've seen the certificate.
- **Two nurses with one name look the same** in the inbox and on their pages. Use "Correct the name", under People, to add a middle name, which also goes in letters. Until then, open each one's page from People, which has their addresses, and confirm there.
- **A coordinator who has an offer can clear the way for their own pass,** by unticking a box or editing a sitting before it's confirmed. An admin can invite a second account of their own and confirm it from there. Before confirming a colleague's pass, check the sitting against the certificate, and the box with the employer. Don't make anyone an admin while they have an open offer.
- **Nobody is told of mail that the relay refuses.** The nurse still counts as reminded or invited, and only the server's log shows it. If someone stays "Invited" under People, or doesn't register after a reminder, reach them another way, and ask whoever runs the server to look at the log.
- **An invisible character in a name makes it another name.** So a pasted "JLPT" may count for no "JLPT only" offer, and its cards then say "Not accepted by this employer". Edit the sitting, clear the exam's name and type it by hand.
- **Disabling an admin doesn't end the invitations that they sent.** Look under People for accounts that are "Invited", and withdraw any that you don't expect. Only an admin can withdraw a coordinator's or an admin's.
- **An admin who sends an invitation again sets its role again,** and the form starts on nurse. Choose the role each time.
- **The inbox names an employer once for each offer,** as in "Matters for Sakura and Sakura". The nurse's page has the offers.

## After inviting a wrong address
An address can't be corrected, and whoever gets the link can see that nurse's record. So do this at once, under People.

1. Choose "Withdraw the invitation". That can't be done once the link has been used, or the nurse has an offer or a report, so then choose "Disable" instead. Either one stops the link from working, and disabling also signs the person out.
2. Invite the nurse at the right address. If the old account is still there, use "Correct the name" on it, so that the two can be told apart.
3. Copy from the old account's page: enter each offer again, with any request for more time, and record each report that you've checked. A request is dated from the day that it's entered.
4. Delete the old account's offers, and send back its reports. Otherwise they stay on the coordinators' lists.

## Putting it online
Stet's pages are experimental, and `stet doc KNOWN.pages` lists their known bugs.

For a hosting service, run `stet release --verify --target x86_64-linux-gnu` and then `stet deploy docker`, which adds a Dockerfile and out/backup. Ship everything in out/, and give it these settings. `stet doc DEPLOY BACKUPS` has the rest.
- HOST=0.0.0.0 serves other machines, and PORT is 8080 by default. HOSTS lists the names that people call it by, separated by commas, such as notes.example.com or a router's nas.lan or nas.fritz.box. The server refuses any other, apart from an address or a local name such as localhost.
- STET_BEHIND_PROXY=https says that a proxy in front of it handles TLS. With no proxy, as on a local network, set it to `none`. Passwords and cookies then travel unencrypted.
- DATA is the folder that it saves in, which has to be on a disk that lasts. After the first start, set DATA_THERE=1, so that it won't start empty if that disk is missing. Back it up with `out/backup --from FOLDER --to NEW_FOLDER`, and never with cp.
- ADMIN_EMAIL and ADMIN_PASSWORD add an admin. Use an address that's yours, since its mail can reset the password. If no admin can sign in, a new address adds another.
- SMTP is the mail relay's HOST:PORT, and SMTP_LOGIN is user:password@HOST if it needs a login. MAIL_FROM is the sender's address, and SITE_URL is where a mail's links lead. Nobody can be invited or reminded without mail. A reminder is tried until the relay takes it, and can arrive twice if the server is killed just as it does.

## Working on it
AGENTS.md says where things are. One test script needs Python 3.9 or later.

    stet run --watch                  # serves it at http://127.0.0.1:8081, and follows your edits
    stet prove --thorough             # proves the claims
    stet test --thorough --scripts    # runs every test
    stet accept                       # records the saved types, after they change

The page uses Stet's look, data tables, dialogs, menus, tabs, toasts and combobox. It leaves out widgets/relative_time, which counts from a moment by the device's clock, since a deadline here is a day in Manila. Registrations has a table for each sitting and not one GroupedTable, so that each has its own heading, button and pages. The timeline is drawn by hand, since there's no part for charts.
