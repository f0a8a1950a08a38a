# Offers That Await an Exam

A placement book for Filipino nurses whose job offers in Japan depend on passing a language exam by a certain date.

- **A nurse** sees how many exam chances are left for each of their offers, drawn against its deadline, with what to do next and why the other sittings don't count. Above the offers, their plan picks one sitting for each exam day. They report their registrations and results, and their first screen says if one was sent back.
- **A coordinator** enters the sittings, employers and offers, and confirms those reports. They get a list of the employers to ask for more time, with the earliest date that would help and a draft letter in English and Japanese, and they note each answer. They're warned if news that's awaited could make an earlier date enough or the letter needless, and told when to chase an answer. Under Registrations they see who still has to register for each sitting, and can remind them by mail.

An employer can be marked "Accepts only the JLPT", and no other exam then counts for their offers, meets them or serves them in a plan. A sitting is the JLPT if its exam's name is "JLPT", compared as other names are: whatever its case, the width of its letters or the spaces around it. Any other name, such as "JLPT mock" or "JLPT N3", is another exam.

NOTES.md has the rules.

## Starting it
It's written in Stet, and `stet run --watch` and the tests need Node 22.15 or later. One test script needs Python 3.9 or later.

    ADMIN_EMAIL=you@example.com ADMIN_PASSWORD=a-long-password stet run --watch

Open http://127.0.0.1:8081 and sign in. An admin can do all that a coordinator can. Add some sittings and an employer, invite a nurse under People, and add their offer. `stet run` prints each invitation and reminder instead of mailing it. Admins can demote or disable each other.

    stet prove --thorough             # proves the claims
    stet test --thorough --scripts    # runs every test
    stet accept                       # records the saved types, after they change

## After inviting a wrong address
An address can't be corrected, and whoever gets the link can see that nurse's record. So do this at once, under People.

1. Choose "Withdraw the invitation". If the link has been used, or the nurse has an offer or a report, choose "Disable" instead. Either one stops the link from working, and disabling also signs the person out.
2. Invite the nurse at the right address. If the old account is still there, use "Correct the name" on it, so that the two can be told apart.
3. Copy from the old account's page: enter each offer again, with any request for more time, and record each report that you've checked. A request is dated from the day that it's entered.
4. Delete the old account's offers, and send back its reports. Otherwise they stay on the coordinators' lists.

## Limits, and what to do about them
- **A request that can no longer help isn't flagged,** as when the employer's box is ticked after they were asked to wait for another exam. The nurse's plan may then miss the next sitting, with no reminder. After ticking a box or changing a sitting, look through "Waiting for an answer". Choose "They weren't asked after all" to get a new date and letter, which takes the old request out of the history, and ask again.
- **An early "no" still applies once the last chance has gone.** The offer goes to "Said no", and the count beside "More time" doesn't rise. Look through that part regularly, and either ask again and mark the offer as asked, or close it.
- **A late registration decides the named sitting only once it's confirmed.** Until then, the row can tell the nurse to register in another city. Review the registration first, under Reports, and then write the letter.
- **A pass that's sent back isn't awaited news.** If the nurse has no registration for it, the letter has no warning and there's no result to chase. Before writing, look for "Sent back" on the nurse's page, and ask them to report it again, or record it once you've seen the certificate.
- **Two nurses with one name look the same** in the inbox and on their pages. Use "Correct the name", under People, to add a middle name, which also goes in letters. Until then, open each one's page from People, which has their addresses, and confirm there.
- **A coordinator who has an offer can clear the way for their own pass,** by unticking a box or editing a sitting before it's confirmed. An admin can invite a second account of their own and confirm it from there. Before confirming a colleague's pass, check the sitting against the certificate, and the box with the employer. Don't make anyone an admin while they have an open offer.
- **Nobody is told of mail that the relay refuses.** The nurse still counts as reminded or invited, and only the server's log shows it. If someone stays "Invited" under People, or doesn't register after a reminder, reach them another way, and ask whoever runs the server to look at the log.
- **An invisible character in a name makes it another name.** So a pasted "JLPT" may count for no "JLPT only" offer, and its cards then say "Not accepted by this employer". Edit the sitting, clear the exam's name and type it by hand.
- **Disabling an admin doesn't end the invitations that they sent.** Look under People for accounts that are "Invited", and withdraw any that you don't expect. Only an admin can withdraw a coordinator's or an admin's.
- **An admin who sends an invitation again sets its role again,** and the form starts on nurse. Choose the role each time.
- **The inbox names an employer once for each offer,** as in "Matters for Sakura and Sakura". The nurse's page has the offers.

## What's proved
All of the proofs have these limits:
- They stop short of the screen. What the page shows, including its letters and warnings, is only tested. So is what its forms send.
- Today's date in Manila, and which names count as "JLPT", are only tested.
- They take Stet's store and sign-in on trust: that rows are saved and read back, that the caller is who the server says, and that only staff reach an export that takes `Staff`.
- They don't rule out a panic.

**Counting,** for any calendar, reports and date (share/chances.stet and share/placements.stet):
- Until an offer is met or closed, its count is the number of days that have a usable sitting. A sitting is usable exactly when the employer accepts its exam, and it tests a high enough level, reports in time, is open or has a confirmed booking, isn't canceled, isn't past its results day, has no result reported, and isn't on the day of an exam that the nurse has passed or failed.
- An open offer is met exactly when there's a confirmed pass that's high enough, in time and already out, in an exam that the employer accepts and a sitting that isn't canceled.
- Otherwise it's "On track" with two chances or more, and on its "Last chance" with one. With none, it's "Waiting for news" exactly when a confirmation, or a result that's owed, could still save it.
- A report that isn't confirmed never makes a sitting count, and never meets an offer.
- If the employer accepts only the JLPT, no other exam is a chance, meets the offer, is waited for, or supplies a date to ask for or a warning.
- A new deadline is suggested whenever one would bring in a confirmed pass or another day to sit an exam, and it's the earliest that would. Moving to it meets the offer or raises its count.
- The sitting that's named with that date reports on it, and would help. If a confirmed pass would help by then, it's one of those, and failing that one with a confirmed registration, and then a waiting one. The plan's picks never change the date. Given those picks, the order of the calendar never changes the sitting.
- There's a warning that an earlier date may be enough exactly when a confirmation or an owed result could make the suggested date earlier, or supply one, by bringing in a sitting that reports after the deadline. It names the earliest such sitting.
- However that news turns out, the suggested date never gets earlier without a warning, nor earlier than the warning said. That doesn't cover a report that's sent back or taken back.
- There's a warning that more time may not be needed exactly when a sitting that reports in time has a waiting pass, an owed result, or a late registration on a day that isn't a chance already. It names one with the earliest results day. Without that warning, no awaited news can meet the offer or give it a chance on another day.
- A request is due to be chased exactly when it's still waiting, and either 14 days have passed or it was made before a deadline day that has come.

**Plans,** for any calendar, reports, offers and date (share/plans.stet):
- A plan has at most one line for each exam day, earliest first, and none for a day that has passed or a sitting that's canceled.
- A line says "Booked" exactly when its registration is confirmed, and "To be confirmed" exactly when that's waiting. It says "Register" or "Switch" only while registration is open.
- If an open offer that isn't met has a chance on a day that hasn't passed, that day has a line, which names the offer as served or as left out.
- A line that picks another exam serves no offer whose employer accepts only the JLPT, even "If extended".

**What the server sends,** from any book that passes the two checks at a start, below (src/records.stet, src/more_time.stet and src/registrations.stet):
- A nurse's record has the whole calendar, with their reports on it, and all of their offers, each counted as above by its own employer's box. The nurse and the coordinators are never refused it.
- The coordinators' overview has every offer. The counts and standings that it gives them are only tested.
- Every open offer that isn't met and has no chances is on the list of employers. It's under "Ask now" or "Check first", unless there's a request or a refusal about its present deadline.
- Each offer on that list is in the right part, under its own employer, with the right date to ask for, a sitting that would help as above, and the right warnings. The nearest deadline is first. The nurse's name on it, which goes into the letter, is only tested.
- Each chance whose exam day hasn't passed is on the list of registrations, unless a confirmed booking that counts for its offer is on that day. Its nurse has a row under a sitting on that day, which names the offer as served or as left out. That it's named as the right one of those is only tested.

**Privacy** (src/privacy.stet and src/access.stet):
- The server's replies to a nurse reveal nothing in the book but the calendar, their own name, offers and reports, their employers' names, cities and "JLPT only" boxes, and their reviewers' names. Nor do its refusals. The proof says nothing of timing, or of what a coordinator chooses to write in a note.
- It covers the five exports that read the book for a nurse: `account.me`, `records.mine`, `records.of_nurse`, `reporting.report` and `reporting.take_back`. A new one has to be added to it by hand.
- Any query, even a new one, can look inside an offer or a report only for its nurse, a coordinator or an admin. That alone wouldn't stop a new query from telling who has an offer or a report, or from giving out names and contact details.

**Every mutation,** including any that's added later (src/state.stet):
- No account confirms its own report, or changes its own once it's confirmed. A nurse changes nobody else's report or name.
- Only a coordinator or an admin changes sittings, employers and offers, and never their own offer.
- Nobody changes a sitting while they have a report on it that hasn't been sent back.
- When an offer's deadline moves, all of its requests for more time are marked as lapsed.
- No pass or fail is reported or confirmed before the results day, and no missed exam before the exam day.
- No pass or fail is reported, recorded or confirmed while that nurse has another for that exam day. A corrected exam day can still leave two.
- No "Didn't sit it" is left newly standing for an exam day after the day that it was reported.
- A sitting with a pass or a fail that hasn't been sent back isn't canceled, and its results day isn't moved past today. So the book never has such a result that isn't out yet, unless the server's clock goes back.
- A sitting that has reports isn't deleted or given another level, and an offer's nurse and employer stay in the book.
- Only a coordinator or an admin notes a reminder. It's dated today, at least seven days after that nurse's last for that sitting, and is only forgotten when the sitting is deleted. That one mail goes for each is only tested.

Those rules are also checked on every change, as the server runs. So is the rule that no offer is made a duplicate of another, which isn't proved. Rows from a backup or another release get just two checks, when the server starts: that an offer's nurse and employer are in the book, and that a report is filed under its own nurse.

It's also proved that no single change by an account meets one of that account's own offers, even by unticking an employer's box. They can still clear the way for someone else's confirmation, as the limits above say. The proof needs each report's sitting to be in the book, which is true of a new book and kept by every change.

These rules are about accounts. Nothing can tell that two accounts are one person.

**Five mutations** (src/reporting.stet, src/reviews.stet, src/sittings.stet, src/employers.stet and src/people.stet):
- A nurse's report is accepted exactly when the rules allow it, and is saved as it was sent.
- What's confirmed is the report that the coordinator was looking at, and no other report changes.
- Moving an exam day sends back each "Didn't sit it" that was reported before the new day, with the reason "The exam was put off." Editing a sitting changes no other report.
- Editing an employer, which includes ticking or unticking their box, changes no report, deadline or request on a nurse's record, nor the count or standing of another employer's offer.
- An invitation never changes a name that's in the book.

## What's only tested
- That the other allowed changes go through and save what was asked for, and the other refusals, such as those for a duplicate, and which spellings count as one name.
- That unticking a box is refused only where it would meet the coordinator's own offer, and what the page says of exams that aren't accepted.
- That a lapsed request stays lapsed, that no offer is listed twice, and which sitting is named under "Check first".
- Which sitting a line picks, which offers it serves, "If extended", "Last chance", and "Switch" as against "Register". They're compared with a slow model on generated records.
- The rest of the order of preference for the sitting that a letter names, and that the plan's picks don't depend on the order of entry. They're compared with a slow model on shuffled calendars. That the row, the letter and the card's drawing agree is tested on the page.
- That an open form keeps its choice, note and date through other people's news and past midnight, and stops if its offer has changed.
- That the refusal of a second pass or fail names the other sitting, and which parts of "More time" show each warning.
- That a card advises only the plan's picks, the order of the list of registrations, and that it has nothing more than it should.
- Who is reminded or skipped, what the mail says, and that it goes after a crash or an outage.
- The reports inbox, the mark on an answer to chase, the counts beside the links, and the figures on the overview.
- Who may invite, disable and give roles, and which exports are only for staff.
- That no route at all gives away a nurse's records or email address, including those for accounts, which the privacy proof leaves out.
- Each screen's figures, lists, letters and drawing, against answers worked out by hand.
- Two people acting at once, screens that are out of date, lost replies, crashes and restarts.
- That every query answers with 3,000 offers, 2,000 nurses and 500 sittings on the built server, with some employers accepting only the JLPT, that its counts, its warnings of owed results and its plans' picks match a plain model's, and that an exam which all of them missed can be put off. A coordinator's list then takes up to half a second, which grows with nurses times sittings. "Remind them" takes as long, and other changes wait for it.

No native speaker has read the Japanese letter.

## The code
- share/ has the types, the counting and the planning, which the server and the page both use. Start with chances.stet, and then plans.stet.
- src/ is the server. state.stet names the rules for saved data, and access.stet says who may see what. book.stet and privacy.stet are only for proofs.
- site/ is the page, which starts in site/src/app.stet.

The page uses Stet's look, data tables, dialogs, menus, tabs, toasts and combobox. It leaves out widgets/relative_time, which counts from a moment by the device's clock, since a deadline here is a day in Manila. Registrations has a table for each sitting and not one GroupedTable, so that each has its own heading, button and pages. The timeline is drawn by hand, since there's no part for charts.

## Putting it online
Stet's pages are experimental, and `stet doc KNOWN.pages` lists their known bugs.

For a hosting service, run `stet release --verify --target x86_64-linux-gnu` and then `stet deploy docker`, which adds a Dockerfile and out/backup. Ship everything in out/, and give it these settings. `stet doc DEPLOY BACKUPS` has the rest.
- HOST=0.0.0.0 serves other machines, and PORT is 8080 by default. HOSTS lists the names that people call it by, separated by commas, such as notes.example.com or a router's nas.lan or nas.fritz.box. The server refuses any other, apart from an address or a local name such as localhost.
- STET_BEHIND_PROXY=https says that a proxy in front of it handles TLS. With no proxy, as on a local network, set it to `none`. Passwords and cookies then travel unencrypted.
- DATA is the folder that it saves in, which has to be on a disk that lasts. After the first start, set DATA_THERE=1, so that it won't start empty if that disk is missing. Back it up with `out/backup --from FOLDER --to NEW_FOLDER`, and never with cp.
- ADMIN_EMAIL and ADMIN_PASSWORD add an admin. Use an address that's yours, since its mail can reset the password. If no admin can sign in, a new address adds another.
- SMTP is the mail relay's HOST:PORT, and SMTP_LOGIN is user:password@HOST if it needs a login. MAIL_FROM is the sender's address, and SITE_URL is where a mail's links lead. Nobody can be invited or reminded without mail. A reminder is tried until the relay takes it, and can arrive twice if the server is killed just as it does.
