# Notes

## Rules that always hold
1. A sitting counts for an offer only if it tests the offer's level or a higher one, its results come out by the offer's deadline, and its registration is still open or the nurse has a confirmed booking.
2. A sitting that's canceled, whose results day has passed, or for which the nurse has given a result, is never a chance left. Nor is one on the same day as an exam that they've passed or failed.
3. An offer is met only by a confirmed pass, at its level or a higher one, whose results are out, and came out by its deadline.
4. A nurse's own word never adds a chance or meets an offer.
5. While an employer's "Accepts only the JLPT" is ticked, no other exam counts for, meets or serves their offers. One employer's box never changes the count or standing of another's offer.
6. No open offer runs out of chances without its employer being listed.
7. Nobody is shown a letter without a warning, if awaited news could bring its date forward, meet its offer or add a chance in time.
8. The sitting that a letter names never depends on the order of entry.
9. A plan never picks two sittings on one day, nor says to register for one that's closed or canceled.
10. Every chance whose exam day hasn't passed stays on the list of registrations, served or left out, until a confirmed booking covers it.
11. Nobody is reminded of one sitting twice in seven days.
12. Nobody joins without an invitation, and a visitor sees nothing of the book.
13. A nurse sees only their own offers, reports and plan. They change only their own reports, and never one that's confirmed.
14. Only a coordinator or an admin changes sittings, employers and offers, or reviews a report.
15. Nobody changes their own offer or reviews their own report, whatever their role. Nor do they edit, cancel or restore a sitting while they have a report on it that hasn't been sent back. They're told that another coordinator has to.
16. No change that a person makes ever meets an offer of their own.
17. Nobody reports a pass or a fail before the results day, or a missed exam before the exam day.
18. No pass or fail is reported, recorded or confirmed while that nurse has another, waiting or confirmed, for that exam day.
19. No change leaves a "Didn't sit it" newly standing for an exam day after the day that it was reported.
20. Once someone has reported on a sitting, it isn't deleted and its level doesn't change. While it has a pass or a fail that hasn't been sent back, it isn't canceled and its results day isn't moved past today.
21. An employer or a nurse who has an offer is never deleted.
22. A form saves only the news and the date that its user opened it with or entered.

## Other rules

### People
- Everyone who is signed in sees the sittings. Only coordinators and admins see employers' contact details and the lists about every nurse, or send reminders.
- A coordinator invites, disables and renames nurses. An admin does that for anyone else, and gives roles. Either can correct their own name.
- Inviting someone again sends a new link, and is refused if it gives their address another name.

### Dates and names
- Dates are from 2000 to 2099. Every day ends at midnight in Manila, and each deadline includes its last day.
- The same sitting, employer or offer can't be entered twice, nor made by an edit or an extension. Offers are the same if their nurse, employer, position, level and deadline are, even if one is closed. Names are the same whatever their case, the width of their letters, or the spaces in a gap.
- Alphabetical order ignores case and accents, and puts "Hall 2" before "Hall 10". Names that it can't tell apart go by their exact spelling.

### Counting
- Two sittings on one day are both shown as usable. A booking at a lower level doesn't rule out a higher sitting on that day, since the nurse may be able to switch.
- A booked sitting counts through its results day, and after that its result is listed as one to chase.
- A result ends that chance as soon as it's reported. If it's sent back or taken back, it's as if it hadn't been reported.
- A pass counts by the day that its results came out, however late it's confirmed. If the server's clock is put back to before that day, it shows as "Results not out yet".

### Reports
- A registration can be reported after registration has closed, until the results are out. The coordinator is shown that it came late. A result needs no registration.
- A coordinator can record news for a nurse, which is confirmed at once, and can undo a confirmation by sending the report back with a reason.
- The refusal of a second pass or fail for one exam day names the other sitting, and the form shows it in place of those two choices. If a corrected exam day or an older book has left two, both count, but one that's waiting can't be confirmed until the other has gone.
- A "Didn't sit it" that's sent back because its exam was put off is sent back in the editor's name, even if it was confirmed, and moving the day back doesn't restore it. One that an earlier release left standing stays until it's sent back, taken back, or that day moves again.
- Above the offers, a nurse's first screen lists each sitting that "My exams" marks "Sent back", with the reason and a button that opens the report, even if it counts for no offer. No mail is sent.
- A report form starts with nothing chosen, unless "Registered" is the only choice, and never changes its choice. If that goes away, nothing is saved until the person chooses again, even if it comes back. The form and its note stay, even with no choice left.

### More time
- *Awaited news* is a pass or a late registration that waits to be confirmed, or a result that's owed for a sitting that the nurse registered for.
- An open offer that isn't met and has no chances is under "Check first" if awaited news could still save it, and otherwise under "Ask now". Its row under "Check first" names the awaited sitting with the earliest exam day, and then the lowest level. An offer with one chance is under "One chance left".
- An offer stays on the lists after its deadline, and after its nurse's account is disabled, until a coordinator closes it.
- Of the sittings that would help and report on the date to ask for, the row, the letter and the card's drawing name the same one. Ties go to a confirmed pass, a confirmed registration, a waiting one, the plan's pick, the lowest level, the earliest last day to register, the earliest exam day, and then the exam's name and the place, alphabetically.
- Awaited news that could help an offer brings a warning, which names the news and its sitting. If that reports in time, it's "More time may not be needed". If it reports later, but before the date to ask for or when there's no such date, it's that its results day "may be enough". Each names the sitting with the earliest results day, and a late registration for a day that's already a chance brings neither. Both are in the letter's dialog, outside the text that's sent. The first is also on the row under "One chance left", and the second on each row that offers a letter.
- Asking for more time sends no mail, and the deadline moves only when the employer's agreement is entered. A request or a refusal stops applying once the deadline has changed, even if it's changed back. The nurse sees each request and its answer, and the note on their offer.
- "Mark as asked" starts on the suggested date, and "Enter their answer" on the date that was asked for. Each stays open even if its row moves or leaves the list. If the offer itself has changed, the next press is stopped to say so.
- A request that's due to be chased stays under "Waiting for an answer", marked "Chase the answer".
- The count beside "More time" has each employer once who has an offer under "Ask now" or "Check first", or an answer to chase.

### Employers who accept only the JLPT
- The box starts unticked, and applies at once to all of that employer's offers, even met ones. "JLPT only" is then on their cards, which the nurse sees too, and in the table of employers.
- A report on another exam is in the inbox, but doesn't say that it matters for that employer. A pass or a fail in it uses up its day.
- On a card, another exam's reason for not counting, or for leaving the offer out of the plan, is "Not accepted by this employer", unless it's canceled. That comes before its level and its dates.
- Nobody unticks the box if their own confirmed pass in another exam would then meet an open offer of theirs that no JLPT pass has met, even a pass whose results aren't out because the clock was put back. They may make any other tick or untick, even one that changes their own count.

### Plans
- Only open offers that aren't met take part. A sitting serves an offer if it would count once the nurse's waiting registrations were confirmed. It serves it "If extended" if it would do so only with a later deadline: the date in a waiting request, or the suggested date under "Ask now" or "Check first".
- Each exam day from today on that has such a sitting gets a line. It picks the sitting that serves the most offers without an extension, and then the most offers. Ties go to a confirmed registration, a waiting one, the lowest level, the earliest last day to register, and then the exam's name and the place, alphabetically.
- With no registration for its pick, a line says "Switch", and names that day's other uncanceled sittings with a confirmed or waiting registration, or "Register" if there are none.
- A line is marked "Last chance" if it serves, without an extension, an offer whose only chance is that day.
- A line leaves out each offer that has a chance that day, and whose level or present deadline its sitting misses, or whose employer doesn't accept its exam. So an offer can be both left out and served "If extended".
- The plan is above the offers on a nurse's first screen and on their page, unless it's empty. Each line opens its sitting's report.
- A card advises registering for, switching to or sitting only the plan's picks, and says on which days the plan leaves its offer out. Its drawing has every sitting that counts, but says "Register by" only of a pick, and "Registration closes" of the others.

### Registrations and reminders
- "Registrations" has everyone's lines, except "Booked" ones that leave nothing out. They're grouped by sitting: earliest last day first, then by exam day, lowest level, exam name and place. Within a sitting, "Last chance" is first, and then names go alphabetically.
- The count beside its link has each nurse once who must "Register" or "Switch" with 14 days or fewer left, even if they've been reminded or can't be mailed.
- "Remind them" mails each nurse whose step for that sitting is "Register" or "Switch" at that moment, separately. The mail gives the sitting, its last day and a link to the app, and no employer or offer. No reminder is sent unasked, and if mail isn't set up, it's refused and nothing is noted.
- It skips anyone who was reminded of that sitting, by anybody, today or in the six days before. It also skips disabled accounts and unused invitations, whose rows say "Can't be mailed". It says how many were reminded and how many skipped, and a nurse with another step is neither.
- A reminder is dated from the day that it's noted, however late its mail goes, and each row shows its latest. The mail goes as it was written, even if the sitting, the plan or the account has changed since. If it's still waiting when that nurse is reminded of that sitting again, only the newer mail goes.
- Deleting a sitting deletes the dates of its reminders.
