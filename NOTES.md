# Notes

## Open questions
- Should a late registration that's still waiting decide which sitting "More time" names? The ticket prefers "a waiting one" among the sittings that would help, but a late one doesn't help until it's confirmed (rule 4). So its sitting isn't named, and until then the row can say to register in another city.

## Who may do what
| | Nurse | Coordinator | Admin |
|-|-|-|-|
| See the exam sittings | yes | yes | yes |
| See offers and reports | their own | everyone's | everyone's |
| See a plan | their own | everyone's | everyone's |
| See "Registrations" and its count, and send reminders | no | yes | yes |
| See employers' contact details | no | yes | yes |
| Report a registration or a result | their own | their own | their own |
| Confirm, send back or record a report | no | anyone's but their own | anyone's but their own |
| Enter offers, and requests for more time | no | anyone's but their own | anyone's but their own |
| Enter sittings and employers | no | yes | yes |
| Tick or untick "Accepts only the JLPT" | no | unless that would meet their own offer | unless that would meet their own offer |
| Edit, cancel or restore a sitting | no | unless they have a report on it | unless they have a report on it |
| Invite and disable people | no | nurses | anyone else |
| Correct a name | no | a nurse's or their own | anyone's |
| Give roles | no | no | anyone else's |

A visitor sees only the sign-in form. Nobody joins without an invitation.

## Rules that always hold
1. A sitting counts for an offer only if it tests the offer's level or a higher one, its results come out by the offer's deadline, and its registration is still open or the nurse is booked on it.
2. A sitting that's canceled, whose results day has passed, or for which the nurse has given a result, is never a chance left. Nor is one on the same day as an exam that they've passed or failed.
3. An offer is met only by a confirmed pass, at its level or a higher one, whose results are out, and came out by its deadline.
4. A nurse's own word never adds a chance or meets an offer.
5. No open offer runs out of chances without its employer being listed.
6. A nurse sees only their own offers and reports.
7. Nobody confirms their own pass, or any other report of their own, even if they've become a coordinator.
8. A nurse changes only their own reports, and never one that's confirmed.
9. Only a coordinator changes sittings, employers and offers, and nobody changes their own offer.
10. Nobody reports a pass or a fail before the results day, or a missed exam before the exam day.
11. Once someone has reported on a sitting, it isn't deleted and its level doesn't change.
12. Once a pass or a fail has been reported, and until it's sent back or taken back, its sitting isn't canceled and its results day isn't moved past today.
13. An employer or a nurse who has an offer is never deleted.
14. No change that a person makes ever meets an offer of their own.
15. Nobody edits, cancels or restores a sitting while they have a report of their own on it that hasn't been sent back. They're told that another coordinator has to.
16. No change leaves a "Didn't sit it" newly standing for an exam day after the day that it was reported.
17. Nobody is shown a letter without a warning, if awaited news could bring its date forward, meet its offer or add a chance in time.
18. A plan never picks two sittings on one day, nor says to register for one that's closed or canceled.
19. Every chance whose exam day hasn't passed stays on the list of registrations, served or left out, until a confirmed booking covers it.
20. Nobody is reminded of one sitting twice in seven days.
21. While an employer's "Accepts only the JLPT" is ticked, no other exam counts for, meets or serves their offers.
22. One employer's box never changes the count or standing of another employer's offer.
23. A form saves only the news and the date that its user opened it with or entered.
24. No pass or fail is reported, recorded or confirmed while that nurse has another, waiting or confirmed, for that exam day.
25. The sitting that a letter names never depends on the order of entry.

## Other rules
- Every day ends at midnight in Manila, including an employer's deadline.
- An employer accepts every exam in the book, unless they're marked as accepting only the JLPT. A coordinator enters each sitting with the JLPT level that it certifies, so should enter only such exams.
- Two sittings on one day are both shown as usable, but add one to the count. A booking at a lower level doesn't rule out a higher sitting on the same day, since the nurse may be able to switch.
- Once registration has closed, a nurse is booked only after a coordinator has confirmed the registration.
- Both deadlines include their last day. A booked sitting counts through its results day, and after that its result is listed as one to chase.
- A result ends that chance as soon as it's reported. If it's sent back or taken back, it's as if it hadn't been reported.
- A second pass or fail for one exam day is refused with the name of the other sitting, whose report has to be taken back or sent back first. The form says so in place of those two choices. Registrations and "Didn't sit it" are unaffected.
- An older book or a corrected exam day can leave two such results. Both stay as they are, and count as before, but one that's waiting can't be confirmed until the other has gone.
- A registration can be reported after registration has closed, until the results are out. The coordinator is shown that it came late. A result needs no registration.
- If the server's clock is put back to before a pass's results day, the pass shows as "Results not out yet" and meets no offer until then.
- A pass counts by the day that its results came out, however late it's confirmed.
- A coordinator can record news for a nurse, which is confirmed at once, and can undo a confirmation by sending the report back with a reason.
- When an exam day is moved to after the day on which a "Didn't sit it" was reported, the same change sends that report back, confirmed or not, in the editor's name and with the reason "The exam was put off." Registrations stay as they are, and moving the day back doesn't restore the report.
- A "Didn't sit it" that an earlier release left standing for a later exam day stays until it's sent back, taken back, or that day moves again. It can't be confirmed before the exam day.
- An employer should be asked for more time when an open offer isn't met and has no chances left. Offers with one chance left are listed apart, as an early warning.
- An offer with no chances is listed under "Check first", and not "Ask now", while a missing or unconfirmed report could still save it. That's a pass or a late registration that waits to be confirmed, or a result that's owed for a sitting that the nurse registered for.
- Of the sittings that would help and report on the date to ask for, the row, the letter and the card's drawing name the same one. Ties go to a confirmed pass, a confirmed registration, a waiting one, the plan's pick, the lowest level, the earliest last day to register, the earliest exam day, and then the exam's name and the place, alphabetically.
- The kinds of news that put an offer under "Check first", in a sitting that reports after the deadline, bring a warning if they could make the date to ask for earlier, or supply one when there's none. It names the sitting, what's awaited, and its results day. Of several such sittings, it names one with the earliest results day. A sitting that's too low brings none, and nor does a late registration for a day that's already a chance. That a report might be sent back isn't awaited news.
- That warning is on the offer's row in "Ask now", "Check first" and "One chance left", and in the letter's dialog, outside the text that's sent. It changes neither the offer's part, the suggested date nor the letter.
- "More time may not be needed" is a second warning, of the same kinds of news in a sitting that reports in time. It names what's awaited and the sitting, which is one with the earliest results day. A late registration for a day that's already a chance brings none.
- It's on the row under "One chance left", and in the letter's dialog there and under "Check first", outside the text that's sent. Both warnings can show, and it changes no part, count or date. The row under "Check first" names the awaited sitting with the earliest exam day, which may be another.
- A waiting request is due to be chased from the 14th day after it was made. If it was made before the deadline day, and that day comes sooner, it's due from then. The offer stays under "Waiting for an answer", and is marked "Chase the answer" until the request stops waiting or the offer leaves the list.
- The count beside "More time" has each employer once who has an offer under "Ask now" or "Check first", or an answer to chase.
- Asking for more time doesn't move a deadline, and sends no mail. The deadline moves when the employer's agreement is entered. A request or a refusal stops applying once the deadline has changed, even if it's changed back.
- An offer stays on the lists after its deadline, and after its nurse's account is disabled, until a coordinator closes it.
- A nurse sees the note on their offer, and each request for more time with its answer.
- Above the offers, a nurse's first screen lists each sitting that "My exams" marks "Sent back", with the coordinator's reason and a button that opens the report. That holds even if the sitting counts for no offer, or they have none. The notice goes when the mark does, and no mail is sent.
- The same sitting, employer or offer can't be entered twice, nor made by an edit or an extension. Offers are the same if their nurse, employer, position, level and deadline are, even if one is closed. Names are the same whatever their case, the width of their letters, or the spaces in a gap.
- Dates are from 2000 to 2099.
- Inviting someone again sends a new link, and is refused if it gives their address another name.
- An invitation can't be withdrawn once the nurse has an offer or a report. Disable the account instead.
- An address can't be corrected. Whoever gets the link can see that record until the invitation is withdrawn or the account is disabled. README.md says what to do.

### Open forms
- A report form starts with nothing chosen, unless "Registered" is the only choice. It never changes its choice. If that goes away, nothing is saved until the person chooses again, even if it comes back. The form and its note stay, even with no choice left.
- "Mark as asked" starts on the suggested date, and "Enter their answer" on the date that was asked for. Each stays open with that date, or the one that's typed, even if its row moves or leaves the list. If the offer itself has changed, the next press is stopped to say so.

### Employers who accept only the JLPT
- The box starts unticked, also in an older book. It applies at once to all of that employer's offers, even met ones, and changes no report, deadline or request for more time.
- A sitting is the JLPT if its exam's name is "JLPT", compared as other names are. Any other name, such as "JLPT mock", is another exam, so renaming a sitting can change counts.
- For such an employer's offer, another exam brings no "Waiting for news", warning or date to ask for, and serves it in no plan, even "If extended". A report on it stays in the inbox, but doesn't say that it matters for that employer.
- A pass or a fail in another exam still uses up its day, and a nurse can still report any exam.
- Nobody unticks the box if their own confirmed pass in another exam would then meet an open offer of theirs that no JLPT pass has met. They're told that another coordinator has to. That includes a pass whose results aren't out yet because the server's clock was put back. Any other tick or untick is a change to the employer, and not to their own offer, even if it changes their own count.
- "JLPT only" is on each of those offers' cards, which the nurse sees too, and in the table of employers.
- On the card, another exam's reason for not counting is "Not accepted by this employer", unless it's canceled. That comes before its level and its dates, also where the card says why the plan leaves the offer out.

### Plans
- Only open offers that aren't met take part. A sitting serves an offer if it would count once the nurse's waiting registrations were confirmed. It serves it "If extended" if it would do so only with a later deadline: the date in a waiting request, or the suggested date under "Ask now" or "Check first".
- A plan has one line for each exam day, from today on, with a sitting that serves an offer, earliest first. The line picks the sitting that serves the most offers without an extension, and then the most offers. Ties go to a confirmed registration, a waiting one, the lowest level, the earliest last day to register, and then the exam's name and the place, alphabetically.
- Alphabetical order ignores case and accents, and puts "Hall 2" before "Hall 10". Names that it can't tell apart go by their exact spelling.
- A line's step is "Booked" if its registration is confirmed, and "To be confirmed" if that's waiting. Otherwise it's "Switch", which names that day's other uncanceled sittings with a confirmed or waiting registration, or "Register" if there are none.
- A line is marked "Last chance" if it serves, without an extension, an offer whose only chance is that day. A late registration isn't a chance until it's confirmed.
- A line leaves out each offer that has a chance that day, and whose level or present deadline its sitting misses, or whose employer doesn't accept its exam. So an offer can be both left out and served "If extended".
- The plan is above the offers on a nurse's first screen and on their page, unless it's empty. Each line opens its sitting's report. A plan changes no count, standing or suggested date, though it can decide which exam a letter names.
- A card advises registering for, switching to or sitting only the plan's picks, and says on which days the plan leaves its offer out. Its drawing still has every sitting that counts, but says "Register by" only of a pick, and "Registration closes" of the others.

### Registrations and reminders
- "Registrations" has everyone's lines, except "Booked" ones that leave nothing out. They're grouped by sitting: earliest last day first, then by exam day, lowest level, exam name and place. Within a sitting, "Last chance" is first, and then names go alphabetically.
- The count beside its link has each nurse once who must "Register" or "Switch" with 14 days or fewer left, even if they've been reminded or can't be mailed.
- "Remind them" mails each nurse whose step for that sitting is "Register" or "Switch" at that moment, separately. The mail gives the sitting, its last day and a link to the app, and no employer or offer. No reminder is sent unasked.
- It skips anyone who was reminded of that sitting, by anybody, today or in the six days before. It also skips disabled accounts and unused invitations, whose rows say "Can't be mailed". It says how many were reminded and how many skipped, and a nurse with another step is neither.
- If mail isn't set up, it's refused, and nothing is noted.
- A reminder is dated, and its seven days are counted, from the day that it's noted, however late its mail goes. Each row shows its latest. Its mail is tried until the relay takes it, and goes as it was written, even if the sitting, the plan or the account has changed since. If it's still waiting when that nurse is reminded of that sitting again, only the newer mail goes.
- Reminders never prevent deleting a sitting, and their dates go with it.
