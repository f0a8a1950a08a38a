# Reviews

## January 9, 2027, at cfec4e9
One bug was found. It needs two people acting on one sitting at about the same time.

### What was tried
These ran on the built server, with Chromium for the page, or in scenes where the date had to move. Only what's listed below went wrong.
- 240 random records, with ties, dates on each edge, every kind of report and "JLPT only" employers, against a model written from NOTES.md. It checked standings, dates to ask for, the list of registrations, and the plans that the page draws.
- Every export as a visitor and as a nurse, a demotion with a page open, double clicks, lost replies, and forms left open during someone else's change.
- Pages left open past midnight, other languages and time zones, odd names, and dates in 2000 and 2099.
- A relay that refuses a third of the addresses, restarts, a data file cut short, and two servers on one folder.
- 2,000 nurses and 3,000 offers, with an exam every week for two years. "Registrations" then has 115,000 rows, is 46 MB, and opens in 4 s.

### Bugs
**1. An open report form changes "Registered" to "Didn't sit it", and saves that.**
- **Input.** A JLPT N3 was held two days ago, and reports in 40 days. Ben has an N3 offer due in 60 days, and no report on it. On his page, a coordinator presses "Report", chooses "Registered" and types "No. 5678". Meanwhile Ben reports that registration himself. The coordinator presses "Record".
- **Right answer.** Nothing more is saved until the coordinator chooses again. They chose "Registered", and nobody said that Ben missed the exam. Once his registration is confirmed he has 1 chance.
- **What it did.** When Ben's report arrived, the form showed it, dropped "Registered" and selected "Didn't sit it" by itself. It kept the note and gave no warning. "Record" saved a confirmed "Didn't sit it" with the note "No. 5678". Ben has 0 chances and is under "Ask now", and he can't take that back.
- It also happens the other way around. If a coordinator records Ana's registration while her own form is open on "Registered", "Send to my coordinator" sends "Didn't sit it", and her 1 chance becomes 0.

### For the owner to decide
Each of these was seen, and the ticket, NOTES.md or README.md allows it or leaves it open. The most harmful is first.
1. **Should a request that can no longer help be flagged?** In the ticket's case 7, Sakura was asked for May 2 and is then ticked. On March 10, the last day to register for July's JLPT, nothing asks a coordinator to act, Ana's card doesn't give that day, and no reminder can be sent. When Sakura agrees on March 15, the date to ask for is January 24, 2028, and no longer August 25.
2. **Should a letter warn that it may not be needed at all?** Ana has one chance left, and a pass that waits to be confirmed and would meet her offer. Her row says "Ask for Jan 24, 2028", and neither it nor the letter's dialog mentions the pass. Under "Check first" the row does, but the dialog doesn't. Only a sitting that reports after the deadline brings a warning.
3. **May a coordinator clear the way for their own pass?** Ana has become a coordinator, and has an offer from a "JLPT only" employer. She unticks the box while her NAT-TEST pass is waiting, or renames that sitting "JLPT" before she reports it. Another coordinator confirms the pass, and her offer is met. An admin needs nobody else: she invited a second address of hers as a coordinator, and confirmed her own pass from there.
4. **Should a coordinator be told of mail that's refused?** With 14 of 43 addresses refused by the relay as unknown, "Remind them" counted all 43 as reminded, and a second press skipped them all. An invitation to peña@example.com, through a relay that takes only ASCII addresses, was accepted and never sent. Only the server's log shows either.
5. **Should invisible characters in a name be ignored?** "JLPT" pasted with a zero-width space, a soft hyphen or a direction mark looks like "JLPT", but is another exam. It then counts for no "JLPT only" offer.

A small thing: with two offers from one employer, the inbox says "Matters for Sakura and Sakura".

## January 9, 2027, at a83f41f
A second review, which looked where the first didn't. Two more bugs were found, both on "More time". No code has changed since the first review, so its bug and its questions stand.

### What was tried
These ran on the built server, with Chromium for the page, or in scenes. Only what's listed below went wrong.
- The advice, drawing and "Why … don't count" of 293 cards from random records, against their counts and plans. Also seven runs of random clicks and typing on the pages of three people.
- Books made by three earlier releases and opened by this one, with a page left open across the upgrade, and going back, which is refused.
- Invitations that are repeated, disabled, promoted or to odd addresses, and an ADMIN_EMAIL that's already someone's.
- Two people on one browser, Back after signing out, a session that ends during an edit, ten windows at once, and screens down to 320 pixels wide.
- Dialogs whose rows move, a row that changes under the pointer, two edits whose dates clash, and letters with `&`, `#` and Japanese in a mail link.
- A relay that defers or stalls on some addresses, and README.md's settings for a proxy, a missing disk and mail links.
- Each of the coordinator's lists with 2,000 nurses, 3,000 offers and 1,500 waiting reports. Each opened in about a second or less.

Backups and the Dockerfile weren't tried, since this toolchain lacks the extra tools that `stet deploy` needs.

### Bugs
**1. An open "Mark as asked" form changes its date, and saves a date that the employer was never asked for.**
- **Input.** It's January 9. Ben's N3 offer is due on January 29. He's booked on a JLPT N3 that was held on January 7 and reports on February 18, and the next is open and reports on April 19. Cora drafts the letter, which asks for February 18, and presses "Mark as asked". The form shows February 18. Meanwhile Ben reports "Didn't sit it". Cora submits the form.
- **Right answer.** February 18 is saved, or Cora is stopped and told of the change. The field is "You asked them to wait until", and later news can't change what she asked.
- **What it did.** The field changed to April 19 with no message, and the first press saved that. The history says that the employer "was asked to wait until Apr 19". "Enter their answer" then starts on "They agreed" and April 19, so saving it moved the deadline two months past the date in the letter.
- It needs no second person. With July's and December's JLPT from the ticket and an offer due on July 31, a form opened at 23:55 on March 10 shows August 25. Submitted ten minutes later, it saves January 24, 2028.

**2. "More time" says "Register by" of another city's sitting, for a nurse who's already booked.**
- **Input.** Enter a JLPT N3 in Cebu, and then one in Manila. Both close on January 19, are held on March 10 and report on April 19. Ana's N3 offer is due on February 28, and she has a confirmed registration in Manila. Open "More time" on January 9.
- **Right answer.** Her row names Manila and says "Booked", as it does if Manila was entered first. Her plan says "Booked", and "Registrations" has nothing for her to do.
- **What it did.** The row says "The results day of JLPT N3 in Cebu on Mar 10, 2027. Register by Jan 19, 2027." Her card draws Cebu, as "Open", and has the sitting that she's booked on only under "Why 1 other sitting doesn't count". The date to ask for is right.
- If she's booked on that day's N2 instead, her card says that more time "would bring in JLPT N2", but the row, the drawing and the letter to the employer name the N3.

### For the owner to decide
Each of these was seen, and NOTES.md or README.md allows it or leaves it open. The most harmful is first.
1. **Should "Didn't sit it" ever start out chosen?** From the exam day until the results, it's a booked nurse's only choice, and is already selected. Gia opened the report from her plan on the exam day, typed "Sat it today, room 4" and sent it without touching the choice. Her 1 chance became 0 at once.
2. **Should two nurses with one name be told apart?** Two called Maria Santos each reported a pass in one sitting. Their rows in the inbox are identical, and a nurse's page has no address. So a coordinator with one certificate in hand can confirm the other's pass.
3. **Should a pass be flagged if the nurse sat another exam that day?** Cel has a confirmed fail in a JLPT, and reported a pass in that day's NAT-TEST. The inbox didn't mention the fail, and confirming met her offer, though nobody can sit both.
4. **Should an early "no" still apply once the last chance is gone?** Midori refused while Eva had one chance left. When she missed that exam, her offer went straight to "Said no", and the count beside "More time" didn't change.
5. **Should a pass that's sent back still hold up a letter?** Dia's was sent back as "Blurred photo", and she had reported no registration. Her offer went to "Ask now" with no warning, and she isn't under "Results to chase".
6. **Should disabling an admin end the invitations that they sent?** One that invited another admin still worked afterward.

Two small things. In "Enter their answer", choosing "They said no" and then "They agreed" again puts the date that was asked for back in place of the one that was typed. And when an admin sends an invitation again, it takes the form's role, which starts as nurse.
