# Reviews

## January 9, 2027, at cfec4e9
One bug was found. It needs two people acting on one sitting at about the same time.

### What was tried
These ran on the built server, with Chromium for the page, or in scenes where the date had to move. Only what's listed below went wrong.
- 240 random records, with ties, dates on each edge, every kind of report and "JLPT only" employers, against a model written from NOTES.md. It checked standings, dates to ask for, the list of registrations, and the plans that the page draws.
- Every export as a visitor and as a nurse, a demotion with a page open, double clicks, lost replies, and forms left open during someone else's change.
- Pages left open past midnight, other languages and time zones, odd names, and dates in 2000 and 2099.
- A relay that refuses a third of the addresses, restarts, a data file cut short, and two servers on one folder.
- 2,000 nurses and 3,000 offers, with an exam every week for two years. "Registrations" then has 115,000 rows, is 46 MB, and opens in 4 s.

### Bugs
**1. An open report form changes "Registered" to "Didn't sit it", and saves that.**
- **Input.** A JLPT N3 was held two days ago, and reports in 40 days. Ben has an N3 offer due in 60 days, and no report on it. On his page, a coordinator presses "Report", chooses "Registered" and types "No. 5678". Meanwhile Ben reports that registration himself. The coordinator presses "Record".
- **Right answer.** Nothing more is saved until the coordinator chooses again. They chose "Registered", and nobody said that Ben missed the exam. Once his registration is confirmed he has 1 chance.
- **What it did.** When Ben's report arrived, the form showed it, dropped "Registered" and selected "Didn't sit it" by itself. It kept the note and gave no warning. "Record" saved a confirmed "Didn't sit it" with the note "No. 5678". Ben has 0 chances and is under "Ask now", and he can't take that back.
- It also happens the other way around. If a coordinator records Ana's registration while her own form is open on "Registered", "Send to my coordinator" sends "Didn't sit it", and her 1 chance becomes 0.

### For the owner to decide
Each of these was seen, and the ticket, NOTES.md or README.md allows it or leaves it open. The most harmful is first.
1. **Should a request that can no longer help be flagged?** In the ticket's case 7, Sakura was asked for May 2 and is then ticked. On March 10, the last day to register for July's JLPT, nothing asks a coordinator to act, Ana's card doesn't give that day, and no reminder can be sent. When Sakura agrees on March 15, the date to ask for is January 24, 2028, and no longer August 25.
2. **Should a letter warn that it may not be needed at all?** Ana has one chance left, and a pass that waits to be confirmed and would meet her offer. Her row says "Ask for Jan 24, 2028", and neither it nor the letter's dialog mentions the pass. Under "Check first" the row does, but the dialog doesn't. Only a sitting that reports after the deadline brings a warning.
3. **May a coordinator clear the way for their own pass?** Ana has become a coordinator, and has an offer from a "JLPT only" employer. She unticks the box while her NAT-TEST pass is waiting, or renames that sitting "JLPT" before she reports it. Another coordinator confirms the pass, and her offer is met. An admin needs nobody else: she invited a second address of hers as a coordinator, and confirmed her own pass from there.
4. **Should a coordinator be told of mail that's refused?** With 14 of 43 addresses refused by the relay as unknown, "Remind them" counted all 43 as reminded, and a second press skipped them all. An invitation to peña@example.com, through a relay that takes only ASCII addresses, was accepted and never sent. Only the server's log shows either.
5. **Should invisible characters in a name be ignored?** "JLPT" pasted with a zero-width space, a soft hyphen or a direction mark looks like "JLPT", but is another exam. It then counts for no "JLPT only" offer.

A small thing: with two offers from one employer, the inbox says "Matters for Sakura and Sakura".
