# Notes

## Open questions
The brief is silent on these. Each has the answer that the app gives today.

- **Are two sittings on one day two chances?** No, since nobody can sit both. Both are shown as usable, and they add one to the count.
- **Is a nurse "already booked" on their own word?** No. Once registration has closed, a sitting counts only after a coordinator has confirmed the registration. A count that's too high would keep an employer from being asked in time.
- **When should an employer be asked for more time?** When an open offer isn't met and has no chances left. Offers with one chance left are listed apart, as an early warning.
- **Do employers accept every exam?** The app takes it that they do. A coordinator enters each sitting with the JLPT level that it certifies, so should enter only exams that the employers accept.
- **Whose midnight ends a day?** Manila's, for every date, including an employer's deadline.

## Who may do what
| | Nurse | Coordinator | Admin |
|-|-|-|-|
| See the exam sittings | yes | yes | yes |
| See offers and reports | their own | everyone's | everyone's |
| See employers' contact details | no | yes | yes |
| Report a registration or a result | their own | their own | their own |
| Confirm, send back or record a report | no | anyone's but their own | anyone's but their own |
| Enter offers, and requests for more time | no | anyone's but their own | anyone's but their own |
| Enter sittings and employers | no | yes | yes |
| Invite and disable people | no | nurses | anyone else |
| Give roles | no | no | anyone else's |

A visitor sees only the sign-in form. Nobody joins without an invitation.

## Rules that always hold
1. A sitting counts for an offer only if it tests the offer's level or a higher one, its results come out by the offer's deadline, and its registration is still open or the nurse is booked on it.
2. A sitting that's canceled, whose results day has passed, or for which the nurse has given a result, is never a chance left.
3. An offer is met only by a confirmed pass, at its level or a higher one, whose results came out by its deadline.
4. A nurse's own word never adds a chance or meets an offer.
5. No open offer runs out of chances without its employer being listed.
6. A nurse sees only their own offers and reports.
7. Nobody confirms their own pass, or any other report of their own, even if they've become a coordinator.
8. A nurse changes only their own reports, and never one that's confirmed.
9. Only a coordinator changes sittings, employers and offers, and nobody changes their own offer.
10. Nobody reports a pass or a fail before the results day, or a missed exam before the exam day.
11. Once someone has reported on a sitting, it isn't deleted and its level doesn't change.
12. An offer's employer is never deleted.
