// The employers who should be asked for more time, and what they've answered.
import calls { Seen }
import time
import server/backend { Now, Staff, Tx }
import ../share/exams { Day }
import ../share/placements { Answer, Employer, Offer, Terms, TimeRequest, Urgency }
import ../share/reports { Entry }
import ./employers
import ./offers
import ./records { ListedOffer, Record }
import ./state { State }
import ./today

// `helpful` is the sitting that the shortest extension would bring in, and `unsettled` is one whose
// news could save the offer.
pub data Case {
  urgency: Urgency,
  listed: ListedOffer,
  employer: Employer,
  helpful: Entry?,
  unsettled: Entry?,
  may_manage: Bool,
}

pub data Cases { today: time.Date, cases: List<Case> }

// The earliest deadline comes first.
export query list(staff: Staff, db: State, now: Now) -> Cases {
  cases = records.everyone(db, staff, now).flat_map(record => cases_in(db, record))
  Cases {
    today: today.in_manila(now),
    cases: cases.sorted_by(it => it.listed.offer.terms.deadline),
  }
}

pub fn cases_in(db: State, record: Record) -> List<Case> {
  var cases = List<Case>()
  for listed in record.offers {
    (offer, goal) = (listed.offer, listed.offer.terms.goal())
    urgency = offer.urgency(listed.outlook.standing) else continue
    cases.push(Case {
      urgency,
      listed,
      employer: employers.find(db, offer.employer_id),
      helpful: goal.next_to_help(record.entries, record.today),
      unsettled: record.entries.first_where(entry => goal.hangs_on(entry, record.today)),
      may_manage: record.may_manage,
    })
  }

  cases
}

// Notes that the employer has been asked. The deadline stays until they agree.
export mutation ask(staff: Staff, edit db: State, edit tx: Tx, seen: Seen<Offer>, until: Day) {
  var offer = offers.find_as_seen(db, staff, tx, seen)
  if offer.is_closed { fail calls.invalid("That offer is closed.") }
  if offer.awaits_answer() { fail calls.invalid("The employer has already been asked.") }
  check_later(offer, until)
  asked_on = today.in_manila(tx.now)
  offer.requests.push(TimeRequest { asked_on, was_due: offer.terms.deadline, asked_for: until })
  offers.save(edit db, offer)
}

// An employer may agree to a different day than the one that was asked for.
export mutation agree(staff: Staff, edit db: State, edit tx: Tx, seen: Seen<Offer>, until: Day) {
  var offer = offers.find_as_seen(db, staff, tx, seen)
  check_later(offer, until)
  answer(edit offer, :agreed(until))
  offer.set_terms(Terms { ..offer.terms, deadline: until })
  offers.save(edit db, offer)
}

export mutation refuse(staff: Staff, edit db: State, edit tx: Tx, seen: Seen<Offer>) {
  var offer = offers.find_as_seen(db, staff, tx, seen)
  answer(edit offer, :refused)
  offers.save(edit db, offer)
}

// For a request that was noted by mistake.
export mutation forget(staff: Staff, edit db: State, edit tx: Tx, seen: Seen<Offer>) {
  var offer = offers.find_as_seen(db, staff, tx, seen)
  _ = take_request(edit offer)
  offers.save(edit db, offer)
}

fn answer(edit offer: Offer, given: Answer) {
  request = take_request(edit offer)
  offer.requests.push(TimeRequest { ..request, answer: given })
}

fn take_request(edit offer: Offer) -> TimeRequest {
  if not offer.awaits_answer() { fail calls.invalid("No request is waiting for an answer.") }
  offer.requests.pop() else panic("the last request is waiting")
}

fn check_later(offer: Offer, until: time.Date) {
  if until <= offer.terms.deadline {
    fail calls.invalid("Choose a day after the present deadline.", field: "until")
  }
}
