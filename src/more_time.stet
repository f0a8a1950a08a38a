// The employers who should be asked for more time, and what they've answered.
import calls { Seen }
import time
import server/backend { Now, Staff, Tx }
import ../share/exams { Day }
import ../share/extensions
import ../share/nurses { Record }
import ../share/placements { Answer, Case, Offer, Terms, TimeRequest, Urgency }
import ../share/plans { Line }
import ../share/warnings
import ./book
import ./employers
import ./offers
import ./records
import ./state { State }
import ./today

pub data Cases { today: time.Date, cases: List<Case> }

// The earliest deadline comes first.
export query list(staff: Staff, db: State, now: Now) -> Cases {
  spec day = today.in_manila(now)

  // The server only lets in staff whose rank is above 0.
  claim if book.is_sound(db) and staff.role > 0 {
    succeeds and every id: Text {
      if book.offer(db, id) is some(offer) { is_listed_if_due(db, offer, result.cases, day) }
    }
  }

  claim if succeeds and staff.role > 0 {
    every case in result.cases { is_true_case(db, case, day) }
  }

  claim if succeeds {
    every i in 1..result.cases.size {
      result.cases[i - 1].listed.offer.terms.deadline <= result.cases[i].listed.offer.terms.deadline
    }
  }

  by_person =
    records.summarize_everyone(db, staff, now, record => cases_in(db, record, record.plan()))
  cases = by_person.flatten()
  proof if staff.role > 0 {
    records.flattening_loses_nobody(
      db,
      by_person,
      cases,
      offer => place_of(db, offer, day) is not none,
      (case, offer) => case.listed.offer == offer,
    )
  }

  Cases {
    today: today.in_manila(now),
    cases: cases.sorted_by(it => it.listed.offer.terms.deadline),
  }
}

// `plan` is the record's, and only decides which sitting is named.
pub fn cases_in(db: State, record: Record, plan: [Line]) -> List<Case> {
  spec is_true = records.is_true_record(db, record, record.nurse_id, record.today)
  claim if is_true and book.is_sound(db) { succeeds }
  claim if succeeds and is_true {
    every id: Text {
      if book.offer(db, id) is some(offer) and offer.nurse_id == record.nurse_id {
        is_listed_if_due(db, offer, result, record.today)
      }
    }
  }

  claim if succeeds and is_true {
    every case in result { is_true_case(db, case, record.today) }
  }

  (entries, picks, day) = (record.entries, plans.picks(plan), record.today)
  var cases = List<Case>()
  for listed in record.offers {
    (offer, goal) = (listed.offer, listed.goal())

    // The claims go by the book's entries, which the record has in another order.
    spec saved = book.entries(db, record.nurse_id)
    prove if is_true {
      offer.urgency(listed.outlook.standing) == place_of(db, offer, day)
    } by {
      placements.each_offer_has_its_place(offer, listed.is_jlpt_only, entries, saved, day)
    }

    urgency = offer.urgency(listed.outlook.standing) else continue
    var case = Case {
      urgency,
      listed,
      employer: employers.find(db, offer.employer_id),
      helpful: extensions.sitting_to_name(goal, entries, picks, day),
      sooner: none,
      reprieve: warnings.reprieve(goal, entries, day),
      unsettled: goal.first_unsettled(entries, day),
      may_manage: record.may_manage,
    }

    case.sooner = warnings.sooner(goal, case.date_to_ask(), entries, day)
    prove if is_true { is_true_case(db, case, day) } by {
      extensions.order_changes_no_date(entries, saved, goal, day)
      warnings.order_changes_no_warning(entries, saved, goal, day)
    }

    cases.push(case)
  }

  cases
}

spec fn place_of(db: State, offer: Offer, day: time.Date) -> Urgency? {
  is_jlpt_only = book.is_jlpt_only(db, offer.employer_id)
  placements.place_by_the_rules(offer, is_jlpt_only, book.entries(db, offer.nurse_id), day)
}

spec fn is_listed_if_due(db: State, offer: Offer, cases: [Case], day: time.Date) -> Bool {
  place_of(db, offer, day) is none or any case in cases { case.listed.offer == offer }
}

// The case is about an offer in the book. It's in the right part, under the right employer, and
// has the right date to ask for, a fit sitting to name, and the right warnings.
spec fn is_true_case(db: State, case: Case, day: time.Date) -> Bool {
  (offer, suggested) = (case.listed.offer, case.helpful?.sitting.details.results_on)
  (entries, goal) = (book.entries(db, offer.nurse_id), book.goal(db, offer))
  book.offer(db, offer.id) == offer
    and case.urgency == place_of(db, offer, day)
    and case.employer.id == offer.employer_id
    and case.employer.details == db.employers.row(offer.employer_id)?.details
    and extensions.is_date_to_ask(suggested, entries, goal, day)
    and (case.helpful is not some(named) or extensions.is_fit_to_name(named, entries, goal, day))
    and warnings.is_earliest_sooner(case.sooner, suggested, entries, goal, day)
    and warnings.is_earliest_reprieve(case.reprieve, entries, goal, day)
}

// Notes that the employer has been asked. The deadline stays until they agree.
export mutation ask(staff: Staff, edit db: State, edit tx: Tx, seen: Seen<Offer>, until: Day) {
  var offer = offers.find_as_seen(db, staff, tx, seen)
  if offer.is_closed { fail calls.invalid("That offer is closed.") }
  if offer.awaits_answer() { fail calls.invalid("The employer has already been asked.") }
  check_later(offer, until)
  asked_on = today.in_manila(tx.now)
  offer.requests.push(TimeRequest { asked_on, was_due: offer.terms.deadline, asked_for: until })
  offers.save(edit db, offer)
}

// An employer may agree to a different day than the one that was asked for.
export mutation agree(staff: Staff, edit db: State, edit tx: Tx, seen: Seen<Offer>, until: Day) {
  var offer = offers.find_as_seen(db, staff, tx, seen)
  check_later(offer, until)
  answer(edit offer, :agreed(until))
  offer.set_terms(Terms { ..offer.terms, deadline: until })
  offers.save(edit db, offer)
}

export mutation refuse(staff: Staff, edit db: State, edit tx: Tx, seen: Seen<Offer>) {
  var offer = offers.find_as_seen(db, staff, tx, seen)
  answer(edit offer, :refused)
  offers.save(edit db, offer)
}

// For a request that was noted by mistake.
export mutation forget(staff: Staff, edit db: State, edit tx: Tx, seen: Seen<Offer>) {
  var offer = offers.find_as_seen(db, staff, tx, seen)
  _ = take_request(edit offer)
  offers.save(edit db, offer)
}

fn answer(edit offer: Offer, given: Answer) {
  request = take_request(edit offer)
  offer.requests.push(TimeRequest { ..request, answer: given })
}

fn take_request(edit offer: Offer) -> TimeRequest {
  if not offer.awaits_answer() { fail calls.invalid("No request is waiting for an answer.") }
  offer.requests.pop() else panic("the last request is waiting")
}

fn check_later(offer: Offer, until: time.Date) {
  if until <= offer.terms.deadline {
    fail calls.invalid("Choose a day after the present deadline.", field: "until")
  }
}
