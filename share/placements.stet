// Employers and their offers, as both the server and the page know them.
import email { Email }
import time
import ./chances { Goal, Outlook, Standing }
import ./exams { Day, Level, Name }
import ./reports { Entry, Note }

// `contact` is the person to write to.
pub data EmployerDetails {
  name: Name,
  city: Name,
  contact: Name? = none,
  email: Email? = none,
  is_jlpt_only: Bool = false,
}

pub data Employer { key id: Text, details: EmployerDetails }

// The job, and what the nurse has to do to get it. The nurse sees the note.
pub data Terms { position: Name, level: Level, deadline: Day, note: Note = "" }

pub fn Terms.goal(self, is_jlpt_only: Bool) -> Goal {
  Goal { level: @level, deadline: @deadline, is_jlpt_only }
}

pub type Answer = waiting | agreed(until: time.Date) | refused

// A request to move the deadline from `was_due` to `asked_for`. It `has_lapsed` once the deadline
// has moved, even if that's later put back.
pub data TimeRequest {
  asked_on: time.Date,
  was_due: time.Date,
  asked_for: time.Date,
  answer: Answer = :waiting,
  has_lapsed: Bool = false,
}

// An offer is closed when the employer withdraws it or the nurse turns it down.
pub data Offer {
  key id: Text,
  nurse_id: Text,
  employer_id: Text,
  terms: Terms,
  is_closed: Bool,
  requests: List<TimeRequest>,
}

// An offer, with all that its nurse may know of the employer.
pub data ListedOffer {
  offer: Offer,
  nurse: Text,
  employer: Text,
  city: Text,
  is_jlpt_only: Bool,
  outlook: Outlook,
}

pub fn ListedOffer.goal(self) -> Goal { @offer.terms.goal(@is_jlpt_only) }

pub fn Offer.outlook(self, is_jlpt_only: Bool, entries: [Entry], today: time.Date) -> Outlook {
  spec goal = Goal { level: @terms.level, deadline: @terms.deadline, is_jlpt_only }
  claim result
    == if @is_closed {
      Outlook { standing: :closed, chances: 0 }
    } else {
      goal.outlook(entries, today)
    }

  if @is_closed { return Outlook { standing: :closed } }
  @terms.goal(is_jlpt_only).outlook(entries, today)
}

// ## Asking for more time

pub fn Offer.set_terms(edit self, terms: Terms) {
  if terms.deadline != @terms.deadline {
    @requests = @requests.map(request => TimeRequest { ..request, has_lapsed: true })
  }

  @terms = terms
}

// A request stops applying once the deadline has moved, however that happened. In a row that was
// saved before there was `has_lapsed`, only the dates show that.
pub fn Offer.current_request(self) -> TimeRequest? {
  last = try @requests.last()
  if last.has_lapsed or last.was_due != @terms.deadline { return none }
  if last.answer is :agreed(_) { none } else { last }
}

pub fn Offer.awaits_answer(self) -> Bool { @current_request()?.answer == :waiting }

const days_to_answer = 14

// A request that was made on or after the deadline day gets the whole time.
pub fn Offer.is_due_to_chase(self, today: time.Date) -> Bool {
  claim result == should_be_chased(self, today)

  // No employer is chased on the day that they were asked, or once they've answered.
  claim if result {
    @requests.last() is some(it) and it.answer == :waiting and it.asked_on < today
  }

  request = @current_request() else return false
  request.answer == :waiting
    and (time.days_between(request.asked_on, today) >= days_to_answer
      or request.asked_on < @terms.deadline <= today)
}

// The parts of the list of employers, in the order that they're shown.
pub type Urgency = ask_now | check_first | asked | ask_soon | refused

// Returns none for an offer that isn't on the list.
pub fn Offer.urgency(self, standing: Standing) -> Urgency? {
  urgency_for(standing, @current_request()?.answer)
}

table urgency_for(standing: Standing, answer: Answer?) -> Urgency? {
  :met or :closed        | _              => none
  _                      | some(:waiting) => :asked
  :on_track              | _              => none
  :last_chance           | some(_)        => none
  :last_chance           | none           => :ask_soon
  _                      | some(_)        => :refused
  :unsettled             | none           => :check_first
  :overdue or :no_chance | none           => :ask_now
}

// An offer on the list of employers. `helpful` is the sitting to name beside the date to ask for,
// `sooner` and `reprieve` are the two warnings, and `unsettled` is the sitting that a row under
// "Check first" names.
pub data Case {
  urgency: Urgency,
  listed: ListedOffer,
  employer: Employer,
  helpful: Entry?,
  sooner: Entry?,
  reprieve: Entry?,
  unsettled: Entry?,
  may_manage: Bool,
}

pub fn Case.date_to_ask(self) -> time.Date? { @helpful?.sitting.details.results_on }

// ## The rules, as NOTES.md gives them
// These share no code with what they check, so that one slip can't change both.

// Whether the employer's latest word, or lack of one, is about the deadline that the offer has now.
spec fn is_latest_answer(offer: Offer, answer: Answer) -> Bool {
  offer.requests.last() is some(request)
    and request.answer == answer
    and request.was_due == offer.terms.deadline
    and not request.has_lapsed
}

spec fn should_be_chased(offer: Offer, today: time.Date) -> Bool {
  asked = offer.requests.last()?.asked_on.day_number() else return false
  deadline = offer.terms.deadline.day_number()
  due = if asked < deadline { min(asked + 14, deadline) } else { asked + 14 }
  is_latest_answer(offer, :waiting) and today.day_number() >= due
}

// Where the offer belongs on the list of employers, or none if it's not to be listed.
pub spec fn place_by_the_rules(
  offer: Offer,
  is_jlpt_only: Bool,
  entries: [Entry],
  today: time.Date,
) -> Urgency? {
  opaque

  goal = Goal { level: offer.terms.level, deadline: offer.terms.deadline, is_jlpt_only }
  standing = chances.standing_by_the_rules(entries, goal, today)
  if offer.is_closed or standing is :met { return none }
  if is_latest_answer(offer, :waiting) { return :asked }
  if standing is :on_track { return none }

  was_refused = is_latest_answer(offer, :refused)
  if standing is :last_chance {
    return if was_refused { none } else { :ask_soon }
  }

  if was_refused { return :refused }
  if standing is :unsettled { :check_first } else { :ask_now }
}

pub proof fn each_offer_has_its_place(
  offer: Offer,
  is_jlpt_only: Bool,
  entries: [Entry],
  reordered: [Entry],
  today: time.Date,
) {
  require is_permutation(entries, reordered)
  claim offer.urgency(offer.outlook(is_jlpt_only, entries, today).standing)
    == place_by_the_rules(offer, is_jlpt_only, reordered, today)

  chances.order_changes_no_standing(entries, reordered, offer.terms.goal(is_jlpt_only), today)
}

// No open offer runs out of chances without being listed, and a coordinator is never told to ask
// at once about one that's safe.
pub proof fn nobody_is_forgotten(
  offer: Offer,
  is_jlpt_only: Bool,
  entries: [Entry],
  today: time.Date,
) {
  spec goal = Goal { level: offer.terms.level, deadline: offer.terms.deadline, is_jlpt_only }
  spec is_stranded = not offer.is_closed and every entry in entries {
    not goal.counts(entry, today) and not goal.is_met_by(entry, today)
  }

  spec urgency = offer.urgency(offer.outlook(is_jlpt_only, entries, today).standing)
  claim if is_stranded { urgency is some(:ask_now | :check_first | :asked | :refused) }

  // Only a request about the present deadline excuses a coordinator from acting.
  spec was_asked = any request in offer.requests {
    request.was_due == offer.terms.deadline
      and not request.has_lapsed
      and request.answer is :waiting | :refused
  }

  claim if is_stranded and not was_asked { urgency is some(:ask_now | :check_first) }
  claim if urgency is some(:ask_now | :check_first) { is_stranded }
}
