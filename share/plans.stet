// Picks the one sitting that a nurse should take on each exam day, given all of their offers.
import time
import extra/text_order
import ./chances { Goal }
import ./exams { Sitting }
import ./placements { ListedOffer }
import ./reports { Entry }

pub table Step    | label: Str        | needs_registering: Bool {
  booked          | "Booked"          | false
  to_be_confirmed | "To be confirmed" | false
  switch          | "Switch"          | true
  register        | "Register"        | true
}

// An offer, as a line names it.
pub data Stake { key offer_id: Text, employer: Text, goal: Goal }

// What to do about a sitting, and why. It `serves` some offers as they stand, and others only
// `if_extended`. `instead_of` has the registrations to switch from.
pub data Reasons {
  step: Step,
  instead_of: List<Sitting>,
  serves: List<Stake>,
  if_extended: List<Stake>,
  leaves_out: List<Stake>,
  is_last_chance: Bool,
}

pub data Line { sitting: Sitting, reasons: Reasons }

// An offer that takes part. `hoped` is its goal with the later deadline, if it has one.
data Need { stake: Stake, hoped: Goal, chance_days: List<time.Date> }

// The earliest exam day comes first.
pub fn plan(offers: [ListedOffer], entries: [Entry], today: time.Date) -> List<Line> {
  needs = offers.filter(it => it.outlook.standing.is_running).map(it => need_of(it, entries, today))
  candidates = entries.filter(entry => {
    exam_day(entry) >= today and needs.any(need => would_count(need.hoped, entry, today))
  })

  Set.of(candidates.map(exam_day)).into_list().sorted().map(day => {
    pick = candidates.filter(it => exam_day(it) == day).min_by(it => rank(it, needs))
      else panic("each of these days has a candidate")
    line_for(pick, needs, entries)
  })
}

fn exam_day(entry: Entry) -> time.Date { entry.sitting.details.held_on }

fn need_of(listed: ListedOffer, entries: [Entry], today: time.Date) -> Need {
  (offer, goal) = (listed.offer, listed.offer.terms.goal())
  later = match offer.urgency(listed.outlook.standing) {
    some(:asked) => offer.current_request()?.asked_for
    some(:ask_now | :check_first) => goal.next_to_help(entries, today)?.sitting.details.results_on
    else => none
  }

  Need {
    stake: Stake { offer_id: offer.id, employer: listed.employer, goal },
    hoped: Goal { ..goal, deadline: later else goal.deadline },
    chance_days: goal.exam_days(entries, today),
  }
}

// Whether the sitting would count once a waiting registration was confirmed.
fn would_count(goal: Goal, entry: Entry, today: time.Date) -> Bool {
  goal.fits(entry) and entry.status(today) is :open | :applied | :booked | :booking_unconfirmed
}

// The least is the best.
fn rank(entry: Entry, needs: [Need]) -> (Int, Int, Int, Int, time.Date, Text, Text) {
  details = entry.sitting.details
  (
    -needs.count(need => need.stake.goal.fits(entry)),
    -needs.count(need => need.hoped.fits(entry)),
    Int(step_for(entry, is_day_taken: false)),
    details.level.height,
    details.closes_on,
    text_order.sort_key(details.exam),
    text_order.sort_key(details.place),
  )
}

fn step_for(entry: Entry, is_day_taken: Bool) -> Step {
  match entry.registration?.review {
    some(:confirmed) => :booked
    some(:waiting) => :to_be_confirmed
    else => if is_day_taken { :switch } else { :register }
  }
}

fn line_for(pick: Entry, needs: [Need], entries: [Entry]) -> Line {
  day = exam_day(pick)
  taken = entries.filter(it => {
    exam_day(it) == day and not it.sitting.is_canceled and it.has_report(:registration)
  })

  step = step_for(pick, is_day_taken: not taken.is_empty())
  served = needs.filter(need => need.stake.goal.fits(pick))
  missed = needs.filter(need => not need.stake.goal.fits(pick))
  reasons = Reasons {
    step,
    instead_of: if step == :switch { taken.map(it => it.sitting) } else { [] },
    serves: served.map(need => need.stake),
    if_extended: missed.filter(need => need.hoped.fits(pick)).map(need => need.stake),
    leaves_out: missed.filter(need => need.chance_days.has(day)).map(need => need.stake),
    is_last_chance: served.any(need => need.chance_days == [day]),
  }

  Line { sitting: pick.sitting, reasons }
}
