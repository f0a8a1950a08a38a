// Picks the one sitting that a nurse should take on each exam day, given all of their offers.
import time
import ./chances { Goal }
import ./exams { Alphabetical, Sitting }
import ./extensions
import ./placements { ListedOffer }
import ./reports { Entry }

pub table Step    | label: Str        | needs_registering: Bool {
  booked          | "Booked"          | false
  to_be_confirmed | "To be confirmed" | false
  switch          | "Switch"          | true
  register        | "Register"        | true
}

// An offer, as a line names it.
pub data Stake { key offer_id: Text, employer: Text, goal: Goal }

// What to do about a sitting, and why. It `serves` some offers as they stand, and others only
// `if_extended`. `instead_of` has the registrations to switch from.
pub data Reasons {
  step: Step,
  instead_of: List<Sitting>,
  serves: List<Stake>,
  if_extended: List<Stake>,
  leaves_out: List<Stake>,
  is_last_chance: Bool,
}

pub data Line { sitting: Sitting, reasons: Reasons }

// An offer that takes part. `hoped` is its goal with the later deadline, if it has one.
type Need { stake: Stake, hoped: Goal, chance_days: List<time.Date> }
  claim @hoped == Goal { ..@stake.goal, deadline: @hoped.deadline }
  claim @hoped.deadline >= @stake.goal.deadline

// The earliest exam day comes first.
pub fn plan(offers: [ListedOffer], entries: [Entry], today: time.Date) -> List<Line> {
  claim can_be_followed(result, entries, today)

  // No chance is dropped without a word.
  claim every listed in offers {
    (terms, is_jlpt_only) = (listed.offer.terms, listed.is_jlpt_only)
    goal = Goal { level: terms.level, deadline: terms.deadline, is_jlpt_only }
    every entry in entries {
      if listed.outlook.standing is not :met | :closed and is_chance_ahead(goal, entry, today) {
        has_line_for(result, entry.sitting.details.held_on, listed.offer.id, goal, entries, today)
      }
    }
  }

  // Nobody is sent to another exam for the sake of an employer who accepts only the JLPT.
  claim every line in result {
    every stake in line.reasons.serves + line.reasons.if_extended {
      any listed in offers {
        listed.offer.id == stake.offer_id and (line.sitting.is_jlpt or not listed.is_jlpt_only)
      }
    }
  }

  needs = offers.filter(it => it.outlook.standing.is_running).map(it => need_of(it, entries, today))
  lines_for(needs, entries, today)
}

pub fn picks(lines: [Line]) -> List<Sitting> { lines.map(line => line.sitting) }

fn lines_for(needs: [Need], entries: [Entry], today: time.Date) -> List<Line> {
  claim can_be_followed(result, entries, today)
  claim every need in needs {
    every entry in entries {
      if is_chance_ahead(need.stake.goal, entry, today) and need.chance_days.has(exam_day(entry)) {
        has_line_for(result, exam_day(entry), need.stake.offer_id, need.stake.goal, entries, today)
      }
    }
  }

  claim every line in result { serves_only_who_accept(line, needs) }

  candidates = entries.filter(entry => {
    exam_day(entry) >= today
      and is_possible(entry, today)
      and needs.any(need => need.hoped.fits(entry))
  })

  days = days_of(candidates)
  var lines = List<Line>()
  for done, day in days {
    invariant lines.size == done
    invariant every i, line in lines { line.sitting.details.held_on == days[i] }
    invariant every line in lines {
      any entry in entries { is_true_line(line, entry, today) }
    }

    invariant every line in lines {
      every need in needs {
        if need.chance_days.has(line.sitting.details.held_on) {
          accounts_for(line, need.stake.offer_id, need.stake.goal, entries, today)
        }
      }
    }

    invariant every line in lines { serves_only_who_accept(line, needs) }

    lines.push(line_on(day, candidates, needs, entries, today))
  }

  prove every i, day in days { lines[i].sitting.details.held_on == day }
  prove every need in needs {
    every day in days {
      if need.chance_days.has(day) {
        has_line_for(lines, day, need.stake.offer_id, need.stake.goal, entries, today)
      }
    }
  }

  prove every need in needs {
    every entry in entries {
      if is_chance_ahead(need.stake.goal, entry, today) { candidates.has(entry) }
    }
  }

  lines
}

fn days_of(entries: [Entry]) -> List<time.Date> {
  claim every entry in entries { result.has(exam_day(entry)) }
  claim every day in result {
    any entry in entries { exam_day(entry) == day }
  }

  claim every i in 0..result.size {
    every j in 0..i { result[j] < result[i] }
  }

  Set.of(entries.map(exam_day)).into_list().sorted()
}

fn exam_day(entry: Entry) -> time.Date { entry.sitting.details.held_on }

fn need_of(listed: ListedOffer, entries: [Entry], today: time.Date) -> Need {
  claim result.stake.offer_id == listed.offer.id and result.stake.goal == listed.goal()
  claim every entry in entries {
    if is_chance_ahead(listed.goal(), entry, today) { result.chance_days.has(exam_day(entry)) }
  }

  (offer, goal) = (listed.offer, listed.goal())
  later = match offer.urgency(listed.outlook.standing) {
    some(:asked) => offer.current_request()?.asked_for
    some(:ask_now | :check_first) => extensions.date_to_ask(goal, entries, today)
    else => none
  }

  Need {
    stake: Stake { offer_id: offer.id, employer: listed.employer, goal },
    hoped: Goal {
      ..goal,
      deadline: if later is some(day) and day > goal.deadline { day } else { goal.deadline },
    },
    chance_days: goal.exam_days(entries, today),
  }
}

// Whether the sitting would be a chance once a waiting registration was confirmed.
fn is_possible(entry: Entry, today: time.Date) -> Bool {
  entry.status(today) is :open | :applied | :booked | :booking_unconfirmed
}

// The sitting with the least rank is picked, and earlier fields decide first.
data Rank {
  offers_missed: Int,
  offers_missed_if_extended: Int,
  registration: Int,
  height: Int,
  closes_on: time.Date,
  name: Alphabetical,
}

Rank is Ordered

fn rank(entry: Entry, needs: [Need]) -> Rank {
  details = entry.sitting.details
  Rank {
    offers_missed: needs.count(need => not need.stake.goal.fits(entry)),
    offers_missed_if_extended: needs.count(need => not need.hoped.fits(entry)),
    registration: entry.registration_rank(),
    height: details.level.height,
    closes_on: details.closes_on,
    name: details.alphabetical(),
  }
}

fn step_for(entry: Entry, is_day_taken: Bool) -> Step {
  match entry.registration?.review {
    some(:confirmed) => :booked
    some(:waiting) => :to_be_confirmed
    else => if is_day_taken { :switch } else { :register }
  }
}

fn line_on(
  day: time.Date,
  candidates: [Entry],
  needs: [Need],
  entries: [Entry],
  today: time.Date,
) -> Line {
  proved require every it in candidates {
    entries.has(it) and exam_day(it) >= today and is_possible(it, today)
  }

  claim result.sitting.details.held_on == day
  claim any entry in entries { is_true_line(result, entry, today) }
  claim serves_only_who_accept(result, needs)
  claim every need in needs {
    if need.chance_days.has(day) {
      accounts_for(result, need.stake.offer_id, need.stake.goal, entries, today)
    }
  }

  pick = candidates.filter(it => exam_day(it) == day).min_by(it => rank(it, needs))
    else panic("the day is a candidate's")
  taken = entries.filter(it => {
    exam_day(it) == day and not it.sitting.is_canceled and it.has_report(:registration)
  })

  step = step_for(pick, is_day_taken: not taken.is_empty())
  served = needs.filter(need => need.stake.goal.fits(pick))
  missed = needs.filter(need => not need.stake.goal.fits(pick))
  reasons = Reasons {
    step,
    instead_of: if step == :switch { taken.map(it => it.sitting) } else { [] },
    serves: served.map(need => need.stake),
    if_extended: missed.filter(need => need.hoped.fits(pick)).map(need => need.stake),
    leaves_out: missed.filter(need => need.chance_days.has(day)).map(need => need.stake),
    is_last_chance: served.any(need => need.chance_days == [day]),
  }

  line = Line { sitting: pick.sitting, reasons }
  prove entries.has(pick) and is_true_line(line, pick, today)
  prove every need in needs {
    if need.stake.goal.fits(pick) {
      line.reasons.serves.has(need.stake)
        and (step != :booked or is_covered(need.stake.goal, day, entries, today))
    } else {
      not need.chance_days.has(day) or line.reasons.leaves_out.has(need.stake)
    }
  }

  line
}

// ## The rules, as NOTES.md gives them
// These share no code with what they check, so that one slip can't change both.

// Nobody is sent to two exams on one day, or to one that's over.
spec fn can_be_followed(lines: [Line], entries: [Entry], today: time.Date) -> Bool {
  are_days_apart = every i in 0..lines.size {
    every j in 0..i {
      lines[j].sitting.details.held_on < lines[i].sitting.details.held_on
    }
  }

  are_days_apart and every line in lines {
    line.sitting.details.held_on >= today
      and any entry in entries { is_true_line(line, entry, today) }
  }
}

// The step is the one for the nurse's registration, and can still be taken.
spec fn is_true_line(line: Line, entry: Entry, today: time.Date) -> Bool {
  review = entry.registration?.review
  line.sitting == entry.sitting and not entry.sitting.is_canceled and match line.reasons.step {
    :booked => review == :confirmed
    :to_be_confirmed => review == :waiting
    :switch | :register =>
      review is none | some(:sent_back) and today <= entry.sitting.details.closes_on
  }
}

spec fn serves_only_who_accept(line: Line, needs: [Need]) -> Bool {
  every stake in line.reasons.serves + line.reasons.if_extended {
    (line.sitting.is_jlpt or not stake.goal.is_jlpt_only)
      and any need in needs { need.stake == stake }
  }
}

pub spec fn is_chance_ahead(goal: Goal, entry: Entry, today: time.Date) -> Bool {
  chances.is_usable(entry, goal, today) and entry.sitting.details.held_on >= today
}

pub spec fn has_line_for(
  lines: [Line],
  day: time.Date,
  offer_id: Str,
  goal: Goal,
  entries: [Entry],
  today: time.Date,
) -> Bool {
  opaque

  any line in lines {
    line.sitting.details.held_on == day and accounts_for(line, offer_id, goal, entries, today)
  }
}

// The line says that it leaves the offer out, or else that it serves it. If it then says "Booked",
// a confirmed booking covers that day's chance.
spec fn accounts_for(
  line: Line,
  offer_id: Str,
  goal: Goal,
  entries: [Entry],
  today: time.Date,
) -> Bool {
  (reasons, day) = (line.reasons, line.sitting.details.held_on)
  names(reasons.leaves_out, offer_id)
    or (names(reasons.serves, offer_id)
      and (reasons.step != :booked or is_covered(goal, day, entries, today)))
}

pub spec fn names(stakes: [Stake], offer_id: Str) -> Bool {
  any it in stakes { it.offer_id == offer_id }
}

pub spec fn is_covered(goal: Goal, day: time.Date, entries: [Entry], today: time.Date) -> Bool {
  any entry in entries {
    chances.is_usable(entry, goal, today)
      and entry.sitting.details.held_on == day
      and entry.registration?.review == :confirmed
  }
}
