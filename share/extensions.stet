// Chooses the later deadline to ask an employer for, and the sitting to name beside it.
//
// The spec functions give the rules as NOTES.md does. They share no code with what they check, so
// that one slip can't change both.
import time
import ./chances { Goal, is_good_pass, is_new_day, is_usable }
import ./exams { Alphabetical, Sitting }
import ./reports { Entry }

// ## The date to ask for

pub fn date_to_ask(goal: Goal, entries: [Entry], today: time.Date) -> time.Date? {
  claim is_date_to_ask(result, entries, goal, today)

  brought_in(goal, entries, today).first()?.sitting.details.results_on
}

// The sittings that the shortest extension would bring in, which all report on one day. Each is a
// pass that was announced too late, or else one more chance.
fn brought_in(goal: Goal, entries: [Entry], today: time.Date) -> List<Entry> {
  claim is_date_to_ask(result.first()?.sitting.details.results_on, entries, goal, today)
  claim if result.first()?.sitting.details.results_on is some(until) {
    until > goal.deadline and every it: Entry {
      result.has(it)
        == (entries.has(it)
          and it.sitting.details.results_on == until
          and gains(it, entries, goal, until, today))
    }
  }

  days = goal.exam_days(entries, today)
  helpful = entries.filter(entry => {
    goal.accepts(entry)
      and not goal.is_in_time(entry)
      and (entry.status(today) == :passed
        or (entry.status(today).is_chance and not days.has(entry.sitting.details.held_on)))
  })

  first = helpful.min_by(entry => entry.sitting.details.results_on.day_number()) else return []
  date = first.sitting.details.results_on
  prove every entry in entries {
    if entry.sitting.details.results_on == date {
      helpful.has(entry) == gains(entry, entries, goal, date, today)
    }
  }

  soonest = helpful.filter(entry => entry.sitting.details.results_on == date)
  prove soonest.first()?.sitting.details.results_on == date
  soonest
}

// A new deadline would gain something exactly if it's the suggested date or later. So a date is
// suggested whenever one would help, and it's the earliest.
pub spec fn is_date_to_ask(
  suggested: time.Date?,
  entries: [Entry],
  goal: Goal,
  today: time.Date,
) -> Bool {
  every until: time.Date {
    gains_by_moving(entries, goal, until, today) == (suggested is some(day) and day <= until)
  }
}

// Moving the deadline would bring in a pass, or a chance on a day that has none yet.
pub spec fn gains_by_moving(
  entries: [Entry],
  goal: Goal,
  until: time.Date,
  today: time.Date,
) -> Bool {
  any entry in entries { gains(entry, entries, goal, until, today) }
}

pub spec fn gains(
  entry: Entry,
  entries: [Entry],
  goal: Goal,
  until: time.Date,
  today: time.Date,
) -> Bool {
  moved = Goal { ..goal, deadline: until }
  (is_good_pass(entry, moved, today) and not is_good_pass(entry, goal, today))
    or (is_usable(entry, moved, today) and is_new_day(entry, entries, goal, today))
}

// An employer who agrees to the suggested date has given the nurse something: the offer is then
// met, or its count is higher.
pub proof fn asking_is_never_in_vain(entries: [Entry], goal: Goal, today: time.Date) {
  claim if date_to_ask(goal, entries, today) is some(until) {
    before = goal.outlook(entries, today)
    after = Goal { ..goal, deadline: until }.outlook(entries, today)
    after.standing == :met or after.chances > before.chances
  }

  found = brought_in(goal, entries, today).first() else return
  moved = Goal { ..goal, deadline: found.sitting.details.results_on }
  (days_before, days_after) = (goal.exam_days(entries, today), moved.exam_days(entries, today))

  // No day is lost, so if the count were the same, none would be new.
  pigeonhole(days_before, day => day, days_after)
  new_day = found.sitting.details.held_on
  prove is_good_pass(found, moved, today)
    or (days_after.has(new_day) and not days_before.has(new_day))
}

// No coordinator asks for time to sit an exam that the employer would turn down.
pub proof fn other_exams_supply_no_date(entries: [Entry], goal: Goal, today: time.Date) {
  require goal.is_jlpt_only
  claim every entry in brought_in(goal, entries, today) { entry.sitting.is_jlpt }
}

// ## The sitting to name

// `picks` are those of the nurse's plan.
pub fn sitting_to_name(goal: Goal, entries: [Entry], picks: [Sitting], today: time.Date) -> Entry? {
  claim is_date_to_ask(result?.sitting.details.results_on, entries, goal, today)
  claim if result is some(found) { is_fit_to_name(found, entries, goal, today) }

  brought_in(goal, entries, today).min_by(entry => rank(entry, picks, today))
}

// The sitting with the least rank is named. Earlier fields decide first, and false comes before
// true.
data Rank {
  is_not_passed: Bool,
  registration: Int,
  is_not_picked: Bool,
  height: Int,
  closes_on: time.Date,
  held_on: time.Date,
  name: Alphabetical,
}

Rank is Ordered

fn rank(entry: Entry, picks: [Sitting], today: time.Date) -> Rank {
  details = entry.sitting.details
  Rank {
    is_not_passed: entry.status(today) != :passed,
    registration: entry.registration_rank(),
    is_not_picked: not picks.has(entry.sitting),
    height: details.level.height,
    closes_on: details.closes_on,
    held_on: details.held_on,
    name: details.alphabetical(),
  }
}

// Moving the deadline to its results day would bring this sitting in. If that would also bring in a
// pass or a sitting that the nurse has registered for, nobody is sent off to register for another.
pub spec fn is_fit_to_name(named: Entry, entries: [Entry], goal: Goal, today: time.Date) -> Bool {
  until = named.sitting.details.results_on
  moved = Goal { ..goal, deadline: until }
  entries.has(named)
    and until > goal.deadline
    and gains(named, entries, goal, until, today)
    and every other in entries {
      if gains(other, entries, goal, until, today) {
        progress(other, moved, today) <= progress(named, moved, today)
      }
    }
}

spec fn progress(entry: Entry, goal: Goal, today: time.Date) -> Int {
  if is_good_pass(entry, goal, today) { return 3 }
  match entry.registration?.review {
    some(:confirmed) => 2
    some(:waiting) => 1
    else => 0
  }
}

// ## The order of entry

pub proof fn order_changes_no_date(a: [Entry], b: [Entry], goal: Goal, today: time.Date) {
  require is_permutation(a, b)
  claim every day: time.Date? {
    is_date_to_ask(day, a, goal, today) == is_date_to_ask(day, b, goal, today)
  }

  claim every named: Entry {
    is_fit_to_name(named, a, goal, today) == is_fit_to_name(named, b, goal, today)
  }

  prove every entry: Entry {
    is_new_day(entry, a, goal, today) == is_new_day(entry, b, goal, today)
  }
}

// Given the plan's picks, the sitting that a letter names doesn't depend on the order of entry.
pub proof fn order_never_decides_the_name(
  a: [Entry],
  b: [Entry],
  picks: [Sitting],
  goal: Goal,
  today: time.Date,
) {
  require is_permutation(a, b)
  claim if sitting_to_name(goal, a, picks, today) returns one
      and sitting_to_name(goal, b, picks, today) returns other {
    one?.sitting.details == other?.sitting.details
  }

  // Both give the same date and the same sittings, and no two of those tie unless their details do.
  order_changes_no_date(a, b, goal, today)
  (from_a, from_b) = (brought_in(goal, a, today), brought_in(goal, b, today))
  date = from_a.first()?.sitting.details.results_on
  prove from_b.first()?.sitting.details.results_on == date
  prove every it: Entry {
    is_new_day(it, a, goal, today) == is_new_day(it, b, goal, today)
  }

  prove every it in from_a + from_b {
    a.has(it) and b.has(it) and it.sitting.details.results_on == date
  }

  prove every it in from_a { from_b.has(it) }
  prove every it in from_b { from_a.has(it) }
  prove if sitting_to_name(goal, a, picks, today) returns some(one)
      and sitting_to_name(goal, b, picks, today) returns some(other)
      and rank(one, picks, today) returns x
      and rank(other, picks, today) returns y {
    from_a.has(other) and from_b.has(one) and x <= y and y <= x
  }
}
