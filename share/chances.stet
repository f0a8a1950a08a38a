// Counts the exam chances that a nurse has left for an offer.
import time
import ./exams { Level, Sitting }
import ./reports { Entry, Report }

// What an offer depends on: a pass at this level or higher, announced by this day, in an exam that
// the employer accepts.
pub data Goal { level: Level, deadline: time.Date, is_jlpt_only: Bool }

// The most urgent comes first. An offer `is_running` until it's met or closed.
pub table Standing | label: Str         | needs_time: Bool | is_running: Bool {
  overdue          | "Deadline passed"  | true             | true
  no_chance        | "No chances left"  | true             | true
  unsettled        | "Waiting for news" | true             | true
  last_chance      | "Last chance"      | false            | true
  on_track         | "On track"         | false            | true
  met              | "Level reached"    | false            | false
  closed           | "Closed"           | false            | false
}

pub data Outlook { standing: Standing, chances: Int = 0 }

pub fn Goal.accepts_exam(self, sitting: Sitting) -> Bool { sitting.is_jlpt or not @is_jlpt_only }

pub fn Goal.accepts_level(self, entry: Entry) -> Bool {
  entry.sitting.details.level.height >= @level.height
}

pub fn Goal.accepts(self, entry: Entry) -> Bool {
  @accepts_exam(entry.sitting) and @accepts_level(entry)
}

pub fn Goal.is_in_time(self, entry: Entry) -> Bool { entry.sitting.details.results_on <= @deadline }

pub fn Goal.fits(self, entry: Entry) -> Bool { @accepts(entry) and @is_in_time(entry) }

pub fn Goal.counts(self, entry: Entry, today: time.Date) -> Bool {
  claim result == is_usable(entry, self, today)

  @fits(entry) and entry.status(today).is_chance
}

pub fn Goal.is_met_by(self, entry: Entry, today: time.Date) -> Bool {
  claim result == is_good_pass(entry, self, today)

  @fits(entry) and entry.status(today) == :passed
}

pub fn Goal.hangs_on(self, entry: Entry, today: time.Date) -> Bool {
  claim result == could_still_save(entry, self, today)

  @fits(entry) and entry.status(today).is_unsettled
}

// Of the sittings that the offer hangs on, the one with the earliest exam day, and then the lowest
// level.
pub fn Goal.first_unsettled(self, entries: [Entry], today: time.Date) -> Entry? {
  claim if result is some(found) { entries.has(found) and could_still_save(found, self, today) }
  claim every entry in entries {
    if could_still_save(entry, self, today) {
      result is some(found) and found.sitting.details.held_on <= entry.sitting.details.held_on
    }
  }

  entries
    .filter(entry => @hangs_on(entry, today))
    .min_by(entry => (entry.sitting.details.held_on, entry.sitting.details.level.height))
}

// The days on which the nurse could sit an exam that counts. Nobody can sit two exams on one day,
// so each of these is one chance.
pub fn Goal.exam_days(self, entries: [Entry], today: time.Date) -> List<time.Date> {
  claim every entry in entries {
    if is_usable(entry, self, today) { result.has(entry.sitting.details.held_on) }
  }

  claim every day in result {
    any entry in entries {
      is_usable(entry, self, today) and entry.sitting.details.held_on == day
    }
  }

  claim every i in 0..result.size {
    every j in 0..i { result[i] != result[j] }
  }

  var days = List<time.Date>()
  for entry in entries {
    day = entry.sitting.details.held_on
    if @counts(entry, today) and not days.has(day) { days.push(day) }
  }

  days
}

// The outlook for an offer that's open.
pub fn Goal.outlook(self, entries: [Entry], today: time.Date) -> Outlook {
  spec is_met = any entry in entries { is_good_pass(entry, self, today) }
  spec has_chance = any entry in entries { is_usable(entry, self, today) }
  claim result.standing == standing_by_the_rules(entries, self, today)
  claim result.standing.needs_time == (not is_met and not has_chance)
  claim if not is_met { result.chances == @exam_days(entries, today).size }

  // The badge never disagrees with the number beside it.
  claim (result.standing == :last_chance) == (result.chances == 1)
  claim (result.standing == :on_track) == (result.chances >= 2)

  // Nobody is told that there's still a chance once the deadline has passed.
  claim if today > @deadline { result.chances == 0 }

  if entries.any(entry => @is_met_by(entry, today)) { return Outlook { standing: :met } }

  chances = @exam_days(entries, today).size
  standing = standing_with(
    chances,
    is_unsettled: entries.any(entry => @hangs_on(entry, today)),
    is_overdue: today > @deadline,
  )
  Outlook { standing, chances }
}

table standing_with(chances: Int, is_unsettled: Bool, is_overdue: Bool) -> Standing {
  0 | true | _    => :unsettled
  0 | _    | true => :overdue
  0 | _    | _    => :no_chance
  1 | _    | _    => :last_chance
  _ | _    | _    => :on_track
}

// ## The rules, as NOTES.md gives them
// These share no code with what they check, so that one slip can't change both.

spec fn is_sufficient(tested: Level, needed: Level) -> Bool {
  match needed {
    :n5 => true
    :n4 => tested is :n4 | :n3 | :n2 | :n1
    :n3 => tested is :n3 | :n2 | :n1
    :n2 => tested is :n2 | :n1
    :n1 => tested is :n1
  }
}

spec fn is_accepted(entry: Entry, goal: Goal) -> Bool {
  if goal.is_jlpt_only { entry.sitting.is_jlpt } else { true }
}

pub spec fn is_usable(entry: Entry, goal: Goal, today: time.Date) -> Bool {
  details = entry.sitting.details
  is_booked = entry.registration is some(booking) and booking.review is :confirmed
  has_result = entry.result is some(report) and report.review is not :sent_back
  is_sufficient(details.level, goal.level)
    and is_accepted(entry, goal)
    and details.results_on <= goal.deadline
    and (today <= details.closes_on or is_booked)
    and not entry.sitting.is_canceled
    and not has_result
    and not entry.is_day_spent
    and today <= details.results_on
}

pub spec fn is_good_pass(entry: Entry, goal: Goal, today: time.Date) -> Bool {
  entry.result is some(report)
    and report.news is :passed
    and report.review is :confirmed
    and is_sufficient(entry.sitting.details.level, goal.level)
    and is_accepted(entry, goal)
    and entry.sitting.details.results_on <= goal.deadline
    and entry.sitting.details.results_on <= today
    and not entry.sitting.is_canceled
}

// The sitting doesn't count now, but a pass or a late booking is waiting to be confirmed, or the
// nurse had registered and hasn't given the result.
pub spec fn could_still_save(entry: Entry, goal: Goal, today: time.Date) -> Bool {
  details = entry.sitting.details
  if entry.sitting.is_canceled
      or not is_sufficient(details.level, goal.level)
      or not is_accepted(entry, goal)
      or details.results_on > goal.deadline {
    return false
  }

  if entry.result is some(report) and report.review is not :sent_back {
    return report.news is :passed and report.review is :waiting and details.results_on <= today
  }

  if entry.is_day_spent { return false }

  match entry.registration?.review {
    some(:waiting) => today > details.closes_on
    some(:confirmed) => today > details.results_on
    else => false
  }
}

pub spec fn standing_by_the_rules(entries: [Entry], goal: Goal, today: time.Date) -> Standing {
  if any entry in entries { is_good_pass(entry, goal, today) } { return :met }

  has_two_days = any first in entries {
    any second in entries {
      is_usable(first, goal, today)
        and is_usable(second, goal, today)
        and first.sitting.details.held_on != second.sitting.details.held_on
    }
  }

  if has_two_days { return :on_track }
  if any entry in entries { is_usable(entry, goal, today) } { return :last_chance }
  if any entry in entries { could_still_save(entry, goal, today) } { return :unsettled }
  if today > goal.deadline { :overdue } else { :no_chance }
}

// No sitting on this one's exam day is a chance yet.
pub spec fn is_new_day(entry: Entry, entries: [Entry], goal: Goal, today: time.Date) -> Bool {
  every other in entries {
    not is_usable(other, goal, today)
      or other.sitting.details.held_on != entry.sitting.details.held_on
  }
}

// ## What follows from them

// Whatever a nurse reports, a sitting does no more for them than if they had said nothing, until
// a coordinator confirms it.
pub proof fn own_word_gains_nothing(entry: Entry, goal: Goal, today: time.Date) {
  spec confirmed_only = Entry {
    sitting: entry.sitting,
    registration: if entry.registration?.review == :confirmed { entry.registration } else { none },
    result: if entry.result?.review == :confirmed { entry.result } else { none },
  }

  claim if goal.counts(entry, today) { goal.counts(confirmed_only, today) }
  claim goal.is_met_by(entry, today) == goal.is_met_by(confirmed_only, today)
}

// No nurse relies on an exam that their employer would turn down, and no coordinator waits for one.
pub proof fn other_exams_do_nothing(entries: [Entry], goal: Goal, today: time.Date) {
  require goal.is_jlpt_only
  claim every entry in entries {
    if goal.counts(entry, today) or goal.is_met_by(entry, today) or goal.hangs_on(entry, today) {
      entry.sitting.is_jlpt
    }
  }
}

// Nobody puts off asking for the sake of news that couldn't help, and nobody is told to ask when
// confirming the nurse's reports would have been enough.
pub proof fn checking_first_is_worthwhile(entry: Entry, goal: Goal, today: time.Date) {
  spec confirmed = Entry {
    ..entry,
    registration: once_confirmed(entry.registration),
    result: once_confirmed(entry.result),
  }

  spec passed = Entry {
    ..entry,
    result: Report { news: :passed, reported_on: today, review: :confirmed },
  }

  claim if goal.hangs_on(entry, today) {
    helps(confirmed, goal, today) or (not entry.has_report(:result) and helps(passed, goal, today))
  }

  claim if helps(confirmed, goal, today) and not helps(entry, goal, today) {
    goal.hangs_on(entry, today)
  }
}

spec fn helps(entry: Entry, goal: Goal, today: time.Date) -> Bool {
  is_usable(entry, goal, today) or is_good_pass(entry, goal, today)
}

pub spec fn once_confirmed(report: Report?) -> Report? {
  found = try report
  if found.review is :waiting { Report { ..found, review: :confirmed } } else { found }
}

pub proof fn order_changes_no_standing(a: [Entry], b: [Entry], goal: Goal, today: time.Date) {
  require is_permutation(a, b)
  claim standing_by_the_rules(a, goal, today) == standing_by_the_rules(b, goal, today)
}
