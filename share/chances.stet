// Counts the exam chances that a nurse has left for an offer.
import time
import ./exams { Alphabetical, Level, Sitting }
import ./reports { Entry, Report }

// What an offer depends on: a pass at this level or higher, announced by this day, in an exam that
// the employer accepts.
pub data Goal { level: Level, deadline: time.Date, is_jlpt_only: Bool }

// The most urgent comes first. An offer `is_running` until it's met or closed.
pub table Standing | label: Str         | needs_time: Bool | is_running: Bool {
  overdue          | "Deadline passed"  | true             | true
  no_chance        | "No chances left"  | true             | true
  unsettled        | "Waiting for news" | true             | true
  last_chance      | "Last chance"      | false            | true
  on_track         | "On track"         | false            | true
  met              | "Level reached"    | false            | false
  closed           | "Closed"           | false            | false
}

pub data Outlook { standing: Standing, chances: Int = 0 }

pub fn Goal.accepts_exam(self, sitting: Sitting) -> Bool { sitting.is_jlpt or not @is_jlpt_only }

pub fn Goal.accepts_level(self, entry: Entry) -> Bool {
  entry.sitting.details.level.height >= @level.height
}

pub fn Goal.accepts(self, entry: Entry) -> Bool {
  @accepts_exam(entry.sitting) and @accepts_level(entry)
}

pub fn Goal.is_in_time(self, entry: Entry) -> Bool { entry.sitting.details.results_on <= @deadline }

pub fn Goal.fits(self, entry: Entry) -> Bool { @accepts(entry) and @is_in_time(entry) }

pub fn Goal.counts(self, entry: Entry, today: time.Date) -> Bool {
  claim result == is_usable(entry, self, today)

  @fits(entry) and entry.status(today).is_chance
}

pub fn Goal.is_met_by(self, entry: Entry, today: time.Date) -> Bool {
  claim result == is_good_pass(entry, self, today)

  @fits(entry) and entry.status(today) == :passed
}

pub fn Goal.hangs_on(self, entry: Entry, today: time.Date) -> Bool {
  claim result == could_still_save(entry, self, today)

  @fits(entry) and entry.status(today).is_unsettled
}

// The days on which the nurse could sit an exam that counts. Nobody can sit two exams on one day,
// so each of these is one chance.
pub fn Goal.exam_days(self, entries: [Entry], today: time.Date) -> List<time.Date> {
  claim every entry in entries {
    if is_usable(entry, self, today) { result.has(entry.sitting.details.held_on) }
  }

  claim every day in result {
    any entry in entries {
      is_usable(entry, self, today) and entry.sitting.details.held_on == day
    }
  }

  claim every i in 0..result.size {
    every j in 0..i { result[i] != result[j] }
  }

  var days = List<time.Date>()
  for entry in entries {
    day = entry.sitting.details.held_on
    if @counts(entry, today) and not days.has(day) { days.push(day) }
  }

  days
}

// The sittings that the shortest extension would bring in, which all report on one day. Each is a
// pass that was announced too late, or else one more chance.
fn Goal.soonest_to_help(self, entries: [Entry], today: time.Date) -> List<Entry> {
  claim is_earliest_help(result.first()?.sitting.details.results_on, entries, self, today)
  claim if result.first()?.sitting.details.results_on is some(until) {
    until > @deadline and every it: Entry {
      result.has(it)
        == (entries.has(it)
          and it.sitting.details.results_on == until
          and gains(it, entries, self, until, today))
    }
  }

  days = @exam_days(entries, today)
  helpful = entries.filter(entry => {
    @accepts(entry)
      and not @is_in_time(entry)
      and (entry.status(today) == :passed
        or (entry.status(today).is_chance and not days.has(entry.sitting.details.held_on)))
  })

  first = helpful.min_by(entry => entry.sitting.details.results_on.day_number()) else return []
  date = first.sitting.details.results_on
  prove every entry in entries {
    if entry.sitting.details.results_on == date {
      helpful.has(entry) == gains(entry, entries, self, date, today)
    }
  }

  soonest = helpful.filter(entry => entry.sitting.details.results_on == date)
  prove soonest.first()?.sitting.details.results_on == date
  soonest
}

pub fn Goal.date_to_ask(self, entries: [Entry], today: time.Date) -> time.Date? {
  claim is_earliest_help(result, entries, self, today)

  @soonest_to_help(entries, today).first()?.sitting.details.results_on
}

// The sitting to name beside the date to ask for. `picks` are those of the nurse's plan.
pub fn Goal.next_to_help(self, entries: [Entry], picks: [Sitting], today: time.Date) -> Entry? {
  claim is_earliest_help(result?.sitting.details.results_on, entries, self, today)
  claim if result is some(found) { is_fit_to_name(found, entries, self, today) }

  @soonest_to_help(entries, today).min_by(entry => rank(entry, picks, today))
}

// The sitting with the least rank is named, and false comes before true.
fn rank(
  entry: Entry,
  picks: [Sitting],
  today: time.Date,
) -> (Bool, Bool, Bool, Bool, Int, time.Date, time.Date, Alphabetical) {
  (details, registration) = (entry.sitting.details, entry.registration?.review)
  (
    entry.status(today) != :passed,
    registration != :confirmed,
    registration != :waiting,
    not picks.has(entry.sitting),
    details.level.height,
    details.closes_on,
    details.held_on,
    details.alphabetical(),
  )
}

// The outlook for an offer that's open.
pub fn Goal.outlook(self, entries: [Entry], today: time.Date) -> Outlook {
  spec is_met = any entry in entries { is_good_pass(entry, self, today) }
  spec has_chance = any entry in entries { is_usable(entry, self, today) }
  claim result.standing == standing_by_the_rules(entries, self, today)
  claim result.standing.needs_time == (not is_met and not has_chance)
  claim if not is_met { result.chances == @exam_days(entries, today).size }

  // The badge never disagrees with the number beside it.
  claim (result.standing == :last_chance) == (result.chances == 1)
  claim (result.standing == :on_track) == (result.chances >= 2)

  // Nobody is told that there's still a chance once the deadline has passed.
  claim if today > @deadline { result.chances == 0 }

  if entries.any(entry => @is_met_by(entry, today)) { return Outlook { standing: :met } }

  chances = @exam_days(entries, today).size
  standing = standing_with(
    chances,
    is_unsettled: entries.any(entry => @hangs_on(entry, today)),
    is_overdue: today > @deadline,
  )
  Outlook { standing, chances }
}

table standing_with(chances: Int, is_unsettled: Bool, is_overdue: Bool) -> Standing {
  0 | true | _    => :unsettled
  0 | _    | true => :overdue
  0 | _    | _    => :no_chance
  1 | _    | _    => :last_chance
  _ | _    | _    => :on_track
}

// ## The rules, as NOTES.md gives them
// These share no code with what they check, so that one slip can't change both.

spec fn is_sufficient(tested: Level, needed: Level) -> Bool {
  match needed {
    :n5 => true
    :n4 => tested is :n4 | :n3 | :n2 | :n1
    :n3 => tested is :n3 | :n2 | :n1
    :n2 => tested is :n2 | :n1
    :n1 => tested is :n1
  }
}

spec fn is_accepted(entry: Entry, goal: Goal) -> Bool {
  if goal.is_jlpt_only { entry.sitting.is_jlpt } else { true }
}

pub spec fn is_usable(entry: Entry, goal: Goal, today: time.Date) -> Bool {
  details = entry.sitting.details
  is_booked = entry.registration is some(booking) and booking.review is :confirmed
  has_result = entry.result is some(report) and report.review is not :sent_back
  is_sufficient(details.level, goal.level)
    and is_accepted(entry, goal)
    and details.results_on <= goal.deadline
    and (today <= details.closes_on or is_booked)
    and not entry.sitting.is_canceled
    and not has_result
    and not entry.is_day_spent
    and today <= details.results_on
}

pub spec fn is_good_pass(entry: Entry, goal: Goal, today: time.Date) -> Bool {
  entry.result is some(report)
    and report.news is :passed
    and report.review is :confirmed
    and is_sufficient(entry.sitting.details.level, goal.level)
    and is_accepted(entry, goal)
    and entry.sitting.details.results_on <= goal.deadline
    and entry.sitting.details.results_on <= today
    and not entry.sitting.is_canceled
}

// The sitting doesn't count now, but a pass or a late booking is waiting to be confirmed, or the
// nurse had registered and hasn't given the result.
pub spec fn could_still_save(entry: Entry, goal: Goal, today: time.Date) -> Bool {
  details = entry.sitting.details
  if entry.sitting.is_canceled
      or not is_sufficient(details.level, goal.level)
      or not is_accepted(entry, goal)
      or details.results_on > goal.deadline {
    return false
  }

  if entry.result is some(report) and report.review is not :sent_back {
    return report.news is :passed and report.review is :waiting and details.results_on <= today
  }

  if entry.is_day_spent { return false }

  match entry.registration?.review {
    some(:waiting) => today > details.closes_on
    some(:confirmed) => today > details.results_on
    else => false
  }
}

pub spec fn standing_by_the_rules(entries: [Entry], goal: Goal, today: time.Date) -> Standing {
  if any entry in entries { is_good_pass(entry, goal, today) } { return :met }

  has_two_days = any first in entries {
    any second in entries {
      is_usable(first, goal, today)
        and is_usable(second, goal, today)
        and first.sitting.details.held_on != second.sitting.details.held_on
    }
  }

  if has_two_days { return :on_track }
  if any entry in entries { is_usable(entry, goal, today) } { return :last_chance }
  if any entry in entries { could_still_save(entry, goal, today) } { return :unsettled }
  if today > goal.deadline { :overdue } else { :no_chance }
}

// Moving the deadline would bring in a pass, or a chance on a day that has none yet.
pub spec fn gains_by_moving(
  entries: [Entry],
  goal: Goal,
  until: time.Date,
  today: time.Date,
) -> Bool {
  any entry in entries { gains(entry, entries, goal, until, today) }
}

pub spec fn gains(
  entry: Entry,
  entries: [Entry],
  goal: Goal,
  until: time.Date,
  today: time.Date,
) -> Bool {
  moved = Goal { ..goal, deadline: until }
  (is_good_pass(entry, moved, today) and not is_good_pass(entry, goal, today))
    or (is_usable(entry, moved, today) and is_new_day(entry, entries, goal, today))
}

pub spec fn is_new_day(entry: Entry, entries: [Entry], goal: Goal, today: time.Date) -> Bool {
  every other in entries {
    not is_usable(other, goal, today)
      or other.sitting.details.held_on != entry.sitting.details.held_on
  }
}

// A new deadline would gain something exactly if it's the suggested date or later. So a date is
// suggested whenever one would help, and it's the earliest.
pub spec fn is_earliest_help(
  suggested: time.Date?,
  entries: [Entry],
  goal: Goal,
  today: time.Date,
) -> Bool {
  every until: time.Date {
    gains_by_moving(entries, goal, until, today) == (suggested is some(day) and day <= until)
  }
}

// Moving the deadline to its results day would bring this sitting in. If that would also bring in a
// pass or a sitting that the nurse has registered for, nobody is sent off to register for another.
pub spec fn is_fit_to_name(named: Entry, entries: [Entry], goal: Goal, today: time.Date) -> Bool {
  until = named.sitting.details.results_on
  moved = Goal { ..goal, deadline: until }
  entries.has(named)
    and until > goal.deadline
    and gains(named, entries, goal, until, today)
    and every other in entries {
      if gains(other, entries, goal, until, today) {
        progress(other, moved, today) <= progress(named, moved, today)
      }
    }
}

spec fn progress(entry: Entry, goal: Goal, today: time.Date) -> Int {
  if is_good_pass(entry, goal, today) { return 3 }
  match entry.registration?.review {
    some(:confirmed) => 2
    some(:waiting) => 1
    else => 0
  }
}

// Whatever a nurse reports, a sitting does no more for them than if they had said nothing, until
// a coordinator confirms it.
pub proof fn own_word_gains_nothing(entry: Entry, goal: Goal, today: time.Date) {
  spec confirmed_only = Entry {
    sitting: entry.sitting,
    registration: if entry.registration?.review == :confirmed { entry.registration } else { none },
    result: if entry.result?.review == :confirmed { entry.result } else { none },
  }

  claim if goal.counts(entry, today) { goal.counts(confirmed_only, today) }
  claim goal.is_met_by(entry, today) == goal.is_met_by(confirmed_only, today)
}

// No nurse relies on an exam that their employer would turn down, and no coordinator waits for one
// or asks for time to sit it.
pub proof fn other_exams_do_nothing(entries: [Entry], goal: Goal, today: time.Date) {
  require goal.is_jlpt_only
  claim every entry in entries {
    if goal.counts(entry, today) or goal.is_met_by(entry, today) or goal.hangs_on(entry, today) {
      entry.sitting.is_jlpt
    }
  }

  claim every entry in goal.soonest_to_help(entries, today) { entry.sitting.is_jlpt }
}

// Nobody puts off asking for the sake of news that couldn't help, and nobody is told to ask when
// confirming the nurse's reports would have been enough.
pub proof fn checking_first_is_worthwhile(entry: Entry, goal: Goal, today: time.Date) {
  spec confirmed = Entry {
    ..entry,
    registration: once_confirmed(entry.registration),
    result: once_confirmed(entry.result),
  }

  spec passed = Entry {
    ..entry,
    result: Report { news: :passed, reported_on: today, review: :confirmed },
  }

  claim if goal.hangs_on(entry, today) {
    helps(confirmed, goal, today) or (not entry.has_report(:result) and helps(passed, goal, today))
  }

  claim if helps(confirmed, goal, today) and not helps(entry, goal, today) {
    goal.hangs_on(entry, today)
  }
}

spec fn helps(entry: Entry, goal: Goal, today: time.Date) -> Bool {
  is_usable(entry, goal, today) or is_good_pass(entry, goal, today)
}

pub spec fn once_confirmed(report: Report?) -> Report? {
  found = try report
  if found.review is :waiting { Report { ..found, review: :confirmed } } else { found }
}

// An employer who agrees to the suggested date has given the nurse something: the offer is then
// met, or its count is higher.
pub proof fn asking_is_never_in_vain(entries: [Entry], goal: Goal, today: time.Date) {
  claim if goal.date_to_ask(entries, today) is some(until) {
    before = goal.outlook(entries, today)
    after = Goal { ..goal, deadline: until }.outlook(entries, today)
    after.standing == :met or after.chances > before.chances
  }

  found = goal.soonest_to_help(entries, today).first() else return
  moved = Goal { ..goal, deadline: found.sitting.details.results_on }
  (days_before, days_after) = (goal.exam_days(entries, today), moved.exam_days(entries, today))

  // No day is lost, so if the count were the same, none would be new.
  pigeonhole(days_before, day => day, days_after)
  new_day = found.sitting.details.held_on
  prove is_good_pass(found, moved, today)
    or (days_after.has(new_day) and not days_before.has(new_day))
}

pub proof fn order_makes_no_difference(a: [Entry], b: [Entry], goal: Goal, today: time.Date) {
  require is_permutation(a, b)
  claim standing_by_the_rules(a, goal, today) == standing_by_the_rules(b, goal, today)
  claim every day: time.Date? {
    is_earliest_help(day, a, goal, today) == is_earliest_help(day, b, goal, today)
  }

  claim every named: Entry {
    is_fit_to_name(named, a, goal, today) == is_fit_to_name(named, b, goal, today)
  }

  prove every entry: Entry {
    is_new_day(entry, a, goal, today) == is_new_day(entry, b, goal, today)
  }
}

// Given the plan's picks, the sitting that a letter names doesn't depend on the order of entry.
pub proof fn order_never_decides_the_name(
  a: [Entry],
  b: [Entry],
  picks: [Sitting],
  goal: Goal,
  today: time.Date,
) {
  require is_permutation(a, b)
  claim if goal.next_to_help(a, picks, today) returns one
      and goal.next_to_help(b, picks, today) returns other {
    one?.sitting.details == other?.sitting.details
  }

  // Both give the same date and the same sittings, and no two of those tie unless their details do.
  order_makes_no_difference(a, b, goal, today)
  (from_a, from_b) = (goal.soonest_to_help(a, today), goal.soonest_to_help(b, today))
  date = from_a.first()?.sitting.details.results_on
  prove from_b.first()?.sitting.details.results_on == date
  prove every it: Entry {
    is_new_day(it, a, goal, today) == is_new_day(it, b, goal, today)
  }

  prove every it in from_a + from_b {
    a.has(it) and b.has(it) and it.sitting.details.results_on == date
  }

  prove every it in from_a { from_b.has(it) }
  prove every it in from_b { from_a.has(it) }
  prove if goal.next_to_help(a, picks, today) returns some(one)
      and goal.next_to_help(b, picks, today) returns some(other)
      and rank(one, picks, today) returns x
      and rank(other, picks, today) returns y {
    from_a.has(other) and from_b.has(one) and x <= y and y <= x
  }
}
