// Finds the awaited news that a coordinator should know of before asking for more time. There are
// two warnings, and each has one name in the code, in a `Case` and on the page:
// - `reprieve` is news in a sitting that reports in time, so more time may not be needed.
// - `sooner` is news in a sitting that reports too late, so an earlier date may be enough.
//
// The spec functions give the rules as NOTES.md does. They share no code with what they check, so
// that one slip can't change both.
import time
import ./chances { Goal, could_still_save, is_good_pass, is_new_day, is_usable, once_confirmed }
import ./extensions { date_to_ask, gains, gains_by_moving }
import ./reports { Entry }

// ## More time may not be needed

// The sitting whose awaited news could meet the offer or add a chance, with no extension.
pub fn reprieve(goal: Goal, entries: [Entry], today: time.Date) -> Entry? {
  claim is_earliest_reprieve(result, entries, goal, today)

  entries
    .filter(entry => goal.is_in_time(entry) and news_could_help(goal, entry, entries, today))
    .min_by(entry => entry.sitting.details.results_on.day_number())
}

// The sitting reports in time, and its news is of a kind that puts an offer under "Check first". A
// late registration only counts on a day that isn't a chance already.
spec fn is_reprieve_news(entry: Entry, entries: [Entry], goal: Goal, today: time.Date) -> Bool {
  may_be_a_pass = entry.result?.review == :waiting or today > entry.sitting.details.results_on
  could_still_save(entry, goal, today)
    and (may_be_a_pass or is_new_day(entry, entries, goal, today))
}

// Such a sitting is named whenever there is one, and none reports earlier.
pub spec fn is_earliest_reprieve(
  found: Entry?,
  entries: [Entry],
  goal: Goal,
  today: time.Date,
) -> Bool {
  if found is some(it) and not (entries.has(it) and is_reprieve_news(it, entries, goal, today)) {
    return false
  }

  every entry in entries {
    if is_reprieve_news(entry, entries, goal, today) {
      found is some(it) and it.sitting.details.results_on <= entry.sitting.details.results_on
    }
  }
}

// Unless there's a warning that more time may not be needed, no awaited news can meet the offer or
// give it a chance on another day.
pub proof fn no_offer_is_saved_unwarned(
  now: [Entry],
  later: [Entry],
  goal: Goal,
  today: time.Date,
) {
  require later.size == now.size and every i, entry in now { may_become(entry, later[i], today) }
  require reprieve(goal, now, today) is none
  claim every i, entry in later {
    if is_good_pass(entry, goal, today) { is_good_pass(now[i], goal, today) }
  }

  claim every entry in later {
    if is_usable(entry, goal, today) { not is_new_day(entry, now, goal, today) }
  }
}

// ## An earlier date may be enough

// The sitting whose awaited news could make an extension shorter than the `suggested` one, or
// supply a date if there's none.
pub fn sooner(goal: Goal, suggested: time.Date?, entries: [Entry], today: time.Date) -> Entry? {
  claim is_earliest_sooner(result, suggested, entries, goal, today)

  entries
    .filter(entry => {
      not goal.is_in_time(entry)
        and news_could_help(goal, entry, entries, today)
        and (suggested is not some(day) or entry.sitting.details.results_on < day)
    })
    .min_by(entry => entry.sitting.details.results_on.day_number())
}

// The sitting reports too late. But moving the deadline would bring it in, once its pass or its
// late booking was confirmed, or if the result that's owed were a pass.
spec fn is_sooner_news(entry: Entry, entries: [Entry], goal: Goal, today: time.Date) -> Bool {
  results_on = entry.sitting.details.results_on
  may_be_a_pass = entry.result?.review == :waiting or today > results_on
  results_on > goal.deadline
    and could_still_save(entry, Goal { ..goal, deadline: results_on }, today)
    and (may_be_a_pass or is_new_day(entry, entries, goal, today))
}

// Such a sitting is named whenever one reports before the suggested date, and it's the earliest.
pub spec fn is_earliest_sooner(
  found: Entry?,
  suggested: time.Date?,
  entries: [Entry],
  goal: Goal,
  today: time.Date,
) -> Bool {
  if found is some(it) {
    is_earlier = if suggested is some(day) { it.sitting.details.results_on < day } else { true }
    if not (entries.has(it) and is_sooner_news(it, entries, goal, today) and is_earlier) {
      return false
    }
  }

  earliest = if found is some(it) { some(it.sitting.details.results_on) } else { suggested }
  every entry in entries {
    if is_sooner_news(entry, entries, goal, today) {
      earliest is some(day) and day <= entry.sitting.details.results_on
    }
  }
}

// However much of the awaited news comes, and whatever the owed results turn out to be, the date to
// ask for never gets earlier without a warning, nor earlier than the warning said.
pub proof fn no_date_falls_unwarned(now: [Entry], later: [Entry], goal: Goal, today: time.Date) {
  require later.size == now.size and every i, entry in now { may_become(entry, later[i], today) }

  // A result can spend an exam day, and then does so for every sitting on it.
  require every a in later {
    every b in later {
      a.sitting.details.held_on != b.sitting.details.held_on or a.is_day_spent == b.is_day_spent
    }
  }

  spec suggested = date_to_ask(goal, now, today)
  spec warned = sooner(goal, suggested, now, today)?.sitting.details.results_on
  claim if date_to_ask(goal, later, today) is some(enough) {
    (suggested is some(day) and day <= enough) or (warned is some(day) and day <= enough)
  }

  until = date_to_ask(goal, later, today) else return
  moved = Goal { ..goal, deadline: until }
  prove gains_by_moving(later, goal, until, today)

  // A day that still has a usable sitting isn't spent, so it has lost no chance to the news.
  prove every entry in later {
    every i, other in now {
      if is_usable(entry, moved, today)
          and is_usable(other, goal, today)
          and other.sitting.details.held_on == entry.sitting.details.held_on {
        is_usable(later[i], goal, today)
      }
    }
  }

  prove every i, was in now {
    if gains(later[i], later, goal, until, today) {
      was.sitting.details.results_on <= until
        and (gains(was, now, goal, until, today) or is_sooner_news(was, now, goal, today))
    }
  }
}

// ## Both warnings

fn news_could_help(goal: Goal, entry: Entry, entries: [Entry], today: time.Date) -> Bool {
  claim if goal.is_in_time(entry) {
    result == is_reprieve_news(entry, entries, goal, today)
  } else {
    result == is_sooner_news(entry, entries, goal, today)
  }

  if not goal.accepts(entry) { return false }

  // A pass meets the offer, but a booking only helps on a day that isn't a chance already.
  match entry.status(today) {
    :booking_unconfirmed => not goal.exam_days(entries, today).has(entry.sitting.details.held_on)
    status => status.is_unsettled
  }
}

// What an entry can be once some of its awaited news has come.
spec fn may_become(entry: Entry, later: Entry, today: time.Date) -> Bool {
  is_owed = entry.registration?.review is some(:waiting | :confirmed)
    and entry.result?.review is none | some(:sent_back)
    and today > entry.sitting.details.results_on
    and not entry.is_day_spent
  later.sitting == entry.sitting
    and (later.registration == entry.registration
      or later.registration == once_confirmed(entry.registration))
    and (later.result == entry.result or later.result == once_confirmed(entry.result) or is_owed)
    and (later.is_day_spent or not entry.is_day_spent)
}

// No coordinator is warned to wait for an exam that the employer would turn down.
pub proof fn other_exams_bring_no_warning(entries: [Entry], goal: Goal, today: time.Date) {
  require goal.is_jlpt_only
  claim reprieve(goal, entries, today)?.sitting.is_jlpt != false
  claim every suggested: time.Date? {
    sooner(goal, suggested, entries, today)?.sitting.is_jlpt != false
  }
}

pub proof fn order_changes_no_warning(a: [Entry], b: [Entry], goal: Goal, today: time.Date) {
  require is_permutation(a, b)
  claim every found: Entry? {
    every day: time.Date? {
      is_earliest_sooner(found, day, a, goal, today)
        == is_earliest_sooner(found, day, b, goal, today)
    }
  }

  claim every found: Entry? {
    is_earliest_reprieve(found, a, goal, today) == is_earliest_reprieve(found, b, goal, today)
  }

  prove every entry: Entry {
    is_new_day(entry, a, goal, today) == is_new_day(entry, b, goal, today)
  }
}
