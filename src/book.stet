// What the saved rows say, for the claims on the queries. This reads each row by its key, and
// shares no code with the queries, so that one slip can't change both.
import time
import server/private_rows { Private }
import ../share/chances
import ../share/chances { Goal }
import ../share/exams { Sitting }
import ../share/placements { Offer, Terms }
import ../share/reports { Entry, News, Report }
import ./rows { ReportKey, SavedOffer, SavedSitting }
import ./spelling
import ./state { State }

pub spec fn offer(db: State, id: Str) -> Offer? {
  stored = try db.offers.row(id)
  SavedOffer { employer_id, terms, is_closed, requests } =
    try stored.read(private_rows.read_as(stored.owner))
  Offer { id, nurse_id: stored.owner, employer_id, terms, is_closed, requests }
}

pub spec fn is_jlpt_only(db: State, employer_id: Str) -> Bool {
  db.employers.row(employer_id)?.details.is_jlpt_only == true
}

pub spec fn goal(db: State, it: Offer) -> Goal {
  Goal {
    level: it.terms.level,
    deadline: it.terms.deadline,
    is_jlpt_only: is_jlpt_only(db, it.employer_id),
  }
}

// These are all of this nurse's offers, and no others, in the order of their ids.
pub spec fn are_offers_of(db: State, nurse_id: Str, offers: [Offer]) -> Bool {
  are_theirs = every it in offers { it.nurse_id == nurse_id and offer(db, it.id) == it }
  are_all = every id: Text {
    if offer(db, id) is some(it) and it.nurse_id == nurse_id { offers.has(it) }
  }

  are_theirs and are_all and offers.strictly_sorted((a, b) => a.id < b.id)
}

pub spec fn key_of(nurse_id: Text, sitting_id: Text, news: News) -> ReportKey {
  (nurse_id, sitting_id, if news == :registered { "registration" } else { "result" })
}

pub spec fn report(db: State, key: ReportKey) -> Report? {
  stored = try db.reports.row(key)
  saved = try stored.read(private_rows.read_as(stored.owner))
  Report {
    news: saved.news,
    note: saved.note,
    reported_on: saved.reported_on,
    review: saved.review,
    reviewer: db.names.row(saved.reviewer_id) else "",
    reason: saved.reason,
  }
}

// Whether there's a pass or a fail here that hasn't been sent back.
pub spec fn was_sat(db: State, key: ReportKey) -> Bool {
  db.reports.row(key) is some(stored)
    and stored.read(private_rows.read_as(stored.owner)) is some(saved)
    and saved.news is :passed | :failed
    and saved.review is not :sent_back
}

// Whether there's a "Didn't sit it" here that hasn't been sent back, from before this day.
pub spec fn is_missed_before(db: State, key: ReportKey, day: time.Date) -> Bool {
  db.reports.row(key) is some(stored)
    and stored.read(private_rows.read_as(stored.owner)) is some(saved)
    and saved.news is :missed
    and saved.review is :waiting | :confirmed
    and day > saved.reported_on
}

pub spec fn entry(db: State, nurse_id: Str, for_sitting: Sitting) -> Entry {
  Entry {
    sitting: for_sitting,
    registration: report(db, (nurse_id, for_sitting.id, "registration")),
    result: report(db, (nurse_id, for_sitting.id, "result")),
  }
}

pub spec fn entry_at(db: State, nurse_id: Str, id: Str) -> Entry? {
  entry(db, nurse_id, sitting(id, try db.sittings.row(id)))
}

pub spec fn sitting(id: Str, saved: SavedSitting) -> Sitting {
  SavedSitting { details, is_canceled } = saved
  Sitting { id, details, is_canceled, is_jlpt: is_named_jlpt(details.exam) }
}

// The `if` leaves out a comparison that never returns. Without it, every mutation would have to
// prove that Stet's Unicode library does.
pub spec fn is_named_jlpt(exam: Str) -> Bool {
  opaque

  if spelling.key(exam) returns name { name == "jlpt" }
}

pub spec fn has_good_pass(db: State, nurse_id: Str, wanted: Goal, day: time.Date) -> Bool {
  any id: Text {
    entry_at(db, nurse_id, id) is some(it) and chances.is_good_pass(it, wanted, day)
  }
}

// From this day on, the terms are met by the JLPT whenever they would be by any exam.
pub spec fn needs_no_other_exam(db: State, nurse_id: Str, terms: Terms, from: time.Date) -> Bool {
  opaque

  jlpt = Goal { level: terms.level, deadline: terms.deadline, is_jlpt_only: true }
  every day: time.Date {
    if day >= from and has_good_pass(db, nurse_id, Goal { ..jlpt, is_jlpt_only: false }, day) {
      has_good_pass(db, nurse_id, jlpt, day)
    }
  }
}

// The same, of a list of entries.
pub spec fn shows_no_need(all: [Entry], terms: Terms, from: time.Date) -> Bool {
  opaque

  jlpt = Goal { level: terms.level, deadline: terms.deadline, is_jlpt_only: true }
  every day: time.Date {
    every pass in all {
      if day >= from and chances.is_good_pass(pass, Goal { ..jlpt, is_jlpt_only: false }, day) {
        any it in all { chances.is_good_pass(it, jlpt, day) }
      }
    }
  }
}

pub proof fn entries_show_every_pass(
  db: State,
  nurse_id: Text,
  all: [Entry],
  terms: Terms,
  from: time.Date,
) {
  require all == calendar(db).map(it => entry(db, nurse_id, it)), shows_no_need(all, terms, from)
  claim needs_no_other_exam(db, nurse_id, terms, from)

  prove every id: Text {
    if entry_at(db, nurse_id, id) is some(it) { all.has(it) }
  }

  prove every it in all { entry_at(db, nurse_id, it.sitting.id) == it }

  unfold shows_no_need(all, terms, from)
  unfold needs_no_other_exam(db, nurse_id, terms, from)
}

pub spec fn calendar(db: State) -> [Sitting] {
  db.sittings.entries().map(((id, saved)) => sitting(id, saved))
}

// Each sitting in the calendar, with this nurse's reports on it.
pub spec fn entries(db: State, nurse_id: Str) -> [Entry] {
  calendar(db).map(it => entry_in_calendar(db, nurse_id, it))
}

pub spec fn entry_in_calendar(db: State, nurse_id: Str, it: Sitting) -> Entry {
  Entry { ..entry(db, nurse_id, it), is_day_spent: has_sat_on(db, nurse_id, it.details.held_on) }
}

spec fn has_sat_on(db: State, nurse_id: Str, day: time.Date) -> Bool {
  any it in calendar(db) {
    it.details.held_on == day and was_sat(db, (nurse_id, it.id, "result"))
  }
}

// The nurse has a pass or a fail for another sitting on this one's exam day.
pub spec fn has_sat_another(db: State, nurse_id: Str, sitting_id: Str) -> Bool {
  any id: Text {
    id != sitting_id
      and db.sittings.row(id)?.details.held_on == db.sittings.row(sitting_id)?.details.held_on
      and db.reports.row((nurse_id, id, "result"))?.owner == nurse_id
      and was_sat(db, (nurse_id, id, "result"))
  }
}

// State.invariants proves this of every change, and of the rows that a release starts with.
pub spec fn is_sound(db: State) -> Bool {
  are_reports_filed = every key: ReportKey {
    if db.reports.row(key) is some(stored) { stored.owner == key.0 }
  }

  are_offers_attached = every id: Text {
    if offer(db, id) is some(it) {
      db.names.row(it.nurse_id) is not none and db.employers.row(it.employer_id) is not none
    }
  }

  are_reports_filed and are_offers_attached
}

pub proof fn a_new_book_is_sound() { claim is_sound(State {}) }
