// The exam calendar, which coordinators keep.
import calls { Edit, Seen }
import time
import server/backend { Now, Staff, Tx, User }
import server/private_rows { Private }
import ../share/exams { Sitting, SittingDetails }
import ./access
import ./book
import ./rows { ReportKey, SavedReport, SavedSitting }
import ./spelling
import ./state { State }
import ./today

pub data Calendar { today: time.Date, sittings: List<Sitting> }

export query calendar(_: Staff, db: State, now: Now) -> Calendar {
  Calendar { today: today.in_manila(now), sittings: all(db) }
}

export mutation add(_: Staff, edit db: State, edit tx: Tx, details: SittingDetails) -> Text {
  check_not_entered(db, details)
  id = tx.new_id()
  db.sittings.insert(id, SavedSitting { details })
  id
}

export mutation update(
  staff: Staff,
  edit db: State,
  edit tx: Tx,
  id: Text,
  change: Edit<SittingDetails>,
) -> SittingDetails {
  // An edit sends back each "Didn't sit it" that it moves the exam past, and changes no other
  // report.
  claim if succeeds {
    is_moved = result.held_on != old db.sittings.row(id)?.details.held_on
    every key: ReportKey {
      is_after_move(old db, db, key, is_moved and key.1 == id, result.held_on)
    }
  }

  saved = find(db, id)
  access.check_may_change_sitting(db, staff, tx, id)
  details = change.over(saved.details)

  // The checks below then see the reports as they'll be saved, and a refusal undoes this too.
  if details.held_on != saved.details.held_on {
    send_back_missed(edit db, staff, tx, id, details.held_on)
  }

  if not are_twins(details, saved.details) { check_not_entered(db, details) }
  if details.level != saved.details.level and has_reports(db, id) {
    fail calls.invalid("Nurses have reported on this sitting, so its level can't change.")
  }

  if details.results_on > today.in_manila(tx.now) and has_been_sat(db, id) {
    fail calls.invalid(
      "Nurses have reported their results, so the results day can't be after today."
    )
  }

  db.sittings.put(id, SavedSitting { details, is_canceled: saved.is_canceled })
  details
}

// Nobody can have missed an exam before it was held, so such a report is about the earlier date.
fn send_back_missed(edit db: State, staff: Staff, tx: Tx, id: Str, held_on: time.Date) {
  claim if succeeds {
    every key: ReportKey { is_after_move(old db, db, key, key.1 == id, held_on) }
  }

  keys = db.reports.all_with_key(it => it.sitting, id).keys()
  for done, key in keys {
    invariant every it: ReportKey { is_after_move(old db, db, it, keys[..done].has(it), held_on) }

    report = access.report(db, User.of_staff(staff), key) else panic("staff can open any report")
    if report.news != :missed or report.review == :sent_back or report.reported_on >= held_on {
      continue
    }

    access.check_not_own(tx, key.0)  // This is a review like any other.
    db.reports.put(key, Private(key.0, SavedReport {
      news: report.news,
      note: report.note,
      reported_on: report.reported_on,
      review: :sent_back,
      reviewer_id: tx.user_id,
      reason: "The exam was put off.",
    }))
  }
}

// The report is sent back if it's a "Didn't sit it" from before the day that its exam has moved to,
// and is otherwise left alone.
spec fn is_after_move(
  before: State,
  after: State,
  key: ReportKey,
  is_moved: Bool,
  day: time.Date,
) -> Bool {
  if not (is_moved and book.is_missed_before(before, key, day)) {
    return identical(after.reports.row(key), before.reports.row(key))
  }

  after.reports.row(key)?.owner == key.0
    and book.report(after, key) is some(it)
    and it.news == :missed
    and it.review == :sent_back
    and it.reason == "The exam was put off."
}

export mutation set_canceled(
  staff: Staff,
  edit db: State,
  edit tx: Tx,
  seen: Seen<Sitting>,
  is_canceled: Bool,
) {
  saved = find_as_seen(db, seen)
  access.check_may_change_sitting(db, staff, tx, saved.id)
  if is_canceled and has_been_sat(db, saved.id) {
    fail calls.invalid("Nurses have reported their results, so this sitting was held.")
  }

  db.sittings.put(saved.id, SavedSitting { details: saved.details, is_canceled })
}

export mutation delete(_: Staff, edit db: State, seen: Seen<Sitting>) {
  sitting = find_as_seen(db, seen)
  if has_reports(db, sitting.id) {
    fail calls.invalid("Nurses have reported on this sitting, so mark it as canceled instead.")
  }

  db.sittings.remove(sitting.id)
  for key in db.reminders.all().under(sitting.id).keys() { db.reminders.remove(key) }
}

pub fn all(db: State) -> List<Sitting> {
  claim result == book.calendar(db)

  db.sittings.all().to_list().map(((id, saved)) => shown(id, saved))
}

pub fn all_on(db: State, day: time.Date) -> List<Sitting> {
  claim every it in result {
    it.details.held_on == day and db.sittings.row(it.id)?.details == it.details
  }

  claim every id: Text {
    if db.sittings.row(id)?.details.held_on == day {
      any it in result { it.id == id }
    }
  }

  found = db.sittings.all().to_list().filter(((_, saved)) => saved.details.held_on == day)
  found.map(((id, saved)) => shown(id, saved))
}

pub fn find(db: State, id: Str) -> Sitting {
  saved = db.sittings.get(id) else fail calls.not_found("That sitting has been deleted.")
  shown(id, saved)
}

fn shown(id: Str, saved: SavedSitting) -> Sitting {
  SavedSitting { details, is_canceled } = saved
  Sitting { id, details, is_canceled, is_jlpt: is_jlpt(details.exam) }
}

fn is_jlpt(exam: Str) -> Bool {
  claim result == book.is_named_jlpt(exam)

  spelling.key(exam) == "jlpt"
}

fn find_as_seen(db: State, seen: Seen<Sitting>) -> Sitting {
  sitting = find(db, seen.value.id)
  seen.check_unchanged(sitting)
  sitting
}

fn has_reports(db: State, id: Str) -> Bool { db.reports.count_by(it => it.sitting, id) > 0 }

fn has_been_sat(db: State, id: Str) -> Bool {
  claim result or every key: ReportKey { key.1 != id or not book.was_sat(db, key) }

  db.reports.count_by(it => it.sat, id) > 0
}

// A sitting that's entered twice would go on counting after a nurse had failed its twin.
fn check_not_entered(db: State, details: SittingDetails) {
  for row in db.sittings.all() {
    if are_twins(row.value().details, details) {
      fail calls.invalid("That sitting is already in the calendar.")
    }
  }
}

fn are_twins(a: SittingDetails, b: SittingDetails) -> Bool {
  a.held_on == b.held_on
    and a.level == b.level
    and spelling.key(a.exam) == spelling.key(b.exam)
    and spelling.key(a.place) == spelling.key(b.place)
}
