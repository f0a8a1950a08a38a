// The exam calendar, which coordinators keep.
import calls { Edit, Seen }
import time
import server/backend { Now, Staff, Tx }
import ../share/exams { Sitting, SittingDetails }
import ./access
import ./book
import ./rows { ReportKey, SavedSitting }
import ./spelling
import ./state { State }
import ./today

pub data Calendar { today: time.Date, sittings: List<Sitting> }

export query calendar(_: Staff, db: State, now: Now) -> Calendar {
  Calendar { today: today.in_manila(now), sittings: all(db) }
}

export mutation add(_: Staff, edit db: State, edit tx: Tx, details: SittingDetails) -> Text {
  check_not_entered(db, details)
  id = tx.new_id()
  db.sittings.insert(id, SavedSitting { details })
  id
}

export mutation update(
  staff: Staff,
  edit db: State,
  edit tx: Tx,
  id: Text,
  change: Edit<SittingDetails>,
) -> SittingDetails {
  saved = find(db, id)
  access.check_may_change_sitting(db, staff, tx, id)
  details = change.over(saved.details)
  if not are_twins(details, saved.details) { check_not_entered(db, details) }
  if details.level != saved.details.level and has_reports(db, id) {
    fail calls.invalid("Nurses have reported on this sitting, so its level can't change.")
  }

  if details.results_on > today.in_manila(tx.now) and has_marks(db, id) {
    fail calls.invalid(
      "Nurses have reported their results, so the results day can't be after today."
    )
  }

  db.sittings.put(id, SavedSitting { details, is_canceled: saved.is_canceled })
  details
}

export mutation set_canceled(
  staff: Staff,
  edit db: State,
  edit tx: Tx,
  seen: Seen<Sitting>,
  is_canceled: Bool,
) {
  saved = find_as_seen(db, seen)
  access.check_may_change_sitting(db, staff, tx, saved.id)
  if is_canceled and has_marks(db, saved.id) {
    fail calls.invalid("Nurses have reported their results, so this sitting was held.")
  }

  db.sittings.put(saved.id, SavedSitting { details: saved.details, is_canceled })
}

export mutation delete(_: Staff, edit db: State, seen: Seen<Sitting>) {
  sitting = find_as_seen(db, seen)
  if has_reports(db, sitting.id) {
    fail calls.invalid("Nurses have reported on this sitting, so mark it as canceled instead.")
  }

  db.sittings.remove(sitting.id)
}

pub fn all(db: State) -> List<Sitting> {
  claim result == book.calendar(db)

  db.sittings.all().to_list().map(((id, saved)) => shown(id, saved))
}

pub fn find(db: State, id: Str) -> Sitting {
  saved = db.sittings.get(id) else fail calls.not_found("That sitting has been deleted.")
  shown(id, saved)
}

fn shown(id: Str, saved: SavedSitting) -> Sitting {
  Sitting { id, details: saved.details, is_canceled: saved.is_canceled }
}

fn find_as_seen(db: State, seen: Seen<Sitting>) -> Sitting {
  sitting = find(db, seen.value.id)
  seen.check_unchanged(sitting)
  sitting
}

fn has_reports(db: State, id: Str) -> Bool { db.reports.count_by(it => it.sitting, id) > 0 }

fn has_marks(db: State, id: Str) -> Bool {
  claim result or every key: ReportKey { key.1 != id or not book.is_marked(db, key) }

  db.reports.count_by(it => it.marked, id) > 0
}

// A sitting that's entered twice would go on counting after a nurse had failed its twin.
fn check_not_entered(db: State, details: SittingDetails) {
  for row in db.sittings.all() {
    if are_twins(row.value().details, details) {
      fail calls.invalid("That sitting is already in the calendar.")
    }
  }
}

fn are_twins(a: SittingDetails, b: SittingDetails) -> Bool {
  a.held_on == b.held_on
    and a.level == b.level
    and spelling.key(a.exam) == spelling.key(b.exam)
    and spelling.key(a.place) == spelling.key(b.place)
}
