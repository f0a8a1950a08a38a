// What coordinators do with nurses' reports.
import calls { Seen }
import server/backend { Staff, Tx, User }
import server/private_rows { Private }
import ../share/exams { Sitting }
import ../share/reports { News, Note, Reason, Report, Review }
import ./access
import ./book
import ./refusals
import ./sittings
import ./rows { SavedReport }
import ./state { State }
import ./today

// All that a coordinator's decision rests on. If any of it changes, they're asked to look again.
pub data Submission { nurse_id: Text, sitting: Sitting, report: Report }

export mutation confirm(staff: Staff, edit db: State, edit tx: Tx, seen: Seen<Submission>) {
  spec shown = seen.value
  spec saved_at = book.key_of(shown.nurse_id, shown.sitting.id, shown.report.news)

  // What's confirmed is the report that the coordinator was looking at, and no other.
  claim if succeeds {
    book.report(old db, saved_at) == shown.report
      and book.report(db, saved_at) is some(saved)
      and saved.news == shown.report.news
      and saved.reported_on == shown.report.reported_on
      and saved.review == :confirmed
      and db.reports.differs_only_at(old db.reports, saved_at)
  }

  submission = find_as_seen(db, staff, tx, seen)
  Submission { nurse_id, sitting, report } = submission
  if report.review != :waiting {
    fail calls.invalid("That report isn't waiting to be confirmed.")
  }

  (user, day) = (User.of_staff(staff), today.in_manila(tx.now))
  refusals.check_may_confirm(db, user, nurse_id, sitting, report.news, day)
  save_review(edit db, tx, submission, :confirmed, "")
}

// This also undoes a confirmation that was a mistake.
export mutation send_back(
  staff: Staff,
  edit db: State,
  edit tx: Tx,
  seen: Seen<Submission>,
  reason: Reason,
) {
  submission = find_as_seen(db, staff, tx, seen)
  save_review(edit db, tx, submission, :sent_back, reason)
}

// For news that reached the coordinator in another way, such as a certificate from before the nurse
// joined. It's confirmed at once.
export mutation record(
  staff: Staff,
  edit db: State,
  edit tx: Tx,
  nurse_id: Text,
  sitting_id: Text,
  news: News,
  note: Note,
) {
  (user, day) = (User.of_staff(staff), today.in_manila(tx.now))
  access.check_may_see(db, user, nurse_id)
  access.check_not_own(tx, nurse_id)
  sitting = sittings.find(db, sitting_id)
  refusals.check_may_report(db, user, nurse_id, sitting, news, day)
  report = Report { news, note, reported_on: day }
  save_review(edit db, tx, Submission { nurse_id, sitting, report }, :confirmed, "")
}

fn find_as_seen(db: State, staff: Staff, tx: Tx, seen: Seen<Submission>) -> Submission {
  nurse_id = seen.value.nurse_id
  access.check_not_own(tx, nurse_id)
  sitting = sittings.find(db, seen.value.sitting.id)
  key = rows.report_key(nurse_id, sitting.id, seen.value.report.news.topic)
  report = access.report(db, User.of_staff(staff), key)
    else fail calls.not_found("The nurse has taken that report back.")
  submission = Submission { nurse_id, sitting, report }
  seen.check_unchanged(submission)
  submission
}

fn save_review(edit db: State, tx: Tx, submission: Submission, review: Review, reason: Str) {
  Submission { nurse_id, sitting, report } = submission
  Report { news, note, reported_on, .. } = report
  saved = SavedReport { news, note, reported_on, review, reviewer_id: tx.user_id, reason }
  db.reports.put(rows.report_key(nurse_id, sitting.id, news.topic), Private(nurse_id, saved))
}
