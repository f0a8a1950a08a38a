// What a nurse reports about their own exams.
import calls { Seen }
import server/backend { Tx, User }
import server/private_rows { Private }
import ../share/reports
import ../share/reports { News, Note, Report }
import ./access
import ./book
import ./refusals
import ./sittings
import ./rows { SavedReport }
import ./state { State }
import ./today

// This replaces a report that was sent back.
export mutation report(
  user: User,
  edit db: State,
  edit tx: Tx,
  sitting_id: Text,
  news: News,
  note: Note,
) {
  spec saved_at = book.key_of((old tx).user_id, sitting_id, news)

  // A report that's allowed is never turned away.
  claim if book.is_sound(old db) and user.id == tx.user_id {
    succeeds
      == (book.entry_at(old db, user.id, sitting_id) is some(it)
        and reports.may_be_reported(it, news, today.in_manila(tx.now))
        and not (news is :passed | :failed and book.has_sat_another(old db, user.id, sitting_id)))
  }

  claim if succeeds {
    book.report(db, saved_at) is some(saved)
      and saved.news == news
      and saved.note == note
      and saved.reported_on == today.in_manila(tx.now)
      and saved.review == :waiting
      and db.reports.differs_only_at(old db.reports, saved_at)
  }

  day = today.in_manila(tx.now)
  refusals.check_may_report(db, user, tx.user_id, sittings.find(db, sitting_id), news, day)

  key = rows.report_key(tx.user_id, sitting_id, news.topic)
  db.reports.put(key, Private(tx.user_id, SavedReport { news, note, reported_on: day }))
}

export mutation take_back(
  user: User,
  edit db: State,
  edit tx: Tx,
  sitting_id: Text,
  seen: Seen<Report>,
) {
  key = rows.report_key(tx.user_id, sitting_id, seen.value.news.topic)
  saved = access.report(db, user, key) else fail calls.not_found("That report has been taken back.")
  if saved.review == :confirmed {
    fail calls.forbidden("That has been confirmed. If it's wrong, tell your coordinator.")
  }

  seen.check_unchanged(saved)
  db.reports.remove(key)
}
