// Checks a nurse's news against the book, by the rules in share/reports.stet.
import calls
import time
import server/backend { User }
import ../share/exams { Sitting }
import ../share/reports { Entry, News }
import ./access
import ./book
import ./sittings
import ./state { State }

// The same rules apply whether the nurse reports the news or a coordinator records it.
pub fn check_may_report(
  db: State,
  user: User,
  nurse_id: Str,
  sitting: Sitting,
  news: News,
  day: time.Date,
) {
  spec is_saved = db.sittings.row(sitting.id)?.details == sitting.details
  spec is_second = is_second_result(db, nurse_id, sitting, news)
  claim if is_saved and is_second { fails }
  claim if is_saved and book.is_sound(db) {
    succeeds
      == (reports.may_be_reported(book.entry(db, nurse_id, sitting), news, day) and not is_second)
  }

  entry = access.bare_entry(db, user, nurse_id, sitting)

  // Finding the day's other sittings reads the whole calendar, so it's left until last.
  refusal = entry.refusal(news, [], day)
    else entry.refusal(news, same_day(db, user, nurse_id, sitting), day)
    else return
  fail calls.invalid(refusal.message())
}

pub fn check_may_confirm(
  db: State,
  user: User,
  nurse_id: Str,
  sitting: Sitting,
  news: News,
  day: time.Date,
) {
  spec is_saved = db.sittings.row(sitting.id)?.details == sitting.details
  spec is_second = is_second_result(db, nurse_id, sitting, news)
  claim if is_saved and is_second { fails }
  claim if is_saved and book.is_sound(db) {
    succeeds == (news.is_known_by(day, sitting.details) and not is_second)
  }

  if not news.is_known_by(day, sitting.details) {
    fail calls.invalid("That sitting has moved to a later date, so send this report back.")
  }

  if reports.second_result(sitting, news, same_day(db, user, nurse_id, sitting)) is some(refusal) {
    fail calls.invalid(refusal.message())
  }
}

fn same_day(db: State, user: User, nurse_id: Str, sitting: Sitting) -> List<Entry> {
  access.bare_entries(db, user, nurse_id, sittings.all_on(db, sitting.details.held_on))
}

spec fn is_second_result(db: State, nurse_id: Str, sitting: Sitting, news: News) -> Bool {
  news is :passed | :failed and book.has_sat_another(db, nurse_id, sitting.id)
}
