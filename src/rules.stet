// The tests behind the rules that state.stet names. Each starts from the rows that have changed,
// and some then look up related rows, such as that nurse's other reports. The spec functions at the
// end are about the whole book, and are only for proofs.
import time
import server/private_rows { Private }
import ../share/reports { Topic }
import ./book
import ./rows { ReportKey, SavedOffer, SavedReport }
import ./spelling
import ./state { State }
import ./today

// Who is making the change.
pub data Author { id: Text, is_coordinator: Bool }

pub fn only_own_name(before: State, after: State, author: Author) -> Bool {
  after.names.all_changes(before.names, (id, _, _) => id == author.id or author.is_coordinator)
}

pub fn calendar_by_coordinator(before: State, after: State, author: Author) -> Bool {
  after.sittings.all_changes(before.sittings, (_, _, _) => author.is_coordinator)
    and after.employers.all_changes(before.employers, (_, _, _) => author.is_coordinator)
}

pub fn sittings_by_another(before: State, after: State, author: Author) -> Bool {
  after.sittings.all_changes(before.sittings, (id, old_row, _) => {
    old_row is none or Topic.all.all(topic => {
      stored = before.reports.get(rows.report_key(author.id, id, topic)) else return true
      stored.read(private_rows.read_as(stored.owner))?.review == :sent_back
    })
  })
}

pub fn offers_by_another(before: State, after: State, author: Author) -> Bool {
  after.offers.all_changes(before.offers, (_, old_row, new_row) => {
    author.is_coordinator and old_row?.owner != author.id and new_row?.owner != author.id
  })
}

pub fn requests_lapse(before: State, after: State) -> Bool {
  after.offers.all_changes(before.offers, (_, old_row, new_row) => {
    (some(old_stored), some(new_stored)) = (old_row, new_row) else return true
    was = old_stored.read(private_rows.read_as(old_stored.owner)) else return false
    offer = new_stored.read(private_rows.read_as(new_stored.owner)) else return false
    offer.terms.deadline == was.terms.deadline or offer.requests.all(it => it.has_lapsed)
  })
}

// An offer that's entered twice would stay on the list after its twin had been extended. Twins that
// an earlier release let in can still be changed.
pub fn no_new_twin_offers(before: State, after: State) -> Bool {
  after.offers.all_changes(before.offers, (id, old_row, new_row) => {
    row = new_row else return true
    (old_row is some(was) and are_twins(was, row))
      or after.offers
        .all_with_key(it => it.nurse, row.owner)
        .to_list()
        .all(((other_id, other)) => { other_id == id or not are_twins(other, row) })
  })
}

fn are_twins(a: Private<SavedOffer>, b: Private<SavedOffer>) -> Bool {
  nurse = private_rows.read_as(a.owner)
  (some(one), some(other)) = (a.read(nurse), b.read(nurse)) else return false
  one.employer_id == other.employer_id
    and one.terms.level == other.terms.level
    and one.terms.deadline == other.terms.deadline
    and spelling.key(one.terms.position) == spelling.key(other.terms.position)
}

// The row's owner has to match its key, since the next rule relies on both.
pub fn only_own_reports(before: State, after: State, author: Author) -> Bool {
  after.reports.all_changes(before.reports, (key, _, new_row) => {
    nurse_id = key.0
    (nurse_id == author.id or author.is_coordinator) and (new_row?.owner else nurse_id) == nurse_id
  })
}

pub fn no_own_review(before: State, after: State, author: Author) -> Bool {
  own = private_rows.read_as(author.id)
  after.reports.all_changes(before.reports, (key, old_row, new_row) => {
    key.0 != author.id
      or (old_row?.read(own)?.review != :confirmed and new_row?.read(own)?.review != :confirmed)
  })
}

pub fn none_too_early(before: State, after: State, now: Moment) -> Bool {
  after.reports.all_changes(before.reports, (key, _, new_row) => {
    row = new_row else return true
    report = row.read(private_rows.read_as(row.owner)) else return false
    sitting = after.sittings.get(key.1) else return false
    report.review == :sent_back or report.news.is_known_by(today.in_manila(now), sitting.details)
  })
}

// Moving an exam day changes no report, so that can still leave a nurse with two.
pub fn one_exam_a_day(before: State, after: State) -> Bool {
  after.reports.all_changes(before.reports, (key, _, new_row) => {
    row = new_row else return true
    not was_sat_by(key.0, row) or sat_no_other_exam(after, key.0, key.1)
  })
}

fn sat_no_other_exam(db: State, nurse_id: Str, sitting_id: Str) -> Bool {
  claim result
    == (db.sittings.row(sitting_id) is not none
      and not book.has_sat_another(db, nurse_id, sitting_id))

  held_on = db.sittings.get(sitting_id)?.details.held_on else return false
  db.reports.all().under(nurse_id).to_list().all(((key, row)) => {
    key.1 == sitting_id
      or key.2 != Topic.result.name
      or not was_sat_by(nurse_id, row)
      or db.sittings.get(key.1)?.details.held_on != held_on
  })
}

fn was_sat_by(nurse_id: Str, row: Private<SavedReport>) -> Bool {
  report = row.read(private_rows.read_as(nurse_id)) else return false
  report.news is :passed | :failed and report.review != :sent_back
}

pub fn sat_sittings_stand(before: State, after: State, now: Moment) -> Bool {
  after.sittings.all_changes(before.sittings, (id, old_row, new_row) => {
    (some(was), some(sitting)) = (old_row, new_row) else return true
    results_on = sitting.details.results_on
    is_called_off = sitting.is_canceled and not was.is_canceled
    is_put_off = results_on != was.details.results_on and results_on > today.in_manila(now)
    not (is_called_off or is_put_off) or after.reports.count_by(it => it.sat, id) == 0
  })
}

// No "Didn't sit it" stands for an exam day after the day that it was reported. One that an earlier
// release left can stay until its exam day next moves.
pub fn none_missed_ahead(before: State, after: State) -> Bool {
  are_moves_clear = after.sittings.all_changes(before.sittings, (id, old_row, new_row) => {
    (some(was), some(sitting)) = (old_row, new_row) else return true
    held_on = sitting.details.held_on
    held_on == was.details.held_on or has_none_missed_before(after, id, held_on)
  })

  are_moves_clear and after.reports.all_changes(before.reports, (key, old_row, new_row) => {
    row = new_row else return true
    held_on = after.sittings.get(key.1)?.details.held_on else return false
    not is_missed_before(row, held_on) or (old_row is some(was) and is_missed_before(was, held_on))
  })
}

fn has_none_missed_before(db: State, id: Str, day: time.Date) -> Bool {
  claim result == every key: ReportKey { key.1 != id or not book.is_missed_before(db, key, day) }

  found = db.reports.all_with_key(it => it.sitting, id).to_list()
  found.all(((_, row)) => not is_missed_before(row, day))
}

fn is_missed_before(row: Private<SavedReport>, day: time.Date) -> Bool {
  report = row.read(private_rows.read_as(row.owner)) else return false
  report.news == :missed and report.review != :sent_back and report.reported_on < day
}

pub fn levels_stay(before: State, after: State) -> Bool {
  after.sittings.all_changes(before.sittings, (id, old_row, new_row) => {
    old_row is none
      or old_row?.details.level == new_row?.details.level
      or after.reports.count_by(it => it.sitting, id) == 0
  })
}

// A reminder is only forgotten with its sitting, or another could follow it at once.
pub fn reminders_are_spaced(before: State, after: State, author: Author, now: Moment) -> Bool {
  after.reminders.all_changes(before.reminders, (key, old_row, new_row) => {
    day = new_row else return not after.sittings.has(key.0)
    author.is_coordinator
      and day == today.in_manila(now)
      and (old_row is not some(last) or last.day_number() + 7 <= day.day_number())
  })
}

pub fn employers_stay(before: State, after: State) -> Bool {
  are_known = after.offers.all_new_values(
    before.offers,
    row => row.read(private_rows.read_as(row.owner))?.employer_id,
    id => id is some(it) and after.employers.has(it),
  )
  are_known and after.employers.all_changes(before.employers, (id, _, _) => {
    after.employers.has(id) or after.offers.count_by(it => it.employer, id) == 0
  })
}

// The coordinators' lists go through the names, so they'd miss an offer whose nurse had none.
pub fn nurses_stay(before: State, after: State) -> Bool {
  are_known =
    after.offers.all_new_values(before.offers, row => row.owner, id => after.names.has(id))
  are_known and after.names.all_changes(before.names, (id, _, _) => {
    after.names.has(id) or after.offers.count_by(it => it.nurse, id) == 0
  })
}

pub fn reports_are_filed(before: State, after: State) -> Bool {
  after.reports.all_changes(
    before.reports,
    (key, _, new_row) => (new_row?.owner else key.0) == key.0,
  )
}

// ## What the rules on sittings are for
// These look at the rows themselves, so they don't rest on the indexes that the code and the rules
// both use.

pub spec fn reported_sittings_stay(before: State, after: State) -> Bool {
  every key: ReportKey {
    if after.reports.row(key) is not none and before.sittings.row(key.1) is some(was) {
      after.sittings.row(key.1)?.details.level == was.details.level
    }
  }
}

// If a "Didn't sit it" stands for an exam day after the day that it was reported, it stood for that
// same exam day before the change.
pub spec fn adds_no_miss_ahead(before: State, after: State) -> Bool {
  every key: ReportKey {
    if after.sittings.row(key.1)?.details.held_on is some(day)
        and book.is_missed_before(after, key, day) {
      before.sittings.row(key.1)?.details.held_on == day and book.is_missed_before(before, key, day)
    }
  }
}

// Every pass or fail that hasn't been sent back is for a sitting that was held, and whose results
// are out by this day.
pub spec fn sat_results_are_out(db: State, day: time.Date) -> Bool {
  every key: ReportKey {
    if book.was_sat(db, key) {
      db.sittings.row(key.1) is some(sitting)
        and not sitting.is_canceled
        and sitting.details.results_on <= day
    }
  }
}

// State.rules shows that each change keeps this true, so it holds for as long as the clock doesn't
// go back.
pub proof fn sat_results_stay_out(db: State, day: time.Date, later: time.Date) {
  claim sat_results_are_out(State {}, day)
  claim if sat_results_are_out(db, day) and day <= later { sat_results_are_out(db, later) }
}

// ## What the rules on a person's own records are for

// Each of this person's offers that's met after the change was met before it, whatever the day.
// Only unticking a box may make a difference to a day that has passed, where a JLPT pass has since
// met the offer anyway.
pub spec fn meets_no_offer_of(
  before: State,
  after: State,
  person_id: Text,
  today_is: time.Date,
) -> Bool {
  every id: Text {
    every day: time.Date {
      if is_met(after, id, person_id, day)
          and (day >= today_is or not is_unticked(before, after, id)) {
        is_met(before, id, person_id, day)
      }
    }
  }
}

spec fn is_unticked(before: State, after: State, offer_id: Text) -> Bool {
  offer = book.offer(after, offer_id) else return false
  book.is_jlpt_only(before, offer.employer_id) and not book.is_jlpt_only(after, offer.employer_id)
}

spec fn is_met(db: State, offer_id: Str, nurse_id: Str, day: time.Date) -> Bool {
  offer = book.offer(db, offer_id) else return false
  offer.nurse_id == nurse_id
    and not offer.is_closed
    and book.has_good_pass(db, nurse_id, book.goal(db, offer), day)
}

// This is true of a new book, and State.rules shows that each change keeps it true. Without it, a
// new sitting might come with reports.
pub spec fn reports_have_sittings(db: State) -> Bool {
  every key: ReportKey {
    db.reports.row(key) is none or db.sittings.row(key.1) is not none
  }
}

pub proof fn a_new_book_has_no_stray_reports() { claim reports_have_sittings(State {}) }
