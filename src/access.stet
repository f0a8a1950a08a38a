// Who may see and do what. An export that takes `Staff` is for coordinators and admins, and every
// other test of who the user is goes here. Offers and reports are private rows, which only this
// file can open.
import calls
import time
import server/backend { Staff, Tx, User }
import server/members { Member }
import server/private_rows { Private }
import ../share/exams { Sitting }
import ../share/placements { Offer, Terms }
import ../share/reports { Entry, Report, Topic }
import ./book
import ./roles { Role }
import ./rows { ReportKey, SavedOffer, SavedReport }
import ./sittings
import ./state { State }
import ./today

pub fn is_coordinator(user: User) -> Bool { user.role >= Role.coordinator.rank() }
pub fn is_admin(user: User) -> Bool { user.role >= Role.admin.rank() }

fn may_see(user: User, nurse_id: Str) -> Bool { user.id == nurse_id or is_coordinator(user) }

// A nurse who has become a coordinator still needs another one to look after their own records.
pub fn may_manage(user: User, nurse_id: Str) -> Bool {
  is_coordinator(user) and user.id != nurse_id
}

// The refusal is the same whether or not there's such a nurse.
pub fn check_may_see(db: State, user: User, nurse_id: Str) {
  if not (may_see(user, nurse_id) and db.names.has(nurse_id)) { fail calls.not_found() }
}

// This asks the change who it's for, as the rules do, so that they can be proved.
pub fn check_not_own(tx: Tx, nurse_id: Str) {
  if tx.user_id == nurse_id {
    fail calls.forbidden("This is your own record, so another coordinator has to do that.")
  }
}

// This is the only way for a query to look inside a private row.
pub fn open<T>(user: User, stored: Private<T>) -> read T? {
  from stored

  // A nurse's rank is 0.
  claim (result is not none) == (stored.owner == user.id or user.role > 0)

  if not may_see(user, stored.owner) { return none }
  stored.read(private_rows.read_as(stored.owner))
}

// ## Accounts

pub fn may_change_account(staff: Staff, member: Member) -> Bool {
  member.role < staff.role or (staff.role >= Role.admin.rank() and member.id != staff.id)
}

pub fn may_rename(staff: Staff, member: Member) -> Bool {
  member.id == staff.id or may_change_account(staff, member)
}

// ## Sittings

// A sitting's dates decide whether a report on it meets an offer.
pub fn check_may_change_sitting(db: State, staff: Staff, tx: Tx, id: Str) {
  for topic in Topic.all {
    stored = db.reports.get(rows.report_key(tx.user_id, id, topic)) else continue
    if open(User.of_staff(staff), stored)?.review != :sent_back {
      fail calls.forbidden(
        "You have a report on this sitting, so another coordinator has to change it."
      )
    }
  }
}

// ## Employers

// Once an employer accepts any exam, a pass that they didn't accept could meet an offer.
pub fn check_may_accept_any_exam(db: State, staff: Staff, tx: Tx, employer_id: Str) {
  claim if succeeds {
    every id: Text {
      if book.offer(db, id) is some(it)
          and it.nurse_id == tx.user_id
          and it.employer_id == employer_id
          and not it.is_closed {
        book.needs_no_other_exam(db, tx.user_id, it.terms, today.in_manila(tx.now))
      }
    }
  }

  (user, day) = (User.of_staff(staff), today.in_manila(tx.now))
  if not is_coordinator(user) { panic("the server only lets in coordinators") }

  offers =
    offers_of(db, user, tx.user_id).filter(it => it.employer_id == employer_id and not it.is_closed)
  entries = bare_entries(db, user, tx.user_id, sittings.all(db))
  if offers.any(it => is_met_only_by_another_exam(it.terms, entries, day)) {
    fail calls.forbidden(
      "That would meet your own offer, so another coordinator has to untick the box."
    )
  }

  prove entries == book.calendar(db).map(it => book.entry(db, tx.user_id, it))
  prove every it in offers { book.needs_no_other_exam(db, tx.user_id, it.terms, day) } by {
    book.entries_show_every_pass(db, tx.user_id, entries, it.terms, day)
  }
}

// If the server's clock has been put back, a pass would meet the offer later, on its results day.
fn is_met_only_by_another_exam(terms: Terms, entries: [Entry], from: time.Date) -> Bool {
  claim result or book.shows_no_need(entries, terms, from)

  (any_exam, jlpt) = (terms.goal(is_jlpt_only: false), terms.goal(is_jlpt_only: true))
  entries.any(pass => {
    day = max(from, pass.sitting.details.results_on)
    any_exam.is_met_by(pass, day) and not entries.any(it => jlpt.is_met_by(it, day))
  })
}

// ## Offers

fn open_offer(user: User, id: Str, stored: Private<SavedOffer>) -> Offer? {
  SavedOffer { employer_id, terms, is_closed, requests } = try open(user, stored)
  Offer { id, nurse_id: stored.owner, employer_id, terms, is_closed, requests }
}

pub fn offers_of(db: State, user: User, nurse_id: Str) -> List<Offer> {
  claim if user.id == nurse_id or user.role > 0 {
    book.are_offers_of(db, nurse_id, result)
  } else {
    result.is_empty()
  }

  if not may_see(user, nurse_id) { return [] }
  found = db.offers.all_with_key(it => it.nurse, nurse_id).to_list()
  found.map(((id, stored)) => open_offer(user, id, stored) else panic("the index is by owner"))
}

pub fn offer_to_change(db: State, staff: Staff, tx: Tx, id: Str) -> Offer {
  stored = db.offers.get(id) else fail calls.not_found("That offer has been deleted.")
  check_not_own(tx, stored.owner)
  open_offer(User.of_staff(staff), id, stored) else fail calls.not_found()
}

// ## Reports

// A bare entry has just the reports on its own sitting, so its day never seems spent. Before
// counting chances from such entries, pass them through `reports.with_spent_days`.
pub fn bare_entry(db: State, user: User, nurse_id: Str, sitting: Sitting) -> Entry {
  claim if user.role > 0 or (user.id == nurse_id and book.is_sound(db)) {
    result == book.entry(db, nurse_id, sitting)
  }

  Entry {
    sitting,
    registration: report(db, user, rows.report_key(nurse_id, sitting.id, :registration)),
    result: report(db, user, rows.report_key(nurse_id, sitting.id, :result)),
    is_day_spent: false,
  }
}

pub fn bare_entries(db: State, user: User, nurse_id: Str, all: [Sitting]) -> List<Entry> {
  if not may_see(user, nurse_id) { panic("the reports would seem not to be there") }
  all.map(it => bare_entry(db, user, nurse_id, it))
}

pub fn report(db: State, user: User, key: ReportKey) -> Report? {
  stored = try db.reports.get(key)
  SavedReport { news, note, reported_on, review, reviewer_id, reason } = try open(user, stored)
  Report { news, note, reported_on, review, reviewer: db.names.get(reviewer_id) else "", reason }
}
