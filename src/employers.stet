// The hospitals and care homes that make offers. Only coordinators see their contact details.
import calls { Edit, Seen }
import server/backend { Now, Staff, Tx, User }
import ../share/placements { Employer, EmployerDetails }
import ./access
import ./book
import ./records
import ./rows { SavedEmployer }
import ./spelling
import ./state { State }

export query list(_: Staff, db: State) -> List<Employer> {
  db.employers.all().map(row => Employer { id: row.key(), details: row.value().details })
}

export mutation add(_: Staff, edit db: State, edit tx: Tx, details: EmployerDetails) -> Text {
  check_not_entered(db, details)
  id = tx.new_id()
  db.employers.insert(id, SavedEmployer { details })
  id
}

export mutation update(
  staff: Staff,
  edit db: State,
  edit tx: Tx,
  id: Text,
  change: Edit<EmployerDetails>,
) -> EmployerDetails {
  saved = find(db, id)
  details = change.over(saved.details)
  if not are_twins(details, saved.details) { check_not_entered(db, details) }
  if saved.details.is_jlpt_only and not details.is_jlpt_only {
    access.check_may_accept_any_exam(db, staff, tx, id)
  }

  db.employers.put(id, SavedEmployer { details })
  details
}

export mutation delete(_: Staff, edit db: State, seen: Seen<Employer>) {
  employer = find(db, seen.value.id)
  seen.check_unchanged(employer)
  if has_offers(db, employer.id) {
    fail calls.invalid("This employer has made offers, so they stay in the book.")
  }

  db.employers.remove(employer.id)
}

pub fn find(db: State, id: Str) -> Employer {
  saved = db.employers.get(id) else fail calls.not_found("That employer has been deleted.")
  Employer { id, details: saved.details }
}

fn has_offers(db: State, id: Str) -> Bool {
  claim result or every offer_id: Text { book.offer(db, offer_id)?.employer_id != id }

  db.offers.count_by(it => it.employer, id) > 0
}

// An employer who is entered twice would be sent two separate requests for more time.
fn check_not_entered(db: State, details: EmployerDetails) {
  for row in db.employers.all() {
    if are_twins(row.value().details, details) {
      fail calls.invalid("That employer is already in the book.")
    }
  }
}

fn are_twins(a: EmployerDetails, b: EmployerDetails) -> Bool {
  spelling.key(a.name) == spelling.key(b.name) and spelling.key(a.city) == spelling.key(b.city)
}

// Editing an employer changes no nurse's reports or offers, nor the count or the standing of an
// offer from anyone else. Nothing calls this code.
pub fn an_edit_affects_no_other_employer(
  edit db: State,
  edit tx: Tx,
  staff: Staff,
  now: Now,
  id: Text,
  change: Edit<EmployerDetails>,
  nurse_id: Text,
) -> ProofOnly<Bool> {
  claim if succeeds { result }

  spec applies = staff.role > 0 and book.is_sound(db)
  user = User.of_staff(staff)
  before = records.of_nurse(user, db, now, nurse_id)
  _ = update(staff, edit db, edit tx, id, change)
  after = records.of_nurse(user, db, now, nurse_id)
  spec are_offers_alike = every was in before.offers {
    any it in after.offers {
      it.offer == was.offer and (it.offer.employer_id == id or it.outlook == was.outlook)
    }
  }

  proof_only(not applies or (identical(after.entries, before.entries) and are_offers_alike))
}
