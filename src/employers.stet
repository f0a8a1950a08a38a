// The hospitals and care homes that make offers. Only coordinators see their contact details.
import calls { Edit, Seen }
import unicode
import server/backend { Staff, Tx }
import ../share/placements { Employer, EmployerDetails }
import ./rows { SavedEmployer }
import ./state { State }

export query list(_: Staff, db: State) -> List<Employer> {
  db.employers.all().map(row => Employer { id: row.key(), details: row.value().details })
}

export mutation add(_: Staff, edit db: State, edit tx: Tx, details: EmployerDetails) -> Text {
  id = tx.new_id()
  check_not_entered(db, id, details)
  db.employers.insert(id, SavedEmployer { details })
  id
}

export mutation update(
  _: Staff,
  edit db: State,
  id: Text,
  change: Edit<EmployerDetails>,
) -> EmployerDetails {
  details = change.over(find(db, id).details)
  check_not_entered(db, id, details)
  db.employers.put(id, SavedEmployer { details })
  details
}

export mutation delete(_: Staff, edit db: State, seen: Seen<Employer>) {
  employer = find(db, seen.value.id)
  seen.check_unchanged(employer)
  if db.offers.count_by(it => it.employer, employer.id) > 0 {
    fail calls.invalid("This employer has made offers, so they stay in the book.")
  }

  db.employers.remove(employer.id)
}

pub fn find(db: State, id: Str) -> Employer {
  saved = db.employers.get(id) else fail calls.not_found("That employer has been deleted.")
  Employer { id, details: saved.details }
}

// An employer who is entered twice would be sent two separate requests for more time.
fn check_not_entered(db: State, id: Str, details: EmployerDetails) {
  for row in db.employers.all() {
    other = row.value().details
    if row.key() != id
        and unicode.name_key(other.name) == unicode.name_key(details.name)
        and unicode.name_key(other.city) == unicode.name_key(details.city) {
      fail calls.invalid("That employer is already in the book.")
    }
  }
}
