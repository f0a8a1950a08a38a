// Entering and changing offers, which coordinators do.
import calls { Edit, Seen }
import server/backend { Staff, Tx }
import server/private_rows { Private }
import ../share/placements { Offer, Terms }
import ./access
import ./roles { Role }
import ./rows { SavedOffer }
import ./state { State }

export mutation add(
  _: Staff,
  edit db: State,
  edit tx: Tx,
  nurse_id: Text,
  employer_id: Text,
  terms: Terms,
) -> Text {
  access.check_not_own(tx, nurse_id)
  if tx.members.get(nurse_id)?.role != Role.nurse.rank() or not db.names.has(nurse_id) {
    fail calls.invalid("That person isn't one of the nurses.", field: "nurse_id")
  }

  if not db.employers.has(employer_id) {
    fail calls.invalid("That employer has been deleted.", field: "employer_id")
  }

  id = tx.new_id()
  db.offers.insert(id, Private(nurse_id, SavedOffer { employer_id, terms }))
  id
}

export mutation update(
  staff: Staff,
  edit db: State,
  edit tx: Tx,
  id: Text,
  change: Edit<Terms>,
) -> Terms {
  var offer = access.offer_to_change(db, staff, tx, id)
  offer.set_terms(change.over(offer.terms))
  save(edit db, offer)
  offer.terms
}

export mutation set_closed(
  staff: Staff,
  edit db: State,
  edit tx: Tx,
  seen: Seen<Offer>,
  is_closed: Bool,
) {
  save(edit db, Offer { ..find_as_seen(db, staff, tx, seen), is_closed })
}

export mutation delete(staff: Staff, edit db: State, edit tx: Tx, seen: Seen<Offer>) {
  offer = find_as_seen(db, staff, tx, seen)
  db.offers.remove(offer.id)
}

pub fn find_as_seen(db: State, staff: Staff, tx: Tx, seen: Seen<Offer>) -> Offer {
  offer = access.offer_to_change(db, staff, tx, seen.value.id)
  seen.check_unchanged(offer)
  offer
}

pub fn save(edit db: State, offer: Offer) {
  Offer { id, nurse_id, employer_id, terms, is_closed, requests } = offer
  db.offers.put(id, Private(nurse_id, SavedOffer { employer_id, terms, is_closed, requests }))
}
