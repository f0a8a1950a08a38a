// A nurse's record: their offers, and the sittings that those are counted from.
import time
import server/backend { Now, Staff, User }
import ../share/chances { Outlook }
import ../share/exams { Sitting }
import ../share/placements { Offer }
import ../share/reports { Entry }
import ./access
import ./account
import ./sittings
import ./state { State }
import ./today

pub data ListedOffer { offer: Offer, nurse: Text, employer: Text, city: Text, outlook: Outlook }

// `may_manage` says whether the person asking can act as this nurse's coordinator.
pub data Record {
  nurse_id: Text,
  name: Text,
  today: time.Date,
  offers: List<ListedOffer>,
  entries: List<Entry>,
  may_manage: Bool,
}

export query mine(user: User, db: State, now: Now) -> Record {
  record_of(db, user, user.id, calendar(db), today.in_manila(now))
}

export query of_nurse(user: User, db: State, now: Now, nurse_id: Text) -> Record {
  access.check_may_see(db, user, nurse_id)
  record_of(db, user, nurse_id, calendar(db), today.in_manila(now))
}

export query all_offers(staff: Staff, db: State, now: Now) -> List<ListedOffer> {
  everyone(db, staff, now).flat_map(record => copy record.offers)
}

pub fn everyone(db: State, staff: Staff, now: Moment) -> List<Record> {
  (user, all_sittings) = (User.of_staff(staff), calendar(db))
  db.names.all().keys().map(id => record_of(db, user, id, all_sittings, today.in_manila(now)))
}

fn calendar(db: State) -> List<Sitting> {
  sittings.all(db).sorted_by(it => (it.details.held_on.day_number(), it.details.level.height))
}

// The offer that needs attention soonest comes first.
fn record_of(db: State, user: User, nurse_id: Str, all: [Sitting], day: time.Date) -> Record {
  entries = all.map(sitting => access.entry(db, user, nurse_id, sitting))
  offers = access.offers_of(db, user, nurse_id)
    .map(offer => listed(db, offer, offer.outlook(entries, day)))
    .sorted_by(it => (Int(it.outlook.standing), it.offer.terms.deadline.day_number()))
  Record {
    nurse_id,
    name: account.name_of(db, nurse_id),
    today: day,
    offers,
    entries,
    may_manage: access.may_manage(user, nurse_id),
  }
}

fn listed(db: State, offer: Offer, outlook: Outlook) -> ListedOffer {
  employer = db.employers.get(offer.employer_id) else panic("an offer's employer is never deleted")
  ListedOffer {
    offer,
    nurse: account.name_of(db, offer.nurse_id),
    employer: employer.details.name,
    city: employer.details.city,
    outlook,
  }
}
