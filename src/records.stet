// Reads a nurse's record: their offers, and the sittings that those are counted from.
import time
import server/backend { Now, Staff, User }
import ../share/chances { Goal }
import ../share/exams { Sitting }
import ../share/nurses { Record }
import ../share/placements { ListedOffer, Offer }
import ../share/reports
import ../share/reports { Entry }
import ./access
import ./account
import ./book
import ./sittings
import ./state { State }
import ./today

export query mine(user: User, db: State, now: Now) -> Record {
  claim if book.is_sound(db) {
    succeeds and is_true_record(db, result, user.id, today.in_manila(now))
  }

  record_of(db, user, user.id, calendar(db), today.in_manila(now))
}

export query of_nurse(user: User, db: State, now: Now, nurse_id: Text) -> Record {
  claim succeeds == ((user.id == nurse_id or user.role > 0) and db.names.row(nurse_id) is not none)
  claim if succeeds and book.is_sound(db) {
    is_true_record(db, result, nurse_id, today.in_manila(now))
  }

  access.check_may_see(db, user, nurse_id)
  record_of(db, user, nurse_id, calendar(db), today.in_manila(now))
}

export query all_offers(staff: Staff, db: State, now: Now) -> List<ListedOffer> {
  claim if book.is_sound(db) and staff.role > 0 {
    succeeds and every id: Text {
      if book.offer(db, id) is some(offer) {
        any it in result { it.offer == offer }
      }
    }
  }

  by_person = summarize_everyone(db, staff, now, record => copy record.offers)
  offers = by_person.flatten()
  proof if staff.role > 0 {
    flattening_loses_nobody(db, by_person, offers, _ => true, (it, offer) => it.offer == offer)
  }

  offers
}

// What `summarize` makes of each person's record. A record has the whole calendar, so a large
// book's wouldn't all fit in a request's memory, and this holds one at a time.
pub fn summarize_everyone<T: Owned, E>(
  db: State,
  staff: Staff,
  now: Moment,
  summarize: fn(Record) -> T fails E,
) -> List<T> {
  (user, all_sittings, day) = (User.of_staff(staff), calendar(db), today.in_manila(now))
  db.names.all().keys().map(id => summarize(record_of(db, user, id, all_sittings, day)))
}

// If each person's part has an item about each of their offers that's due, so has the whole list.
pub proof fn flattening_loses_nobody<T: Equal>(
  db: State,
  by_person: [List<T>],
  whole: [T],
  is_due: fn(Offer) -> Bool,
  is_about: fn(T, Offer) -> Bool,
) {
  spec ids = db.names.all().keys()

  require by_person.size == ids.size
  require every part in by_person {
    every it in part { whole.has(it) }
  }

  require every i, nurse_id in ids {
    every id: Text {
      if book.offer(db, id) is some(offer) and offer.nurse_id == nurse_id and is_due(offer) {
        any it in by_person[i] { is_about(it, offer) }
      }
    }
  }

  claim every id: Text {
    if book.is_sound(db) and book.offer(db, id) is some(offer) and is_due(offer) {
      any it in whole { is_about(it, offer) }
    }
  }
}

// A card draws and explains its sittings in this order.
fn calendar(db: State) -> List<Sitting> {
  claim is_permutation(result, book.calendar(db))

  sittings.all(db).sorted_by(it => (it.details.held_on.day_number(), it.details.level.height))
}

// The offer that needs attention soonest comes first.
fn record_of(db: State, user: User, nurse_id: Str, all: [Sitting], day: time.Date) -> Record {
  proved require is_permutation(all, book.calendar(db))
  claim if user.role > 0 or (user.id == nurse_id and book.is_sound(db)) {
    is_true_record(db, result, nurse_id, day)
  }

  entries =
    reports.with_spent_days(all.map(sitting => access.bare_entry(db, user, nurse_id, sitting)))
  proof permutation_map(all, book.calendar(db), it => book.entry_in_calendar(db, nurse_id, it))
  prove if user.role > 0 or (user.id == nurse_id and book.is_sound(db)) {
    every i, it in all { entries[i] == book.entry_in_calendar(db, nurse_id, it) }
  }

  prove if user.role > 0 or (user.id == nurse_id and book.is_sound(db)) {
    entries == all.map(it => book.entry_in_calendar(db, nurse_id, it))
  }

  offers = all_listed(db, access.offers_of(db, user, nurse_id), entries, day)
    .sorted_by(it => (Int(it.outlook.standing), it.offer.terms.deadline.day_number()))
  Record {
    nurse_id,
    name: account.name_of(db, nurse_id),
    today: day,
    offers,
    entries,
    may_manage: access.may_manage(user, nurse_id),
  }
}

pub fn all_listed(
  db: State,
  offers: [Offer],
  entries: [Entry],
  day: time.Date,
) -> List<ListedOffer> {
  offers.map(offer => listed(db, offer, entries, day))
}

fn listed(db: State, offer: Offer, entries: [Entry], day: time.Date) -> ListedOffer {
  employer = db.employers.get(offer.employer_id) else panic("an offer's employer is never deleted")
  ListedOffer {
    offer,
    nurse: account.name_of(db, offer.nurse_id),
    employer: employer.details.name,
    city: employer.details.city,
    is_jlpt_only: employer.details.is_jlpt_only,
    outlook: offer.outlook(employer.details.is_jlpt_only, entries, day),
  }
}

// The record has all of this nurse's offers and reports, and no others, and each offer's outlook is
// worked out from those and its own employer's box.
pub spec fn is_true_record(db: State, record: Record, nurse_id: Str, day: time.Date) -> Bool {
  are_all_there = every id: Text {
    if book.offer(db, id) is some(offer) and offer.nurse_id == nurse_id {
      any it in record.offers { it.offer == offer }
    }
  }

  are_all_right = every it in record.offers {
    it.offer.nurse_id == nurse_id
      and book.offer(db, it.offer.id) == it.offer
      and it.is_jlpt_only == book.is_jlpt_only(db, it.offer.employer_id)
      and it.outlook == it.offer.outlook(it.is_jlpt_only, record.entries, day)
  }

  record.nurse_id == nurse_id
    and record.today == day
    and is_permutation(record.entries, book.entries(db, nurse_id))
    and are_all_there
    and are_all_right
    and counts_no_spent_day(record.entries, day)
}

// Once a nurse has a pass or a fail, that exam day gives no offer a chance, and only a pass that
// they've reported can make a coordinator wait for it.
spec fn counts_no_spent_day(entries: [Entry], day: time.Date) -> Bool {
  every sat in entries {
    was_sat = sat.result is some(it) and it.news is :passed | :failed and it.review != :sent_back
    every other in entries {
      if was_sat and other.sitting.details.held_on == sat.sitting.details.held_on {
        every goal: Goal {
          not goal.counts(other, day)
            and (not goal.hangs_on(other, day) or other.result?.news == :passed)
        }
      }
    }
  }
}
