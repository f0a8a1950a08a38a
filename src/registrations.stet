// The lines of everyone's plans that still need attention, by sitting.
import time
import extra/text_order
import server/backend { Now, Staff }
import ../share/chances
import ../share/exams { Alphabetical, Sitting }
import ../share/nurses { Record }
import ../share/placements { Offer }
import ../share/plans
import ../share/plans { Line, Reasons }
import ./book
import ./records
import ./sittings
import ./state { State }
import ./today

pub data Row { key nurse_id: Text, nurse: Text, reasons: Reasons, reminded_on: time.Date? }
pub data Group { sitting: Sitting, rows: List<Row> }
pub data Registrations { today: time.Date, groups: List<Group> }

// A row, with the id of its sitting.
type Placed = (Text, Row)

// The earliest last day to register comes first.
export query list(staff: Staff, db: State, now: Now) -> Registrations {
  spec day = today.in_manila(now)

  // The server only lets in staff whose rank is above 0.
  claim if book.is_sound(db) and staff.role > 0 {
    succeeds and every id: Text {
      every exam_day: time.Date {
        if book.offer(db, id) is some(offer) and is_uncovered_chance(db, offer, exam_day, day) {
          is_in_a_group(result.groups, offer, exam_day)
        }
      }
    }
  }

  by_person = records.summarize_everyone(db, staff, now, record => rows_in(db, record))
  placed = by_person.flatten()
  proof if staff.role > 0 { flattening_keeps_each_chance(db, by_person, placed, day) }
  Registrations { today: today.in_manila(now), groups: grouped(db, placed) }
}

fn grouped(db: State, placed: [Placed]) -> List<Group> {
  claim every it in placed {
    if db.sittings.row(it.0) is some(saved) {
      any group in result {
        group.sitting.details == saved.details and group.rows.has(it.1)
      }
    }
  }

  claim every offer: Offer {
    every exam_day: time.Date {
      if is_placed(db, placed, offer, exam_day) { is_in_a_group(result, offer, exam_day) }
    }
  }

  var by_sitting = Map<Text, List<Row>>()
  for done, (id, row) in placed {
    invariant every it in placed[..done] { by_sitting.get(it.0) is some(rows) and rows.has(it.1) }

    by_sitting.get_or_insert(id, []).push(row)
  }

  groups = sittings.all(db).filter_map(sitting => {
    rows = try by_sitting.get(sitting.id)
    some(Group { sitting, rows: rows.sorted_by(place_in_group) })
  })

  // Each sitting that has rows gets a group, and each row's sitting is in the calendar.
  prove every sitting in book.calendar(db) {
    if by_sitting.get(sitting.id) is some(rows) {
      any group in groups {
        group.sitting == sitting and is_permutation(group.rows, rows)
      }
    }
  }

  prove every it in placed {
    if db.sittings.row(it.0) is some(saved) { book.calendar(db).has(book.sitting(it.0, saved)) }
  }

  groups.sorted_by(place_in_list)
}

fn rows_in(db: State, record: Record) -> List<Placed> {
  claim if records.is_true_record(db, record, record.nurse_id, record.today) {
    has_each_chance(db, record.nurse_id, result, record.today)
  }

  plan = record.plan()
  placed: List<Placed> =
    plan.filter(needs_attention).map(line => (line.sitting.id, row_for(db, record, line)))
  proof if records.is_true_record(db, record, record.nurse_id, record.today) {
    rows_have_each_chance(db, record, plan, placed)
  }

  placed
}

fn needs_attention(line: Line) -> Bool {
  line.reasons.step != :booked or not line.reasons.leaves_out.is_empty()
}

fn row_for(db: State, record: Record, line: Line) -> Row {
  reminded_on = db.reminders.get((line.sitting.id, record.nurse_id))
  Row { nurse_id: record.nurse_id, nurse: record.name, reasons: line.reasons, reminded_on }
}

fn place_in_list(group: Group) -> (time.Date, time.Date, Int, Alphabetical) {
  details = group.sitting.details
  (details.closes_on, details.held_on, details.level.height, details.alphabetical())
}

fn place_in_group(row: Row) -> (Bool, Text) {
  (not row.reasons.is_last_chance, text_order.sort_key(row.nurse))
}

const days_of_notice = 14

pub fn must_register_soon(plan: [Line], today: time.Date) -> Bool {
  plan.any(line => {
    line.reasons.step.needs_registering
      and time.days_between(today, line.sitting.details.closes_on) <= days_of_notice
  })
}

// ## The rule, as NOTES.md gives it

// The offer is open and isn't met. It has a chance on this exam day, which hasn't passed, and no
// confirmed booking covers that.
spec fn is_uncovered_chance(db: State, offer: Offer, exam_day: time.Date, day: time.Date) -> Bool {
  opaque

  entries = book.entries(db, offer.nurse_id)
  goal = book.goal(db, offer)
  not offer.is_closed
    and (every entry in entries { not chances.is_good_pass(entry, goal, day) })
    and not plans.is_covered(goal, exam_day, entries, day)
    and any entry in entries {
      plans.is_chance_ahead(goal, entry, day) and entry.sitting.details.held_on == exam_day
    }
}

spec fn is_about(row: Row, offer: Offer) -> Bool {
  row.nurse_id == offer.nurse_id
    and (plans.names(row.reasons.serves, offer.id) or plans.names(row.reasons.leaves_out, offer.id))
}

spec fn is_in_a_group(groups: [Group], offer: Offer, exam_day: time.Date) -> Bool {
  any group in groups {
    group.sitting.details.held_on == exam_day and any row in group.rows { is_about(row, offer) }
  }
}

spec fn is_placed(db: State, placed: [Placed], offer: Offer, exam_day: time.Date) -> Bool {
  any it in placed {
    db.sittings.row(it.0)?.details.held_on == exam_day and is_about(it.1, offer)
  }
}

spec fn has_each_chance(db: State, nurse_id: Str, placed: [Placed], day: time.Date) -> Bool {
  every id: Text {
    every exam_day: time.Date {
      if book.offer(db, id) is some(offer)
          and offer.nurse_id == nurse_id
          and is_uncovered_chance(db, offer, exam_day, day) {
        is_placed(db, placed, offer, exam_day)
      }
    }
  }
}

// ## Why no chance is lost on the way to the list

proof fn rows_have_each_chance(db: State, record: Record, plan: [Line], placed: [Placed]) {
  spec (entries, day) = (record.entries, record.today)

  require records.is_true_record(db, record, record.nurse_id, day)
  require record.plan() returns _, plan == record.plan()
  require every line in plan {
    if needs_attention(line) {
      any it in placed {
        it.0 == line.sitting.id
          and it.1.nurse_id == record.nurse_id
          and it.1.reasons == line.reasons
      }
    }
  }

  claim has_each_chance(db, record.nurse_id, placed, day)

  // A row has only its sitting's id, and the book has the line's own exam day under that.
  prove every entry in entries {
    db.sittings.row(entry.sitting.id)?.details == entry.sitting.details
  }

  prove every line in plan {
    db.sittings.row(line.sitting.id)?.details == line.sitting.details
  }

  // A chance in the book is one on the record too, so the plan has a line for it.
  prove every listed in record.offers {
    every exam_day: time.Date {
      if is_uncovered_chance(db, listed.offer, exam_day, day) {
        plans.has_line_for(plan, exam_day, listed.offer.id, listed.goal(), entries, day)
          and not plans.is_covered(listed.goal(), exam_day, entries, day)
      }
    }
  }

  // No booking covers that chance, so its line needs attention, and has a row.
  prove every offer: Offer {
    every exam_day: time.Date {
      if offer.nurse_id == record.nurse_id
          and plans.has_line_for(plan, exam_day, offer.id, book.goal(db, offer), entries, day)
          and not plans.is_covered(book.goal(db, offer), exam_day, entries, day) {
        is_placed(db, placed, offer, exam_day)
      }
    }
  }
}

// This is the general lemma, for each exam day in turn.
proof fn flattening_keeps_each_chance(
  db: State,
  by_person: [List<Placed>],
  placed: [Placed],
  day: time.Date,
) {
  spec ids = db.names.all().keys()

  require by_person.size == ids.size
  require every part in by_person {
    every it in part { placed.has(it) }
  }

  require every i, nurse_id in ids { has_each_chance(db, nurse_id, by_person[i], day) }

  claim every exam_day: time.Date {
    every id: Text {
      if book.is_sound(db)
          and book.offer(db, id) is some(offer)
          and is_uncovered_chance(db, offer, exam_day, day) {
        is_placed(db, placed, offer, exam_day)
      }
    }
  } by {
    records.flattening_loses_nobody(
      db,
      by_person,
      placed,
      offer => is_uncovered_chance(db, offer, exam_day, day),
      (it, offer) => db.sittings.row(it.0)?.details.held_on == exam_day and is_about(it.1, offer),
    )
  }
}
