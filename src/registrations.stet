// The lines of everyone's plans that still need attention, by sitting.
import time
import extra/text_order
import server/backend { Now, Staff }
import ../share/exams { Sitting }
import ../share/plans
import ../share/plans { Line, Reasons }
import ./records { Record }
import ./sittings
import ./state { State }
import ./today

pub data Row { key nurse_id: Text, nurse: Text, reasons: Reasons, reminded_on: time.Date? }
pub data Group { sitting: Sitting, rows: List<Row> }
pub data Registrations { today: time.Date, groups: List<Group> }

// The earliest last day to register comes first.
export query list(staff: Staff, db: State, now: Now) -> Registrations {
  var by_sitting = Map<Text, List<Row>>()
  for (id, row) in records
      .summarize_everyone(db, staff, now, record => rows_in(db, record))
      .flatten() {
    by_sitting.get_or_insert(id, []).push(row)
  }

  groups = sittings.all(db).filter_map(sitting => {
    rows = try by_sitting.get(sitting.id)
    some(Group { sitting, rows: rows.sorted_by(place_in_group) })
  })

  Registrations { today: today.in_manila(now), groups: groups.sorted_by(place_in_list) }
}

// Each row comes with the id of its sitting.
fn rows_in(db: State, record: Record) -> List<(Text, Row)> {
  plan_of(record)
    .filter(line => line.reasons.step != :booked or not line.reasons.leaves_out.is_empty())
    .map(line => (line.sitting.id, row_for(db, record, line)))
}

fn row_for(db: State, record: Record, line: Line) -> Row {
  reminded_on = db.reminders.get((line.sitting.id, record.nurse_id))
  Row { nurse_id: record.nurse_id, nurse: record.name, reasons: line.reasons, reminded_on }
}

fn plan_of(record: Record) -> List<Line> { plans.plan(record.offers, record.entries, record.today) }

fn place_in_list(group: Group) -> (time.Date, time.Date, Int, Text, Text) {
  details = group.sitting.details
  (exam, place) = (text_order.sort_key(details.exam), text_order.sort_key(details.place))
  (details.closes_on, details.held_on, details.level.height, exam, place)
}

fn place_in_group(row: Row) -> (Bool, Text) {
  (not row.reasons.is_last_chance, text_order.sort_key(row.nurse))
}

const days_of_notice = 14

pub fn must_register_soon(record: Record) -> Bool {
  plan_of(record).any(line => {
    line.reasons.step.needs_registering
      and time.days_between(record.today, line.sitting.details.closes_on) <= days_of_notice
  })
}
