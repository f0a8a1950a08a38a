// The counts beside a coordinator's links.
import server/backend { Now, Staff }
import ./inbox
import ./more_time
import ./records
import ./state { State }

pub data Counts { reports: Int, employers: Int }

export query counts(staff: Staff, db: State, now: Now) -> Counts {
  everyone = records.everyone(db, staff, now)
  urgent = everyone
    .flat_map(record => more_time.cases_in(db, record))
    .filter(case => case.urgency is :ask_now | :check_first)
  Counts {
    reports: everyone.flat_map(inbox.waiting_in).size,
    employers: Set.of(urgent.map(case => case.employer.id)).size,
  }
}
