// The counts beside a coordinator's links.
import server/backend { Now, Staff }
import ./inbox
import ./more_time
import ./records
import ./registrations
import ./state { State }
import ./today

pub data Counts { reports: Int, employers: Int, nurses: Int }

export query counts(staff: Staff, db: State, now: Now) -> Counts {
  everyone = records.summarize_everyone(db, staff, now, record => {
    plan = record.plan()
    (
      inbox.waiting_in(record).size,
      more_time.cases_in(db, record, plan),
      registrations.must_register_soon(plan, record.today),
    )
  })

  day = today.in_manila(now)
  urgent = everyone
    .flat_map(((_, cases, _)) => copy cases)
    .filter(
      case => case.urgency is :ask_now | :check_first or case.listed.offer.is_due_to_chase(day)
    )
  Counts {
    reports: everyone.sum(((waiting, _, _)) => waiting),
    employers: Set.of(urgent.map(case => case.employer.id)).size,
    nurses: everyone.count(((_, _, must_register)) => must_register),
  }
}
