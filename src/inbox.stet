// The reports that are waiting for a coordinator, and the results that nobody has reported.
import time
import server/backend { Now, Staff }
import ../share/exams { Sitting }
import ../share/nurses { Record }
import ../share/reports { Entry, Topic }
import ./records
import ./reviews { Submission }
import ./state { State }
import ./today

// `employers` are those whose offers this sitting could decide.
pub data Waiting { submission: Submission, nurse: Text, employers: List<Text>, may_review: Bool }

pub data Missing { nurse_id: Text, nurse: Text, sitting: Sitting }

// Each list has what has waited longest first.
pub data Inbox { today: time.Date, waiting: List<Waiting>, missing: List<Missing> }

export query list(staff: Staff, db: State, now: Now) -> Inbox {
  everyone = records.summarize_everyone(db, staff, now, it => (waiting_in(it), missing_in(it)))
  Inbox {
    today: today.in_manila(now),
    waiting: everyone
      .flat_map(((waiting, _)) => copy waiting)
      .sorted_by(it => it.submission.report.reported_on),
    missing: everyone
      .flat_map(((_, missing)) => copy missing)
      .sorted_by(it => it.sitting.details.results_on),
  }
}

pub fn waiting_in(record: Record) -> List<Waiting> {
  var waiting = List<Waiting>()
  for entry in record.entries {
    for topic in Topic.all {
      report = entry.report_on(topic) else continue
      if report.review != :waiting { continue }
      waiting.push(Waiting {
        submission: Submission { nurse_id: record.nurse_id, sitting: entry.sitting, report },
        nurse: record.name,
        employers: employers_served(record, entry),
        may_review: record.may_manage,
      })
    }
  }

  waiting
}

fn employers_served(record: Record, entry: Entry) -> List<Text> {
  record.offers
    .filter(it => it.outlook.standing.is_running and it.goal().fits(entry))
    .map(it => it.employer)
}

fn missing_in(record: Record) -> List<Missing> {
  record.entries
    .filter(entry => entry.status(record.today) == :result_missing)
    .map(entry => Missing { nurse_id: record.nurse_id, nurse: record.name, sitting: entry.sitting })
}
