// Values that several tests use.
import email { Email }
import time
import ../share/chances { Goal }
import ../share/exams { Day, Level, Sitting, SittingDetails }
import ../share/placements { EmployerDetails }
import ../share/reports { Entry, News, Report, Review }

pub fn day(text: Str) -> Day { time.Date.parse(text) else panic("not a date") }

pub fn sitting(level: Level, closes_on: Str, held_on: Str, results_on: Str) -> SittingDetails {
  SittingDetails {
    exam: "JLPT",
    level,
    place: "Manila",
    closes_on: day(closes_on),
    held_on: day(held_on),
    results_on: day(results_on),
  }
}

pub fn jlpt_july() -> SittingDetails { sitting(:n3, "2027-03-10", "2027-07-04", "2027-08-25") }

pub fn jlpt_july_n2() -> SittingDetails { SittingDetails { ..jlpt_july(), level: :n2 } }

// Its registration stays open for ten days after Manila's.
pub fn jlpt_july_cebu() -> SittingDetails {
  SittingDetails { ..jlpt_july(), place: "Cebu", closes_on: day("2027-03-20") }
}

pub fn jlpt_december() -> SittingDetails { sitting(:n3, "2027-09-01", "2027-12-05", "2028-01-24") }

// It's on the same day as July's JLPT, but closes later and reports sooner.
pub fn nat_test() -> SittingDetails {
  SittingDetails { ..sitting(:n3, "2027-06-04", "2027-07-04", "2027-07-25"), exam: "NAT-TEST" }
}

// Its results are out before a scene begins.
pub fn jlpt_past() -> SittingDetails { sitting(:n3, "2026-09-02", "2026-12-06", "2027-01-25") }

// What the page calls each of those.
pub const july_name = "JLPT N3 in Manila on Jul 4, 2027"
pub const july_n2_name = "JLPT N2 in Manila on Jul 4, 2027"
pub const july_cebu_name = "JLPT N3 in Cebu on Jul 4, 2027"
pub const december_name = "JLPT N3 in Manila on Dec 5, 2027"
pub const nat_test_name = "NAT-TEST N3 in Manila on Jul 4, 2027"
pub const past_name = "JLPT N3 in Manila on Dec 6, 2026"

// The sitting as the server gives it out, once it has been saved under this id.
pub fn as_saved(id: Str, details: SittingDetails, is_canceled: Bool = false) -> Sitting {
  Sitting { id, details, is_canceled, is_jlpt: details.exam == "JLPT" }
}

// That sitting, with these reports on it from one nurse.
pub fn entry(details: SittingDetails, reported: [(News, Review)] = []) -> Entry {
  var made = Entry { sitting: as_saved("", details) }
  for (news, review) in reported {
    report = Report { news, review, reported_on: details.closes_on }
    if news == :registered { made.registration = report } else { made.result = report }
  }

  made
}

// What an offer of N3 by this day depends on, if its employer accepts any exam.
pub fn n3_by(deadline: Str) -> Goal {
  Goal { level: :n3, deadline: day(deadline), is_jlpt_only: false }
}

pub fn sakura() -> EmployerDetails {
  EmployerDetails {
    name: "Sakura Hospital",
    city: "Osaka",
    contact: "Yuki Tanaka",
    email: Email.read("tanaka@sakura.example"),
  }
}
