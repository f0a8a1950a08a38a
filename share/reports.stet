// What a nurse has reported about a sitting, and where that leaves them.
import time
import ./exams { Sitting }

// A nurse has at most one report on each topic for a sitting.
pub type Topic = registration | result

pub table News | label: Str      | topic: Topic {
  registered   | "Registered"    | :registration
  passed       | "Passed"        | :result
  failed       | "Didn't pass"   | :result
  missed       | "Didn't sit it" | :result
}

pub type Review = waiting | confirmed | sent_back

pub type Note = Text where it.char_count() <= 500, "Keep it to 500 characters."

// `reviewer` is a coordinator's name, and `reason` is why they sent the report back.
pub data Report {
  news: News,
  note: Text = "",
  reported_on: time.Date,
  review: Review = :waiting,
  reviewer: Text = "",
  reason: Text = "",
}

// A sitting, with one nurse's reports on it.
pub data Entry { sitting: Sitting, registration: Report? = none, result: Report? = none }

// `is_chance` says that the sitting may still bring a pass. `is_unsettled` says that it doesn't
// count for now, but that a report or a confirmation could show otherwise.
pub table Status      | label: Str                     | is_chance: Bool | is_unsettled: Bool {
  open                | "Open"                         | true            | false
  applied             | "Registration reported"        | true            | false
  booked              | "Booked"                       | true            | false
  booking_unconfirmed | "Registration to be confirmed" | false           | true
  result_missing      | "Result not reported"          | false           | true
  pass_unconfirmed    | "Pass to be confirmed"         | false           | true
  passed              | "Passed"                       | false           | false
  not_passed          | "Not passed"                   | false           | false
  closed              | "Registration closed"          | false           | false
  canceled            | "Canceled"                     | false           | false
}

pub fn Entry.status(self, today: time.Date) -> Status {
  if @sitting.is_canceled { return :canceled }

  // Bad news counts before it's confirmed, since waiting could only make the count too high.
  if @result is some(report) and report.review != :sent_back {
    if report.news != :passed { return :not_passed }
    return if report.review == :confirmed { :passed } else { :pass_unconfirmed }
  }

  registration_status(
    @registration?.review else :sent_back,
    is_open: today <= @sitting.details.closes_on,
    is_over: today > @sitting.details.results_on,
  )
}

// A registration that was sent back is the same as none.
table registration_status(review: Review, is_open: Bool, is_over: Bool) -> Status {
  :sent_back | true  | _    => :open
  :sent_back | false | _    => :closed
  _          | _     | true => :result_missing
  :confirmed | _     | _    => :booked
  :waiting   | true  | _    => :applied
  :waiting   | false | _    => :booking_unconfirmed
}
