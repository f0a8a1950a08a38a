// What a nurse has reported about a sitting, and where that leaves them.
import time
import ./exams { Sitting, SittingDetails }

// A nurse has at most one report on each topic for a sitting.
pub type Topic = registration | result

pub table News | label: Str      | topic: Topic {
  registered   | "Registered"    | :registration
  passed       | "Passed"        | :result
  failed       | "Didn't pass"   | :result
  missed       | "Didn't sit it" | :result
}

pub type Review = waiting | confirmed | sent_back

pub type Note = Text where it.char_count() <= 500, "Keep it to 500 characters."

pub type Reason = Text
  where not it.is_blank() and it.char_count() <= 500, "Say why, in up to 500 characters."

// `reviewer` is a coordinator's name, and `reason` is why they sent the report back.
pub data Report {
  news: News,
  note: Text = "",
  reported_on: time.Date,
  review: Review = :waiting,
  reviewer: Text = "",
  reason: Text = "",
}

// A sitting, with one nurse's reports on it. `is_day_spent` says that they have a pass or a fail
// for some sitting on its exam day.
pub data Entry {
  sitting: Sitting,
  registration: Report? = none,
  result: Report? = none,
  is_day_spent: Bool = false,
}

// Nobody can sit two exams on one day, so a pass or a fail in one rules out the others.
pub fn with_spent_days(take entries: List<Entry>) -> List<Entry> {
  claim result.size == (old entries).size
  claim every i, entry in old entries {
    is_day_spent = any sat in old entries {
      sat.was_sat() and sat.sitting.details.held_on == entry.sitting.details.held_on
    }

    identical(result[i], Entry { ..entry, is_day_spent })
  }

  spent = entries.filter(entry => entry.was_sat()).map(entry => entry.sitting.details.held_on)
  for edit entry in entries {
    entry.is_day_spent = spent.has(entry.sitting.details.held_on)
  }

  entries
}

// Throughout the code, a sitting was *sat* if it has a pass or a fail that hasn't been sent back.
fn Entry.was_sat(self) -> Bool {
  @has_report(:result) and @result?.news is some(:passed | :failed)
}

// `is_chance` says that the sitting may still bring a pass. `is_unsettled` says that it doesn't
// count for now, but that a report or a confirmation could show otherwise.
pub table Status      | label: Str                     | is_chance: Bool | is_unsettled: Bool {
  open                | "Open"                         | true            | false
  applied             | "Registration reported"        | true            | false
  booked              | "Booked"                       | true            | false
  booking_unconfirmed | "Registration to be confirmed" | false           | true
  result_missing      | "Result not reported"          | false           | true
  pass_unconfirmed    | "Pass to be confirmed"         | false           | true
  pass_too_early      | "Results not out yet"          | false           | false
  passed              | "Passed"                       | false           | false
  not_passed          | "Not passed"                   | false           | false
  sat_another         | "Sat another exam that day"    | false           | false
  closed              | "Registration closed"          | false           | false
  canceled            | "Canceled"                     | false           | false
}

pub fn Entry.status(self, today: time.Date) -> Status {
  if @sitting.is_canceled { return :canceled }

  // Bad news counts before it's confirmed, since waiting could only make the count too high.
  if @result is some(report) and report.review != :sent_back {
    if report.news != :passed { return :not_passed }

    // Such a pass is only saved if the server's clock was ahead at the time.
    if today < @sitting.details.results_on { return :pass_too_early }
    return if report.review == :confirmed { :passed } else { :pass_unconfirmed }
  }

  if @is_day_spent { return :sat_another }

  registration_status(
    @registration?.review else :sent_back,
    is_open: today <= @sitting.details.closes_on,
    is_over: today > @sitting.details.results_on,
  )
}

// A registration that was sent back is the same as none.
table registration_status(review: Review, is_open: Bool, is_over: Bool) -> Status {
  :sent_back | true  | _    => :open
  :sent_back | false | _    => :closed
  _          | _     | true => :result_missing
  :confirmed | _     | _    => :booked
  :waiting   | true  | _    => :applied
  :waiting   | false | _    => :booking_unconfirmed
}

// A plan and a letter both prefer a confirmed registration, and then a waiting one.
pub fn Entry.registration_rank(self) -> Int {
  match @registration?.review {
    some(:confirmed) => 0
    some(:waiting) => 1
    else => 2
  }
}

// ## What may be reported

pub fn Entry.report_on(self, topic: Topic) -> Report? {
  match topic {
    :registration => @registration
    :result => @result
  }
}

// Whether there's a report that hasn't been sent back.
pub fn Entry.has_report(self, topic: Topic) -> Bool {
  @report_on(topic) is some(report) and report.review != :sent_back
}

pub fn Entry.has_history(self) -> Bool { @registration is not none or @result is not none }

// A sitting stays in view until its results are out, or for good if the nurse has reported on it.
pub fn Entry.is_current(self, today: time.Date) -> Bool {
  today <= @sitting.details.results_on or @has_history()
}

// Whether the nurse's latest news was sent back, and so needs another look.
pub fn Entry.was_sent_back(self) -> Bool {
  @result?.review == :sent_back or (@result is none and @registration?.review == :sent_back)
}

// Whether anyone could know this news yet.
pub fn News.is_known_by(self, today: time.Date, details: SittingDetails) -> Bool {
  claim if result and self is :passed | :failed { today >= details.results_on }
  claim if result and self is :missed { today >= details.held_on }

  match self {
    :registered => true
    :missed => today >= details.held_on
    :passed | :failed => today >= details.results_on
  }
}

pub type Refusal =
  | canceled
  | result_reported
  | registration_reported
  | results_are_out
  | not_held_yet
  | results_not_out
  | second_result(other: Sitting)

pub fn Refusal.message(self) -> Text {
  match self {
    :canceled => "That sitting has been canceled."
    :result_reported => "A result has already been reported for that sitting."
    :registration_reported => "That registration has already been reported."
    :results_are_out => "That sitting's results are out, so report the result instead."
    :not_held_yet => "That exam hasn't been held yet."
    :results_not_out => "Those results aren't out yet."
    :second_result(other) => "There's already a pass or a fail for {other.details.title_and_place()} that day. Nobody can sit both, so that report has to be taken back or sent back first."
  }
}

// Says why this news can't be reported, or returns none if it can. `entries` are the nurse's, and
// have to include all of those on this exam day.
pub fn Entry.refusal(self, news: News, entries: [Entry], today: time.Date) -> Refusal? {
  claim (result is none)
    == (may_be_reported(self, news, today) and not is_second_result(@sitting, news, entries))

  if @sitting.is_canceled { return :canceled }
  if @has_report(:result) { return :result_reported }
  if @has_report(news.topic) { return :registration_reported }
  if news == :registered and today >= @sitting.details.results_on { return :results_are_out }
  if not news.is_known_by(today, @sitting.details) {
    return if news == :missed { :not_held_yet } else { :results_not_out }
  }

  second_result(@sitting, news, entries)
}

// Refuses a pass or a fail if the nurse sat another exam that day. This part of a refusal also
// applies to confirming a report, since a corrected exam day can leave a nurse with two.
pub fn second_result(sitting: Sitting, news: News, entries: [Entry]) -> Refusal? {
  claim (result is not none) == is_second_result(sitting, news, entries)

  if news is not :passed | :failed { return none }
  other = try entries.first_where(it => {
    it.was_sat()
      and it.sitting.details.held_on == sitting.details.held_on
      and it.sitting.id != sitting.id
  })

  :second_result(other.sitting)
}

// What a report form offers. If a pass and a fail are missing only because the nurse sat another
// exam that day, `why_no_result` says so.
pub data Choices { news: List<News> = [], why_no_result: Text? = none }

pub fn Entry.choices(self, entries: [Entry], today: time.Date) -> Choices {
  var choices = Choices {}
  for news in News.all {
    match @refusal(news, entries, today) {
      none => choices.news.push(news)
      some(refusal) if refusal is :second_result(_) => choices.why_no_result = refusal.message()
      some(_) => {}
    }
  }

  choices
}

// This needs no other entries, since a result for another exam still leaves "Didn't sit it".
pub fn Entry.can_report(self, today: time.Date) -> Bool {
  claim every entries: List<Entry> {
    result == any news: News { @refusal(news, entries, today) is none }
  }

  News.all.any(news => @refusal(news, [], today) is none)
}

// ## The rules, as NOTES.md gives them
// These share no code with what they check, so that one slip can't change both.

pub spec fn may_be_reported(entry: Entry, news: News, today: time.Date) -> Bool {
  details = entry.sitting.details
  has_result = entry.result?.review is some(:waiting | :confirmed)
  has_registration = entry.registration?.review is some(:waiting | :confirmed)
  is_time = match news {
    :registered => not has_registration and today < details.results_on
    :missed => today >= details.held_on
    :passed | :failed => today >= details.results_on
  }

  is_time and not has_result and not entry.sitting.is_canceled
}

spec fn is_second_result(sitting: Sitting, news: News, entries: [Entry]) -> Bool {
  news is :passed | :failed and any other in entries {
    other.sitting.id != sitting.id
      and other.sitting.details.held_on == sitting.details.held_on
      and other.result?.news is some(:passed | :failed)
      and other.result?.review is some(:waiting | :confirmed)
  }
}
