// These tests break each rule on purpose. The mutations never do, so nothing else would notice if
// one were weakened.
import server/backend
import ../share/exams { Level, SittingDetails }
import ../share/placements { TimeRequest }
import ../share/reports { News, Review }
import ./examples { day, jlpt_july, sakura, sitting }
import ./office { terms }
import ./rows { report_key }

const nurse = Role.nurse.rank()
const coordinator = Role.coordinator.rank()

fn sample_state() -> State {
  var sample = State {}
  sample.names.insert("ana", "Ana Reyes")
  sample.sittings.insert("july", SavedSitting { details: jlpt_july() })
  sample.employers.insert("sakura", SavedEmployer { details: sakura() })
  sample.offers.insert("anas", offer_for("ana"))
  sample.reports.insert(report_key("ana", "july", :registration), report_by("ana", :waiting))
  sample.reports.insert(report_key("ben", "july", :registration), report_by("ben", :confirmed))
  sample
}

fn report_by(
  nurse_id: Str,
  review: Review,
  news: News = :registered,
  on: Str = "2027-03-01",
) -> Private<SavedReport> {
  Private(nurse_id, SavedReport { news, note: "", reported_on: day(on), review })
}

fn offer_for(
  nurse_id: Str,
  employer_id: Str = "sakura",
  level: Level = :n3,
) -> Private<SavedOffer> {
  Private(nurse_id, SavedOffer { employer_id, terms: terms(level, "2027-09-30") })
}

fn is_allowed(user_id: Str, role: Int, on: Str = "2027-03-01", make_edit: fn(edit State)) -> Bool {
  is_allowed_from(sample_state(), user_id, role, on, make_edit)
}

fn is_allowed_from(
  before: State,
  user_id: Str,
  role: Int,
  on: Str,
  make_edit: fn(edit State),
) -> Bool {
  now = backend.Now.of(day(on).start_of_day()) else never
  var after = copy before, tx = saved_state.fake_tx(user_id, now, role)
  make_edit(edit after)
  saved_state.run_rules(before, after, edit tx)
  tx.broken_rule is none
}

test "only a coordinator sets someone else's name" {
  expect is_allowed("ana", nurse, db => db.names.put("ana", "Ana"))
  expect not is_allowed("ben", nurse, db => db.names.put("ana", "Ana"))
  expect is_allowed("cora", coordinator, db => db.names.put("ana", "Ana"))
}

test "only a coordinator changes sittings and employers" {
  sitting = SavedSitting { details: jlpt_july(), is_canceled: true }
  expect is_allowed("cora", coordinator, db => db.sittings.put("july", sitting))
  expect not is_allowed("ana", nurse, db => db.sittings.put(each("july", "new"), sitting))

  employer = SavedEmployer { details: sakura() }
  expect is_allowed("cora", coordinator, db => db.employers.put("new", employer))
  expect not is_allowed("ana", nurse, db => db.employers.put("new", employer))
}

test "nobody changes a sitting that they have a report on" {
  (news, review) = (each(News.registered, :failed), each(Review.waiting, :confirmed, :sent_back))
  var before = sample_state()
  before.reports.insert(report_key("dan", "july", news.topic), report_by("dan", review, news))
  moved = SavedSitting { details: SittingDetails { ..jlpt_july(), place: "Cebu" } }
  (author, id) = (each("cora", "dan"), each("july", "new"))
  expect is_allowed_from(
    before,
    author,
    coordinator,
    "2027-09-01",
    db => db.sittings.put(id, moved),
  ) == (author == "cora" or id == "new" or review == :sent_back)
}

test "only a coordinator changes an offer, and never their own" {
  second = offer_for("ana", level: :n2)
  expect is_allowed("cora", coordinator, db => db.offers.put("new", second))
  expect not is_allowed("ben", nurse, db => db.offers.put("new", second))
  expect not is_allowed("ana", coordinator, db => db.offers.put("new", second))
  expect not is_allowed("ana", each(nurse, coordinator), db => db.offers.remove("anas"))
}

test "an offer's requests lapse when its deadline moves" {
  (asked_on, was_due) = (day("2027-03-01"), day("2027-09-30"))
  has_lapsed = each(false, true)
  requests = [TimeRequest { asked_on, was_due, asked_for: day("2028-01-25"), has_lapsed }]
  deadline = each("2027-09-29", "2027-09-30", "2027-10-01")
  row = Private("ana", SavedOffer { employer_id: "sakura", terms: terms(:n3, deadline), requests })
  expect is_allowed("cora", coordinator, db => db.offers.put("anas", row))
    == (has_lapsed or deadline == "2027-09-30")
}

test "no offer is made the twin of another" {
  expect not is_allowed("cora", coordinator, db => db.offers.put("new", offer_for("ana")))

  // An offer that was a twin already may stay one.
  level = each(Level.n2, :n3)
  var before = sample_state()
  before.offers.insert("second", offer_for("ana", level: level))
  closed = Private("ana", SavedOffer {
    employer_id: "sakura",
    terms: terms(:n3, "2027-09-30"),
    is_closed: true,
  })

  expect is_allowed_from(
    before,
    "cora",
    coordinator,
    "2027-03-01",
    db => db.offers.put("second", closed),
  ) == (level == :n3)
}

test "an offer's employer is in the book" {
  expect not is_allowed("cora", coordinator, db => db.offers.put("new", offer_for("ana", "gone")))
  expect not is_allowed("cora", coordinator, db => db.employers.remove("sakura"))
}

test "a nurse changes only their own reports" {
  key = report_key("ana", "july", :registration)
  expect is_allowed("ana", nurse, db => db.reports.remove(key))
  expect not is_allowed("ben", nurse, db => db.reports.remove(key))
  expect not is_allowed("ben", nurse, db => db.reports.put(key, report_by("ana", :confirmed)))
  expect not is_allowed("ana", nurse, db => db.reports.put(key, report_by("ben", :confirmed)))
}

test "nobody confirms their own report, or changes it once it's confirmed" {
  (anas, bens) =
    (report_key("ana", "july", :registration), report_key("ben", "july", :registration))
  role = each(nurse, coordinator)
  expect is_allowed("cora", coordinator, db => db.reports.put(anas, report_by("ana", :confirmed)))
  expect not is_allowed("ana", role, db => db.reports.put(anas, report_by("ana", :confirmed)))
  expect not is_allowed("ben", role, db => db.reports.put(bens, report_by("ben", :waiting)))
  expect not is_allowed("ben", role, db => db.reports.remove(bens))
}

test "no result is reported before it's known" {
  (news, too_early, soonest) = each(
    (News.passed, "2027-08-24", "2027-08-25"),
    (News.failed, "2027-08-24", "2027-08-25"),
    (News.missed, "2027-07-03", "2027-07-04"),
  )
  (key, row) = (report_key("ana", "july", :result), report_by("ana", :waiting, news, on: soonest))
  expect not is_allowed("ana", nurse, on: too_early, db => db.reports.put(key, row))
  expect is_allowed("ana", nurse, on: soonest, db => db.reports.put(key, row))
}

test "no pass or fail is reported or confirmed while its nurse has another for that exam day" {
  (news, review) = (each(News.passed, :failed, :missed), each(Review.all))
  (other_news, other_review) = (each(News.passed, :failed, :missed), each(Review.all))
  (other_nurse, held_on) = each(("ana", "2027-07-04"), ("ana", "2027-07-11"), ("ben", "2027-07-04"))
  var before = sample_state()
  before.sittings.insert("other", SavedSitting {
    details: sitting(:n2, "2027-03-10", held_on, "2027-08-25"),
  })

  other = report_by(other_nurse, other_review, other_news, on: "2027-09-01")
  before.reports.insert(report_key(other_nurse, "other", :result), other)

  (key, row) =
    (report_key("ana", "july", :result), report_by("ana", review, news, on: "2027-09-01"))
  were_both_sat = not [news, other_news].has(:missed) and not [review, other_review].has(:sent_back)
  expect is_allowed_from(before, "cora", coordinator, "2027-09-01", db => db.reports.put(key, row))
    != (were_both_sat and other_nurse == "ana" and held_on == "2027-07-04")
}

test "no missed exam is left standing for a day after it was reported" {
  // Each of these reports is dated March 1.
  (key, review) = (report_key("ana", "july", :result), each(Review.waiting, :confirmed, :sent_back))
  missed = report_by("ana", review, :missed)
  expect is_allowed("cora", coordinator, on: "2027-09-01", db => db.reports.put(key, missed))
    == (review == :sent_back)

  // This one was left by an earlier release, so it can be confirmed, or its results day moved.
  var before = sample_state()
  before.reports.insert(key, report_by("ana", :waiting, :missed))
  held_on = each("2027-03-01", "2027-03-02", "2027-07-04")
  moved = SavedSitting { details: sitting(:n3, "2027-02-01", held_on, "2027-08-31") }
  is_moved = is_allowed_from(before, "cora", coordinator, "2027-09-01", db => {
    db.sittings.put("july", moved)
    db.reports.put(key, missed)
  })

  expect is_moved == (held_on != "2027-03-02" or review == :sent_back)
}

test "a sitting with a pass or a fail isn't canceled, and its results aren't put off past today" {
  (news, review) =
    (each(News.passed, :failed, :missed), each(Review.waiting, :confirmed, :sent_back))
  var before = sample_state()
  before.reports.insert(report_key("ana", "july", :result), report_by("ana", review, news))
  was_sat = news != :missed and review != :sent_back

  for (results_on, is_canceled, is_harmless) in [
    ("2027-08-25", true, false),
    ("2027-09-02", false, false),
    ("2027-09-01", false, true),
    ("2027-08-24", false, true),
  ] {
    row = SavedSitting {
      details: SittingDetails { ..jlpt_july(), results_on: day(results_on) },
      is_canceled,
    }

    expect is_allowed_from(
      before,
      "cora",
      coordinator,
      "2027-09-01",
      db => db.sittings.put("july", row),
    ) == (is_harmless or not was_sat)
  }
}

test "a sitting that has reports stays, at the same level" {
  regraded = SavedSitting { details: SittingDetails { ..jlpt_july(), level: :n1 } }
  expect not is_allowed("cora", coordinator, db => db.sittings.put("july", regraded))
  expect not is_allowed("cora", coordinator, db => db.sittings.remove("july"))
}

test "an offer's nurse is in the book" {
  expect not is_allowed("cora", coordinator, db => db.offers.put("new", offer_for("nobody")))
  expect not is_allowed("cora", coordinator, db => db.names.remove("ana"))
}

test "only a coordinator reminds someone of a sitting, and never twice in seven days" {
  var before = sample_state()
  before.reminders.insert(("july", "ana"), day("2027-03-01"))
  (on, role) = (each("2027-02-20", "2027-03-07", "2027-03-08"), each(nurse, coordinator))
  expect is_allowed_from(before, "cora", role, on, db => db.reminders.put(("july", "ana"), day(on)))
    == (on == "2027-03-08" and role == coordinator)

  // Nor can the rule be got round by a false date, or by forgetting the last reminder.
  expect not is_allowed("cora", role, db => db.reminders.put(("july", "ana"), day("2027-02-01")))
  expect not is_allowed_from(before, "cora", role, on, db => db.reminders.remove(("july", "ana")))
}
