import ./reports { News, Review }
import ../src/examples { day, entry, jlpt_december, jlpt_july, n3_by, sitting }

// The results day that the warning says may be enough.
fn sooner_day(entries: [Entry], today: Str, by: Str = "2027-07-31") -> time.Date? {
  suggested = date_to_ask(n3_by(by), entries, day(today))
  sooner(n3_by(by), suggested, entries, day(today))?.sitting.details.results_on
}

test "a waiting pass, a late registration or an owed result may make a shorter extension enough" {
  (reported, today, is_awaited) = each(
    ((News.passed, Review.waiting), "2027-08-25", true),
    ((News.passed, Review.confirmed), "2027-08-25", false),
    ((News.passed, Review.sent_back), "2027-08-25", false),
    ((News.failed, Review.waiting), "2027-08-25", false),
    ((News.registered, Review.waiting), "2027-03-10", false),
    ((News.registered, Review.waiting), "2027-03-11", true),
    ((News.registered, Review.confirmed), "2027-08-25", false),
    ((News.registered, Review.confirmed), "2027-08-26", true),
  )
  july = entry(jlpt_july(), [reported])
  expected = if is_awaited { some(day("2027-08-25")) } else { none }
  expect sooner_day([entry(jlpt_december()), copy july], today) == expected
  expect sooner_day([copy july], today) == expected
  expect sooner_day([entry(jlpt_december()), july], today, by: "2027-08-25") is none
}

test "the awaited sitting with the earliest results day is named, if that beats the suggested date" {
  late = [(News.registered, Review.waiting)]
  too_low = entry(sitting(:n4, "2027-02-01", "2027-07-11", "2027-08-02"), late)
  held_first = entry(sitting(:n3, "2027-02-01", "2027-06-06", "2027-08-20"), late)
  out_first = entry(sitting(:n2, "2027-02-01", "2027-07-18", "2027-08-10"), late)
  (results_on, expected) = each(
    ("2027-08-25", some(day("2027-08-10"))),
    ("2027-08-11", some(day("2027-08-10"))),
    ("2027-08-10", none),
  )
  open = entry(sitting(:n3, "2027-03-10", "2027-07-04", results_on))
  expect sooner_day([too_low, held_first, open, out_first], "2027-03-01") == expected
  expect sooner_day([], "2027-03-01") is none
}

test "a late registration wouldn't help on a day that's already a chance" {
  counted = entry(sitting(:n3, "2027-03-10", "2027-07-04", "2027-07-30"))
  same_day =
    entry(sitting(:n2, "2027-02-01", "2027-07-04", "2027-08-10"), [(:registered, :waiting)])
  expect sooner_day([counted, copy same_day, entry(jlpt_december())], "2027-03-01") is none
  expect sooner_day([same_day, entry(jlpt_december())], "2027-03-01") == day("2027-08-10")
}
