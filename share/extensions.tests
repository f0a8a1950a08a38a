import ../src/examples { day, entry, jlpt_december, jlpt_july, n3_by, sitting }

fn ask_until(entries: [Entry], today: Str, by: Str = "2027-08-25") -> time.Date? {
  date_to_ask(n3_by(by), entries, day(today))
}

test "results that are a day too late are the date to ask for" {
  expect ask_until([entry(jlpt_july())], "2027-03-01", by: "2027-08-24") == day("2027-08-25")
}

test "a pass that came too late supplies the date to ask for" {
  passed = entry(jlpt_july(), [(:passed, :confirmed)])
  expect ask_until([entry(jlpt_december()), passed], "2027-09-01", by: "2027-08-01")
    == day("2027-08-25")
}

test "the date to ask for skips sittings that wouldn't add a chance" {
  too_low = entry(sitting(:n4, "2027-08-01", "2027-09-05", "2027-09-20"))
  closed = entry(sitting(:n3, "2027-02-01", "2027-09-12", "2027-09-25"))
  same_day = entry(sitting(:n2, "2027-03-10", "2027-07-04", "2027-08-31"))
  later = entry(sitting(:n3, "2028-03-10", "2028-07-02", "2028-08-25"))
  entries = [later, too_low, closed, same_day, entry(jlpt_july()), entry(jlpt_december())]
  expect ask_until(entries, "2027-03-01") == day("2028-01-24")
}

test "an empty calendar has no date to ask for" { expect ask_until([], "2027-03-01") is none }
