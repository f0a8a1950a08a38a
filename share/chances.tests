import ./exams { Level }
import ./extensions
import ./reports { Entry, News, Review }
import ../src/examples {
  day, entry, jlpt_december, jlpt_july, jlpt_july_n2, n3_by, nat_test, sitting,
}
import ./warnings

fn outlook(entries: [Entry], today: Str, level: Level = :n3, by: Str = "2027-08-25") -> Outlook {
  Goal { ..n3_by(by), level }.outlook(entries, day(today))
}

test "a sitting has to test the offer's level or a higher one" {
  counts = Level.all.map(level => outlook([entry(jlpt_july())], "2027-03-01", level).chances)
  expect counts == [1, 1, 1, 0, 0]
}

test "results on the day of the deadline are in time, and a day later they aren't" {
  expect outlook([entry(jlpt_july())], "2027-03-01")
    == Outlook { standing: :last_chance, chances: 1 }
  expect outlook([entry(jlpt_july())], "2027-03-01", by: "2027-08-24")
    == Outlook { standing: :no_chance }
}

test "after the last day to register, only a confirmed booking counts" {
  expect outlook([entry(jlpt_july())], "2027-03-10").chances == 1
  expect outlook([entry(jlpt_july())], "2027-03-11").standing == :no_chance
  standings = Review.all.map(review => {
    outlook([entry(jlpt_july(), [(:registered, review)])], "2027-03-11").standing
  })

  expect standings == [:unsettled, :last_chance, :no_chance]
}

test "a booked sitting counts until its results day is over" {
  booked = entry(jlpt_july(), [(:registered, :confirmed)])
  expect outlook([copy booked], "2027-08-25", by: "2027-12-31").chances == 1
  expect outlook([booked], "2027-08-26", by: "2027-12-31") == Outlook { standing: :unsettled }
}

test "a result ends the chance, and only a confirmed pass meets the offer" {
  (news, review, standing) = each(
    (News.passed, Review.confirmed, Standing.met),
    (News.passed, Review.waiting, Standing.unsettled),
    (News.passed, Review.sent_back, Standing.last_chance),
    (News.failed, Review.waiting, Standing.no_chance),
    (News.missed, Review.confirmed, Standing.no_chance),
  )
  sat = entry(jlpt_july(), [(:registered, :confirmed), (news, review)])
  expect outlook([sat], "2027-08-25").standing == standing
}

test "a pass that's too low or too late doesn't meet the offer" {
  passed = entry(jlpt_july(), [(:passed, :confirmed)])
  expect outlook([copy passed], "2027-09-01", :n2) == Outlook { standing: :overdue }
  expect outlook([copy passed], "2027-09-01", by: "2027-08-01") == Outlook { standing: :overdue }
}

test "a pass doesn't meet the offer before its results day" {
  passed = entry(jlpt_july(), [(:passed, :confirmed)])
  expect outlook([copy passed], "2027-08-24") == Outlook { standing: :no_chance }
  expect outlook([passed], "2027-08-25") == Outlook { standing: :met }
}

test "two sittings on one day are one chance" {
  july_n2 = entry(jlpt_july_n2())
  entries = [entry(jlpt_july()), entry(jlpt_december()), july_n2]
  expect outlook(entries, "2027-03-01", by: "2028-03-31")
    == Outlook { standing: :on_track, chances: 2 }
}

test "a canceled sitting doesn't count, even for a nurse who is booked" {
  var booked = entry(jlpt_july(), [(:registered, :confirmed)])
  booked.sitting.is_canceled = true
  expect outlook([booked], "2027-03-01").standing == :no_chance
}

test "an empty calendar leaves no chances" {
  expect outlook([], "2027-03-01") == Outlook { standing: :no_chance }
}

test "the first unsettled sitting has the earliest exam day and then level, in any calendar order" {
  late = [(News.registered, Review.waiting)]
  all = [
    entry(sitting(:n3, "2027-02-01", "2027-04-04", "2027-06-20"), late),
    entry(sitting(:n2, "2027-02-01", "2027-04-04", "2027-06-10"), late),
    entry(sitting(:n3, "2027-02-01", "2027-05-09", "2027-06-01"), late),
  ]
  entries = each([0, 1, 2], [2, 1, 0], [1, 0, 2]).map(i => copy all[i])
  expect n3_by("2027-07-31").first_unsettled(entries, day("2027-03-01")) == all[0]
}

// ## Employers who accept only the JLPT

test "whatever is reported of another exam, it's as if that weren't in the calendar" {
  reported = [(each(News.registered, :passed, :failed, :missed), each(Review.all))]
  (other, today) =
    (entry(nat_test(), reported), day(each("2027-03-01", "2027-06-05", "2027-07-26")))
  deadline = day(each("2027-07-24", "2027-07-25", "2028-01-24"))
  goal = Goal { level: :n3, deadline, is_jlpt_only: true }
  expect goal.outlook([copy other, entry(jlpt_december())], today)
    == goal.outlook([entry(jlpt_december())], today)
  expect extensions.sitting_to_name(goal, [copy other, entry(jlpt_december())], [], today)
    == extensions.sitting_to_name(goal, [entry(jlpt_december())], [], today)
  expect warnings.sooner(goal, none, [other], today) is none
}

test "the JLPT counts whether or not other exams do" {
  goal = Goal { level: :n3, deadline: day("2028-01-24"), is_jlpt_only: each(false, true) }
  chances = goal.outlook([entry(nat_test()), entry(jlpt_december())], day("2027-03-01")).chances
  expect chances == if goal.is_jlpt_only { 1 } else { 2 }
}
