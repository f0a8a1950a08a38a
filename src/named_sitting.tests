// Which sitting a row, its letter and its card name, when several report on the date to ask for.
import random
import test_tabs { css }
import time
import server/scenarios
import ../share/chances { Goal }
import ../share/drawn_records { date, draw_entries, draw_offers }
import ../share/exams { Level, Sitting, SittingDetails }
import ../share/nurses { Record }
import ../share/placements { Case, ListedOffer }
import ../share/plan_model
import ../share/reports
import ../share/reports { Entry }
import ./examples { jlpt_july, jlpt_july_cebu, jlpt_july_n2, july_n2_name, july_name, sakura }
import ./main { play }
import ./more_time
import ./office { Office, advice_to, open_office, plan_of, submission, texts_at }
import ./reporting
import ./reviews
import ./rows { SavedEmployer }
import ./sittings
import ./state { State }

// Enters July's three sittings in every order, and gives Ana an offer that they're all too late
// for. Returns the ids of Manila's N3 and N2.
fn enter_july(office: Office) -> (Text, Text) {
  office.cora.send(Server.sittings.delete(office.seen_july()))
  all = [jlpt_july(), jlpt_july_n2(), SittingDetails { ..jlpt_july(), place: "Cebu" }]

  var ids = List.filled(3, Text())
  for i in each([0, 1, 2], [0, 2, 1], [1, 0, 2], [1, 2, 0], [2, 0, 1], [2, 1, 0]) {
    ids[i] = office.add_sitting(all[i])
  }

  _ = office.add_offer(office.ana_id, :n3, "2027-07-31")
  (ids[0], ids[1])
}

fn expect_named(office: Office, exam: Str, place: Str, step: Str) {
  desk = office.cora.open_tab("/more-time")
  expect desk.texts(css("[data-urgency=ask_now] .suggestion > *"))
    == ["Ask for Aug 25, 2027", "The results day of {exam} in {place} on Jul 4, 2027. {step}."]

  desk.click("Draft a letter to Sakura Hospital")
  expect desk.has_text(css(".letter"), "August 25, 2027 (the results day of {exam})")
  desk.click("Japanese")
  expect desk.has_text(css(".letter"), "2027年8月25日（{exam}の結果発表日）")

  phone = office.ana.open_tab("/")
  expect phone.texts(css("[data-standing=no_chance] .sitting strong")) == ["{exam}, {place}"]
}

test "the sitting that a nurse is booked on is named" with scenarios, test_tabs {
  play(() => {
    office = open_office()
    (n3, n2) = enter_july(office)
    (id, exam) = each((n3, "JLPT N3"), (n2, "JLPT N2"))
    office.cora.send(Server.reviews.record(office.ana_id, id, :registered, ""))
    expect_named(office, exam, "Manila", "Booked")
  })
}

test "with no registration, the plan's pick is named" with scenarios, test_tabs {
  play(() => {
    office = open_office()
    _ = enter_july(office)
    expect_named(office, "JLPT N3", "Cebu", "Register by Mar 10, 2027")
    _ = office.add_midori_offer(office.ana_id, :n2, "2027-09-30")
    expect_named(office, "JLPT N2", "Manila", "Register by Mar 10, 2027")
  })
}

test "a late registration decides which sitting is named only once it's confirmed"
    with scenarios, test_tabs {
  play(() => {
    var office = open_office()
    _ = office.add_sitting(jlpt_july_cebu())
    _ = office.add_offer(office.ana_id, :n3, "2027-07-31")
    office.go_to("2027-03-11")
    office.ana.send(Server.reporting.report(office.july, :registered, ""))
    expect plan_of(office.ana)[..2] == [july_name, "To be confirmed"]
    expect_named(office, "JLPT N3", "Cebu", "Register by Mar 20, 2027")
    expect texts_at(office.cora, "/more-time", ".case .alert").is_empty()

    office.cora.send(Server.reviews.confirm(submission(office.ana, office.july)))
    expect_named(office, "JLPT N3", "Manila", "Booked")
  })
}

test "a booking is named even if the plan says to switch, and the card's advice follows the plan"
    with scenarios, test_tabs {
  play(() => {
    office = open_office()
    _ = office.add_sitting(jlpt_july_n2())
    office.cora.send(Server.reviews.record(office.ana_id, office.july, :registered, ""))
    _ = office.add_offer(office.ana_id, :n3, "2027-07-31")
    _ = office.add_midori_offer(office.ana_id, :n2, "2027-09-30")
    expect_named(office, "JLPT N3", "Manila", "Booked")
    expect plan_of(office.ana)[..2] == [july_n2_name, "Switch from JLPT N3 in Manila Last chance"]
    expect advice_to(office.ana)[0]
      == "No sitting is left in time. Moving the deadline to Aug 25, 2027 would bring in JLPT N2, so switch to that by Mar 10, 2027."
  })
}

// ## Any record

test "the sitting that's named is the model's, in whatever order they were entered" (seed: u32) {
  var rng = random.new(seed)
  for _ in 0..50 {
    today = date(rng.below(5))
    var entries = without_twins(draw_entries(edit rng))
    offers = draw_offers(edit rng, entries, today)
    picks = plan_model.plan(offers, entries, today).map(line => line.sitting)
    expected = cases_for(offers, entries, today).map(case => model(case, entries, picks, today))

    rng.shuffle(edit entries)
    for i in 0..entries.size { entries[i].sitting.id = "{i}" }
    expect cases_for(offers, entries, today).map(case => case.helpful?.sitting.details) == expected
  }
}

// The server refuses to enter the same sitting twice.
fn without_twins(entries: [Entry]) -> List<Entry> {
  by_name = Map.of(entries, entry => {
    SittingDetails { exam, level, place, held_on, .. } = entry.sitting.details
    ("{exam} {level.label} {place} {held_on}", entry)
  })

  reports.with_spent_days(by_name.values())
}

fn cases_for(offers: [ListedOffer], entries: [Entry], today: time.Date) -> List<Case> {
  var db = State {}
  for it in offers {
    db.employers.put(it.offer.employer_id, SavedEmployer { details: sakura() })
  }

  record = Record { nurse_id: "ana", name: "Ana", today, offers, entries, may_manage: true }
  more_time.cases_in(db, record, record.plan())
}

// This is written from the rule in NOTES.md. It takes only the date from the case, which is proved.
fn model(case: Case, entries: [Entry], picks: [Sitting], today: time.Date) -> SittingDetails? {
  until = try case.date_to_ask()
  goal = case.listed.goal()
  (moved, days) = (Goal { ..goal, deadline: until }, goal.exam_days(entries, today))
  var left = entries.filter(it => {
    it.sitting.details.results_on == until
      and (moved.is_met_by(it, today)
        or (moved.counts(it, today) and not days.has(it.sitting.details.held_on)))
  })

  prefer(edit left, it => moved.is_met_by(it, today))
  prefer(edit left, it => it.registration?.review == :confirmed)
  prefer(edit left, it => it.registration?.review == :waiting)
  prefer(edit left, it => picks.has(it.sitting))
  for level in [Level.n5, :n4, :n3] { prefer(edit left, it => it.sitting.details.level == level) }
  days_in_order = date(0).through(until)
  for day in days_in_order { prefer(edit left, it => it.sitting.details.closes_on == day) }
  for day in days_in_order { prefer(edit left, it => it.sitting.details.held_on == day) }
  left.map(it => it.sitting.details).min_by(plan_model.alphabetical)
}

fn prefer(edit left: List<Entry>, is_preferred: fn(Entry) -> Bool) {
  if left.any(is_preferred) { left.retain(is_preferred) }
}
