// Nobody can sit two exams on one day, so a nurse has one pass or fail for it at most.
import calls { Edit, Seen }
import tasks
import test_tabs { css, wait }
import server/scenarios { kill, start_build }
import ../share/exams { Level, SittingDetails }
import ../share/placements { Urgency }
import ../share/reports { News }
import ./examples { day, july_name, nat_test, nat_test_name, sitting }
import ./inbox
import ./main { play }
import ./office { first_offer, open_office, submission, texts_at }
import ./records
import ./reporting
import ./reviews
import ./sittings

with scenarios, test_tabs

// ## A day that's spent

test "a nurse who was booked twice on one day has no chance left once she has a result" {
  play(() => {
    office = open_office()
    _ = office.add_offer(office.ana_id, :n3, "2027-03-31")

    // She switched to the first of these, whose results come out tomorrow.
    (level, news) = each((Level.n3, News.failed), (Level.n4, News.passed))
    sat = office.add_sitting(sitting(level, "2027-01-10", "2027-02-14", "2027-03-02"))
    given_up = office.add_sitting(sitting(:n2, "2027-01-10", "2027-02-14", "2027-03-28"))
    for id in [copy sat, given_up] {
      office.cora.send(Server.reviews.record(office.ana_id, id, :registered, ""))
    }

    expect office.urgencies() == [:ask_soon]
    wait(24h)
    office.ana.send(Server.reporting.report(sat, news, ""))
    expect office.urgencies() == [:ask_now] and first_offer(office.ana).outlook.chances == 0

    // If that report was a mistake, the chance is back.
    office.cora.send(Server.reviews.send_back(submission(office.ana, sat), "Wrong sitting"))
    expect office.urgencies() == [:ask_soon]
  })
}

test "no result is owed for a second booking on the day of an exam that the nurse sat" {
  play(() => {
    office = open_office()
    _ = office.add_offer(office.ana_id, :n3, "2027-03-31")
    ids = [Level.n3, :n2].map(level => {
      office.add_sitting(sitting(level, "2027-01-10", "2027-02-14", "2027-03-02"))
    })

    for id in ids {
      office.cora.send(Server.reviews.record(office.ana_id, id, :registered, ""))
    }

    wait(48h)

    // Missing one of them leaves her free to have sat the other.
    (news, urgency, owed) = each((News.failed, Urgency.ask_now, 0), (:missed, :check_first, 1))
    office.ana.send(Server.reporting.report(ids[0], news, ""))
    expect office.urgencies() == [urgency]
    expect office.cora.send(Server.inbox.list()).missing.size == owed
  })
}

test "each screen says that a booking no longer counts once another exam was sat that day" {
  play(() => {
    var office = open_office()
    nat = office.add_sitting(nat_test())
    _ = office.add_offer(office.ana_id, :n3, "2027-09-30")
    office.cora.send(Server.reviews.record(office.ana_id, office.july, :registered, ""))
    office.go_to("2027-07-26")
    office.ana.send(Server.reporting.report(nat, :failed, ""))
    sat_another = "Sat another exam that day"
    expect texts_at(office.ana, "/exams", "td:first-child, td .badge")
      == ["JLPT N3", sat_another, "NAT-TEST N3", "Not passed"]

    phone = office.ana.open_tab("/")
    expect phone.texts(css(".count")) == ["0 chances left"]
    phone.click("Why 2 other sittings don't count")
    expect phone.texts(css(".left-out li > *"))
      == [july_name, sat_another, nat_test_name, "Not passed"]

    desk = office.cora.open_tab("/sittings")
    desk.click("Show past sittings")
    expect desk.texts(css("td:first-child, td:nth-child(6)"))
      == ["JLPT N3", "Being marked", "NAT-TEST N3", "Results out"]
  })
}

// ## A second result

const names_july = "There's already a pass or a fail for JLPT N3 in Manila that day. Nobody can sit both, so that report has to be taken back or sent back first."

test "nobody can enter a pass for the day of a confirmed fail, and each is told of that sitting" {
  play(() => {
    var office = open_office()
    id = office.add_sitting(nat_test())
    office.go_to("2027-08-26")
    office.cora.send(Server.reviews.record(office.ana_id, office.july, :failed, ""))
    expect office.ana.send(Server.reporting.report(id, :passed, "")) fails e
      and e.message == names_july
    expect office.cora.send(Server.reviews.record(office.ana_id, id, :passed, "")) fails e
      and e.message == names_july

    for tab in [office.ana.open_tab("/exams"), office.cora.open_tab("/nurses/{office.ana_id}")] {
      tab.click("Show past sittings")
      tab.click("Report {nat_test_name}")
      expect tab.texts(css(".choices label")) == ["Didn't sit it"] and tab.is_visible(names_july)
    }

    office.ana.send(Server.reporting.report(id, :missed, ""))
    office.cora.send(Server.reviews.confirm(submission(office.ana, id)))
  })
}

test "a waiting pass rules out another result for its day, until it's taken back" {
  play(() => {
    var office = open_office()
    (id, news) = (office.add_sitting(nat_test()), each(News.passed, :failed))
    office.go_to("2027-08-26")
    office.ben.send(Server.reporting.report(office.july, :passed, ""))
    expect office.ben.send(Server.reporting.report(id, news, "")) fails e
      and e.message == names_july
    office.ana.send(Server.reporting.report(id, news, ""))

    seen = Seen.of(submission(office.ben, office.july).value.report)
    office.ben.send(Server.reporting.take_back(office.july, seen))
    office.ben.send(Server.reporting.report(id, news, ""))
  })
}

test "of three results that are entered for one day at once, one is saved" {
  play(() => {
    var office = open_office()
    ids = [copy office.july, office.add_sitting(nat_test()), office.add_december_and_n2().july_n2]
    office.go_to("2027-08-26")
    simulate(only: [], () => {
      replies = tasks.map_index(3, i => match i {
        0 => office.cora.post_call(Server.reviews.record(office.ana_id, ids[i], :failed, ""))
        else => office.ana.post_call(Server.reporting.report(ids[i], :passed, ""))
      })

      expect replies.map(reply => reply.status()).sorted() == [200, 400, 400]
      expect office.ana.send(Server.records.mine()).entries.count(it => it.result is not none) == 1
    })
  })
}

test "a registration can still be reported and confirmed for the day of a fail" {
  play(() => {
    var office = open_office()
    id = office.add_sitting(nat_test())
    office.go_to("2027-07-26")
    office.ana.send(Server.reporting.report(id, :failed, ""))
    office.ana.send(Server.reporting.report(office.july, :registered, ""))
    office.cora.send(Server.reviews.confirm(submission(office.ana, office.july)))
  })
}

test "a corrected exam day can leave two results, and then neither is changed or confirmed" {
  play(() => {
    var office = open_office()
    mistaken = SittingDetails { ..nat_test(), held_on: day("2027-07-11") }
    id = office.add_sitting(mistaken)
    _ = office.add_offer(office.ana_id, :n3, "2027-09-30")
    office.go_to("2027-08-26")
    office.cora.send(Server.reviews.record(office.ana_id, office.july, :failed, ""))
    office.ana.send(Server.reporting.report(id, :passed, ""))
    results = office.ana.send(Server.records.mine()).entries.map(it => it.result)
    _ = office.cora.send(Server.sittings.update(id, Edit.of(mistaken, nat_test())))
    expect office.ana.send(Server.records.mine()).entries.map(it => it.result) == results

    tab = office.cora.open_tab("/reports")
    tab.click("Confirm ana's NAT-TEST N3 result")
    expect tab.has_text(css("body"), names_july)
    expect first_offer(office.ana).outlook.standing == :unsettled

    office.cora.send(Server.reviews.send_back(submission(office.ana, office.july), "Not yours"))
    tab.click("Confirm ana's NAT-TEST N3 result")
    expect first_offer(office.ana).outlook.standing == :met
  })
}

test "a new release opens a book that has two confirmed results on one day, as it was" {
  play(() => {
    var office = open_office()
    mistaken = SittingDetails { ..nat_test(), held_on: day("2027-07-11") }
    id = office.add_sitting(mistaken)
    _ = office.add_offer(office.ana_id, :n3, "2027-09-30")
    office.go_to("2027-08-26")
    office.cora.send(Server.reviews.record(office.ana_id, office.july, :failed, ""))
    office.cora.send(Server.reviews.record(office.ana_id, id, :passed, ""))
    _ = office.cora.send(Server.sittings.update(id, Edit.of(mistaken, nat_test())))
    before = office.ana.send(Server.records.mine())
    kill()
    start_build(1, [])
    expect office.ana.send(Server.records.mine()) == before
    expect first_offer(office.ana).outlook.standing == :met
  })
}
