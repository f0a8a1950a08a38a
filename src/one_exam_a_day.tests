// Nobody can sit two exams on one day, so a nurse has one pass or fail for it at most.
import calls { Edit, Seen }
import tasks
import test_tabs { css }
import server/scenarios { kill, start_build }
import ../share/exams { SittingDetails }
import ../share/reports { News }
import ./examples { day, nat_test, nat_test_name }
import ./main { play }
import ./office { first_offer, open_office, submission }
import ./records
import ./reporting
import ./reviews
import ./sittings

with scenarios, test_tabs

const names_july = "There's already a pass or a fail for JLPT N3 in Manila that day. Nobody can sit both, so that report has to be taken back or sent back first."

test "nobody can enter a pass for the day of a confirmed fail, and each is told of that sitting" {
  play(() => {
    var office = open_office()
    id = office.add_sitting(nat_test())
    office.go_to("2027-08-26")
    office.cora.send(Server.reviews.record(office.ana_id, office.july, :failed, ""))
    expect office.ana.send(Server.reporting.report(id, :passed, "")) fails e
      and e.message == names_july
    expect office.cora.send(Server.reviews.record(office.ana_id, id, :passed, "")) fails e
      and e.message == names_july

    for tab in [office.ana.open_tab("/exams"), office.cora.open_tab("/nurses/{office.ana_id}")] {
      tab.click("Show past sittings")
      tab.click("Report {nat_test_name}")
      expect tab.texts(css(".choices label")) == ["Didn't sit it"] and tab.is_visible(names_july)
    }

    office.ana.send(Server.reporting.report(id, :missed, ""))
    office.cora.send(Server.reviews.confirm(submission(office.ana, id)))
  })
}

test "a waiting pass rules out another result for its day, until it's taken back" {
  play(() => {
    var office = open_office()
    (id, news) = (office.add_sitting(nat_test()), each(News.passed, :failed))
    office.go_to("2027-08-26")
    office.ben.send(Server.reporting.report(office.july, :passed, ""))
    expect office.ben.send(Server.reporting.report(id, news, "")) fails e
      and e.message == names_july
    office.ana.send(Server.reporting.report(id, news, ""))

    seen = Seen.of(submission(office.ben, office.july).value.report)
    office.ben.send(Server.reporting.take_back(office.july, seen))
    office.ben.send(Server.reporting.report(id, news, ""))
  })
}

test "of three results that are entered for one day at once, one is saved" {
  play(() => {
    var office = open_office()
    ids = [copy office.july, office.add_sitting(nat_test()), office.add_december_and_n2().july_n2]
    office.go_to("2027-08-26")
    simulate(only: [], () => {
      replies = tasks.map_index(3, i => match i {
        0 => office.cora.post_call(Server.reviews.record(office.ana_id, ids[i], :failed, ""))
        else => office.ana.post_call(Server.reporting.report(ids[i], :passed, ""))
      })

      expect replies.map(reply => reply.status()).sorted() == [200, 400, 400]
      expect office.ana.send(Server.records.mine()).entries.count(it => it.result is not none) == 1
    })
  })
}

test "a registration can still be reported and confirmed for the day of a fail" {
  play(() => {
    var office = open_office()
    id = office.add_sitting(nat_test())
    office.go_to("2027-07-26")
    office.ana.send(Server.reporting.report(id, :failed, ""))
    office.ana.send(Server.reporting.report(office.july, :registered, ""))
    office.cora.send(Server.reviews.confirm(submission(office.ana, office.july)))
  })
}

test "a corrected exam day can leave two results, and then neither is changed or confirmed" {
  play(() => {
    var office = open_office()
    mistaken = SittingDetails { ..nat_test(), held_on: day("2027-07-11") }
    id = office.add_sitting(mistaken)
    _ = office.add_offer(office.ana_id, :n3, "2027-09-30")
    office.go_to("2027-08-26")
    office.cora.send(Server.reviews.record(office.ana_id, office.july, :failed, ""))
    office.ana.send(Server.reporting.report(id, :passed, ""))
    results = office.ana.send(Server.records.mine()).entries.map(it => it.result)
    _ = office.cora.send(Server.sittings.update(id, Edit.of(mistaken, nat_test())))
    expect office.ana.send(Server.records.mine()).entries.map(it => it.result) == results

    tab = office.cora.open_tab("/reports")
    tab.click("Confirm ana's NAT-TEST N3 result")
    expect tab.has_text(css("body"), names_july)
    expect first_offer(office.ana).outlook.standing == :unsettled

    office.cora.send(Server.reviews.send_back(submission(office.ana, office.july), "Not yours"))
    tab.click("Confirm ana's NAT-TEST N3 result")
    expect first_offer(office.ana).outlook.standing == :met
  })
}

test "a new release opens a book that has two confirmed results on one day, as it was" {
  play(() => {
    var office = open_office()
    mistaken = SittingDetails { ..nat_test(), held_on: day("2027-07-11") }
    id = office.add_sitting(mistaken)
    _ = office.add_offer(office.ana_id, :n3, "2027-09-30")
    office.go_to("2027-08-26")
    office.cora.send(Server.reviews.record(office.ana_id, office.july, :failed, ""))
    office.cora.send(Server.reviews.record(office.ana_id, id, :passed, ""))
    _ = office.cora.send(Server.sittings.update(id, Edit.of(mistaken, nat_test())))
    before = office.ana.send(Server.records.mine())
    kill()
    start_build(1, [])
    expect office.ana.send(Server.records.mine()) == before
    expect first_offer(office.ana).outlook.standing == :met
  })
}
