import server/scenarios
import ../share/exams { SittingDetails }
import ./account { signed_in }
import ./examples { day, jlpt_past }
import ./main { play }
import ./office { first_offer, open_office, submission }
import ./roles { Role }
import ./reporting
import ./people

with scenarios

test "a pass meets an offer only while it's confirmed" {
  play(() => {
    office = open_office()
    _ = office.add_offer(office.ana_id, :n3, "2027-03-31")
    past = office.add_sitting(jlpt_past())
    office.ana.send(Server.reporting.report(past, :passed, "Score 112"))
    expect first_offer(office.ana).outlook.standing == :unsettled
    office.cora.send(Server.reviews.confirm(submission(office.ana, past)))
    expect first_offer(office.ana).outlook.standing == :met
    office.cora.send(Server.reviews.send_back(submission(office.ana, past), "Wrong nurse"))
    expect first_offer(office.ana).outlook.standing == :no_chance
    expect office.cora.send(Server.reviews.confirm(submission(office.ana, past))) fails e
      and e.message == "That report isn't waiting to be confirmed."
  })
}

test "nobody confirms or records their own pass, whatever their role" {
  play(() => {
    office = open_office()
    past = office.add_sitting(jlpt_past())
    role = each(Role.nurse, :coordinator, :admin)
    signed_in("admin").send(Server.people.set_role(office.ana_id, role))
    ana = signed_in("ana")
    expect ana.send(Server.reviews.record(office.ana_id, past, :passed, "")) fails e
      and e.kind is :forbidden
    ana.send(Server.reporting.report(past, :passed, ""))
    seen = submission(ana, past)
    expect ana.send(Server.reviews.confirm(seen)) fails e and e.kind is :forbidden
    expect office.ben.send(Server.reviews.confirm(seen)) fails e and e.kind is :forbidden
    office.cora.send(Server.reviews.confirm(seen))
  })
}

test "a nurse can't take back or replace a confirmed result" {
  play(() => {
    office = open_office()
    past = office.add_sitting(jlpt_past())
    office.cora.send(Server.reviews.record(office.ana_id, past, :failed, ""))
    seen = Seen.of(submission(office.ana, past).value.report)
    expect office.ana.send(Server.reporting.take_back(past, seen)) fails e and e.kind is :forbidden
    expect office.ana.send(Server.reporting.report(past, :passed, "")) fails e
      and e.message == "A result has already been reported for that sitting."
  })
}

test "a report that has changed since the coordinator saw it isn't confirmed" {
  play(() => {
    office = open_office()
    past = office.add_sitting(jlpt_past())
    office.ana.send(Server.reporting.report(past, :failed, ""))
    seen = submission(office.ana, past)
    office.ana.send(Server.reporting.take_back(past, Seen.of(seen.value.report)))
    expect office.cora.send(Server.reviews.confirm(seen)) fails e
      and e.message == "The nurse has taken that report back."
    office.ana.send(Server.reporting.report(past, :passed, ""))
    expect office.cora.send(Server.reviews.confirm(seen)) fails e and e.code == "changed_elsewhere"
  })
}

test "news is refused if it's too early, too late or already known" {
  play(() => {
    office = open_office()
    (ana, july, past) = (office.ana, office.july, office.add_sitting(jlpt_past()))
    ana.send(Server.reporting.report(july, :registered, ""))
    for (sitting_id, news, message) in [
      (july, News.passed, "Those results aren't out yet."),
      (july, News.missed, "That exam hasn't been held yet."),
      (july, News.registered, "That registration has already been reported."),
      (past, News.registered, "That sitting's results are out, so report the result instead."),
    ] {
      expect ana.send(Server.reporting.report(sitting_id, news, "")) fails e
        and e.message == message
      expect office.cora.send(Server.reviews.record(office.ana_id, sitting_id, news, "")) fails e
        and e.message == message
    }
  })
}

test "a sitting with a result isn't deleted, canceled, regraded or put off" {
  play(() => {
    office = open_office()
    (cora, details) = (office.cora, jlpt_past())
    id = office.add_sitting(details)
    office.ana.send(Server.reporting.report(id, :passed, ""))
    seen = Seen.of(submission(office.ana, id).value.sitting)
    expect cora.send(Server.sittings.delete(seen)) fails e and e.kind is :invalid
    expect cora.send(Server.sittings.set_canceled(seen, true)) fails e and e.kind is :invalid
    for changed in [
      SittingDetails { ..details, level: :n1 },
      SittingDetails { ..details, results_on: day("2027-03-02") },
    ] {
      expect cora.send(Server.sittings.update(id, calls.Edit.of(details, changed))) fails e
        and e.kind is :invalid
    }

    corrected = SittingDetails { ..details, results_on: day("2027-03-01") }
    expect cora.send(Server.sittings.update(id, calls.Edit.of(details, corrected))) == corrected
  })
}

test "a sitting can be canceled once its fail is sent back, and then takes no result" {
  play(() => {
    office = open_office()
    (cora, id) = (office.cora, office.add_sitting(jlpt_past()))
    cora.send(Server.reviews.record(office.ana_id, id, :failed, ""))
    canceling =
      Server.sittings.set_canceled(Seen.of(submission(office.ana, id).value.sitting), true)
    expect cora.send(canceling) fails e
      and e.message == "Nurses have reported their results, so this sitting was held."
    cora.send(Server.reviews.send_back(submission(office.ana, id), "Wrong sitting"))
    cora.send(canceling)
    expect cora.send(Server.reviews.record(office.ana_id, id, :passed, "")) fails e
      and e.message == "That sitting has been canceled."
  })
}
