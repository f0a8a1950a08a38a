import test_tabs { css, wait }
import server/scenarios
import ./account { signed_in }
import ./examples { jlpt_past, sitting }
import ./main { play }
import ./office { open_office, texts_at }
import ./reporting
import ./people
import ./sittings

with scenarios, test_tabs

test "reports wait in order, with the offers that they could decide, until they're reviewed" {
  play(() => {
    office = open_office()
    closed = office.add_sitting(sitting(:n4, "2027-02-20", "2027-04-11", "2027-04-30"))
    _ = office.add_offer(office.ana_id, :n3, "2027-09-30")
    _ = office.add_offer(office.ben_id, :n3, "2027-09-30")
    office.ben.send(Server.reporting.report(closed, :registered, ""))
    wait(24h)
    office.ana.send(Server.reporting.report(office.add_sitting(jlpt_past()), :passed, "Score 112"))

    tab = office.cora.open_tab("/reports")
    expect tab.texts(css(".waiting a")) == ["ben", "ana"]
    expect tab.texts(css(".waiting small")) == [
      "Reported Mar 1, 2027, after registration closed",
      "Reported Mar 2, 2027 · Matters for Sakura Hospital",
    ]
    tab.click("Confirm ana's JLPT N3 result")
    expect tab.texts(css(".waiting a")) == ["ben"]
    tab.click("Send back ben's JLPT N4 registration")
    tab.type("Why? The nurse will read this.", "Send me the receipt.")
    tab.click("Send it back")
    expect tab.is_visible("No reports are waiting.")
  })
}

test "a result is chased from the day after it's out, until it's reported" {
  play(() => {
    office = open_office()
    february = office.add_sitting(sitting(:n3, "2027-01-10", "2027-02-14", "2027-03-02"))
    office.cora.send(Server.reviews.record(office.ana_id, february, :registered, ""))
    wait(24h)
    expect office.cora.send(Server.inbox.list()).missing.is_empty()
    wait(24h)
    tab = office.cora.open_tab("/reports")
    expect tab.texts(css(".missing small"))
      == ["JLPT N3 in Manila on Feb 14, 2027 · came out yesterday"]
    office.ana.send(Server.reporting.report(february, :failed, ""))
    wait(3s)
    expect not tab.is_visible("Results to chase")
  })
}

test "a report stays in the inbox when its sitting is canceled, and is marked so" {
  play(() => {
    office = open_office()
    _ = office.add_offer(office.ana_id, :n3, "2027-09-30")
    office.ana.send(Server.reporting.report(office.july, :registered, ""))
    office.cora.send(Server.sittings.set_canceled(office.seen_july(), true))
    expect texts_at(office.cora, "/reports", ".waiting :is(a, .badge)")
      == ["ana", "Registered", "Sitting canceled"]
    expect texts_at(office.ana, "/", ".offer > header .badge") == ["No chances left"]
  })
}

test "a coordinator isn't offered their own report to confirm" {
  play(() => {
    office = open_office()
    office.ana.send(Server.reporting.report(office.july, :registered, ""))
    signed_in("admin").send(Server.people.set_role(office.ana_id, :coordinator))
    tab = signed_in("ana").open_tab("/reports")
    expect tab.is_visible("Another coordinator has to confirm yours.")
    expect tab.count(css(".waiting button")) == 0
  })
}
