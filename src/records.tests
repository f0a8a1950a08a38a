// What an offer's card shows, against answers that were worked out by hand.
import calls { Seen }
import test_tabs { BrowserTab, css, wait }
import server/scenarios
import ../share/exams { SittingDetails }
import ./examples { jlpt_july_n2, jlpt_past, sitting }
import ./main { play }
import ./office { Office, open_office, submission, texts_at }
import ./reporting
import ./reviews
import ./sittings

with scenarios, test_tabs

fn advice(tab: BrowserTab) -> List<Text> {
  wait(3s)
  tab.texts(css(".count")) + tab.texts(css(".advice"))
}

fn card(office: Office) -> List<Text> { texts_at(office.ana, "/", ".count, .advice") }

test "a card draws the sittings that count, and says why the others don't" {
  play(() => {
    office = open_office()
    for details in [
      jlpt_july_n2(),
      sitting(:n3, "2027-04-20", "2027-05-10", "2027-06-09"),
      sitting(:n4, "2027-04-20", "2027-05-11", "2027-06-09"),
      sitting(:n3, "2027-02-28", "2027-04-11", "2027-04-30"),
      sitting(:n3, "2027-08-01", "2027-09-05", "2027-09-18"),
      jlpt_past(),
    ] {
      _ = office.add_sitting(details)
    }

    _ = office.add_offer(office.ana_id, :n3, "2027-09-17")
    tab = office.ana.open_tab("/")
    expect advice(tab)
      == ["2 chances left", "Next: register for JLPT N3 in Manila by Mar 10, 2027, in 9 days."]
    expect tab.texts(css(".sitting small")) == [
      "Register by Apr 20 · Exam May 10 · Results Jun 9",
      "Register by Mar 10 · Exam Jul 4 · Results Aug 25",
      "Registration closes Mar 10 · Exam Jul 4 · Results Aug 25",
    ]
    expect tab.is_visible("Sittings on the same day are one chance, since nobody can sit both.")
    tab.click("Why 3 other sittings don't count")
    expect tab.texts(css(".left-out span"))
      == ["Registration closed", "Below N3", "Results are 1 day too late"]

    // Once she's registered for July 4, the other sitting on that day is no use to her.
    office.ana.send(Server.reporting.report(office.july, :registered, ""))
    expect advice(tab)[1] == "Next: register for JLPT N3 in Manila by Apr 20, 2027, in 50 days."
  })
}

test "a card gives an exam that isn't accepted as the reason, unless the sitting is canceled" {
  play(() => {
    office = open_office()
    for details in [
      sitting(:n3, "2027-04-20", "2027-05-09", "2027-06-09"),  // canceled below
      sitting(:n4, "2027-04-20", "2027-05-10", "2027-06-09"),  // too low
      sitting(:n3, "2027-02-28", "2027-05-11", "2027-06-09"),  // closed
      sitting(:n3, "2027-08-01", "2027-09-05", "2027-10-01"),  // too late
    ] {
      _ = office.add_sitting(SittingDetails { ..details, exam: "NAT-TEST" })
    }

    calendar = office.cora.send(Server.sittings.calendar())
    first = calendar.sittings.min_by(it => it.details.held_on) else panic("there are five")
    office.cora.send(Server.sittings.set_canceled(Seen.of(first), true))

    // With a second chance, the drawing has no need of the sitting that's too late.
    _ = office.add_sitting(sitting(:n3, "2027-04-20", "2027-06-06", "2027-07-01"))
    _ = office.add_offer(office.ana_id, :n3, "2027-09-30")
    tab = office.ana.open_tab("/")
    tab.click("Why 4 other sittings don't count")
    expect tab.texts(css(".left-out span"))
      == ["Canceled", "Below N3", "Registration closed", "Results are 1 day too late"]
    expect not tab.is_visible("JLPT only")

    office.set_jlpt_only(office.cora, true)
    wait(3s)
    refused = "Not accepted by this employer"
    expect tab.texts(css(".left-out span")) == ["Canceled", refused, refused, refused]
    expect tab.is_visible("JLPT only")
  })
}

test "the drawing puts each date at its share of the way to the last one" {
  play(() => {
    office = open_office()

    // These are 20, 50 and 100 days away, and the deadline is 80.
    _ = office.add_sitting(sitting(:n2, "2027-03-21", "2027-04-20", "2027-06-09"))
    _ = office.add_offer(office.ana_id, :n2, "2027-05-20")
    tab = office.ana.open_tab("/")
    for (mark, place) in [
      ("window", "20%"), ("exam", "50%"), ("beyond", "80%"), ("results", "100%"),
    ] {
      expect (tab.attribute(css(".uncounted .{mark}"), "style") else "").contains(": {place}")
    }

    expect tab.texts(css(".scale .track small")) == ["Apr", "May", "Jun"]
    expect tab.is_visible("Too late")
    expect advice(tab) == [
      "0 chances left",
      "No sitting is left in time. Moving the deadline to Jun 9, 2027 would bring in JLPT N2, so register for that by Mar 21, 2027.",
    ]
  })
}

test "a pass that came too late is explained, and a loose end doesn't hide the next step" {
  play(() => {
    office = open_office()
    past = office.add_sitting(jlpt_past())
    _ = office.add_offer(office.ana_id, :n3, "2027-01-24")
    office.cora.send(Server.reviews.record(office.ana_id, past, :passed, ""))
    expect card(office)[1]
      == "The pass came too late. Moving the deadline to Jan 25, 2027 would meet the offer."

    _ = office.add_offer(office.ben_id, :n3, "2027-09-30")
    office.ben.send(Server.reporting.report(past, :passed, ""))
    tab = office.ben.open_tab("/")
    expect tab.texts(css(".sitting .badge")) == ["Pass to be confirmed", "Open"]
    expect tab.count(css(".uncounted")) == 1
    expect advice(tab)[1].ends_with(
      "once it's confirmed. Next: register for JLPT N3 in Manila by Mar 10, 2027, in 9 days."
    )
  })
}

test "a card follows a nurse from registering to passing" {
  play(() => {
    office = open_office()
    id = office.add_sitting(sitting(:n2, "2027-03-01", "2027-03-03", "2027-03-05"))
    _ = office.add_offer(office.ana_id, :n2, "2027-03-31")
    name = "JLPT N2 in Manila on Mar 3, 2027"
    tab = office.ana.open_tab("/")
    expect advice(tab)[1] == "Next: register for JLPT N2 in Manila by Mar 1, 2027, today."
    tab.click("Report {name}")
    tab.click("Send to my coordinator")
    tab.close()

    wait(24h)
    expect card(office)
      == ["0 chances left", "{name} will count once the registration is confirmed."]
    office.cora.send(Server.reviews.confirm(submission(office.ana, id)))
    expect card(office)
      == ["1 chance left", "Next: sit JLPT N2 in Manila on Mar 3, 2027, tomorrow."]
    wait(48h)
    expect card(office)[1]
      == "Next: the results of JLPT N2 in Manila come out on Mar 5, 2027, tomorrow."
    wait(48h)
    expect card(office)
      == ["0 chances left", "The results of {name} are out, and need to be reported."]
    office.ana.send(Server.reporting.report(id, :passed, ""))
    expect card(office)[1] == "The pass in {name} will meet this offer once it's confirmed."
    office.cora.send(Server.reviews.confirm(submission(office.ana, id)))
    expect card(office) == ["Passed", "The pass in {name} is confirmed. Omedetō!"]
  })
}

test "a page that's left open loses a chance at midnight in Manila" {
  play(() => {
    office = open_office()
    _ = office.add_sitting(sitting(:n2, "2027-03-01", "2027-04-04", "2027-04-30"))
    _ = office.add_offer(office.ana_id, :n2, "2027-09-30")
    wait(6h + 59m)
    tab = office.ana.open_tab("/")
    expect advice(tab)[0] == "1 chance left"
    wait(1m)
    expect advice(tab) == [
      "0 chances left",
      "No sitting is left in time, and the calendar has no later one that would help.",
    ]
  })
}
