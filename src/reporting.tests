import test_tabs { BrowserTab, css, role, wait }
import server/scenarios
import ./examples { jlpt_past, july_name, past_name, sitting }
import ./main { play }
import ./office { open_office, submission }
import ./reviews

with scenarios, test_tabs

fn statuses(tab: BrowserTab) -> List<Text> {
  wait(3s)
  tab.texts(css("td .badge"))
}

test "a nurse reports a registration, and a coordinator confirms it" {
  play(() => {
    office = open_office()
    phone = office.ana.open_tab("/exams")
    expect phone.texts(css("td"))
      == ["JLPT N3", "Manila", "Mar 10, 2027", "Jul 4, 2027", "Aug 25, 2027", "Open", "Report"]
    phone.click("Report {july_name}")
    expect phone.texts(css(".choices label")) == ["Registered"]
    phone.type(css("textarea"), "No. 4471")
    phone.click("Send to my coordinator")
    expect statuses(phone) == ["Registration reported"] and not phone.is_visible(role(:dialog))

    desk = office.cora.open_tab("/nurses/{office.ana_id}")
    desk.click("View {july_name}")
    expect desk.has_text(css(".report"), "Registered · reported Mar 1, 2027")
    expect desk.is_visible("“No. 4471”")
    desk.click("Confirm ana's registration")
    expect statuses(phone) == ["Booked"]
    phone.click("View {july_name}")
    expect phone.is_visible("Confirmed by cora") and not phone.is_visible("Take back “Registered”")
  })
}

test "a nurse reads why a result was sent back, reports it again, and takes that back" {
  play(() => {
    office = open_office()
    office.ana.send(Server.reporting.report(office.add_sitting(jlpt_past()), :passed, ""))
    desk = office.cora.open_tab("/nurses/{office.ana_id}")
    desk.click("View {past_name}")
    desk.click("Send back ana's result")
    desk.type("Why? The nurse will read this.", "The slip says 88.")
    desk.click("Send it back")

    phone = office.ana.open_tab("/exams")
    expect statuses(phone) == ["Registration closed", "Sent back", "Open"]
    phone.click("Report {past_name}")
    expect phone.is_visible("Sent back by cora: The slip says 88.")
    expect phone.texts(css(".choices label")) == ["Passed", "Didn't pass", "Didn't sit it"]
    phone.click("Didn't pass")
    phone.click("Send to my coordinator")
    expect statuses(phone) == ["Not passed", "Open"]

    phone.click("View {past_name}")
    phone.click("Take back “Didn't pass”")
    phone.click("Cancel")
    expect statuses(phone) == ["Open"]
  })
}

test "a coordinator records a certificate that a nurse already holds" {
  play(() => {
    office = open_office()
    _ = (office.add_sitting(jlpt_past()), office.add_offer(office.ana_id, :n4, "2027-06-30"))
    desk = office.cora.open_tab("/nurses/{office.ana_id}")
    desk.click("Show past sittings")
    desk.click("Report {past_name}")
    desk.click("Passed")
    desk.click("Record")
    expect statuses(desk) == ["Passed", "Open"]
    expect desk.texts(css(".count")) == ["Passed"]
  })
}

// ## The notice on a nurse's first screen

fn notices(tab: BrowserTab) -> List<Text> {
  wait(3s)
  tab.texts(css(".sent-back :is(h2, .status)"))
}

test "a nurse with no offers is told of a report that was sent back, until they deal with it" {
  play(() => {
    office = open_office()
    id = office.add_sitting(jlpt_past())
    office.ben.send(Server.reporting.report(id, :passed, ""))
    phone = office.ben.open_tab("/")
    expect notices(phone).is_empty()

    office.cora.send(
      Server.reviews.send_back(submission(office.ben, id), "Please attach the score.")
    )
    expect notices(phone) == [past_name, "Sent back by cora: Please attach the score."]
    anas = office.ana.open_tab("/").screen()
    expect not anas.contains("Dec 6") and not anas.contains("score")

    phone.click("Open the report on {past_name}")
    if each(true, false) {
      phone.click(css(".choices label", text: "Passed"))
      phone.click("Send to my coordinator")
    } else {
      phone.click("Take back “Passed”")
    }

    expect notices(phone).is_empty()
  })
}

test "the notices are above the offers, for just the sittings that are marked as sent back" {
  play(() => {
    office = open_office()
    _ = office.add_offer(office.ana_id, :n2, "2027-09-30")
    february = office.add_sitting(sitting(:n4, "2027-01-31", "2027-02-28", "2027-03-31"))
    for (id, news, reason) in [
      (office.july, News.registered, "No receipt"),
      (february, News.registered, "Wrong number"),
      (february, News.missed, "You were there"),
    ] {
      office.ana.send(Server.reporting.report(id, news, ""))
      office.cora.send(Server.reviews.send_back(submission(office.ana, id), reason))
    }

    phone = office.ana.open_tab("/")
    name = "JLPT N4 in Manila on Feb 28, 2027"
    expect phone.texts(css("main h2")) == [name, july_name, "Sakura Hospital"]
    expect phone.texts(css(".sent-back .status")) == [
      "Sent back by cora: Wrong number",
      "Sent back by cora: You were there",
      "Sent back by cora: No receipt",
    ]

    // A result makes the registration that was sent back beside the point.
    office.ana.send(Server.reporting.report(february, :missed, ""))
    expect notices(phone) == [july_name, "Sent back by cora: No receipt"]
    phone.visit("/exams")
    expect statuses(phone) == ["Not passed", "Open", "Sent back"]
  })
}
