// A form saves only what its user opened it with or entered, whatever happens while it's open.
import test_tabs { BrowserTab, css, wait }
import server/scenarios
import ./examples { jlpt_december }
import ./main { play }
import ./office { first_offer, open_office, submission }
import ./inbox
import ./reporting
import ./reviews

with scenarios, test_tabs

const july = "JLPT N3 in Manila on Jul 4, 2027"

// ## Reports

fn choice(label: Str) -> Text { css(".choices label", text: label) }

fn chosen(tab: BrowserTab) -> List<Text> {
  wait(3s)
  tab.texts(css(".choices label")).filter(label => tab.is_checked(label))
}

test "a coordinator's form keeps its note and records nothing once its choice has gone" {
  play(() => {
    var office = open_office()
    _ = office.add_offer(office.ben_id, :n3, "2027-09-30")
    office.go_to("2027-07-06")
    desk = office.cora.open_tab("/nurses/{office.ben_id}")
    desk.click("Report {july}")
    desk.click(choice("Registered"))
    desk.type(css("textarea"), "No. 5678")
    office.ben.send(Server.reporting.report(office.july, :registered, ""))
    expect chosen(desk).is_empty() and desk.value(css("textarea")) == "No. 5678"

    desk.click("Record")
    expect submission(office.ben, office.july).value.report.news == :registered
    desk.click("Confirm ben's registration")
    expect first_offer(office.ben).outlook.chances == 1
  })
}

test "a nurse's form keeps its note and sends nothing once a coordinator has recorded her news" {
  play(() => {
    var office = open_office()
    _ = office.add_offer(office.ana_id, :n3, "2027-09-30")

    // Before the exam day, she's then left with no choice at all.
    office.go_to(each("2027-07-06", "2027-03-01"))
    phone = office.ana.open_tab("/exams")
    phone.click("Report {july}")
    phone.click(choice("Registered"))
    phone.type(css("textarea"), "No. 4471")
    office.cora.send(Server.reviews.record(office.ana_id, office.july, :registered, ""))
    expect chosen(phone).is_empty() and phone.value(css("textarea")) == "No. 4471"

    phone.click("Send to my coordinator")
    expect office.cora.send(Server.inbox.list()).waiting.is_empty()
    expect first_offer(office.ana).outlook.chances == 1
  })
}

test "a booked nurse who sends only a note on the exam day keeps her chance" {
  play(() => {
    var office = open_office()
    _ = office.add_sitting(jlpt_december())
    _ = office.add_offer(office.ana_id, :n3, "2027-09-30")
    office.cora.send(Server.reviews.record(office.ana_id, office.july, :registered, ""))
    office.go_to("2027-07-04")
    phone = office.ana.open_tab("/exams")
    phone.click("Report {july}")
    phone.type(css("textarea"), "Sat it today")
    phone.click("Send to my coordinator")
    expect office.cora.send(Server.inbox.list()).waiting.is_empty()
    expect first_offer(office.ana).outlook.chances == 1

    phone.click(choice("Didn't sit it"))
    phone.click("Send to my coordinator")
    expect submission(office.ana, office.july).value.report.note == "Sat it today"
    expect first_offer(office.ana).outlook.chances == 0

    phone.click("Report JLPT N3 in Manila on Dec 5, 2027")
    expect chosen(phone) == ["Registered"]
  })
}
