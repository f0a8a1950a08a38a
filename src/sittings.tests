import test_tabs { BrowserTab, css, role }
import server/scenarios
import ./account { signed_in }
import ../share/chances { Outlook }
import ./examples { as_saved, day, jlpt_july, jlpt_past, july_name, sitting }
import ./main { play }
import ./office { Office, first_offer, open_office, submission }
import ./roles { Role }
import ./people { invited }
import ./reporting
import ./reviews

with scenarios, test_tabs

const july_menu = "Change {july_name}"

fn fill_in(tab: BrowserTab, closes_on: Str, held_on: Str, results_on: Str) {
  tab.click("Add a sitting")
  tab.type(role(:field, "Exam"), "JLPT")
  tab.type("Level it certifies", "n3")
  tab.type(role(:field, "Place"), "Manila")
  tab.type("Last day to register", closes_on)
  tab.type(role(:field, "Exam day"), held_on)
  tab.type("Results day", results_on)
  tab.click("Add")
}

fn column(tab: BrowserTab, number: Int) -> List<Text> { tab.texts(css("td:nth-child({number})")) }

test "a coordinator adds a sitting, moves it, cancels it and deletes it" {
  play(() => {
    tab = signed_in("admin").open_tab("/sittings")
    fill_in(tab, "2027-03-10", "2027-07-04", "2027-08-25")
    expect tab.texts(css("td"))[..6]
      == ["JLPT N3", "Manila", "Mar 10, 2027", "Jul 4, 2027", "Aug 25, 2027", "Open"]

    tab.click(july_menu)
    tab.click("Edit")
    tab.type("Results day", "2027-09-01")
    tab.click("Save")
    expect column(tab, 5) == ["Sep 1, 2027"]

    tab.click(july_menu)
    tab.click("Mark as canceled")
    tab.click("Yes")
    expect column(tab, 6) == ["Canceled"]
    tab.click(july_menu)
    tab.click("Put it back on")
    expect column(tab, 6) == ["Open"]

    tab.click(july_menu)
    tab.click("Delete")
    tab.click("Delete")
    expect tab.is_visible("No sittings are coming up.")
  })
}

test "dates that are out of order, or in the wrong century, are explained" {
  play(() => {
    tab = signed_in("admin").open_tab("/sittings")
    (closes_on, results_on, message) = each(
      ("2027-07-05", "2027-08-25", "Registration has to close by the day of the exam."),
      ("2027-03-10", "2027-07-03", "Results can't come out before the exam."),
      ("2027-03-10", "2207-08-25", "Enter a date from 2000 to 2099."),
    )
    fill_in(tab, closes_on, "2027-07-04", results_on)
    expect tab.has_text(role(:dialog), message)
  })
}

test "a sitting can be copied to another place, but not entered twice" {
  play(() => {
    admin = signed_in("admin")
    _ = admin.send(Server.sittings.add(jlpt_july()))
    tab = admin.open_tab("/sittings")
    tab.click(july_menu)
    tab.click("Add one like it")
    tab.type(role(:field, "Place"), "manila ")
    tab.click("Add")
    expect tab.is_visible("That sitting is already in the calendar.")
    tab.type(role(:field, "Place"), "Cebu")
    tab.click("Add")
    expect column(tab, 2) == ["Manila", "Cebu"]
  })
}

test "the calendar is in order of exam day, and hides the past until it's asked for" {
  play(() => {
    admin = signed_in("admin")
    for details in [
      sitting(:n1, "2027-03-01", "2027-04-04", "2027-04-20"),
      sitting(:n2, "2027-02-28", "2027-03-01", "2027-03-20"),
      sitting(:n3, "2027-01-10", "2027-02-28", "2027-03-02"),
      sitting(:n4, "2026-09-10", "2026-12-06", "2027-02-28"),
    ] {
      _ = admin.send(Server.sittings.add(details))
    }

    tab = admin.open_tab("/sittings")
    expect column(tab, 6) == ["Being marked", "Registration closed", "Open"]
    tab.click("Show past sittings")
    expect column(tab, 1) == ["JLPT N4", "JLPT N3", "JLPT N2", "JLPT N1"]
  })
}

test "a nurse can't add a sitting" {
  play(() => {
    expect invited("ana").0.send(Server.sittings.add(jlpt_july())) fails e and e.kind is :forbidden
  })
}

test "a canceled sitting stays canceled when it's edited" {
  play(() => {
    admin = signed_in("admin")
    id = admin.send(Server.sittings.add(jlpt_july()))
    july = as_saved(id, jlpt_july())
    admin.send(Server.sittings.set_canceled(Seen.of(july), true))
    details = SittingDetails { ..july.details, place: "Cebu" }
    _ = admin.send(Server.sittings.update(id, Edit.of(july.details, details)))
    expect admin.send(Server.sittings.calendar()).sittings
      == [as_saved(id, details, is_canceled: true)]
  })
}

// ## A coordinator's own reports

const ask_another = "You have a report on this sitting, so another coordinator has to change it."

test "a coordinator can't meet her own offer by moving a results day" {
  play(() => {
    office = open_office()
    past = office.add_sitting(jlpt_past())
    _ = office.add_offer(office.ana_id, :n3, "2027-01-20")
    office.cora.send(Server.reviews.record(office.ana_id, past, :passed, ""))
    signed_in("admin").send(Server.people.set_role(office.ana_id, each(Role.coordinator, :admin)))
    ana = signed_in("ana")
    sooner = SittingDetails { ..jlpt_past(), results_on: day("2027-01-20") }
    moving = Server.sittings.update(past, Edit.of(jlpt_past(), sooner))
    expect ana.send(moving) fails e and e.kind is :forbidden and e.message == ask_another
    expect first_offer(ana).outlook.standing == :overdue

    _ = office.cora.send(moving)
    expect first_offer(ana).outlook.standing == :met
  })
}

test "nobody edits, cancels or restores a sitting until their own report on it is sent back" {
  play(() => {
    office = open_office()
    signed_in("admin").send(Server.people.set_role(office.ana_id, :coordinator))
    ana = signed_in("ana")
    tab = ana.open_tab("/sittings")
    tab.click(july_menu)
    tab.click("Edit")
    tab.type("Results day", "2027-08-24")
    tab.click("Save")
    expect column(tab, 5) == ["Aug 24, 2027"]

    ana.send(Server.reporting.report(office.july, :registered, ""))
    tab.click(july_menu)
    tab.click("Edit")
    tab.type("Results day", "2027-08-23")
    tab.click("Save")
    expect tab.has_text(role(:dialog), ask_another)
    tab.click("Cancel")
    tab.click(july_menu)
    tab.click("Mark as canceled")
    tab.click("Yes")
    expect tab.has_text(css("body"), ask_another)
    expect column(tab, 5) + column(tab, 6) == ["Aug 24, 2027", "Open"]

    july = submission(ana, office.july).value.sitting
    office.cora.send(Server.sittings.set_canceled(Seen.of(july), true))
    restoring = Server.sittings.set_canceled(Seen.of(Sitting { ..july, is_canceled: true }), false)
    expect ana.send(restoring) fails e and e.message == ask_another
    office.cora.send(Server.reviews.send_back(submission(ana, office.july), "No receipt"))
    ana.send(restoring)
  })
}

// ## An exam that's put off

fn february(held_on: Str = "2027-02-28", results_on: Str = "2027-03-31") -> SittingDetails {
  sitting(:n2, "2027-01-31", held_on, results_on)
}

// Ben needs N2, was booked on February's sitting, and reports today that he didn't sit it.
fn miss_february(office: Office) -> Text {
  id = office.add_sitting(february())
  _ = office.add_offer(office.ben_id, :n2, "2027-04-30")
  office.cora.send(Server.reviews.record(office.ben_id, id, :registered, ""))
  office.ben.send(Server.reporting.report(id, :missed, "Typhoon"))
  id
}

fn move(office: Office, id: Str, was: SittingDetails, moved: SittingDetails) {
  _ = office.cora.send(Server.sittings.update(id, Edit.of(was, moved)))
}

test "a nurse who didn't sit an exam has a chance again once it's put off" {
  play(() => {
    office = open_office()
    id = miss_february(office)
    if each(false, true) {
      office.cora.send(Server.reviews.confirm(submission(office.ben, id)))
    }

    expect first_offer(office.ben).outlook == Outlook { standing: :no_chance }

    put_off = february("2027-03-14", "2027-04-14")
    move(office, id, february(), put_off)
    expect first_offer(office.ben).outlook == Outlook { standing: :last_chance, chances: 1 }
    expect office.cora.open_tab("/more-time").texts(css("main h2")) == ["One chance left"]
    phone = office.ben.open_tab("/exams")
    expect phone.texts(css("td .badge")) == ["Booked", "Sent back", "Open"]
    phone.click("View JLPT N2 in Manila on Mar 14, 2027")
    expect phone.texts(css(".report .status"))
      == ["Confirmed by cora", "Sent back by cora: The exam was put off."]

    move(office, id, put_off, february())
    expect submission(office.ben, id).value.report.review == :sent_back
  })
}

test "a missed exam stays missed unless its day moves past the day of the report" {
  play(() => {
    office = open_office()
    id = miss_february(office)
    reported = submission(office.ben, id).value.report
    later_results = february(results_on: "2027-04-14")
    for (was, moved) in [
      (february(), later_results),
      (later_results, february("2027-03-01", "2027-04-14")),
    ] {
      move(office, id, was, moved)
      expect submission(office.ben, id).value.report == reported
      expect first_offer(office.ben).outlook.chances == 0
    }
  })
}

test "a move that's refused sends nothing back" {
  play(() => {
    office = open_office()
    id = miss_february(office)
    regraded = SittingDetails { ..february("2027-03-14", "2027-04-14"), level: :n1 }
    expect move(office, id, february(), regraded) fails e and e.kind is :invalid
    expect submission(office.ben, id).value.report.review == :waiting
  })
}
