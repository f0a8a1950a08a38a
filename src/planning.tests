// What a nurse's plan shows, and what their cards advise, against answers that were worked out by
// hand.
import test_tabs { css }
import server/scenarios
import ./examples {
  day, december_name, jlpt_july_cebu, july_cebu_name, july_n2_name, july_name, nat_test,
  nat_test_name, sitting,
}
import ./main { play }
import ./office { advice_to, open_office, plan_of, seen_offer, submission }
import ./more_time
import ./offers
import ./reporting
import ./reviews

with scenarios, test_tabs

const by_september = "Serves Sakura Hospital (N3 by Sep 30, 2027)"
const moving = "No sitting is left in time. Moving the deadline to Aug 25, 2027 would bring in"

test "a plan has each exam day that serves an offer, until its registration closes" {
  play(() => {
    var office = open_office()
    _ = office.add_december_and_n2()
    expect plan_of(office.ana).is_empty()
    _ = office.add_offer(office.ana_id, :n3, "2028-02-28")
    _ = office.add_offer(office.ben_id, :n3, "2027-09-30")
    anas = "Serves Sakura Hospital (N3 by Feb 28, 2028)"
    for today in ["2027-03-01", "2027-03-10"] {
      office.go_to(today)
      expect plan_of(office.ana) == [july_name, "Register", anas, december_name, "Register", anas]
      expect plan_of(office.ben) == [july_name, "Register Last chance", by_september]
    }

    office.go_to("2027-03-11")
    expect plan_of(office.ana) == [december_name, "Register Last chance", anas]
    expect plan_of(office.ben) == [december_name, "Register", "{by_september} If extended"]
  })
}

test "a nurse with two offers is told to switch to the sitting that serves both" {
  play(() => {
    office = open_office()
    n2 = office.add_december_and_n2().july_n2
    _ = office.add_offer(office.ana_id, :n3, "2027-09-30")
    _ = office.add_midori_offer(office.ana_id, :n2, "2027-10-31")
    office.cora.send(Server.reviews.record(office.ana_id, office.july, :registered, ""))
    midori = "Serves Midori (N2 by Oct 31, 2027)"
    expect plan_of(office.ana)
      == [july_n2_name, "Switch from JLPT N3 in Manila Last chance", by_september, midori]
    switch = "Next: switch to JLPT N2 in Manila by Mar 10, 2027, in 9 days."
    expect advice_to(office.ana) == [switch, switch]

    tab = office.ana.open_tab("/")
    expect tab.texts(css(".last-day")) == ["Last day to register: Mar 10, 2027, in 9 days"]
    tab.click("Open the report on {july_n2_name}, from the plan")
    tab.click("Send to my coordinator")
    expect plan_of(office.ana)
      == [july_n2_name, "To be confirmed Last chance", by_september, midori]
    office.cora.send(Server.reviews.confirm(submission(office.ana, n2)))
    expect plan_of(office.ana) == [july_n2_name, "Booked Last chance", by_september, midori]
    sit = "Next: sit {july_n2_name}, in 125 days."
    expect advice_to(office.ana) == [sit, sit]
  })
}

test "a closed offer takes no part in the plan" {
  play(() => {
    office = open_office()
    _ = office.add_december_and_n2()
    _ = office.add_midori_offer(office.ana_id, :n2, "2027-10-31")
    office.cora.send(Server.offers.set_closed(seen_offer(office.ana), true))
    _ = office.add_offer(office.ana_id, :n3, "2027-09-30")
    office.cora.send(Server.reviews.record(office.ana_id, office.july, :registered, ""))
    expect plan_of(office.ana) == [july_name, "Booked Last chance", by_september]
  })
}

test "a waiting registration stays the pick after it has closed, until it's sent back" {
  play(() => {
    var office = open_office()
    _ = office.add_december_and_n2()
    _ = office.add_sitting(jlpt_july_cebu())

    _ = office.add_offer(office.ben_id, :n3, "2027-09-30")
    expect plan_of(office.ben) == [july_name, "Register Last chance", by_september]
    office.ben.send(Server.reporting.report(office.july, :registered, ""))
    office.go_to("2027-03-11")
    expect plan_of(office.ben) == [july_name, "To be confirmed Last chance", by_september]
    expect advice_to(office.ben) == ["{july_name} will count once the registration is confirmed."]
    office.cora.send(Server.reviews.send_back(submission(office.ben, office.july), "No receipt"))
    expect plan_of(office.ben) == [july_cebu_name, "Register Last chance", by_september]
  })
}

test "a plan reaches as far as the date that's suggested or asked for, until there's an answer" {
  play(() => {
    office = open_office()
    _ = office.add_december_and_n2()
    _ = office.add_offer(office.ben_id, :n3, "2027-06-30")
    hoped = "Serves Sakura Hospital (N3 by Jun 30, 2027) If extended"
    expect plan_of(office.ben) == [july_name, "Register", hoped]
    expect advice_to(office.ben) == ["{moving} JLPT N3, so register for that by Mar 10, 2027."]
    office.cora.send(Server.more_time.ask(seen_offer(office.ben), day("2028-01-31")))
    expect plan_of(office.ben) == [july_name, "Register", hoped, december_name, "Register", hoped]

    asked = seen_offer(office.ben)
    if each(false, true) {
      office.cora.send(Server.more_time.refuse(asked))
      expect plan_of(office.ben).is_empty()
      expect advice_to(office.ben) == ["{moving} JLPT N3."]
    } else {
      office.cora.send(Server.more_time.agree(asked, day("2027-08-25")))
      expect plan_of(office.ben)
        == [july_name, "Register Last chance", "Serves Sakura Hospital (N3 by Aug 25, 2027)"]
    }
  })
}

test "when no sitting serves both offers, the line names the one that it leaves out" {
  play(() => {
    office = open_office()
    n2 = office.add_december_and_n2().july_n2
    _ = office.add_sitting(nat_test())
    _ = office.add_offer(office.ana_id, :n3, "2027-07-31")
    _ = office.add_midori_offer(office.ana_id, :n2, "2027-09-30")
    (sakura, midori) = ("Sakura Hospital (N3 by Jul 31, 2027)", "Midori (N2 by Sep 30, 2027)")
    expect plan_of(office.ana)
      == [nat_test_name, "Register Last chance", "Serves {sakura}", "Leaves out {midori}"]
    left_out = "The plan leaves this offer out on Jul 4, 2027, since"
    expect advice_to(office.ana) == [
      "Next: register for NAT-TEST N3 in Manila by Jun 4, 2027, in 95 days.",
      "{left_out} NAT-TEST N3 in Manila is below N2.",
    ]
    tab = office.ana.open_tab("/")
    expect tab.texts(css(".count")) == ["1 chance left", "1 chance left"]
    expect tab.texts(css(".sitting small")) == [
      "Register by Jun 4 · Exam Jul 4 · Results Jul 25",
      "Registration closes Sep 1 · Exam Dec 5 · Results Jan 24, 2028",
      "Registration closes Mar 10 · Exam Jul 4 · Results Aug 25",
    ]

    office.cora.send(Server.reviews.record(office.ana_id, n2, :registered, ""))
    expect plan_of(office.ana)
      == [july_n2_name, "Booked Last chance", "Serves {midori}", "Leaves out {sakura}"]
    expect advice_to(office.ana) == [
      "{left_out} JLPT N2 in Manila reports after the deadline.",
      "Next: sit {july_n2_name}, in 125 days.",
    ]
  })
}

test "a card with no chances names the plan's pick, and not the first sitting that would help" {
  play(() => {
    office = open_office()
    _ = office.add_december_and_n2()
    _ = office.add_offer(office.ana_id, :n3, "2027-06-30")
    _ = office.add_midori_offer(office.ana_id, :n2, "2027-09-30")
    expect advice_to(office.ana)[0] == "{moving} JLPT N2, so register for that by Mar 10, 2027."
    office.ana.send(Server.reporting.report(office.july, :registered, ""))
    expect advice_to(office.ana)[0] == "{moving} JLPT N2, so switch to that by Mar 10, 2027."
  })
}

test "an offer that's left out on one day is still told of its next chance" {
  play(() => {
    office = open_office()
    _ = (office.add_december_and_n2(), office.add_sitting(nat_test()))
    _ = office.add_sitting(sitting(:n2, "2027-09-01", "2027-12-05", "2028-01-24"))
    _ = office.add_offer(office.ana_id, :n3, "2027-07-31")
    _ = office.add_midori_offer(office.ana_id, :n2, "2028-02-28")
    expect advice_to(office.ana)[1]
      == "Next: register for JLPT N2 in Manila by Sep 1, 2027, in 184 days. The plan leaves this offer out on Jul 4, 2027, since NAT-TEST N3 in Manila is below N2."
  })
}

test "a coordinator sees the plan above a nurse's offers, and records from it" {
  play(() => {
    office = open_office()
    _ = office.add_offer(office.ben_id, :n3, "2027-09-30")
    tab = office.cora.open_tab("/nurses/{office.ben_id}")
    expect tab.texts(css("main h2")) == ["Plan", "Sakura Hospital", "Exams"]
    tab.click("Open the report on {july_name}, from the plan")
    tab.click("Record")
    expect tab.texts(css(".step")) == ["Booked Last chance"]
  })
}
