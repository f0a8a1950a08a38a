import test_tabs { BrowserTab, css, wait }
import server/scenarios
import ../share/exams { SittingDetails }
import ../share/placements { EmployerDetails }
import ./examples { day, jlpt_december, jlpt_past, july_name, sitting }
import ./main { play }
import ./office { Office, first_offer, open_office, plan_of, seen_offer, terms, texts_at }
import ./reporting
import ./reviews
import ./sittings
import ./to_do

with scenarios

test "asking changes nothing, and an extension that's too short puts the employer back on the list" {
  play(() => {
    office = open_office()
    _ = office.add_offer(office.ana_id, :n3, "2027-07-31")
    expect office.urgencies() == [:ask_now]
    office.cora.send(Server.more_time.ask(seen_offer(office.ana), day("2027-08-25")))
    expect office.urgencies() == [:asked] and first_offer(office.ana).outlook.chances == 0
    office.cora.send(Server.more_time.agree(seen_offer(office.ana), day("2027-08-24")))
    expect office.urgencies() == [:ask_now]
    office.cora.send(Server.more_time.ask(seen_offer(office.ana), day("2027-08-25")))
    office.cora.send(Server.more_time.agree(seen_offer(office.ana), day("2027-08-25")))
    expect office.urgencies() == [:ask_soon] and first_offer(office.ana).outlook.chances == 1
  })
}

test "an employer who has refused is listed apart, until the deadline moves or the offer closes" {
  play(() => {
    office = open_office()
    id = office.add_offer(office.ana_id, :n3, "2027-07-31")
    office.cora.send(Server.more_time.ask(seen_offer(office.ana), day("2027-08-25")))
    office.cora.send(Server.more_time.refuse(seen_offer(office.ana)))
    expect office.urgencies() == [:refused]

    (was, moved) = (terms(:n3, "2027-07-31"), terms(:n3, "2027-08-01"))
    _ = office.cora.send(Server.offers.update(id, calls.Edit.of(was, moved)))
    expect office.urgencies() == [:ask_now]
    office.cora.send(Server.offers.set_closed(seen_offer(office.ana), true))
    expect office.urgencies().is_empty()
    expect office.cora.send(Server.more_time.ask(seen_offer(office.ana), day("2027-08-25"))) fails e
      and e.message == "That offer is closed."
  })
}

test "a request doesn't apply again if the deadline moves away and back" {
  play(() => {
    office = open_office()
    id = office.add_offer(office.ana_id, :n3, "2027-07-31")
    office.cora.send(Server.more_time.ask(seen_offer(office.ana), day("2027-08-25")))
    is_refused = each(false, true)
    if is_refused {
      office.cora.send(Server.more_time.refuse(seen_offer(office.ana)))
    }

    // Other edits leave the request alone.
    first = terms(:n3, "2027-07-31")
    (was, moved) = (Terms { ..first, note: "Night shifts" }, terms(:n3, "2027-09-30"))
    _ = office.cora.send(Server.offers.update(id, calls.Edit.of(first, was)))
    expect office.urgencies() == [if is_refused { :refused } else { :asked }]

    _ = office.cora.send(Server.offers.update(id, calls.Edit.of(was, moved)))
    _ = office.cora.send(Server.offers.update(id, calls.Edit.of(moved, was)))
    expect office.urgencies() == [:ask_now]

    // Nor does it when a newer request is forgotten.
    office.cora.send(Server.more_time.ask(seen_offer(office.ana), day("2027-08-25")))
    office.cora.send(Server.more_time.forget(seen_offer(office.ana)))
    expect office.urgencies() == [:ask_now]
  })
}

test "a request has to be for a later day, and an answer needs a request" {
  play(() => {
    office = open_office()
    (cora, later) = (office.cora, day("2027-08-25"))
    _ = office.add_offer(office.ana_id, :n3, "2027-07-31")
    expect cora.send(Server.more_time.ask(seen_offer(office.ana), day("2027-07-31"))) fails e
      and e.message == "Choose a day after the present deadline."
    expect cora.send(Server.more_time.agree(seen_offer(office.ana), later)) fails e
      and e.message == "No request is waiting for an answer."

    cora.send(Server.more_time.ask(seen_offer(office.ana), later))
    expect cora.send(Server.more_time.ask(seen_offer(office.ana), later)) fails e
      and e.message == "The employer has already been asked."
    expect cora.send(Server.more_time.agree(seen_offer(office.ana), day("2027-07-01"))) fails e
      and e.message == "Choose a day after the present deadline."
    expect office.ana.send(Server.more_time.agree(seen_offer(office.ana), later)) fails e
      and e.kind is :forbidden
    cora.send(Server.more_time.forget(seen_offer(office.ana)))
    expect office.urgencies() == [:ask_now]
  })
}

test "the count beside the link leaves out employers who have been asked, or have said no" {
  play(() => {
    office = open_office()
    _ = office.add_offer(office.ana_id, :n3, "2027-07-31")
    expect office.cora.send(Server.to_do.counts()).employers == 1
    office.cora.send(Server.more_time.ask(seen_offer(office.ana), day("2027-08-25")))
    expect office.cora.send(Server.to_do.counts()).employers == 0
    office.cora.send(Server.more_time.refuse(seen_offer(office.ana)))
    expect office.cora.send(Server.to_do.counts()).employers == 0
  })
}

test "the sitting to check first is one that could save that offer" {
  play(() => {
    office = open_office()
    _ = office.add_offer(office.ana_id, :n3, "2027-07-31")
    too_low = office.add_sitting(sitting(:n4, "2026-03-10", "2026-07-05", "2026-08-25"))
    office.ana.send(Server.reporting.report(too_low, :passed, ""))
    expect office.urgencies() == [:ask_now]

    past = office.add_sitting(jlpt_past())
    office.ana.send(Server.reporting.report(past, :passed, ""))
    [case] = office.cora.send(Server.more_time.list()).cases else panic("there's one offer")
    expect case.urgency == :check_first and case.unsettled?.sitting.id == past
  })
}

test "an offer that's closed and opened again is still waiting for its answer" {
  play(() => {
    office = open_office()
    _ = office.add_offer(office.ana_id, :n3, "2027-07-31")
    office.cora.send(Server.more_time.ask(seen_offer(office.ana), day("2027-08-25")))
    office.cora.send(Server.offers.set_closed(seen_offer(office.ana), true))
    expect office.urgencies().is_empty()
    office.cora.send(Server.offers.set_closed(seen_offer(office.ana), false))
    expect office.urgencies() == [:asked]
  })
}

// ## Through the page

test "each employer is listed once, with their offers and the dates to ask for" with test_tabs {
  play(() => {
    office = open_office()
    aoba = office.cora.send(Server.employers.add(EmployerDetails { name: "Aoba", city: "Sendai" }))
    _ = office.add_sitting(sitting(:n2, "2027-09-01", "2027-12-05", "2028-01-25"))
    _ = office.add_offer(office.ana_id, :n2, "2027-12-31")
    _ = office.add_offer(office.ben_id, :n1, "2027-02-27")
    _ = office.add_offer(office.ben_id, :n3, "2028-03-31")
    _ = office.cora.send(Server.offers.add(office.ana_id, aoba, terms(:n3, "2027-06-30")))
    _ = office.cora.send(Server.offers.add(office.ben_id, aoba, terms(:n3, "2027-09-30")))

    tab = office.cora.open_tab("/more-time")
    expect tab.texts(css("main h2")) == ["Ask now", "One chance left"]
    expect tab.texts(css("[data-urgency=ask_now] h3")) == ["Sakura Hospital", "Aoba"]
    expect tab.texts(css(".who a")) == ["ben", "ana", "ana", "ben"]
    expect tab.texts(css(".who small"))[0] == "Needs N1 by Feb 27, 2027, 2 days ago"
    expect tab.texts(css(".suggestion p")) == [
      "No date to suggest",
      "Ask for Jan 25, 2028",
      "Ask for Aug 25, 2027",
      "Ask for Jan 25, 2028",
    ]
    expect tab.texts(css(".suggestion small"))[2]
      == "The results day of {july_name}. Register by Mar 10, 2027."
    expect tab.texts(css(".tally")) == ["2", "2"]  // The first is for "Registrations".

    office.ana.send(Server.reporting.report(office.add_sitting(jlpt_past()), :passed, ""))
    wait(3s)
    expect tab.texts(css("[data-urgency=check_first] h3")) == ["Aoba"]
    expect tab.texts(css("[data-urgency=check_first] .suggestion p")) == ["Pass to be confirmed"]
    expect tab.texts(css(".tally")) == ["2", "2", "1"]
  })
}

test "a coordinator notes a request and its answer, and the nurse sees both" with test_tabs {
  play(() => {
    office = open_office()
    _ = office.add_offer(office.ana_id, :n3, "2027-07-31")
    (desk, phone) = (office.cora.open_tab("/more-time"), office.ana.open_tab("/"))
    desk.click("Mark ana's offer from Sakura Hospital as asked")
    expect desk.value("You asked them to wait until") == "2027-08-25"
    desk.click(css("dialog .primary"))
    wait(3s)
    asked = "On Mar 1, 2027, the employer was asked to wait until Aug 25, 2027."
    expect phone.texts(css(".history li")) == ["{asked} They haven't answered yet."]

    (answer, heading, history) = each(
      ("agreed", "One chance left", "{asked} They agreed to Aug 31, 2027."),
      ("refused", "Said no", "{asked} They said no."),
      ("never_asked", "Ask now", ""),
    )
    desk.click("Enter the answer on ana's offer from Sakura Hospital")
    desk.type("New deadline", "2027-08-31")
    desk.type("Their answer", answer)
    desk.click("Save")
    wait(3s)
    expect desk.texts(css("main h2")) == [heading]
    expect phone.texts(css(".history li")).join("") == history
  })
}

test "a letter has just that employer's nurses, with their dates, in either language"
    with test_tabs {
  play(() => {
    office = open_office()
    aoba = office.cora.send(Server.employers.add(EmployerDetails { name: "Aoba", city: "Sendai" }))
    _ = office.add_offer(office.ana_id, :n3, "2027-07-31")
    _ = office.cora.send(Server.offers.add(office.ben_id, aoba, terms(:n1, "2027-06-30")))

    tab = office.cora.open_tab("/more-time")
    tab.click("Draft a letter to Sakura Hospital")
    tab.click("Copy")
    english = tab.copied() else ""
    expect english.starts_with("Dear Yuki Tanaka,") and not english.contains("ben")
    expect english.contains("""
      ana (N3)
      Present deadline: July 31, 2027
      Requested deadline: August 25, 2027 (the results day of JLPT N3)
      """)
    link = tab.attribute("Open in your email", "href") else ""
    expect link.replace("%40", "@")
      .starts_with("mailto:tanaka@sakura.example?subject=Request%20for")

    tab.click("Japanese")
    expect tab.has_text(css(".letter"), "現在の期限：2027年7月31日")
    expect tab.has_text(css(".letter"), "希望する期限：2027年8月25日（JLPT N3の結果発表日）")
    tab.click("Close")
    tab.click("Draft a letter to Aoba")
    expect tab.has_text(css(".letter"), "to be discussed")
      and not tab.is_visible("Open in your email")
  })
}

test "a letter to an employer with no contact, and no date to ask for, reads well in either language"
    with test_tabs {
  play(() => {
    office = open_office()
    _ = office.add_midori_offer(office.ben_id, :n1, "2027-06-30")
    tab = office.cora.open_tab("/more-time")
    tab.click("Draft a letter to Midori")
    tab.click("Copy")
    expect (tab.copied() else "").starts_with("Dear Midori,\n")
    tab.click("Japanese")
    tab.click("Copy")
    japanese = tab.copied() else ""
    expect japanese.starts_with("Midori\nご担当者 様\n")
    expect japanese.contains("希望する期限：次回の試験日程が決まり次第、ご相談させてください")
    expect not tab.is_visible("Open in your email")
  })
}

test "an early “no” still applies once the last chance has gone" with test_tabs {
  play(() => {
    var office = open_office()
    _ = office.add_sitting(jlpt_december())
    _ = office.add_offer(office.ana_id, :n3, "2027-09-30")
    office.cora.send(Server.more_time.ask(seen_offer(office.ana), day("2028-01-24")))
    office.cora.send(Server.more_time.refuse(seen_offer(office.ana)))
    expect texts_at(office.cora, "/more-time", ".empty") == ["No employer needs to be asked today."]

    office.go_to("2027-03-11")
    tab = office.cora.open_tab("/more-time")
    expect tab.texts(css("main h2")) == ["Said no"]
    expect tab.texts(css("main button")) == ["Mark as asked"]
    expect tab.count(css("[href='/more-time'] .tally")) == 0
    expect plan_of(office.ana).is_empty()
  })
}

test "a card says that a request is about an earlier deadline, and the offer is asked for again"
    with test_tabs {
  play(() => {
    office = open_office()
    id = office.add_offer(office.ana_id, :n3, "2027-07-31")
    office.cora.send(Server.more_time.ask(seen_offer(office.ana), day("2027-08-25")))
    moving = calls.Edit.of(terms(:n3, "2027-07-31"), terms(:n3, "2027-08-10"))
    _ = office.cora.send(Server.offers.update(id, moving))
    expect texts_at(office.ana, "/", ".history li") == [
      "On Mar 1, 2027, the employer was asked to wait until Aug 25, 2027. The deadline has changed since.",
    ]
    expect office.to_ask() == ["Ask now", "Ask for Aug 25, 2027"]
  })
}

// ## Chasing an answer

fn ask_about_each_offer(office: Office) {
  for listed in office.ana.send(Server.records.mine()).offers {
    office.cora.send(Server.more_time.ask(Seen.of(listed.offer), day("2027-08-25")))
  }
}

// What's needed of each offer that's marked, and then the count beside the link.
fn to_chase(tab: BrowserTab) -> List<Text> {
  tab.texts(css(".who:has(.chase) small")) + tab.texts(css(".tally"))
}

fn list_on(edit office: Office, date: Str) -> BrowserTab {
  office.go_to(date)
  office.cora.open_tab("/more-time")
}

test "an answer is chased from the 14th day, until it comes or the offer leaves the list"
    with test_tabs {
  play(() => {
    var office = open_office()
    id = office.add_offer(office.ana_id, :n2, "2027-06-30")
    ask_about_each_offer(office)
    expect to_chase(list_on(edit office, "2027-03-14")).is_empty()

    tab = list_on(edit office, "2027-03-15")
    expect tab.texts(css("main h2")) == ["Waiting for an answer"]
    expect tab.is_visible("Chase the answer")
    expect to_chase(tab) == ["Needs N2 by Jun 30, 2027, in 107 days", "1"]

    (cora, seen) = (office.cora, seen_offer(office.ana))
    ending = each("refused", "closed", "met", "moved")
    match ending {
      "refused" => cora.send(Server.more_time.refuse(seen))
      "closed" => cora.send(Server.offers.set_closed(seen, true))
      "met" => {
        passed = cora.send(Server.sittings.add(SittingDetails { ..jlpt_past(), level: :n2 }))
        cora.send(Server.reviews.record(office.ana_id, passed, :passed, ""))
      }
      else => {
        moving = calls.Edit.of(terms(:n2, "2027-06-30"), terms(:n2, "2027-07-01"))
        _ = cora.send(Server.offers.update(id, moving))
      }
    }

    // A new deadline that still leaves no chances puts the employer back under "Ask now".
    wait(3s)
    expect to_chase(tab).join("") == if ending == "moved" { "1" } else { "" }
  })
}

test "an answer is chased from the deadline day, if it was asked for before that" with test_tabs {
  play(() => {
    var office = open_office()
    for deadline in ["2027-03-05", "2027-03-01", "2027-01-20"] {
      _ = office.add_offer(office.ana_id, :n2, deadline)
    }

    ask_about_each_offer(office)
    expect to_chase(list_on(edit office, "2027-03-04")).is_empty()
    expect to_chase(list_on(edit office, "2027-03-05")) == ["Needs N2 by Mar 5, 2027, today", "1"]
    expect to_chase(list_on(edit office, "2027-03-14"))
      == ["Needs N2 by Mar 5, 2027, 9 days ago", "1"]
    tab = list_on(edit office, "2027-03-15")
    expect tab.count(css(".chase")) == 3 and tab.texts(css(".tally")) == ["1"]

    // Nor is the employer counted again for an offer under "Ask now".
    _ = office.add_offer(office.ben_id, :n1, "2027-06-30")
    wait(3s)
    expect tab.texts(css("main h2")) == ["Ask now", "Waiting for an answer"]
    expect tab.texts(css(".tally")) == ["1"]
  })
}
