import test_tabs { css, role, wait }
import server/scenarios { anonymous }
import ./account { signed_in }
import ./examples { jlpt_past, sitting }
import ./main { play }
import ./office { first_offer, open_office, seen_offer, terms }
import ./records
import ./people
import ./employers
import ./reviews
import ./reporting
import ./inbox
import ./more_time

with scenarios

test "a nurse sees their own offers, and nobody else's" {
  play(() => {
    office = open_office()
    _ = office.add_offer(office.ana_id, :n3, "2027-09-30")
    expect first_offer(office.ana).employer == "Sakura Hospital"
    expect first_offer(office.ana).outlook.chances == 1
    expect office.ben.send(Server.records.mine()).offers.is_empty()
    expect office.ben.send(Server.records.of_nurse(office.ana_id)) fails e and e.kind is :not_found
    expect office.ben.send(Server.records.all_offers()) fails e and e.kind is :forbidden
    expect anonymous().send(Server.records.of_nurse(office.ana_id)) fails e
      and e.kind is :signed_out
    expect office.cora.send(Server.records.of_nurse(office.ana_id)).offers.size == 1
  })
}

test "nobody changes their own offer, even once they're a coordinator" {
  play(() => {
    office = open_office()
    id = office.add_offer(office.ana_id, :n3, "2027-09-30")
    signed_in("admin").send(Server.people.set_role(office.ana_id, each(:nurse, :coordinator)))
    (ana, easier) = (signed_in("ana"), terms(:n5, "2029-01-01"))
    seen = first_offer(ana).offer
    expect ana.send(Server.offers.update(id, Edit.of(seen.terms, easier))) fails e
      and e.kind is :forbidden
    expect ana.send(Server.offers.add(office.ana_id, office.sakura, easier)) fails e
      and e.kind is :forbidden
    expect ana.send(Server.offers.set_closed(Seen.of(seen), true)) fails e and e.kind is :forbidden
    expect ana.send(Server.offers.delete(Seen.of(seen))) fails e and e.kind is :forbidden
    expect not ana.send(Server.records.mine()).may_manage
  })
}

test "an offer needs a real nurse and a real employer" {
  play(() => {
    (office, wanted) = (open_office(), terms(:n3, "2027-09-30"))
    expect office.cora.send(Server.offers.add("nobody", office.sakura, wanted)) fails e
      and e.message == "That person isn't one of the nurses."
    expect office.cora.send(Server.offers.add(office.ana_id, "nobody", wanted)) fails e
      and e.message == "That employer has been deleted."
  })
}

test "the same offer isn't entered twice for one nurse" {
  play(() => {
    office = open_office()
    for nurse_id in [office.ana_id, office.ben_id] {
      _ = office.add_offer(nurse_id, :n3, "2027-09-30")
    }

    expect office.add_offer(office.ana_id, :n3, "2027-09-30") fails e
      and e.message == "That offer is already in the book."
  })
}

test "an offer isn't entered again with another note, or its position typed differently" {
  play(() => {
    office = open_office()
    _ = office.add_offer(office.ana_id, :n3, "2027-09-30")
    first = terms(:n3, "2027-09-30")
    for again in [Terms { ..first, position: "ward nurse " }, Terms { ..first, note: "Nights" }] {
      expect office.cora.send(Server.offers.add(office.ana_id, office.sakura, again)) fails e
        and e.message == "That offer is already in the book."
    }

    other = Terms { ..first, position: "Care worker" }
    _ = office.cora.send(Server.offers.add(office.ana_id, office.sakura, other))
  })
}

test "neither an edit nor an extension turns an offer into one that's in the book" {
  play(() => {
    office = open_office()
    (cora, early, late) = (office.cora, terms(:n3, "2027-07-31"), terms(:n3, "2027-09-30"))
    id = office.add_offer(office.ana_id, :n3, "2027-07-31")
    _ = office.add_offer(office.ana_id, :n3, "2027-09-30")
    expect cora.send(Server.offers.update(id, Edit.of(early, late))) fails e
      and e.message == "That offer is already in the book."

    cora.send(Server.more_time.ask(seen_offer(office.ana), late.deadline))
    seen = seen_offer(office.ana)
    expect cora.send(Server.more_time.agree(seen, late.deadline)) fails e
      and e.message == "That offer is already in the book."
  })
}

test "neither an employer nor an invited nurse is deleted while they have an offer" {
  play(() => {
    office = open_office()
    office.cora.send(Server.people.invite("Dee", "dee@example.com", :nurse))
    dee = office.cora.send(Server.people.list()).first_where(it => it.name == "Dee") else never
    _ = office.add_offer(dee.id, :n3, "2027-09-30")
    employer = copy office.cora.send(Server.employers.list())[0]
    expect office.cora.send(Server.employers.delete(Seen.of(employer))) fails e
      and e.message.contains("has made offers")
    expect office.cora.send(Server.people.withdraw(dee.id)) fails e
      and e.message.contains("have records")
  })
}

// ## Through the page

test "a coordinator enters an offer, and the nurse follows each change to it" with test_tabs {
  play(() => {
    office = open_office()
    (desk, phone) = (office.cora.open_tab("/"), office.ana.open_tab("/"))
    expect phone.has_text(css("main"), "You have no offers yet.")
    desk.click("Add an offer")
    desk.type(role(:field, "Nurse"), "an")
    desk.click(role(:option, "ana (ana@example.com)"))
    expect not desk.is_visible(role(:option, "ana (ana@example.com)"))
    desk.type(role(:field, "Employer"), "Sakura Hospital, Osaka")
    desk.type("Position", "Ward nurse")
    desk.type("Level needed", "n3")
    desk.type("Result needed by", "2027-09-30")
    desk.click("Add")
    wait(3s)
    expect desk.address() == "/nurses/{office.ana_id}"
    expect phone.texts(css(".count")) == ["1 chance left"]
    expect phone.texts(css(".goal")) == ["Needs N3 by Sep 30, 2027, in 213 days"]
    expect not phone.is_visible("Change the offer from Sakura Hospital")

    desk.click("Change the offer from Sakura Hospital")
    desk.click("Edit")
    desk.type("Level needed", "n2")
    desk.click("Save")
    wait(3s)
    expect phone.texts(css(".count")) == ["0 chances left"]

    desk.click("Change the offer from Sakura Hospital")
    desk.click("Close (withdrawn or turned down)")
    wait(3s)
    expect phone.texts(css(".count")) == ["Closed"]

    desk.click("Change the offer from Sakura Hospital")
    desk.click("Delete")
    desk.click("Delete")
    expect desk.is_visible("ana has no offers yet.")
  })
}

test "the overview has the most urgent offers first, and adds them up" with test_tabs {
  play(() => {
    office = open_office()
    _ = office.add_sitting(sitting(:n2, "2027-09-01", "2027-12-05", "2028-01-25"))
    _ = office.add_offer(office.ana_id, :n3, "2028-03-31")
    _ = office.add_offer(office.ana_id, :n2, "2028-03-31")
    _ = office.add_offer(office.ana_id, :n3, "2027-08-24")
    _ = office.add_offer(office.ben_id, :n4, "2027-09-30")
    _ = office.add_offer(office.ben_id, :n1, "2028-03-31")
    _ = office.add_offer(office.ben_id, :n4, "2027-02-28")

    tab = office.cora.open_tab("/")
    expect tab.texts(css(".totals dd")) == ["3", "2", "1", "0"]
    expect tab.texts(css("tbody tr")) == [
      "ben Sakura Hospital N4 Feb 28, 2027 0 Deadline passed",
      "ana Sakura Hospital N3 Aug 24, 2027 0 No chances left",
      "ben Sakura Hospital N1 Mar 31, 2028 0 No chances left",
      "ben Sakura Hospital N4 Sep 30, 2027 1 Last chance",
      "ana Sakura Hospital N2 Mar 31, 2028 1 Last chance",
      "ana Sakura Hospital N3 Mar 31, 2028 2 On track",
    ]
  })
}

test "offers that are met or closed have no count, and come after the rest" with test_tabs {
  play(() => {
    office = open_office()
    _ = office.add_offer(office.ana_id, :n5, "2027-04-30")
    office.cora.send(Server.offers.set_closed(seen_offer(office.ana), true))
    _ = office.add_offer(office.ana_id, :n4, "2027-05-31")
    _ = office.add_offer(office.ana_id, :n3, "2027-09-30")
    _ = office.add_offer(office.ana_id, :n2, "2027-07-31")
    office.cora.send(
      Server.reviews.record(office.ana_id, office.add_sitting(jlpt_past()), :passed, "")
    )

    tab = office.cora.open_tab("/")
    expect tab.texts(css(".totals dd")) == ["1", "0", "0", "2"]
    expect tab.texts(css("td:nth-child(5)")) == ["0", "", "", ""]
    expect office.ana.open_tab("/").texts(css(".count"))
      == ["0 chances left", "Passed", "Passed", "Closed"]

    // None of her offers hangs on another N3.
    office.ana.send(Server.reporting.report(office.july, :registered, ""))
    expect office.cora.send(Server.inbox.list()).waiting[0].employers.is_empty()
  })
}
