import calls { Edit }
import test_tabs { css, role }
import server/scenarios { TestClient, move_clock }
import ../share/exams { SittingDetails }
import ./account { signed_in }
import ./examples { sakura, sitting }
import ./main { play }
import ./office { Office, first_offer, open_office, seen_offer }
import ./offers
import ./people { invited }
import ./reporting
import ./reviews

with scenarios, test_tabs

test "a coordinator adds an employer, edits them and deletes them" {
  play(() => {
    tab = signed_in("admin").open_tab("/employers")
    tab.click("Add an employer")
    tab.type("Name", "Aoba Care Home")
    tab.type(role(:field, "City"), "Sendai")
    tab.click("Add")
    tab.click("Change Aoba Care Home")
    tab.click("Edit")
    tab.type("Who to write to (optional)", "Ken Sato")
    tab.type("Their email (optional)", "sato@aoba.example")
    tab.click("Save")
    expect tab.texts(css("td"))[..4]
      == ["Aoba Care Home", "Sendai", "Ken Sato", "sato@aoba.example"]

    tab.click("Change Aoba Care Home")
    tab.click("Delete")
    tab.click("Delete")
    expect tab.is_visible("There are no employers yet.")
  })
}

test "the box starts unticked, and either form can tick it" {
  play(() => {
    (tab, box) = (signed_in("admin").open_tab("/employers"), "Accepts only the JLPT")
    is_ticked_at_first = each(false, true)
    tab.click("Add an employer")
    expect not tab.is_checked(box)
    expect tab.has_text(role(:dialog), "A sitting is the JLPT if its exam's name is “JLPT”")
    tab.type("Name", "Aoba Care Home")
    tab.type(role(:field, "City"), "Sendai")
    if is_ticked_at_first { tab.click(box) }
    tab.click("Add")

    for is_ticked in [is_ticked_at_first, not is_ticked_at_first, is_ticked_at_first] {
      expect tab.texts(css("td"))[4] == if is_ticked { "JLPT only" } else { "Any exam" }
      tab.click("Change Aoba Care Home")
      tab.click("Edit")
      expect tab.is_checked(box) == is_ticked
      tab.click(box)
      tab.click("Save")
    }
  })
}

test "an employer isn't entered twice, though two in different cities may share a name" {
  play(() => {
    admin = signed_in("admin")
    _ = admin.send(Server.employers.add(sakura()))
    expect admin.send(Server.employers.add(EmployerDetails { ..sakura(), city: "OSAKA" })) fails e
      and e.message == "That employer is already in the book."
    _ = admin.send(Server.employers.add(EmployerDetails { ..sakura(), city: "Kobe" }))
  })
}

test "an employer isn't entered again with a Japanese keyboard's wide space" {
  play(() => {
    admin = signed_in("admin")
    _ = admin.send(Server.employers.add(EmployerDetails {
      name: "医療法人 さくら会",
      city: "大阪",
    }))

    again = EmployerDetails { name: "医療法人\u{3000}さくら会", city: "大阪" }
    expect admin.send(Server.employers.add(again)) fails e
      and e.message == "That employer is already in the book."
  })
}

test "a nurse can't see or add employers" {
  play(() => {
    ana = invited("ana").0
    expect ana.send(Server.employers.list()) fails e and e.kind is :forbidden
    expect ana.send(Server.employers.add(sakura())) fails e and e.kind is :forbidden
  })
}

// ## A coordinator who has an offer of their own

const ask_another = "That would meet your own offer, so another coordinator has to untick the box."

// Its results come out the day before a scene begins.
fn past_nat_test() -> SittingDetails {
  SittingDetails { ..sitting(:n3, "2027-01-08", "2027-02-07", "2027-02-28"), exam: "NAT-TEST" }
}

// Sakura is ticked, and Ana needs N3 by September 30. This also returns the past NAT-TEST's id.
fn open_with_ticked_offer() -> (Office, Text) {
  office = open_office()
  _ = office.add_offer(office.ana_id, :n3, "2027-09-30")
  office.set_jlpt_only(office.cora, true)
  past = office.add_sitting(past_nat_test())
  (office, past)
}

fn promote_ana(office: Office) -> TestClient {
  signed_in("admin").send(Server.people.set_role(office.ana_id, :coordinator))
  signed_in("ana")
}

test "nobody meets their own offer by unticking its employer's box" {
  play(() => {
    (office, past) = open_with_ticked_offer()
    office.cora.send(Server.reviews.record(office.ana_id, past, :passed, ""))
    ana = promote_ana(office)
    tick = EmployerDetails { ..sakura(), is_jlpt_only: true }
    expect office.set_jlpt_only(ana, false) fails e
      and e.kind is :forbidden
      and e.message == ask_another
    expect first_offer(ana).outlook.standing == :last_chance

    // She can still change the rest.
    moved = EmployerDetails { ..tick, city: "Kyoto" }
    _ = ana.send(Server.employers.update(office.sakura, Edit.of(tick, moved)))
    _ = office.cora.send(Server.employers.update(office.sakura, Edit.of(moved, sakura())))
    expect first_offer(ana).outlook.standing == :met
    office.set_jlpt_only(ana, true)
    expect first_offer(ana).outlook.standing == :last_chance
  })
}

test "nor by unticking it while the clock is put back to before their results day" {
  play(() => {
    (office, past) = open_with_ticked_offer()
    office.cora.send(Server.reviews.record(office.ana_id, past, :passed, ""))
    ana = promote_ana(office)
    move_clock(-48h)
    expect office.set_jlpt_only(ana, false) fails e and e.message == ask_another
  })
}

type Harmless = no_pass | unconfirmed | too_low | closed | met_by_the_jlpt | other_employer

test "a coordinator may untick the box whenever that meets no offer of theirs" {
  play(() => {
    ((office, past), why) = (open_with_ticked_offer(), each(Harmless.all))
    (cora, offer) = (office.cora, seen_offer(office.ana))
    cora.send(Server.reviews.record(office.ben_id, past, :passed, ""))
    _ = office.add_offer(office.ben_id, :n3, "2027-09-30")
    if why is not :no_pass | :unconfirmed {
      cora.send(Server.reviews.record(office.ana_id, past, :passed, ""))
    }

    if why is :too_low | :other_employer { cora.send(Server.offers.delete(offer)) }
    match why {
      :no_pass => {}
      :unconfirmed => office.ana.send(Server.reporting.report(past, :passed, ""))
      :too_low => _ = office.add_offer(office.ana_id, :n2, "2027-09-30")
      :closed => cora.send(Server.offers.set_closed(offer, true))
      :other_employer => _ = office.add_midori_offer(office.ana_id, :n3, "2027-09-30")
      :met_by_the_jlpt => {
        // This one's results came out after the NAT-TEST's.
        jlpt = office.add_sitting(sitting(:n3, "2026-09-02", "2026-12-06", "2027-03-01"))
        cora.send(Server.reviews.record(office.ana_id, jlpt, :passed, ""))
      }
    }

    office.set_jlpt_only(promote_ana(office), false)
    expect first_offer(office.ben).outlook.standing == :met
  })
}
