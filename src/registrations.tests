// The coordinators' list of registrations, and the count beside its link.
import test_tabs { css }
import server/scenarios { anonymous }
import ../share/exams { SittingDetails }
import ./account { signed_in }
import ./examples {
  day, december_name, jlpt_july, jlpt_july_cebu, july_cebu_name, july_n2_name, july_name, nat_test,
  nat_test_name, sitting,
}
import ./main { play }
import ./office { Office, open_office, submission }
import ./people { invited }
import ./registrations
import ./reporting
import ./reviews
import ./to_do

with scenarios, test_tabs

// Each sitting with its nurses and their steps, and then the count beside the link.
fn listed(office: Office) -> (List<Text>, Text) {
  tab = office.cora.open_tab("/registrations")
  shown = tab.texts(css(".registrations :is(h2, a, .step)"))
  expect tab.is_visible("No plan needs attention today.") == shown.is_empty()
  count = copy tab.texts(css("[href='/registrations'] .tally")).first() else "0"
  tab.close()
  (shown, count)
}

test "a last chance is listed first, and a nurse is counted with 14 days or fewer left" {
  play(() => {
    var office = open_office()
    _ = office.add_december_and_n2()
    _ = office.add_offer(office.ana_id, :n3, "2028-02-28")
    _ = office.add_offer(office.ben_id, :n3, "2027-09-30")
    in_july: List<Text> = [july_name, "ben", "Register Last chance", "ana", "Register"]
    for today in ["2027-03-01", "2027-03-10"] {
      office.go_to(today)
      expect listed(office) == (in_july + [december_name, "ana", "Register"], "2")
    }

    for (today, count) in [("2027-03-11", "0"), ("2027-08-17", "0"), ("2027-08-18", "2")] {
      office.go_to(today)
      expect listed(office)
        == ([december_name, "ana", "Register Last chance", "ben", "Register"], count)
    }
  })
}

test "a nurse is counted until they report a registration, and listed until it's confirmed" {
  play(() => {
    office = open_office()
    n2 = office.add_december_and_n2().july_n2
    _ = office.add_offer(office.ana_id, :n3, "2027-09-30")
    _ = office.add_midori_offer(office.ana_id, :n2, "2027-10-31")
    office.cora.send(Server.reviews.record(office.ana_id, office.july, :registered, ""))
    expect listed(office)
      == ([july_n2_name, "ana", "Switch from JLPT N3 in Manila Last chance"], "1")
    office.ana.send(Server.reporting.report(n2, :registered, ""))
    expect listed(office) == ([july_n2_name, "ana", "To be confirmed Last chance"], "0")
    office.cora.send(Server.reviews.confirm(submission(office.ana, n2)))
    expect listed(office) == ([], "0")
  })
}

test "a registration that's sent back puts the nurse under a sitting that's still open" {
  play(() => {
    var office = open_office()
    _ = office.add_december_and_n2()
    _ = office.add_sitting(jlpt_july_cebu())
    _ = office.add_offer(office.ben_id, :n3, "2027-09-30")
    office.ben.send(Server.reporting.report(office.july, :registered, ""))
    office.go_to("2027-03-11")
    expect listed(office) == ([july_name, "ben", "To be confirmed Last chance"], "0")
    office.cora.send(Server.reviews.send_back(submission(office.ben, office.july), "No receipt"))
    expect listed(office) == ([july_cebu_name, "ben", "Register Last chance"], "1")
  })
}

test "a booking that leaves an offer out stays on the list, and its row leads to the nurse" {
  play(() => {
    office = open_office()
    (n2, _) = (office.add_december_and_n2().july_n2, office.add_sitting(nat_test()))
    _ = office.add_offer(office.ana_id, :n3, "2027-07-31")
    _ = office.add_midori_offer(office.ana_id, :n2, "2027-09-30")
    expect listed(office) == ([nat_test_name, "ana", "Register Last chance"], "0")
    office.cora.send(Server.reviews.record(office.ana_id, n2, :registered, ""))
    expect listed(office) == ([july_n2_name, "ana", "Booked Last chance"], "0")

    tab = office.cora.open_tab("/")
    tab.click("Registrations")
    expect tab.is_visible("Last day to register: Mar 10, 2027, in 9 days")
    expect tab.texts(css(".stakes p"))
      == ["Serves Midori (N2 by Sep 30, 2027)", "Leaves out Sakura Hospital (N3 by Jul 31, 2027)"]
    tab.click("ana")
    expect tab.address() == "/nurses/{office.ana_id}"
  })
}

test "sittings go by last day, exam day, level, exam and place" {
  play(() => {
    office = open_office()
    in_order = [
      sitting(:n2, "2027-03-09", "2027-07-18", "2027-08-25"),
      sitting(:n2, "2027-03-10", "2027-07-03", "2027-08-25"),
      SittingDetails { ..jlpt_july(), exam: "NAT-TEST", level: :n4 },
      SittingDetails { ..jlpt_july(), exam: "j.test", place: "Naga" },
      SittingDetails { ..jlpt_july(), place: "cebu" },
      SittingDetails { ..jlpt_july(), place: "Davao" },
    ]

    // A waiting registration makes each one a pick.
    for i, details in reverse in_order {
      ((nurse, id), sitting_id) = (invited("nurse{i}"), office.add_sitting(details))
      _ = office.add_offer(id, :n4, "2027-09-30")
      nurse.send(Server.reporting.report(sitting_id, :registered, ""))
    }

    groups = office.cora.send(Server.registrations.list()).groups
    expect groups.map(it => it.sitting.details) == in_order
  })
}

test "names go alphabetically, whatever their case or accents, and a nurse is counted once" {
  play(() => {
    office = open_office()
    _ = office.add_sitting(sitting(:n3, "2027-03-12", "2027-07-11", "2027-08-25"))
    for i, name in ["Zed", "Élan", "dina"] {
      office.cora.send(Server.people.invite(name, "n{i}@example.com", :nurse))
    }

    for person in office.cora.send(Server.people.list()).filter(it => it.role == :nurse) {
      _ = office.add_offer(person.id, :n3, "2027-09-30")
    }

    names: List<Text> = ["ana", "ben", "dina", "Élan", "Zed"]
    groups = office.cora.send(Server.registrations.list()).groups
    expect groups.map(group => group.rows.map(it => it.nurse)) == [names, names]
    expect office.cora.send(Server.to_do.counts()).nurses == 5
  })
}

test "a sitting with many nurses has them in pages" {
  play(() => {
    office = open_office()
    for i in 1..=26 {
      office.cora.send(Server.people.invite("Nurse {i}", "n{i}@example.com", :nurse))
    }

    for person in office.cora.send(Server.people.list()).filter(it => it.is_invited) {
      _ = office.add_offer(person.id, :n3, "2027-09-30")
    }

    tab = office.cora.open_tab("/registrations")
    expect tab.texts(css(".registrations td a")) == List.filled_by(25, i => "Nurse {i + 1}")
    tab.click("Next page")
    expect tab.texts(css(".registrations td a")) == ["Nurse 26"]
  })
}

test "a nurse and a visitor are refused the list, its count and another nurse's plan" {
  play(() => {
    office = open_office()
    _ = office.add_offer(office.ben_id, :n3, "2027-09-30")
    for (outsider, statuses) in [(office.ana, [403, 403, 404]), (anonymous(), [401, 401, 401])] {
      replies = [
        outsider.post_call(Server.registrations.list()),
        outsider.post_call(Server.to_do.counts()),
        outsider.post_call(Server.records.of_nurse(office.ben_id)),
      ]
      expect replies.map(it => it.status()) == statuses
    }

    expect not office.ana.open_tab("/").is_visible("Registrations")
    expect signed_in("admin").send(Server.registrations.list()).groups.size == 1
  })
}
