// The warning that more time may not be needed, on a row and beside its letter.
import test_tabs { css }
import server/scenarios
import ../share/exams { SittingDetails }
import ../share/reports { News }
import ./examples { jlpt_december, jlpt_past, july_name, nat_test, nat_test_name, sitting }
import ./main { play }
import ./office { Office, first_offer, open_office, submission }
import ./inbox
import ./reporting
import ./reviews

with scenarios, test_tabs

const not_needed = "More time may not be needed."

// What "More time" shows of Ana's offer. `on_row` and `in_dialog` are the warnings.
data WarningsShown { part: Text, on_row: List<Text>, in_dialog: List<Text>, letter: Text }

fn warnings_shown(office: Office) -> WarningsShown {
  tab = office.cora.open_tab("/more-time")
  (part, on_row) = (tab.texts(css("main h2")).join(""), tab.texts(css(".case .alert")))
  tab.click("Draft a letter to Sakura Hospital")
  (in_dialog, letter) = (tab.texts(css("dialog .alert")), tab.texts(css(".letter")).join(""))
  tab.close()
  WarningsShown { part, on_row, in_dialog, letter }
}

test "an owed result or a waiting pass brings a warning, and leaves the letter as it is" {
  play(() => {
    var office = open_office()
    _ = office.add_sitting(jlpt_december())
    _ = office.add_sitting(sitting(:n3, "2028-03-08", "2028-07-02", "2028-08-23"))
    _ = office.add_offer(office.ana_id, :n3, "2028-01-31")
    office.cora.send(Server.reviews.record(office.ana_id, office.july, :registered, ""))
    office.go_to("2027-08-26")
    first = warnings_shown(office)
    owed: Text = "{not_needed} Result not reported for {july_name}."
    expect first.part == "One chance left"
    expect first.on_row == [owed] and first.in_dialog == ["ana (N3): {owed}"]
    expect first.letter.contains("Requested deadline: August 23, 2028")

    if each(true, false) {
      office.ana.send(Server.reporting.report(office.july, :passed, ""))
      waiting: Text = "{not_needed} Pass to be confirmed for {july_name}."
      expect warnings_shown(office)
        == WarningsShown { ..first, on_row: [waiting], in_dialog: ["ana (N3): {waiting}"] }
    } else {
      office.ana.send(Server.reporting.report(office.july, :failed, ""))
      expect warnings_shown(office) == WarningsShown { ..first, on_row: [], in_dialog: [] }
    }
  })
}

test "under “Check first” the letter's dialog warns of a pass, if the employer accepts its exam" {
  play(() => {
    var office = open_office()
    nat = office.add_sitting(nat_test())
    _ = office.add_offer(office.ana_id, :n3, "2027-09-30")
    office.go_to("2027-08-26")
    office.ana.send(Server.reporting.report(nat, :passed, ""))
    first = warnings_shown(office)
    expect first.part == "Check first" and first.on_row.is_empty()
    expect first.in_dialog == ["ana (N3): {not_needed} Pass to be confirmed for {nat_test_name}."]

    office.set_jlpt_only(office.cora, true)
    expect warnings_shown(office) == WarningsShown { ..first, part: "Ask now", in_dialog: [] }
  })
}

test "a late registration for a day that's already a chance brings no warning" {
  play(() => {
    var office = open_office()
    _ = (office.add_sitting(nat_test()), office.add_offer(office.ana_id, :n3, "2027-09-30"))
    office.go_to("2027-03-15")
    office.ana.send(Server.reporting.report(office.july, :registered, ""))
    WarningsShown { part, on_row, in_dialog, .. } = warnings_shown(office)
    expect part == "One chance left" and on_row.is_empty() and in_dialog.is_empty()
  })
}

test "the news with the earliest results day is named, and both warnings can show" {
  play(() => {
    office = open_office()
    _ = office.add_offer(office.ana_id, :n3, "2027-09-30")
    for (held_on, results_on) in [
      ("2027-04-04", "2027-06-20"),
      ("2027-05-09", "2027-06-01"),
      ("2027-09-05", "2027-10-10"),
    ] {
      id = office.add_sitting(sitting(:n3, "2027-02-01", held_on, results_on))
      office.ana.send(Server.reporting.report(id, :registered, ""))
    }

    late = "Registration to be confirmed for JLPT N3 in Manila on"
    warnings: List<Text> = [
      "{not_needed} {late} May 9, 2027.",
      "{late} Sep 5, 2027. Its results day, Oct 10, 2027, may be enough.",
    ]

    WarningsShown { on_row, in_dialog, .. } = warnings_shown(office)
    expect on_row == warnings and in_dialog == warnings.map(it => "ana (N3): {it}")
  })
}

// This doesn't look at the rule, but at what the news does to the offer when it comes.
test "a letter has the warning exactly if good news would meet its offer or add a chance" {
  play(() => {
    var office = open_office()
    has_a_chance = each(false, true)
    _ = office.add_offer(office.ana_id, :n3, if has_a_chance { "2027-09-30" } else { "2027-07-31" })
    (details, news) = each(
      (jlpt_past(), News.passed),
      (jlpt_past(), News.failed),
      (jlpt_past(), News.missed),
      (SittingDetails { ..jlpt_past(), level: :n4 }, News.passed),
      (sitting(:n3, "2027-02-01", "2027-02-14", "2027-03-02"), News.registered),  // It's then owed.
      (sitting(:n3, "2027-02-01", "2027-04-11", "2027-05-05"), News.registered),
      (sitting(:n2, "2027-02-01", "2027-07-04", "2027-07-25"), News.registered),
      (sitting(:n2, "2027-02-01", "2027-09-05", "2027-10-10"), News.registered),
      (nat_test(), News.registered),
    )
    id = office.add_sitting(details)
    office.ana.send(Server.reporting.report(id, news, ""))
    office.go_to("2027-03-03")
    (before, first) = (first_offer(office.ana).outlook, warnings_shown(office))

    office.cora.send(Server.reviews.confirm(submission(office.ana, id)))
    for it in office.cora.send(Server.inbox.list()).missing {
      office.cora.send(Server.reviews.record(office.ana_id, it.sitting.id, :passed, ""))
    }

    after = first_offer(office.ana).outlook
    has_helped = after.standing == :met or after.chances > before.chances
    expect first.in_dialog.any(it => it.contains(not_needed)) == has_helped
    expect first.on_row.any(it => it.contains(not_needed))
      == (has_helped and first.part == "One chance left")
    expect not first.letter.contains(not_needed)
  })
}
