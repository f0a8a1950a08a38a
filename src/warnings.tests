// The two warnings of awaited news, on a row and beside its letter.
import calls { Edit }
import test_tabs { BrowserTab, css, wait }
import server/scenarios
import ../share/exams { SittingDetails }
import ../share/reports { News }
import ./examples {
  day, jlpt_december, jlpt_past, july_name, nat_test, nat_test_name, past_name, sitting,
}
import ./main { play }
import ./more_time
import ./office { Office, first_offer, open_office, seen_offer, submission, texts_at, to_ask_parts }
import ./inbox
import ./reporting
import ./reviews
import ./sittings

with scenarios, test_tabs

// ## "More time may not be needed"

const not_needed = "More time may not be needed."

// What "More time" shows of Ana's offer. `on_row` and `in_dialog` are the warnings.
data WarningsShown { part: Text, on_row: List<Text>, in_dialog: List<Text>, letter: Text }

fn warnings_shown(office: Office) -> WarningsShown {
  tab = office.cora.open_tab("/more-time")
  (part, on_row) = (tab.texts(css("main h2")).join(""), tab.texts(css(".case .alert")))
  tab.click("Draft a letter to Sakura Hospital")
  (in_dialog, letter) = (tab.texts(css("dialog .alert")), tab.texts(css(".letter")).join(""))
  tab.close()
  WarningsShown { part, on_row, in_dialog, letter }
}

test "an owed result or a waiting pass brings a warning, and leaves the letter as it is" {
  play(() => {
    var office = open_office()
    _ = office.add_sitting(jlpt_december())
    _ = office.add_sitting(sitting(:n3, "2028-03-08", "2028-07-02", "2028-08-23"))
    _ = office.add_offer(office.ana_id, :n3, "2028-01-31")
    office.cora.send(Server.reviews.record(office.ana_id, office.july, :registered, ""))
    office.go_to("2027-08-26")
    first = warnings_shown(office)
    owed: Text = "{not_needed} Result not reported for {july_name}."
    expect first.part == "One chance left"
    expect first.on_row == [owed] and first.in_dialog == ["ana (N3): {owed}"]
    expect first.letter.contains("Requested deadline: August 23, 2028")

    if each(true, false) {
      office.ana.send(Server.reporting.report(office.july, :passed, ""))
      waiting: Text = "{not_needed} Pass to be confirmed for {july_name}."
      expect warnings_shown(office)
        == WarningsShown { ..first, on_row: [waiting], in_dialog: ["ana (N3): {waiting}"] }
    } else {
      office.ana.send(Server.reporting.report(office.july, :failed, ""))
      expect warnings_shown(office) == WarningsShown { ..first, on_row: [], in_dialog: [] }
    }
  })
}

test "under “Check first” the letter's dialog warns of a pass, if the employer accepts its exam" {
  play(() => {
    var office = open_office()
    nat = office.add_sitting(nat_test())
    _ = office.add_offer(office.ana_id, :n3, "2027-09-30")
    office.go_to("2027-08-26")
    office.ana.send(Server.reporting.report(nat, :passed, ""))
    first = warnings_shown(office)
    expect first.part == "Check first" and first.on_row.is_empty()
    expect first.in_dialog == ["ana (N3): {not_needed} Pass to be confirmed for {nat_test_name}."]

    office.set_jlpt_only(office.cora, true)
    expect warnings_shown(office) == WarningsShown { ..first, part: "Ask now", in_dialog: [] }
  })
}

test "a late registration for a day that's already a chance brings no warning" {
  play(() => {
    var office = open_office()
    _ = (office.add_sitting(nat_test()), office.add_offer(office.ana_id, :n3, "2027-09-30"))
    office.go_to("2027-03-15")
    office.ana.send(Server.reporting.report(office.july, :registered, ""))
    WarningsShown { part, on_row, in_dialog, .. } = warnings_shown(office)
    expect part == "One chance left" and on_row.is_empty() and in_dialog.is_empty()
  })
}

test "the news with the earliest results day is named, and both warnings can show" {
  play(() => {
    office = open_office()
    _ = office.add_offer(office.ana_id, :n3, "2027-09-30")
    for (held_on, results_on) in [
      ("2027-04-04", "2027-06-20"),
      ("2027-05-09", "2027-06-01"),
      ("2027-09-05", "2027-10-10"),
    ] {
      id = office.add_sitting(sitting(:n3, "2027-02-01", held_on, results_on))
      office.ana.send(Server.reporting.report(id, :registered, ""))
    }

    late = "Registration to be confirmed for JLPT N3 in Manila on"
    warnings: List<Text> = [
      "{not_needed} {late} May 9, 2027.",
      "{late} Sep 5, 2027. Its results day, Oct 10, 2027, may be enough.",
    ]

    WarningsShown { on_row, in_dialog, .. } = warnings_shown(office)
    expect on_row == warnings and in_dialog == warnings.map(it => "ana (N3): {it}")
  })
}

test "a row under “Check first” names the earliest exam day, and its warning the earliest results" {
  play(() => {
    office = open_office()
    _ = office.add_offer(office.ana_id, :n3, "2027-07-31")
    for (held_on, results_on) in [("2027-05-09", "2027-06-01"), ("2027-04-04", "2027-06-20")] {
      id = office.add_sitting(sitting(:n3, "2027-02-01", held_on, results_on))
      office.ana.send(Server.reporting.report(id, :registered, ""))
    }

    late = "Registration to be confirmed"
    expect texts_at(office.cora, "/more-time", ".suggestion > *")
      == [late, "JLPT N3 in Manila on Apr 4, 2027"]
    WarningsShown { part, on_row, in_dialog, letter } = warnings_shown(office)
    expect part == "Check first" and on_row.is_empty()
    expect in_dialog == ["ana (N3): {not_needed} {late} for JLPT N3 in Manila on May 9, 2027."]
    expect letter.contains("Requested deadline: August 25, 2027")
  })
}

// This doesn't look at the rule, but at what the news does to the offer when it comes.
test "a letter has the warning exactly if good news would meet its offer or add a chance" {
  play(() => {
    var office = open_office()
    has_a_chance = each(false, true)
    _ = office.add_offer(office.ana_id, :n3, if has_a_chance { "2027-09-30" } else { "2027-07-31" })
    (details, news) = each(
      (jlpt_past(), News.passed),
      (jlpt_past(), News.failed),
      (jlpt_past(), News.missed),
      (SittingDetails { ..jlpt_past(), level: :n4 }, News.passed),
      (sitting(:n3, "2027-02-01", "2027-02-14", "2027-03-02"), News.registered),  // It's then owed.
      (sitting(:n3, "2027-02-01", "2027-04-11", "2027-05-05"), News.registered),
      (sitting(:n2, "2027-02-01", "2027-07-04", "2027-07-25"), News.registered),
      (sitting(:n2, "2027-02-01", "2027-09-05", "2027-10-10"), News.registered),
      (nat_test(), News.registered),
    )
    id = office.add_sitting(details)
    office.ana.send(Server.reporting.report(id, news, ""))
    office.go_to("2027-03-03")
    (before, first) = (first_offer(office.ana).outlook, warnings_shown(office))

    office.cora.send(Server.reviews.confirm(submission(office.ana, id)))
    for it in office.cora.send(Server.inbox.list()).missing {
      office.cora.send(Server.reviews.record(office.ana_id, it.sitting.id, :passed, ""))
    }

    after = first_offer(office.ana).outlook
    has_helped = after.standing == :met or after.chances > before.chances
    expect first.in_dialog.any(it => it.contains(not_needed)) == has_helped
    expect first.on_row.any(it => it.contains(not_needed))
      == (has_helped and first.part == "One chance left")
    expect not first.letter.contains(not_needed)
  })
}

// ## An earlier date "may be enough"

const january_is_enough = "Its results day, Jan 25, 2027, may be enough."

fn to_ask_in(tab: BrowserTab) -> List<Text> {
  wait(3s)
  tab.texts(css(to_ask_parts))
}

test "a waiting pass brings a warning on the row and beside the letter, but not in the letter" {
  play(() => {
    office = open_office()
    past = office.add_sitting(jlpt_past())
    _ = office.add_offer(office.ana_id, :n3, "2027-01-20")
    tab = office.cora.open_tab("/more-time")
    tab.click("Draft a letter to Sakura Hospital")
    letter = tab.texts(css(".letter"))
    expect letter[0].contains("Requested deadline: August 25, 2027")
    tab.click("Close")

    office.ana.send(Server.reporting.report(past, :passed, ""))
    warning: Text = "Pass to be confirmed for {past_name}. {january_is_enough}"
    expect to_ask_in(tab) == ["Ask now", "Ask for Aug 25, 2027", warning]
    tab.click("Draft a letter to Sakura Hospital")
    expect tab.texts(css(".letter")) == letter
    tab.click("Copy")
    expect tab.copied() is some(sent) and not sent.contains("Pass") and not sent.contains("Jan 25")
    tab.click("Japanese")
    expect tab.texts(css("dialog .sooner")) == ["ana (N3): {warning}"]

    seen = submission(office.ana, past)
    (is_confirmed, date) = each((true, "Jan 25, 2027"), (false, "Aug 25, 2027"))
    if is_confirmed {
      office.cora.send(Server.reviews.confirm(seen))
    } else {
      office.cora.send(Server.reviews.send_back(seen, "Wrong sitting"))
    }

    wait(3s)
    expect tab.is_visible(css(".letter")) and tab.count(css("dialog .sooner")) == 0
    tab.click("Close")
    expect to_ask_in(tab) == ["Ask now", "Ask for {date}"]
  })
}

test "an owed result may supply a date, if its sitting is high enough" {
  play(() => {
    office = open_office()
    office.cora.send(Server.sittings.delete(office.seen_july()))
    _ = office.add_offer(office.ana_id, :n3, "2027-01-20")
    _ = office.add_offer(office.ben_id, :n2, "2027-01-20")

    // A registration can only be recorded before the results are out.
    unmarked = sitting(:n3, "2026-09-02", "2026-12-06", "2027-03-02")
    past = office.add_sitting(unmarked)
    for id in [office.ana_id, office.ben_id] {
      office.cora.send(Server.reviews.record(id, past, :registered, ""))
    }

    _ = office.cora.send(Server.sittings.update(past, Edit.of(unmarked, jlpt_past())))
    tab = office.cora.open_tab("/more-time")
    warning: Text = "Result not reported for {past_name}. {january_is_enough}"
    expect to_ask_in(tab) == ["Ask now", "No date to suggest", warning, "No date to suggest"]
    expect tab.texts(css(".case:has(.sooner) .who a")) == ["ana"]
    tab.click("Draft a letter to Sakura Hospital")
    expect tab.texts(css("dialog .sooner")) == ["ana (N3): {warning}"]
  })
}

test "the warning is in each part that offers a letter, and in no other" {
  play(() => {
    office = open_office()
    _ = office.add_offer(office.ana_id, :n3, "2027-04-30")
    late = office.add_sitting(sitting(:n2, "2027-02-01", "2027-04-11", "2027-05-05"))
    office.ana.send(Server.reporting.report(late, :registered, ""))
    part = each("Check first", "One chance left", "Waiting for an answer", "Said no")
    if part == "Check first" {
      office.ana.send(Server.reporting.report(office.add_sitting(jlpt_past()), :passed, ""))
    } else if part == "One chance left" {
      _ = office.add_sitting(sitting(:n3, "2027-03-10", "2027-04-04", "2027-04-20"))
    } else {
      office.cora.send(Server.more_time.ask(seen_offer(office.ana), day("2027-08-25")))
      if part == "Said no" {
        office.cora.send(Server.more_time.refuse(seen_offer(office.ana)))
      }
    }

    tab = office.cora.open_tab("/more-time")
    expect tab.texts(css("main h2")) == [part]
    if part is "Waiting for an answer" | "Said no" {
      expect not tab.is_visible("Draft a letter to Sakura Hospital")
      expect tab.count(css(".sooner")) == 0
      return
    }

    warning = "Registration to be confirmed for JLPT N2 in Manila on Apr 11, 2027. Its results day, May 5, 2027, may be enough."
    expect tab.texts(css(".case .sooner")) == [warning]
    tab.click("Draft a letter to Sakura Hospital")
    expect tab.texts(css("dialog .sooner")) == ["ana (N3): {warning}"]
  })
}
