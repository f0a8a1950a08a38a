// A form saves only what its user opened it with or entered, whatever happens while it's open.
import calls { Edit }
import random
import test_tabs { BrowserTab, css, wait }
import server/scenarios { move_clock }
import ../share/exams { SittingDetails }
import ../share/reports { News, Report, Topic }
import ./examples { day, december_name, jlpt_december, jlpt_july, jlpt_past, july_name, sitting }
import ./main { play }
import ./office { Office, first_offer, open_office, seen_offer, submission, terms }
import ./inbox
import ./more_time
import ./offers
import ./records
import ./reporting
import ./reviews
import ./sittings

with scenarios, test_tabs

// ## Reports

fn choice(label: Str) -> Text { css(".choices label", text: label) }

fn offered(tab: BrowserTab) -> List<Text> {
  wait(3s)
  tab.texts(css(".choices label"))
}

fn chosen(tab: BrowserTab) -> List<Text> { offered(tab).filter(label => tab.is_checked(label)) }

test "a coordinator's form keeps its note and records nothing once its choice has gone" {
  play(() => {
    var office = open_office()
    _ = office.add_offer(office.ben_id, :n3, "2027-09-30")
    office.go_to("2027-07-06")
    desk = office.cora.open_tab("/nurses/{office.ben_id}")
    desk.click("Report {july_name}")
    desk.click(choice("Registered"))
    desk.type(css("textarea"), "No. 5678")
    office.ben.send(Server.reporting.report(office.july, :registered, ""))
    expect chosen(desk).is_empty() and desk.value(css("textarea")) == "No. 5678"

    desk.click("Record")
    expect submission(office.ben, office.july).value.report.news == :registered
    desk.click("Confirm ben's registration")
    expect first_offer(office.ben).outlook.chances == 1
  })
}

test "a nurse's form keeps its note and sends nothing once a coordinator has recorded her news" {
  play(() => {
    var office = open_office()
    _ = office.add_offer(office.ana_id, :n3, "2027-09-30")

    // Before the exam day, she's then left with no choice at all.
    office.go_to(each("2027-07-06", "2027-03-01"))
    phone = office.ana.open_tab("/exams")
    phone.click("Report {july_name}")
    phone.click(choice("Registered"))
    phone.type(css("textarea"), "No. 4471")
    office.cora.send(Server.reviews.record(office.ana_id, office.july, :registered, ""))
    expect chosen(phone).is_empty() and phone.value(css("textarea")) == "No. 4471"

    phone.click("Send to my coordinator")
    expect office.cora.send(Server.inbox.list()).waiting.is_empty()
    expect first_offer(office.ana).outlook.chances == 1
  })
}

test "a booked nurse who sends only a note on the exam day keeps her chance" {
  play(() => {
    var office = open_office()
    _ = office.add_sitting(jlpt_december())
    _ = office.add_offer(office.ana_id, :n3, "2027-09-30")
    office.cora.send(Server.reviews.record(office.ana_id, office.july, :registered, ""))
    office.go_to("2027-07-04")
    phone = office.ana.open_tab("/exams")
    phone.click("Report {july_name}")
    phone.type(css("textarea"), "Sat it today")
    phone.click("Send to my coordinator")
    expect office.cora.send(Server.inbox.list()).waiting.is_empty()
    expect first_offer(office.ana).outlook.chances == 1

    phone.click(choice("Didn't sit it"))
    phone.click("Send to my coordinator")
    expect submission(office.ana, office.july).value.report.note == "Sat it today"
    expect first_offer(office.ana).outlook.chances == 0

    phone.click("Report {december_name}")
    expect chosen(phone) == ["Registered"]
  })
}

test "a report form saves the choice that it opened with or was given, and no other" (seed: u32) {
  set_time_limit(2m)
  play(() => {
    office = open_office()
    var rng = random.new(seed)
    for _ in 0..4 { use_a_report_form(office, edit rng) }
  })
}

// Each form is for a new sitting, whose exam day and results day are the next two.
fn use_a_report_form(office: Office, edit rng: random.Rng) {
  held_on = office.cora.send(Server.sittings.calendar()).today.plus_days(1) else panic("too far")
  results_on = held_on.plus_days(1) else panic("too far")
  id = office.add_sitting(SittingDetails { ..jlpt_july(), closes_on: held_on, held_on, results_on })
  is_coordinator = rng.below(2) == 0
  for _ in 0..rng.below(3) { interfere(office, id, is_coordinator, edit rng) }
  tab = if is_coordinator {
    office.cora.open_tab("/nurses/{office.ana_id}")
  } else {
    office.ana.open_tab("/exams")
  }

  tab.click("Show past sittings")
  button = "Report JLPT N3 in Manila on Mar {held_on.day}, 2027"
  if tab.is_visible(button) {
    tab.click(button)
    tab.type(css("textarea"), id)
    var meant = if offered(tab) == ["Registered"] { "Registered" } else { "" }
    expect chosen(tab).join("") == meant
    for _ in 0..=rng.below(3) {
      labels = offered(tab)
      if not labels.is_empty() and rng.below(2) == 0 {
        meant = labels[rng.below(labels.size)]
        tab.click(choice(meant))
      }

      interfere(office, id, is_coordinator, edit rng)
      if not offered(tab).has(meant) { meant = "" }
      expect chosen(tab).join("") == meant and tab.value(css("textarea")) == id
    }

    tab.click(css("form footer .primary"))
    saved = anas_reports(office, id).filter(it => it.note == id)
    expect saved.map(it => it.news.label).join("") == meant
  }

  tab.close()
  move_clock(24h)
}

// A day passes, a report is sent back, or the other person tries to enter some news.
fn interfere(office: Office, sitting_id: Str, is_by_nurse: Bool, edit rng: random.Rng) {
  news = if rng.below(2) == 0 { News.registered } else { News.all[rng.below(4)] }
  match rng.below(3) {
    0 => move_clock(24h)
    1 if not anas_reports(office, sitting_id).is_empty() =>
      office.cora.send(Server.reviews.send_back(submission(office.ana, sitting_id), "Why?"))
    _ if is_by_nurse => _ = office.ana.post_call(Server.reporting.report(sitting_id, news, ""))
    else => _ = office.cora.post_call(Server.reviews.record(office.ana_id, sitting_id, news, ""))
  }
}

fn anas_reports(office: Office, sitting_id: Str) -> List<Report> {
  entries = office.ana.send(Server.records.mine()).entries
  entry = entries.first_where(it => it.sitting.id == sitting_id) else panic("no such sitting")
  Topic.all.filter_map(topic => entry.report_on(topic))
}

// ## Requests for more time

const mark_as_asked = "Mark ana's offer from Sakura Hospital as asked"
const enter_the_answer = "Enter the answer on ana's offer from Sakura Hospital"
const asked_until = "You asked them to wait until"

fn save(tab: BrowserTab) { tab.click(css("dialog .primary")) }

fn dates_asked_for(office: Office) -> List<Text> {
  first_offer(office.ana).offer.requests.map(it => "{it.asked_for}")
}

test "a request keeps the letter's date when news comes, and an answer keeps the date that's typed" {
  play(() => {
    var office = open_office()
    _ = (office.add_sitting(jlpt_december()), office.add_offer(office.ana_id, :n3, "2027-07-31"))
    office.cora.send(Server.reviews.record(office.ana_id, office.july, :registered, ""))
    office.go_to("2027-07-06")
    tab = office.cora.open_tab("/more-time")
    tab.click(mark_as_asked)
    office.ana.send(Server.reporting.report(office.july, :missed, ""))
    wait(3s)
    expect tab.texts(css(".suggestion p")) == ["Ask for Jan 24, 2028"]
    expect tab.value(asked_until) == "2027-08-25"
    save(tab)
    expect dates_asked_for(office) == ["2027-08-25"]

    tab.click(enter_the_answer)
    tab.type("New deadline", "2027-08-15")
    tab.type("Their answer", "refused")
    tab.type("Their answer", "agreed")
    save(tab)
    expect "{first_offer(office.ana).offer.terms.deadline}" == "2027-08-15"
  })
}

test "a request keeps its date past midnight" {
  play(() => {
    var office = open_office()
    _ = (office.add_sitting(jlpt_december()), office.add_offer(office.ana_id, :n3, "2027-07-31"))
    move_clock(6h + 55m)  // It's then 23:55.
    office.go_to("2027-03-10")
    tab = office.cora.open_tab("/more-time")
    tab.click(mark_as_asked)
    wait(10m)
    expect tab.texts(css(".suggestion p")) == ["Ask for Jan 24, 2028"]
    save(tab)
    expect dates_asked_for(office) == ["2027-08-25"]
  })
}

// Between them, these change the suggested date, move the row to another part, and take it off the
// list. None changes the offer.
type Event = pass_reported | pass_recorded | july_canceled | sitting_added | july_closed

fn bring_about(office: Office, event: Event) {
  match event {
    :pass_reported =>
      office.ana.send(Server.reporting.report(office.add_sitting(jlpt_past()), :passed, ""))
    :pass_recorded => {
      past = office.add_sitting(jlpt_past())
      office.cora.send(Server.reviews.record(office.ana_id, past, :passed, ""))
    }
    :july_canceled => office.cora.send(Server.sittings.set_canceled(office.seen_july(), true))
    :sitting_added => _ = office.add_sitting(sitting(:n3, "2027-04-01", "2027-06-06", "2027-08-10"))
    :july_closed => move_clock(24h)
  }

  wait(3s)
}

// It's the last day to register for July's JLPT. Returns the tab, and the label of the date's
// field.
fn open_request_form(edit office: Office, deadline: Str, is_answer: Bool) -> (BrowserTab, Text) {
  _ = (office.add_sitting(jlpt_december()), office.add_offer(office.ana_id, :n3, deadline))
  office.go_to("2027-03-10")
  if is_answer {
    office.cora.send(Server.more_time.ask(seen_offer(office.ana), day("2028-01-31")))
  }

  tab = office.cora.open_tab("/more-time")
  tab.click(if is_answer { enter_the_answer } else { mark_as_asked })
  (tab, if is_answer { "New deadline" } else { asked_until })
}

test "a request's form saves the date that it opened with or was given, whatever news comes" {
  play(() => {
    var office = open_office()
    (deadline, is_answer, opened_with) = each(
      ("2027-07-31", false, "2027-08-25"),
      ("2027-09-30", false, "2028-01-24"),
      ("2027-09-30", true, "2028-01-31"),
    )
    (tab, field) = open_request_form(edit office, deadline, is_answer)
    meant = each(opened_with, "2027-10-15")
    if meant != opened_with { tab.type(field, meant) }
    if is_answer { tab.type("Their answer", "never_asked") }
    bring_about(office, each(Event.all))
    if is_answer { tab.type("Their answer", "agreed") }
    expect tab.value(field) == meant

    save(tab)
    request = first_offer(office.ana).offer.requests.last() else panic("nothing was saved")
    expect if is_answer {
      request.answer == :agreed(day(meant))
    } else {
      request.asked_for == day(meant)
    }

    expect tab.count(css("dialog")) == 0
  })
}

test "a request's form stops if the offer itself has changed, and stays the form that it was" {
  play(() => {
    var office = open_office()
    is_answer = each(false, true)
    (tab, field) = open_request_form(edit office, "2027-07-31", is_answer)
    opened_with = tab.value(field)
    if each(false, true) { bring_about(office, :pass_recorded) }

    seen = seen_offer(office.ana)
    change = each("edited", "closed", "dealt with")
    if change == "edited" {
      moving = Edit.of(seen.value.terms, terms(:n3, "2027-08-01"))
      _ = office.cora.send(Server.offers.update(seen.value.id, moving))
    } else if change == "closed" {
      office.cora.send(Server.offers.set_closed(seen, true))
    } else if is_answer {
      office.cora.send(Server.more_time.refuse(seen))
    } else {
      office.cora.send(Server.more_time.ask(seen, day("2027-12-31")))
    }

    changed = first_offer(office.ana).offer
    wait(3s)
    save(tab)
    expect tab.has_text(css("dialog"), "has changed since") and tab.value(field) == opened_with
    expect first_offer(office.ana).offer == changed
  })
}
