// What happens between people: races, screens that are behind, lost replies and crashes.
import calls { Edit, Seen }
import tasks
import test_tabs { css, role, wait }
import server/scenarios { kill, move_clock, start }
import ../share/placements { Terms }
import ../share/reports { Review }
import ./account { signed_in }
import ./examples { as_saved, day, jlpt_past, july_name, sitting }
import ./main { play }
import ./office { first_offer, open_office, seen_offer, submission, terms }
import ./people { invited }
import ./reporting
import ./reviews
import ./more_time
import ./sittings
import ./inbox
import ./offers
import ./records

with scenarios

test "when a pass is confirmed, sent back and taken back at once, just one of those happens" {
  play(() => {
    (office, (dan, _)) = (open_office(), invited("dan", :coordinator))
    past = office.add_sitting(jlpt_past())
    _ = office.add_offer(office.ana_id, :n3, "2027-03-31")
    office.ana.send(Server.reporting.report(past, :passed, ""))
    seen = submission(office.ana, past)
    simulate(only: [], () => {
      replies = tasks.map_index(3, i => match i {
        0 => office.cora.post_call(Server.reviews.confirm(seen))
        1 => dan.post_call(Server.reviews.send_back(seen, "Unreadable"))
        else => office.ana.post_call(Server.reporting.take_back(past, Seen.of(seen.value.report)))
      })

      expect replies.count(reply => reply.status() == 200) == 1
      expect (first_offer(office.ana).outlook.standing == :met) == (replies[0].status() == 200)
    })
  })
}

test "of two coordinators who enter different answers at once, one is refused" {
  play(() => {
    (office, (dan, _)) = (open_office(), invited("dan", :coordinator))
    _ = office.add_offer(office.ana_id, :n3, "2027-07-31")
    later = day("2027-08-25")
    office.cora.send(Server.more_time.ask(seen_offer(office.ana), later))
    seen = seen_offer(office.ana)
    simulate(only: [], () => {
      replies = tasks.map_index(2, i => match i {
        0 => office.cora.post_call(Server.more_time.agree(seen, later))
        else => dan.post_call(Server.more_time.refuse(seen))
      })

      expect replies.count(reply => reply.status() == 200) == 1
      expect (first_offer(office.ana).offer.terms.deadline == later) == (replies[0].status() == 200)
    })
  })
}

test "a sitting isn't called off under a pass that's reported at the same moment" {
  play(() => {
    (admin, (ana, _)) = (signed_in("admin"), invited("ana"))
    id = admin.send(Server.sittings.add(jlpt_past()))
    past = as_saved(id, jlpt_past())
    put_off = sitting(:n3, "2026-09-02", "2026-12-06", "2027-03-02")
    way = each("cancel", "put off", "delete")
    simulate(only: [], () => {
      replies = tasks.map_index(2, i => match (i, way) {
        (0, _) => ana.post_call(Server.reporting.report(id, :passed, ""))
        (_, "cancel") => admin.post_call(Server.sittings.set_canceled(Seen.of(past), true))
        (_, "put off") =>
          admin.post_call(Server.sittings.update(id, Edit.of(past.details, put_off)))
        else => admin.post_call(Server.sittings.delete(Seen.of(past)))
      })

      expect replies.count(reply => reply.status() == 200) == 1
      expect replies.all(reply => reply.status() < 500)
      record = ana.send(Server.records.mine())
      was_reported = replies[0].status() == 200
      expect record.entries.any(it => it.result is not none) == was_reported
      expect record.entries.any(it => it.sitting == past) == was_reported
    })
  })
}

test "an editor that was opened before an extension doesn't undo it" with test_tabs {
  play(() => {
    (office, (dan, _)) = (open_office(), invited("dan", :coordinator))
    _ = office.add_offer(office.ana_id, :n3, "2027-07-31")
    tab = dan.open_tab("/nurses/{office.ana_id}")
    tab.click("Change the offer from Sakura Hospital")
    tab.click("Edit")
    tab.type("Position", "ICU nurse")

    later = day("2027-08-25")
    office.cora.send(Server.more_time.ask(seen_offer(office.ana), later))
    office.cora.send(Server.more_time.agree(seen_offer(office.ana), later))
    wait(3s)
    tab.click("Save")  // This press is stopped, to show Dan the new deadline.
    tab.click("Save")
    expect first_offer(office.ana).offer.terms
      == Terms { ..terms(:n3, "2027-08-25"), position: "ICU nurse" }
  })
}

test "Confirm is refused once if the nurse has changed a fail to a pass meanwhile" with test_tabs {
  play(() => {
    office = open_office()
    past = office.add_sitting(jlpt_past())
    office.ana.send(Server.reporting.report(past, :failed, ""))
    tab = office.cora.open_tab("/reports")
    tab.hide()
    failed = Seen.of(submission(office.ana, past).value.report)
    office.ana.send(Server.reporting.take_back(past, failed))
    office.ana.send(Server.reporting.report(past, :passed, ""))
    tab.show()
    tab.click("Confirm ana's JLPT N3 result")
    expect tab.has_text(css("body"), "has changed since")
    expect submission(office.ana, past).value.report.review == :waiting
  })
}

test "a nurse is told if a sitting is canceled as they report on it" with test_tabs {
  play(() => {
    office = open_office()
    tab = office.ana.open_tab("/exams")
    tab.click("Report {july_name}")
    tab.set_network(:late_request(1s))
    tab.click("Send to my coordinator")
    office.cora.send(Server.sittings.set_canceled(office.seen_july(), true))
    wait(3s)
    expect tab.has_text(css("body"), "That sitting has been canceled.")
    expect office.cora.send(Server.inbox.list()).waiting.is_empty()
  })
}

test "a report is sent once, whatever the network does" with test_tabs {
  play(() => {
    office = open_office()
    tab = office.ana.open_tab("/exams")
    tab.click("Report {july_name}")
    tab.set_network(each(:lost_request(1), :lost_reply(1), :repeat(5s)))
    tab.click("Send to my coordinator")
    wait(45s)
    expect office.cora.send(Server.inbox.list()).waiting.size == 1
    expect not tab.is_visible(role(:dialog)) and not tab.has_text(css("body"), "already")
  })
}

test "an offer is saved once, even if the server crashes or its disk fails" {
  play(() => {
    office = open_office()
    same_call = office.cora.with_header("idempotency-key", "first-offer")
    adding = Server.offers.add(office.ana_id, office.sakura, terms(:n3, "2027-09-30"))
    _ = simulate(() => same_call.post_call(adding))
    _ = same_call.send(adding)
    expect office.ana.send(Server.records.mine()).offers.size == 1
  })
}

test "offers, requests and reports are the same after a restart" {
  play(() => {
    office = open_office()
    _ = office.add_offer(office.ana_id, :n3, "2027-07-31")
    office.cora.send(Server.more_time.ask(seen_offer(office.ana), day("2027-08-25")))
    office.cora.send(Server.reviews.record(office.ana_id, office.july, :registered, "No. 4471"))
    before = office.ana.send(Server.records.mine())
    kill()
    start([])
    expect office.ana.send(Server.records.mine()) == before
  })
}

test "a missed exam can't be confirmed once the sitting has been put off" {
  play(() => {
    office = open_office()
    details = sitting(:n3, "2027-02-01", "2027-02-28", "2027-03-20")
    id = office.add_sitting(details)
    office.ana.send(Server.reporting.report(id, :missed, "Typhoon"))
    put_off = sitting(:n3, "2027-02-01", "2027-03-14", "2027-04-03")
    _ = office.cora.send(Server.sittings.update(id, Edit.of(details, put_off)))
    expect office.cora.send(Server.reviews.confirm(submission(office.ana, id))) fails e
      and e.message == "That report isn't waiting to be confirmed."
    office.cora.send(Server.reviews.send_back(submission(office.ana, id), "It's now on March 14."))
  })
}

// An earlier release could also leave such a report, by putting the exam off.
test "a missed exam can't be confirmed if the clock is put back to before the exam day" {
  play(() => {
    office = open_office()
    id = office.add_sitting(sitting(:n3, "2027-02-01", "2027-03-01", "2027-03-20"))
    office.ana.send(Server.reporting.report(id, :missed, ""))
    move_clock(-24h)
    expect office.cora.send(Server.reviews.confirm(submission(office.ana, id))) fails e
      and e.message == "That sitting has moved to a later date, so send this report back."
  })
}

test "no missed exam stands if it's reported or confirmed just as the sitting is put off" {
  play(() => {
    (office, (dan, _)) = (open_office(), invited("dan", :coordinator))
    details = sitting(:n3, "2027-02-01", "2027-02-28", "2027-03-20")
    id = office.add_sitting(details)
    office.ana.send(Server.reporting.report(id, :missed, ""))
    seen = submission(office.ana, id)
    put_off = sitting(:n3, "2027-02-01", "2027-03-14", "2027-04-03")
    simulate(only: [], () => {
      replies = tasks.map_index(3, i => match i {
        0 => office.cora.post_call(Server.sittings.update(id, Edit.of(details, put_off)))
        1 => dan.post_call(Server.reviews.confirm(seen))
        else => office.ben.post_call(Server.reporting.report(id, :missed, ""))
      })

      expect replies[0].status() == 200 and replies.all(reply => reply.status() < 500)
      expect submission(office.ana, id).value.report.review == :sent_back
      bens = office.ben.send(Server.records.mine()).entries.filter_map(it => it.result?.review)
      expect bens == if replies[2].status() == 200 { [Review.sent_back] } else { [] }
    })
  })
}
