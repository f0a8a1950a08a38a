// Who gets a reminder, and that it arrives.
import tasks
import test_tabs { BrowserTab, css }
import server/scenarios {
  Checkpoint, anonymous, becomes_true, checkpoint, kill, power_loss, set_peer, start, stored_rows,
  wait,
}
import ./account { signed_in }
import ./examples { july_n2_name, july_name }
import ./main { play }
import ./office { Office, open_office }
import ./people { invited }
import ./registrations
import ./reminders
import ./reporting
import ./reviews

with scenarios

// Ana and Ben each need N3 by September 30. This also returns the id of July's N2.
fn open_with_offers() -> (Office, Text) {
  office = open_office()
  n2 = office.add_december_and_n2().july_n2
  for id in [office.ana_id, office.ben_id] { _ = office.add_offer(id, :n3, "2027-09-30") }
  (office, n2)
}

// Each needs N3 by September 30. Ben has reported registering for July's N3, Cel is disabled, and
// Dina hasn't used her invitation.
fn open_with_four_nurses() -> Office {
  ((office, _), (_, cel_id)) = (open_with_offers(), invited("cel"))
  office.cora.send(Server.people.invite("dina", "dina@example.com", :nurse))
  for person in office.cora.send(Server.people.list()) {
    if person.name is "cel" | "dina" { _ = office.add_offer(person.id, :n3, "2027-09-30") }
  }

  office.cora.send(Server.people.set_disabled(cel_id, true))
  office.ben.send(Server.reporting.report(office.july, :registered, ""))
  wait(30s)  // for Dina's invitation to go
  office
}

// How many were reminded, and how many skipped.
fn remind(office: Office, sitting_id: Str) -> (Int, Int) {
  tally = office.cora.send(Server.reminders.send(sitting_id))
  (tally.reminded, tally.skipped)
}

// How many mails have gone to Ana, to Ben, and to anyone.
fn mails(since: Checkpoint) -> (Int, Int, Int) {
  wait(30s)
  (
    since.outgoing_calls("MAIL ana@example.com").size,
    since.outgoing_calls("MAIL ben@example.com").size,
    since.outgoing_calls("MAIL").size,
  )
}

test "a reminder goes to those who must register and can be mailed, at most once a week" {
  play(() => {
    var office = open_with_four_nurses()
    since = checkpoint()
    expect remind(office, office.july) == (1, 2) and mails(since) == (1, 0, 1)
    sent = copy since.outgoing_calls("MAIL")[0]
    expect sent.body.lines().filter(it => not it.is_blank()) == [
      "This is a reminder to register for JLPT N3 in Manila on July 4, 2027.",
      "The last day to register is March 10, 2027.",
      "Check your plan first. Once you've registered with the exam's organizer, report it there:",
      "https://app.example/",
    ]
    expect not sent.contains("Sakura")

    office.go_to("2027-03-07")
    expect remind(office, office.july) == (0, 3) and mails(since) == (1, 0, 1)
    office.go_to("2027-03-08")
    expect mails(since) == (1, 0, 1)
    expect remind(office, office.july) == (1, 2) and mails(since) == (2, 0, 2)
  })
}

test "a nurse who must switch is reminded, but not of a sitting that their plan doesn't pick" {
  play(() => {
    (office, n2) = open_with_offers()
    _ = office.add_midori_offer(office.ana_id, :n2, "2027-10-31")
    office.cora.send(Server.reviews.record(office.ana_id, office.july, :registered, ""))
    since = checkpoint()
    expect remind(office, n2) == (1, 0) and mails(since) == (1, 0, 1)
    expect remind(office, office.july) == (1, 0) and mails(since) == (1, 1, 2)
  })
}

test "nobody is reminded of a sitting that has closed or been canceled" {
  play(() => {
    var (office, _) = open_with_offers()
    if each(false, true) {
      office.go_to("2027-03-11")
    } else {
      office.cora.send(Server.sittings.set_canceled(office.seen_july(), true))
    }

    since = checkpoint()
    expect remind(office, office.july) == (0, 0) and mails(since) == (0, 0, 0)
  })
}

test "when two people remind at once, a nurse gets one mail" {
  play(() => {
    ((office, _), admin) = (open_with_offers(), signed_in("admin"))
    office.ben.send(Server.reporting.report(office.july, :registered, ""))
    (staff, since) = ([copy office.cora, admin], checkpoint())
    simulate(only: [], () => {
      tallies = tasks.map_index(2, i => staff[i].send(Server.reminders.send(office.july)))
      expect tallies.map(it => (it.reminded, it.skipped)).sorted() == [(0, 1), (1, 0)]
    })

    expect mails(since) == (1, 0, 1)
  })
}

test "a reminder that's noted goes once the relay is back, even after days and a restart" {
  play(() => {
    (office, _) = open_with_offers()
    office.ben.send(Server.reporting.report(office.july, :registered, ""))
    set_peer("smtp", :down)
    since = checkpoint()
    expect remind(office, office.july) == (1, 0)
    wait(each(1m, 120h))
    if each(false, true) { kill() } else { power_loss() }
    start([])
    expect mails(since) == (0, 0, 0)
    set_peer("smtp", :ok)
    wait(15m)
    expect mails(since) == (1, 0, 1)
  })
}

test "a reminder is mailed exactly if it's noted, even if the server crashes or its disk fails" {
  play(() => {
    (office, _) = open_with_offers()
    since = checkpoint()
    _ = simulate(() => office.cora.post_call(Server.reminders.send(office.july)))
    wait(15m)
    (to_ana, to_ben, _) = mails(since)
    groups = office.cora.send(Server.registrations.list()).groups
    noted = groups[0].rows.map(row => row.reminded_on is not none)

    // A crash just after the relay has taken a mail makes it go again.
    expect noted == [to_ana > 0, to_ben > 0] and noted[0] == noted[1]
  })
}

test "two reminders that waited through one outage don't arrive together" {
  play(() => {
    var (office, _) = open_with_offers()
    set_peer("smtp", :down)
    since = checkpoint()
    expect remind(office, office.july) == (2, 0)
    office.go_to("2027-03-08")
    expect remind(office, office.july) == (2, 0)
    set_peer("smtp", :ok)
    wait(15m)
    expect mails(since) == (1, 1, 2)
  })
}

test "if mail isn't set up, reminding is refused and nothing is noted" {
  play(() => {
    (office, _) = open_with_offers()
    kill()
    start([each("SMTP=", "MAIL_FROM=", "SITE_URL=")])
    expect remind(office, office.july) fails e and e.message == "This site can't send email yet."
    expect stored_rows("reminders").is_empty()
  })
}

test "a sitting can be deleted after its reminders, which only staff can send" {
  play(() => {
    (office, n2) = open_with_offers()
    since = checkpoint()
    expect office.ana.post_call(Server.reminders.send(office.july)).status() == 403
    expect anonymous().post_call(Server.reminders.send(office.july)).status() == 401
    expect remind(office, office.july) == (2, 0) and stored_rows("reminders").size == 2
    office.cora.send(Server.sittings.delete(office.seen_july()))
    expect stored_rows("reminders").is_empty()
    expect remind(office, office.july) fails e and e.message == "That sitting has been deleted."
    expect remind(office, n2) == (2, 0) and mails(since) == (2, 2, 4)
  })
}

// ## On the page

const remind_of_july = "Remind them of {july_name}"

// Each row's nurse, and what it says of reminders.
fn rows(tab: BrowserTab) -> List<Text> {
  wait(3s)
  tab.texts(css(".registrations :is(a, .reminded > *)"))
}

test "the list says who was reminded and when, and who can't be mailed" with test_tabs {
  play(() => {
    var office = open_with_four_nurses()
    tab = office.cora.open_tab("/registrations")
    others: List<Text> = ["ben", "cel", "Can't be mailed", "dina", "Can't be mailed"]
    expect rows(tab) == ["ana"] + others
    expect tab.texts(css("[href='/registrations'] .tally")) == ["3"]
    tab.click(remind_of_july)
    expect tab.is_visible("1 reminded and 2 skipped.")
    expect rows(tab) == ["ana", "Mar 1, 2027"] + others
    expect tab.texts(css("[href='/registrations'] .tally")) == ["3"]
    tab.close()

    for (today, said, latest) in [
      ("2027-03-07", "0 reminded and 3 skipped.", "Mar 1, 2027"),
      ("2027-03-08", "1 reminded and 2 skipped.", "Mar 8, 2027"),
    ] {
      office.go_to(today)
      later = office.cora.open_tab("/registrations", browser: today)
      later.click(remind_of_july)
      expect later.is_visible(said) and rows(later) == ["ana", latest] + others
      later.close()
    }
  })
}

test "a list that's behind reminds nobody who has registered, or has been reminded" with test_tabs {
  play(() => {
    (office, _) = open_with_offers()
    tabs = [office.cora.open_tab("/registrations"), signed_in("admin").open_tab("/registrations")]
    for tab in tabs { tab.hide() }
    office.ben.send(Server.reporting.report(office.july, :registered, ""))
    since = checkpoint()
    for i, said in ["1 reminded and 0 skipped.", "0 reminded and 1 skipped."] {
      tabs[i].show()
      tabs[i].click(remind_of_july)
      expect tabs[i].is_visible(said)
    }

    expect mails(since) == (1, 0, 1)
  })
}

test "a reminder is sent and counted once, whatever the network does" with test_tabs {
  play(() => {
    (office, _) = open_with_offers()
    (tab, since) = (office.cora.open_tab("/registrations"), checkpoint())
    tab.set_network(each(:lost_request(1), :lost_reply(1), :repeat(5s)))
    tab.click(remind_of_july)
    expect becomes_true(20s, () => tab.is_visible("2 reminded and 0 skipped."))
    expect mails(since) == (1, 1, 2)
  })
}

test "a deleted sitting's reminders don't show on the sitting that takes its place" with test_tabs {
  play(() => {
    (office, _) = open_with_offers()
    tab = office.cora.open_tab("/registrations")
    tab.click(remind_of_july)
    expect rows(tab) == ["ana", "Mar 1, 2027", "ben", "Mar 1, 2027"]
    office.cora.send(Server.sittings.delete(office.seen_july()))
    expect rows(tab) == ["ana", "ben"]
    expect tab.texts(css(".registrations h2")) == [july_n2_name]
    expect tab.texts(css(".step")) == ["Register Last chance", "Register Last chance"]
  })
}
