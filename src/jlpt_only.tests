// What follows from an employer's accepting only the JLPT, against answers that were worked out by
// hand.
import calls { Edit, Seen }
import tasks
import test_tabs { css, wait }
import server/scenarios { TestClient, checkpoint, kill, start }
import ../share/exams { SittingDetails }
import ../share/placements { EmployerDetails }
import ./examples {
  day, jlpt_december, jlpt_july, july_name, nat_test, nat_test_name, sakura, sitting,
}
import ./main { play }
import ./office { Office, advice_to, first_offer, open_office, plan_of, seen_offer, texts_at }
import ./people { invited }
import ./employers
import ./inbox
import ./more_time
import ./records
import ./reminders
import ./reporting
import ./reviews
import ./sittings
import ./to_do

with scenarios, test_tabs

const april_nat = "NAT-TEST N3 in Manila on Apr 11, 2027"
const sakura_by_september = "Sakura Hospital (N3 by Sep 30, 2027)"

// There are NAT-TESTs in April and June, and JLPTs in July and December. This also returns the id
// of April's.
fn open_with_both_exams() -> (Office, Text) {
  office = open_office()
  _ = office.add_sitting(jlpt_december())
  ids = [
    sitting(:n3, "2027-03-12", "2027-04-11", "2027-05-02"),
    sitting(:n3, "2027-05-14", "2027-06-13", "2027-07-04"),
  ].map(it => office.add_sitting(SittingDetails { ..it, exam: "NAT-TEST" }))
  (office, ids[0])
}

// Each card's count, employer and badges, with the most urgent offer first.
fn cards(nurse: TestClient) -> List<Text> {
  texts_at(nurse, "/", ".offer > header :is(.count, h2, .badge)")
}

test "ticking the box takes away that employer's chances in other exams, and no other's" {
  play(() => {
    (office, april) = open_with_both_exams()
    _ = office.add_offer(office.ana_id, :n3, "2027-07-31")
    _ = office.add_midori_offer(office.ben_id, :n3, "2027-07-31")
    (anas, bens) = (cards(office.ana), cards(office.ben))
    expect anas == ["2 chances left", "Sakura Hospital", "On track"]
    expect bens == ["2 chances left", "Midori", "On track"]

    office.set_jlpt_only(office.cora, true)
    expect cards(office.ana)
      == ["0 chances left", "Sakura Hospital", "No chances left", "JLPT only"]
    expect cards(office.ben) == bens
    expect office.to_ask() == ["Ask now", "Ask for Aug 25, 2027"]
    expect office.cora.send(Server.to_do.counts()).employers == 1
    desk = office.cora.open_tab("/more-time")
    desk.click("Draft a letter to Sakura Hospital")
    expect desk.has_text(css(".letter"), "August 25, 2027 (the results day of JLPT N3)")

    phone = office.ana.open_tab("/")
    phone.click("Why 3 other sittings don't count")
    expect phone.texts(css(".left-out li > *"))[..4] == [
      april_nat,
      "Not accepted by this employer",
      "NAT-TEST N3 in Manila on Jun 13, 2027",
      "Not accepted by this employer",
    ]
    expect plan_of(office.ana)
      == [july_name, "Register", "Serves Sakura Hospital (N3 by Jul 31, 2027) If extended"]

    since = checkpoint()
    tally = office.cora.send(Server.reminders.send(april))
    wait(30s)
    expect (tally.reminded, tally.skipped) == (1, 0)
    expect since.outgoing_calls("MAIL").size == 1
    expect since.outgoing_calls("MAIL ben@example.com").size == 1

    office.set_jlpt_only(office.cora, false)
    expect cards(office.ana) == anas and office.to_ask().is_empty()
  })
}

test "a pass in another exam meets an offer only while its employer's box is unticked" {
  play(() => {
    var (office, april) = open_with_both_exams()
    office.go_to("2027-05-10")
    _ = office.add_offer(office.ana_id, :n3, "2027-09-30")
    _ = office.add_midori_offer(office.ana_id, :n3, "2027-09-30")
    office.cora.send(Server.reviews.record(office.ana_id, april, :passed, ""))
    office.cora.send(Server.reviews.record(office.ana_id, office.july, :registered, ""))
    before = office.ana.send(Server.records.mine())
    expect before.offers.map(it => it.outlook.standing) == [:met, :met]

    office.set_jlpt_only(office.cora, true)
    expect cards(office.ana) == [
      "1 chance left", "Sakura Hospital", "Last chance", "JLPT only",
      "Passed", "Midori", "Level reached",
    ]
    expect plan_of(office.ana) == [july_name, "Booked Last chance", "Serves {sakura_by_september}"]

    office.set_jlpt_only(office.cora, false)
    expect office.ana.send(Server.records.mine()) == before
  })
}

test "a waiting pass in another exam stays in the inbox, but holds up no letter" {
  play(() => {
    var (office, april) = open_with_both_exams()
    office.go_to("2027-05-10")
    office.ana.send(Server.reporting.report(april, :passed, ""))
    is_in_time = each(true, false)
    _ = office.add_offer(office.ana_id, :n3, if is_in_time { "2027-05-31" } else { "2027-04-30" })
    if is_in_time {
      expect office.to_ask() == ["Check first", "Pass to be confirmed"]
      expect office.cora.send(Server.inbox.list()).waiting[0].employers == ["Sakura Hospital"]
    } else {
      warning = "Pass to be confirmed for {april_nat}. Its results day, May 2, 2027, may be enough."
      expect office.to_ask() == ["Ask now", "Ask for Jul 4, 2027", warning]
    }

    office.set_jlpt_only(office.cora, true)
    expect office.to_ask() == ["Ask now", "Ask for Jan 24, 2028"]
    [waiting] = office.cora.send(Server.inbox.list()).waiting else panic("there's one report")
    expect waiting.submission.sitting.id == april and waiting.employers.is_empty()
  })
}

test "a line that picks another exam leaves the offer out, and the card says why" {
  play(() => {
    (office, _) = open_with_both_exams()
    office.set_jlpt_only(office.cora, true)
    office.cora.send(
      Server.reviews.record(office.ana_id, office.add_sitting(nat_test()), :registered, "")
    )
    _ = office.add_offer(office.ana_id, :n3, "2027-09-30")
    expect plan_of(office.ana) == [
      july_name,
      "Switch from NAT-TEST N3 in Manila Last chance",
      "Serves {sakura_by_september}",
    ]

    // Her lines for April and June come first.
    _ = office.add_midori_offer(office.ana_id, :n3, "2027-07-31")
    line: List<Text> = [
      nat_test_name,
      "Booked",
      "Serves Midori (N3 by Jul 31, 2027)",
      "Leaves out {sakura_by_september}",
    ]
    expect plan_of(office.ana)[6..] == line
    expect texts_at(office.cora, "/registrations", "main :is(h2, .step, .stakes p)")[6..] == line
    expect cards(office.ana)[..2] == ["1 chance left", "Sakura Hospital"]
    expect advice_to(office.ana)[0]
      == "The plan leaves this offer out on Jul 4, 2027, since NAT-TEST N3 in Manila is not accepted by this employer."
  })
}

test "a fail in another exam still uses up its day" {
  play(() => {
    var (office, _) = open_with_both_exams()
    nat = office.add_sitting(nat_test())
    office.set_jlpt_only(office.cora, true)
    for id in [copy nat, office.july] {
      office.cora.send(Server.reviews.record(office.ana_id, id, :registered, ""))
    }

    office.go_to("2027-07-26")
    _ = office.add_offer(office.ana_id, :n3, "2027-09-30")
    expect first_offer(office.ana).outlook.chances == 1
    office.ana.send(Server.reporting.report(nat, :failed, ""))
    expect first_offer(office.ana).outlook.chances == 0
    expect office.to_ask() == ["Ask now", "Ask for Jan 24, 2028"]
  })
}

test "renaming an exam decides whether it's the JLPT" {
  play(() => {
    (office, _) = open_with_both_exams()
    office.set_jlpt_only(office.cora, true)
    _ = office.add_offer(office.ana_id, :n3, "2027-09-30")
    var was = jlpt_july()
    for (exam, chances) in [("jlpt", 1), ("JLPT mock", 0), ("ＪＬＰＴ", 1), ("J.TEST", 0)] {
      renaming = Edit.of(was, SittingDetails { ..was, exam })
      was = office.cora.send(Server.sittings.update(office.july, renaming))
      expect first_offer(office.ana).outlook.chances == chances
    }
  })
}

test "a request for more time stays as it was, though the date that it asks for no longer helps" {
  play(() => {
    (office, _) = open_with_both_exams()
    _ = office.add_offer(office.ana_id, :n3, "2027-04-30")
    may_2 = day("2027-05-02")
    office.cora.send(Server.more_time.ask(seen_offer(office.ana), may_2))
    asked = first_offer(office.ana).offer
    expect plan_of(office.ana)
      == [april_nat, "Register", "Serves Sakura Hospital (N3 by Apr 30, 2027) If extended"]

    office.set_jlpt_only(office.cora, true)
    expect first_offer(office.ana).offer == asked
    expect office.to_ask() == ["Waiting for an answer"] and plan_of(office.ana).is_empty()
    office.cora.send(Server.more_time.agree(Seen.of(asked), may_2))
    expect office.to_ask() == ["Ask now", "Ask for Aug 25, 2027"]
  })
}

test "a nurse sees the tick but can't change it, and it's still there after a restart" {
  play(() => {
    (office, _) = open_with_both_exams()
    _ = office.add_offer(office.ana_id, :n3, "2027-09-30")
    expect office.set_jlpt_only(office.ana, true) fails e and e.kind is :forbidden
    expect cards(office.ana) == ["3 chances left", "Sakura Hospital", "On track"]

    office.set_jlpt_only(office.cora, true)
    expect office.set_jlpt_only(office.ana, false) fails e and e.kind is :forbidden
    kill()
    start([])
    expect cards(office.ana) == ["1 chance left", "Sakura Hospital", "Last chance", "JLPT only"]
    reply = office.ana.post_call(Server.records.mine())
    expect reply.contains("Osaka")
      and not reply.contains("Tanaka")
      and not reply.contains("tanaka@")
  })
}

test "a tick isn't undone by another coordinator's edit at the same moment" {
  play(() => {
    (office, (dan, _)) = (open_office(), invited("dan", :coordinator))
    wanted = [
      EmployerDetails { ..sakura(), is_jlpt_only: true },
      EmployerDetails { ..sakura(), contact: "Ken Sato" },
    ]
    simulate(only: [], () => {
      replies = tasks.map_index(2, i => {
        editing = Server.employers.update(office.sakura, Edit.of(sakura(), wanted[i]))
        if i == 0 { office.cora.post_call(editing) } else { dan.post_call(editing) }
      })

      expect replies.count(reply => reply.status() == 200) == 1
      saved = office.cora.send(Server.employers.list())[0].details
      expect saved == wanted[if replies[0].status() == 200 { 0 } else { 1 }]
    })
  })
}
