// Which sitting a row, its letter and its card name, when several report on the date to ask for.
import calls { Seen }
import test_tabs { css }
import server/scenarios
import ../share/exams { Sitting, SittingDetails }
import ./examples { jlpt_july }
import ./main { play }
import ./office { Office, open_office }
import ./reviews
import ./sittings

// Enters July's three sittings in every order, and gives Ana an offer that they're all too late
// for. Returns the ids of Manila's N3 and N2.
fn enter_july(office: Office) -> (Text, Text) {
  entered = Sitting { id: office.july, details: jlpt_july(), is_canceled: false, is_jlpt: true }
  office.cora.send(Server.sittings.delete(Seen.of(entered)))
  all = [
    jlpt_july(),
    SittingDetails { ..jlpt_july(), level: :n2 },
    SittingDetails { ..jlpt_july(), place: "Cebu" },
  ]

  var ids = List.filled(3, Text())
  for i in each([0, 1, 2], [0, 2, 1], [1, 0, 2], [1, 2, 0], [2, 0, 1], [2, 1, 0]) {
    ids[i] = office.add_sitting(all[i])
  }

  _ = office.add_offer(office.ana_id, :n3, "2027-07-31")
  (ids[0], ids[1])
}

fn expect_named(office: Office, exam: Str, place: Str, step: Str) {
  desk = office.cora.open_tab("/more-time")
  expect desk.texts(css("[data-urgency=ask_now] .suggestion > *"))
    == ["Ask for Aug 25, 2027", "The results day of {exam} in {place} on Jul 4, 2027. {step}."]

  desk.click("Draft a letter to Sakura Hospital")
  expect desk.has_text(css(".letter"), "August 25, 2027 (the results day of {exam})")
  desk.click("Japanese")
  expect desk.has_text(css(".letter"), "2027年8月25日（{exam}の結果発表日）")

  phone = office.ana.open_tab("/")
  expect phone.texts(css("[data-standing=no_chance] .sitting strong")) == ["{exam}, {place}"]
}

test "the sitting that a nurse is booked on is named" with scenarios, test_tabs {
  play(() => {
    office = open_office()
    (n3, n2) = enter_july(office)
    (id, exam) = each((n3, "JLPT N3"), (n2, "JLPT N2"))
    office.cora.send(Server.reviews.record(office.ana_id, id, :registered, ""))
    expect_named(office, exam, "Manila", "Booked")
  })
}

test "with no registration, the plan's pick is named" with scenarios, test_tabs {
  play(() => {
    office = open_office()
    _ = enter_july(office)
    expect_named(office, "JLPT N3", "Cebu", "Register by Mar 10, 2027")
    _ = office.add_midori_offer(office.ana_id, :n2, "2027-09-30")
    expect_named(office, "JLPT N2", "Manila", "Register by Mar 10, 2027")
  })
}
