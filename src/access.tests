import calls { Edit, Seen }
import server/access_test { Customer }
import server/scenarios { TestClient, anonymous }
import server/two_worlds
import ../share/exams { SittingDetails }
import ../share/reports { News, Report }
import ./reviews { Submission }
import ../share/placements { EmployerDetails }
import ./account { signed_in }
import ./examples { as_saved, day, jlpt_july, jlpt_past, sakura, sitting }
import ./main { play }
import ./office { open_office, seen_offer, submission, terms }
import ./people { invited }
import ./employers
import ./offers
import ./sittings
import ./reporting
import ./more_time
import ./records

// This fails if a user can see or change what's another's, or use what's only for staff. It finds
// each export by itself.
test "each route keeps users apart" with scenarios {
  set_time_limit(5m)
  access_test.run(play_with_calendar, set_up_users, [
    :shared("/_calls/account/join"),
    :shared("/_calls/reset/*"),
    :shared_input("/_calls/reporting/report", "sitting_id"),  // Every nurse uses the same calendar.
  ])
}

// This plays a scene twice, changing only a secret, and fails if any route then sends an outsider
// something different.
test "a nurse can't tell that another has an offer, a pass or a request for time" with scenarios {
  set_time_limit(5m)
  two_worlds.run(play, worlds => {
    office = open_office()
    (cora, past) = (office.cora, office.add_sitting(jlpt_past()))
    _ = office.add_offer(office.ben_id, :n3, "2027-07-31")
    _ = worlds.secretly(owner: office.ana, outsiders: [office.ben, anonymous()], () => {
      _ = office.add_offer(office.ana_id, :n2, "2027-07-31")
      cora.send(Server.more_time.ask(seen_offer(office.ana), day("2027-08-25")))
      cora.send(Server.reviews.record(office.ana_id, office.july, :registered, "No. 4471"))
      office.ana.post_call(Server.reporting.report(past, :passed, "Score 112"))
    })

    report_and_take_back(office.ben, past, :passed)
    try_as_coordinator(office.ben, office.ana_id, past)
  })
}

fn report_and_take_back(nurse: TestClient, sitting_id: Str, news: News) {
  nurse.send(Server.reporting.report(sitting_id, news, ""))
  seen = Seen.of(submission(nurse, sitting_id).value.report)
  nurse.send(Server.reporting.take_back(sitting_id, seen))
}

// Sends the writes whose arguments two_worlds can't make up. Each has to be refused.
fn try_as_coordinator(nurse: TestClient, victim_id: Str, sitting_id: Str) {
  (details, today) = (jlpt_past(), day("2027-03-01"))
  seen_sitting = as_saved(sitting_id, details)
  report = Report { news: :passed, note: "Score 112", reported_on: today }
  guess = Seen.of(Submission { nurse_id: victim_id, sitting: seen_sitting, report })
  for reply in [
    nurse.post_call(Server.reviews.confirm(guess)),
    nurse.post_call(Server.reviews.send_back(guess, "No")),
    nurse.post_call(Server.sittings.update(sitting_id, Edit.of(details, jlpt_july()))),
    nurse.post_call(Server.sittings.set_canceled(Seen.of(seen_sitting), true)),
    nurse.post_call(Server.sittings.delete(Seen.of(seen_sitting))),
    nurse.post_call(Server.employers.update("any", Edit.of(sakura(), sakura()))),
  ] {
    expect reply.status() == 403
  }
}

test "only coordinators can tell what a nurse's email address is" with scenarios {
  set_time_limit(5m)
  two_worlds.run(play, worlds => {
    (admin, (bo, _)) = (signed_in("admin"), invited("bo"))
    past = admin.send(Server.sittings.add(jlpt_past()))
    _ = worlds.secretly_either(
      owner: admin,
      outsiders: [bo, anonymous()],
      () => admin.post_call(Server.people.invite("Ann", "ann@example.com", :nurse)),
      () => admin.post_call(Server.people.invite("Ann", "amy@example.com", :nurse)),
    )

    everyone = admin.send(Server.people.list())
    ann = everyone.first_where(it => it.name == "Ann") else panic("Ann was invited")
    report_and_take_back(bo, past, :passed)
    try_as_coordinator(bo, ann.id, past)
  })
}

// List what a lower role may use after `except`, so that a route that's added later is refused too.
const only_for_admins = """
  /_calls/people/* except /_calls/people/list /_calls/people/invite /_calls/people/withdraw
  /_calls/people/set_disabled /_calls/people/rename
  """

fn play_with_calendar(scene: fn()) {
  play(() => {
    admin = signed_in("admin")
    _ = admin.send(Server.sittings.add(jlpt_july()))
    for i, place in ["Manila", "Cebu", "Davao", "Iloilo", "Baguio", "Bacolod", "Naga"] {
      _ = admin.send(Server.sittings.add(past_in(place, days_later: i)))
    }

    scene()
  })
}

// The test itself may have canceled or moved a sitting before it sets up the second nurse.
fn open_sitting(admin: TestClient) -> Text {
  calendar = admin.send(Server.sittings.calendar())
  open = calendar.sittings.first_where(it => it.stage(calendar.today) == :open)
  open?.id
    else admin.send(Server.sittings.add(sitting(:n2, "2027-09-01", "2027-12-05", "2028-01-25")))
}

// The nurse reports each kind of result, and then a coordinator records each kind.
fn send_each_result(admin: TestClient, nurse: TestClient, nurse_id: Str, name: Str) {
  results = [News.passed, :failed, :missed]
  record = nurse.send(Server.records.mine())
  var free = record.entries
    .filter(it => it.refusal(:passed, record.entries, record.today) is none)
    .map(it => it.sitting.id)
  while free.size < 2 * results.size {
    details = past_in("Hall {name} {free.size}", days_later: 10 + free.size)
    free.push(admin.send(Server.sittings.add(details)))
  }

  for i, news in results {
    nurse.send(Server.reporting.report(free[i], news, "Score for {name}"))
  }

  for i, news in results {
    admin.send(Server.reviews.record(nurse_id, free[results.size + i], news, "Slip for {name}"))
  }
}

// Each pass or fail needs an exam day of its own.
fn past_in(place: Str, days_later: Int) -> SittingDetails {
  held_on = jlpt_past().held_on.plus_days(days_later) else panic("too far")
  SittingDetails { ..jlpt_past(), place, held_on }
}

// This is called for each of two users, on one server. If the test can't make an export work, it
// prints a line to add here, and a release waits for that.
fn set_up_users(name: Str) -> Customer {
  ((user, id), signed_out, admin) = (invited(name), invited("old-{name}").0, signed_in("admin"))
  employer =
    admin.send(Server.employers.add(EmployerDetails { name: "{name} clinic", city: "Kobe" }))
  _ = admin.send(Server.offers.add(id, employer, terms(:n3, "2027-09-30")))
  sitting_id = open_sitting(admin)
  report_and_take_back(user, sitting_id, :registered)
  user.send(Server.reporting.report(sitting_id, :registered, "Receipt for {name}"))
  expect signed_out.post("/_calls/sign_out", "").status() == 204
  ((clerk, _), (leaver, leaver_id)) =
    (invited("clerk-{name}", :coordinator), invited("left-{name}", :coordinator))
  send_each_result(admin, user, id, name)
  Customer {
    people: [user],
    staff: [copy admin, copy clerk],  // They may see every user's data.
    staff_only: [
      "/_calls/people/*", "/_calls/sittings/*", "/_calls/employers/*", "/_calls/offers/*",
      "/_calls/reviews/*", "/_calls/inbox/*", "/_calls/to_do/*", "/_calls/more_time/*",
      "/_calls/registrations/*", "/_calls/reminders/*", "/_calls/records/all_offers",
    ],
    refused: [(signed_out, "/_calls/account/me"), (clerk, only_for_admins)],
    leavers: [(leaver, admin.new_call(Server.people.set_disabled(leaver_id, true)))],
  }
}
