import server/access_test { Customer }
import server/scenarios { TestClient, anonymous }
import server/two_worlds
import ../share/placements { EmployerDetails }
import ./account { joined, signed_in }
import ./examples { jlpt_july, jlpt_past, sitting }
import ./main { play }
import ./office { terms }
import ./people { invited }
import ./employers
import ./offers
import ./sittings
import ./reporting

// This fails if a user can see or change what's another's, or use what's only for staff. It finds
// each export by itself.
test "each route keeps users apart" with scenarios {
  set_time_limit(5m)
  access_test.run(play_with_calendar, set_up_users, [
    :shared("/_calls/account/join"),
    :shared("/_calls/reset/*"),
    :shared_input("/_calls/reporting/report", "sitting_id"),  // Every nurse uses the same calendar.
  ])
}

// The test above lets a `:shared` route send anything. This one plays a scene twice, changing only
// a secret, and fails if any route then sends an outsider something different. Copy it for each
// thing that your app hides, such as a private title or a bid.
test "only staff can tell what a member's email address is" with scenarios {
  set_time_limit(5m)
  two_worlds.run(play, worlds => {
    (admin, (bo, _)) = (signed_in("admin"), invited("bo"))
    _ = worlds.secretly_either(
      owner: admin,
      outsiders: [bo, anonymous()],
      () => admin.post_call(Server.people.invite("Ann", "ann@example.com", :nurse)),
      () => admin.post_call(Server.people.invite("Ann", "amy@example.com", :nurse)),
    )
  })
}

// List what a lower role may use after `except`, so that a route that's added later is refused too.
const only_for_admins = """
  /_calls/people/* except /_calls/people/list /_calls/people/invite /_calls/people/withdraw
  /_calls/people/set_disabled /_calls/people/rename
  """

fn play_with_calendar(scene: fn()) {
  play(() => {
    admin = signed_in("admin")
    for details in [jlpt_july(), jlpt_past()] { _ = admin.send(Server.sittings.add(details)) }
    scene()
  })
}

// The test itself may have canceled or moved a sitting before it sets up the second nurse.
fn open_sitting(admin: TestClient) -> Text {
  calendar = admin.send(Server.sittings.calendar())
  open = calendar.sittings.first_where(it => it.stage(calendar.today) == :open)
  open?.id
    else admin.send(Server.sittings.add(sitting(:n2, "2027-09-01", "2027-12-05", "2028-01-25")))
}

// This is called for each of two users, on one server. If the test can't make an export work, it
// prints a line to add here, and a release waits for that.
fn set_up_users(name: Str) -> Customer {
  ((user, id), signed_out, admin) = (invited(name), joined("old-{name}"), signed_in("admin"))
  employer =
    admin.send(Server.employers.add(EmployerDetails { name: "{name} clinic", city: "Kobe" }))
  _ = admin.send(Server.offers.add(id, employer, terms(:n3, "2027-09-30")))
  user.send(Server.reporting.report(open_sitting(admin), :registered, "Receipt for {name}"))
  expect signed_out.post("/_calls/sign_out", "").status() == 204
  ((clerk, _), (leaver, leaver_id)) =
    (invited("clerk-{name}", :coordinator), invited("left-{name}", :coordinator))
  Customer {
    people: [user],
    staff: [copy admin, copy clerk],  // They may see every user's data.
    staff_only: [
      "/_calls/people/*", "/_calls/sittings/*", "/_calls/employers/*", "/_calls/offers/*",
      "/_calls/reviews/*", "/_calls/inbox/*", "/_calls/to_do/*", "/_calls/more_time/*",
      "/_calls/records/all_offers",
    ],
    refused: [(signed_out, "/_calls/account/me"), (clerk, only_for_admins)],
    leavers: [(leaver, admin.new_call(Server.people.set_disabled(leaver_id, true)))],
  }
}
