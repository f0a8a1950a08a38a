import calls { Seen }
import test_tabs { open_tab, wait }
import server/scenarios { TestClient, anonymous, checkpoint }
import ./account { mailed_code, signed_in }
import ./examples { jlpt_past, sakura }
import ./main { play }
import ./office { terms }
import ./people
import ./reset
import ./roles { Role }
import ./employers
import ./offers
import ./sittings
import ./reviews
import ./records
import ./more_time

// Returns someone whom the admin has invited, and their account's id.
pub fn invited(name: Str, role: Role = :nurse) -> (TestClient, Text) {
  (admin, since) = (signed_in("admin"), checkpoint())
  admin.send(Server.people.invite(name, "{name}@example.com", role))
  anonymous().send(Server.reset.set_password(mailed_code(name, since), "a-password"))
  (signed_in(name), id_of(admin, name))
}

fn id_of(staff: TestClient, name: Str) -> Text {
  everyone = staff.send(Server.people.list())
  copy (everyone.first_where(it => it.email == "{name}@example.com") else panic("not listed")).id
}

test "an admin invites someone as a coordinator, demotes them, and disables them"
    with scenarios, test_tabs {
  play(() => {
    (office, since) = (signed_in("admin").open_tab("/account"), checkpoint())
    office.click("People")
    office.click("Invite someone")
    office.type("Their name", "ann")
    office.type("Their email", "ann@example.com")
    office.type("Their role", "coordinator")
    office.click("Invite")
    anonymous().send(Server.reset.set_password(mailed_code("ann", since), "a-password"))

    ann = signed_in("ann")
    expect ann.send(Server.people.list()).size == 2
    office.click("Change ann@example.com")
    office.click("Make nurse")
    expect ann.send(Server.people.list()) fails e and e.kind is :forbidden
    office.click("Change ann@example.com")
    office.click("Disable")
    expect ann.send(Server.people.list()) fails e and e.kind is :signed_out
  })
}

test "staff can't give a role, or change their equals or an admin" with scenarios {
  play(() => {
    ((ann, _), _) = (invited("ann", :coordinator), invited("bo", :coordinator))
    inviting = Server.people.invite("cy", "cy@example.com", :coordinator)
    expect ann.send(inviting) fails e and e.kind is :forbidden
    for person in ann.send(Server.people.list()) {
      expect ann.send(Server.people.set_disabled(person.id, true)) fails e and e.kind is :forbidden
    }
  })
}

test "an admin can disable another, even the first, but not themselves" with scenarios {
  play(() => {
    ((ann, ann_id), first) = (invited("ann", :admin), signed_in("admin"))
    ann.send(Server.people.set_disabled(id_of(ann, "admin"), true))
    expect first.send(Server.people.list()) fails e and e.kind is :signed_out
    expect ann.send(Server.people.set_disabled(ann_id, true)) fails e and e.kind is :forbidden
  })
}

test "a coordinator corrects a nurse's name or their own, but not an admin's"
    with scenarios, test_tabs {
  play(() => {
    ((cora, cora_id), (ana, ana_id)) = (invited("cora", :coordinator), invited("ana"))
    tab = cora.open_tab("/people")
    tab.click("Change ana@example.com")
    tab.click("Correct the name")
    tab.type("Name, as it goes in letters to employers", "Ana Reyes")
    tab.click("Save")
    expect tab.attribute("Ana Reyes", "href") == "/nurses/{ana_id}"
    expect cora.send(Server.people.rename(cora_id, Edit.of("cora", "Cora Lim"))) == "Cora Lim"

    expect not tab.is_visible("Change admin@example.com")
    expect cora.send(Server.people.rename(id_of(cora, "admin"), Edit.of("Admin", "Bo"))) fails e
      and e.kind is :forbidden
    expect ana.send(Server.people.rename(ana_id, Edit.of("Ana Reyes", "Bo"))) fails e
      and e.kind is :forbidden
  })
}

test "a coordinator can't rename another coordinator, or enter an offer for one" with scenarios {
  play(() => {
    ((cora, _), (_, dan_id)) = (invited("cora", :coordinator), invited("dan", :coordinator))
    expect cora.send(Server.people.rename(dan_id, Edit.of("dan", "Bo"))) fails e
      and e.kind is :forbidden
    employer = cora.send(Server.employers.add(sakura()))
    expect cora.send(Server.offers.add(dan_id, employer, terms(:n3, "2027-09-30"))) fails e
      and e.message == "That person isn't one of the nurses."
  })
}

test "an invitation can't be withdrawn once a result has been recorded" with scenarios {
  play(() => {
    admin = signed_in("admin")
    admin.send(Server.people.invite("ann", "ann@example.com", :nurse))
    (id, past) = (id_of(admin, "ann"), admin.send(Server.sittings.add(jlpt_past())))
    admin.send(Server.reviews.record(id, past, :passed, ""))
    expect admin.send(Server.people.withdraw(id)) fails e
      and e.message == "They have records in the book, so disable their account instead."
    expect admin.send(Server.records.of_nurse(id)).name == "ann"
  })
}

test "inviting an address again doesn't put that nurse's offers under another name"
    with test_tabs, scenarios {
  play(() => {
    admin = signed_in("admin")
    admin.send(Server.people.invite("Dee Cruz", "dee@example.com", :nurse))
    (id, employer) = (id_of(admin, "dee"), admin.send(Server.employers.add(sakura())))
    _ = admin.send(Server.offers.add(id, employer, terms(:n3, "2027-09-30")))
    expect admin.send(Server.people.invite("Eve Lim", "dee@example.com", :nurse)) fails e
      and e.message == "That address has already been invited, as Dee Cruz."

    // Her link can still be sent again.
    since = checkpoint()
    admin.send(Server.people.invite("dee cruz", "dee@example.com", :nurse))
    expect admin.send(Server.records.all_offers())[0].nurse == "Dee Cruz"
    wait(1m)
    anonymous().send(Server.reset.set_password(mailed_code("dee", since), "a-password"))
    expect signed_in("dee").send(Server.records.mine()).offers.size == 1
  })
}

test "a wrong address is shut out, and the nurse starts again at the right one, as README.md says"
    with test_tabs, scenarios {
  play(() => {
    (admin, since) = (signed_in("admin"), checkpoint())
    admin.send(Server.people.invite("dee", "stranger@example.com", :nurse))
    (wrong_id, code) = (id_of(admin, "stranger"), mailed_code("stranger", since))
    accepting = Server.reset.set_password(code, "a-password")
    employer = admin.send(Server.employers.add(sakura()))
    way = each("withdraw", "disable", "disable once accepted")
    if way == "withdraw" {
      admin.send(Server.people.withdraw(wrong_id))
    } else {
      _ = admin.send(Server.offers.add(wrong_id, employer, terms(:n3, "2027-09-30")))
      if way == "disable once accepted" { anonymous().send(accepting) }
      admin.send(Server.people.set_disabled(wrong_id, true))
      admin.send(Server.offers.delete(Seen.of(admin.send(Server.records.all_offers())[0].offer)))
    }

    expect anonymous().post_call(accepting).status() != 200
    signing_in = Server.account.sign_in("stranger@example.com", "a-password")
    expect anonymous().post_call(signing_in).status() != 200

    (dee, id) = invited("dee")
    _ = admin.send(Server.offers.add(id, employer, terms(:n3, "2027-09-30")))
    expect dee.send(Server.records.mine()).offers.size == 1
    expect admin.send(Server.more_time.list()).cases.map(it => it.listed.offer.nurse_id) == [id]
  })
}
