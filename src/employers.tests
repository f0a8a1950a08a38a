import test_tabs { css, role }
import server/scenarios
import ./account { joined, signed_in }
import ./examples { sakura }
import ./main { play }

with scenarios, test_tabs

test "a coordinator adds an employer, edits them and deletes them" {
  play(() => {
    tab = signed_in("admin").open_tab("/employers")
    tab.click("Add an employer")
    tab.type("Name", "Aoba Care Home")
    tab.type(role(:field, "City"), "Sendai")
    tab.click("Add")
    tab.click("Change Aoba Care Home")
    tab.click("Edit")
    tab.type("Who to write to (optional)", "Ken Sato")
    tab.type("Their email (optional)", "sato@aoba.example")
    tab.click("Save")
    expect tab.texts(css("td"))[..4]
      == ["Aoba Care Home", "Sendai", "Ken Sato", "sato@aoba.example"]

    tab.click("Change Aoba Care Home")
    tab.click("Delete")
    tab.click("Delete")
    expect tab.is_visible("There are no employers yet.")
  })
}

test "an employer isn't entered twice, though two in different cities may share a name" {
  play(() => {
    admin = signed_in("admin")
    _ = admin.send(Server.employers.add(sakura()))
    expect admin.send(Server.employers.add(EmployerDetails { ..sakura(), city: "OSAKA" })) fails e
      and e.message == "That employer is already in the book."
    _ = admin.send(Server.employers.add(EmployerDetails { ..sakura(), city: "Kobe" }))
  })
}

test "an employer isn't entered again with a Japanese keyboard's wide space" {
  play(() => {
    admin = signed_in("admin")
    _ = admin.send(Server.employers.add(EmployerDetails {
      name: "医療法人 さくら会",
      city: "大阪",
    }))

    again = EmployerDetails { name: "医療法人\u{3000}さくら会", city: "大阪" }
    expect admin.send(Server.employers.add(again)) fails e
      and e.message == "That employer is already in the book."
  })
}

test "a nurse can't see or add employers" {
  play(() => {
    ana = joined("ana")
    expect ana.send(Server.employers.list()) fails e and e.kind is :forbidden
    expect ana.send(Server.employers.add(sakura())) fails e and e.kind is :forbidden
  })
}
