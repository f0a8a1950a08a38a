import server/scenarios { anonymous, checkpoint }
import ./account { signed_in }
import ./main { play }
import ./office { first_offer, open_office, terms }
import ./records
import ./people
import ./employers

with scenarios

test "a nurse sees their own offers, and nobody else's" {
  play(() => {
    office = open_office()
    _ = office.add_offer(office.ana_id, :n3, "2027-09-30")
    expect first_offer(office.ana).employer == "Sakura Hospital"
    expect first_offer(office.ana).outlook.chances == 1
    expect office.ben.send(Server.records.mine()).offers.is_empty()
    expect office.ben.send(Server.records.of_nurse(office.ana_id)) fails e and e.kind is :not_found
    expect office.ben.send(Server.records.all_offers()) fails e and e.kind is :forbidden
    expect anonymous().send(Server.records.of_nurse(office.ana_id)) fails e
      and e.kind is :signed_out
    expect office.cora.send(Server.records.of_nurse(office.ana_id)).offers.size == 1
  })
}

test "nobody changes their own offer, even once they're a coordinator" {
  play(() => {
    office = open_office()
    id = office.add_offer(office.ana_id, :n3, "2027-09-30")
    signed_in("admin").send(Server.people.set_role(office.ana_id, each(:nurse, :coordinator)))
    (ana, easier) = (signed_in("ana"), terms(:n5, "2029-01-01"))
    seen = first_offer(ana).offer
    expect ana.send(Server.offers.update(id, Edit.of(seen.terms, easier))) fails e
      and e.kind is :forbidden
    expect ana.send(Server.offers.add(office.ana_id, office.sakura, easier)) fails e
      and e.kind is :forbidden
    expect ana.send(Server.offers.set_closed(Seen.of(seen), true)) fails e and e.kind is :forbidden
    expect ana.send(Server.offers.delete(Seen.of(seen))) fails e and e.kind is :forbidden
    expect not ana.send(Server.records.mine()).may_manage
  })
}

test "an offer needs a real nurse and a real employer" {
  play(() => {
    (office, wanted) = (open_office(), terms(:n3, "2027-09-30"))
    expect office.cora.send(Server.offers.add("nobody", office.sakura, wanted)) fails e
      and e.message == "That person isn't one of the nurses."
    expect office.cora.send(Server.offers.add(office.ana_id, "nobody", wanted)) fails e
      and e.message == "That employer has been deleted."
  })
}

test "neither an employer nor an invited nurse is deleted while they have an offer" {
  play(() => {
    office = open_office()
    office.cora.send(Server.people.invite("Dee", "dee@example.com", :nurse))
    dee = office.cora.send(Server.people.list()).first_where(it => it.name == "Dee") else never
    _ = office.add_offer(dee.id, :n3, "2027-09-30")
    employer = copy office.cora.send(Server.employers.list())[0]
    expect office.cora.send(Server.employers.delete(Seen.of(employer))) fails e
      and e.message.contains("has made offers")
    expect office.cora.send(Server.people.withdraw(dee.id)) fails e
      and e.message.contains("have records")
  })
}
