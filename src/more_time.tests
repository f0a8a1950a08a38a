import server/scenarios
import ../share/placements { Terms }
import ./examples { day }
import ./main { play }
import ./office { Office, first_offer, open_office }

with scenarios

fn urgencies(office: Office) -> List<Urgency> {
  office.cora.send(Server.more_time.list()).cases.map(it => it.urgency)
}

fn anas_offer(office: Office) -> Seen<Offer> { Seen.of(first_offer(office.ana).offer) }

test "asking changes nothing, and an extension that's too short puts the employer back on the list" {
  play(() => {
    office = open_office()
    _ = office.add_offer(office.ana_id, :n3, "2027-07-31")
    expect urgencies(office) == [:ask_now]
    office.cora.send(Server.more_time.ask(anas_offer(office), day("2027-08-25")))
    expect urgencies(office) == [:asked] and first_offer(office.ana).outlook.chances == 0
    office.cora.send(Server.more_time.agree(anas_offer(office), day("2027-08-24")))
    expect urgencies(office) == [:ask_now]
    office.cora.send(Server.more_time.ask(anas_offer(office), day("2027-08-25")))
    office.cora.send(Server.more_time.agree(anas_offer(office), day("2027-08-25")))
    expect urgencies(office) == [:ask_soon] and first_offer(office.ana).outlook.chances == 1
  })
}

test "an employer who has refused is listed apart, until the deadline moves or the offer closes" {
  play(() => {
    office = open_office()
    id = office.add_offer(office.ana_id, :n3, "2027-07-31")
    office.cora.send(Server.more_time.ask(anas_offer(office), day("2027-08-25")))
    office.cora.send(Server.more_time.refuse(anas_offer(office)))
    expect urgencies(office) == [:refused]

    terms = anas_offer(office).value.terms
    moved = Terms { ..terms, deadline: day("2027-08-01") }
    _ = office.cora.send(Server.offers.update(id, calls.Edit.of(terms, moved)))
    expect urgencies(office) == [:ask_now]
    office.cora.send(Server.offers.set_closed(anas_offer(office), true))
    expect urgencies(office).is_empty()
    expect office.cora.send(Server.more_time.ask(anas_offer(office), day("2027-08-25"))) fails e
      and e.message == "That offer is closed."
  })
}

test "a request has to be for a later day, and an answer needs a request" {
  play(() => {
    office = open_office()
    (cora, later) = (office.cora, day("2027-08-25"))
    _ = office.add_offer(office.ana_id, :n3, "2027-07-31")
    expect cora.send(Server.more_time.ask(anas_offer(office), day("2027-07-31"))) fails e
      and e.message == "Choose a day after the present deadline."
    expect cora.send(Server.more_time.agree(anas_offer(office), later)) fails e
      and e.message == "No request is waiting for an answer."

    cora.send(Server.more_time.ask(anas_offer(office), later))
    expect cora.send(Server.more_time.ask(anas_offer(office), later)) fails e
      and e.message == "The employer has already been asked."
    expect cora.send(Server.more_time.agree(anas_offer(office), day("2027-07-01"))) fails e
      and e.message == "Choose a day after the present deadline."
    expect office.ana.send(Server.more_time.agree(anas_offer(office), later)) fails e
      and e.kind is :forbidden
    cora.send(Server.more_time.forget(anas_offer(office)))
    expect urgencies(office) == [:ask_now]
  })
}
