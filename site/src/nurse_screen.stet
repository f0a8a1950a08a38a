// One nurse's record, as a coordinator sees it.
import ../../src/records
import ./layout { Shell }
import ./offer_card { OfferCards }

view NurseScreen(id: Text) at "/nurses/{id}" in Shell {
  live record = await Server.records.of_nurse(id)

  <title>{@record.name}</title>
  <h1>{@record.name}</h1>
  if @record.offers.is_empty() { <p class="empty">"{@record.name} has no offers yet."</p> }
  <OfferCards record={@record}/>
}
