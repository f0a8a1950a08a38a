// The first screen, which is every offer for a coordinator, and their own for a nurse.
import ../../src/account
import ../../src/records
import ./entry_dialog { EntryDialog }
import ./layout { Shell }
import ./offer_card { OfferCards }
import ./overview { Overview }

view HomeScreen() at "/" in Shell {
  live me = await Server.account.me()
  live record = await Server.records.mine()
  var open_id: Text? = none

  <title>"Offers"</title>
  if @me.is_coordinator {
    <Overview/>
  } else {
    <hgroup>
      <h1>"Kumusta, {@me.name}"</h1>
      <p>"Here are your offers, and the exam chances that are left for each."</p>
    </hgroup>
    if @record.offers.is_empty() {
      <p class="empty">"You have no offers yet. Your coordinator will enter each one here."</p>
    }
    <OfferCards record={@record} on.open={@open_id = value}/>
    <EntryDialog record={@record} sitting_id={edit @open_id}/>
  }
}
