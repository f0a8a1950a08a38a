// One nurse's record, as a coordinator sees it.
import ../../src/records
import ./entry_dialog { EntryDialog }
import ./exam_table { ExamTable }
import ./layout { Shell }
import ./offer_card { OfferCards }
import ./plan { Plan }

view NurseScreen(id: Text) at "/nurses/{id}" in Shell {
  live record = await Server.records.of_nurse(id)
  live lines = @record.plan()
  var open_id: Text? = none

  <title>{@record.name}</title>
  <h1>{@record.name}</h1>
  if @record.offers.is_empty() { <p class="empty">"{@record.name} has no offers yet."</p> }
  <Plan title="Plan" lines={@lines} today={@record.today} on.open={@open_id = value}/>
  <OfferCards record={@record} plan={@lines} on.open={@open_id = value}/>
  <section>
    <h2>"Exams"</h2>
    <ExamTable record={@record} on.open={@open_id = value}/>
  </section>
  <EntryDialog record={@record} sitting_id={edit @open_id}/>
}
