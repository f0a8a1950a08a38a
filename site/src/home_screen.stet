// The first screen, which is every offer for a coordinator, and their own for a nurse.
import ../../share/reports { Entry, Topic }
import ../../src/account
import ../../src/records
import ./entry_dialog { EntryDialog }
import ./layout { Shell }
import ./offer_card { OfferCards }
import ./overview { Overview }
import ./plan { Plan }
import ./report_parts { ReportSummary }
import ./wording { sitting_name }

view HomeScreen() at "/" in Shell {
  live me = await Server.account.me()
  live record = await Server.records.mine()
  live lines = @record.plan()
  var open_id: Text? = none

  <title>"Offers"</title>
  if @me.is_coordinator {
    <Overview/>
  } else {
    <hgroup>
      <h1>"Kumusta, {@me.name}"</h1>
      <p>"Here are your offers, and the exam chances that are left for each."</p>
    </hgroup>
    for entry in @record.entries.filter(it => it.was_sent_back()) key entry.sitting.id {
      <SentBackNotice entry={entry} on.open={@open_id = entry.sitting.id}/>
    }
    if @record.offers.is_empty() {
      <p class="empty">"You have no offers yet. Your coordinator will enter each one here."</p>
    }
    <Plan title="Your plan" lines={@lines} today={@record.today} on.open={@open_id = value}/>
    <OfferCards record={@record} plan={@lines} on.open={@open_id = value}/>
    <EntryDialog record={@record} sitting_id={edit @open_id}/>
  }
}

view SentBackNotice(entry: Entry, on.open) {
  live name = sitting_name(entry.sitting)

  <div class="card report-row sent-back">
    <div class="report">
      <h2>{@name}</h2>
      for topic in Topic.all {
        if entry.report_on(topic) is some(report) and report.review == :sent_back {
          <ReportSummary report={report}/>
        }
      }
    </div>
    <button aria-label="Open the report on {@name}" on.click={on.open()}>"Open the report"</button>
  </div>
}
