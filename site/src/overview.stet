// Every offer in the book, with the most urgent first.
import fields
import locale
import time
import extra/data_table { FilterOption }
import ../../share/chances { Standing }
import ../../share/exams { Level }
import ../../share/placements { ListedOffer }
import ../../src/records
import ./offer_forms { NewOfferDialog }
import ./wording { StandingBadge }

data Row {
  id: Text,
  nurse_id: Text,
  nurse: Text,
  employer: Text,
  level: Level,
  deadline: time.Date,
  chances: Int?,
  standing: Standing,
}

Row is fields.Fields

pub view Overview() {
  live offers = Server.records.all_offers()
  live levels = Level.all.map(it => FilterOption { value: it.name, label: it.label })
  live standings = Standing.all.map(it => FilterOption { value: it.name, label: it.label })
  live columns = [
    data_table.column("nurse", "Nurse"),
    data_table.column("employer", "Employer", cell_class: "wrap"),
    data_table.column("level", "Needs", options: @levels),
    data_table.column("deadline", "By"),
    data_table.column("chances", "Chances left"),
    data_table.column("standing", "Standing", options: @standings),
  ]
  live rows = @offers?.map(row_for)
  live table = data_table.table(@rows, row => row.id, @columns, default_sort: "standing,deadline")
  var is_adding = false

  <header>
    <hgroup>
      <h1>"Offers"</h1>
      <p>"How many exam chances each nurse has before their offer runs out."</p>
    </hgroup>
    <button class="primary" on.click={@is_adding = true}>"Add an offer"</button>
  </header>
  if @rows is some(rows) { <Totals standings={rows.map(row => row.standing)}/> }
  <data_table.DataTable
    table={@table}
    label="Offers"
    empty="There are no offers yet. Add the sittings and an employer, invite a nurse, and then add their offer."
  >
    view cell(row, field) {
      match field {
        "nurse" => <a class="row-link" href="/nurses/{row.nurse_id}">{row.nurse}</a>
        "level" => "{row.level.label}"
        "deadline" => "{locale.date(row.deadline)}"
        "standing" => <StandingBadge standing={row.standing}/>
        else => "{@table.cell_text(row, field)}"
      }
    }
  </data_table.DataTable>
  if @is_adding { <NewOfferDialog on.close={@is_adding = false}/> }
}

fn row_for(listed: ListedOffer) -> Row {
  ListedOffer { offer, nurse, employer, outlook, .. } = listed
  Row {
    id: offer.id,
    nurse_id: offer.nurse_id,
    nurse,
    employer,
    level: offer.terms.level,
    deadline: offer.terms.deadline,
    chances: if outlook.standing.is_running { outlook.chances } else { none },
    standing: outlook.standing,
  }
}

view Totals(standings: List<Standing>) {
  <dl class="stats totals">
    <Total label="Out of chances" tone="danger" count={standings.count(it => it.needs_time)}/>
    <Total label="On their last" tone="warning" count={standings.count(it => it == :last_chance)}/>
    <Total label="Two or more left" tone="primary" count={standings.count(it => it == :on_track)}/>
    <Total label="Level reached" tone="success" count={standings.count(it => it == :met)}/>
  </dl>
}

view Total(label: Str, tone: Literal, count: Int) {
  <div><dt><span class="status {tone}">{label}</span></dt><dd>"{count}"</dd></div>
}
