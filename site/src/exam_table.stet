// The exam calendar, with where one nurse stands on each sitting.
import fields
import locale
import time
import extra/data_table { FilterOption }
import ../../share/exams { Level, SittingDetails }
import ../../share/nurses { Record }
import ../../share/reports { Entry, Status, Topic }
import ./form_parts { PastSwitch }
import ./wording { StatusBadge, sitting_name }

data Row {
  id: Text,
  title: Text,
  place: Text,
  closes_on: time.Date,
  held_on: time.Date,
  results_on: time.Date,
  status: Text,
}

Row is fields.Fields

pub view ExamTable(record: Record, on.open: Text) {
  var shows_past = false
  live entries = record.entries.filter(entry => @shows_past or entry.is_current(record.today))
  live rows = @entries.map(entry => row_for(entry, record.today))
  live columns = [
    data_table.column("title", "Exam"),
    data_table.column("place", "Place"),
    data_table.column("closes_on", "Register by"),
    data_table.column("held_on", "Exam day"),
    data_table.column("results_on", "Results"),
    data_table.column("status", "Status"),
    data_table.actions_column("Actions", width: 96),
  ]
  live table = data_table.table(@rows, row => row.id, @columns, default_sort: "held_on")

  <data_table.DataTable table={@table} label="Exams" empty="No sittings are coming up.">
    view filters() { <PastSwitch is_on={edit @shows_past}/> }
    view cell(row, field) {
      entry = @entries.first_where(it => it.sitting.id == row.id) else return
      match field {
        "closes_on" => "{locale.date(row.closes_on)}"
        "held_on" => "{locale.date(row.held_on)}"
        "results_on" => "{locale.date(row.results_on)}"
        "status" => <StatusBadge entry={entry} today={record.today}/>
        "actions" => <EntryButton entry={entry} today={record.today} on.open={on.open(row.id)}/>
        else => "{@table.cell_text(row, field)}"
      }
    }
  </data_table.DataTable>
}

fn row_for(entry: Entry, today: time.Date) -> Row {
  SittingDetails { place, closes_on, held_on, results_on, .. } = entry.sitting.details
  (title, status) = (entry.sitting.details.title(), entry.status(today).label)
  Row { id: entry.sitting.id, title, place, closes_on, held_on, results_on, status }
}

pub view EntryButton(entry: Entry, today: time.Date, on.open) {
  live can_report = entry.can_report(today)
  live verb: Text = if @can_report { "Report" } else { "View" }

  if @can_report or entry.has_history() {
    <button class="small" aria-label="{@verb} {sitting_name(entry.sitting)}" on.click={on.open()}>
      {@verb}
    </button>
  }
}
