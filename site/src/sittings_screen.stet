// The coordinators' exam calendar.
import calls
import fields
import icons { Icon }
import locale
import time
import extra/data_table
import widgets/dialog
import widgets/menus
import ../../share/exams { Sitting, SittingDetails }
import ../../src/sittings
import ./form_parts { PastSwitch }
import ./layout { Shell }
import ./sitting_forms { EditSittingDialog, NewSittingDialog }
import ./wording { sitting_name }

data Row {
  id: Text,
  title: Text,
  place: Text,
  closes_on: time.Date,
  held_on: time.Date,
  results_on: time.Date,
  stage: Text,
}

Row is fields.Fields

type Form = adding(like: SittingDetails?) | editing(id: Text)

view SittingsScreen(edit past: Bool = false) at "/sittings" in Shell {
  live calendar = await Server.sittings.calendar()
  live rows = @calendar.sittings
    .filter(sitting => @past or @calendar.today <= sitting.details.results_on)
    .map(sitting => row_for(sitting, @calendar.today))
  live columns = [
    data_table.column("title", "Exam"),
    data_table.column("place", "Place"),
    data_table.column("closes_on", "Register by"),
    data_table.column("held_on", "Exam day"),
    data_table.column("results_on", "Results"),
    data_table.column("stage", "Stage"),
    data_table.actions_column("Actions"),
  ]
  live table = data_table.table(@rows, row => row.id, @columns, default_sort: "held_on")
  var open_form: Form? = none

  <title>"Sittings"</title>
  <header>
    <hgroup>
      <h1>"Exam sittings"</h1>
      <p>"Every offer's chances are counted from this calendar."</p>
    </hgroup>
    <button class="primary" on.click={@open_form = :adding(none)}>"Add a sitting"</button>
  </header>
  <data_table.DataTable table={@table} label="Sittings" empty="No sittings are coming up.">
    view filters() { <PastSwitch is_on={edit @past}/> }
    view cell(row, field) {
      match field {
        "closes_on" => "{locale.date(row.closes_on)}"
        "held_on" => "{locale.date(row.held_on)}"
        "results_on" => "{locale.date(row.results_on)}"
        "actions" => {
          if @calendar.sittings.first_where(it => it.id == row.id) is some(sitting) {
            <SittingMenu sitting={sitting} on.open={@open_form = value}/>
          }
        }
        else => "{@table.cell_text(row, field)}"
      }
    }
  </data_table.DataTable>
  match @open_form {
    some(:adding(like)) => <NewSittingDialog like={like} on.close={@open_form = none}/>
    some(:editing(id)) => {
      if @calendar.sittings.first_where(it => it.id == id) is some(sitting) {
        <EditSittingDialog sitting={sitting} on.close={@open_form = none}/>
      }
    }
    none => {}
  }
}

fn row_for(sitting: Sitting, today: time.Date) -> Row {
  SittingDetails { place, closes_on, held_on, results_on, .. } = sitting.details
  title = sitting.details.title()
  stage = sitting.stage(today).label
  Row { id: sitting.id, title, place, closes_on, held_on, results_on, stage }
}

view SittingMenu(sitting: Sitting, on.open: Form) {
  live name = sitting_name(sitting)
  live decision = calls.deciding_on(sitting)

  action cancel() {
    skip if running

    detail = "It will stop counting for every offer, even for nurses who are booked."
    if await dialog.confirm("Is {@name} canceled?", detail, accept: "Yes", decline: "No") {
      await Server.sittings.set_canceled(@decision.seen, true)
    }
  }

  action delete() {
    skip if running

    if await dialog.confirm("Delete {@name}?", accept: "Delete", is_destructive: true) {
      await Server.sittings.delete(@decision.seen)
    }
  }

  <menus.Menu class="ghost icon small" aria-label="Change {@name}">
    view label() { <Icon name={icons.ellipsis}/> }
    <menus.MenuItem on.click={on.open(:editing(sitting.id))}>"Edit"</menus.MenuItem>
    <menus.MenuItem on.click={on.open(:adding(sitting.details))}>"Add one like it"</menus.MenuItem>
    if sitting.is_canceled {
      <menus.MenuItem on.click={await Server.sittings.set_canceled(@decision.seen, false)}>
        "Put it back on"
      </menus.MenuItem>
    } else {
      <menus.MenuItem on.click={cancel()}>"Mark as canceled"</menus.MenuItem>
    }
    <menus.MenuItem on.click={delete()}>"Delete"</menus.MenuItem>
  </menus.Menu>
}
