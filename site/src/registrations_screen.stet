// Who still has to register for each sitting.
import fields
import locale
import time
import extra/data_table
import widgets/toasts
import ../../src/registrations { Group }
import ../../src/reminders
import ./layout { Shell }
import ./plan { NextStep, Stakes, last_day }
import ./wording { sitting_name }

view RegistrationsScreen() at "/registrations" in Shell {
  live found = await Server.registrations.list()
  live unreachable_ids = await Server.reminders.unreachable()
  live unreachable = Set.of(@unreachable_ids)

  <title>"Registrations"</title>
  <hgroup>
    <h1>"Registrations"</h1>
    <p>"What each nurse's plan still needs. The earliest last day to register is first."</p>
  </hgroup>
  if @found.groups.is_empty() { <p class="empty">"No plan needs attention today."</p> }
  for group in @found.groups key group.sitting.id {
    <SittingGroup group={group} unreachable={@unreachable} today={@found.today}/>
  }
}

data Nurse { id: Text, name: Text }

Nurse is fields.Fields

view SittingGroup(group: Group, unreachable: Set<Text>, today: time.Date) {
  live name = sitting_name(group.sitting)
  live nurses = group.rows.map(row => Nurse { id: row.nurse_id, name: row.nurse })
  live columns = [
    data_table.column("name", "Nurse", sortable: false, cell_class: "wrap"),
    data_table.column("step", "Step", has_data: false),
    data_table.column("offers", "Offers", has_data: false),
    data_table.column("reminded", "Reminded", has_data: false),
  ]
  live table = data_table.table(@nurses, nurse => nurse.id, @columns)

  action remind() {
    skip if running

    tally = await Server.reminders.send(group.sitting.id)
    toasts.show("{tally.reminded} reminded and {tally.skipped} skipped.")
  }

  <section class="registrations">
    <header>
      <hgroup>
        <h2>{@name}</h2>
        <p>{last_day(group.sitting.details.closes_on, today)}</p>
      </hgroup>
      if group.rows.any(row => row.reasons.step.needs_registering) {
        <button aria-label="Remind them of {@name}" disabled={remind.running} on.click={remind()}>
          "Remind them"
        </button>
      }
    </header>
    <data_table.Table table={@table} label={@name}>
      view cell(nurse, field) {
        row = group.rows.first_where(it => it.nurse_id == nurse.id) else return
        match field {
          "name" => <a class="row-link" href="/nurses/{row.nurse_id}">{row.nurse}</a>
          "step" => <NextStep reasons={row.reasons}/>
          "offers" => <Stakes reasons={row.reasons}/>
          else => <Reminded
            on_day={row.reminded_on}
            is_unreachable={unreachable.has(row.nurse_id)}
          />
        }
      }
    </data_table.Table>
    if @table.page_count > 1 {
      <data_table.Footer table={@table} label="Pages of {@name}"/>
    }
  </section>
}

view Reminded(on_day: time.Date?, is_unreachable: Bool) {
  <span class="badges reminded">
    if on_day is some(day) { <span>{locale.date(day)}</span> }
    if is_unreachable { <span class="badge warning">"Can't be mailed"</span> }
  </span>
}
