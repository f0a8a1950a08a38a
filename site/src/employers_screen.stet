// The coordinators' list of employers.
import calls
import editing { Draft }
import fields
import icons { Icon }
import extra/data_table
import widgets/dialog
import widgets/menus
import ../../share/placements { Employer, EmployerDetails }
import ../../src/employers
import ./form_parts { FormButtons, FormDialog }
import ./layout { Field, Shell }

data Row { id: Text, name: Text, city: Text, contact: Text, email: Text, accepts: Text }

Row is fields.Fields

view EmployersScreen() at "/employers" in Shell {
  live everyone = await Server.employers.list()
  live rows = @everyone.map(row_for)
  live columns = [
    data_table.column("name", "Employer", cell_class: "wrap"),
    data_table.column("city", "City"),
    data_table.column("contact", "Contact"),
    data_table.column("email", "Email"),
    data_table.column("accepts", "Accepts"),
    data_table.actions_column("Actions"),
  ]
  live table = data_table.table(@rows, row => row.id, @columns, default_sort: "name")
  var is_adding = false
  var editing_id: Text? = none

  <title>"Employers"</title>
  <header>
    <hgroup>
      <h1>"Employers"</h1>
      <p>
        "Nurses see an employer's name, city and which exams they accept, and only on their own offers."
      </p>
    </hgroup>
    <button class="primary" on.click={@is_adding = true}>"Add an employer"</button>
  </header>
  <data_table.DataTable table={@table} label="Employers" empty="There are no employers yet.">
    view cell(row, field) {
      if field != "actions" {
        "{@table.cell_text(row, field)}"
      } else if @everyone.first_where(it => it.id == row.id) is some(employer) {
        <EmployerMenu employer={employer} on.edit={@editing_id = row.id}/>
      }
    }
  </data_table.DataTable>
  if @is_adding { <NewEmployerDialog on.close={@is_adding = false}/> }
  if @everyone.first_where(it => it.id == @editing_id) is some(employer) {
    <EditEmployerDialog employer={employer} on.close={@editing_id = none}/>
  }
}

fn row_for(employer: Employer) -> Row {
  EmployerDetails { name, city, contact, email, is_jlpt_only } = employer.details
  address = email.map(it => "{it}") else ""
  accepts = if is_jlpt_only { "JLPT only" } else { "Any exam" }
  Row { id: employer.id, name, city, contact: contact else "", email: address, accepts }
}

view EmployerMenu(employer: Employer, on.edit) {
  live name = employer.details.name
  live decision = calls.deciding_on(employer)

  action delete() {
    skip if running

    if await dialog.confirm("Delete {@name}?", accept: "Delete", is_destructive: true) {
      await Server.employers.delete(@decision.seen)
    }
  }

  <menus.Menu class="ghost icon small" aria-label="Change {@name}">
    view label() { <Icon name={icons.ellipsis}/> }
    <menus.MenuItem on.click={on.edit()}>"Edit"</menus.MenuItem>
    <menus.MenuItem on.click={delete()}>"Delete"</menus.MenuItem>
  </menus.Menu>
}

view NewEmployerDialog(on.close) {
  var draft = Draft<EmployerDetails>.blank()

  <FormDialog title="Add an employer" on.close={on.close()}>
    <form
      edits={edit @draft}
      key={1}
      on.submit={
        _ = await Server.employers.add(form)
        on.close()
      }
    >
      <EmployerFields details={edit @draft}/>
      <FormButtons submit="Add" on.cancel={on.close()}/>
    </form>
  </FormDialog>
}

view EditEmployerDialog(employer: Employer, on.close) {
  var draft = Draft.of(employer.details)

  <FormDialog title="Edit this employer" on.close={on.close()}>
    <form
      edits={edit @draft}
      key={employer.id}
      on.submit={
        await Server.employers.update(employer.id, form)
        on.close()
      }
    >
      <EmployerFields details={edit @draft}/>
      <FormButtons submit="Save" on.cancel={on.close()}/>
    </form>
  </FormDialog>
}

view EmployerFields(edit details: Draft<EmployerDetails>) {
  <div class="fields">
    <Field label="Name" value={edit @details.name} required autofocus/>
    <Field label="City" value={edit @details.city} required/>
  </div>
  <div class="fields">
    <Field label="Who to write to (optional)" value={edit @details.contact}/>
    <Field label="Their email (optional)" type="email" value={edit @details.email}/>
  </div>
  <div>
    <label>
      <input type="checkbox" aria-describedby="jlpt-hint" checked={edit @details.is_jlpt_only}/>
      "Accepts only the JLPT"
    </label>
    <small id="jlpt-hint" class="muted">
      "A sitting is the JLPT if its exam's name is “JLPT”, whatever its case or the width of its letters. Any other name is another exam. This applies at once to all of this employer's offers."
    </small>
  </div>
}
