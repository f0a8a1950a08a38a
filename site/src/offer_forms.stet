// The dialogs and the menu with which a coordinator enters and changes offers.
import calls
import editing { Draft }
import icons { Icon }
import router
import text_search
import widgets/combobox { Option }
import widgets/dialog
import widgets/menus
import ../../share/placements { ListedOffer, Offer, Terms }
import ../../src/employers
import ../../src/offers
import ../../src/people
import ./form_parts { FormButtons, FormDialog, LevelField }
import ./layout { Field }

pub view NewOfferDialog(on.close) {
  live everyone = Server.people.list()
  live all_employers = Server.employers.list()

  // Two nurses may share a name, so each is shown with their address.
  live nurse_options = @everyone
    ?.filter(it => it.role == :nurse and not it.is_disabled)
    .map(it => Option { value: it.id, label: "{it.name} ({it.email})" })
  live employer_options = @all_employers?.map(it => Option {
    value: it.id,
    label: "{it.details.name}, {it.details.city}",
  })

  var draft = Draft<Terms>.blank()

  action add(nurse_id: Text, employer_id: Text, terms: Terms) {
    skip if running

    _ = await Server.offers.add(nurse_id, employer_id, terms)
    router.push("/nurses/{nurse_id}")
  }

  <FormDialog title="Add an offer" on.close={on.close()}>
    <form edits={edit @draft} key={1} on.submit={add(form)}>
      if @nurse_options?.is_empty() == true or @employer_options?.is_empty() == true {
        <p class="alert warning">
          "First invite the nurse under People, and add the employer under Employers."
        </p>
      }
      <Picker label="Nurse" name="nurse_id" options={@nurse_options}/>
      <Picker label="Employer" name="employer_id" options={@employer_options}/>
      <TermsFields terms={edit @draft}/>
      <FormButtons submit="Add" on.cancel={on.close()}/>
    </form>
  </FormDialog>
}

view Picker(label: Str, name: HtmlName, options: List<Option>?) {
  var search = ""

  <div class="picker">
    <label>
      {label}
      <combobox.SearchableSelect
        name={name}
        options={options?.filter(option => text_search.contains(option.label, @search))}
        mode={:auto_highlight}
        on.search={@search = value}
        placeholder="Type to search"
        required
      />
    </label>
  </div>
}

view EditOfferDialog(offer: Offer, on.close) {
  var draft = Draft.of(offer.terms)

  <FormDialog title="Edit this offer" on.close={on.close()}>
    <form
      edits={edit @draft}
      key={offer.id}
      on.submit={
        await Server.offers.update(offer.id, form)
        on.close()
      }
    >
      <TermsFields terms={edit @draft}/>
      <FormButtons submit="Save" on.cancel={on.close()}/>
    </form>
  </FormDialog>
}

view TermsFields(edit terms: Draft<Terms>) {
  <div class="fields">
    <Field label="Position" value={edit @terms.position} required/>
    <LevelField label="Level needed" level={edit @terms.level}/>
    <Field label="Result needed by" type="date" value={edit @terms.deadline} required/>
  </div>
  <div>
    <label>"Note for the nurse (optional)" <textarea value={edit @terms.note}></textarea></label>
  </div>
}

pub view OfferMenu(listed: ListedOffer) {
  live decision = calls.deciding_on(listed.offer)
  var is_editing = false

  action delete() {
    skip if running

    question = "Delete {listed.nurse}'s offer from {listed.employer}?"
    detail = "If it was withdrawn or turned down, close it instead, which keeps it in the book."
    if await dialog.confirm(question, detail, accept: "Delete", is_destructive: true) {
      await Server.offers.delete(@decision.seen)
    }
  }

  <menus.Menu class="ghost icon" aria-label="Change the offer from {listed.employer}">
    view label() { <Icon name={icons.ellipsis}/> }
    <menus.MenuItem on.click={@is_editing = true}>"Edit"</menus.MenuItem>
    <menus.MenuItem
      on.click={await Server.offers.set_closed(@decision.seen, not listed.offer.is_closed)}
    >
      if listed.offer.is_closed { "Reopen" } else { "Close (withdrawn or turned down)" }
    </menus.MenuItem>
    <menus.MenuItem on.click={delete()}>"Delete"</menus.MenuItem>
  </menus.Menu>
  if @is_editing {
    <EditOfferDialog offer={listed.offer} on.close={@is_editing = false}/>
  }
}
