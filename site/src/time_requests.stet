// Noting a request for more time and its answer, and the history of those on an offer.
import calls
import locale
import time
import ../../share/exams { Day }
import ../../share/placements { Case, ListedOffer, Offer, TimeRequest }
import ../../src/more_time
import ../../src/records
import ./form_parts { FormButtons, FormDialog }
import ./layout { Field }

pub view RequestHistory(offer: Offer) {
  if not offer.requests.is_empty() {
    <ul class="history">
      for i, request in offer.requests key i {
        is_current = i == offer.requests.size - 1 and offer.awaits_answer()
        <li>"{asked(request)} {answered(request, is_current)}"</li>
      }
    </ul>
  }
}

pub fn asked(request: TimeRequest) -> Text {
  "On {locale.date(request.asked_on)}, the employer was asked to wait until {locale.date(request.asked_for)}."
}

fn answered(request: TimeRequest, is_current: Bool) -> Text {
  match request.answer {
    :waiting => if is_current {
      "They haven't answered yet."
    } else {
      "The deadline has changed since."
    }
    :agreed(until) => "They agreed to {locale.date(until)}."
    :refused => "They said no."
  }
}

fn about(listed: ListedOffer) -> Text { "{listed.nurse}'s offer from {listed.employer}" }

pub view RequestButton(listed: ListedOffer, on.open) {
  if listed.offer.awaits_answer() {
    <button aria-label="Enter the answer on {about(listed)}" on.click={on.open()}>
      "Enter their answer"
    </button>
  } else {
    <button aria-label="Mark {about(listed)} as asked" on.click={on.open()}>"Mark as asked"</button>
  }
}

// `opened` is the row as it was when its button was pressed, which decides the form and its first
// date. Only the offer is kept up to date, and not from the list, since news can take it off that.
pub view RequestDialog(opened: Case, on.close) {
  live was = opened.listed.offer
  live record = Server.records.of_nurse(@was.nurse_id)
  live offer = @record?.offers.first_where(it => it.offer.id == @was.id)?.offer else @was

  <FormDialog title="More time for {about(opened.listed)}" on.close={on.close()}>
    if @was.current_request() is some(request) and request.answer == :waiting {
      <AnswerForm offer={@offer} asked_for={request.asked_for} on.close={on.close()}/>
    } else {
      <AskForm offer={@offer} suggested={opened.date_to_ask()} on.close={on.close()}/>
    }
  </FormDialog>
}

view AskForm(offer: Offer, suggested: time.Date?, on.close) {
  live decision = calls.deciding_on(offer)

  <form
    on.submit={
      await Server.more_time.ask(@decision.seen, form)
      await on.close()
    }
  >
    <p>
      "The deadline is {locale.date(offer.terms.deadline)}, and stays so until the employer agrees. This doesn't write to them."
    </p>
    <Field
      label="You asked them to wait until"
      name="until"
      type="date"
      value={suggested}
      required
    />
    <FormButtons submit="Mark as asked" on.cancel={on.close()}/>
  </form>
}

type Outcome = agreed | refused | never_asked

view AnswerForm(offer: Offer, asked_for: time.Date, on.close) {
  live decision = calls.deciding_on(offer)
  var outcome = Outcome.agreed
  var typed: time.Date? = asked_for  // This outlasts its field, which only an agreement has.

  action save(until: Day?) {
    skip if running

    match @outcome {
      :agreed => {
        day = until else fail calls.invalid("Enter the new deadline.", field: "until")
        await Server.more_time.agree(@decision.seen, day)
      }
      :refused => await Server.more_time.refuse(@decision.seen)
      :never_asked => await Server.more_time.forget(@decision.seen)
    }

    await on.close()
  }

  <form on.submit={save(form)}>
    if offer.requests.last() is some(request) { <p>{asked(request)}</p> }
    <label>
      "Their answer"
      <select value={edit @outcome}>
        <option value="agreed">"They agreed"</option>
        <option value="refused">"They said no"</option>
        <option value="never_asked">"They weren't asked after all"</option>
      </select>
    </label>
    if @outcome == :agreed {
      <Field label="New deadline" name="until" type="date" value={edit @typed} required/>
    }
    <FormButtons submit="Save" on.cancel={on.close()}/>
  </form>
}
