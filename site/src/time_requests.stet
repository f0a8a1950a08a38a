// Noting a request for more time and its answer, and the history of those on an offer.
import calls
import locale
import time
import ../../share/exams { Day }
import ../../share/placements { ListedOffer, Offer, TimeRequest }
import ../../src/more_time
import ./form_parts { FormButtons, FormDialog }
import ./layout { Field }

pub view RequestHistory(offer: Offer) {
  if not offer.requests.is_empty() {
    <ul class="history">
      for i, request in offer.requests key i {
        is_current = i == offer.requests.size - 1 and offer.awaits_answer()
        <li>"{asked(request)} {answered(request, is_current)}"</li>
      }
    </ul>
  }
}

pub fn asked(request: TimeRequest) -> Text {
  "On {locale.date(request.asked_on)}, the employer was asked to wait until {locale.date(request.asked_for)}."
}

fn answered(request: TimeRequest, is_current: Bool) -> Text {
  match request.answer {
    :waiting => if is_current {
      "They haven't answered yet."
    } else {
      "The deadline has changed since."
    }
    :agreed(until) => "They agreed to {locale.date(until)}."
    :refused => "They said no."
  }
}

// `suggested` is the day that the form starts with.
pub view RequestButton(listed: ListedOffer, suggested: time.Date?) {
  live about = "{listed.nurse}'s offer from {listed.employer}"
  var is_open = false

  if listed.offer.awaits_answer() {
    <button aria-label="Enter the answer on {@about}" on.click={@is_open = true}>
      "Enter their answer"
    </button>
  } else {
    <button aria-label="Mark {@about} as asked" on.click={@is_open = true}>"Mark as asked"</button>
  }
  if @is_open {
    <FormDialog title="More time for {@about}" on.close={@is_open = false}>
      if listed.offer.current_request() is some(request) and request.answer == :waiting {
        <AnswerForm offer={listed.offer} request={request} on.close={@is_open = false}/>
      } else {
        <AskForm offer={listed.offer} suggested={suggested} on.close={@is_open = false}/>
      }
    </FormDialog>
  }
}

view AskForm(offer: Offer, suggested: time.Date?, on.close) {
  live decision = calls.deciding_on(offer)

  <form
    on.submit={
      await Server.more_time.ask(@decision.seen, form)
      await on.close()
    }
  >
    <p>
      "The deadline is {locale.date(offer.terms.deadline)}, and stays so until the employer agrees. This doesn't write to them."
    </p>
    <Field
      label="You asked them to wait until"
      name="until"
      type="date"
      value={suggested}
      required
    />
    <FormButtons submit="Mark as asked" on.cancel={on.close()}/>
  </form>
}

type Outcome = agreed | refused | never_asked

view AnswerForm(offer: Offer, request: TimeRequest, on.close) {
  live decision = calls.deciding_on(offer)
  var outcome = Outcome.agreed

  action save(until: Day?) {
    skip if running

    match @outcome {
      :agreed => {
        day = until else fail calls.invalid("Enter the new deadline.", field: "until")
        await Server.more_time.agree(@decision.seen, day)
      }
      :refused => await Server.more_time.refuse(@decision.seen)
      :never_asked => await Server.more_time.forget(@decision.seen)
    }

    await on.close()
  }

  <form on.submit={save(form)}>
    <p>{asked(request)}</p>
    <label>
      "Their answer"
      <select value={edit @outcome}>
        <option value="agreed">"They agreed"</option>
        <option value="refused">"They said no"</option>
        <option value="never_asked">"They weren't asked after all"</option>
      </select>
    </label>
    if @outcome == :agreed {
      <Field label="New deadline" name="until" type="date" value={request.asked_for} required/>
    }
    <FormButtons submit="Save" on.cancel={on.close()}/>
  </form>
}
