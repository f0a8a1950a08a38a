// Shows a draft letter, for the coordinator to send from their own email.
import icons { Icon }
import time
import widgets/dialog
import widgets/tabs
import widgets/toasts
import ../../share/placements { Case, EmployerDetails }
import ./case_warnings { Warnings }
import ./letter { Language }

pub view LetterButton(to: EmployerDetails, cases: List<Case>, today: time.Date, sender: Str) {
  var is_open = false

  <button class="ghost end" aria-label="Draft a letter to {to.name}" on.click={@is_open = true}>
    <Icon name={icons.mail}/>
    "Draft a letter"
  </button>
  if @is_open {
    <LetterDialog to={to} cases={cases} today={today} sender={sender} on.close={@is_open = false}/>
  }
}

view LetterDialog(to: EmployerDetails, cases: List<Case>, today: time.Date, sender: Str, on.close) {
  var language = Language.english
  live draft = letter.draft(@language, to, cases, sender)

  action copy_letter() {
    skip if running

    if await Clipboard.write(@draft.body) {
      toasts.show("The letter has been copied.", kind: :success)
    } else {
      toasts.show("The browser wouldn't copy it, so select the text instead.", kind: :error)
    }
  }

  <dialog.Dialog class="form-dialog" aria-label="Letter to {to.name}" on.close={on.close()}>
    <h2>"Letter to {to.name}"</h2>
    <div class="stack">
      for case in cases key case.listed.offer.id {
        <Warnings case={case} spot={:letter} today={today}/>
      }
      <tabs.Tabs
        id="letter"
        aria-label="Language"
        items={Language.all}
        selected={@language}
        on.select={@language = value}
      >
        view label(choice) {
          if choice == :japanese { "Japanese" } else { "English" }
        }
      </tabs.Tabs>
      <tabs.Panel id="letter">
        <p class="letter" lang={if @language == :japanese { "ja" } else { "en" }}>
          {@draft.body}
        </p>
      </tabs.Panel>
      <small class="muted">"Once you've sent it, mark each offer as asked."</small>
      <div class="row">
        <button class="ghost end" on.click={on.close()}>"Close"</button>
        <button on.click={copy_letter()}>"Copy"</button>
        if to.email is some(address) {
          <a
            class="button primary"
            href="mailto:{address.text()}?subject={@draft.subject}&body={@draft.body}"
          >
            "Open in your email"
          </a>
        }
      </div>
    </div>
  </dialog.Dialog>
}
