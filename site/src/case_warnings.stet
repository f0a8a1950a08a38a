// The two warnings of awaited news: where each one shows, and what it says.
import locale
import time
import ../../share/placements { Case, Urgency }
import ../../share/reports { Entry }
import ./wording { sitting_name }

// A case's row on "More time", or the dialog of its letter.
pub type Spot = row | letter

data Showing { reprieve: Bool, sooner: Bool }

// Whether each warning shows, if the case has it. A row under "Check first" names its awaited news
// already, and an employer who has been asked or has said no gets no letter.
table shown_at(spot: Spot, urgency: Urgency) -> Showing {
  :letter | _                        => Showing { reprieve: true, sooner: true }
  :row    | :ask_soon                => Showing { reprieve: true, sooner: true }
  :row    | :ask_now or :check_first => Showing { reprieve: false, sooner: true }
  :row    | :asked or :refused       => Showing { reprieve: false, sooner: false }
}

pub view Warnings(case: Case, spot: Spot, today: time.Date) {
  showing = shown_at(spot, case.urgency)

  // A letter can be about several nurses.
  who: Text = match spot {
    :row => ""
    :letter => "{case.listed.nurse} ({case.listed.offer.terms.level.label}): "
  }

  if showing.reprieve and case.reprieve is some(entry) {
    <p class="alert warning reprieve">"{who}{reprieve_warning(entry, today)}"</p>
  }
  if showing.sooner and case.sooner is some(entry) {
    <p class="alert warning sooner">"{who}{sooner_warning(entry, today)}"</p>
  }
}

fn reprieve_warning(awaited: Entry, today: time.Date) -> Text {
  "More time may not be needed. {awaited.status(today).label} for {sitting_name(awaited.sitting)}."
}

fn sooner_warning(awaited: Entry, today: time.Date) -> Text {
  (news, sitting) = (awaited.status(today).label, awaited.sitting)
  "{news} for {sitting_name(sitting)}. Its results day, {locale.date(sitting.details.results_on)}, may be enough."
}
