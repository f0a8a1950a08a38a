// The employers who should be asked for more time, each with the offers that need it.
import locale
import time
import ../../share/placements { Case, Urgency }
import ../../src/account
import ../../src/more_time
import ./case_warnings { Warnings }
import ./layout { Shell }
import ./letter_dialog { LetterButton }
import ./time_requests { RequestButton, RequestDialog, RequestHistory }
import ./wording { StandingBadge, days_away, sitting_name }

table heading(urgency: Urgency) -> (Str, Str) {
  :ask_now     => ("Ask now", "These offers have no exam chances left.")
  :check_first => ("Check first", "No chances are left, unless a report that's missing or unconfirmed says otherwise.")
  :asked       => ("Waiting for an answer", "Each deadline stays until you enter the answer.")
  :ask_soon    => ("One chance left", "You may want to ask before these nurses' last exam.")
  :refused     => ("Said no", "Ask again, or close the offer on the nurse's page.")
}

fn offers_letter(urgency: Urgency) -> Bool { urgency is not :asked | :refused }

view MoreTimeScreen() at "/more-time" in Shell {
  live found = await Server.more_time.list()
  live me = await Server.account.me()

  // The form is the screen's and not a row's, so that it stays open if news moves the row.
  var opened: Case? = none

  <title>"More time"</title>
  <hgroup>
    <h1>"Employers to ask for more time"</h1>
    <p>"Each date is the earliest that would help. The nearest deadline is first."</p>
  </hgroup>
  if @found.cases.is_empty() { <p class="empty">"No employer needs to be asked today."</p> }
  for urgency in Urgency.all {
    cases = @found.cases.filter(it => it.urgency == urgency)
    if cases.is_empty() { continue }
    (title, meaning) = heading(urgency)
    <section data-urgency={urgency.name}>
      <hgroup><h2>{title}</h2><p>{meaning}</p></hgroup>
      for id in Set.of(cases.map(it => it.employer.id)) {
        <EmployerCard
          cases={cases.filter(it => it.employer.id == id)}
          today={@found.today}
          sender={@me.name}
          on.open={@opened = value}
        />
      }
    </section>
  }
  if @opened is some(case) { <RequestDialog opened={case} on.close={@opened = none}/> }
}

view EmployerCard(cases: List<Case>, today: time.Date, sender: Str, on.open: Case) {
  first = cases.first() else return
  details = first.employer.details

  <div class="card employer">
    <div class="row">
      <hgroup>
        <h3>{details.name}</h3>
        <p>
          {details.city}
          if details.contact is some(contact) { " · {contact}" }
        </p>
      </hgroup>
      if offers_letter(first.urgency) {
        <LetterButton to={details} cases={cases} today={today} sender={sender}/>
      }
    </div>
    <ul class="list">
      for case in cases key case.listed.offer.id {
        <CaseRow case={case} today={today} on.open={on.open(case)}/>
      }
    </ul>
  </div>
}

view CaseRow(case: Case, today: time.Date, on.open) {
  live offer = case.listed.offer
  live deadline = @offer.terms.deadline

  <li class="case" tabindex="-1">
    <div class="who">
      <p class="row">
        <a href="/nurses/{@offer.nurse_id}">{case.listed.nurse}</a>
        <StandingBadge standing={case.listed.outlook.standing}/>
        if @offer.is_due_to_chase(today) {
          <span class="badge danger chase">"Chase the answer"</span>
        }
      </p>
      <small class="muted">
        "Needs {@offer.terms.level.label} by {locale.date(@deadline)}, {days_away(@deadline, today)}"
      </small>
    </div>
    <div class="suggestion">
      if case.urgency is :asked | :refused {
        <RequestHistory offer={@offer}/>
      } else if case.urgency == :check_first and case.unsettled is some(entry) {
        <p>{entry.status(today).label}</p>
        <small class="muted">{sitting_name(entry.sitting)}</small>
      } else if case.date_to_ask() is some(until) and case.helpful is some(entry) {
        <p>"Ask for " <strong>{locale.date(until)}</strong></p>
        <small class="muted">
          "The results day of {sitting_name(entry.sitting)}. "
          match entry.status(today) {
            :open => "Register by {locale.date(entry.sitting.details.closes_on)}."
            status => "{status.label}."
          }
        </small>
      } else {
        <p>"No date to suggest"</p>
        <small class="muted">"The calendar has no later sitting that would help."</small>
      }
    </div>
    if case.may_manage {
      <RequestButton listed={case.listed} on.open={on.open()}/>
    }
    <Warnings case={case} spot={:row} today={today}/>
  </li>
}
