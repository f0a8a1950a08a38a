// A nurse's plan, and the parts of a line that the list of registrations shows too.
import locale
import time
import ../../share/plans { Line, Reasons, Stake, Step }
import ./wording { days_away, sitting_name }

// `on.open` is given the id of a sitting that the person wants to report on.
pub view Plan(title: Str, lines: List<Line>, today: time.Date, on.open: Text) {
  if lines.is_empty() { return }

  <div class="card plan">
    <hgroup>
      <h2>{title}</h2>
      <p>"One sitting for each exam day, picked to serve the most offers."</p>
    </hgroup>
    <ul class="list">
      for line in lines key line.sitting.id {
        name = sitting_name(line.sitting)
        <li class="report-row">
          <div class="report">
            <h3>{name}</h3>
            <NextStep reasons={line.reasons}/>
            <p class="last-day">{last_day(line.sitting.details.closes_on, today)}</p>
            <Stakes reasons={line.reasons}/>
          </div>
          <button
            aria-label="Open the report on {name}, from the plan"
            on.click={on.open(line.sitting.id)}
          >
            "Open the report"
          </button>
        </li>
      }
    </ul>
  </div>
}

pub fn last_day(closes_on: time.Date, today: time.Date) -> Text {
  "Last day to register: {locale.date(closes_on)}, {days_away(closes_on, today)}"
}

table step_tone(step: Step) -> Literal {
  :booked              => "success"
  :to_be_confirmed     => "warning"
  :switch or :register => "primary"
}

pub view NextStep(reasons: Reasons) {
  live others = reasons.instead_of.map(it => it.details.title_and_place())

  <p class="step">
    <span class="badge {step_tone(reasons.step)}">{reasons.step.label}</span>
    if not @others.is_empty() { " from {locale.list(@others)}" }
    if reasons.is_last_chance { " " <span class="badge danger">"Last chance"</span> }
  </p>
}

pub view Stakes(reasons: Reasons) {
  <div class="stakes">
    for stake in reasons.serves { <p>"Serves {offer_name(stake)}"</p> }
    for stake in reasons.if_extended {
      <p>"Serves {offer_name(stake)} " <span class="badge warning">"If extended"</span></p>
    }
    for stake in reasons.leaves_out { <p class="danger">"Leaves out {offer_name(stake)}"</p> }
  </div>
}

// A nurse can have several offers from one employer.
fn offer_name(stake: Stake) -> Text {
  "{stake.employer} ({stake.goal.level.label} by {locale.date(stake.goal.deadline)})"
}
