// Draws the sittings that matter to an offer on one scale of days, against its deadline.
import locale
import time
import ../../share/chances { Goal }
import ../../share/plans { Line }
import ../../share/reports { Entry }
import ./exam_table { EntryButton }
import ./wording { StatusBadge }

data Span { first: time.Date, last: time.Date }

// How far across the drawing a day is, in percent. A day that has passed is at the left edge.
fn Span.at(self, day: time.Date) -> Int {
  length = max(1, time.days_between(@first, @last))
  max(0, time.days_between(@first, day)) * 100 / length
}

// The first days of up to six months, evenly spaced.
fn Span.months(self) -> List<time.Date> {
  starts = @first.year_month().through(@last.year_month()).map(month => month.first_day())
  step = max(1, (starts.size - 1).ceil_div(6))
  starts.filter(day => day > @first and (day.year * 12 + day.month - 1) % step == 0)
}

pub view Timeline(
  goal: Goal,
  entries: List<Entry>,
  plan: List<Line>,
  today: time.Date,
  on.open: Text,
) {
  live last_result = entries.map(entry => entry.sitting.details.results_on).max() else today
  live span = Span { first: today, last: max(today, max(goal.deadline, @last_result)) }

  <div class="timeline">
    <div class="lane scale" aria-hidden="true">
      <p class="legend">
        <span><i class="window"></i>"Registration"</span>
        <span><i class="exam"></i>"Exam"</span>
        <span><i class="results"></i>"Results"</span>
        <span><i class="deadline"></i>"Deadline"</span>
      </p>
      <div class="track">
        for month in @span.months() key month {
          <small style.left="{@span.at(month)}%">
            if month.month == 1 { "{month.year}" } else { "{locale.date(month, :short_month)}" }
          </small>
        }
      </div>
    </div>
    for entry in entries key entry.sitting.id {
      is_picked = plan.any(line => line.sitting.id == entry.sitting.id)
      <Lane
        goal={goal}
        entry={entry}
        is_picked={is_picked}
        span={@span}
        on.open={on.open(entry.sitting.id)}
      />
    }
  </div>
}

view Lane(goal: Goal, entry: Entry, is_picked: Bool, span: Span, on.open) {
  live details = entry.sitting.details
  live today = span.first

  <div class="lane" class.uncounted={not goal.counts(entry, @today)}>
    <div class="sitting">
      <p class="row">
        <strong>"{@details.title()}, {@details.place}"</strong>
        <StatusBadge entry={entry} today={@today}/>
        if not goal.is_in_time(entry) { <span class="badge danger">"Too late"</span> }
      </p>
      <small class="muted">{dates(entry, is_picked, @today)}</small>
    </div>
    <div class="track" aria-hidden="true">
      <i class="beyond" style.left="{span.at(goal.deadline)}%"></i>
      <i class="rail" style.width="{span.at(@details.results_on)}%"></i>
      if @today <= @details.closes_on {
        <i class="window" style.width="{span.at(@details.closes_on)}%"></i>
      }
      if @today <= @details.held_on {
        <i class="exam" style.left="{span.at(@details.held_on)}%"></i>
      }
      <i class="results" style.left="{span.at(@details.results_on)}%"></i>
    </div>
    <div class="action"><EntryButton entry={entry} today={@today} on.open={on.open()}/></div>
  </div>
}

// "Register by" reads as advice, so it's only said of the plan's picks.
fn dates(entry: Entry, is_picked: Bool, today: time.Date) -> Text {
  details = entry.sitting.details
  rest: Text = "Exam {short(details.held_on, today)} · Results {short(details.results_on, today)}"
  if entry.status(today) != :open { return rest }
  closing = if is_picked { "Register by" } else { "Registration closes" }
  "{closing} {short(details.closes_on, today)} · {rest}"
}

fn short(day: time.Date, today: time.Date) -> Text {
  locale.date(day, if day.year == today.year { :month_and_day } else { :medium })
}
