// Phrases and badges that several screens use.
import locale
import time
import ../../share/chances { Standing }
import ../../share/exams { Sitting }
import ../../share/reports { Entry, Status }

// As in "JLPT N3 in Manila on Jul 4, 2027".
pub fn sitting_name(sitting: Sitting) -> Text {
  details = sitting.details
  "{details.title_and_place()} on {locale.date(details.held_on)}"
}

// This stays in days, since "next month" is too vague for a deadline.
pub fn days_away(day: time.Date, today: time.Date) -> Text {
  match time.days_between(today, day) {
    0 => "today"
    1 => "tomorrow"
    -1 => "yesterday"
    days if days > 0 => "in {days} days"
    days => "{-days} days ago"
  }
}

pub table tone(standing: Standing) -> Literal {
  :overdue or :no_chance     => "danger"
  :unsettled or :last_chance => "warning"
  :on_track                  => "primary"
  :met                       => "success"
  :closed                    => "muted"
}

pub view StandingBadge(standing: Standing) {
  <span class="badge {tone(standing)}">{standing.label}</span>
}

table status_tone(status: Status) -> Literal {
  :open or :applied => "muted"
  :booked           => "primary"
  :booking_unconfirmed or :result_missing or :pass_unconfirmed => "warning"
  :passed           => "success"
  :pass_too_early or :not_passed or :sat_another or :closed or :canceled => "muted"
}

pub view StatusBadge(entry: Entry, today: time.Date) {
  live status = entry.status(today)

  <span class="badges">
    <span class="badge {status_tone(@status)}">{@status.label}</span>
    if entry.was_sent_back() { <span class="badge danger">"Sent back"</span> }
  </span>
}
