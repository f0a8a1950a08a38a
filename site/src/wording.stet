// Phrases and badges that several screens use.
import locale
import time
import ../../share/chances { Standing }
import ../../share/exams { Sitting }

// As in "JLPT N3 in Manila on Jul 4, 2027".
pub fn sitting_name(sitting: Sitting) -> Text {
  details = sitting.details
  "{details.title()} in {details.place} on {locale.date(details.held_on)}"
}

// This stays in days, since "next month" is too vague for a deadline.
pub fn days_away(day: time.Date, today: time.Date) -> Text {
  match time.days_between(today, day) {
    0 => "today"
    1 => "tomorrow"
    -1 => "yesterday"
    days if days > 0 => "in {days} days"
    days => "{-days} days ago"
  }
}

pub table tone(standing: Standing) -> Literal {
  :overdue or :no_chance     => "danger"
  :unsettled or :last_chance => "warning"
  :on_track                  => "primary"
  :met                       => "success"
  :closed                    => "muted"
}

pub view StandingBadge(standing: Standing) {
  <span class="badge {tone(standing)}">{standing.label}</span>
}
