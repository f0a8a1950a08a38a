// Sentences that explain an offer's count, and say what comes next.
import locale
import time
import ../../share/chances { Goal }
import ../../share/reports { Entry }
import ./wording { days_away, sitting_name }

pub fn advice(goal: Goal, entries: [Entry], today: time.Date) -> Text {
  if entries.first_where(entry => goal.is_met_by(entry, today)) is some(pass) {
    return "The pass in {sitting_name(pass.sitting)} is confirmed. Omedetō!"
  }

  var sentences = entries.filter(it => goal.hangs_on(it, today)).map(it => loose_end(it, today))
  if next_step(goal, entries, today) is some(step) { sentences.push(step) }
  if sentences.is_empty() { way_out(goal, entries, today) } else { sentences.join(" ") }
}

// Registration for the later sitting may close before the employer has answered.
fn way_out(goal: Goal, entries: [Entry], today: time.Date) -> Text {
  entry = goal.next_to_help(entries, today)
    else return "No sitting is left in time, and the calendar has no later one that would help."
  details = entry.sitting.details
  moving: Text = "Moving the deadline to {locale.date(details.results_on)}"
  if entry.status(today) == :passed {
    return "The pass came too late. {moving} would meet the offer."
  }

  hope: Text = "No sitting is left in time. {moving} would bring in {details.title()}"
  if entry.status(today) != :open { return "{hope}." }
  "{hope}, so register for that by {locale.date(details.closes_on)}."
}

fn loose_end(entry: Entry, today: time.Date) -> Text {
  name = sitting_name(entry.sitting)
  match entry.status(today) {
    :pass_unconfirmed => "The pass in {name} will meet this offer once it's confirmed."
    :booking_unconfirmed => "{name} will count once the registration is confirmed."
    else => "The results of {name} are out, and need to be reported."
  }
}

// Nobody is told to register for a day on which they already have an exam.
fn next_step(goal: Goal, entries: [Entry], today: time.Date) -> Text? {
  usable = entries.filter(entry => goal.counts(entry, today))
  taken_days = usable.filter(it => it.status(today) != :open).map(it => it.sitting.details.held_on)
  steps = usable
    .filter(it => it.status(today) != :open or not taken_days.has(it.sitting.details.held_on))
    .map(entry => step_for(entry, today))
  (day, step) = try steps.min()
  "Next: {step} {locale.date(day)}, {days_away(day, today)}."
}

fn step_for(entry: Entry, today: time.Date) -> (time.Date, Text) {
  details = entry.sitting.details
  exam: Text = "{details.title()} in {details.place}"
  if entry.status(today) == :open { return (details.closes_on, "register for {exam} by") }
  if today <= details.held_on { return (details.held_on, "sit {exam} on") }
  (details.results_on, "the results of {exam} come out on")
}

pub fn why_not_counted(goal: Goal, entry: Entry, today: time.Date) -> Text {
  details = entry.sitting.details
  if entry.sitting.is_canceled { return "Canceled" }
  if not goal.accepts_level(entry) { return "Below {goal.level.label}" }
  if goal.is_in_time(entry) { return entry.status(today).label }
  late_by = time.days_between(goal.deadline, details.results_on)
  "Results are {late_by.with_noun("day", "days")} too late"
}
