// Sentences that explain an offer's count, and say what comes next.
import locale
import time
import ../../share/chances { Goal }
import ../../share/exams { Sitting }
import ../../share/extensions
import ../../share/placements { ListedOffer }
import ../../share/plans
import ../../share/plans { Line, Step }
import ../../share/reports { Entry }
import ./wording { days_away, sitting_name }

pub fn advice(listed: ListedOffer, entries: [Entry], plan: [Line], today: time.Date) -> Text {
  (offer, goal) = (listed.offer, listed.goal())
  if entries.first_where(entry => goal.is_met_by(entry, today)) is some(pass) {
    return "The pass in {sitting_name(pass.sitting)} is confirmed. Omedetō!"
  }

  var sentences = entries.filter(it => goal.hangs_on(it, today)).map(it => loose_end(it, today))
  if next_step(goal, entries, plan, today) is some(step) { sentences.push(step) }
  for line in plan.filter(it => it.reasons.leaves_out.any(stake => stake.offer_id == offer.id)) {
    sentences.push(left_out(goal, line.sitting))
  }

  if sentences.is_empty() { way_out(listed, entries, plan, today) } else { sentences.join(" ") }
}

fn left_out(goal: Goal, sitting: Sitting) -> Text {
  pick = sitting.details
  fault: Text = if not goal.accepts_exam(sitting) {
    "is not accepted by this employer"
  } else if pick.level.height < goal.level.height {
    "is below {goal.level.label}"
  } else {
    "reports after the deadline"
  }

  "The plan leaves this offer out on {locale.date(pick.held_on)}, since {pick.title_and_place()} {fault}."
}

// Registration for the later sitting may close before the employer has answered.
fn way_out(listed: ListedOffer, entries: [Entry], plan: [Line], today: time.Date) -> Text {
  entry = extensions.sitting_to_name(listed.goal(), entries, plans.picks(plan), today)
    else return "No sitting is left in time, and the calendar has no later one that would help."
  until = entry.sitting.details.results_on
  moving: Text = "Moving the deadline to {locale.date(until)}"
  if entry.status(today) == :passed {
    return "The pass came too late. {moving} would meet the offer."
  }

  hope: Text = "No sitting is left in time. {moving} would bring in"
  line = plan.first_where(it => {
    it.sitting.details.results_on <= until
      and it.reasons.if_extended.any(stake => stake.offer_id == listed.offer.id)
  }) else return "{hope} {entry.sitting.details.title()}."

  (pick, step) = (line.sitting.details, line.reasons.step)
  if not step.needs_registering { return "{hope} {pick.title()}." }
  "{hope} {pick.title()}, so {verb(step)} that by {locale.date(pick.closes_on)}."
}

fn verb(step: Step) -> Str {
  if step == :switch { "switch to" } else { "register for" }
}

fn loose_end(entry: Entry, today: time.Date) -> Text {
  name = sitting_name(entry.sitting)
  match entry.status(today) {
    :pass_unconfirmed => "The pass in {name} will meet this offer once it's confirmed."
    :booking_unconfirmed => "{name} will count once the registration is confirmed."
    else => "The results of {name} are out, and need to be reported."
  }
}

fn next_step(goal: Goal, entries: [Entry], plan: [Line], today: time.Date) -> Text? {
  usable = entries.filter(entry => goal.counts(entry, today))
  (day, step) = try usable.filter_map(entry => step_for(entry, plan, today)).min()
  "Next: {step} {locale.date(day)}, {days_away(day, today)}."
}

// Nobody is told to register for a sitting, or to sit it, unless their plan picks it.
fn step_for(entry: Entry, plan: [Line], today: time.Date) -> (time.Date, Text)? {
  details = entry.sitting.details
  exam = details.title_and_place()
  if today > details.held_on {
    return (details.results_on, "the results of {exam} come out on")
  }

  step = try plan.first_where(line => line.sitting.id == entry.sitting.id)?.reasons.step
  if step.needs_registering { return (details.closes_on, "{verb(step)} {exam} by") }
  (details.held_on, "sit {exam} on")
}

pub fn why_not_counted(goal: Goal, entry: Entry, today: time.Date) -> Text {
  details = entry.sitting.details
  if entry.sitting.is_canceled { return "Canceled" }
  if not goal.accepts_exam(entry.sitting) { return "Not accepted by this employer" }
  if not goal.accepts_level(entry) { return "Below {goal.level.label}" }
  if goal.is_in_time(entry) { return entry.status(today).label }
  late_by = time.days_between(goal.deadline, details.results_on)
  "Results are {late_by.with_noun("day", "days")} too late"
}
