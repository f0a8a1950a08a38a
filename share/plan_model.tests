// A slow model of the plan, which is written from the rules in NOTES.md. It uses the counting,
// which is proved, and nothing in plans.stet but the types.
import time
import ./chances { Goal }
import ./drawn_records { date }
import ./exams { SittingDetails }
import ./extensions
import ./placements { ListedOffer }
import ./plans { Line, Reasons, Stake, Step }
import ./reports { Entry }

pub fn plan(offers: [ListedOffer], entries: [Entry], today: time.Date) -> List<Line> {
  running = offers.filter(it => not it.offer.is_closed and it.outlook.standing != :met)
  var lines = List<Line>()
  for exam_on in today.through(date(9)) {
    var best: Line? = none
    for entry in entries.filter(it => it.sitting.details.held_on == exam_on) {
      line = model_line(entry, running, entries, today)
      if line.reasons.serves.is_empty() and line.reasons.if_extended.is_empty() { continue }
      if best is not some(other) or is_preferred(line, other) { best = line }
    }

    if best is some(line) { lines.push(line) }
  }

  lines
}

fn is_preferred(a: Line, b: Line) -> Bool {
  (one, other) = (a.reasons, b.reasons)
  if one.serves.size != other.serves.size { return one.serves.size > other.serves.size }
  if one.if_extended.size != other.if_extended.size {
    return one.if_extended.size > other.if_extended.size
  }

  for step in [Step.booked, :to_be_confirmed] {
    if (one.step == step) != (other.step == step) { return one.step == step }
  }

  (x, y) = (a.sitting.details, b.sitting.details)
  if x.level != y.level { return x.level.label > y.level.label }  // N5 is the lowest.
  if x.closes_on != y.closes_on { return x.closes_on < y.closes_on }
  alphabetical(x) < alphabetical(y)
}

// An accent only matters between names that are otherwise the same.
pub fn alphabetical(details: SittingDetails) -> (Text, Text) {
  name: Text = "{details.exam} {details.place}"
  (name.replace("ñ", "n").lower_ascii(), name)
}

fn model_line(entry: Entry, running: [ListedOffer], entries: [Entry], today: time.Date) -> Line {
  var confirmed = copy entry
  if edit confirmed.registration is some(it) and it.review == :waiting { it.review = :confirmed }

  same_day = entries.filter(it => it.sitting.details.held_on == entry.sitting.details.held_on)
  others = same_day
    .filter(it => it.sitting.id != entry.sitting.id and not it.sitting.is_canceled)
    .filter(it => it.registration?.review is some(:waiting | :confirmed))
  var reasons = Reasons {
    step: :register,
    instead_of: [],
    serves: [],
    if_extended: [],
    leaves_out: [],
    is_last_chance: false,
  }

  if entry.registration?.review == :confirmed {
    reasons.step = :booked
  } else if entry.registration?.review == :waiting {
    reasons.step = :to_be_confirmed
  } else if not others.is_empty() {
    reasons.step = :switch
    reasons.instead_of = others.map(it => it.sitting)
  }

  for listed in running {
    goal = listed.goal()
    stake = Stake { offer_id: listed.offer.id, employer: listed.employer, goal }
    has_chance = same_day.any(it => goal.counts(it, today))
    if listed.is_jlpt_only and entry.sitting.details.exam != "JLPT" {
      if has_chance { reasons.leaves_out.push(stake) }
      continue
    }

    if goal.counts(confirmed, today) {
      reasons.serves.push(stake)
      if has_chance and listed.outlook.chances == 1 { reasons.is_last_chance = true }
      continue
    }

    if has_chance { reasons.leaves_out.push(stake) }
    deadline = later_deadline(listed, entries, today) else continue
    if (Goal { ..goal, deadline }).counts(confirmed, today) { reasons.if_extended.push(stake) }
  }

  Line { sitting: entry.sitting, reasons }
}

fn later_deadline(listed: ListedOffer, entries: [Entry], today: time.Date) -> time.Date? {
  if listed.offer.requests.last() is some(request) and not request.has_lapsed {
    return if request.answer == :waiting { request.asked_for } else { none }
  }

  if listed.outlook.chances > 0 { return none }
  extensions.date_to_ask(listed.goal(), entries, today)
}
