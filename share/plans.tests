// Compares the plan with a slow model, which is written from the rules in NOTES.md.
import random
import ./exams { Level, SittingDetails }
import ./placements { Answer, Offer, Terms, TimeRequest }
import ./reports
import ./reports { News, Report, Review }
import ../src/examples { day, jlpt_july }

test "the plan is the model's, for any calendar, reports and offers" (seed: u32) {
  var rng = random.new(seed)
  for _ in 0..20 {
    (today, entries) = (date(rng.below(4)), draw_entries(edit rng))
    offers = draw_offers(edit rng, entries, today)
    expect plan(offers, entries, today) == model(offers, entries, today)
  }
}

test "of two places that differ only by an accent, the pick isn't just the first to be entered" {
  entries = each(["Binan", "Biñan"], ["Biñan", "Binan"]).map(place => {
    details = SittingDetails { ..jlpt_july(), place }
    Entry { sitting: Sitting { id: place, details, is_canceled: false, is_jlpt: true } }
  })

  goal = Goal { level: :n3, deadline: day("2027-09-30"), is_jlpt_only: false }
  need = Need {
    stake: Stake { offer_id: "1", employer: "Sakura", goal },
    hoped: goal,
    chance_days: [],
  }

  expect lines_for([need], entries, date(0)).map(line => line.sitting.id) == ["Binan"]
}

// ## Drawing a record
// There are few days, levels and names, so that ties and last days are common.

pub fn date(number: Int) -> time.Date { day("2027-03-01").plus_days(number) else panic("too far") }

const spellings: List<Text> = ["apo", "Binan", "Biñan", "cebu"]
const exam_names: List<Text> = ["j.test", "JLPT", "nat-test", "ñat-test"]

pub fn draw_entries(edit rng: random.Rng) -> List<Entry> {
  var entries = List<Entry>()
  for id in 0..rng.below(12) {
    held_on = 2 + rng.below(3)
    details = SittingDetails {
      exam: exam_names[rng.below(4)],
      level: Level.all[rng.below(3)],
      place: spellings[rng.below(4)],
      closes_on: date(held_on - rng.below(3)),
      held_on: date(held_on),
      results_on: date(held_on + rng.below(3)),
    }

    news = [News.passed, :failed, :missed][rng.below(3)]
    entries.push(Entry {
      sitting: Sitting {
        id: "{id}",
        details,
        is_canceled: rng.below(8) == 0,
        is_jlpt: details.exam == "JLPT",
      },
      registration: draw_report(edit rng, :registered, one_in: 3),
      result: draw_report(edit rng, news, one_in: 12),
    })
  }

  reports.with_spent_days(entries)
}

fn draw_report(edit rng: random.Rng, news: News, one_in: Int) -> Report? {
  if rng.below(one_in) > 0 { return none }
  Report { news, review: Review.all[rng.below(3)], reported_on: date(0) }
}

pub fn draw_offers(edit rng: random.Rng, entries: [Entry], today: time.Date) -> List<ListedOffer> {
  var offers = List<ListedOffer>()
  for id in 0..rng.below(4) {
    offer = draw_offer(edit rng, id)
    is_jlpt_only = rng.below(3) == 0
    outlook = offer.outlook(is_jlpt_only, entries, today)
    offers.push(ListedOffer {
      offer,
      nurse: "Ana",
      employer: "No. {id}",
      city: "Kobe",
      is_jlpt_only,
      outlook,
    })
  }

  offers
}

fn draw_offer(edit rng: random.Rng, id: Int) -> Offer {
  due = 1 + rng.below(6)
  request = TimeRequest {
    asked_on: date(0),
    was_due: date(due),
    asked_for: date(due + 1 + rng.below(3)),
    answer: if rng.below(3) == 0 { :refused } else { :waiting },
    has_lapsed: rng.below(4) == 0,
  }

  Offer {
    id: "{id}",
    nurse_id: "ana",
    employer_id: "{id}",
    terms: Terms { position: "Nurse", level: Level.all[rng.below(3)], deadline: date(due) },
    is_closed: rng.below(8) == 0,
    requests: if rng.below(3) == 0 { [request] } else { [] },
  }
}

// ## The model
// It uses the counting, which is proved, and nothing in plans.stet but the types.

pub fn model(offers: [ListedOffer], entries: [Entry], today: time.Date) -> List<Line> {
  running = offers.filter(it => not it.offer.is_closed and it.outlook.standing != :met)
  var lines = List<Line>()
  for exam_on in today.through(date(9)) {
    var best: Line? = none
    for entry in entries.filter(it => it.sitting.details.held_on == exam_on) {
      line = model_line(entry, running, entries, today)
      if line.reasons.serves.is_empty() and line.reasons.if_extended.is_empty() { continue }
      if best is not some(other) or is_preferred(line, other) { best = line }
    }

    if best is some(line) { lines.push(line) }
  }

  lines
}

fn is_preferred(a: Line, b: Line) -> Bool {
  (one, other) = (a.reasons, b.reasons)
  if one.serves.size != other.serves.size { return one.serves.size > other.serves.size }
  if one.if_extended.size != other.if_extended.size {
    return one.if_extended.size > other.if_extended.size
  }

  for step in [Step.booked, :to_be_confirmed] {
    if (one.step == step) != (other.step == step) { return one.step == step }
  }

  (x, y) = (a.sitting.details, b.sitting.details)
  if x.level != y.level { return x.level.label > y.level.label }  // N5 is the lowest.
  if x.closes_on != y.closes_on { return x.closes_on < y.closes_on }
  alphabetical(x) < alphabetical(y)
}

// An accent only matters between names that are otherwise the same.
pub fn alphabetical(details: SittingDetails) -> (Text, Text) {
  name: Text = "{details.exam} {details.place}"
  (name.replace("ñ", "n").lower_ascii(), name)
}

fn model_line(entry: Entry, running: [ListedOffer], entries: [Entry], today: time.Date) -> Line {
  var confirmed = copy entry
  if edit confirmed.registration is some(it) and it.review == :waiting { it.review = :confirmed }

  same_day = entries.filter(it => it.sitting.details.held_on == entry.sitting.details.held_on)
  others = same_day
    .filter(it => it.sitting.id != entry.sitting.id and not it.sitting.is_canceled)
    .filter(it => it.registration?.review is some(:waiting | :confirmed))
  var reasons = Reasons {
    step: :register,
    instead_of: [],
    serves: [],
    if_extended: [],
    leaves_out: [],
    is_last_chance: false,
  }

  if entry.registration?.review == :confirmed {
    reasons.step = :booked
  } else if entry.registration?.review == :waiting {
    reasons.step = :to_be_confirmed
  } else if not others.is_empty() {
    reasons.step = :switch
    reasons.instead_of = others.map(it => it.sitting)
  }

  for listed in running {
    goal = listed.goal()
    stake = Stake { offer_id: listed.offer.id, employer: listed.employer, goal }
    has_chance = same_day.any(it => goal.counts(it, today))
    if listed.is_jlpt_only and entry.sitting.details.exam != "JLPT" {
      if has_chance { reasons.leaves_out.push(stake) }
      continue
    }

    if goal.counts(confirmed, today) {
      reasons.serves.push(stake)
      if has_chance and listed.outlook.chances == 1 { reasons.is_last_chance = true }
      continue
    }

    if has_chance { reasons.leaves_out.push(stake) }
    deadline = later_deadline(listed, entries, today) else continue
    if (Goal { ..goal, deadline }).counts(confirmed, today) { reasons.if_extended.push(stake) }
  }

  Line { sitting: entry.sitting, reasons }
}

fn later_deadline(listed: ListedOffer, entries: [Entry], today: time.Date) -> time.Date? {
  if listed.offer.requests.last() is some(request) and not request.has_lapsed {
    return if request.answer == :waiting { request.asked_for } else { none }
  }

  if listed.outlook.chances > 0 { return none }
  listed.goal().date_to_ask(entries, today)
}
