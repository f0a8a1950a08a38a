// Draws a nurse's calendar, reports and offers at random, for the tests that compare with a model.
import random
import time
import ./exams { Level, SittingDetails }
import ./placements { ListedOffer, Offer, Terms, TimeRequest }
import ./reports { Entry, News, Report, Review }
import ../src/examples { as_saved, day }

// There are few days, levels and names, so that ties and last days are common.

pub fn date(number: Int) -> time.Date { day("2027-03-01").plus_days(number) else panic("too far") }

const spellings: List<Text> = ["apo", "Binan", "Biñan", "cebu"]
const exam_names: List<Text> = ["j.test", "JLPT", "nat-test", "ñat-test"]

pub fn draw_entries(edit rng: random.Rng) -> List<Entry> {
  var entries = List<Entry>()
  for id in 0..rng.below(12) {
    held_on = 2 + rng.below(3)
    details = SittingDetails {
      exam: exam_names[rng.below(4)],
      level: Level.all[rng.below(3)],
      place: spellings[rng.below(4)],
      closes_on: date(held_on - rng.below(3)),
      held_on: date(held_on),
      results_on: date(held_on + rng.below(3)),
    }

    news = [News.passed, :failed, :missed][rng.below(3)]
    entries.push(Entry {
      sitting: as_saved("{id}", details, is_canceled: rng.below(8) == 0),
      registration: draw_report(edit rng, :registered, one_in: 3),
      result: draw_report(edit rng, news, one_in: 12),
    })
  }

  reports.with_spent_days(entries)
}

fn draw_report(edit rng: random.Rng, news: News, one_in: Int) -> Report? {
  if rng.below(one_in) > 0 { return none }
  Report { news, review: Review.all[rng.below(3)], reported_on: date(0) }
}

pub fn draw_offers(edit rng: random.Rng, entries: [Entry], today: time.Date) -> List<ListedOffer> {
  var offers = List<ListedOffer>()
  for id in 0..rng.below(4) {
    offer = draw_offer(edit rng, id)
    is_jlpt_only = rng.below(3) == 0
    outlook = offer.outlook(is_jlpt_only, entries, today)
    offers.push(ListedOffer {
      offer,
      nurse: "Ana",
      employer: "No. {id}",
      city: "Kobe",
      is_jlpt_only,
      outlook,
    })
  }

  offers
}

fn draw_offer(edit rng: random.Rng, id: Int) -> Offer {
  due = 1 + rng.below(6)
  request = TimeRequest {
    asked_on: date(0),
    was_due: date(due),
    asked_for: date(due + 1 + rng.below(3)),
    answer: if rng.below(3) == 0 { :refused } else { :waiting },
    has_lapsed: rng.below(4) == 0,
  }

  Offer {
    id: "{id}",
    nurse_id: "ana",
    employer_id: "{id}",
    terms: Terms { position: "Nurse", level: Level.all[rng.below(3)], deadline: date(due) },
    is_closed: rng.below(8) == 0,
    requests: if rng.below(3) == 0 { [request] } else { [] },
  }
}
