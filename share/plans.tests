import random
import ./drawn_records { date, draw_entries, draw_offers }
import ./exams { SittingDetails }
import ./plan_model
import ../src/examples { as_saved, jlpt_july, n3_by }

test "the plan is the model's, for any calendar, reports and offers" (seed: u32) {
  var rng = random.new(seed)
  for _ in 0..20 {
    (today, entries) = (date(rng.below(4)), draw_entries(edit rng))
    offers = draw_offers(edit rng, entries, today)
    expect plan(offers, entries, today) == plan_model.plan(offers, entries, today)
  }
}

test "of two places that differ only by an accent, the pick isn't just the first to be entered" {
  entries = each(["Binan", "Biñan"], ["Biñan", "Binan"]).map(place => {
    Entry { sitting: as_saved(place, SittingDetails { ..jlpt_july(), place }) }
  })

  goal = n3_by("2027-09-30")
  need = Need {
    stake: Stake { offer_id: "1", employer: "Sakura", goal },
    hoped: goal,
    chance_days: [],
  }

  expect lines_for([need], entries, date(0)).map(line => line.sitting.id) == ["Binan"]
}
