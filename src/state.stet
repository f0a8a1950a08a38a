// What the server saves, and the rules that every change to it has to follow.
import time
import server/members
import server/private_rows { Private }
import server/saved_state
import server/store
import ./book
import ./roles { Role }
import ./rows {
  OfferIndexes, ReportIndexes, ReportKey, SavedEmployer, SavedOffer, SavedReport, SavedSitting,
}
import ./rules
import ./today

pub type UserName = Text
  where not it.is_blank() and it.char_count() <= 100, "Enter a name of up to 100 characters."

pub type State {
  pub names: store.Table<Text, UserName> = store.Table(),           // by account id
  pub sittings: store.Table<Text, SavedSitting> = store.Table(),    // by id
  pub employers: store.Table<Text, SavedEmployer> = store.Table(),  // by id

  // By id. A private row's owner is the nurse whom it's about.
  pub offers: store.Table<Text, Private<SavedOffer>, store.InMemory, OfferIndexes> = store.Table(),
  pub reports: store.Table<ReportKey, Private<SavedReport>, store.InMemory, ReportIndexes> =
    store.Table(),

  // The day of the latest reminder, by sitting and then nurse.
  pub reminders: store.Table<(Text, Text), time.Date> = store.Table(),
}

pub State is store.Tables

pub const database = saved_state.Database<State>.new()

// Users sign in with an email address that they've shown is theirs. Their session is in a cookie.
pub const store_options: saved_state.Options = saved_state.Options {
  members: members.Options {
    token_transport: :cookie,
    names: :confirmed_emails,
    top_role: Role.admin.rank(),  // This lets one admin remove another who has left.
  },
}

pub State is saved_state.Stored {
  keeps_members = true
  keeps_jobs = true
  staff_role = Role.coordinator.rank()  // The lowest rank for an export that takes `Staff`.

  // A change that breaks one of these saves nothing. For a `keeps_rule`, `stet prove` shows that no
  // mutation tries to.
  fn rules(before: State, after: State, edit tx: saved_state.Tx) {
    // A new table won't compile until it's listed here, so give it a rule first.
    State { names: _, sittings: _, employers: _, offers: _, reports: _, reminders: _ } = after
    author = rules.Author { id: tx.user_id, is_coordinator: tx.role >= Role.coordinator.rank() }

    kept_names = tx.keeps_rule(
      "only a coordinator sets someone else's name",
      rules.only_own_name(before, after, author),
    )
    proved require kept_names

    kept_calendar = tx.keeps_rule(
      "only a coordinator changes sittings and employers",
      rules.calendar_by_coordinator(before, after, author),
    )
    proved require kept_calendar

    kept_sittings = tx.keeps_rule(
      "nobody changes a sitting that they have a report on",
      rules.sittings_by_another(before, after, author),
    )
    proved require kept_sittings

    kept_offers = tx.keeps_rule(
      "only a coordinator changes an offer, and never their own",
      rules.offers_by_another(before, after, author),
    )
    proved require kept_offers

    kept_requests = tx.keeps_rule(
      "an offer's requests lapse when its deadline moves",
      rules.requests_lapse(before, after),
    )
    proved require kept_requests

    // The mutations leave this refusal to the rule.
    tx.guard_rule(
      "no offer is made the twin of another",
      rules.no_new_twin_offers(before, after),
      message: "That offer is already in the book.",
    )

    kept_reports = tx.keeps_rule(
      "a nurse changes only their own reports",
      rules.only_own_reports(before, after, author),
    )
    proved require kept_reports

    kept_reviews = tx.keeps_rule(
      "nobody confirms their own report, or changes it once it's confirmed",
      rules.no_own_review(before, after, author),
    )
    proved require kept_reviews

    kept_dates = tx.keeps_rule(
      "no result is reported before it's known",
      rules.none_too_early(before, after, tx.now),
    )
    proved require kept_dates

    kept_days = tx.keeps_rule(
      "no pass or fail is reported or confirmed while its nurse has another for that exam day",
      rules.one_exam_a_day(before, after),
    )
    proved require kept_days

    kept_misses = tx.keeps_rule(
      "no missed exam is left standing for a day after it was reported",
      rules.none_missed_ahead(before, after),
    )
    proved require kept_misses

    kept_sat = tx.keeps_rule(
      "a sitting with a pass or a fail isn't canceled, and its results aren't put off past today",
      rules.sat_sittings_stand(before, after, tx.now),
    )
    proved require kept_sat

    kept_levels = tx.keeps_rule(
      "a sitting that has reports stays, at the same level",
      rules.levels_stay(before, after),
    )
    proved require kept_levels

    kept_reminders = tx.keeps_rule(
      "only a coordinator reminds someone of a sitting, and never twice in seven days",
      rules.reminders_are_spaced(before, after, author, tx.now),
    )
    proved require kept_reminders

    // Only the tests that break a rule on purpose skip these, as package.stet makes sure.
    if not tx.skips_proof {
      spec day = today.in_manila(tx.now)
      proved require if rules.sat_results_are_out(before, day) {
        rules.sat_results_are_out(after, day)
      }

      proved require rules.reported_sittings_stay(before, after)

      spec were_attached = rules.reports_have_sittings(before)
      proved require if were_attached { rules.reports_have_sittings(after) }
      proved require if were_attached { rules.meets_no_offer_of(before, after, tx.user_id, day) }
      proved require if were_attached { rules.adds_no_miss_ahead(before, after) }
    }
  }

  // These hold for all the rows, and a new release tests them on the rows that it starts with.
  fn invariants(before: State, after: State, edit checks: saved_state.Checks) {
    kept_employers =
      checks.keeps_rule("an offer's employer is in the book", rules.employers_stay(before, after))
    proved require kept_employers

    kept_nurses =
      checks.keeps_rule("an offer's nurse is in the book", rules.nurses_stay(before, after))
    proved require kept_nurses

    kept_owners = checks.keeps_rule(
      "a report belongs to the nurse whom it's filed under",
      rules.reports_are_filed(before, after),
    )
    proved require kept_owners

    // The claims on the queries rest on this.
    proved require if book.is_sound(before) and checks.have_passed() { book.is_sound(after) }
  }
}
