// What the server saves, and the rules that every change to it has to follow.
import time
import server/members
import server/private_rows { Private }
import server/saved_state
import server/store
import ../share/exams { SittingDetails }
import ../share/placements { EmployerDetails, Terms, TimeRequest }
import ../share/reports { News, Note, Review, Topic }
import ./roles { Role }
import ./today

pub type UserName = Text
  where not it.is_blank() and it.char_count() <= 100, "Enter a name of up to 100 characters."

pub data SavedSitting { details: SittingDetails, is_canceled: Bool = false }
pub data SavedEmployer { details: EmployerDetails }

pub data SavedOffer {
  employer_id: Text,
  terms: Terms,
  is_closed: Bool = false,
  requests: List<TimeRequest> = [],
}

pub data OfferIndexes { nurse: store.Index<Text>, employer: store.Index<Text> }

pub OfferIndexes is store.Indexes<Text, Private<SavedOffer>> {
  fn add_keys(edit self, _id: Text, stored: Private<SavedOffer>) {
    @nurse.add(stored.owner)
    @employer.add(stored.read_for_index(@employer).employer_id)
  }
}

pub data SavedReport {
  news: News,
  note: Note,
  reported_on: time.Date,
  review: Review = :waiting,
  reviewer_id: Text = "",
  reason: Text = "",
}

pub type ReportKey = (Text, Text, Text)

pub fn report_key(nurse_id: Str, sitting_id: Str, topic: Topic) -> ReportKey {
  (nurse_id, sitting_id, topic.name)
}

// Both are by sitting. `marked` has the passes and fails that haven't been sent back.
pub data ReportIndexes { sitting: store.Index<Text>, marked: store.Index<Text> }

pub ReportIndexes is store.Indexes<ReportKey, Private<SavedReport>> {
  fn add_keys(edit self, key: ReportKey, stored: Private<SavedReport>) {
    @sitting.add(key.1)
    SavedReport { news, review, .. } = stored.read_for_index(@marked)
    if news is :passed | :failed and review != :sent_back { @marked.add(key.1) }
  }
}

pub type State {
  pub names: store.Table<Text, UserName> = store.Table(),           // by account id
  pub sittings: store.Table<Text, SavedSitting> = store.Table(),    // by id
  pub employers: store.Table<Text, SavedEmployer> = store.Table(),  // by id

  // By id. A private row's owner is the nurse whom it's about.
  pub offers: store.Table<Text, Private<SavedOffer>, store.InMemory, OfferIndexes> = store.Table(),
  pub reports: store.Table<ReportKey, Private<SavedReport>, store.InMemory, ReportIndexes> =
    store.Table(),
}

pub State is store.Tables

pub const database = saved_state.Database<State>.new()

// Users sign in with an email address that they've shown is theirs. Their session is in a cookie.
pub const store_options: saved_state.Options = saved_state.Options {
  members: members.Options {
    token_transport: :cookie,
    names: :confirmed_emails,
    top_role: Role.admin.rank(),  // This lets one admin remove another who has left.
  },
}

pub State is saved_state.Stored {
  keeps_members = true
  keeps_jobs = true
  staff_role = Role.coordinator.rank()  // The lowest rank for an export that takes `Staff`.

  // This runs after every change, whichever mutation made it. If a rule is broken, nothing is
  // saved.
  fn rules(before: State, after: State, edit tx: saved_state.Tx) {
    State { names, sittings, employers, offers, reports } = after
    is_coordinator = tx.role >= Role.coordinator.rank()

    only_own_name = names.all_changes(before.names, (id, _, _) => id == tx.user_id)
    tx.guard_rule("only a coordinator sets someone else's name", only_own_name or is_coordinator)

    by_coordinator = sittings.all_changes(before.sittings, (_, _, _) => is_coordinator)
      and employers.all_changes(before.employers, (_, _, _) => is_coordinator)
    kept_by_coordinator =
      tx.keeps_rule("only a coordinator changes sittings and employers", by_coordinator)
    proved require kept_by_coordinator

    offers_by_another = offers.all_changes(before.offers, (_, old_row, new_row) => {
      is_coordinator and old_row?.owner != tx.user_id and new_row?.owner != tx.user_id
    })

    kept_offers_by_another =
      tx.keeps_rule("only a coordinator changes an offer, and never their own", offers_by_another)
    proved require kept_offers_by_another

    only_own_reports = reports.all_changes(before.reports, (key, _, new_row) => {
      (key.0 == tx.user_id or is_coordinator) and (new_row?.owner else key.0) == key.0
    })

    kept_only_own_reports =
      tx.keeps_rule("a nurse changes only their own reports", only_own_reports)
    proved require kept_only_own_reports

    own = private_rows.read_as(tx.user_id)
    no_own_review = reports.all_changes(before.reports, (key, old_row, new_row) => {
      key.0 != tx.user_id
        or (old_row?.read(own)?.review != :confirmed and new_row?.read(own)?.review != :confirmed)
    })

    kept_no_own_review = tx.keeps_rule(
      "nobody confirms their own report, or changes it once it's confirmed",
      no_own_review,
    )
    proved require kept_no_own_review

    none_too_early = reports.all_changes(before.reports, (key, _, new_row) => {
      row = new_row else return true
      report = row.read(private_rows.read_as(row.owner)) else return false
      sitting = sittings.get(key.1) else return false
      report.review == :sent_back
        or report.news.is_known_by(today.in_manila(tx.now), sitting.details)
    })

    kept_none_too_early = tx.keeps_rule("no result is reported before it's known", none_too_early)
    proved require kept_none_too_early

    levels_stay = sittings.all_changes(before.sittings, (id, old_row, new_row) => {
      old_row is none
        or old_row?.details.level == new_row?.details.level
        or reports.count_by(it => it.sitting, id) == 0
    })

    kept_levels = tx.keeps_rule("a sitting that has reports stays, at the same level", levels_stay)
    proved require kept_levels
  }

  // These hold for all the rows, and a new release tests them on the rows that it starts with.
  fn invariants(before: State, after: State, edit checks: saved_state.Checks) {
    State { names, employers, offers, .. } = after

    has_employer = offers.all_new_values(
      before.offers,
      row => row.read(private_rows.read_as(row.owner))?.employer_id,
      id => id is some(it) and employers.has(it),
    )
    keeps_employer = employers.all_changes(before.employers, (id, _, _) => {
      employers.has(id) or offers.count_by(it => it.employer, id) == 0
    })

    kept_employers =
      checks.keeps_rule("an offer's employer is in the book", has_employer and keeps_employer)
    proved require kept_employers

    // The lists for coordinators go through the names, so they'd miss an offer that had none.
    has_nurse = offers.all_new_values(before.offers, row => row.owner, id => names.has(id))
    keeps_nurse = names.all_changes(before.names, (id, _, _) => {
      names.has(id) or offers.count_by(it => it.nurse, id) == 0
    })

    kept_nurses = checks.keeps_rule("an offer's nurse is in the book", has_nurse and keeps_nurse)
    proved require kept_nurses
  }
}
