// What the server saves, and the rules that every change to it has to follow.
import server/members
import server/private_rows { Private }
import server/saved_state
import server/store
import ../share/exams { SittingDetails }
import ../share/placements { EmployerDetails, Terms }
import ./roles { Role }

pub type UserName = Text
  where not it.is_blank() and it.char_count() <= 100, "Enter a name of up to 100 characters."

pub data SavedSitting { details: SittingDetails, is_canceled: Bool = false }
pub data SavedEmployer { details: EmployerDetails }
pub data SavedOffer { employer_id: Text, terms: Terms, is_closed: Bool = false }

pub data OfferIndexes { nurse: store.Index<Text>, employer: store.Index<Text> }

pub OfferIndexes is store.Indexes<Text, Private<SavedOffer>> {
  fn add_keys(edit self, _id: Text, stored: Private<SavedOffer>) {
    @nurse.add(stored.owner)
    @employer.add(stored.read_for_index(@employer).employer_id)
  }
}

pub type State {
  pub names: store.Table<Text, UserName> = store.Table(),           // by account id
  pub sittings: store.Table<Text, SavedSitting> = store.Table(),    // by id
  pub employers: store.Table<Text, SavedEmployer> = store.Table(),  // by id

  // By id. A private row's owner is the nurse whom it's about.
  pub offers: store.Table<Text, Private<SavedOffer>, store.InMemory, OfferIndexes> = store.Table(),
}

pub State is store.Tables

pub const database = saved_state.Database<State>.new()

// Users sign in with an email address that they've shown is theirs. Their session is in a cookie.
pub const store_options: saved_state.Options = saved_state.Options {
  members: members.Options {
    token_transport: :cookie,
    names: :confirmed_emails,
    top_role: Role.admin.rank(),  // This lets one admin remove another who has left.
  },
}

pub State is saved_state.Stored {
  keeps_members = true
  keeps_jobs = true
  staff_role = Role.coordinator.rank()  // The lowest rank for an export that takes `Staff`.

  // This runs after every change, whichever mutation made it. If a rule is broken, nothing is
  // saved.
  fn rules(before: State, after: State, edit tx: saved_state.Tx) {
    State { names, sittings, employers, offers } = after
    is_coordinator = tx.role >= Role.coordinator.rank()

    only_own_name = names.all_changes(before.names, (id, _, _) => id == tx.user_id)
    tx.guard_rule("only a coordinator sets someone else's name", only_own_name or is_coordinator)

    by_coordinator = sittings.all_changes(before.sittings, (_, _, _) => is_coordinator)
      and employers.all_changes(before.employers, (_, _, _) => is_coordinator)
    kept_by_coordinator =
      tx.keeps_rule("only a coordinator changes sittings and employers", by_coordinator)
    proved require kept_by_coordinator

    offers_by_another = offers.all_changes(before.offers, (_, old_row, new_row) => {
      is_coordinator and old_row?.owner != tx.user_id and new_row?.owner != tx.user_id
    })

    kept_offers_by_another =
      tx.keeps_rule("only a coordinator changes an offer, and never their own", offers_by_another)
    proved require kept_offers_by_another
  }

  // These hold for all the rows, and a new release tests them on the rows that it starts with.
  fn invariants(before: State, after: State, edit checks: saved_state.Checks) {
    State { employers, offers, .. } = after

    has_employer = offers.all_new_values(
      before.offers,
      row => row.read(private_rows.read_as(row.owner))?.employer_id,
      id => id is some(it) and employers.has(it),
    )
    keeps_employer = employers.all_changes(before.employers, (id, _, _) => {
      employers.has(id) or offers.count_by(it => it.employer, id) == 0
    })

    checks.guard_rule("an offer's employer is in the book", has_employer and keeps_employer)
  }
}
