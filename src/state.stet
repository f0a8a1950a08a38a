// What the server saves, and the rules that every change to it has to follow.
import server/members
import server/saved_state
import server/store
import ../share/exams { SittingDetails }
import ../share/offers { EmployerDetails }
import ./roles { Role }

pub type UserName = Text
  where not it.is_blank() and it.char_count() <= 100, "Enter a name of up to 100 characters."

pub data SavedSitting { details: SittingDetails, is_canceled: Bool = false }
pub data SavedEmployer { details: EmployerDetails }

pub type State {
  pub names: store.Table<Text, UserName> = store.Table(),           // by account id
  pub sittings: store.Table<Text, SavedSitting> = store.Table(),    // by id
  pub employers: store.Table<Text, SavedEmployer> = store.Table(),  // by id
}

pub State is store.Tables

pub const database = saved_state.Database<State>.new()

// Users sign in with an email address that they've shown is theirs. Their session is in a cookie.
pub const store_options: saved_state.Options = saved_state.Options {
  members: members.Options {
    token_transport: :cookie,
    names: :confirmed_emails,
    top_role: Role.admin.rank(),  // This lets one admin remove another who has left.
  },
}

pub State is saved_state.Stored {
  keeps_members = true
  keeps_jobs = true
  staff_role = Role.coordinator.rank()  // The lowest rank for an export that takes `Staff`.

  // This runs after every change, whichever mutation made it. If a rule is broken, nothing is
  // saved.
  fn rules(before: State, after: State, edit tx: saved_state.Tx) {
    State { names, sittings, employers } = after
    is_coordinator = tx.role >= Role.coordinator.rank()

    only_own_name = names.all_changes(before.names, (id, _, _) => id == tx.user_id)
    tx.guard_rule("only a coordinator sets someone else's name", only_own_name or is_coordinator)

    by_coordinator = sittings.all_changes(before.sittings, (_, _, _) => is_coordinator)
      and employers.all_changes(before.employers, (_, _, _) => is_coordinator)
    kept_by_coordinator =
      tx.keeps_rule("only a coordinator changes sittings and employers", by_coordinator)
    proved require kept_by_coordinator
  }
}
