// Proves that a nurse's replies depend only on what they may see. Nothing calls this code.
import calls { CallError, Seen }
import error
import server/backend { Now, Tx, User }
import server/private_rows
import ../share/exams { Sitting }
import ../share/nurses { Record }
import ../share/reports { News, Note, Report }
import ./access
import ./account { Me }
import ./book
import ./records
import ./refusals
import ./reporting
import ./rows { ReportKey }
import ./sittings
import ./state { State }
import ./today

// The two books agree on all that this nurse may see. They may differ in anything else, such as
// other people's names, offers and reports, and employers' contact details.
spec fn look_alike(a: State, b: State, nurse_id: Str) -> Bool {
  identical(a.sittings.entries(), b.sittings.entries())
    and a.names.row(nurse_id) == b.names.row(nurse_id)
    // No account has this id, which means "no reviewer yet".
    and a.names.row("") == b.names.row("")
    and (every id: Text { offer_looks_alike(a, b, nurse_id, id) })
    and every key: ReportKey { key.0 != nurse_id or report_looks_alike(a, b, key) }
}

// A nurse sees their own offer, with its employer's name and city, and which exams they accept.
spec fn offer_looks_alike(a: State, b: State, nurse_id: Str, id: Str) -> Bool {
  if a.offers.row(id)?.owner != nurse_id { return b.offers.row(id)?.owner != nurse_id }
  offer = book.offer(a, id) else return false
  (in_a, in_b) = (a.employers.row(offer.employer_id), b.employers.row(offer.employer_id))
  book.offer(b, id) == offer
    and in_a?.details.name == in_b?.details.name
    and in_a?.details.city == in_b?.details.city
    and in_a?.details.is_jlpt_only == in_b?.details.is_jlpt_only
}

// They see their own report, with the name of its reviewer.
spec fn report_looks_alike(a: State, b: State, key: ReportKey) -> Bool {
  identical(a.reports.row(key), b.reports.row(key))
    and a.names.row(reviewer_of(a, key)) == b.names.row(reviewer_of(a, key))
}

spec fn reviewer_of(db: State, key: ReportKey) -> Text {
  stored = db.reports.row(key) else return ""
  stored.read(private_rows.read_as(stored.owner))?.reviewer_id else ""
}

// A refusal can give something away too, so those are compared as well.
type Outcome<T, E> = replied(T) | refused(E)

fn outcome<T, E>(call: fn() -> T fails E) -> Outcome<T, E> {
  :replied(call() catch refusal { return :refused(refusal) })
}

// ## Queries

// Each query that reads the book and doesn't take `Staff`. Add a case for each new one.
pub type Query = me | mine | of_nurse(nurse_id: Text)

type Reply = account(Me) | record(Record)

fn ask(db: State, user: User, now: Now, query: Query) -> Reply {
  match query {
    :me => :account(account.me(user, db))
    :mine => :record(records.mine(user, db, now))
    :of_nurse(nurse_id) => :record(records.of_nurse(user, db, now, nurse_id))
  }
}

pub fn no_query_tells(a: State, b: State, user: User, now: Now, query: Query) -> ProofOnly<Bool>
    fails nothing {
  claim result

  spec applies = user.role == 0 and look_alike(a, b, user.id)

  // Each part of the nurse's record is the same in both books: the offers, the reports, and then
  // the offers as they're listed.
  (offers_a, offers_b) = (access.offers_of(a, user, user.id), access.offers_of(b, user, user.id))
  prove if applies { identical(offers_a, offers_b) } by {
    same_members_sorted(offers_a, offers_b, (one, other) => one.id < other.id)
  }

  prove if applies {
    every it: Sitting {
      identical(access.bare_entry(a, user, user.id, it), access.bare_entry(b, user, user.id, it))
    }
  }

  (calendar_a, calendar_b) = (sittings.all(a), sittings.all(b))
  prove if applies { identical(calendar_a, calendar_b) }
  mine_a = outcome(() => records.mine(user, a, now))
  mine_b = outcome(() => records.mine(user, b, now))
  prove if applies and mine_a is :replied(in_a) and mine_b is :replied(in_b) {
    identical(in_a.entries, in_b.entries)
  }

  if mine_a is :replied(record) {
    listed_a = records.all_listed(a, offers_a, record.entries, record.today)
    listed_b = records.all_listed(b, offers_b, record.entries, record.today)
    prove if applies {
      every i in 0..listed_a.size { identical(listed_a[i], listed_b[i]) }
    }

    prove if applies { identical(listed_a, listed_b) }
  }

  prove if applies { identical(mine_a, mine_b) }
  first = outcome(() => ask(a, user, now, query))
  second = outcome(() => ask(b, user, now, query))
  proof_only(not applies or identical(first, second))
}

// ## Mutations

// Each mutation that changes the book and doesn't take `Staff`. Add a case for each new one.
pub type Mutation =
  | report(sitting_id: Text, news: News, note: Note)
  | take_back(sitting_id: Text, seen: Seen<Report>)

type Answer = saved | refused(CallError) | refused_by_store(error.Error)

fn send(edit db: State, user: User, edit tx: Tx, mutation: Mutation) -> Answer {
  match mutation {
    :report(sitting_id, news, note) =>
      reporting.report(user, edit db, edit tx, sitting_id, news, note)
    :take_back(sitting_id, seen) => reporting.take_back(user, edit db, edit tx, sitting_id, seen)
  } catch refusal {
    return match refusal {
      CallError(it) => :refused(it)
      error.Error(it) => :refused_by_store(it)
    }
  }

  :saved
}

// The books still look alike afterward, so a nurse can't copy a secret to where they can read it.
pub fn no_mutation_tells(
  edit a: State,
  edit b: State,
  user: User,
  edit tx: Tx,
  mutation: Mutation,
) -> ProofOnly<Bool> fails nothing {
  claim result

  spec applies = user.role == 0 and tx.user_id == user.id and look_alike(a, b, user.id)
  prove if applies {
    every id: Text { identical(a.sittings.row(id), b.sittings.row(id)) }
  }

  // A pass or a fail is checked against just the nurse's own reports for its exam day.
  if mutation is :report(sitting_id, news, _)
      and outcome(() => sittings.find(a, sitting_id)) is :replied(sitting) {
    (held_on, day) = (sitting.details.held_on, today.in_manila(tx.now))
    (on_a, on_b) = (sittings.all_on(a, held_on), sittings.all_on(b, held_on))
    prove if applies { identical(on_a, on_b) }
    entries_a = access.bare_entries(a, user, user.id, on_a)
    entries_b = access.bare_entries(b, user, user.id, on_b)
    prove if applies {
      every i in 0..on_a.size { identical(entries_a[i], entries_b[i]) }
    }

    prove if applies { identical(entries_a, entries_b) }
    check_a = outcome(() => refusals.check_may_report(a, user, user.id, sitting, news, day))
    check_b = outcome(() => refusals.check_may_report(b, user, user.id, sitting, news, day))
    prove if applies { identical(check_a, check_b) }
  }

  first = send(edit a, user, edit tx, mutation)
  second = send(edit b, user, edit tx, mutation)

  prove if applies { identical(first, second) }

  // A new report has no reviewer, so it shows nobody's name.
  prove identical(a.names, old a.names) and identical(b.names, old b.names)
  prove every key: ReportKey {
    identical(a.reports.row(key), old a.reports.row(key)) or reviewer_of(a, key) == ""
  }

  prove if applies {
    every id: Text { id != "" or a.names.row(id) == b.names.row(id) }
  }

  prove if applies {
    every key: ReportKey { key.0 != user.id or report_looks_alike(a, b, key) }
  }

  proof_only(not applies or (identical(first, second) and look_alike(a, b, user.id)))
}
