// These tests break each rule on purpose. The mutations never do, so nothing else would notice if
// one were weakened.
import ./examples { jlpt_july, sakura }
import ./office { terms }

const nurse = Role.nurse.rank()
const coordinator = Role.coordinator.rank()

fn sample_state() -> State {
  var sample = State {}
  sample.sittings.insert("july", SavedSitting { details: jlpt_july() })
  sample.employers.insert("sakura", SavedEmployer { details: sakura() })
  sample.offers.insert("anas", offer_for("ana"))
  sample
}

fn offer_for(nurse_id: Str, employer_id: Str = "sakura") -> Private<SavedOffer> {
  Private(nurse_id, SavedOffer { employer_id, terms: terms(:n3, "2027-09-30") })
}

fn is_allowed(user_id: Str, role: Int, make_edit: fn(edit State)) -> Bool {
  before = sample_state()
  var after = copy before, tx = saved_state.fake_tx(user_id, Moment.epoch(), role)
  make_edit(edit after)
  saved_state.run_rules(before, after, edit tx)
  tx.broken_rule is none
}

test "only a coordinator sets someone else's name" {
  expect is_allowed("ana", nurse, db => db.names.put("ana", "Ana"))
  expect not is_allowed("ben", nurse, db => db.names.put("ana", "Ana"))
  expect is_allowed("cora", coordinator, db => db.names.put("ana", "Ana"))
}

test "only a coordinator changes sittings and employers" {
  sitting = SavedSitting { details: jlpt_july(), is_canceled: true }
  expect is_allowed("cora", coordinator, db => db.sittings.put("july", sitting))
  expect not is_allowed("ana", nurse, db => db.sittings.put(each("july", "new"), sitting))

  employer = SavedEmployer { details: sakura() }
  expect is_allowed("cora", coordinator, db => db.employers.put("new", employer))
  expect not is_allowed("ana", nurse, db => db.employers.put("new", employer))
}

test "only a coordinator changes an offer, and never their own" {
  expect is_allowed("cora", coordinator, db => db.offers.put("new", offer_for("ana")))
  expect not is_allowed("ben", nurse, db => db.offers.put("new", offer_for("ana")))
  expect not is_allowed("ana", coordinator, db => db.offers.put("new", offer_for("ana")))
  expect not is_allowed("ana", each(nurse, coordinator), db => db.offers.remove("anas"))
}

test "an offer's employer is in the book" {
  expect not is_allowed("cora", coordinator, db => db.offers.put("new", offer_for("ana", "gone")))
  expect not is_allowed("cora", coordinator, db => db.employers.remove("sakura"))
}
