// A small placement office, which most scenes start from.
import calls { Edit, Seen }
import test_tabs { css }
import time
import server/scenarios { TestClient, move_clock }
import ../share/exams { Level, Sitting, SittingDetails }
import ../share/placements { EmployerDetails, ListedOffer, Offer, Terms, Urgency }
import ./account { signed_in }
import ./examples { as_saved, day, jlpt_december, jlpt_july, jlpt_july_n2, sakura }
import ./more_time
import ./people { invited }
import ./records
import ./reviews { Submission }
import ./employers
import ./sittings
import ./offers

// Cora is the coordinator, and Ana and Ben are nurses. `july` is the id of the only sitting.
pub data Office {
  cora: TestClient,
  ana: TestClient,
  ana_id: Text,
  ben: TestClient,
  ben_id: Text,
  sakura: Text,
  july: Text,
}

pub fn open_office() -> Office {
  (cora, _) = invited("cora", :coordinator)
  ((ana, ana_id), (ben, ben_id)) = (invited("ana"), invited("ben"))
  Office {
    cora,
    ana,
    ana_id,
    ben,
    ben_id,
    sakura: cora.send(Server.employers.add(sakura())),
    july: cora.send(Server.sittings.add(jlpt_july())),
  }
}

pub fn terms(level: Level, deadline: Str) -> Terms {
  Terms { position: "Ward nurse", level, deadline: day(deadline) }
}

// Enters an offer from Sakura Hospital, and returns its id.
pub fn Office.add_offer(self, nurse_id: Str, level: Level, deadline: Str) -> Text {
  @cora.send(Server.offers.add(nurse_id, @sakura, terms(level, deadline)))
}

pub fn Office.add_sitting(self, details: SittingDetails) -> Text {
  @cora.send(Server.sittings.add(details))
}

pub data AddedIds { december: Text, july_n2: Text }

pub fn Office.add_december_and_n2(self) -> AddedIds {
  AddedIds { december: @add_sitting(jlpt_december()), july_n2: @add_sitting(jlpt_july_n2()) }
}

pub fn Office.seen_july(self) -> Seen<Sitting> { Seen.of(as_saved(@july, jlpt_july())) }

pub fn Office.add_midori_offer(self, nurse_id: Str, level: Level, deadline: Str) -> Text {
  midori = @cora.send(Server.employers.add(EmployerDetails { name: "Midori", city: "Kobe" }))
  @cora.send(Server.offers.add(nurse_id, midori, terms(level, deadline)))
}

// Ticks or unticks Sakura's "Accepts only the JLPT", as this person.
pub fn Office.set_jlpt_only(self, person: TestClient, is_jlpt_only: Bool) {
  was = EmployerDetails { ..sakura(), is_jlpt_only: not is_jlpt_only }
  change = Edit.of(was, EmployerDetails { ..sakura(), is_jlpt_only })
  _ = person.send(Server.employers.update(@sakura, change))
}

// The part of "More time" that each listed offer is in.
pub fn Office.urgencies(self) -> List<Urgency> {
  @cora.send(Server.more_time.list()).cases.map(it => it.urgency)
}

// Sets the server's date, and signs everyone in again, since their sessions may have ended.
pub fn Office.go_to(edit self, date: Str) {
  today = @cora.send(Server.sittings.calendar()).today
  move_clock(24h * time.days_between(today, day(date)))
  (@cora, @ana, @ben) = (signed_in("cora"), signed_in("ana"), signed_in("ben"))
}

pub fn first_offer(nurse: TestClient) -> ListedOffer {
  copy nurse.send(Server.records.mine()).offers[0]
}

// That offer, as a coordinator who is about to decide on it would have seen it.
pub fn seen_offer(nurse: TestClient) -> Seen<Offer> { Seen.of(first_offer(nurse).offer) }

// The nurse's result for this sitting, or else their registration, as a coordinator would see it.
pub fn submission(nurse: TestClient, sitting_id: Str) -> Seen<Submission> {
  record = nurse.send(Server.records.mine())
  entry =
    record.entries.first_where(it => it.sitting.id == sitting_id) else panic("no such sitting")
  report = entry.result else entry.registration else panic("nothing is reported")
  Seen.of(Submission { nurse_id: record.nurse_id, sitting: entry.sitting, report })
}

// A tab that's left open for days makes a scene slow, so this opens one for a moment.
pub fn texts_at(person: TestClient, address: Str, selector: Str) -> List<Text> {
  tab = person.open_tab(address)
  texts = tab.texts(css(selector))
  tab.close()
  texts
}

// The parts of "More time", each with its offers' suggestions and their "may be enough" warnings.
pub const to_ask_parts = "main :is(h2, .suggestion p, .case .sooner)"

pub fn Office.to_ask(self) -> List<Text> { texts_at(@cora, "/more-time", to_ask_parts) }

// Each line of the nurse's plan, with its sitting, step and offers.
pub fn plan_of(nurse: TestClient) -> List<Text> {
  tab = nurse.open_tab("/")
  lines = tab.texts(css(".plan :is(h3, .step, .stakes p)"))
  expect tab.is_visible("Your plan") == not lines.is_empty()
  tab.close()
  lines
}

// What each of the nurse's cards says, with the most urgent offer first.
pub fn advice_to(nurse: TestClient) -> List<Text> { texts_at(nurse, "/", ".advice") }
