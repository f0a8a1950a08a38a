// Language levels and exam sittings, as both the server and the page know them.
import time
import extra/text_order

// The levels of the JLPT. Its numbers count down, so N1 is the highest.
pub table Level | label: Str | height: Int {
  n5            | "N5"       | 1
  n4            | "N4"       | 2
  n3            | "N3"       | 3
  n2            | "N2"       | 4
  n1            | "N1"       | 5
}

pub type Name = Text
  where not it.is_blank() and it.char_count() <= 100, "Enter up to 100 characters."

// A slip in the year, such as 2207, would make every sitting seem to be in time.
pub type Day = time.Date where 2000 <= it.year <= 2099, "Enter a date from 2000 to 2099."

// One exam, at one level, in one place, on one day. `closes_on` is the last day to register.
pub data SittingDetails {
  exam: Name,
  level: Level,
  place: Name,
  closes_on: Day,
  held_on: Day,
  results_on: Day,
}
  where closes_on <= held_on, "Registration has to close by the day of the exam.",
    held_on <= results_on, "Results can't come out before the exam."

// The server works out `is_jlpt` from the exam's name, once for each sitting, since comparing names
// is too slow to do for every offer.
pub data Sitting { key id: Text, details: SittingDetails, is_canceled: Bool, is_jlpt: Bool }

pub fn SittingDetails.title(self) -> Text { "{@exam} {@level.label}" }

// As in "JLPT N3 in Manila".
pub fn SittingDetails.title_and_place(self) -> Text { "{@title()} in {@place}" }

pub type Alphabetical = (Text, Text, Text, Text)

// Sorts by the exam's name and then the place. Names that differ only by an accent have the same
// key, so their spelling comes last, or else the order of entry would decide.
pub fn SittingDetails.alphabetical(self) -> Alphabetical {
  (text_order.sort_key(@exam), text_order.sort_key(@place), @exam, @place)
}

pub table Stage | label: Str {
  open          | "Open"
  closed        | "Registration closed"
  marking       | "Being marked"
  finished      | "Results out"
  canceled      | "Canceled"
}

pub fn Sitting.stage(self, today: time.Date) -> Stage {
  if @is_canceled { return :canceled }
  if today <= @details.closes_on { return :open }
  if today <= @details.held_on { return :closed }
  if today < @details.results_on { :marking } else { :finished }
}
