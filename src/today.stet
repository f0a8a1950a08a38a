// Every date in the book is a day in the Philippines, whatever a device's clock says.
import time

// The Philippines has no daylight saving time.
const manila_offset = 8h

pub fn in_manila(now: Moment) -> time.Date { time.date(now + manila_offset) }

test "a day ends at midnight in Manila" {
  midnight = time.parse("2027-03-01T16:00:00Z") else never
  expect "{in_manila(midnight - 1s)}" == "2027-03-01"
  expect "{in_manila(midnight)}" == "2027-03-02"
}
