// A nurse's record, as both the server and the page know it.
import time
import ./placements { ListedOffer }
import ./plans { Line }
import ./reports { Entry }

// `may_manage` says whether the person asking can act as this nurse's coordinator.
pub data Record {
  nurse_id: Text,
  name: Text,
  today: time.Date,
  offers: List<ListedOffer>,
  entries: List<Entry>,
  may_manage: Bool,
}

pub fn Record.plan(self) -> List<Line> { plans.plan(@offers, @entries, @today) }
