// The rows that the server saves, and their indexes.
import time
import server/private_rows { Private }
import server/store
import ../share/exams { SittingDetails }
import ../share/placements { EmployerDetails, Terms, TimeRequest }
import ../share/reports { News, Note, Review, Topic }

pub data SavedSitting { details: SittingDetails, is_canceled: Bool = false }
pub data SavedEmployer { details: EmployerDetails }

pub data SavedOffer {
  employer_id: Text,
  terms: Terms,
  is_closed: Bool = false,
  requests: List<TimeRequest> = [],
}

pub data OfferIndexes { nurse: store.Index<Text>, employer: store.Index<Text> }

pub OfferIndexes is store.Indexes<Text, Private<SavedOffer>> {
  fn add_keys(edit self, _id: Text, stored: Private<SavedOffer>) {
    @nurse.add(stored.owner)
    @employer.add(stored.read_for_index(@employer).employer_id)
  }
}

pub data SavedReport {
  news: News,
  note: Note,
  reported_on: time.Date,
  review: Review = :waiting,
  reviewer_id: Text = "",
  reason: Text = "",
}

// The nurse, the sitting and the topic, so a nurse has at most one report on each.
pub type ReportKey = (Text, Text, Text)

pub fn report_key(nurse_id: Str, sitting_id: Str, topic: Topic) -> ReportKey {
  (nurse_id, sitting_id, topic.name)
}

// Both are by sitting. `sat` has the passes and fails that haven't been sent back.
pub data ReportIndexes { sitting: store.Index<Text>, sat: store.Index<Text> }

pub ReportIndexes is store.Indexes<ReportKey, Private<SavedReport>> {
  fn add_keys(edit self, key: ReportKey, stored: Private<SavedReport>) {
    @sitting.add(key.1)
    SavedReport { news, review, .. } = stored.read_for_index(@sat)
    if news is :passed | :failed and review != :sent_back { @sat.add(key.1) }
  }
}
