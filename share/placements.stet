// Employers and their offers, as both the server and the page know them.
import email { Email }
import time
import ./chances { Goal, Outlook }
import ./exams { Day, Level, Name }
import ./reports { Entry, Note }

// `contact` is the person to write to.
pub data EmployerDetails { name: Name, city: Name, contact: Name? = none, email: Email? = none }

pub data Employer { key id: Text, details: EmployerDetails }

// The job, and what the nurse has to do to get it. The nurse sees the note.
pub data Terms { position: Name, level: Level, deadline: Day, note: Note = "" }

pub fn Terms.goal(self) -> Goal { Goal { level: @level, deadline: @deadline } }

// An offer is closed when the employer withdraws it or the nurse turns it down.
pub data Offer { key id: Text, nurse_id: Text, employer_id: Text, terms: Terms, is_closed: Bool }

pub fn Offer.outlook(self, entries: [Entry], today: time.Date) -> Outlook {
  if @is_closed { Outlook { standing: :closed } } else { @terms.goal().outlook(entries, today) }
}
