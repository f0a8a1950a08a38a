// Employers and their offers, as both the server and the page know them.
import email { Email }
import ./exams { Name }

// `contact` is the person to write to.
pub data EmployerDetails { name: Name, city: Name, contact: Name? = none, email: Email? = none }

pub data Employer { key id: Text, details: EmployerDetails }
