// Reminding nurses by mail to register for a sitting.
import error
import json { Json }
import smtp
import time
import zone
import server/backend { After, Staff, Tx }
import server/jobs
import server/mail
import server/members { Member }
import ../share/exams { SittingDetails }
import ./account_mail
import ./mail_settings { Mailer }
import ./records
import ./sittings
import ./state { database, State }
import ./today

pub data Tally { reminded: Int, skipped: Int }

// Checking the mail settings needs a port, so Round's `save` is the transaction.
export mutation send(_: Staff, sitting_id: Text) -> After<Round, Tally> {
  account_mail.check_can_send()
  After(Round { sitting_id })
}

data Round { sitting_id: Text }

Round is backend.Change {
  fn save(self, staff: Staff, edit db: State, edit tx: Tx) -> Tally {
    (sitting, day) = (sittings.find(db, @sitting_id), today.in_manila(tx.now))
    nurse_ids = to_register_for(db, staff, tx.now, sitting.id)
    var reminded = 0
    for nurse_id in nurse_ids {
      member = tx.members.get(nurse_id) else panic("everyone in the book has an account")
      if not can_be_mailed(member) or was_reminded_lately(db, sitting.id, nurse_id, day) {
        continue
      }

      db.reminders.put((sitting.id, nurse_id), day)

      // After a week's outage, the last reminder would otherwise arrive together with this one.
      owner: Text = "{sitting.id} {nurse_id}"
      Outbox {}.remove_for(edit tx, owner)
      Outbox {}.add(edit tx, owner, reminder(member.name, sitting.details))
      reminded += 1
    }

    Tally { reminded, skipped: nurse_ids.size - reminded }
  }
}

// The ids of the nurses whose step for this sitting is "Register" or "Switch".
fn to_register_for(db: State, staff: Staff, now: Moment, sitting_id: Str) -> List<Text> {
  everyone = records.summarize_everyone(db, staff, now, record => {
    is_due =
      record.plan().any(it => it.sitting.id == sitting_id and it.reasons.step.needs_registering)
    (record.nurse_id, is_due)
  })

  everyone.filter(((_, is_due)) => is_due).map(((id, _)) => id)
}

// The ids of the people who can't be mailed.
export query unreachable(_: Staff) -> List<Text> {
  database.members().list().items.filter(it => not can_be_mailed(it)).map(it => it.id)
}

// Nobody has shown that an unused invitation went to the right address.
fn can_be_mailed(member: Member) -> Bool { not member.disabled and not member.invited }

const days_between_reminders = 7

fn was_reminded_lately(db: State, sitting_id: Str, nurse_id: Str, day: time.Date) -> Bool {
  last = db.reminders.get((sitting_id, nurse_id)) else return false
  time.days_between(last, day) < days_between_reminders
}

// ## The mail

// A job holds its own words, so that every try sends the same mail, even once the sitting is gone.
data Reminder { to: Text, subject: Text, text: Text }

Reminder is Json { is_saved = true }

data Outbox {}

Outbox is jobs.Queue {
  name = "reminders"
  Value = Reminder
}

fn reminder(to: Str, details: SittingDetails) -> Reminder {
  (held_on, closes_on) = (in_words(details.held_on), in_words(details.closes_on))
  text = """
    This is a reminder to register for {details.title_and_place()} on {held_on}.

    The last day to register is {closes_on}.

    Check your plan first. Once you've registered with the exam's organizer, report it there:
    """
  Reminder { to, subject: "Register for your exam by {closes_on}", text }
}

fn in_words(day: time.Date) -> Text { zone.format("%B %-d, %Y", day.start_of_day()) }

// Sends the reminders until the server stops. If mail isn't set up, they wait for a start when it
// is.
pub fn deliver() {
  (mailer, site_url) = account_mail.read_settings() catch _ { return }
  options = jobs.Options { give_up: :not_ever }
  Outbox {}.run_calls(database, :one_peer, job => deliver_one(mailer, site_url, job), options)
}

// If this fails, it's called again later.
fn deliver_one(mailer: Mailer, site_url: Href, job: jobs.Job<Reminder>) {
  address = smtp.Address.parse_international(job.value.to)
    else fail jobs.give_up(error.other("a reminder's address isn't valid"))
  link: Href = "{site_url}/"
  message = smtp.Mail {
    sender: smtp.Mailbox { name: "", address: mailer.sender },
    to: [smtp.Mailbox { name: "", address }],
    subject: job.value.subject,
    text: "{job.value.text}\n{link}\n",
  }

  jobs.require_sent(mail.try_send_smtp(mailer.relay, job.idempotency_key, message))
}
