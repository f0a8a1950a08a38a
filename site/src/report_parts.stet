// A report as it's shown, and the buttons that act on it.
import calls
import locale
import widgets/toasts
import ../../share/exams { Sitting }
import ../../share/reports { Report }
import ../../src/reporting
import ../../src/reviews { Submission }
import ./layout { Field }

pub view ReportSummary(report: Report) {
  <div class="report">
    <p>
      <strong>{report.news.label}</strong>
      <span class="muted">" · reported {locale.date(report.reported_on)}"</span>
    </p>
    if not report.note.is_blank() { <p class="note">"“{report.note}”"</p> }
    match report.review {
      :waiting => <p class="status warning">"Waiting for a coordinator"</p>
      :confirmed => <p class="status success">"Confirmed by {report.reviewer}"</p>
      :sent_back => <p class="status danger">"Sent back by {report.reviewer}: {report.reason}"</p>
    }
  </div>
}

pub view TakeBackButton(sitting: Sitting, report: Report) {
  live decision = calls.deciding_on(report)

  <button
    type="button"
    aria-label="Take back “{report.news.label}”"
    on.click={await Server.reporting.take_back(sitting.id, @decision.seen)}
  >
    "Take back"
  </button>
}

// `name` tells these buttons from those of the other reports on the screen.
pub view ReviewButtons(submission: Submission, name: Str) {
  live decision = calls.deciding_on(submission)
  live is_waiting = submission.report.review == :waiting
  var is_sending_back = false

  action confirm() {
    skip if running

    done: Text = "Confirmed {name}."
    await Server.reviews.confirm(@decision.seen)
    toasts.show(done, kind: :success)
  }

  if @is_sending_back {
    <form
      class="send-back"
      on.submit={
        await Server.reviews.send_back(@decision.seen, form)
        @is_sending_back = false
      }
    >
      <Field label="Why? The nurse will read this." name="reason" required autofocus/>
      <div class="row">
        <button class="danger">"Send it back"</button>
        <button type="button" on.click={@is_sending_back = false}>"Cancel"</button>
      </div>
    </form>
  } else {
    <div class="row">
      <button class="ghost" aria-label="Send back {name}" on.click={@is_sending_back = true}>
        "Send back"
      </button>
      if @is_waiting {
        <button class="primary" aria-label="Confirm {name}" on.click={confirm()}>"Confirm"</button>
      }
    </div>
  }
}
