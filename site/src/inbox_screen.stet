// Where coordinators confirm reports, and see whose results to chase.
import avatar { Avatar }
import locale
import ../../src/inbox { Waiting }
import ./layout { Shell }
import ./report_parts { ReviewButtons }
import ./wording { days_away, sitting_name }

view InboxScreen() at "/reports" in Shell {
  live reports = await Server.inbox.list()

  <title>"Reports"</title>
  <hgroup>
    <h1>"Reports to confirm"</h1>
    <p>"Check each one against the nurse's receipt or score report. The oldest is first."</p>
  </hgroup>
  if @reports.waiting.is_empty() { <p class="empty">"No reports are waiting."</p> }
  <ul class="list" aria-label="Reports to confirm">
    for waiting in @reports.waiting key key_of(waiting) { <WaitingRow waiting={waiting}/> }
  </ul>
  if not @reports.missing.is_empty() {
    <section>
      <hgroup>
        <h2>"Results to chase"</h2>
        <p>"These results are out, and the nurse hasn't reported theirs."</p>
      </hgroup>
      <ul class="list missing">
        for missing in @reports.missing key "{missing.nurse_id} {missing.sitting.id}" {
          came_out = days_away(missing.sitting.details.results_on, @reports.today)
          <li>
            <Avatar name={missing.nurse}/>
            <div>
              <a href="/nurses/{missing.nurse_id}">{missing.nurse}</a>
              <small>"{sitting_name(missing.sitting)} · came out {came_out}"</small>
            </div>
          </li>
        }
      </ul>
    </section>
  }
}

fn key_of(waiting: Waiting) -> Text {
  submission = waiting.submission
  "{submission.nurse_id} {submission.sitting.id} {submission.report.news.topic.name}"
}

view WaitingRow(waiting: Waiting) {
  live sitting = waiting.submission.sitting
  live report = waiting.submission.report

  <li class="report-row waiting" tabindex="-1">
    <Avatar name={waiting.nurse}/>
    <div class="report">
      <p class="row">
        <a href="/nurses/{waiting.submission.nurse_id}">{waiting.nurse}</a>
        <span class="badge" class.success={@report.news == :passed}>{@report.news.label}</span>
        if @sitting.is_canceled { <span class="badge danger">"Sitting canceled"</span> }
      </p>
      <p>{sitting_name(@sitting)}</p>
      if not @report.note.is_blank() { <p class="note">"“{@report.note}”"</p> }
      <small class="muted">
        "Reported {locale.date(@report.reported_on)}"
        if @report.news == :registered and @report.reported_on > @sitting.details.closes_on {
          ", after registration closed"
        }
        if not waiting.employers.is_empty() { " · Matters for {locale.list(waiting.employers)}" }
      </small>
    </div>
    if waiting.may_review {
      <ReviewButtons
        submission={waiting.submission}
        name="{waiting.nurse}'s {@sitting.details.title()} {@report.news.topic.name}"
      />
    } else {
      <p class="muted">"Another coordinator has to confirm yours."</p>
    }
  </li>
}
