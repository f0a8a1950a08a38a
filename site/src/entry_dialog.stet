// All that's been reported about one sitting for one nurse, with a form to add to it.
import locale
import widgets/toasts
import ../../share/nurses { Record }
import ../../share/reports { Choices, Entry, News, Note, Report, Topic }
import ../../src/reporting
import ../../src/reviews { Submission }
import ./form_parts { FormButtons, FormDialog }
import ./report_parts { ReportSummary, ReviewButtons, TakeBackButton }
import ./wording { sitting_name }

// This is open while `sitting_id` is one of the record's sittings.
pub view EntryDialog(record: Record, edit sitting_id: Text?) {
  entry = record.entries.first_where(it => it.sitting.id == @sitting_id) else return
  details = entry.sitting.details

  <FormDialog title={sitting_name(entry.sitting)} on.close={@sitting_id = none}>
    <div class="stack">
      <p class="muted">
        "Last day to register: {locale.date(details.closes_on)} · Results: {locale.date(details.results_on)}"
      </p>
      for topic in Topic.all {
        if entry.report_on(topic) is some(report) {
          <ReportRow record={record} entry={entry} report={report}/>
        }
      }
      <FormOrClose
        key={entry.sitting.id}
        record={record}
        entry={entry}
        on.close={@sitting_id = none}
      />
    </div>
  </FormDialog>
}

view ReportRow(record: Record, entry: Entry, report: Report) {
  <div class="report-row boxed">
    <ReportSummary report={report}/>
    if not record.may_manage {
      if report.review != :confirmed {
        <TakeBackButton sitting={entry.sitting} report={report}/>
      }
    } else if report.review != :sent_back {
      <ReviewButtons
        submission={Submission { nurse_id: record.nurse_id, sitting: entry.sitting, report }}
        name="{record.name}'s {report.news.topic.name}"
      />
    }
  </div>
}

// Once the form is there it stays, even with nothing left to choose, so that its note isn't lost.
view FormOrClose(record: Record, entry: Entry, on.close) {
  live choices = entry.choices(record.entries, record.today)
  var has_begun = false

  task notice_choices {
    run while not @choices.news.is_empty()

    @has_begun = true
  }

  if @has_begun or not @choices.news.is_empty() {
    <NewsForm record={record} entry={entry} choices={@choices} on.close={on.close()}/>
  } else {
    <div class="row"><button class="end" on.click={on.close()}>"Close"</button></div>
  }
}

view NewsForm(record: Record, entry: Entry, choices: Choices, on.close) {
  // A result ends a chance, so it never starts out chosen.
  var chosen: News? = if choices.news == [News.registered] { :registered } else { none }

  task forget_lost_choice {
    run while @chosen is some(news) and not choices.news.has(news)

    @chosen = none
  }

  action save(news: News, note: Note) {
    skip if running

    if record.may_manage {
      await Server.reviews.record(record.nurse_id, entry.sitting.id, news, note)
      toasts.show("Recorded and confirmed.", kind: :success)
    } else {
      await Server.reporting.report(entry.sitting.id, news, note)
      toasts.show("Sent to your coordinator to confirm.", kind: :success)
    }

    await on.close()
  }

  <form on.submit={save(form)}>
    <fieldset name="news" class="choices">
      <legend>
        if record.may_manage { "Record for {record.name}" } else { "What's your news?" }
      </legend>
      for news in choices.news {
        <label>
          <input
            type="radio"
            name="news"
            value={news.name}
            checked={@chosen == news}
            on.change={@chosen = news}
            required
          />
          {news.label}
        </label>
      }
      if choices.news.is_empty() {
        <p class="muted">"There's nothing more to report for now."</p>
      }
    </fieldset>
    if choices.why_no_result is some(reason) {
      <p class="alert warning">{reason}</p>
    }
    if choices.news.has(:registered) and not record.may_manage {
      <small class="muted">
        "This doesn't book a seat. Register with the exam's organizer first."
      </small>
    }
    <div>
      <label>
        "Registration number, score or note (optional)"
        <textarea name="note"></textarea>
      </label>
    </div>
    <FormButtons
      submit={if record.may_manage { "Record" } else { "Send to my coordinator" }}
      on.cancel={on.close()}
    />
  </form>
}
