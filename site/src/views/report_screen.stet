// The customer's report, beside the fields that the plumber fills in for it.
import icons { Icon }
import locale
import widgets/toasts
import ../jobs
import ../rules/job { Details, Job }
import ../rules/report { Item }
import ../rules/survey { Survey }
import ../rules/words/findings
import ./loss_chart { LossChart }
import ./readings { Readings }

pub view ReportScreen(job: Job, survey: Survey) {
  live date = locale.moment_date(job.started, :long)
  live text = report.as_text(job.details, survey, @date)

  <div class="desk">
    <Sheet details={job.details} survey={survey} date={@date}/>
    <aside class="card stack">
      <DetailFields details={job.details}/>
      <button class="primary" on.click={Window.print()}>
        <Icon name={icons.printer}/>"Print or save as PDF"
      </button>
      <button on.click={await copy_report(@text)}>
        <Icon name={icons.clipboard}/>"Copy as text"
      </button>
    </aside>
  </div>
}

fn copy_report(text: Str) {
  if await Clipboard.write(text) {
    toasts.show("Copied, ready to paste into a message.", kind: :success)
  } else {
    toasts.show("This browser wouldn't copy it.", kind: :error)
  }
}

view DetailFields(details: Details) {
  <label>
    "Customer's name"
    <input value={details.customer} on.input={jobs.change(it => it.details.customer = copy value)}/>
  </label>
  <label>
    "Your name or firm"
    <input value={details.plumber} on.input={jobs.change(it => it.details.plumber = copy value)}/>
  </label>
  <label>
    "Notes for the customer"
    <textarea
      value={details.notes}
      on.input={jobs.change(it => it.details.notes = copy value)}
    ></textarea>
  </label>
}

view Sheet(details: Details, survey: Survey, date: Str) {
  live heading = findings.heading(survey)

  <article class="sheet light">
    <header>
      <p class="title"><Icon name={icons.droplets}/>"Leak report"</p>
      <Items class="particulars" items={report.particulars(details, survey, date)}/>
    </header>
    <h2>{@heading.conclusion}</h2>
    for i, warning in @heading.warnings key i { <p class="{warning.kind.name}">{warning.text}</p> }
    <Items class="waste" items={report.waste(survey)}/>
    <LossChart survey={survey}/>
    <Items class="remarks" items={report.remarks(details, survey)}/>
    if not survey.entries.is_empty() { <Readings survey={survey}/> }
    <small class="muted">{report.method(survey)}</small>
  </article>
}

view Items(items: List<Item>, ...dl) {
  if not items.is_empty() {
    <dl ...>
      for item in items { <div><dt>{item.label}</dt><dd>{item.text}</dd></div> }
    </dl>
  }
}
