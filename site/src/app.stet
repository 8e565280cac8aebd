import site
import widgets/dialog
import widgets/toasts
import ./jobs
import ./rules/job { Job }
import ./rules/logbook { Logbook }
import ./rules/survey { Survey }
import ./views/home { Home }
import ./views/job_screen { JobScreen }

const config = site.Config { base: "./" }

// A new run is a retest of just the readings that the survey says are in doubt here.
claim before Logbook.tap(_, _, doubted) {
  any Survey.doubted_here(_) returned found { found == doubted }
}

claim before Logbook.record_stillness(_, _, doubted) {
  any Survey.doubted_here(_) returned found { found == doubted }
}

// No valve is removed until the plumber has agreed to it.
claim before Job.remove_valve(_, _) { dialog.confirm returned true }

view Page() {
  <div>
    if jobs.current is some(job) { <JobScreen key={job.id} job={job}/> } else { <Home/> }
    <dialog.ConfirmDialog/>
    <toasts.ToastList/>
  </div>
}
