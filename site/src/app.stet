import site
import widgets/dialog
import widgets/toasts
import ./jobs
import ./views/home { Home }
import ./views/job_screen { JobScreen }

const config = site.Config { base: "./" }

view Page() {
  <div>
    if jobs.current is some(job) { <JobScreen key={job.id} job={job}/> } else { <Home/> }
    <dialog.ConfirmDialog/>
    <toasts.ToastList/>
  </div>
}
