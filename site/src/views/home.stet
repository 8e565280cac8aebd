// The first screen, where a job is started or picked up again.
import icons { Icon }
import locale
import widgets/dialog
import ../jobs
import ../rules/job { Job }
import ./dial { Dial }

pub view Home() {
  <header class="hero">
    <div>
      <p class="brand"><Icon name={icons.droplets}/>"Leak Hunt Log"</p>
      <h1>"Every faucet is off, and the meter is still turning."</h1>
      <p class="pitch">
        "Tap once for each turn of the dial, and close a valve or two. "
        "This page works out which branch is leaking, and writes the customer's report."
      </p>
      <div class="row">
        <button class="start" on.click={jobs.start()}>"Start a job"</button>
        <button on.click={jobs.start_practice()}>"Practice on a pretend house"</button>
      </div>
    </div>
    <div class="meter wide-only">
      <Dial turns={0.0} scale={:whole_turns} register="004271" caption="GALLONS"/>
    </div>
  </header>
  <main class="flow">
    if jobs.are_unreadable {
      <p class="danger" role="alert">
        "The jobs that are saved in this browser can't be read. They may be from a newer version of "
        "this page, so try reloading it. If you start a job now, they'll be set aside."
      </p>
    }
    if not jobs.all.is_empty() {
      <div class="card stack">
        <h2>"Your jobs"</h2>
        <ul class="list" tabindex="-1">
          for job in jobs.all { <JobRow job={job}/> }
        </ul>
      </div>
    }
    <ol class="steps">
      <li><h2>"List the valves"</h2>"Name each shutoff, and say which valve feeds it."</li>
      <li>
        <h2>"Time the dial"</h2>
        "Tap each turn. The page says which valve to try next, and when to retest."
      </li>
      <li>
        <h2>"Hand over the report"</h2>
        "It names the leaking branches, and what they waste in a day."
      </li>
    </ol>
    <p class="muted">"Jobs are kept in this browser, and aren't sent anywhere."</p>
  </main>
}

view JobRow(job: Job) {
  <li>
    <div>
      <button class="link" on.click={jobs.open(job.id)}>{job.title()}</button>
      <small>
        "{locale.date_time(job.started)} · {job.log.runs().size.with_noun("reading", "readings")}"
      </small>
    </div>
    <button
      class="ghost icon"
      aria-label="Delete {job.title()}"
      on.click={await delete(job.id, job.title())}
    >
      <Icon name={icons.trash_2}/>
    </button>
  </li>
}

fn delete(id: Int, title: Str) {
  detail = "Its valves, readings and report will be gone for good."
  if await dialog.confirm("Delete {title}?", detail, accept: "Delete", is_destructive: true) {
    jobs.delete(id)
  }
}
