// The screen that the plumber holds while he's at the meter.
import ../recording
import ../rules/job { Job }
import ../rules/survey { Survey }
import ./next_step { NextStep }
import ./pipe_map { PipeMap }
import ./stopwatch { Stopwatch }

pub view Hunt(job: Job, survey: Survey) {
  live recorder = recording.recorder(survey)

  <div class="hunt">
    <section class="card stack" aria-label="Meter">
      <Stopwatch survey={survey} meter={job.meter} recorder={@recorder}/>
    </section>
    <NextStep survey={survey} recorder={@recorder}/>
    <section class="card stack">
      <header class="row">
        <h2>"Valves"</h2>
        <small class="muted">"Tap a handle whenever you turn the real one."</small>
      </header>
      <PipeMap survey={survey} meter={job.meter} on.turn={@recorder.toggle_valve(value)}/>
    </section>
  </div>
}
