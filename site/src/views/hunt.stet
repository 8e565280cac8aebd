// The screen that the plumber holds while he's at the meter.
import ../recording
import ../rules/job { Job }
import ../rules/survey { Survey }
import ./loss_chart { LossChart }
import ./readings { Readings }
import ./next_step { NextStep }
import ./pipe_map { PipeMap }
import ./pretend_house { PracticeNote }
import ./stopwatch { Stopwatch }

pub view Hunt(job: Job, survey: Survey, on.finish) {
  live recorder = recording.recorder(survey)

  if job.is_practice() {
    <PracticeNote class="practice" leaks={job.hidden_leaks} survey={survey}/>
  }
  <div class="hunt">
    <section class="card stack" aria-label="Meter">
      <Stopwatch job={job} survey={survey} recorder={@recorder}/>
    </section>
    <NextStep survey={survey} recorder={@recorder} on.finish={on.finish()}/>
    <section class="card stack">
      <header class="row">
        <h2>"Valves"</h2>
        <small class="muted">"Tap a handle whenever you turn the real one."</small>
      </header>
      <PipeMap survey={survey} on.turn={@recorder.toggle_valve(value)}/>
    </section>
    if survey.diagnosis.total.least > 0 {
      <section class="card stack across">
        <h2>"Where the water goes"</h2>
        <LossChart survey={survey}/>
      </section>
    }
    <section class="card stack across">
      <h2>"Readings"</h2>
      <Readings survey={survey} can_discard on.discard={@recorder.toggle_discard(value)}/>
    </section>
  </div>
}
