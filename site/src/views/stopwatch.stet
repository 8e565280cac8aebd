// The dial that's tapped at each mark, and the marks that have been timed so far.
import icons { Icon }
import ../phone
import ../recording { recorder }
import ../rules/job { Job }
import ../rules/logbook { Logbook }
import ../rules/offer { offered_scale }
import ../rules/scale { whole_turn }
import ../rules/survey { Survey }
import ../rules/words/phrases { seconds }
import ./dial { Dial }
import ./pretend_house { RunningDial }
import ./scale_picker { ScalePicker }
import ./still_watch { StillWatch }

pub view Stopwatch(job: Job, survey: Survey, recorder: recorder) {
  live taps = survey.log.current.taps
  live scale = survey.scale()
  live tap_count = survey.entries.sum(entry => entry.run.taps.size)
  live needle = needle_turns(survey.log)
  var now = Clock.now()
  var watch_left: Int? = none
  live offered = offered_scale(survey.log.current, @now, @watch_left)
  live register = @taps.last().map(last => clock_face(@now - last.at)) else "TAP"
  live caption = if not @taps.is_empty() {
    "tap at each {@scale.noun()}"
  } else if @scale == :whole_turns {
    "to start the clock"
  } else {
    "to time {@scale.noun()}s"
  }

  task keep_time {
    run while not @taps.is_empty()
    restart on @tap_count

    loop {
      @now = Clock.now()
      await sleep(1s)
    }
  }

  <div class="meter">
    <ScalePicker chosen={@scale} offered={@offered} on.choose={recorder.choose_scale(value)}/>
    <button
      id="dial"
      class="plain dial"
      aria-label="Tap a {@scale.noun()}"
      on.click={
        recorder.tap()
        if event.touch { phone.buzz() }
      }
      on.keydown={if event.repeat and event.key == "Enter" { event.prevent_default() }}
    >
      if job.is_practice() {
        <RunningDial
          leaks={job.hidden_leaks}
          wet={survey.wet}
          scale={@scale}
          register={@register}
          caption={@caption}
        />
      } else {
        <span class="sweeps">
          <Dial turns={@needle} scale={@scale} register={@register} caption={@caption}/>
        </span>
      }
    </button>
  </div>
  <p class="flow-now" role="status">
    if survey.current()?.rate is some(rate) and rate.is_steady {
      <strong>{survey.meter.describe_flow(rate.flow, :half_up)}</strong>
    } else if @taps.is_empty() {
      <span class="muted">"The clock starts at your next tap."</span>
    } else {
      <span class="muted">"No steady rate yet"</span>
    }
  </p>
  <Marks log={survey.log} on.strike={recorder.toggle_strike(value)}/>
  <StillWatch
    survey={survey}
    seconds_left={edit @watch_left}
    on.confirm={recorder.record_stillness(value)}
    on.movement={recorder.record_movement()}
  />
  <div class="row tools">
    <button class="ghost" disabled={not recorder.can_undo} on.click={recorder.take_back()}>
      <Icon name={icons.undo_2}/>"Undo"
    </button>
    <button class="ghost" disabled={@taps.is_empty()} on.click={recorder.finish_run()}>
      <Icon name={icons.timer_off}/>"Stop the clock"
    </button>
  </div>
}

// Each tap moves the needle one mark. On a coarser scale, it first drops back to one of that
// scale's.
fn needle_turns(log: Logbook) -> F64 {
  var distance = 0
  for run in log.finished + [log.current] {
    distance = (distance / run.scale.mark + run.taps.size) * run.scale.mark
  }

  F64(distance) / F64(whole_turn)
}

fn clock_face(elapsed: Duration) -> Text {
  whole = max(elapsed.ms(), 0) / 1000
  if whole >= 6000 { "{whole / 3600} h" } else { "{whole / 60}:{(whole % 60).zero_pad(2)}" }
}

view Marks(log: Logbook, on.strike: Size) {
  noun = log.current.scale.noun()

  <div class="latest">
    <ul
      class="marks"
      aria-label={if log.current.scale == :whole_turns { "Turns" } else { "Marks" }}
    >
      if log.has_spanning_mark() { <li class="spanning">"Valve moved: {noun} left out"</li> }
      for i, mark in log.current.marks() key i {
        <li>
          <button
            class="small"
            aria-label="Strike out {noun} {i + 1}, {seconds(mark.ms)}"
            aria-pressed={mark.is_struck}
            on.click={on.strike(i)}
          >
            {seconds(mark.ms)}
          </button>
        </li>
      }
    </ul>
  </div>
}
