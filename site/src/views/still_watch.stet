// A dial that has stopped gives no taps, so it's watched for a while instead.
import icons { Icon }
import ../rules/survey { Survey }
import ../rules/watch

// `on.confirm` is given how long the dial was watched, in milliseconds.
pub view StillWatch(survey: Survey, edit seconds_left: Int?, on.confirm: Int, on.movement) {
  live log = survey.log
  live seconds_needed = watch.length_ms(survey, survey.scale()) / 1000

  // A tap means that the needle moved, and a valve change that it's another test.
  task give_up {
    restart on @log

    @seconds_left = none
  }

  task count_down {
    run while @seconds_left is some(left) and left > 0

    loop {
      await sleep(1s)
      @seconds_left = @seconds_left.map(it => it - 1)
    }
  }

  // The dial has the focus, so that the space bar still taps it if the needle comes round.
  fn begin() {
    @seconds_left = @seconds_needed
    Window.focus("dial")
  }

  if @seconds_left is some(left) {
    <div class="watch stack">
      <strong>
        if left > 0 { "Watch the needle for {left} s more" } else { "Did the needle move at all?" }
      </strong>
      <progress
        aria-label="Time watched"
        max={@seconds_needed}
        value={@seconds_needed - left}
      ></progress>
      <div class="row">
        <button on.click={on.movement()}>"It moved"</button>
        <button class="primary" disabled={left > 0} on.click={on.confirm(@seconds_needed * 1000)}>
          "It never moved"
        </button>
      </div>
    </div>
  } else {
    <div class="begin">
      <button aria-describedby="watch-length" on.click={begin()}>
        <Icon name={icons.eye}/>"The needle has stopped"
      </button>
      <small id="watch-length" class="muted">
        "The watch will take {@seconds_needed.with_commas()} s"
        if @seconds_needed >= 300 { ", or about {(@seconds_needed + 30) / 60} minutes" }
        "."
      </small>
    </div>
  }
}
