// The card that says what to do next.
import icons { Icon }
import ../recording { recorder }
import ../rules/advice { advise }
import ../rules/survey { Survey }
import ../rules/words/findings
import ../rules/words/phrases
import ../rules/words/prompts

pub view NextStep(survey: Survey, recorder: recorder, on.finish) {
  live next = advise(survey)
  live prompt = prompts.prompt_for(@next, survey)
  live moves = @next.moves(survey)

  // Once the valves are set, the dial takes the focus, so that the space bar taps it.
  fn turn(valve: Int) {
    if @moves.size == 1 { Window.focus("dial") }
    recorder.toggle_valve(valve)
  }

  fn start_reading() {
    Window.focus("dial")
    recorder.finish_run()
  }

  <section
    class="next-step"
    class.retest={@next is :retest(_) | :blocked_retest(_)}
    class.finished={@next == :finished}
    aria-label="Next step"
    tabindex="-1"
  >
    <div role="status">
      <h2>{@prompt.title}</h2>
      <p>{@prompt.detail}</p>
      for doubt in findings.seal_warnings(survey) {
        <p class="unsealed">
          "{doubt.text} You can discard {if doubt.readings.size == 1 { "that reading" } else { "those readings" }} below."
        </p>
      }
    </div>
    <div class="row">
      for move in @moves {
        // A button goes once it's pressed, so a double click would otherwise land on the next.
        <button on.click={if event.click_count < 2 { turn(move.valve) }}>
          <Icon name={icons.check}/>
          "I've {if move.is_closing { "closed" } else { "opened" }} {move.name}"
        </button>
      }
      if @next == :finished {
        <button on.click={on.finish()}><Icon name={icons.file_text}/>"See the report"</button>
      }
      if (@next is :retest(_) | :confirm_flow) and @moves.is_empty() {
        if survey.current() is none {
          <strong>
            "The valves are set. Time the dial again{phrases.by_scale(survey.scale())}."
          </strong>
        } else {
          <button on.click={start_reading()}>
            <Icon name={icons.rotate_ccw}/>
            if @next is :retest(_) { "Start the retest" } else { "Start a new reading" }
          </button>
        }
      }
    </div>
  </section>
}
