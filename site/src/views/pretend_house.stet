// The parts of the hunt that only a practice job has.
import ../rules/practice { Leak }
import ../rules/scale { Scale }
import ../rules/survey { Survey }
import ../rules/words/phrases
import ./dial { Dial }

pub view PracticeNote(leaks: List<Leak>, survey: Survey, ...p) {
  var is_revealed = false

  <p ...>
    "This pretend house has a leak or two, and the dial here is its meter. "
    if @is_revealed {
      <strong>"Hidden in: {phrases.names_of(leaks.map(leak => leak.branch), survey)}"</strong>
    } else {
      <button class="link" on.click={@is_revealed = true}>"Show the answer"</button>
    }
  </p>
}

// A dial whose needle is driven by the hidden leaks that have water.
pub view RunningDial(
  leaks: List<Leak>,
  wet: List<Bool>,
  scale: Scale,
  register: Str,
  caption: Str,
) {
  var turns = 0.3
  live speed = practice.turns_per_ms(leaks, wet)

  task spin {
    run while @speed > 0.0

    var last_frame = await Window.next_frame()
    loop {
      now = await Window.next_frame()
      @turns += (now - last_frame) * @speed
      last_frame = now
    }
  }

  <Dial turns={@turns} scale={scale} register={register} caption={caption}/>
}
