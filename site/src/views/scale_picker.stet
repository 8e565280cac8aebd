// The choice of scale, beside the dial, and the offer of a better one.
import ../rules/scale { Scale }

pub view ScalePicker(chosen: Scale, offered: Scale?, on.choose: Scale) {
  // The dial takes the focus back, so that the space bar still taps it.
  fn choose(scale: Scale) {
    Window.focus("dial")
    on.choose(scale)
  }

  <div class="scales" role="group" aria-label="Scale">
    for scale in Scale.all {
      <button aria-pressed={scale == chosen} on.click={choose(scale)}>{label(scale)}</button>
    }
    <div class="offer" role="status">
      if offered is some(better) {
        <small>
          if better.mark < chosen.mark { "A long wait?" } else { "Too quick?" }
        </small>
        <button on.click={choose(better)}>"Use {label(better).lower_ascii()}"</button>
      }
    </div>
  </div>
}

table label(scale: Scale) -> Str {
  :whole_turns => "Whole turns"
  :tenths      => "Tenths"
  :hundredths  => "Hundredths"
}
