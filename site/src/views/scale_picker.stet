// The choice of scale, beside the dial.
import ../rules/scale { Scale }

pub view ScalePicker(chosen: Scale, on.choose: Scale) {
  // The dial takes the focus back, so that the space bar still taps it.
  fn choose(scale: Scale) {
    Window.focus("dial")
    on.choose(scale)
  }

  <div class="scales" role="group" aria-label="Scale">
    for scale in Scale.all {
      <button aria-pressed={scale == chosen} on.click={choose(scale)}>{label(scale)}</button>
    }
  </div>
}

table label(scale: Scale) -> Str {
  :whole_turns => "Whole turns"
  :tenths      => "Tenths"
  :hundredths  => "Hundredths"
}
