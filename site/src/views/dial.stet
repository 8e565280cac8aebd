// A drawing of a water meter's face.
import ../rules/scale { Scale, whole_turn }

// `turns` is how far the needle has gone, and `register` is what the window of digits shows.
pub view Dial(turns: F64, scale: Scale, register: Str, caption: Str) {
  // Whole turns go by the arrow at the top. On a finer scale, each tick is a mark.
  has_marks = scale != :whole_turns
  ticks = if has_marks { whole_turn / scale.mark } else { 50 }

  <svg viewBox="-100 -100 200 200" aria-hidden="true">
    <circle class="bezel" r="95"/>
    <circle class="knurl" r="95"/>
    <circle class="face" r="86"/>
    for tick in 0..ticks {
      is_tenth = tick * 10 % ticks == 0
      <line
        class.major={is_tenth}
        class.marked={has_marks}
        y1="-82"
        y2={if is_tenth { -72 } else { -77 }}
        transform="rotate({F64(tick * 360) / F64(ticks)})"
      />
    }
    <path class="mark" d="M-8 -99h16l-8 16z"/>
    <rect class="window" x="-40" y="15" width="80" height="24" rx="4"/>
    <text class="register" y="33">{register}</text>
    <text class="caption" y="50">{caption}</text>
    <g class="needle" style.rotate="{turns}turn"><path d="M0 -80L5 0L3 14H-3L-5 0z"/></g>
    <circle class="hub" r="8"/>
  </svg>
}
