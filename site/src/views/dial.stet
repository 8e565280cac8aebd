// A drawing of a water meter's face.

// `turns` is how far the needle has gone, and `register` is what the window of digits shows.
pub view Dial(turns: F64, register: Str, caption: Str) {
  <svg viewBox="-100 -100 200 200" aria-hidden="true">
    <circle class="bezel" r="95"/>
    <circle class="knurl" r="95"/>
    <circle class="face" r="86"/>
    for tick in 0..50 {
      <line
        class.major={tick % 5 == 0}
        y1="-82"
        y2={if tick % 5 == 0 { -72 } else { -77 }}
        transform="rotate({F64(tick) * 7.2})"
      />
    }
    <path class="mark" d="M-8 -99h16l-8 16z"/>
    <rect class="window" x="-40" y="20" width="80" height="24" rx="4"/>
    <text class="register" y="38">{register}</text>
    <text class="caption" y="57">{caption}</text>
    <g class="needle" style.rotate="{turns}turn"><path d="M0 -80L5 0L3 14H-3L-5 0z"/></g>
    <circle class="hub" r="8"/>
  </svg>
}
