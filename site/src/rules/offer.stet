// When another scale would suit the dial better. It's no part of the advice, and holds up no hunt.
import ./logbook { Run }
import ./scale { Scale }

const slow_mark_ms = 60_000
const quick_mark_ms = 2000
const long_watch_seconds = 180

// `run` is the current one, and `seconds_left` is none unless a watch has begun.
pub fn offered_scale(run: Run, now: Moment, seconds_left: Int?) -> Scale? {
  spec taps = run.taps
  spec is_slow = (taps.size >= 1 and now.ms() - taps[taps.size - 1].at.ms() > 60_000)
    or (seconds_left is some(left) and left > 180)
  spec is_quick =
    taps.size >= 2 and taps[taps.size - 1].at.ms() - taps[taps.size - 2].at.ms() < 2000
  claim every other: Scale {
    (result == other)
      == if is_slow {
        other.mark * 10 == run.scale.mark
      } else {
        is_quick and other.mark == run.scale.mark * 10
      }
  }

  is_overdue = run.taps.last() is some(tap) and now.ms() - tap.at.ms() > slow_mark_ms
  is_long_watch = seconds_left is some(left) and left > long_watch_seconds
  if is_overdue or is_long_watch { return finer(run.scale) }
  if (try run.marks().last()).ms < quick_mark_ms { coarser(run.scale) } else { none }
}

table finer(scale: Scale) -> Scale? {
  :whole_turns => :tenths
  :tenths      => :hundredths
  :hundredths  => none
}

table coarser(scale: Scale) -> Scale? {
  :whole_turns => none
  :tenths      => :whole_turns
  :hundredths  => :tenths
}
