// The one way in which tests draw a reading, for the cottage or for a house with no valves. A test
// that needs readings of some kind overrides just those fields.
import ./helpers { Visit, house, toilet, yard }
import ./scale { Scale }

// There are few of these, so that readings often agree.
pub type Pace = Int where 0 <= it <= 3

// Even marks go at the same few speeds on every scale, while two marks can be of nearly any length.
pub type Seen =
  | even_marks(count: u8, pace: Pace)
  | two_marks(seconds: u8, then: u8?)
  | full_watch
  | other_watch(pace: Pace)
  | movement

pub type Mishap = no_mishap | missed_tap | discarded

// `is_closed` is for House, Toilet and Yard.
pub data DrawnReading { is_closed: [Bool; 3], scale: Scale, seen: Seen, mishap: Mishap }

pub fn DrawnReading.closed(self) -> List<Int> {
  [house, toilet, yard].filter(id => @is_closed[id - 1])
}

pub fn DrawnReading.without_mishap(self) -> DrawnReading {
  DrawnReading { ..self, mishap: :no_mishap }
}

pub fn take_drawn(edit visit: Visit, reading: DrawnReading) {
  closed = reading.closed()
  visit.close_only(closed)
  visit.log.choose_scale(reading.scale)
  match reading.seen {
    :even_marks(count, pace) =>
      time(edit visit, List.filled(count % 12, (pace + 1) * reading.scale.mark), reading)
    :two_marks(seconds, then) =>
      time(edit visit, [8 + Int(seconds), 8 + Int(then else seconds)], reading)
    :full_watch => visit.watch(closed)
    :other_watch(pace) => visit.log.record_stillness(10_000 * 6.pow(pace))
    :movement => visit.log.record_movement()
  }

  if reading.mishap == :discarded { visit.log.toggle_discard(visit.log.runs().size - 1) }
}

fn time(edit visit: Visit, take mark_seconds: List<Int>, reading: DrawnReading) {
  if reading.mishap == :missed_tap and not mark_seconds.is_empty() {
    mark_seconds[mark_seconds.size - 1] *= 2
  }

  visit.time(reading.closed(), mark_seconds)
}
