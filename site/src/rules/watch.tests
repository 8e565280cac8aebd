import ./helpers { Visit, toilet, yard }
import ./meter { Meter }

fn watch_seconds(visit: Visit) -> List<Int> {
  Scale.all.map(scale => length_ms(visit.survey(), scale) / 1000)
}

test "the first watch goes by the dial's size, from a minute to half an hour" {
  expect watch_seconds(Visit { meter: Meter { per_turn: 10 } }) == [1728, 173, 87]
  expect watch_seconds(Visit { meter: Meter { unit: :cubic_feet } }) == [1294, 130, 65]
  expect watch_seconds(Visit { meter: Meter { per_turn: 100, unit: :liters } }) == [1800, 432, 216]
  expect watch_seconds(Visit { meter: Meter { per_turn: 100 } }) == [1800, 1728, 864]
  expect watch_seconds(Visit { meter: Meter { per_turn: 0.1 } }) == [60; 3]
  expect watch_seconds(Visit { meter: Meter { per_turn: 10_000_000_000_000_000 } }) == [1800; 3]
}

test "a slow dial has to be watched for longer" {
  var visit = Visit { meter: Meter { per_turn: 0.1 } }
  expect length_ms(visit.survey(), :whole_turns) == 60_000
  visit.time([], [5, 5, 5])
  expect length_ms(visit.survey(), :whole_turns) == 10_000
  visit.time([yard], [200, 200])
  expect length_ms(visit.survey(), :whole_turns) == 200_000
  visit.watch([yard, toilet])
  expect visit.cleared() == ["Service line", "House"]
}

test "the slowest reading sets the watch, though another's marks took longer" {
  var visit = Visit {}
  visit.time([], [100, 100])
  visit.log.choose_scale(:hundredths)
  marks: List<List<Int>> = [[36; 8], [36; 3], [36, 36, 900, 36, 1, 36, 36, 36]]
  visit.time([yard], marks[each(0..3)])
  expect watch_seconds(visit) == [3600, 360, 180]
}

test "a watch is the fewest whole seconds that cover its distance, and at least ten" (
  extra_ms: u16,
  is_whole: Bool,
) {
  (scale, per_turn) = each((Scale.whole_turns, 1), (Scale.tenths, 10), (Scale.hundredths, 100))
  mark_ms = 2000 + Int(extra_ms) * if is_whole { 1000 } else { 1 }
  var visit = Visit {}
  visit.log.choose_scale(scale)
  for _ in 0..9 { visit.tap_after(mark_ms) }
  expect watch_seconds(visit)
    == [1, 10, 20].map(parts => max((mark_ms * per_turn).ceil_div(parts * 1000), 10))
}

test "a slow dial can't be called still at a glance just because its reading was uneven" {
  var visit = Visit {}
  visit.time([], [3600, 7200])
  expect length_ms(visit.survey(), :whole_turns) == 3_600_000
}

test "a slow dial can't be called still at a glance just because only one turn was timed" {
  var visit = Visit {}
  visit.time([], [3600])
  expect length_ms(visit.survey(), :whole_turns) == 3_600_000
}

test "a stray tap, or a clock left running overnight, doesn't set how long the dial is watched" {
  var visit = Visit {}
  visit.time([], [200, each(1, 40_000), 200])
  expect length_ms(visit.survey(), :whole_turns) == 200_000
}
