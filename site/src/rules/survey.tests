import ./helpers { Visit, house, toilet, yard }
import ./wording

fn labels(visit: Visit) -> List<Text> { visit.survey().entries.map(it => "{it.label()}") }

fn cleared(visit: Visit) -> List<Text> {
  found = visit.survey()
  found.branches_ruled(:cleared).map(branch => found.pipes.branches[branch].name)
}

test "a contradiction stands until its retest has been timed in full" {
  var visit = Visit {}
  visit.time([], [20, 20])
  visit.time([yard], [10, 10])
  expect labels(visit) == ["Contradicted", "Contradicted"] and visit.survey().open_flow() is none

  visit.time([], [10])
  expect labels(visit) == ["Contradicted", "Contradicted", "Timing"] and cleared(visit).is_empty()

  visit.tap_after(10_000)
  expect labels(visit) == ["Retested", "Counted", "Counted"] and cleared(visit) == ["Yard"]
  expect visit.survey().open_flow() == 8_640_000
}

test "a second reading of the same valves doesn't quietly overrule the first" {
  var visit = Visit {}
  visit.time([], [20, 20])
  visit.time([], [10, 10])
  expect labels(visit) == ["Contradicted", "Contradicted"]
  visit.time([], [10, 10])
  expect labels(visit) == ["Retested", "Retested", "Counted"]
}

test "an uneven retest replaces nothing" {
  var visit = Visit {}
  visit.time([], [40, 40])
  visit.time([yard], [10, 10])
  visit.time([], [10, 20])
  expect labels(visit) == ["Contradicted", "Contradicted", "Uneven"]
}

test "a valve behind a closed one makes no difference to what's retested" {
  var visit = Visit {}
  visit.time([house], [10, 30])
  visit.time([house, toilet], [10, 10])
  expect labels(visit) == ["Retested", "Counted"]
}

test "short and discarded runs are no evidence" {
  var visit = Visit {}
  visit.time([], [10, 10])
  visit.time([yard], [10])
  visit.time([house], [10, 10])
  expect cleared(visit) == ["House", "Toilet"]
  visit.log.toggle_discard(2)
  expect labels(visit) == ["Counted", "Too short", "Discarded"] and cleared(visit).is_empty()
}

test "a slow dial has to be watched for longer" {
  var visit = Visit { meter: Meter { per_turn: 0.1 } }
  expect visit.survey().watch_ms(:whole_turns) == 60_000
  visit.time([], [5, 5, 5])
  expect visit.survey().watch_ms(:whole_turns) == 10_000
  visit.time([yard], [200, 200])
  expect visit.survey().watch_ms(:whole_turns) == 200_000
  visit.watch([yard, toilet])
  expect cleared(visit) == ["Service line", "House"]
}

test "a slow dial can't be called still at a glance just because its reading was uneven" {
  var visit = Visit {}
  visit.time([], [3600, 7200])
  expect visit.survey().watch_ms(:whole_turns) == 3_600_000
}

test "a stray tap, or a clock left running overnight, doesn't set how long the dial is watched" {
  var visit = Visit {}
  visit.time([], [200, each(1, 40_000), 200])
  expect visit.survey().watch_ms(:whole_turns) == 200_000
}

test "a retest no longer stands in if a change to the pipework shows that it tested something else" {
  var visit = Visit {}
  visit.time([house], [10, 30])
  visit.time([house, toilet], [10, 10])
  visit.valves[1].fed_by = yard
  expect labels(visit) == ["Uneven", "Contradicted"]
}

test "discarding a retest puts the reading that it replaced back in doubt" {
  var visit = Visit {}
  visit.time([], [20, 20])
  visit.time([yard], [10, 10])
  visit.time([], [10, 10])
  visit.log.toggle_discard(2)
  expect labels(visit) == ["Contradicted", "Contradicted", "Discarded"]
    and cleared(visit).is_empty()
}

test "a run can't be the retest of itself, or of a later one" {
  var visit = Visit {}
  visit.log.record_stillness(60_000, doubted: [each(0, 1)])
  visit.time([], [10, 10])
  expect labels(visit) == ["Contradicted", "Contradicted"]
}

test "a reading with other branches wet isn't a retest, even if the pipework changes later" {
  var visit = Visit {}
  visit.time([house], [10, 30])
  visit.time([house, yard], [10, 10])
  visit.valves[2].fed_by = house
  expect labels(visit) == ["Uneven", "Contradicted"]
}

test "striking out one turn doesn't end a contradiction that the other still shows" {
  var visit = Visit {}
  visit.time([], [20, 20])
  visit.time([yard], [20, 20])
  visit.time([toilet], [10, 10])
  visit.log.toggle_strike(0)
  expect cleared(visit).is_empty()
  visit.close_only([])
  expect labels(visit) == ["Contradicted", "Counted", "Contradicted"]
  visit.time([toilet], [20, 20])
  expect cleared(visit) == ["Toilet", "Yard"]
}

test "fourteen quick turns contradict a standstill, though they're too few for a rate" {
  var visit = Visit {}
  visit.time([], [1; 14])
  visit.watch([])
  expect labels(visit) == ["Contradicted", "Contradicted"] and cleared(visit).is_empty()
}

test "a slow dial can't be called still at a glance just because only one turn was timed" {
  var visit = Visit {}
  visit.time([], [3600])
  expect visit.survey().watch_ms(:whole_turns) == 3_600_000
}

test "a retest that agrees with neither side of a contradiction doesn't settle it" {
  var visit = Visit {}
  visit.time([], [20, 20])
  visit.time([], [10, 10])
  visit.watch([])
  expect labels(visit) == ["Contradicted", "Contradicted", "Contradicted"]
    and cleared(visit).is_empty()
  visit.time([], [20, 20])
  expect labels(visit) == ["Retested", "Retested", "Retested", "Counted"]
}

test "a short run by hundredths contradicts a reading by tenths, if it's too fast for it" {
  var visit = Visit {}
  visit.log.choose_scale(:tenths)
  visit.time([], [360, 360])
  visit.log.choose_scale(:hundredths)
  mark = each(36, 10)
  visit.time([yard], [mark; 3])
  visit.log.finish_run()
  if mark == 36 {
    expect labels(visit) == ["Counted", "Too short"]
  } else {
    expect labels(visit) == ["Contradicted", "Contradicted"]
  }

  expect cleared(visit).is_empty()
}

fn watch_seconds(visit: Visit) -> List<Int> {
  Scale.all.map(scale => visit.survey().watch_ms(scale) / 1000)
}

test "the slowest reading sets the watch, though another's marks took longer" {
  var visit = Visit {}
  visit.time([], [100, 100])
  visit.log.choose_scale(:hundredths)
  marks: List<List<Int>> = [[36; 8], [36; 3], [36, 36, 900, 36, 1, 36, 36, 36]]
  visit.time([yard], marks[each(0..3)])
  expect watch_seconds(visit) == [3600, 360, 180]
}

test "a watch is the fewest whole seconds that cover its distance, and at least ten" (
  extra_ms: u16,
  is_whole: Bool,
) {
  (scale, per_turn) = each((Scale.whole_turns, 1), (Scale.tenths, 10), (Scale.hundredths, 100))
  mark_ms = 2000 + Int(extra_ms) * if is_whole { 1000 } else { 1 }
  var visit = Visit {}
  visit.log.choose_scale(scale)
  for _ in 0..9 { visit.tap_after(mark_ms) }
  expect watch_seconds(visit)
    == [1, 10, 20].map(parts => max((mark_ms * per_turn).ceil_div(parts * 1000), 10))
}

test "the first watch goes by the dial's size, from a minute to half an hour" {
  expect watch_seconds(Visit { meter: Meter { per_turn: 10 } }) == [1728, 173, 87]
  expect watch_seconds(Visit { meter: Meter { unit: :cubic_feet } }) == [1294, 130, 65]
  expect watch_seconds(Visit { meter: Meter { per_turn: 100, unit: :liters } }) == [1800, 432, 216]
  expect watch_seconds(Visit { meter: Meter { per_turn: 100 } }) == [1800, 1728, 864]
  expect watch_seconds(Visit { meter: Meter { per_turn: 0.1 } }) == [60; 3]
  expect watch_seconds(Visit { meter: Meter { per_turn: 10_000_000_000_000_000 } }) == [1800; 3]
}

test "a standstill that the needle contradicted still contradicts a later flow" {
  var visit = Visit {}
  visit.watch([])
  visit.log.record_movement()
  visit.time([yard], [10, 10])
  expect labels(visit) == ["Contradicted", "Needle moved", "Contradicted"]
    and cleared(visit).is_empty()
}

test "a needle that moved contradicts no timing, and retests nothing" {
  var visit = Visit {}
  visit.time([], [10, 10])
  visit.time([yard], [10, 30])
  visit.log.record_movement()
  expect labels(visit) == ["Counted", "Uneven", "Needle moved"]
}

test "a movement leaves a standstill in doubt through a short timing, or a discarded retest" {
  var visit = Visit {}
  visit.watch([])
  visit.log.record_movement()
  visit.time([], [10])
  expect labels(visit) == ["Contradicted", "Needle moved", "Timing"]
  visit.tap_after(10_000)
  expect labels(visit) == ["Retested", "Needle moved", "Counted"]
  visit.log.toggle_discard(2)
  expect labels(visit) == ["Contradicted", "Needle moved", "Discarded"]
    and cleared(visit).is_empty()
}

test "it takes two timings to overrule two standstills, though the needle has moved since" {
  var visit = Visit {}
  for _ in 0..2 { visit.watch([]) }
  visit.log.record_movement()
  visit.time([], [10, 10])
  expect labels(visit) == ["Contradicted", "Contradicted", "Needle moved", "Contradicted"]
  visit.time([], [10, 10])
  expect labels(visit) == ["Retested", "Retested", "Needle moved", "Retested", "Counted"]
}

data Watch { is_open: [Bool; 3], scale: Scale, has_moved: Bool }

// Says which of the service line, House, Toilet and Yard have water.
fn Watch.wet(self) -> List<Bool> {
  [true, @is_open[0], @is_open[0] and @is_open[1], @is_open[2]]
}

test "after any watches, just the standstills that no movement contradicts clear their branches" (
  watches: [Watch; 6],
) {
  set_time_limit(120s)
  var visit = Visit {}
  for watch in watches {
    visit.close_only([house, toilet, yard].filter(id => not watch.is_open[id - 1]))
    visit.log.choose_scale(watch.scale)
    if watch.has_moved {
      visit.log.record_movement()
    } else {
      visit.watch(copy visit.log.current.closed)
    }
  }

  var is_cleared = [false; 4]
  var expected = List<Text>()
  for i, watch in watches {
    later = watches[i + 1..]
    moved_at = later.find_where(
      it => it.has_moved and [0, 1, 2, 3].all(branch => watch.wet()[branch] or not it.wet()[branch])
    )

    if watch.has_moved {
      expected.push("Needle moved")
    } else if moved_at is some(at) {
      is_retested = later[at..].any(it => not it.has_moved and it.wet() == watch.wet())
      expected.push(if is_retested { "Retested" } else { "Contradicted" })
    } else {
      expected.push("Counted")
      for branch, is_wet in watch.wet() { is_cleared[branch] = is_cleared[branch] or is_wet }
    }
  }

  found = visit.survey()
  expect labels(visit) == expected
  expect found.diagnosis.rulings.map(it => it.verdict == :cleared) == is_cleared
  expect (wording.conclusion(found) == "No leak showed at the meter")
    == (not is_cleared.has(false) and not watches.any(it => it.has_moved))
}
