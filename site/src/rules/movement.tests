import ./drawn { DrawnReading, take_drawn }
import ./helpers { Visit, yard }
import ./words/findings

test "a needle that moved contradicts no timing, and retests nothing" {
  var visit = Visit {}
  visit.time([], [10, 10])
  visit.time([yard], [10, 30])
  visit.log.record_movement()
  expect visit.labels() == ["Counted", "Uneven", "Needle moved"]
}

test "a standstill that the needle contradicted still contradicts a later flow" {
  var visit = Visit {}
  visit.watch([])
  visit.log.record_movement()
  visit.time([yard], [10, 10])
  expect visit.labels() == ["Contradicted", "Needle moved", "Contradicted"]
    and visit.cleared().is_empty()
}

test "a movement leaves a standstill in doubt through a short timing, or a discarded retest" {
  var visit = Visit {}
  visit.watch([])
  visit.log.record_movement()
  visit.time([], [10])
  expect visit.labels() == ["Contradicted", "Needle moved", "Timing"]
  visit.tap_after(10_000)
  expect visit.labels() == ["Retested", "Needle moved", "Counted"]
  visit.log.toggle_discard(2)
  expect visit.labels() == ["Contradicted", "Needle moved", "Discarded"]
    and visit.cleared().is_empty()
}

test "it takes two timings to overrule two standstills, though the needle has moved since" {
  var visit = Visit {}
  for _ in 0..2 { visit.watch([]) }
  visit.log.record_movement()
  visit.time([], [10, 10])
  expect visit.labels() == ["Contradicted", "Contradicted", "Needle moved", "Contradicted"]
  visit.time([], [10, 10])
  expect visit.labels() == ["Retested", "Retested", "Needle moved", "Retested", "Counted"]
}

// Makes it a full watch, in which the needle moved if the drawn one did.
fn as_watch(reading: DrawnReading) -> DrawnReading {
  is_still = reading.seen is :full_watch | :other_watch(_)
  DrawnReading { ..reading.without_mishap(), seen: if is_still { :full_watch } else { :movement } }
}

// Says which of the service line, House, Toilet and Yard have water.
fn wet_in(watch: DrawnReading) -> List<Bool> {
  closed = watch.is_closed
  [true, not closed[0], not closed[0] and not closed[1], not closed[2]]
}

test "after any watches, just the standstills that no movement contradicts clear their branches" (
  readings: [DrawnReading; 6],
) {
  watches = readings.map(as_watch)
  var visit = Visit {}
  for watch in watches { take_drawn(edit visit, watch) }

  var is_cleared = [false; 4]
  var expected = List<Text>()
  for i, watch in watches {
    later = watches[i + 1..]
    moved_at = later.find_where(
      it => it.seen == :movement
        and [0, 1, 2, 3].all(branch => wet_in(watch)[branch] or not wet_in(it)[branch])
    )

    if watch.seen == :movement {
      expected.push("Needle moved")
    } else if moved_at is some(at) {
      is_retested = later[at..].any(it => it.seen == :full_watch and wet_in(it) == wet_in(watch))
      expected.push(if is_retested { "Retested" } else { "Contradicted" })
    } else {
      expected.push("Counted")
      for branch, is_wet in wet_in(watch) { is_cleared[branch] = is_cleared[branch] or is_wet }
    }
  }

  found = visit.survey()
  expect visit.labels() == expected
  expect found.diagnosis.rulings.map(it => it.verdict == :cleared) == is_cleared
  expect (findings.conclusion(found) == "No leak showed at the meter")
    == (not is_cleared.has(false) and not watches.any(it => it.seen == :movement))
}
