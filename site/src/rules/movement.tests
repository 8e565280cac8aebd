import ./helpers { Visit, house, toilet, yard }
import ./scale { Scale }
import ./words/findings

test "a needle that moved contradicts no timing, and retests nothing" {
  var visit = Visit {}
  visit.time([], [10, 10])
  visit.time([yard], [10, 30])
  visit.log.record_movement()
  expect visit.labels() == ["Counted", "Uneven", "Needle moved"]
}

test "a standstill that the needle contradicted still contradicts a later flow" {
  var visit = Visit {}
  visit.watch([])
  visit.log.record_movement()
  visit.time([yard], [10, 10])
  expect visit.labels() == ["Contradicted", "Needle moved", "Contradicted"]
    and visit.cleared().is_empty()
}

test "a movement leaves a standstill in doubt through a short timing, or a discarded retest" {
  var visit = Visit {}
  visit.watch([])
  visit.log.record_movement()
  visit.time([], [10])
  expect visit.labels() == ["Contradicted", "Needle moved", "Timing"]
  visit.tap_after(10_000)
  expect visit.labels() == ["Retested", "Needle moved", "Counted"]
  visit.log.toggle_discard(2)
  expect visit.labels() == ["Contradicted", "Needle moved", "Discarded"]
    and visit.cleared().is_empty()
}

test "it takes two timings to overrule two standstills, though the needle has moved since" {
  var visit = Visit {}
  for _ in 0..2 { visit.watch([]) }
  visit.log.record_movement()
  visit.time([], [10, 10])
  expect visit.labels() == ["Contradicted", "Contradicted", "Needle moved", "Contradicted"]
  visit.time([], [10, 10])
  expect visit.labels() == ["Retested", "Retested", "Needle moved", "Retested", "Counted"]
}

data Watch { is_open: [Bool; 3], scale: Scale, has_moved: Bool }

// Says which of the service line, House, Toilet and Yard have water.
fn Watch.wet(self) -> List<Bool> {
  [true, @is_open[0], @is_open[0] and @is_open[1], @is_open[2]]
}

test "after any watches, just the standstills that no movement contradicts clear their branches" (
  watches: [Watch; 6],
) {
  set_time_limit(120s)
  var visit = Visit {}
  for watch in watches {
    visit.close_only([house, toilet, yard].filter(id => not watch.is_open[id - 1]))
    visit.log.choose_scale(watch.scale)
    if watch.has_moved {
      visit.log.record_movement()
    } else {
      visit.watch(copy visit.log.current.closed)
    }
  }

  var is_cleared = [false; 4]
  var expected = List<Text>()
  for i, watch in watches {
    later = watches[i + 1..]
    moved_at = later.find_where(
      it => it.has_moved and [0, 1, 2, 3].all(branch => watch.wet()[branch] or not it.wet()[branch])
    )

    if watch.has_moved {
      expected.push("Needle moved")
    } else if moved_at is some(at) {
      is_retested = later[at..].any(it => not it.has_moved and it.wet() == watch.wet())
      expected.push(if is_retested { "Retested" } else { "Contradicted" })
    } else {
      expected.push("Counted")
      for branch, is_wet in watch.wet() { is_cleared[branch] = is_cleared[branch] or is_wet }
    }
  }

  found = visit.survey()
  expect visit.labels() == expected
  expect found.diagnosis.rulings.map(it => it.verdict == :cleared) == is_cleared
  expect (findings.conclusion(found) == "No leak showed at the meter")
    == (not is_cleared.has(false) and not watches.any(it => it.has_moved))
}
