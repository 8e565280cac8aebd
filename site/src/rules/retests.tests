import ./helpers { Visit, house, toilet, yard }

test "a contradiction stands until its retest has been timed in full" {
  var visit = Visit {}
  visit.time([], [20, 20])
  visit.time([yard], [10, 10])
  expect visit.labels() == ["Contradicted", "Contradicted"] and visit.survey().open_flow() is none

  visit.time([], [10])
  expect visit.labels() == ["Contradicted", "Contradicted", "Timing"] and visit.cleared().is_empty()

  visit.tap_after(10_000)
  expect visit.labels() == ["Retested", "Counted", "Counted"] and visit.cleared() == ["Yard"]
  expect visit.survey().open_flow() == 8_640_000
}

test "a second reading of the same valves doesn't quietly overrule the first" {
  var visit = Visit {}
  visit.time([], [20, 20])
  visit.time([], [10, 10])
  expect visit.labels() == ["Contradicted", "Contradicted"]
  visit.time([], [10, 10])
  expect visit.labels() == ["Retested", "Retested", "Counted"]
}

test "a retest that agrees with neither side of a contradiction doesn't settle it" {
  var visit = Visit {}
  visit.time([], [20, 20])
  visit.time([], [10, 10])
  visit.watch([])
  expect visit.labels() == ["Contradicted", "Contradicted", "Contradicted"]
    and visit.cleared().is_empty()
  visit.time([], [20, 20])
  expect visit.labels() == ["Retested", "Retested", "Retested", "Counted"]
}

test "an uneven retest replaces nothing" {
  var visit = Visit {}
  visit.time([], [40, 40])
  visit.time([yard], [10, 10])
  visit.time([], [10, 20])
  expect visit.labels() == ["Contradicted", "Contradicted", "Uneven"]
}

test "discarding a retest puts the reading that it replaced back in doubt" {
  var visit = Visit {}
  visit.time([], [20, 20])
  visit.time([yard], [10, 10])
  visit.time([], [10, 10])
  visit.log.toggle_discard(2)
  expect visit.labels() == ["Contradicted", "Contradicted", "Discarded"]
    and visit.cleared().is_empty()
}

test "a run can't be the retest of itself, or of a later one" {
  var visit = Visit {}
  visit.log.record_stillness(60_000, doubted: [each(0, 1)])
  visit.time([], [10, 10])
  expect visit.labels() == ["Contradicted", "Contradicted"]
}

test "a valve behind a closed one makes no difference to what's retested" {
  var visit = Visit {}
  visit.time([house], [10, 30])
  visit.time([house, toilet], [10, 10])
  expect visit.labels() == ["Retested", "Counted"]
}

test "a retest no longer stands in if a change to the pipework shows that it tested something else" {
  var visit = Visit {}
  visit.time([house], [10, 30])
  visit.time([house, toilet], [10, 10])
  visit.valves[1].fed_by = yard
  expect visit.labels() == ["Uneven", "Contradicted"]
}

test "a reading with other branches wet isn't a retest, even if the pipework changes later" {
  var visit = Visit {}
  visit.time([house], [10, 30])
  visit.time([house, yard], [10, 10])
  visit.valves[2].fed_by = house
  expect visit.labels() == ["Uneven", "Contradicted"]
}
