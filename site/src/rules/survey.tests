import ./helpers { Visit, house, toilet, yard }

test "short and discarded runs are no evidence" {
  var visit = Visit {}
  visit.time([], [10, 10])
  visit.time([yard], [10])
  visit.time([house], [10, 10])
  expect visit.cleared() == ["House", "Toilet"]
  visit.log.toggle_discard(2)
  expect visit.labels() == ["Counted", "Too short", "Discarded"] and visit.cleared().is_empty()
}

test "striking out one turn doesn't end a contradiction that the other still shows" {
  var visit = Visit {}
  visit.time([], [20, 20])
  visit.time([yard], [20, 20])
  visit.time([toilet], [10, 10])
  visit.log.toggle_strike(0)
  expect visit.cleared().is_empty()
  visit.close_only([])
  expect visit.labels() == ["Contradicted", "Counted", "Contradicted"]
  visit.time([toilet], [20, 20])
  expect visit.cleared() == ["Toilet", "Yard"]
}

test "fourteen quick turns contradict a standstill, though they're too few for a rate" {
  var visit = Visit {}
  visit.time([], [1; 14])
  visit.watch([])
  expect visit.labels() == ["Contradicted", "Contradicted"] and visit.cleared().is_empty()
}

test "a short run by hundredths contradicts a reading by tenths, if it's too fast for it" {
  var visit = Visit {}
  visit.log.choose_scale(:tenths)
  visit.time([], [360, 360])
  visit.log.choose_scale(:hundredths)
  mark = each(36, 10)
  visit.time([yard], [mark; 3])
  visit.log.finish_run()
  if mark == 36 {
    expect visit.labels() == ["Counted", "Too short"]
  } else {
    expect visit.labels() == ["Contradicted", "Contradicted"]
  }

  expect visit.cleared().is_empty()
}
