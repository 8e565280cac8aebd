import ../helpers { Visit, house, toilet, yard }

test "a last reading isn't borne out by one that's discarded, uneven, short or different" {
  var visit = Visit {}
  firsts: List<List<Int>> = [[10, 10], [7, 13], [10], [5, 5, 5]]
  kind = each(0..4)
  visit.time([], firsts[kind])
  if kind == 0 { visit.log.toggle_discard(0) }
  visit.watch([toilet])

  visit.close_only([])
  visit.log.tap(Moment.from_ms(visit.now_ms), doubted: [0])
  for _ in 0..2 { visit.tap_after(10_000) }
  expect visit.advice() == :confirm_flow
}

test "with no flow, the minute's watch needs every valve open, but needn't come last" {
  var visit = Visit { meter: Meter { per_turn: 0.1 } }
  visit.log.record_stillness(59_000)
  visit.watch([yard])
  expect visit.advice() == :confirm_stillness
  visit.watch([])
  visit.watch([house])
  expect visit.advice() == :finished
}
