import ../advice { advise }
import ../helpers { Visit, house, toilet, yard }

test "the moves for a retest make it one, however the valves have been left" {
  (during, since) = (each(0..8), each(0..8))
  var visit = Visit {}
  visit.time([house, toilet, yard].filter(id => (during >> (id - 1)) & 1 == 1), [10, 30])
  visit.close_only([house, toilet, yard].filter(id => (since >> (id - 1)) & 1 == 1))
  found = visit.survey()
  for move in advise(found).moves(found) { visit.log.toggle_valve(move.valve) }
  for _ in 0..3 { visit.tap_after(10_000) }
  expect visit.labels() == ["Retested", "Counted"]
}
