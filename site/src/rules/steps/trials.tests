import ../helpers { Visit, cottage, cottage_with_sink, house, sink, toilet, wet, yard }
import ../pipework { Valve }
import ../scale { Scale }

test "a standstill is only a glance if it's short for its own scale" {
  var visit = Visit { valves: cottage[..1] }
  visit.log.choose_scale(:hundredths)
  visit.time([], [36; 8])
  visit.close_only([house])
  seconds = each(44, 45)
  visit.log.record_stillness(seconds * 1000)
  visit.log.choose_scale(Scale.all[each(0..3)])
  expect is_measured(visit.survey(), it => it == wet("#.")) == (seconds == 45)
}

test "the valves beside a seized suspect aren't all closed, since that can't tell it from its feeder" {
  var visit = Visit { valves: cottage_with_sink }
  visit.valves.push(Valve { id: 5, name: "Bath", fed_by: house })
  visit.seize([toilet])
  visit.time([], [60, 60])
  visit.watch([house])
  for id in [sink, 5] { visit.time([id], [60, 60]) }
  expect visit.survey().branches_ruled(:suspect) == [1, 2]
  expect bare_suspect(visit.survey()) is none
  visit.seize([])
  expect bare_suspect(visit.survey()) == wet("##...#")
}

test "a suspect is bared of the cleared branches beyond a seized valve" {
  var visit = Visit { valves: cottage_with_sink }
  visit.valves.push(Valve { id: 5, name: "Pool" })
  visit.time([], [60, 60])
  visit.time([house], [60, 60])
  visit.time([5], [60, 60])
  visit.close_only([])
  visit.seize([house])
  expect bare_suspect(visit.survey()) == wet("##....")
}
