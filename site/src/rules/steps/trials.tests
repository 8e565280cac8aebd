import ../advice { advise }
import ../helpers {
  Visit, cottage, cottage_with_sink, house, sink, toilet, valves_fed_by, wet, yard,
}
import ../pipework { Valve }
import ../plumber { follow_advice }
import ../scale { Scale }
import ../words/phrases { listed }

// What any trial shuts off, and when it has been measured.

test "two leaks that each feed other branches don't hide each other" {
  var visit = Visit { valves: valves_fed_by([0, 1, 1, 2, 0, 1]) }
  _ = follow_advice(edit visit, [0, 124, 0, 200, 0, 0, 0])
  expect visit.survey().branches_ruled(:cleared) == [0, 2, 4, 5, 6]
}

test "a drip is found beside a leak fifty times its size" {
  var visit = Visit {}
  _ = follow_advice(edit visit, [0, 0, 500, 10])
  expect visit.survey().diagnosis.rulings.map(it => it.verdict)
    == [:cleared, :cleared, :leaking, :leaking]
}

test "a step shuts off the known leaks that it can, and nothing beyond a seized one" {
  var visit = Visit { valves: cottage_with_sink }
  visit.valves.push(Valve { id: 5, name: "Pool" })
  visit.valves.push(Valve { id: 6, name: "Barn" })

  // House loses 360 turns an hour and Yard 180, and another 180 are still to find.
  visit.time([], [5; 30])
  visit.time([yard, 5, 6], [10; 30])
  visit.watch([house, yard, 5, 6])
  visit.time([toilet, sink, yard, 5, 6], [10; 30])
  visit.time([house, 5, 6], [20; 30])
  visit.close_only([])
  expect visit.next_moves() == ["close House", "close Yard", "close Pool"]
  visit.seize([house])
  expect visit.next_moves() == ["close Yard", "close Pool"]
  visit.seize([house, yard])
  expect visit.next_moves() == ["close Pool"]
}

test "a standstill is only a glance if it's short for its own scale" {
  var visit = Visit { valves: cottage[..1] }
  visit.log.choose_scale(:hundredths)
  visit.time([], [36; 8])
  visit.close_only([house])
  seconds = each(44, 45)
  visit.log.record_stillness(seconds * 1000)
  visit.log.choose_scale(Scale.all[each(0..3)])
  expect is_measured(visit.survey(), it => it == wet("#.")) == (seconds == 45)
}

// Baring a suspect.

test "a small leak in a manifold is found by closing all that come off it" {
  var visit = Visit { valves: valves_fed_by([0; 6]) }
  _ = follow_advice(edit visit, [200, 50, 0, 0, 0, 0, 0])
  expect visit.survey().branches_ruled(:leaking) == [0, 1]
}

test "the valves beside a seized suspect aren't all closed, since that can't tell it from its feeder" {
  var visit = Visit { valves: cottage_with_sink }
  visit.valves.push(Valve { id: 5, name: "Bath", fed_by: house })
  visit.seize([toilet])
  visit.time([], [60, 60])
  visit.watch([house])
  for id in [sink, 5] { visit.time([id], [60, 60]) }
  expect visit.survey().branches_ruled(:suspect) == [1, 2]
  expect bare_suspect(visit.survey()) is none
  visit.seize([])
  expect bare_suspect(visit.survey()) == wet("##...#")
}

test "a suspect is bared of the cleared branches beyond a seized valve" {
  var visit = Visit { valves: cottage_with_sink }
  visit.valves.push(Valve { id: 5, name: "Pool" })
  visit.time([], [60, 60])
  visit.time([house], [60, 60])
  visit.time([5], [60, 60])
  visit.close_only([])
  visit.seize([house])
  expect bare_suspect(visit.survey()) == wet("##....")
}

// Singling out a suspect.

test "a suspect is cleared by measuring a leak that it shared a reading with before the ticks" {
  var visit = Visit { valves: valves_fed_by([0, 0, 0, 2, 4, 5]) }
  losses = [0, 113, 0, 0, 0, 56, 0]
  _ = follow_advice(edit visit, losses, stop_at: 2)
  visit.close_only([])
  visit.seize([0, 3])
  _ = follow_advice(edit visit, losses)
  expect visit.survey().branches_ruled(:cleared).has(6)
}

test "a seized suspect is singled out by the valve that feeds it, though that branch is cleared" {
  var visit = Visit { valves: valves_fed_by([0, 0, 2, 2, 2, 4, 6]) }
  losses = [0, 0, 0, 14, 57, 0, 0, 0]
  _ = follow_advice(edit visit, losses, stop_at: 7)
  visit.close_only([])
  visit.seize([1, 2])
  _ = follow_advice(edit visit, losses)
  expect visit.survey().branches_ruled(:cleared) == [0, 1, 2, 5, 6, 7]
}

// The check on the cleared branches.

test "the cleared branches are only shut off if they could lose over a tenth between them" {
  var visit = Visit {}

  // At these speeds the margins allow the two of them 10.01% and 9.96% of the loss.
  (turn, is_asked) = each((34, true), (35, false))
  visit.time([], [turn, turn])
  for id in [house, yard] { visit.time([id], [turn, turn]) }
  expect (visit.advice() is :shut_off_cleared(_)) == is_asked
}

test "a cleared branch keeps its water if it feeds a leak, when the others are shut off" {
  var visit = Visit { valves: cottage_with_sink }
  visit.time([], [10, 10])
  for id in [yard, sink] { visit.time([id], [10, 10]) }

  // A glance of two seconds only limits what had water to just under a tenth of the flow.
  for id in [yard, sink] {
    visit.close_only([toilet, id])
    visit.log.record_stillness(2100)
  }

  expect visit.advice() == :shut_off_cleared(wet("###.."))
}

test "a reading from before a tick still does for shutting off the cleared branches" {
  var visit = Visit {}
  arrangements: List<List<Int>> = [[], [house], [yard], [each(house, toilet), yard], []]
  for closed in arrangements { visit.time(closed, [10, 10]) }
  visit.seize([house, each(house, toilet, yard)])
  expect visit.advice() == :finished
}

test "twelve dripping flats are shut off together, and then named in the report" {
  flats = List.filled_by(12, id => id + 1)
  names = listed(flats.map(id => "Flat {id}"))
  var visit = Visit { valves: flats.map(id => Valve { id, name: "Flat {id}" }) }
  visit.time([], [75, 75])
  for id in flats { visit.time([id], [77, 77]) }
  expect visit.prompt().detail.contains("{names} closed")
  found = visit.survey()
  for move in advise(found).moves(found) { visit.log.toggle_valve(move.valve) }
  expect visit.log.current.closed.sorted() == flats

  visit.time(flats, [109, 109])
  text = visit.report()
  expect text.contains("Leaking: Service line, 776 to 810 gal a day")
  expect text.contains("Suspect: {names}, 317 to 402 gal a day")
  expect visit.advice() == :confirm_flow
  visit.time([], [75, 75])
  expect visit.advice() == :finished
}
