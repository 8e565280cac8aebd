import ../drawn { DrawnReading, Seen, take_drawn }
import ../helpers { Visit, house, toilet, yard }
import ../meter { Meter }

test "the customer isn't told that no leak showed, if the dial turned and later stood still" {
  var visit = Visit {}
  visit.time([], [10, 20])
  visit.watch([])
  expect conclusion(visit.survey()) == "The dial turned, but no steady leak was found"
  visit.log.toggle_discard(0)
  expect conclusion(visit.survey()) == "No leak showed at the meter"
}

test "the customer isn't told that no leak showed, while a creeping dial awaits its retest" {
  var visit = Visit { meter: Meter { per_turn: 0.1 } }
  visit.watch([])
  visit.time([], [3600, 7200])
  expect conclusion(visit.survey()) == "The dial turned, but no steady leak was found"
}

test "with no valves, whatever the dial does, nothing points the customer to one part of the pipe" (
  readings: [DrawnReading?; 4],
) {
  var visit = Visit { valves: [] }
  is_careful = each(true, false)
  for drawn in readings {
    reading = drawn else continue
    take_drawn(edit visit, if is_careful { reading.without_mishap() } else { reading })
  }

  found = visit.survey()
  text = visit.report()
  expect not "{text} {visit.prompt().detail}".lower_ascii().contains("service line")
  expect text.contains("{found.diagnosis.rulings[0].verdict.label}: Whole property")
  expect (conclusion(found) == "There's a leak somewhere past the meter")
    == (found.diagnosis.total.least > 0)
}

test "the text warns of just the seized valves that its counted timings name as closed" (
  readings: [DrawnReading; 5],
  leak: u8,
  ticks: [Bool; 3],
) {
  var visit = Visit {}
  for reading in readings {
    // There's one leak, which takes ten seconds a turn, so that most readings can be counted.
    is_turning = visit.survey().pipes.wet_branches(reading.closed())[leak % 4]
    seen: Seen = if is_turning { :two_marks(2, none) } else { :full_watch }
    take_drawn(edit visit, DrawnReading { ..reading, scale: :whole_turns, seen })
  }

  visit.close_only([])
  visit.seize([house, toilet, yard].filter(id => ticks[id - 1]))
  text = visit.report()
  timings = text.lines().filter(line => line.contains(" turns in ") and line.ends_with("(Counted)"))

  var expected = List<Text>()
  for valve in visit.valves {
    numbers = timings.filter(line => line.contains(valve.name)).map(line => "{line.cut('.').0}")
    if not valve.is_seized or numbers.is_empty() { continue }
    noun = if numbers.size == 1 { "reading" } else { "readings" }
    expected.push(
      "{valve.name} won't close, but was closed for {noun} {listed(numbers)}. If it didn't seal, these findings may be wrong."
    )
  }

  // They're in the conclusion's paragraph.
  under_conclusion = text.split_text("\n\n").list()[1].lines()[1..].map(line => "{line}")
  expect under_conclusion.filter(line => line != not_confirmed) == expected
}
