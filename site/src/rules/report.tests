import ./drawn { DrawnReading, Seen, take_drawn }
import ./helpers { Visit, house, toilet, yard }
import ./meter { Meter, Price, Unit, Volume }
import ./pipework { Valve }
import ./scale { Scale }

// A turn is a gallon, so ten seconds a turn is 8,640 gallons a day.
fn daily_waste(visit: Visit) -> Text? { waste(visit.survey()).first()?.text }

test "the waste is the mean of the flows with every valve open" {
  var visit = Visit {}
  visit.time([], [50, 50])
  visit.time([yard], [100, 100])
  visit.time([], [51, 51])

  // Those were 1,728 and 1,694 gallons a day.
  expect daily_waste(visit) == "about 1,711 gal a day"
}

test "the waste is never put above what a more exact reading allows" {
  var visit = Visit {}
  visit.time([], [9, 10])
  visit.time([], [10; 30])

  // The mean is 8,867, but thirty turns took at least 293.7 seconds.
  expect daily_waste(visit) == "about 8,825 gal a day"
}

test "an uneven reading with every valve open isn't quoted" {
  var visit = Visit {}
  visit.time([], [10, 20])
  expect daily_waste(visit) is none
  visit.time([house], [20, 20])
  expect daily_waste(visit) == "at least 4,204 gal a day"
}

test "the text gives each zone of suspects its own amount, the largest first" {
  var visit = Visit {}
  visit.time([], [10, 10])
  visit.time([house], [40, 40])
  text = visit.report()

  // The readings are 8,347.8 to 8,953.4 gallons a day, and 2,109.9 to 2,212.5.
  expect text.lines().filter(line => line.starts_with("Suspect")) == [
    "Suspect: House and Toilet, 6,135 to 6,844 gal a day",
    "Suspect: Service line and Yard, 2,109 to 2,213 gal a day",
  ]
}

test "a lone uneven reading is owned up to" {
  var visit = Visit {}
  visit.time([], [10, 20])
  expect remarks(Details {}, visit.survey()).map(it => it.text)
    == ["Reading 1 is in doubt, and no branch was cleared on its evidence."]
}

test "a struck turn is left out of its reading's time and flow, and the report says so" {
  var visit = Visit {}
  visit.time([], [10, 20, 10])
  visit.log.toggle_strike(1)
  expect visit.report()
    .contains("1. All open: 2 turns in 20.0 s, 1 turn struck out, 8,640 gal a day (Counted)")
}

test "a small cost is given to the cent" {
  var visit = Visit { meter: Meter { per_turn: 0.01, price: 2 } }
  visit.time([], [10, 10])

  // That's 2,592 gallons in 30 days.
  expect waste(visit.survey())[2].text == "about $5.18"
}

test "the customer isn't told that no leak showed, if the dial turned and later stood still" {
  var visit = Visit {}
  visit.time([], [10, 20])
  visit.watch([])
  expect findings.conclusion(visit.survey()) == "The dial turned, but no steady leak was found"
  visit.log.toggle_discard(0)
  expect findings.conclusion(visit.survey()) == "No leak showed at the meter"
}

test "the customer isn't told that no leak showed, while a creeping dial awaits its retest" {
  var visit = Visit { meter: Meter { per_turn: 0.1 } }
  visit.watch([])
  visit.time([], [3600, 7200])
  expect findings.conclusion(visit.survey()) == "The dial turned, but no steady leak was found"
}

// A figure as it's printed, which is `digits` over `scale`.
data PrintedBound { digits: Int, scale: Int, is_lower: Bool }

fn bounds_in(text: Str) -> List<PrintedBound> {
  words = text.words().list().map(word => word.utf8_lossy().replace(",", "").replace("$", ""))
  var bounds = List<PrintedBound>()
  for i in 1..words.size - 1 {
    digits = words[i].replace(".", "").to_int() else continue
    is_lower = words[i - 1] == "least" or words[i + 1] == "to"
    if is_lower or words[i - 1] is "to" | "under" {
      bounds.push(PrintedBound {
        digits,
        scale: 10.pow(words[i].cut('.').1?.size else 0),
        is_lower,
      })
    }
  }

  bounds
}

type Hundredths = Int where 1 <= it <= 100_000
type TurnSeconds = Int where 8 <= it <= 1_000_000

test "each bound in a report is the closest figure that's no tighter than what was worked out" (
  per_turn: Hundredths,
  unit: Unit,
  price: Hundredths,
  turn: TurnSeconds,
) {
  meter = Meter { per_turn: Volume.units(per_turn), unit, price: Price.units(price) }
  var visit = Visit { meter }
  visit.time([yard], [turn, turn])
  visit.watch([house])
  found = visit.survey()
  (least, zone) = (found.diagnosis.total.least, found.diagnosis.zones[0].loss)
  unseen = found.diagnosis.trusted[1].rate.range.high

  // These are in the report's order. The third is the cost, and the rest are water.
  flows = [
    least,
    least * 30,
    least * 30,
    zone.least,
    zone.most else panic("it was timed"),
    unseen,
    unseen,
  ]
  printed = bounds_in(visit.report())
  expect printed.size == flows.size
  for i, bound in printed {
    one: i128 = 10_000_000_000_000_000
    millionths = if unit == :cubic_feet { 7_480_519 } else { 1_000_000 }
    exact = i128(flows[i]) * per_turn * millionths * if i == 2 { price } else { 100_000 }
    excess = one * bound.digits - exact * bound.scale
    expect if bound.is_lower { -one < excess <= 0 } else { 0 <= excess < one }
  }
}

type Fate = under_way | stopped | discarded | timed_again

test "whatever becomes of a reading, the report says how many of its turns were struck" (
  strikes: [Bool; 4],
  fate: Fate,
) {
  var visit = Visit {}
  visit.time([], [10, 10, 20, 10])
  for turn, is_struck in strikes {
    if is_struck { visit.log.toggle_strike(turn) }
  }

  match fate {
    :under_way => {}
    :stopped => visit.log.finish_run()
    :discarded => visit.log.toggle_discard(0)
    :timed_again => for _ in 0..2 { visit.time([], [40, 40]) }
  }

  text = visit.report()
  told = text.lines().filter(line => line.contains("struck"))
  count = strikes.count(is_struck => is_struck)
  expect told.size == min(count, 1)
  for line in told {
    expect line.starts_with("1. ")
      and line.contains(" {count.with_noun("turn", "turns")} struck out")
  }
}

test "twelve dripping flats are shut off together, and then named in the report" {
  flats = List.filled_by(12, id => id + 1)
  names = listed(flats.map(id => "Flat {id}"))
  var visit = Visit { valves: flats.map(id => Valve { id, name: "Flat {id}" }) }
  visit.time([], [75, 75])
  for id in flats { visit.time([id], [77, 77]) }
  expect visit.prompt().detail.contains("{names} closed")
  found = visit.survey()
  for move in advise(found).moves(found) { visit.log.toggle_valve(move.valve) }
  expect visit.log.current.closed.sorted() == flats

  visit.time(flats, [109, 109])
  text = visit.report()
  expect text.contains("Leaking: Service line, 776 to 810 gal a day")
  expect text.contains("Suspect: {names}, 317 to 402 gal a day")
  expect visit.advice() == :confirm_flow
  visit.time([], [75, 75])
  expect visit.advice() == :finished
}

test "the first watch ends the hunt, and its report keeps to the limit if half an hour can" (
  per_turn: Hundredths,
  unit: Unit,
  scale: Scale,
  later: Scale,
) {
  meter = Meter { per_turn: Volume.units(each(per_turn, 100, 700, 750, 1000)), unit }
  var visit = Visit { meter }
  visit.log.choose_scale(scale)
  visit.watch([])
  visit.log.choose_scale(later)
  expect heading(visit.survey()).warnings.is_empty()

  printed = bounds_in(visit.report())
  limit = if unit == :liters { 40 } else { 10 }
  expect printed.size == 2
  expect visit.log.finished[0].still_ms == 1_800_000
    or printed.all(bound => bound.digits <= limit * bound.scale)
}

test "the text gives each reading on its own scale" {
  var visit = Visit {}
  visit.time([], [3600, 3600])
  visit.log.choose_scale(:tenths)
  visit.time([], [360, 360])
  visit.time([yard], [360])
  visit.time([], [])
  visit.log.choose_scale(:hundredths)
  visit.watch([house])
  visit.time([], [36, 36, 72, 36, 36, 36, 36, 36, 36])
  visit.log.toggle_strike(2)
  visit.log.choose_scale(:whole_turns)
  text = visit.report()
  expect text.lines().filter(line => line.ends_with(")")) == [
    "1. All open: 2 turns in 120 min, 24 gal a day (Counted)",
    "2. All open: 2 tenths of a turn in 12 min, 24 gal a day (Counted)",
    "3. Yard closed: 1 tenth of a turn in 360.0 s, no rate (Too short)",
    "4. All open: No whole tenth, no rate (Too short)",
    "5. House closed: Still for 180.0 s, by hundredths, under 0.48 gal a day (Counted)",
    "6. All open: 8 hundredths of a turn in 288.0 s, 1 hundredth struck out, 24 gal a day (Counted)",
  ]
}

test "the text warns of just the seized valves that its counted timings name as closed" (
  readings: [DrawnReading; 5],
  leak: u8,
  ticks: [Bool; 3],
) {
  set_time_limit(120s)
  var visit = Visit {}
  for reading in readings {
    // There's one leak, which takes ten seconds a turn, so that most readings can be counted.
    is_turning = visit.survey().pipes.wet_branches(reading.closed())[leak % 4]
    seen: Seen = if is_turning { :two_marks(2, none) } else { :full_watch }
    take_drawn(edit visit, DrawnReading { ..reading, scale: :whole_turns, seen })
  }

  visit.close_only([])
  visit.seize([house, toilet, yard].filter(id => ticks[id - 1]))
  text = visit.report()
  timings = text.lines().filter(line => line.contains(" turns in ") and line.ends_with("(Counted)"))

  var expected = List<Text>()
  for valve in visit.valves {
    numbers = timings.filter(line => line.contains(valve.name)).map(line => "{line.cut('.').0}")
    if not valve.is_seized or numbers.is_empty() { continue }
    noun = if numbers.size == 1 { "reading" } else { "readings" }
    expected.push(
      "{valve.name} won't close, but was closed for {noun} {listed(numbers)}. If it didn't seal, these findings may be wrong."
    )
  }

  // They're in the conclusion's paragraph.
  under_conclusion = text.split_text("\n\n").list()[1].lines()[1..].map(line => "{line}")
  expect under_conclusion.filter(line => line != not_confirmed) == expected
}

test "with no valves, whatever the dial does, nothing points the customer to one part of the pipe" (
  readings: [DrawnReading?; 4],
) {
  set_time_limit(120s)
  var visit = Visit { valves: [] }
  is_careful = each(true, false)
  for drawn in readings {
    reading = drawn else continue
    take_drawn(edit visit, if is_careful { reading.without_mishap() } else { reading })
  }

  found = visit.survey()
  text = visit.report()
  expect not "{text} {visit.prompt().detail}".lower_ascii().contains("service line")
  expect text.contains("{found.diagnosis.rulings[0].verdict.label}: Whole property")
  expect (findings.conclusion(found) == "There's a leak somewhere past the meter")
    == (found.diagnosis.total.least > 0)
}
