import ./helpers { Visit, house, yard }
import ./meter { Meter, Price, Unit, Volume }
import ./scale { Scale }

// The waste.

// A turn is a gallon, so ten seconds a turn is 8,640 gallons a day.
fn daily_waste(visit: Visit) -> Text? { waste(visit.survey()).first()?.text }

test "the waste is the mean of the flows with every valve open" {
  var visit = Visit {}
  visit.time([], [50, 50])
  visit.time([yard], [100, 100])
  visit.time([], [51, 51])

  // Those were 1,728 and 1,694 gallons a day.
  expect daily_waste(visit) == "about 1,711 gal a day"
}

test "the waste is never put above what a more exact reading allows" {
  var visit = Visit {}
  visit.time([], [9, 10])
  visit.time([], [10; 30])

  // The mean is 8,867, but thirty turns took at least 293.7 seconds.
  expect daily_waste(visit) == "about 8,825 gal a day"
}

test "an uneven reading with every valve open isn't quoted" {
  var visit = Visit {}
  visit.time([], [10, 20])
  expect daily_waste(visit) is none
  visit.time([house], [20, 20])
  expect daily_waste(visit) == "at least 4,204 gal a day"
}

test "a small cost is given to the cent" {
  var visit = Visit { meter: Meter { per_turn: 0.01, price: 2 } }
  visit.time([], [10, 10])

  // That's 2,592 gallons in 30 days.
  expect waste(visit.survey())[2].text == "about $5.18"
}

// The shares and the remarks.

test "the text gives each zone of suspects its own amount, the largest first" {
  var visit = Visit {}
  visit.time([], [10, 10])
  visit.time([house], [40, 40])
  text = visit.report()

  // The readings are 8,347.8 to 8,953.4 gallons a day, and 2,109.9 to 2,212.5.
  expect text.lines().filter(line => line.starts_with("Suspect")) == [
    "Suspect: House and Toilet, 6,135 to 6,844 gal a day",
    "Suspect: Service line and Yard, 2,109 to 2,213 gal a day",
  ]
}

test "a lone uneven reading is owned up to" {
  var visit = Visit {}
  visit.time([], [10, 20])
  expect remarks(Details {}, visit.survey()).map(it => it.text)
    == ["Reading 1 is in doubt, and no branch was cleared on its evidence."]
}

// The bounds, as they are printed.

// A figure as it's printed, which is `digits` over `scale`.
data PrintedBound { digits: Int, scale: Int, is_lower: Bool }

fn bounds_in(text: Str) -> List<PrintedBound> {
  words = text.words().list().map(word => word.utf8_lossy().replace(",", "").replace("$", ""))
  var bounds = List<PrintedBound>()
  for i in 1..words.size - 1 {
    digits = words[i].replace(".", "").to_int() else continue
    is_lower = words[i - 1] == "least" or words[i + 1] == "to"
    if is_lower or words[i - 1] is "to" | "under" {
      bounds.push(PrintedBound {
        digits,
        scale: 10.pow(words[i].cut('.').1?.size else 0),
        is_lower,
      })
    }
  }

  bounds
}

type Hundredths = Int where 1 <= it <= 100_000
type TurnSeconds = Int where 8 <= it <= 1_000_000

test "each bound in a report is the closest figure that's no tighter than what was worked out" (
  per_turn: Hundredths,
  unit: Unit,
  price: Hundredths,
  turn: TurnSeconds,
) {
  meter = Meter { per_turn: Volume.units(per_turn), unit, price: Price.units(price) }
  var visit = Visit { meter }
  visit.time([yard], [turn, turn])
  visit.watch([house])
  found = visit.survey()
  (least, zone) = (found.diagnosis.total.least, found.diagnosis.zones[0].loss)
  unseen = found.diagnosis.trusted[1].rate.range.high

  // These are in the report's order. The third is the cost, and the rest are water.
  flows = [
    least,
    least * 30,
    least * 30,
    zone.least,
    zone.most else panic("it was timed"),
    unseen,
    unseen,
  ]
  printed = bounds_in(visit.report())
  expect printed.size == flows.size
  for i, bound in printed {
    one: i128 = 10_000_000_000_000_000
    millionths = if unit == :cubic_feet { 7_480_519 } else { 1_000_000 }
    exact = i128(flows[i]) * per_turn * millionths * if i == 2 { price } else { 100_000 }
    excess = one * bound.digits - exact * bound.scale
    expect if bound.is_lower { -one < excess <= 0 } else { 0 <= excess < one }
  }
}

test "the first watch ends the hunt, and its report keeps to the limit if half an hour can" (
  per_turn: Hundredths,
  unit: Unit,
  scale: Scale,
  later: Scale,
) {
  meter = Meter { per_turn: Volume.units(each(per_turn, 100, 700, 750, 1000)), unit }
  var visit = Visit { meter }
  visit.log.choose_scale(scale)
  visit.watch([])
  visit.log.choose_scale(later)
  expect heading(visit.survey()).warnings.is_empty()

  printed = bounds_in(visit.report())
  limit = if unit == :liters { 40 } else { 10 }
  expect printed.size == 2
  expect visit.log.finished[0].still_ms == 1_800_000
    or printed.all(bound => bound.digits <= limit * bound.scale)
}
