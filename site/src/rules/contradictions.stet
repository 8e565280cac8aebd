// Which readings take part in a contradiction.
//
// It isn't enough to drop the first contradiction that turns up, since one of its readings may be
// at odds with others too. So this looks for every repair, which is a set of readings with none to
// spare whose removal leaves the rest in agreement. A reading is contradicted if it's in any
// repair.
import ./evidence { Reading, all_fit, weigh }
import ./limits { Losses }

// A log that's too tangled to sort out in this many tries is all taken as contradicted.
const most_tries = 120

// The readings that weren't `found` are in no contradiction. Whichever readings can be right
// together still can when all of those are added to them.
pub spec fn covers_contradictions(found: [Reading], readings: [Reading]) -> Bool {
  every losses: Losses {
    any better: Losses {
      every reading in readings {
        if reading.fits(losses) or not found.has(reading) { reading.fits(better) }
      }
    }
  }
}

pub fn contradicted(
  readings: [Reading],
  branch_count: Size,
  tries: Size = most_tries,
) -> List<Reading> {
  claim covers_contradictions(result, readings)
  claim every reading in result { readings.has(reading) }

  repairs = find_repairs(readings, branch_count, tries) else return readings
  readings.filter(reading => repairs.any(repair => repair.has(reading)))
}

// Smaller sets are tried first, so a set with a reading to spare is never taken for a repair.
fn find_repairs(readings: [Reading], branch_count: Size, tries: Size) -> List<List<Reading>>? {
  claim if result is some(found) {
    (every repair in found { is_repair(repair, readings) })
      and every losses: Losses { has_all_wrong(found, losses) }
  }

  var pending: List<List<Reading>> = [[]]
  var repairs = List<List<Reading>>()
  for _ in 0..tries {
    invariant every losses: Losses {
      has_all_wrong(repairs, losses) or has_all_wrong(pending, losses)
    }

    if pending.is_empty() { return repairs }
    left_out = pending.remove(0)
    if repairs.any(repair => is_within(repair, left_out)) { continue }

    rest = readings.filter(reading => not left_out.has(reading))
    finding = weigh(rest, branch_count) catch _ { return none }
    match finding {
      :agreement(_) => repairs.push(left_out)
      :contradiction(at_odds) => add_tries(edit pending, left_out, at_odds)
    }
  }

  none
}

// One of the readings that are at odds has to go too, so this queues a try without each.
fn add_tries(edit pending: List<List<Reading>>, left_out: [Reading], at_odds: [Reading]) {
  claim every losses: Losses {
    if has_all_wrong(old pending, losses)
        or (are_all_wrong(left_out, losses) and not all_fit(at_odds, losses)) {
      has_all_wrong(pending, losses)
    }
  }

  for reading in at_odds {
    larger = left_out + [reading]
    if not pending.any(queued => is_within(queued, larger)) { pending.push(larger) }
  }
}

fn is_within(part: [Reading], whole: [Reading]) -> Bool { part.all(reading => whole.has(reading)) }

spec fn is_repair(left_out: [Reading], readings: [Reading]) -> Bool {
  any losses: Losses {
    every reading in readings { left_out.has(reading) or reading.fits(losses) }
  }
}

spec fn are_all_wrong(readings: [Reading], losses: Losses) -> Bool {
  every reading in readings { not reading.fits(losses) }
}

// Whatever the true losses are, the search always holds a set that has only wrong readings.
spec fn has_all_wrong(sets: [List<Reading>], losses: Losses) -> Bool {
  any set in sets { are_all_wrong(set, losses) }
}
