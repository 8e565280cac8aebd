// Which readings have been replaced by their retests.
import ./evidence { Reading }
import ./logbook { Run }

// A doubted reading stays in play until its retest has a steady rate. If it went as the retest
// began, the reading that it contradicts would be left to clear branches unchecked.
pub fn without_replaced(readings: [Reading], runs: [Run]) -> List<Reading> {
  claim are_unreplaced(result, readings, runs)

  decisive = readings.filter(it => it.rate.is_steady and is_decisive(it, readings, runs))
  readings.filter(reading => not decisive.any(retest => is_retest_of(retest, reading, runs)))
}

// If it's at odds with each of several readings that it repeats, it's just one more answer.
fn is_decisive(retest: Reading, readings: [Reading], runs: [Run]) -> Bool {
  claim result == may_overrule(retest, readings, runs)

  repeated = readings.filter(reading => is_retest_of(retest, reading, runs))
  repeated.all(it => it.run == repeated[0].run)
    or repeated.any(it => it.rate.range.overlaps(retest.rate.range))
}

fn is_retest_of(retest: Reading, reading: Reading, runs: [Run]) -> Bool {
  retest.run > reading.run
    and retest.wet == reading.wet
    and runs[retest.run].retests.has(reading.run)
}

// Just those readings are kept that no steady retest may overrule.
pub spec fn are_unreplaced(kept: [Reading], timed: [Reading], runs: [Run]) -> Bool {
  (every reading in kept { timed.has(reading) }) and every reading in timed {
    kept.has(reading) == not any retest in timed {
      retest.rate.is_steady and repeats(retest, reading, runs) and may_overrule(retest, timed, runs)
    }
  }
}

spec fn repeats(retest: Reading, reading: Reading, runs: [Run]) -> Bool {
  retest.run > reading.run
    and retest.wet == reading.wet
    and runs.get(retest.run) is some(run)
    and run.retests.has(reading.run)
}

spec fn may_overrule(retest: Reading, timed: [Reading], runs: [Run]) -> Bool {
  (every one in timed {
    every other in timed {
      if repeats(retest, one, runs) and repeats(retest, other, runs) { one.run == other.run }
    }
  })
    or any reading in timed {
      repeats(retest, reading, runs) and reading.rate.range.overlaps(retest.rate.range)
    }
}
