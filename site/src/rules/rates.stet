// How fast the water ran during a run, and how sure of that we can be.
import ./logbook { Run, Mark }
import ./scale { Scale, whole_turn }

// Flow is counted in thousandths of a dial turn a day, so that the reasoning is in whole numbers,
// and doesn't depend on the size of the meter.
pub const flow_per_daily_turn = whole_turn
const day_ms = 86_400_000

// It takes a quarter of a minute to make a late tap small.
const shortest_timing_ms = 15_000

// The margin of error allows for the plumber's thumb, and for the pressure drifting by 2%.
const tap_error_ms = 300
const drift_divisor = 50

pub data FlowRange { low: Int, high: Int }

pub fn FlowRange.overlaps(self, other: FlowRange) -> Bool {
  @low <= other.high and other.low <= @high
}

// A rate isn't steady if its own marks disagree, as they do when a tap was missed.
pub data Rate { flow: Int, range: FlowRange, is_steady: Bool = true }

// The time from each tap of the run to the next, unless that next one is struck.
spec fn unstruck_times(run: Run) -> [Int] {
  range_list(0, max(run.taps.size - 1, 0))
    .filter(i => not run.taps[i + 1].is_struck)
    .map(i => run.taps[i + 1].at.ms() - run.taps[i].at.ms())
}

// Returns the times of the marks that count, in milliseconds.
pub fn counted_marks(run: Run) -> List<Int> {
  claim result == unstruck_times(run)
  claim if run.is_orderly() {
    every ms in result { ms >= 300 }
  }

  marks = run.marks()
  proof marks_follow_taps(run, marks, marks.size)
  marks.filter(mark => not mark.is_struck).map(mark => mark.ms)
}

// The README's table, written out so that a slip in Scale's can't change both. `mark` and `error`
// are the flows that would cover those distances in a millisecond, and a still needle moved less
// than one of a turn's `visible_parts`.
data Figures { fewest: Int, mark: Int, error: Int, visible_parts: Int }

spec fn figures(scale: Scale) -> Figures {
  turn = 86_400_000_000
  match scale {
    :whole_turns => Figures { fewest: 2, mark: turn, error: 0, visible_parts: 50 }
    :tenths => Figures { fewest: 2, mark: turn / 10, error: turn / 500, visible_parts: 500 }
    :hundredths => Figures { fewest: 8, mark: turn / 100, error: turn / 1000, visible_parts: 1000 }
  }
}

// The flow that could go unseen in a watch of this length.
pub spec fn unseen_flow(scale: Scale, ms: Int) -> Int {
  require ms > 0

  86_400_000_000.ceil_div(figures(scale).visible_parts * ms)
}

// Returns none until enough of the run has been timed.
pub fn rate_of(run: Run) -> Rate? {
  // A timed run has a rate after enough unstruck marks and 15 seconds, and is made of those alone.
  spec times = unstruck_times(run)
  claim if run.still_ms is none and run.is_orderly() {
    (result is not none) == (times.size >= figures(run.scale).fewest and times.sum() >= 15_000)
      and if result is some(rate) { rate.is_timed_from(times, run.scale) }
  }

  // A still dial may have been creeping by as much as its scale hides, in the time it was watched.
  claim if run.still_ms is some(ms) and ms > 0 {
    result is some(rate)
      and rate.is_steady
      and rate.flow == 0
      and rate.range.low == 0
      and rate.range.high == unseen_flow(run.scale, ms)
  }

  if run.still_ms is some(watched_ms) { return still_rate(watched_ms, run.scale) }
  marks = counted_marks(run)
  if marks_to_go(marks, run.scale) > 0 { none } else { timed_rate(marks, run.scale) }
}

// Returns the run's rate, or a rough one if it's too short for that. A rough rate is never steady,
// so it can contradict other readings, but can't be trusted.
pub fn estimate_of(run: Run) -> Rate? {
  claim if rate_of(run) is some(rate) { result == rate } else { result?.is_steady != true }
  claim if unstruck_times(run).size > 0 { result is not none }

  if rate_of(run) is some(rate) { return rate }
  marks = counted_marks(run)
  if marks.is_empty() { none } else { rough_rate(marks, run.scale) }
}

// The figures here are the README's, written out so that a slip in a constant can't change both.
spec fn Rate.is_timed_from(self, times: [Int], scale: Scale) -> Bool {
  total = times.sum()
  volume = times.size * figures(scale).mark
  error = figures(scale).error
  shortest = times.min() else return false
  longest = times.max() else return false
  margin = total / 50 + max(300, (longest - shortest) / 2)

  0 < margin < total
    and @flow == volume / total
    and @range.low == (volume - error) / (total + margin)
    and (@range.high - 1) * (total - margin) < volume + error <= @range.high * (total - margin)
    and @is_steady == (longest - shortest <= shortest / 5 + 600)
}

// Nothing else about a timed run affects its rate, such as how long a struck mark took.
pub proof fn only_unstruck_marks_count(one: Run, other: Run) {
  require one.still_ms is none and other.still_ms is none and one.scale == other.scale
  require unstruck_times(one) == unstruck_times(other)

  claim if rate_of(one) returns rate and rate_of(other) returns same { rate == same }
}

// Returns how many more marks, at the pace so far, it will take to have a rate.
pub fn marks_to_go(marks: [Int], scale: Scale) -> Int {
  claim if every ms in marks { ms > 0 } {
    result >= 0 and (result == 0) == (marks.size >= figures(scale).fewest and marks.sum() >= 15_000)
  }

  if marks.is_empty() { return scale.fewest }
  needed = (shortest_timing_ms * marks.size).ceil_div(marks.sum())
  max(max(needed, scale.fewest) - marks.size, 0)
}

// Returns the milliseconds that the needle would take to go so far, at the pace of these marks.
pub fn time_to_go(distance: Int, marks: [Int], scale: Scale) -> Int {
  (marks.sum() * distance).ceil_div(marks.size * scale.mark)
}

fn timed_rate(marks: [Int], scale: Scale) -> Rate {
  claim if marks.sum() >= 15_000 and every ms in marks { ms > 0 } {
    result.is_timed_from(marks, scale)
  }

  sorted = marks.sorted()
  total_ms = marks.sum()
  spread_ms = sorted[sorted.size - 1] - sorted[0]
  margin_ms = max(tap_error_ms, spread_ms / 2) + total_ms / drift_divisor
  distance = marks.size * scale.mark

  Rate {
    flow: distance * day_ms / total_ms,
    range: FlowRange {
      low: (distance - scale.error) * day_ms / (total_ms + margin_ms),
      high: ((distance + scale.error) * day_ms).ceil_div(total_ms - margin_ms),
    },
    is_steady: spread_ms <= steady_spread_ms(sorted[0]),
  }
}

// So few marks may be out by as much as those of a steady reading may differ.
fn rough_rate(marks: [Int], scale: Scale) -> Rate {
  total_ms = marks.sum()
  margin_ms = steady_spread_ms(total_ms)
  distance = marks.size * scale.mark
  range = FlowRange {
    low: (distance - scale.error) * day_ms / (total_ms + margin_ms),
    high: ((distance + scale.error) * day_ms).ceil_div(max(total_ms - margin_ms, 1)),
  }

  Rate { flow: distance * day_ms / total_ms, range, is_steady: false }
}

fn steady_spread_ms(ms: Int) -> Int { 2 * tap_error_ms + ms / 5 }

// A dial that looks still may yet be creeping. The longer it's watched, the less that can be.
fn still_rate(watched_ms: Int, scale: Scale) -> Rate {
  high = (scale.creep * day_ms).ceil_div(watched_ms)
  Rate { flow: 0, range: FlowRange { low: 0, high } }
}

// Returns the milliseconds that a dial has to stand still, to show that there's at most this flow.
pub fn time_to_limit(flow: Int, scale: Scale) -> Int {
  require flow > 0
  claim every ms: Int {
    if ms > 0 { (ms >= result) == (unseen_flow(scale, ms) <= flow) }
  }

  (scale.creep * day_ms).ceil_div(flow)
}

proof fn marks_follow_taps(run: Run, marks: [Mark], count: Int) {
  require 0 <= count <= marks.size and marks.size == max(run.taps.size - 1, 0)
  require every i, mark in marks {
    mark.is_struck == run.taps[i + 1].is_struck
      and mark.ms == run.taps[i + 1].at.ms() - run.taps[i].at.ms()
  }

  claim marks[..count].filter(mark => not mark.is_struck).map(mark => mark.ms)
    == range_list(0, count)
      .filter(i => not run.taps[i + 1].is_struck)
      .map(i => run.taps[i + 1].at.ms() - run.taps[i].at.ms())

  if count > 0 { marks_follow_taps(run, marks, count - 1) }
}
