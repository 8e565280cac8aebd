// How fast the water ran during a run, and how sure of that we can be.
import ./logbook { Run }

// Flow is counted in thousandths of a dial turn a day, so that the reasoning is in whole numbers,
// and doesn't depend on the size of the meter.
pub const flow_per_daily_turn = 1000
const flow_at_a_turn_a_ms = 86_400_000 * flow_per_daily_turn

// It takes two turns to show up a missed tap, and a quarter of a minute to make a late one small.
const fewest_turns = 2
const shortest_timing_ms = 15_000

// The margin of error allows for the plumber's thumb, and for the pressure drifting by 2%.
const tap_error_ms = 300
const drift_divisor = 50

// Someone who watches the needle would see it move by a fiftieth of a turn.
const visible_parts_of_a_turn = 50

pub data FlowRange { low: Int, high: Int }

// A rate isn't steady if its own turns disagree, as they do when a tap was missed.
pub data Rate { flow: Int, range: FlowRange, is_steady: Bool = true }

// Returns the times of the turns that count, in milliseconds.
pub fn counted_turns(run: Run) -> List<Int> {
  run.turns().filter(turn => not turn.is_struck).map(turn => turn.ms)
}

// Returns none until enough of the run has been timed.
pub fn rate_of(run: Run) -> Rate? {
  if run.still_ms is some(watched_ms) { return still_rate(watched_ms) }
  turns = counted_turns(run)
  if turns_to_go(turns) > 0 { none } else { timed_rate(turns) }
}

// Returns how many more turns, at the pace so far, it will take to have a rate.
pub fn turns_to_go(turns: [Int]) -> Int {
  if turns.is_empty() { return fewest_turns }
  needed = (shortest_timing_ms * turns.size).ceil_div(turns.sum())
  max(max(needed, fewest_turns) - turns.size, 0)
}

// Returns how long a turn takes at this flow, which has to be more than zero.
pub fn turn_ms(flow: Int) -> Int { flow_at_a_turn_a_ms / flow }

fn timed_rate(turns: [Int]) -> Rate {
  sorted = turns.sorted()
  total_ms = turns.sum()
  spread_ms = sorted[sorted.size - 1] - sorted[0]
  margin_ms = max(tap_error_ms, spread_ms / 2) + total_ms / drift_divisor
  volume = turns.size * flow_at_a_turn_a_ms

  Rate {
    flow: volume / total_ms,
    range: FlowRange {
      low: volume / (total_ms + margin_ms),
      high: volume.ceil_div(total_ms - margin_ms),
    },
    is_steady: spread_ms <= 2 * tap_error_ms + sorted[0] / 5,
  }
}

// A dial that looks still may yet be creeping. The longer it's watched, the less that can be.
fn still_rate(watched_ms: Int) -> Rate {
  high = flow_at_a_turn_a_ms.ceil_div(watched_ms * visible_parts_of_a_turn)
  Rate { flow: 0, range: FlowRange { low: 0, high } }
}
