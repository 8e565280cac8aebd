// Which standstills are contradicted because the needle was later seen to move. A moving needle has
// no rate, so contradictions.stet can't find these by weighing it against the readings.
import ./evidence { Reading }
import ./logbook { Run }
import ./pipework { Pipework }

pub fn contradicted(readings: [Reading], runs: [Run], pipes: Pipework) -> List<Reading> {
  claim result == readings.filter(reading => has_moved_since(reading.run, runs, pipes))

  readings.filter(reading => first_after(reading.run, runs, pipes) is not none)
}

// Returns the first later run in which the needle moved, with water only where this standstill had.
pub fn first_after(position: Size, runs: [Run], pipes: Pipework) -> Size? {
  claim (result is not none) == has_moved_since(position, runs, pipes)

  if runs[position].still_ms is none { return none }
  wet = pipes.wet_branches(runs[position].closed)
  for later in position + 1..runs.size {
    run = runs[later]
    if run.has_moved and not run.is_discarded and is_within(pipes.wet_branches(run.closed), wet) {
      return later
    }
  }

  none
}

fn is_within(part: [Bool], whole: [Bool]) -> Bool {
  for branch, is_wet in part {
    if is_wet and not whole[branch] { return false }
  }

  true
}

pub spec fn has_moved_since(position: Int, runs: [Run], pipes: Pipework) -> Bool {
  still = runs.get(position) else return false
  still.still_ms is not none and any later, run in runs {
    later > position
      and run.has_moved
      and not run.is_discarded
      and every branch, is_wet in pipes.wet_branches(run.closed) {
        not is_wet or pipes.wet_branches(still.closed).get(branch) == true
      }
  }
}
