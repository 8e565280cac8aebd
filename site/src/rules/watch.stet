// How long the needle has to be watched.
import ./entry { Entry }
import ./logbook { Run }
import ./rates
import ./scale { Scale }
import ./survey { Survey }

const shortest_ms = 10_000

// On every scale, a full watch limits the unseen flow to a fiftieth of the slowest that was timed.
// A quarter of one limits it to 8%, which is still within the tenth that clears a branch.
const glance_divisor = 4

// A dial is only called still once it has been watched for as long as the slowest reading would
// take to go this scale's distance. That's rounded up to whole seconds.
pub fn length_ms(survey: Survey, scale: Scale) -> Int {
  claim result >= 10_000 and result % 1000 == 0

  // Until a steady flow has been timed, the watch that's asked for is enough for the all clear.
  claim survey.meter.gives_all_clear(scale, result) or any entry in survey.entries {
    entry.standing is not :discarded | :replaced
      and entry.estimate is some(rate)
      and rate.is_steady
      and rate.range.low > 0
  }

  kept = survey.entries.filter(it => it.standing != :discarded and it.standing != :replaced)
  steady_ms = kept
    .filter(it => it.estimate is some(rate) and rate.is_steady and rate.range.low > 0)
    .map(it => rates.time_to_go(scale.watch, rates.counted_marks(it.run), it.run.scale))
    .max()
  rough_ms = kept
    .filter(it => it.estimate?.is_steady == false)
    .map(it => rates.time_to_go(scale.watch, [middle_mark_ms(it.run)], it.run.scale))
    .max()
  needed_ms = max(steady_ms else survey.meter.all_clear_ms(scale), rough_ms else 0)
  max(needed_ms, shortest_ms).ceil_div(1000) * 1000
}

// An uneven or short reading's mean may be far out, but its middle mark shows how slow the dial is.
fn middle_mark_ms(run: Run) -> Int {
  marks = rates.counted_marks(run).sorted()
  marks[(marks.size - 1) / 2]
}

// Whether it's a standstill that's too short for a flow that has turned up since. It's judged by
// its own scale, so that choosing another changes no advice.
pub fn is_glance(entry: Entry, survey: Survey) -> Bool {
  entry.run.still_ms is some(ms) and ms < length_ms(survey, entry.run.scale) / glance_divisor
}
