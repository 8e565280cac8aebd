// Everything that follows from a pipework and its log.
import ./diagnosis { Diagnosis, Verdict, diagnose }
import ./evidence { Reading }
import ./logbook { Logbook, Run }
import ./pipework { Pipework }
import ./rates { Rate }

const shortest_watch_ms = 10_000
const first_watch_ms = 60_000

// What has become of a run.
pub table Standing | label: Str     | needs_retest: Bool {
  timing           | "Timing"       | false
  too_short        | "Too short"    | false
  counted          | "Counted"      | false
  uneven           | "Uneven"       | true
  disputed         | "Contradicted" | true
  replaced         | "Retested"     | false
  discarded        | "Discarded"    | false
}

pub data Entry { key position: Size, run: Run, wet: List<Bool>, rate: Rate?, standing: Standing }

pub fn Entry.number(self) -> Int { @position + 1 }

// `wet` says where the water reaches now.
pub data Survey {
  pipes: Pipework,
  log: Logbook,
  wet: List<Bool>,
  entries: List<Entry>,
  diagnosis: Diagnosis,
}

pub fn Survey.new(pipes: Pipework, log: Logbook) -> Survey {
  runs = log.runs()
  readings = without_replaced(readings_of(runs, pipes), runs)
  diagnosis = diagnose(readings, pipes.branches.size)

  var entries = List<Entry>()
  for position, run in runs {
    rate = rates.rate_of(run)
    standing = standing_of(
      run.is_discarded,
      rate.map(it => it.is_steady),
      position == log.finished.size,
      readings.any(it => it.run == position),
      diagnosis.disputed.any(it => it.run == position),
    )

    entries.push(Entry { position, run, wet: pipes.wet_branches(run.closed), rate, standing })
  }

  Survey { pipes, log, wet: pipes.wet_branches(log.current.closed), entries, diagnosis }
}

// `is_steady` is none if the run has no rate yet.
table standing_of(
  is_discarded: Bool,
  is_steady: Bool?,
  is_current: Bool,
  is_weighed: Bool,
  is_disputed: Bool,
) -> Standing {
  true | _           | _     | _     | _     => :discarded
  _    | none        | true  | _     | _     => :timing
  _    | none        | false | _     | _     => :too_short
  _    | _           | _     | false | _     => :replaced
  _    | some(false) | _     | _     | _     => :uneven
  _    | _           | _     | _     | true  => :disputed
  _    | _           | _     | _     | false => :counted
}

fn readings_of(runs: [Run], pipes: Pipework) -> List<Reading> {
  var readings = List<Reading>()
  for position, run in runs {
    if not run.is_discarded and rates.rate_of(run) is some(rate) {
      readings.push(Reading { run: position, wet: pipes.wet_branches(run.closed), rate })
    }
  }

  readings
}

// A doubted reading stays in play until its retest has a steady rate. If it went as the retest
// began, the reading that it contradicts would be left to clear branches unchecked.
fn without_replaced(readings: [Reading], runs: [Run]) -> List<Reading> {
  retests = readings.filter(it => it.rate.is_steady)
  readings.filter(reading => {
    not retests.any(
      retest => retest.wet == reading.wet and runs[retest.run].retests.has(reading.run)
    )
  })
}

// Returns the run that taps are going into, unless it has had none.
pub fn Survey.current(self) -> read Entry? { @entries.get(@log.finished.size) }

pub fn Survey.doubted(self) -> List<Entry> { @entries.filter(entry => entry.standing.needs_retest) }

// Returns the runs that a new one would retest, with the valves as they are.
pub fn Survey.doubted_here(self) -> List<Size> {
  @doubted().filter(entry => entry.wet == @wet).map(entry => entry.position)
}

pub fn Survey.branches_ruled(self, verdict: Verdict) -> List<Size> {
  var found = List<Size>()
  for branch, ruling in @diagnosis.rulings {
    if ruling.verdict == verdict { found.push(branch) }
  }

  found
}

// Returns the mean of the trusted flows with every valve open, if there are any.
pub fn Survey.open_flow(self) -> Int? {
  open = @diagnosis.trusted.filter(reading => not reading.wet.has(false))
  if open.is_empty() { none } else { open.sum(reading => reading.rate.flow) / open.size }
}

// A dial is only called still once it has been watched for as long as its slowest turn took.
pub fn Survey.watch_ms(self) -> Int {
  flows = @diagnosis.trusted.filter(it => it.shows_flow()).map(it => it.rate.flow)
  doubted_flows =
    @diagnosis.disputed.filter(it => it.shows_flow() and it.rate.is_steady).map(it => it.rate.flow)
  slowest = (flows + doubted_flows).min() else return first_watch_ms
  max(rates.turn_ms(slowest), shortest_watch_ms)
}
