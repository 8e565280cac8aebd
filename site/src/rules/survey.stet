// Everything that follows from a pipework, its meter and its log.
import ./contradictions { covers_contradictions }
import ./diagnosis { Diagnosis, Verdict, diagnose }
import ./entry { Context, Entry }
import ./evidence { Reading }
import ./limits { Losses }
import ./logbook { Logbook, Run }
import ./meter { Meter }
import ./movement
import ./pipework { Pipework, service_line }
import ./rates
import ./retests
import ./scale { Scale }

part proofs/survey

// `wet` says where the water reaches now.
pub type Survey {
  pub readonly pipes: Pipework,
  pub readonly meter: Meter,
  pub readonly log: Logbook,
  pub readonly wet: List<Bool>,
  pub readonly entries: List<Entry>,
  pub readonly diagnosis: Diagnosis,
}
  claim @diagnosis.rulings.size == @pipes.branches.size
  claim every i, entry in @entries {
    entry.position == i and entry.wet.size == @pipes.branches.size and entry.wet[service_line]
  }
  // Only the run that's under way can put off a retest, and only until it has a rate.
  claim every entry in @entries {
    if entry.standing == :timing { entry.position == @log.finished.size and entry.rate is none }
  }
  claim none_is_overlooked(@entries)
  claim counted_are_trusted(@entries, @diagnosis.trusted)
  claim settled_contradict_nothing(@entries, @diagnosis.contradicted)
  // A standstill that a moving needle contradicts is listed so, unless it's out of play. So it's
  // never counted, and clears nothing.
  claim every entry in @entries {
    if entry.is_in_play(@entries)
        and any later in @entries { entry.is_contradicted_by_movement_in(later) } {
      entry.standing == :in_doubt and entry.label() == "Contradicted"
    }
  }

// Each reading in play is either counted or in doubt, if it has a rate. None that's out of play is.
spec fn none_is_overlooked(entries: [Entry]) -> Bool {
  every entry in entries {
    if entry.standing == :counted or entry.standing == :in_doubt {
      entry.is_in_play(entries)
    } else {
      entry.rate is none or not entry.is_in_play(entries)
    }
  }
}

// The diagnosis rests on the counted readings alone, and they're all steady.
spec fn counted_are_trusted(entries: [Entry], trusted: [Reading]) -> Bool {
  (every entry in entries {
    if entry.standing == :counted {
      entry.reading() is some(reading) and reading.rate.is_steady and trusted.has(reading)
    }
  })
    and every reading in trusted {
      entries.get(reading.run) is some(entry)
        and entry.standing == :counted
        and entry.reading() == reading
    }
}

// Whichever readings in play can be right together still can with all the settled ones added, and
// any others that aren't contradicted.
spec fn settled_contradict_nothing(entries: [Entry], contradicted: [Reading]) -> Bool {
  every losses: Losses {
    any better: Losses {
      every entry in entries {
        is_uncontradicted = every reading in contradicted { reading.run != entry.position }
        if entry.is_in_play(entries)
            and (entry.is_settled() or is_uncontradicted or entry.fits(losses)) {
          entry.fits(better)
        }
      }
    }
  }
}

pub fn Survey.new(pipes: Pipework, meter: Meter, log: Logbook) -> Survey {
  claim result.pipes == pipes and result.meter == meter and result.log == log
  claim result.wet == pipes.wet_branches(log.current.closed)

  // There's an entry for each run, with its own rate, and the water that its own valves let
  // through.
  claim result.entries.map(entry => entry.run) == log.runs()
  claim every entry in result.entries {
    entry.rate == rates.rate_of(entry.run)
      and entry.estimate == rates.estimate_of(entry.run)
      and entry.wet == pipes.wet_branches(entry.run.closed)
  }

  // The verdicts come from the runs alone.
  spec kept = retests.without_replaced(readings_of(log.runs(), pipes), log.runs())
  claim identical(
    result.diagnosis,
    diagnose(kept, pipes.branches.size, movement.contradicted(kept, log.runs(), pipes)),
  )

  runs = log.runs()
  timed = readings_of(runs, pipes)
  readings = retests.without_replaced(timed, runs)
  diagnosis = diagnose(readings, pipes.branches.size, movement.contradicted(readings, runs, pipes))

  var entries = List<Entry>()
  for position, run in runs {
    invariant every i, entry in entries {
      entry.position == i
        and entry.run == runs[i]
        and entry.rate == rates.rate_of(runs[i])
        and entry.estimate == rates.estimate_of(runs[i])
        and entry.wet == pipes.wet_branches(runs[i].closed)
        and entry.wet.size == pipes.branches.size
        and entry.wet[service_line]
    }

    context = Context {
      is_current: position == log.finished.size,
      is_in_play: readings.any(it => it.run == position),
      is_contradicted: diagnosis.contradicted.any(it => it.run == position),
    }

    entries.push(Entry(position, run, pipes.wet_branches(run.closed), context))
  }

  proof kept_are_in_play(entries, runs, timed, readings)
  proof standings_follow_diagnosis(entries, readings, diagnosis)
  proof movement_leaves_doubt(entries, runs, pipes, readings, diagnosis.contradicted)
  Survey { pipes, meter, log, wet: pipes.wet_branches(log.current.closed), entries, diagnosis }
}

fn readings_of(runs: [Run], pipes: Pipework) -> List<Reading> {
  claim every reading in result {
    runs.get(reading.run) is some(run)
      and not run.is_discarded
      and rates.estimate_of(run) == reading.rate
      and pipes.wet_branches(run.closed) == reading.wet
  }

  claim every position, run in runs {
    if not run.is_discarded and rates.estimate_of(run) is not none {
      any reading in result { reading.run == position }
    }
  }

  claim result
    == range_list(0, runs.size).filter_map(position => reading_of(position, runs[position], pipes))

  var readings = List<Reading>()
  for position, run in runs {
    if not run.is_discarded and rates.estimate_of(run) is some(rate) {
      readings.push(Reading { run: position, wet: pipes.wet_branches(run.closed), rate })
    }
  }

  readings
}

// Returns the run that taps are going into, unless it has had none.
pub fn Survey.current(self) -> read Entry? { @entries.get(@log.finished.size) }

pub fn Survey.scale(self) -> Scale { @log.current.scale }

pub fn Survey.doubted(self) -> List<Entry> { @entries.filter(entry => entry.standing == :in_doubt) }

pub fn Survey.is_contradicted(self, entry: Entry) -> Bool {
  @diagnosis.contradicted.any(reading => reading.run == entry.position)
}

// Returns the position of a run that contradicts this one because the needle moved in it.
pub fn Survey.movement_against(self, entry: Entry) -> Size? {
  movement.first_after(entry.position, @log.runs(), @pipes)
}

// Returns the runs that a new one would retest, with the valves as they are.
pub fn Survey.doubted_here(self) -> List<Size> {
  claim every position: Size {
    result.has(position)
      == (@entries.get(position) is some(entry)
        and entry.standing == :in_doubt
        and entry.wet == @wet)
  }

  @doubted().filter(entry => entry.wet == @wet).map(entry => entry.position)
}

pub fn Survey.branches_ruled(self, verdict: Verdict) -> List<Size> {
  claim every branch: Size {
    result.has(branch) == (@diagnosis.rulings.get(branch)?.verdict == verdict)
  }

  var found = List<Size>()
  for branch, ruling in @diagnosis.rulings {
    if ruling.verdict == verdict { found.push(branch) }
  }

  found
}

pub fn Survey.seized_suspects(self) -> List<Size> {
  @branches_ruled(:suspect).filter(branch => @pipes.branches[branch].is_seized)
}

// Returns the mean of the trusted flows with every valve open, if there are any.
pub fn Survey.open_flow(self) -> Int? {
  spec timed = @diagnosis.trusted.filter(reading => reading.wet.all(is_wet => is_wet))
  claim (result is none) == timed.is_empty()
  claim if result is some(mean) and timed.size > 0 {
    mean == timed.sum(reading => reading.rate.flow) / timed.size
  }

  open = @diagnosis.trusted.filter(reading => not reading.wet.has(false))
  if open.is_empty() { none } else { open.sum(reading => reading.rate.flow) / open.size }
}
