// The steps from what `diagnose` says of readings to what a Survey says of its entries.
part of survey

spec fn reading_of(position: Size, run: Run, pipes: Pipework) -> Reading? {
  if run.is_discarded { return none }
  Reading { run: position, wet: pipes.wet_branches(run.closed), rate: try rates.estimate_of(run) }
}

spec fn are_those_in_play(readings: [Reading], entries: [Entry]) -> Bool {
  (every reading in readings {
    entries.get(reading.run) is some(entry)
      and entry.is_in_play(entries)
      and entry.reading() == reading
  })
    and every entry in entries {
      if entry.is_in_play(entries) { entry.reading() is some(reading) and readings.has(reading) }
    }
}

spec fn has_standing_from(entry: Entry, readings: [Reading], contradicted: [Reading]) -> Bool {
  is_in_play = not entry.run.is_discarded
    and entry.estimate is not none
    and any it in readings { it.run == entry.position }
  is_contradicted = any it in contradicted { it.run == entry.position }
  (entry.standing == :counted)
      == (is_in_play and entry.estimate?.is_steady == true and not is_contradicted)
    and (if entry.standing == :in_doubt { is_in_play })
    and (if is_in_play and entry.rate is not none {
      entry.standing == :counted or entry.standing == :in_doubt
    })
    and if is_in_play and is_contradicted { not entry.is_settled() }
}

proof fn kept_are_in_play(entries: [Entry], runs: [Run], timed: [Reading], kept: [Reading]) {
  require entries.size == runs.size
  require every i, entry in entries { entry.position == i and entry.run == runs[i] }
  require every reading in timed {
    entries.get(reading.run) is some(entry)
      and not entry.run.is_discarded
      and entry.reading() == reading
  }

  require every entry in entries {
    if not entry.run.is_discarded and entry.reading() is some(reading) { timed.has(reading) }
  }

  require retests.are_unreplaced(kept, timed, runs)

  claim are_those_in_play(kept, entries)
}

proof fn standings_follow_diagnosis(entries: [Entry], readings: [Reading], found: Diagnosis) {
  require every i, entry in entries {
    entry.position == i and has_standing_from(entry, readings, found.contradicted)
  }

  require are_those_in_play(readings, entries)
  require covers_contradictions(found.contradicted, readings)
  require every reading in found.contradicted { readings.has(reading) }
  require every reading: Reading {
    found.trusted.has(reading)
      == (readings.has(reading) and reading.rate.is_steady and not found.contradicted.has(reading))
  }

  claim none_is_overlooked(entries)
  claim counted_are_trusted(entries, found.trusted)
  claim settled_contradict_nothing(entries, found.contradicted)
}

proof fn movement_leaves_doubt(
  entries: [Entry],
  runs: [Run],
  pipes: Pipework,
  readings: [Reading],
  contradicted: [Reading],
) {
  require entries.size == runs.size and are_those_in_play(readings, entries)
  require every i, entry in entries {
    entry.position == i and entry.run == runs[i] and entry.wet == pipes.wet_branches(runs[i].closed)
  }

  require every reading in readings {
    if movement.has_moved_since(reading.run, runs, pipes) { contradicted.has(reading) }
  }

  require every entry in entries {
    if entry.run.still_ms is not none
        and not entry.run.is_discarded
        and (any it in readings { it.run == entry.position })
        and (any it in contradicted { it.run == entry.position }) {
      entry.standing == :in_doubt and entry.label() == "Contradicted"
    }
  }

  claim every entry in entries {
    if entry.is_in_play(entries)
        and any later in entries { entry.is_contradicted_by_movement_in(later) } {
      entry.standing == :in_doubt and entry.label() == "Contradicted"
    }
  }
}
