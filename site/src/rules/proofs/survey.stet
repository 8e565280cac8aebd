// What follows from a Survey's claims, and then the steps by which `Survey.new` keeps them.
part of survey

// If some readings in play could all be right but for one more, then that one is in doubt or still
// being timed, and no verdict rests on it.
pub proof fn contradiction_clears_nothing(
  survey: Survey,
  others: [Entry],
  odd: Entry,
  losses: Losses,
) {
  require every entry in others + [odd] {
    survey.entries.has(entry) and entry.is_in_play(survey.entries)
  }

  require every entry in others { entry.fits(losses) }
  require every tried: Losses {
    not (odd.fits(tried) and every entry in others { entry.fits(tried) })
  }

  claim odd.standing == :in_doubt or (odd.standing == :timing and odd.rate is none)
  claim every reading in survey.diagnosis.trusted { reading.run != odd.position }
}

// However often retests are themselves retested, the last of them is still in play.
pub proof fn retests_leave_a_reading(survey: Survey, position: Size) {
  require position < survey.entries.size
  decreases survey.entries.size - position

  spec entry = survey.entries[position]
  claim if entry.estimate is not none and not entry.run.is_discarded {
    any heir in survey.entries { heir.wet == entry.wet and heir.is_in_play(survey.entries) }
  }

  if survey.entries.first_where(other => other.stands_in_for(entry, survey.entries))
      is some(retest) {
    retests_leave_a_reading(survey, retest.position)
  }
}

// Choosing a scale and stopping the clock leave logs that differ only in their empty current runs,
// and those have the same readings trusted and contradicted, and the same verdicts and amounts.
pub proof fn scale_changes_no_finding(pipes: Pipework, meter: Meter, one: Logbook, other: Logbook) {
  require identical(one.finished, other.finished)
  require one.current.is_empty() and other.current.is_empty()

  claim if Survey(pipes, meter, one) returns found and Survey(pipes, meter, other) returns same {
    identical(found.diagnosis, same.diagnosis)
  }
}

// Ticks change no branch's valve or feeder, and pipework that's alike in those gives the same
// readings, verdicts and amounts.
pub proof fn tick_changes_no_finding(one: Pipework, other: Pipework, meter: Meter, log: Logbook) {
  require one.is_laid_like(other)

  claim if Survey(one, meter, log) returns found
      and Survey(other, meter, log) returns same
      and readings_of(log.runs(), one) returns timed
      and readings_of(log.runs(), other) returns _
      and retests.without_replaced(timed, log.runs()) returns kept
      and movement.contradicted(kept, log.runs(), one) returns _
      and movement.contradicted(kept, log.runs(), other) returns _ {
    identical(found.diagnosis, same.diagnosis)
  }

  prove every run in log.runs() {
    one.wet_branches(run.closed) == other.wet_branches(run.closed)
  } by {
    pipework.tick_moves_no_water(one, other, run.closed)
  }

  spec runs = log.runs()
  prove every position in 0..runs.size {
    reading_of(position, runs[position], one) == reading_of(position, runs[position], other)
  }

  prove range_list(0, runs.size).filter_map(position => reading_of(position, runs[position], one))
    == range_list(0, runs.size).filter_map(position => reading_of(position, runs[position], other))
  prove if readings_of(runs, one) returns mine and readings_of(runs, other) returns theirs {
    identical(mine, theirs)
  }

  prove every position in 0..runs.size {
    movement.has_moved_since(position, runs, one) == movement.has_moved_since(position, runs, other)
  }

  prove if readings_of(runs, one) returns timed
      and retests.without_replaced(timed, runs) returns kept
      and movement.contradicted(kept, runs, one) returns mine
      and movement.contradicted(kept, runs, other) returns theirs {
    identical(mine, theirs)
  }
}

// The rest leads from what `diagnose` says of readings to what a Survey says of its entries.

spec fn reading_of(position: Size, run: Run, pipes: Pipework) -> Reading? {
  if run.is_discarded { return none }
  Reading { run: position, wet: pipes.wet_branches(run.closed), rate: try rates.estimate_of(run) }
}

spec fn are_those_in_play(readings: [Reading], entries: [Entry]) -> Bool {
  (every reading in readings {
    entries.get(reading.run) is some(entry)
      and entry.is_in_play(entries)
      and entry.reading() == reading
  })
    and every entry in entries {
      if entry.is_in_play(entries) { entry.reading() is some(reading) and readings.has(reading) }
    }
}

spec fn has_standing_from(entry: Entry, readings: [Reading], contradicted: [Reading]) -> Bool {
  is_in_play = not entry.run.is_discarded
    and entry.estimate is not none
    and any it in readings { it.run == entry.position }
  is_contradicted = any it in contradicted { it.run == entry.position }
  (entry.standing == :counted)
      == (is_in_play and entry.estimate?.is_steady == true and not is_contradicted)
    and (if entry.standing == :in_doubt { is_in_play })
    and (if is_in_play and entry.rate is not none {
      entry.standing == :counted or entry.standing == :in_doubt
    })
    and if is_in_play and is_contradicted { not entry.is_settled() }
}

proof fn kept_are_in_play(entries: [Entry], runs: [Run], timed: [Reading], kept: [Reading]) {
  require entries.size == runs.size
  require every i, entry in entries { entry.position == i and entry.run == runs[i] }
  require every reading in timed {
    entries.get(reading.run) is some(entry)
      and not entry.run.is_discarded
      and entry.reading() == reading
  }

  require every entry in entries {
    if not entry.run.is_discarded and entry.reading() is some(reading) { timed.has(reading) }
  }

  require retests.are_unreplaced(kept, timed, runs)

  claim are_those_in_play(kept, entries)
}

proof fn standings_follow_diagnosis(entries: [Entry], readings: [Reading], found: Diagnosis) {
  require every i, entry in entries {
    entry.position == i and has_standing_from(entry, readings, found.contradicted)
  }

  require are_those_in_play(readings, entries)
  require covers_contradictions(found.contradicted, readings)
  require every reading in found.contradicted { readings.has(reading) }
  require every reading: Reading {
    found.trusted.has(reading)
      == (readings.has(reading) and reading.rate.is_steady and not found.contradicted.has(reading))
  }

  claim none_is_overlooked(entries)
  claim counted_are_trusted(entries, found.trusted)
  claim settled_contradict_nothing(entries, found.contradicted)
}

proof fn movement_leaves_doubt(
  entries: [Entry],
  runs: [Run],
  pipes: Pipework,
  readings: [Reading],
  contradicted: [Reading],
) {
  require entries.size == runs.size and are_those_in_play(readings, entries)
  require every i, entry in entries {
    entry.position == i and entry.run == runs[i] and entry.wet == pipes.wet_branches(runs[i].closed)
  }

  require every reading in readings {
    if movement.has_moved_since(reading.run, runs, pipes) { contradicted.has(reading) }
  }

  require every entry in entries {
    if entry.run.still_ms is not none
        and not entry.run.is_discarded
        and (any it in readings { it.run == entry.position })
        and (any it in contradicted { it.run == entry.position }) {
      entry.standing == :in_doubt and entry.label() == "Contradicted"
    }
  }

  claim every entry in entries {
    if entry.is_in_play(entries)
        and any later in entries { entry.is_contradicted_by_movement_in(later) } {
      entry.standing == :in_doubt and entry.label() == "Contradicted"
    }
  }
}
