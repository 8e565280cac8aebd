// The sentences in which the plumber is told what to do, and what has been found.
import ./advice { Advice }
import ./diagnosis { Bounds, Verdict, Zone }
import ./entry { Entry }
import ./logbook { Run }
import ./meter { Meter, seconds }
import ./rates { Rate }
import ./scale { Scale }
import ./steps/moves { Move }
import ./survey { Survey }
import ./watch

pub data Prompt { title: Text, detail: Text }

pub fn prompt_for(advice: Advice, survey: Survey) -> Prompt {
  moves = advice.moves(survey)
  scale = survey.scale()
  match advice {
    :keep_tapping(marks) => Prompt {
      title: "Keep tapping",
      detail: "This reading needs at least {marks.with_noun("more {scale.noun()}", "more {scale.noun()}s")}. Leave the valves as they are.",
    }
    :retest(entry) => Prompt {
      title: "Retest reading {entry.number()}",
      detail: why_doubted(entry, survey),
    }
    :blocked_retest(entry) => Prompt {
      title: "Reading {entry.number()} needs a retest, but {names_of(survey.pipes.seized_in_the_way(entry.wet), survey)} won't close",
      detail: "{contradiction(entry, survey)} To go on, discard one that you know was bad, or untick a valve that you've freed.",
    }
    :time_everything_open => Prompt {
      title: "Time the dial with every valve open",
      detail: "Check that every faucet is off. {how_to_time(scale)}",
    }
    :try_arrangement(_) | :single_out(_, _) | :shut_off_cleared(_) if moves.is_empty() => Prompt {
      title: "Now see what the dial does",
      detail: "{how_to_time(scale)} If it's still, press “The needle has stopped”.",
    }
    :try_arrangement(wet) => Prompt {
      title: describe_moves(moves),
      detail: why_useful(wet, survey),
    }
    :single_out(_, tested) => Prompt {
      title: describe_moves(moves),
      detail: "That tests {names_of([tested], survey)}. The rest is shut off, so that a larger loss can't hide a smaller one.",
    }
    :shut_off_cleared(wet) => Prompt {
      title: describe_moves(moves),
      detail: "Small losses in the cleared branches could add up. A reading with {arrangement(wet, survey)} will show if they do.",
    }
    :confirm_flow => Prompt {
      title: if moves.is_empty() {
        "Time the dial again with every valve open"
      } else {
        "{describe_moves(moves)}, and time the dial again"
      },
      detail: "Two readings with every valve open have to agree. If a faucet ran during the first, a sound branch could get the blame.",
    }
    :confirm_stillness => Prompt {
      title: if moves.is_empty() {
        "Watch the dial for {watch_length(survey)} with every valve open"
      } else {
        "{describe_moves(moves)}, and watch the dial for {watch_length(survey)}"
      },
      detail: "A shorter watch could miss a slow leak. Press “The needle has stopped” to begin{by_scale(scale)}.",
    }
    :finished => Prompt { title: conclusion(survey), detail: why_finished(survey) }
  }
}

fn how_to_time(scale: Scale) -> Text {
  mark = if scale == :whole_turns {
    "its mark"
  } else {
    "a mark, at every {scale.noun()} of a turn"
  }

  "Tap the dial each time the needle passes {mark}."
}

// Ends a phrase with the scale, unless it's whole turns, which go without saying.
pub fn by_scale(scale: Scale) -> Text {
  if scale == :whole_turns { "" } else { ", by {scale.noun()}s" }
}

fn watch_length(survey: Survey) -> Text {
  length = watch.length_ms(survey, survey.scale()) / 1000
  if length == 60 { "a minute" } else { "{length.with_commas()} s" }
}

// Says in one line where the hunt has got to.
pub fn conclusion(survey: Survey) -> Text {
  // The customer is only given the all clear if every branch is cleared, and no trusted dial
  // turned.
  claim if result == "No leak showed at the meter" {
    every ruling in survey.diagnosis.rulings { ruling.verdict == :cleared }
  }

  claim if any reading in survey.diagnosis.trusted { reading.shows_flow() } {
    result != "No leak showed at the meter"
  }

  // Nor if the log has any mark or movement, however doubtful, that the plumber hasn't disowned.
  claim if result == "No leak showed at the meter" {
    every entry in survey.entries {
      entry.run.is_discarded
        or (not entry.run.has_moved
          and every i in 1..entry.run.taps.size { entry.run.taps[i].is_struck })
    }
  }

  leaks = survey.branches_ruled(:leaking)
  if not leaks.is_empty() {
    if not survey.pipes.has_valves() { return "There's a leak somewhere past the meter" }
    is_more = survey.diagnosis.zones.any(zone => zone.loss.least > 0)
    rest = if is_more { ", with more still to find" } else { "" }
    return "{if leaks.size == 1 { "Leak" } else { "Leaks" }} found: {names_of(leaks, survey)}{rest}"
  }

  suspects = survey.branches_ruled(:suspect)
  if suspects.is_empty() {
    if survey.entries.any(entry => saw_the_dial_move(entry.run)) {
      return "The dial turned, but no steady leak was found"
    }

    return "No leak showed at the meter"
  }

  if survey.diagnosis.total.least <= 0 { return "No leak has been confirmed or ruled out" }
  "There's a leak, and {suspects.size.with_noun("branch is", "branches are")} suspect"
}

fn saw_the_dial_move(run: Run) -> Bool {
  not run.is_discarded and (run.has_moved or run.marks().any(mark => not mark.is_struck))
}

// That a seized valve may not have sealed, and the numbers of the readings that take it to have.
pub data SealWarning { key branch: Size, readings: List<Int>, text: Text }

// A dial that stood still shows that the valve sealed, so only timings are in question.
pub fn seal_warnings(survey: Survey) -> List<SealWarning> {
  timed = survey.entries.filter(entry => entry.standing == :counted and entry.run.still_ms is none)
  var warnings = List<SealWarning>()
  for branch, pipe in survey.pipes.branches {
    if not pipe.is_seized { continue }
    readings = timed
      .filter(entry => survey.pipes.seized_in_the_way(entry.wet).has(branch))
      .map(entry => entry.number())
    if readings.is_empty() { continue }
    noun = if readings.size == 1 { "reading" } else { "readings" }
    text =
      "{pipe.name} won't close, but was closed for {noun} {listed(readings.map(it => "{it}"))}. "
        + "If it didn't seal, these findings may be wrong."
    warnings.push(SealWarning { branch, readings, text })
  }

  warnings
}

// A leaking branch, or a zone of suspects, and its part of the loss.
pub data Share { branches: List<Size>, names: Text, verdict: Verdict, loss: Bounds }

// The largest loss that's certain comes first.
pub fn shares(survey: Survey) -> List<Share> {
  // Every branch that hasn't been cleared is named.
  claim every branch, ruling in survey.diagnosis.rulings {
    ruling.verdict == :cleared or any share in result { share.branches.has(branch) }
  }

  claim every share in result { share.is_true_to(survey) }

  leaks = survey.branches_ruled(:leaking).map(leak => leak_share(leak, survey))
  suspects = survey.diagnosis.zones.map(zone => zone_share(zone, survey))
  (leaks + suspects).sorted_by(share => -share.loss.least)
}

// It has its branches' names and their verdict, and the bounds that were found for just those.
pub spec fn Share.is_true_to(self, survey: Survey) -> Bool {
  rulings = survey.diagnosis.rulings
  is_labeled = every branch in @branches {
    branch < rulings.size
      and rulings[branch].verdict == @verdict
      and @names.contains(survey.pipes.branches[branch].name)
  }

  is_leak = any leak, ruling in rulings { @branches == [leak] and @loss == ruling.loss }
  is_zone = any zone in survey.diagnosis.zones {
    @loss == zone.loss
      and every branch, is_member in zone.members { @branches.has(branch) == is_member }
  }

  is_labeled and if @verdict == :leaking { is_leak } else { @verdict == :suspect and is_zone }
}

fn leak_share(leak: Size, survey: Survey) -> Share {
  claim result.branches == [leak]
  claim if survey.diagnosis.rulings.get(leak)?.verdict == :leaking { result.is_true_to(survey) }

  loss = survey.diagnosis.rulings[leak].loss
  Share { branches: [leak], names: names_of([leak], survey), verdict: :leaking, loss }
}

fn zone_share(zone: Zone, survey: Survey) -> Share {
  claim if survey.diagnosis.zones.has(zone) {
    result.is_true_to(survey)
      and every branch, is_member in zone.members { result.branches.has(branch) == is_member }
  }

  branches = survey.branches_ruled(:suspect).filter(branch => zone.members[branch])
  Share { names: names_of(branches, survey), branches, verdict: :suspect, loss: zone.loss }
}

// Names the closed valves that matter, which leaves out any that are behind another.
pub fn arrangement(wet: [Bool], survey: Survey) -> Text {
  var names = List<Text>()
  for position, branch in survey.pipes.branches {
    if wet[branch.feeder] and not wet[position] { names.push(branch.name) }
  }

  if names.is_empty() { "All open" } else { "{listed(names)} closed" }
}

pub fn observation(run: Run) -> Text {
  if run.still_ms is some(ms) { return "Still for {seconds(ms)}{by_scale(run.scale)}" }
  if run.has_moved { return "Needle moved" }
  noun = run.scale.noun()
  marks = rates.counted_marks(run)
  struck = run.marks().count(mark => mark.is_struck)
  var parts = List<Text>()
  if not marks.is_empty() {
    of_a_turn = if run.scale == :whole_turns { "" } else { " of a turn" }
    parts.push("{marks.size.with_noun(noun, "{noun}s")}{of_a_turn} in {seconds(marks.sum())}")
  }

  if struck > 0 { parts.push("{struck.with_noun(noun, "{noun}s")} struck out") }
  if parts.is_empty() { "No whole {noun}" } else { parts.join(", ") }
}

pub fn describe_rate(rate: Rate?, meter: Meter) -> Text {
  known = rate else return "no rate"
  if known.flow == 0 {
    "under {meter.describe_flow(known.range.high, :ceiling)}"
  } else {
    meter.describe_flow(known.flow, :half_up)
  }
}

pub fn names_of(branches: [Size], survey: Survey) -> Text {
  claim every branch in branches {
    survey.pipes.branches.get(branch) is some(it) and result.contains(it.name)
  }

  listed(branches.map(branch => survey.pipes.branches[branch].name))
}

pub fn listed(items: [Text]) -> Text {
  claim every item in items { result.contains(item) }

  if items.size <= 2 { return items.join(" and ") }
  "{items[..items.size - 1].join(", ")} and {items[items.size - 1]}"
}

fn describe_moves(moves: [Move]) -> Text {
  opening = listed(moves.filter(move => not move.is_closing).map(move => move.name))
  closing = listed(moves.filter(move => move.is_closing).map(move => move.name))
  if opening.is_empty() { return "Close {closing}" }
  if closing.is_empty() { "Open {opening}" } else { "Open {opening}, and close {closing}" }
}

fn why_useful(wet: [Bool], survey: Survey) -> Text {
  suspects = survey.branches_ruled(:suspect)
  if suspects.all(branch => wet[branch]) {
    return "That shuts off pipe that's accounted for, to show what the suspects are losing."
  }

  tested = names_of(suspects.filter(branch => not wet[branch]), survey)
  if survey.branches_ruled(:leaking).any(leak => not wet[leak]) {
    "That tests {tested}. What's known to leak stays shut off, so that it can't hide a smaller loss."
  } else {
    "If the dial is slower than with everything open, that points to {tested}."
  }
}

fn contradiction(entry: Entry, survey: Survey) -> Text {
  if survey.movement_against(entry) is some(position) {
    return "The needle moved in reading {position + 1}, so reading {entry.number()} clears nothing."
  }

  numbers = listed(survey.diagnosis.contradicted.map(reading => "{reading.run + 1}"))
  "Readings {numbers} contradict each other, so they clear nothing."
}

fn why_doubted(entry: Entry, survey: Survey) -> Text {
  if not entry.is_uneven() {
    return "{contradiction(entry, survey)} Did a faucet run, or is a valve not sealing?"
  }

  noun = entry.run.scale.noun()
  if survey.current()?.position == entry.position {
    "Its {noun}s don't agree. If you missed a tap, press that {noun}'s time to strike it out."
  } else {
    "Its {noun}s don't agree, so it clears nothing."
  }
}

fn why_finished(survey: Survey) -> Text {
  if not survey.pipes.has_valves() and not survey.branches_ruled(:leaking).is_empty() {
    return "To find out where, list the valves on the Pipework tab."
  }

  suspects = survey.branches_ruled(:suspect)
  if suspects.is_empty() { return "No branch is left under suspicion." }
  seized = survey.seized_suspects()
  reason = if seized.is_empty() {
    "Longer timings might."
  } else {
    "{names_of(seized, survey)} won't close."
  }

  "No other valve would settle {names_of(suspects, survey)}. {reason}"
}
