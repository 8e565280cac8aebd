// The sentences in which the plumber is told what to do next, and why.
import ../advice { Advice }
import ../entry { Entry }
import ../scale { Scale }
import ../steps/moves { Move }
import ../survey { Survey }
import ../watch
import ./findings { conclusion }
import ./phrases { arrangement, by_scale, listed, names_of }

pub data Prompt { title: Text, detail: Text }

pub fn prompt_for(advice: Advice, survey: Survey) -> Prompt {
  moves = advice.moves(survey)
  scale = survey.scale()
  match advice {
    :keep_tapping(marks) => Prompt {
      title: "Keep tapping",
      detail: "This reading needs at least {marks.with_noun("more {scale.noun()}", "more {scale.noun()}s")}. Leave the valves as they are.",
    }
    :retest(entry) => Prompt {
      title: "Retest reading {entry.number()}",
      detail: why_doubted(entry, survey),
    }
    :blocked_retest(entry) => Prompt {
      title: "Reading {entry.number()} needs a retest, but {names_of(survey.pipes.seized_in_the_way(entry.wet), survey)} won't close",
      detail: "{contradiction(entry, survey)} To go on, discard one that you know was bad, or untick a valve that you've freed.",
    }
    :time_everything_open => Prompt {
      title: "Time the dial with every valve open",
      detail: "Check that every faucet is off. {how_to_time(scale)}",
    }
    :try_arrangement(_) | :single_out(_, _) | :shut_off_cleared(_) if moves.is_empty() => Prompt {
      title: "Now see what the dial does",
      detail: "{how_to_time(scale)} If it's still, press “The needle has stopped”.",
    }
    :try_arrangement(wet) => Prompt {
      title: describe_moves(moves),
      detail: why_useful(wet, survey),
    }
    :single_out(_, tested) => Prompt {
      title: describe_moves(moves),
      detail: "That tests {names_of([tested], survey)}. The rest is shut off, so that a larger loss can't hide a smaller one.",
    }
    :shut_off_cleared(wet) => Prompt {
      title: describe_moves(moves),
      detail: "Small losses in the cleared branches could add up. A reading with {arrangement(wet, survey)} will show if they do.",
    }
    :confirm_flow => Prompt {
      title: if moves.is_empty() {
        "Time the dial again with every valve open"
      } else {
        "{describe_moves(moves)}, and time the dial again"
      },
      detail: "Two readings with every valve open have to agree. If a faucet ran during the first, a sound branch could get the blame.",
    }
    :confirm_stillness => Prompt {
      title: if moves.is_empty() {
        "Watch the dial for {watch_length(survey)} with every valve open"
      } else {
        "{describe_moves(moves)}, and watch the dial for {watch_length(survey)}"
      },
      detail: "A shorter watch could miss a slow leak. Press “The needle has stopped” to begin{by_scale(scale)}.",
    }
    :finished => Prompt { title: conclusion(survey), detail: why_finished(survey) }
  }
}

fn describe_moves(moves: [Move]) -> Text {
  opening = listed(moves.filter(move => not move.is_closing).map(move => move.name))
  closing = listed(moves.filter(move => move.is_closing).map(move => move.name))
  if opening.is_empty() { return "Close {closing}" }
  if closing.is_empty() { "Open {opening}" } else { "Open {opening}, and close {closing}" }
}

fn how_to_time(scale: Scale) -> Text {
  mark = if scale == :whole_turns {
    "its mark"
  } else {
    "a mark, at every {scale.noun()} of a turn"
  }

  "Tap the dial each time the needle passes {mark}."
}

fn watch_length(survey: Survey) -> Text {
  length = watch.length_ms(survey, survey.scale()) / 1000
  if length == 60 { "a minute" } else { "{length.with_commas()} s" }
}

fn why_doubted(entry: Entry, survey: Survey) -> Text {
  if not entry.is_uneven() {
    return "{contradiction(entry, survey)} Did a faucet run, or is a valve not sealing?"
  }

  noun = entry.run.scale.noun()
  if survey.current()?.position == entry.position {
    "Its {noun}s don't agree. If you missed a tap, press that {noun}'s time to strike it out."
  } else {
    "Its {noun}s don't agree, so it clears nothing."
  }
}

fn contradiction(entry: Entry, survey: Survey) -> Text {
  if survey.movement_against(entry) is some(position) {
    return "The needle moved in reading {position + 1}, so reading {entry.number()} clears nothing."
  }

  numbers = listed(survey.diagnosis.contradicted.map(reading => "{reading.run + 1}"))
  "Readings {numbers} contradict each other, so they clear nothing."
}

fn why_useful(wet: [Bool], survey: Survey) -> Text {
  suspects = survey.branches_ruled(:suspect)
  if suspects.all(branch => wet[branch]) {
    return "That shuts off pipe that's accounted for, to show what the suspects are losing."
  }

  tested = names_of(suspects.filter(branch => not wet[branch]), survey)
  if survey.branches_ruled(:leaking).any(leak => not wet[leak]) {
    "That tests {tested}. What's known to leak stays shut off, so that it can't hide a smaller loss."
  } else {
    "If the dial is slower than with everything open, that points to {tested}."
  }
}

fn why_finished(survey: Survey) -> Text {
  if not survey.pipes.has_valves() and not survey.branches_ruled(:leaking).is_empty() {
    return "To find out where, list the valves on the Pipework tab."
  }

  suspects = survey.branches_ruled(:suspect)
  if suspects.is_empty() { return "No branch is left under suspicion." }
  seized = survey.seized_suspects()
  reason = if seized.is_empty() {
    "Longer timings might."
  } else {
    "{names_of(seized, survey)} won't close."
  }

  "No other valve would settle {names_of(suspects, survey)}. {reason}"
}
