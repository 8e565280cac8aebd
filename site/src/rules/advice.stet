// What the plumber should do next.
import ./entry { Entry }
import ./evidence { all_fit }
import ./limits { Losses }
import ./rates
import ./steps/last_step { is_confirmed, last_step }
import ./steps/moves { Move, moves_to }
import ./steps/next_retest { next_retest }
import ./steps/trials { are_cleared_checked }
import ./survey { Survey }

part proofs/advice

// An arrangement is given by which branches should have water. A blocked retest is one that a
// contradiction calls for, but that would need a seized valve closed.
pub type Advice =
  | keep_tapping(marks: Int)
  | retest(Entry)
  | blocked_retest(Entry)
  | time_everything_open
  | try_arrangement(wet: List<Bool>)
  | single_out(wet: List<Bool>, tested: Size)
  | shut_off_cleared(wet: List<Bool>)
  | confirm_flow
  | confirm_stillness
  | finished

pub fn advise(survey: Survey) -> Advice {
  // If no losses could explain all the readings in play, the hunt can't go on without a retest.
  spec is_explained = any losses: Losses {
    every entry in survey.entries {
      if entry.is_in_play(survey.entries) { entry.fits(losses) }
    }
  }

  claim is_explained or result is :retest(_) | :blocked_retest(_) | :keep_tapping(_)
  claim if result is :retest(entry) | :blocked_retest(entry) {
    survey.entries.has(entry) and entry.standing == :in_doubt
  }

  claim if result is :blocked_retest(entry) {
    survey.is_contradicted(entry) and not survey.pipes.spares_the_seized(entry.wet)
  }

  // A reading in doubt always prompts a retest, once any timing that's under way is over, unless it
  // contradicts nothing and would need a seized valve closed.
  claim if any entry in survey.entries {
    entry.standing == :in_doubt
      and (survey.is_contradicted(entry) or survey.pipes.spares_the_seized(entry.wet))
  } {
    result is :retest(_) | :blocked_retest(_) | :keep_tapping(_)
  }

  claim if result is :keep_tapping(_) { survey.current()?.standing == :timing }

  // Every arrangement that's asked for can be had without closing a seized valve.
  claim if result is :retest(entry) { survey.pipes.spares_the_seized(entry.wet) }
  claim if result is :try_arrangement(wet) | :single_out(wet, _) | :shut_off_cleared(wet) {
    survey.pipes.spares_the_seized(wet)
  }

  // A hunt with no seized valve never has the extra steps that one calls for.
  claim if result is :single_out(_, _) {
    any branch in survey.pipes.branches { branch.is_seized }
  }

  // No hunt ends before its last step is done, and that step isn't asked for once it is.
  claim if result == :finished { is_confirmed(survey.entries, survey.meter) }
  claim if result is :confirm_flow | :confirm_stillness {
    not is_confirmed(survey.entries, survey.meter)
  }

  // Nor does it get that far while the cleared branches could be hiding a real loss, untested.
  claim if result is :confirm_flow | :finished { are_cleared_checked(survey) }

  proof settled_can_be_explained(survey, Losses { shares: [], divisor: 1 })
  if survey.current() is some(entry) and entry.standing == :timing {
    return :keep_tapping(rates.marks_to_go(rates.counted_marks(entry.run), entry.run.scale))
  }

  if next_retest(survey) is some(entry) {
    return if survey.pipes.can_arrange(entry.wet) { :retest(entry) } else { :blocked_retest(entry) }
  }

  if survey.open_flow() is none { return :time_everything_open }
  if (trials.best_valve(survey) else trials.bare_suspect(survey)) is some(wet) {
    return :try_arrangement(wet)
  }

  if trials.single_out(survey) is some((wet, tested)) { return :single_out(wet, tested) }
  if trials.check_on_cleared(survey) is some(wet) { return :shut_off_cleared(wet) }
  match last_step(survey.entries, survey.meter) {
    :time_again => :confirm_flow
    :watch_in_full => :confirm_stillness
    :done => :finished
  }
}

// Returns the valves to turn for this step.
pub fn Advice.moves(self, survey: Survey) -> List<Move> {
  match self {
    :keep_tapping(_) | :blocked_retest(_) | :finished => []
    :retest(entry) => moves_to(entry.wet, survey)
    :time_everything_open | :confirm_flow | :confirm_stillness =>
      moves_to(survey.pipes.wet_branches([]), survey)
    :try_arrangement(wet) | :single_out(wet, _) | :shut_off_cleared(wet) => moves_to(wet, survey)
  }
}
