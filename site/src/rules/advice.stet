// What the plumber should do next.
import ./entry { Entry }
import ./evidence { all_fit, loss_in }
import ./limits { Losses }
import ./pipework { Pipework, service_line }
import ./rates
import ./steps/last_step { is_confirmed, last_step }
import ./steps/moves { Move, moves_to }
import ./steps/next_retest { next_retest }
import ./survey { Survey }
import ./watch

part proofs/advice

// An arrangement is given by which branches should have water. A blocked retest is one that a
// contradiction calls for, but that would need a seized valve closed.
pub type Advice =
  | keep_tapping(marks: Int)
  | retest(Entry)
  | blocked_retest(Entry)
  | time_everything_open
  | try_arrangement(wet: List<Bool>)
  | single_out(wet: List<Bool>, tested: Size)
  | shut_off_cleared(wet: List<Bool>)
  | confirm_flow
  | confirm_stillness
  | finished

pub fn advise(survey: Survey) -> Advice {
  // If no losses could explain all the readings in play, the hunt can't go on without a retest.
  spec is_explained = any losses: Losses {
    every entry in survey.entries {
      if entry.is_in_play(survey.entries) { entry.fits(losses) }
    }
  }

  claim is_explained or result is :retest(_) | :blocked_retest(_) | :keep_tapping(_)
  claim if result is :retest(entry) | :blocked_retest(entry) {
    survey.entries.has(entry) and entry.standing == :in_doubt
  }

  claim if result is :blocked_retest(entry) {
    survey.is_contradicted(entry) and not survey.pipes.spares_the_seized(entry.wet)
  }

  // A reading in doubt always prompts a retest, once any timing that's under way is over, unless it
  // contradicts nothing and would need a seized valve closed.
  claim if any entry in survey.entries {
    entry.standing == :in_doubt
      and (survey.is_contradicted(entry) or survey.pipes.spares_the_seized(entry.wet))
  } {
    result is :retest(_) | :blocked_retest(_) | :keep_tapping(_)
  }

  claim if result is :keep_tapping(_) { survey.current()?.standing == :timing }

  // Every arrangement that's asked for can be had without closing a seized valve.
  claim if result is :retest(entry) { survey.pipes.spares_the_seized(entry.wet) }
  claim if result is :try_arrangement(wet) | :single_out(wet, _) | :shut_off_cleared(wet) {
    survey.pipes.spares_the_seized(wet)
  }

  // A hunt with no seized valve never has the extra steps that one calls for.
  claim if result is :single_out(_, _) {
    any branch in survey.pipes.branches { branch.is_seized }
  }

  // No hunt ends before its last step is done, and that step isn't asked for once it is.
  claim if result == :finished { is_confirmed(survey.entries, survey.meter) }
  claim if result is :confirm_flow | :confirm_stillness {
    not is_confirmed(survey.entries, survey.meter)
  }

  // Nor does it get that far while the cleared branches could be hiding a real loss, untested.
  claim if result is :confirm_flow | :finished { are_cleared_checked(survey) }

  proof settled_can_be_explained(survey, Losses { shares: [], divisor: 1 })
  if survey.current() is some(entry) and entry.standing == :timing {
    return :keep_tapping(rates.marks_to_go(rates.counted_marks(entry.run), entry.run.scale))
  }

  if next_retest(survey) is some(entry) {
    return if survey.pipes.can_arrange(entry.wet) { :retest(entry) } else { :blocked_retest(entry) }
  }

  if survey.open_flow() is none { return :time_everything_open }
  if (best_valve(survey) else bare_suspect(survey)) is some(wet) { return :try_arrangement(wet) }
  if single_out(survey) is some(step) { return step }
  if without_cleared(survey) is some(wet) { return :shut_off_cleared(wet) }
  match last_step(survey.entries, survey.meter) {
    :time_again => :confirm_flow
    :watch_in_full => :confirm_stillness
    :done => :finished
  }
}

// `ideal` is the arrangement that a step would have if every valve closed, and `wet` is the one
// that it asks for. They only differ if a seized valve lets water into more branches.
data Plan { ideal: List<Bool>, wet: List<Bool> }

// A reading from before a valve was ticked may come closer to the ideal, and then needn't be
// redone.
fn Plan.is_met_by(self, wet: [Bool]) -> Bool {
  claim result == every branch, asked in @wet {
    wet.get(branch) == asked or wet.get(branch) == @ideal.get(branch)
  }

  for branch, asked in @wet {
    if wet[branch] != asked and wet[branch] != @ideal[branch] { return false }
  }

  true
}

// Returns the arrangement that shuts each valve that feeds only cleared branches, as far as they'll
// close, if it's needed.
fn without_cleared(survey: Survey) -> List<Bool>? {
  claim if result is none { are_cleared_checked(survey) }

  if not survey.diagnosis.could_hide_a_loss() { return none }
  uncleared = survey.branches_ruled(:suspect) + survey.branches_ruled(:leaking)
  ideal = List.filled_by(
    survey.pipes.branches.size,
    branch => branch == service_line or uncleared.any(it => survey.pipes.is_downstream(it, branch)),
  )

  plan = Plan { wet: survey.pipes.nearest_to(ideal), ideal }
  if survey.diagnosis.trusted.any(reading => plan.is_met_by(reading.wet)) { none } else { plan.wet }
}

// If the dial turned, the cleared branches together lose at most a tenth of the least that's lost
// in all, or else a trusted reading had water only where it's needed to reach the others, or where
// a seized valve let it in.
spec fn are_cleared_checked(survey: Survey) -> Bool {
  found = survey.diagnosis
  cleared = found.rulings.map(ruling => ruling.verdict == :cleared)
  are_small = every losses: Losses {
    if all_fit(found.trusted, losses) {
      10 * loss_in(cleared, losses) <= found.total.least * losses.divisor
    }
  }

  were_shut_off = any reading in found.trusted {
    every branch in 1..found.rulings.size {
      is_needed = any other, ruling in found.rulings {
        ruling.verdict != :cleared and survey.pipes.is_downstream(other, branch)
      }

      reading.reaches(branch) == is_needed
        or (reading.reaches(branch) and survey.pipes.branches[branch].is_seized)
    }
  }

  if any reading in found.trusted { reading.shows_flow() } { are_small or were_shut_off }
}

// Returns the valves to turn for this step.
pub fn Advice.moves(self, survey: Survey) -> List<Move> {
  match self {
    :keep_tapping(_) | :blocked_retest(_) | :finished => []
    :retest(entry) => moves_to(entry.wet, survey)
    :time_everything_open | :confirm_flow | :confirm_stillness =>
      moves_to(survey.pipes.wet_branches([]), survey)
    :try_arrangement(wet) | :single_out(wet, _) | :shut_off_cleared(wet) => moves_to(wet, survey)
  }
}

// The best valve tells the most branches apart. Of equals, it leaves the fewest handles to turn.
fn best_valve(survey: Survey) -> List<Bool>? {
  pairs = open_questions(survey)
  List
    .filled_by(survey.pipes.branches.size, branch => branch)
    .filter(branch => not survey.pipes.branches[branch].is_seized)
    .map(branch => trial_of(branch, [branch], survey))
    .filter(plan => pairs.any(pair => pair.is_split_by(plan.wet)) and not is_measured(plan, survey))
    .map(plan => plan.wet)
    .min_by(wet => {
      split = pairs.filter(pair => pair.is_split_by(wet))
      (-split.count(pair => not pair.was_split), -split.size, moves_to(wet, survey).size)
    })
}

// Two branches that may be mistaken for each other, and whether a reading has had one without the
// other.
data Pair { first: Size, second: Size, was_split: Bool }

fn Pair.is_split_by(self, wet: [Bool]) -> Bool { wet[@first] != wet[@second] }

fn open_questions(survey: Survey) -> List<Pair> {
  suspects = survey.branches_ruled(:suspect)
  uncleared = survey.branches_ruled(:suspect) + survey.branches_ruled(:leaking)
  var pairs = List<Pair>()
  for i, first in suspects {
    for second in uncleared[i + 1..] {
      was_split = survey.diagnosis.trusted.any(it => it.reaches(first) != it.reaches(second))
      pairs.push(Pair { first, second, was_split })
    }
  }

  pairs
}

// Closing every valve that comes off a suspect is a lot of walking, so it's the last resort. It
// can't be done if one of them is seized, and suspect too.
fn bare_suspect(survey: Survey) -> List<Bool>? {
  seized = survey.seized_suspects()
  survey.branches_ruled(:suspect)
    .filter(suspect => not seized.any(it => survey.pipes.branches[it].feeder == suspect))
    .map(suspect => trial_of(suspect, survey.pipes.fed_by(suspect), survey))
    .first_where(plan => not is_measured(plan, survey))?.wet
}

// A leak that a seized valve joins to another branch is never pinned down, so the steps above don't
// shut it off, and its flow can hide whether a suspect is sound. So each suspect that might be
// sound is measured with as little else wet as can be. If one is still left, so is each known leak,
// which a reading from before a tick may have had together with it.
fn single_out(survey: Survey) -> Advice? {
  if not survey.pipes.branches.any(branch => branch.is_seized) { return none }
  suspects = survey.branches_ruled(:suspect).filter(suspect => not shares_a_leak(suspect, survey))
  if suspects.is_empty() { return none }
  for tested in suspects + survey.branches_ruled(:leaking) {
    for wet in without_and_with(tested, survey.pipes) {
      if not is_measured(Plan { ideal: wet, wet }, survey) { return :single_out(wet, tested) }
    }
  }

  none
}

// Returns the arrangements with water on just the way to a branch, as far as the last valve that
// can shut it off, and then through that valve.
fn without_and_with(tested: Size, pipes: Pipework) -> List<List<Bool>> {
  var last = tested
  while pipes.branches[last].is_seized { last = pipes.branches[last].feeder }
  [pipes.branches[last].feeder, last].map(
    end => pipes.nearest_to(List.filled_by(pipes.branches.size, it => pipes.is_downstream(end, it)))
  )
}

// Whether it's among suspects that must be losing water, and have always had it together.
fn shares_a_leak(suspect: Size, survey: Survey) -> Bool {
  survey.diagnosis.zones.any(zone => {
    members = survey.branches_ruled(:suspect).filter(branch => zone.members[branch])
    zone.members[suspect]
      and zone.loss.least > 0
      and survey.diagnosis.trusted.all(
        reading => members.all(it => reading.reaches(it) == reading.reaches(suspect))
      )
  })
}

// Plans to test a branch by shutting these. Known leaks are shut off too, unless they feed that
// branch, so that their flow can't hide a smaller one.
fn trial_of(tested: Size, shut: [Size], survey: Survey) -> Plan {
  pipes = survey.pipes
  leaks = survey.branches_ruled(:leaking).filter(leak => not pipes.is_downstream(tested, leak))

  // Closing the valves beyond a seized leak wouldn't stop it, so they're left alone.
  closing = (leaks + shut).filter(it => not (pipes.branches[it].is_seized and leaks.has(it)))
  Plan { ideal: without(leaks + shut, pipes), wet: pipes.nearest_to(without(closing, pipes)) }
}

fn without(shut: [Size], pipes: Pipework) -> List<Bool> {
  pipes.wet_branches(shut.filter_map(branch => pipes.branches[branch].valve))
}

fn is_measured(plan: Plan, survey: Survey) -> Bool {
  survey.entries.any(
    entry => entry.standing == :counted
      and plan.is_met_by(entry.wet)
      and not watch.is_glance(entry, survey)
  )
}
