// Which arrangement of the valves to try next. There are four kinds, in the order that they're
// asked for, and each is given by which branches should have water.
import ../evidence { all_fit, loss_in }
import ../limits { Losses }
import ../pipework { Pipework, service_line }
import ../survey { Survey }
import ../watch
import ./moves { moves_to }

// `ideal` is the arrangement that a trial would have if every valve closed, and `wet` is the one
// that it asks for. They only differ if a seized valve lets water into more branches.
data Plan { ideal: List<Bool>, wet: List<Bool> }

// A reading from before a valve was ticked may come closer to the ideal, and then needn't be
// redone.
fn Plan.is_met_by(self, wet: [Bool]) -> Bool {
  claim result == every branch, asked in @wet {
    wet.get(branch) == asked or wet.get(branch) == @ideal.get(branch)
  }

  for branch, asked in @wet {
    if wet[branch] != asked and wet[branch] != @ideal[branch] { return false }
  }

  true
}

// Plans to test a branch by shutting these. Known leaks are shut off too, unless they feed that
// branch, so that their flow can't hide a smaller one.
fn plan_to_test(tested: Size, shut: [Size], survey: Survey) -> Plan {
  pipes = survey.pipes
  leaks = survey.branches_ruled(:leaking).filter(leak => not pipes.is_downstream(tested, leak))

  // Closing the valves beyond a seized leak wouldn't stop it, so they're left alone.
  closing = (leaks + shut).filter(it => not (pipes.branches[it].is_seized and leaks.has(it)))
  Plan {
    ideal: wet_when_shut(leaks + shut, pipes),
    wet: pipes.nearest_to(wet_when_shut(closing, pipes)),
  }
}

fn wet_when_shut(shut: [Size], pipes: Pipework) -> List<Bool> {
  pipes.wet_branches(shut.filter_map(branch => pipes.branches[branch].valve))
}

// Whether a trusted reading had an arrangement that will do, and was more than a glance.
fn is_measured(survey: Survey, will_do: fn([Bool]) -> Bool) -> Bool {
  survey.entries.any(
    entry => entry.standing == :counted
      and will_do(entry.wet)
      and not watch.is_glance(entry, survey)
  )
}

// The best valve tells the most branches apart. Of equals, it leaves the fewest handles to turn.
pub fn best_valve(survey: Survey) -> List<Bool>? {
  pairs = open_questions(survey)
  List
    .filled_by(survey.pipes.branches.size, branch => branch)
    .filter(branch => not survey.pipes.branches[branch].is_seized)
    .map(branch => plan_to_test(branch, [branch], survey))
    .filter(
      plan => pairs.any(pair => pair.is_split_by(plan.wet))
        and not is_measured(survey, it => plan.is_met_by(it))
    )
    .map(plan => plan.wet)
    .min_by(wet => {
      split = pairs.filter(pair => pair.is_split_by(wet))
      (-split.count(pair => not pair.was_split), -split.size, moves_to(wet, survey).size)
    })
}

// Two branches that may be mistaken for each other, and whether a reading has had one without the
// other.
data Pair { first: Size, second: Size, was_split: Bool }

fn Pair.new(first: Size, second: Size, survey: Survey) -> Pair {
  was_split = survey.diagnosis.trusted.any(it => it.reaches(first) != it.reaches(second))
  Pair { first, second, was_split }
}

fn Pair.is_split_by(self, wet: [Bool]) -> Bool { wet[@first] != wet[@second] }

// Pairs each suspect with each other suspect, once, and with each known leak.
fn open_questions(survey: Survey) -> List<Pair> {
  (suspects, leaks) = (survey.branches_ruled(:suspect), survey.branches_ruled(:leaking))
  var pairs = List<Pair>()
  for i, first in suspects {
    for second in suspects[i + 1..] { pairs.push(Pair(first, second, survey)) }
    for leak in leaks { pairs.push(Pair(first, leak, survey)) }
  }

  pairs
}

// Closing every valve that comes off a suspect is a lot of walking, so it's the last resort. It
// can't be done if one of them is seized, and suspect too.
pub fn bare_suspect(survey: Survey) -> List<Bool>? {
  seized = survey.seized_suspects()
  survey.branches_ruled(:suspect)
    .filter(suspect => not seized.any(it => survey.pipes.branches[it].feeder == suspect))
    .map(suspect => plan_to_test(suspect, survey.pipes.fed_by(suspect), survey))
    .first_where(plan => not is_measured(survey, it => plan.is_met_by(it)))?.wet
}

// A leak that a seized valve joins to another branch is never pinned down, so the trials above
// don't shut it off, and its flow can hide whether a suspect is sound. So each suspect that might
// be sound is measured with as little else wet as can be. If one is still left, so is each known
// leak, which a reading from before a tick may have had together with it. Returns the arrangement,
// and the branch that it tests.
pub fn single_out(survey: Survey) -> (List<Bool>, Size)? {
  if not survey.pipes.branches.any(branch => branch.is_seized) { return none }
  suspects = survey.branches_ruled(:suspect).filter(suspect => not shares_a_leak(suspect, survey))
  if suspects.is_empty() { return none }
  for tested in suspects + survey.branches_ruled(:leaking) {
    for wet in arrangements_to_single_out(tested, survey.pipes) {
      if not is_measured(survey, it => it == wet) { return (wet, tested) }
    }
  }

  none
}

// Both have water on just the way to the branch. The first stops at the last valve that can shut it
// off, and the second goes through that valve.
fn arrangements_to_single_out(tested: Size, pipes: Pipework) -> List<List<Bool>> {
  var last = tested
  while pipes.branches[last].is_seized { last = pipes.branches[last].feeder }
  [pipes.branches[last].feeder, last].map(
    end => pipes.nearest_to(List.filled_by(pipes.branches.size, it => pipes.is_downstream(end, it)))
  )
}

// Whether it's among suspects that must be losing water, and have always had it together.
fn shares_a_leak(suspect: Size, survey: Survey) -> Bool {
  survey.diagnosis.zones.any(zone => {
    members = survey.branches_ruled(:suspect).filter(branch => zone.members[branch])
    zone.members[suspect]
      and zone.loss.least > 0
      and survey.diagnosis.trusted.all(
        reading => members.all(it => reading.reaches(it) == reading.reaches(suspect))
      )
  })
}

// Returns the arrangement that shuts each valve that feeds only cleared branches, as far as they'll
// close, if it's needed.
pub fn check_on_cleared(survey: Survey) -> List<Bool>? {
  claim if result is none { are_cleared_checked(survey) }

  if not survey.diagnosis.could_hide_a_loss() { return none }
  uncleared = survey.branches_ruled(:suspect) + survey.branches_ruled(:leaking)
  ideal = List.filled_by(
    survey.pipes.branches.size,
    branch => branch == service_line or uncleared.any(it => survey.pipes.is_downstream(it, branch)),
  )

  plan = Plan { wet: survey.pipes.nearest_to(ideal), ideal }
  if survey.diagnosis.trusted.any(reading => plan.is_met_by(reading.wet)) { none } else { plan.wet }
}

// If the dial turned, the cleared branches together lose at most a tenth of the least that's lost
// in all, or else a trusted reading had water only where it's needed to reach the others, or where
// a seized valve let it in.
pub spec fn are_cleared_checked(survey: Survey) -> Bool {
  found = survey.diagnosis
  cleared = found.rulings.map(ruling => ruling.verdict == :cleared)
  are_small = every losses: Losses {
    if all_fit(found.trusted, losses) {
      10 * loss_in(cleared, losses) <= found.total.least * losses.divisor
    }
  }

  were_shut_off = any reading in found.trusted {
    every branch in 1..found.rulings.size {
      is_needed = any other, ruling in found.rulings {
        ruling.verdict != :cleared and survey.pipes.is_downstream(other, branch)
      }

      reading.reaches(branch) == is_needed
        or (reading.reaches(branch) and survey.pipes.branches[branch].is_seized)
    }
  }

  if any reading in found.trusted { reading.shows_flow() } { are_small or were_shut_off }
}
