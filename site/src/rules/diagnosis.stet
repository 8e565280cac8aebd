// The verdict on each branch.
import ./disputes { covers_contradictions }
import ./evidence { Evidence, Reading, all_fit, loss_in, weigh }
import ./limits { Losses }

// No timing can show that a branch loses nothing at all. So a branch is cleared once it can account
// for no more than a tenth of any flow that was timed while it had water.
const negligible_divisor = 10

pub table Verdict | label: Str {
  leaking         | "Leaking"
  suspect         | "Suspect"
  cleared         | "Cleared"
}

// `most` is none if the readings put no ceiling on the loss.
pub data Bounds { least: Int = 0, most: Int? = none }
pub data Ruling { verdict: Verdict = :suspect, loss: Bounds = Bounds {} }

// Some branches, and what they lose between them.
pub data Zone { members: List<Bool>, loss: Bounds }

// There's a ruling for each branch, and the suspects are gathered into `zones`.
pub data Diagnosis {
  disputed: List<Reading>,
  trusted: List<Reading> = [],
  rulings: List<Ruling>,
  total: Bounds = Bounds {},
  zones: List<Zone>,
}

pub fn diagnose(readings: [Reading], branch_count: Size) -> Diagnosis {
  claim result.rulings.size == branch_count

  // The trusted readings are the steady ones that are in no contradiction.
  claim covers_contradictions(result.disputed, readings)
  claim every reading: Reading {
    result.trusted.has(reading)
      == (readings.has(reading) and reading.rate.is_steady and not result.disputed.has(reading))
  }

  // Each ruling holds if the trusted readings are right, however wrong the others may be.
  claim every branch, ruling in result.rulings { ruling.is_sound(branch, result.trusted) }

  // If the dial turned, the branches that had water then are never all cleared.
  claim every reading in result.trusted { leaves_a_source(result.rulings, reading) }

  disputed = disputes.disputed(readings, branch_count)
  trusted = readings.filter(reading => reading.rate.is_steady and not disputed.has(reading))
  finding = weigh(trusted, branch_count) catch _ { return undecided(readings, branch_count) }
  :agreement(agreed) = finding else return undecided(readings, branch_count)

  rulings = rule_on_branches(agreed, branch_count)
  total = bounds_on(agreed, List.filled(branch_count, true))
  Diagnosis { disputed, trusted, rulings, total, zones: zones_of(rulings, agreed) }
}

spec fn Ruling.is_sound(self, branch: Size, trusted: [Reading]) -> Bool {
  is_in_bounds = every losses: Losses {
    if all_fit(trusted, losses) { @loss.hold(losses.shares.get(branch) else 0, losses.divisor) }
  }

  is_in_bounds
    and (@verdict == :leaking) == (@loss.least > 0)
    and (@verdict != :cleared or @loss.is_negligible(branch, trusted))
}

spec fn leaves_a_source(rulings: [Ruling], reading: Reading) -> Bool {
  if reading.shows_flow() and any branch in 0..rulings.size { reading.reaches(branch) } {
    any branch, ruling in rulings { reading.reaches(branch) and ruling.verdict != :cleared }
  }
}

spec fn Bounds.hold(self, share: Int, divisor: Int) -> Bool {
  @least * divisor <= share and if @most is some(most) { share <= most * divisor }
}

fn undecided(readings: [Reading], branch_count: Size) -> Diagnosis {
  everywhere = Zone { members: List.filled(branch_count, true), loss: Bounds {} }
  Diagnosis {
    disputed: readings,
    rulings: List.filled(branch_count, Ruling {}),
    zones: [everywhere],
  }
}

fn rule_on_branches(agreed: Evidence, branch_count: Size) -> List<Ruling> {
  claim result.size == branch_count
  claim every branch, ruling in result { ruling.is_sound(branch, agreed.readings) }
  claim every reading in agreed.readings { leaves_a_source(result, reading) }

  alone = List.filled_by(branch_count, branch => rule_on_branch(agreed, branch, branch_count))

  // Many small losses can add up to a turning dial, and then none of them is negligible.
  unexplained =
    agreed.readings.filter(reading => reading.shows_flow() and not is_explained(reading, alone))
  List.filled_by(branch_count, branch => {
    is_needed = unexplained.any(reading => reading.reaches(branch))
    if is_needed { Ruling { verdict: :suspect, loss: alone[branch].loss } } else { alone[branch] }
  })
}

fn rule_on_branch(agreed: Evidence, branch: Size, branch_count: Size) -> Ruling {
  require branch < branch_count
  claim result.is_sound(branch, agreed.readings)

  chosen = List.filled_by(branch_count, other => other == branch)
  prove every losses: Losses {
    loss_in(chosen, losses) == (losses.shares.get(branch) else 0)
  } by {
    one_branch(chosen, branch, losses.shares, min(branch_count, losses.shares.size))
  }

  loss = bounds_on(agreed, chosen)
  if loss.least > 0 { return Ruling { verdict: :leaking, loss } }
  if loss.is_negligible(branch, agreed.readings) { return Ruling { verdict: :cleared, loss } }
  Ruling { verdict: :suspect, loss }
}

// Suspects that have always had water together form a zone, if they're known to be losing some.
// Any other suspects share one more.
fn zones_of(rulings: [Ruling], agreed: Evidence) -> List<Zone> {
  histories = List.filled_by(rulings.size, branch => agreed.readings.map(it => it.reaches(branch)))
  var others = rulings.map(ruling => ruling.verdict == :suspect)
  var zones = List<Zone>()
  for branch, history in histories {
    if not others[branch] { continue }
    members = List.filled_by(rulings.size, other => others[other] and histories[other] == history)
    loss = bounds_on(agreed, members)
    if loss.least <= 0 { continue }
    others = List.filled_by(rulings.size, other => others[other] and not members[other])
    zones.push(Zone { members, loss })
  }

  if others.has(true) {
    zones.push(Zone { loss: bounds_on(agreed, others), members: others })
  }

  zones
}

fn bounds_on(agreed: Evidence, chosen: [Bool]) -> Bounds {
  Bounds { least: agreed.least_lost(chosen), most: agreed.most_lost(chosen) }
}

fn Bounds.is_negligible(self, branch: Size, trusted: [Reading]) -> Bool {
  claim result
    == (@most is some(most) and every reading in trusted {
      if reading.rate.range.low > 0 and reading.wet.get(branch) == true {
        most * 10 <= reading.rate.range.low
      }
    })

  ceiling = @most else return false
  trusted.all(
    reading => not reading.shows_flow()
      or not reading.reaches(branch)
      or ceiling <= reading.rate.range.low / negligible_divisor
  )
}

fn is_explained(reading: Reading, rulings: [Ruling]) -> Bool {
  claim result
    == any branch, ruling in rulings { reading.reaches(branch) and ruling.verdict != :cleared }

  for branch, ruling in rulings {
    if reading.reaches(branch) and ruling.verdict != :cleared { return true }
  }

  false
}

proof fn one_branch(chosen: [Bool], branch: Size, shares: [Int], count: Int) {
  require 0 <= count <= min(chosen.size, shares.size)
  require every i, is_chosen in chosen { is_chosen == (i == branch) }

  spec total = range_list(0, count).sum(i => if chosen[i] { shares[i] } else { 0 })
  claim total == if branch < count { shares[branch] } else { 0 }

  if count > 0 { one_branch(chosen, branch, shares, count - 1) }
}
