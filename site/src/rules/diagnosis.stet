// The verdict on each branch.
import ./contradictions { covers_contradictions }
import ./evidence { Evidence, Reading, all_fit, loss_in, weigh }
import ./limits { Losses }

// No timing can show that a branch loses nothing at all. So a branch is cleared once it can account
// for no more than a tenth of any flow that was timed while it had water.
const negligible_divisor = 10

pub table Verdict | label: Str {
  leaking         | "Leaking"
  suspect         | "Suspect"
  cleared         | "Cleared"
}

// `most` is none if the readings put no ceiling on the loss.
pub data Bounds { least: Int = 0, most: Int? = none }
pub data Ruling { verdict: Verdict = :suspect, loss: Bounds = Bounds {} }

// Some branches, and what they lose between them.
pub data Zone { members: List<Bool>, loss: Bounds }

// There's a ruling for each branch, and the suspects are gathered into `zones`. `unseen` is what
// the cleared branches lose between them.
pub type Diagnosis {
  pub readonly contradicted: List<Reading>,
  pub readonly trusted: List<Reading> = [],
  pub readonly rulings: List<Ruling>,
  pub readonly total: Bounds = Bounds {},
  pub readonly zones: List<Zone>,
  pub readonly unseen: Bounds = Bounds {},
}
  // The trusted readings can all be right, so the claims below never hold for want of a case.
  claim any losses: Losses { all_fit(@trusted, losses) }
  // Each ruling holds if the trusted readings are right, however wrong the others may be.
  claim every branch, ruling in @rulings { ruling.is_sound(branch, @trusted) }
  // So do the bounds on all the branches together, on each zone, and on those that are cleared.
  claim @total.hold_for(@rulings.map(_ => true), @trusted)
  claim every zone in @zones { zone.loss.hold_for(zone.members, @trusted) }
  claim @unseen.hold_for(@rulings.map(ruling => ruling.verdict == :cleared), @trusted)
  // Every suspect is in exactly one zone, and the zones hold nothing else.
  claim share_out_suspects(@zones, @rulings)
  // If the dial turned, the branches that had water then are never all cleared.
  claim every reading in @trusted { leaves_a_source(@rulings, reading) }

// `contradicted_by_movement` are the standstills after which the needle was seen to move.
pub fn diagnose(
  readings: [Reading],
  branch_count: Size,
  contradicted_by_movement: [Reading] = [],
) -> Diagnosis {
  require branch_count >= 1
  claim result.rulings.size == branch_count

  // The trusted readings are the steady ones that are in no contradiction.
  claim covers_contradictions(result.contradicted, readings)
  claim every reading in result.contradicted { readings.has(reading) }
  claim every reading in readings {
    if contradicted_by_movement.has(reading) { result.contradicted.has(reading) }
  }

  claim every reading: Reading {
    result.trusted.has(reading)
      == (readings.has(reading) and reading.rate.is_steady and not result.contradicted.has(reading))
  }

  at_odds = contradictions.contradicted(readings, branch_count)
  contradicted =
    readings.filter(reading => at_odds.has(reading) or contradicted_by_movement.has(reading))
  trusted = readings.filter(reading => reading.rate.is_steady and not contradicted.has(reading))
  finding = weigh(trusted, branch_count) catch _ { return undecided(readings, branch_count) }
  :agreement(agreed) = finding else return undecided(readings, branch_count)

  rulings = rule_on_branches(agreed, branch_count)
  total = bounds_on(agreed, List.filled(branch_count, true))
  unseen = bounds_on(agreed, rulings.map(ruling => ruling.verdict == :cleared))
  Diagnosis { contradicted, trusted, rulings, total, zones: zones_of(rulings, agreed), unseen }
}

// Whether the dial turned, and the cleared branches could be over a tenth of the whole loss.
pub fn Diagnosis.could_hide_a_loss(self) -> Bool {
  is_small = @unseen.most is some(most) and most * negligible_divisor <= @total.least
  @trusted.any(reading => reading.shows_flow()) and not is_small
}

spec fn Ruling.is_sound(self, branch: Size, trusted: [Reading]) -> Bool {
  is_in_bounds = every losses: Losses {
    if all_fit(trusted, losses) { @loss.hold(losses.shares.get(branch) else 0, losses.divisor) }
  }

  is_in_bounds
    and (@verdict == :leaking) == (@loss.least > 0)
    and (@verdict != :cleared or @loss.is_negligible(branch, trusted))
}

spec fn leaves_a_source(rulings: [Ruling], reading: Reading) -> Bool {
  if reading.shows_flow() and any branch in 0..rulings.size { reading.reaches(branch) } {
    any branch, ruling in rulings { reading.reaches(branch) and ruling.verdict != :cleared }
  }
}

pub spec fn Bounds.hold(self, share: Int, divisor: Int) -> Bool {
  @least * divisor <= share and if @most is some(most) { share <= most * divisor }
}

// Any losses that the readings allow put the chosen branches' sum within these bounds.
pub spec fn Bounds.hold_for(self, chosen: [Bool], readings: [Reading]) -> Bool {
  every losses: Losses {
    if all_fit(readings, losses) { @hold(loss_in(chosen, losses), losses.divisor) }
  }
}

spec fn share_out_suspects(zones: [Zone], rulings: [Ruling]) -> Bool {
  (every zone in zones { zone.members.size == rulings.size and zone.members.has(true) })
    and every branch, ruling in rulings {
      zones.count(zone => zone.members[branch]) == if ruling.verdict == :suspect { 1 } else { 0 }
    }
}

fn undecided(readings: [Reading], branch_count: Size) -> Diagnosis {
  require branch_count >= 1
  claim result.contradicted == readings and result.trusted.is_empty()
  claim result.rulings.size == branch_count and result.rulings.all(it => it.verdict == :suspect)

  prove all_fit([], Losses { shares: [], divisor: 1 })
  everywhere = Zone { members: List.filled(branch_count, true), loss: Bounds {} }
  Diagnosis {
    contradicted: readings,
    rulings: List.filled(branch_count, Ruling {}),
    zones: [everywhere],
  }
}

fn rule_on_branches(agreed: Evidence, branch_count: Size) -> List<Ruling> {
  claim result.size == branch_count
  claim every branch, ruling in result { ruling.is_sound(branch, agreed.readings) }
  claim every reading in agreed.readings { leaves_a_source(result, reading) }

  alone = List.filled_by(branch_count, branch => rule_on_branch(agreed, branch, branch_count))

  // Many small losses can add up to a turning dial, and then none of them is negligible.
  unexplained =
    agreed.readings.filter(reading => reading.shows_flow() and not is_explained(reading, alone))
  rulings = List.filled_by(branch_count, branch => {
    is_needed = unexplained.any(reading => reading.reaches(branch))
    if is_needed { alone[branch].uncleared() } else { alone[branch] }
  })

  // Nor are they beside a larger leak, if between them they must be over a tenth of the whole.
  hidden = agreed.least_lost(rulings.map(ruling => ruling.verdict == :cleared))
  whole = agreed.least_lost(List.filled(branch_count, true))
  if hidden > whole / negligible_divisor { rulings.map(it => it.uncleared()) } else { rulings }
}

fn Ruling.uncleared(self) -> Ruling {
  if @verdict == :cleared { Ruling { ..self, verdict: :suspect } } else { self }
}

fn rule_on_branch(agreed: Evidence, branch: Size, branch_count: Size) -> Ruling {
  require branch < branch_count
  claim result.is_sound(branch, agreed.readings)

  chosen = List.filled_by(branch_count, other => other == branch)
  prove every losses: Losses {
    loss_in(chosen, losses) == (losses.shares.get(branch) else 0)
  } by {
    one_branch(chosen, branch, losses.shares, min(branch_count, losses.shares.size))
  }

  loss = bounds_on(agreed, chosen)
  if loss.least > 0 { return Ruling { verdict: :leaking, loss } }
  if loss.is_negligible(branch, agreed.readings) { return Ruling { verdict: :cleared, loss } }
  Ruling { verdict: :suspect, loss }
}

// Suspects that have always had water together form a zone, if they're known to be losing some.
// Any other suspects share one more.
fn zones_of(rulings: [Ruling], agreed: Evidence) -> List<Zone> {
  claim share_out_suspects(result, rulings)
  claim every zone in result { zone.loss.hold_for(zone.members, agreed.readings) }

  histories = List.filled_by(rulings.size, branch => agreed.readings.map(it => it.reaches(branch)))
  var others = rulings.map(ruling => ruling.verdict == :suspect)
  var zones = List<Zone>()
  for branch, history in histories {
    if not others[branch] { continue }
    members = List.filled_by(rulings.size, other => others[other] and histories[other] == history)
    loss = bounds_on(agreed, members)
    if loss.least <= 0 { continue }
    others = List.filled_by(rulings.size, other => others[other] and not members[other])
    zones.push(Zone { members, loss })
  }

  if others.has(true) {
    zones.push(Zone { loss: bounds_on(agreed, others), members: others })
  }

  zones
}

fn bounds_on(agreed: Evidence, chosen: [Bool]) -> Bounds {
  claim result.hold_for(chosen, agreed.readings)

  Bounds { least: agreed.least_lost(chosen), most: agreed.most_lost(chosen) }
}

fn Bounds.is_negligible(self, branch: Size, trusted: [Reading]) -> Bool {
  claim result
    == (@most is some(most) and every reading in trusted {
      if reading.rate.range.low > 0 and reading.wet.get(branch) == true {
        most * 10 <= reading.rate.range.low
      }
    })

  ceiling = @most else return false
  trusted.all(
    reading => not reading.shows_flow()
      or not reading.reaches(branch)
      or ceiling <= reading.rate.range.low / negligible_divisor
  )
}

fn is_explained(reading: Reading, rulings: [Ruling]) -> Bool {
  claim result
    == any branch, ruling in rulings { reading.reaches(branch) and ruling.verdict != :cleared }

  for branch, ruling in rulings {
    if reading.reaches(branch) and ruling.verdict != :cleared { return true }
  }

  false
}

proof fn one_branch(chosen: [Bool], branch: Size, shares: [Int], count: Int) {
  require 0 <= count <= min(chosen.size, shares.size)
  require every i, is_chosen in chosen { is_chosen == (i == branch) }

  spec total = range_list(0, count).sum(i => if chosen[i] { shares[i] } else { 0 })
  claim total == if branch < count { shares[branch] } else { 0 }

  if count > 0 { one_branch(chosen, branch, shares, count - 1) }
}
