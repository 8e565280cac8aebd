// What a set of readings says about the branches. Each branch is taken to lose water at a steady
// rate while it's wet, and the meter to show the sum of those losses.
import ./limits { Limit, Losses, are_kept, weighted_sum }
import ./rates { Rate }
import ./simplex { Tableau, TooHard }

// The rate of a run, and whether each branch had water during it.
pub data Reading { run: Size, wet: List<Bool>, rate: Rate }

pub fn Reading.reaches(self, branch: Size) -> Bool { @wet.get(branch) == true }
pub fn Reading.shows_flow(self) -> Bool { @rate.range.low > 0 }

// What the chosen branches lose between them, times `losses.divisor`.
pub spec fn loss_in(chosen: [Bool], losses: Losses) -> Int {
  range_list(0, min(chosen.size, losses.shares.size))
    .sum(i => if chosen[i] { losses.shares[i] } else { 0 })
}

pub spec fn Reading.fits(self, losses: Losses) -> Bool {
  @rate.range.low * losses.divisor <= loss_in(@wet, losses) <= @rate.range.high * losses.divisor
}

pub spec fn all_fit(readings: [Reading], losses: Losses) -> Bool {
  every reading in readings { reading.fits(losses) }
}

// Readings that can all be right at once.
pub type Evidence { pub readonly readings: List<Reading>, tableau: Tableau }
  claim any losses: Losses { all_fit(@readings, losses) }

pub type Finding = agreement(Evidence) | contradiction(List<Reading>)

pub fn weigh(readings: [Reading], branch_count: Size) -> Finding {
  claim if succeeds and result is :agreement(evidence) { evidence.readings == readings }
  claim if succeeds and result is :contradiction(at_odds) {
    every losses: Losses { not all_fit(at_odds, losses) }
  }

  limits = limits_of(readings)
  match simplex.solve(limits, branch_count) {
    :possible(tableau) => {
      example = tableau.losses()
      if not limits.all(limit => limit.check(example)) { fail TooHard {} }
      :agreement(Evidence { readings, tableau })
    }
    :impossible(argument) => {
      // The argument has to show that an empty set of branches loses less than zero.
      nothing = List.filled(branch_count, false)
      zero = argument.ceiling(limits, factors_of(nothing, 1)) else fail TooHard {}
      if zero >= 0 { fail TooHard {} }
      :contradiction(given_weight(readings, argument.weights))
    }
  }
}

// Returns the most that the chosen branches can be losing, or none if the readings don't say.
pub fn Evidence.most_lost(self, chosen: [Bool]) -> Int? {
  claim if result is some(most) {
    every losses: Losses {
      if all_fit(@readings, losses) { loss_in(chosen, losses) <= most * losses.divisor }
    }
  }

  @ceiling(factors_of(chosen, 1))
}

pub fn Evidence.least_lost(self, chosen: [Bool]) -> Int {
  claim every losses: Losses {
    if all_fit(@readings, losses) { loss_in(chosen, losses) >= result * losses.divisor }
  }

  ceiling = @ceiling(factors_of(chosen, -1)) else return 0
  -ceiling
}

fn Evidence.ceiling(self, goal: [Int]) -> Int? {
  claim if result is some(most) {
    every losses: Losses {
      if all_fit(@readings, losses) { weighted_sum(goal, losses.shares) <= most * losses.divisor }
    }
  }

  argument = (copy @tableau).maximize(goal) catch _ { return none }
  limits = limits_of(@readings)
  (try argument).ceiling(limits, goal)
}

// The readings' upper limits come first, and then their lower ones.
fn limits_of(readings: [Reading]) -> List<Limit> {
  claim result.size == 2 * readings.size
  claim every losses: Losses {
    every i, reading in readings {
      reading.fits(losses)
        == (result[i].allows(losses) and result[readings.size + i].allows(losses))
    }
  }

  upper = readings.map(it => Limit { factors: factors_of(it.wet, 1), most: it.rate.range.high })
  lower = readings.map(it => Limit { factors: factors_of(it.wet, -1), most: -it.rate.range.low })
  upper + lower
}

fn given_weight(readings: [Reading], weights: [Int]) -> List<Reading> {
  require weights.size == 2 * readings.size
  claim every i, reading in readings {
    if weights[i] != 0 or weights[readings.size + i] != 0 { result.has(reading) }
  }

  var used = List<Reading>()
  for i, reading in readings {
    if weights[i] != 0 or weights[readings.size + i] != 0 { used.push(reading) }
  }

  used
}

fn factors_of(chosen: [Bool], factor: Int) -> List<Int> {
  claim every losses: Losses {
    weighted_sum(result, losses.shares) == factor * loss_in(chosen, losses)
  }

  factors = chosen.map(is_chosen => if is_chosen { factor } else { 0 })
  prove every losses: Losses {
    weighted_sum(factors, losses.shares) == factor * loss_in(chosen, losses)
  } by {
    factors_pick(factors, chosen, factor, losses.shares, min(chosen.size, losses.shares.size))
  }

  factors
}

proof fn factors_pick(factors: [Int], chosen: [Bool], factor: Int, shares: [Int], count: Int) {
  require 0 <= count <= min(chosen.size, shares.size) and factors.size == chosen.size
  require every i in 0..count {
    factors[i] == if chosen[i] { factor } else { 0 }
  }

  claim range_list(0, count).sum(i => factors[i] * shares[i])
    == factor * range_list(0, count).sum(i => if chosen[i] { shares[i] } else { 0 })

  if count > 0 { factors_pick(factors, chosen, factor, shares, count - 1) }
}
