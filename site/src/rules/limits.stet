// Limits on what the branches lose, and the checks by which a conclusion is drawn from them.
// simplex.stet finds the arguments, and nothing that it says is believed until it has passed here.

// One account of where the water goes, in which branch b loses `shares[b] / divisor`.
pub data Losses { shares: List<Int>, divisor: Int }
  where divisor >= 1 and every share in shares { share >= 0 }

// Each branch's loss is multiplied by its factor, and together they come to at most `most`.
pub data Limit { factors: List<Int>, most: Int }

// An argument for a ceiling: multiply each limit by its weight, add them up and divide.
pub data Argument { weights: List<Int>, divisor: Int }

pub spec fn weighted_sum(factors: [Int], shares: [Int]) -> Int {
  range_list(0, min(factors.size, shares.size)).sum(i => factors[i] * shares[i])
}

pub spec fn Limit.allows(self, losses: Losses) -> Bool {
  weighted_sum(@factors, losses.shares) <= @most * losses.divisor
}

// A sum that's too large to work out counts as a failure.
pub fn Limit.check(self, losses: Losses) -> Bool {
  claim if result { @allows(losses) }

  var total = 0
  for i in 0..min(@factors.size, losses.shares.size) {
    total = add_product(total, @factors[i], losses.shares[i]) else return false
  }

  @most.checked_mul(losses.divisor) is some(most) and total <= most
}

// Returns the ceiling that the argument puts on `goal`, which has a factor for each branch, or none
// if the argument doesn't hold. The ceiling rests only on the limits that were given some weight.
pub fn Argument.ceiling(self, limits: [Limit], goal: [Int]) -> Int? {
  claim if result is some(most) {
    @weights.size == limits.size and every losses: Losses {
      if are_kept(limits, @weights, losses) {
        weighted_sum(goal, losses.shares) <= most * losses.divisor
      }
    }
  }

  if @divisor < 1 or @weights.size != limits.size { return none }
  total = try add_up(limits, @weights, goal.size)
  for i, factor in goal {
    if total.factors[i] < try factor.checked_mul(@divisor) { return none }
  }

  ceiling = total.most.ceil_div(@divisor)
  prove every losses: Losses {
    if total.allows(losses) {
      weighted_sum(goal, losses.shares) <= ceiling * losses.divisor
    }
  } by {
    ceiling_follows(total, goal, @divisor, ceiling, losses)
  }

  ceiling
}

pub spec fn are_kept(limits: [Limit], weights: [Int], losses: Losses) -> Bool {
  every i in 0..min(limits.size, weights.size) { weights[i] == 0 or limits[i].allows(losses) }
}

fn add_up(limits: [Limit], weights: [Int], branch_count: Size) -> Limit? {
  require weights.size == limits.size
  claim if result is some(total) {
    total.factors.size == branch_count and every losses: Losses {
      if are_kept(limits, weights, losses) { total.allows(losses) }
    }
  }

  var sum = Limit { factors: List.filled(branch_count, 0), most: 0 }
  for i, limit in limits {
    // Losses that keep the weighted limits keep every partial sum of them too.
    invariant every losses: Losses {
      if are_kept(limits, weights, losses) { sum.allows(losses) }
    }

    if weights[i] != 0 { sum = try sum.plus(limit, weights[i]) }
  }

  sum
}

fn Limit.plus(self, other: Limit, weight: Int) -> Limit? {
  claim if result is some(sum) {
    sum.factors.size == @factors.size and every losses: Losses {
      if @allows(losses) and other.allows(losses) { sum.allows(losses) }
    }
  }

  if weight < 0 or other.factors.size != @factors.size { return none }
  var factors = List<Int>()
  for i, factor in @factors {
    factors.push(try add_product(factor, weight, other.factors[i]))
  }

  prove every losses: Losses {
    weighted_sum(factors, losses.shares)
      == weighted_sum(@factors, losses.shares) + weight * weighted_sum(other.factors, losses.shares)
  } by {
    sums_add(
      factors,
      @factors,
      other.factors,
      weight,
      losses.shares,
      min(factors.size, losses.shares.size),
    )
  }

  Limit { factors, most: try add_product(@most, weight, other.most) }
}

fn add_product(total: Int, a: Int, b: Int) -> Int? { total.checked_add(try a.checked_mul(b)) }

proof fn sums_add(sum: [Int], a: [Int], b: [Int], weight: Int, shares: [Int], count: Int) {
  require 0 <= count <= min(sum.size, shares.size) and a.size == sum.size and b.size == sum.size
  require every i in 0..count { sum[i] == a[i] + weight * b[i] }
  claim range_list(0, count).sum(i => sum[i] * shares[i])
    == range_list(0, count).sum(i => a[i] * shares[i])
      + weight * range_list(0, count).sum(i => b[i] * shares[i])

  if count > 0 { sums_add(sum, a, b, weight, shares, count - 1) }
}

proof fn ceiling_follows(total: Limit, goal: [Int], divisor: Int, ceiling: Int, losses: Losses) {
  require total.factors.size == goal.size and divisor >= 1 and total.most <= ceiling * divisor
  require every i, factor in goal { factor * divisor <= total.factors[i] }
  claim if total.allows(losses) {
    weighted_sum(goal, losses.shares) <= ceiling * losses.divisor
  }

  sums_compare(goal, total.factors, divisor, losses, min(goal.size, losses.shares.size))
  prove total.most * losses.divisor <= ceiling * divisor * losses.divisor
}

proof fn sums_compare(a: [Int], b: [Int], scale: Int, losses: Losses, count: Int) {
  require 0 <= count <= min(a.size, losses.shares.size) and b.size == a.size
  require every i in 0..count { a[i] * scale <= b[i] }
  claim range_list(0, count).sum(i => a[i] * losses.shares[i]) * scale
    <= range_list(0, count).sum(i => b[i] * losses.shares[i])

  if count > 0 { sums_compare(a, b, scale, losses, count - 1) }
}
