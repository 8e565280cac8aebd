// The simplex method, in whole numbers so that nothing is rounded. It only proposes answers, which
// limits.stet then checks.
import ./limits { Argument, Limit, Losses }

// The numbers outgrew an Int, which takes dozens of unrelated arrangements of dozens of valves.
pub data TooHard {}

// The variables are the branches' losses, and then each limit's slack. A row has a factor for each
// variable in `columns`, and then a total. It says that `divisor` times its own variable in
// `basis`, plus those multiples of the others, comes to the total.
pub type Tableau { rows: List<List<Int>>, basis: List<Int>, columns: List<Int>, divisor: Int = 1 }

// `impossible` has an argument that zero is less than zero.
pub type Solution = possible(Tableau) | impossible(Argument)

// Looks for losses that keep within all the limits. Here and below, a choice of variable goes to
// the lowest numbered, which is Bland's rule for never going round in circles.
pub fn solve(limits: [Limit], branch_count: Size) -> Solution {
  var tableau = Tableau {
    rows: limits.map(limit => limit.factors + [limit.most]),
    basis: List.filled_by(limits.size, i => branch_count + i),
    columns: List.filled_by(branch_count, i => i),
  }

  loop {
    row = lowest(tableau.basis, i => tableau.total(i) < 0) else return :possible(tableau)
    column = lowest(tableau.columns, i => tableau.rows[row][i] < 0)
      else return :impossible(tableau.refutation(row))

    tableau.pivot(row, column)
  }
}

pub fn Tableau.losses(self) -> Losses {
  shares =
    List.filled_by(@columns.size, branch => @basis.find(branch).map(row => @total(row)) else 0)
  Losses { shares, divisor: @divisor }
}

// Returns the argument for the lowest ceiling on `goal`, or none if nothing limits it.
pub fn Tableau.maximize(take self, goal: [Int]) -> Argument? {
  loop {
    costs = @costs(goal)
    column = lowest(@columns, i => costs[i] < 0)
      else return Argument { weights: @slack_weights(costs), divisor: @divisor }

    @pivot(try @tightest_row(column), column)
  }
}

fn Tableau.total(self, row: Int) -> Int { @rows[row][@columns.size] }

// Returns how far the goal would fall, for each unit of each column's variable.
fn Tableau.costs(self, goal: [Int]) -> List<Int> {
  var costs = @columns.map(variable => -@divisor * (goal.get(variable) else 0))
  for row, variable in @basis {
    factor = goal.get(variable) else continue
    for column in 0..costs.size { costs[column] += factor * @rows[row][column] }
  }

  costs
}

// Returns the row whose variable reaches zero first, as the column's variable grows.
fn Tableau.tightest_row(self, column: Int) -> Int? {
  var tightest: Int? = none
  for row, factors in @rows {
    if factors[column] <= 0 { continue }
    if tightest is some(best) {
      extra_room = cross(@total(row), @rows[best][column], @total(best), factors[column])
      if (extra_room, @basis[row]) > (0, @basis[best]) { continue }
    }

    tightest = row
  }

  tightest
}

// Exchanges a row's variable with a column's. As in Bareiss's elimination, each division is exact.
fn Tableau.pivot(edit self, row: Int, column: Int) {
  sign = if @rows[row][column] < 0 { -1 } else { 1 }
  var pivot_row = @rows[row].map(factor => factor * sign)
  pivot = replace(edit pivot_row[column], @divisor * sign)
  old_divisor = replace(edit @divisor, pivot)
  for edit factors in @rows {
    multiple = replace(edit factors[column], 0)
    if multiple == 0 and pivot == old_divisor { continue }
    for i, other in pivot_row {
      factors[i] = cross(factors[i], pivot, multiple, other) / old_divisor
    }
  }

  @rows[row] = pivot_row
  (@basis[row], @columns[column]) = (@columns[column], @basis[row])
}

// The row adds up variables that can't be negative, and gets a total that is.
fn Tableau.refutation(self, row: Int) -> Argument {
  var weights = @slack_weights(@rows[row])
  if @basis[row] >= @columns.size { weights[@basis[row] - @columns.size] = @divisor }
  Argument { weights, divisor: 1 }
}

// A slack's factor says how many times its limit has gone into a row.
fn Tableau.slack_weights(self, factors: [Int]) -> List<Int> {
  var weights = List.filled(@rows.size, 0)
  for column, variable in @columns {
    if variable >= @columns.size { weights[variable - @columns.size] = factors[column] }
  }

  weights
}

// Returns the position of the lowest numbered variable, among the positions that are wanted.
fn lowest(variables: [Int], is_wanted: fn(Int) -> Bool) -> Int? {
  var found: Int? = none
  for i, variable in variables {
    if found is some(best) and variables[best] < variable { continue }
    if is_wanted(i) { found = i }
  }

  found
}

fn cross(a: Int, b: Int, c: Int, d: Int) -> Int {
  product = a.checked_mul(b) else fail TooHard {}
  other = c.checked_mul(d) else fail TooHard {}
  product.checked_sub(other) else fail TooHard {}
}
