// Which marks of the dial the plumber goes by.

// Distances on the dial are counted in thousandths of a turn.
pub const whole_turn = 1000

// A reading needs `fewest` marks, which are `mark` apart, and its total distance may be out by
// `error`. A still needle moved less than `creep`, and is watched for as long as `watch` would
// take.
pub table Scale | mark: Int | fewest: Int | error: Int | creep: Int | watch: Int {
  whole_turns   | 1000      | 2           | 0          | 20         | 1000
  tenths        | 100       | 2           | 2          | 2          | 100
  hundredths    | 10        | 8           | 1          | 1          | 50
}

// What one of its marks is called.
pub fn Scale.noun(self) -> Str {
  match self {
    :whole_turns => "turn"
    :tenths => "tenth"
    :hundredths => "hundredth"
  }
}
