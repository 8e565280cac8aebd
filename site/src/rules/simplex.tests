type Factor = Int where -1 <= it <= 1

fn ceiling_on(goal: [Int], limits: [Limit]) -> Int? {
  :possible(tableau) = solve(limits, goal.size) else panic("the limits contradict each other")
  (try tableau.maximize(goal)).ceiling(limits, goal)
}

test "three overlapping pairs limit the total, as no two of them do" {
  limits = [
    Limit { factors: [1, 1, 0], most: 10 },
    Limit { factors: [0, 1, 1], most: 10 },
    Limit { factors: [1, 0, 1], most: 10 },
  ]

  expect ceiling_on([1, 1, 1], limits) == 15
  expect ceiling_on([1, 1, 1], limits[..2]) == 20
  expect ceiling_on([1, 1, 1], limits[..1]) is none
}

test "every answer passes its check, and no ceiling could be lower" (
  rows: List<([Factor; 4], i8)>,
  wanted: [Factor; 4],
) {
  limits = rows.map(((factors, most)) => Limit { factors: factors.map(it => Int(it)), most })
  goal = wanted.map(it => Int(it))
  match solve(limits, 4) {
    :impossible(argument) => expect argument.ceiling(limits, [0; 4]) is some(most) and most < 0
    :possible(tableau) => {
      expect limits.all(limit => limit.check(tableau.losses()))
      argument = tableau.maximize(goal) else return
      ceiling = argument.ceiling(limits, goal) else panic("the argument was refused")
      nearly_reached = Limit { factors: goal.map(it => -it), most: 1 - ceiling }
      expect solve(limits + [nearly_reached], 4) is :possible(_)
    }
  }
}
