// A pretend house with a hidden leak or two, for trying the page without a meter.
import random

pub data Leak { branch: Size, turn_ms: Int }

// The leaks are brisk, so that a whole hunt takes a couple of minutes.
pub fn hide_leaks(seed: Int, branch_count: Size) -> List<Leak> {
  require branch_count >= 2

  var dice = random.new(seed)
  var branches: List<Size> = List.filled_by(branch_count, branch => branch)
  dice.shuffle(edit branches)

  var leaks: List<Leak> = [Leak { branch: branches[0], turn_ms: 5000 + dice.below(2000) }]
  if dice.below(3) == 0 {
    leaks.push(Leak { branch: branches[1], turn_ms: 8000 + dice.below(2000) })
  }

  leaks.sorted_by(leak => leak.branch)
}

pub fn turns_per_ms(leaks: [Leak], wet: [Bool]) -> F64 {
  var speed = 0.0
  for leak in leaks {
    if wet[leak.branch] { speed += 1.0 / F64(leak.turn_ms) }
  }

  speed
}
