// Which valves to turn, to give just some branches water.
import ../survey { Survey }

// A valve to turn.
pub data Move { key valve: Int, name: Text, is_closing: Bool }

// Any valve that will be behind a closed one is left alone.
pub fn moves_to(wet: [Bool], survey: Survey) -> List<Move> {
  claim every move in result {
    any position, branch in survey.pipes.branches {
      branch.valve == move.valve
        and wet.get(branch.feeder) == true
        and wet.get(position) == not move.is_closing
    }
  }

  var moves = List<Move>()
  for position, branch in survey.pipes.branches {
    valve = branch.valve else continue
    if wet[branch.feeder] and wet[position] == branch.is_shut(survey.log.current.closed) {
      moves.push(Move { valve, name: branch.name, is_closing: not wet[position] })
    }
  }

  moves
}
