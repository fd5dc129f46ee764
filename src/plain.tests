// The plain version of the hidden machinery, for tests. It keeps the balls in lists, and knows
// nothing of packed states or of which moves are worth making.
import ./machine { Color, Direction, HiddenMove, Setup, Spot }

pub data Plain { cups: List<List<Color>?>, pockets: List<Color?>, glass: Spot? = none }

pub fn Plain.of(setup: Setup) -> Plain {
  var cups = List<List<Color>?>()
  for station in setup.stations { cups.push(station.cup.map(balls => copy balls[..])) }
  Plain { cups, pockets: setup.pockets, glass: setup.glass }
}

// Returns none if the machine can't make the move.
pub fn Plain.after(self, move: HiddenMove, setup: Setup) -> Plain? {
  if move is :sink(spot, _) | :rise(spot) and @glass == Int(spot) { return none }
  var cups = copy @cups, pockets = copy @pockets
  match move {
    :sink(spot, color) => {
      if not setup.stations[spot].has_trapdoor or pockets[spot] is not none { return none }
      edit balls = cups[spot] else return none
      pockets[spot] = balls.remove(try balls.find(color))
    }
    :rise(spot) => {
      edit balls = cups[spot] else return none
      if not setup.stations[spot].has_trapdoor or balls.size == 3 { return none }
      balls.push(try pockets[spot].take())
      balls.sort_by(color => Int(color))
    }
    :turn(:right) => pockets.insert(0, pockets.remove(pockets.size - 1))
    :turn(:left) => pockets.push(pockets.remove(0))
  }

  Plain { cups, pockets, glass: @glass }
}

// Makes these moves in order, or returns none if the machine can't make one of them.
pub fn Plain.after_all(self, moves: [HiddenMove], setup: Setup) -> Plain? {
  var state = copy self
  for move in moves { state = try state.after(move, setup) }
  state
}

pub fn every_move(setup: Setup) -> List<HiddenMove> {
  var moves = Direction.all.map(direction => HiddenMove.turn(direction))
  for spot in 0..setup.stations.size {
    moves.push(:rise(u8(spot)))
    for color in Color.all { moves.push(:sink(u8(spot), color)) }
  }

  moves
}

pub fn balls_of(setup: Setup) -> List<Color> {
  var balls = setup.pockets.filter_map(ball => ball)
  for station in setup.stations {
    if station.cup is some(hidden) { balls.extend(hidden) }
  }

  balls
}
