import random { Rng }
import ./machine { Direction, Station }
import ./plain { Plain }
import ./samples { Sampler }

fn packed_form(setup: Setup, state: Plain) -> State {
  var stations = List<Station>()
  for spot, station in setup.stations {
    stations.push(Station { ..station, cup: state.cups[spot] })
  }

  State.of(Setup { stations, pockets: state.pockets })
}

// Returns the route back to the setup, once the plain machine has got there by it.
fn route_home(setup: Setup, start: Plain) -> List<HiddenMove> {
  var moves = List<HiddenMove>()
  add_route(setup, setup.covered_doors(), packed_form(setup, start), State.of(setup), edit moves)
  expect start.after_all(moves, setup) == Plain.of(setup)
  moves
}

fn transfers_in(moves: [HiddenMove]) -> Int { moves.count(move => move is not :turn(_)) }

test "on a small machine, it gets home from every state that can be reached" {
  for seed in 0..200 {
    setup = Sampler(seed, max_pockets: 5).setup
    var states: List<Plain> = [Plain.of(setup)], reached = Set.of(states)
    while states.pop() is some(state) {
      _ = route_home(setup, state)
      for move in plain.every_move(setup) {
        if state.after(move, setup) is some(next) and reached.add(next) { states.push(next) }
      }
    }
  }
}

// Puts these balls in eight pockets and under cups on the first few spots. Most cups end up full.
fn crowded(edit rng: Rng, take balls: List<Color>, cup_count: Int) -> Setup {
  rng.shuffle(edit balls)
  var stations = List.filled(5, Station { has_trapdoor: true }), pockets = List<Color?>()
  for spot in 0..cup_count {
    count = min(if rng.chance(0.6) { 3 } else { rng.below(3) }, balls.size)
    stations[spot].cup = balls.split_off(balls.size - count).sorted_by(color => Int(color))
  }

  for ball in balls { pockets.push(ball) }
  pockets.grow_to(8, none)
  rng.shuffle(edit pockets)
  Setup { stations, pockets }
}

test "on the largest machine it gets home though the cups are full, and far within its bound" {
  for seed in 0..20_000 {
    var rng = random.new(seed)
    balls = List.filled_by(8 - seed % 3, _ => Color.all[rng.below(4)])
    cup_count = 1 + rng.below(1 + rng.below(5))
    (setup, start) = (crowded(edit rng, balls, cup_count), crowded(edit rng, balls, cup_count))
    expect transfers_in(route_home(setup, Plain.of(start))) <= 24
  }
}

test "if one move is enough, there's no other" {
  for seed in 0..2000 {
    setup = Sampler(seed).setup
    expect route_home(setup, Plain.of(setup)).is_empty()
    for move in plain.every_move(setup) {
      start = Plain.of(setup).after(move, setup) else continue
      expect route_home(setup, start).size == Int(start != Plain.of(setup))
    }
  }
}

// Returns the first of no turn, one right, one left, two right and so on that gets home.
fn shortest_turning(setup: Setup, start: Plain) -> List<HiddenMove> {
  for count in 0..setup.pockets.size {
    for direction in [Direction.right, Direction.left] {
      turns = List.filled(count, HiddenMove.turn(direction))
      if start.after_all(turns, setup) == Plain.of(setup) { return turns }
    }
  }

  panic("turning is enough")
}

test "if turning is enough, no ball moves, and it turns the shorter way, or right on a tie" {
  for seed in 0..2000 {
    setup = Sampler(seed).setup
    for count in 0..setup.pockets.size {
      turns = List.filled(count, HiddenMove.turn(:left))
      start = Plain.of(setup).after_all(turns, setup) else panic("the turntable can always turn")
      expect route_home(setup, start) == shortest_turning(setup, start)
    }
  }
}
