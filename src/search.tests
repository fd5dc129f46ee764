import random
import ./machine { Setup, Station }
import ./plain { Plain }

type Wanted = List<(Spot, List<Color>)>

fn route_for(setup: Setup, wanted: Wanted, beam_width: Size = default_beam_width) -> Route? {
  var goal = Goal.new(), doors = List<Spot>()
  for (spot, balls) in wanted { goal.add(spot, balls) }
  for spot, station in setup.stations {
    if station.has_trapdoor and station.cup is not none { doors.push(spot) }
  }

  find_route(State.of(setup), goal, doors, setup.pockets.size, beam_width)
}

fn holds(state: Plain, wanted: Wanted) -> Bool {
  wanted.all(((spot, balls)) => state.cups[spot] == balls)
}

// One transfer costs more than any number of turns that a route could need.
fn cost_of(move: HiddenMove) -> Int {
  if move is :turn(_) { 1 } else { 1000 }
}

// Dijkstra's search, over every move that the machine can make.
fn plain_cheapest(setup: Setup, wanted: Wanted) -> Int? {
  var queue = Heap<(Int, Plain)>(), done = Set<Plain>()
  queue.push((0, Plain.of(setup)), (a, b) => a.0 < b.0)
  moves = plain.every_move(setup)
  while queue.pop((a, b) => a.0 < b.0) is some((cost, state)) {
    if holds(state, wanted) { return cost }
    if not done.add(state) { continue }
    for move in moves {
      next = state.after(move, setup) else continue
      if not done.has(next) {
        queue.push((cost + cost_of(move), next), (a, b) => a.0 < b.0)
      }
    }
  }

  none
}

fn random_case(seed: u32, max_pockets: Int) -> (Setup, Wanted) {
  var rng = random.new(seed), wanted = Wanted()
  setup = plain.random_setup(edit rng, max_pockets)
  var pile = plain.balls_of(setup)
  if rng.chance(0.2) { pile.push(:red) }  // This ball doesn't exist.
  for spot, station in setup.stations {
    if station.cup is not none and rng.chance(0.6) {
      wanted.push((spot, plain.random_handful(edit rng, edit pile)))
    }
  }

  (setup, wanted)
}

fn works(route: Route, setup: Setup, wanted: Wanted) -> Bool {
  var state = Plain.of(setup)
  for move in route.moves { state = state.after(move, setup) else return false }
  holds(state, wanted)
}

fn transfers(route: Route) -> Int { route.moves.count(move => move is not :turn(_)) }

test "with no state dropped, a route is as short as any that a plain search finds" (seed: u32) {
  (setup, wanted) = random_case(seed, 5)
  found = route_for(setup, wanted, 1 << 30)
  expect found.map(route => route.moves.sum(cost_of)) == plain_cheapest(setup, wanted)
  if found is some(route) { expect works(route, setup, wanted) }
}

test "however narrow the beam, it finds a route with the fewest transfers" (seed: u32) {
  (setup, wanted) = random_case(seed, 8)
  fewest = route_for(setup, wanted, 2000).map(transfers)
  for beam_width in [1, 2, default_beam_width] {
    found = route_for(setup, wanted, beam_width)
    expect found.map(transfers) == fewest
    if found is some(route) { expect works(route, setup, wanted) }
  }
}

fn trapdoor(balls: Handful) -> Station { Station { has_trapdoor: true, cup: balls } }

test "a ball travels from one cup to another the short way round" {
  setup = Setup {
    stations: [trapdoor([:red]), trapdoor([]), trapdoor([]), trapdoor([])],
    pockets: List.filled(5, none),
  }

  expect route_for(setup, [(3, [:red])])?.moves
    == [:sink(0, :red), :turn(:left), :turn(:left), :rise(3)]
}

test "a ball that's already in the turntable is used before one in another cup" {
  setup = Setup { stations: [trapdoor([:red]), trapdoor([])], pockets: [none, none, :red] }
  expect route_for(setup, [(1, [:red])])?.moves == [:turn(:left), :rise(1)]
}

test "a goal that takes a full search 746,000 states takes under 3,000" {
  setup = Setup {
    stations: [
      trapdoor([:red, :blue, :green]),
      trapdoor([:yellow]),
      trapdoor([]),
      trapdoor([:red]),
      trapdoor([:blue, :green, :yellow]),
    ],
    pockets: List.filled(8, none),
  }

  route = route_for(setup, [(0, [:yellow, :yellow]), (4, [:red, :red])]) else panic("no route")
  expect transfers(route) == 12
  expect route.explored < 3000
}
