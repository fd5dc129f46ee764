import random
import ./gesture { Gesture, Reveal }
import ./machine { Color, Handful, Spot, Station }
import ./packed { Balls }
import ./plain { Plain }
import ./plain_search { PlainRoute }
import ./samples { Sampler }

type Wanted = List<(Spot, List<Color>)>

// Returns the plain search's route. If a gesture could have this goal, the real search has to
// agree.
fn route_for(setup: Setup, wanted: Wanted, beam_width: Size = max_beam_width) -> PlainRoute? {
  var plain_goal = plain_search.Goal.new(), doors = List<Spot>()
  for (spot, balls) in wanted { plain_goal.add(spot, balls) }
  for spot, station in setup.stations {
    if station.has_trapdoor and station.cup is not none { doors.push(spot) }
  }

  start = State.of(setup)
  expected = plain_search.find_route(start, plain_goal, doors, setup.pockets.size, beam_width)
  if wanted.size <= 2 and wanted.all(((spot, _)) => doors.has(spot)) and beam_width <= 128 {
    var searcher = Searcher.new(setup), moves = List<HiddenMove>()
    reveals = wanted.map(((spot, balls)) => Reveal { spot: u8(spot), balls: Balls.of(balls) })
    target = match reveals[..] {
      [only] => Goal.of(only.spot, only.balls)
      [first, second] => Goal.of_lifts(Gesture.lift_two(first, second))
      else => Goal.new()
    }

    found = searcher.find_route(start, target, edit moves, beam_width)
    expect found.map(route => PlainRoute { moves, end: route.end, explored: route.explored })
      == expected
  }

  expected
}

fn holds(state: Plain, wanted: Wanted) -> Bool {
  wanted.all(((spot, balls)) => state.cups[spot] == balls)
}

// One transfer costs more than any number of turns that a route could need.
fn cost_of(move: HiddenMove) -> Int {
  if move is :turn(_) { 1 } else { 1000 }
}

// Dijkstra's search, over every move that the machine can make.
fn plain_cheapest(setup: Setup, wanted: Wanted) -> Int? {
  var queue = Heap<(Int, Plain)>(), done = Set<Plain>()
  queue.push((0, Plain.of(setup)), (a, b) => a.0 < b.0)
  moves = plain.every_move(setup)
  while queue.pop((a, b) => a.0 < b.0) is some((cost, state)) {
    if holds(state, wanted) { return cost }
    if not done.add(state) { continue }
    for move in moves {
      next = state.after(move, setup) else continue
      if not done.has(next) {
        queue.push((cost + cost_of(move), next), (a, b) => a.0 < b.0)
      }
    }
  }

  none
}

fn random_case(seed: u32, max_pockets: Int) -> (Setup, Wanted) {
  var sampler = Sampler(seed, max_pockets: max_pockets), wanted = Wanted()
  setup = sampler.setup
  edit rng = sampler.rng
  var pile = plain.balls_of(setup)
  if rng.chance(0.2) { pile.push(:red) }  // This ball doesn't exist.
  for spot, station in setup.stations {
    if station.cup is not none and rng.chance(0.6) {
      wanted.push((spot, samples.random_handful(edit rng, edit pile)))
    }
  }

  (setup, wanted)
}

fn works(route: PlainRoute, setup: Setup, wanted: Wanted) -> Bool {
  Plain.of(setup).after_all(route.moves, setup) is some(state) and holds(state, wanted)
}

fn transfers(route: PlainRoute) -> Int { route.moves.count(move => move is not :turn(_)) }

test "with no state dropped, a route is as short as any that a plain search finds" (seed: u32) {
  (setup, wanted) = random_case(seed, 5)
  found = route_for(setup, wanted, 1 << 30)
  expect found.map(route => route.moves.sum(cost_of)) == plain_cheapest(setup, wanted)
  if found is some(route) { expect works(route, setup, wanted) }
}

test "however narrow the beam, it finds a route with the fewest transfers" (seed: u32) {
  (setup, wanted) = random_case(seed, 8)
  fewest = route_for(setup, wanted, 2000).map(transfers)
  for beam_width in [1, 2, max_beam_width] {
    found = route_for(setup, wanted, beam_width)
    expect found.map(transfers) == fewest
    if found is some(route) { expect works(route, setup, wanted) }
  }
}

test "it finds the plain search's route on any machine, and explores as many states" {
  for seed in 0..1500 {
    (setup, wanted) = random_case(u32(seed), 8)
    on_doors = wanted.filter(((spot, _)) => setup.stations[spot].has_trapdoor)
    for beam_width in [1, 7, max_beam_width] {
      _ = route_for(setup, copy on_doors.last_items(2), beam_width)
    }
  }
}

// These have the most kinds of transfer, the largest counters and the widest levels.
test "it finds the plain search's route when all eight balls are under the cups" (seed: u32) {
  var rng = random.new(seed), wanted = Wanted()
  colors = Color.all[..1 + rng.below(4)]
  var pile = List.filled_by(8, index => colors[index % colors.size]), sizes = [3, 3, 1, 1, 0]
  rng.shuffle(edit pile)
  rng.shuffle(edit sizes)
  var stations = List<Station>()
  for index, size in sizes {
    stations.push(trapdoor(pile[sizes[..index].sum()..][..size].sorted_by(color => Int(color))))
  }

  rng.shuffle(edit pile)
  first = rng.below(5)
  for index, spot in [first, (first + 1 + rng.below(4)) % 5] {
    wanted.push((spot, pile[3 * index..][..3].sorted_by(color => Int(color))))
  }

  expect route_for(Setup { stations, pockets: List.filled(8, none) }, wanted) is not none
}

fn trapdoor(balls: Handful) -> Station { Station { has_trapdoor: true, cup: balls } }

test "a ball travels from one cup to another the short way round" {
  setup = Setup {
    stations: [trapdoor([:red]), trapdoor([]), trapdoor([]), trapdoor([])],
    pockets: List.filled(5, none),
  }

  expect route_for(setup, [(3, [:red])])?.moves
    == [:sink(0, :red), :turn(:left), :turn(:left), :rise(3)]
}

test "a ball that's already in the turntable is used before one in another cup" {
  setup = Setup { stations: [trapdoor([:red]), trapdoor([])], pockets: [none, none, :red] }
  expect route_for(setup, [(1, [:red])])?.moves == [:turn(:left), :rise(1)]
}

test "a goal that takes a full search 746,000 states takes under 3,000" {
  setup = Setup {
    stations: [
      trapdoor([:red, :blue, :green]),
      trapdoor([:yellow]),
      trapdoor([]),
      trapdoor([:red]),
      trapdoor([:blue, :green, :yellow]),
    ],
    pockets: List.filled(8, none),
  }

  route = route_for(setup, [(0, [:yellow, :yellow]), (4, [:red, :red])]) else panic("no route")
  expect transfers(route) == 12
  expect route.explored < 3000
}

test "a search for a ball that doesn't exist gives up, and adds no moves" {
  setup = Setup {
    stations: [trapdoor([:red, :blue, :green]), trapdoor([:red, :blue, :green]), trapdoor([:blue])],
    pockets: List.filled(8, none),
  }

  var searcher = Searcher.new(setup), moves = List<HiddenMove>()
  expect searcher.find_route(State.of(setup), Goal.of(0, Balls.of([:yellow])), edit moves) is none
  expect moves.is_empty()
}
