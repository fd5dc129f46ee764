// The plain version of the outline and the planner, which takes the whole script at once, and uses
// the plain search. The real ones have to agree. Many routes would do for a reset, so this asks the
// real search for that one, and restore.tests judges those.
//
// Unlike the real ones, this keeps the glass cup's balls in its states.
import ./gesture { Gesture, Reveal }
import ./machine { Color, HiddenMove, Setup, Spot }
import ./packed { Balls, State }
import ./restore
import ./script { Cue, Mistake, Script }
import ./plain_search { Goal }

// A gesture, and the hidden moves that have to be made before it.
pub data Step { moves: List<HiddenMove>, cue: Cue, explored: Size }

// What the cup on a spot has to hold, and the line of the script that says so. A crossing cup
// doesn't have to hold anything.
data Demand { spot: Spot, balls: Balls, line: Int, is_crossing: Bool = false }

// Returns a step for each cue. It fails with a Mistake if the machine can't perform the script.
pub fn plan(trick: Script) -> List<Step> {
  setup = trick.setup
  start = State.of(Setup { ..setup, glass: none })
  var state = start, steps = List<Step>()

  // The glass cup hides nothing, so it doesn't count here.
  var has_cup = setup.stations.map(station => station.cup is not none)
  if setup.glass is some(spot) { has_cup[spot] = false }
  var loads: List<Demand?> = List.filled(setup.stations.size, none)  // of the cups on solid spots
  by_cue = demands_by_cue(trick)
  for index, demands in by_cue {
    cue = trick.cue(index)
    var target = goal_for(demands, cue, state, loads, setup, glass_spot(trick, index))
    if demands is [only] and only.is_crossing {
      target = Goal.new()
      target.add(only.spot, kept(trick, by_cue, index, only.spot, state))
    }

    route = plain_search.find_route(
      state,
      target,
      covered_doors(setup, has_cup),
      setup.pockets.size,
    ) else panic("a goal can be reached whenever there are enough balls for it")
    var moves = route.moves
    state = route.end
    if cue.gesture.kind == :reset {
      restore.add_route(setup, covered_doors(setup, has_cup), state, start, edit moves)
      state = start
      loads.fill(none)
    } else if covered_doors(setup, has_cup) is [door] and is_last_chance(trick, index, has_cup) {
      ordered = State { bits: (state.bits & packed.cups_mask) | (start.bits & ~packed.cups_mask) }

      if ordered.totals() == state.totals() {
        restore.add_route(setup, [door], state, ordered, edit moves)
        state = ordered
      }
    }

    if cue.gesture.exchange() is some((a, b)) {
      state = state.swapped(a, b)
      has_cup.swap(a, b)
      for demand in demands { loads[demand.spot] = demand }
      loads.swap(a, b)
      for spot in [a, b] {
        if setup.stations[spot].has_trapdoor { loads[spot] = none }
      }
    }

    steps.push(Step { moves, cue, explored: route.explored })
  }

  steps
}

// Whether a reset comes before any cup is on a trapdoor again, once this cue is over.
fn is_last_chance(trick: Script, index: Int, take has_cup: List<Bool>) -> Bool {
  for next in trick.gestures[index..] {
    if next.kind == :reset { return true }
    if next.exchange() is some((a, b)) { has_cup.swap(a, b) }
    if not covered_doors(trick.setup, has_cup).is_empty() { break }
  }

  false
}

// Returns where the cup on this spot is after an exchange, or any other gesture.
pub fn spot_after(next: Gesture, spot: Spot) -> Spot {
  match next.exchange() {
    some((a, b)) if spot == a => b
    some((a, b)) if spot == b => a
    else => spot
  }
}

// Returns where the glass cup is before the cue at `index`.
pub fn glass_spot(trick: Script, index: Int) -> Spot? {
  var spot = try trick.setup.glass
  for next in trick.gestures[..index] { spot = spot_after(next, spot) }
  spot
}

// Returns what a gesture shows, if a reset is taken for a lift of the cups on solid spots.
pub fn reveals_in(setup: Setup, next: Gesture) -> List<Reveal> {
  if next.kind != :reset { return next.reveals() }
  var reveals = List<Reveal>()
  for spot in 0..setup.stations.size {
    balls = setup.stations[spot].cup else continue
    if setup.stations[spot].has_trapdoor { continue }
    reveals.push(Reveal { spot: u8(spot), balls: Balls.of(balls) })
  }

  reveals
}

// Returns what the cup that's on this spot before the cue at `index` shows next, if anything. It
// looks no further than a reset.
pub fn next_shown(trick: Script, index: Int, from: Spot) -> List<Color>? {
  var spot = from
  for next in trick.gestures[index..] {
    for shown in reveals_in(trick.setup, next) {
      if shown.spot == spot { return shown.balls.colors() }
    }

    if next.kind == :reset { break }
    spot = spot_after(next, spot)
  }

  none
}

// Returns what a crossing cup keeps. It tries its balls one at a time.
fn kept(
  trick: Script,
  by_cue: [List<Demand>],
  index: Int,
  from: Spot,
  state: State,
) -> List<Color> {
  shown = next_shown(trick, index, from)
  var balls = List<Color>()
  for color in state.under(from).colors() {
    count = balls.count(ball => ball == color) + 1
    if shown is some(colors) and colors.count(ball => ball == color) < count { continue }
    if count + most_needed(trick, by_cue, index, from, state, color) <= state.total(color) {
      balls.push(color)
    }
  }

  balls
}

// Counts the most balls of a color that the other cups have to hold at once while this one is away.
// A cup that crosses later has no claim to any.
fn most_needed(
  trick: Script,
  by_cue: [List<Demand>],
  index: Int,
  from: Spot,
  state: State,
  color: Color,
) -> Int {
  stations = trick.setup.stations
  var counts = List.filled_by(stations.size, spot => state.in_cup(spot, color))
  var spot = from, most = 0
  for later in index..by_cue.size {
    glass = glass_spot(trick, later)
    for other, station in stations {
      if station.has_trapdoor and glass != other { counts[other] = 0 }
    }

    for demand in by_cue[later] {
      if stations[demand.spot].has_trapdoor and glass != demand.spot {
        counts[demand.spot] = demand.balls.colors().count(ball => ball == color)
      }
    }

    most = max(most, counts.sum())
    if trick.gestures[later].exchange() is some((a, b)) { counts.swap(a, b) }
    spot = spot_after(trick.gestures[later], spot)
    if stations[spot].has_trapdoor { break }
  }

  most
}

fn covered_doors(setup: Setup, has_cup: [Bool]) -> List<Spot> {
  var doors = List<Spot>()
  for spot, station in setup.stations {
    if station.has_trapdoor and has_cup[spot] { doors.push(spot) }
  }

  doors
}

// Returns what the cups have to hold just before each cue. It reads the script backward, and
// carries each reveal on a solid spot back to where that cup last left a trapdoor.
fn demands_by_cue(trick: Script) -> List<List<Demand>> {
  stations = trick.setup.stations
  var by_cue = List<List<Demand>>(), next_reveal: List<Demand?> = List.filled(stations.size, none)
  for index in reverse 0..trick.gestures.size {
    cue = trick.cue(index)
    var demands = List<Demand>()
    for shown in reveals_in(trick.setup, cue.gesture) {
      demand = Demand { spot: shown.spot, balls: shown.balls, line: cue.line }
      if not stations[shown.spot].has_trapdoor { next_reveal[shown.spot] = demand }
      demands.push(demand)
    }

    if cue.gesture.exchange() is some((a, b)) {
      // A slide is a swap with a bare spot, which counts as an empty cup that's never lifted.
      next_reveal.swap(a, b)
      for (from, to) in [(a, b), (b, a)] {
        if stations[from].has_trapdoor and not stations[to].has_trapdoor {
          load = next_reveal[from].take()
            else Demand { spot: from, balls: Balls {}, line: cue.line, is_crossing: true }
          if glass_spot(trick, index) != from { demands.push(Demand { ..load, spot: from }) }
        }
      }
    }

    by_cue.push(demands)
  }

  by_cue.reverse()
  by_cue
}

// Fails if no hidden moves could meet these demands.
fn goal_for(
  demands: [Demand],
  cue: Cue,
  state: State,
  loads: [Demand?],
  setup: Setup,
  glass: Spot?,
) -> Goal {
  var goal = Goal.new()
  for demand in demands {
    if setup.stations[demand.spot].has_trapdoor and glass != demand.spot {
      goal.add(demand.spot, demand.balls.colors())
    }
  }

  for demand in demands {
    if setup.stations[demand.spot].has_trapdoor and glass != demand.spot {
      for color in Color.all {
        check_supply(goal.total(color), color, demand, cue, state, loads, setup, glass)
      }
    } else if state.under(demand.spot) != demand.balls {
      held = state.under(demand.spot).wording()
      reason = if glass == demand.spot {
        "the glass cup on spot {demand.spot + 1} can't hide a trapdoor, so it can't change from `{held}`"
      } else {
        "spot {demand.spot + 1} is solid, so its cup can't change from `{held}`"
      }

      fail Mistake { line: demand.line, reason }
    }
  }

  goal
}

fn check_supply(
  wanted: Int,
  color: Color,
  demand: Demand,
  cue: Cue,
  state: State,
  loads: [Demand?],
  setup: Setup,
  glass: Spot?,
) {
  var stranded = 0, in_glass = 0
  for spot, station in setup.stations {
    is_crossing = loads[spot]?.is_crossing else false
    if glass == spot {
      in_glass = state.in_cup(spot, color)
    } else if not station.has_trapdoor and not is_crossing {
      stranded += state.in_cup(spot, color)
    }
  }

  total = state.total(color)
  if wanted <= total - stranded - in_glass { return }
  var reason = "this needs {wanted.with_noun("{color.name} ball", "{color.name} balls")}"
  if demand.line != cue.line { reason += " loaded before line {cue.line}" }
  reason += ", but the machine has {total}"
  if in_glass > 0 { reason += ", with {in_glass} in the glass cup" }
  if stranded > 0 {
    reason += "{if in_glass > 0 { " and" } else { ", with" }} {stranded} stuck on solid spots"
  }

  lines = loads
    .filter_map(load => load)
    .filter(load => load.balls.colors().has(color))
    .map(load => load.line)
  if lines.min() is some(line) { reason += " for line {line}" }
  fail Mistake { line: demand.line, reason }
}
