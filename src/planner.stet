// Works out the hidden moves for a whole script, with one small search for each gesture.
//
// A cup that's on a trapdoor can always be changed later, so it's left alone until it's lifted. The
// only choice that can't be undone is what a cup takes onto a solid spot. So the planner looks
// ahead: such a cup is loaded with what it will have to show there, or else it's emptied, so that
// it keeps no ball out of reach. That's why it never has to go back on a choice.
import ./machine { Color, HiddenMove, Setup, Spot }
import ./goal { Goal }
import ./packed { Balls, State }
import ./script { Cue, Mistake, Script }
import ./search { Searcher }

// A gesture, and the hidden moves that have to be made before it.
pub data Step { moves: List<HiddenMove>, cue: Cue, explored: Size }

// What the cup on a spot has to hold, and the line of the script that says so.
data Demand { spot: Spot, balls: Balls, line: Int }

// Returns a step for each cue. It fails with a Mistake if the machine can't perform the script.
pub fn plan(trick: Script) -> List<Step> {
  setup = trick.setup
  var state = State.of(setup), steps = List<Step>()
  var searcher = Searcher.new(setup)
  for index, demands in demands_by_cue(trick) {
    cue = trick.cue(index)
    target = goal_for(demands, cue, state, setup)
    var moves = List<HiddenMove>()
    route = searcher.find_route(state, target, edit moves)
      else panic("a goal can be reached whenever there are enough balls for it")
    state = route.end
    if cue.gesture.exchange() is some((a, b)) { state = state.swapped(a, b) }

    steps.push(Step { moves, cue, explored: route.explored })
  }

  steps
}

// Returns what the cups have to hold just before each cue. It reads the script backward, and
// carries each reveal on a solid spot back to where that cup last left a trapdoor.
fn demands_by_cue(trick: Script) -> List<List<Demand>> {
  stations = trick.setup.stations
  var by_cue = List<List<Demand>>(), next_reveal: List<Demand?> = List.filled(stations.size, none)
  for index in reverse 0..trick.gestures.size {
    cue = trick.cue(index)
    var demands = List<Demand>()
    for shown in cue.gesture.reveals() {
      demand = Demand { spot: shown.spot, balls: shown.balls, line: cue.line }
      if not stations[shown.spot].has_trapdoor { next_reveal[shown.spot] = demand }
      demands.push(demand)
    }

    if cue.gesture.exchange() is some((a, b)) {
      // A slide is a swap with a bare spot, which counts as an empty cup that's never lifted.
      next_reveal.swap(a, b)
      for (from, to) in [(a, b), (b, a)] {
        if stations[from].has_trapdoor and not stations[to].has_trapdoor {
          load = next_reveal[from].take()
            else Demand { spot: from, balls: Balls {}, line: cue.line }
          demands.push(Demand { ..load, spot: from })
        }
      }
    }

    by_cue.push(demands)
  }

  by_cue.reverse()
  by_cue
}

// Fails if no hidden moves could meet these demands.
fn goal_for(demands: [Demand], cue: Cue, state: State, setup: Setup) -> Goal {
  var goal = Goal.new()
  for demand in demands {
    if setup.stations[demand.spot].has_trapdoor {
      goal.add(demand.spot, demand.balls)
      for color in Color.all {
        check_supply(goal.total(color), color, demand, cue, state, setup)
      }
    } else if state.under(demand.spot) != demand.balls {
      held = state.under(demand.spot).wording()
      reason = "spot {demand.spot + 1} is solid, so its cup can't change from `{held}`"
      fail Mistake { line: demand.line, reason }
    }
  }

  goal
}

fn check_supply(wanted: Int, color: Color, demand: Demand, cue: Cue, state: State, setup: Setup) {
  var stranded = 0
  for spot, station in setup.stations {
    if not station.has_trapdoor { stranded += state.in_cup(spot, color) }
  }

  total = state.total(color)
  if wanted <= total - stranded { return }
  var reason = "this needs {wanted.with_noun("{color.name} ball", "{color.name} balls")}"
  if demand.line != cue.line { reason += " loaded before line {cue.line}" }
  reason += ", but the machine has {total}"
  if stranded > 0 { reason += ", with {stranded} stuck on solid spots" }
  fail Mistake { line: demand.line, reason }
}
