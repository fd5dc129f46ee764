// Works out the hidden moves for an act, with one small search for each gesture.
//
// Each search starts where the last one ended, which would keep them all on one core. But the
// machine soon forgets where it started: two plans for the same gestures usually come to the same
// state within a few dozen, and are the same from there on. So an act is first planned from a
// guess, and then `correct` plans its beginning again from the true state, until the two meet.
import ./goal { Goal }
import ./machine { HiddenMove, Spot }
import ./outline { Act }
import ./packed { State }
import ./restore
import ./script { Script }
import ./search { Searcher }

// Few scripts take more hidden moves than this for each gesture.
const usual_moves = 4

// One gesture's search. `start` is the state before its hidden moves. `explored` leaves out a
// reset's own search.
pub data Step { start: State, move_count: u16, explored: u16 }

// There's a step for each gesture, and `moves` has their hidden moves one after another.
pub data Plan { steps: List<Step> = [], moves: List<HiddenMove> = [], end: State }

pub fn plan(trick: Script, act: Act, start: State, edit searcher: Searcher) -> Plan {
  plan_until_met(trick, act, start, [], edit searcher)
}

// Makes this the plan that `plan` would have returned for the true start.
pub fn Plan.correct(edit self, trick: Script, act: Act, start: State, edit searcher: Searcher) {
  beginning = plan_until_met(trick, act, start, @steps, edit searcher)
  count = beginning.steps.size
  if count == @steps.size { @end = beginning.end }
  @moves.replace_range(0, @steps[..count].sum(step => Int(step.move_count)), beginning.moves)
  @steps[..count].copy_from(beginning.steps)
}

// Stops before the first gesture that starts from the same state as in `earlier`.
fn plan_until_met(
  trick: Script,
  act: Act,
  start: State,
  earlier: [Step],
  edit searcher: Searcher,
) -> Plan {
  claim Searcher.find_route.calls.size <= act.size
  claim restore.add_route.calls.size <= act.size

  var made = Plan { end: start }
  if earlier.is_empty() {
    made.steps.reserve_exact(act.size)
    made.moves.reserve_exact(usual_moves * act.size)
  }

  for index in 0..act.size {
    state = made.end
    if earlier.get(index)?.start == state { break }
    target = act.ahead.goal(trick, act.first + index, state)
    moves_before = made.moves.size
    route = searcher.find_route(state, target, edit made.moves)
      else panic("a goal can be reached whenever there are enough balls for it")
    next = trick.gestures[act.first + index]
    made.end = route.end
    if next.kind == :reset {
      made.reset(trick, act)
    } else if act.ahead.last_door(act.first + index) is some(door) {
      made.order_pockets(trick, act, door)
    }

    made.steps.push(Step {
      start: state,
      move_count: u16(made.moves.size - moves_before),
      explored: u16(route.explored),
    })

    made.end = next.carry(made.end)
  }

  made
}

fn Plan.reset(edit self, trick: Script, act: Act) {
  // With no cup on a trapdoor the pockets are in order already, whatever a guess says of them.
  doors = trick.setup.covered_doors()
  if not doors.is_empty() {
    restore.add_route(trick.setup, doors, @end, act.ahead.start, edit @moves)
  }

  @end = act.ahead.start
}

// Makes the pockets as the setup has them, through the last cup that's on a trapdoor.
fn Plan.order_pockets(edit self, trick: Script, act: Act, door: Spot) {
  target = Goal.as_in(@end, packed.cups_mask).applied_to(act.ahead.start)

  // If the cups leave the wrong balls over, the outline will refuse the script by its reset.
  if target.totals() != act.ahead.totals { return }
  restore.add_route(trick.setup, [door], @end, target, edit @moves)
  @end = target
}
