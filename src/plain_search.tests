// The plain version of the search, which works out each state's moves from the rules, one at a
// time. The real one has to find the same route, and explore as many states.
import ./machine { Color, Direction, Handful, HiddenMove, PocketCount, Spot }
import ./packed { Balls, State }

// Any pocket can reach any spot in this many turns.
const max_turns = machine.max_pockets / 2

// Each ball sinks at most once and rises at most once, and each transfer may need turns first.
const max_route_size = 2 * machine.max_pockets * (max_turns + 1)

// What some of the cups have to hold, as the bits of a state.
pub type Goal { cups: u64, bits: u64 }

pub fn Goal.new() -> Goal { Goal { cups: 0, bits: 0 } }

pub fn Goal.add(edit self, spot: Spot, balls: Handful) {
  require not @mentions(spot)

  @cups |= packed.cup_mask(spot)
  @bits |= packed.cup_bits(spot, Balls.of(balls))
}

pub fn Goal.is_met(self, state: State) -> Bool { state.bits & @cups == @bits }

// Counts the balls of one color that the goal asks for.
pub fn Goal.total(self, color: Color) -> Int { State { bits: @bits }.in_cups(@cups, color) }

fn Goal.mentions(self, spot: Spot) -> Bool { @cups & packed.cup_mask(spot) != 0 }

fn Goal.in_cup(self, spot: Spot, color: Color) -> Int { State { bits: @bits }.in_cup(spot, color) }

// `explored` counts the states whose moves were tried.
pub data PlainRoute { moves: List<HiddenMove>, end: State, explored: Size }

// Returns a route with the fewest transfers, or none if the goal is out of reach. `doors` lists the
// trapdoors that have a cup over them.
pub fn find_route(
  start: State,
  goal: Goal,
  doors: [Spot],
  pockets: PocketCount,
  beam_width: Size = 128,
) -> PlainRoute? {
  require beam_width > 0

  rules = Rules.new(start, goal, doors, pockets)
  var seen = Set<u64>(), explored = List<Node>()
  var level: List<Node> = [Node { state: start, transfers: 0, parent: 0, move: none }]
  _ = seen.add(start.bits)
  for _ in 0..max_route_size + 1 {
    if level.first_where(node => goal.is_met(node.state)) is some(last) {
      return PlainRoute {
        moves: moves_to(last, explored),
        end: last.state,
        explored: explored.size,
      }
    }

    if level.size > beam_width {
      level.sort_by_int(node => rules.rank(node))
      level.truncate(beam_width)
    }

    first = explored.size
    explored.extend(level)
    level.clear()
    for parent in first..explored.size {
      node = explored[parent]
      rules.each_move(node.state, (state, move) => {
        transfers = node.transfers + u8(Int(move is not :turn(_)))
        if seen.add(state.bits) {
          level.push(Node { state, transfers, parent: u32(parent), move })
        }
      })
    }
  }

  none
}

// A state, and how it was first reached. The start has no move.
type Node { state: State, transfers: u8, parent: u32, move: HiddenMove? }

fn moves_to(last: Node, explored: [Node]) -> List<HiddenMove> {
  var moves = List<HiddenMove>(), node = last
  while node.move is some(move) {
    moves.push(move)
    node = explored[node.parent]
  }

  moves.reverse()
  moves
}

// What decides which moves are worth making. `spare` is how many balls of each color can stay in
// the cups that the goal doesn't mention.
type Rules { goal: Goal, doors: [Spot], pockets: PocketCount, spare: [Int; 4] }

fn Rules.new(start: State, goal: Goal, doors: [Spot], pockets: PocketCount) -> Rules {
  var spare = [0; 4]
  for color in Color.all { spare[Int(color)] = start.total(color) - goal.total(color) }
  Rules { goal, doors, pockets, spare }
}

inline fn Rules.each_move(self, state: State, visit: fn(State, HiddenMove)) {
  @each_transfer(state, visit)
  for direction in Direction.all { visit(state.turned(direction, @pockets), :turn(direction)) }
}

// Calls `visit` with each transfer that brings the goal nearer.
inline fn Rules.each_transfer(self, state: State, visit: fn(State, HiddenMove)) {
  for spot in @doors {
    if state.in_pocket(spot) is some(color) {
      if @should_rise(state, spot, color) { visit(state.risen(spot, color), :rise(u8(spot))) }
    } else {
      for color in Color.all {
        if @should_sink(state, spot, color) {
          visit(state.sunk(spot, color), :sink(u8(spot), color))
        }
      }
    }
  }
}

inline fn Rules.should_rise(self, state: State, spot: Spot, color: Color) -> Bool {
  state.in_cup(spot, color) < @goal.in_cup(spot, color)
    and state.cup_size(spot) < machine.cup_capacity
}

inline fn Rules.should_sink(self, state: State, spot: Spot, color: Color) -> Bool {
  state.in_cup(spot, color) > @goal.in_cup(spot, color)
    and (@goal.mentions(spot) or state.in_cups(~@goal.cups, color) > @spare[Int(color)])
}

// The lowest rank goes to the node with the most transfers behind it, and then the fewest turns
// before its next. The best node of a level always has a child with a lower rank still, which is
// why dropping the others can't lose the way to the goal.
fn Rules.rank(self, node: Node) -> Int {
  @turns_to_transfer(node.state) - (max_turns + 2) * Int(node.transfers)
}

// Returns more than `max_turns` if no transfer is left.
fn Rules.turns_to_transfer(self, state: State) -> Int {
  var left = state, right = state
  for turns in 0..=max_turns {
    if @has_transfer(left) or @has_transfer(right) { return turns }
    left = left.turned(:left, @pockets)
    right = right.turned(:right, @pockets)
  }

  max_turns + 1
}

fn Rules.has_transfer(self, state: State) -> Bool {
  var is_found = false
  @each_transfer(state, (_, _) => { is_found = true })
  is_found
}
