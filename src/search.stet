// Finds the hidden moves that put the right balls under the right cups.
//
// A transfer is one ball passing through a trapdoor. The search stays small because it only tries
// transfers that the goal can't do without:
//   - a ball sinks from a cup that has too many of its color,
//   - a ball rises into a cup that has too few, or
//   - a ball sinks from a cup that the goal doesn't mention, while its color is in short supply.
// Every route then has the same number of transfers, which is the fewest possible, and all that's
// left to choose is when to turn. There's a pocket for every ball, so no such transfer leads to a
// dead end.
//
// It goes breadth first, one move to a level, and keeps only the most promising states of a level
// that's too wide. That may cost a turn or two, but never the route.
import masks
import ./goal { Goal }
import ./machine { HiddenMove, PocketCount, Setup }
import ./packed { State }
import ./rules { Lane, Row, Rules }
import ./seen { Seen }

// On hard goals, this many states a level gave 0.5% more turns than keeping them all, and cut the
// largest search from 956,000 states to 2,300.
const max_beam_width = 128
type BeamWidth = Int where 1 <= it <= max_beam_width

// Each ball sinks at most once and rises at most once, and each transfer may need turns first.
const max_route_size = 2 * machine.max_pockets * (rules.max_turns + 1)

// A node has at most 16 children, and a row may be read or written past the last.
const max_level_size = 16 * max_beam_width
const slack = 64

// `explored` counts the states whose moves were tried.
pub data Route { end: State, explored: Size }

// Searches on one machine, and keeps its memory from one search to the next. `nodes` has the levels
// one after another, and `level_starts` says where each begins.
pub type Searcher {
  rules: Rules,
  seen: Seen,
  nodes: List<u64> = [],
  level_starts: [Size; max_route_size] = [0; max_route_size],
  ranks: [u8; max_level_size + slack] = [0; max_level_size + slack],
  best: [u64; max_beam_width + slack] = [0; max_beam_width + slack],
}
  claim @rules.has_turns()
  // However many searches it has made, it has room for only one's states.
  claim @nodes.size <= 12_500

pub fn Searcher.new(setup: Setup, table_slots: Size = 2048) -> Searcher {
  claim result.rules.pockets == setup.pockets.size
  claim result.rules.trapdoors == packed.trapdoor_masks(setup)

  var searcher = Searcher { rules: Rules.new(setup), seen: Seen.new(table_slots) }
  searcher.nodes.reserve_exact(table_slots / 8)
  searcher
}

// Adds a route with the fewest transfers to `moves`, or returns none if the goal is out of reach.
// The goal's cups have to be on trapdoors.
pub inline fn Searcher.find_route(
  edit self,
  start: State,
  target: Goal,
  edit moves: List<HiddenMove>,
  beam_width: BeamWidth = max_beam_width,
) -> Route? {
  // The moves that it adds can be made, one after another, and lead to a state that meets the goal.
  claim if result is some(route) {
    (old moves).is_prefix_of(moves)
      and start.after_all(moves[old moves.size..], @rules.trapdoors, @rules.pockets) == route.end
      and target.is_met(route.end)
  }

  claim @rules.trapdoors == old @rules.trapdoors and @rules.pockets == old @rules.pockets

  // Whether or not it finds a route, it ends, and tries the moves of 80 levels of 128 states at
  // most.
  claim terminates
  claim expand.calls.size <= 80
  claim before expand(_, _, level, _) { level.size <= beam_width <= 128 }
  claim if result is some(route) { route.explored <= 80 * beam_width }

  if target.is_met(start) { return Route { end: start, explored: 0 } }
  first = moves.size
  explored = try @search(start, target, edit moves, beam_width)
  end = replay(start, moves[first..], @rules.trapdoors, @rules.pockets)
  if not target.is_met(end) {
    panic("a route has all of the transfers that its goal needs")
  }

  Route { end, explored }
}

// A node only has counters for the cups, so this is what finds the state that a route ends in.
pub inline fn replay(
  start: State,
  moves: [HiddenMove],
  trapdoors: u64,
  pockets: PocketCount,
) -> State {
  claim start.after_all(moves, trapdoors, pockets) == result

  var state = start
  for move in moves {
    state = state.after(move, trapdoors, pockets) else panic("a route has only possible moves")
  }

  state
}

// Adds the route to `moves`, and returns how many states it explored.
simd fn Searcher.search(
  edit self,
  start: State,
  target: Goal,
  edit moves: List<HiddenMove>,
  beam_width: BeamWidth,
) -> Size? {
  claim (old moves).is_prefix_of(moves)
  claim expand.calls.size <= 80
  claim if result is some(explored) { explored <= 80 * beam_width }

  @nodes.grow_to(1, 0)
  @nodes[0] = @rules.aim(start, target)
  @seen.clear()
  var first: Size = 0, size = @seen.keep_new(edit @nodes[..1])
  for depth in 0..max_route_size {
    invariant first <= depth * beam_width and expand.calls.size == depth

    @level_starts[depth] = first
    if size > beam_width {
      @keep_best(first, size, beam_width)
      size = beam_width
    }

    end = first + size
    @nodes.grow_to(end + 16 * size + slack, 0)
    outcome = if @rules.first_lane < 8 {
      expand(@rules, 0, @nodes[first..end], edit @nodes[end..])
    } else {
      expand(@rules, 1, @nodes[first..end], edit @nodes[end..])
    }

    match outcome {
      :finished(node, lane) => {
        @retrace(node, lane, depth, edit moves)
        return end
      }
      :children(count) => (first, size) = (end, @seen.keep_new(edit @nodes[end..end + count]))
    }
  }

  none
}

type Expansion = children(count: Size) | finished(node: u64, lane: Lane)

// Writes the children of each node in order, but stops at a node that has a move to the goal.
inline fn expand(allowing: Rules, first_half: Int, level: [u64], edit out: [u64]) -> Expansion {
  proved require allowing.has_turns(), allowing.has_transfers()

  var count: Size = 0, positions = [u64(0); 8]
  for node in level {
    early = if first_half == 0 { allowing.allowed(0, node) } else { 0 }
    late = allowing.allowed(1, node)
    if rules.finishes(node, early, late) {
      return :finished(node, (u64(early) | (u64(late) << 8)).trailing_zeros())
    }

    if first_half == 0 {
      count = pack(allowing.children(0, node, positions), early, edit out, count)
    }

    count = pack(allowing.children(1, node, positions), late, edit out, count)
    for k in 0..8 { positions[k] +%= 1 << rules.parent_start }
  }

  :children(count)
}

// Moves the best nodes of a level to its front, in order of rank. Equals keep their order.
inline fn Searcher.keep_best(edit self, first: Size, size: Size, beam_width: BeamWidth) {
  blocks = size.ceil_div(64)
  edit level = @nodes[first..first + 64 * blocks]
  for at in 0..size by rules.ranked_together {
    ranks = @rules.ranks(level[at..at + rules.ranked_together])
    @ranks[at..at + rules.ranked_together].copy_from(ranks)
  }

  for k in 0..slack { @ranks[size + k] = 255 }
  var count: Size = 0, floor: u8 = 0
  while count < beam_width {
    decreases 255 - floor

    rank = lowest_from(@ranks[..64 * blocks], floor)
    for block in 0..blocks {
      ranks = @ranks[64 * block..64 * block + 64]
      chosen = masks.bitmask_x64(k => ranks[k] == rank)
      nodes = level[64 * block..64 * block + 64]
      edit out = @best[count..count + 64]
      var at: Size = 0
      for row in 0..8 {
        at = pack(row_at(nodes, 8 * row), u8.wrap(chosen >> (8 * row)), edit out, at)
      }

      count += at
      if count >= beam_width { break }
    }

    // The search ends at the first of these, so the rest needn't be sorted.
    if rank == 0 { break }
    floor = rank + 1
  }

  level[..beam_width].copy_from(@best[..beam_width])
}

// Returns the lowest rank that isn't below `floor`. Those below it wrap round to be higher.
inline fn lowest_from(ranks: [u8], floor: u8) -> u8 {
  var lowest = [u8(255); 64], result: u8 = 255
  for at in 0..ranks.size / 64 {
    for k in 0..64 { lowest[k] = min(lowest[k], ranks[64 * at + k] -% floor) }
  }

  for k in 0..64 { result = min(result, lowest[k]) }
  result + floor
}

// Adds the moves that lead to `last`, which is in the level at `depth`, and then its move to the
// goal.
inline fn Searcher.retrace(
  self,
  last: u64,
  last_lane: Lane,
  depth: Size,
  edit moves: List<HiddenMove>,
) {
  proved require @rules.has_transfers()
  claim (old moves).is_prefix_of(moves)

  first = moves.size
  moves.grow_by(depth + 1, @rules.move_in(last_lane))
  var node = last
  for level in reverse 0..depth {
    parent = @nodes[@level_starts[level] + Int(node >> rules.parent_start)]
    moves[first + level] = @rules.move_in(@rules.lane_between(parent, node))
    node = parent
  }
}

inline fn row_at(nodes: [u64], at: Size) -> Row {
  require at + 8 <= nodes.size

  var row = [u64(0); 8]
  for k in 0..8 { row[k] = nodes[at + k] }
  row
}

// Writes the chosen lanes of a row side by side, and returns where they end. It spoils the rest of
// the eight places.
inline fn pack(row: Row, lanes: u8, edit out: [u64], at: Size) -> Size {
  require at + 8 <= out.size

  var packed_row = [u64(0); 8]
  for k in 0..8 { packed_row[k] = row[set_bits[lanes][k]] }
  for k in 0..8 { out[at + k] = packed_row[k] }
  at + lanes.count_ones()
}

type RowIndex = u8 where it < 8

// The positions of the bits that are set in each byte.
const set_bits = list_set_bits()

fn list_set_bits() -> [[RowIndex; 8]; 256] {
  var positions: [[RowIndex; 8]; 256] = [[0; 8]; 256]
  for byte in 0..256 {
    for bit in 0..8 {
      if (byte >> bit) & 1 == 1 {
        positions[byte][(byte & ((1 << bit) - 1)).count_ones()] = u8(bit)
      }
    }
  }

  positions
}
