// The moves that are worth making in one search, in a form that lets it try eight at once.
//
// A node of the search is one word, which has the turntable, and counters of what's left to do:
//
//   bits 0..24   the pockets, as in a State
//   bits 24..50  the counters, which are laid out afresh for each search
//   bits 50..55  how many transfers remain after the next one
//   bits 55, 56  whether the last move was a turn to the left, or to the right
//   bits 57..64  the position of its parent in the level before
//
// Two nodes are the same state if they agree in the first `state_bits`. A counter's top bit is set
// until it runs out, so each move is allowed by comparing some bits, and a transfer is an addition.
part rules_lanes

import ./goal { Goal }
import ./machine { Color, Direction, HiddenMove, PocketCount, Setup, Spot }
import ./packed { State, Tally }

pub const state_bits = 55
pub const parent_start = 57

const counters_start = 24
const remaining_start = 50
const ring_mask: u64 = (1 << counters_start) - 1
const state_mask: u64 = (1 << state_bits) - 1
const remaining_mask: u64 = state_mask & ~((1 << remaining_start) - 1)
const parent_mask: u64 = ~((1 << parent_start) - 1)
const came_left: u64 = 1 << 55
const came_right: u64 = 1 << 56

// Each move has a lane. The turns have the last two, and the transfers have those just before, in
// the order of their spots and colors. There's room, since at most 8 balls sink and 6 rise.
const left_lane = 14
const right_lane = 15
pub type Lane = Int where 0 <= it < 16
type Lanes = [u64; 16]

// Eight nodes, which are worked on as one vector.
pub type Row = [u64; 8]

// Any pocket can reach any spot in this many turns.
pub const max_turns = machine.max_pockets / 2

pub const ranked_together = 32

// What a transfer needs, in a form for ranking: some of the counters' flags, and a pocket like
// those of `pattern`, which has to be brought to its spot.
data Need { flags: u32 = 0, pattern: u32 = 0, pocket_start: u32 = 0 }

// A lane allows a node if `node & tested == expected`, and its child is then
// `(node & kept | node << up & from_below | node >> down & from_above) + change`.
pub type Rules {
  pub readonly pockets: PocketCount,
  pub readonly trapdoors: u64,  // as cup masks
  totals: Tally,
  pub readonly first_lane: Lane = left_lane,
  tested: Lanes = [0; 16],
  expected: Lanes = [1; 16],
  change: Lanes = [0; 16],
  moves: [HiddenMove; 16] = [:turn(:left); 16],
  needs: [Need; 16] = [Need {}; 16],
  pocket_bits: u32 = 0,                               // the lowest bit of each pocket
  within: [u32; max_turns + 1] = [0; max_turns + 1],  // the offsets that so many turns can make up
  kept: Row = [state_mask; 8],
  up: Row = [0; 8],
  from_below: Row = [0; 8],
  down: Row = [0; 8],
  from_above: Row = [0; 8],
}

// Returns the rules of this machine, with no goal yet.
pub fn Rules.new(setup: Setup) -> Rules {
  claim result.pockets == setup.pockets.size and result.trapdoors == packed.trapdoor_masks(setup)
  claim result.has_turns()

  var rules = Rules {
    pockets: setup.pockets.size,
    trapdoors: packed.trapdoor_masks(setup),
    totals: State.of(setup).totals(),
  }

  last = 3 * (setup.pockets.size - 1)
  rules.add_turn(left_lane, :left, last, came_left, came_right)
  rules.add_turn(right_lane, :right, 3, came_right, came_left)
  for pocket in 0..setup.pockets.size {
    rules.pocket_bits |= u32(1) << (3 * pocket)
    for spot in 0..setup.stations.size {
      distance = (pocket - spot).abs()
      for turns in min(distance, setup.pockets.size - distance)..=max_turns {
        rules.within[turns] |= (u32(1) << (3 * pocket)).rotate_right(3 * spot)
      }
    }
  }

  rules
}

// A turn never follows its opposite, which would only lead back to the parent.
fn Rules.add_turn(edit self, lane: Lane, way: Direction, up: Int, flag: u64, opposite: u64) {
  whole_ring = (u64(1) << (3 * @pockets)) - 1
  wrapped = (u64(1) << up) - 1
  @moves[lane] = :turn(way)
  (@tested[lane], @expected[lane]) = (opposite, 0)
  @change[lane] = flag
  @kept[lane - 8] = state_mask & ~ring_mask
  @up[lane - 8] = u64(up)
  @from_below[lane - 8] = whole_ring & ~wrapped
  @down[lane - 8] = u64(3 * @pockets - up)
  @from_above[lane - 8] = wrapped
}

// The lowest bit of a counter, and its top bit.
type Counter { unit: u64 = 0, flag: u64 = 0 }
  claim @unit & ring_mask == 0 and @flag & ring_mask == 0

// The first node of a search, as it's put together.
type Root { bits: u64, next_bit: Int = counters_start }
  claim @next_bit >= counters_start

// A counter takes as many bits as its count. Together they fit: 8 for the balls that may sink, 6
// for those that rise, 6 for those in short supply, and 6 for the room in two cups.
inline fn Root.add_counter(edit self, count: Size) -> Counter {
  unit = u64(1) << @next_bit
  flag = ((u64(1) << count) >> 1) << @next_bit
  @bits += flag + unit * u64(max(count - 1, 0))
  @next_bit += count
  Counter { unit, flag }
}

// This counts the balls that a cup still has room for, so it can go up as well as down.
inline fn Root.add_room(edit self, room: Int) -> Counter {
  unit = u64(1) << @next_bit
  @bits += unit * u64(room + 3)
  @next_bit += 3
  Counter { unit, flag: 4 * unit }
}

// Sets the transfers to those that this goal can't do without, and returns the node of `start`.
pub inline fn Rules.aim(edit self, start: State, target: Goal) -> u64 {
  require not target.is_met(start), target.cups & ~@trapdoors == 0
  proved require @has_turns()
  claim @has_turns() and @has_transfers()

  var root = Root { bits: start.bits >> packed.ring_start }, transfers = 0

  // Balls have to come from the cups that the goal doesn't mention if there are too few elsewhere.
  (asked, idle) = (target.wanted.tally(target.cups), start.tally(~target.cups))
  var shortages = [Counter {}; 4], short_colors: u64 = 0
  for color in 0..4 {
    shortage = max(asked[color] + idle[color] - @totals[color], 0)
    shortages[color] = root.add_counter(shortage)
    short_colors |= (u64(0x03_0303_0303) << (2 * color)) * u64(Int(shortage > 0))
    transfers += shortage
  }

  first_cup = target.cups.trailing_zeros() / 8
  last_cup = (target.cups.bit_width() - 1) / 8
  rooms = [
    root.add_room(machine.cup_capacity - start.cup_size(first_cup)),
    root.add_room(machine.cup_capacity - start.cup_size(last_cup)),
  ]

  differences = (start.bits ^ target.wanted.bits) & (target.cups | short_colors) & @trapdoors
  var movable = (differences | (differences >> 1)) & 0x55_5555_5555
  @first_lane = left_lane - movable.count_ones()
  for lane in 0..left_lane {
    (@tested[lane], @expected[lane]) = (0, 1)  // This allows nothing.
  }

  for lane in @first_lane..left_lane {
    // Each pass makes one closed lane into a transfer.
    invariant @has_turns() and @has_transfers()

    field = movable.trailing_zeros() / 2
    movable &= movable - 1
    (spot, color) = (field / 4, field % 4)
    surplus = Int((start.bits >> (2 * field)) & 3) - Int((target.wanted.bits >> (2 * field)) & 3)
    own = root.add_counter(surplus.abs())
    room = rooms[Int(spot != first_cup)]
    ball = u64(4 + color) << (3 * spot)

    // These masks stand in for branches, which couldn't be predicted.
    rises = u64.wrap(surplus >> 63)
    is_mentioned = 0 -% ((target.cups >> (2 * field)) & 1)
    flags = own.flag | (room.flag & rises) | (shortages[color].flag & ~is_mentioned)
    to_pocket = ball + (room.unit & is_mentioned)
    spent = own.unit + (shortages[color].unit & ~is_mentioned) + (1 << remaining_start)
    @tested[lane] = flags | (u64(7) << (3 * spot))
    @expected[lane] = flags | (ball & rises)
    @change[lane] = negated_if(rises, to_pocket) -% spent
    @moves[lane] = transfer_moves[2 * field + Int(rises & 1)]
    proof {
      flags_are_past_ring(own, room, shortages[color], rises, is_mentioned)
      transfer_tests_its_pocket(spot, color, rises, flags)
      transfer_changes_its_pocket(spot, color, rises, room.unit & is_mentioned, spent)
      transfer_has_its_move(spot, color, rises)
    }

    prove is_transfer(@moves[lane], @tested[lane], @expected[lane], @change[lane])
    @needs[lane] = Need {
      flags: u32(flags >> counters_start),
      pattern: u32((u64(4 + color) & rises) * 0x24_9249),
      pocket_start: u32(3 * spot),
    }

    transfers += surplus.abs() * Int(is_mentioned & 1)
  }

  root.bits | (u64(transfers - 1) << remaining_start)
}

inline fn negated_if(mask: u64, number: u64) -> u64 { (number ^ mask) -% mask }

// Returns a bit for each lane of one half that allows this node.
pub inline fn Rules.allowed(self, half: Int, node: u64) -> u8 {
  proved require half is 0 | 1
  claim every k in 0..8 { ((result >> k) & 1 == 1) == @allows(8 * half + k, node) }

  var lanes: u8 = 0
  for k in 0..8 {
    invariant every j in 0..8 {
      ((lanes >> j) & 1 == 1) == (j < k and @allows(8 * half + j, node))
    }

    lanes |= if node & @tested[8 * half + k] == @expected[8 * half + k] { u8(1) << k } else { 0 }
  }

  lanes
}

// Returns the node that each lane of one half leads to, whether or not it's allowed.
pub inline fn Rules.children(self, half: Int, node: u64, positions: Row) -> Row {
  proved require half is 0 | 1, @has_turns(), @has_transfers()

  // Where a lane allows the node, its move is one that the pockets allow, and the child has the
  // pockets that the move leaves. A position mustn't reach into those.
  claim every k in 0..8 {
    if @allows(8 * half + k, node) and positions[k] & ring_mask == 0 {
      is_move(@move_in(8 * half + k), pockets_of(node), pockets_of(result[k]), @pockets)
    }
  } by {
    lane_makes_its_move(self, 8 * half + k, node, positions[k])
  }

  var row = [u64(0); 8]
  for k in 0..8 {
    moved = if half == 0 {
      node & state_mask
    } else {
      (node & @kept[k])
        | ((node <<% Int(@up[k] & 63)) & @from_below[k])
        | ((node >> Int(@down[k] & 63)) & @from_above[k])
    }

    row[k] = moved +% @change[8 * half + k] +% positions[k]
  }

  row
}

// Whether one of these lanes is the last transfer that the node needs. Any other node has a far
// larger number in `remaining_mask`.
pub inline fn finishes(node: u64, early: u8, late: u8) -> Bool {
  u64(early | (late & ((1 << (left_lane - 8)) - 1))) > node & remaining_mask
}

// The lowest rank goes to the node with the fewest transfers left, and then the fewest turns before
// its next. The best node of a level always has a child with a lower rank still, which is why
// dropping the others can't lose the way to the goal. A node of rank 0 is one move from it.
pub inline fn Rules.ranks(self, nodes: [u64]) -> [u8; ranked_together] {
  require nodes.size == ranked_together

  var rings = [u32(0); ranked_together], counters = [u32(0); ranked_together]
  for k in 0..ranked_together { rings[k] = u32.wrap(nodes[k]) }
  for k in 0..ranked_together { counters[k] = u32.wrap(nodes[k] >> counters_start) }

  // `offsets` gets a bit for the distance from each spot to each pocket that it could use.
  var offsets = [u32(0); ranked_together]
  for need in @needs[@first_lane..left_lane] {
    for k in 0..ranked_together {
      differences = rings[k] ^ need.pattern
      matches = ~(differences | (differences >> 1) | (differences >> 2)) & @pocket_bits
      found = offsets[k] | matches.rotate_right(need.pocket_start)
      offsets[k] = if counters[k] & need.flags == need.flags { found } else { offsets[k] }
    }
  }

  var wide = [u32(0); ranked_together], ranks = [u8(0); ranked_together]
  for k in 0..ranked_together {
    wide[k] = ((counters[k] >> (remaining_start - counters_start)) & 31) << 3
  }

  for turns in 0..max_turns + 1 {
    for k in 0..ranked_together {
      wide[k] = if offsets[k] & @within[turns] == 0 { wide[k] +% 1 } else { wide[k] }
    }
  }

  for k in 0..ranked_together { ranks[k] = u8.wrap(wide[k]) }
  ranks
}

// Returns the lane that leads from a node to its child.
pub inline fn Rules.lane_between(self, node: u64, child: u64) -> Lane {
  proved require @has_turns(), @has_transfers()

  var lanes: u64 = 0
  for half in 0..2 {
    row = @children(half, node, [child & parent_mask; 8])
    var matches: u8 = 0
    for k in 0..8 {
      matches |= if row[k] == child { u8(1) << k } else { 0 }
    }

    lanes |= u64(matches & @allowed(half, node)) << (8 * half)
  }

  lanes.trailing_zeros()
}

fn list_moves() -> List<HiddenMove> {
  var moves = List<HiddenMove>()
  for spot in 0..machine.max_spots {
    for color in Color.all { moves.extend([:sink(u8(spot), color), :rise(u8(spot))]) }
  }

  moves
}

const transfer_moves = list_moves()

pub inline fn Rules.move_in(self, lane: Lane) -> HiddenMove { @moves[lane] }
