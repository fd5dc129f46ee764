// Proves that each lane of the search does to the pockets what its move does on a State. What the
// counters say of the cups isn't proved here, and is checked when a route is replayed.
part of rules

// Whether the pockets allow this move, and it takes them from `before` to `after`.
spec fn is_move(move: HiddenMove, before: State, after: State, pockets: PocketCount) -> Bool {
  match move {
    :sink(spot, color) => before.in_pocket(spot) is none
      and after.in_pocket(spot) == color
      and differ_only_at(spot, before, after)
    :rise(spot) => before.in_pocket(spot) is not none
      and after.in_pocket(spot) is none
      and differ_only_at(spot, before, after)
    :turn(direction) => after == before.turned(direction, pockets)
  }
}

spec fn differ_only_at(spot: Int, before: State, after: State) -> Bool {
  every pocket in 0..8 {
    pocket == spot or after.in_pocket(pocket) == before.in_pocket(pocket)
  }
}

spec fn pockets_of(node: u64) -> State { State { bits: node <<% packed.ring_start } }

spec fn Rules.allows(self, lane: Lane, node: u64) -> Bool {
  node & @tested[lane] == @expected[lane]
}

spec fn Rules.child(self, lane: Lane, node: u64, position: u64) -> u64 {
  if lane < 8 {
    (node & state_mask) +% @change[lane] +% position
  } else {
    k = lane - 8
    shifted(node, @kept[k], @up[k], @from_below[k], @down[k], @from_above[k])
      +% @change[lane]
      +% position
  }
}

spec fn shifted(node: u64, kept: u64, up: u64, from_below: u64, down: u64, from_above: u64) -> u64 {
  (node & kept) | ((node <<% Int(up & 63)) & from_below) | ((node >> Int(down & 63)) & from_above)
}

// The last two lanes turn the ring, and no other does.
pub spec fn Rules.has_turns(self) -> Bool {
  @is_turn(left_lane, :left) and @is_turn(right_lane, :right) and every k in 0..left_lane - 8 {
    @kept[k] == state_mask and @from_below[k] == 0 and @from_above[k] == 0
  }
}

spec fn Rules.is_turn(self, lane: Lane, direction: Direction) -> Bool {
  (k, up) = (lane - 8, shift_for(direction, @pockets))
  k >= 0
    and @moves[lane] == :turn(direction)
    and @change[lane] & ring_mask == 0
    and @kept[k] == state_mask & ~ring_mask
    and @up[k] == up
    and @from_below[k] == low_bits(3 * @pockets) & ~low_bits(up)
    and @down[k] == 3 * @pockets - up
    and @from_above[k] == low_bits(up)
}

spec fn shift_for(direction: Direction, pockets: PocketCount) -> Int {
  if direction == :right { 3 } else { 3 * (pockets - 1) }
}

spec fn low_bits(count: Int) -> u64 {
  require 0 <= count < 64

  (u64(1) <<% count) -% 1
}

// Each of the other lanes allows nothing, or is a transfer.
pub spec fn Rules.has_transfers(self) -> Bool {
  every lane in 0..left_lane {
    @is_closed(lane) or is_transfer(@moves[lane], @tested[lane], @expected[lane], @change[lane])
  }
}

spec fn Rules.is_closed(self, lane: Lane) -> Bool { @tested[lane] == 0 and @expected[lane] == 1 }

spec fn is_transfer(move: HiddenMove, tested: u64, expected: u64, change: u64) -> Bool {
  opaque

  match move {
    :sink(spot, color) => tested & ring_mask == u64(7) << (3 * spot)
      and expected & ring_mask == 0
      and change & ring_mask == u64(4 + Int(color)) << (3 * spot)
    :rise(spot) => tested & ring_mask == u64(7) << (3 * spot)
      and expected & (u64(4) << (3 * spot)) != 0
      and (change +% expected) & ring_mask == 0
    :turn(_) => false
  }
}

proof fn flags_are_past_ring(
  own: Counter,
  room: Counter,
  shortage: Counter,
  rises: u64,
  is_mentioned: u64,
) {
  claim (own.flag | (room.flag & rises) | (shortage.flag & ~is_mentioned)) & ring_mask == 0 by bits
  claim (room.unit & is_mentioned) & ring_mask == 0 by bits
  claim (own.unit +% (shortage.unit & ~is_mentioned) +% (1 << remaining_start)) & ring_mask
    == 0 by bits
}

proof fn transfer_tests_its_pocket(spot: Spot, color: Int, rises: u64, flags: u64) {
  spec ball = u64(4 + color) << (3 * spot)

  require 0 <= color < 4, flags & ring_mask == 0

  claim (flags | (u64(7) << (3 * spot))) & ring_mask == u64(7) << (3 * spot) by bits
  claim if rises == 0 { (flags | (ball & rises)) & ring_mask == 0 } by bits
  claim if rises == u64.max_value() {
    (flags | (ball & rises)) & ring_mask == ball
      and (flags | (ball & rises)) & (u64(4) << (3 * spot)) != 0
  } by bits
}

proof fn transfer_changes_its_pocket(spot: Spot, color: Int, rises: u64, room: u64, spent: u64) {
  spec ball = u64(4 + color) << (3 * spot)
  spec change = negated_if(rises, ball +% room) -% spent

  require 0 <= color < 4, room & ring_mask == 0, spent & ring_mask == 0

  claim if rises == 0 { change & ring_mask == ball } by bits
  claim every expected: u64 {
    if rises == u64.max_value() and expected & ring_mask == ball {
      (change +% expected) & ring_mask == 0
    }
  } by bits
}

proof fn transfer_has_its_move(spot: Spot, color: Int, rises: u64) {
  spec move = transfer_moves[2 * (4 * spot + color) + Int(rises & 1)]

  require 0 <= color < 4

  claim if rises == 0 {
    move is :sink(at, sunk) and at == spot and Int(sunk) == color
  }

  claim if rises == u64.max_value() { move is :rise(at) and at == spot }
}

proof fn lane_makes_its_move(lanes: Rules, lane: Lane, node: u64, position: u64) {
  require lanes.has_turns(), lanes.has_transfers()
  claim if lanes.allows(lane, node) and position & ring_mask == 0 {
    is_move(
      lanes.move_in(lane),
      pockets_of(node),
      pockets_of(lanes.child(lane, node, position)),
      lanes.pockets,
    )
  }

  if lanes.allows(lane, node) and position & ring_mask == 0 {
    if lane < left_lane {
      prove lanes.child(lane, node, position)
        == (node & state_mask) +% lanes.change[lane] +% position
      transfer_moves_one_ball(
        lanes.moves[lane],
        lanes.tested[lane],
        lanes.expected[lane],
        lanes.change[lane],
        node,
        position,
        lanes.pockets,
      )
    } else {
      turn_moves_the_ring(
        if lane == left_lane { :left } else { :right },
        lanes.pockets,
        lanes.change[lane],
        node,
        position,
      )
    }
  }
}

proof fn transfer_moves_one_ball(
  move: HiddenMove,
  tested: u64,
  expected: u64,
  change: u64,
  node: u64,
  position: u64,
  pockets: PocketCount,
) {
  spec child = (node & state_mask) +% change +% position

  require is_transfer(move, tested, expected, change),
    node & tested == expected,
    position & ring_mask == 0

  claim is_move(move, pockets_of(node), pockets_of(child), pockets)

  if move is :sink(spot, color) { sink_fills_its_pocket(spot, color, change, node, position) }

  if move is :rise(spot) {
    rise_empties_its_pocket(spot, expected, change, node, position)
  }
}

proof fn sink_fills_its_pocket(spot: Spot, color: Color, change: u64, node: u64, position: u64) {
  spec after = pockets_of((node & state_mask) +% change +% position)

  require node & (u64(7) << (3 * spot)) == 0, position & ring_mask == 0
  require change & ring_mask == u64(4 + Int(color)) << (3 * spot)

  claim pockets_of(node).in_pocket(spot) is none by bits
  claim every pocket in 0..8 {
    after.in_pocket(pocket)
      == if pocket == spot { some(color) } else { pockets_of(node).in_pocket(pocket) }
  } by bits
}

proof fn rise_empties_its_pocket(spot: Spot, expected: u64, change: u64, node: u64, position: u64) {
  spec after = pockets_of((node & state_mask) +% change +% position)

  require node & (u64(7) << (3 * spot)) == expected & ring_mask, position & ring_mask == 0
  require expected & (u64(4) << (3 * spot)) != 0, (change +% expected) & ring_mask == 0

  claim pockets_of(node).in_pocket(spot) is not none by bits
  claim every pocket in 0..8 {
    after.in_pocket(pocket)
      == if pocket == spot { none } else { pockets_of(node).in_pocket(pocket) }
  } by bits

  prove after == pockets_of(node & ~(u64(7) << (3 * spot))) by bits
}

proof fn turn_moves_the_ring(
  direction: Direction,
  pockets: PocketCount,
  change: u64,
  node: u64,
  position: u64,
) {
  spec up = shift_for(direction, pockets)
  spec moved = shifted(
    node,
    state_mask & ~ring_mask,
    u64(up),
    low_bits(3 * pockets) & ~low_bits(up),
    u64(3 * pockets - up),
    low_bits(up),
  )

  require change & ring_mask == 0, position & ring_mask == 0

  claim pockets_of(moved +% change +% position)
    == pockets_of(node).turned(direction, pockets) by bits
}
