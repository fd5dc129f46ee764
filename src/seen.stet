// The states that one search has reached: a hash set with open addressing, which is emptied by
// changing a number, so that one table serves for many searches.
import ./rules

// A slot has a state's hash in its top bits, and the number of its search in the rest. The factor
// is an odd number moved up past those, so the hash ignores the rest of a node, and is different
// for each state.
const round_bits = 64 - rules.state_bits
const last_round: u64 = (1 << round_bits) - 1
const factor = u64(0x9e37_79b9_7f4a_7c15) <<% round_bits

// A table that starts this large is seldom a tenth full, so few states collide.
pub const roomy_slots = 1 << 15

// The number of slots is a power of two.
pub type Seen { slots: List<u64>, round: u64 = 1, size: Size = 0 }

pub fn Seen.new(slots: Size) -> Seen {
  require slots > 1, slots.is_power_of_two()

  Seen { slots: List.filled(slots, 0) }
}

pub inline fn Seen.clear(edit self) {
  if @round == last_round {
    @slots.fill(0)
    @round = 0
  }

  @round += 1
  @size = 0
}

// Adds the nodes' states. It moves the nodes that were new to the front, and returns their number.
pub inline fn Seen.keep_new(edit self, edit nodes: [u64]) -> Size {
  while 2 * (@size + nodes.size) > @slots.size { @grow() }
  var kept: Size = 0
  shift = shift_for(@slots)
  round = @round
  edit slots = @slots[..]
  for at in 0..nodes.size {
    node = nodes[at]
    is_new = insert(edit slots, shift, (node *% factor) | round)
    nodes[kept] = node
    kept += Int(is_new)
  }

  @size += kept
  kept
}

fn Seen.grow(edit self) {
  var larger = List.filled(2 * @slots.size, u64(0))
  for entry in @slots {
    if entry & last_round == @round { _ = insert(edit larger, shift_for(larger), entry) }
  }

  @slots = larger
}

inline fn shift_for(slots: [u64]) -> Int { (64 - slots.size.trailing_zeros()) & 63 }

// Returns false if the entry was already there.
inline fn insert(edit slots: [u64], shift: Int, entry: u64) -> Bool {
  var slot = Int.wrap(entry >> shift), difference = slots[slot] ^ entry
  while is_collision(difference) {
    slot = (slot + 1) & (slots.size - 1)
    difference = slots[slot] ^ entry
  }

  slots[slot] = entry
  difference != 0
}

// Whether two entries are different states of one round. It's a single test, which seldom passes.
inline fn is_collision(difference: u64) -> Bool {
  difference.rotate_right(round_bits) -% 1 < (1 << rules.state_bits) - 1
}

test "it agrees with the built-in Set as it grows, and after it's cleared" (shift: u8) {
  var seen = Seen.new(64)
  for round in 0..520 {
    var model = Set<u64>()
    for batch in 0..if round % 260 == 0 { 30 } else { 1 } {
      states = List.filled_by(20, i => u64((20 * batch + i).pow(2) % 401) << (shift % 47))
      var nodes = states.map(state => state | (u64(batch) << rules.state_bits))
      expected = nodes.filter(node => model.add(node <<% round_bits))
      nodes.truncate(seen.keep_new(edit nodes))
      expect nodes == expected
    }

    seen.clear()
  }
}
