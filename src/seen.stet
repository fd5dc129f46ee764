// The states that one search has reached: a hash set with open addressing, which is emptied by
// changing a number, so that one table serves for many searches.
import ./rules

// A slot has a state's hash in its top bits, and the number of its search in the rest. The factor
// is an odd number moved up past those, so the hash ignores the rest of a node, and is different
// for each state.
const round_bits = 64 - rules.state_bits
const last_round: u64 = (1 << round_bits) - 1
const factor = u64(0x9e37_79b9_7f4a_7c15) <<% round_bits

// A table that starts this large is seldom a tenth full, so few states collide.
pub const roomy_slots = 1 << 15

// The number of slots is a power of two.
pub type Seen { slots: List<u64>, round: u64 = 1, size: Size = 0 }
  claim @slots.size > 1 and @slots.size.is_power_of_two()
  claim 1 <= @round <= last_round and every entry in @slots { entry & last_round <= @round }
  // Half of the slots are free, so a probe always comes to one.
  claim used(@slots, @round) <= @size and 2 * @size <= @slots.size

spec fn used(slots: [u64], round: u64) -> Int { slots.count(entry => entry & last_round == round) }

pub fn Seen.new(slots: Size) -> Seen {
  require slots > 1, slots.is_power_of_two()

  Seen { slots: List.filled(slots, 0) }
}

pub inline fn Seen.clear(edit self) {
  if @round == last_round {
    @slots.fill(0)
    @round = 0
  }

  @round += 1
  @size = 0
}

// Adds the nodes' states. It moves the nodes that were new to the front, and returns their number.
pub inline fn Seen.keep_new(edit self, edit nodes: [u64]) -> Size {
  claim terminates

  while 2 * (@size + nodes.size) > @slots.size {
    decreases 2 * (@size + nodes.size) - @slots.size

    @grow()
  }

  var kept: Size = 0
  shift = shift_for(@slots)
  round = @round
  edit slots = @slots[..]
  for at in 0..nodes.size {
    invariant kept <= at and used(slots, round) <= @size + kept
    invariant every entry in slots { entry & last_round <= round }

    node = nodes[at]
    is_new = insert(edit slots, shift, entry_for(node, round))
    nodes[kept] = node
    kept += Int(is_new)
  }

  @size += kept
  kept
}

inline fn entry_for(node: u64, round: u64) -> u64 {
  claim if round <= last_round { result & last_round == round }

  hash = node *% factor
  prove hash & last_round == 0
  prove if round <= last_round { (hash | round) & last_round == round }
  hash | round
}

fn Seen.grow(edit self) {
  claim @slots.size == 2 * old @slots.size and @size == old @size

  var larger = List.filled(2 * @slots.size, u64(0))
  for done, entry in @slots {
    invariant used(larger, @round) <= used(@slots[..done], @round)

    if entry & last_round == @round { _ = insert(edit larger, shift_for(larger), entry) }
  }

  @slots = larger
}

inline fn shift_for(slots: [u64]) -> Int { (64 - slots.size.trailing_zeros()) & 63 }

// Returns false if the entry was already there.
inline fn insert(edit slots: [u64], shift: Int, entry: u64) -> Bool {
  spec round = entry & last_round
  proved require slots.size.is_power_of_two(), used(slots, round) < slots.size
  claim terminates
  claim used(slots, round) <= used(old slots, round) + Int(result)
  claim every k in 0..slots.size { slots[k] == entry or slots[k] == (old slots)[k] }

  spec free = slots.find_where(other => other & last_round != round) else 0
  prove free < slots.size and slots[free] & last_round != round
  var slot = Int.wrap(entry >> shift), difference = slots[slot] ^ entry
  while is_collision(difference) {
    invariant 0 <= slot < slots.size and difference == slots[slot] ^ entry
    decreases if slot <= free { free - slot } else { free + slots.size - slot }

    prove slot != free
    prove (slot + 1) & (slots.size - 1) == if slot + 1 == slots.size { 0 } else { slot + 1 }
    slot = (slot + 1) & (slots.size - 1)
    difference = slots[slot] ^ entry
  }

  prove difference != 0 or slots[slot] == entry
  slots[slot] = entry
  difference != 0
}

// Whether two entries are different states of one round. It's a single test, which seldom passes.
inline fn is_collision(difference: u64) -> Bool {
  claim result == (difference != 0 and difference & last_round == 0) by bits

  difference.rotate_right(round_bits) -% 1 < (1 << rules.state_bits) - 1
}

test "it agrees with the built-in Set as it grows, and after it's cleared" (shift: u8) {
  var seen = Seen.new(64)
  for round in 0..520 {
    var model = Set<u64>()
    for batch in 0..if round % 260 == 0 { 30 } else { 1 } {
      states = List.filled_by(20, i => u64((20 * batch + i).pow(2) % 401) << (shift % 47))
      var nodes = states.map(state => state | (u64(batch) << rules.state_bits))
      expected = nodes.filter(node => model.add(node <<% round_bits))
      nodes.truncate(seen.keep_new(edit nodes))
      expect nodes == expected
    }

    seen.clear()
  }
}
