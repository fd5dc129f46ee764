// The states that a search has reached: a hash set with open addressing, whose slots are the
// states themselves.
import ./packed { State }

// No state has these bits, since they would put twelve balls under one cup.
const vacant = u64.max_value()
const initial_slots = 64

// The number of slots is a power of two, and at least half of them are vacant.
pub type Seen { slots: List<u64>, size: Size } where slots.size > 0

pub fn Seen.new() -> Seen { Seen { slots: List.filled(initial_slots, vacant), size: 0 } }

// Returns false if the state was already there.
pub inline fn Seen.add(edit self, state: State) -> Bool {
  require state.bits != vacant

  slot = find_slot(@slots, state.bits)
  if @slots[slot] != vacant { return false }
  @slots[slot] = state.bits
  @size += 1
  if 2 * @size > @slots.size { @grow() }
  true
}

fn Seen.grow(edit self) {
  var larger = List.filled(4 * @slots.size, vacant)
  for bits in @slots {
    if bits != vacant { larger[find_slot(larger, bits)] = bits }
  }

  @slots = larger
}

// Returns the slot that holds these bits, or else the vacant one where they belong.
inline fn find_slot(slots: [u64], bits: u64) -> Int {
  require slots.size > 0

  // Both halves of the product are used, so that the pockets in the top bits affect the slot.
  factor = u64(0x9e37_79b9_7f4a_7c15)
  last = slots.size - 1
  var slot = Int(((bits *% factor) ^ bits.mul_high(factor)) & u64(last))
  while slots[slot] != vacant and slots[slot] != bits { slot = (slot + 1) & last }
  slot
}

test "it agrees with the built-in Set as it grows" (shift: u8) {
  var seen = Seen.new(), model = Set<u64>()
  for i in 0..600 {
    bits = u64(i * i % 401) << (shift % 55)
    expect seen.add(State { bits }) == model.add(bits)
  }
}
