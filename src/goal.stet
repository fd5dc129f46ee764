// What one or two of the cups have to hold before a gesture.
import ./machine { Color, Spot }
import ./packed { Balls, State }

// `cups` is made of cup masks, and `wanted` has those cups' balls and no others.
pub type Goal { pub readonly cups: u64, pub readonly wanted: State }

pub fn Goal.new() -> Goal { Goal { cups: 0, wanted: State { bits: 0 } } }

pub inline fn Goal.add(edit self, spot: Spot, balls: Balls) {
  require not @mentions(spot), @cups.count_ones() <= 8

  @cups |= packed.cup_mask(spot)
  @wanted.bits |= packed.cup_bits(spot, balls)
}

pub fn Goal.is_met(self, state: State) -> Bool { state.bits & @cups == @wanted.bits }

// Counts the balls of one color that the goal asks for.
pub fn Goal.total(self, color: Color) -> Int { @wanted.in_cups(@cups, color) }

pub fn Goal.mentions(self, spot: Spot) -> Bool { @cups & packed.cup_mask(spot) != 0 }
