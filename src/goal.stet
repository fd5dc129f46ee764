// What some of the cups have to hold before a gesture.
import ./gesture { Gesture }
import ./machine { Spot }
import ./packed { Balls, State }

// `cups` is made of cup masks, and `wanted` has those cups' balls and no others.
pub type Goal { pub readonly cups: u64, pub readonly wanted: State }

pub fn Goal.new() -> Goal { Goal { cups: 0, wanted: State { bits: 0 } } }

pub inline fn Goal.of(spot: Spot, balls: Balls) -> Goal {
  Goal { cups: packed.cup_mask(spot), wanted: State { bits: packed.cup_bits(spot, balls) } }
}

// Returns the goal that these cups are as in this state.
pub inline fn Goal.as_in(state: State, cups: u64) -> Goal {
  Goal { cups, wanted: State { bits: state.bits & cups } }
}

// Returns what a gesture shows, which is nothing unless it's a lift.
pub inline fn Goal.of_lifts(next: Gesture) -> Goal {
  (a, b) =
    (Goal.of(next.first.spot, next.first.balls), Goal.of(next.second.spot, next.second.balls))
  Goal {
    cups: (a.cups | b.cups) * u64(Int(next.kind.lifts > 0)),
    wanted: State { bits: a.wanted.bits | b.wanted.bits },
  }
}

// Whether the goal is about the cup on this spot.
pub inline fn Goal.has(self, spot: Spot) -> Bool { @cups & packed.cup_mask(spot) != 0 }

// Returns the spots that the goal is about, from the lowest.
pub fn Goal.spots(self) -> List<Spot> {
  var spots = List<Spot>()
  for spot in 0..machine.max_spots {
    if @has(spot) { spots.push(spot) }
  }

  spots
}

// Returns the part of the goal that's about these cups.
pub inline fn Goal.within(self, cups: u64) -> Goal {
  Goal { cups: @cups & cups, wanted: State { bits: @wanted.bits & cups } }
}

// Returns the state with the goal's balls in place of those that its cups had.
pub inline fn Goal.applied_to(self, state: State) -> State {
  State { bits: (state.bits & ~@cups) | @wanted.bits }
}

pub inline fn Goal.is_met(self, state: State) -> Bool { state.bits & @cups == @wanted.bits }
