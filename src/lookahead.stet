// What each cup that leaves the trapdoors has ahead of it, and so what it takes along.
import ./gesture { Gesture }
import ./goal { Goal }
import ./machine { Spot, SpotByte }
import ./packed { Balls, State }
import ./script { Script }

// What a gesture does with the cup on the trapdoor at `from`.
type Departure =
  | nobody                                // no cup goes from a trapdoor to a solid spot
  | loaded(from: SpotByte, shown: Balls)  // it's lifted before it's back, and shows these
  | crossing(from: SpotByte)              // it isn't lifted while it's away

// There's a departure for each gesture.
pub type Lookahead {
  pub readonly trapdoors: u64,
  pub readonly totals: packed.Tally,
  departures: List<Departure>,
}

// Reads the script backward, so that it takes one pass however far off a cup's next lift is. A
// slide is a swap with a bare spot, which counts as an empty cup that's never lifted.
pub simd fn Lookahead.new(trick: Script) -> Lookahead {
  trapdoors = packed.trapdoor_masks(trick.setup)
  var departures = List.filled(trick.gestures.size, Departure.nobody)

  // `shown` has each cup's next lift, and `lifted_away` the masks of those that are on solid spots
  // until then.
  var shown = State { bits: 0 }, lifted_away = State { bits: 0 }
  for index, next in reverse trick.gestures {
    lifts = Goal.of_lifts(next)
    shown = lifts.applied_to(next.carry(shown))
    lifted_away = next.carry(State { bits: lifted_away.bits & ~trapdoors })
    if leaving(next, trapdoors) is some(from) {
      departures[index] = if lifted_away.bits & packed.cup_mask(from) != 0 {
        :loaded(u8(from), shown.under(from))
      } else {
        :crossing(u8(from))
      }
    }

    lifted_away.bits |= lifts.cups
  }

  Lookahead { trapdoors, totals: State.of(trick.setup).totals(), departures }
}

// Returns the trapdoor that this gesture takes a cup from, if it takes it to a solid spot.
pub inline fn leaving(next: Gesture, trapdoors: u64) -> Spot? {
  (a, b) = (Int(next.first.spot), Int(next.second.spot))
  (has_a, has_b) = (trapdoors & packed.cup_mask(a) != 0, trapdoors & packed.cup_mask(b) != 0)
  if next.kind.is_exchange & (has_a != has_b) {
    if has_a { a } else { b }
  } else {
    none
  }
}

// Returns what the cups on trapdoors have to hold before the gesture at `index`.
pub inline fn Lookahead.demand(self, trick: Script, index: Size) -> Goal {
  match @departures[index] {
    :nobody => Goal.of_lifts(trick.gestures[index]).within(@trapdoors)
    :loaded(from, shown) => Goal.of(from, shown)
    :crossing(from) => Goal.of(from, Balls {})
  }
}

// Returns the balls that are on solid spots after a gesture whose goal has been met, given those
// that were there before it.
pub inline fn Lookahead.away_after(self, away: State, next: Gesture, target: Goal) -> State {
  State { bits: next.carry(target.applied_to(away)).bits & ~@trapdoors }
}
