// What each cup that leaves the trapdoors has ahead of it, and so what it takes along.
//
// A cup that's lifted on a solid spot is loaded with what it shows there. Any other is only
// crossing, and keeps those of its balls that its next lift will show, unless they're needed
// while it's away. So a kept ball is never missed, and no choice has to be undone.
//
// A reset counts as a lift of the cups on solid spots, and no cup looks past one.
//
// The glass cup never changes, so it has nothing to take along, and doesn't count as leaving.
import ./gesture { Gesture }
import ./goal { Goal }
import ./machine { Color, Setup, Spot, SpotByte }
import ./packed { Balls, State }
import ./script { Script }

// Whether a gesture takes a cup from a trapdoor to a solid spot, and what its next lift shows. The
// `last` is loaded too, and leaves no cup on a trapdoor from then until a reset. If the
// gesture lifts the glass cup, nobody leaves, and this says where that is.
type Departure =
  | nobody
  | glass_lifted(spot: SpotByte)
  | loaded(from: SpotByte, shown: Balls)
  | last(from: SpotByte, shown: Balls)
  | crossing(from: SpotByte, shown: Balls)

// A cup that's never lifted again counts as showing three balls of every color, so it keeps any.
const never_lifted = State { bits: packed.cups_mask }

// There's a departure for each gesture. `start` is the setup's state, which a reset goes back to.
pub type Lookahead {
  pub readonly start: State,
  pub readonly trapdoors: u64,
  pub readonly totals: packed.Tally,
  pub readonly in_glass: Balls,
  shown_by_reset: Goal,
  departures: List<Departure> = [],
}

pub fn Lookahead.new(trick: Script) -> Lookahead {
  start = State.of(trick.setup)
  var ahead = Lookahead {
    start,
    trapdoors: packed.trapdoor_masks(trick.setup),
    totals: start.totals(),
    in_glass: Balls.of(trick.setup.in_glass()),
    shown_by_reset: reset_reveals(trick.setup),
  }

  ahead.departures = ahead.find_departures(trick)
  ahead
}

// Reads the script backward, so that it takes one pass however far off a cup's next lift is. A
// slide is a swap with a bare spot, which counts as an empty cup that's never lifted.
simd fn Lookahead.find_departures(self, trick: Script) -> List<Departure> {
  var departures = List.filled(trick.gestures.size, Departure.nobody)

  // `shown` has each cup's next lift, and `lifted_away` the masks of those that are on solid spots
  // until then.
  var shown = never_lifted, lifted_away = State { bits: 0 }, is_last = false
  var glass = trick.setup.glass.map(spot => last_spot(trick, spot))
  ends_on_solid = trick.setup.covered_doors().is_empty()
  for index, next in reverse trick.gestures {
    if glass is some(spot) {
      glass = next.moved(spot)  // An exchange undoes itself.
      if Goal.of_lifts(next).cups & packed.cup_mask(spot) != 0 {
        departures[index] = :glass_lifted(u8(spot))
      }
    }

    if next.kind == :reset { (shown, is_last) = (never_lifted, ends_on_solid) }
    lifts = @shown_by(next)
    shown = lifts.applied_to(next.carry(shown))
    lifted_away = next.carry(State { bits: lifted_away.bits & ~@trapdoors })
    if leaving(next, @trapdoors) is some(from) and glass != from {
      departures[index] = if replace(edit is_last, false) {
        :last(u8(from), shown.under(from))
      } else if lifted_away.bits & packed.cup_mask(from) != 0 {
        :loaded(u8(from), shown.under(from))
      } else {
        :crossing(u8(from), shown.under(from))
      }
    }

    lifted_away.bits |= lifts.cups
  }

  departures
}

// Returns where the script leaves the cup that starts on this spot.
fn last_spot(trick: Script, first: Spot) -> Spot {
  var spot = first
  for next in trick.gestures { spot = next.moved(spot) }
  spot
}

// Returns what a reset counts as showing: the setup's balls, under its cups on solid spots. That
// leaves out the glass cup, which a reset always finds as it was.
fn reset_reveals(setup: Setup) -> Goal {
  var cups: u64 = 0
  for spot, station in setup.stations {
    if not station.has_trapdoor and station.cup is not none and setup.glass != spot {
      cups |= packed.cup_mask(spot)
    }
  }

  Goal.as_in(State.of(setup), cups)
}

// Returns what a lift shows, or what a reset counts as showing.
pub inline fn Lookahead.shown_by(self, next: Gesture) -> Goal {
  if next.kind == :reset { @shown_by_reset } else { Goal.of_lifts(next) }
}

pub inline fn Lookahead.has_trapdoor(self, spot: Spot) -> Bool {
  @trapdoors & packed.cup_mask(spot) != 0
}

// Returns the trapdoor that this gesture takes a cup from, if it takes it to a solid spot.
pub inline fn leaving(next: Gesture, trapdoors: u64) -> Spot? {
  (a, b) = (Int(next.first.spot), Int(next.second.spot))
  (has_a, has_b) = (trapdoors & packed.cup_mask(a) != 0, trapdoors & packed.cup_mask(b) != 0)

  // A slide takes no cup from its second spot.
  if next.kind.is_exchange & (has_a != has_b) & (has_a | (next.kind == :swap)) {
    if has_a { a } else { b }
  } else {
    none
  }
}

// Returns what the cups on trapdoors have to hold before the gesture at `index`, if the machine is
// in this state. Only its cups matter.
pub inline fn Lookahead.goal(self, trick: Script, index: Size, state: State) -> Goal {
  :crossing(from, shown) = @departures[index] else return @demand(trick, index)
  Goal.of(from, @kept(trick, index, state, from, shown))
}

// Returns what a cup keeps as it crosses from this trapdoor. The cups that are away already have
// made their choice, and those that cross later count as empty, so the first to leave comes first.
//
// It follows the cup only until it's back. At most four are away at once, so this takes linear time
// in all.
fn Lookahead.kept(
  self,
  trick: Script,
  index: Size,
  state: State,
  from: Spot,
  shown: Balls,
) -> Balls {
  // It has no ball to raise, and none that its next lift would have to sink.
  claim every color: Color {
    result.count(color) <= min(state.under(from).count(color), shown.count(color))
  }

  var kept = state.under(from).at_most(shown.tally())
  var spot = from, others = @away_in(state)
  for later in index..trick.gestures.size {
    if kept == Balls {} { break }
    (next, needed) = (trick.gestures[later], @demand(trick, later))

    // Only a demand for balls can leave fewer to spare.
    if needed.wanted.bits != 0 { kept = kept.at_most(@spare(needed.applied_to(others))) }
    others = @away_in(next.carry(needed.applied_to(others)))
    spot = next.moved(spot)
    if @has_trapdoor(spot) { break }
  }

  kept
}

// Returns the goal that the script can't do without, in which a crossing cup keeps nothing.
pub inline fn Lookahead.demand(self, trick: Script, index: Size) -> Goal {
  match @departures[index] {
    :nobody => Goal.of_lifts(trick.gestures[index]).within(@trapdoors)
    :glass_lifted(spot) =>
      Goal.of_lifts(trick.gestures[index]).within(@trapdoors & ~packed.cup_mask(spot))
    :loaded(from, shown) | :last(from, shown) => Goal.of(from, shown)
    :crossing(from, _) => Goal.of(from, Balls {})
  }
}

// Returns the trapdoor that this gesture takes a cup from, if it's the last chance to put the
// pockets in order for a reset.
pub inline fn Lookahead.last_door(self, index: Size) -> Spot? {
  if @departures[index] is :last(from, _) { Int(from) } else { none }
}

// Returns the glass cup's spot, if this gesture lifts it.
pub inline fn Lookahead.glass_lifted(self, index: Size) -> Spot? {
  if @departures[index] is :glass_lifted(spot) { Int(spot) } else { none }
}

// Returns just the balls that are on solid spots.
pub inline fn Lookahead.away_in(self, state: State) -> State {
  State { bits: state.bits & packed.cups_mask & ~@trapdoors }
}

// Counts the machine's balls that these cups leave over, which is negative if it has too few.
pub inline fn Lookahead.spare(self, cups: State) -> packed.Tally {
  held = cups.tally(packed.cups_mask)
  [@totals[0] - held[0], @totals[1] - held[1], @totals[2] - held[2], @totals[3] - held[3]]
}
