// What each cup that leaves the trapdoors has ahead of it, and so what it takes along.
//
// A cup that's lifted on a solid spot is loaded with what it shows there. Any other is only
// crossing, and keeps those of its balls that its next lift will show, unless they're needed
// while it's away. So a kept ball is never missed, and no choice has to be undone.
//
// A reset counts as a lift of the cups on solid spots, and no cup looks past one.
//
// The glass cup never changes, so it has nothing to take along, and makes no departure.
import ./gesture { Gesture }
import ./goal { Goal }
import ./machine { Color, Setup, Spot, SpotByte }
import ./packed { Balls, State }
import ./script { Script }

// Whether a gesture takes a cup from a trapdoor to a solid spot, and what its next lift shows.
type Departure =
  | nobody
  | loaded(from: SpotByte, shown: Balls)
  | crossing(from: SpotByte, shown: Balls)

// A cup that's never lifted again counts as showing three balls of every color, so it keeps any.
const never_lifted = State { bits: packed.cups_mask }

// `start` is the setup's state, which a reset goes back to. Each list has an entry for each
// gesture, or is empty if the machine has no use for it.
pub type Lookahead {
  pub readonly start: State,
  pub readonly trapdoors: u64,
  pub readonly totals: packed.Tally,
  pub readonly in_glass: Balls,
  shown_by_reset: Goal,
  glass_spots: List<SpotByte>,
  departures: List<Departure> = [],
  is_last_departure: List<Bool> = [],
}

pub fn Lookahead.new(trick: Script) -> Lookahead {
  start = State.of(trick.setup)
  var ahead = Lookahead {
    start,
    trapdoors: packed.trapdoor_masks(trick.setup),
    totals: start.totals(),
    in_glass: Balls.of(trick.setup.in_glass()),
    shown_by_reset: reset_reveals(trick.setup),
    glass_spots: follow_glass(trick),
  }

  ahead.departures = ahead.find_departures(trick)

  // A reset orders the pockets through a cup on a trapdoor. If it will find none there, that has to
  // be done before the last one leaves.
  if trick.setup.covered_doors().is_empty() {
    ahead.is_last_departure = ahead.find_last_departures(trick)
  }

  ahead
}

// Returns where the glass cup is before each gesture, if there is one.
fn follow_glass(trick: Script) -> List<SpotByte> {
  var spot = trick.setup.glass else return []
  var spots = List.filled(trick.gestures.size, SpotByte(0))
  for index, next in trick.gestures {
    spots[index] = u8(spot)
    spot = next.moved(spot)
  }

  spots
}

// Reads the script backward, so that it takes one pass however far off a cup's next lift is. A
// slide is a swap with a bare spot, which counts as an empty cup that's never lifted.
simd fn Lookahead.find_departures(self, trick: Script) -> List<Departure> {
  var departures = List.filled(trick.gestures.size, Departure.nobody)

  // `shown` has each cup's next lift, and `lifted_away` the masks of those that are on solid spots
  // until then.
  var shown = never_lifted, lifted_away = State { bits: 0 }
  for index, next in reverse trick.gestures {
    if next.kind == :reset { shown = never_lifted }
    lifts = @shown_by(next)
    shown = lifts.applied_to(next.carry(shown))
    lifted_away = next.carry(State { bits: lifted_away.bits & ~@trapdoors })
    if leaving(next, @trapdoors) is some(from) and @glass_spot(index) != from {
      departures[index] = if lifted_away.bits & packed.cup_mask(from) != 0 {
        :loaded(u8(from), shown.under(from))
      } else {
        :crossing(u8(from), shown.under(from))
      }
    }

    lifted_away.bits |= lifts.cups
  }

  departures
}

// Marks the last departure before each reset.
fn Lookahead.find_last_departures(self, trick: Script) -> List<Bool> {
  var is_last = List.filled(trick.gestures.size, false), latest: Size? = none
  for index, next in trick.gestures {
    if @departures[index] is not :nobody { latest = index }
    if next.kind == :reset and latest is some(departure) { is_last[departure] = true }
  }

  is_last
}

// Returns what a reset counts as showing: the setup's balls, under its cups on solid spots. That
// leaves out the glass cup, which a reset always finds as it was.
fn reset_reveals(setup: Setup) -> Goal {
  var cups: u64 = 0
  for spot, station in setup.stations {
    if not station.has_trapdoor and station.cup is not none and setup.glass != spot {
      cups |= packed.cup_mask(spot)
    }
  }

  Goal.as_in(State.of(setup), cups)
}

// Returns what a lift shows, or what a reset counts as showing.
pub inline fn Lookahead.shown_by(self, next: Gesture) -> Goal {
  if next.kind == :reset { @shown_by_reset } else { Goal.of_lifts(next) }
}

pub inline fn Lookahead.has_trapdoor(self, spot: Spot) -> Bool {
  @trapdoors & packed.cup_mask(spot) != 0
}

// Returns the trapdoor that this gesture takes a cup from, if it takes it to a solid spot.
pub inline fn leaving(next: Gesture, trapdoors: u64) -> Spot? {
  (a, b) = (Int(next.first.spot), Int(next.second.spot))
  (has_a, has_b) = (trapdoors & packed.cup_mask(a) != 0, trapdoors & packed.cup_mask(b) != 0)

  // A slide takes no cup from its second spot.
  if next.kind.is_exchange & (has_a != has_b) & (has_a | (next.kind == :swap)) {
    if has_a { a } else { b }
  } else {
    none
  }
}

// Returns what the cups on trapdoors have to hold before the gesture at `index`, if the machine is
// in this state. Only its cups matter.
pub inline fn Lookahead.goal(self, trick: Script, index: Size, state: State) -> Goal {
  :crossing(from, shown) = @departures[index] else return @demand(trick, index)
  Goal.of(from, @kept(trick, index, state, from, shown))
}

// Returns what a cup keeps as it crosses from this trapdoor. The cups that are away already have
// made their choice, and those that cross later count as empty, so the first to leave comes first.
//
// It follows the cup only until it's back. At most four are away at once, so this takes linear time
// in all.
fn Lookahead.kept(
  self,
  trick: Script,
  index: Size,
  state: State,
  from: Spot,
  shown: Balls,
) -> Balls {
  // It has no ball to raise, and none that its next lift would have to sink.
  claim every color: Color {
    result.count(color) <= min(state.under(from).count(color), shown.count(color))
  }

  var kept = state.under(from).at_most(shown.tally())
  var spot = from, others = @away_in(state)
  for later in index..trick.gestures.size {
    if kept == Balls {} { break }
    (next, needed) = (trick.gestures[later], @demand(trick, later))

    // Only a demand for balls can leave fewer to spare.
    if needed.wanted.bits != 0 { kept = kept.at_most(@spare(needed.applied_to(others))) }
    others = @away_in(next.carry(needed.applied_to(others)))
    spot = next.moved(spot)
    if @has_trapdoor(spot) { break }
  }

  kept
}

// Returns the goal that the script can't do without, in which a crossing cup keeps nothing.
pub inline fn Lookahead.demand(self, trick: Script, index: Size) -> Goal {
  match @departures[index] {
    :nobody => Goal.of_lifts(trick.gestures[index]).within(@usable_doors(index))
    :loaded(from, shown) => Goal.of(from, shown)
    :crossing(from, _) => Goal.of(from, Balls {})
  }
}

// Returns the trapdoor that this gesture loads a cup at and takes it from, if that's the last
// chance to put the pockets in order for a reset.
pub inline fn Lookahead.last_door(self, index: Size) -> Spot? {
  if @is_last_departure.get(index) != true { return none }
  :loaded(from, _) = @departures[index] else panic("a reset finds the last cup on a solid spot")
  Int(from)
}

// Returns where the glass cup is before this gesture, if there is one.
pub inline fn Lookahead.glass_spot(self, index: Size) -> Spot? {
  @glass_spots.get(index).map(spot => Int(spot))
}

// Returns the cup masks of the trapdoors that the glass cup isn't on before this gesture.
pub inline fn Lookahead.usable_doors(self, index: Size) -> u64 {
  if @glass_spot(index) is some(spot) { @trapdoors & ~packed.cup_mask(spot) } else { @trapdoors }
}

// Adds the balls that a state leaves out, under the glass cup as it stands before this gesture.
pub inline fn Lookahead.with_glass(self, index: Size, state: State) -> State {
  if @glass_spot(index) is some(spot) { Goal.of(spot, @in_glass).applied_to(state) } else { state }
}

// Returns just the balls that are on solid spots.
pub inline fn Lookahead.away_in(self, state: State) -> State {
  State { bits: state.bits & packed.cups_mask & ~@trapdoors }
}

// Counts the machine's balls that these cups leave over, which is negative if it has too few.
pub inline fn Lookahead.spare(self, cups: State) -> packed.Tally {
  held = cups.tally(packed.cups_mask)
  [@totals[0] - held[0], @totals[1] - held[1], @totals[2] - held[2], @totals[3] - held[3]]
}
