// Works out what the cups have to hold before each gesture, and whether they can.
//
// A cup that's on a trapdoor can always be changed later, so it's left alone until it's lifted. The
// only choice that can't be undone is what a cup takes onto a solid spot. So the outline looks
// ahead: such a cup is loaded with what it will have to show there, or else it's emptied, so that
// it keeps no ball out of reach. That's why the planner never has to go back on a choice, and why
// none of this depends on the routes that it finds.
import ./goal { Goal }
import ./machine { Color, Spot }
import ./packed { Balls, State }
import ./script { Mistake, Script }

// The goals of some gestures in a row, from the one at `first`. `guess` is a state in which they
// could begin. It has the right balls on the solid spots.
pub data Act { first: Size, goals: List<Goal>, guess: State }

// `stranded` has just the balls that are on solid spots before the gesture at `next`.
pub type Outline { trapdoors: u64, totals: packed.Tally, stranded: State, next: Size = 0 }

pub fn Outline.new(trick: Script) -> Outline {
  (start, trapdoors) = (State.of(trick.setup), packed.trapdoor_masks(trick.setup))
  Outline {
    trapdoors,
    totals: start.totals(),
    stranded: State { bits: start.bits & packed.cups_mask & ~trapdoors },
  }
}

// Returns the next act, of at most this many gestures, or none after the last. It fails with a
// Mistake if the machine can't perform them.
pub simd fn Outline.next_act(edit self, trick: Script, size: Size) -> Act? {
  (first, end) = (@next, min(@next + size, trick.gestures.size))
  if first == end { return none }
  guess = @guess()
  var goals = List<Goal>()
  goals.reserve_exact(end - first)
  for index in first..end {
    next = trick.gestures[index]
    if next.exchange() is some((a, b)) {
      var target = Goal.new()
      if @load_for(trick, index, a, b) is some(load) { target = Goal.of(load.spot, load.balls) }
      if not @can_supply(target) { @refuse(trick, index) }
      @stranded.bits =
        State { bits: @stranded.bits | target.wanted.bits }.swapped(a, b).bits & ~@trapdoors
      goals.push(target)
    } else {
      shown = Goal.of_lifts(next)
      target = shown.within(@trapdoors)
      if not (shown.within(~@trapdoors).is_met(@stranded) & @can_supply(target)) {
        @refuse(trick, index)
      }

      goals.push(target)
    }
  }

  @next = end
  Act { first, goals, guess }
}

// What the cup on a spot has to hold, and the gesture that says so.
data Demand { spot: Spot, balls: Balls, index: Size }

inline fn Outline.is_solid(self, spot: Spot) -> Bool { @trapdoors & packed.cup_mask(spot) == 0 }

// Returns what a cup has to take along, if this exchange moves one from a trapdoor to a solid spot.
// A slide is a swap with a bare spot, which counts as an empty cup that's never lifted.
inline fn Outline.load_for(self, trick: Script, index: Size, a: Spot, b: Spot) -> Demand? {
  if @is_solid(a) == @is_solid(b) { return none }
  var spot = a + (b - a) * Int(@is_solid(b))
  from = a + b - spot

  // Each stay on the solid spots is followed only once, so this takes linear time in all.
  for later in index + 1..trick.gestures.size {
    next = trick.gestures[later]
    (is_first, is_second) = (next.first.spot == spot, next.second.spot == spot)
    if not ((is_first | is_second) & (next.kind != :tap)) { continue }
    if next.kind.lifts > 0 {
      return Demand {
        spot: from,
        balls: if is_first { next.first.balls } else { next.second.balls },
        index: later,
      }
    }

    spot = Int(next.first.spot) + Int(next.second.spot) - spot
    if not @is_solid(spot) { break }
  }

  Demand { spot: from, balls: Balls {}, index }
}

inline fn Outline.can_supply(self, target: Goal) -> Bool {
  needed = State { bits: target.wanted.bits | @stranded.bits }.tally(packed.cups_mask)
  var is_enough = true
  for color in 0..4 { is_enough &= needed[color] <= @totals[color] }
  is_enough
}

// Puts every ball that isn't stranded in a pocket.
fn Outline.guess(self) -> State {
  var state = @stranded, pocket = 0
  for color in Color.all {
    for _ in @stranded.total(color)..@totals[Int(color)] {
      state.bits |= packed.ball_in_pocket(pocket, color)
      pocket += 1
    }
  }

  state
}

// Fails with the reason why no hidden moves could meet this gesture's demands.
fn Outline.refuse(self, trick: Script, index: Size) {
  next = trick.gestures[index]
  var demands = next.reveals().map(shown => Demand { spot: shown.spot, balls: shown.balls, index })
  if next.exchange() is some((a, b)) and @load_for(trick, index, a, b) is some(load) {
    demands.push(load)
  }

  // Two cups that are lifted together draw on the same balls, so a reason counts those of both.
  var wanted = State { bits: 0 }
  for demand in demands {
    if not @is_solid(demand.spot) { wanted.bits |= packed.cup_bits(demand.spot, demand.balls) }
  }

  for demand in demands {
    line = trick.line_of(demand.index)
    held = @stranded.under(demand.spot)
    if not @is_solid(demand.spot) {
      for color in Color.all {
        @check_supply(trick, index, wanted.total(color), color, line)
      }
    } else if held != demand.balls {
      reason = "spot {demand.spot + 1} is solid, so its cup can't change from `{held.wording()}`"
      fail Mistake { line, reason }
    }
  }

  panic("a gesture is refused only for a reason")
}

fn Outline.check_supply(self, trick: Script, index: Size, wanted: Int, color: Color, line: Int) {
  (total, stranded) = (@totals[Int(color)], @stranded.total(color))
  if wanted <= total - stranded { return }
  var reason = "this needs {wanted.with_noun("{color.name} ball", "{color.name} balls")}"
  loading_line = trick.line_of(index)
  if line != loading_line { reason += " loaded before line {loading_line}" }
  reason += ", but the machine has {total}"
  if stranded > 0 { reason += ", with {stranded} stuck on solid spots" }
  var lifts = List<Size>()
  for spot in 0..machine.max_spots {
    if @stranded.in_cup(spot, color) > 0 and @loaded_for(trick, index, spot) is some(lift) {
      lifts.push(lift)
    }
  }

  if lifts.min() is some(lift) { reason += " for line {trick.line_of(lift)}" }
  fail Mistake { line, reason }
}

// Returns the lift that the cup on a solid spot was loaded for, or none if the cup has been on
// solid spots since the setup. `spot` is where it is before the gesture at `index`.
fn Outline.loaded_for(self, trick: Script, index: Size, spot: Spot) -> Size? {
  var at = spot
  for earlier in reverse 0..index {
    (a, b) = trick.gestures[earlier].exchange() else continue
    if at != a and at != b { continue }
    if @load_for(trick, earlier, a, b) is some(load) { return load.index }
    at = a + b - at
  }

  none
}
