// Cuts a script into acts, and works out whether the machine can perform them.
//
// A cup that's on a trapdoor can always be changed later, so it's left alone until it's lifted. The
// only choice that can't be undone is what a cup takes onto a solid spot, and the lookahead makes
// that so as to keep no needed ball out of reach. That's why the planner never has to go back on a
// choice, and why a refusal depends neither on its routes nor on what a crossing cup keeps.
//
// The glass cup can't be changed anywhere, and no other cup can have its balls.
import ./gesture { Gesture, Reveal }
import ./goal { Goal }
import ./guess { Guesser }
import ./lookahead { Lookahead }
import ./machine { Color, Setup, Spot }
import ./packed { Balls, State }
import ./script { Mistake, Script }

// Some gestures in a row, from the one at `first`. `guess` is a state in which they could begin.
pub data Act { first: Size, size: Size, ahead: Frozen<Lookahead>, guess: State }

// `stranded` has just the balls that have to be on solid spots before the gesture at `next`.
pub type Outline { ahead: Frozen<Lookahead>, stranded: State, guesser: Guesser, next: Size = 0 }

pub fn Outline.new(trick: Script) -> Outline {
  ahead = Frozen.of(Lookahead.new(trick))
  Outline { ahead, stranded: ahead.away_in(ahead.start), guesser: Guesser.new(ahead.start) }
}

// Returns the next act, of at most this many gestures, or none after the last. It fails with a
// Mistake if the machine can't perform them.
pub simd fn Outline.next_act(edit self, trick: Script, size: Size) -> Act? {
  (first, end) = (@next, min(@next + size, trick.gestures.size))
  if first == end { return none }
  start = @guesser.state(@ahead)
  for index in first..end {
    next = trick.gestures[index]
    needed = @ahead.demand(trick, index).applied_to(@stranded)
    glass = @ahead.glass_lifted(index).map(spot => Goal.of(spot, @ahead.in_glass)) else Goal.new()
    fixed = lookahead.shown_by(next, @ahead.start, @ahead.trapdoors)
      .within(~@ahead.trapdoors | glass.cups)
    if not (fixed.is_met(glass.applied_to(@stranded))
        & @ahead.spare(needed).all(count => count >= 0)) {
      @refuse(trick, index)
    }

    @stranded = @ahead.away_in(next.carry(needed))
    @guesser.follow(trick, @ahead, index)
  }

  @next = end
  @guesser.end_act()
  Act { first, size: end - first, ahead: @ahead, guess: start }
}

pub fn Outline.is_over(self, trick: Script) -> Bool { @next == trick.gestures.size }

// Whether the acts so far should be finished, for `learn`, before another is guessed at.
pub fn Outline.needs_truth(self) -> Bool { @guesser.needs_truth() }

// Makes later guesses from the state that the acts so far really end in.
pub fn Outline.learn(edit self, state: State) { @guesser = Guesser.new(state) }

// What the cup on a spot has to hold, and the gesture that says so.
data Demand { spot: Spot, balls: Balls, index: Size }

inline fn Outline.is_solid(self, spot: Spot) -> Bool {
  @ahead.trapdoors & packed.cup_mask(spot) == 0
}

// Returns what a gesture shows. A reset counts as a lift of the setup's cups on solid spots, but
// for the glass cup, which it always finds as it was.
fn reveals_of(next: Gesture, setup: Setup) -> List<Reveal> {
  var reveals = next.reveals()
  for spot, station in setup.stations {
    if next.kind == :reset
        and not station.has_trapdoor
        and setup.glass != spot
        and station.cup is some(balls) {
      reveals.push(Reveal { spot: u8(spot), balls: Balls.of(balls) })
    }
  }

  reveals
}

// Returns the lift that a cup is loaded for, if this gesture takes one away to be lifted on a solid
// spot. Only a refusal needs to know which lift that is.
fn Outline.load_for(self, trick: Script, index: Size) -> Demand? {
  from = try lookahead.leaving(trick.gestures[index], @ahead.trapdoors)
  var spot = from
  for later in index..trick.gestures.size {
    next = trick.gestures[later]
    if reveals_of(next, trick.setup).first_where(shown => shown.spot == spot) is some(shown) {
      return Demand { spot: from, balls: shown.balls, index: later }
    }

    spot = next.moved(spot)
    if not @is_solid(spot) { break }
  }

  none
}

// Fails with the reason why no hidden moves could meet this gesture's demands.
fn Outline.refuse(self, trick: Script, index: Size) {
  next = trick.gestures[index]
  var demands = reveals_of(next, trick.setup)
    .map(shown => Demand { spot: shown.spot, balls: shown.balls, index })
  if @load_for(trick, index) is some(load) { demands.push(load) }

  // Two cups that are lifted together draw on the same balls, so a reason counts those of both.
  glass = @ahead.glass_lifted(index)
  var wanted = State { bits: 0 }
  for demand in demands {
    if not @is_solid(demand.spot) and glass != demand.spot {
      wanted.bits |= packed.cup_bits(demand.spot, demand.balls)
    }
  }

  for demand in demands {
    line = trick.line_of(demand.index)
    held = @stranded.under(demand.spot)
    if glass == demand.spot {
      if demand.balls == @ahead.in_glass { continue }
      cause = "the glass cup on spot {demand.spot + 1} can't hide a trapdoor"
      fail Mistake {
        line,
        reason: "{cause}, so it can't change from `{@ahead.in_glass.wording()}`",
      }
    } else if not @is_solid(demand.spot) {
      for color in Color.all {
        @check_supply(trick, index, wanted.total(color), color, line)
      }
    } else if held != demand.balls {
      reason = "spot {demand.spot + 1} is solid, so its cup can't change from `{held.wording()}`"
      fail Mistake { line, reason }
    }
  }

  panic("a gesture is refused only for a reason")
}

fn Outline.check_supply(self, trick: Script, index: Size, wanted: Int, color: Color, line: Int) {
  (total, stranded) = (@ahead.totals[Int(color)], @stranded.total(color))
  if wanted <= total - stranded { return }
  var reason = "this needs {wanted.with_noun("{color.name} ball", "{color.name} balls")}"
  loading_line = trick.line_of(index)
  if line != loading_line { reason += " loaded before line {loading_line}" }
  in_glass = @ahead.in_glass.tally()[Int(color)]
  reason += ", but the machine has {total + in_glass}"
  var out_of_reach = List<Text>()
  if in_glass > 0 { out_of_reach.push("{in_glass} in the glass cup") }
  if stranded > 0 { out_of_reach.push("{stranded} stuck on solid spots") }
  if not out_of_reach.is_empty() { reason += ", with {out_of_reach.join(" and ")}" }
  var lifts = List<Size>()
  for spot in 0..machine.max_spots {
    if @stranded.in_cup(spot, color) > 0 and @loaded_for(trick, index, spot) is some(lift) {
      lifts.push(lift)
    }
  }

  if lifts.min() is some(lift) { reason += " for line {trick.line_of(lift)}" }
  fail Mistake { line, reason }
}

// Returns the lift that the cup on a solid spot was loaded for, or none if the cup has been on
// solid spots since the setup or a reset. `spot` is where it is before the gesture at `index`.
fn Outline.loaded_for(self, trick: Script, index: Size, spot: Spot) -> Size? {
  var at = spot
  for earlier in reverse 0..index {
    if trick.gestures[earlier].kind == :reset { break }
    at = trick.gestures[earlier].moved(at)  // An exchange undoes itself.
    if not @is_solid(at) { return @load_for(trick, earlier)?.index }
  }

  none
}
