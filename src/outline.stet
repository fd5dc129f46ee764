// Cuts a script into acts, and works out whether the machine can perform them.
//
// A cup that's on a trapdoor can always be changed later, so it's left alone until it's lifted. The
// only choice that can't be undone is what a cup takes onto a solid spot, and the lookahead makes
// that so as to keep no needed ball out of reach. That's why the planner never has to go back on a
// choice, and why a refusal depends neither on its routes nor on what a crossing cup keeps.
//
// The glass cup can't be changed anywhere, and no other cup can have its balls.
import ./gesture { Gesture }
import ./guess { Guesser }
import ./lookahead { Lookahead }
import ./packed { State }
import ./refusal { Refusal }
import ./script { Script }

// Some gestures in a row, from the one at `first`. `guess` is a state in which they could begin.
pub data Act { first: Size, size: Size, ahead: Frozen<Lookahead>, guess: State }

// `stranded` has just the balls that have to be on solid spots before the gesture at `next`.
pub type Outline { ahead: Frozen<Lookahead>, stranded: State, guesser: Guesser, next: Size = 0 }

pub fn Outline.new(trick: Script) -> Outline {
  ahead = Frozen.of(Lookahead.new(trick))
  Outline { ahead, stranded: ahead.away_in(ahead.start), guesser: Guesser.new(ahead.start) }
}

// Returns the next act, of at most this many gestures, or none after the last. It fails with a
// Mistake if the machine can't perform them.
pub simd fn Outline.next_act(edit self, trick: Script, size: Size) -> Act? {
  (first, end) = (@next, min(@next + size, trick.gestures.size))
  if first == end { return none }
  start = @guesser.state(@ahead)
  for index in first..end {
    next = trick.gestures[index]
    needed = @ahead.demand(trick, index).applied_to(@stranded)
    if not (@fixed_cups_match(next, index) & @has_balls_for(needed)) {
      fail Refusal { trick, ahead: @ahead, index, stranded: @stranded }.mistake()
    }

    @stranded = @ahead.away_in(next.carry(needed))
    @guesser.follow(trick, @ahead, index)
  }

  @next = end
  @guesser.end_act()
  Act { first, size: end - first, ahead: @ahead, guess: start }
}

// Whether the cups that no hidden move can change already hold what this gesture shows of them.
// Those are the cups on solid spots, and the glass cup.
inline fn Outline.fixed_cups_match(self, next: Gesture, index: Size) -> Bool {
  shown = @ahead.shown_by(next).within(~@ahead.usable_doors(index))
  shown.is_met(@ahead.with_glass(index, @stranded))
}

// Whether the machine has enough balls of each color to fill all of these cups at once.
inline fn Outline.has_balls_for(self, cups: State) -> Bool {
  @ahead.spare(cups).all(count => count >= 0)
}

pub fn Outline.is_over(self, trick: Script) -> Bool { @next == trick.gestures.size }

// Whether the acts so far should be finished, for `learn`, before another is guessed at.
pub fn Outline.needs_truth(self) -> Bool { @guesser.needs_truth() }

// Makes later guesses from the state that the acts so far really end in.
pub fn Outline.learn(edit self, state: State) { @guesser = Guesser.new(state) }
