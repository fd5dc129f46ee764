// Guesses the state in which each act begins, without a search.
//
// A wrong guess costs only time, until its plan meets the true one. That's soon for a ball that
// lifts keep calling for. But a cup may keep a ball for the whole show, and if the guess had that
// one anywhere else, every act would be planned again on one core. So this follows the cups.
import ./lookahead { Lookahead }
import ./machine { Color }
import ./packed { State }
import ./script { Script }

// `cups` has what each cup probably holds.
pub type Guesser { cups: State }

pub fn Guesser.new(known: State) -> Guesser {
  Guesser { cups: State { bits: known.bits & packed.cups_mask } }
}

// Moves on past a gesture that the machine can perform.
pub inline fn Guesser.follow(edit self, trick: Script, ahead: Lookahead, index: Size) {
  target = ahead.goal(trick, index, @cups)
  @cups = target.applied_to(@cups)
  spare = ahead.spare(@cups)
  if spare.any(count => count < 0) {
    for color in Color.all {
      for _ in 0..-spare[Int(color)] { @take_ball(color, ahead.trapdoors & ~target.cups) }
    }
  }

  @cups = trick.gestures[index].carry(@cups)
}

// A search takes a ball from one of the cups in `idle` when there are too few elsewhere. This takes
// it from the first that has one.
inline fn Guesser.take_ball(edit self, color: Color, idle: u64) {
  holders = @cups.bits & idle & packed.color_mask(color)
  @cups.bits -= packed.ball_in_cup(holders.trailing_zeros() / 8, color)
}

// Puts every ball that isn't under a cup in a pocket.
pub fn Guesser.state(self, ahead: Lookahead) -> State {
  var state = @cups, pocket = 0
  for color in Color.all {
    for _ in 0..ahead.spare(@cups)[Int(color)] {
      state.bits |= packed.ball_in_pocket(pocket, color)
      pocket += 1
    }
  }

  state
}
