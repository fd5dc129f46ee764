// Guesses the state in which each act begins, without a search.
//
// A wrong guess costs only time, until its plan meets the true one. That's soon for a ball that
// lifts keep calling for. But a cup may keep a ball for the whole show, and if the guess had that
// one anywhere else, every act would be planned again on one core. So this follows the cups.
import ./goal { Goal }
import ./lookahead { Lookahead }
import ./machine { Color }
import ./packed { State }
import ./script { Script }

// The lowest bit of each cup's byte.
const each_cup: u64 = 0x01_0101_0101

// `cups` has what each cup probably holds. Where a search can take a ball from either of two cups,
// both are in doubt until they're lifted. A doubt is a bit in its cup's byte of `doubts`, which
// moves up by one with each act.
pub type Guesser { cups: State, doubts: State = State { bits: 0 } }

pub fn Guesser.new(known: State) -> Guesser {
  Guesser { cups: State { bits: known.bits & packed.cups_mask } }
}

// Moves on past a gesture that the machine can perform.
pub inline fn Guesser.follow(edit self, trick: Script, ahead: Lookahead, index: Size) {
  next = trick.gestures[index]
  if next.kind == :reset {
    self = Guesser.new(ahead.start)
    return
  }

  target = ahead.goal(trick, index, @cups)
  @cups = target.applied_to(@cups)
  spare = ahead.spare(@cups)
  if spare.any(count => count < 0) {
    for color in Color.all {
      for _ in 0..-spare[Int(color)] { @take_ball(color, ahead.trapdoors & ~target.cups) }
    }
  }

  @cups = next.carry(@cups)
  @doubts = next.carry(State { bits: @doubts.bits & ~Goal.of_lifts(next).cups })
}

pub fn Guesser.end_act(edit self) { @doubts.bits = (@doubts.bits & (0x0f * each_cup)) << 1 }

// Whether a doubt has lasted for four acts. Waiting for the true state leaves cores idle for about
// one, so it isn't worth doing much sooner.
pub fn Guesser.needs_truth(self) -> Bool { @doubts.bits & (0x10 * each_cup) != 0 }

// A search takes a ball from one of the cups in `idle` when there are too few elsewhere. This takes
// it from the first that has one.
inline fn Guesser.take_ball(edit self, color: Color, idle: u64) {
  counts = (@cups.bits & idle) >> (2 * Int(color))
  holders = (counts | (counts >> 1)) & each_cup
  if holders.count_ones() > 1 { @doubts.bits |= holders }
  @cups.bits -= packed.ball_in_cup(holders.trailing_zeros() / 8, color)
}

// Puts every ball that isn't under a cup in a pocket.
pub fn Guesser.state(self, ahead: Lookahead) -> State {
  var state = @cups, pocket = 0
  for color in Color.all {
    for _ in 0..ahead.spare(@cups)[Int(color)] {
      state.bits |= packed.ball_in_pocket(pocket, color)
      pocket += 1
    }
  }

  state
}
