// One thing that the audience sees the arms do. A script may have millions, so each is five bytes.
import ./machine { Spot, SpotByte }
import ./packed { Balls, State }

pub table Kind | keyword: Str | arms: Int | lifts: Int | is_exchange: Bool {
  lift         | "lift"       | 1         | 1          | false
  lift_two     | "lift"       | 2         | 2          | false
  slide        | "slide"      | 1         | 0          | true
  swap         | "swap"       | 2         | 0          | true
  tap          | "tap"        | 1         | 0          | false
  reset        | "reset"      | 0         | 0          | false
}

// What lifting the cup on one spot has to show.
pub data Reveal { spot: SpotByte, balls: Balls }

// A gesture at one spot has it as both `first` and `second`, and a cup that isn't lifted has no
// balls here. A reset has the first spot. So most code can treat every kind alike, with no branch
// to mispredict.
pub type Gesture {
  pub readonly kind: Kind,
  pub readonly first: Reveal,
  pub readonly second: Reveal,
}

pub inline fn Gesture.lift(only: Reveal) -> Gesture {
  Gesture { kind: :lift, first: only, second: only }
}

pub inline fn Gesture.lift_two(first: Reveal, second: Reveal) -> Gesture {
  Gesture { kind: :lift_two, first, second }
}

pub inline fn Gesture.slide(from: Spot, to: Spot) -> Gesture { unlifted(:slide, from, to) }
pub inline fn Gesture.swap(a: Spot, b: Spot) -> Gesture { unlifted(:swap, a, b) }
pub inline fn Gesture.tap(spot: Spot) -> Gesture { unlifted(:tap, spot, spot) }
pub inline fn Gesture.reset() -> Gesture { unlifted(:reset, 0, 0) }

inline fn unlifted(kind: Kind, first: Spot, second: Spot) -> Gesture {
  Gesture {
    kind,
    first: Reveal { spot: u8(first), balls: Balls {} },
    second: Reveal { spot: u8(second), balls: Balls {} },
  }
}

pub fn Gesture.reveals(self) -> List<Reveal> { copy [@first, @second][..@kind.lifts] }

// Returns the two spots whose cups trade places. One of them is bare in a slide.
pub inline fn Gesture.exchange(self) -> (Spot, Spot)? {
  if @kind.is_exchange { (Int(@first.spot), Int(@second.spot)) } else { none }
}

// Returns where the gesture leaves the cup that was on this spot.
pub inline fn Gesture.moved(self, spot: Spot) -> Spot {
  (a, b) = @exchange() else return spot
  if spot == a { b } else if spot == b { a } else { spot }
}

// Moves the balls along with their cups. Any gesture but an exchange trades a spot with itself.
pub inline fn Gesture.carry(self, state: State) -> State {
  state.swapped(@first.spot, if @kind.is_exchange { @second.spot } else { @first.spot })
}

// Returns the gesture as a script would have it.
pub fn Gesture.wording(self) -> Text {
  match @kind {
    :lift => "lift {@first.wording()}"
    :lift_two => "lift {@first.wording()} and {@second.wording()}"
    :slide | :swap => "{@kind.keyword} {@first.spot + 1} {@second.spot + 1}"
    :tap => "tap {@first.spot + 1}"
    :reset => "reset"
  }
}

fn Reveal.wording(self) -> Text { "{@spot + 1} {@balls.wording()}" }
