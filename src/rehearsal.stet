// Performs a show's tape on the simulated machine, and holds each reveal against the script. It can
// keep up with a tape that's still being written.
import ./gesture { Gesture }
import ./machine { Setup }
import ./rig { Frame, Rig }
import ./script { Script }
import ./stage { Stage }
import ./tape { Orders, Tape }
import ./packed

// The machine is noted at every tick that's a multiple of this, so that the parts of the score can
// be written side by side.
pub const bookmark_gap = 1000

// Something that's wrong with a tape. It's a bug in the search or the scheduler.
pub data Flaw { reason: Text }

// `next_cue` is the first gesture after the last lift that's been seen.
pub type Rehearsal {
  frame: Frame,
  now: Rig,
  tick: Size = 0,
  next_cue: Size = 0,
  bookmarks: List<Rig>,
}

pub fn Rehearsal.new(setup: Setup) -> Rehearsal {
  Rehearsal { frame: Frame.new(setup), now: Rig.new(setup), bookmarks: [Rig.new(setup)] }
}

// Performs the tape as far as `end`, or fails with a Flaw.
pub fn Rehearsal.go_on(edit self, trick: Script, orders: Tape, end: Size) {
  while @tick < end {
    stop = min(end, (@tick / bookmark_gap + 1) * bookmark_gap)
    @perform(trick, orders, stop)
    if stop % bookmark_gap == 0 { @bookmarks.push(@now) }
  }
}

// Performs the rest of the tape, and returns the bookmarks.
pub fn Rehearsal.finish(take self, trick: Script, orders: Tape) -> List<Rig> {
  @go_on(trick, orders, orders.size())
  if next_lift(trick.gestures, @next_cue) is not none {
    fail Flaw { reason: "a reveal is missing" }
  }

  if not @now.allows(@frame, Orders {}) { fail Flaw { reason: "the machine doesn't come to rest" } }
  take @bookmarks
}

simd fn Rehearsal.perform(edit self, trick: Script, orders: Tape, stop: Size) {
  var now = @now, next_cue = @next_cue
  hidden = orders.hidden[@tick..stop]
  for index, arms in orders.arms[@tick..stop] {
    next = Orders { arms, hidden: hidden[index] }
    if not now.allows(@frame, next) { fail hazard_in(trick.setup, orders) }
    now = now.after(@frame, next)
    if now.is_raising() {
      lift = next_lift(trick.gestures, next_cue)
        else fail Flaw { reason: "a cup is lifted that shouldn't be" }
      if not shows(now, trick.gestures[lift]) {
        fail Flaw { reason: "a reveal doesn't match the script" }
      }

      next_cue = lift + 1
    }
  }

  (@now, @next_cue, @tick) = (now, next_cue, stop)
}

inline fn next_lift(gestures: [Gesture], from: Size) -> Size? {
  for index in from..gestures.size {
    if gestures[index].kind.lifts > 0 { return index }
  }

  none
}

// Whether the cups that are raised are just those of this lift, and have its balls.
inline fn shows(now: Rig, lift: Gesture) -> Bool {
  (a, b) = (lift.first, lift.second)
  scripted = packed.cup_bits(a.spot, a.balls) | packed.cup_bits(b.spot, b.balls)
  now.raised() == packed.cup_mask(a.spot) | packed.cup_mask(b.spot)
    and now.cups & now.raised() == scripted
}

// A Rig only says that a tick is wrong. A Stage says why.
fn hazard_in(setup: Setup, orders: Tape) -> Flaw {
  var now = Stage.new(setup)
  for tick in 0..orders.size() {
    now = now.after(orders.beat(tick)) catch hazard { return Flaw { reason: hazard.message } }
  }

  Flaw { reason: "the two simulators disagree" }
}
