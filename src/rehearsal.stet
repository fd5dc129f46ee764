// Performs a show's tape on the simulated machine, and holds each gesture against the script. It
// can keep up with a tape that's still being written.
import ./audience
import ./gesture { Gesture }
import ./machine { Setup }
import ./rig { Frame, Rig }
import ./script { Script }
import ./stage { Stage }
import ./tape { Orders, Tape }

// The machine is noted at every tick that's a multiple of this, so that the parts of the score can
// be written side by side.
pub const bookmark_gap = 1000

// Something that's wrong with a tape. It's a bug in the search or the scheduler.
pub data Flaw { reason: Text }

// `progress` is how much of the script has been seen, in `audience.parts` of a gesture.
pub type Rehearsal {
  frame: Frame,
  now: Rig,
  tick: Size = 0,
  progress: Size = 0,
  bookmarks: List<Rig>,
}

pub fn Rehearsal.new(setup: Setup) -> Rehearsal {
  Rehearsal { frame: Frame.new(setup), now: Rig.new(setup), bookmarks: [Rig.new(setup)] }
}

// Performs the tape as far as `end`, or fails with a Flaw.
pub fn Rehearsal.go_on(edit self, trick: Script, orders: Tape, end: Size) {
  while @tick < end {
    stop = min(end, (@tick / bookmark_gap + 1) * bookmark_gap)
    @perform(trick, orders, stop)
    if stop % bookmark_gap == 0 { @bookmarks.push(@now) }
  }
}

// Performs the rest of the tape, and returns the bookmarks.
pub fn Rehearsal.finish(take self, trick: Script, orders: Tape) -> List<Rig> {
  @go_on(trick, orders, orders.size())
  if trick.gestures.get(@progress / audience.parts) is some(next) {
    fail Flaw {
      reason: if next.kind.lifts > 0 { "a reveal is missing" } else { "a gesture is missing" },
    }
  }

  if not @now.allows(@frame, Orders {}) { fail Flaw { reason: "the machine doesn't come to rest" } }
  take @bookmarks
}

simd fn Rehearsal.perform(edit self, trick: Script, orders: Tape, stop: Size) {
  var now = @now, progress = @progress
  hidden = orders.hidden[@tick..stop]
  for index, arms in orders.arms[@tick..stop] {
    next = Orders { arms, hidden: hidden[index] }
    if not now.allows(@frame, next) { fail hazard_in(trick.setup, orders) }
    now = now.after(@frame, next)
    parts = audience.progress_in(now)
    if parts > 0 {
      cue = progress / audience.parts
      if cue >= trick.gestures.size or not audience.shows(now, trick.gestures[cue]) {
        fail mismatch(next, trick.gestures.get(cue))
      }

      progress += parts
    }
  }

  (@now, @progress, @tick) = (now, progress, stop)
}

// Says how a sight differs from the gesture that's due.
fn mismatch(seen: Orders, due: Gesture?) -> Flaw {
  is_lift = seen.beat() is some(beat) and (beat.near == :raise or beat.far == :raise)
  reason = if not is_lift {
    "a slide, a swap or a tap doesn't match the script"
  } else if due is some(next) and next.kind.lifts > 0 {
    "a reveal doesn't match the script"
  } else {
    "a cup is lifted that shouldn't be"
  }

  Flaw { reason }
}

// A Rig only says that a tick is wrong. A Stage says why.
fn hazard_in(setup: Setup, orders: Tape) -> Flaw {
  var now = Stage.new(setup)
  for tick in 0..orders.size() {
    now = now.after(orders.beat(tick)) catch hazard { return Flaw { reason: hazard.message } }
  }

  Flaw { reason: "the two simulators disagree" }
}
