// Performs a show's tape on the simulated machine, and holds each gesture against the script. It
// can keep up with a tape that's still being written.
import ./audience
import ./faithfulness { is_faithful, is_right_until, progress_at, rig_at }
import ./gesture { Gesture }
import ./machine { Setup }
import ./rig { Chassis, Rig }
import ./script { Script }
import ./stage { Stage }
import ./tape { Orders, Tape }

// The machine is noted at every tick that's a multiple of this, so that the parts of the score can
// be written side by side.
pub const bookmark_gap = 1000

// Something that's wrong with a tape. It's a bug in the search or the scheduler.
pub data Flaw { reason: Text }

// `progress` is how much of the script has been seen, in `audience.parts` of a gesture.
pub type Rehearsal {
  chassis: Chassis,
  opening: Rig,
  now: Rig,
  pub readonly tick: Size = 0,
  progress: Size = 0,
  bookmarks: List<Rig>,
}

// Whether it has performed this tape from the start as far as `tick`, and found nothing wrong.
pub spec fn Rehearsal.has_performed(self, trick: Script, orders: Tape) -> Bool {
  @is_in_step(trick, orders) and are_bookmarks(@bookmarks, trick.setup, orders, @tick)
}

spec fn Rehearsal.is_in_step(self, trick: Script, orders: Tape) -> Bool {
  @chassis == Chassis.new(trick.setup)
    and @opening == Rig.new(trick.setup)
    and @tick <= orders.size()
    and @now == rig_at(trick.setup, orders, @tick)
    and @progress == progress_at(trick.setup, orders, @tick)
    and is_right_until(trick, orders, @tick)
}

// Whether these are the machine at each multiple of `bookmark_gap`, as far as `end`.
pub spec fn are_bookmarks(rigs: [Rig], setup: Setup, orders: Tape, end: Int) -> Bool {
  rigs.size == end / bookmark_gap + 1
    and every index in 0..rigs.size { rigs[index] == rig_at(setup, orders, index * bookmark_gap) }
}

pub fn Rehearsal.new(setup: Setup) -> Rehearsal {
  claim result.tick == 0
  claim every trick: Script, orders: Tape {
    if trick.setup == setup { result.has_performed(trick, orders) }
  }

  opening = Rig.new(setup)
  Rehearsal { chassis: Chassis.new(setup), opening, now: opening, bookmarks: [opening] }
}

// Performs the tape as far as `end`, or fails with a Flaw.
pub fn Rehearsal.go_on(edit self, trick: Script, orders: Tape, end: Size) {
  proved require @has_performed(trick, orders)
  claim succeeds == is_right_until(trick, orders, end)
  claim if succeeds {
    @has_performed(trick, orders) and @tick == max(old @tick, end)
  }

  while @tick < end {
    stop = min(end, (@tick / bookmark_gap + 1) * bookmark_gap)
    @perform(trick, orders, stop)
    if stop % bookmark_gap == 0 { @bookmarks.push(@now) }
  }
}

// Performs the rest of the tape, and returns the bookmarks.
pub fn Rehearsal.finish(take self, trick: Script, orders: Tape) -> List<Rig> {
  proved require @has_performed(trick, orders)

  // It passes every faithful tape, and no other.
  claim succeeds == is_faithful(trick, orders)
  claim if succeeds { are_bookmarks(result, trick.setup, orders, orders.size()) }

  @go_on(trick, orders, orders.size())
  if trick.gestures.get(@progress / audience.parts) is some(next) {
    fail Flaw {
      reason: if next.kind.lifts > 0 { "a reveal is missing" } else { "a gesture is missing" },
    }
  }

  if not @now.allows(@chassis, Orders {}) {
    fail Flaw { reason: "the machine doesn't come to rest" }
  }

  take @bookmarks
}

simd fn Rehearsal.perform(edit self, trick: Script, orders: Tape, stop: Size) {
  proved require @is_in_step(trick, orders)
  claim succeeds == is_right_until(trick, orders, stop)
  claim if succeeds { @is_in_step(trick, orders) and @tick == stop }

  var now = @now, progress = @progress
  hidden = orders.hidden[@tick..stop]
  for index, arms in orders.arms[@tick..stop] {
    invariant now == rig_at(trick.setup, orders, @tick + index)
    invariant progress == progress_at(trick.setup, orders, @tick + index)
    invariant is_right_until(trick, orders, @tick + index)

    spec tick = @tick + index + 1
    next = Orders { arms, hidden: hidden[index] }
    if not now.allows(@chassis, next) { fail hazard_in(trick.setup, orders) }
    now = now.after(@chassis, next)
    prove now == rig_at(trick.setup, orders, tick)
    parts = audience.progress_in(now)
    if parts > 0 {
      cue = progress / audience.parts
      if cue >= trick.gestures.size or not audience.shows(now, trick.gestures[cue], @opening) {
        fail mismatch(next, trick.gestures.get(cue))
      }

      progress += parts
    }

    // This is what the checks above come to.
    prove faithfulness.is_right(trick, orders, tick)
  }

  (@now, @progress, @tick) = (now, progress, stop)
}

// Says how a sight differs from the gesture that's due.
fn mismatch(seen: Orders, due: Gesture?) -> Flaw {
  is_lift = seen.beat() is some(beat) and (beat.near == :raise or beat.far == :raise)
  reason = if due?.kind == :reset {
    "the machine isn't as it began for a reset"
  } else if seen == (Orders {}) {
    "the machine stands still with no reset"
  } else if not is_lift {
    "a slide, a swap or a tap doesn't match the script"
  } else if due is some(next) and next.kind.lifts > 0 {
    "a reveal doesn't match the script"
  } else {
    "a cup is lifted that shouldn't be"
  }

  Flaw { reason }
}

// A Rig only says that a tick is wrong. A Stage says why.
fn hazard_in(setup: Setup, orders: Tape) -> Flaw {
  var now = Stage.new(setup)
  for tick in 0..orders.size() {
    now = now.after(orders.beat(tick)) catch hazard { return Flaw { reason: hazard.message } }
  }

  Flaw { reason: "the two simulators disagree" }
}

// A rehearsal can go on with any tape that has the ticks which it has performed.
pub proof fn goes_on_with(practice: Rehearsal, trick: Script, earlier: Tape, later: Tape) {
  require practice.has_performed(trick, earlier), later.starts_like(earlier, practice.tick)
  claim practice.has_performed(trick, later)

  faithfulness.later_ticks_are_ignored(trick, later, earlier, practice.tick)
}
