// What it means for a tape to perform a script, in words for claims. None of this is compiled.
//
// Ticks count from 1, as in the score. Tick 0 is the machine as it waits to begin.
import ./audience
import ./machine { Color, Setup }
import ./rig { Frame, Rig }
import ./script { Script }
import ./tape { Orders, Tape }

// Every tick is right, no gesture is left out, and the machine ends at rest.
pub spec fn is_faithful(trick: Script, orders: Tape) -> Bool {
  end = orders.size()
  is_right_until(trick, orders, end)
    and progress_at(trick.setup, orders, end) / audience.parts >= trick.gestures.size
    and rig_at(trick.setup, orders, end).is_safe(Frame.new(trick.setup), Orders {})
}

pub spec fn is_right_until(trick: Script, orders: Tape, end: Int) -> Bool {
  every tick in 1..end + 1 { is_right(trick, orders, tick) }
}

// The tick's orders are safe, and if it's a sight, it's one of the gesture that's due.
pub spec fn is_right(trick: Script, orders: Tape, tick: Int) -> Bool {
  (before, now) = (rig_at(trick.setup, orders, tick - 1), rig_at(trick.setup, orders, tick))
  cue = progress_at(trick.setup, orders, tick - 1) / audience.parts
  before.is_safe(Frame.new(trick.setup), orders_for(orders, tick))
    and (not audience.is_sight(now)
      or (cue < trick.gestures.size and audience.is_sight_of(now, trick.gestures[cue])))
}

// The machine as a tick ends, if it's run from the start. It stands still for unsafe orders.
pub spec fn rig_at(setup: Setup, orders: Tape, tick: Int) -> Rig {
  claim result.fits(Frame.new(setup))

  // Whatever the orders, it has as many balls of each color as the setup.
  claim every color: Color { result.total(color) == setup.total(color) }

  if tick <= 0 { return Rig.new(setup) }
  (before, next) = (rig_at(setup, orders, tick - 1), orders_for(orders, tick))
  if before.is_safe(Frame.new(setup), next) { before.after(Frame.new(setup), next) } else { before }
}

// How much of a script the audience has seen as a tick ends, in `audience.parts` of a gesture.
pub spec fn progress_at(setup: Setup, orders: Tape, tick: Int) -> Int {
  claim result >= 0

  if tick <= 0 { return 0 }
  progress_at(setup, orders, tick - 1) + audience.parts_in(rig_at(setup, orders, tick))
}

pub spec fn orders_for(orders: Tape, tick: Int) -> Orders {
  Orders { arms: orders.arms.get(tick - 1) else 0, hidden: orders.hidden.get(tick - 1) else 0 }
}

// What has happened by some tick doesn't depend on the rest of the tape.
pub proof fn later_ticks_are_ignored(trick: Script, a: Tape, b: Tape, end: Int) {
  require end >= 0, a.starts_like(b, end)
  claim every tick in 0..end + 1 {
    rig_at(trick.setup, a, tick) == rig_at(trick.setup, b, tick)
      and progress_at(trick.setup, a, tick) == progress_at(trick.setup, b, tick)
  }

  claim is_right_until(trick, a, end) == is_right_until(trick, b, end)

  if end > 0 { later_ticks_are_ignored(trick, a, b, end - 1) }
}
