// What it means for a tape to perform a script, in words for claims. None of this is compiled.
//
// Ticks count from 1, as in the score. Tick 0 is the machine as it waits to begin.
import ./audience
import ./gesture { Gesture }
import ./machine { Color, Setup, Spot }
import ./packed { Balls }
import ./rig { Chassis, Rig }
import ./script { Script }
import ./tape { Orders, Tape }

// Every tick is right, no gesture is left out, and the machine ends at rest.
pub spec fn is_faithful(trick: Script, orders: Tape) -> Bool {
  end = orders.size()
  is_right_until(trick, orders, end)
    and cue_at(trick.setup, orders, end + 1) >= trick.gestures.size
    and rig_at(trick.setup, orders, end).is_safe(Chassis.new(trick.setup), Orders {})
}

pub spec fn is_right_until(trick: Script, orders: Tape, end: Int) -> Bool {
  every tick in 1..end + 1 { is_right(trick, orders, tick) }
}

// The tick's orders are safe, and if it's a sight, it's one of the gesture that's due.
pub spec fn is_right(trick: Script, orders: Tape, tick: Int) -> Bool {
  (before, now) = (rig_at(trick.setup, orders, tick - 1), rig_at(trick.setup, orders, tick))
  cue = cue_at(trick.setup, orders, tick)
  before.is_safe(Chassis.new(trick.setup), orders_for(orders, tick))
    and (not audience.is_sight(now)
      or (cue < trick.gestures.size
        and audience.is_sight_of(now, trick.gestures[cue], Rig.new(trick.setup))))
}

// The machine as a tick ends, if it's run from the start. It stands still for unsafe orders.
pub spec fn rig_at(setup: Setup, orders: Tape, tick: Int) -> Rig {
  claim result.fits(Chassis.new(setup))

  // Whatever the orders, it has as many balls of each color as the setup.
  claim every color: Color { result.total(color) == setup.total(color) }

  if tick <= 0 { return Rig.new(setup) }
  (before, next) = (rig_at(setup, orders, tick - 1), orders_for(orders, tick))
  if before.is_safe(Chassis.new(setup), next) {
    before.after(Chassis.new(setup), next)
  } else {
    before
  }
}

// The position in the script of the gesture that's due in a tick.
pub spec fn cue_at(setup: Setup, orders: Tape, tick: Int) -> Int {
  progress_at(setup, orders, tick - 1) / audience.parts
}

// How much of a script the audience has seen as a tick ends, in `audience.parts` of a gesture.
pub spec fn progress_at(setup: Setup, orders: Tape, tick: Int) -> Int {
  claim result >= 0

  if tick <= 0 { return 0 }
  progress_at(setup, orders, tick - 1) + audience.parts_in(rig_at(setup, orders, tick))
}

pub spec fn orders_for(orders: Tape, tick: Int) -> Orders {
  Orders { arms: orders.arms.get(tick - 1) else 0, hidden: orders.hidden.get(tick - 1) else 0 }
}

// The harm that must never happen: the audience looks under a cup, at any time while it's off the
// table, and sees balls that no lift in the script has there.
pub proof fn nothing_unscripted_is_seen(trick: Script, orders: Tape, tick: Int, spot: Spot) {
  spec now = rig_at(trick.setup, orders, tick)

  require 0 <= tick, is_right_until(trick, orders, tick)
  require now.does(:raise, spot) or now.does(:show, spot) or now.does(:lower, spot)

  claim any next in trick.gestures { lifts(next, spot, now.under(spot)) }

  if tick > 0 {
    before = rig_at(trick.setup, orders, tick - 1)
    prove is_right(trick, orders, tick)
    if now.does(:raise, spot) {
      prove lifts(trick.gestures[cue_at(trick.setup, orders, tick)], spot, now.under(spot))
    } else {
      rig.lifted_cup_keeps_its_balls(
        before,
        Chassis.new(trick.setup),
        orders_for(orders, tick),
        spot,
      )
      nothing_unscripted_is_seen(trick, orders, tick - 1, spot)
    }
  }
}

spec fn lifts(next: Gesture, spot: Spot, balls: Balls) -> Bool {
  next.kind is :lift | :lift_two
    and [next.first, next.second].any(shown => shown.spot == spot and shown.balls == balls)
}

// The other harm: a gesture of the script is never seen.
pub proof fn no_gesture_is_skipped(trick: Script, orders: Tape, cue: Int) {
  require is_faithful(trick, orders), 0 <= cue < trick.gestures.size
  claim any tick in 1..orders.size() + 1 { is_seen_at(trick, orders, cue, tick) }

  is_seen_by(trick, orders, cue, orders.size())
}

// The harm that a reset is there to prevent: the next routine begins with something out of place.
pub proof fn each_reset_restores_the_setup(trick: Script, orders: Tape, cue: Int) {
  require is_faithful(trick, orders), 0 <= cue < trick.gestures.size
  require trick.gestures[cue].kind == :reset

  claim any tick in 1..orders.size() + 1 {
    cue_at(trick.setup, orders, tick) == cue
      and is_set_up(rig_at(trick.setup, orders, tick), trick.setup)
  }

  no_gesture_is_skipped(trick, orders, cue)
}

// The harm that the glass cup could do: the audience sees a ball come or go in it.
pub proof fn glass_cup_never_changes(setup: Setup, orders: Tape, tick: Int, color: Color) {
  claim if setup.glass is some(spot) {
    rig_at(setup, orders, tick).in_glass(color) == setup.in_cup(spot, color)
  }

  if tick > 0 and setup.glass is not none {
    glass_cup_never_changes(setup, orders, tick - 1, color)
    (before, next) = (rig_at(setup, orders, tick - 1), orders_for(orders, tick))
    if before.is_safe(Chassis.new(setup), next) {
      rig.glass_cup_keeps_its_balls(before, Chassis.new(setup), next, color)
    }
  }
}

// Nothing moves, the arms are at the ends of the row, and each cup and ball is where the setup
// says.
spec fn is_set_up(now: Rig, setup: Setup) -> Bool {
  now.orders == (Orders {})
    and now.column(:near) == 0
    and now.column(:far) == setup.stations.size - 1
    and every place in 0..8, color: Color {
      now.is_covered(place) == setup.has_cup(place)
        and now.has_glass(place) == (setup.glass == place)
        and now.under(place).count(color) == setup.in_cup(place, color)
        and now.in_pocket(place).count(color) == Int(setup.in_pocket(place) == color)
    }
}

// A later cue is due at a later tick, so the gestures are seen in the script's order.
spec fn is_seen_at(trick: Script, orders: Tape, cue: Int, tick: Int) -> Bool {
  cue_at(trick.setup, orders, tick) == cue
    and trick.gestures.get(cue) is some(next)
    and audience.is_sight_of(rig_at(trick.setup, orders, tick), next, Rig.new(trick.setup))
}

proof fn is_seen_by(trick: Script, orders: Tape, cue: Int, end: Int) {
  require 0 <= end,
    is_right_until(trick, orders, end),
    0 <= cue < cue_at(trick.setup, orders, end + 1)
  claim any tick in 1..end + 1 { is_seen_at(trick, orders, cue, tick) }

  if end > 0 {
    if cue < cue_at(trick.setup, orders, end) { is_seen_by(trick, orders, cue, end - 1) }
  }
}

// What has happened by some tick doesn't depend on the rest of the tape.
pub proof fn later_ticks_are_ignored(trick: Script, a: Tape, b: Tape, end: Int) {
  require end >= 0, a.starts_like(b, end)
  claim every tick in 0..end + 1 {
    rig_at(trick.setup, a, tick) == rig_at(trick.setup, b, tick)
      and progress_at(trick.setup, a, tick) == progress_at(trick.setup, b, tick)
  }

  claim is_right_until(trick, a, end) == is_right_until(trick, b, end)

  if end > 0 { later_ticks_are_ignored(trick, a, b, end - 1) }
}
