// Holds what the arms do against the script's gestures.
//
// A tick is a *sight* if an arm raises a cup, pushes one onto a spot or taps one. A lift is one
// sight, and so is a slide or a swap, when its cups arrive. A tap is three. No cup can be looked
// under, or get to another spot, without a sight.
//
// A tick in which nothing moves is a sight too, of a reset. At any other time some part is at work,
// since each motion waits only for another.
import ./gesture { Gesture, Kind, Reveal }
import ./motion { Motion, Side }
import ./rig { Rig }
import ./tape { Orders }

// Progress through a script is counted in these parts of a gesture.
pub const parts = 3

pub spec fn is_sight(now: Rig) -> Bool { acts(now, :near) or acts(now, :far) or is_still(now) }

// How many parts of a gesture this tick is.
pub spec fn parts_in(now: Rig) -> Int {
  if now.motion(:near) == :tap or now.motion(:far) == :tap {
    1
  } else if is_sight(now) {
    3
  } else {
    0
  }
}

// Whether this tick is a sight of this gesture, and of nothing else. Either arm may take either
// part. `opening` is the machine at tick 0.
pub spec fn is_sight_of(now: Rig, next: Gesture, opening: Rig) -> Bool {
  is_done_by(now, next, opening, :near, :far) or is_done_by(now, next, opening, :far, :near)
}

spec fn is_done_by(now: Rig, next: Gesture, opening: Rig, one: Side, other: Side) -> Bool {
  (a, b) = (next.first.spot, next.second.spot)
  match next.kind {
    :lift => reveals(now, one, next.first) and not acts(now, other)
    :lift_two => reveals(now, one, next.first) and reveals(now, other, next.second)
    :slide => brings(now, one, a, b) and not acts(now, other)
    :swap => brings(now, one, a, b) and brings(now, other, b, a)
    :tap => now.arm_does(one, :tap, a) and not acts(now, other)
    :reset => is_still(now) and is_arranged_like(now, opening)
  }
}

spec fn is_still(now: Rig) -> Bool { now.orders == Orders {} }

// The cups, the balls and the arms are in the same places. Nothing's in tow in a still tick.
fn is_arranged_like(now: Rig, other: Rig) -> Bool {
  (now.has_cup, now.glass, now.cups, now.pockets, now.near_offset, now.far_offset)
    == (other.has_cup, other.glass, other.cups, other.pockets, other.near_offset, other.far_offset)
}

spec fn acts(now: Rig, side: Side) -> Bool { now.motion(side) is :raise | :push | :tap }

spec fn reveals(now: Rig, side: Side, shown: Reveal) -> Bool {
  now.arm_does(side, :raise, shown.spot) and now.under(shown.spot) == shown.balls
}

spec fn brings(now: Rig, side: Side, from: Int, to: Int) -> Bool {
  now.arm_does(side, :push, to) and now.pulled_from(side) == from
}

// Returns how many parts of a gesture this tick is, which is 0 unless it's a sight.
pub inline fn progress_in(now: Rig) -> u8 {
  claim result == parts_in(now)

  if now.orders == (Orders {}) { parts } else { progress_by_arms[now.orders.arms] }
}

// Whether this tick is a sight of this gesture. Which kind of gesture it is, and which arm does it,
// can't be predicted, so nothing here branches on those, except for a reset, which is rare.
pub inline fn shows(now: Rig, next: Gesture, opening: Rig) -> Bool {
  claim result == is_sight_of(now, next, opening)

  if next.kind == :reset {
    return now.orders == (Orders {}) and is_arranged_like(now, opening)
  }

  near = Deed.of_arm(now, now.orders.arms & 15, now.near_offset, now.near_origin)
  far = Deed.of_arm(now, now.orders.arms >> 4, now.far_offset, now.far_origin)
  first = Deed.of_script(next.kind, next.first, next.second)
  second = Deed.of_script(next.kind, next.second, next.first).only_if(next.kind.arms == 2)
  ((near == first) & (far == second)) | ((far == first) & (near == second))
}

// One arm's part in a sight, or 0 if it has none. From the lowest, its bytes are the motion's code,
// the spot where the cup was taken, and then the balls that are shown or the spot that it's put on.
data Deed { bytes: u32 }

const raise_code = u8(Int(Motion.raise))
const push_code = u8(Int(Motion.push))
const tap_code = u8(Int(Motion.tap))

inline fn Deed.new(code: u8, spot: u8, balls: u8, to: u8) -> Deed {
  detail = (balls & mask_if(code == raise_code)) | (to & mask_if(code == push_code))
  Deed { bytes: u32(code) | (u32(spot) << 8) | (u32(detail) << 16) }
}

inline fn Deed.of_arm(now: Rig, code: u8, offset: rig.BitOffset, origin: rig.BitOffset) -> Deed {
  taken_at = if code == push_code { origin } else { offset }
  Deed(code, u8(taken_at / 8), u8.wrap(now.cups >> offset), u8(offset / 8))
    .only_if((code == raise_code) | (code == push_code) | (code == tap_code))
}

inline fn Deed.of_script(kind: Kind, own: Reveal, other: Reveal) -> Deed {
  Deed(code_for(kind), own.spot, own.balls.counts, other.spot)
}

inline fn Deed.only_if(self, is_kept: Bool) -> Deed { Deed { bytes: @bytes * u32(Int(is_kept)) } }

inline fn mask_if(is_set: Bool) -> u8 { 0 -% u8(Int(is_set)) }

table code_for(kind: Kind) -> u8 {
  :lift or :lift_two => raise_code
  :slide or :swap    => push_code
  :tap               => tap_code
  :reset             => 0
}

const progress_by_arms = list_progress()

fn list_progress() -> [u8; 256] {
  var progress = [u8(0); 256]
  for near in Motion.all {
    for far in Motion.all {
      progress[Int(near) + 16 * Int(far)] = if near == :tap or far == :tap {
        1
      } else if near is :raise | :push or far is :raise | :push {
        parts
      } else {
        0
      }
    }
  }

  progress
}
