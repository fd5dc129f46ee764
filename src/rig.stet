// The simulated machine in a few words, with a byte for each spot, so that a tick is tried on all
// of them at once. Every show is rehearsed on it, and the score is written from it. It knows
// nothing of the search or the scheduler, so that it can judge them.
part rig_rules, rig_orders, rig_checks, rig_moves

import ./machine { Color, Direction, Pocket, PocketCount, Setup, Spot, SpotCount }
import ./motion { Door, Grip, Motion, Side }
import ./packed { Balls, byte, with_byte }
import ./tape { Orders }

// Multiplying a byte by this puts it at every spot.
const everywhere: u64 = 0x0101_0101_0101_0101

// What an arm does at the spot that it's level with.
const is_there: u8 = 0x01
const is_over: u8 = 0x02
const needs_cup: u8 = 0x04
const pushes: u8 = 0x08
const pulls: u8 = 0x10
const holds_aloft: u8 = 0x40
const uncovers: u8 = 0x80

// What a trapdoor does. `sinks` has the bits of a ball of any color.
const sinks: u8 = 0x55
const rises: u8 = 0x02
const starts_open: u8 = 0x08
const ends_open: u8 = 0x20
const is_working: u8 = 0x80

inline fn at_all(flags: u8) -> u64 { u64(flags) * everywhere }

// The parts of the machine that don't move. Its masks have all of a spot's byte, or none of it.
pub type Chassis {
  pub readonly spot_count: SpotCount,
  pub readonly pocket_count: PocketCount,
  spots: u64,
  trapdoors: u64,
  pockets: u64,
  turns: [Rotation; 3],
}
  claim @spot_count <= @pocket_count
  claim @spots == u64.max_value() >> (64 - 8 * @spot_count)
  claim @pockets == u64.max_value() >> (64 - 8 * @pocket_count)
  claim is_mask(@trapdoors) and @trapdoors & ~@spots == 0
  claim @turns[0].up == 0 and @turns[0].down == 0
  claim @turns[1].up == 8 * (@pocket_count - 1) and @turns[1].down == 8
  claim @turns[2].up == 8 and @turns[2].down == 8 * (@pocket_count - 1)

// The shifts that turn the pockets' bytes.
data Rotation { up: u8, down: u8 }

pub fn Chassis.new(setup: Setup) -> Chassis {
  claim never panics
  claim result.spot_count == setup.stations.size and result.pocket_count == setup.pockets.size
  claim every spot: Spot { result.has_trapdoor(spot) == setup.has_trapdoor(spot) }

  last = u8(8 * (setup.pockets.size - 1))
  Chassis {
    spot_count: setup.stations.size,
    pocket_count: setup.pockets.size,
    spots: u64.max_value() >> (64 - 8 * setup.stations.size),
    trapdoors: packed.trapdoor_masks(setup),
    pockets: u64.max_value() >> (64 - 8 * setup.pockets.size),
    turns: [
      Rotation { up: 0, down: 0 },
      Rotation { up: last, down: 8 },
      Rotation { up: 8, down: last },
    ],
  }
}

// The machine in one tick. Each byte of `cups` and `pockets` is a Balls, and `has_cup` is a mask.
// An arm's offset is that of its spot, and its origin is where it last pulled a cup.
pub type Rig {
  pub readonly cups: u64,
  pub readonly pockets: u64,
  pub readonly has_cup: u64,
  pub readonly glass: Glass,
  pub readonly near_tows: Balls = Balls {},
  pub readonly far_tows: Balls = Balls {},
  pub readonly near_offset: BitOffset = 0,
  pub readonly far_offset: BitOffset,
  pub readonly near_origin: BitOffset = 0,
  pub readonly far_origin: BitOffset = 0,
  pub readonly orders: Orders = Orders {},
}
  // A trapdoor is open only while a cup hides it, and the turntable is still.
  claim every spot in 0..5 {
    if @orders.door(spot) != :shut { @is_hidden(spot) and @orders.turn() is none }
  }
  // The arms are level with one spot only while one of them keeps to its own lane.
  claim @column(:near) != @column(:far)
    or keeps_to_lane(@motion(:near))
    or keeps_to_lane(@motion(:far))
  // A ball that's above the table is under a cup, which is on a spot or in tow.
  claim every spot in 0..8 { @is_covered(spot) or @under(spot).size() == 0 }
  claim every side: Side {
    @motion(side) is :pull | :tow_left | :tow_right or @towed(side).size() == 0
  }
  // A pocket holds one ball at most, and a cup three.
  claim every place in 0..8 { @in_pocket(place).size() <= 1 and @under(place).size() <= 3 }
  claim every side: Side { @towed(side).size() <= 3 }
  // The words are in the form that the code expects.
  claim is_mask(@has_cup)
    and @near_offset % 8 == 0
    and @far_offset % 8 == 0
    and @orders.has_motions()

// Where a spot's byte begins, in a word that has a byte for each spot.
pub type BitOffset = Int where 0 <= it < 64

// Where the glass cup is: its spot, or one of the numbers that are past the last. It's copied in
// every tick, which took 5% more instructions in all when it was a variant.
pub type Glass = Int where 0 <= it < 8
const no_glass = 5
const near_lane = 6
const far_lane = 7

// Returns the machine as it waits to begin, with an arm at each end of the row.
pub fn Rig.new(setup: Setup) -> Rig {
  // It has the setup's cups and balls, each where the setup says, and no others.
  claim every spot in 0..8 { result.is_covered(spot) == setup.has_cup(spot) }
  claim every spot in 0..8, color: Color {
    result.under(spot).count(color) == setup.in_cup(spot, color)
  }

  claim every pocket in 0..8, color: Color {
    result.in_pocket(pocket).count(color) == Int(setup.in_pocket(pocket) == color)
  }

  claim every spot in 0..8 { result.has_glass(spot) == (setup.glass == spot) }
  claim every side: Side { not result.tows_glass(side) }
  claim if setup.glass is some(spot) {
    every color: Color { result.in_glass(color) == setup.in_cup(spot, color) }
  }

  claim result.near_tows.size() == 0 and result.far_tows.size() == 0
  claim result.column(:near) == 0 and result.column(:far) == setup.stations.size - 1
  claim every color: Color { result.total(color) == setup.total(color) }
  claim result.fits(Chassis.new(setup)) and result.orders == Orders {}
  claim never panics

  var cups: u64 = 0, has_cup: u64 = 0, pockets: u64 = 0
  for spot, station in setup.stations {
    invariant every other in 0..8, color: Color {
      balls_at(cups, other).count(color)
        == if other < spot { setup.in_cup(other, color) } else { 0 }
    }

    hidden = station.cup else continue
    cups = with_byte(cups, spot, Balls.of(hidden).counts)
    has_cup = with_byte(has_cup, spot, 0xff)
  }

  for pocket, ball in setup.pockets {
    invariant every other in 0..8, color: Color {
      balls_at(pockets, other).count(color)
        == Int(other < pocket and setup.in_pocket(other) == color)
    }

    if ball is some(color) {
      pockets = with_byte(pockets, pocket, Balls.of([color]).counts)
    }
  }

  prove every color: Color {
    in_bytes(cups, color) + in_bytes(pockets, color) == setup.total(color)
  } by {
    in_bytes_adds_up(cups, color)
    prove in_bytes(cups, color) == range_list(0, 8).sum(spot => setup.in_cup(spot, color))
    prove in_bytes(pockets, color)
      == range_list(0, 8).sum(pocket => Int(setup.in_pocket(pocket) == color))
  }

  glass: Glass = setup.glass else no_glass
  Rig { cups, pockets, has_cup, glass, far_offset: 8 * (setup.stations.size - 1) }
}

// Whether these orders would break no rule.
pub inline fn Rig.allows(self, chassis: Chassis, next: Orders) -> Bool {
  claim never panics

  // It refuses every tick that's unsafe, and no other.
  claim if @fits(chassis) { result == @is_safe(chassis, next) }

  arms = moves_for(next)
  near = arm_word(arms.near_flags, moved(@near_offset, arms.near_travel))
  far = arm_word(arms.far_flags, moved(@far_offset, arms.far_travel))
  doors = door_flags(next)
  hazards = jerks(@orders, next)
    | arm_hazards(near, far, chassis.spots, @has_cup)
    | door_hazards(
      doors,
      chassis.trapdoors & @opaque_cups(),
      near | far,
      next.hidden >= tape.turn_left,
    )
    | ball_hazards(doors, @cups, @pockets)

  proof if @fits(chassis) and next.has_motions() {
    arms_are_judged(self, chassis, next, near, far)
    balls_are_judged(self, next, doors)
    if @arms_are_safe(chassis, next) { doors_are_judged(self, chassis, next, near, far, doors) }
  }

  hazards == 0
}

// Returns the next tick, for orders that it allows.
pub inline fn Rig.after(self, chassis: Chassis, next: Orders) -> Rig {
  proved require @fits(chassis), @is_safe(chassis, next)
  claim never panics
  claim result.fits(chassis) and result.orders == next
  claim every side: Side { result.column(side) == @next_column(next, side) }
  claim every side: Side {
    result.pulled_from(side)
      == if next.motion(side) == :pull { @column(side) } else { @pulled_from(side) }
  }

  // No ball appears, disappears or changes color.
  claim every color: Color { result.total(color) == @total(color) }

  // A ball only comes to a spot or leaves it with its cup, or while its cup hides it.
  claim every spot in 0..5, color: Color {
    if result.under(spot).count(color) != @under(spot).count(color) {
      result.is_hidden(spot) or result.is_covered(spot) != @is_covered(spot)
    }
  }

  // Each cup and each ball goes just where the orders send it.
  claim every spot in 0..5 {
    result.is_covered(spot)
      == (result.does(:push, spot) or (@is_covered(spot) and not result.does(:pull, spot)))
  }

  claim result.glass == @next_glass(next)
  claim every spot in 0..5, color: Color {
    result.under(spot).count(color)
      == if result.does(:pull, spot) {
        0
      } else if result.does(:push, spot) {
        @towed(if result.arm_does(:near, :push, spot) { :near } else { :far }).count(color)
      } else {
        @under(spot).count(color) + @brought_up(next, spot, color)
      }
  }

  claim every side: Side, color: Color {
    result.towed(side).count(color) == match next.motion(side) {
      :pull => @under(@column(side)).count(color)
      :push => 0
      else => @towed(side).count(color)
    }
  }

  claim every pocket in 0..8, color: Color {
    if pocket < chassis.pocket_count {
      source = chassis.pocket_before(pocket, next.turn())
      result.in_pocket(pocket).count(color)
        == @in_pocket(source).count(color) - @brought_up(next, source, color)
    }
  }

  arms = moves_for(next)
  near_offset = moved(@near_offset, arms.near_travel)
  far_offset = moved(@far_offset, arms.far_travel)
  prove near_offset == 8 * @next_column(next, :near) and far_offset == 8 * @next_column(next, :far)
  (cups, pockets) = @transferred(next)
  prove every k in 0..8 { k < chassis.pocket_count or byte(pockets, k) == 0 } by {
    prove k < chassis.pocket_count or k >= 5 or next.door(k) == :shut
    prove k < chassis.pocket_count or @in_pocket(k).size() == 0
  }

  prove every side: Side {
    if next.motion(side) == :pull { balls_at(cups, @column(side)) == @under(@column(side)) }
  } by {
    cases side
  }

  above = @traded(cups, next, near_offset, far_offset)
  prove every k in 0..8 {
    byte(above.has_cup, k)
      == if @will(next, :pull, k) {
        0
      } else if @will(next, :push, k) {
        0xff
      } else {
        byte(@has_cup, k)
      }
  }

  prove every k in 0..8 {
    if @will(next, :pull, k) or not @is_covered(k) { balls_at(cups, k) == @under(k) }
  }

  prove every k in 0..8 {
    if @will(next, :pull, k) { balls_at(above.cups, k).size() == 0 }
  }

  turned = chassis.turned(pockets, next)
  Rig {
    cups: above.cups,
    pockets: turned,
    has_cup: above.has_cup,
    glass: @glass_after(next, near_offset, far_offset),
    near_tows: above.near_tows,
    far_tows: above.far_tows,
    near_offset,
    far_offset,
    near_origin: if arms.near_flags & pulls != 0 { near_offset } else { @near_origin },
    far_origin: if arms.far_flags & pulls != 0 { far_offset } else { @far_origin },
    orders: next,
  }
}

// While a cup is off the table, no ball comes or goes below it.
pub proof fn lifted_cup_keeps_its_balls(before: Rig, chassis: Chassis, next: Orders, spot: Spot) {
  spec now = before.after(chassis, next)

  require before.fits(chassis), before.is_safe(chassis, next)
  require now.does(:show, spot) or now.does(:lower, spot)

  claim before.does(:raise, spot) or before.does(:show, spot)
  claim now.under(spot) == before.under(spot)

  prove every color: Color {
    now.under(spot).count(color) == before.under(spot).count(color)
  }

  packed.same_counts_are_equal(now.under(spot), before.under(spot))
}

// No ball comes to the glass cup or leaves it, whether it's standing, raised or in tow.
pub proof fn glass_cup_keeps_its_balls(before: Rig, chassis: Chassis, next: Orders, color: Color) {
  spec now = before.after(chassis, next)

  require before.fits(chassis), before.is_safe(chassis, next), before.in_glass(color) is not none

  claim now.in_glass(color) == before.in_glass(color)

  // Its trapdoor is shut, so a cup that stays on its spot keeps its balls.
  if before.glass < no_glass and not now.does(:pull, before.glass) {
    prove now.under(before.glass).count(color) == before.under(before.glass).count(color)
  }

  // An arm that has it in tow goes on towing, or puts it on a spot.
  if before.glass > no_glass {
    side = if before.glass == near_lane { Side.near } else { Side.far }
    prove next.motion(side) is :push | :tow_left | :tow_right
    if next.motion(side) == :push {
      spot = now.column(side)
      prove now.has_glass(spot) and now.is_covered(spot) and not now.does(:pull, spot)
    }
  }
}

// Returns a mask of the cups whose balls the audience can't see when the tick ends.
pub inline fn Rig.concealed(self) -> u64 {
  // It sees into the glass cup wherever it stands, and under another cup only when that's lifted.
  claim every spot in 0..5 {
    is_in_view = @has_glass(spot) or @does(:raise, spot) or @does(:show, spot)
    byte(result, spot) == if @is_covered(spot) and not is_in_view { 0xff } else { 0 }
  }

  (opaque, lifted) = (@opaque_cups(), @lifted())
  prove every k in 0..8 {
    byte(opaque & ~lifted, k) == byte(opaque, k) & ~byte(lifted, k)
  } by bits

  opaque & ~lifted
}

// Returns a mask of the cups that are off the table when the tick ends.
inline fn Rig.lifted(self) -> u64 {
  claim every spot in 0..8 {
    byte(result, spot) == if @does(:raise, spot) or @does(:show, spot) { 0xff } else { 0 }
  }

  arms = moves_for(@orders)
  (near, far) = (arm_word(arms.near_flags, @near_offset), arm_word(arms.far_flags, @far_offset))
  proof bytes_combine(near, far)
  prove every k in 0..8 {
    (byte(near | far, k) & holds_aloft != 0) == (@does(:raise, k) or @does(:show, k))
  } by {
    one_spot_aloft(@motion(:near), @column(:near) == k, @motion(:far), @column(:far) == k)
  }

  prove every k in 0..8 {
    byte(byte_masks(near | far, holds_aloft), k)
      == if byte(near | far, k) & holds_aloft != 0 { 0xff } else { 0 }
  } by bits

  byte_masks(near | far, holds_aloft)
}

// Returns a mask of the cups that are on spots, but for the glass cup.
inline fn Rig.opaque_cups(self) -> u64 {
  claim every spot in 0..5 {
    byte(result, spot) == if @is_covered(spot) and not @has_glass(spot) { 0xff } else { 0 }
  }

  with_byte(@has_cup, @glass, 0)
}

// An arm that runs off the left of its rail comes round to the last byte, which is no spot's.
inline fn moved(offset: BitOffset, travel: i8) -> BitOffset { (offset + travel) & 63 }

// Returns the whole of each byte that has this flag.
inline fn byte_masks(bytes: u64, flag: u8) -> u64 {
  ((bytes >> flag.trailing_zeros()) & everywhere) * 0xff
}
